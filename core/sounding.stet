// Tells from the beams alone whether a hull, with or without fittings, may have a cell at a block.
import ./blueprint { Blueprint }
import ./grid { Grid }
import ./hull { part_index }
import ./hull_search { Probe }
import ./inks { Inks }
import ./space { Vector, each_bit }
import ./survey { Survey }
import ./template { Hulls }

// A blueprint's hulls and their inks. With fittings, they're the bare hulls and the lenient inks.
pub data Sounder { shape: Frozen<Hulls>, inks: Inks }

// If this is false, no match has a cell here.
pub fn Sounder.may_match(self, drawing: Blueprint, grid: Grid, at: Vector) -> Bool {
  @any_probe(grid, at, 0, probe => {
    // Openings give the beams so much slack that they'd take solid ground for a small room.
    inside = probe.gauge.hull.symbols[part_index([1; 3])]
    (probe.gauge.has_fitting_inside or blueprint.allows(drawing, inside, grid.get(probe.at)))
      and probe.count_candidates(probe.gauge.slack) > 0
  })
}

// Returns about how many bare hulls the beams leave, with a cell here and at most `budget` misfits.
pub fn Sounder.count_hulls(self, grid: Grid, at: Vector, budget: Int) -> Int {
  var count = 0
  _ = @any_probe(grid, at, budget, probe => {
    count += probe.count_candidates(budget)
    false
  })

  count
}

// Tests the probes that may find a placement with a cell here and at most `budget` misfits.
simd fn Sounder.any_probe(
  self,
  grid: Grid,
  at: Vector,
  budget: Int,
  passes: fn(Probe) -> Bool,
) -> Bool {
  var survey = Survey.new(grid, grid.view(at), at), found = false
  survey.load(grid, @inks)
  for hull_index, gauge in @shape.gauges {
    limit = budget + gauge.slack
    each_bit(@shape.looks[hull_index].likely_seeds(survey.glimpse, limit), seed => {
      if found or not gauge.has_likely_nest(survey, seed, limit) { return }
      found =
        passes(hull_search.probe_for(grid, gauge, @inks, survey.view, at, hull.parts_of(seed)))
    })

    gauge.each_likely_tip(survey, limit, (tip, _) => {
      (wall, parts) = tip.foot(at)
      found = found or passes(hull_search.probe_for(grid, gauge, @inks, survey.view, wall, parts))
    })
  }

  found
}
