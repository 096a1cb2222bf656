// Finds the closest near miss of a blueprint that has hulls.
import ./catalog { BlueprintId, Hulls }
import ./closest { Closest, Scene }
import ./gauge { Gauge }
import ./hull
import ./hull_search { Probe }
import ./inks { Inks }
import ./near_fitted
import ./sheet
import ./shell { Shell }
import ./space { Vector, each_bit, outward }
import ./survey { Survey }

// With a larger budget, a flat hull could lack all that it has in a beam.
const most_for_flat_beams = 2

// The survey has to have the blueprint's inks loaded.
pub simd fn search(
  scene: Scene,
  survey: Survey,
  id: BlueprintId,
  shape: Hulls,
  inks: Inks,
  edit closest: Closest,
) {
  for hull_index, gauge in shape.gauges {
    // A fitting may be right where the bare hull has a misfit.
    slack = gauge.most_fittings
    var seeds = shape.looks[hull_index].likely_seeds(survey.glimpse, closest.limit + slack)
    if seeds != 0
        and closest.limit + slack > most_for_flat_beams
        and gauge.flat_axis is some(axis) {
      seeds = 0
      sheet.each_hull(
        scene.grid,
        gauge,
        inks,
        survey.view,
        survey.at,
        axis,
        closest.limit + slack,
        (middle, misfits) => {
          offer_all(
            scene,
            survey,
            gauge,
            Shell { blueprint: id, hull_index, middle },
            misfits,
            none,
            edit closest,
          )
        },
      )
    }

    each_bit(seeds, seed => {
      if not gauge.has_likely_nest(survey, seed, closest.limit + slack) { return }
      probe =
        hull_search.probe_for(scene.grid, gauge, inks, survey.view, survey.at, hull.parts_of(seed))
      follow(scene, survey, probe, id, hull_index, none, 0, edit closest)
    })

    gauge.each_likely_tip(survey, closest.limit + slack, (tip, in_spur) => {
      var wall = survey.at, parts = [1; 3]
      wall[tip.side / 2] -= tip.depth * outward(tip.side)
      parts[tip.side / 2] = (tip.side & 1) * 2

      // A block beside a finished machine would often be a spur of it, but that's no near miss.
      is_owned = slack == 0
        and gauge.has_block_in(parts)
        and scene.machines.owner_of(scene.catalog, wall)?.placement.blueprint == id
      if is_owned { return }
      probe = hull_search.probe_for(scene.grid, gauge, inks, survey.view, wall, parts)
      follow(scene, survey, probe, id, hull_index, survey.at, in_spur, edit closest)
    })
  }
}

// Offers what a probe finds. If the block in question is in the spur, that has at least `in_spur`
// misfits.
fn follow(
  scene: Scene,
  survey: Survey,
  probe: Probe,
  id: BlueprintId,
  hull_index: Size,
  spur_cell: Vector?,
  in_spur: Int,
  edit closest: Closest,
) {
  budget = closest.limit + probe.gauge.most_fittings - in_spur
  _ = probe.each_hull(copy closest.footholds, budget, (middle, misfits) => {
    found = Shell { blueprint: id, hull_index, middle }
    offer_all(scene, survey, probe.gauge, found, misfits, spur_cell, edit closest) - in_spur
  })
}

// Offers a shell's placements, and returns the most misfits that a bare hull may have after that.
fn offer_all(
  scene: Scene,
  survey: Survey,
  gauge: Gauge,
  found: Shell,
  misfits: Int,
  spur_cell: Vector?,
  edit closest: Closest,
) -> Int {
  if found.is_blocked(scene.catalog, scene.machines) { return closest.limit + gauge.most_fittings }
  if gauge.most_fittings > 0 {
    near_fitted.offer_all(scene, survey, found, misfits, edit closest)
    return closest.limit + gauge.most_fittings
  }

  found.each_fit(scene.catalog, scene.grid, misfits, spur_cell, closest.limit, (fit, count) => {
    closest.offer(scene, fit, count)
    closest.limit
  })
}
