// Finds the closest near miss of a blueprint that has hulls.
import ./catalog { BlueprintId }
import ./closest { Closest }
import ./gauge { Gauge }
import ./hull
import ./hull_search
import ./inks { Inks }
import ./methods { Fitted }
import ./near_fitted
import ./placement { Fit }
import ./scene { Scene }
import ./sheet
import ./shell { Shell }
import ./space { Bounds, Vector, each_bit, outward }
import ./survey { Survey }
import ./template { Hulls }

// With a larger budget, a flat hull could lack all that it has in a beam.
const most_for_flat_beams = 2

// A search for one of a blueprint's hulls. The survey has `inks` loaded.
data Query {
  scene: Scene,
  survey: read Survey,
  id: BlueprintId,
  hull_index: Size,
  gauge: read Gauge,
  inks: read Inks,
  // How many more misfits it may count in a bare hull than a placement with fittings has.
  slack: Int = 0,
  // The fewest misfits that any spur has.
  in_spur: Int = 0,
  fitted: read Fitted? = none,
}

// The survey has to have the blueprint's inks loaded.
pub simd fn search(
  scene: Scene,
  survey: Survey,
  id: BlueprintId,
  shape: Hulls,
  inks: Inks,
  edit closest: Closest<Fit>,
) {
  for hull_index, gauge in shape.gauges {
    Query { scene, survey, id, hull_index, gauge, inks }.run(shape, edit closest)
  }
}

// With more of the fittings' blocks than this around, they're probably the ground or a wall.
const most_stray_blocks = 12

// The same for a hull with fittings, whose survey has the lenient inks. Those save a misfit of
// slack for each swap, but would take a whole wall of doors for a hull.
pub simd fn search_fitted(
  scene: Scene,
  survey: Survey,
  id: BlueprintId,
  fitted: Fitted,
  edit closest: Closest<Fit>,
) {
  var strict = copy survey, strays = 0
  strict.load(scene.grid, fitted.inks)
  for ink in 1..fitted.inks.count { strays += survey.count_fits(ink, strict.cubes[ink]) }
  is_strict = strays > most_stray_blocks
  in_spur = near_fitted.least_in_spur(scene, survey, id, fitted)

  for hull_index, gauge in fitted.shape.gauges {
    query = Query {
      scene,
      survey: if is_strict { strict } else { survey },
      id,
      hull_index,
      gauge,
      inks: if is_strict { fitted.inks } else { fitted.lenient_inks },
      slack: gauge.slack + (if is_strict { gauge.swaps } else { 0 }),
      in_spur,
      fitted,
    }

    query.run(fitted.shape.value, edit closest)
  }
}

// The most misfits that the search may count in a bare hull and its spur.
inline fn Query.budget(self, closest: Closest<Fit>) -> Int { closest.limit + @slack }

inline fn Query.run(self, shape: Hulls, edit closest: Closest<Fit>) {
  budget = @budget(closest) - @in_spur
  if budget < 0 { return }
  var seeds = shape.looks[@hull_index].likely_seeds(@survey.glimpse, budget)
  if seeds != 0 and budget > most_for_flat_beams and @gauge.flat_axis is some(axis) {
    seeds = 0
    sheet.each_hull(
      @scene.grid,
      @gauge,
      @inks,
      @survey.view,
      @survey.at,
      axis,
      copy closest.footholds,
      budget,
      (middle, misfits) => @offer_all(middle, misfits, none, @in_spur, edit closest),
    )
  }

  each_bit(seeds, seed => {
    if not @gauge.has_likely_nest(@survey, seed, @budget(closest) - @in_spur) { return }
    @follow(@survey.at, hull.parts_of(seed), none, @in_spur, edit closest)
  })

  @gauge.each_likely_tip(@survey, @budget(closest), (tip, in_spur) => {
    (wall, parts) = tip.foot(@survey.at)

    // A block beside a finished machine would often be a spur of it, but that's no near miss.
    is_owned = @gauge.has_block_in(parts)
      and @gauge.slack == 0
      and @scene.machines.owner_of(@scene.catalog, wall)?.placement.blueprint == @id
    if not is_owned {
      @follow(wall, parts, @survey.at, max(in_spur, @in_spur), edit closest)
    }
  })
}

// Offers the hulls that have a block in these parts. Their spurs have at least `in_spur` misfits.
fn Query.follow(
  self,
  block: Vector,
  parts: Vector,
  spur_cell: Vector?,
  in_spur: Int,
  edit closest: Closest<Fit>,
) {
  probe = hull_search.probe_for(@scene.grid, @gauge, @inks, @survey.view, block, parts)
  _ = probe.each_hull(copy closest.footholds, @budget(closest) - in_spur, (middle, misfits) => {
    @offer_all(middle, misfits, spur_cell, in_spur, edit closest)
  })
}

// Offers a shell's placements, and returns the budget for a bare hull after that.
fn Query.offer_all(
  self,
  middle: Bounds,
  misfits: Int,
  spur_cell: Vector?,
  in_spur: Int,
  edit closest: Closest<Fit>,
) -> Int {
  found = Shell { blueprint: @id, hull_index: @hull_index, middle }
  is_worth_it = closest.may_want(max(misfits - @slack + in_spur, 1), found.most_blocks(@gauge))
    and found.is_loaded(@gauge, @scene.grid)
    and not found.is_blocked(@scene.catalog, @gauge, @scene.machines)
  if is_worth_it and @fitted is some(fitted) {
    near_fitted.offer_all(@scene, @survey, fitted, found, misfits, edit closest)
  } else if is_worth_it {
    _ = found.each_fit(
      @scene.catalog,
      @gauge,
      @scene.grid,
      misfits,
      spur_cell,
      closest.limit,
      (fit, count) => {
        closest.offer(@scene, fit, count)
        closest.limit
      },
    )
  }

  @budget(closest) - in_spur
}
