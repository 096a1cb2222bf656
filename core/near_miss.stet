// Finds the placement of a blueprint that's closest to complete, and lists what it lacks.
import ./catalog { BlueprintId, Catalog }
import ./changes { Change, Goal }
import ./closest { Closest }
import ./foothold
import ./grid { Grid }
import ./near_growing
import ./near_hull
import ./near_molded
import ./near_solid
import ./placement { Fit, Placement }
import ./scene { Scene }
import ./shortlist { Shortlist }
import ./space { Bounds, Vector, by_axis }
import ./survey { Survey }

// The changes are listed from the bottom layer up.
pub data NearMiss { placement: Placement, changes: List<Change> }

// Whether there's a change for every block that's wrong, and for no other.
pub spec fn is_exact(miss: NearMiss, catalog: Catalog, grid: Grid) -> Bool {
  opaque
  Goal { catalog, grid, placement: miss.placement }.lacks_just(miss.changes)
}

pub fn NearMiss.is_closer_than(self, other: NearMiss) -> Bool {
  if @changes.size != other.changes.size { return @changes.size < other.changes.size }
  @placement.outranks(other.placement)
}

pub fn of_blueprint(scene: Scene, id: BlueprintId, at: Vector, max_changes: Size) -> NearMiss? {
  claim if result is some(miss) { is_exact(miss, scene.catalog, scene.grid) }

  if is_taken(scene, id, at) { return none }
  var survey = Survey.new(scene.grid, scene.grid.view(at), at)
  if scene.catalog.entries[id].for_hints.screen().inks() is some(inks) {
    survey.load(scene.grid, inks)
  }

  search_for(scene, survey, id, max_changes)
}

// Lists every blueprint's near miss, closest first.
pub simd fn of_all(
  scene: Scene,
  shortlist: Shortlist,
  at: Vector,
  max_changes: Size,
) -> List<NearMiss> {
  claim every miss in result { is_exact(miss, scene.catalog, scene.grid) }

  var survey = Survey.new(scene.grid, scene.grid.view(at), at), misses = List<NearMiss>()
  var is_in_machine = false
  scene.machines.each_at(at, (_, _) => is_in_machine = true)
  shortlist.each_candidate(scene.grid, edit survey, max_changes, (id, loaded) => {
    invariant every miss in misses { is_exact(miss, scene.catalog, scene.grid) }

    if is_in_machine and is_taken(scene, id, at) { return }
    if search_for(scene, loaded, id, max_changes) is some(miss) { misses.push(miss) }
  })

  misses.sort_with((a, b) => a.is_closer_than(b))
  misses
}

// A finished machine lacks nothing, and there's no use in starting a lesser one on it.
fn is_taken(scene: Scene, id: BlueprintId, at: Vector) -> Bool {
  priority = scene.catalog.blueprint(id).priority
  var found = false
  scene.machines.each_at(at, (_, machine) => {
    if machine.blueprint == id or machine.rank().priority > priority {
      found = found or machine.has_cell_at(scene.catalog, at)
    }
  })

  found
}

fn search_for(scene: Scene, survey: Survey, id: BlueprintId, max_changes: Size) -> NearMiss? {
  claim if result is some(miss) { is_exact(miss, scene.catalog, scene.grid) }

  if not scene.grid.loaded.has(survey.at) { return none }
  if not foothold.may_reach(scene, survey, id, scene.catalog.entries[id].presence) { return none }

  // A frame with openings has so few blocks that many empty placements are within a small budget.
  is_in_the_open = scene.catalog.entries[id].for_hints is :fitted(fitted, _)
    and fitted.shape.gauges[0].flat_axis is not none
    and not survey.has_block_of(fitted.lenient_inks)
  counts_from = if is_in_the_open { 0 } else { cheap_budget }

  // A search's cost rises steeply with its budget, so the small budgets go first.
  var budget = 0, footholds = space.whole_world
  while budget < max_changes {
    if budget == counts_from { footholds = try foothold.box_of_all(scene, id, survey.at) }
    if budget >= cheap_budget and covers_every_cell(scene, id, budget) { break }
    budget = min(if budget < cheap_budget { max(budget * 4, 2) } else { budget * 2 }, max_changes)
    best = closest_within(scene, survey, id, budget, footholds) else continue
    changes = Goal { catalog: scene.catalog, grid: scene.grid, placement: best }.changes()
    return NearMiss { placement: best, changes }
  }

  none
}

// Up to this many changes, a search takes less time than it would to rule one out.
pub const cheap_budget = 8

// Whether no placement can need more than `budget` changes.
fn covers_every_cell(scene: Scene, id: BlueprintId, budget: Int) -> Bool {
  [width, height, depth] = scene.catalog.entries[id].largest_sizes[0]
  budget / width / height >= depth
}

// Returns the closest placement that has one of its blocks. All those meet `footholds`.
fn closest_within(
  scene: Scene,
  survey: Survey,
  id: BlueprintId,
  budget: Int,
  footholds: Bounds,
) -> Placement? {
  var found = Closest<Fit>.new(budget, footholds)
  match scene.catalog.entries[id].for_hints {
    :solid(shape, _) => near_solid.search(scene, survey, id, shape.value, edit found)
    :small(shape, _) => shape.value.each_fit(
      survey,
      scene.catalog.base_rank(id),
      budget,
      (fit, misfits) => {
        found.offer(scene, fit, misfits)
        found.limit
      },
    )
    :hulls(shape, inks, molded) => {
      outcome = near_molded.search(scene, survey, id, molded, edit found)
      if outcome == :gave_up {
        near_hull.search(scene, survey, id, shape.value, inks, edit found)
      }
    }
    :fitted(fitted, molded) => {
      outcome = near_molded.search(scene, survey, id, molded, edit found)
      if outcome == :gave_up {
        near_hull.search_fitted(scene, survey, id, fitted, edit found)
      }
    }
    :growing(growing) => {
      var grown = Closest<Placement>.new(budget, footholds)
      near_growing.search(scene, survey.at, id, growing.value, edit grown)
      return grown.best
    }
  }

  (try found.best).placement(scene.catalog)
}
