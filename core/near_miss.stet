// Finds the placement of a blueprint that's closest to complete, and lists what it lacks.
import ./blueprint
import ./catalog { BlueprintId, Catalog, Growing }
import ./changes { Change, Goal }
import ./closest { Closest, Scene }
import ./finder
import ./grid { Grid }
import ./near_hull
import ./near_solid
import ./placement { Placement }
import ./search { Search }
import ./shortlist { Shortlist }
import ./space { AxisIndex, Bounds, Point, Vector, by_axis, each_bit, point_of }
import ./survey { Survey }

// The changes are listed from the bottom layer up.
pub data NearMiss { placement: Placement, changes: List<Change> }

// Whether there's a change for every block that's wrong, and for no other.
pub spec fn is_exact(miss: NearMiss, catalog: Catalog, grid: Grid) -> Bool {
  opaque
  Goal { catalog, grid, placement: miss.placement }.lacks_just(miss.changes)
}

pub fn NearMiss.is_closer_than(self, other: NearMiss) -> Bool {
  is_closer(@changes.size, @placement, other.changes.size, other.placement)
}

fn is_closer(misfits: Int, placement: Placement, other_misfits: Int, other: Placement) -> Bool {
  if misfits == other_misfits { placement.outranks(other) } else { misfits < other_misfits }
}

pub fn of_blueprint(scene: Scene, id: BlueprintId, at: Vector, max_changes: Size) -> NearMiss? {
  claim if result is some(miss) { is_exact(miss, scene.catalog, scene.grid) }

  if is_taken(scene, id, at) { return none }
  var survey = Survey.new(scene.grid, scene.grid.view(at), at)
  if scene.catalog.entries[id].method is :solid(_, inks) | :small(_, inks) | :hulls(_, inks) {
    survey.load(scene.grid, inks)
  }

  search_for(scene, survey, id, max_changes)
}

// Lists every blueprint's near miss, closest first.
pub simd fn of_all(
  scene: Scene,
  shortlist: Shortlist,
  at: Vector,
  max_changes: Size,
) -> List<NearMiss> {
  claim every miss in result { is_exact(miss, scene.catalog, scene.grid) }

  var survey = Survey.new(scene.grid, scene.grid.view(at), at), misses = List<NearMiss>()
  var is_in_machine = false
  scene.machines.each_at(at, (_, _) => is_in_machine = true)
  shortlist.each_candidate(scene.catalog, scene.grid, edit survey, max_changes, (id, loaded) => {
    invariant every miss in misses { is_exact(miss, scene.catalog, scene.grid) }

    if is_in_machine and is_taken(scene, id, at) { return }
    if search_for(scene, loaded, id, max_changes) is some(miss) { misses.push(miss) }
  })

  misses.sort_with((a, b) => a.is_closer_than(b))
  misses
}

// A finished machine lacks nothing, and there's no use in starting a lesser one on it.
fn is_taken(scene: Scene, id: BlueprintId, at: Vector) -> Bool {
  priority = scene.catalog.blueprint(id).priority
  var found = false
  scene.machines.each_at(at, (_, machine) => {
    if machine.blueprint == id or machine.rank().priority > priority {
      found = found or machine.has_cell_at(scene.catalog, at)
    }
  })

  found
}

fn search_for(scene: Scene, survey: Survey, id: BlueprintId, max_changes: Size) -> NearMiss? {
  claim if result is some(miss) { is_exact(miss, scene.catalog, scene.grid) }

  // A search's cost rises steeply with its budget, so the small budgets go first.
  var budget = 0
  while budget < max_changes {
    if budget >= cheap_budget and not may_have_miss_beyond(scene, id, survey.at, budget) { break }
    budget = min(if budget < cheap_budget { max(budget * 4, 2) } else { budget * 2 }, max_changes)
    best = closest_within(scene, survey, id, budget) else continue
    changes = Goal { catalog: scene.catalog, grid: scene.grid, placement: best }.changes()
    blocks_lacking = changes.count(change => scene.catalog.entries[id].is_block[change.symbol])
    if blocks_lacking == best.block_count { return none }
    return NearMiss { placement: best, changes }
  }

  none
}

// Up to this many changes, a search takes less time than it would to rule one out.
const cheap_budget = 8

// It would take too long to count the blocks in a larger box than this reach gives.
const max_reach_to_count = 256

// Whether a placement at `at` may need more than `budget` changes, and have some block that's
// there.
fn may_have_miss_beyond(scene: Scene, id: BlueprintId, at: Vector, budget: Int) -> Bool {
  entry = scene.catalog.entries[id]
  [width, height, depth] = blueprint.largest_size(entry.drawing)
  if budget / width / height >= depth { return false }

  reach = max(width, max(height, depth)) - 1
  if reach > max_reach_to_count { return true }
  around = Bounds {
    low: by_axis(axis => at[axis] - reach),
    high: by_axis(axis => at[axis] + reach),
  }

  entry.planes.any(plane => not plane.allows_air and scene.grid.count_marks(around, plane) > 0)
}

// Returns the closest placement.
fn closest_within(scene: Scene, survey: Survey, id: BlueprintId, budget: Int) -> Placement? {
  var found = Closest.new(budget)
  match scene.catalog.entries[id].method {
    :solid(shape, _) => near_solid.search(scene, survey, id, shape, edit found)
    :small(shape, _) => shape.value.each_fit(
      survey,
      scene.catalog.base_rank(id),
      budget,
      (fit, misfits) => {
        found.offer(scene, fit, misfits)
        found.limit
      },
    )
    :hulls(shape, inks) => near_hull.search(scene, survey, id, shape.value, inks, edit found)
    :growing(growing) => return closest_by_growing(scene, id, growing, survey.at, budget)
  }

  (try found.best).placement(scene.catalog)
}

fn closest_by_growing(
  scene: Scene,
  id: BlueprintId,
  growing: Growing,
  at: Vector,
  budget: Int,
) -> Placement? {
  var best: Placement? = none, limit = budget, search = Search.new()
  growing.sieve.each_near_fit(scene.grid.around(at), budget, anchor => {
    finder.each_placement(
      scene.catalog,
      scene.grid,
      edit search,
      id,
      growing,
      anchor,
      at,
      limit,
      (take found, misfits) => {
        is_better = if best is some(other) { is_closer(misfits, found, limit, other) } else { true }
        if misfits > 0 and is_better and not closest.is_blocked(scene, found) {
          best = found
          limit = misfits
        }

        limit
      },
    )
  })

  best
}
