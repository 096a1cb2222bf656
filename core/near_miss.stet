// Finds the placement of a blueprint that's closest to complete, and lists what it lacks.
import ./atlas
import ./blueprint { Material }
import ./catalog { BlueprintId, Growing }
import ./closest { Closest, Scene }
import ./finder
import ./grid { in_columns, in_rows }
import ./near_hull
import ./near_solid
import ./pattern { Track }
import ./placement { Placement }
import ./search { Search }
import ./shortlist { Shortlist }
import ./space { AxisIndex, Bounds, Point, Vector, by_axis, each_bit, point_of }
import ./survey { Survey }

// A cell that holds `found`, and needs one of the materials in `any_of`, in the legend's order.
pub data Change { at: Point, symbol: u8, found: Material, any_of: List<Material> }

// The changes are listed from the bottom layer up.
pub data NearMiss { placement: Placement, changes: List<Change> }

pub fn NearMiss.is_closer_than(self, other: NearMiss) -> Bool {
  is_closer(@changes.size, @placement, other.changes.size, other.placement)
}

fn is_closer(misfits: Int, placement: Placement, other_misfits: Int, other: Placement) -> Bool {
  if misfits == other_misfits { placement.outranks(other) } else { misfits < other_misfits }
}

pub fn of_blueprint(scene: Scene, id: BlueprintId, at: Vector, max_changes: Size) -> NearMiss? {
  if is_taken(scene, id, at) { return none }
  var survey = Survey.new(scene.grid, scene.grid.view(at), at)
  if scene.catalog.entries[id].method is :solid(_, inks) | :small(_, inks) | :hulls(_, inks) {
    survey.load(scene.grid, inks)
  }

  search_for(scene, survey, id, max_changes)
}

// Lists every blueprint's near miss, closest first.
pub simd fn of_all(
  scene: Scene,
  shortlist: Shortlist,
  at: Vector,
  max_changes: Size,
) -> List<NearMiss> {
  var survey = Survey.new(scene.grid, scene.grid.view(at), at), misses = List<NearMiss>()
  var is_in_machine = false
  scene.machines.each_at(at, (_, _) => is_in_machine = true)
  shortlist.each_candidate(scene.catalog, scene.grid, edit survey, max_changes, (id, loaded) => {
    if is_in_machine and is_taken(scene, id, at) { return }
    if search_for(scene, loaded, id, max_changes) is some(miss) { misses.push(miss) }
  })

  misses.sort_with((a, b) => a.is_closer_than(b))
  misses
}

// A finished machine lacks nothing, and there's no use in starting a lesser one on it.
fn is_taken(scene: Scene, id: BlueprintId, at: Vector) -> Bool {
  priority = scene.catalog.blueprint(id).priority
  var found = false
  scene.machines.each_at(at, (_, machine) => {
    if machine.blueprint == id or machine.rank().priority > priority {
      found = found or machine.has_cell_at(scene.catalog, at)
    }
  })

  found
}

fn search_for(scene: Scene, survey: Survey, id: BlueprintId, max_changes: Size) -> NearMiss? {
  // A search's cost rises steeply with its budget, so the small budgets go first.
  var budget = 0
  while budget < max_changes {
    budget = min(if budget < 8 { max(budget * 4, 2) } else { budget * 2 }, max_changes)
    (best, misfits) = closest_within(scene, survey, id, budget) else continue
    changes = changes_for(scene, best, misfits)
    blocks_lacking = changes.count(change => scene.catalog.entries[id].is_block[change.symbol])
    if blocks_lacking == best.block_count { return none }
    return NearMiss { placement: best, changes }
  }

  none
}

// Returns the closest placement, and how many misfits it has.
fn closest_within(scene: Scene, survey: Survey, id: BlueprintId, budget: Int) -> (Placement, Int)? {
  var found = Closest.new(budget)
  match scene.catalog.entries[id].method {
    :solid(shape, _) => near_solid.search(scene, survey, id, shape, edit found)
    :small(shape, _) => shape.value.each_fit(
      survey,
      scene.catalog.base_rank(id),
      budget,
      (fit, misfits) => {
        found.offer(scene, fit, misfits)
        found.limit
      },
    )
    :hulls(shape, inks) => near_hull.search(scene, survey, id, shape.value, inks, edit found)
    :growing(growing) => return closest_by_growing(scene, id, growing, survey.at, budget)
  }

  ((try found.best).placement(scene.catalog), found.limit)
}

fn closest_by_growing(
  scene: Scene,
  id: BlueprintId,
  growing: Growing,
  at: Vector,
  budget: Int,
) -> (Placement, Int)? {
  var best: Placement? = none, limit = budget, search = Search.new()
  growing.sieve.each_near_fit(scene.grid.around(at), budget, anchor => {
    finder.each_placement(
      scene.catalog,
      scene.grid,
      edit search,
      id,
      growing,
      anchor,
      at,
      limit,
      (take found, misfits) => {
        is_better = if best is some(other) { is_closer(misfits, found, limit, other) } else { true }
        if misfits > 0 and is_better and not closest.is_blocked(scene, found) {
          best = found
          limit = misfits
        }

        limit
      },
    )
  })

  (try best, limit)
}

// Lists the changes for a placement that's known to need this many.
simd fn changes_for(scene: Scene, goal: Placement, count: Int) -> List<Change> {
  entry = scene.catalog.entries[goal.blueprint]
  pattern = entry.patterns[goal.rank().pattern_index]
  box = goal.bounds()
  var changes = List<Change>()
  atlas.each_chunk(box, position => {
    if changes.size == count { return }
    chunk = scene.grid.chunk(position)
    strips =
      by_axis(axis => strips_in(pattern.tracks[axis], goal.repeats, box, axis, position[axis]))
    for (y, ys) in strips[1].items[..strips[1].count] {
      for (z, zs) in strips[2].items[..strips[2].count] {
        for (x, xs) in strips[0].items[..strips[0].count] {
          symbol = pattern.symbol_at([x, y, z])
          if symbol == blueprint.ignored_symbol { continue }
          each_bit(ys, layer => {
            wrong = scene.grid.misfits(chunk, entry.plane_of(symbol), 1, layer)
            each_bit(wrong & in_columns(zs) & in_rows(xs), bit => {
              at = [
                position[0] * 8 + (bit >> 3),
                position[1] * 8 + layer,
                position[2] * 8 + (bit & 7),
              ]
              any_of = blueprint.materials_for(entry.drawing, symbol)
                else panic("a cell's symbol is known")
              changes.push(Change {
                at: point_of(at),
                symbol,
                found: scene.grid.material_in(chunk, at),
                any_of,
              })
            })
          })
        }
      }
    }
  })

  changes.sort_by(change => (change.at.y, change.at.z, change.at.x))
  changes
}

// The drawn slices that are built in a chunk, each with a bit for every coordinate that it's at.
data Strips { items: [(Int, u8); 8] = [(0, 0); 8], count: Int = 0 }

inline fn strips_in(
  track: Track,
  repeats: [Int],
  box: Bounds,
  axis: AxisIndex,
  chunk: Int,
) -> Strips {
  var strips = Strips {}
  for at in max(box.low[axis], chunk * 8)..=min(box.high[axis], chunk * 8 + 7) {
    slice = track.slice_at(repeats, at - box.low[axis])
    if strips.count == 0 or strips.items[strips.count - 1].0 != slice {
      strips.items[strips.count].0 = slice
      strips.count += 1
    }

    strips.items[strips.count - 1].1 |= u8(1) << (at & 7)
  }

  strips
}
