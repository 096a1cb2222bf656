// Looks for the best match of a solid blueprint that could form in a part of the world.
import ./catalog { BlueprintId, Catalog }
import ./grid { Grid, Plane }
import ./machines { Machines }
import ./placement { Fit, Placement, Rank }
import ./run { Runs }
import ./scene { Scene }
import ./solid { Solid, Window, max_focus }
import ./space { Bounds, Vector, by_axis }

// The matches of a solid that meet a focus, have a pattern with a bit in `patterns`, and have their
// low corners in a box.
pub data Hunt {
  blueprint: BlueprintId,
  focus: Bounds,
  patterns: u64 = u64.max_value(),
  corners: Bounds = space.whole_world,
}

// Returns a hunt for the patterns that have room at a focus, as the blocks are now.
pub fn around(scene: Scene, blueprint: BlueprintId, focus: Bounds) -> Hunt {
  shape = shape_of(scene.catalog, blueprint)
  var patterns: u64 = 0
  for index, runs in shape.patterns {
    patterns |= u64(has_room(scene.grid, shape.plane, runs, focus)) << index
  }

  Hunt { blueprint, focus, patterns }
}

// A quick test that rules out a pattern that would have to stand up from a flat floor.
fn has_room(grid: Grid, plane: Plane, runs: Runs, focus: Bounds) -> Bool {
  for axis in 0..3 {
    if runs[axis].least < 2 or focus.length(axis) > 1 { continue }
    (before, after) = (focus.shifted(axis * 2, 1), focus.shifted(axis * 2 + 1, 1))
    if grid.count_marks(before, plane) == 0 and grid.count_marks(after, plane) == 0 { return false }
  }

  true
}

// Whether a window has room for it, wherever its corners may be.
pub fn Hunt.is_small(self) -> Bool { [0, 1, 2].all(axis => @focus.length(axis) <= max_focus) }

// Visits each of its patterns, with the box of its low corners.
pub inline fn Hunt.each_pattern(self, catalog: Catalog, visit: fn(Size, Bounds)) {
  for index, runs in shape_of(catalog, @blueprint).patterns {
    if (@patterns >> index) & 1 == 0 { continue }
    low = solid.surroundings(runs, @focus).low
    visit(index, Bounds { low, high: @focus.high }.common_with(@corners))
  }
}

fn shape_of(catalog: Catalog, blueprint: BlueprintId) -> read Solid {
  :solid(shape, _) = catalog.entries[blueprint].for_edits else panic("only solids are hunted")
  shape.value
}

// Returns the best match that outranks every machine that has one of its blocks. If only those
// that don't outrank some `ceiling` are of interest, that saves time. The hunt has to be small, or
// have its corners in one section.
pub fn Hunt.best_match(self, scene: Scene, edit window: Window, ceiling: Rank?) -> Fit? {
  Scene { catalog, grid, machines } = scene
  shape = shape_of(catalog, @blueprint)
  var best: Fit? = none
  @each_pattern(catalog, (pattern_index, corners) => {
    runs = shape.patterns[pattern_index]
    around = Bounds { low: corners.low, high: solid.surroundings(runs, corners).high }
    if not @is_small() and grid.count_marks(corners, shape.plane) == 0 { return }
    window.cover(around, solid.thinnest_axis(runs))
    window.load(grid, shape.plane)
    if ceiling is some(limit) {
      leave_out(catalog, machines, edit window, around, machine => machine.rank().outranks(limit))
    }

    // A machine that keeps one match out would keep all the worse ones out too.
    part = Hunt { ..self, focus: @focus.common_with(around), corners }
    while part.largest(catalog, window, pattern_index, runs, best) is some(found) {
      if not machines.has_rival_of(catalog, found, machine => not found.outranks(machine)) {
        best = found
        break
      }

      leave_out(catalog, machines, edit window, around, machine => not found.outranks(machine))
    }
  })

  best
}

// Returns the best rank that a pattern's match could have without outranking the ceiling.
pub fn Hunt.best_rank(self, catalog: Catalog, pattern_index: Size, ceiling: Rank?) -> Rank {
  runs = shape_of(catalog, @blueprint).patterns[pattern_index]
  top = Rank {
    ..catalog.base_rank(@blueprint),
    block_count: runs[0].most * runs[1].most * runs[2].most,
    low: @corners.low,
    pattern_index,
  }

  limit = ceiling else return top
  if limit.outranks(top) { return top }
  if limit.blueprint != @blueprint { return limit }
  low = first_from(@corners, limit.low)
    else return Rank { ..top, block_count: limit.block_count - 1 }
  if low == limit.low { limit } else { Rank { ..top, block_count: limit.block_count, low } }
}

// Returns the first position of a box that isn't before `at`, in the order that breaks ties.
fn first_from(box: Bounds, at: Vector) -> Vector? {
  var first: Vector? = none
  for axis in 0..3 {
    if at[axis] < box.high[axis] {
      var next = by_axis(n => if n < axis { at[n] } else { box.low[n] })
      next[axis] = max(at[axis] + 1, box.low[axis])
      first = next
    }

    if not (box.low[axis] <= at[axis] <= box.high[axis]) { return first }
  }

  at
}

// Clears the blocks of the machines that pass a test.
fn leave_out(
  catalog: Catalog,
  machines: Machines,
  edit window: Window,
  around: Bounds,
  counts: fn(Placement) -> Bool,
) {
  machines.each_meeting(around, (_, machine) => {
    if not counts(machine) { return }
    if catalog.entries[machine.blueprint].is_solid() {
      window.set_box(machine.bounds(), false)
    } else {
      window.clear_where(machine.bounds(), at => machine.has_block_at(catalog, at))
    }
  })
}

// Returns the best box in the window, if it beats `to_beat`.
simd fn Hunt.largest(
  self,
  catalog: Catalog,
  window: Window,
  pattern_index: Size,
  runs: Runs,
  to_beat: Fit?,
) -> Fit? {
  priority = catalog.blueprint(@blueprint).priority
  var best = to_beat, has_improved = false
  window.each_large_box(runs, @focus, @corners, best?.rank.block_count else 1, bounds => {
    rank = Rank {
      priority,
      block_count: bounds.volume(),
      blueprint: @blueprint,
      low: bounds.low,
      pattern_index,
    }

    found = Fit { rank, bounds, repeats: solid.repeats_for(runs, bounds) }
    if best is none or (best is some(other) and found.beats(other)) {
      (best, has_improved) = (found, true)
    }

    rank.block_count
  })

  if has_improved { best } else { none }
}
