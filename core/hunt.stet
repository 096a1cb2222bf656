// Looks for the best match that could form in a part of the world, of a solid or of a blueprint
// that has molds.
import ./catalog { BlueprintId, Catalog, Entry }
import ./closest { Closest, Scene }
import ./grid { Grid }
import ./machines { Machines }
import ./narrowing
import ./placement { Fit, Placement, Rank }
import ./run { Runs }
import ./solid { Solid, Window, max_focus }
import ./space { Bounds, by_axis }

// The matches of a blueprint that meet a focus, which for a solid is up to `max_focus` blocks each
// way. A solid has a bit in `patterns` for each that may have any.
pub data Hunt { blueprint: BlueprintId, focus: Bounds, patterns: u64 = u64.max_value() }

// Whether a box has a block that a blueprint could use.
pub fn has_use_for(entry: Entry, grid: Grid, box: Bounds) -> Bool {
  entry.planes.any(plane => not plane.allows_air and grid.count_marks(box, plane) > 0)
}

// Covers a box with hunts.
pub fn each_hunt(blueprint: BlueprintId, box: Bounds, visit: fn(Hunt)) {
  for x in box.low[0]..box.high[0] + 1 by max_focus {
    for y in box.low[1]..box.high[1] + 1 by max_focus {
      for z in box.low[2]..box.high[2] + 1 by max_focus {
        high = by_axis(axis => min([x, y, z][axis] + max_focus - 1, box.high[axis]))
        visit(Hunt { blueprint, focus: Bounds { low: [x, y, z], high } })
      }
    }
  }
}

// Returns the best match that outranks every machine that has one of its blocks. If only those
// below a machine that has just formed or broken are of interest, its rank as `ceiling` saves time.
pub fn Hunt.best_match(
  self,
  catalog: Catalog,
  grid: Grid,
  machines: Machines,
  edit window: Window,
  ceiling: Rank?,
) -> Fit? {
  if catalog.entries[@blueprint].molds is some(molds) {
    var found = Closest.of_matches()
    narrowing.offer_meeting(
      Scene { catalog, grid, machines },
      @blueprint,
      molds,
      @focus,
      edit found,
    )
    return found.best
  }

  :solid(shape, _) = catalog.entries[@blueprint].method else panic("the others aren't hunted")
  var best: Fit? = none
  for pattern_index, runs in shape.patterns {
    if (@patterns >> pattern_index) & 1 == 0 or not @has_room(grid, shape, runs) { continue }
    around = solid.surroundings(runs, @focus)
    window.cover(around, solid.thinnest_axis(runs))
    window.load(grid, shape.plane)
    if ceiling is some(rank) {
      leave_out(
        catalog,
        machines,
        edit window,
        around,
        machine => not rank.outranks(machine.rank()),
      )
    }

    // A machine that keeps one match out would keep all the worse ones out too.
    while @largest(catalog, window, pattern_index, runs, best) is some(found) {
      if not machines.has_rival_of(catalog, found, machine => not found.outranks(machine)) {
        best = found
        break
      }

      leave_out(catalog, machines, edit window, around, machine => not found.outranks(machine))
    }
  }

  best
}

// A quick test that rules out a pattern that would have to stand up from a flat floor.
fn Hunt.has_room(self, grid: Grid, shape: Solid, runs: Runs) -> Bool {
  if @patterns != u64.max_value() { return true }
  for axis in 0..3 {
    if runs[axis].least < 2 or @focus.length(axis) > 1 { continue }
    var before = @focus, after = @focus
    before.low[axis] -= 1
    before.high[axis] -= 1
    after.low[axis] += 1
    after.high[axis] += 1
    if grid.count_marks(before, shape.plane) == 0 and grid.count_marks(after, shape.plane) == 0 {
      return false
    }
  }

  true
}

// Clears the blocks of the machines that pass a test.
fn leave_out(
  catalog: Catalog,
  machines: Machines,
  edit window: Window,
  around: Bounds,
  counts: fn(Placement) -> Bool,
) {
  machines.each_meeting(around, (_, machine) => {
    if not counts(machine) { return }
    if catalog.entries[machine.blueprint].method is :solid(_, _) {
      window.set_box(machine.bounds(), false)
    } else {
      window.clear_where(machine.bounds(), at => machine.has_block_at(catalog, at))
    }
  })
}

// Returns the best box in the window, if it beats `to_beat`.
simd fn Hunt.largest(
  self,
  catalog: Catalog,
  window: Window,
  pattern_index: Size,
  runs: Runs,
  to_beat: Fit?,
) -> Fit? {
  priority = catalog.blueprint(@blueprint).priority
  var best = to_beat, has_improved = false
  window.each_large_box(runs, @focus, best?.rank.block_count else 1, bounds => {
    rank = Rank {
      priority,
      block_count: bounds.volume(),
      blueprint: @blueprint,
      low: bounds.low,
      pattern_index,
    }

    found = Fit { rank, bounds, repeats: solid.repeats_for(runs, bounds) }
    if best is none or (best is some(other) and found.beats(other)) {
      (best, has_improved) = (found, true)
    }

    rank.block_count
  })

  if has_improved { best } else { none }
}
