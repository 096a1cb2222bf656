// Looks for the best match of a solid blueprint that could form in a part of the world. A hunt for
// a blueprint that has molds goes to core/narrowing.stet.
import ./catalog { BlueprintId, Catalog, Entry }
import ./grid { Grid }
import ./machines { Machines }
import ./placement { Fit, Placement, Rank }
import ./run { Runs, max_length }
import ./solid { Solid, Window, max_focus }
import ./space { Bounds, Vector, by_axis }

// The matches of a blueprint that meet a focus, which may be as long as `longest_focus` says. A
// solid has a bit in `patterns` for each that may have any.
pub data Hunt { blueprint: BlueprintId, focus: Bounds, patterns: u64 = u64.max_value() }

fn longest_focus(entry: Entry) -> Int {
  if entry.is_solid() { max_focus } else { max_length }
}

// Covers a box with hunts, unless it has no block that the blueprint could use.
pub fn each_hunt(
  catalog: Catalog,
  grid: Grid,
  blueprint: BlueprintId,
  box: Bounds,
  visit: fn(Hunt),
) {
  entry = catalog.entries[blueprint]
  if not entry.planes.any(plane => not plane.allows_air and grid.count_marks(box, plane) > 0) {
    return
  }

  step = longest_focus(entry)
  for x in box.low[0]..box.high[0] + 1 by step {
    for y in box.low[1]..box.high[1] + 1 by step {
      for z in box.low[2]..box.high[2] + 1 by step {
        high = by_axis(axis => min([x, y, z][axis] + step - 1, box.high[axis]))
        visit(Hunt { blueprint, focus: Bounds { low: [x, y, z], high } })
      }
    }
  }
}

// Joins the hunts for each blueprint with molds that are in one section, since they'd all go
// through much the same placements.
pub fn join_nearby(catalog: Catalog, edit hunts: List<Hunt>) {
  if hunts.size < 2 { return }
  var joined = Map<(BlueprintId, Vector), Hunt>()
  hunts.retain(hunt => {
    if catalog.entries[hunt.blueprint].is_solid() { return true }
    section = by_axis(axis => hunt.focus.low[axis] >> 4)
    edit first = joined.get_or_insert((hunt.blueprint, section), hunt)
    first.focus = first.focus.joined_with(hunt.focus)
    false
  })

  hunts.append(joined.values())
}

// Returns the best match that outranks every machine that has one of its blocks. If only those
// below a machine that has just formed or broken are of interest, its rank as `ceiling` saves time.
pub fn Hunt.best_match(
  self,
  catalog: Catalog,
  grid: Grid,
  machines: Machines,
  edit window: Window,
  ceiling: Rank?,
) -> Fit? {
  :solid(shape, _) = catalog.entries[@blueprint].method else panic("only solids are hunted")
  var best: Fit? = none
  for pattern_index, runs in shape.patterns {
    if (@patterns >> pattern_index) & 1 == 0 or not @has_room(grid, shape, runs) { continue }
    around = solid.surroundings(runs, @focus)
    window.cover(around, solid.thinnest_axis(runs))
    window.load(grid, shape.plane)
    if ceiling is some(rank) {
      leave_out(
        catalog,
        machines,
        edit window,
        around,
        machine => not rank.outranks(machine.rank()),
      )
    }

    // A machine that keeps one match out would keep all the worse ones out too.
    while @largest(catalog, window, pattern_index, runs, best) is some(found) {
      if not machines.has_rival_of(catalog, found, machine => not found.outranks(machine)) {
        best = found
        break
      }

      leave_out(catalog, machines, edit window, around, machine => not found.outranks(machine))
    }
  }

  best
}

// A quick test that rules out a pattern that would have to stand up from a flat floor.
fn Hunt.has_room(self, grid: Grid, shape: Solid, runs: Runs) -> Bool {
  if @patterns != u64.max_value() { return true }
  for axis in 0..3 {
    if runs[axis].least < 2 or @focus.length(axis) > 1 { continue }
    var before = @focus, after = @focus
    before.low[axis] -= 1
    before.high[axis] -= 1
    after.low[axis] += 1
    after.high[axis] += 1
    if grid.count_marks(before, shape.plane) == 0 and grid.count_marks(after, shape.plane) == 0 {
      return false
    }
  }

  true
}

// Clears the blocks of the machines that pass a test.
fn leave_out(
  catalog: Catalog,
  machines: Machines,
  edit window: Window,
  around: Bounds,
  counts: fn(Placement) -> Bool,
) {
  machines.each_meeting(around, (_, machine) => {
    if not counts(machine) { return }
    if catalog.entries[machine.blueprint].method is :solid(_, _) {
      window.set_box(machine.bounds(), false)
    } else {
      window.clear_where(machine.bounds(), at => machine.has_block_at(catalog, at))
    }
  })
}

// Returns the best box in the window, if it beats `to_beat`.
simd fn Hunt.largest(
  self,
  catalog: Catalog,
  window: Window,
  pattern_index: Size,
  runs: Runs,
  to_beat: Fit?,
) -> Fit? {
  priority = catalog.blueprint(@blueprint).priority
  var best = to_beat, has_improved = false
  window.each_large_box(runs, @focus, best?.rank.block_count else 1, bounds => {
    rank = Rank {
      priority,
      block_count: bounds.volume(),
      blueprint: @blueprint,
      low: bounds.low,
      pattern_index,
    }

    found = Fit { rank, bounds, repeats: solid.repeats_for(runs, bounds) }
    if best is none or (best is some(other) and found.beats(other)) {
      (best, has_improved) = (found, true)
    }

    rank.block_count
  })

  if has_improved { best } else { none }
}
