// Finds every placement that has a given cell of its pattern at a given block.
//
// It doesn't try sizes and offsets one by one. It grows a box outward from that block, a slice at a
// time, and tests each new face against the bit planes. The pattern says which slices can come
// next, so the sizes that a face rules out are never tried, and the others share their work.
import ./atlas { address_of, view_reach }
import ./grid { Grid, column_axis, in_columns, in_rows, row_axis }
import ./plan { Plan }
import ./sieve { Anchor }
import ./space { AxisIndex, Bounds, Side, Vector, max_coordinate, min_coordinate, outward }
import ./views { View }

// One slice that's been added to a side, or the decision to end the machine there.
data Move {
  side: Side,
  // The slice that was on that side, and which of its neighbors was chosen.
  from: Int,
  choice: Int,
  misfits: Int,
}

// This is scratch space, which one search leaves ready for the next.
pub type Search {
  // It passes over the placements that stop short of this box.
  goal: Bounds,
  // Whether it also passes over those that have an unloaded cell.
  keeps_to_loaded: Bool,
  start: Vector = [0; 3],
  view: View = views.empty_view,
  axes: [AxisIndex; 3] = [0, 1, 2],
  // For each side, its coordinate and its slice. The slice is outside the track once it has ended.
  edges: [Int; 6] = [0; 6],
  slices: [Int; 6] = [0; 6],
  // For each stretch, how many of the box's slices are in it.
  covered: List<Int> = [],
  // For each axis and each chunk along it, there's a byte for each slice and one for the track's
  // end. Its bits are the chunk's coordinates where the box has an earlier slice. So the difference
  // of two bytes says where a range of slices lies, however it's stretched.
  earlier: [List<u8>; 3] = [List<u8>(), List<u8>(), List<u8>()],
  moves: List<Move> = [],
  misfits: Int = 0,
}

pub fn Search.new(goal: Bounds = space.whole_world, keeps_to_loaded: Bool = false) -> Search {
  Search { goal, keeps_to_loaded }
}

// A placement that a search has reached, and how many of its cells hold the wrong material.
pub data Found { low: Vector, repeats: List<Int>, misfits: Int }

// Calls `visit` once for each placement that has `cell` at `start`, and at most `budget` misfits.
// `visit` returns the budget for the rest of the search.
pub simd fn Search.run(
  edit self,
  grid: Grid,
  plan: Plan,
  anchor: Anchor,
  start: Vector,
  budget: Int,
  visit: fn(take Found) -> Int,
) {
  @view = grid.view(start)
  @begin(plan, anchor, start)
  @misfits = @face_misfits(grid, plan, 0, budget)

  var limit = budget, choice = 0
  loop {
    if @misfits <= limit {
      if @next_side(plan) is some(side) {
        if @advance(grid, plan, side, choice, limit) {
          choice = 0
          continue
        }
      } else {
        limit = visit(@found(plan))
      }
    }

    last = @moves.pop() else break
    @undo(plan, last)
    choice = last.choice + 1
  }

  for axis in 0..3 { @toggle(plan, axis * 2, -1) }
}

fn Search.begin(edit self, plan: Plan, anchor: Anchor, start: Vector) {
  @start = start
  @axes = anchor.axes
  @covered.grow_to(plan.stretch_count, 0)
  for side in 0..6 {
    @edges[side] = start[side / 2]
    @slices[side] = anchor.cell[side / 2]
  }

  for axis in 0..3 { @toggle(plan, axis * 2, 1) }
}

fn Search.has_ended(self, plan: Plan, side: Side) -> Bool {
  not 0 <= @slices[side] < plan.slices[side / 2].size
}

fn Search.has_tests_left(self, plan: Plan, side: Side) -> Bool {
  plan.slices[side / 2].get(@slices[side]) is some(slice) and slice.has_tests_beyond[side % 2]
}

// Finishes one axis at a time, taking its two sides in turn. A side with nothing left to test can
// only multiply the work, so it goes last. Returns none once they've all ended.
fn Search.next_side(self, plan: Plan) -> Side? {
  for axis in @axes {
    side = axis * 2 + @moves.size % 2
    if @has_tests_left(plan, side) { return side }
    if @has_tests_left(plan, side ^ 1) { return side ^ 1 }
  }

  for side in 0..6 {
    if not @has_ended(plan, side) { return side }
  }

  none
}

// Makes the first move on a side that stays within the limit, from `first_choice` on.
inline fn Search.advance(
  edit self,
  grid: Grid,
  plan: Plan,
  side: Side,
  first_choice: Int,
  limit: Int,
) -> Bool {
  from = @slices[side]
  neighbors = plan.slices[side / 2][from].neighbors[side % 2]
  for choice in first_choice..neighbors.size {
    if not @may_add(plan, side, neighbors[choice]) { continue }
    @slices[side] = neighbors[choice]
    var misfits = 0
    if not @has_ended(plan, side) {
      @edges[side] += outward(side)
      misfits = @face_misfits(grid, plan, side, limit - @misfits)
      if misfits > limit - @misfits {
        @edges[side] -= outward(side)
        @slices[side] = from
        continue
      }

      @toggle(plan, side, 1)
    }

    @misfits += misfits
    @moves.push(Move { side, from, choice, misfits })
    return true
  }

  false
}

fn Search.undo(edit self, plan: Plan, move: Move) {
  if not @has_ended(plan, move.side) {
    @toggle(plan, move.side, -1)
    @edges[move.side] -= outward(move.side)
  }

  @slices[move.side] = move.from
  @misfits -= move.misfits
}

// Whether a side can go on to the slice `next`, as far as the repeats, the goal and the world's
// edge go.
fn Search.may_add(self, plan: Plan, side: Side, next: Int) -> Bool {
  slices = plan.slices[side / 2]

  // While the opposite side is in the same band, it can still add what the band lacks.
  if slices[@slices[side]].band is some(left) and not left.has(next) {
    is_short = @covered[left.stretch] < left.least * left.width
    if is_short and not left.has(@slices[side ^ 1]) { return false }
  }

  slice = slices.get(next) else return @goal.distance_beyond(side, @edges[side]) <= 0
  if slice.band is some(entered) and @covered[entered.stretch] == entered.most * entered.width {
    return false
  }

  min_coordinate <= @edges[side] + outward(side) <= max_coordinate
}

// Enters a side's slice in `covered` and `earlier` if `change` is 1, or takes it out if it's -1.
inline fn Search.toggle(edit self, plan: Plan, side: Side, change: Int) {
  axis = side / 2
  slices = plan.slices[axis]
  if slices[@slices[side]].band is some(band) { @covered[band.stretch] += change }

  first = @first_byte(plan, axis, @edges[side] >> 3)
  end = first + slices.size + 1
  @earlier[axis].grow_to(end, 0)
  bit = u8(1) << (@edges[side] & 7)
  for edit byte in @earlier[axis][first + @slices[side] + 1..end] { byte ^= bit }
}

// Where a chunk's bytes are in `earlier`. The chunks on the two sides of the start alternate, so
// that the list only grows as far as the box does.
fn Search.first_byte(self, plan: Plan, axis: AxisIndex, chunk: Int) -> Int {
  distance = chunk - (@start[axis] >> 3)
  place = if distance >= 0 { 2 * distance } else { -2 * distance - 1 }
  place * (plan.slices[axis].size + 1)
}

// Counts the wrong blocks on a side of the box. It may stop once there are more than `limit`.
inline fn Search.face_misfits(self, grid: Grid, plan: Plan, side: Side, limit: Int) -> Int {
  axis = side / 2
  across = column_axis(axis)
  down = row_axis(axis)
  patches = plan.slices[axis][@slices[side]].patches
  is_in_view =
    max(@edges[1] - @edges[0], max(@edges[3] - @edges[2], @edges[5] - @edges[4])) <= view_reach

  var count = 0, chunk_at = [@edges[side] >> 3; 3]
  for row_chunk in (@edges[down * 2] >> 3)..=(@edges[down * 2 + 1] >> 3) {
    rows = @earlier[down][@first_byte(plan, down, row_chunk)..]
    chunk_at[down] = row_chunk
    for column_chunk in (@edges[across * 2] >> 3)..=(@edges[across * 2 + 1] >> 3) {
      columns = @earlier[across][@first_byte(plan, across, column_chunk)..]
      chunk_at[across] = column_chunk
      chunk = if is_in_view {
        grid.chunk_in(@view, address_of(chunk_at))
      } else {
        grid.chunk(chunk_at)
      }

      var asked: u64 = 0, wrong: u64 = 0
      for patch in patches {
        in_patch = in_columns(columns[patch.end_column] ^ columns[patch.first_column])
          & in_rows(rows[patch.end_row] ^ rows[patch.first_row])
        asked |= in_patch
        wrong |= in_patch & grid.misfits(chunk, patch.plane, axis, @edges[side])
      }

      if @keeps_to_loaded and asked != 0 and not grid.loaded.has_chunk(chunk_at) {
        return limit + 1
      }

      count += wrong.count_ones()
      if count > limit { return count }
    }
  }

  count
}

fn Search.found(self, plan: Plan) -> Found {
  var repeats = List.filled(plan.stretch_count, 0)
  for slices in plan.slices {
    for slice in slices {
      if slice.band is some(band) { repeats[band.stretch] = @covered[band.stretch] / band.width }
    }
  }

  Found { low: [@edges[0], @edges[2], @edges[4]], repeats, misfits: @misfits }
}
