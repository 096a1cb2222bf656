// Finds the flat hulls around a block, such as gates, when the budget is large.
//
// A flat hull has only three blocks in a beam, so beams rule out little then. This copies the whole
// sheet into rows of bits. It first bounds what each column must lack, and then counts exactly, row
// by row, between each pair of columns that's left.
import ./atlas { address_part }
import ./gauge { Gauge, no_ink }
import ./grid { Grid, column_axis, row_axis }
import ./hull { Part, part_index }
import ./inks { Inks }
import ./run { max_length }
import ./space { AxisIndex, Bounds, Vector, by_axis, each_bit, span }
import ./views { View }

// The chunks that a sheet has each way. The block in question is in the middle one.
const side = 2 * max_length / 8 + 1

pub type Sheet {
  gauge: read Gauge,
  axis: AxisIndex,
  at: Vector,
  goal: Bounds,
  // By ink and then by row, the misfits. There's an empty set for the parts that ask nothing.
  rows: [[u64; side * 8]; no_ink + 1],
  // By the row's part and then by the column's.
  inks: [[u8; 3]; 3],
}

// Visits the middle of each hull that has a cell at `at` and at most `budget` misfits, and says how
// many it has. `visit` returns the budget for the rest. The hull has to be flat across `axis`. It
// may pass over those that can't reach `goal`, even with a spur.
pub simd fn each_hull(
  grid: Grid,
  gauge: Gauge,
  inks: Inks,
  view: View,
  at: Vector,
  axis: AxisIndex,
  goal: Bounds,
  budget: Int,
  visit: fn(Bounds, Int) -> Int,
) {
  if not goal.low[axis] <= at[axis] <= goal.high[axis] { return }
  (across, down) = (column_axis(axis), row_axis(axis))
  parts = by_axis(row => by_axis(column => {
    var parts = [1; 3]
    (parts[down], parts[across]) = (row, column)
    gauge.inks[part_index(parts)]
  }))

  var sheet = Sheet { gauge, axis, at, goal, rows: [[0; side * 8]; no_ink + 1], inks: parts }
  sheet.load(grid, inks, view)
  sheet.search(budget, visit)
}

inline fn Sheet.load(edit self, grid: Grid, inks: Inks, view: View) {
  (across, down) = (column_axis(@axis), row_axis(@axis))
  for band in 0..side {
    line =
      address_part(@axis, @at[@axis] >> 3) | address_part(down, (@at[down] >> 3) + band - side / 2)
    var chunks = [u32(0); side]
    for n in 0..side {
      chunks[n] =
        grid.chunk_in(view, line | address_part(across, (@at[across] >> 3) + n - side / 2))
    }

    for ink in 0..inks.count {
      plane = inks.planes[ink]
      var rows = [plane.inversion(); 8]
      for n in 0..side {
        tile = grid.marks(chunks[n], plane, @axis)[@at[@axis] & 7]
        for k in 0..8 { rows[k] ^= ((tile >> (8 * k)) & 0xff) <<% (8 * n) }
      }

      for k in 0..8 { @rows[ink][band * 8 + k] = rows[k] }
    }
  }
}

// Each of these has a bit for the columns that are sure to lack one more block.
type Shortfalls = [u64; 5]

// Bounds what the columns lack in one part: the two ends, and up to three blocks of the middle.
inline fn Sheet.shortfalls(self, part: Part, center: Int) -> Shortfalls {
  down = row_axis(@axis)
  (least, most) = (@gauge.least[down], @gauge.most[down])
  var above = u64.max_value(), below = u64.max_value()
  for distance in 0..=min(most + 1, max_length) {
    above &= @rows[@inks[0][part]][center - distance]
    below &= @rows[@inks[2][part]][center + distance]
  }

  // `found` has the columns with at least 1, 2 and 3 of the middle's blocks near the center.
  needed = min(least, 3)
  var found = [u64(0); 3]
  for row in center - needed..=center + needed {
    fits = ~@rows[@inks[1][part]][row]
    found = [found[0] | fits, found[1] | (found[0] & fits), found[2] | (found[1] & fits)]
  }

  [
    above,
    below,
    ~found[0],
    if needed >= 2 { ~found[1] } else { 0 },
    if needed >= 3 { ~found[2] } else { 0 },
  ]
}

inline fn Sheet.search(self, budget: Int, visit: fn(Bounds, Int) -> Int) {
  (across, down) = (column_axis(@axis), row_axis(@axis))
  (column, row) = (side / 2 * 8 + (@at[across] & 7), side / 2 * 8 + (@at[down] & 7))
  shortfalls = by_axis(part => @shortfalls(part, row))

  var limit = budget, middle = Bounds { low: @at, high: @at }
  _ = @each_span(
    across,
    budget,
    (offset, part) => {
      var count: u64 = 0
      for bits in shortfalls[part] { count += (bits >> (column + offset)) & 1 }
      Int(count)
    },
    (left, right, _) => {
      (middle.low[across], middle.high[across]) = (@at[across] - left + 1, @at[across] + right - 1)
      masks = [
        u64(1) << (column - left),
        span(column - left + 1, column + right - 1),
        u64(1) << (column + right),
      ]
      limit = @each_span(
        down,
        limit,
        (offset, part) => {
          inks = @inks[part]
          wrong = (@rows[inks[0]][row + offset] & masks[0])
            | (@rows[inks[1]][row + offset] & masks[1])
            | (@rows[inks[2]][row + offset] & masks[2])
          wrong.count_ones()
        },
        (up, low, misfits) => {
          var parts = [1; 3]
          (parts[down], parts[across]) = (part_between(up, low), part_between(left, right))
          if not @gauge.may_ask_of(parts) { return limit }
          (middle.low[down], middle.high[down]) = (@at[down] - up + 1, @at[down] + low - 1)
          limit = visit(middle, misfits)
          limit
        },
      )

      limit
    },
  )
}

// Returns the part that a block is in, from its distances to the two ends.
inline fn part_between(to_low: Int, to_high: Int) -> Part {
  if to_low == 0 { 0 } else if to_high == 0 { 2 } else { 1 }
}

// Visits the distances from the center to a hull's two ends on an axis, with the sum of their
// slices' costs, if that's in budget. `visit` returns the budget for the rest, and so does this.
inline fn Sheet.each_span(
  self,
  axis: AxisIndex,
  budget: Int,
  cost_of: fn(Int, Part) -> Int,
  visit: fn(Int, Int, Int) -> Int,
) -> Int {
  own = by_axis(part => cost_of(0, part))
  spare = budget - min(own[0], min(own[1], own[2]))
  if spare < 0 { return budget }

  var open = [u64(1); 2], costs = [[u16(0); 32]; 2]
  for end in 0..2 {
    var spent = 0
    for distance in 1..=min(@gauge.most[axis] + 1, max_length) {
      offset = distance * (end * 2 - 1)
      cost = spent + cost_of(offset, end * 2)
      costs[end][distance] = u16(cost)
      open[end] |= u64(cost <= spare) << distance
      spent += cost_of(offset, 1)
      if spent > spare { break }
    }

    needed = @goal.distance_beyond(axis * 2 + end, @at[axis]) - @gauge.longest_spur
    open[end] &= u64.max_value() <<% needed.clamp(0, 63)
  }

  var limit = budget
  lengths = span(@gauge.least[axis] + 1, @gauge.most[axis] + 1)
  each_bit(open[0], to_low => {
    each_bit(open[1] & (lengths >> to_low), to_high => {
      cost = Int(costs[0][to_low]) + Int(costs[1][to_high]) + own[part_between(to_low, to_high)]
      if cost <= limit { limit = visit(to_low, to_high, cost) }
    })
  })

  limit
}
