// Sees a pattern as a box whose faces, edges, corners and inside each have one symbol, with perhaps
// one spur that sticks out of a face. Kilns, tanks and gates are all like that.
//
// Along each axis a hull has a low end, a middle that stretches, and a high end. An end that the
// drawing doesn't have counts as a slice that asks nothing, and lies outside the placement.
import ./blueprint { ignored_symbol }
import ./fitout { Fitout }
import ./grid { column_axis, row_axis }
import ./inks { Inking }
import ./pattern { Pattern }
import ./run { PackedRepeats, Run, Runs, max_length }
import ./space { AxisIndex, Bounds, Side, Vector, by_axis, outward }

// On one axis, 0 is the low end, 1 is the middle and 2 is the high end.
pub type Part = Int where 0 <= it < 3

pub inline fn part_index(parts: Vector) -> Int { parts[0] + 3 * parts[1] + 9 * parts[2] }

pub inline fn parts_of(index: Int) -> Vector { [index % 3, index / 3 % 3, index / 9] }

// Returns the parts that a position is in, if it's in the hull that has this middle.
pub inline fn parts_around(middle: Bounds, at: Vector) -> Vector {
  by_axis(axis => Int(at[axis] >= middle.low[axis]) + Int(at[axis] > middle.high[axis]))
}

// The axes that run along a face: its tiles' columns, and then their rows.
pub fn axes_across(axis: AxisIndex) -> [AxisIndex; 2] { [column_axis(axis), row_axis(axis)] }

// A column of one symbol that stands on the middle of a face, as a chimney does. On each axis
// across it, some of the middle lies `before` it and some `after`. `foot` is the pattern's cell
// that it stands on.
pub data Spur {
  side: Side,
  foot: Vector,
  symbol: u8,
  heights: Run,
  before: [Run; 2],
  after: [Run; 2],
}

// What sets one pattern apart from the others that have its hull. `end_repeats` has the stretches
// that the ends are in, which can only be built once.
pub data Layout {
  pattern_index: Size,
  middles: Runs,
  middle_slices: Bounds,
  end_repeats: PackedRepeats,
  spur: Spur?,
  fitout: Box<Fitout>? = none,
}

pub data Hull {
  // By part index.
  symbols: [u8; 27],
  // By side: 1 if the drawing has that end, or else 0.
  ends: [Int; 6],
  layouts: List<Layout>,
}

pub fn Layout.allows(self, middle: Bounds) -> Bool {
  [0, 1, 2].all(axis => @middles[axis].allows(middle.length(axis)))
}

// Groups the patterns by their hulls. Returns none unless each has one, with a block in it.
pub fn hulls_of(patterns: [Pattern], inking: Inking) -> List<Hull>? {
  var hulls = List<Hull>()
  for index, pattern in patterns { hulls.push(try hull_of(pattern, index)) }
  grouped(hulls, inking)
}

// Merges the hulls that are alike. Returns none unless each has a block in it.
pub fn grouped(all: [Hull], inking: Inking) -> List<Hull>? {
  var hulls = List<Hull>()
  for found in all {
    if not found.symbols.any(symbol => inking.is_block_symbol(symbol)) { return none }
    if edit hulls.first_where(other => (other.symbols, other.ends) == (found.symbols, found.ends))
        is some(same) {
      same.layouts.extend(found.layouts)
    } else {
      hulls.push(found)
    }
  }

  hulls
}

pub fn hull_of(pattern: Pattern, index: Size) -> Hull? {
  whole = pattern.all_slices()
  if middle_of(pattern, whole, (_, _, _) => true) is some(middle)
      and hull_without_spur(pattern, index, whole, middle) is some(found) {
    return found
  }

  for side in 0..6 {
    if hull_with_spur(pattern, index, side) is some(found) { return found }
  }

  none
}

fn slice_of(box: Bounds, axis: AxisIndex, slice: Int) -> Bounds {
  var part = box
  (part.low[axis], part.high[axis]) = (slice, slice)
  part
}

fn symbols_in(pattern: Pattern, box: Bounds) -> List<u8> {
  var symbols = List<u8>()
  space.each_between(box.low, box.high, cell => symbols.push(pattern.symbol_at(cell)))
  symbols
}

// Returns the slices that make up the middle of `body`. There may be a choice, as when it's two
// slices thick, so `suits` says which first and last slices will do on each axis.
fn middle_of(pattern: Pattern, body: Bounds, suits: fn(AxisIndex, Int, Int) -> Bool) -> Bounds? {
  var middle = body
  for axis in 0..3 {
    (middle.low[axis], middle.high[axis]) =
      try middle_slices(pattern, body, axis, (from, to) => suits(axis, from, to))
  }

  middle
}

fn middle_slices(
  pattern: Pattern,
  body: Bounds,
  axis: AxisIndex,
  suits: fn(Int, Int) -> Bool,
) -> (Int, Int)? {
  (first, last) = (body.low[axis], body.high[axis])
  for (low_end, high_end) in [(0, 0), (0, 1), (1, 0), (1, 1)] {
    (from, to) = (first + low_end, last - high_end)
    if from > to or not suits(from, to) { continue }
    if (low_end == 1 and not is_single(pattern, axis, first))
        or (high_end == 1 and not is_single(pattern, axis, last)) {
      continue
    }

    first_symbols = symbols_in(pattern, slice_of(body, axis, from))
    var is_even = true
    for slice in from + 1..=to {
      is_even = is_even and symbols_in(pattern, slice_of(body, axis, slice)) == first_symbols
    }

    if is_even { return (from, to) }
  }

  none
}

// Whether a slice is always built exactly once.
pub fn is_single(pattern: Pattern, axis: AxisIndex, slice: Int) -> Bool {
  band = pattern.tracks[axis].band_of(slice) else return true
  (band.least, band.most) == (1, 1)
}

// Returns the hull that the slices in `body` make, if they make one.
fn hull_without_spur(pattern: Pattern, pattern_index: Size, body: Bounds, middle: Bounds) -> Hull? {
  var middles = List<Run>(), ends = [0; 6], end_repeats: PackedRepeats = 0
  for axis, track in pattern.tracks {
    (first, last) = (middle.low[axis], middle.high[axis])
    (ends[axis * 2], ends[axis * 2 + 1]) = (first - body.low[axis], body.high[axis] - last)

    // This also sees that the whole pattern is short enough.
    _ = try run.run_of(track, 0, track.slice_count)
    middles.push(try run.run_of(track, first, last + 1))
    if middles[axis].least == 0 { return none }
    for (from, end) in [(body.low[axis], first), (last + 1, body.high[axis] + 1)] {
      end_repeats |= (try run.run_of(track, from, end)).repeats_for(end - from)
    }
  }

  var symbols = [ignored_symbol; 27]
  space.each_between([0; 3], [2; 3], parts => {
    cell =
      by_axis(axis => [middle.low[axis] - 1, middle.low[axis], middle.high[axis] + 1][parts[axis]])
    if body.has(cell) { symbols[part_index(parts)] = pattern.symbol_at(cell) }
  })

  layout = Layout {
    pattern_index,
    middles: by_axis(axis => middles[axis]),
    middle_slices: middle,
    end_repeats,
    spur: none,
  }

  Hull { symbols, ends, layouts: [layout] }
}

// If the outermost slices on a side only have a spur, returns the other slices and the spur's tip.
pub fn body_under_spur(pattern: Pattern, side: Side) -> (Bounds, Vector)? {
  (whole, axis) = (pattern.all_slices(), side / 2)
  tip = slice_of(whole, axis, if side & 1 == 1 { whole.high[axis] } else { 0 })
  var cells = List<Vector>()
  space.each_between(tip.low, tip.high, cell => {
    if pattern.symbol_at(cell) != ignored_symbol { cells.push(cell) }
  })

  [cell] = cells else return none
  var base = cell[axis]
  while 0 <= base <= whole.high[axis]
      and symbols_in(pattern, slice_of(whole, axis, base)) == symbols_in(pattern, tip) {
    base -= outward(side)
  }

  if not 0 <= base <= whole.high[axis] { return none }
  var body = whole
  if side & 1 == 1 { body.high[axis] = base } else { body.low[axis] = base }
  (body, cell)
}

// Returns the hull that's left without those slices.
fn hull_with_spur(pattern: Pattern, index: Size, side: Side) -> Hull? {
  (body, cell) = try body_under_spur(pattern, side)
  axis = side / 2
  base = if side & 1 == 1 { body.high[axis] } else { body.low[axis] }

  // The spur has to stand on an end, and over the middle.
  middle = try middle_of(pattern, body, (along, first, last) => {
    if along == axis { not first <= base <= last } else { first <= cell[along] <= last }
  })

  var found = try hull_without_spur(pattern, index, body, middle)
  var before = List<Run>(), after = List<Run>()
  for across in axes_across(axis) {
    if not is_single(pattern, across, cell[across]) { return none }
    (first, last) = (middle.low[across], middle.high[across])
    track = pattern.tracks[across]
    before.push(try run.run_of(track, first, cell[across]))
    after.push(try run.run_of(track, cell[across] + 1, last + 1))
    found.layouts[0].end_repeats |= (try run.run_of(
      track,
      cell[across],
      cell[across] + 1,
    )).repeats_for(1)
  }

  (from, end) = if side & 1 == 1 { (base + 1, cell[axis] + 1) } else { (0, base) }
  found.layouts[0].spur = Spur {
    side,
    foot: by_axis(along => if along == axis { base } else { cell[along] }),
    symbol: pattern.symbol_at(cell),
    heights: try run.run_of(pattern.tracks[axis], from, end),
    before: [before[0], before[1]],
    after: [after[0], after[1]],
  }

  found
}
