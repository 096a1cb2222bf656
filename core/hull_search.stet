// Finds the hulls around a seed.
//
// Each side is first looked for by itself, along a beam of 3x3 blocks from the seed. A wall has to
// cross that beam, so only a few distances are left for each. Then every cross-section that two of
// the axes allow is run along the third, where the count is exact. Both kinds of pass test eight
// slices at a time.
import ./atlas { address_part }
import ./gauge { Gauge, Stencil, no_ink }
import ./grid { Grid, bits_between, column_axis, in_columns, in_rows, row_axis }
import ./hull { Part, part_index }
import ./inks { Inks, max_inks }
import ./space { AxisIndex, Bounds, Side, Vector, by_axis, each_bit, outward, span }
import ./views { View }

// The misfits of each of a chunk's eight slices, as part of the middle and as an end.
data Costs { middle: [u64; 8], end: [u64; 8] }

// Where a side may end. Bit n of `open` says that it may have n slices of middle beyond the seed's.
// `costs` has the misfits of those and of the end, and `own` has those of the seed's slice.
//
// The beams only cross in the slices at and next to the seed. So their misfits further out, which
// are called far, add up.
data Stops {
  open: u64 = 0,
  cheapest: Int = 1 << 20,
  own: Int = 0,
  // The misfits of the slice next to the seed's, as part of the middle.
  next: Int = 0,
  least_far: Int = 1 << 20,
  costs: [u16; 32] = [0; 32],
}

inline fn Stops.far(self, stop: Int) -> Int {
  if stop == 0 { 0 } else { Int(@costs[stop]) - @next }
}

const no_stops = Stops {}

// A beam has this many blocks of each slice.
const blocks_in_beam = 9

// A search around the seed at `at`. `parts` has the part that the block in question is in, so a
// side that it names has no more middle.
pub data Probe {
  grid: read Grid,
  gauge: read Gauge,
  inks: read Inks,
  view: View,
  at: Vector,
  parts: Vector,
}

// Visits the middle of each hull that has at most `budget` misfits, and says how many it has.
// `visit` returns the budget for the rest of the search, and so does this. It may pass over those
// that can't reach `goal`, even with a spur.
pub fn Probe.each_hull(self, goal: Bounds, budget: Int, visit: fn(Bounds, Int) -> Int) -> Int {
  var stops = [no_stops; 6]
  last = @find_stops(goal, budget, edit stops) else return budget

  var limit = budget, middle = Bounds { low: @at, high: @at }
  (across, down) = (column_axis(last), row_axis(last))
  last_far = stops[last * 2].least_far + stops[last * 2 + 1].least_far
  @each_pair(
    across,
    stops[across * 2],
    stops[across * 2 + 1],
    (left, right, across_cost, across_far) => {
      if across_cost + last_far > limit { return }
      (middle.low[across], middle.high[across]) = (left, right)
      @each_pair(down, stops[down * 2], stops[down * 2 + 1], (top, bottom, down_cost, down_far) => {
        if max(across_cost + down_far, down_cost + across_far) + last_far > limit { return }
        (middle.low[down], middle.high[down]) = (top, bottom)
        limit = @run_through(middle, last, stops, limit, visit)
      })
    },
  )

  limit
}

// Returns how many hulls the beams leave, which is far quicker than trying them.
pub fn Probe.count_candidates(self, budget: Int) -> Int {
  var stops = [no_stops; 6], count = 1
  if @find_stops(space.whole_world, budget, edit stops) is none { return 0 }
  for side in stops { count *= side.open.count_ones() }
  count
}

// Counts the misfits of the hull that has this middle, wherever the seed is.
pub simd fn Probe.misfits_of(self, middle: Bounds) -> Int {
  var count: u64 = 0
  for chunk in ((middle.low[1] - 1) >> 3)..=((middle.high[1] + 1) >> 3) {
    [floor, walls, roof] = parts_in(chunk, middle, 1)
    (below, above) = (@costs_across(middle, 1, chunk, 0), @costs_across(middle, 1, chunk, 2))
    for k in 0..8 {
      count +%= (below.end[k] *% ((u64(floor) >> k) & 1))
        +% (below.middle[k] *% ((u64(walls) >> k) & 1))
        +% (above.end[k] *% ((u64(roof) >> k) & 1))
    }
  }

  Int(count)
}

// Sends a beam each way along each axis, and returns the axis that has the most choice left.
// Returns none if the beams rule the seed out.
fn Probe.find_stops(self, goal: Bounds, budget: Int, edit stops: [Stops; 6]) -> AxisIndex? {
  // An axis that has one known side goes first, since the other is then the likeliest to be
  // missing.
  var axis: AxisIndex = if @parts[1] != 1 {
    1
  } else if @parts[0] != 1 {
    0
  } else if @parts[2] != 1 {
    2
  } else {
    1
  }

  var widest = axis, most_pairs = -1, far = 0
  for _ in 0..3 {
    var left = budget - far, pairs = Int(not @gauge.is_flat(axis))
    for side in reverse axis * 2..axis * 2 + 2 {
      needed = goal.distance_beyond(side, @at[axis]) - 1 - @gauge.longest_spur
      if needed >= @gauge.most[axis] { return none }

      is_known = @parts[axis] == (side & 1) * 2
      if needed > 0 and (is_known or @gauge.is_flat(axis)) { return none }

      // The survey has already looked at a side that's known. But in a large budget, its misfits
      // and the other side's may only be too many together.
      if @gauge.is_flat(axis) or (is_known and budget < blocks_in_beam) {
        (stops[side].open, stops[side].cheapest, stops[side].least_far) = (1, 0, 0)
        continue
      }

      nearest = max(needed, if @parts[axis] == 1 { 0 } else { @gauge.least[axis] - 1 })
      wanted = if is_known { 1 } else { span(nearest, @gauge.most[axis] - 1) }
      @send_beam(side, wanted, left, edit stops[side])
      if stops[side].open == 0 { return none }
      left -= stops[side].cheapest
      far += stops[side].least_far
      pairs *= stops[side].open.count_ones()
    }

    if pairs > most_pairs { (widest, most_pairs) = (axis, pairs) }
    axis = column_axis(axis)
  }

  widest
}

simd fn Probe.send_beam(self, side: Side, wanted: u64, budget: Int, edit stops: Stops) {
  axis = side / 2
  beam = Beam.new(@at, axis)
  stencils = @gauge.stencils_for(axis, @parts)
  @walk(side, wanted, budget, edit stops, chunk => {
    @beam_costs(beam, axis, chunk, stencils[1], stencils[(side & 1) * 2])
  })
}

simd fn Probe.send_cross_section(
  self,
  cross_section: Bounds,
  side: Side,
  wanted: u64,
  budget: Int,
  edit stops: Stops,
) {
  @walk(
    side,
    wanted,
    budget,
    edit stops,
    chunk => @costs_across(cross_section, side / 2, chunk, (side & 1) * 2),
  )
}

// Visits the ranges of the middle that two sides' stops make, with their misfits and the far ones.
inline fn Probe.each_pair(
  self,
  axis: AxisIndex,
  low: Stops,
  high: Stops,
  visit: fn(Int, Int, Int, Int),
) {
  each_bit(low.open, before => {
    lengths = span(@gauge.least[axis] - 1, @gauge.most[axis] - 1) >> before
    each_bit(high.open & lengths, after => {
      visit(
        @at[axis] - before,
        @at[axis] + after,
        max(low.own, high.own) + Int(low.costs[before]) + Int(high.costs[after]),
        low.far(before) + high.far(after),
      )
    })
  })
}

// Tries a cross-section with the stops that the beams left on the last axis.
inline fn Probe.run_through(
  self,
  cross_section: Bounds,
  axis: AxisIndex,
  rough: [Stops; 6],
  budget: Int,
  visit: fn(Bounds, Int) -> Int,
) -> Int {
  var exact = [no_stops; 2], spent = rough[axis * 2 + 1].cheapest
  for is_high in 0..2 {
    side = axis * 2 + is_high
    @send_cross_section(cross_section, side, rough[side].open, budget - spent, edit exact[is_high])
    if exact[is_high].open == 0 { return budget }
    spent = exact[is_high].cheapest
  }

  var limit = budget, middle = cross_section
  @each_pair(axis, exact[0], exact[1], (low, high, misfits, _) => {
    if misfits > limit { return }
    (middle.low[axis], middle.high[axis]) = (low, high)
    limit = visit(middle, misfits)
  })

  limit
}

// Walks out from the seed a chunk at a time, and finds which of the `wanted` stops are in budget.
inline fn Probe.walk(
  self,
  side: Side,
  wanted: u64,
  budget: Int,
  edit stops: Stops,
  costs_in: fn(Int) -> Costs,
) {
  if budget < 0 { return }
  (start, step) = (@at[side / 2], outward(side))
  last = start + wanted.bit_width() * step
  var spent = 0, chunk = start >> 3
  loop {
    costs = costs_in(chunk)
    left = u64(budget - spent)
    var notable: u64 = 0
    for k in 0..8 {
      notable |= if (costs.middle[k] != 0) | (costs.end[k] <= left) { u64(1) << k } else { 0 }
    }

    notable &= bits_between(chunk, min(start, last), max(start, last))

    while notable != 0 {
      k = if step > 0 { notable.trailing_zeros() } else { notable.bit_width() - 1 }
      notable ^= u64(1) << k
      distance = (chunk * 8 + k - start) * step
      if distance == 1 { stops.next = Int(costs.middle[k]) }
      if distance == 0 {
        stops.own = Int(costs.middle[k])
      } else if (wanted >> (distance - 1)) & 1 == 1 and spent + Int(costs.end[k]) <= budget {
        cost = spent - stops.own + Int(costs.end[k])
        stops.open |= u64(1) << (distance - 1)
        stops.costs[distance - 1] = u16(cost)
        stops.cheapest = min(stops.cheapest, cost)
        stops.least_far = min(stops.least_far, stops.far(distance - 1))
      }

      spent += Int(costs.middle[k])
      if spent > budget { return }
    }

    if chunk == last >> 3 { return }
    chunk += step
  }
}

// The part of a beam that's in one line of chunks. Turning a tile by `rotation` brings the `bits`
// that it has of the beam to their place in a stencil.
data Strand { address: Int = 0, rotation: Int = 0, bits: u64 = 0 }

type Beam { strands: [Strand; 4], count: Int }

inline fn Beam.new(seed: Vector, axis: AxisIndex) -> Beam {
  (left, top) = (seed[column_axis(axis)] - 1, seed[row_axis(axis)] - 1)
  var beam = Beam { strands: [Strand {}; 4], count: 0 }
  for row_chunk in (top >> 3)..=((top + 2) >> 3) {
    for column_chunk in (left >> 3)..=((left + 2) >> 3) {
      rotation = ((top - row_chunk * 8) * 8 + left - column_chunk * 8) & 63
      bits = in_columns(bits_between(column_chunk, left, left + 2))
        & in_rows(bits_between(row_chunk, top, top + 2))
      beam.strands[beam.count] = Strand {
        address: address_part(column_axis(axis), column_chunk)
          | address_part(row_axis(axis), row_chunk),
        rotation,
        bits: bits.rotate_right(rotation),
      }

      beam.count += 1
    }
  }

  beam
}

inline fn Probe.beam_costs(
  self,
  beam: Beam,
  axis: AxisIndex,
  chunk: Int,
  middle: Stencil,
  end: Stencil,
) -> Costs {
  var chunks = [u32(0); 4]
  for n in 0..beam.count {
    chunks[n] = @grid.chunk_in(@view, beam.strands[n].address | address_part(axis, chunk))
  }

  var as_middle = [u64(0); 8], as_end = [u64(0); 8], no_block = [u64.max_value(); 8]
  for ink in 0..@inks.count {
    plane = @inks.planes[ink]
    var wrong = [plane.inversion(); 8]
    for n in 0..beam.count {
      (tiles, strand) = (@grid.marks(chunks[n], plane, axis), beam.strands[n])
      for k in 0..8 {
        wrong[k] ^= tiles[k].rotate_right(strand.rotation & 63) & strand.bits
      }
    }

    is_open = ~plane.inversion()
    for k in 0..8 {
      as_middle[k] |= wrong[k] & middle.by_ink[ink]
      as_end[k] |= wrong[k] & end.by_ink[ink]
      no_block[k] &= wrong[k] | is_open
    }
  }

  var costs = Costs { middle: [0; 8], end: [0; 8] }
  for k in 0..8 {
    costs.middle[k] = u64((as_middle[k] | (no_block[k] & middle.any_block)).count_ones())
    costs.end[k] = u64((as_end[k] | (no_block[k] & end.any_block)).count_ones())
  }

  costs
}

// Returns a chunk's coordinates on one axis that are in each part of a hull.
inline fn parts_in(chunk: Int, cross_section: Bounds, axis: AxisIndex) -> [u8; 3] {
  (low, high) = (cross_section.low[axis], cross_section.high[axis])
  [
    bits_between(chunk, low - 1, low - 1),
    bits_between(chunk, low, high),
    bits_between(chunk, high + 1, high + 1),
  ]
}

inline fn Probe.costs_across(
  self,
  cross_section: Bounds,
  axis: AxisIndex,
  chunk: Int,
  end: Part,
) -> Costs {
  (across, down) = (column_axis(axis), row_axis(axis))
  (ends, strides) = (@gauge.hull.ends, [1, 3, 9])
  var costs = Costs { middle: [0; 8], end: [0; 8] }
  for row_chunk in ((cross_section.low[down] - ends[down * 2]) >> 3)
      ..=((cross_section.high[down] + ends[down * 2 + 1]) >> 3) {
    rows = parts_in(row_chunk, cross_section, down)
    for column_chunk in ((cross_section.low[across] - ends[across * 2]) >> 3)
        ..=((cross_section.high[across] + ends[across * 2 + 1]) >> 3) {
      columns = parts_in(column_chunk, cross_section, across)
      var middle_masks = [u64(0); no_ink + 1], end_masks = [u64(0); no_ink + 1]
      for row in 0..3 {
        for column in 0..3 {
          mask = in_rows(rows[row]) & in_columns(columns[column])
          index = row * strides[down] + column * strides[across]
          middle_masks[@gauge.inks[index + strides[axis]]] |= mask
          end_masks[@gauge.inks[index + end * strides[axis]]] |= mask
        }
      }

      address = address_part(axis, chunk)
        | address_part(across, column_chunk)
        | address_part(down, row_chunk)
      id = @grid.chunk_in(@view, address)
      var as_middle = [u64(0); 8], as_end = [u64(0); 8]
      for ink in 0..@inks.count {
        (tiles, inversion) =
          (@grid.marks(id, @inks.planes[ink], axis), @inks.planes[ink].inversion())
        for k in 0..8 {
          as_middle[k] |= (tiles[k] ^ inversion) & middle_masks[ink]
          as_end[k] |= (tiles[k] ^ inversion) & end_masks[ink]
        }
      }

      for k in 0..8 {
        costs.middle[k] +%= u64(as_middle[k].count_ones())
        costs.end[k] +%= u64(as_end[k].count_ones())
      }
    }
  }

  costs
}

// Returns the probe from the seed that has a block in these parts.
pub inline fn probe_for(
  grid: Grid,
  gauge: Gauge,
  inks: Inks,
  view: View,
  block: Vector,
  parts: Vector,
) -> Probe {
  Probe { grid, gauge, inks, view, at: by_axis(axis => block[axis] + 1 - parts[axis]), parts }
}
