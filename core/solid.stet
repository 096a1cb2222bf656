// A blueprint that's a solid box of one set of materials, such as a pad or a battery.
//
// Every smaller box inside a match is a match too, so there are far too many to keep. The best one
// that's free is looked for when it's needed, in a window of one bit for each block.
import ./atlas { address_of }
import ./grid { Grid, Plane, column_axis, row_axis }
import ./inks { Inks }
import ./pattern { Pattern }
import ./run { PackedRepeats, Runs }
import ./space { AxisIndex, Bounds, Vector, by_axis, span }
import ./survey { Cube, Survey, cube_reach }

// `patterns` has the lengths that each pattern allows on each axis.
pub data Solid { plane: Plane, patterns: List<Runs>, kernels: List<Kernel> }

// Every placement of a pattern has a box of this size that has the block in question and lies in a
// survey's cube. `room` is the part of the cube that such a box may reach.
data Kernel { size: Vector, room: Cube }

fn kernel_of(runs: Runs) -> Kernel {
  size = by_axis(axis => min(runs[axis].least, cube_reach + 1))
  Kernel { size, room: survey.middle_of_cube(by_axis(axis => size[axis] - 1)) }
}

fn Kernel.volume(self) -> Int { @size[0] * @size[1] * @size[2] }

// The ink of a solid's blocks.
const solid_ink = 1

// Whether a pattern may have no more than `budget` misfits, going by a survey that has it loaded.
pub inline fn Solid.may_fit(self, pattern_index: Size, survey: Survey, budget: Int) -> Bool {
  kernel = @kernels[pattern_index]
  kernel.volume() - survey.count_fits(solid_ink, kernel.room) <= budget
}

// Returns a bit for each pattern that has a whole kernel at a survey's center.
pub inline fn Solid.likely_matches(self, survey: Survey) -> u64 {
  var likely: u64 = 0
  for index, kernel in @kernels {
    if not @may_fit(index, survey, 0) { continue }

    // This wears the blocks down to those that are the low corner of a whole kernel.
    var corners = [u64(0); 8], found: u64 = 0
    for k in 0..8 { corners[k] = kernel.room[k] & ~survey.cubes[solid_ink][k] }
    for _ in 1..kernel.size[0] {
      for k in 0..8 { corners[k] &= corners[k] >> 1 }
    }

    for _ in 1..kernel.size[1] {
      for k in 0..8 { corners[k] &= corners[k] >> 8 }
    }

    for front in cube_reach + 1 - kernel.size[2]..=cube_reach {
      var common = u64.max_value()
      for tile in corners[front..front + kernel.size[2]] { common &= tile }
      found |= common
    }

    likely |= u64(found != 0) << index
  }

  likely
}

// Returns the lengths that each pattern allows, or none unless the drawing is a solid.
pub fn runs_of(patterns: [Pattern]) -> List<Runs>? {
  symbol = patterns[0].symbols[0]
  if patterns[0].symbols.any(other => other != symbol) { return none }

  var runs = List<Runs>()
  for pattern in patterns {
    [x, y, z] =
      pattern.tracks.map(track => run.run_of(track, 0, track.slice_count)) else return none
    runs.push([try x, try y, try z])
  }

  runs
}

pub fn Solid.new(take runs: List<Runs>, inks: Inks) -> Solid {
  Solid { plane: inks.planes[solid_ink], kernels: runs.map(kernel_of), patterns: runs }
}

// The fewest misfits that a placement can have, if a survey's cube has none of its blocks.
pub fn Solid.least_if_unseen(self) -> Int { @kernels[0].volume() }

pub fn repeats_for(runs: Runs, box: Bounds) -> PackedRepeats {
  runs[0].repeats_for(box.length(0))
    | runs[1].repeats_for(box.length(1))
    | runs[2].repeats_for(box.length(2))
}

// A window's rows have room for the surroundings of a focus that's this long.
pub const max_focus = 10

// Returns the box that has every placement that meets the focus.
pub fn surroundings(runs: Runs, focus: Bounds) -> Bounds {
  Bounds {
    low: by_axis(axis => focus.low[axis] - runs[axis].most + 1),
    high: by_axis(axis => focus.high[axis] + runs[axis].most - 1),
  }
}

// A window's layers are cut across the axis that gives the fewest.
pub fn thinnest_axis(runs: Runs) -> AxisIndex {
  if runs[1].most <= min(runs[0].most, runs[2].most) {
    1
  } else if runs[0].most < runs[2].most {
    0
  } else {
    2
  }
}

// A bit for each block of a box. It's made of layers across `axis`, with the rows and the columns
// of a tile.
pub type Window {
  pub readonly axis: AxisIndex = 0,
  // The first column, row and layer. The first two start a chunk.
  pub readonly origin: Vector = [0; 3],
  pub readonly rows_per_layer: Int = 0,
  pub readonly rows: List<u64> = [],
  box: Bounds = Bounds { low: [0; 3], high: [0; 3] },
}

pub fn Window.new() -> Window { Window {} }

// Gives a position of the world as a column, a row and a layer.
pub inline fn Window.local(self, at: Vector) -> Vector {
  [at[column_axis(@axis)] - @origin[0], at[row_axis(@axis)] - @origin[1], at[@axis] - @origin[2]]
}

pub inline fn Window.world(self, local: Vector) -> Vector {
  var at = [local[2] + @origin[2]; 3]
  at[column_axis(@axis)] = local[0] + @origin[0]
  at[row_axis(@axis)] = local[1] + @origin[1]
  at
}

// Covers a box, with no bit set.
pub fn Window.cover(edit self, box: Bounds, axis: AxisIndex) {
  (@box, @axis) = (box, axis)
  @origin = [box.low[column_axis(axis)] & ~7, box.low[row_axis(axis)] & ~7, box.low[axis]]
  @rows_per_layer = (@local(box.high)[1] | 7) + 1
  @rows.clear()
  @rows.grow_to(@rows_per_layer * box.length(axis), 0)
}

// Sets the bits of the blocks that are marked in a plane.
pub simd fn Window.load(edit self, grid: Grid, plane: Plane) {
  view = grid.view(by_axis(axis => (@box.low[axis] + @box.high[axis]) >> 1))
  box = @box
  atlas.each_chunk(box, position => {
    chunk = grid.chunk_in(view, address_of(position))
    if not grid.has_marks(chunk, plane) { return }

    tiles = grid.marks(chunk, plane, @axis)
    corner = @local(by_axis(axis => position[axis] * 8))
    for layer in max(corner[2], 0)..min(corner[2] + 8, @box.length(@axis)) {
      tile = tiles[layer - corner[2]]
      first = layer * @rows_per_layer + corner[1]
      edit rows = @rows[first..first + 8]
      for k in 0..8 { rows[k] |= ((tile >> (8 * k)) & 0xff) <<% (corner[0] & 63) }
    }
  })
}

// Visits the rows where a box meets the window, with the bits of it that are in each.
inline fn Window.each_row(self, box: Bounds, visit: fn(Int, u64)) {
  common = box.common_with(@box)
  if common.is_empty() { return }
  (low, high) = (@local(common.low), @local(common.high))
  for layer in low[2]..=high[2] {
    for row in low[1]..=high[1] { visit(layer * @rows_per_layer + row, span(low[0], high[0])) }
  }
}

pub fn Window.set_box(edit self, box: Bounds, is_set: Bool) {
  var rows = @rows.take()
  @each_row(
    box,
    (index, bits) => rows[index] = if is_set { rows[index] | bits } else { rows[index] & ~bits },
  )
  @rows = rows
}

// Clears the bits in a box whose positions pass a test.
pub fn Window.clear_where(edit self, box: Bounds, passes: fn(Vector) -> Bool) {
  var rows = @rows.take()
  @each_row(box, (index, bits) => {
    var left = rows[index] & bits
    while left != 0 {
      column = left.trailing_zeros()
      if passes(@world([column, index % @rows_per_layer, index / @rows_per_layer])) {
        rows[index] ^= u64(1) << column
      }

      left &= left - 1
    }
  })

  @rows = rows
}

// Visits boxes of set bits that meet the focus, have their low corners in `corners` and have
// lengths that the runs allow. Those include the lowest of each size that has `least_volume` or
// more. `visit` returns the new least volume. The window has to start where the corners do.
pub inline fn Window.each_large_box(
  self,
  runs: Runs,
  focus: Bounds,
  corners: Bounds,
  least_volume: Int,
  visit: fn(Bounds) -> Int,
) {
  (across, down, deep) = (runs[column_axis(@axis)], runs[row_axis(@axis)], runs[@axis])
  (low, high) = (@local(focus.low), @local(focus.high))
  (first_corner, last_corner) = (@local(corners.low), @local(corners.high))
  (in_focus, columns) =
    (span(low[0], high[0]), span(first_corner[0], last_corner[0] + across.most - 1))
  (first_row, end_row) = (first_corner[1], last_corner[1] + down.most)

  var needed = least_volume, common = [u64(0); 64]
  for front in 0..=last_corner[2] {
    for back in front..front + deep.most {
      // `common` has the bits that are set in every layer from the front to the back.
      layer = @rows[back * @rows_per_layer..]
      var left: u64 = 0
      for row in first_row..end_row {
        common[row] = if back == front { layer[row] } else { layer[row] & common[row] }
        left |= common[row]
      }

      if left & in_focus == 0 { break }
      depth = back - front + 1
      if back < low[2] or depth < deep.least { continue }
      for top in first_row..=last_corner[1] {
        // A box that could move up a row isn't the lowest of its size.
        gaps_above = if top == first_row { columns } else { ~common[top - 1] }
        var bits = columns
        for bottom in top..top + down.most {
          bits &= common[bottom]
          if bits & in_focus == 0 or (bottom > low[1] and bits & gaps_above == 0) { break }
          height = bottom - top + 1
          if bottom < low[1] or height < down.least or across.most * height * depth < needed {
            continue
          }

          each_span(bits, in_focus, (first, end) => {
            width = min(end - first, across.most)
            if width < across.least or width * height * depth < needed { return }
            start = max(first, low[0] - width + 1)
            if start > last_corner[0] { return }
            needed = visit(Bounds {
              low: @world([start, top, front]),
              high: @world([start + width - 1, bottom, back]),
            })
          })
        }
      }
    }
  }
}

// Visits the start and the end of each unbroken span of bits that has one of `wanted`.
inline fn each_span(bits: u64, wanted: u64, visit: fn(Int, Int)) {
  var left = bits & wanted
  while left != 0 {
    at = left.trailing_zeros()
    visit(at + 1 - (~(bits <<% (63 - at))).leading_zeros(), at + (~(bits >> at)).trailing_zeros())
    left &= bits +% (u64(1) << at)
  }
}
