// A copy of the 8x8x8 blocks around a position, which all the blueprints share. It's enough to rule
// nearly all of them out.
import ./atlas { address_part }
import ./grid { ChunkId, Grid, Plane, air_plane, in_columns }
import ./inks { Ink, Inks, max_inks }
import ./pages { Tiles }
import ./space { AxisIndex, Vector, by_axis }
import ./views { View }

// A cube has the blocks from this far below its center on each axis.
pub const cube_reach = 3

// A cube is a tile for each z. Its bytes run along y, and their bits along x.
pub type Cube = Tiles

// A bit for each of the 3x3x3 blocks in the middle of a cube.
pub type Nearby = u32

pub fn nearby_bit(offset: Vector) -> Nearby {
  u32(1) << (13 + offset[0] + 3 * offset[1] + 9 * offset[2])
}

// Returns a block's bit in the tile that cuts through the center of a cube, across an axis.
pub fn sheet_bit(axis: AxisIndex, offset: Vector) -> u64 {
  (row, column) = (offset[if axis == 2 { 1 } else { 2 }], offset[if axis == 0 { 1 } else { 0 }])
  u64(1) << ((row + cube_reach) * 8 + column + cube_reach)
}

// The parts of the cubes that fit in a word, by ink. There are sheets across each axis.
pub data Glimpse {
  nearby: [Nearby; max_inks] = [0; max_inks],
  sheets: [[u64; max_inks]; 3] = [[0; max_inks]; 3],
}

// The eight chunks that a cube is cut from.
pub type Source { corner: Vector, chunks: [ChunkId; 8] }

pub inline fn chunks_from(grid: Grid, view: View, corner: Vector) -> Source {
  var chunks = [u32(0); 8]
  for n in 0..8 {
    address = address_part(0, (corner[0] >> 3) + (n & 1))
      | address_part(1, (corner[1] >> 3) + ((n >> 1) & 1))
      | address_part(2, (corner[2] >> 3) + (n >> 2))
    chunks[n] = grid.chunk_in(view, address)
  }

  Source { corner, chunks }
}

// Returns the blocks that a plane's set doesn't allow, in the cube that starts at the corner.
pub inline fn Source.misfits(self, grid: Grid, plane: Plane) -> Cube {
  (x, y, z) = (@corner[0] & 7, (@corner[1] & 7) * 8, @corner[2] & 7)
  from_west = in_columns(u8(0xff) >> x)
  var layers = [[u64(0); 8]; 2]
  for half in 0..2 {
    (a, b) = (grid.marks(@chunks[half * 4], plane, 2), grid.marks(@chunks[half * 4 + 1], plane, 2))
    (c, d) =
      (grid.marks(@chunks[half * 4 + 2], plane, 2), grid.marks(@chunks[half * 4 + 3], plane, 2))
    var lower = [u64(0); 8], upper = [u64(0); 8]
    for k in 0..8 {
      lower[k] = ((a[k] >> x) & from_west) | ((b[k] <<% (8 - x)) & ~from_west)
      upper[k] = ((c[k] >> x) & from_west) | ((d[k] <<% (8 - x)) & ~from_west)
    }

    for k in 0..8 {
      layers[half][k] = (lower[k] >> y) | ((upper[k] <<% 1) <<% (63 - y))
    }
  }

  // The cube's tiles are picked first and turned into place after, which keeps them in a register.
  var cube = [u64(0); 8], turned = [u64(0); 8]
  for k in 0..8 {
    cube[k] = (if k >= z { layers[0][k] } else { layers[1][k] }) ^ plane.inversion()
  }

  for k in 0..8 {
    turned[k] = if z & 1 != 0 { cube[(k + 1) & 7] } else { cube[k] }
  }

  for k in 0..8 {
    cube[k] = if z & 2 != 0 { turned[(k + 2) & 7] } else { turned[k] }
  }

  for k in 0..8 {
    turned[k] = if z & 4 != 0 { cube[(k + 4) & 7] } else { cube[k] }
  }

  turned
}

pub type Survey {
  pub readonly at: Vector,
  pub readonly view: View,
  // Sums up the planes that may have marks in the cube.
  pub readonly presence: u64,
  source: Source,
  // These are by ink, and have the misfits of the planes that were last loaded.
  loaded: [u32; max_inks] = [u32.max_value(); max_inks],
  pub readonly cubes: [Cube; max_inks] = [[0; 8]; max_inks],
  pub readonly glimpse: Glimpse = Glimpse {},
}

pub inline fn Survey.new(grid: Grid, view: View, at: Vector) -> Survey {
  source = chunks_from(grid, view, by_axis(axis => at[axis] - cube_reach))
  var presence: u64 = 0
  for chunk in source.chunks { presence |= grid.presence_in(chunk) }
  Survey { at, view, presence, source }
}

// Readies the cubes for a blueprint. Those of one tier mostly use the same ones.
pub inline fn Survey.load(edit self, grid: Grid, inks: Inks) {
  for ink in 0..inks.count {
    plane = inks.planes[ink]
    if @loaded[ink] == plane.index { continue }
    if @presence & plane.presence_bit() == 0 {
      @load_blank(ink, plane)
    } else {
      @load_ink(grid, ink, plane)
    }
  }
}

inline fn Survey.load_blank(edit self, ink: Ink, plane: Plane) {
  @loaded[ink] = plane.index
  @cubes[ink] = [plane.inversion(); 8]
  @glimpse.nearby[ink] = u32.wrap(plane.inversion())
  for axis in 0..3 { @glimpse.sheets[axis][ink] = plane.inversion() }
}

pub inline fn Survey.load_air(edit self, grid: Grid) { @load_ink(grid, 0, air_plane) }

// Whether the cube has a block that one of these inks allows. They have to be loaded.
pub inline fn Survey.has_block_of(self, inks: Inks) -> Bool {
  var fits = [u64(0); 8], found: u64 = 0
  for ink in 1..inks.count {
    for k in 0..8 { fits[k] |= ~@cubes[ink][k] & inks.planes[ink].inversion() }
  }

  for k in 0..8 {
    found |= if fits[k] & within_reach[k] != 0 { u64(1) << k } else { 0 }
  }

  found != 0
}

pub const within_reach = middle_of_cube([cube_reach; 3])

simd fn Survey.load_ink(edit self, grid: Grid, ink: Ink, plane: Plane) {
  cube = @source.misfits(grid, plane)
  var nearby: u64 = 0, across_x: u64 = 0, across_y: u64 = 0
  for k in 0..8 {
    square = ((cube[k] >> 18) & 0o7) | ((cube[k] >> 23) & 0o70) | ((cube[k] >> 28) & 0o700)
    nearby |= (square <<% (square_shifts[k] & 63)) & square_masks[k]
  }

  for k in 0..8 {
    across_y |= ((cube[k] >> (8 * cube_reach)) & 0xff) <<% (8 * k)
  }

  for k in 0..8 {
    // This folds one bit of each byte into the lowest byte.
    column = (cube[k] >> cube_reach) & in_columns(1)
    pairs = column | (column >> 7)
    fours = pairs | (pairs >> 14)
    across_x |= ((fours | (fours >> 28)) & 0xff) <<% (8 * k)
  }

  @loaded[ink] = plane.index
  @cubes[ink] = cube
  @glimpse.nearby[ink] = u32.wrap(nearby)
  @glimpse.sheets[0][ink] = across_x
  @glimpse.sheets[1][ink] = across_y
  @glimpse.sheets[2][ink] = cube[cube_reach]
}

// These put the middle of each of a cube's three middle tiles in its place among the nearby blocks.
const square_shifts: [Int; 8] = [0, 0, 0, 9, 18, 0, 0, 0]
const square_masks: [u64; 8] = [0, 0, 0o777, 0o777_000, 0o777_000_000, 0, 0, 0]

// Returns the part of a cube that's within `reach` of its center on each axis.
pub fn middle_of_cube(reach: Vector) -> Cube {
  var cube = [u64(0); 8]
  space.each_between(
    by_axis(axis => cube_reach - reach[axis]),
    by_axis(axis => cube_reach + reach[axis]),
    at => { cube[at[2]] |= u64(1) << (at[1] * 8 + at[0]) },
  )

  cube
}

// Counts the blocks in a part of a cube.
pub inline fn size_of_part(part: Cube) -> Int {
  var count: u64 = 0
  for k in 0..8 { count +%= u64(part[k].count_ones()) }
  Int(count & 1023)
}

// Counts those that an ink allows.
pub inline fn Survey.count_fits(self, ink: Ink, part: Cube) -> Int {
  var fits = part
  for k in 0..8 { fits[k] &= ~@cubes[ink][k] }
  size_of_part(fits)
}

pub inline fn Survey.count_misfits(self, ink: Ink, part: Cube) -> Int {
  var wrong = part
  for k in 0..8 { wrong[k] &= @cubes[ink][k] }
  size_of_part(wrong)
}
