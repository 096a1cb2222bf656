// The tables that a hull is searched with.
//
// A search starts from a seed, which is the cell of the hull's middle that's nearest to the block
// in question. So a seed is named by the part that the block is in, and there are 27 of them.
import ./bare
import ./blueprint { Blueprint, Material }
import ./grid { column_axis, row_axis }
import ./hull { Hull, Part, part_index }
import ./inks { Inking, max_inks }
import ./run
import ./space { AxisIndex, Side, Vector, by_axis, outward }
import ./survey { Cube, Survey, cube_reach, size_of_part }

// A bit for each seed, by part index.
pub type Seeds = u32

// Stands for the ink of a part that asks nothing.
pub const no_ink = max_inks

// What a slice is sure to ask of the 3x3 blocks in line with a seed, in the corner of a tile.
// `any_block` has those that need one ink or another, depending on the size, but always a block.
pub data Stencil { by_ink: [u64; max_inks] = [0; max_inks], any_block: u64 = 0 }

// By the slice's part.
pub type Stencils = [Stencil; 3]

// What's sure to be asked of the 3x3x3 blocks around a seed, as parts of a survey's cube.
data Nest { by_ink: [Cube; max_inks] = [[0; 8]; max_inks], any_block: Cube = [0; 8] }

// The block in question as a spur's cell, `depth` blocks out from a side. The cubes have what's
// sure to be asked of the spur's blocks and of the wall under it.
pub data Tip { side: Side, depth: Int, ink: Int, column: Cube, wall: Cube }

// Returns the block that the spur stands on, if the tip is at a position, and the parts that it's
// in.
pub inline fn Tip.foot(self, at: Vector) -> (Vector, Vector) {
  var wall = at, parts = [1; 3]
  wall[@side / 2] -= @depth * outward(@side)
  parts[@side / 2] = (@side & 1) * 2
  (wall, parts)
}

pub data Gauge {
  hull: Hull,
  // By part index.
  inks: [u8; 27],
  // By ink.
  is_block: [Bool; max_inks],
  // One of the parts that are blocks, and how many there are, by the axes on which they're the
  // middle.
  anchor: Vector = [0; 3],
  block_parts: [Int; 8] = [0; 8],
  // The lengths of the middle, over all the layouts.
  least: Vector,
  most: Vector,
  longest_spur: Int,
  // The most blocks that the spur and the fittings add.
  most_extra_blocks: Int,
  // The rest of this describes the bare hull. These count the fittings that are one block in place
  // of another, and the others, such as the openings.
  swaps: Int,
  slack: Int,
  // The parts that a placement may ask something of.
  asked: Seeds,
  has_fitting_inside: Bool,
  // An axis on which the hull is only one block thick.
  flat_axis: AxisIndex? = none,
  // By axis, by the seed's parts on the columns' axis and then on the rows'.
  stencils: List<Stencils>,
  // If it isn't flat, these are by seed.
  nests: List<Nest> = [],
  tips: List<Tip>,
}

pub inline fn Gauge.stencils_for(self, axis: AxisIndex, seed: Vector) -> read Stencils {
  @stencils[axis * 9 + seed[row_axis(axis)] * 3 + seed[column_axis(axis)]]
}

// Whether the hull is only one block thick on an axis, which leaves nothing to look for.
pub inline fn Gauge.is_flat(self, axis: AxisIndex) -> Bool {
  @most[axis] == 1 and @hull.ends[axis * 2] + @hull.ends[axis * 2 + 1] == 0
}

pub inline fn Gauge.has_block_in(self, parts: Vector) -> Bool {
  ink = @inks[part_index(parts)]
  ink != no_ink and @is_block[ink]
}

// Whether it has an open middle, with a wall on each side of that.
pub fn Gauge.is_enclosed(self) -> Bool {
  not @has_block_in([1; 3]) and [0, 1, 2].all(axis => {
    @is_flat(axis)
      or [0, 2].all(end => @has_block_in(by_axis(n => if n == axis { end } else { 1 })))
  })
}

// Whether ground of one material can look like a great many of these hulls, when another material
// is what they lack. It can't if they need air inside, and one material for all the rest.
pub fn Gauge.is_misled_by_ground(self, drawing: Blueprint) -> Bool {
  var sets = Set<List<Material>>()
  for symbol in blueprint.symbols_in(drawing) {
    if blueprint.materials_for(drawing, symbol) is some(any_of) { sets.add(any_of.sorted()) }
  }

  is_hollow = @inks[part_index([1; 3])] == 0
  sets.size > 1 + Int(is_hollow) and not @is_snug(drawing)
}

// Whether each face has to be just where the middle's materials end.
fn Gauge.is_snug(self, drawing: Blueprint) -> Bool {
  inside = @materials_in(drawing, [1; 3]) else return false
  [0, 1, 2].all(
    axis => @is_flat(axis) or [0, 2].all(end => {
      @materials_in(drawing, by_axis(n => if n == axis { end } else { 1 })) is some(face)
        and not face.any(material => inside.has(material))
    })
  )
}

fn Gauge.materials_in(self, drawing: Blueprint, parts: Vector) -> List<Material>? {
  copy try blueprint.materials_for(drawing, @hull.symbols[part_index(parts)])
}

pub inline fn Gauge.may_ask_of(self, parts: Vector) -> Bool {
  (@asked >> part_index(parts)) & 1 == 1
}

pub fn gauge_for(take shape: Hull, inking: Inking) -> Gauge {
  var inks = [u8(no_ink); 27]
  for index, symbol in shape.symbols { inks[index] = u8(inking.ink_of(symbol) else no_ink) }

  var least = [run.max_length; 3], most = [1; 3], longest_spur = 0
  for layout in shape.layouts {
    longest_spur = max(longest_spur, layout.spur?.heights.most else 0)
    for axis, middle in layout.middles {
      (least[axis], most[axis]) = (min(least[axis], middle.least), max(most[axis], middle.most))
    }
  }

  var swaps = 0, slack = 0, most_added = -bare.max_fittings, fitted: Seeds = 0
  for layout in shape.layouts {
    most_added = max(most_added, layout.fitout?.value.extra_blocks else 0)
    fittings = (layout.fitout else continue).value.fittings
    swaps = max(swaps, fittings.count(fitting => fitting.is_swap()))
    slack = max(slack, fittings.count(fitting => not fitting.is_swap()))
    for fitting in fittings { fitted |= u32(1) << part_index(fitting.parts) }
  }

  var asked = fitted
  for index, ink in inks { asked |= u32(ink != no_ink) << index }

  var gauge = Gauge {
    hull: shape,
    inks,
    is_block: inking.is_block,
    least,
    most,
    longest_spur,
    most_extra_blocks: longest_spur + most_added,
    swaps,
    slack,
    asked,
    has_fitting_inside: (fitted >> part_index([1; 3])) & 1 == 1,
    stencils: [],
    tips: [],
  }

  for index in reverse 0..27 {
    parts = hull.parts_of(index)
    if not gauge.has_block_in(parts) { continue }
    gauge.anchor = parts
    gauge.block_parts[(parts[0] & 1) + 2 * (parts[1] & 1) + 4 * (parts[2] & 1)] += 1
  }

  for axis in reverse 0..3 {
    if gauge.is_flat(axis) { gauge.flat_axis = axis }
  }

  gauge.stencils =
    List.filled_by(27, n => by_axis(part => gauge.stencil(n / 9, n % 3, n / 3 % 3, part)))
  if gauge.flat_axis is none {
    gauge.nests = List.filled_by(27, seed => gauge.nest(hull.parts_of(seed)))
  }

  gauge.tips = gauge.all_tips(inking)
  gauge
}

// One way for a hull to lie along an axis, by how far each end is from the block in question. All
// the distances from `beyond` up count as one.
pub data Lie { to_low: Int, to_high: Int, beyond: Int }

// Returns the part that's at an offset from the block, or none if that's outside the hull.
pub fn Lie.part_at(self, offset: Int) -> Part? {
  if not -@to_low <= offset <= @to_high { return none }
  if offset == -@to_low { 0 } else if offset == @to_high { 2 } else { 1 }
}

// Returns a bit for each end that's too far off to tell.
pub fn Lie.far_ends(self) -> Int { Int(@to_low == @beyond) + 2 * Int(@to_high == @beyond) }

// Returns how many slices of each part are nearer than that.
pub fn Lie.lengths(self) -> Vector {
  [Int(@to_low < @beyond), @to_low + @to_high - 1, Int(@to_high < @beyond)]
}

// Lists the ways that can be told apart by the blocks within `reach`.
pub fn Gauge.lies_along(self, axis: AxisIndex, reach: Int = cube_reach) -> List<Lie> {
  var lies = List<Lie>()
  for to_low in 0..=reach + 1 {
    for to_high in 0..=reach + 1 {
      lie = Lie { to_low, to_high, beyond: reach + 1 }
      middle = lie.lengths()[1]
      if middle <= @most[axis] and (middle >= @least[axis] or lie.far_ends() != 0) {
        lies.push(lie)
      }
    }
  }

  lies
}

// Returns the parts that the block at an offset from a seed may be in, on one axis.
fn Gauge.parts_beside(self, axis: AxisIndex, seed: Part, offset: Int) -> List<Int> {
  end = offset + 1
  if offset == 0 or seed == end or @most[axis] == 1 { return [end] }
  if seed != 1 and @least[axis] >= 2 { [1] } else { [1, end] }
}

// What's sure to be asked of a block.
type Demand = nothing | ink(Int) | any_block

// Returns that for a block that may be in any of these parts, on each axis.
fn Gauge.demand_on(self, choices: [List<Int>; 3]) -> Demand {
  var inks = List<u8>()
  space.each_between([0; 3], by_axis(axis => choices[axis].size - 1), choice => {
    inks.push_unique(@inks[part_index(by_axis(axis => choices[axis][choice[axis]]))])
  })

  if inks.has(no_ink) { return :nothing }
  if inks.size == 1 { return :ink(inks[0]) }
  if inks.all(ink => @is_block[ink]) { :any_block } else { :nothing }
}

fn Gauge.stencil(self, axis: AxisIndex, column_seed: Part, row_seed: Part, part: Part) -> Stencil {
  var stencil = Stencil {}, choices = by_axis(_ => List.filled(1, Int(part)))
  for row in 0..3 {
    choices[row_axis(axis)] = @parts_beside(row_axis(axis), row_seed, row - 1)
    for column in 0..3 {
      choices[column_axis(axis)] = @parts_beside(column_axis(axis), column_seed, column - 1)
      bit = u64(1) << (row * 8 + column)
      match @demand_on(choices) {
        :nothing => {}
        :ink(ink) => stencil.by_ink[ink] |= bit
        :any_block => stencil.any_block |= bit
      }
    }
  }

  stencil
}

fn Gauge.nest(self, seed: Vector) -> Nest {
  var nest = Nest {}
  space.each_between([-1; 3], [1; 3], offset => {
    [x, y, z] = by_axis(axis => cube_reach + 1 - seed[axis] + offset[axis])
    bit = u64(1) << (y * 8 + x)
    match @demand_on(by_axis(axis => @parts_beside(axis, seed[axis], offset[axis]))) {
      :nothing => {}
      :ink(ink) => nest.by_ink[ink][z] |= bit
      :any_block => nest.any_block[z] |= bit
    }
  })

  nest
}

// Returns the cells of a stencil that are sure to be blocks.
pub fn Gauge.blocks_in(self, stencil: Stencil) -> u64 {
  stencil.any_block | @blocks_among(stencil.by_ink)
}

pub fn Gauge.blocks_among(self, by_ink: [u64; max_inks]) -> u64 {
  var blocks: u64 = 0
  for ink, mask in by_ink {
    if @is_block[ink] { blocks |= mask }
  }

  blocks
}

fn Gauge.all_tips(self, inking: Inking) -> List<Tip> {
  var tips = List<Tip>()
  for layout in @hull.layouts {
    spur = layout.spur else continue
    ink = inking.ink_of(spur.symbol) else panic("a spur asks something")
    for depth in 1..=spur.heights.most {
      if not tips.any(tip => (tip.side, tip.depth) == (spur.side, depth)) {
        tips.push(@tip(spur.side, depth, ink))
      }
    }
  }

  tips
}

fn Gauge.tip(self, side: Side, depth: Int, ink: Int) -> Tip {
  axis = side / 2
  blocks = @blocks_in(@stencils_for(axis, [1; 3])[(side & 1) * 2])
  var tip = Tip { side, depth, ink, column: [0; 8], wall: [0; 8] }
  space.each_between([-cube_reach; 3], [cube_reach; 3], offset => {
    (inward, column, row) =
      (-offset[axis] * outward(side), offset[column_axis(axis)], offset[row_axis(axis)])
    bit = u64(1) << ((offset[1] + cube_reach) * 8 + offset[0] + cube_reach)
    if 0 <= inward < depth and column == 0 and row == 0 {
      tip.column[offset[2] + cube_reach] |= bit
    }

    if inward == depth
        and max(column.abs(), row.abs()) <= 1
        and (blocks >> ((row + 1) * 8 + column + 1)) & 1 == 1 {
      tip.wall[offset[2] + cube_reach] |= bit
    }
  })

  tip
}

// Whether a seed may be in budget, going by the blocks around it. At an edge or a corner, that's a
// lot more than the blocks around the survey's center say.
pub inline fn Gauge.has_likely_nest(self, survey: Survey, seed: Int, budget: Int) -> Bool {
  nest = @nests.get(seed) else return true
  var wrong = @blockless(survey)
  for k in 0..8 { wrong[k] &= nest.any_block[k] }
  for ink in 0..max_inks {
    for k in 0..8 { wrong[k] |= nest.by_ink[ink][k] & survey.cubes[ink][k] }
  }

  size_of_part(wrong) <= budget
}

// Returns the part of a survey's cube that has none of the hull's blocks.
inline fn Gauge.blockless(self, survey: Survey) -> Cube {
  var cube = [u64.max_value(); 8]
  for ink in 1..max_inks {
    is_open = u64(@is_block[ink]) -% 1
    for k in 0..8 { cube[k] &= survey.cubes[ink][k] | is_open }
  }

  cube
}

// Visits the tips that may have no more than `budget` misfits in a survey's cube, and says how many
// of those are in the spur.
pub inline fn Gauge.each_likely_tip(self, survey: Survey, budget: Int, visit: fn(Tip, Int)) {
  if @tips.is_empty() { return }
  no_block = @blockless(survey)

  // Adding up a row is slow, so the counts of 16 tips are added at once. Each is at most 12.
  for group in @tips.chunks(16) {
    var counts = [u64(0); 8], sums: u64 = 0
    for tip in reverse group {
      for k in 0..8 {
        wrong = (tip.column[k] & survey.cubes[tip.ink][k]) | (tip.wall[k] & no_block[k])
        counts[k] = (counts[k] <<% 4) | u64(wrong.count_ones())
      }
    }

    for k in 0..8 { sums +%= counts[k] }
    for tip in group {
      if sums & 15 <= u64(budget) { visit(tip, survey.count_misfits(tip.ink, tip.column)) }
      sums >>= 4
    }
  }
}
