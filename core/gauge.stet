// The tables that a hull is searched with.
//
// A search starts from a seed, which is the cell of the hull's middle that's nearest to the block
// in question. So a seed is named by the part that the block is in, and there are 27 of them.
import ./grid { column_axis, row_axis }
import ./hull { Hull, Part, part_index }
import ./inks { Inking, max_inks }
import ./space { AxisIndex, Side, Vector, by_axis, outward }
import ./survey { Cube, Nearby, Survey, cube_reach, nearby_bit }
import ./run

// A bit for each seed, by part index.
pub type Seeds = u32

// Stands for the ink of a part that asks nothing.
pub const no_ink = max_inks

// Sixteen of the ways that the 3x3x3 blocks around a cell can look, and the seed for each.
data Looks { by_ink: [[Nearby; 16]; max_inks] = [[0; 16]; max_inks], seeds: [Seeds; 16] = [0; 16] }

// What a slice is sure to ask of the 3x3 blocks in line with a seed, in the corner of a tile.
// `any_block` has those that need one ink or another, depending on the size, but always a block.
pub data Stencil { by_ink: [u64; max_inks] = [0; max_inks], any_block: u64 = 0 }

// By the slice's part.
pub type Stencils = [Stencil; 3]

// The block in question as a spur's cell, `depth` blocks out from a side. The cubes have what's
// sure to be asked of the spur's blocks and of the wall under it.
pub data Tip { side: Side, depth: Int, ink: Int, column: Cube, wall: Cube }

pub data Gauge {
  hull: Hull,
  // By part index.
  inks: [u8; 27],
  // By ink.
  is_block: [Bool; max_inks],
  // The lengths of the middle, over all the fittings.
  least: Vector,
  most: Vector,
  looks: List<Looks>,
  // By axis, by the seed's parts on the columns' axis and then on the rows'.
  stencils: List<Stencils>,
  tips: List<Tip>,
}

pub inline fn Gauge.stencils_for(self, axis: AxisIndex, seed: Vector) -> read Stencils {
  @stencils[axis * 9 + seed[row_axis(axis)] * 3 + seed[column_axis(axis)]]
}

pub inline fn Gauge.has_block_in(self, parts: Vector) -> Bool {
  ink = @inks[part_index(parts)]
  ink != no_ink and @is_block[ink]
}

pub fn gauge_for(take hull: Hull, inking: Inking) -> Gauge {
  var inks = [u8(no_ink); 27]
  for index, symbol in hull.symbols { inks[index] = u8(inking.ink_of(symbol) else no_ink) }

  var least = [run.max_length; 3], most = [1; 3]
  for fitting in hull.fittings {
    for axis, middle in fitting.middles {
      (least[axis], most[axis]) = (min(least[axis], middle.least), max(most[axis], middle.most))
    }
  }

  var gauge = Gauge {
    hull,
    inks,
    is_block: inking.is_block,
    least,
    most,
    looks: [],
    stencils: [],
    tips: [],
  }

  gauge.looks = gauge.all_looks()
  gauge.stencils =
    List.filled_by(27, n => by_axis(part => gauge.stencil(n / 9, n % 3, n / 3 % 3, part)))
  gauge.tips = gauge.all_tips(inking)
  gauge
}

// Lists what three blocks in a row can be part of on an axis. -1 is outside the hull.
fn Gauge.triples(self, axis: AxisIndex) -> List<Vector> {
  var triples: List<Vector> = [[-1, 0, 1], [1, 2, -1]]
  if @least[axis] == 1 { triples.push([0, 1, 2]) }
  if @most[axis] >= 2 { triples.extend([[0, 1, 1], [1, 1, 2]]) }
  if @most[axis] >= 3 { triples.push([1, 1, 1]) }
  triples
}

fn Gauge.all_looks(self) -> List<Looks> {
  var looks = List<Looks>(), count = 0
  triples = by_axis(axis => @triples(axis))
  space.each_between([0; 3], by_axis(axis => triples[axis].size - 1), choice => {
    seed = part_index(by_axis(axis => triples[axis][choice[axis]][1]))
    if @inks[seed] == no_ink { return }

    looks.grow_to(count / 16 + 1, Looks {})
    looks[count / 16].seeds[count % 16] = u32(1) << seed
    space.each_between([-1; 3], [1; 3], offset => {
      parts = by_axis(axis => triples[axis][choice[axis]][offset[axis] + 1])
      if parts.has(-1) or @inks[part_index(parts)] == no_ink { return }
      looks[count / 16].by_ink[@inks[part_index(parts)]][count % 16] |= nearby_bit(offset)
    })

    count += 1
  })

  looks
}

// Returns the parts that the block at an offset from a seed may be in, on one axis.
fn Gauge.parts_beside(self, axis: AxisIndex, seed: Part, offset: Int) -> List<Int> {
  end = offset + 1
  if offset == 0 or seed == end or @most[axis] == 1 { return [end] }
  if seed != 1 and @least[axis] >= 2 { [1] } else { [1, end] }
}

fn Gauge.stencil(self, axis: AxisIndex, column_seed: Part, row_seed: Part, part: Part) -> Stencil {
  var stencil = Stencil {}, parts: Vector = [part; 3]
  for row in 0..3 {
    for column in 0..3 {
      var inks = List<u8>()
      for row_part in @parts_beside(row_axis(axis), row_seed, row - 1) {
        for column_part in @parts_beside(column_axis(axis), column_seed, column - 1) {
          (parts[row_axis(axis)], parts[column_axis(axis)]) = (row_part, column_part)
          inks.push_unique(@inks[part_index(parts)])
        }
      }

      bit = u64(1) << (row * 8 + column)
      if inks.has(no_ink) { continue }
      if inks.size == 1 {
        stencil.by_ink[inks[0]] |= bit
      } else if inks.all(ink => @is_block[ink]) {
        stencil.any_block |= bit
      }
    }
  }

  stencil
}

// Returns the cells of a stencil that are sure to be blocks.
pub fn Gauge.blocks_in(self, stencil: Stencil) -> u64 {
  var blocks = stencil.any_block
  for ink in 0..max_inks {
    if @is_block[ink] { blocks |= stencil.by_ink[ink] }
  }

  blocks
}

fn Gauge.all_tips(self, inking: Inking) -> List<Tip> {
  var tips = List<Tip>()
  for fitting in @hull.fittings {
    spur = fitting.spur else continue
    ink = inking.ink_of(spur.symbol) else panic("a spur asks something")
    for depth in 1..=spur.heights.most {
      if not tips.any(tip => (tip.side, tip.depth) == (spur.side, depth)) {
        tips.push(@tip(spur.side, depth, ink))
      }
    }
  }

  tips
}

fn Gauge.tip(self, side: Side, depth: Int, ink: Int) -> Tip {
  axis = side / 2
  blocks = @blocks_in(@stencils_for(axis, [1; 3])[(side & 1) * 2])
  var tip = Tip { side, depth, ink, column: [0; 8], wall: [0; 8] }
  space.each_between([-cube_reach; 3], [cube_reach; 3], offset => {
    (inward, column, row) =
      (-offset[axis] * outward(side), offset[column_axis(axis)], offset[row_axis(axis)])
    bit = u64(1) << ((offset[1] + cube_reach) * 8 + offset[0] + cube_reach)
    if 0 <= inward < depth and column == 0 and row == 0 {
      tip.column[offset[2] + cube_reach] |= bit
    }

    if inward == depth
        and max(column.abs(), row.abs()) <= 1
        and (blocks >> ((row + 1) * 8 + column + 1)) & 1 == 1 {
      tip.wall[offset[2] + cube_reach] |= bit
    }
  })

  tip
}

// Returns the seeds that may have no more than `budget` misfits among the nearest blocks. `nearby`
// has each ink's misfits there.
pub inline fn Gauge.likely_seeds(self, nearby: [Nearby; max_inks], budget: Int) -> Seeds {
  limit = u32(budget.clamp(0, 27))
  var passing = [Seeds(0); 16]
  for looks in @looks {
    var wrong = [Nearby(0); 16]
    for k in 0..16 {
      wrong[k] = (looks.by_ink[0][k] & nearby[0])
        | (looks.by_ink[1][k] & nearby[1])
        | (looks.by_ink[2][k] & nearby[2])
        | (looks.by_ink[3][k] & nearby[3])
    }

    for k in 0..16 {
      passing[k] |= if u32(wrong[k].count_ones()) <= limit { looks.seeds[k] } else { 0 }
    }
  }

  var seeds: Seeds = 0
  for k in 0..16 { seeds |= passing[k] }
  seeds
}

// Visits the tips that may have no more than `budget` misfits in a survey's cube.
pub inline fn Gauge.each_likely_tip(self, survey: Survey, budget: Int, visit: fn(Tip)) {
  if @tips.is_empty() { return }
  var no_block = [u64.max_value(); 8]
  for ink in 1..max_inks {
    if @is_block[ink] {
      for k in 0..8 { no_block[k] &= survey.cubes[ink][k] }
    }
  }

  for tip in @tips {
    var count: u64 = 0
    for k in 0..8 {
      count +%= u64(
        ((tip.column[k] & survey.cubes[tip.ink][k]) | (tip.wall[k] & no_block[k])).count_ones()
      )
    }

    if count <= u64(budget) { visit(tip) }
  }
}
