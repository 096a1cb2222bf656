// The ways that the blocks around a cell of a hull can look. Holding a survey against all of them
// tells which seeds are worth a search.
import ./gauge { Gauge, Seeds, no_ink }
import ./hull { part_index }
import ./inks { max_inks }
import ./space { AxisIndex, Vector, by_axis, each_bit }
import ./survey { Glimpse, Nearby, cube_reach, nearby_bit, sheet_bit }

// What one way asks of each ink, how many blocks that is, and the seed that it has.
data Look { by_ink: [u64; max_inks], block_count: Int, seed: Int }

// Sixteen looks of the 3x3x3 blocks, or eight of the 7x7 in a sheet. A list of either is in order
// of its looks' blocks, so a test can stop where there aren't that many in the survey.
data NearbyRow {
  least_blocks: Int,
  by_ink: [[Nearby; 16]; max_inks] = [[0; 16]; max_inks],
  seeds: [Seeds; 16] = [0; 16],
}

data SheetRow { least_blocks: Int, by_ink: [[u64; 8]; max_inks] = [[0; 8]; max_inks] }

// A flat hull has few cells among the 3x3x3, so it's held against its whole sheet too.
data Flat { axis: AxisIndex, by_seed: List<List<SheetRow>> }

pub type Looks {
  // All ones for the inks that are blocks.
  block_masks: [u64; max_inks],
  rows: List<NearbyRow>,
  flat: Flat?,
  // These are about the sheet if there is one: the cells that any look has, the looks that have no
  // block, and the fewest blocks that any other has.
  cells: u64,
  hollow: List<Look>,
  least_blocks: Int,
}

pub fn Looks.new(gauge: Gauge) -> Looks {
  nearby = looks_within(gauge, [1; 3], offset => nearby_bit(offset))
  var widest = nearby, flat: Flat? = none, cells: u64 = 0
  if gauge.flat_axis is some(axis) {
    widest = looks_within(
      gauge,
      by_axis(n => if n == axis { 0 } else { cube_reach }),
      offset => sheet_bit(axis, offset),
    )
    flat = Flat {
      axis,
      by_seed: List.filled_by(
        27,
        seed => widest.filter(look => look.seed == seed).chunks(8).map(sheet_row),
      ),
    }
  }

  for look in widest {
    for mask in look.by_ink { cells |= mask }
  }

  var block_masks = [u64(0); max_inks]
  for ink, is_block in gauge.is_block { block_masks[ink] = 0 -% u64(is_block) }
  Looks {
    block_masks,
    rows: nearby.chunks(16).map(nearby_row),
    flat,
    cells,
    hollow: widest.filter(look => look.block_count == 0),
    least_blocks: widest.first_where(look => look.block_count > 0)?.block_count
      else Int.max_value(),
  }
}

// Lists the ways that the blocks within `reach` can look, with the fewest blocks first.
fn looks_within(gauge: Gauge, reach: Vector, bit_at: fn(Vector) -> u64) -> List<Look> {
  // For each way to lie along each axis, the block's own part and the bits that are in each part.
  ways = by_axis(axis => gauge.lies_along(axis, max(reach[axis], 1)).map(lie => {
    var bits = [u64(0); 3]
    space.each_between(by_axis(n => -reach[n]), reach, offset => {
      if lie.part_at(offset[axis]) is some(part) { bits[part] |= bit_at(offset) }
    })

    (lie.part_at(0) else panic("the block is in the hull"), bits)
  }))

  var looks = List<Look>()
  space.each_between([0; 3], by_axis(axis => ways[axis].size - 1), choice => {
    [x, y, z] = by_axis(axis => ways[axis][choice[axis]])
    seed = part_index([x.0, y.0, z.0])
    if not gauge.may_ask_of([x.0, y.0, z.0]) { return }

    var by_ink = [u64(0); max_inks]
    for index, ink in gauge.inks {
      parts = hull.parts_of(index)
      if ink != no_ink { by_ink[ink] |= x.1[parts[0]] & y.1[parts[1]] & z.1[parts[2]] }
    }

    looks.push(Look { by_ink, block_count: gauge.blocks_among(by_ink).count_ones(), seed })
  })

  looks.sorted_by(look => look.block_count)
}

// A short row is filled up with repeats.
fn nearby_row(looks: [Look]) -> NearbyRow {
  var row = NearbyRow { least_blocks: looks[0].block_count }
  for k in 0..16 {
    row.seeds[k] = u32(1) << looks[k % looks.size].seed
    for ink, mask in looks[k % looks.size].by_ink { row.by_ink[ink][k] = u32(mask) }
  }

  row
}

fn sheet_row(looks: [Look]) -> SheetRow {
  var row = SheetRow { least_blocks: looks[0].block_count }
  for k in 0..8 {
    for ink, mask in looks[k % looks.size].by_ink { row.by_ink[ink][k] = mask }
  }

  row
}

// Returns an ink's misfits among the blocks of the widest looks.
inline fn Looks.widest_misfits(self, glimpse: Glimpse, ink: Int) -> u64 {
  if @flat is some(flat) { glimpse.sheets[flat.axis][ink] } else { glimpse.nearby[ink] }
}

// Returns the seeds whose looks have no block, and at most `budget` blocks where they need air.
inline fn Looks.hollow_seeds(self, glimpse: Glimpse, budget: Int) -> Seeds {
  var seeds: Seeds = 0
  for look in @hollow {
    seeds |= u32((look.by_ink[0] & @widest_misfits(glimpse, 0)).count_ones() <= budget) << look.seed
  }

  seeds
}

// Whether the hull may be in budget if none of its blocks is in the cube. Only air has to be
// loaded.
pub inline fn Looks.may_surround(self, glimpse: Glimpse, budget: Int) -> Bool {
  @least_blocks <= budget or @hollow_seeds(glimpse, budget) != 0
}

// Returns the seeds that may have no more than `budget` misfits.
pub inline fn Looks.likely_seeds(self, glimpse: Glimpse, budget: Int) -> Seeds {
  var blocks: u64 = 0, nearby_blocks: u64 = 0
  for ink in 1..max_inks {
    blocks |= ~@widest_misfits(glimpse, ink) & @block_masks[ink]
    nearby_blocks |= u64(~glimpse.nearby[ink]) & @block_masks[ink]
  }

  block_count = (blocks & @cells).count_ones()
  if @least_blocks - block_count > budget { return @hollow_seeds(glimpse, budget) }

  var seeds = @nearby_seeds(glimpse.nearby, (nearby_blocks & ((1 << 27) - 1)).count_ones(), budget)
  if @flat is some(flat) {
    each_bit(seeds, seed => {
      is_likely =
        has_look_within(flat.by_seed[seed], glimpse.sheets[flat.axis], block_count, budget)
      seeds ^= u32(not is_likely) << seed
    })
  }

  seeds
}

inline fn Looks.nearby_seeds(
  self,
  nearby: [Nearby; max_inks],
  block_count: Int,
  budget: Int,
) -> Seeds {
  limit = u32(budget.clamp(0, 27))
  var passing = [Seeds(0); 16], seeds: Seeds = 0
  for row in @rows {
    if row.least_blocks - block_count > budget { break }
    for k in 0..16 {
      wrong = (row.by_ink[0][k] & nearby[0])
        | (row.by_ink[1][k] & nearby[1])
        | (row.by_ink[2][k] & nearby[2])
        | (row.by_ink[3][k] & nearby[3])
      passing[k] |= if u32(wrong.count_ones()) <= limit { row.seeds[k] } else { 0 }
    }
  }

  for k in 0..16 { seeds |= passing[k] }
  seeds
}

inline fn has_look_within(
  rows: [SheetRow],
  sheets: [u64; max_inks],
  block_count: Int,
  budget: Int,
) -> Bool {
  var passing: u64 = 0
  for row in rows {
    if row.least_blocks - block_count > budget { break }
    for k in 0..8 {
      wrong = (row.by_ink[0][k] & sheets[0])
        | (row.by_ink[1][k] & sheets[1])
        | (row.by_ink[2][k] & sheets[2])
        | (row.by_ink[3][k] & sheets[3])
      passing |= if u64(wrong.count_ones()) <= u64(budget) { u64(1) << k } else { 0 }
    }
  }

  passing != 0
}
