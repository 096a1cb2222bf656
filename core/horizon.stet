// Rules out the hulls that have no block near a position.
//
// They can't just be passed over, since the position may be deep inside one. But then its walls
// have to cross the six beams from there, and one look along those serves every blueprint.
import ./atlas { address_part, view_reach }
import ./gauge { Gauge }
import ./grid { Grid, air_plane, bits_between, column_axis, in_columns, in_rows, row_axis }
import ./run { max_length }
import ./space { AxisIndex, Side, Vector, by_axis, outward }
import ./survey { cube_reach }
import ./views { View }

// A bit for each side.
pub type Sides = Int where 0 <= it < 64

// By side, the presence bits of the planes that may have marks in the beam beyond a survey's cube.
// A beam is 5x5 blocks, so that it has the beam of every seed.
pub type Horizon { presence: [u64; 6] }

pub fn Horizon.new(grid: Grid, view: View, at: Vector) -> Horizon {
  var presence = [u64(0); 6]
  for side in 0..6 { presence[side] = presence_beyond(grid, view, at, side) }
  Horizon { presence }
}

simd fn presence_beyond(grid: Grid, view: View, at: Vector, side: Side) -> u64 {
  axis = side / 2
  (across, down) = (column_axis(axis), row_axis(axis))
  first = (at[axis] + outward(side) * (cube_reach + 1)) >> 3
  var presence: u64 = 0
  for row in ((at[down] - 2) >> 3)..=((at[down] + 2) >> 3) {
    for column in ((at[across] - 2) >> 3)..=((at[across] + 2) >> 3) {
      beam = in_rows(bits_between(row, at[down] - 2, at[down] + 2))
        & in_columns(bits_between(column, at[across] - 2, at[across] + 2))
      line = address_part(down, row) | address_part(across, column)
      for step in 0..chunks_in_beam {
        chunk = grid.chunk_in(view, line | address_part(axis, first + step * outward(side)))
        tiles = grid.marks(chunk, air_plane, axis)
        var marks: u64 = 0
        for k in 0..8 { marks |= tiles[k] }
        presence |= grid.presence_in(chunk) & (0 -% u64(marks & beam != 0))
      }
    }
  }

  presence
}

// That's enough for the longest hull, and still inside the view.
const chunks_in_beam = 4

expect cube_reach + 1 + (chunks_in_beam - 1) * 8 >= max_length and chunks_in_beam * 8 <= view_reach

// Returns the sides whose beams may have a block of these planes.
pub inline fn Horizon.sides_with(self, presence: u64) -> Sides {
  var sides = 0
  for side in 0..6 { sides |= Int(@presence[side] & presence != 0) << side }
  sides
}

// The fewest misfits that a blueprint can have if none of its blocks is in the cube, by the sides
// whose beams may have some.
pub type Floors = [Int; 64]

pub fn floors_for(gauges: [Gauge]) -> Floors {
  var floors = [tip_floor(gauges); 64]
  for gauge in gauges {
    in_cube = least_in_cube(gauge)
    in_beam = List.filled_by(6, side => least_in_beam(gauge, side))
    in_beams = List.filled_by(64, sides => {
      var sum = 0
      for side, count in in_beam { sum += count * ((sides >> side) & 1) }
      sum
    })

    for seen in 0..64 {
      for far, count in in_cube {
        if count is some(lacking) {
          floors[seen] = min(floors[seen], lacking + in_beams[far & ~seen])
        }
      }
    }
  }

  floors
}

// The fewest misfits that it can have then, if the position is in a spur.
pub fn tip_floor(gauges: [Gauge]) -> Int {
  var least = Int.max_value()
  for gauge in gauges {
    for tip in gauge.tips {
      column = if gauge.is_block[tip.ink] { tip.column.sum(tile => tile.count_ones()) } else { 0 }
      least = min(least, column + tip.wall.sum(tile => tile.count_ones()))
    }
  }

  least
}

// The fewest blocks that a hull has in the cube, by which of its ends are beyond it.
fn least_in_cube(gauge: Gauge) -> [Int?; 64] {
  var least: [Int?; 64] = [none; 64]
  lies = by_axis(axis => gauge.lies_along(axis))
  for z in lies[2] {
    for y in lies[1] {
      by_part = by_axis(part => {
        var count = 0
        space.each_between([part, 0, 0], [part, 2, 2], parts => {
          count += Int(gauge.has_block_in(parts)) * y.lengths()[parts[1]] * z.lengths()[parts[2]]
        })

        count
      })

      for x in lies[0] {
        far = x.far_ends() | (y.far_ends() << 2) | (z.far_ends() << 4)
        count =
          by_part[0] * x.lengths()[0] + by_part[1] * x.lengths()[1] + by_part[2] * x.lengths()[2]
        least[far] = min(least[far] else count, count)
      }
    }
  }

  least
}

// The fewest blocks that an end has in a seed's beam.
fn least_in_beam(gauge: Gauge, side: Side) -> Int {
  var least = 9
  space.each_between([0; 3], [2; 3], seed => {
    least =
      min(least, gauge.blocks_in(gauge.stencils_for(side / 2, seed)[(side & 1) * 2]).count_ones())
  })

  least
}
