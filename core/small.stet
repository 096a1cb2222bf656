// A blueprint that doesn't stretch and fits in 4x4x4 blocks. One word has a bit for each of its
// cells, so a few ANDs test it in eight orientations at once.
import ./inks { Inking, max_inks }
import ./pattern { Pattern }
import ./placement { Fit, Rank }
import ./space { Bounds, Vector, by_axis, each_bit }
import ./survey { Cube, Survey, cube_reach }

// The cells of eight patterns: all that ask something, and those of each ink.
data Masks { cells: [u64; 8] = [0; 8], by_ink: [[u64; 8]; max_inks] = [[0; 8]; max_inks] }

pub type Small {
  masks: List<Masks>,
  sizes: List<Vector>,
  // The longest side, the cells of a cube that's that long, and the part of a survey's cube that a
  // placement may reach.
  longest: Int where 1 <= it <= 4,
  room: u64,
  reach: Cube,
  // By ink.
  block_counts: [Int; max_inks],
}

fn bit_of(cell: Vector) -> u64 {
  u64(1) << (cell[0] + 8 * cell[1] + 4 * (cell[2] & 1) + 32 * (cell[2] >> 1))
}

pub fn small_of(patterns: [Pattern], inking: Inking) -> Small? {
  longest = try patterns[0].tracks.map(track => track.slice_count).max()
  if longest > 4 or patterns[0].tracks.any(track => not track.bands.is_empty()) { return none }

  var masks = List.filled(patterns.size.ceil_div(8), Masks {}), room: u64 = 0
  for index, pattern in patterns {
    pattern.each_cell(cell => {
      ink = inking.ink_of(pattern.symbol_at(cell)) else return
      masks[index / 8].cells[index % 8] |= bit_of(cell)
      masks[index / 8].by_ink[ink][index % 8] |= bit_of(cell)
    })
  }

  var block_counts = [0; max_inks]
  for ink in 0..max_inks {
    if inking.is_block[ink] { block_counts[ink] = masks[0].by_ink[ink][0].count_ones() }
  }

  space.each_between([0; 3], [longest - 1; 3], cell => room |= bit_of(cell))
  sizes = patterns.map(pattern => by_axis(axis => pattern.tracks[axis].slice_count))
  Small {
    masks,
    sizes,
    longest,
    room,
    reach: survey.middle_of_cube([longest - 1; 3]),
    block_counts,
  }
}

// Whether the survey has enough of the blueprint's blocks for a placement that has any.
pub inline fn Small.may_fit(self, survey: Survey, budget: Int) -> Bool {
  var lacking = 0, present = 0
  for ink in 1..max_inks {
    if @block_counts[ink] == 0 { continue }
    count = survey.count_fits(ink, @reach)
    lacking += max(@block_counts[ink] - count, 0)
    present += count
  }

  lacking <= budget and present > 0
}

// Cuts out the 4x4x4 blocks that have a cube's center at `offset`.
inline fn window_of(cube: Cube, offset: Vector) -> u64 {
  shift = (cube_reach - offset[1]) * 8 + cube_reach - offset[0]
  var window: u64 = 0
  for z in 0..4 {
    window |= ((cube[cube_reach - offset[2] + z] >> shift) & 0x0f0f_0f0f)
      <<% (4 * (z & 1) + 32 * (z >> 1))
  }

  window
}

// Visits each placement that has a cell at the survey's center and at most `budget` misfits, and
// says how many it has. `visit` returns the budget for the rest. `rank` has what their ranks have
// in common.
pub simd fn Small.each_fit(
  self,
  survey: Survey,
  rank: Rank,
  budget: Int,
  visit: fn(Fit, Int) -> Int,
) {
  var limit = budget
  for z in 0..@longest {
    for y in 0..@longest {
      for x in 0..@longest {
        var windows = [u64(0); max_inks], lacking = 0
        for ink in reverse 0..max_inks {
          if lacking > limit { break }
          if @masks[0].by_ink[ink][0] == 0 { continue }
          windows[ink] = window_of(survey.cubes[ink], [x, y, z])
          lacking += max(@block_counts[ink] - (@room & ~windows[ink]).count_ones(), 0)
        }

        if lacking > limit { continue }
        low = by_axis(axis => survey.at[axis] - [x, y, z][axis])
        for group, masks in @masks {
          counts = masks.misfits_in(windows)
          var passing: u64 = 0
          for k in 0..8 {
            fits = (masks.cells[k] & bit_of([x, y, z]) != 0) & (counts[k] <= u64(limit))
            passing |= if fits { u64(1) << k } else { 0 }
          }

          each_bit(passing, k => {
            if counts[k] <= u64(limit) {
              limit = visit(@fit(rank, group * 8 + k, low), Int(counts[k]))
            }
          })
        }
      }
    }
  }
}

inline fn Masks.misfits_in(self, windows: [u64; max_inks]) -> [u64; 8] {
  var counts = [u64(0); 8]
  for k in 0..8 {
    wrong = (@by_ink[0][k] & windows[0])
      | (@by_ink[1][k] & windows[1])
      | (@by_ink[2][k] & windows[2])
      | (@by_ink[3][k] & windows[3])
    counts[k] = u64(wrong.count_ones())
  }

  counts
}

pub fn Small.fit(self, rank: Rank, pattern_index: Size, low: Vector) -> Fit {
  Fit {
    rank: Rank { ..rank, block_count: @block_counts.sum(), low, pattern_index },
    bounds: Bounds { low, high: by_axis(axis => low[axis] + @sizes[pattern_index][axis] - 1) },
    repeats: 0,
  }
}
