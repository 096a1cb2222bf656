// Sees a drawing as a hull with a few fittings, such as a door or a window.
//
// A fitting is a cell that no stretch repeats, and that has another symbol than the rest of its
// part of the hull. The bare drawing has the part's own symbol there.
import ./blueprint { air_symbol, ignored_symbol }
import ./hull { is_single, part_index }
import ./inks { max_inks }
import ./pattern { Pattern }
import ./run { max_length }
import ./space { Bounds, Vector }

pub const max_fittings = 4

// Lists the bare drawings that may be hulls, starting with the one that should be the quickest to
// search. `drawn` is the blueprint's first pattern.
pub fn candidates_for(drawn: Pattern) -> List<Pattern> {
  if drawn.largest_size().any(length => length > max_length) { return [] }

  var found = List<(Int, Pattern)>(), bodies: List<Bounds> = [drawn.all_slices()]
  for side in 0..6 {
    if hull.body_under_spur(drawn, side) is some((body, _)) { bodies.push(body) }
  }

  for body in bodies {
    for ends in 0..64 {
      found.append(evened_out(drawn, body, middle_between(drawn, body, ends) else continue))
    }
  }

  found.sort_by(((symmetry, bare)) => (symmetry, fittings_in(drawn, bare).size))
  var candidates = List<Pattern>()
  for (_, bare) in found { candidates.push_unique(bare) }
  candidates
}

// Lists the cells in which a pattern differs from its bare one.
pub fn fittings_in(full: Pattern, bare: Pattern) -> List<Vector> {
  var cells = List<Vector>()
  full.each_cell(cell => {
    if full.symbol_at(cell) != bare.symbol_at(cell) { cells.push(cell) }
  })

  cells
}

// Returns what's left of a body without the ends that have a bit in `ends`, if those can be ends.
fn middle_between(drawn: Pattern, body: Bounds, ends: Int) -> Bounds? {
  var middle = body
  for side in 0..6 {
    if (ends >> side) & 1 == 0 { continue }
    slice = if side & 1 == 1 { body.high[side / 2] } else { body.low[side / 2] }
    if not is_single(drawn, side / 2, slice) { return none }
    middle = middle.grown(side, -1)
  }

  if middle.is_empty() { none } else { middle }
}

fn may_be_fitting(drawn: Pattern, cell: Vector) -> Bool {
  drawn.symbol_at(cell) != ignored_symbol
    and [0, 1, 2].all(axis => (drawn.tracks[axis].band_of(cell[axis])?.most else 1) == 1)
}

// The ways that a hull can be symmetric, from wholly to not at all. Each gives the same number to
// the parts that have to look alike. The more symmetric it is, the more orientations share one
// search.
const symmetries: List<List<Int>> = all_symmetries()

const all_apart: List<Int> = List.filled_by(27, part => part)

fn all_symmetries() -> List<List<Int>> {
  parts = List.filled_by(27, hull.parts_of)
  var found: List<List<Int>> = [parts.map(part => part.count(n => n == 1))]
  for is_mirrored in [true, false] {
    for axis in 0..3 {
      found.push(parts.map(part => {
        4 * (if is_mirrored { part[axis] & 1 } else { part[axis] }) + part.count(n => n == 1)
      }))
    }
  }

  found + [all_apart]
}

// How strong a claim a symbol has to each part of a hull.
data Share { symbol: u8, by_part: [Int; 27] = [0; 27] }

// Lists the shares of a body's symbols, largest first, and air's last so that a block wins a tie. A
// cell that can't be a fitting outweighs all those that can.
fn shares_in(drawn: Pattern, body: Bounds, middle: Bounds) -> List<Share> {
  var shares = Map<u8, Share>()
  space.each_between(body.low, body.high, cell => {
    symbol = drawn.symbol_at(cell)
    edit share = shares.get_or_insert(symbol, Share { symbol })
    share.by_part[part_index(hull.parts_around(middle, cell))] += if may_be_fitting(drawn, cell) {
      1
    } else {
      max_fittings + 1
    }
  })

  shares.values().sorted_by(share => (share.symbol == air_symbol, -share.by_part.sum()))
}

// Returns the symbol for each part, which is the one that has the best claim to all those like it.
fn walls_for(shares: [Share], symmetry: [Int]) -> List<u8> {
  symmetry.map(kind => {
    best = shares.max_by(share => {
      var sum = 0
      for part, weight in share.by_part { sum += weight * Int(symmetry[part] == kind) }
      sum
    })

    best?.symbol else panic("a body has a cell")
  })
}

// Lists ways to give each part of the body one symbol, with the number of each one's symmetry.
fn evened_out(drawn: Pattern, body: Bounds, middle: Bounds) -> List<(Int, Pattern)> {
  shares = shares_in(drawn, body, middle)
  var found = List<(Int, Pattern)>()
  if with_walls(drawn, body, middle, walls_for(shares, all_apart)) is none { return found }

  // A part can be all fittings, as a corner with a controller is. So this also tries to do without
  // the rare symbols, in case the hull has too many sets of materials with them.
  for left_out in rare_groups(shares) {
    kept = shares.filter(share => not left_out.any(other => other.symbol == share.symbol))
    if kept.is_empty() { continue }
    for n, symmetry in symmetries {
      bare = with_walls(drawn, body, middle, walls_for(kept, symmetry))
      if bare is some(pattern) { found.push((n, pattern)) }
    }
  }

  found
}

// Lists the groups of symbols that have so few cells that those could all be fittings. There
// can only be more symbols than inks and fittings if some mean the same, and then not all are
// tried.
fn rare_groups(shares: [Share]) -> List<List<Share>> {
  var groups: List<List<Share>> = [[]]
  for share in shares.last_items(max_inks + max_fittings) {
    wider = groups.map(group => group + [share])
    groups.append(wider.filter(group => group.sum(each => each.by_part.sum()) <= max_fittings))
  }

  groups
}

// Gives the body's parts these symbols, unless that would change anything but a few fittings.
fn with_walls(drawn: Pattern, body: Bounds, middle: Bounds, walls: [u8]) -> Pattern? {
  bare = drawn.redrawn(cell => {
    if body.has(cell) {
      walls[part_index(hull.parts_around(middle, cell))]
    } else {
      drawn.symbol_at(cell)
    }
  })

  cells = fittings_in(drawn, bare)
  if cells.size <= max_fittings and cells.all(cell => may_be_fitting(drawn, cell)) {
    bare
  } else {
    none
  }
}
