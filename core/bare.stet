// Sees a drawing as a hull with a few fittings, such as a door or a window.
//
// A fitting is a cell that no stretch repeats, and that has another symbol than the rest of its
// part of the hull. The bare drawing has the part's own symbol there.
import ./blueprint { Blueprint, ignored_symbol }
import ./hull { is_single, part_index }
import ./pattern { Pattern }
import ./run { max_length }
import ./space { Bounds, Vector, by_axis }

pub const max_fittings = 4

// Lists the bare drawings that may be hulls, starting with the one that leaves the fewest fittings.
// `drawn` is the blueprint's first pattern.
pub fn candidates_for(drawing: Blueprint, drawn: Pattern) -> List<Pattern> {
  var found = List<Pattern>()
  if drawn.largest_size().any(length => length > max_length) { return found }

  var bodies: List<Bounds> = [drawn.all_slices()]
  for side in 0..6 {
    if hull.body_under_spur(drawn, side) is some((body, _)) { bodies.push(body) }
  }

  for body in bodies {
    for ends in 0..64 {
      middle = middle_between(drawn, body, ends) else continue
      if evened_out(drawing, drawn, body, middle) is some(bare) { found.push_unique(bare) }
    }
  }

  found.sorted_by(bare => fittings_in(drawn, bare).size)
}

// Lists the cells in which a pattern differs from its bare one.
pub fn fittings_in(full: Pattern, bare: Pattern) -> List<Vector> {
  var cells = List<Vector>()
  full.each_cell(cell => {
    if full.symbol_at(cell) != bare.symbol_at(cell) { cells.push(cell) }
  })

  cells
}

// Returns what's left of a body without the ends that have a bit in `ends`, if those can be ends.
fn middle_between(drawn: Pattern, body: Bounds, ends: Int) -> Bounds? {
  var middle = body
  for side in 0..6 {
    if (ends >> side) & 1 == 0 { continue }
    slice = if side & 1 == 1 { body.high[side / 2] } else { body.low[side / 2] }
    if not is_single(drawn, side / 2, slice) { return none }
    middle = middle.grown(side, -1)
  }

  if middle.is_empty() { none } else { middle }
}

fn is_repeated(drawn: Pattern, cell: Vector) -> Bool {
  [0, 1, 2].any(axis => (drawn.tracks[axis].section_of(cell[axis])?.most else 1) > 1)
}

// Gives each part of the body one symbol. Returns none if the cells that change aren't fittings.
fn evened_out(drawing: Blueprint, drawn: Pattern, body: Bounds, middle: Bounds) -> Pattern? {
  // How strong a claim each symbol has to each part, and to the whole body.
  var by_part = List.filled(27, [0; 256]), overall = [0; 256]
  space.each_between(body.low, body.high, cell => {
    symbol = drawn.symbol_at(cell)
    weight = if symbol == ignored_symbol or is_repeated(drawn, cell) { 2 * max_fittings } else { 1 }
    by_part[part_index(hull.parts_around(middle, cell))][symbol] += weight
    overall[symbol] += weight
  })

  symbols = Set.of(drawn.symbols).keys().sorted_by(symbol => -overall[symbol])
  var walls = by_part.map(weights => symbols.max_by(symbol => weights[symbol]) else ignored_symbol)
  var bare = try with_walls(drawn, body, middle, walls)

  // A part can be all fittings, as a corner with a controller is. Seeing that saves a set of
  // materials, and lets more orientations share a hull.
  usual = try symbols.first_where(symbol => blueprint.is_block(drawing, symbol))
  for rare in reverse symbols {
    plainer = List.filled_by(27, part => {
      if walls[part] == rare and part != part_index([1; 3]) { usual } else { walls[part] }
    })

    if with_walls(drawn, body, middle, plainer) is some(found) { (walls, bare) = (plainer, found) }
  }

  bare
}

// Gives the body's parts these symbols, unless that would change anything but a few fittings.
fn with_walls(drawn: Pattern, body: Bounds, middle: Bounds, walls: [u8]) -> Pattern? {
  bare = drawn.redrawn(cell => {
    if body.has(cell) {
      walls[part_index(hull.parts_around(middle, cell))]
    } else {
      drawn.symbol_at(cell)
    }
  })

  cells = fittings_in(drawn, bare)
  if cells.size > max_fittings { return none }
  if cells.any(cell => drawn.symbol_at(cell) == ignored_symbol or is_repeated(drawn, cell)) {
    return none
  }

  bare
}
