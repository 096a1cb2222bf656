// Hulls, most of them with fittings, for the tests of their answers and of their speed.
import multiblock { Axis, Block, Blueprint, Key, Point, Stretch, air }
import random { Rng }

const legend: List<Key> = [
  Key { symbol: 'B', any_of: [1, 2] },
  Key { symbol: 'F', any_of: [2] },
  Key { symbol: 'D', any_of: [3] },
  Key { symbol: 'G', any_of: [4] },
  Key { symbol: 'T', any_of: [5] },
]

// A box with these walls and a chimney. The last ring of the walls is plain, and stretches.
fn kiln_with(name: Str, rings: [(Str, Str)], most_rings: u16) -> Blueprint {
  slab: List<Text> = List.filled(5, "BBBBB")
  var layers: List<List<Text>> = [slab]
  for (north, south) in rings + [("BBBBB", "BBBBB")] {
    layers.push([north, "B...B", "B...B", "B...B", south])
  }

  var stretches = List<Stretch>()
  for axis in [Axis.x, :z] {
    for at in [1, 3] { stretches.push(Stretch { axis, at, least: 0, most: 3 }) }
  }

  stretches.push(Stretch { axis: :y, at: layers.size - 1, least: 0, most: most_rings })
  stretches.push(Stretch { axis: :y, at: layers.size + 1, most: 3 })
  flue: List<Text> = ["     ", "     ", "  F  ", "     ", "     "]
  Blueprint { name, layers: layers + [slab, flue], legend, stretches }
}

pub fn door_kiln() -> Blueprint { kiln_with("door kiln", [("BBDBB", "BBBBB")], 5) }

pub fn window_kiln() -> Blueprint { kiln_with("window kiln", [("BBDBB", "BBGBB")], 5) }

pub fn hut() -> Blueprint {
  kiln_with("hut", [("BB.BB", "BBBBB"), ("BB.BB", "BBGBB")], 4)
}

// Returns the repeats that make one of those kilns a box of this size, with a chimney of one block.
pub fn repeats_for(kiln: Blueprint, width: Int, height: Int) -> List<Int> {
  List.filled(4, (width - 3) / 2) + [height - (kiln.layers.size - 2), 1]
}

// Adds the stretches of one axis of a hull, whose middle is at most `longest`. Returns its number
// of slices, and those that are always built once.
fn random_track(
  edit rng: Rng,
  edit stretches: List<Stretch>,
  axis: Axis,
  longest: Int,
) -> (Int, List<Int>) {
  // A long one may have a slice for each fitting and one for the chimney.
  posts = 1 + rng.below(if longest < 12 { 2 } else { 5 })
  var fixed: List<Int> = [0], next = 1
  for _ in 0..=posts {
    // The quick searches take 12 stretches, and the chimney needs one.
    if rng.below(4) > 0 and stretches.size < 11 {
      most = u16(1 + rng.below((longest - posts) / (posts + 1)))
      stretches.push(Stretch { axis, at: next, least: u16(rng.below(4) / 3), most })
      next += 1
    }

    fixed.push(next)
    next += 1
  }

  (next, fixed)
}

// The symbols of a hull's inside, its floor, its other faces and its edges.
pub table Style | inside: u8 | floor: u8 | walls: u8 | edges: u8 {
  plain         | '.'        | 'B'       | 'B'       | 'B'
  edged         | '.'        | 'B'       | 'B'       | 'T'
  floored       | '.'        | 'T'       | 'B'       | 'B'
  cored         | 'T'        | 'B'       | 'B'       | 'B'
  open          | '.'        | '.'       | 'B'       | 'B'
  furnished     | ' '        | 'B'       | 'B'       | 'B'
  solid         | 'B'        | 'B'       | 'B'       | 'B'
  cage          | ' '        | ' '       | ' '       | 'B'
}

fn Style.symbol_at(self, at: [Int; 3], size: [Int; 3]) -> u8 {
  match faces_at(at, size) {
    0 => @inside
    1 => if at[1] == 0 { @floor } else { @walls }
    else => @edges
  }
}

// A box or a frame with one to four fittings anywhere on it, which most often can slide. It may
// have a chimney. Its middle is at most `longest` blocks each way.
pub fn random_hull(edit rng: Rng, style: Style, longest: Int) -> Blueprint {
  var stretches = List<Stretch>()
  is_flat = rng.below(4) == 0
  (width, xs) = random_track(edit rng, edit stretches, :x, longest)
  (height, ys) = random_track(edit rng, edit stretches, :y, longest)
  (depth, zs): (Int, List<Int>) = if is_flat {
    (1, [0])
  } else {
    random_track(edit rng, edit stretches, :z, longest)
  }

  var odd = Map<[Int; 3], u8>()
  count = 1 + rng.below(4)
  while odd.size < count {
    at = [xs[rng.below(xs.size)], ys[rng.below(ys.size)], zs[rng.below(zs.size)]]
    if faces_at(at, [width, height, depth]) > 0 { odd[at] = "DG."[rng.below(3)] }
  }

  has_chimney = rng.below(2) == 0
  if has_chimney {
    odd[[xs[1 + rng.below(xs.size - 2)], height, zs[Int(not is_flat)]]] = 'F'
    stretches.push(Stretch { axis: :y, at: height, most: 2 })
  }

  layers = List.filled_by(height + Int(has_chimney), y => List.filled_by(depth, z => {
    symbols = List.filled_by(width, x => {
      if odd.get([x, y, z]) is some(symbol) { return symbol }
      if y == height { return ' ' }
      style.symbol_at([x, y, z], [width, height, depth])
    })

    symbols.into_text() else panic("the symbols are ASCII")
  }))

  rng.shuffle(edit stretches)
  (upright, mirrors) = (rng.below(4) == 0, rng.below(4) == 0)
  Blueprint { name: style.name, layers, legend, stretches, upright, mirrors }
}

// A hollow box of B with no stretches, and other symbols in a few of its cells.
pub fn full_size_room(
  size: [Int; 3],
  odd: [([Int; 3], u8)],
  take keys: List<Key> = legend,
) -> Blueprint {
  layers = List.filled_by(size[1], y => List.filled_by(size[2], z => {
    symbols = List.filled_by(size[0], x => {
      odd.first_where(cell => cell.0 == [x, y, z])?.1 else Style.plain.symbol_at([x, y, z], size)
    })

    symbols.into_text() else panic("the symbols are ASCII")
  }))

  Blueprint { name: "room", layers, legend: keys }
}

// One of those with this many fittings, anywhere on it. It's up to `longest` blocks each way.
pub fn random_room(edit rng: Rng, longest: Int, count: Int) -> Blueprint {
  size = [0; 3].map(_ => longest - rng.below(4))
  odd = List.filled_by(count, _ => {
    var at = [rng.below(size[0]), rng.below(size[1]), rng.below(size[2])]
    axis = rng.below(3)
    at[axis] = rng.below(2) * (size[axis] - 1)
    (at, "DG."[rng.below(3)])
  })

  Blueprint { ..full_size_room([size[0], size[1], size[2]], odd), mirrors: rng.below(2) == 0 }
}

// Counts the faces of a box that a cell is on. A frame has none across its thin axis.
fn faces_at(at: [Int; 3], size: [Int; 3]) -> Int {
  [0, 1, 2].count(axis => size[axis] > 1 and (at[axis] == 0 or at[axis] == size[axis] - 1))
}

pub fn random_repeats(edit rng: Rng, blueprint: Blueprint) -> List<Int> {
  blueprint.stretches.map(stretch => rng.between(stretch.least, stretch.most))
}

// Lists the blocks that build a blueprint as it's drawn, from the bottom up.
pub fn blocks_of(blueprint: Blueprint, repeats: [Int]) -> List<Block> {
  layers = blueprint.layers
  var blocks = List<Block>()
  for y, layer in built_slices(blueprint, repeats, :y, layers.size) {
    for z, row in built_slices(blueprint, repeats, :z, layers[0].size) {
      for x, column in built_slices(blueprint, repeats, :x, layers[0][0].size) {
        key = blueprint.legend.first_where(key => key.symbol == layers[layer][row][column])
        if key is some(found) and not found.any_of.has(air) {
          blocks.push(Block { at: Point(x, y, z), material: found.any_of[0] })
        }
      }
    }
  }

  blocks
}

fn built_slices(blueprint: Blueprint, repeats: [Int], axis: Axis, drawn: Int) -> List<Int> {
  List.filled_by(drawn, slice => slice).flat_map(slice => {
    stretch =
      blueprint.stretches.find_where(stretch => stretch.axis == axis and stretch.at == slice)
    List.filled(if stretch is some(index) { repeats[index] } else { 1 }, slice)
  })
}

// A box or a frame with no fittings, which has `rare` for its chimney, or else for one of its
// corners, edges or faces. Its middle is at most `longest` blocks each way.
pub fn random_plain_hull(edit rng: Rng, style: Style, longest: Int, rare: u8) -> Blueprint {
  (has_chimney, is_flat) = (rare == '.' or rng.below(2) == 0, rng.below(4) == 0)
  var stretches: List<Stretch> = [
    Stretch { axis: :y, at: 1, most: u16(rng.between(longest / 2, longest - 2)) },
  ]
  for axis in [Axis.x, :z].first_items(if is_flat { 1 } else { 2 }) {
    for at in [1, 3] {
      stretches.push(Stretch {
        axis,
        at,
        least: 0,
        most: u16(rng.between(longest / 4, (longest - 1) / 2)),
      })
    }
  }

  if has_chimney { stretches.push(Stretch { axis: :y, at: 3, most: 2 }) }
  rng.shuffle(edit stretches)

  (depth, odd_part) = (if is_flat { 1 } else { 5 }, [2 * rng.below(2), rng.below(3), rng.below(3)])
  layers = List.filled_by(3 + Int(has_chimney), y => List.filled_by(depth, z => {
    symbols = List.filled_by(5, x => {
      if y == 3 {
        return if x == 2 and z == depth / 2 { rare } else { ' ' }
      }

      part = [(x + 2) / 3, y, if is_flat { odd_part[2] } else { (z + 2) / 3 }]
      if part == odd_part and not has_chimney { return rare }
      style.symbol_at([x, y, z], [5, 3, depth])
    })

    symbols.into_text() else panic("the symbols are ASCII")
  }))

  Blueprint { name: style.name, layers, legend, stretches, upright: rng.below(4) == 0 }
}
