// Hulls with fittings, for the tests of their answers and of their speed.
import multiblock { Axis, Block, Blueprint, Key, Point, Stretch, air }

const legend: List<Key> = [
  Key { symbol: 'B', any_of: [1, 2] },
  Key { symbol: 'F', any_of: [2] },
  Key { symbol: 'D', any_of: [3] },
  Key { symbol: 'G', any_of: [4] },
]

// A box with these walls and a chimney. The last ring of the walls is plain, and stretches.
fn kiln_with(name: Str, rings: [(Str, Str)], most_rings: u16) -> Blueprint {
  slab: List<Text> = List.filled(5, "BBBBB")
  var layers: List<List<Text>> = [slab]
  for (north, south) in rings + [("BBBBB", "BBBBB")] {
    layers.push([north, "B...B", "B...B", "B...B", south])
  }

  var stretches = List<Stretch>()
  for axis in [Axis.x, :z] {
    for at in [1, 3] { stretches.push(Stretch { axis, at, least: 0, most: 3 }) }
  }

  stretches.push(Stretch { axis: :y, at: layers.size - 1, least: 0, most: most_rings })
  stretches.push(Stretch { axis: :y, at: layers.size + 1, most: 3 })
  flue: List<Text> = ["     ", "     ", "  F  ", "     ", "     "]
  Blueprint { name, layers: layers + [slab, flue], legend, stretches }
}

pub fn door_kiln() -> Blueprint { kiln_with("door kiln", [("BBDBB", "BBBBB")], 5) }

pub fn window_kiln() -> Blueprint { kiln_with("window kiln", [("BBDBB", "BBGBB")], 5) }

pub fn hut() -> Blueprint { kiln_with("hut", [("BB.BB", "BBBBB"), ("BB.BB", "BBGBB")], 4) }

// Returns the repeats that make one of those kilns a box of this size, with a chimney of one block.
pub fn repeats_for(kiln: Blueprint, width: Int, height: Int) -> List<Int> {
  List.filled(4, (width - 3) / 2) + [height - (kiln.layers.size - 2), 1]
}

// Lists the blocks that build a blueprint as it's drawn, from the bottom up.
pub fn blocks_of(blueprint: Blueprint, repeats: [Int]) -> List<Block> {
  layers = blueprint.layers
  var blocks = List<Block>()
  for y, layer in built_slices(blueprint, repeats, :y, layers.size) {
    for z, row in built_slices(blueprint, repeats, :z, layers[0].size) {
      for x, column in built_slices(blueprint, repeats, :x, layers[0][0].size) {
        key = blueprint.legend.first_where(key => key.symbol == layers[layer][row][column])
        if key is some(found) and not found.any_of.has(air) {
          blocks.push(Block { at: Point(x, y, z), material: found.any_of[0] })
        }
      }
    }
  }

  blocks
}

fn built_slices(blueprint: Blueprint, repeats: [Int], axis: Axis, drawn: Int) -> List<Int> {
  List.filled_by(drawn, slice => slice).flat_map(slice => {
    stretch = blueprint.stretches.find_where(stretch => stretch.axis == axis and stretch.at == slice)
    List.filled(if stretch is some(index) { repeats[index] } else { 1 }, slice)
  })
}
