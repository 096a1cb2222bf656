// Blueprints that several tests share.
import ../core/blueprint { Blueprint, Key, Material, Stretch }

pub const brick: Material = 1
pub const firebrick: Material = 2
pub const iron: Material = 3
pub const dirt: Material = 4

// A hollow box of 3 to 7 blocks each way, with a chimney of 1 to 3 blocks. Up to two blocks of roof
// lie between the chimney and each wall.
pub fn kiln() -> Blueprint {
  Blueprint {
    name: "kiln",
    layers: [
      ["BBBBB", "BBBBB", "BBBBB", "BBBBB", "BBBBB"],
      ["BBBBB", "B...B", "B...B", "B...B", "BBBBB"],
      ["BBBBB", "BBBBB", "BBBBB", "BBBBB", "BBBBB"],
      ["     ", "     ", "  B  ", "     ", "     "],
    ],
    legend: [Key { symbol: 'B', any_of: [brick, firebrick] }],
    stretches: [
      Stretch { axis: :x, at: 1, least: 0, most: 2 },
      Stretch { axis: :x, at: 3, least: 0, most: 2 },
      Stretch { axis: :y, at: 1, most: 5 },
      Stretch { axis: :y, at: 3, most: 3 },
      Stretch { axis: :z, at: 1, least: 0, most: 2 },
      Stretch { axis: :z, at: 3, least: 0, most: 2 },
    ],
  }
}

// A blueprint of one layer, where B is brick and I is iron.
pub fn flat(name: Str, take rows: List<Text>, priority: Int = 0) -> Blueprint {
  legend: List<Key> = [Key { symbol: 'B', any_of: [brick] }, Key { symbol: 'I', any_of: [iron] }]
  Blueprint { name, layers: [rows], legend, priority }
}

// A kiln whose chimney has to be of firebrick.
pub fn flue_kiln() -> Blueprint {
  var drawing = kiln()
  drawing.layers[3][2] = "  F  "
  drawing.legend.push(Key { symbol: 'F', any_of: [firebrick] })
  drawing
}

// An upright blueprint, where B is either brick, F is firebrick and D is iron.
pub fn upright(name: Str, take layers: List<List<Text>>) -> Blueprint {
  legend: List<Key> = [
    Key { symbol: 'B', any_of: [brick, firebrick] },
    Key { symbol: 'F', any_of: [firebrick] },
    Key { symbol: 'D', any_of: [iron] },
  ]

  Blueprint { name, layers, legend, upright: true }
}

pub fn rail(longest: u16 = 6) -> Blueprint {
  Blueprint {
    ..upright("rail", [["B"]]),
    stretches: [Stretch { axis: :x, at: 0, least: 2, most: longest }],
  }
}
