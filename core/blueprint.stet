// What a caller draws, and the checks that a drawing has to pass.
import ./space { Axis, Vector, by_axis }

// The caller numbers its own materials, apart from air.
pub type Material = u16

pub const air: Material = 0

// These two symbols need no entry in a legend.
pub const air_symbol: u8 = '.'
pub const ignored_symbol: u8 = ' '

// Gives a symbol its meaning: a cell that has it must hold one of these materials. If air is among
// them, the cell is open space, which no machine owns.
pub data Key { symbol: u8, any_of: List<Material> }

// The `width` slices that start at `at` along an axis, which a player may build any number of times
// from `least` to `most`.
pub data Stretch { axis: Axis, at: Int, width: Int = 1, least: u16 = 1, most: u16 }

pub data Blueprint {
  name: Text,
  // The layers go from the bottom up, a layer's rows from north to south, and a row's symbols from
  // west to east.
  layers: List<List<Text>>,
  legend: List<Key>,
  stretches: List<Stretch> = [],
  // Of two matches that need the same block, the one with the higher priority gets it.
  priority: Int = 0,
  // Allows only the rotations that keep the first layer at the bottom.
  upright: Bool = false,
  // Allows mirror images as well.
  mirrors: Bool = false,
}

// Why a blueprint was refused. A stretch is named by its position in `stretches`.
pub type Flaw =
  | uneven_layer(Int)
  | unknown_symbol(u8)
  | symbol_taken(u8)
  | no_materials(u8)
  | stretch_outside(Int)
  | bad_repeats(Int)
  | stretches_overlap(Int, Int)
  | no_block

Flaw is Shown {
  fn text(self) -> Text {
    match self {
      :uneven_layer(y) => "layer {y} isn't a rectangle of the same size as the first"
      :unknown_symbol(symbol) => "'{Char(symbol)}' isn't in the legend"
      :symbol_taken(symbol) => "'{Char(symbol)}' already has a meaning"
      :no_materials(symbol) => "'{Char(symbol)}' allows no material"
      :stretch_outside(n) => "stretch {n} isn't a run of the drawing's slices"
      :bad_repeats(n) => "stretch {n} needs a `most` of at least 1, and of at least its `least`"
      :stretches_overlap(a, b) => "stretches {a} and {b} share a slice"
      :no_block => "at its smallest it has no block, so it would match empty space"
    }
  }
}

pub fn check(blueprint: Blueprint) fails Flaw {
  check_legend(blueprint.legend)
  check_drawing(blueprint)
  check_stretches(blueprint.stretches, drawn_size(blueprint))
  if not always_has_block(blueprint) { fail :no_block }
}

fn check_legend(legend: [Key]) fails Flaw {
  for index, key in legend {
    is_built_in = key.symbol == air_symbol or key.symbol == ignored_symbol
    if is_built_in or legend[..index].any(earlier => earlier.symbol == key.symbol) {
      fail :symbol_taken(key.symbol)
    }

    if key.any_of.is_empty() { fail :no_materials(key.symbol) }
  }
}

fn check_drawing(blueprint: Blueprint) fails Flaw {
  size = drawn_size(blueprint)
  for y, layer in blueprint.layers {
    if layer.size != size[2] or layer.any(row => row.size != size[0]) { fail :uneven_layer(y) }
    for row in layer {
      for symbol in row.bytes {
        if symbol != ignored_symbol and materials_for(blueprint, symbol) is none {
          fail :unknown_symbol(symbol)
        }
      }
    }
  }
}

fn check_stretches(stretches: [Stretch], size: Vector) fails Flaw {
  for index, stretch in stretches {
    if stretch.width < 1 or not 0 <= stretch.at <= size[Int(stretch.axis)] - stretch.width {
      fail :stretch_outside(index)
    }

    if stretch.most < max(stretch.least, 1) { fail :bad_repeats(index) }
    if stretches[..index].find_where(earlier => share_slice(earlier, stretch)) is some(other) {
      fail :stretches_overlap(other, index)
    }
  }
}

fn share_slice(a: Stretch, b: Stretch) -> Bool {
  a.axis == b.axis and a.at < b.at + b.width and b.at < a.at + a.width
}

// Whether a block is left when every stretch that can be left out is.
fn always_has_block(blueprint: Blueprint) -> Bool {
  size = drawn_size(blueprint)
  var found = false
  space.each_between([0, 0, 0], by_axis(axis => size[axis] - 1), at => {
    is_optional = blueprint.stretches.any(
      stretch => stretch.least == 0 and 0 <= at[Int(stretch.axis)] - stretch.at < stretch.width
    )
    if not is_optional and is_block(blueprint, symbol_at(blueprint, at)) { found = true }
  })

  found
}

pub fn drawn_size(blueprint: Blueprint) -> Vector {
  layer = blueprint.layers.first() else return [0, 0, 0]
  [layer.first()?.size else 0, blueprint.layers.size, layer.size]
}

pub fn symbol_at(blueprint: Blueprint, at: Vector) -> u8 { blueprint.layers[at[1]][at[2]][at[0]] }

pub fn symbols_in(blueprint: Blueprint) -> Set<u8> {
  var symbols = Set<u8>()
  for layer in blueprint.layers {
    for row in layer { symbols.extend(row.bytes) }
  }

  symbols
}

const only_air: [Material; 1] = [air]

// Returns the materials that a symbol allows, or none if the blueprint asks nothing of it.
pub fn materials_for(blueprint: Blueprint, symbol: u8) -> [Material]? {
  if symbol == air_symbol { return only_air[..] }
  key = try blueprint.legend.first_where(key => key.symbol == symbol)
  key.any_of[..]
}

pub fn allows(blueprint: Blueprint, symbol: u8, material: Material) -> Bool {
  claim if symbol == air_symbol { result == (material == air) }
  claim if symbol != air_symbol and result {
    blueprint.legend.all(key => key.symbol != symbol)
      or blueprint.legend.any(key => key.symbol == symbol and key.any_of.has(material))
  }

  claim if symbol != air_symbol and not result {
    blueprint.legend.any(key => key.symbol == symbol and not key.any_of.has(material))
  }

  materials = materials_for(blueprint, symbol) else return true
  materials.has(material)
}

// Whether a machine owns the cells that have this symbol.
pub fn is_block(blueprint: Blueprint, symbol: u8) -> Bool {
  materials_for(blueprint, symbol) is some(materials) and not materials.has(air)
}
