// The materials of one chunk's blocks, in as little room as their variety allows.
import ./blueprint { Material }
import ./grid { Tiles }
import ./space { Vector }

// x varies fastest, and then y.
pub type CellIndex = Int where 0 <= it < 512

pub inline fn cell_index(at: Vector) -> CellIndex {
  ((at[2] & 7) << 6) | ((at[1] & 7) << 3) | (at[0] & 7)
}

// Each block has four bits, which choose one of up to 16 materials. A byte has a block from each
// half of the chunk.
pub type Palette { materials: [Material; 16], size: Int, choices: [u8; 256] }

pub type Cells = uniform(Material) | few(Box<Palette>) | many(Box<[Material; 512]>)

inline fn Palette.get(self, index: CellIndex) -> Material {
  @materials[(@choices[index & 255] >> ((index >> 8) * 4)) & 15]
}

// Returns the choice that stands for a material, or none if it's new and there's no room for it.
inline fn Palette.choice_for(edit self, material: Material) -> u8? {
  for choice in 0..@size {
    if @materials[choice] == material { return u8(choice) }
  }

  if @size == 16 { return none }
  @materials[@size] = material
  @size += 1
  u8(@size - 1)
}

inline fn Palette.choose(edit self, index: CellIndex, choice: u8) {
  shift = (index >> 8) * 4
  @choices[index & 255] = (@choices[index & 255] & (u8(0xf0) >> shift)) | (choice << shift)
}

pub inline fn Cells.get(self, index: CellIndex) -> Material {
  match self {
    :uniform(material) => material
    :few(palette) => palette.value.get(index)
    :many(materials) => materials.value[index]
  }
}

pub fn Cells.set(edit self, index: CellIndex, material: Material) {
  if self is :uniform(only) {
    self = :few(Box.of(Palette { materials: [only; 16], size: 1, choices: [0; 256] }))
  }

  if edit self is :few(palette) {
    if palette.value.choice_for(material) is some(choice) {
      return palette.value.choose(index, choice)
    }
  }

  if self is not :many(_) { self = :many(@spelled_out()) }
  if edit self is :many(materials) { materials.value[index] = material }
}

fn Cells.spelled_out(self) -> Box<[Material; 512]> {
  var materials = Box.of([Material(0); 512])
  for index in 0..512 { materials.value[index] = @get(index) }
  materials
}

// Makes the changes that `change_at` gives from `first` on, and returns where it gave none.
pub inline fn Cells.set_while(
  edit self,
  first: Int,
  change_at: fn(Int) -> (CellIndex, Material)?,
) -> Int {
  var next = first
  if edit self is :few(palette) {
    var choice: u8 = 0, chosen = palette.value.materials[0]
    loop {
      (index, material) = change_at(next) else return next
      if material != chosen {
        (choice, chosen) = (palette.value.choice_for(material) else break, material)
      }

      palette.value.choose(index, choice)
      next += 1
    }
  }

  (index, material) = change_at(next) else return next
  @set(index, material)
  next + 1
}

// Visits the materials with their blocks, as tiles across z. One may be visited more than once.
pub inline fn Cells.each_material(self, visit: fn(Material, Tiles)) {
  match self {
    :uniform(material) => visit(material, [u64.max_value(); 8])
    :few(palette) => for choice in 0..palette.value.size {
      blocks = palette.value.blocks_of(u8(choice))
      if blocks != [0; 8] { visit(palette.value.materials[choice], blocks) }
    }
    :many(materials) => for index, material in materials.value {
      var blocks = [u64(0); 8]
      blocks[index >> 6] = u64(1) << (index & 63)
      visit(material, blocks)
    }
  }
}

inline fn Palette.blocks_of(self, choice: u8) -> Tiles {
  var blocks = [u64(0); 8]
  for z in 0..4 {
    var lower: u64 = 0, upper: u64 = 0
    for k in 0..64 {
      lower |= if @choices[z * 64 + k] & 15 == choice { u64(1) << k } else { 0 }
    }

    for k in 0..64 {
      upper |= if @choices[z * 64 + k] >> 4 == choice { u64(1) << k } else { 0 }
    }

    (blocks[z], blocks[z + 4]) = (lower, upper)
  }

  blocks
}
