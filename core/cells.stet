// The materials of one chunk's blocks, in as little room as their variety allows.
import ./blueprint { Material }
import ./space { Vector }

// x varies fastest, and then y.
pub type CellIndex = Int where 0 <= it < 512

pub inline fn cell_index(at: Vector) -> CellIndex {
  ((at[2] & 7) << 6) | ((at[1] & 7) << 3) | (at[0] & 7)
}

// Each block has four bits, which choose one of up to 16 materials.
pub type Palette { materials: [Material; 16], size: Int, choices: [u8; 256] }

pub type Cells = uniform(Material) | few(Box<Palette>) | many(Box<[Material; 512]>)

inline fn Palette.get(self, index: CellIndex) -> Material {
  @materials[(@choices[index >> 1] >> ((index & 1) * 4)) & 15]
}

// Returns the choice that stands for a material, or none if it's new and there's no room for it.
inline fn Palette.choice_for(edit self, material: Material) -> u8? {
  for choice in 0..@size {
    if @materials[choice] == material { return u8(choice) }
  }

  if @size == 16 { return none }
  @materials[@size] = material
  @size += 1
  u8(@size - 1)
}

inline fn Palette.choose(edit self, index: CellIndex, choice: u8) {
  shift = (index & 1) * 4
  @choices[index >> 1] = (@choices[index >> 1] & (u8(0xf0) >> shift)) | (choice << shift)
}

pub inline fn Cells.get(self, index: CellIndex) -> Material {
  match self {
    :uniform(material) => material
    :few(palette) => palette.value.get(index)
    :many(materials) => materials.value[index]
  }
}

pub fn Cells.set(edit self, index: CellIndex, material: Material) {
  if self is :uniform(only) {
    self = :few(Box.of(Palette { materials: [only; 16], size: 1, choices: [0; 256] }))
  }

  if edit self is :few(palette) {
    if palette.value.choice_for(material) is some(choice) {
      return palette.value.choose(index, choice)
    }
  }

  if self is not :many(_) { self = :many(@spelled_out()) }
  if edit self is :many(materials) { materials.value[index] = material }
}

fn Cells.spelled_out(self) -> Box<[Material; 512]> {
  var materials = Box.of([Material(0); 512])
  for index in 0..512 { materials.value[index] = @get(index) }
  materials
}
