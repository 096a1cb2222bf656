// The materials of one chunk's blocks, in as little room as their variety allows.
import ./blueprint { Material }
import ./pages { Tiles }
import ./space { Vector }

// x varies fastest, and then y.
pub type CellIndex = Int where 0 <= it < 512

pub inline fn cell_index(at: Vector) -> CellIndex {
  ((at[2] & 7) << 6) | ((at[1] & 7) << 3) | (at[0] & 7)
}

// `n` bytes give each block n / 64 bits, which choose one of the materials. A byte's blocks are `n`
// apart.
pub type Palette<n> { materials: [Material; 16], size: u8, choices: [u8; n] }

pub type Cells =
  | uniform(Material)
  | few(Box<Palette<128>>)
  | several(Box<Palette<256>>)
  | many(Box<[Material; 512]>)

// The highest choice that there's room for.
inline fn Palette.mask(self) -> u8 { u8((1 << (n / 64)) - 1) }

inline fn Palette.shift_of(self, index: CellIndex) -> Int { index / n * (n / 64) }

inline fn Palette.get(self, index: CellIndex) -> Material {
  @materials[(@choices[index % n] >> @shift_of(index)) & @mask()]
}

// Returns the choice that stands for a material, or none if it's new and there's no room for it.
inline fn Palette.choice_for(edit self, material: Material) -> u8? {
  for choice in 0..@size {
    if @materials[choice] == material { return choice }
  }

  if @size > @mask() { return none }
  @materials[@size] = material
  @size += 1
  @size - 1
}

inline fn Palette.choose(edit self, index: CellIndex, choice: u8) {
  shift = @shift_of(index)
  @choices[index % n] = (@choices[index % n] & ~(@mask() << shift)) | (choice << shift)
}

// Returns false if there's no room for the material.
inline fn Palette.set(edit self, index: CellIndex, material: Material) -> Bool {
  @choose(index, @choice_for(material) else return false)
  true
}

fn widened(narrow: Palette<128>) -> Box<Palette<256>> {
  var wide =
    Box.of(Palette { materials: narrow.materials, size: narrow.size, choices: [u8(0); 256] })
  for index in 0..256 {
    choices = narrow.choices[index % 128] >> (index / 128 * 2)
    wide.value.choices[index] = choices & 0b0011_0011
  }

  wide
}

pub inline fn Cells.get(self, index: CellIndex) -> Material {
  match self {
    :uniform(material) => material
    :few(palette) => palette.value.get(index)
    :several(palette) => palette.value.get(index)
    :many(materials) => materials.value[index]
  }
}

pub fn Cells.set(edit self, index: CellIndex, material: Material) {
  if self is :uniform(only) {
    self = :few(Box.of(Palette { materials: [only; 16], size: 1, choices: [u8(0); 128] }))
  }

  if edit self is :few(palette) {
    if palette.value.set(index, material) { return }
    self = :several(widened(palette.value))
  }

  if edit self is :several(palette) {
    if palette.value.set(index, material) { return }
    self = :many(@spelled_out())
  }

  if edit self is :many(materials) { materials.value[index] = material }
}

fn Cells.spelled_out(self) -> Box<[Material; 512]> {
  var materials = Box.of([Material(0); 512])
  for index in 0..512 { materials.value[index] = @get(index) }
  materials
}

// Makes the changes that `change_at` gives from `first` on, and returns where it gave none.
pub inline fn Cells.set_while(
  edit self,
  first: Int,
  change_at: fn(Int) -> (CellIndex, Material)?,
) -> Int {
  var next = first
  if edit self is :few(palette) {
    var choice: u8 = 0, chosen = palette.value.materials[0]
    loop {
      (index, material) = change_at(next) else return next
      if material != chosen {
        (choice, chosen) = (palette.value.choice_for(material) else break, material)
      }

      palette.value.choose(index, choice)
      next += 1
    }
  }

  (index, material) = change_at(next) else return next
  @set(index, material)
  next + 1
}

// Visits the materials with their blocks, as tiles across z. One may be visited more than once.
pub inline fn Cells.each_material(self, visit: fn(Material, Tiles)) {
  match self {
    :uniform(material) => visit(material, [u64.max_value(); 8])
    :few(palette) => palette.value.each_material(visit)
    :several(palette) => palette.value.each_material(visit)
    :many(materials) => for index, material in materials.value {
      var blocks = [u64(0); 8]
      blocks[index >> 6] = u64(1) << (index & 63)
      visit(material, blocks)
    }
  }
}

inline fn Palette.each_material(self, visit: fn(Material, Tiles)) {
  for choice in 0..@size {
    var blocks = [u64(0); 8]
    for z in 0..8 {
      (first, shift) = (z * 64 % n, @shift_of(z * 64))
      var tile: u64 = 0
      for k in 0..64 {
        tile |= if @choices[first + k] & (@mask() << shift) == choice << shift {
          u64(1) << k
        } else {
          0
        }
      }

      blocks[z] = tile
    }

    if blocks != [0; 8] { visit(@materials[choice], blocks) }
  }
}
