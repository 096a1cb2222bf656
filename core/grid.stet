// The world's blocks, in chunks of 8x8x8 that exist only where there's something other than air.
//
// Beside each block's material, a chunk has a bit plane for each set of materials that a blueprint
// asks for. A plane is kept three times over, cut across each axis into tiles of 8x8 bits, so that
// one word tests up to 64 blocks of a wall that faces any way.
import ./blueprint { Material, air }
import ./space { AxisIndex, Vector, by_axis }

pub type ChunkKey = (i32, i32, i32)

pub fn chunk_key(at: Vector) -> ChunkKey { (i32(at[0] >> 3), i32(at[1] >> 3), i32(at[2] >> 3)) }

// In a tile that's cut across `axis`, the bits of a byte run along this axis.
pub fn column_axis(axis: AxisIndex) -> AxisIndex {
  if axis == 2 { 0 } else { axis + 1 }
}

// In a tile that's cut across `axis`, the bytes run along this axis.
pub fn row_axis(axis: AxisIndex) -> AxisIndex {
  if axis == 0 { 2 } else { axis - 1 }
}

// A block's bit is set if the plane's set differs on its material and on air. So air is all zeros,
// and a plane that isn't stored reads correctly.
pub type Plane { index: Size, allows_air: Bool }

// The sets of materials that have planes.
pub type Planes {
  by_set: Map<List<Material>, Plane>,
  // For each material up to the highest that's in a set, the planes whose sets have it.
  by_material: List<List<Size>>,
}

pub fn Planes.new() -> Planes { Planes { by_set: Map(), by_material: [] } }

// Returns the plane for a set of materials, and adds it if it's new.
pub fn Planes.plane_for(edit self, materials: [Material]) -> Plane {
  var members = materials.sorted()
  members.dedup()
  if @by_set.get(members) is some(plane) { return plane }

  plane = Plane { index: @by_set.size, allows_air: members.has(air) }
  for material in members {
    @by_material.grow_to(Int(material) + 1, [])
    @by_material[material].push(plane.index)
  }

  @by_set[members] = plane
  plane
}

// One plane of one chunk: eight tiles across x, then eight across y, and eight across z.
type Page = [u64; 24]

pub type Chunk { materials: [Material; 512], block_count: Int, pages: List<Box<Page>?> }

fn index_in_chunk(at: Vector) -> Int { ((at[1] & 7) << 6) | ((at[2] & 7) << 3) | (at[0] & 7) }

pub fn Chunk.material_at(self, at: Vector) -> Material { @materials[index_in_chunk(at)] }

// Returns the tile across `axis` at `coordinate`, with a bit set for each block that the plane's
// set doesn't allow.
pub fn Chunk.misfits(self, plane: Plane, axis: AxisIndex, coordinate: Int) -> u64 {
  tile = if @pages[plane.index] is some(page) { page.value[axis * 8 + (coordinate & 7)] } else { 0 }
  if plane.allows_air { tile } else { ~tile }
}

// Flips a block's bit in each plane whose set has the material.
fn Chunk.flip(edit self, at: Vector, material: Material, planes: Planes) {
  indexes = planes.by_material.get(material) else return
  for index in indexes {
    if @pages[index] is none { @pages[index] = Box.of([u64(0); 24]) }
    edit page = @pages[index] else panic("the page was just added")
    for axis in 0..3 {
      bit = (at[row_axis(axis)] & 7) * 8 + (at[column_axis(axis)] & 7)
      page.value[axis * 8 + (at[axis] & 7)] ^= u64(1) << bit
    }
  }
}

fn chunk_of_air(planes: Planes) -> Chunk {
  Chunk { materials: [air; 512], block_count: 0, pages: List.filled(planes.by_set.size, none) }
}

pub type Grid { planes: Planes, chunks: Map<ChunkKey, Box<Chunk>>, open_air: Box<Chunk> }

pub fn Grid.new(take planes: Planes) -> Grid {
  open_air = Box.of(chunk_of_air(planes))
  Grid { planes, chunks: Map(), open_air }
}

pub fn Grid.chunk(self, key: ChunkKey) -> read Chunk {
  if @chunks.get(key) is some(chunk) { chunk.value } else { @open_air.value }
}

pub fn Grid.get(self, at: Vector) -> Material { @chunk(chunk_key(at)).material_at(at) }

// The materials of a block and of the 26 that touch it.
pub type Around = [Material; 27]

pub fn around_index(offset: Vector) -> Int { 13 + offset[0] + 3 * offset[2] + 9 * offset[1] }

pub fn Grid.around(self, center: Vector) -> Around {
  var around = [air; 27]
  low = by_axis(axis => center[axis] - 1)
  high = by_axis(axis => center[axis] + 1)
  space.each_between(by_axis(axis => low[axis] >> 3), by_axis(axis => high[axis] >> 3), key => {
    chunk = @chunks.get((i32(key[0]), i32(key[1]), i32(key[2]))) else return
    first = by_axis(axis => max(low[axis], key[axis] * 8))
    last = by_axis(axis => min(high[axis], key[axis] * 8 + 7))
    space.each_between(first, last, at => {
      offset = by_axis(axis => at[axis] - center[axis])
      around[around_index(offset)] = chunk.value.material_at(at)
    })
  })

  around
}

// Sets a block's material, and returns the one that it had.
pub fn Grid.replace(edit self, at: Vector, material: Material) -> Material {
  key = chunk_key(at)
  if material == air and not @chunks.has(key) { return air }

  edit chunk = @chunks.get_or_insert_by(key, () => Box.of(chunk_of_air(@planes))).value
  previous = replace(edit chunk.materials[index_in_chunk(at)], material)
  if previous == material { return previous }

  chunk.flip(at, previous, @planes)
  chunk.flip(at, material, @planes)
  chunk.block_count += Int(previous == air) - Int(material == air)
  if chunk.block_count == 0 { _ = @chunks.swap_remove(key) }
  previous
}
