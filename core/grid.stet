// The world's blocks, in chunks of 8x8x8 that exist only where there's something other than air.
//
// Beside each block's material, a chunk has a bit plane for each set of materials that a blueprint
// asks for. A plane is kept three times over, cut across each axis into tiles of 8x8 bits, so that
// one word tests up to 64 blocks of a wall that faces any way.
import ./atlas { Address, Atlas, address_of, address_part, chunk_of, unlisted }
import ./blueprint { Material, air }
import ./cells { Cells, cell_index }
import ./pages { PageId, Pages, Tiles, blank }
import ./sections { Loaded }
import ./space { AxisIndex, Bounds, Vector, by_axis, each_bit }
import ./views { View }

// In a tile that's cut across `axis`, the bits of a byte run along this axis.
pub fn column_axis(axis: AxisIndex) -> AxisIndex {
  if axis == 2 { 0 } else { axis + 1 }
}

// In a tile that's cut across `axis`, the bytes run along this axis.
pub fn row_axis(axis: AxisIndex) -> AxisIndex {
  if axis == 0 { 2 } else { axis - 1 }
}

// A block is marked in a plane if the plane's set differs on its material and on air. So air is all
// zeros, and a plane that isn't stored reads correctly.
pub type Plane { pub readonly index: u32, pub readonly allows_air: Bool }

// The plane of air alone, in which every other block is marked.
pub const air_plane = Plane { index: 0, allows_air: true }

// XOR turns a tile's marks into the blocks that the plane's set doesn't allow.
pub inline fn Plane.inversion(self) -> u64 { u64(@allows_air) -% 1 }

// Stands for the plane in a summary of those that have marks. Past 64, planes share their bits.
pub fn Plane.presence_bit(self) -> u64 { u64(1) << (@index & 63) }

// The sets of materials that have planes.
pub type Planes { by_set: Map<List<Material>, Plane> }

pub fn Planes.new() -> Planes { Planes { by_set: Map.of_pairs([([air], air_plane)]) } }

// Returns the plane for a set of materials, and adds it if it's new.
pub fn Planes.plane_for(edit self, materials: [Material]) -> Plane {
  var members = materials.sorted()
  members.dedup()
  plane = Plane { index: u32(@by_set.size), allows_air: members.has(air) }
  @by_set.get_or_insert(members, plane)
}

// Says which planes a material is marked in.
type Marking { kinds: List<u32>, planes_by_kind: List<List<u32>> }

// Kind 0 is for the materials that are in no set.
fn marking_for(planes: Planes) -> Marking {
  var of_others = List<u32>(), by_material = Map<Material, List<u32>>()
  for _, plane in planes.by_set {
    if plane.allows_air { of_others.push(plane.index) }
  }

  for members, plane in planes.by_set {
    for material in members {
      edit marked = by_material.get_or_insert(material, of_others)
      if plane.allows_air {
        marked.retain(index => index != plane.index)
      } else {
        marked.push(plane.index)
      }
    }
  }

  var marking = Marking { kinds: [], planes_by_kind: [of_others] }, kinds = Map<List<u32>, Int>()
  kinds[of_others] = 0
  for material, marked in by_material {
    kind = kinds.get_or_insert(marked, marking.planes_by_kind.size)
    marking.planes_by_kind.grow_to(kind + 1, marked)
    marking.kinds.grow_to(Int(material) + 1, 0)
    marking.kinds[material] = u32(kind)
  }

  marking
}

inline fn Marking.planes_of(self, material: Material) -> [u32] {
  @planes_by_kind[@kinds.get(material) else 0]
}

// The chunks that aren't stored all read as the one whose number is `unlisted`, which is air.
pub type ChunkId = u32

pub type Grid {
  // What isn't loaded has no chunks, so it reads as air.
  pub loaded: Loaded,
  marking: Marking,
  plane_count: Int where 1 <= it < 1 << 31,
  atlas: Atlas,
  // These are by chunk. `presence` sums up the planes that have marks there.
  cells: List<Cells>,
  presence: List<u64>,
  // By chunk, and then by plane.
  page_ids: List<PageId>,
  pages: Pages,
  // By plane, the last two pages that `replace_chunk` took: one that isn't full, and one that is.
  recent_pages: List<PageId>,
  vacant_chunks: List<ChunkId> = [],
}

pub fn Grid.new(planes: Planes) -> Grid {
  Grid {
    loaded: Loaded.new(true),
    marking: marking_for(planes),
    plane_count: planes.by_set.size,
    atlas: Atlas.new(),
    cells: [:uniform(air)],
    presence: [0],
    page_ids: List.filled(planes.by_set.size, blank),
    pages: Pages.new(),
    recent_pages: List.filled(planes.by_set.size * 2, blank),
  }
}

pub inline fn Grid.view(self, center: Vector) -> View { @atlas.view(chunk_of(center)) }

pub inline fn Grid.chunk_in(self, view: View, address: Address) -> ChunkId {
  @atlas.look_up(view, address)
}

pub fn Grid.chunk(self, position: Vector) -> ChunkId { @atlas.get(position) }

pub fn Grid.get(self, at: Vector) -> Material {
  claim result == @material_at(at)

  @material_in(@chunk(chunk_of(at)), at)
}

// The same, for claims.
pub spec fn Grid.material_at(self, at: Vector) -> Material {
  cells = @cells.get(@atlas.number_of(chunk_of(at))) else return air
  cells.get(cell_index(at))
}

pub inline fn Grid.material_in(self, chunk: ChunkId, at: Vector) -> Material {
  @cells[chunk].get(cell_index(at))
}

inline fn Grid.place_of(self, chunk: ChunkId, plane_index: u32) -> Int {
  Int(chunk) * @plane_count + plane_index
}

// Returns a plane's marks in a chunk, cut across an axis.
pub inline fn Grid.marks(self, chunk: ChunkId, plane: Plane, axis: AxisIndex) -> read Tiles {
  @pages.tiles(@page_ids[@place_of(chunk, plane.index)], axis)
}

// Returns the tile across `axis` at `coordinate`, with a bit set for each block that the plane's
// set doesn't allow.
pub inline fn Grid.misfits(
  self,
  chunk: ChunkId,
  plane: Plane,
  axis: AxisIndex,
  coordinate: Int,
) -> u64 {
  @marks(chunk, plane, axis)[coordinate & 7] ^ plane.inversion()
}

// Returns the OR of the presence bits of the planes that have marks in a chunk.
pub inline fn Grid.presence_in(self, chunk: ChunkId) -> u64 { @presence[chunk] }

pub inline fn Grid.has_marks(self, chunk: ChunkId, plane: Plane) -> Bool {
  @page_ids[@place_of(chunk, plane.index)] != blank
}

// Returns a bit for each of a chunk's coordinates on one axis that's from `low` to `high`.
pub inline fn bits_between(chunk: Int, low: Int, high: Int) -> u8 {
  claim every k in 0..8 { ((result >> k) & 1 == 1) == (low <= chunk * 8 + k <= high) }

  (first, end) = ((low - chunk * 8).clamp(0, 8), (high + 1 - chunk * 8).clamp(0, 8))
  u8.wrap(((1 << end) - 1) & (0xff << first))
}

// Returns the tile that has these columns in every row.
pub inline fn in_columns(bits: u8) -> u64 { u64(bits) * 0x0101_0101_0101_0101 }

const whole_rows: [u64; 256] = rows_by_bits()

fn rows_by_bits() -> [u64; 256] {
  var tiles = [u64(0); 256]
  for bits in 0..256 {
    for row in 0..8 { tiles[bits] |= (u64((bits >> row) & 1) * 0xff) << (row * 8) }
  }

  tiles
}

// Returns the tile that has all of these rows.
pub inline fn in_rows(bits: u8) -> u64 { whole_rows[bits] }

// Returns the blocks that are in line with a box, in a chunk's tiles across an axis.
pub inline fn tile_of(box: Bounds, chunk: Vector, axis: AxisIndex) -> u64 {
  (across, down) = (column_axis(axis), row_axis(axis))
  in_columns(bits_between(chunk[across], box.low[across], box.high[across]))
    & in_rows(bits_between(chunk[down], box.low[down], box.high[down]))
}

// Counts the blocks of a box that are marked in a plane.
pub simd fn Grid.count_marks(self, box: Bounds, plane: Plane) -> Int {
  var count = 0
  @atlas.each_listed(box, (position, chunk) => {
    if not @has_marks(chunk, plane) { return }
    face = tile_of(box, position, 1)
    for y in max(box.low[1], position[1] * 8)..=min(box.high[1], position[1] * 8 + 7) {
      count += (@marks(chunk, plane, 1)[y & 7] & face).count_ones()
    }
  })

  count
}

// Returns the OR of the presence bits of the chunks that a box reaches.
pub fn Grid.presence_within(self, box: Bounds) -> u64 {
  var presence: u64 = 0
  @atlas.each_listed(box, (_, chunk) => presence |= @presence[chunk])
  presence
}

// Visits the blocks of a box that are marked in a plane. The box may be as large as the world.
pub fn Grid.each_mark(self, box: Bounds, plane: Plane, visit: fn(Vector)) {
  if F64(box.length(0)) * F64(box.length(1)) * F64(box.length(2)) > most_blocks_to_go_through {
    @each_chunk((position, chunk) => @each_mark_in(position, chunk, box, plane, visit))
  } else {
    @atlas.each_listed(box, (position, chunk) => @each_mark_in(position, chunk, box, plane, visit))
  }
}

// For a larger box, it's quicker to go through the chunks that are stored.
const most_blocks_to_go_through = 16_000_000.0

inline fn Grid.each_mark_in(
  self,
  position: Vector,
  chunk: ChunkId,
  box: Bounds,
  plane: Plane,
  visit: fn(Vector),
) {
  if not @has_marks(chunk, plane) { return }
  face = tile_of(box, position, 1)
  for y in max(box.low[1], position[1] * 8)..min(box.high[1], position[1] * 8 + 7) + 1 {
    each_bit(@marks(chunk, plane, 1)[y & 7] & face, bit => {
      visit([position[0] * 8 + (bit >> 3), y, position[2] * 8 + (bit & 7)])
    })
  }
}

// The materials of a block and of the 26 that touch it.
pub type Around = [Material; 27]

pub fn around_index(offset: Vector) -> Int { 13 + offset[0] + 3 * offset[2] + 9 * offset[1] }

pub fn Grid.around(self, center: Vector) -> Around {
  var around = [air; 27]
  view = @view(center)
  for y in 0..3 {
    for z in 0..3 {
      line = address_part(1, (center[1] + y - 1) >> 3) | address_part(2, (center[2] + z - 1) >> 3)
      for x in 0..3 {
        at = [center[0] + x - 1, center[1] + y - 1, center[2] + z - 1]
        chunk = @chunk_in(view, line | address_part(0, at[0] >> 3))
        around[around_index([x - 1, y - 1, z - 1])] = @material_in(chunk, at)
      }
    }
  }

  around
}

// Sets a block's material, and returns the one that it had.
pub fn Grid.replace(edit self, at: Vector, material: Material) -> Material {
  var chunk = @chunk(chunk_of(at))
  previous = @material_in(chunk, at)
  if previous == material { return previous }

  if chunk == unlisted { chunk = @add_chunk(chunk_of(at)) }
  @cells[chunk].set(cell_index(at), material)
  for index in 0..@marking.planes_of(previous).size {
    @flip(chunk, @marking.planes_of(previous)[index], at)
  }

  for index in 0..@marking.planes_of(material).size {
    @flip(chunk, @marking.planes_of(material)[index], at)
  }

  if @presence[chunk] == 0 { @remove_chunk(chunk_of(at), chunk) }
  previous
}

pub fn Grid.chunk_count(self) -> Int { @cells.size - 1 - @vacant_chunks.size }

// Visits each stored chunk's position and number.
pub inline fn Grid.each_chunk(self, visit: fn(Vector, ChunkId)) { @atlas.each(visit) }

// The same for those that a box reaches.
pub inline fn Grid.each_chunk_in(self, box: Bounds, visit: fn(Vector, ChunkId)) {
  @atlas.each_listed(box, visit)
}

pub fn Grid.cells_at(self, position: Vector) -> read Cells {
  claim every at: Vector {
    if chunk_of(at) == position { result.get(cell_index(at)) == @material_at(at) }
  }

  @cells[@chunk(position)]
}

// Sets all of a chunk's materials.
pub simd fn Grid.replace_chunk(edit self, position: Vector, take cells: Cells) {
  var chunk = @chunk(position)
  if chunk == unlisted and cells == :uniform(air) { return }
  if chunk == unlisted { chunk = @add_chunk(position) } else { @clear_pages(chunk) }

  var by_plane = List<(u32, Tiles)>(), only: Material? = none
  cells.each_material((material, blocks) => {
    if blocks == [u64.max_value(); 8] { only = material }
    for plane_index in @marking.planes_of(material) {
      if edit by_plane.first_where(pair => pair.0 == plane_index) is some(pair) {
        for k in 0..8 { pair.1[k] |= blocks[k] }
      } else {
        by_plane.push((plane_index, blocks))
      }
    }
  })

  @cells[chunk] = if only is some(material) { :uniform(material) } else { cells }
  for (plane_index, marks) in by_plane {
    // Ground is mostly either solid, or at the same height as in the last chunk.
    recent = Int(plane_index) * 2 + Int(marks == [u64.max_value(); 8])
    @recent_pages[recent] = @pages.hold(marks, @recent_pages[recent])
    @page_ids[@place_of(chunk, plane_index)] = @recent_pages[recent]
    @presence[chunk] |= u64(1) << (plane_index & 63)
  }

  if @presence[chunk] == 0 { @remove_chunk(position, chunk) }
}

fn Grid.clear_pages(edit self, chunk: ChunkId) {
  for place in @place_of(chunk, 0)..@place_of(chunk, u32(@plane_count)) {
    @pages.let_go(replace(edit @page_ids[place], blank))
  }

  @presence[chunk] = 0
}

// Marks a block in a plane, or takes its mark away.
inline fn Grid.flip(edit self, chunk: ChunkId, plane_index: u32, at: Vector) {
  id = @pages.flip(@page_ids[@place_of(chunk, plane_index)], at)
  @page_ids[@place_of(chunk, plane_index)] = id
  @presence[chunk] |= u64(1) << (plane_index & 63)
  if id == blank { @review_presence(chunk, plane_index & 63) }
}

// Clears a presence bit, unless another plane that has it still has marks.
fn Grid.review_presence(edit self, chunk: ChunkId, bit: u32) {
  for sharer in bit..u32(@plane_count) by 64 {
    if @page_ids[@place_of(chunk, sharer)] != blank { return }
  }

  @presence[chunk] &= ~(u64(1) << bit)
}

fn Grid.add_chunk(edit self, position: Vector) -> ChunkId {
  chunk = @vacant_chunks.pop() else u32(@cells.size)
  @cells.grow_to(Int(chunk) + 1, :uniform(air))
  @presence.grow_to(Int(chunk) + 1, 0)
  @page_ids.grow_to(@place_of(chunk, u32(@plane_count)), blank)
  @atlas.add(position, chunk)
  chunk
}

fn Grid.remove_chunk(edit self, position: Vector, chunk: ChunkId) {
  @cells[chunk] = :uniform(air)
  @vacant_chunks.push(chunk)
  @atlas.remove(position)
}
