// The bit planes' storage. A page is one plane of one chunk, and chunks that are alike, as most of
// a world's ground is, share their pages until they're edited.
import ./space { AxisIndex, Vector }

// Eight tiles of 8x8 bits, which cover a chunk.
pub type Tiles = [u64; 8]

// The same marks, cut across each axis.
type Page = [Tiles; 3]

pub type PageId = u32

// This page has no marks, and is never changed or freed.
pub const blank: PageId = 0

pub type Pages { pages: List<Page>, holders: List<u32>, vacant: List<PageId> = [] }

pub fn Pages.new() -> Pages { Pages { pages: [[[0; 8]; 3]], holders: [0] } }

pub fn Pages.count(self) -> Int { @pages.size - 1 - @vacant.size }

pub inline fn Pages.tiles(self, id: PageId, axis: AxisIndex) -> read Tiles { @pages[id][axis] }

// Takes a hold on a page that has these marks, which are cut across z. That's `likely` if it fits.
pub inline fn Pages.hold(edit self, marks: Tiles, likely: PageId) -> PageId {
  if @holders[likely] == 0 or @pages[likely][2] != marks {
    return @add([bytes_across(bits_across(marks)), bits_across(bytes_across(marks)), marks])
  }

  @holders[likely] += 1
  likely
}

pub fn Pages.let_go(edit self, id: PageId) {
  if id == blank { return }
  @holders[id] -= 1
  if @holders[id] == 0 { @vacant.push(id) }
}

fn Pages.add(edit self, page: Page) -> PageId {
  id = @vacant.pop() else u32(@pages.size)
  if id == @pages.size { @pages.push(page) } else { @pages[id] = page }
  @holders.grow_to(Int(id) + 1, 0)
  @holders[id] = 1
  id
}

// Marks a block, or takes its mark away. Returns the page that the caller holds after that.
pub inline fn Pages.flip(edit self, held: PageId, at: Vector) -> PageId {
  var id = held
  if @holders[id] != 1 {
    id = @add(@pages[held])
    @let_go(held)
  }

  edit page = @pages[id]
  (x, y, z) = (at[0] & 7, at[1] & 7, at[2] & 7)
  page[0][x] ^= u64(1) << (z * 8 + y)
  page[1][y] ^= u64(1) << (x * 8 + z)
  page[2][z] ^= u64(1) << (y * 8 + x)
  if page[2][z] != 0 or page[2] != [0; 8] { return id }
  @let_go(id)
  blank
}

// Swaps the rows and the columns of each tile.
inline fn bits_across(tiles: Tiles) -> Tiles {
  var turned = tiles
  for (distance, movers) in [
    (7, u64(0x00aa_00aa_00aa_00aa)),
    (14, 0x0000_cccc_0000_cccc),
    (28, 0x0000_0000_f0f0_f0f0),
  ] {
    for k in 0..8 {
      moved = (turned[k] ^ (turned[k] >> distance)) & movers
      turned[k] ^= moved ^ (moved <<% distance)
    }
  }

  turned
}

// Makes each row number a tile, and each tile a row number.
inline fn bytes_across(tiles: Tiles) -> Tiles {
  var turned = [u64(0); 8]
  for row in 0..8 {
    for k in 0..8 { turned[k] |= ((tiles[row] >> (8 * k)) & 0xff) <<% (8 * row) }
  }

  turned
}
