// Finds the number that's been given to a chunk of 8x8x8 blocks.
//
// The numbers are kept in plain tables, one for each sector of 8x8x8 chunks. One lookup by hash
// gives the eight sectors that are nearest to a block, and after that a search of its surroundings
// only has to index them.
import ./space { AxisIndex, Bounds, Vector, by_axis }
import ./views { View, Views }

// A chunk that hasn't been given a number has this one.
pub const unlisted: u32 = 0

// A view has every block that's this close to its center on each axis.
pub const view_reach = 32

pub fn chunk_of(at: Vector) -> Vector { [at[0] >> 3, at[1] >> 3, at[2] >> 3] }

// Whether the view around one chunk is sure to have another.
pub inline fn is_in_view(chunk: Vector, center: Vector) -> Bool {
  max((chunk[0] - center[0]).abs(), max((chunk[1] - center[1]).abs(), (chunk[2] - center[2]).abs()))
    <= view_reach / 8
}

// Visits each chunk that a box of blocks reaches.
pub inline fn each_chunk(box: Bounds, visit: fn(Vector)) {
  for x in (box.low[0] >> 3)..=(box.high[0] >> 3) {
    for y in (box.low[1] >> 3)..=(box.high[1] >> 3) {
      for z in (box.low[2] >> 3)..=(box.high[2] >> 3) { visit([x, y, z]) }
    }
  }
}

pub spec fn reaches(box: Bounds, chunk: Vector) -> Bool {
  box.low[0] >> 3 <= chunk[0] <= box.high[0] >> 3
    and box.low[1] >> 3 <= chunk[1] <= box.high[1] >> 3
    and box.low[2] >> 3 <= chunk[2] <= box.high[2] >> 3
}

// The order in which those are visited. None comes after the last.
pub spec fn is_before(a: Vector, next: Vector?) -> Bool {
  b = next else return true
  a[0] < b[0] or (a[0] == b[0] and (a[1] < b[1] or (a[1] == b[1] and a[2] < b[2])))
}

// Steps through the same chunks from `chunk_of(box.low)`, for a loop whose invariant has to say
// which are done.
pub inline fn chunk_after(box: Bounds, chunk: Vector) -> Vector? {
  claim every other: Vector {
    if reaches(box, other) {
      is_before(other, result) == (is_before(other, chunk) or other == chunk)
    }
  }

  [x, y, z] = chunk
  if z < box.high[2] >> 3 { return [x, y, z + 1] }
  if y < box.high[1] >> 3 { return [x, y + 1, box.low[2] >> 3] }
  if x < box.high[0] >> 3 { return [x + 1, box.low[1] >> 3, box.low[2] >> 3] }
  none
}

// A chunk's place in any view that has it. It's the OR of a part for each axis.
pub type Address = Int where 0 <= it < 4096

pub inline fn address_part(axis: AxisIndex, chunk: Int) -> Address {
  ((chunk & 7) << (3 * axis)) | (((chunk >> 3) & 1) << (9 + axis))
}

pub inline fn address_of(chunk: Vector) -> Address {
  claim result >> 9 == place_in_view(sector_of(chunk)) and result & 511 == place_in_sector(chunk)

  address_part(0, chunk[0]) | address_part(1, chunk[1]) | address_part(2, chunk[2])
}

// Sector 0 stands for all those that have no listed chunk.
pub type Atlas {
  views: Views,
  sectors: List<[u32; 512]>,
  listed_counts: List<Int>,
  vacant: List<u32>,
}
  claim views_agree(@views)
  claim @listed_counts.size == @sectors.size >= 1 and @listed_counts[0] == 0
  claim every index, table in @sectors {
    @listed_counts.get(index) == table.count(number => number != unlisted)
  }
  // Each sector has its own table, and the vacant ones are empty and belong to none.
  claim every sector: Vector { table_of(@views, sector) < @sectors.size }
  claim every a: Vector {
    every b: Vector {
      if table_of(@views, a) == table_of(@views, b) { a == b or table_of(@views, a) == 0 }
    }
  }
  claim every table in @vacant { table != 0 and @listed_counts.get(table) == 0 }
  claim every sector: Vector { not @vacant.has(table_of(@views, sector)) }
  claim every j in 0..@vacant.size {
    every i in 0..j { @vacant[i] != @vacant[j] }
  }

// The number that a chunk has been given.
pub spec fn Atlas.number_of(self, chunk: Vector) -> u32 {
  table = @sectors.get(table_of(@views, sector_of(chunk))) else return unlisted
  table[place_in_sector(chunk)]
}

pub fn Atlas.new() -> Atlas {
  claim every chunk: Vector { result.number_of(chunk) == unlisted }

  Atlas { views: Views.new(), sectors: [[unlisted; 512]], listed_counts: [0], vacant: [] }
}

pub fn Atlas.is_empty(self) -> Bool {
  claim if result {
    every chunk: Vector { @number_of(chunk) == unlisted }
  }

  @views.is_empty()
}

// Returns the view around the blocks of a chunk.
pub inline fn Atlas.view(self, chunk: Vector) -> read View {
  @views.get([(chunk[0] + 4) >> 3, (chunk[1] + 4) >> 3, (chunk[2] + 4) >> 3])
}

pub inline fn Atlas.look_up(self, view: View, address: Address) -> u32 {
  @sectors[view.sectors[address >> 9]][address & 511]
}

pub inline fn Atlas.get(self, chunk: Vector) -> u32 {
  claim result == @number_of(chunk)

  @look_up(@view(chunk), address_of(chunk))
}

// Visits each listed chunk that a box of blocks reaches, with its number.
pub inline fn Atlas.each_listed(self, box: Bounds, visit: fn(Vector, u32)) {
  if @is_empty() { return }
  var center = by_axis(axis => (box.low[axis] + box.high[axis]) >> 4), view = copy @view(center)
  is_small = [0, 1, 2].all(axis => box.high[axis] - box.low[axis] <= 2 * view_reach)
  each_chunk(box, chunk => {
    if not is_small and not is_in_view(chunk, center) { (center, view) = (chunk, @view(chunk)) }
    number = @look_up(view, address_of(chunk))
    if number != unlisted { visit(chunk, number) }
  })
}

// Visits every listed chunk, with its number.
pub inline fn Atlas.each(self, visit: fn(Vector, u32)) {
  @views.each((corner, view) => {
    // Each sector is taken from the view at its lowest corner.
    low = by_axis(axis => corner[axis] * 8)
    sector = view.sectors[address_of(low) >> 9]
    if sector == 0 { return }
    for place, number in @sectors[sector] {
      if number != unlisted {
        visit(by_axis(axis => low[axis] + ((place >> (3 * axis)) & 7)), number)
      }
    }
  })
}

// Lists a chunk that isn't listed.
pub fn Atlas.add(edit self, chunk: Vector, number: u32) {
  require number != unlisted
  claim every other: Vector {
    @number_of(other) == if other == chunk { number } else { (old self).number_of(other) }
  }

  address = address_of(chunk)
  var sector = @view(chunk).sectors[address >> 9]
  if sector == 0 {
    sector = @vacant.pop() else u32(@sectors.size)
    @sectors.grow_to(Int(sector) + 1, [unlisted; 512])
    @listed_counts.grow_to(Int(sector) + 1, 0)
    link(edit @views, chunk, sector)
  }

  if @sectors[sector][address & 511] != unlisted { panic("a chunk is only listed once") }
  @sectors[sector][address & 511] = number
  @listed_counts[sector] += 1
}

// Forgets a chunk that's listed.
pub fn Atlas.remove(edit self, chunk: Vector) {
  claim every other: Vector {
    @number_of(other) == if other == chunk { unlisted } else { (old self).number_of(other) }
  }

  address = address_of(chunk)
  sector = @view(chunk).sectors[address >> 9]
  if @sectors[sector][address & 511] == unlisted { panic("only a listed chunk is forgotten") }
  @sectors[sector][address & 511] = unlisted
  @listed_counts[sector] -= 1
  if @listed_counts[sector] == 0 {
    @vacant.push(sector)
    link(edit @views, chunk, 0)
  }
}

// Enters a chunk's sector in the views from its eight corners.
fn link(edit views: Views, chunk: Vector, table: u32) {
  proved require views_agree(views)
  claim views_agree(views)
  claim every sector: Vector {
    table_of(views, sector)
      == if sector == sector_of(chunk) { table } else { table_of(old views, sector) }
  }

  low = by_axis(axis => chunk[axis] >> 3)
  for done in 0..8 {
    invariant every corner: Vector {
      every place in 0..8 {
        views.at(corner).sectors[place]
          == if touches(corner, low)
              and corner[0] - low[0] + 2 * (corner[1] - low[1]) + 4 * (corner[2] - low[2]) < done
              and place == place_in_view(low) {
                table
              } else {
                (old views).at(corner).sectors[place]
              }
      }
    }

    corner = [low[0] + done % 2, low[1] + done / 2 % 2, low[2] + done / 4]
    var view = copy views.get(corner)
    view.sectors[address_of(chunk) >> 9] = table
    views.set(corner, view)
  }
}

spec fn sector_of(chunk: Vector) -> Vector { [chunk[0] >> 3, chunk[1] >> 3, chunk[2] >> 3] }

spec fn place_in_sector(chunk: Vector) -> Int {
  (chunk[0] & 7) + 8 * (chunk[1] & 7) + 64 * (chunk[2] & 7)
}

spec fn place_in_view(sector: Vector) -> Int {
  (sector[0] & 1) + 2 * (sector[1] & 1) + 4 * (sector[2] & 1)
}

spec fn touches(corner: Vector, sector: Vector) -> Bool {
  0 <= corner[0] - sector[0] <= 1
    and 0 <= corner[1] - sector[1] <= 1
    and 0 <= corner[2] - sector[2] <= 1
}

// A sector's table, as it's seen from its lowest corner.
spec fn table_of(views: Views, sector: Vector) -> u32 {
  views.at(sector).sectors[place_in_view(sector)]
}

// The other seven corners see the same one.
spec fn views_agree(views: Views) -> Bool {
  every corner: Vector {
    every sector: Vector {
      if touches(corner, sector) {
        views.at(corner).sectors[place_in_view(sector)] == table_of(views, sector)
      }
    }
  }
}
