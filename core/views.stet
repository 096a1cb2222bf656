// A hash table from the corners between sectors to the views from there. Nearly every call into the
// package starts here, and this is several times as quick as a Map.
import ./space { Vector }

// The eight sectors that meet at a corner, by whether each of their coordinates is odd.
pub data View { sectors: [u32; 8] }

pub const empty_view = View { sectors: [0; 8] }

// One that isn't used has an empty view.
data Place { view: View = empty_view, corner: [i32; 3] = [0; 3], is_used: Bool = false }

// There are 2^bits places. At most a quarter are used, so the first try nearly always settles it,
// or half once the table is large enough for its memory to matter.
pub type Views { places: List<Place>, bits: Int where 1 <= it < 56, used: Int = 0 }

pub fn Views.new() -> Views { Views { places: List.filled(32, Place {}), bits: 5 } }

pub fn Views.is_empty(self) -> Bool { @used == 0 }

inline fn Views.home_of(self, corner: Vector) -> Int {
  hash = (u64.wrap(corner[0]) *% 0x9e37_79b9_7f4a_7c15)
    +% (u64.wrap(corner[1]) *% 0xc2b2_ae3d_27d4_eb4f)
    +% (u64.wrap(corner[2]) *% 0x6a09_e667_f3bc_c909)
  Int(hash >> (64 - @bits))
}

inline fn Views.after(self, index: Int) -> Int { (index + 1) & (@places.size - 1) }

// Returns the place that has a corner, or else the one where it would go.
inline fn Views.find(self, corner: Vector) -> Int {
  var index = @home_of(corner)
  loop {
    place = @places[index]
    difference =
      (corner[0] ^ place.corner[0]) | (corner[1] ^ place.corner[1]) | (corner[2] ^ place.corner[2])
    if (difference == 0) | (not place.is_used) { return index }
    index = @after(index)
  }
}

pub inline fn Views.get(self, corner: Vector) -> read View { @places[@find(corner)].view }

pub inline fn Views.each(self, visit: fn(Vector, View)) {
  for place in @places {
    if place.is_used { visit(corner_of(place), place.view) }
  }
}

fn corner_of(place: Place) -> Vector { space.by_axis(axis => Int(place.corner[axis])) }

pub fn Views.set(edit self, corner: Vector, view: View) {
  index = @find(corner)
  is_used = view != empty_view
  @used += Int(is_used) - Int(@places[index].is_used)
  @places[index] = Place { view, corner: space.by_axis(axis => i32(corner[axis])), is_used }
  if not is_used { @close_gap(index) }
  if @used * (if @places.size < 4096 { 4 } else { 2 }) > @places.size { @grow() }
}

// The corners that follow a new gap may have been put there because it was taken.
fn Views.close_gap(edit self, gap: Int) {
  var index = @after(gap)
  while @places[index].is_used {
    @put_back(replace(edit @places[index], Place {}))
    index = @after(index)
  }
}

fn Views.grow(edit self) {
  @bits += 1
  for place in replace(edit @places, List.filled(1 << @bits, Place {})) {
    if place.is_used { @put_back(place) }
  }
}

fn Views.put_back(edit self, place: Place) {
  var index = @home_of(corner_of(place))
  while @places[index].is_used { index = @after(index) }
  @places[index] = place
}
