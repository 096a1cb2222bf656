// A hash table from the corners between sectors to the views from there. Nearly every call into the
// package starts here, and this is several times as quick as a Map.
import ./space { Vector }

// The eight sectors that meet at a corner, by whether each of their coordinates is odd.
pub data View { sectors: [u32; 8] }

pub const empty_view = View { sectors: [0; 8] }

// One that isn't used has an empty view.
data Place { view: View = empty_view, corner: [i32; 3] = [0; 3], is_used: Bool = false }

// There are 2^bits places. At most a quarter are used, so the first try nearly always settles it,
// or half once the table is large enough for its memory to matter.
pub type Views { places: List<Place>, bits: Bits, used: Int = 0 }
  claim @places.size == 1 << @bits and is_tidy(@places) and is_unbroken(@places, @bits)
  claim @used == @places.count(place => place.is_used) and 2 * @used <= @places.size

type Bits = Int where 1 <= it < 56

// The view from a corner, without regard to the hash.
pub spec fn Views.at(self, corner: Vector) -> View { view_among(@places, corner) }

pub fn Views.new() -> Views {
  claim every corner: Vector { result.at(corner) == empty_view }

  Views { places: List.filled(32, Place {}), bits: 5 }
}

pub fn Views.is_empty(self) -> Bool {
  claim if result {
    every corner: Vector { @at(corner) == empty_view }
  }

  @used == 0
}

inline fn home_of(corner: Vector, bits: Bits) -> Int {
  claim 0 <= result < 1 << bits

  hash = (u64.wrap(corner[0]) *% 0x9e37_79b9_7f4a_7c15)
    +% (u64.wrap(corner[1]) *% 0xc2b2_ae3d_27d4_eb4f)
    +% (u64.wrap(corner[2]) *% 0x6a09_e667_f3bc_c909)
  Int(hash >> (64 - bits))
}

inline fn after(index: Int, bits: Bits) -> Int {
  claim if 0 <= index < 1 << bits {
    result == if index + 1 == 1 << bits { 0 } else { index + 1 }
  }

  (index + 1) & ((1 << bits) - 1)
}

// Whether a search that goes from `home` to `end`, around the table, passes `index` on the way.
inline fn passes(home: Int, end: Int, index: Int) -> Bool {
  if home <= end { home <= index < end } else { home <= index or index < end }
}

// Returns the place that has a corner, or else the one where it would go.
inline fn find(places: [Place], bits: Bits, corner: Vector) -> Int {
  proved require places.size == 1 << bits and is_unbroken(places, bits)
  proved require places.count(place => place.is_used) < places.size
  claim terminates
  claim 0 <= result < places.size
  claim every index in 0..places.size {
    if passes(home_of(corner, bits), result, index) { places[index].is_used }
  }

  claim if places[result].is_used {
    corner_of(places[result]) == corner
  } else {
    every place in places { not place.is_used or corner_of(place) != corner }
  }

  spec free = places.find_where(place => not place.is_used) else 0
  var index = home_of(corner, bits)
  loop {
    decreases if index <= free { free - index } else { free - index + places.size }
    invariant every passed in 0..places.size {
      if passes(home_of(corner, bits), index, passed) {
        places[passed].is_used and corner_of(places[passed]) != corner
      }
    }

    place = places[index]
    if is_same(corner, corner_of(place)) | (not place.is_used) { return index }
    index = after(index, bits)
  }
}

inline fn is_same(a: Vector, b: Vector) -> Bool {
  claim result == (a == b)

  (a[0] ^ b[0]) | (a[1] ^ b[1]) | (a[2] ^ b[2]) == 0
}

pub inline fn Views.get(self, corner: Vector) -> read View {
  claim result == @at(corner)

  @places[find(@places, @bits, corner)].view
}

pub inline fn Views.each(self, visit: fn(Vector, View)) {
  for place in @places {
    if place.is_used { visit(corner_of(place), place.view) }
  }
}

inline fn corner_of(place: Place) -> Vector { [place.corner[0], place.corner[1], place.corner[2]] }

pub fn Views.set(edit self, corner: Vector, view: View) {
  claim every other: Vector {
    @at(other) == if other == corner { view } else { (old self).at(other) }
  }

  index = find(@places, @bits, corner)
  is_used = view != empty_view
  @used += Int(is_used) - Int(@places[index].is_used)
  @places[index] = Place { view, corner: space.by_axis(axis => i32(corner[axis])), is_used }
  if not is_used { close_gap(edit @places, @bits, index) }
  if @used * (if @places.size < 4096 { 4 } else { 2 }) > @places.size {
    @bits += 1
    @places = spread_out(@places, @bits)
  }
}

// The corners that follow a new gap may have been put there because it was taken.
fn close_gap(edit places: [Place], bits: Bits, first_gap: Int) {
  proved require places.size == 1 << bits and 0 <= first_gap < places.size and is_tidy(places)
  proved require not places[first_gap].is_used
  proved require is_only_broken_at(places, bits, first_gap, after(first_gap, bits))
  claim is_tidy(places) and is_unbroken(places, bits)
  claim every corner: Vector { view_among(places, corner) == view_among(old places, corner) }
  claim places.count(place => place.is_used) == (old places).count(place => place.is_used)

  var gap = first_gap, next = after(gap, bits)
  while places[next].is_used {
    invariant 0 <= gap < places.size and 0 <= next < places.size and not places[gap].is_used
    invariant is_tidy(places) and is_only_broken_at(places, bits, gap, next)

    if passes(home_of(corner_of(places[next]), bits), next, gap) {
      places.swap(gap, next)
      gap = next
    }

    next = after(next, bits)
  }
}

// Returns a table of another size that has the same views.
fn spread_out(places: [Place], bits: Bits) -> List<Place> {
  proved require is_tidy(places) and places.size < 1 << bits
  claim result.size == 1 << bits and is_tidy(result) and is_unbroken(result, bits)
  claim every corner: Vector { view_among(result, corner) == view_among(places, corner) }
  claim result.count(place => place.is_used) == places.count(place => place.is_used)

  var larger = List.filled(1 << bits, Place {})
  for done, place in places {
    invariant larger.size == 1 << bits and is_tidy(larger) and is_unbroken(larger, bits)
    invariant every corner: Vector {
      view_among(larger, corner) == view_among(places[..done], corner)
    }

    invariant larger.count(each => each.is_used) == places[..done].count(each => each.is_used)

    if place.is_used { larger[find(larger, bits, corner_of(place))] = place }
  }

  larger
}

// No corner has two places, and a place is used if it has a view.
spec fn is_tidy(places: [Place]) -> Bool {
  (every place in places { place.is_used == (place.view != empty_view) })
    and every i in 0..places.size {
      every j in 0..places.size {
        if places[i].is_used and places[j].is_used and places[i].corner == places[j].corner {
          i == j
        }
      }
    }
}

// There's no gap between a corner's home and its place.
spec fn is_unbroken(places: [Place], bits: Bits) -> Bool {
  every end in 0..places.size {
    every index in 0..places.size {
      if places[end].is_used and passes(home_of(corner_of(places[end]), bits), end, index) {
        places[index].is_used
      }
    }
  }
}

spec fn view_among(places: [Place], corner: Vector) -> View {
  claim every place in places {
    if place.is_used and corner_of(place) == corner and is_tidy(places) { result == place.view }
  }

  claim result == empty_view or any place in places {
    place.is_used and corner_of(place) == corner and place.view == result
  }

  places.first_where(place => place.is_used and corner_of(place) == corner)?.view else empty_view
}

// Only the searches that go on to `next` may have to pass the gap.
spec fn is_only_broken_at(places: [Place], bits: Bits, gap: Int, next: Int) -> Bool {
  every end in 0..places.size {
    every index in 0..places.size {
      if places[end].is_used
          and not places[index].is_used
          and passes(home_of(corner_of(places[end]), bits), end, index) {
        index == gap and next != gap and not passes(gap, next, end)
      }
    }
  }
}
