// Keeps items that each cover a box of the world, and finds them by where they are.
import ./atlas { Atlas, chunk_of, each_chunk, unlisted }
import ./grid { bits_between }
import ./space { Bounds, Vector }

// Names an item until it's removed. After that it may name another.
pub type Slot = u32

// A byte for each axis, with a bit for each of a chunk's coordinates that a box has. The last byte
// has a bit for each axis on which the box starts in this chunk.
type Footprint = u32

inline fn footprint_of(box: Bounds, chunk: Vector) -> Footprint {
  var bits: Footprint = 0
  for axis in 0..3 {
    bits |= u32(bits_between(chunk[axis], box.low[axis], box.high[axis])) << (8 * axis)
    bits |= u32(box.low[axis] >> 3 == chunk[axis]) << (24 + axis)
  }

  bits
}

// With its footprint here, an item that's out of the way needn't be looked at.
data Listing { slot: Slot, footprint: Footprint }

pub type Shelf<T: Owned> {
  items: List<T?> = [],
  bounds: List<Bounds> = [],
  vacant: List<Slot> = [],
  // The atlas gives each chunk a list of the items that reach into it.
  atlas: Atlas,
  lists: List<List<Listing>>,
  vacant_lists: List<u32> = [],
}

pub fn Shelf.new() -> Shelf<T> { Shelf { atlas: Atlas.new(), lists: [[]] } }

pub fn Shelf.is_empty(self) -> Bool { @atlas.is_empty() }

pub fn Shelf.has(self, slot: Slot) -> Bool { @items[slot] is not none }

pub fn Shelf.item(self, slot: Slot) -> read T {
  @items[slot] else panic("a slot is only used while it has an item")
}

pub fn Shelf.each(self, visit: fn(T)) {
  for content in @items {
    if content is some(item) { visit(item) }
  }
}

pub fn Shelf.add(edit self, bounds: Bounds, take item: T) -> Slot {
  slot = @vacant.pop() else u32(@items.size)
  if slot == @items.size {
    @items.push(item)
    @bounds.push(bounds)
  } else {
    @items[slot] = item
    @bounds[slot] = bounds
  }

  each_chunk(bounds, chunk => {
    var list = @atlas.get(chunk)
    if list == unlisted {
      list = @vacant_lists.pop() else u32(@lists.size)
      @lists.grow_to(Int(list) + 1, [])
      @atlas.add(chunk, list)
    }

    @lists[list].push(Listing { slot, footprint: footprint_of(bounds, chunk) })
  })

  slot
}

pub fn Shelf.remove(edit self, slot: Slot) -> T {
  each_chunk(@bounds[slot], chunk => {
    list = @atlas.get(chunk)
    @lists[list].swap_remove(
      @lists[list].find_where(listing => listing.slot == slot)
        else panic("an item is in its chunks' lists")
    )
    if @lists[list].is_empty() {
      @vacant_lists.push(list)
      @atlas.remove(chunk)
    }
  })

  @vacant.push(slot)
  @items[slot].take() else panic("a slot is only removed once")
}

// Visits the items whose boxes have a position.
pub inline fn Shelf.each_at(self, at: Vector, visit: fn(Slot)) {
  bits = (u32(1) << (at[0] & 7)) | (u32(1 << 8) << (at[1] & 7)) | (u32(1 << 16) << (at[2] & 7))
  for listing in @lists[@atlas.get(chunk_of(at))] {
    if listing.footprint & bits == bits { visit(listing.slot) }
  }
}

// Visits the items whose boxes meet this one, each in the first chunk that they have in common.
pub inline fn Shelf.each_meeting(self, box: Bounds, visit: fn(Slot)) {
  @atlas.each_listed(box, (chunk, list) => {
    own = footprint_of(box, chunk)
    for listing in @lists[list] {
      common = listing.footprint & own
      meets = (common & 0xff != 0) & (common & 0xff00 != 0) & (common & 0xff_0000 != 0)
      if meets & ((listing.footprint | own) >> 24 == 0b111) { visit(listing.slot) }
    }
  })
}
