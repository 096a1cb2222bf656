// Keeps items that each cover a box of the world, and finds them by where they are.
import ./atlas { Atlas, chunk_after, chunk_of, each_chunk, is_before, reaches, unlisted }
import ./grid { bits_between }
import ./space { Bounds, Vector }

// Names an item until it's removed. After that it may name another.
pub type Slot = u32

// A byte for each axis, with a bit for each of a chunk's coordinates that a box has. The last byte
// has a bit for each axis on which the box starts in this chunk.
type Footprint = u32

inline fn footprint_of(box: Bounds, chunk: Vector) -> Footprint {
  claim covers(result, box, chunk)

  var bits: Footprint = 0
  for axis in 0..3 {
    bits |= u32(bits_between(chunk[axis], box.low[axis], box.high[axis])) << (8 * axis)
    bits |= u32(box.low[axis] >> 3 == chunk[axis]) << (24 + axis)
  }

  bits
}

spec fn has_coordinate(footprint: Footprint, axis: Int, k: Int) -> Bool {
  0 <= axis < 3 and 0 <= k < 8 and (footprint >> (8 * axis + k)) & 1 == 1
}

spec fn covers(footprint: Footprint, box: Bounds, chunk: Vector) -> Bool {
  every axis in 0..3 {
    every k in 0..8 {
      has_coordinate(footprint, axis, k) == (box.low[axis] <= chunk[axis] * 8 + k <= box.high[axis])
    }
  }
}

// With its footprint here, an item that's out of the way needn't be looked at.
pub type Listing { pub readonly slot: Slot, footprint: Footprint }

// Whether the item's box has a position, which has to be in the listing's chunk.
pub inline fn Listing.has(self, at: Vector) -> Bool {
  claim result == every axis in 0..3 { has_coordinate(@footprint, axis, at[axis] & 7) }

  bits = (u32(1) << (at[0] & 7)) | (u32(1 << 8) << (at[1] & 7)) | (u32(1 << 16) << (at[2] & 7))
  @footprint & bits == bits
}

pub type Shelf<T: Owned> {
  items: List<T?> = [],
  bounds: List<Bounds> = [],
  vacant: List<Slot> = [],
  // The atlas gives each chunk a list of the items that reach into it.
  atlas: Atlas,
  lists: List<List<Listing>>,
  vacant_lists: List<u32> = [],
}
  claim @bounds.size == @items.size <= 1 << 32
  claim every slot in @vacant { slot < @items.size and @items[slot] is none }
  claim every j in 0..@vacant.size {
    every i in 0..j { @vacant[i] != @vacant[j] }
  }
  // An item is in the list of every chunk that it reaches.
  claim every slot: Slot {
    every chunk: Vector {
      if @item_in(slot) is not none and reaches(@box_in(slot), chunk) { @is_listed(slot, chunk) }
    }
  }

pub spec fn Shelf.item_in(self, slot: Slot) -> T? { @items.get(slot) else none }

pub spec fn Shelf.box_in(self, slot: Slot) -> Bounds { @bounds.get(slot) else space.whole_world }

spec fn Shelf.is_listed(self, slot: Slot, chunk: Vector) -> Bool {
  list = @atlas.number_of(chunk)
  list != unlisted and list < @lists.size and any listing in @lists[list] {
    listing.slot == slot and covers(listing.footprint, @box_in(slot), chunk)
  }
}

pub fn Shelf.new() -> Shelf<T> {
  claim every slot: Slot { result.item_in(slot) is none }

  Shelf { atlas: Atlas.new(), lists: [[]] }
}

pub fn Shelf.is_empty(self) -> Bool {
  claim if result {
    every slot: Slot { @item_in(slot) is none or @box_in(slot).is_empty() }
  }

  @atlas.is_empty()
}

pub fn Shelf.has(self, slot: Slot) -> Bool { @items[slot] is not none }

pub fn Shelf.item(self, slot: Slot) -> read T {
  @items[slot] else panic("a slot is only used while it has an item")
}

pub fn Shelf.each(self, visit: fn(T)) {
  for content in @items {
    if content is some(item) { visit(item) }
  }
}

pub fn Shelf.list<T: Owned + Copy + Equal>(self) -> List<T> {
  claim every item in result {
    any slot: Slot { @item_in(slot) == item }
  }

  claim every slot: Slot {
    if @item_in(slot) is some(item) { result.has(item) }
  }

  @items.filter_map(content => content)
}

pub fn Shelf.add(edit self, bounds: Bounds, take item: T) -> Slot {
  claim (old self).item_in(result) is none
    and identical(@item_in(result), item)
    and @box_in(result) == bounds
  claim every other: Slot {
    other == result
      or (identical(@item_in(other), (old self).item_in(other))
        and @box_in(other) == (old self).box_in(other))
  }

  slot = @vacant.pop() else u32(@items.size)
  if slot == @items.size {
    @items.push(item)
    @bounds.push(bounds)
  } else {
    @items[slot] = item
    @bounds[slot] = bounds
  }

  var next: Vector? = chunk_of(bounds.low)
  while next is some(chunk) {
    invariant every other: Slot {
      every near: Vector {
        if @item_in(other) is not none
            and reaches(@box_in(other), near)
            and (other != slot or is_before(near, next)) {
          @is_listed(other, near)
        }
      }
    }

    var list = @atlas.get(chunk)
    if list == unlisted {
      list = @vacant_lists.pop() else u32(@lists.size)
      @lists.grow_to(Int(list) + 1, [])
      @atlas.add(chunk, list)
    }

    @lists[list].push(Listing { slot, footprint: footprint_of(bounds, chunk) })
    next = chunk_after(bounds, chunk)
  }

  slot
}

pub fn Shelf.remove(edit self, slot: Slot) -> T {
  claim identical((old self).item_in(slot), result) and @item_in(slot) is none
  claim every other: Slot {
    other == slot
      or (identical(@item_in(other), (old self).item_in(other))
        and @box_in(other) == (old self).box_in(other))
  }

  each_chunk(@bounds[slot], chunk => {
    invariant every other: Slot {
      every near: Vector {
        if other != slot and @item_in(other) is not none and reaches(@box_in(other), near) {
          @is_listed(other, near)
        }
      }
    }

    list = @atlas.get(chunk)
    @lists[list].swap_remove(
      @lists[list].find_where(listing => listing.slot == slot)
        else panic("an item is in its chunks' lists")
    )
    if @lists[list].is_empty() {
      @vacant_lists.push(list)
      @atlas.remove(chunk)
    }
  })

  @vacant.push(slot)
  @items[slot].take() else panic("a slot is only removed once")
}

// Removes several items. It goes through a chunk's list once, however many of them are in it.
pub fn Shelf.remove_all(edit self, slots: [Slot]) {
  claim every slot: Slot {
    if slots.has(slot) {
      @item_in(slot) is none
    } else {
      identical(@item_in(slot), (old self).item_in(slot))
        and @box_in(slot) == (old self).box_in(slot)
    }
  }

  // It's usually just one, which needs no set of chunks.
  if slots is [only] {
    _ = @remove(only)
    return
  }

  var chunks = Set<Vector>()
  for slot in slots {
    each_chunk(@bounds[slot], chunk => chunks.add(chunk))
    if @items[slot].take() is none { panic("a slot is only removed once") }
    @vacant.push(slot)
  }

  for chunk in chunks {
    list = @atlas.get(chunk)
    @lists[list].retain(listing => @items[listing.slot] is not none)
    if @lists[list].is_empty() {
      @vacant_lists.push(list)
      @atlas.remove(chunk)
    }
  }
}

// Returns the items that reach into a position's chunk.
pub inline fn Shelf.listings_near(self, at: Vector) -> [Listing] {
  claim every slot: Slot {
    if @item_in(slot) is not none and @box_in(slot).has(at) {
      any listing in result { listing.slot == slot and listing.has(at) }
    }
  }

  listings = @lists[@atlas.get(chunk_of(at))]
  prove every slot: Slot {
    if @item_in(slot) is not none and @box_in(slot).has(at) { reaches(@box_in(slot), chunk_of(at)) }
  }

  prove every listing in listings {
    if covers(listing.footprint, @box_in(listing.slot), chunk_of(at))
        and @box_in(listing.slot).has(at) {
      listing.has(at)
    }
  }

  listings
}

// Visits the items whose boxes have a position.
pub inline fn Shelf.each_at(self, at: Vector, visit: fn(Slot)) {
  for listing in @listings_near(at) {
    if listing.has(at) { visit(listing.slot) }
  }
}

// Visits the items whose boxes meet this one, each in the first chunk that they have in common.
pub inline fn Shelf.each_meeting(self, box: Bounds, visit: fn(Slot)) {
  @atlas.each_listed(box, (chunk, list) => {
    own = footprint_of(box, chunk)
    for listing in @lists[list] {
      common = listing.footprint & own
      meets = (common & 0xff != 0) & (common & 0xff00 != 0) & (common & 0xff_0000 != 0)
      if meets & ((listing.footprint | own) >> 24 == 0b111) { visit(listing.slot) }
    }
  })
}

// Lists the same items. This takes a little longer, and is proved to miss none.
pub fn Shelf.list_meeting(self, box: Bounds, edit slots: List<Slot>) {
  claim every slot: Slot {
    if @item_in(slot) is not none and @box_in(slot).meets(box) { slots.has(slot) }
  }

  slots.clear()
  var next: Vector? = chunk_of(box.low)
  while next is some(chunk) {
    invariant every slot: Slot {
      if @item_in(slot) is not none
          and @box_in(slot).meets(box)
          and is_before(chunk_of(@box_in(slot).common_with(box).low), next) {
        slots.has(slot)
      }
    }

    spec earlier = slots
    listings = @lists[@atlas.get(chunk)]
    for done, listing in listings {
      invariant every slot in earlier { slots.has(slot) }
      invariant every seen in listings[..done] {
        if @box_in(seen.slot).meets(box)
            and chunk_of(@box_in(seen.slot).common_with(box).low) == chunk {
          slots.has(seen.slot)
        }
      }

      common = @bounds[listing.slot].common_with(box)
      if not common.is_empty() and chunk_of(common.low) == chunk { slots.push(listing.slot) }
    }

    next = chunk_after(box, chunk)
  }
}
