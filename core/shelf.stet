// Keeps items that each cover a box of the world, and finds them by where they are.
import ./atlas { Atlas, chunk_of, each_chunk, unlisted }
import ./space { Bounds, Vector }

// Names an item until it's removed. After that it may name another.
pub type Slot = u32

pub type Shelf<T: Owned> {
  items: List<T?> = [],
  bounds: List<Bounds> = [],
  vacant: List<Slot> = [],
  // The atlas gives each chunk a list of the items that reach into it.
  atlas: Atlas,
  lists: List<List<Slot>>,
  vacant_lists: List<u32> = [],
}

pub fn Shelf.new() -> Shelf<T> { Shelf { atlas: Atlas.new(), lists: [[]] } }

pub fn Shelf.is_empty(self) -> Bool { @atlas.is_empty() }

pub fn Shelf.has(self, slot: Slot) -> Bool { @items[slot] is not none }

pub fn Shelf.item(self, slot: Slot) -> read T {
  @items[slot] else panic("a slot is only used while it has an item")
}

pub fn Shelf.each(self, visit: fn(T)) {
  for content in @items {
    if content is some(item) { visit(item) }
  }
}

pub fn Shelf.add(edit self, bounds: Bounds, take item: T) -> Slot {
  slot = @vacant.pop() else u32(@items.size)
  if slot == @items.size {
    @items.push(item)
    @bounds.push(bounds)
  } else {
    @items[slot] = item
    @bounds[slot] = bounds
  }

  each_chunk(bounds, chunk => {
    var list = @atlas.get(chunk)
    if list == unlisted {
      list = @vacant_lists.pop() else u32(@lists.size)
      @lists.grow_to(Int(list) + 1, [])
      @atlas.add(chunk, list)
    }

    @lists[list].push(slot)
  })

  slot
}

pub fn Shelf.remove(edit self, slot: Slot) -> T {
  each_chunk(@bounds[slot], chunk => {
    list = @atlas.get(chunk)
    @lists[list].swap_remove(@lists[list].find(slot) else panic("an item is in its chunks' lists"))
    if @lists[list].is_empty() {
      @vacant_lists.push(list)
      @atlas.remove(chunk)
    }
  })

  @vacant.push(slot)
  @items[slot].take() else panic("a slot is only removed once")
}

// Visits the items whose boxes have a position.
pub inline fn Shelf.each_at(self, at: Vector, visit: fn(Slot)) {
  for slot in @lists[@atlas.get(chunk_of(at))] {
    if @bounds[slot].has(at) { visit(slot) }
  }
}

// Visits the items whose boxes meet this one, each in the first chunk that they have in common.
pub inline fn Shelf.each_meeting(self, box: Bounds, visit: fn(Slot)) {
  @atlas.each_listed(box, (chunk, list) => {
    for slot in @lists[list] {
      common = @bounds[slot].common_with(box)
      if not common.is_empty() and chunk_of(common.low) == chunk { visit(slot) }
    }
  })
}
