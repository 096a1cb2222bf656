// Keeps every match in the world, and decides which of them are machines.
//
// A match is a machine unless a machine that outranks it has one of its blocks. The matches that
// lose are kept too, so that nothing has to be searched for when their blocks come free.
import ./blueprint { Material }
import ./catalog { Catalog }
import ./placement { Placement }
import ./space { Vector, vector_of }

// A world numbers its machines from 1, and never uses a number again.
pub data Machine { id: Int, placement: Placement }

// A machine is damaged if it has stopped matching, and displaced if a better match took a block.
pub type Cause = damaged | displaced

pub type Event = formed(Machine) | broken(Machine, Cause)

type ChunkKey = (i32, i32, i32)

fn chunk_key(at: Vector) -> ChunkKey { (i32(at[0] >> 3), i32(at[1] >> 3), i32(at[2] >> 3)) }

type Slot = Int
type Match { placement: Placement, machine_id: Int? = none, is_pending: Bool = false }

// The matches whose boxes reach into a chunk, and those of them that are machines.
type Region { matches: List<Slot> = [], machines: List<Slot> = [] }

pub type Roster {
  slots: List<Match?> = [],
  vacant: List<Slot> = [],
  regions: Map<ChunkKey, Region> = Map(),
  last_id: Int = 0,
  // What's left for `settle`: the matches that may be able to form, and the machines to report.
  pending: List<Slot> = [],
  damaged: List<Machine> = [],
}

pub fn Roster.new() -> Roster { Roster {} }

fn Roster.match_in(self, slot: Slot) -> edit Match {
  @slots[slot] else panic("a slot is only listed while it has a match")
}

fn Roster.region(self, key: ChunkKey) -> edit Region {
  @regions.get(key) else panic("a match has a region in each chunk that it reaches")
}

fn each_chunk(placement: Placement, visit: fn(ChunkKey)) {
  low = chunk_key(vector_of(placement.low))
  high = chunk_key(vector_of(placement.high))
  for x in low.0..=high.0 {
    for y in low.1..=high.1 {
      for z in low.2..=high.2 { visit((x, y, z)) }
    }
  }
}

fn unlist(edit slots: List<Slot>, slot: Slot) {
  _ = slots.swap_remove(slots.find(slot) else panic("a slot is only unlisted once"))
}

// Adds a new match, which the next `settle` may form.
pub fn Roster.add(edit self, take placement: Placement) {
  slot = @vacant.pop() else @slots.size
  @slots.grow_to(slot + 1, none)
  each_chunk(placement, key => @regions.get_or_insert(key, Region {}).matches.push(slot))
  @slots[slot] = Match { placement, is_pending: true }
  @pending.push(slot)
}

// Drops the matches that a block's new material spoils.
pub fn Roster.drop_spoiled(edit self, catalog: Catalog, at: Vector, material: Material) {
  region = @regions.get(chunk_key(at)) else return
  spoiled =
    region.matches.filter(slot => not @match_in(slot).placement.allows(catalog, at, material))
  for slot in spoiled {
    if @match_in(slot).machine_id is not none {
      machine = @break_up(slot)
      @damaged.push(machine)
    }

    dropped = @slots[slot].take() else panic("a slot is only listed while it has a match")
    @vacant.push(slot)
    each_chunk(dropped.placement, key => {
      unlist(edit @region(key).matches, slot)
      if @region(key).matches.is_empty() { _ = @regions.swap_remove(key) }
    })
  }
}

// Forms and displaces machines until the priority holds again, and reports what's changed since the
// last call. All the broken machines come before the formed ones.
pub fn Roster.settle(edit self, catalog: Catalog) -> List<Event> {
  if @pending.is_empty() and @damaged.is_empty() { return [] }

  var events = List<Event>(), formed = List<Event>(), queue = Heap<Slot>()
  for machine in replace(edit @damaged, []) { events.push(:broken(machine, :damaged)) }

  // The best match goes first, and can only affect worse ones. So each decision is final, and no
  // machine forms only to be displaced in the same call.
  loop {
    while @pending.pop() is some(slot) {
      if @slots[slot] is not none { queue.push(slot, (a, b) => @outranks(a, b)) }
    }

    slot = queue.pop((a, b) => @outranks(a, b)) else break
    if not replace(edit @match_in(slot).is_pending, false) { continue }
    placement = @match_in(slot).placement
    if @has_rival(catalog, placement, rival => rival.outranks(placement)) { continue }
    for rival in @rivals_of(catalog, placement) {
      events.push(:broken(@break_up(rival), :displaced))
    }

    formed.push(:formed(@form(slot)))
  }

  events.append(formed)
  events
}

fn Roster.outranks(self, a: Slot, b: Slot) -> Bool {
  @match_in(a).placement.outranks(@match_in(b).placement)
}

// Whether a machine that passes the test has one of a placement's blocks.
pub fn Roster.has_rival(
  self,
  catalog: Catalog,
  placement: Placement,
  counts: fn(Placement) -> Bool,
) -> Bool {
  var found = false
  each_chunk(placement, key => {
    if found { return }
    region = @regions.get(key) else return
    found = region.machines.any(slot => {
      rival = @match_in(slot).placement
      rival.box_meets(placement) and counts(rival) and rival.competes_with(catalog, placement)
    })
  })

  found
}

// Lists the machines that have one of a match's blocks.
fn Roster.rivals_of(self, catalog: Catalog, placement: Placement) -> List<Slot> {
  var rivals = List<Slot>()
  each_chunk(placement, key => {
    for slot in @region(key).machines {
      if not rivals.has(slot) and @match_in(slot).placement.competes_with(catalog, placement) {
        rivals.push(slot)
      }
    }
  })

  rivals
}

fn Roster.form(edit self, slot: Slot) -> Machine {
  @last_id += 1
  @match_in(slot).machine_id = @last_id
  machine = @machine_in(slot)
  each_chunk(machine.placement, key => @region(key).machines.push(slot))
  machine
}

// Turns a machine back into a mere match, and gives the matches that it may have kept out a turn.
fn Roster.break_up(edit self, slot: Slot) -> Machine {
  machine = @machine_in(slot)
  @match_in(slot).machine_id = none
  each_chunk(machine.placement, key => {
    edit region = @regions.get(key) else panic("a machine has its regions")
    unlist(edit region.machines, slot)
    for other in region.matches {
      edit loser = @slots[other] else panic("a slot is only listed while it has a match")
      if loser.is_pending or loser.machine_id is not none { continue }
      if machine.placement.box_meets(loser.placement)
          and machine.placement.outranks(loser.placement) {
        loser.is_pending = true
        @pending.push(other)
      }
    }
  })

  machine
}

fn Roster.machine_in(self, slot: Slot) -> Machine {
  winner = @match_in(slot)
  Machine { id: winner.machine_id else panic("this match has formed"), placement: winner.placement }
}

pub fn Roster.machine_at(self, catalog: Catalog, at: Vector) -> Machine? {
  region = try @regions.get(chunk_key(at))
  @machine_in(
    try region.machines.first_where(slot => @match_in(slot).placement.has_block_at(catalog, at))
  )
}

// Whether a machine that passes the test asks something of a position, even just air.
pub fn Roster.has_machine_with_cell(
  self,
  catalog: Catalog,
  at: Vector,
  counts: fn(Placement) -> Bool,
) -> Bool {
  region = @regions.get(chunk_key(at)) else return false
  region.machines.any(slot => {
    machine = @match_in(slot).placement
    machine.has_cell_at(catalog, at) and counts(machine)
  })
}

// Lists the machines, oldest first.
pub fn Roster.machines(self) -> List<Machine> {
  var machines = List<Machine>()
  for slot, content in @slots {
    if content is some(found) and found.machine_id is not none { machines.push(@machine_in(slot)) }
  }

  machines.sorted_by(machine => machine.id)
}
