// The machines that stand, and which blocks they own.
import ./blueprint { Material }
import ./catalog { Catalog }
import ./grid { Grid }
import ./placement { Fit, Placement }
import ./ruins { Ruins }
import ./shelf { Shelf, Slot }
import ./space { Bounds, Vector }

// A world numbers its machines from 1, and never gives a number again. A machine keeps its number
// when it's resized.
pub data Machine { id: Int, placement: Placement }

// A machine is damaged if it has stopped matching, and displaced if a better match took a block.
pub type Cause = damaged | displaced

// A resize has the machine as it was, and then as it is now.
pub type Event = formed(Machine) | broken(Machine, Cause) | resized(Machine, Machine)

// How often a machine has come to stand at this size, and how often it has ceased to.
pub spec fn times_begun(events: [Event], machine: Machine) -> Int {
  events.count(event => event is :formed(now) | :resized(_, now) and now == machine)
}

pub spec fn times_ended(events: [Event], machine: Machine) -> Int {
  events.count(event => event is :broken(was, _) | :resized(was, _) and was == machine)
}

pub spec fn times_broken(events: [Event], id: Int) -> Int {
  events.count(event => event is :broken(machine, _) and machine.id == id)
}

pub spec fn times_numbered(events: [Event], id: Int) -> Int {
  events.count(event => event is :formed(machine) and machine.id == id)
}

pub spec fn is_resized(machine: Machine, events: [Event]) -> Bool {
  any event in events { event is :resized(was, _) and was == machine }
}

// Whether an event takes a machine to another size, and leaves it its number.
pub spec fn is_true_resize(catalog: Catalog, event: Event) -> Bool {
  event is :resized(was, now)
    and now.id == was.id
    and now.placement.is_another_size_of(catalog, was.placement)
}

// Whether each earlier event is still there, unless a resize of its broken machine has replaced it.
pub spec fn keeps_or_resizes(earlier: [Event], events: [Event]) -> Bool {
  every event in earlier {
    events.has(event) or (event is :broken(machine, _) and is_resized(machine, events))
  }
}

// Whether a better match that needs one of this machine's blocks has come to stand.
pub spec fn is_outdone(catalog: Catalog, machine: Machine, events: [Event]) -> Bool {
  any event in events {
    event is :formed(winner) | :resized(_, winner)
      and winner.placement.outranks(machine.placement)
      and not machine.placement.shares_no_block(catalog, winner.placement)
  }
}

// `nearby` is only kept for its memory.
pub type Machines { shelf: Shelf<Machine>, pub readonly last_id: Int = 0, nearby: List<Slot> = [] }
  claim every slot: Slot {
    if @shelf.item_in(slot) is some(machine) {
      @shelf.box_in(slot) == machine.placement.bounds() and machine.id <= @last_id
    }
  }
  claim every a: Slot {
    every b: Slot {
      if @shelf.item_in(a) is some(one)
          and @shelf.item_in(b) is some(other)
          and one.id == other.id {
        a == b
      }
    }
  }

pub spec fn Machines.stands(self, machine: Machine) -> Bool {
  any slot: Slot { @shelf.item_in(slot) == machine }
}

// How far a caller who follows these events is from knowing whether a machine stands.
pub spec fn Machines.untold(self, events: [Event], machine: Machine) -> Int {
  Int(@stands(machine)) - times_begun(events, machine) + times_ended(events, machine)
}

pub spec fn Machines.has_number(self, id: Int) -> Bool {
  claim result == any machine: Machine { @stands(machine) and machine.id == id }

  any slot: Slot { @shelf.item_in(slot) is some(machine) and machine.id == id }
}

// How many machines with a number either stand or are reported broken.
pub spec fn Machines.holders_of(self, events: [Event], id: Int) -> Int {
  Int(@has_number(id)) + times_broken(events, id)
}

// Whether the number of each machine that's reported broken is free for it to take back.
pub spec fn Machines.has_freed(self, events: [Event]) -> Bool {
  every id: Int { @holders_of(events, id) <= Int(id <= @last_id) }
}

// Whether the events that follow `earlier` tell of every change since `before`, each of them once,
// and of no other. Each number that's been given since then is on one machine that formed, and a
// number is only lost by being reported broken.
pub spec fn Machines.is_told_since(
  self,
  before: Machines,
  earlier: [Event],
  events: [Event],
) -> Bool {
  before.last_id <= @last_id
    and (every machine: Machine { @untold(events, machine) == before.untold(earlier, machine) })
    and every id: Int {
      times_numbered(events, id)
          == times_numbered(earlier, id) + Int(before.last_id < id <= @last_id)
        and @holders_of(events, id)
          == before.holders_of(earlier, id) + Int(before.last_id < id <= @last_id)
    }
}

// Whether no block belongs to two machines.
pub spec fn Machines.are_apart(self, catalog: Catalog) -> Bool {
  every one: Machine {
    every other: Machine {
      if @stands(one) and @stands(other) and one != other {
        one.placement.shares_no_block(catalog, other.placement)
      }
    }
  }
}

pub fn Machines.new() -> Machines {
  claim every machine: Machine { not result.stands(machine) }

  Machines { shelf: Shelf.new() }
}

// Stands a saved world's machines up again. Returns none if two of them share a block, or unless
// their numbers rise from 1 or more to at most `last_id`.
pub fn Machines.restored(catalog: Catalog, saved: [Machine], last_id: Int) -> Machines? {
  claim if result is some(all) { all.are_apart(catalog) and all.last_id == last_id }

  var all = Machines.new()
  for machine in saved {
    invariant all.are_apart(catalog)

    if not all.try_to_restore(catalog, machine) { return none }
  }

  if last_id < all.last_id { return none }
  all.last_id = last_id
  all
}

fn Machines.try_to_restore(edit self, catalog: Catalog, machine: Machine) -> Bool {
  claim if (old self).are_apart(catalog) { @are_apart(catalog) }

  @list_rivals(catalog, machine.placement)
  if machine.id <= @last_id or not @nearby.is_empty() { return false }

  spec before = self
  @last_id = machine.id
  _ = @shelf.add(machine.placement.bounds(), machine)
  prove every other: Machine { @stands(other) == (before.stands(other) or other == machine) }
  true
}

// Has `nearby` list the machines that have one of a placement's blocks.
inline fn Machines.list_rivals(edit self, catalog: Catalog, placement: Placement) {
  @shelf.list_meeting(placement.bounds(), edit @nearby)
  @nearby.retain(slot => @shelf.item(slot).placement.competes_with(catalog, placement))
}

pub fn Machines.is_empty(self) -> Bool { @shelf.is_empty() }

// Forms a machine if a match outranks all those that have one of its blocks, and displaces them.
// If the match is another size of a machine that this edit has broken, that one is resized instead:
// its event in `ended` is replaced.
pub fn Machines.try_to_form(
  edit self,
  catalog: Catalog,
  placement: Placement,
  edit ruins: Ruins,
  edit ended: List<Event>,
  edit formed: List<Event>,
) -> Bool {
  proved require @has_freed(ended)
  claim @has_freed(ended)
  claim if (old self).are_apart(catalog) { @are_apart(catalog) }
  claim @is_told_since(old self, old ended + old formed, ended + formed)
  claim result == every rival: Machine {
    not (old self).stands(rival)
      or rival.placement.shares_no_block(catalog, placement)
      or placement.outranks(rival.placement)
  }

  claim every event in ended {
    (old ended).has(event)
      or is_true_resize(catalog, event)
      or (event is :broken(loser, :displaced) and is_outdone(catalog, loser, ended + formed))
  }

  claim every event in formed { (old formed).has(event) or event is :formed(_) }
  claim keeps_or_resizes(old ended, ended) and (old formed).is_prefix_of(formed)

  @list_rivals(catalog, placement)
  if not @nearby.all(slot => placement.outranks(@shelf.item(slot).placement)) { return false }
  @break_nearby(:displaced, edit ended)
  prove @has_freed(ended)

  // No machine that's left has one of the winner's blocks.
  prove every machine: Machine {
    if @stands(machine) {
      (old self).stands(machine)
        and machine.placement.shares_no_block(catalog, placement)
        and placement.shares_no_block(catalog, machine.placement)
    }
  }

  if ruins.find_predecessor(catalog, ended, placement) is some(at) {
    :broken(was, _) = ended[at] else panic("a predecessor is broken")

    // It's reported broken, so no machine has its number.
    prove times_broken(ended, was.id) >= 1
    prove @holders_of(ended, was.id) <= Int(was.id <= @last_id)
    ended[at] = :resized(copy was, @stand_up(was.id, placement))
  } else {
    @last_id += 1
    formed.push(:formed(@stand_up(@last_id, placement)))
  }

  true
}

fn Machines.stand_up(edit self, id: Int, placement: Placement) -> Machine {
  proved require id <= @last_id and not @has_number(id)
  claim result == Machine { id, placement } and @last_id == old @last_id
  claim every other: Machine {
    @stands(other) == ((old self).stands(other) or other == result)
  }

  claim every other: Int {
    @has_number(other) == ((old self).has_number(other) or other == id)
  }

  machine = Machine { id, placement }
  _ = @shelf.add(placement.bounds(), machine)
  machine
}

// Whether an event reports a standing machine that doesn't allow this material at this position.
pub spec fn Machines.is_damage(
  self,
  event: Event,
  catalog: Catalog,
  at: Vector,
  material: Material,
) -> Bool {
  event is :broken(machine, :damaged)
    and @stands(machine)
    and not machine.placement.accepts(catalog, at, material)
}

// Breaks up the machines that a block's new material spoils.
pub fn Machines.drop_spoiled(
  edit self,
  catalog: Catalog,
  at: Vector,
  material: Material,
  edit events: List<Event>,
) {
  claim if (old self).are_apart(catalog) { @are_apart(catalog) }
  claim @is_told_since(old self, old events, events)
  claim every event: Event {
    events.has(event)
      == ((old events).has(event) or (old self).is_damage(event, catalog, at, material))
  }

  @nearby.clear()
  listings = @shelf.listings_near(at)
  for done, listing in listings {
    invariant every slot in @nearby { @is_spoiled(slot, catalog, at, material) }
    invariant every seen in listings[..done] {
      if seen.has(at) and @is_spoiled(seen.slot, catalog, at, material) { @nearby.has(seen.slot) }
    }

    if listing.has(at) and not @shelf.item(listing.slot).placement.allows(catalog, at, material) {
      @nearby.push(listing.slot)
    }
  }

  prove every slot: Slot {
    @nearby.has(slot) == @is_spoiled(slot, catalog, at, material)
  }

  @break_nearby(:damaged, edit events)
}

// Breaks up the machines that the new materials in a box spoil.
pub fn Machines.drop_spoiled_in(
  edit self,
  catalog: Catalog,
  grid: Grid,
  box: Bounds,
  edit events: List<Event>,
) {
  claim if (old self).are_apart(catalog) { @are_apart(catalog) }
  claim @is_told_since(old self, old events, events)
  claim every event in events { (old events).has(event) or event is :broken(_, :damaged) }

  @shelf.list_meeting(box, edit @nearby)
  @nearby.retain(slot => @shelf.item(slot).placement.is_spoiled_in(catalog, grid, box))
  @break_nearby(:damaged, edit events)
}

fn Machines.break_nearby(edit self, cause: Cause, edit events: List<Event>) {
  claim @is_told_since(old self, old events, events) and @last_id == old @last_id
  claim (old events).is_prefix_of(events)
  claim every event: Event {
    events.has(event)
      == ((old events).has(event)
        or (event is :broken(machine, why)
          and why == cause
          and (old self).is_among(old @nearby, machine)))
  }

  claim every machine: Machine {
    @stands(machine)
      == ((old self).stands(machine) and not (old self).is_among(old @nearby, machine))
  }

  for done, slot in @nearby {
    invariant @last_id == old @last_id and @nearby == old @nearby
    invariant @is_told_since(old self, old events, events) and (old events).is_prefix_of(events)
    invariant every event: Event {
      events.has(event)
        == ((old events).has(event)
          or (event is :broken(machine, why)
            and why == cause
            and (old self).is_among(@nearby[..done], machine)))
    }

    invariant every other: Slot {
      if @nearby[..done].has(other) {
        @shelf.item_in(other) is none
      } else {
        @shelf.item_in(other) == (old self).shelf.item_in(other)
          and @shelf.box_in(other) == (old self).shelf.box_in(other)
      }
    }

    events.push(:broken(@shelf.remove(slot), cause))
  }
}

spec fn Machines.is_spoiled(
  self,
  slot: Slot,
  catalog: Catalog,
  at: Vector,
  material: Material,
) -> Bool {
  @shelf.item_in(slot) is some(machine) and not machine.placement.accepts(catalog, at, material)
}

spec fn Machines.is_among(self, slots: [Slot], machine: Machine) -> Bool {
  any slot in slots { @shelf.item_in(slot) == machine }
}

// Visits the machines whose boxes have a position.
pub inline fn Machines.each_at(self, at: Vector, visit: fn(Slot, Placement)) {
  @shelf.each_at(at, slot => visit(slot, @shelf.item(slot).placement))
}

// Visits the machines whose boxes meet this one.
pub inline fn Machines.each_meeting(self, box: Bounds, visit: fn(Slot, Placement)) {
  @shelf.each_meeting(box, slot => visit(slot, @shelf.item(slot).placement))
}

// Lists the machines whose boxes meet any of these, oldest first.
pub fn Machines.meeting_any(self, boxes: [Bounds]) -> List<Machine> {
  var slots = Set<Slot>()
  for box in boxes { @shelf.each_meeting(box, slot => slots.add(slot)) }
  slots.map(slot => copy @shelf.item(slot)).sorted_by(machine => machine.id)
}

// Whether a machine still stands.
pub fn Machines.has(self, machine: Machine) -> Bool {
  corner = machine.placement.bounds().low
  @shelf.listings_near(corner)
    .any(listing => listing.has(corner) and @shelf.item(listing.slot) == machine)
}

// Whether a machine that passes the test has one of a placement's blocks.
pub fn Machines.has_rival(
  self,
  catalog: Catalog,
  placement: Placement,
  counts: fn(Placement) -> Bool,
) -> Bool {
  var found = false
  @each_meeting(placement.bounds(), (_, rival) => {
    found = found or (counts(rival) and rival.competes_with(catalog, placement))
  })

  found
}

// The same for a fit. Most have no machine in their way at all, which shows without a Placement.
pub fn Machines.has_rival_of(
  self,
  catalog: Catalog,
  fit: Fit,
  counts: fn(Placement) -> Bool,
) -> Bool {
  is_solid = catalog.entries[fit.rank.blueprint].is_solid()
  var may_have = false, has = false
  @each_meeting(fit.bounds, (_, rival) => {
    if not counts(rival) { return }
    may_have = true
    has |= is_solid and catalog.entries[rival.blueprint].is_solid()
  })

  has or (may_have and @has_rival(catalog, fit.placement(catalog), counts))
}

pub fn Machines.owner_of(self, catalog: Catalog, at: Vector) -> read Machine? {
  claim if result is some(owner) { @stands(owner) and owner.placement.owns(catalog, at) }
  claim if result is none {
    every machine: Machine {
      if @stands(machine) { not machine.placement.owns(catalog, at) }
    }
  }

  for listing in @shelf.listings_near(at) {
    if not listing.has(at) { continue }
    machine = @shelf.item(listing.slot)
    if machine.placement.has_block_at(catalog, at) { return machine }
  }

  none
}

pub fn Machines.oldest_first(self) -> List<Machine> {
  claim every machine: Machine { result.has(machine) == @stands(machine) }

  @shelf.list().sorted_by(machine => machine.id)
}
