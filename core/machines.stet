// The machines that stand, and which blocks they own.
import ./blueprint { Material }
import ./catalog { Catalog }
import ./placement { Fit, Placement }
import ./shelf { Shelf, Slot }
import ./space { Bounds, Vector }

// A world numbers its machines from 1, and never uses a number again.
pub data Machine { id: Int, placement: Placement }

// A machine is damaged if it has stopped matching, and displaced if a better match took a block.
pub type Cause = damaged | displaced

pub type Event = formed(Machine) | broken(Machine, Cause)

// `nearby` is only kept for its memory.
pub type Machines { shelf: Shelf<Machine>, last_id: Int = 0, nearby: List<Slot> = [] }
  claim every slot: Slot {
    if @shelf.item_in(slot) is some(machine) { @shelf.box_in(slot) == machine.placement.bounds() }
  }

pub spec fn Machines.stands(self, machine: Machine) -> Bool {
  any slot: Slot { @shelf.item_in(slot) == machine }
}

// Whether no block belongs to two machines.
pub spec fn Machines.are_apart(self, catalog: Catalog) -> Bool {
  every a: Slot {
    every b: Slot {
      if a != b and @shelf.item_in(a) is some(one) and @shelf.item_in(b) is some(other) {
        one.placement.shares_no_block(catalog, other.placement)
      }
    }
  }
}

pub fn Machines.new() -> Machines {
  claim every catalog: Catalog { result.are_apart(catalog) }

  Machines { shelf: Shelf.new() }
}

pub fn Machines.is_empty(self) -> Bool { @shelf.is_empty() }

// Forms a machine if a match outranks all those that have one of its blocks, and displaces them.
pub fn Machines.try_to_form(
  edit self,
  catalog: Catalog,
  placement: Placement,
  edit events: List<Event>,
) -> Machine? {
  claim if (old self).are_apart(catalog) { @are_apart(catalog) }

  @shelf.list_meeting(placement.bounds(), edit @nearby)
  @nearby.retain(slot => @shelf.item(slot).placement.competes_with(catalog, placement))
  if not @nearby.all(slot => placement.outranks(@shelf.item(slot).placement)) { return none }
  for done, slot in @nearby {
    invariant every other: Slot {
      @shelf.item_in(other) is none
        or (@shelf.item_in(other) == (old self).shelf.item_in(other)
          and @shelf.box_in(other) == (old self).shelf.box_in(other)
          and not @nearby[..done].has(other))
    }

    events.push(:broken(@shelf.remove(slot), :displaced))
  }

  @last_id += 1
  machine = Machine { id: @last_id, placement }
  _ = @shelf.add(placement.bounds(), machine)
  machine
}

// Breaks up the machines that a block's new material spoils.
pub fn Machines.drop_spoiled(
  edit self,
  catalog: Catalog,
  at: Vector,
  material: Material,
  edit damaged: List<Machine>,
) {
  claim if (old self).are_apart(catalog) { @are_apart(catalog) }

  @nearby.clear()
  for listing in @shelf.listings_near(at) {
    if listing.has(at) and not @shelf.item(listing.slot).placement.allows(catalog, at, material) {
      @nearby.push(listing.slot)
    }
  }

  for slot in @nearby {
    invariant if (old self).are_apart(catalog) { @are_apart(catalog) }

    damaged.push(@shelf.remove(slot))
  }
}

// Visits the machines whose boxes have a position.
pub inline fn Machines.each_at(self, at: Vector, visit: fn(Slot, Placement)) {
  @shelf.each_at(at, slot => visit(slot, @shelf.item(slot).placement))
}

// Visits the machines whose boxes meet this one.
pub inline fn Machines.each_meeting(self, box: Bounds, visit: fn(Slot, Placement)) {
  @shelf.each_meeting(box, slot => visit(slot, @shelf.item(slot).placement))
}

// Whether a machine that passes the test has one of a placement's blocks.
pub fn Machines.has_rival(
  self,
  catalog: Catalog,
  placement: Placement,
  counts: fn(Placement) -> Bool,
) -> Bool {
  var found = false
  @each_meeting(placement.bounds(), (_, rival) => {
    found = found or (counts(rival) and rival.competes_with(catalog, placement))
  })

  found
}

// The same for a fit. Most have no machine in their way at all, which shows without a Placement.
pub fn Machines.has_rival_of(
  self,
  catalog: Catalog,
  fit: Fit,
  counts: fn(Placement) -> Bool,
) -> Bool {
  is_solid = catalog.entries[fit.rank.blueprint].is_solid()
  var may_have = false, has = false
  @each_meeting(fit.bounds, (_, rival) => {
    if not counts(rival) { return }
    may_have = true
    has |= is_solid and catalog.entries[rival.blueprint].is_solid()
  })

  has or (may_have and @has_rival(catalog, fit.placement(catalog), counts))
}

pub fn Machines.owner_of(self, catalog: Catalog, at: Vector) -> read Machine? {
  claim if result is some(owner) { @stands(owner) and owner.placement.owns(catalog, at) }
  claim if result is none {
    every machine: Machine {
      if @stands(machine) { not machine.placement.owns(catalog, at) }
    }
  }

  for listing in @shelf.listings_near(at) {
    if not listing.has(at) { continue }
    machine = @shelf.item(listing.slot)
    if machine.placement.has_block_at(catalog, at) { return machine }
  }

  none
}

pub fn Machines.oldest_first(self) -> List<Machine> {
  claim every machine: Machine { result.has(machine) == @stands(machine) }

  @shelf.list().sorted_by(machine => machine.id)
}
