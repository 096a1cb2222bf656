// The machines that stand, and which blocks they own.
import ./catalog { Catalog }
import ./placement { Fit, Placement }
import ./shelf { Shelf, Slot }
import ./space { Bounds, Vector }

// A world numbers its machines from 1, and never uses a number again.
pub data Machine { id: Int, placement: Placement }

pub type Machines { shelf: Shelf<Machine>, last_id: Int = 0 }

pub fn Machines.new() -> Machines { Machines { shelf: Shelf.new() } }

pub fn Machines.is_empty(self) -> Bool { @shelf.is_empty() }

pub fn Machines.form(edit self, take placement: Placement) -> Slot {
  @last_id += 1
  @shelf.add(placement.bounds(), Machine { id: @last_id, placement })
}

pub fn Machines.break_up(edit self, slot: Slot) -> Machine { @shelf.remove(slot) }

pub fn Machines.machine_in(self, slot: Slot) -> read Machine { @shelf.item(slot) }

// Visits the machines whose boxes have a position.
pub inline fn Machines.each_at(self, at: Vector, visit: fn(Slot, Placement)) {
  @shelf.each_at(at, slot => visit(slot, @shelf.item(slot).placement))
}

// Visits the machines whose boxes meet this one.
pub inline fn Machines.each_meeting(self, box: Bounds, visit: fn(Slot, Placement)) {
  @shelf.each_meeting(box, slot => visit(slot, @shelf.item(slot).placement))
}

// Whether a machine that passes the test has one of a placement's blocks.
pub fn Machines.has_rival(
  self,
  catalog: Catalog,
  placement: Placement,
  counts: fn(Placement) -> Bool,
) -> Bool {
  var found = false
  @each_meeting(placement.bounds(), (_, rival) => {
    found = found or (counts(rival) and rival.competes_with(catalog, placement))
  })

  found
}

// The same for a fit. Most have no machine in their way at all, which shows without a Placement.
pub fn Machines.has_rival_of(
  self,
  catalog: Catalog,
  fit: Fit,
  counts: fn(Placement) -> Bool,
) -> Bool {
  is_solid = catalog.entries[fit.rank.blueprint].is_solid()
  var may_have = false, has = false
  @each_meeting(fit.bounds, (_, rival) => {
    if not counts(rival) { return }
    may_have = true
    has |= is_solid and catalog.entries[rival.blueprint].is_solid()
  })

  has or (may_have and @has_rival(catalog, fit.placement(catalog), counts))
}

pub fn Machines.owner_of(self, catalog: Catalog, at: Vector) -> read Machine? {
  var owner: Slot? = none
  @each_at(at, (slot, machine) => {
    if machine.has_block_at(catalog, at) { owner = slot }
  })

  @shelf.item(try owner)
}

pub fn Machines.oldest_first(self) -> List<Machine> {
  var machines = List<Machine>()
  @shelf.each(machine => machines.push(machine))
  machines.sorted_by(machine => machine.id)
}
