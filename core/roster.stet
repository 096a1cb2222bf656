// Decides which of the world's matches are machines.
//
// A match is a machine unless a machine that outranks it has one of its blocks. The matches that
// lose are kept too, so that nothing has to be searched for when their blocks come free.
import ./blueprint { Material }
import ./catalog { Catalog }
import ./machines { Machine, Machines }
import ./placement { Placement }
import ./shelf { Shelf, Slot }
import ./space { Vector }

// A machine is damaged if it has stopped matching, and displaced if a better match took a block.
pub type Cause = damaged | displaced

pub type Event = formed(Machine) | broken(Machine, Cause)

// A match that may be able to form.
data Bid { placement: Placement }

fn is_better(a: Bid, b: Bid) -> Bool { a.placement.outranks(b.placement) }

pub type Roster {
  pub readonly machines: Machines,
  kept: Shelf<Placement>,
  // What's left for `settle`: the matches that are new, and the machines to report.
  added: List<Slot> = [],
  damaged: List<Machine> = [],
  // These are empty between calls, and only kept for their memory.
  bids: Heap<Bid> = Heap(),
  slots: List<Slot> = [],
}

pub fn Roster.new() -> Roster { Roster { machines: Machines.new(), kept: Shelf.new() } }

// Adds a new match, which the next `settle` may form.
pub fn Roster.add(edit self, take placement: Placement) {
  @added.push(@kept.add(placement.bounds(), placement))
}

// Drops the machines and the matches that a block's new material spoils.
pub fn Roster.drop_spoiled(edit self, catalog: Catalog, at: Vector, material: Material) {
  @machines.each_at(at, (slot, machine) => {
    if not machine.allows(catalog, at, material) { @slots.push(slot) }
  })

  for slot in @slots { @damaged.push(@machines.break_up(slot)) }
  @slots.clear()

  @kept.each_at(at, slot => {
    if not @kept.item(slot).allows(catalog, at, material) { @slots.push(slot) }
  })

  for slot in @slots { _ = @kept.remove(slot) }
  @slots.clear()
}

// Forms and displaces machines until the priority holds again, and reports what's changed since the
// last call. All the broken machines come before the formed ones.
pub fn Roster.settle(edit self, catalog: Catalog) -> List<Event> {
  var events = List<Event>(), formed = List<Event>()
  while @added.pop() is some(slot) {
    if @kept.has(slot) { @bids.push(Bid { placement: @kept.item(slot) }, is_better) }
  }

  for machine in @damaged.take() {
    @reopen(machine.placement)
    events.push(:broken(machine, :damaged))
  }

  // The best match goes first, and can only affect worse ones. So each decision is final, and no
  // machine forms only to be displaced in the same call.
  while @bids.pop(is_better) is some(bid) {
    if not @list_losers(catalog, bid.placement) { continue }
    first_displaced = events.size
    for slot in @slots { events.push(:broken(@machines.break_up(slot), :displaced)) }
    @slots.clear()

    formed.push(:formed(@machines.machine_in(@machines.form(bid.placement))))
    for event in events[first_displaced..] {
      if event is :broken(machine, _) { @reopen(machine.placement) }
    }
  }

  events.append(formed)
  events
}

// Whether a match outranks every machine that has one of its blocks. If so, those are left in
// `slots`.
fn Roster.list_losers(edit self, catalog: Catalog, placement: Placement) -> Bool {
  var wins = true
  @machines.each_meeting(placement.bounds(), (slot, rival) => {
    if wins and rival.competes_with(catalog, placement) {
      wins = placement.outranks(rival)
      @slots.push(slot)
    }
  })

  if not wins { @slots.clear() }
  wins
}

// Gives the matches that a broken machine may have kept out a turn.
fn Roster.reopen(edit self, broken: Placement) {
  @kept.each_meeting(broken.bounds(), slot => {
    loser = @kept.item(slot)
    if broken.outranks(loser) { @bids.push(Bid { placement: loser }, is_better) }
  })
}
