// Decides which of the world's matches are machines.
//
// A match whose cells are loaded is a machine unless a machine that outranks it has one of its
// blocks. The matches that lose are kept too, so that nothing has to be searched for when their
// blocks come free. A solid has too many for that, and so may a hull in the ground. Scouts look
// for those wherever their blocks change or come free.
import ./bids { Bid, Bids, Source }
import ./blueprint { Material }
import ./catalog { Catalog }
import ./grid { Grid }
import ./machines {
  Event, Machine, Machines, is_outdone, is_true_resize, keeps_or_resizes, times_begun, times_broken,
  times_ended, times_numbered,
}
import ./placement { Placement }
import ./ruins { Ruins }
import ./scene { Scene }
import ./scouts { Scouts }
import ./shelf { Shelf, Slot }
import ./shell { Shell }
import ./space { Bounds, Vector }

type Kept = single(Placement) | shell(Shell)

pub type Roster {
  pub readonly machines: Machines,
  kept: Shelf<Kept>,
  // What's left for `settle`: the kept matches that are new, and the places to look for others.
  added: List<Slot> = [],
  pub scouts: Scouts = Scouts.new(),
  // These hold nothing between calls, and are only kept for their memory.
  bids: Bids = Bids.new(),
  ruins: Ruins = Ruins.new(),
  slots: List<Slot> = [],
  // By slot, whether a single match is among the bids.
  is_bidding: List<Bool> = [],
}

pub fn Roster.new() -> Roster { Roster.of(Machines.new()) }

// Makes the roster of a world that has no blocks, so the machines have to be asleep.
pub fn Roster.of(take machines: Machines) -> Roster { Roster { machines, kept: Shelf.new() } }

// Adds a new match, which the next `settle` may form.
pub fn Roster.add(edit self, take placement: Placement) {
  @added.push(@kept.add(placement.bounds(), :single(placement)))
}

// Adds a hull that has come to match, if it reaches `goal`.
pub fn Roster.add_shell(edit self, catalog: Catalog, shell: Shell, goal: Bounds) {
  if shell.reach(catalog) is some(reach) and reach.meets(goal) {
    @added.push(@kept.add(reach, :shell(shell)))
  }
}

// Forgets the matches that a census will report again. The machines stay.
pub fn Roster.start_census(edit self, catalog: Catalog) {
  before = replace(edit @kept, Shelf.new())
  @added.clear()
  before.each(kept => {
    if kept is :single(placement) and catalog.entries[placement.blueprint].is_grown() {
      @add(placement)
    }
  })
}

// The same for a census of the matches that meet a box. The others there get another turn.
pub fn Roster.start_census_of(edit self, catalog: Catalog, box: Bounds) {
  @kept.each_meeting(box, slot => {
    is_grown = @kept.item(slot) is :single(found) and catalog.entries[found.blueprint].is_grown()
    if is_grown { @added.push(slot) } else { @slots.push(slot) }
  })

  @drop_slots()
}

// Whether there's any match for an edit to spoil.
pub fn Roster.is_empty(self) -> Bool { @kept.is_empty() and @machines.is_empty() }

// Keeps the matches that are new, but gives them no turn.
pub fn Roster.skip_new_matches(edit self) { @added.clear() }

// Drops the machines and the matches that a block's new material spoils, and reports the machines.
pub fn Roster.drop_spoiled(
  edit self,
  catalog: Catalog,
  at: Vector,
  material: Material,
  edit events: List<Event>,
) {
  claim if (old @machines).are_apart(catalog) { @machines.are_apart(catalog) }
  claim @machines.is_told_since(old @machines, old events, events)
  claim every event: Event {
    events.has(event)
      == ((old events).has(event) or (old @machines).is_damage(event, catalog, at, material))
  }

  @machines.drop_spoiled(catalog, at, material, edit events)
  @drop_spoiled_matches(catalog, at, material)
}

// Drops just the matches.
pub inline fn Roster.drop_spoiled_matches(
  edit self,
  catalog: Catalog,
  at: Vector,
  material: Material,
) {
  @kept.each_at(at, slot => {
    match @kept.item(slot) {
      :single(placement) => if not placement.allows(catalog, at, material) { @slots.push(slot) }
      :shell(shell) => match shell.effect_of(catalog, at, material) {
        :unchanged => {}
        :spoiled => @slots.push(slot)
        :may_have_new_spur => @added.push(slot)
      }
    }
  })

  @drop_slots()
}

// Drops the machines that the new materials in a box spoil, and reports them.
pub fn Roster.drop_spoiled_machines_in(
  edit self,
  catalog: Catalog,
  grid: Grid,
  box: Bounds,
  edit events: List<Event>,
) {
  claim if (old @machines).are_apart(catalog) { @machines.are_apart(catalog) }
  claim @machines.is_told_since(old @machines, old events, events)
  claim every event in events { (old events).has(event) or event is :broken(_, :damaged) }

  @machines.drop_spoiled_in(catalog, grid, box, edit events)
}

// Drops the matches that the new materials in a box spoil, but no machine.
pub fn Roster.drop_spoiled_matches_in(edit self, catalog: Catalog, grid: Grid, box: Bounds) {
  @kept.each_meeting(box, slot => {
    is_spoiled = match @kept.item(slot) {
      :single(placement) => placement.is_spoiled_in(catalog, grid, box)
      :shell(shell) => shell.is_spoiled_in(catalog, grid, box)
    }

    if is_spoiled { @slots.push(slot) }
  })

  @drop_slots()
}

inline fn Roster.drop_slots(edit self) {
  if not @slots.is_empty() { @kept.remove_all(@slots) }
  @slots.clear()
}

// Forms and displaces machines until the priority holds again. `events` has the machines that have
// been damaged since the last call. This adds the displaced ones, then the resized, which are no
// longer listed as broken, and then those that formed.
pub fn Roster.settle(edit self, catalog: Catalog, grid: Grid, edit events: List<Event>) {
  proved require @machines.has_freed(events)
  claim if (old @machines).are_apart(catalog) { @machines.are_apart(catalog) }
  claim @machines.is_told_since(old @machines, old events, events)
  claim keeps_or_resizes(old events, events)
  claim every event in events {
    (old events).has(event)
      or event is :formed(_)
      or is_true_resize(catalog, event)
      or (event is :broken(loser, :displaced) and is_outdone(catalog, loser, events))
  }

  if @added.is_empty() and @scouts.are_idle() and events.is_empty() { return }

  @bid_with_new_matches(catalog, grid)
  for event in events {
    if event is :broken(machine, _) { @reopen(catalog, grid, machine.placement) }
  }

  // The best match goes first, and can only affect worse ones. So each decision is final, and no
  // machine forms only to be displaced in the same call.
  var formed = List<Event>()
  while @next_bid(catalog, grid) is some(bid) {
    // Between bids, the machines are apart.
    invariant if (old @machines).are_apart(catalog) { @machines.are_apart(catalog) }

    // The two lists together tell of every change to them.
    invariant @machines.is_told_since(old @machines, old events, events + formed)
    invariant @machines.has_freed(events)
    invariant keeps_or_resizes(old events, events) and every event in formed { event is :formed(_) }

    // Each machine that's been displaced has lost to one that formed or was resized.
    invariant every event in events {
      (old events).has(event)
        or is_true_resize(catalog, event)
        or (event is :broken(loser, :displaced) and is_outdone(catalog, loser, events + formed))
    }

    first_displaced = events.size
    has_won = @machines.try_to_form(catalog, bid.placement, edit @ruins, edit events, edit formed)
    @bid_again(catalog, grid, take bid.source, bid.placement, has_won)
    for event in events[first_displaced..] {
      if event is :broken(loser, _) and not swallows(catalog, bid.placement, loser.placement) {
        @reopen(catalog, grid, loser.placement)
      }
    }
  }

  @ruins.clear()
  put_resizes_last(edit events)
  events.append(formed)
}

// A machine that's wholly inside a solid one leaves no block free.
fn swallows(catalog: Catalog, winner: Placement, loser: Placement) -> Bool {
  catalog.entries[winner.blueprint].is_solid() and winner.bounds().contains(loser.bounds())
}

// The resizes go oldest first. The sort is stable, so the broken machines keep their order.
fn put_resizes_last(edit events: List<Event>) {
  claim every event: Event { events.has(event) == (old events).has(event) }
  claim every machine: Machine {
    times_begun(events, machine) == times_begun(old events, machine)
      and times_ended(events, machine) == times_ended(old events, machine)
  }

  claim every id: Int {
    times_numbered(events, id) == times_numbered(old events, id)
      and times_broken(events, id) == times_broken(old events, id)
  }

  events.sort_by_int(event => if event is :resized(was, _) { was.id } else { 0 })
}

fn Roster.bid_with_new_matches(edit self, catalog: Catalog, grid: Grid) {
  while @added.pop() is some(slot) {
    if @kept.has(slot) { @bid_with(catalog, grid, slot) }
  }

  @scouts.set_out(Scene { catalog, grid, machines: @machines }, edit @bids)
}

// Gives the matches that a broken machine may have kept out a turn.
fn Roster.reopen(edit self, catalog: Catalog, grid: Grid, broken: Placement) {
  @kept.each_meeting(broken.bounds(), slot => {
    if @kept.item(slot) is :single(other) and not broken.outranks(other) { return }
    @slots.push(slot)
  })

  while @slots.pop() is some(slot) { @bid_with(catalog, grid, slot) }
  @scouts.reopen(Scene { catalog, grid, machines: @machines }, broken, edit @bids)
}

fn Roster.next_bid(edit self, catalog: Catalog, grid: Grid) -> Bid? {
  @scouts.catch_up(Scene { catalog, grid, machines: @machines }, edit @bids)
  @bids.pop()
}

// Has the source of a bid that's had its turn offer its next best.
fn Roster.bid_again(
  edit self,
  catalog: Catalog,
  grid: Grid,
  take source: Source,
  last: Placement,
  has_won: Bool,
) {
  match take source {
    :single(slot) => @is_bidding[slot] = false
    :shell(slot) => if not has_won { @bid_with(catalog, grid, slot) }
    :scouted(lead) =>
      @scouts.follow(Scene { catalog, grid, machines: @machines }, lead, last, has_won, edit @bids)
  }
}

// Bids with a match that's kept, or with the best that a shell has left.
fn Roster.bid_with(edit self, catalog: Catalog, grid: Grid, slot: Slot) {
  match @kept.item(slot) {
    :single(found) => {
      @is_bidding.grow_to(Int(slot) + 1, false)
      if @is_bidding[slot] or not placement.is_loaded(catalog, grid, found) { return }
      @is_bidding[slot] = true
      @bids.push(Bid { placement: found, source: :single(slot) })
    }
    :shell(shell) => if shell.best_match(catalog, grid, @machines) is some(best) {
      @bids.push(Bid { placement: best.placement(catalog), source: :shell(slot) })
    }
  }
}
