// Decides which of the world's matches are machines.
//
// A match whose cells are loaded is a machine unless a machine that outranks it has one of its
// blocks. The matches that lose are kept too, so that nothing has to be searched for when their
// blocks come free. A solid has too many for that, and so may a blueprint that has molds. Those are
// hunted for wherever their blocks change or come free.
import ./blueprint { Material }
import ./catalog { Catalog }
import ./grid { Grid }
import ./hunt { Hunt }
import ./machines {
  Event, Machine, Machines, is_outdone, is_true_resize, keeps_or_resizes, times_begun, times_broken,
  times_ended, times_numbered,
}
import ./narrowing { Narrowing }
import ./placement { Placement, Rank }
import ./plots { Plot, Plots }
import ./ruins { Ruins }
import ./scene { Scene }
import ./shelf { Shelf, Slot }
import ./shell { Shell }
import ./solid { Window }
import ./space { Bounds, Vector }

type Kept = single(Placement) | shell(Shell)

// Where a bid came from. All but a single may have a next best. Shells can make millions of bids,
// so the large ones are boxed.
type Source = single(Slot) | shell(Slot) | hunt(Box<Hunt>) | plot(Plot) | narrowing(Box<Narrowing>)

// A match that may be able to form.
data Bid { placement: Placement, source: Source }

// Bids, best first. The heap only has their positions, since they're large.
type Bids { all: List<Bid?> = [], order: Heap<u32> = Heap() }

fn Bids.push(edit self, take bid: Bid) {
  @all.push(bid)
  @order.push(u32(@all.size - 1), (a, b) => is_better(@all[a], @all[b]))
}

fn Bids.best_rank(self) -> Rank? { @all[try @order.peek()]?.placement.rank() }

fn Bids.pop(edit self) -> Bid? {
  best = @all[try @order.pop((a, b) => is_better(@all[a], @all[b]))].take()
  if @order.is_empty() { @all.clear() }
  best
}

inline fn is_better(a: Bid?, b: Bid?) -> Bool {
  a is some(first) and b is some(second) and first.placement.outranks(second.placement)
}

pub type Roster {
  pub readonly machines: Machines,
  kept: Shelf<Kept>,
  // What's left for `settle`: the matches that are new.
  added: List<Slot> = [],
  hunts: List<Hunt> = [],
  // These hold nothing between calls, and are only kept for their memory.
  bids: Bids = Bids {},
  plots: Plots = Plots.new(),
  ruins: Ruins = Ruins.new(),
  slots: List<Slot> = [],
  // By slot, whether a single match is among the bids.
  is_bidding: List<Bool> = [],
  window: Window = Window.new(),
}

pub fn Roster.new() -> Roster { Roster.of(Machines.new()) }

// Makes the roster of a world that has no blocks, so the machines have to be asleep.
pub fn Roster.of(take machines: Machines) -> Roster { Roster { machines, kept: Shelf.new() } }

// Adds a new match, which the next `settle` may form.
pub fn Roster.add(edit self, take placement: Placement) {
  @added.push(@kept.add(placement.bounds(), :single(placement)))
}

// Adds a hull that has come to match, if it reaches `goal`.
pub fn Roster.add_shell(edit self, catalog: Catalog, shell: Shell, goal: Bounds) {
  if shell.reach(catalog) is some(reach) and reach.meets(goal) {
    @added.push(@kept.add(reach, :shell(shell)))
  }
}

// Forgets the matches that a census will report again. The machines stay.
pub fn Roster.start_census(edit self, catalog: Catalog) {
  before = replace(edit @kept, Shelf.new())
  @added.clear()
  before.each(kept => {
    if kept is :single(placement) and catalog.entries[placement.blueprint].is_grown() {
      @add(placement)
    }
  })
}

// The same for a census of the matches that meet a box. The others there get another turn.
pub fn Roster.start_census_of(edit self, catalog: Catalog, box: Bounds) {
  @kept.each_meeting(box, slot => {
    is_grown = @kept.item(slot) is :single(found) and catalog.entries[found.blueprint].is_grown()
    if is_grown { @added.push(slot) } else { @slots.push(slot) }
  })

  @drop_slots()
}

// Whether there's any match for an edit to spoil.
pub fn Roster.is_empty(self) -> Bool { @kept.is_empty() and @machines.is_empty() }

// Keeps the matches that are new, but gives them no turn.
pub fn Roster.skip_new_matches(edit self) { @added.clear() }

// Has the next `settle` look for a hunted blueprint's new matches.
pub fn Roster.add_hunt(edit self, hunt: Hunt) { @hunts.push(hunt) }

// Drops the machines and the matches that a block's new material spoils, and reports the machines.
pub fn Roster.drop_spoiled(
  edit self,
  catalog: Catalog,
  at: Vector,
  material: Material,
  edit events: List<Event>,
) {
  claim if (old @machines).are_apart(catalog) { @machines.are_apart(catalog) }
  claim @machines.is_told_since(old @machines, old events, events)
  claim every event: Event {
    events.has(event)
      == ((old events).has(event) or (old @machines).is_damage(event, catalog, at, material))
  }

  @machines.drop_spoiled(catalog, at, material, edit events)
  @drop_spoiled_matches(catalog, at, material)
}

// Drops just the matches.
pub inline fn Roster.drop_spoiled_matches(
  edit self,
  catalog: Catalog,
  at: Vector,
  material: Material,
) {
  @kept.each_at(at, slot => {
    match @kept.item(slot) {
      :single(placement) => if not placement.allows(catalog, at, material) { @slots.push(slot) }
      :shell(shell) => match shell.effect_of(catalog, at, material) {
        :unchanged => {}
        :spoiled => @slots.push(slot)
        :may_have_new_spur => @added.push(slot)
      }
    }
  })

  @drop_slots()
}

// Drops the machines that the new materials in a box spoil, and reports them.
pub fn Roster.drop_spoiled_machines_in(
  edit self,
  catalog: Catalog,
  grid: Grid,
  box: Bounds,
  edit events: List<Event>,
) {
  claim if (old @machines).are_apart(catalog) { @machines.are_apart(catalog) }
  claim @machines.is_told_since(old @machines, old events, events)
  claim every event in events { (old events).has(event) or event is :broken(_, :damaged) }

  @machines.drop_spoiled_in(catalog, grid, box, edit events)
}

// Drops the matches that the new materials in a box spoil, but no machine.
pub fn Roster.drop_spoiled_matches_in(edit self, catalog: Catalog, grid: Grid, box: Bounds) {
  @kept.each_meeting(box, slot => {
    is_spoiled = match @kept.item(slot) {
      :single(placement) => placement.is_spoiled_in(catalog, grid, box)
      :shell(shell) => shell.is_spoiled_in(catalog, grid, box)
    }

    if is_spoiled { @slots.push(slot) }
  })

  @drop_slots()
}

inline fn Roster.drop_slots(edit self) {
  if not @slots.is_empty() { @kept.remove_all(@slots) }
  @slots.clear()
}

// Forms and displaces machines until the priority holds again. `events` has the machines that have
// been damaged since the last call. This adds the displaced ones, then the resized, which are no
// longer listed as broken, and then those that formed.
pub fn Roster.settle(edit self, catalog: Catalog, grid: Grid, edit events: List<Event>) {
  proved require @machines.has_freed(events)
  claim if (old @machines).are_apart(catalog) { @machines.are_apart(catalog) }
  claim @machines.is_told_since(old @machines, old events, events)
  claim keeps_or_resizes(old events, events)
  claim every event in events {
    (old events).has(event)
      or event is :formed(_)
      or is_true_resize(catalog, event)
      or (event is :broken(loser, :displaced) and is_outdone(catalog, loser, events))
  }

  if @added.is_empty() and @hunts.is_empty() and events.is_empty() { return }

  while @added.pop() is some(slot) {
    if @kept.has(slot) { @bid_with(catalog, grid, slot) }
  }

  hunt.join_nearby(catalog, edit @hunts)
  while @hunts.pop() is some(hunt) { @go_on(catalog, grid, hunt, none) }
  for event in events {
    if event is :broken(machine, _) { @reopen(catalog, grid, machine.placement) }
  }

  // The best match goes first, and can only affect worse ones. So each decision is final, and no
  // machine forms only to be displaced in the same call.
  var formed = List<Event>()
  while @next_bid(catalog, grid) is some(bid) {
    // Between bids, the machines are apart.
    invariant if (old @machines).are_apart(catalog) { @machines.are_apart(catalog) }

    // The two lists together tell of every change to them.
    invariant @machines.is_told_since(old @machines, old events, events + formed)
    invariant @machines.has_freed(events)
    invariant keeps_or_resizes(old events, events) and every event in formed { event is :formed(_) }

    // Each machine that's been displaced has lost to one that formed or was resized.
    invariant every event in events {
      (old events).has(event)
        or is_true_resize(catalog, event)
        or (event is :broken(loser, :displaced) and is_outdone(catalog, loser, events + formed))
    }

    (rank, first_displaced) = (bid.placement.rank(), events.size)
    (box, is_solid) = (bid.placement.bounds(), catalog.entries[rank.blueprint].is_solid())
    wins = @machines.try_to_form(catalog, bid.placement, edit @ruins, edit events, edit formed)
    match take bid.source {
      :hunt(hunt) => if not (wins and box.contains(hunt.value.focus)) {
        @go_on(catalog, grid, hunt.value, rank.left_after(wins))
      }
      :plot(plot) => @plots.go_on(plot, bid.placement, wins)
      :narrowing(search) => @narrow_on(catalog, grid, search)
      :shell(slot) => if not wins { @bid_with(catalog, grid, slot) }
      :single(slot) => @is_bidding[slot] = false
    }

    // A machine that grows, or is swallowed whole by a solid one, leaves no block free.
    for event in events[first_displaced..] {
      if event is :broken(machine, _)
          and not (is_solid and box.contains(machine.placement.bounds())) {
        @reopen(catalog, grid, machine.placement)
      }
    }
  }

  @ruins.clear()
  put_resizes_last(edit events)
  events.append(formed)
}

// The resizes go oldest first. The sort is stable, so the broken machines keep their order.
fn put_resizes_last(edit events: List<Event>) {
  claim every event: Event { events.has(event) == (old events).has(event) }
  claim every machine: Machine {
    times_begun(events, machine) == times_begun(old events, machine)
      and times_ended(events, machine) == times_ended(old events, machine)
  }

  claim every id: Int {
    times_numbered(events, id) == times_numbered(old events, id)
      and times_broken(events, id) == times_broken(old events, id)
  }

  events.sort_by_int(event => if event is :resized(was, _) { was.id } else { 0 })
}

// Gives the matches that a broken machine may have kept out a turn.
fn Roster.reopen(edit self, catalog: Catalog, grid: Grid, broken: Placement) {
  @kept.each_meeting(broken.bounds(), slot => {
    if @kept.item(slot) is :single(other) and not broken.outranks(other) { return }
    @slots.push(slot)
  })

  while @slots.pop() is some(slot) { @bid_with(catalog, grid, slot) }
  for id in catalog.hunted {
    hunt.each_hunt(
      catalog,
      grid,
      id,
      broken.bounds(),
      part => @go_on(catalog, grid, part, broken.rank()),
    )
  }
}

// Until this many bids wait, a hunt is unlikely to repeat another's work, and is quicker alone.
const few_bids = 4

// Bids with the best match that a hunt has left, or leaves that to its plots.
fn Roster.go_on(edit self, catalog: Catalog, grid: Grid, hunt: Hunt, ceiling: Rank?) {
  scene = Scene { catalog, grid, machines: @machines }
  if catalog.entries[hunt.blueprint].for_edits is :narrowing(molded, _) {
    return @narrow_on(
      catalog,
      grid,
      Box.of(Narrowing.new(scene, hunt.blueprint, molded.molds, hunt.focus)),
    )
  }

  if @bids.order.size >= few_bids or not hunt.is_small() { return @plots.add(scene, hunt, ceiling) }
  best = hunt.best_match(scene, edit @window, ceiling) else return
  @bids.push(Bid { placement: best.placement(catalog), source: :hunt(Box.of(hunt)) })
}

// Takes the best bid, once the plots that might beat it have made theirs.
fn Roster.next_bid(edit self, catalog: Catalog, grid: Grid) -> Bid? {
  scene = Scene { catalog, grid, machines: @machines }
  while @plots.next_bid(scene, edit @window, @bids.best_rank()) is some((plot, best)) {
    @bids.push(Bid { placement: best.placement(catalog), source: :plot(plot) })
  }

  @bids.pop()
}

fn Roster.narrow_on(edit self, catalog: Catalog, grid: Grid, take search: Box<Narrowing>) {
  best = search.value.next(Scene { catalog, grid, machines: @machines }) else return
  @bids.push(Bid { placement: best.placement(catalog), source: :narrowing(search) })
}

// Bids with a match that's kept, or with the best that a shell has left.
fn Roster.bid_with(edit self, catalog: Catalog, grid: Grid, slot: Slot) {
  match @kept.item(slot) {
    :single(found) => {
      @is_bidding.grow_to(Int(slot) + 1, false)
      if @is_bidding[slot] or not placement.is_loaded(catalog, grid, found) { return }
      @is_bidding[slot] = true
      @bids.push(Bid { placement: found, source: :single(slot) })
    }
    :shell(shell) => if shell.best_match(catalog, grid, @machines) is some(best) {
      @bids.push(Bid { placement: best.placement(catalog), source: :shell(slot) })
    }
  }
}
