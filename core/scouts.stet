// Finds the matches that are too many to keep, and bids with them one at a time, best first. A
// solid's are found by hunts, and a molded hull's by narrowing.
import ./bids { Bid, Bids }
import ./catalog { BlueprintId }
import ./hunt { Hunt }
import ./mold { Molds }
import ./narrowing { Narrowing }
import ./placement { Fit, Placement, Rank }
import ./plots { Plot, Plots }
import ./run { max_length }
import ./scene { Scene }
import ./solid { Window }
import ./space { Bounds, Vector, by_axis }

// What made a bid, and can make the next. These are boxed, since shells can make millions of bids,
// which would all be as large.
pub type Lead = hunt(Box<Hunt>) | plot(Box<Plot>) | narrowing(Box<Narrowing>)

// Asks for a molded hull's matches that meet a focus of up to `max_length` blocks each way.
pub data Request { blueprint: BlueprintId, molds: Molds, focus: Bounds }

pub type Scouts {
  // What's left for `set_out`.
  hunts: List<Hunt> = [],
  requests: List<Request> = [],
  // These hold nothing once the bids have run out, and are only kept for their memory.
  plots: Plots = Plots.new(),
  window: Window = Window.new(),
}

pub fn Scouts.new() -> Scouts { Scouts {} }

pub fn Scouts.add_hunt(edit self, hunt: Hunt) { @hunts.push(hunt) }

pub fn Scouts.add_request(edit self, take request: Request) { @requests.push(request) }

pub fn Scouts.are_idle(self) -> Bool { @hunts.is_empty() and @requests.is_empty() }

// Starts the searches that have been added. The blocks mustn't change until the bids have run out.
pub fn Scouts.set_out(edit self, scene: Scene, edit bids: Bids) {
  join_nearby(edit @requests)
  while @requests.pop() is some(request) { start_narrowing(scene, request, edit bids) }
  while @hunts.pop() is some(hunt) { @hunt(scene, hunt, none, edit bids) }
}

// Joins a blueprint's requests that are in one section, since they'd all go through much the same
// placements.
fn join_nearby(edit requests: List<Request>) {
  if requests.size < 2 { return }
  var joined = Map<(BlueprintId, Vector), Request>()
  for request in requests {
    section = by_axis(axis => request.focus.low[axis] >> 4)
    edit first = joined.get_or_insert_by((request.blueprint, section), () => request)
    first.focus = first.focus.joined_with(request.focus)
  }

  requests = joined.values()
}

// Looks for the matches that a broken machine may have kept out.
pub fn Scouts.reopen(edit self, scene: Scene, broken: Placement, edit bids: Bids) {
  box = broken.bounds()
  for id in scene.catalog.solids {
    if not has_blocks_for(scene, id, box) { continue }
    @hunt(scene, hunt.around(scene, id, box), broken.rank(), edit bids)
  }

  for (id, molds) in scene.catalog.molded {
    if not has_blocks_for(scene, id, box) { continue }
    each_focus_in(box, focus => {
      start_narrowing(scene, Request { blueprint: id, molds, focus }, edit bids)
    })
  }
}

fn has_blocks_for(scene: Scene, id: BlueprintId, box: Bounds) -> Bool {
  scene.catalog.entries[id].planes.any(
    plane => not plane.allows_air and scene.grid.count_marks(box, plane) > 0
  )
}

// Cuts a box into parts that are small enough for a request.
fn each_focus_in(box: Bounds, visit: fn(Bounds)) {
  for x in box.low[0]..box.high[0] + 1 by max_length {
    for y in box.low[1]..box.high[1] + 1 by max_length {
      for z in box.low[2]..box.high[2] + 1 by max_length {
        high = by_axis(axis => min([x, y, z][axis] + max_length - 1, box.high[axis]))
        visit(Bounds { low: [x, y, z], high })
      }
    }
  }
}

// Has the plots that might beat the best bid make theirs. This has to come before each turn.
pub fn Scouts.catch_up(edit self, scene: Scene, edit bids: Bids) {
  while @plots.next_bid(scene, edit @window, bids.best_rank()) is some((plot, best)) {
    bids.push(bid_of(scene, best, :plot(Box.of(plot))))
  }
}

// Goes on with a search whose last bid has had its turn.
pub fn Scouts.follow(
  edit self,
  scene: Scene,
  take lead: Lead,
  last: Placement,
  has_won: Bool,
  edit bids: Bids,
) {
  match take lead {
    :hunt(hunt) => if not (has_won and last.bounds().contains(hunt.value.focus)) {
      @hunt(scene, hunt.value, last.rank().left_after(has_won), edit bids)
    }
    :plot(plot) => @plots.go_on(plot.value, last, has_won)
    :narrowing(search) => narrow_on(scene, search, edit bids)
  }
}

// Until this many bids wait, a hunt is unlikely to repeat another's work, and is quicker alone.
const few_bids = 4

// Bids with the best match that a hunt has left, or leaves that to its plots.
fn Scouts.hunt(edit self, scene: Scene, hunt: Hunt, ceiling: Rank?, edit bids: Bids) {
  if bids.count() >= few_bids or not hunt.is_small() {
    return @plots.add(scene.catalog, hunt, ceiling)
  }

  best = hunt.best_match(scene, edit @window, ceiling) else return
  bids.push(bid_of(scene, best, :hunt(Box.of(hunt))))
}

fn start_narrowing(scene: Scene, request: Request, edit bids: Bids) {
  search = Narrowing.new(scene, request.blueprint, request.molds, request.focus)
  narrow_on(scene, Box.of(search), edit bids)
}

fn narrow_on(scene: Scene, take search: Box<Narrowing>, edit bids: Bids) {
  best = search.value.next(scene) else return
  bids.push(bid_of(scene, best, :narrowing(search)))
}

fn bid_of(scene: Scene, best: Fit, take lead: Lead) -> Bid {
  Bid { placement: best.placement(scene.catalog), source: :scouted(lead) }
}
