// Finds a blueprint's best placements without going through the others. In ground of its walls'
// material there are millions, if it may hold anything.
//
// This takes a whole set of placements at once, as a range for each cut of a mold. It drops the set
// if the blocks that they all need are wrong, or if a piece has nowhere to go, and otherwise halves
// one of the ranges. The set that may have the best placement always goes next.
import ./catalog { BlueprintId }
import ./closest { Scene }
import ./mold { Lane, Mold, Piece, max_cuts }
import ./placement { Fit, Rank }
import ./run { PackedRepeats, max_length }
import ./space { AxisIndex, Bounds, Vector, by_axis, max_coordinate, min_coordinate }
import ./stock { Stock }

// The first and the last place that each cut of one axis may have, counted from `origin`.
data Cuts { origin: Int, first: [i8; max_cuts], last: [i8; max_cuts] }

inline fn Cuts.lowest(self, cut: Int) -> Int { @origin + Int(@first[cut]) }

inline fn Cuts.highest(self, cut: Int) -> Int { @origin + Int(@last[cut]) }

// Keeps a cut within these coordinates. `settle` has to follow.
inline fn Cuts.limit(edit self, cut: Int, low: Int, high: Int) {
  @first[cut] = i8(max(@lowest(cut), low) - @origin)
  @last[cut] = i8(min(@highest(cut), high) - @origin)
}

// Keeps just the places that the runs between the cuts allow. Returns false if none is left.
fn Cuts.settle(edit self, lane: Lane) -> Bool {
  for n, run in lane.runs {
    @limit(n + 1, @lowest(n) + run.least, @highest(n) + run.most)
    if @first[n + 1] > @last[n + 1] { return false }
  }

  for n, run in reverse lane.runs {
    @limit(n, @lowest(n + 1) - run.most, @highest(n + 1) - run.least)
  }

  @first[0] <= @last[0]
}

// Returns the most slices of each look that there can be, and the fewest repeats.
fn Cuts.at_best(self, lane: Lane) -> ([Int; max_cuts], PackedRepeats) {
  var lengths = [0; max_cuts], repeats: PackedRepeats = 0

  // By look, the fewest slices of other looks that have come since its first run.
  var between = [0; max_cuts]
  for n, run in lane.runs {
    (look, least) = (lane.looks[n], max(run.least, @lowest(n + 1) - @highest(n)))
    repeats |= run.repeats_for(least)
    for other in 0..n { between[other] += least * Int(other != look) }

    // The runs on the two sides of a door can't both be at their longest.
    lengths[look] = min(
      lengths[look] + min(run.most, @highest(n + 1) - @lowest(n)),
      @highest(n + 1) - @lowest(look) - between[look],
    )
  }

  (lengths, repeats)
}

// A set of one pattern's placements. None of them beats `best`, and if there's just one, it's that.
data Choices { cuts: [Cuts; 3], best: Fit }

fn Choices.new(cuts: [Cuts; 3], mold: Mold, rank: Rank) -> Choices {
  [(xs, x_repeats), (ys, y_repeats), (zs, z_repeats)] =
    by_axis(axis => cuts[axis].at_best(mold.lanes[axis]))
  block_count = mold.blocks.sum(looks => xs[looks[0]] * ys[looks[1]] * zs[looks[2]])
  bounds = Bounds {
    low: by_axis(axis => cuts[axis].lowest(0)),
    high: by_axis(axis => cuts[axis].highest(mold.lanes[axis].runs.size) - 1),
  }

  repeats = x_repeats | y_repeats | z_repeats
  Choices {
    cuts,
    best: Fit { rank: Rank { ..rank, block_count, low: bounds.low }, bounds, repeats },
  }
}

fn is_better(a: Choices, b: Choices) -> Bool { a.best.beats(b.best) }

// Returns the blocks that a piece has in every placement.
inline fn Choices.core_of(self, piece: Piece) -> Bounds {
  Bounds {
    low: by_axis(axis => @cuts[axis].highest(piece.from[axis])),
    high: by_axis(axis => @cuts[axis].lowest(piece.to[axis]) - 1),
  }
}

// Returns those that it has in any.
inline fn Choices.room_of(self, piece: Piece) -> Bounds {
  Bounds {
    low: by_axis(axis => @cuts[axis].lowest(piece.from[axis])),
    high: by_axis(axis => @cuts[axis].highest(piece.to[axis]) - 1),
  }
}

// Returns the axis and the number of the cut that has the most places left, if any has several.
// With a piece, only its own cuts count.
fn Choices.widest_cut(self, mold: Mold, piece: Piece?) -> (AxisIndex, Int)? {
  var widest: (AxisIndex, Int)? = none, most = 0
  for axis, lane in mold.lanes {
    for cut in 0..=lane.runs.size {
      if piece is some(own) and cut != own.from[axis] and cut != own.to[axis] { continue }
      width = @cuts[axis].highest(cut) - @cuts[axis].lowest(cut)
      if width > most { (widest, most) = ((axis, cut), width) }
    }
  }

  widest
}

// A search that's under way, with the sets that it has yet to look at. The blocks mustn't change
// while it lasts.
pub type Narrowing { blueprint: BlueprintId, stock: Stock, open: Heap<Choices> = Heap() }

// Starts a search for the matches whose boxes meet a focus of up to `max_length` blocks each way.
pub fn Narrowing.of_matches(scene: Scene, id: BlueprintId, focus: Bounds) -> Narrowing {
  var search = Narrowing { blueprint: id, stock: Stock.new(focus.widened(max_length)) }
  for pattern_index, mold in molds_in(scene, id) {
    ends = by_axis(axis => mold.lanes[axis].runs.size)
    search.add_meeting(scene, pattern_index, [0; 3], ends, focus)
  }

  search
}

fn molds_in(scene: Scene, id: BlueprintId) -> [Mold] {
  (scene.catalog.entries[id].molds else panic("only molds are narrowed"))[..]
}

// Adds the placements in which the box between these cuts meets the focus.
fn Narrowing.add_meeting(
  edit self,
  scene: Scene,
  pattern_index: Size,
  from: Vector,
  to: Vector,
  focus: Bounds,
) {
  cuts = by_axis(axis => {
    var own = Cuts {
      origin: focus.low[axis],
      first: [-max_length; max_cuts],
      last: [2 * max_length; max_cuts],
    }

    own.limit(from[axis], min_coordinate, focus.high[axis])
    own.limit(to[axis], focus.low[axis] + 1, max_coordinate + 1)
    own.limit(0, min_coordinate, max_coordinate)
    own.limit(
      molds_in(scene, @blueprint)[pattern_index].lanes[axis].runs.size,
      min_coordinate,
      max_coordinate + 1,
    )
    own
  })

  rank = Rank { ..scene.catalog.base_rank(@blueprint), pattern_index }
  @add(cuts, molds_in(scene, @blueprint)[pattern_index], rank)
}

fn Narrowing.add(edit self, take cuts: [Cuts; 3], mold: Mold, rank: Rank) {
  for axis, lane in mold.lanes {
    if not cuts[axis].settle(lane) { return }
  }

  @open.push(Choices(cuts, mold, rank), is_better)
}

// Returns the best that's left, of those that are loaded and outrank every machine that has one of
// their blocks.
pub fn Narrowing.next(edit self, scene: Scene) -> Fit? {
  loop {
    choices = try @open.pop(is_better)
    if @narrow(scene, choices) { return choices.best }
  }
}

// Returns true if a set is just one placement, and that will do. Otherwise this adds the parts of
// it that may have one.
fn Narrowing.narrow(edit self, scene: Scene, choices: Choices) -> Bool {
  rank = choices.best.rank
  mold = molds_in(scene, @blueprint)[rank.pattern_index]
  var scarcest: Piece? = none, lowest_share = 1.0
  for piece in mold.pieces {
    (core, room) = (choices.core_of(piece), choices.room_of(piece))
    if not core.is_empty() {
      if @stock.supply_in(scene.grid, core, piece.plane).count < core.volume() { return false }
      if not piece.plane.allows_air and @finds_keeper(scene, choices.best, core) { return false }
    }

    [x, y, z] = by_axis(axis => max(piece.least[axis], core.length(axis)))
    if core == room or x * y * z == 0 { continue }
    supply = @stock.supply_in(scene.grid, room, piece.plane)
    if supply.count < x * y * z { return false }

    // The piece can only be where its material is.
    if supply.bounds != room {
      var cuts = choices.cuts
      for axis, edit own in cuts {
        own.limit(piece.from[axis], supply.bounds.low[axis], max_coordinate + 1)
        own.limit(piece.to[axis], min_coordinate, supply.bounds.high[axis] + 1)
      }

      @add(cuts, mold, rank)
      return false
    }

    share = F64(supply.count) / F64(room.volume())
    if share < lowest_share { (scarcest, lowest_share) = (piece, share) }
  }

  (axis, cut) = choices.widest_cut(mold, scarcest) else return true
  (low, high) = (choices.cuts[axis].lowest(cut), choices.cuts[axis].highest(cut))
  middle = (low + high) >> 1
  for (first, last) in [(low, middle), (middle + 1, high)] {
    var cuts = choices.cuts
    cuts[axis].limit(cut, first, last)
    @add(cuts, mold, rank)
  }

  false
}

// Looks for a machine that has a block in a box, and would keep it even from the best placement. It
// would keep its blocks from all the later sets too, so those nearby are taken out of the stock.
fn Narrowing.finds_keeper(edit self, scene: Scene, best: Fit, box: Bounds) -> Bool {
  var found = false
  scene.machines.each_meeting(box, (_, machine) => {
    if found or best.outranks(machine) { return }
    found = box.common_with(machine.bounds()).any(at => machine.has_block_at(scene.catalog, at))
    if found { @stock.leave_out(scene.catalog, machine, box.widened(6)) }
  })

  found
}
