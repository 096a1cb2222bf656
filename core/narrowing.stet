// Finds a blueprint's best placements without going through the others. In ground of its walls'
// material there are millions, if it may hold anything.
//
// This takes a whole set of placements at once, as a range for each cut of a mold. It drops the set
// if the blocks that they all need are wrong, or if a piece has nowhere to go, and otherwise halves
// one of the ranges. The set that may have the best placement always goes next.
import ./catalog { BlueprintId }
import ./grid { column_axis, row_axis }
import ./mold { Lane, Mold, Molds, Piece, max_cuts }
import ./placement { Fit, Placement, Rank }
import ./run { PackedRepeats, max_length }
import ./scene { Scene }
import ./space { AxisIndex, Bounds, Vector, by_axis, max_coordinate, min_coordinate }
import ./stock { Stock, Supply }

// The first and the last place that each cut of one axis may have, counted from `origin`, and the
// greatest length that each run may have.
data Cuts {
  origin: Int,
  first: [i8; max_cuts] = [-max_length; max_cuts],
  last: [i8; max_cuts] = [2 * max_length; max_cuts],
  most: [i8; max_cuts] = [0; max_cuts],
}

fn Cuts.new(lane: Lane, origin: Int) -> Cuts {
  var cuts = Cuts { origin }
  for n, run in lane.runs { cuts.most[n] = i8(run.most) }
  cuts.limit(0, min_coordinate, max_coordinate)
  cuts.limit(lane.runs.size, min_coordinate, max_coordinate + 1)
  cuts
}

inline fn Cuts.lowest(self, cut: Int) -> Int { @origin + Int(@first[cut]) }

inline fn Cuts.highest(self, cut: Int) -> Int { @origin + Int(@last[cut]) }

// Keeps a cut within these coordinates. `settle` has to follow.
inline fn Cuts.limit(edit self, cut: Int, low: Int, high: Int) {
  @first[cut] = i8(max(@lowest(cut), low) - @origin)
  @last[cut] = i8(min(@highest(cut), high) - @origin)
}

// Keeps just the places that the runs between the cuts allow. Returns false if none is left.
fn Cuts.settle(edit self, lane: Lane) -> Bool {
  for n, run in lane.runs {
    @limit(n + 1, @lowest(n) + run.least, @highest(n) + Int(@most[n]))
    if @first[n + 1] > @last[n + 1] { return false }
  }

  for n, run in reverse lane.runs {
    @limit(n, @lowest(n + 1) - Int(@most[n]), @highest(n + 1) - run.least)
  }

  @first[0] <= @last[0]
}

// Returns the most slices of each kind that there can be, and the fewest repeats.
fn Cuts.at_best(self, lane: Lane) -> ([Int; max_cuts], PackedRepeats) {
  var lengths = [0; max_cuts], repeats: PackedRepeats = 0

  // By kind, the fewest slices of other kinds that have come since its first run.
  var between = [0; max_cuts]
  for n, run in lane.runs {
    (kind, least) = (lane.kinds[n], max(run.least, @lowest(n + 1) - @highest(n)))
    repeats |= run.repeats_for(least)
    for other in 0..n { between[other] += least * Int(other != kind) }

    // The runs on the two sides of a door can't both be at their longest.
    lengths[kind] = min(
      lengths[kind] + min(Int(@most[n]), @highest(n + 1) - @lowest(n)),
      @highest(n + 1) - @lowest(kind) - between[kind],
    )
  }

  (lengths, repeats)
}

// A set of one pattern's placements. None of them beats `best`, and if there's just one, it's that.
data Choices { cuts: [Cuts; 3], best: Fit }

fn Choices.new(cuts: [Cuts; 3], mold: Mold, rank: Rank) -> Choices {
  [(xs, x_repeats), (ys, y_repeats), (zs, z_repeats)] =
    by_axis(axis => cuts[axis].at_best(mold.lanes[axis]))
  block_count = mold.blocks.sum(kinds => xs[kinds[0]] * ys[kinds[1]] * zs[kinds[2]])
  bounds = Bounds {
    low: by_axis(axis => cuts[axis].lowest(0)),
    high: by_axis(axis => cuts[axis].highest(mold.lanes[axis].runs.size) - 1),
  }

  repeats = x_repeats | y_repeats | z_repeats
  Choices {
    cuts,
    best: Fit { rank: Rank { ..rank, block_count, low: bounds.low }, bounds, repeats },
  }
}

fn is_better(a: Choices, b: Choices) -> Bool { a.best.beats(b.best) }

// Returns the blocks that a piece has in every placement.
inline fn Choices.core_of(self, piece: Piece) -> Bounds {
  Bounds {
    low: by_axis(axis => @cuts[axis].highest(piece.from[axis])),
    high: by_axis(axis => @cuts[axis].lowest(piece.to[axis]) - 1),
  }
}

// Returns those that it has in any.
inline fn Choices.room_of(self, piece: Piece) -> Bounds {
  Bounds {
    low: by_axis(axis => @cuts[axis].lowest(piece.from[axis])),
    high: by_axis(axis => @cuts[axis].highest(piece.to[axis]) - 1),
  }
}

// Returns the axis and the number of the cut that has the most places left, if any has several.
// With a piece, only its own cuts count.
fn Choices.widest_cut(self, mold: Mold, piece: Piece?) -> (AxisIndex, Int)? {
  var widest: (AxisIndex, Int)? = none, most = 0
  for axis, lane in mold.lanes {
    for cut in 0..=lane.runs.size {
      if piece is some(own) and cut != own.from[axis] and cut != own.to[axis] { continue }
      width = @cuts[axis].highest(cut) - @cuts[axis].lowest(cut)
      if width > most { (widest, most) = ((axis, cut), width) }
    }
  }

  widest
}

// Keeps the placements in which the box between some cuts meets a focus.
fn meeting(take cuts: [Cuts; 3], from: Vector, to: Vector, focus: Bounds) -> [Cuts; 3] {
  for axis, edit own in cuts {
    own.limit(from[axis], min_coordinate, focus.high[axis])
    own.limit(to[axis], focus.low[axis] + 1, max_coordinate + 1)
  }

  cuts
}

// Drops some of those in which a piece is larger than its supply, or reaches beyond that, by more
// than `spare` blocks. It's at least `size` in all of them.
fn trimmed(
  take cuts: [Cuts; 3],
  mold: Mold,
  piece: Piece,
  size: Vector,
  supply: Supply,
  spare: Int,
) -> [Cuts; 3] {
  for axis, edit own in cuts {
    area = size[column_axis(axis)] * size[row_axis(axis)]
    extra = (supply.count + spare) / area - piece.least[axis]
    for n in piece.from[axis]..piece.to[axis] {
      own.most[n] = i8(min(Int(own.most[n]), mold.lanes[axis].runs[n].least + extra))
    }

    if area * size[axis] <= spare { continue }
    own.limit(piece.from[axis], supply.bounds.low[axis] - spare / area, max_coordinate + 1)
    own.limit(piece.to[axis], min_coordinate, supply.bounds.high[axis] + 1 + spare / area)
  }

  cuts
}

// A search that's under way, with the sets that it has yet to look at. The blocks mustn't change
// while it lasts.
pub type Narrowing {
  molds: Molds,
  focus: Bounds,
  // How many wrong blocks its placements have. With any, they're near misses.
  misfits: Int,
  stock: Stock,
  open: Heap<Choices> = Heap(),
}

// Starts a search for the matches whose boxes meet a focus of up to `max_length` blocks each way.
// With any misfits the focus is one block, and it has to be one of their cells.
pub fn Narrowing.new(
  scene: Scene,
  id: BlueprintId,
  molds: Molds,
  focus: Bounds,
  misfits: Int = 0,
) -> Narrowing {
  var search = Narrowing { molds, focus, misfits, stock: Stock.new(focus.widened(max_length)) }

  for pattern_index, mold in molds {
    cuts = by_axis(axis => Cuts.new(mold.lanes[axis], focus.low[axis]))
    ends = by_axis(axis => mold.lanes[axis].runs.size)
    search.add(meeting(cuts, [0; 3], ends, focus), mold, Rank {
      ..scene.catalog.base_rank(id),
      pattern_index,
    })
  }

  search
}

fn Narrowing.add(edit self, take cuts: [Cuts; 3], mold: Mold, rank: Rank) {
  for axis, lane in mold.lanes {
    if not cuts[axis].settle(lane) { return }
  }

  @open.push(Choices(cuts, mold, rank), is_better)
}

// Returns the best that's left, of those that are loaded and need no block that a machine keeps.
pub fn Narrowing.next(edit self, scene: Scene) -> Fit? {
  while not @is_over() {
    if @step(scene) is some(found) { return found }
  }

  none
}

pub fn Narrowing.is_over(self) -> Bool { @open.is_empty() }

// Looks at the most promising set. If that's just one placement, and it will do, this returns it.
// Otherwise it puts back the parts of the set that may have one.
pub fn Narrowing.step(edit self, scene: Scene) -> Fit? {
  choices = try @open.pop(is_better)
  molds = copy @molds
  mold = molds[choices.best.rank.pattern_index]
  match @weigh(scene, choices, mold) {
    :hopeless => {}
    :too_wide(cuts) => @add(cuts, mold, choices.best.rank)
    :possible(_, _) if @may_miss_focus(choices, mold) => @split_by_piece(choices, mold)
    :possible(spare, scarcest) => match choices.widest_cut(mold, scarcest) {
      some((axis, cut)) => @halve(choices, mold, axis, cut)
      none => if spare == 0 { return choices.best }
    }
  }

  none
}

// What the blocks say about a set of placements.
type Verdict =
  | hopeless
  // Only those within these cuts can do.
  | too_wide([Cuts; 3])
  // This has how many of the misfits aren't accounted for, and the piece that has the least to be
  // made of, since settling its place rules out the most.
  | possible(Int, Piece?)

// Holds each piece against the stock: the blocks that it's sure to need, and then its whole room.
inline fn Narrowing.weigh(edit self, scene: Scene, choices: Choices, mold: Mold) -> Verdict {
  var spare = @misfits, scarcest: Piece? = none, lowest_share = 1.0
  for piece in mold.pieces {
    (core, room) = (choices.core_of(piece), choices.room_of(piece))
    var wrong = 0
    if not core.is_empty() {
      wrong = core.volume() - @stock.supply_in(scene.grid, core, piece.plane).count
      if wrong > spare or @is_barred(scene, choices.best, piece, core) { return :hopeless }
    }

    size = by_axis(axis => max(piece.least[axis], core.length(axis)))
    if core != room and not size.has(0) {
      supply = @stock.supply_in(scene.grid, room, piece.plane)
      wrong = max(wrong, size[0] * size[1] * size[2] - supply.count)
      if wrong > spare { return :hopeless }

      if supply.count + spare < room.volume() {
        cuts = trimmed(choices.cuts, mold, piece, size, supply, spare)
        if cuts != choices.cuts { return :too_wide(cuts) }
      }

      share = F64(supply.count) / F64(room.volume())
      if 0.0 < share < lowest_share { (scarcest, lowest_share) = (piece, share) }
    }

    spare -= wrong
  }

  :possible(spare, scarcest)
}

// A near miss has to have a cell at the focus, and not just a space.
inline fn Narrowing.may_miss_focus(self, choices: Choices, mold: Mold) -> Bool {
  @misfits > 0 and not mold.pieces.any(piece => choices.core_of(piece).contains(@focus))
}

// Adds, for each piece, the placements in which that one is at the focus.
fn Narrowing.split_by_piece(edit self, choices: Choices, mold: Mold) {
  for piece in mold.pieces {
    @add(meeting(choices.cuts, piece.from, piece.to, @focus), mold, choices.best.rank)
  }
}

// Adds the placements that have a cut in the first half of its range, and then the others.
inline fn Narrowing.halve(edit self, choices: Choices, mold: Mold, axis: AxisIndex, cut: Int) {
  (low, high) = (choices.cuts[axis].lowest(cut), choices.cuts[axis].highest(cut))
  middle = (low + high) >> 1
  for (first, last) in [(low, middle), (middle + 1, high)] {
    var cuts = choices.cuts
    cuts[axis].limit(cut, first, last)
    @add(cuts, mold, choices.best.rank)
  }
}

// Whether a placement has to do without a machine's blocks.
fn Narrowing.gives_way_to(self, machine: Placement, fit: Fit) -> Bool {
  if @misfits > 0 { machine.keeps_blocks_from_hint(fit.rank) } else { not fit.outranks(machine) }
}

// How far around a part a machine's blocks are taken out of the stock. That goes a block at a time,
// so the whole of a large machine would be slow. But with no margin the next sets run into the same
// machine, which made crowded ground three times as slow. Any margin gives the same answers.
const nearby = 6

// Whether a part of a piece isn't loaded, or has a block that a machine would keep even from the
// best placement. That machine would keep its blocks from all the later sets too, so those nearby
// are taken out of the stock.
fn Narrowing.is_barred(edit self, scene: Scene, best: Fit, piece: Piece, part: Bounds) -> Bool {
  var found = scene.grid.loaded.lacks_any(part, _ => true)
  if piece.plane.allows_air { return found }
  scene.machines.each_meeting(part, (_, machine) => {
    if found or not @gives_way_to(machine, best) { return }
    found = part.common_with(machine.bounds()).any(at => machine.has_block_at(scene.catalog, at))
    if found {
      @stock.leave_out(scene.catalog, machine, part.widened(nearby))
    }
  })

  found
}
