// Finds the best placement of a mold without going through the others. In ground of its walls'
// material there are millions, if it may hold anything.
//
// This takes a whole set of placements at once, as a range for each cut. It drops the set if the
// blocks that they all need are wrong, if a piece has nowhere to go, or if none of them could beat
// the best so far. Otherwise it halves one of the ranges.
import ./catalog { BlueprintId }
import ./closest { Closest, Scene }
import ./mold { Lane, Mold, Piece, max_cuts }
import ./placement { Fit, Rank }
import ./run { PackedRepeats, max_length }
import ./space { AxisIndex, Bounds, Vector, by_axis, max_coordinate, min_coordinate }
import ./views { View }

// The first and the last coordinate that each cut of one axis may be at.
data Cuts { first: [Int; max_cuts], last: [Int; max_cuts] }

// Keeps just the coordinates that the runs between the cuts allow. Returns false if none is left.
fn Cuts.settle(edit self, lane: Lane) -> Bool {
  for n, run in lane.runs {
    @first[n + 1] = max(@first[n + 1], @first[n] + run.least)
    @last[n + 1] = min(@last[n + 1], @last[n] + run.most)
    if @first[n + 1] > @last[n + 1] { return false }
  }

  for n, run in reverse lane.runs {
    @first[n] = max(@first[n], @first[n + 1] - run.most)
    @last[n] = min(@last[n], @last[n + 1] - run.least)
  }

  @first[0] <= @last[0]
}

// Returns the most slices of each look that there can be, and the fewest repeats.
fn Cuts.at_best(self, lane: Lane) -> ([Int; max_cuts], PackedRepeats) {
  var lengths = [0; max_cuts], repeats: PackedRepeats = 0, least_before = [0; max_cuts]
  var of_others = [0; max_cuts]
  for n, run in lane.runs {
    (look, least) = (lane.looks[n], max(run.least, @first[n + 1] - @last[n]))
    least_before[n + 1] = least_before[n] + least
    of_others[look] += least
    repeats |= run.repeats_for(least)

    // The runs on the two sides of a door can't both be at their longest.
    room =
      @last[n + 1] - @first[look] - (least_before[n + 1] - least_before[look] - of_others[look])
    lengths[look] = min(lengths[look] + min(run.most, @last[n + 1] - @first[n]), room)
  }

  (lengths, repeats)
}

// A set of one mold's placements, by axis.
type Choices = [Cuts; 3]

// Returns the blocks that a piece has in every placement.
inline fn core_of(choices: Choices, piece: Piece) -> Bounds {
  Bounds {
    low: by_axis(axis => choices[axis].last[piece.from[axis]]),
    high: by_axis(axis => choices[axis].first[piece.to[axis]] - 1),
  }
}

// Returns those that it has in any.
inline fn room_of(choices: Choices, piece: Piece) -> Bounds {
  Bounds {
    low: by_axis(axis => choices[axis].first[piece.from[axis]]),
    high: by_axis(axis => choices[axis].last[piece.to[axis]] - 1),
  }
}

// A search of one pattern. `rank` has what its placements' ranks have in common.
data Narrowing { scene: Scene, view: View, mold: read Mold, rank: Rank }

// Offers the placements whose boxes meet a focus, which may be up to 16 blocks each way.
pub fn offer_meeting(
  scene: Scene,
  id: BlueprintId,
  molds: [Mold],
  focus: Bounds,
  edit closest: Closest,
) {
  view = scene.grid.view(by_axis(axis => (focus.low[axis] + focus.high[axis]) >> 1))
  for pattern_index, mold in molds {
    search = Narrowing {
      scene,
      view,
      mold,
      rank: Rank { ..scene.catalog.base_rank(id), pattern_index },
    }

    search.start([0; 3], by_axis(axis => mold.lanes[axis].runs.size), focus, edit closest)
  }
}

// Offers the placements in which the box between these cuts meets the focus.
fn Narrowing.start(self, from: Vector, to: Vector, focus: Bounds, edit closest: Closest) {
  var choices = by_axis(axis => Cuts {
    first: [max(focus.low[axis] - max_length, min_coordinate); max_cuts],
    last: [min(focus.high[axis] + max_length, max_coordinate + 1); max_cuts],
  })

  for axis, lane in @mold.lanes {
    choices[axis].last[from[axis]] = focus.high[axis]
    choices[axis].first[to[axis]] = focus.low[axis] + 1
    if not choices[axis].settle(lane) { return }
  }

  @narrow(choices, @best_of(choices), edit closest)
}

// No placement beats this. If only one is left, it's that one.
fn Narrowing.best_of(self, choices: Choices) -> Fit {
  [(xs, x_repeats), (ys, y_repeats), (zs, z_repeats)] =
    by_axis(axis => choices[axis].at_best(@mold.lanes[axis]))
  block_count = @mold.blocks.sum(looks => xs[looks[0]] * ys[looks[1]] * zs[looks[2]])
  bounds = Bounds {
    low: by_axis(axis => choices[axis].first[0]),
    high: by_axis(axis => choices[axis].last[@mold.lanes[axis].runs.size] - 1),
  }

  Fit {
    rank: Rank { ..@rank, block_count, low: bounds.low },
    bounds,
    repeats: x_repeats | y_repeats | z_repeats,
  }
}

// allow(may-not-terminate): each call narrows a range, and there are at most 48 of up to 64 blocks.
fn Narrowing.narrow(self, take choices: Choices, best: Fit, edit closest: Closest) {
  var misfits = 0, scarcest: Piece? = none, lowest_share = 2.0
  for piece in @mold.pieces {
    if not closest.would_take(best, max(misfits, closest.fewest)) { return }
    (core, room) = (core_of(choices, piece), room_of(choices, piece))
    var wrong = 0
    if not core.is_empty() {
      wrong = core.volume() - @scene.grid.fits_in(@view, core, piece.plane).count
      if misfits + wrong > closest.limit or @is_barred(core, piece, best, closest) { return }
    }

    if core != room and not room.is_empty() {
      fits = @scene.grid.fits_in(@view, room, piece.plane)
      [x, y, z] = by_axis(axis => max(piece.least[axis], core.length(axis)))
      wrong = max(wrong, x * y * z - fits.count)

      // With no misfit to spare, the piece can only be where its material is.
      if misfits == closest.limit and wrong == 0 and x * y * z > 0 and fits.bounds != room {
        if @confine(edit choices, piece, fits.bounds) {
          @narrow(choices, @best_of(choices), edit closest)
        }

        return
      }

      share = if fits.count == 0 { 1.0 } else { F64(fits.count) / F64(room.volume()) }
      if share < lowest_share { (scarcest, lowest_share) = (piece, share) }
    }

    misfits += wrong
  }

  if not closest.would_take(best, max(misfits, closest.fewest)) { return }
  widest = @widest_cut(choices, if lowest_share < 1.0 { scarcest } else { none })
  (axis, cut) = widest else return closest.offer(@scene, best, misfits)
  middle = (choices[axis].first[cut] + choices[axis].last[cut]) >> 1
  var low = choices, high = choices
  (low[axis].last[cut], high[axis].first[cut]) = (middle, middle + 1)
  _ = low[axis].settle(@mold.lanes[axis])
  _ = high[axis].settle(@mold.lanes[axis])
  (of_low, of_high) = (@best_of(low), @best_of(high))
  if of_high.beats(of_low) {
    @narrow(high, of_high, edit closest)
    @narrow(low, of_low, edit closest)
  } else {
    @narrow(low, of_low, edit closest)
    @narrow(high, of_high, edit closest)
  }
}

// Keeps the placements that have a piece inside a box. Returns false if none is left.
fn Narrowing.confine(self, edit choices: Choices, piece: Piece, box: Bounds) -> Bool {
  for axis, lane in @mold.lanes {
    choices[axis].first[piece.from[axis]] = box.low[axis]
    choices[axis].last[piece.to[axis]] = box.high[axis] + 1
    if not choices[axis].settle(lane) { return false }
  }

  true
}

// Whether a part of a piece isn't loaded, or has a block that a machine would keep even from the
// best placement.
fn Narrowing.is_barred(self, part: Bounds, piece: Piece, best: Fit, closest: Closest) -> Bool {
  var is_barred = @scene.grid.loaded.lacks_any(part, _ => true)
  if piece.plane.allows_air { return is_barred }
  @scene.machines.each_meeting(part, (_, machine) => {
    is_barred = is_barred
      or (closest.must_yield(best, machine)
        and part.common_with(machine.bounds()).any(at => machine.has_block_at(@scene.catalog, at)))
  })

  is_barred
}

// Returns the axis and the number of the cut that has the most choice left, if any has some. With
// a piece, only its own cuts count.
fn Narrowing.widest_cut(self, choices: Choices, piece: Piece?) -> (AxisIndex, Int)? {
  var widest: (AxisIndex, Int)? = none, most = 0
  for axis, lane in @mold.lanes {
    for cut in 0..=lane.runs.size {
      if piece is some(own) and cut != own.from[axis] and cut != own.to[axis] { continue }
      choice = choices[axis].last[cut] - choices[axis].first[cut]
      if choice > most { (widest, most) = ((axis, cut), choice) }
    }
  }

  widest
}
