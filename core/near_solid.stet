// Finds a solid blueprint's closest near miss, by counting the gaps in the rows of a window.
import ./catalog { BlueprintId }
import ./closest { Closest }
import ./grid { column_axis, row_axis }
import ./placement { Fit, Rank }
import ./run { Run, Runs }
import ./scene { Scene }
import ./solid { Solid, Window }
import ./space { Bounds, Vector, by_axis, span }
import ./survey { Survey }

// This is more than any window has blocks.
const out_of_the_question = 1 << 20

// The survey has to have the blueprint's ink loaded.
pub simd fn search(
  scene: Scene,
  survey: Survey,
  id: BlueprintId,
  shape: Solid,
  edit closest: Closest<Fit>,
) {
  at = survey.at
  focus = Bounds { low: at, high: at }
  var present = Window.new(), taken = Window.new()
  for pattern_index, runs in shape.patterns {
    if not shape.may_fit(pattern_index, survey, closest.limit) { continue }
    around = solid.surroundings(runs, focus)
    present.cover(around, solid.thinnest_axis(runs))
    present.load(scene.grid, shape.plane)
    taken.cover(around, present.axis)
    scene.machines.each_meeting(around, (_, machine) => {
      if machine.blueprint == id { taken.set_box(machine.bounds(), true) }
    })

    rank = Rank { ..scene.catalog.base_rank(id), pattern_index }
    Boxes { scene, runs, present, taken, rank, center: present.local(at) }.offer_all(edit closest)
  }
}

// The placements of one pattern that have the block at `center`. `taken` has the blocks of the same
// blueprint's machines, and `rank` has what the placements' ranks have in common.
data Boxes {
  scene: Scene,
  runs: read Runs,
  present: read Window,
  taken: read Window,
  rank: Rank,
  center: Vector,
}

// Visits the ranges that a run allows, which start by `latest` and reach `earliest`. `visit`
// returns false if a range has too many misfits, and then those that contain it are mostly passed
// over.
inline fn each_range(run: Run, latest: Int, earliest: Int, visit: fn(Int, Int) -> Bool) {
  var end = latest + run.most
  for first in reverse earliest - run.most + 1..=latest {
    for last in max(earliest, first + run.least - 1)..min(end, first + run.most) {
      if not visit(first, last) {
        end = last
        break
      }
    }
  }
}

simd fn Boxes.offer_all(self, edit closest: Closest<Fit>) {
  (across, down, deep) =
    (@runs[column_axis(@present.axis)], @runs[row_axis(@present.axis)], @runs[@present.axis])
  middle = @center[1]
  (lowest, highest) =
    (@present.local(closest.footholds.low), @present.local(closest.footholds.high))
  latest = by_axis(n => min(@center[n], highest[n]))
  earliest = by_axis(n => max(@center[n], lowest[n]))

  // These have the misfits from the middle row up to each row, and down to it.
  var above = [0; 32], below = [0; 32]
  each_range(across, latest[0], earliest[0], (left, right) => {
    columns = span(left, right)
    var is_possible = false
    each_range(deep, latest[2], earliest[2], (front, back) => {
      (above[0], below[0]) = (0, @misfits_in(middle, columns, front, back))
      if below[0] > closest.limit { return false }

      var ups = 1, downs = 1
      while ups < down.most {
        above[ups] = above[ups - 1] + @misfits_in(middle - ups, columns, front, back)
        if above[ups] + below[0] > closest.limit { break }
        ups += 1
      }

      while downs < down.most {
        below[downs] = below[downs - 1] + @misfits_in(middle + downs, columns, front, back)
        if below[downs] > closest.limit { break }
        downs += 1
      }

      var has_any = false
      area = (right - left + 1) * (back - front + 1)
      for up in reverse 0..ups {
        for low in reverse max(down.least - up - 1, 0)..min(downs, down.most - up) {
          misfits = above[up] + below[low]
          has_any |= misfits <= closest.limit
          volume = area * (up + low + 1)
          if misfits == volume or not closest.may_want(misfits, volume) { continue }
          @offer([left, middle - up, front], [right, middle + low, back], misfits, edit closest)
        }
      }

      is_possible |= has_any
      has_any
    })

    is_possible
  })
}

inline fn Boxes.misfits_in(self, row: Int, columns: u64, front: Int, back: Int) -> Int {
  var count = 0, overlap: u64 = 0
  for layer in front..=back {
    index = layer * @present.rows_per_layer + row
    count += (columns & ~@present.rows[index]).count_ones()
    overlap |= columns & @taken.rows[index]
  }

  if overlap == 0 { count } else { out_of_the_question }
}

fn Boxes.offer(self, low: Vector, high: Vector, misfits: Int, edit closest: Closest<Fit>) {
  bounds = Bounds { low: @present.world(low), high: @present.world(high) }
  rank = Rank { ..@rank, block_count: bounds.volume(), low: bounds.low }
  closest.offer(@scene, Fit { rank, bounds, repeats: solid.repeats_for(@runs, bounds) }, misfits)
}
