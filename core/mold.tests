import ../fixtures/hulls { door_kiln }
import ../tests/samples { flat }
import ./blueprint { Stretch }

fn first_mold(drawing: Blueprint) -> Mold {
  var planes = Planes.new()
  mold_of(drawing, pattern.patterns_of(drawing)[0], edit planes)
}

test "slices that look alike make one run, and a wall is cut around its door" {
  gate = Blueprint {
    ..flat("gate", ["BBBIBB", "B    B", "BBBBBB"]),
    stretches: [
      Stretch { axis: :x, at: 1, most: 4 },
      Stretch { axis: :x, at: 4, least: 0, most: 2 },
    ],
  }

  mold = first_mold(gate)
  expect mold.lanes[0].runs.map(run => (run.least, run.most))
    == [(1, 1), (2, 5), (1, 1), (0, 2), (1, 1)]
  expect mold.lanes[0].kinds == [0, 1, 2, 1, 0]
  expect mold.pieces[0].from == [2, 0, 0] and mold.pieces[0].to == [3, 1, 1]
}

test "the pieces have each cell once" {
  kiln = door_kiln()
  var cells = List<Vector>()
  for piece in first_mold(kiln).pieces {
    space.each_between(piece.from, by_axis(axis => piece.to[axis] - 1), runs => cells.push(runs))
  }

  // No two of its slices are alike, and its top layer only has the chimney.
  expect cells.size == 5 * 4 * 5 + 1 and Set.of(cells).size == cells.size
}
