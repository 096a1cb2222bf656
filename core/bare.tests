import ../fixtures/hulls { door_kiln, hut }
import ../tests/samples { flat, kiln }
import ./blueprint { Blueprint, Stretch }

// Returns the fittings of the likeliest bare drawing, each as its symbol and the one under it.
fn fittings_of(drawing: Blueprint) -> List<Text>? {
  drawn = pattern.patterns_of(drawing)[0]
  bare = try candidates_for(drawn).first()
  fittings_in(drawn, bare).map(cell => "{Char(drawn.symbol_at(cell))}{Char(bare.symbol_at(cell))}")
}

fn frame(take rows: List<Text>, most: u16 = 3) -> Blueprint {
  stretches: List<Stretch> = [Stretch { axis: :x, at: 1, most }, Stretch { axis: :z, at: 1, most }]
  Blueprint { ..flat("frame", rows), stretches }
}

test "a door, a doorway and a window are fittings, and a chimney isn't" {
  expect fittings_of(kiln()) == [] and fittings_of(door_kiln()) == ["DB"]
  expect fittings_of(hut()) == [".B", ".B", "GB"]
}

test "a lone corner is a fitting, whether it's a block or air" {
  expect fittings_of(frame(["IBB", "B.B", "BB."])) == ["IB", ".B"]
}

test "there may be four fittings, but not five" {
  expect fittings_of(frame(["BBI.B", "B...B", "BB.IB"]))?.size == 4
  expect fittings_of(frame(["BBI.IB", "B....B", "BB.IBB"])) is none
}

test "a cell that's repeated is no fitting, and nor is a space" {
  expect fittings_of(frame(["BBBB", "B.IB", "BBBB"])) is none
  expect fittings_of(frame(["BB B", "B..B", "BBBB"])) is none
}
