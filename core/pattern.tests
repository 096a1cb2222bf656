import ../tests/samples { flat, kiln }
import ./blueprint { Stretch }

test "orientations that look the same are searched only once" {
  expect patterns_of(flat("block", ["B"])).size == 1
  expect patterns_of(flat("bar", ["BB"])).size == 3
  expect patterns_of(flat("torch", ["BI"])).size == 6
  expect patterns_of(kiln()).size == 6
  expect patterns_of(Blueprint { ..kiln(), upright: true }).size == 1
}

test "a blueprint with no symmetry gets every orientation that it allows" {
  screw = Blueprint { ..flat("screw", []), layers: [["BB", " B"], ["  ", " I"]] }
  expect patterns_of(screw).size == 24
  expect patterns_of(Blueprint { ..screw, mirrors: true }).size == 48
  expect patterns_of(Blueprint { ..screw, upright: true }).size == 4
  expect patterns_of(Blueprint { ..screw, upright: true, mirrors: true }).size == 8
}

test "a stretch turns with its slices" {
  fence = Blueprint {
    ..flat("fence", ["B.II"]),
    stretches: [Stretch { axis: :x, at: 0, width: 2, most: 9 }],
  }

  pattern = turned(fence, Orientation { x: :down, y: :east, z: :south })
  expect pattern.symbols == "II.B".bytes
  expect pattern.tracks[1].bands.map(band => band.first) == [2]
}

test "bands repeat in place, or vanish" {
  track = Track {
    slice_count: 5,
    bands: [
      Band { first: 1, width: 2, least: 0, most: 9, stretch: 1 },
      Band { first: 3, width: 1, least: 0, most: 9, stretch: 0 },
    ],
  }

  (repeats, slices) =
    each(([1, 1], "01234"), ([3, 2], "012123334"), ([2, 0], "0334"), ([0, 0], "04"))

  built = List.filled_by(track.length(repeats), offset => "{track.slice_at(repeats, offset)}")
  expect built.join("") == slices
}
