import ../tests/samples { brick, flat, kiln }
import ./blueprint { Stretch }
import ./grid { Planes }

fn first_pattern(drawing: Blueprint) -> Pattern { pattern.patterns_of(drawing)[0] }

test "a kiln's outline is just a box, and its chimney is the only detail" {
  outline = outline_of(first_pattern(kiln()))
  expect outline.pattern.symbols
    == ["BBBBBBBBB", "BBBB.BBBB", "BBBBBBBBB", "         "].join("").bytes
  expect outline.pattern.tracks[0].bands
    == [Band { first: 1, width: 1, least: 1, most: 5, stretch: 0 }]
  expect outline.details == [[2, 3, 2]]
}

test "a slide that's most of the blueprint stays in its outline" {
  stretches = [0, 2].map(at => Stretch { axis: :x, at, most: 3 })
  full = first_pattern(Blueprint { ..flat("rail", ["BIB"]), stretches })
  expect outline_of(full) == whole(full)
}

test "filling in tries each place for the chimney, and counts what it lacks" {
  full = first_pattern(kiln())
  var grid = Grid.new(Planes.new()), seen = List<(List<Int>, Int)>()
  _ = grid.replace([3, 3, 1], brick)
  found = Found { low: [0, 0, 0], repeats: [4, 0, 1, 1, 2, 0], misfits: 1 }
  _ = outline_of(full).fill_in(kiln(), full, grid, found, 2, (take filled) => {
    seen.push((filled.repeats, filled.misfits))
    2
  })

  expect seen == [
    ([1, 2, 1, 1, 0, 1], 2),
    ([2, 1, 1, 1, 0, 1], 1),
    ([1, 2, 1, 1, 1, 0], 2),
    ([2, 1, 1, 1, 1, 0], 2),
  ]
}
