import ../tests/samples { brick, flat, kiln }
import ./blueprint { Blueprint, Stretch }
import ./catalog { Catalog }

fn floors_of(take drawing: Blueprint) -> Floors {
  var catalog = Catalog.new()
  id = catalog.register(drawing)
  :hulls(shape, _, _) = catalog.entries[id].for_hints else panic("it has hulls")
  shape.value.floors
}

fn ring() -> Blueprint {
  stretches: List<Stretch> = [
    Stretch { axis: :x, at: 1, most: 20 },
    Stretch { axis: :z, at: 1, most: 20 },
  ]
  Blueprint { ..flat("ring", ["BBB", "B.B", "BBB"]), stretches, upright: true }
}

test "a large ring lacks three blocks for each beam that misses it" {
  floors = floors_of(ring())
  expect [0b110011, 0b111101, 0b111100].map(seen => floors[seen]) == [0, 3, 6]
}

test "a hull that's too small to reach past the cube lacks a lot whatever the beams find" {
  expect floors_of(kiln()).min() == 10
}

test "a beam finds a block as far off as a hull can reach" {
  (side, start, distance) = (each(0..6), each(0..8), each(4, max_length))
  var rings = Catalog.new()
  id = rings.register(ring())
  :hulls(_, inks, _) = rings.entries[id].for_hints else panic("it has hulls")
  var grid = catalog.empty_grid(rings), at = [start + 2; 3]
  at[side / 2] = start + distance * outward(side)
  _ = grid.replace(at, brick)
  seen = Horizon.new(grid, grid.view([start; 3]), [start; 3]).sides_with(inks.presence)
  expect (seen >> side) & 1 == 1
}
