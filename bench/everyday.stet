// Holds some everyday blueprints to the times that README.md gives, in ground of their own
// material. test/everyday.sh runs it.
import multiblock { Axis, Block, Blueprint, Key, Point, Section, Stretch, World }
import ./sites {
  catalog_of, check, dig_and_refill, filled, forms_first, hollow, reload, stone, streamed_ground,
  timed,
}

const door = 2

const legend: List<Key> = [
  Key { symbol: 'B', any_of: [stone] },
  Key { symbol: 'D', any_of: [door] },
]

// Its door slides along one wall, and it may hold anything.
fn house() -> Blueprint {
  slab: List<Text> = ["BBBBB", "BBBBB", "BBBBB"]
  Blueprint {
    name: "house",
    layers: [slab, ["BBDBB", "B   B", "BBBBB"], ["BBBBB", "B   B", "BBBBB"], slab],
    legend,
    stretches: [
      Stretch { axis: :x, at: 1, least: 0, most: 6 },
      Stretch { axis: :x, at: 3, least: 0, most: 6 },
      Stretch { axis: :y, at: 2, least: 0, most: 12 },
      Stretch { axis: :z, at: 1, most: 13 },
    ],
    upright: true,
  }
}

fn house_on_the_ground() {
  var world = streamed_ground(house())
  for y in [31, 16] {
    dig_and_refill("no house", edit world, Point(24, y, 24), 1ms)
  }

  (low, high) = (Point(20, 32, 20), Point(26, 36, 26))
  events = world.set_all(hollow(low, high) + [Block { at: Point(23, 33, 20), material: door }])
  check("the house forms", forms_first(events, low, high, 170))
  for y in [31, 16] {
    dig_and_refill("under a house", edit world, Point(24, y, 24), 1ms)
  }

  reload("under a house", edit world, Section(1, 1, 1), 30ms)
}

fn house_in_the_ground() {
  var world = streamed_ground(house())
  events = world.set(Point(24, 1, 0), door)
  check("the house forms", forms_first(events, Point(17, 0, 0), Point(31, 14, 14), 1178))
  check("it's damaged", world.set(Point(24, 1, 0), stone) is [:broken(_, :damaged)])
}

// Its inside is drawn as spaces, and its chimney has to be of the second material.
fn kiln() -> Blueprint {
  slab = List.filled<Text>(5, "BBBBB")
  walls: List<Text> = ["BBBBB", "B   B", "B   B", "B   B", "BBBBB"]
  var stretches =
    [Axis.x, :z].flat_map(axis => [1, 3].map(at => Stretch { axis, at, least: 0, most: 2 }))
  stretches.extend([Stretch { axis: :y, at: 1, most: 5 }, Stretch { axis: :y, at: 3, most: 3 }])
  Blueprint {
    name: "kiln",
    layers: [slab, walls, slab, ["     ", "     ", "  F  ", "     ", "     "]],
    legend: [Key { symbol: 'B', any_of: [stone, 2] }, Key { symbol: 'F', any_of: [2] }],
    stretches,
  }
}

fn kiln_in_solid_brick() {
  var world = World.unloaded(catalog_of(kiln()))
  bricks = filled(Point(0, 0, 0), Point(15, 15, 15))
  count = timed("load solid brick", edit world, 2ms, (edit trial) => {
    (trial.load([Section(0, 0, 0), Section(0, 1, 0)], bricks) catch e { panic("{e}") }).size
  })

  check("the load reports nothing", count == 0)
  dig_and_refill("no chimney", edit world, Point(8, 8, 8), 100us)
  events = world.set(Point(8, 16, 8), 2)
  check("the kiln forms", forms_first(events, Point(5, 9, 5), Point(11, 16, 11), 219))
  check(
    "it's resized",
    world.set(Point(8, 17, 8), 2) is [:resized(_, now)] and now.placement.block_count == 220,
  )
}

fn main() {
  house_on_the_ground()
  house_in_the_ground()
  kiln_in_solid_brick()
}
