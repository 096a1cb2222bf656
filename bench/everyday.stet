// Holds some everyday blueprints to the times that README.md gives, in ground of their own
// material. test/everyday.sh runs it.
import multiblock { Block, Blueprint, Key, Point, Section, Stretch }
import ./sites { check, dig_and_refill, forms_first, hollow, reload, stone, streamed_ground }

const door = 2

const legend: List<Key> = [
  Key { symbol: 'B', any_of: [stone] },
  Key { symbol: 'D', any_of: [door] },
]

// Its door slides along one wall, and it may hold anything.
fn house() -> Blueprint {
  slab: List<Text> = ["BBBBB", "BBBBB", "BBBBB"]
  Blueprint {
    name: "house",
    layers: [slab, ["BBDBB", "B   B", "BBBBB"], ["BBBBB", "B   B", "BBBBB"], slab],
    legend,
    stretches: [
      Stretch { axis: :x, at: 1, least: 0, most: 6 },
      Stretch { axis: :x, at: 3, least: 0, most: 6 },
      Stretch { axis: :y, at: 2, least: 0, most: 12 },
      Stretch { axis: :z, at: 1, most: 13 },
    ],
    upright: true,
  }
}

fn house_on_the_ground() {
  var world = streamed_ground(house())
  for y in [31, 16] {
    dig_and_refill("no house", edit world, Point(24, y, 24), 1ms)
  }

  (low, high) = (Point(20, 32, 20), Point(26, 36, 26))
  events = world.set_all(hollow(low, high) + [Block { at: Point(23, 33, 20), material: door }])
  check("the house forms", forms_first(events, low, high, 170))
  for y in [31, 16] {
    dig_and_refill("under a house", edit world, Point(24, y, 24), 1ms)
  }

  reload("under a house", edit world, Section(1, 1, 1), 30ms)
}

fn house_in_the_ground() {
  var world = streamed_ground(house())
  events = world.set(Point(24, 1, 0), door)
  check("the house forms", forms_first(events, Point(17, 0, 0), Point(31, 14, 14), 1178))
  check("it's damaged", world.set(Point(24, 1, 0), stone) is [:broken(_, :damaged)])
}

fn main() {
  house_on_the_ground()
  house_in_the_ground()
}
