// Holds some everyday blueprints to the times that NOTES.md gives, in ground of their own
// material. test/everyday.sh runs it.
import multiblock { Axis, Block, Blueprint, Event, Key, Point, Section, Stretch, World, air }
import ../fixtures/blocks { filled, hollow }
import ../fixtures/house { door, ground, house, legend, stone, streamed_ground }
import ../fixtures/hulls
import ../fixtures/worlds { catalog_of, world_of }
import ./sites { blast, hints, check, set_quietly, dig_and_refill, forms_first, reload, timed }

fn house_on_the_ground() {
  var world = streamed_ground(house())
  for y in [31, 16] {
    dig_and_refill("no house", edit world, Point(24, y, 24), 1ms)
  }

  (low, high) = (Point(20, 32, 20), Point(26, 36, 26))
  events =
    world.set_all(hollow([7, 5, 7], stone, low) + [Block { at: Point(23, 33, 20), material: door }])
  check("the house forms", forms_first(events, low, high, 170))
  for y in [31, 16] {
    dig_and_refill("under a house", edit world, Point(24, y, 24), 1ms)
  }

  reload("under a house", edit world, Section(1, 1, 1), 30ms)
}

fn house_in_the_ground() {
  var world = streamed_ground(house())
  events = world.set(Point(24, 1, 0), door)
  check("the house forms", forms_first(events, Point(17, 0, 0), Point(31, 14, 14), 1178))
  check("it's damaged", world.set(Point(24, 1, 0), stone) is [:broken(_, :damaged)])
}

// It's drawn at its full size.
fn room() -> Blueprint {
  hulls.full_size_room([24, 24, 24], [([12, 1, 0], 'D')], legend)
}

fn digging_with_a_room() {
  var world = world_of([room()])
  _ = world.set(Point(0, 0, 0), 7)
  set_quietly("a lone block", edit world, Point(0, 0, 0), air, 100us)
  blast("lone blocks", edit world, 10ms)
  _ = world.set_all(filled([48, 1, 48], stone))
  _ = world.set(Point(24, 1, 24), stone)
  set_quietly("a brick on a floor", edit world, Point(24, 1, 24), air, 1ms)
}

fn clearing_a_room() {
  var world = world_of([room()])
  (low, high, inside) = (Point(0, 0, 0), Point(23, 23, 23), Point(12, 12, 12))
  others = [Block { at: Point(12, 1, 0), material: door }, Block { at: inside, material: 7 }]
  check("nothing forms yet", world.set_all(hollow([24; 3], stone) + others) == [])
  check("the room forms", forms_first(world.set(inside, air), low, high, 3176))
}

// Its inside is drawn as spaces, and its chimney has to be of the second material.
fn kiln() -> Blueprint {
  slab = List.filled<Text>(5, "BBBBB")
  walls: List<Text> = ["BBBBB", "B   B", "B   B", "B   B", "BBBBB"]
  var stretches =
    [Axis.x, :z].flat_map(axis => [1, 3].map(at => Stretch { axis, at, least: 0, most: 2 }))
  stretches.extend([Stretch { axis: :y, at: 1, most: 5 }, Stretch { axis: :y, at: 3, most: 3 }])
  Blueprint {
    name: "kiln",
    layers: [slab, walls, slab, ["     ", "     ", "  F  ", "     ", "     "]],
    legend: [Key { symbol: 'B', any_of: [stone, 2] }, Key { symbol: 'F', any_of: [2] }],
    stretches,
  }
}

fn kiln_in_solid_brick() {
  var world = World.unloaded(catalog_of([kiln()]))
  bricks = filled([16; 3], stone)
  count = timed("load solid brick", edit world, 2ms, (edit trial) => {
    (trial.load([Section(0, 0, 0), Section(0, 1, 0)], bricks) catch e { panic("{e}") }).size
  })

  check("the load reports nothing", count == 0)
  dig_and_refill("no chimney", edit world, Point(8, 8, 8), 100us)
  events = world.set(Point(8, 16, 8), 2)
  check("the kiln forms", forms_first(events, Point(5, 9, 5), Point(11, 16, 11), 219))
  check(
    "it's resized",
    world.set(Point(8, 17, 8), 2) is [:resized(_, now)] and now.placement.block_count == 220,
  )
}

// It has a controller on one corner, and may hold anything.
fn box() -> Blueprint {
  Blueprint {
    name: "box",
    layers: [["DBB", "BBB", "BBB"], ["BBB", "B B", "BBB"], ["BBB", "BBB", "BBB"]],
    legend,
    stretches: Axis.all.map(axis => Stretch { axis, at: 1, most: 22 }),
  }
}

fn hints_for_a_box() {
  var world = world_of([box()])
  check("nothing forms", world.set_all(ground()) == [])
  (low, high) = (Point(1, 8, 1), Point(24, 31, 24))
  for max_changes in [1, 2, 8] {
    [miss] = hints("bare ground", edit world, high, max_changes, 10ms) else panic("there's one")
    built = miss.placement
    check("it's the largest", (built.low, built.high, built.block_count) == (low, high, 3176))
    check(
      "it lacks its controller",
      miss.changes is [only] and only.at == low and only.any_of == [door],
    )
  }
}

fn pad() -> Blueprint {
  stretches = [Axis.x, :z].map(axis => Stretch { axis, at: 0, least: 3, most: 24 })
  Blueprint { name: "pad", layers: [["B"]], legend, stretches }
}

// Counts the machines that are damaged, displaced and formed, and all the events.
fn tally(events: [Event]) -> [Int; 4] {
  [
    events.count(event => event is :broken(_, :damaged)),
    events.count(event => event is :broken(_, :displaced)),
    events.count(event => event is :formed(_)),
    events.size,
  ]
}

fn pads_in_thick_ground() {
  var world = world_of([pad()])
  pasted = world.set_all(filled([48; 3], stone))
  check("192 pads form", tally(pasted) == [0, 0, 192, 192])
  for (material, expected) in [(air, [1, 95, 96, 192]), (stone, [0, 96, 96, 192])] {
    var events = List<Event>()
    _ = timed("pads, a {material} at (3, 3, 3)", edit world, 100ms, (edit trial) => {
      events = trial.set(Point(3, 3, 3), material)
      events.size
    })

    check("half of them give way to others", tally(events) == expected)
  }
}

fn main() {
  house_on_the_ground()
  house_in_the_ground()
  digging_with_a_room()
  clearing_a_room()
  kiln_in_solid_brick()
  hints_for_a_box()
  pads_in_thick_ground()
}
