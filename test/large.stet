// Runs the largest machines, and the most tangled competitions, through the built package.
import multiblock {
  Axis, Block, Blueprint, Event, Key, Material, Point, Section, Stretch, World, air,
}
import ../fixtures/blocks { filled, filled_where, hollow, row, sections_between }
import ../fixtures/worlds { world_of }

const brick: Material = 1
const iron: Material = 65535

fn large(take layers: List<List<Text>>, take stretches: List<Stretch>) -> Blueprint {
  legend: List<Key> = [Key { symbol: 'B', any_of: [brick] }, Key { symbol: 'I', any_of: [iron] }]
  Blueprint { name: "large", layers, legend, stretches }
}

// Makes an edit, and panics unless it breaks, resizes and forms this many machines.
fn check(name: Str, broken: Int, resized: Int, formed: Int, make_edit: fn() -> List<Event>) {
  start = Clock.monotonic()
  events = make_edit()
  Console.print("{name}: {Clock.monotonic() - start}")
  if events.size != broken + resized + formed
      or events.count(event => event is :resized(_, _)) != resized
      or events.count(event => event is :formed(_)) != formed {
    panic("those weren't the expected events")
  }
}

// Unloads every section from (-1, 0, 0) to `last`, restarts, and loads them back as one edit.
// Every machine has to be within them.
fn check_restart(take world: World, last: Section, blocks: [Block]) {
  sections = sections_between(Section(-1, 0, 0), last)
  (machines, start) = (world.machines(), Clock.monotonic())
  asleep = world.unload(sections)
  world = World.resume(world.catalog, world.save())
  woken = world.load(sections, blocks)
  Console.print("unload, save, resume and load that: {Clock.monotonic() - start}")
  if asleep.size != machines.size or woken.size != machines.size or world.machines() != machines {
    panic("each machine sleeps and wakes, and that's all")
  }
}

fn longest_rail() {
  most = u16.max_value()
  var world = world_of([large([["IBI"]], [Stretch { axis: :x, at: 1, most }])])
  _ = world.set(Point(-1, 0, 0), iron)
  check("lay the longest rail", 0, 0, 0, () => world.set_all(filled([most, 1, 1], brick)))
  check("cap it", 0, 0, 1, () => world.set(Point(most, 0, 0), iron))
  caps = row([-1, most], iron)
  check_restart(world, Section(4095, 0, 0), filled([most, 1, 1], brick) + caps)
  check("lengthen it", 1, 0, 0, () => world.set(Point(most, 0, 0), brick))
  check("cap it one block too far", 0, 0, 0, () => world.set(Point(Int(most) + 1, 0, 0), iron))
  check("follow its near miss", 0, 0, 1, () => {
    change = world.near_misses(Point(-1, 0, 0), 1)[0].changes[0]
    if change.at.x != most { panic("the longest rail is the best") }
    world.set(change.at, change.any_of[0])
  })
}

fn great_hall() {
  slab: List<Text> = ["BBB", "BBB", "BBB"]
  stretches = Axis.all.map(axis => Stretch { axis, at: 1, most: 198 })
  var world = world_of([large([slab, ["BBB", "B.B", "BBB"], slab], stretches)])
  shell = hollow([200; 3], brick)
  check("build a hall of 200 blocks each way", 0, 0, 1, () => world.set_all(shell))
  check_restart(world, Section(12, 12, 12), shell)
  check("drop a brick in it", 1, 0, 0, () => world.set(Point(99, 99, 99), brick))
  check("follow its near miss", 0, 0, 1, () => {
    change = world.near_misses(Point(0, 0, 0), 1)[0].changes[0]
    world.set(change.at, change.any_of[0])
  })
}

// Every pair in the row shifts along by one.
fn chain_of_pairs() {
  var world = world_of([large([["BB"]], [])])
  bricks = filled([200_000, 1, 1], brick)
  check("lay 100,000 pairs in a row", 0, 0, 100_000, () => world.set_all(bricks))
  check_restart(world, Section(12_499, 0, 0), bricks)
  check("add a brick at its start", 100_000, 0, 100_000, () => world.set(Point(-1, 0, 0), brick))
}

// Each rail has to be found among all the others that the edit breaks.
fn many_rails() {
  var world = world_of([large([["B"]], [Stretch { axis: :x, at: 0, least: 2, most: 3 }])])
  rails = filled_where([400_000, 1, 1], brick, at => at[0] % 4 < 2)
  ends = filled_where([400_000, 1, 1], brick, at => at[0] % 4 == 2)
  check("lay 100,000 rails in a row", 0, 0, 100_000, () => world.set_all(rails))
  check("lengthen them all", 0, 100_000, 0, () => world.set_all(ends))
  gaps = ends.map(block => Block { ..block, material: air })
  check("shorten them all", 0, 100_000, 0, () => world.set_all(gaps))
}

fn great_kiln() {
  slab = List.filled<Text>(5, "BBBBB")
  walls: List<Text> = ["BBBBB", "B...B", "B...B", "B...B", "BBBBB"]
  chimney: List<Text> = ["     ", " I   ", "     ", "     ", "     "]
  var world = world_of([
    large(
      [slab, walls, slab, chimney],
      [
        Stretch { axis: :x, at: 3, most: 196 },
        Stretch { axis: :z, at: 3, most: 196 },
        Stretch { axis: :y, at: 1, most: 198 },
        Stretch { axis: :y, at: 3, most: 3 },
      ],
    ),
  ])

  shell = hollow([200; 3], brick)
  check("build a box of 200 blocks each way", 0, 0, 0, () => world.set_all(shell))
  check("make it a kiln", 0, 0, 1, () => world.set(Point(1, 200, 1), iron))
  check("raise its chimney", 0, 1, 0, () => world.set(Point(1, 201, 1), iron))
  check("lower it", 0, 1, 0, () => world.set(Point(1, 201, 1), air))
}

// Every box inside the cube is a match, which makes 46,656 of them.
fn solid_cube() {
  var world = world_of([large([["B"]], Axis.all.map(axis => Stretch { axis, at: 0, most: 8 }))])
  cube = filled([8, 8, 8], brick)
  check("fill a solid cube", 0, 0, 1, () => world.set_all(cube))
  check("take out its corner", 0, 1, 2, () => world.set(Point(0, 0, 0), air))
  check("put that back", 2, 1, 0, () => world.set(Point(0, 0, 0), brick))
  check("take out a middle block", 0, 1, 5, () => world.set(Point(4, 4, 4), air))
  check("clear it", 6, 0, 0, () => world.set_all(cube.map(block => Block {
    ..block,
    material: air,
  })))
}

// The floor comes to 27 pads each way.
fn wide_floor() {
  var world =
    world_of([large([["B"]], [Axis.x, :z].map(axis => Stretch { axis, at: 0, least: 3, most: 9 }))])
  check(
    "lay a floor of 243 blocks each way",
    0,
    0,
    729,
    () => world.set_all(filled([243, 1, 243], brick)),
  )
  check_restart(world, Section(15, 0, 15), filled([243, 1, 243], brick))
  check("take out its last corner", 0, 1, 0, () => world.set(Point(242, 0, 242), air))
  check("put that back", 0, 1, 0, () => world.set(Point(242, 0, 242), brick))
}

// Each room is a hull of the largest size that the quick searches take on.
fn rooms_in_rock() {
  slab: List<Text> = ["BBB", "BBB", "BBB"]
  stretches = Axis.all.map(axis => Stretch { axis, at: 1, most: 22 })
  var world = world_of([large([slab, ["BBB", "B.B", "BBB"], slab], stretches)])
  rock = filled_where([192, 96, 192], brick, at => at.any(n => n % 48 == 0 or n % 48 >= 23))
  check("load three million blocks with 32 rooms", 0, 0, 32, () => world.set_all(rock))
  check("load them again", 0, 0, 0, () => world.set_all(rock))
  check_restart(world, Section(11, 5, 11), rock)
  check("drop a brick in a room", 1, 0, 0, () => world.set(Point(22, 22, 22), brick))
  check("follow its near miss", 0, 0, 1, () => {
    change = world.near_misses(Point(0, 0, 0), 8)[0].changes[0]
    world.set(change.at, change.any_of[0])
  })
}

fn main() {
  longest_rail()
  great_hall()
  chain_of_pairs()
  many_rails()
  great_kiln()
  solid_cube()
  wide_floor()
  rooms_in_rock()
}
