// Examples of machines that change size, and of replacements that aren't resizes.
import codec
import multiblock { Blueprint, Key, Material, Point, Stretch, World, air }
import ../fixtures/blocks { row, wholesale }
import ../fixtures/worlds { catalog_of, world_of }
import ./helpers { east, here, load, paste, set, spans, with_kiln }
import ./samples { brick, firebrick, flue_kiln, iron, upright }

const copper: Material = 4

// A lamp can take its copper blocks.
fn metal_rail() -> Blueprint {
  Blueprint {
    name: "rail",
    layers: [["I"]],
    legend: [Key { symbol: 'I', any_of: [iron, copper] }],
    stretches: [Stretch { axis: :x, at: 0, least: 2, most: 6 }],
    upright: true,
  }
}

fn new_world() -> World {
  legend: List<Key> = [Key { symbol: 'L', any_of: [copper] }]
  world_of([
    flue_kiln(),
    metal_rail(),
    Blueprint { name: "lamp", layers: [["L"]], legend, priority: 5 },
  ])
}

fn restarted(world: World) -> World { World.resume(world.catalog, world.save()) }

fn world_with_rail(xs: [Int]) -> World {
  var world = new_world()
  expect paste(edit world, row(xs, iron)) == ["rail 1 formed"]
  world
}

test "a kiln keeps its number as its chimney grows and shrinks, and uses up no other" {
  var world = with_kiln(new_world())
  (short, top) = (world.machines()[0], Point(16, 5, 2))
  [:resized(was, now)] = world.set(top, firebrick) else panic("it's resized, and that's all")
  expect was == short and was.placement.block_count == 83
  expect now.id == 1 and now.placement.block_count == 84
  expect (now.placement.low, now.placement.high) == (Point(14, 0, 0), Point(18, 5, 4))
  expect world.machine_at(top) == now and world.machines() == [now]

  expect world.set(top, air) == [:resized(now, short)]
  expect world.machine_at(top) is none
  expect paste(edit world, row([0, 1], iron)) == ["rail 2 formed"]
}

test "a resized kiln breaks at its new size, and gets a new number when it's mended" {
  var world = with_kiln(new_world())
  expect set(edit world, Point(16, 5, 2), firebrick) == ["kiln 1 resized from 83 to 84"]
  expect world.set(Point(14, 0, 0), air) is [:broken(kiln, :damaged)]
    and (kiln.id, kiln.placement.block_count) == (1, 84)
  expect set(edit world, Point(14, 0, 0), brick) == ["kiln 2 formed"]
}

test "moving a chimney makes another kiln" {
  var world = with_kiln(new_world())
  expect paste(edit world, row([16], air, y: 4, z: 2) + row([15], firebrick, y: 4, z: 2))
    == ["kiln 1 damaged", "kiln 2 formed"]
}

test "a rail that both loses and gains blocks is another rail" {
  var world = world_with_rail([0, 1, 2])
  expect paste(edit world, row([0], air) + row([3, 4], iron)) == ["rail 1 damaged", "rail 2 formed"]
  expect spans(world) == [(2, 1, 4)]
}

test "a rail shrinks when a better match takes its end" {
  var world = world_with_rail([0, 1, 2, 3])
  expect set(edit world, Point(3, 0, 0), copper) == ["rail 1 resized from 4 to 3", "lamp 2 formed"]
  expect spans(world) == [(1, 0, 2), (2, 3, 3)]
}

test "resizes come between the broken and the formed, oldest first" {
  var world = new_world()
  for n, z in [0, 2, 4] {
    expect paste(edit world, row([0, 1], iron, z: z)) == ["rail {n + 1} formed"]
  }

  changes = row([0, 1, 2, 3, 4, 5], iron, z: 6)
    + row([2, 3, 4], iron, z: 2)
    + row([2], iron)
    + row([0], air, z: 4)

  expect paste(edit world, each(changes, wholesale(changes))) == [
    "rail 3 damaged",
    "rail 1 resized from 2 to 3",
    "rail 2 resized from 2 to 5",
    "rail 4 formed",
  ]
  expect spans(world) == [(1, 0, 2), (2, 0, 4), (4, 0, 5)]
}

test "a load resizes a sleeper, which is then awake without being reported as woken" {
  var world = restarted(world_with_rail([14, 15, 16, 17]))
  expect load(edit world, [here], row([14, 15], iron)) == []
  (xs, size) = each<(List<Int>, Int)>(([16, 17, 18], 5), ([], 2))
  expect load(edit world, [east], row(xs, iron)) == ["rail 1 resized from 4 to {size}"]
  expect not world.is_asleep(world.machines()[0])
}

test "a save has a resized machine at its new size" {
  var world = world_with_rail([0, 1])
  expect set(edit world, Point(2, 0, 0), iron) == ["rail 1 resized from 2 to 3"]
  world = restarted(world)
  expect load(edit world, [here], row([0, 1, 2], iron)) == ["rail 1 woke"]
  expect spans(world) == [(1, 0, 2)]
  expect paste(edit world, row([0, 1], iron, z: 2)) == ["rail 2 formed"]
}

test "a load reports the broken, the woken, the resized and then the formed" {
  var world = new_world()
  for z in [0, 2, 4] { _ = world.set_all(row([0, 1], iron, z: z)) }
  _ = world.unload([here])
  blocks = row([0, 1, 2], iron) + row([0, 1], iron, z: 2) + row([9], copper)
  expect load(edit world, [here], blocks)
    == ["rail 3 damaged", "rail 2 woke", "rail 1 resized from 2 to 3", "lamp 4 formed"]
}

test "an edit resizes a sleeper to the part that's loaded" {
  var world = world_with_rail([13, 14, 15, 16])
  _ = world.unload([east])
  expect set(edit world, Point(15, 0, 0), air) == ["rail 1 resized from 4 to 2"]
  expect not world.is_asleep(world.machines()[0])
}

test "a machine may turn as it's resized" {
  // A ram has firebrick at its head, and may have more along its length.
  var world = world_of([
    Blueprint { ..upright("ram", [["FB"]]), stretches: [Stretch { axis: :x, at: 1, most: 3 }] },
  ])

  expect paste(edit world, row([0, 1], firebrick)) == ["ram 1 formed"]
  expect world.set(Point(-1, 0, 0), brick) is [:resized(was, now)]
    and (was.placement.orientation.x, now.placement.orientation.x) == (:east, :west)
}

test "of two rails that are joined, the older goes on" {
  (older, newer) = each<(List<Int>, List<Int>)>(([0, 1], [3, 4, 5]), ([3, 4, 5], [0, 1]))
  var world = world_with_rail(older)
  expect paste(edit world, row(newer, iron)) == ["rail 2 formed"]
  expect set(edit world, Point(2, 0, 0), iron)
    == ["rail 2 displaced", "rail 1 resized from {older.size} to 6"]
}

test "a rail that's cut in two goes on as its longer part" {
  var world = world_with_rail([0, 1, 2, 3, 4, 5])
  expect set(edit world, Point(each(2, 3), 0, 0), air)
    == ["rail 1 resized from 6 to 3", "rail 2 formed"]
}

test "a match that leaves out an old block is another rail, though blocks were only added" {
  var world = world_with_rail([0, 1, 2, 3, 4])
  expect paste(edit world, row([-2, -1], iron)) == ["rail 1 displaced", "rail 2 formed"]
  expect spans(world) == [(2, -2, 3)]
}

test "a second chimney that outranks the first makes another kiln" {
  var world = with_kiln(new_world())
  expect set(edit world, Point(15, 4, 1), firebrick) == ["kiln 1 displaced", "kiln 2 formed"]
}

test "a block at the end of a long line of rails replaces them all" {
  var world = new_world()
  expect world.set_all(row(List.filled_by(18, x => x), iron)).size == 3
  _ = world.set(Point(-1, 0, 0), iron)
  expect spans(world) == [(4, -1, 4), (5, 5, 10), (6, 11, 16)]
}

test "a sleeper's fate doesn't wait for its other sections" {
  var world = world_with_rail([14, 15, 16])
  _ = world.unload([east])
  expect set(edit world, Point(13, 0, 0), iron) == ["rail 1 displaced", "rail 2 formed"]
}

test "so the order of the loads can matter" {
  var one = restarted(world_with_rail([14, 15, 16])), other = copy one
  (near, far) = (row([13, 14, 15], iron), row([16], iron))
  expect load(edit one, [east], far) + load(edit one, [here], near)
    == ["rail 1 resized from 3 to 4"]
  expect load(edit other, [here], near) + load(edit other, [east], far)
    == ["rail 1 displaced", "rail 2 formed", "rail 2 resized from 3 to 4"]
}

test "a match with the very same blocks isn't a resize" {
  var world = world_of([
    Blueprint { ..upright("vent", [["D."]]), stretches: [Stretch { axis: :x, at: 0, most: 3 }] },
  ])

  expect set(edit world, Point(0, 0, 0), iron) == ["vent 1 formed"]
  expect set(edit world, Point(-1, 0, 0), brick) == ["vent 1 damaged", "vent 2 formed"]
}

// The last version without resizes saved this, after a rail was laid from 0 to 2 a block at a time.
const earlier_save = "8393d7e7daf7f202a106d025e357d85d6479269911ed83a1ac8badf8b2000000000283a1ac8badf8b2c05d23c06f72c0634841004103a107e81edf30ed7771837e924ed870fe61614149447261696c000001a105ad42d175dfc061da98fb0002c08bad0601a102ed612aa24203041849279d441d"

test "a save from before there were resizes resumes, and its machines can be resized" {
  saved = codec.from_hex(earlier_save) else panic("that's hex")
  var world = World.resume(catalog_of([metal_rail()]), saved)
  expect spans(world) == [(2, 0, 2)]
  expect load(edit world, [here], row([0, 1, 2, 3, 8, 9], iron))
    == ["rail 2 resized from 3 to 4", "rail 3 formed"]
}
