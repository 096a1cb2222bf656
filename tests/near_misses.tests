// Near misses, as a game sees them.
import multiblock { Axis, Blueprint, Change, Point, Stretch, World, air }
import ../fixtures/worlds { world_of }
import ./helpers { box_with_chimney, build, set }
import ./samples { brick, dirt, firebrick, flat, iron, kiln, rail, upright }

const corner = Point { x: 0, y: 0, z: 0 }

fn world_with_kiln() -> World {
  var world = world_of([kiln(), flat("anvil", ["BI"])])
  _ = build(edit world, box_with_chimney(5, 4, 5), brick)
  world
}

test "a near miss lists what's missing, what's wrong and what's in the way" {
  var world = world_with_kiln()
  _ = world.set(Point(1, 1, 1), dirt)
  _ = world.set(Point(0, 2, 3), air)
  _ = world.set(Point(4, 0, 4), dirt)
  kiln_id = world.catalog.ids()[0]
  expect world.near_miss(kiln_id, corner, each(0, 2)) is none

  // It can be asked for at a right block, at a wrong one or at a gap.
  at = each(corner, Point(1, 1, 1), Point(0, 2, 3))
  miss = world.near_miss(kiln_id, at, each(3, 1 << 56)) else panic("there's a near miss")
  expect miss.changes == [
    Change { at: Point(4, 0, 4), symbol: 'B', found: dirt, any_of: [brick, firebrick] },
    Change { at: Point(1, 1, 1), symbol: '.', found: dirt, any_of: [air] },
    Change { at: Point(0, 2, 3), symbol: 'B', found: air, any_of: [brick, firebrick] },
  ]

  for change in miss.changes { _ = world.set(change.at, change.any_of[0]) }
  expect world.machine_at(corner)?.placement == miss.placement
}

test "a finished machine lacks nothing, and isn't raided for a lesser one" {
  expect world_with_kiln().near_misses(each(corner, Point(1, 1, 1)), 4) == []
}

test "an upgrade that would displace a machine is a near miss" {
  var world = world_of([flat("anvil", ["BI"]), flat("forge", ["BII"])])
  _ = world.set(corner, brick)
  expect world.near_misses(corner, 2).map(miss => miss.changes.size) == [1, 2]
  expect set(edit world, Point(1, 0, 0), iron) == ["anvil 1 formed"]
  expect world.near_misses(corner, 2).map(miss => miss.changes[0].at) == [Point(2, 0, 0)]
}

test "nothing is near where nothing is built" {
  expect world_of([kiln(), flat("anvil", ["BI"])]).near_misses(corner, 2) == []
}

test "a kiln that only outranks a machine by its chimney is a near miss" {
  with_chimney = kiln()
  oven = Blueprint {
    ..with_chimney,
    layers: copy with_chimney.layers[..3],
    stretches: with_chimney.stretches.filter(stretch => (stretch.axis, stretch.at) != (:y, 3)),
  }

  var world = world_of([oven, with_chimney])
  _ = build(edit world, box_with_chimney(3, 3, 3)[..26], brick)
  expect world.near_misses(corner, 1).map(miss => miss.placement.block_count) == [27]
}

test "a near miss's only block may be at its far end" {
  (row, gap) = (
    each("BBBBBBBBBBBBBBBBBB", "BBBBBBBBBBBBBBBBBI", "BBBBIBBBBBBBBBBBBI", "BIBIBIBIBIBIBIBIBI"),
    each(0, 1),
  )
  var world = world_of([flat("rail", [row])])
  _ = world.set(Point(0, (17 + gap) * each(-1, 1), 0), brick)
  expect world.near_misses(corner, 1 << 56).map(miss => miss.changes.size)
    == if gap == 0 { [17] } else { [] }
}

test "a frame that lacks more than a new one would is a near miss, at its gap and in its middle" {
  stretches = [Axis.x, :y].map(axis => Stretch { axis, at: 1, most: 9 })
  var world = world_of([Blueprint { ..upright("frame", [["BBB"], ["B.B"], ["BBB"]]), stretches }])
  for n in 0..=10 {
    _ = build(edit world, [Point(n, 0, 0), Point(0, n, 0), Point(10, n, 0)], brick)
  }

  at = each(Point(5, 10, 0), Point(5, 5, 0))
  expect world.near_misses(at, 8) == []
  miss = world.near_miss(world.catalog.ids()[0], at, 9) else panic("there's a near miss")
  expect (miss.placement.low, miss.placement.high) == (corner, Point(10, 10, 0))
  expect miss.changes.map(change => change.at) == List.filled_by(9, n => Point(n + 1, 10, 0))
  expect world.near_misses(at, 9) == [miss]
}

test "a rail's near miss reaches back to its one block, if it can" {
  var world = world_of([rail()])
  _ = world.set(corner, brick)
  expect world.near_misses(Point(4, 0, 0), 3) == [] and world.near_misses(Point(6, 0, 0), 100) == []
  [miss] = world.near_misses(Point(4, 0, 0), 4) else panic("there's one near miss")
  expect (miss.placement.low, miss.placement.high) == (corner, Point(4, 0, 0))
  expect miss.changes.map(change => change.at) == [1, 2, 3, 4].map(x => Point(x, 0, 0))
}

test "a near miss may ask for a better machine's block to be dug out" {
  var world = world_of([upright("gate", [["B.B"], ["BBB"]]), flat("lamp", ["I"], priority: 5)])
  _ = build(edit world, [corner, Point(2, 0, 0)] + [0, 1, 2].map(x => Point(x, 1, 0)), brick)
  lamp = Point(1, 0, 0)
  expect set(edit world, lamp, iron) == ["gate 1 damaged", "lamp 2 formed"]
  expect world.near_miss(world.catalog.ids()[0], corner, 2)?.changes
    == [Change { at: lamp, symbol: '.', found: iron, any_of: [air] }]
  expect world.machine_at(lamp)?.id == 2
}
