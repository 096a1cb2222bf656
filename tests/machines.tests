// Machines, as a game sees them.
import multiblock { Block, Blueprint, Point, Stretch, air }
import ../fixtures/worlds { world_of }
import ./helpers { box_with_chimney, build, describe, set }
import ./samples { brick, dirt, firebrick, flat, iron, kiln }

test "a kiln forms with its last block, whichever that is, and breaks when it's taken out" {
  blocks = box_with_chimney(4, 3, 5)
  var world = world_of([kiln()])
  expect build(edit world, blocks, brick) == ["kiln 1 formed"]
  for index, at in blocks {
    expect set(edit world, at, air) == ["kiln {index + 1} damaged"]
    expect set(edit world, at, brick) == ["kiln {index + 2} formed"]
  }
}

test "a kiln forms at the allowed sizes, and at no others" {
  size = each(2..=8)
  (width, height, depth) = each((size, 3, 3), (3, size, 3), (3, 3, size), (size, size, size))
  var world = world_of([kiln()])
  _ = build(edit world, box_with_chimney(width, height, depth), brick)
  expect world.machines().size == Int(3 <= size <= 7)
}

test "a kiln on its side forms, unless it has to be upright" {
  upright = each(false, true)
  var world = world_of([Blueprint { ..kiln(), upright }])
  _ = build(edit world, box_with_chimney(3, 4, 5).map(at => Point(-at.y, at.x, at.z)), brick)
  expect world.machines().map(machine => machine.placement.orientation.y)
    == if upright { [] } else { [:west] }
}

test "swapping one allowed material for another leaves a machine standing" {
  var world = world_of([kiln()])
  _ = build(edit world, box_with_chimney(3, 3, 3), brick)
  expect world.set(Point(0, 0, 0), firebrick) == [] and world.get(Point(0, 0, 0)) == firebrick
  expect set(edit world, Point(0, 0, 0), iron) == ["kiln 1 damaged"]
}

test "required air has to stay clear, but isn't owned" {
  var world = world_of([kiln()])
  _ = build(edit world, box_with_chimney(3, 3, 3), brick)
  expect world.machine_at(Point(1, 1, 1)) is none and world.machine_at(Point(1, 3, 1))?.id == 1
  expect world.set(Point(0, 3, 0), dirt) == []
  expect set(edit world, Point(1, 1, 1), dirt) == ["kiln 1 damaged"]
  expect set(edit world, Point(1, 1, 1), air) == ["kiln 2 formed"]
}

test "a taller chimney makes the same kiln larger" {
  var world = world_of([kiln()])
  _ = build(edit world, box_with_chimney(3, 3, 3), brick)
  expect set(edit world, Point(1, 4, 1), brick) == ["kiln 1 resized from 27 to 28"]
  expect set(edit world, Point(1, 4, 1), air) == ["kiln 1 resized from 28 to 27"]
}

test "a higher priority beats a larger size" {
  var world = world_of([kiln(), flat("anvil", ["BI"], priority: 1)])
  _ = build(edit world, box_with_chimney(3, 3, 3), brick)
  expect set(edit world, Point(3, 0, 0), iron) == ["kiln 1 displaced", "anvil 2 formed"]
  expect set(edit world, Point(3, 0, 0), air) == ["anvil 2 damaged", "kiln 3 formed"]
}

test "a stretch of several slices repeats whole" {
  stretch = Stretch { axis: :x, at: 1, width: 2, least: 2, most: 9 }
  var world = world_of([Blueprint { ..flat("fence", ["I.BI"]), stretches: [stretch] }])
  _ = build(edit world, [2, 4, 6].map(z => Point(0, 0, z)), brick)
  expect build(edit world, [Point(0, 0, 0), Point(0, 0, 7)], iron) == ["fence 1 formed"]
  expect world.machines()[0].placement.repeats == [3]
}

test "machines form in the world's farthest corners" {
  (edge, inward) = each((2_147_483_647, -1), (-2_147_483_648, 1))
  var world = world_of([flat("torch", ["BI."])])
  _ = world.set(Point(edge + inward, edge, edge), brick)
  expect world.set(Point(edge, edge, edge), iron) == []
  expect set(edit world, Point(edge + 2 * inward, edge, edge), iron) == ["torch 1 formed"]
}

test "one edit of many blocks reports only its outcome" {
  var world = world_of([kiln()])
  blocks = box_with_chimney(3, 3, 3) + [Point(1, 4, 1)]
  events = world.set_all(blocks.map(at => Block { at, material: brick }))
  expect describe(world.catalog, events) == ["kiln 1 formed"]

  corner = Point(0, 0, 0)
  expect world.set_all([air, dirt, firebrick].map(material => Block { at: corner, material })) == []
  expect world.get(corner) == firebrick and world.set_all([]) == []

  blast = world.set_all(blocks.reversed().map(at => Block { at, material: air }))
  expect describe(world.catalog, blast) == ["kiln 1 damaged"]
}

test "a material that's in no blueprint is only stored" {
  var world = world_of([flat("anvil", ["BI"])])
  material = each(firebrick, 65535)
  expect world.set(Point(0, 0, 0), material) == [] and world.get(Point(0, 0, 0)) == material
}
