// Examples of a house that's found in the ground, wherever a door is put.
import codec
import multiblock { Block, Point, Section, World }
import ../fixtures/house { door, ground, ground_sections, house, stone, streamed_ground }
import ./helpers { extents, here, load, set, unload }

test "a second door in a house's wall makes another house, and so does taking the first away" {
  var world = streamed_ground(house())
  expect set(edit world, Point(24, 1, 0), door) == ["house 1 formed"]
  expect set(edit world, Point(26, 1, 0), door) == ["house 1 damaged", "house 2 formed"]
  expect extents(world) == [(Point(17, 0, 0), Point(25, 14, 14), 842)]
  expect set(edit world, Point(24, 1, 0), stone) == ["house 2 damaged", "house 3 formed"]
  expect extents(world) == [(Point(19, 0, 0), Point(33, 14, 14), 1178)]
}

// Games have saves like this one, so the bytes mustn't change.
const saved_house = "8393d7e7daf7f201a106d025e357d85d6479269911ed83a1ac8badf8b2000900000183a1ac8badf8b2c05d23c06f72c063484800000000000000004406060c0da107e81edf30ed7771837e924ed870fe646345424242424245424242424245424242424263454242444242454220202042454242424242634542424242424542202020424542424242426345424242424245424242424245424242424245686f757365000001a405ad42d175dfc061da98fb0100c08bad06010300c08bad06010200c0f8b20c010101c0a1ac0d01a202ed612aa2410118424102184481082ee8"

test "a house sleeps across a restart, and then wakes or gives way to a smaller one" {
  doorway = Block { at: Point(16, 1, 0), material: door }
  var before = streamed_ground(house())
  expect set(edit before, doorway.at, door) == ["house 1 formed"]
  expect extents(before) == [(Point(9, 0, 0), Point(23, 14, 14), 1178)]
  expect unload(edit before, [here]) == ["house 1 fell asleep"]
  expect codec.hex(before.save()) == saved_house

  var world = World.resume(before.catalog, before.save())
  others = ground().filter(block => Section.containing(block.at) != here) + [doorway]
  expect load(edit world, ground_sections().filter(section => section != here), others) == []
  expect world.machines() == before.machines() and world.is_asleep(world.machines()[0])

  own = ground().filter(block => Section.containing(block.at) == here)
  var robbed = copy world
  expect load(edit world, [here], own) == ["house 1 woke"]
  expect load(edit robbed, [here], own.filter(block => block.at != Point(9, 0, 0)))
    == ["house 1 damaged", "house 2 formed"]
  expect extents(robbed) == [(Point(10, 0, 0), Point(23, 14, 14), 1122)]
}
