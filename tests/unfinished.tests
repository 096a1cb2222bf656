// Examples of machines that get their last block after a batch, a load or a restart.
import multiblock { Block, Blueprint, Point, Section, Stretch, World, air }
import ../core/helpers as core_helpers { search_for }
import ../fixtures/blocks { hollow, positions_of }
import ../fixtures/worlds { catalog_of, world_of }
import ./helpers { build, east, extents, here, load, set, unload }
import ./model
import ./samples { brick, firebrick, flue_kiln, iron, upright }

const box = hollow([5, 4, 5], brick, Point(14, 0, 0))
const chimney = Point(16, 4, 2)

fn world_with_box_by_hand() -> World {
  var world = world_of([flue_kiln()])
  expect build(edit world, positions_of(box), brick) == []
  world
}

fn expect_the_chimney_to_form(edit world: World, id: Int) {
  expect set(edit world, chimney, firebrick) == ["kiln {id} formed"]
  expect extents(world) == [(Point(14, 0, 0), Point(18, 4, 4), 83)]
  expect world.near_misses(chimney, 1) == []
}

test "a chimney finishes a box that was pasted" {
  var world = world_of([flue_kiln()])
  expect world.set_all(box) == []
  expect_the_chimney_to_form(edit world, 1)
}

test "the hint for a box that was pasted finishes it" {
  var world = world_of([flue_kiln()])
  expect world.set_all(box) == []
  [miss] = world.near_misses(Point(14, 0, 0), 1) else panic("there's a near miss")
  [change] = miss.changes else panic("it has one change")
  expect change.at == Point(13, 1, 1) and change.any_of == [firebrick]
  expect set(edit world, change.at, firebrick) == ["kiln 1 formed"]
  expect extents(world) == [(Point(13, 0, 0), Point(18, 3, 4), 83)]
}

test "a chimney finishes a box that was loaded" {
  var world = World.unloaded(catalog_of([flue_kiln()]))
  expect load(edit world, [here, east], box) == []
  expect_the_chimney_to_form(edit world, 1)
}

test "a chimney finishes a box after a section of it, or beside it, has come back" {
  var world = world_with_box_by_hand()
  section = each(east, Section(0, 0, -1))
  own = box.filter(block => Section.containing(block.at) == section)
  expect unload(edit world, [section]) == []
  expect load(edit world, [section], own) == []
  expect_the_chimney_to_form(edit world, 1)
}

test "a chimney finishes a box after something else was pasted far away" {
  var world = world_with_box_by_hand()
  expect world.set_all(hollow([6; 3], 9, Point(500, 0, 0))) == []
  expect_the_chimney_to_form(edit world, 1)
}

test "a kiln that lost its chimney is mended after a restart" {
  var before = world_with_box_by_hand()
  expect_the_chimney_to_form(edit before, 1)
  expect set(edit before, chimney, air) == ["kiln 1 damaged"]
  var world = World.resume(catalog_of([flue_kiln()]), before.save())
  expect load(edit world, [here, east], box) == []
  expect_the_chimney_to_form(edit world, 2)
}

test "a kiln is mended after a load that lacked its chimney" {
  var world = world_of([flue_kiln()])
  (top, above) = (Point(4, 16, 4), Section(0, 1, 0))
  expect build(edit world, positions_of(hollow([5, 4, 5], brick, Point(2, 12, 2))), brick) == []
  expect set(edit world, top, firebrick) == ["kiln 1 formed"]
  expect unload(edit world, [above]) == ["kiln 1 fell asleep"]
  expect load(edit world, [above], []) == ["kiln 1 damaged"]
  expect set(edit world, top, firebrick) == ["kiln 2 formed"]
  expect extents(world) == [(Point(2, 12, 2), Point(6, 16, 6), 83)]
}

// The search takes one tip for the spur when this faces east, and the other when it faces west.
test "a blueprint with two tips is finished by either, whichever way it faces" {
  spindle = Blueprint {
    ..upright("spindle", [[" B. ", "FBBD", " B. "]]),
    stretches: [Stretch { axis: :x, at: 1, most: 1 }],
  }

  expect search_for(spindle) == :hull
  var world = World.unloaded(catalog_of([spindle]))
  shapes = model.shapes_of([spindle])
  blocks = shapes[each(0..4)].needs.map(need => Block { at: need.at, material: need.any_of[0] })
  material = each(firebrick, iron)
  tip = blocks.first_where(block => block.material == material) else panic("it has both tips")
  expect load(edit world, [here], blocks.filter(block => block != tip)) == []
  expect set(edit world, tip.at, material) == ["spindle 1 formed"]
}
