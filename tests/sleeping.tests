// Examples of loading and unloading sections, and of the machines that sleep meanwhile.
import multiblock { Block, Blueprint, Key, Material, Point, Section, World, air }
import ../fixtures/blocks { row, wholesale }
import ../fixtures/worlds { catalog_of, world_of }
import ./helpers {
  box_with_chimney, build, east, here, kiln_blocks, load, set, spans, unload, west, with_kiln,
}
import ./samples { brick, dirt, firebrick, flue_kiln, iron, rail, upright }

fn kiln_blocks_in(section: Section) -> List<Block> {
  kiln_blocks().filter(block => Section.containing(block.at) == section)
}

fn world_with_kiln() -> World { with_kiln(world_of([flue_kiln()])) }

test "a kiln sleeps and wakes once, keeps its blocks, and is damaged by a load that lacks one" {
  var world = world_with_kiln()
  kiln = world.machines()[0]
  expect not world.is_asleep(kiln)
  expect unload(edit world, [east]) == ["kiln 1 fell asleep"]
  expect world.is_asleep(kiln) and world.is_loaded(Point(15, 0, 0))
  expect unload(edit world, [here]) == []
  expect unload(edit world, [here]) == []
  for at in [Point(14, 0, 0), Point(18, 0, 0)] {
    expect world.machine_at(at) == kiln and not world.is_loaded(at) and world.get(at) == air
  }

  expect world.machines() == [kiln]
  expect load(edit world, [east], kiln_blocks_in(east)) == []
  expect load(edit world, [here], kiln_blocks_in(here)) == ["kiln 1 woke"]
  expect unload(edit world, [here, east, here]) == ["kiln 1 fell asleep"]
  robbed = kiln_blocks_in(east).filter(block => block.at != Point(18, 0, 0))
  expect load(edit world, [east], robbed) == ["kiln 1 damaged"]
  expect load(edit world, [here], kiln_blocks_in(here)) == []
}

test "a section is 16 blocks each way" {
  var world = world_of([])
  _ = world.unload([Section(1, 0, -1)])
  at = Point(each(15, 16, 31, 32), each(-1, 0, 15, 16), each(-17, -16, -1, 0))
  is_inside = 16 <= at.x <= 31 and 0 <= at.y <= 15 and -16 <= at.z <= -1
  expect world.is_loaded(at) != is_inside
  expect (Section.containing(at) == Section(1, 0, -1)) == is_inside
}

test "a sleeper is only damaged by edits of its loaded cells" {
  var world = world_with_kiln()
  kiln = world.machines()[0]
  _ = world.unload([east])
  expect set(edit world, Point(18, 0, 0), 9) == [] and world.get(Point(18, 0, 0)) == air
  expect set(edit world, Point(14, 0, 0), firebrick) == []
  expect set(edit world, Point(14, 0, 0), air) == ["kiln 1 damaged"]
  expect not world.is_asleep(kiln)
  expect world.near_misses(Point(14, 0, 0), 1) == []
  expect set(edit world, Point(14, 0, 0), brick) == []
  expect load(edit world, [east], kiln_blocks_in(east)) == ["kiln 2 formed"]
}

test "a batch only changes what's loaded, however large it is" {
  var world = world_with_kiln()
  _ = world.unload([east])
  blocks = [18, 0].flat_map(x => each(row([x], dirt), wholesale(row([x], dirt))))
  expect world.set_all(blocks) == []
  expect world.get(Point(18, 0, 0)) == air and world.get(Point(0, 0, 0)) == dirt
}

test "a space isn't a cell" {
  var world = world_of([upright("step", [["BB"], ["B "]])])
  blocks = [Point(15, 15, 0), Point(16, 15, 0), Point(15, 16, 0)]
  expect build(edit world, blocks, brick) == ["step 1 formed"]
  expect unload(edit world, [Section(1, 1, 0)]) == []
  expect not world.is_asleep(world.machines()[0])
  expect set(edit world, blocks[0], air) == ["step 1 damaged"]
  expect set(edit world, blocks[0], brick) == ["step 2 formed"]
}

// Lists the positions that the closest near miss would change.
fn hint(world: World, at: Point, max_changes: Size) -> List<Point> {
  world.near_misses(at, max_changes)
    .first_items(1)
    .flat_map(miss => miss.changes.map(change => change.at))
}

test "a placement with an unloaded cell isn't a near miss, and hides none" {
  var world = world_of([rail(each(6, 30))])
  _ = world.set(Point(0, 0, 0), brick)
  expect hint(world, Point(0, 0, 0), 1) == [Point(-1, 0, 0)]
  _ = world.unload([west, Section(0, 0, -1)])
  expect hint(world, Point(0, 0, 0), 1) == [Point(1, 0, 0)]
  expect hint(world, Point(-1, 0, 0), 8) == []
}

test "a chimney is hinted at where its cell is loaded" {
  var world = world_of([flue_kiln()])
  box = box_with_chimney(3, 3, 3).filter(at => at.y < 3)
  _ = build(edit world, box.map(at => Point(at.x, at.y + 13, at.z)), brick)
  expect hint(world, Point(0, 13, 0), 1) == [Point(-1, 14, 1)]
  _ = world.unload([west])
  expect hint(world, Point(0, 13, 0), 1) == [Point(1, 12, 1)]
}

test "a sleeper keeps out worse matches, and gives way to better ones" {
  var world = World.unloaded(catalog_of([rail()]))
  expect load(edit world, [west], row([-2, -1], brick)) == ["rail 1 formed"]
  expect load(edit world, [here], row([0, 1, 2], brick)) == ["rail 1 resized from 2 to 5"]
  expect spans(world) == [(1, -2, 2)]
  expect unload(edit world, [west]) == ["rail 1 fell asleep"]
  expect set(edit world, Point(3, 0, 0), brick) == []
  expect set(edit world, Point(4, 0, 0), brick) == ["rail 2 formed"]
  expect spans(world) == [(1, -2, 2), (2, 3, 4)]
  expect set(edit world, Point(5, 0, 0), brick)
    == ["rail 1 displaced", "rail 2 resized from 2 to 6"]
  expect spans(world) == [(2, 0, 5)]
  expect load(edit world, [west], row([-2, -1], brick))
    == ["rail 2 resized from 6 to 2", "rail 3 formed"]
  expect spans(world) == [(2, 4, 5), (3, -2, 3)]
}

test "an unloaded position isn't required air" {
  var world = World.unloaded(catalog_of([upright("vent", [["D."]])]))
  walls = [Point(14, 0, 5), Point(15, 0, 4), Point(15, 0, 6)].map(at => Block { at, material: 9 })
  expect load(edit world, [here], walls + [Block { at: Point(15, 0, 5), material: iron }]) == []
  expect hint(world, Point(15, 0, 5), 1) == [Point(14, 0, 5)]
  expect hint(world, Point(16, 0, 5), 8) == []
  expect load(edit world, [east], []) == ["vent 1 formed"]
  vent = world.machines()[0].placement
  expect (vent.low, vent.high) == (Point(15, 0, 5), Point(16, 0, 5))
  expect unload(edit world, [east]) == ["vent 1 fell asleep"]
}

test "a machine forms when its distant air was cleared while that was unloaded" {
  var blueprints: List<Blueprint> = [upright("beacon", [["D{" ".repeat(39)}."]])]

  // With this one, the growing search has a use for every material.
  any_block = Key { symbol: 'A', any_of: List.filled_by(65535, n => Material(n + 1)) }
  if each(false, true) {
    blueprints.push(Blueprint { name: "dike", layers: [["A".repeat(30)]], legend: [any_block] })
  }

  var world = World.unloaded(catalog_of(blueprints))
  far = Section(2, 0, 0)
  expect load(edit world, [here, far], row([0], iron) + row([40], dirt)) == []
  expect unload(edit world, [far]) == []
  expect load(edit world, [far], []) == ["beacon 1 formed"]
}

test "a load that's refused changes nothing" {
  var world = World.unloaded(catalog_of([rail()]))
  _ = world.load([here], [])
  expect world.load([east, here], []) fails :already_loaded(Section { x: 0, y: 0, z: 0 })
  expect world.load([east], row([16, 15], each(brick, air))) fails :block_outside(Point {
    x: 15,
    y: 0,
    z: 0,
  })

  expect not world.is_loaded(Point(16, 0, 0)) and world.get(Point(15, 0, 0)) == air
}

test "a section may be listed twice, and the last block at a position counts" {
  var world = World.unloaded(catalog_of([rail()]))
  expect load(edit world, [here, here], row([0, 1, 2], brick) + row([0], air)) == ["rail 1 formed"]
  expect spans(world) == [(1, 1, 2)]
}

test "the sections at the world's corners are like any other" {
  var world = world_of([rail(each(6, 30)), flue_kiln()])
  (end, step) = each((-2_147_483_648, 1), (2_147_483_647, -1))
  blocks = [end, end + step].map(x => Block { at: Point(x, end, end), material: firebrick })
  corner = Section.containing(blocks[0].at)
  _ = world.set_all(blocks)
  expect unload(edit world, [corner]) == ["rail 1 fell asleep"]
  expect not world.is_loaded(blocks[0].at)
  expect load(edit world, [corner], blocks) == ["rail 1 woke"]
}
