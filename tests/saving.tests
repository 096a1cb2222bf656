// Examples of saving a world's machines, and of resuming it.
import multiblock { Blueprint, Point, World, air }
import ../fixtures/blocks { row }
import ../fixtures/worlds { catalog_of }
import ./helpers { build, here, load, spans, west }
import ./samples { brick, firebrick, rail, upright }

fn lamp() -> Blueprint { Blueprint { ..upright("lamp", [["F"]]), priority: 5 } }

// Rail 3 runs from -2 to 3, and rail 2 from 4 to 5.
fn two_rails() -> World {
  var world = World.unloaded(catalog_of([rail()]))
  _ = world.load([west], row([-2, -1], brick))
  _ = world.load([here], row([0, 1, 2], brick))
  _ = world.unload([west])
  for x in 3..=5 { _ = world.set(Point(x, 0, 0), brick) }
  _ = world.load([west], row([-2, -1], brick))
  world
}

test "a resumed world has its machines asleep, and numbers on from them" {
  before = two_rails()
  var world = World.resume(catalog_of([rail()]), before.save())
  expect world.machines() == before.machines() and spans(world) == [(2, 4, 5), (3, -2, 3)]
  expect world.machines().all(machine => world.is_asleep(machine))
  expect load(edit world, [here], row([0, 1, 2, 3, 4, 5], brick)) == ["rail 2 woke"]
  expect load(edit world, [west], row([-2, -1], brick)) == ["rail 3 woke"]
  expect build(edit world, [Point(9, 0, 0), Point(10, 0, 0)], brick) == ["rail 4 formed"]
}

test "a resumed world can only be built in where it's loaded, though the saved one didn't stream" {
  var world = World.resume(catalog_of([rail()]), World.new(catalog_of([rail()])).save())
  expect world.set_all(row([0, 1], brick)) == [] and world.get(Point(0, 0, 0)) == air
  expect load(edit world, [here], []) == []
  expect build(edit world, [Point(0, 0, 0), Point(1, 0, 0)], brick) == ["rail 1 formed"]
}

test "a new blueprint's machines form as sections load" {
  var world = World.resume(catalog_of([rail(), lamp()]), two_rails().save())
  expect load(edit world, [here, west], row([-2, -1, 0, 1, 2, 3, 4], brick) + row([5], firebrick))
    == ["rail 2 displaced", "rail 3 woke", "lamp 4 formed"]
}

test "the number of a machine that broke before the save isn't given again" {
  var before = two_rails()
  _ = before.set_all(row([-2, -1, 0, 1, 2, 3], air))
  var world = World.resume(catalog_of([rail()]), before.save())
  expect load(edit world, [here], row([4, 5, 9, 10], brick)) == ["rail 2 woke", "rail 4 formed"]
}

test "a catalog that doesn't begin with the saved blueprints is refused" {
  saved = two_rails().save()
  expect World.resume(catalog_of([rail(7)]), saved) fails :blueprint_differs(0)
  renamed = Blueprint { ..rail(), name: "track" }
  expect World.resume(catalog_of([renamed]), saved) fails :blueprint_differs(0)
  expect World.resume(catalog_of([lamp(), rail()]), saved) fails :blueprint_differs(0)
  expect World.resume(catalog_of([]), saved) fails :blueprint_missing(0)
}

test "bytes that are cut short, or have any one changed or added, are refused" {
  (saved, catalog) = (two_rails().save(), catalog_of([rail()]))
  expect World.resume(catalog, saved + [0]) fails :corrupted
  for at in 0..saved.size {
    expect World.resume(catalog, saved[..at]) fails :corrupted
    for bits in 1..256 {
      var changed = copy saved
      changed[at] ^= u8(bits)
      expect World.resume(catalog, changed) fails :corrupted
    }
  }
}
