// Examples of mirror images, cells that may be air, spaces at the world's edge, and refusals.
import multiblock { Block, Blueprint, Change, Key, Orientation, Point, Section, World, air }
import ../fixtures/house { door, legend, stone }
import ../fixtures/worlds { catalog_of, world_of }
import ./helpers { build, extents, here, load, set }

fn one_layer(name: Str, take rows: List<Text>, take keys: List<Key> = legend) -> Blueprint {
  Blueprint { name, layers: [rows], legend: keys, upright: true }
}

test "a hook's mirror image only forms if its blueprint has mirrors" {
  mirrors = each(true, false)
  var world = world_of([Blueprint { ..one_layer("hook", ["BD", "B "]), mirrors }])
  expect build(edit world, [Point(1, 0, 0), Point(1, 0, 1)], stone) == []
  events = set(edit world, Point(0, 0, 0), door)
  if mirrors {
    expect events == ["hook 1 formed"]
    expect world.machines()[0].placement.orientation == Orientation { x: :west, y: :up, z: :south }
  } else {
    expect events == []
    expect world.near_misses(Point(1, 0, 0), 1).map(miss => miss.changes)
      == [[Change { at: Point(1, 0, -1), symbol: 'B', found: air, any_of: [stone] }]]
  }
}

test "a stove's cell that allows fire or air isn't one of its blocks" {
  (fire, middle) = (u16(5), Point(1, 0, 0))
  keys = legend + [Key { symbol: 'f', any_of: [fire, air] }]
  var world = world_of([one_layer("stove", ["BfB"], keys)])
  expect build(edit world, [Point(0, 0, 0), Point(2, 0, 0)], stone) == ["stove 1 formed"]
  expect world.machines()[0].placement.block_count == 2
  expect set(edit world, middle, fire) == [] and world.machine_at(middle) is none

  expect set(edit world, middle, stone) == ["stove 1 damaged"]
  expect world.near_misses(middle, 1).map(miss => miss.changes)
    == [[Change { at: middle, symbol: 'f', found: stone, any_of: [fire, air] }]]
  expect set(edit world, middle, fire) == ["stove 2 formed"]
}

test "a post's spaces have to lie inside the world" {
  edge = 2_147_483_647
  var world = world_of([one_layer("post", [" B "])])
  expect set(edit world, Point(edge, 0, edge), stone) == []
  expect set(edit world, Point(edge, 0, 0), stone) == ["post 1 formed"]
  expect extents(world) == [(Point(edge, 0, -1), Point(edge, 0, 1), 1)]
}

fn refusal_of_load(edit world: World, section: Section, blocks: [Block]) -> Text {
  _ = world.load([section], blocks) catch e { return "{e}" }
  "accepted"
}

fn refusal_of_resume(blueprints: [Blueprint], saved: [u8]) -> Text {
  _ = World.resume(catalog_of(blueprints), saved) catch e { return "{e}" }
  "accepted"
}

test "a load or a resume that's refused says why" {
  (bar, section) = (one_layer("bar", ["BD"]), Section(1, 0, -1))
  var world = World.unloaded(catalog_of([bar]))
  expect load(edit world, [section], []) == []
  expect refusal_of_load(edit world, section, []) == "section (1, 0, -1) is already loaded"
  expect refusal_of_load(edit world, here, [Block { at: Point(16, 2, 3), material: stone }])
    == "the block at (16, 2, 3) is in none of the sections"

  saved = world.save()
  expect refusal_of_resume([], saved) == "the catalog ends before the saved world's blueprint 0"
  expect refusal_of_resume([one_layer("bar", ["BD"], legend.reversed())], saved)
    == "blueprint 0 isn't the one that the world was saved with"
  expect refusal_of_resume([bar], []) == "the saved machines are cut short or corrupted"
}
