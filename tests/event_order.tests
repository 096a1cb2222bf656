// The order of an edit's events, as far as NOTES.md promises one.
import multiblock { Block, Material, Point, World, air }
import ../fixtures/blocks { wholesale }
import ../fixtures/worlds { world_of }
import ./game { Game }
import ./helpers { build, paste, set }
import ./samples { brick, dirt, firebrick, flat, iron }

fn along_x(x: Int) -> Point { Point(x, 0, 0) }

// Makes changes along the x axis as one edit.
fn set_all(edit world: World, changes: [(Int, Material)], is_large: Bool) -> List<Text> {
  blocks = changes.map(((x, material)) => Block { at: along_x(x), material })
  paste(edit world, if is_large { wholesale(blocks) } else { blocks })
}

fn three_pairs() -> World {
  var world = world_of([flat("pair", ["BB"])])
  _ = build(edit world, [0, 1, 10, 11, 20, 21].map(along_x), brick)
  world
}

test "damaged machines come in the order of the first change that damaged each" {
  var world = three_pairs()
  expect set_all(edit world, [(10, air), (21, iron), (0, air), (11, air)], each(false, true))
    == ["pair 2 damaged", "pair 3 damaged", "pair 1 damaged"]
}

test "a change that a later one overrides has no say in that order" {
  var world = three_pairs()
  overridden = each(brick, firebrick, air)
  expect set_all(edit world, [(0, overridden), (10, air), (0, air)], each(false, true))
    == ["pair 2 damaged", "pair 1 damaged"]
}

test "nor has a change to a sleeper's unloaded block" {
  var game = Game.new([flat("pair", ["BB"])])
  game.set_all([0, 1, 15, 16].map(x => (along_x(x), brick)))
  game.unload([Point(1, 0, 0)])
  changes = [(16, air), (0, air), (15, air)]
  var world = copy game.world
  expect set_all(edit world, changes, each(false, true)) == ["pair 1 damaged", "pair 2 damaged"]
  game.set_all(changes.map(((x, material)) => (along_x(x), material)))
}

test "the damaged come before the displaced, and then the best new machine is first" {
  var world = world_of([flat("pair", ["BB"]), flat("forge", ["BBI"]), flat("bell", ["I"], -1)])
  _ = build(edit world, [0, 1, 10, 11].map(along_x), brick)
  changes = [(30, iron), (20, brick), (21, brick), (2, iron), (10, air)]
  expect set_all(edit world, changes, each(false, true))
    == ["pair 2 damaged", "pair 1 displaced", "forge 3 formed", "pair 4 formed", "bell 5 formed"]
}

test "machines that share air are each damaged once by a block in it, in some order" {
  var world = world_of([flat("stove", ["BI."])])
  _ = build(edit world, [-2, 2].map(along_x), brick)
  expect build(edit world, [-1, 1].map(along_x), iron) == ["stove 1 formed", "stove 2 formed"]
  expect set(edit world, along_x(0), dirt).sorted() == ["stove 1 damaged", "stove 2 damaged"]
}

test "machines that one match displaces are each reported once, in some order" {
  var world = world_of([flat("pair", ["BB"]), flat("bridge", ["BBIBB"])])
  _ = build(edit world, [0, 1, 3, 4].map(along_x), brick)
  events = set(edit world, along_x(2), iron)
  expect events[..2].sorted() == ["pair 1 displaced", "pair 2 displaced"]
  expect events[2..] == ["bridge 3 formed"]
}
