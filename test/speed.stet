// Holds the built package to times that only a call that does far too much work could miss.
import multiblock { Axis, Block, Blueprint, Key, Material, Point, Section, Stretch, World, air }
import ../bench/blueprints { all_blueprints, blueprints_of, dirt, stone, wall_of }
import ../fixtures/blocks { filled, hollow }
import ../fixtures/hulls { blocks_of, door_kiln, hut, repeats_for }
import ../fixtures/timing { check_runs, run_of, time_of }
import ../fixtures/worlds { world_of }

// A blueprint of one material, which is drawn as W.
fn made_of(
  name: Str,
  material: Material,
  take layers: List<List<Text>>,
  take stretches: List<Stretch> = [],
) -> Blueprint {
  Blueprint { name, layers, legend: [Key { symbol: 'W', any_of: [material] }], stretches }
}

fn stretched(axes: [Axis], at: Int, most: u16) -> List<Stretch> {
  axes.map(axis => Stretch { axis, at, most })
}

const tries = 3

// These limits are so generous that a miss isn't repeated.
fn check(name: Str, world: World, limit: Duration, call: fn(edit World)) {
  check_runs(0s, () => run_of(name, time_of(world, tries, call), limit))
}

const no_limit = 1 << 56

// The smaller limit goes first, so that a slow search fails in seconds.
fn check_distant_misses(name: Str, world: World, at: Point) {
  for (max_changes, limit) in [(100, 1s), (no_limit, 5s)] {
    check("{name}, within {max_changes}", world, limit, (edit trial) => {
      _ = trial.near_misses(at, max_changes)
    })
  }
}

fn distant_misses_at_a_kiln() {
  var world = world_of(all_blueprints())
  _ = world.set_all(hollow([9; 3], wall_of(1)))
  _ = world.set(Point(4, 9, 4), wall_of(1))
  check_distant_misses("near misses at a finished kiln", world, Point(0, 4, 4))
}

// A machine rules out all but the largest placements of its rivals, which makes a search go far.
fn distant_misses_of_each_quick_search() {
  wall = wall_of(1)
  slab: List<Text> = ["WWW", "WWW", "WWW"]
  room = made_of("room", wall, [slab, ["WWW", "W.W", "WWW"], slab], stretched(Axis.all, 1, 7))
  heap = made_of("heap", wall, [["W"]], stretched(Axis.all, 0, 7))

  // This one can't be built large enough to outrank the room.
  var low_kiln = Blueprint { ..blueprints_of(1)[0], name: "low kiln" }
  for edit stretch in low_kiln.stretches { stretch.most = min(stretch.most, 3) }

  for rival in blueprints_of(1) + [heap, low_kiln] {
    var world = world_of([copy room, rival])
    _ = world.set_all(hollow([9; 3], wall))
    for (place, x) in [("on", 0), ("in", 4), ("beside", -1), ("far from", 100)] {
      check_distant_misses("a {rival.name} {place} a room", world, Point(x, 4, 4))
    }
  }
}

// A near miss needs one of its blocks, so a search can't stop at the smallest empty placement.
fn distant_misses_of_lone_blocks() {
  wall = wall_of(1)
  slab: List<Text> = ["WWW", "WWW", "WWW"]
  hall = made_of("hall", wall, [slab, ["WWW", "W.W", "WWW"], slab], stretched(Axis.all, 1, 22))
  heap = made_of("heap", wall, [["WW"]], stretched(Axis.all, 0, 22))
  rail = made_of("rail", wall, [["W"]], stretched([:x], 0, u16.max_value()))
  scenes: List<List<Point>> = [
    [],
    [Point(10, 0, 0)],
    [Point(10, 10, 10)],
    [Point(22, 21, 21)],
    [Point(9, 9, 9), Point(-9, -9, -9)],
  ]
  for blueprint in blueprints_of(1) + [hall, heap, rail] {
    for scene in scenes {
      var world = world_of([blueprint])
      for at in scene { _ = world.set(at, wall) }
      name = "a {blueprint.name} with blocks at {scene.map(at => (at.x, at.y, at.z))}"
      check_distant_misses(name, world, Point(0, 0, 0))
    }
  }
}

// No placement reaches the block, so a search has to stop at the gap, and not at its greatest size.
fn distant_misses_across_a_gap() {
  wall = wall_of(1)
  for blueprint in blueprints_of(1)
      + [made_of("rail", wall, [["WW"]], stretched([:x], 0, u16.max_value()))] {
    var world = world_of([blueprint])
    _ = world.set(Point(32, 0, 0), wall)
    _ = world.unload([Section(1, 0, 0)])
    check_distant_misses("a {blueprint.name} across an unloaded section", world, Point(15, 0, 0))
  }
}

// Each shell that a search finds has many ways to place its fittings.
fn distant_misses_with_fittings() {
  slab: List<Text> = ["WWW", "WWW", "WWW"]
  room = made_of("room", 1, [slab, ["WWW", "W.W", "WWW"], slab], stretched(Axis.all, 1, 7))
  for kiln in [door_kiln(), hut()] {
    scenes: List<(Str, List<Block>)> = [
      ("a finished one", blocks_of(kiln, repeats_for(kiln, 9, 8))),
      ("a room", hollow([9; 3], 1)),
      ("two blocks", [-8, 8].map(n => Block { at: Point(n, n, n), material: 1 })),
    ]

    for (scene, blocks) in scenes {
      var world = world_of([copy room, kiln])
      _ = world.set_all(blocks)
      for at in [Point(0, 0, 0), Point(4, 4, 4), Point(-1, 4, 4)] {
        check_distant_misses("a {kiln.name} at {(at.x, at.y, at.z)} by {scene}", world, at)
      }
    }
  }
}

// Dropping a match is no more work than finding it was.
fn check_spoiling(blueprint: Blueprint, blocks: [Block], at: Point) {
  var world = world_of([blueprint])
  building = time_of(world, tries, (edit trial) => { _ = trial.set_all(blocks) })
  _ = world.set_all(blocks)
  check("spoil a {blueprint.name}", world, building * 3, (edit trial) => {
    _ = trial.set(at, dirt)
  })
}

// Each of these matches inside itself, and all those matches are kept. That goes for a hull without
// walls, and for whatever the growing search gets, such as a solid that's too wide.
fn spoiling_many_matches() {
  floor = filled([25, 1, 25], stone)
  yard = Blueprint {
    ..made_of("yard", stone, [["W"], ["."]], stretched([:x, :z], 0, 24)),
    upright: true,
  }

  for y in [0, 1] { check_spoiling(yard, floor, Point(12, y, 12)) }

  pad = made_of("wide pad", stone, [["W"]], stretched([:x, :z], 0, 25))
  check_spoiling(pad, floor, Point(12, 0, 12))
}

// Making changes as one edit shouldn't take much longer than making them one by one.
fn check_batch(name: Str, world: World, blocks: [Block]) {
  one_by_one = time_of(world, tries, (edit trial) => {
    for block in blocks { _ = trial.set(block.at, block.material) }
  })

  check(name, world, one_by_one * 5 + 20ms, (edit trial) => { _ = trial.set_all(blocks) })
}

// The sizes are on both sides of the one at which a batch starts to go through the whole world.
fn batches_in_usable_ground() {
  hearth = made_of("hearth", stone, [["W.W", "WWW"]])
  ground = filled([128, 32, 128], stone)
  for blueprint in [hearth] + blueprints_of(0) {
    var world = world_of([blueprint])
    _ = world.set_all(ground)
    for side in [12, 17, 24] {
      name = "{side * side * side} blocks where a {blueprint.name} could be"
      check_batch("blast {name}", world, filled([side; 3], air))
      scattered = List.filled_by(side * side * side, n => {
        Block { at: ground[n * 7919 % ground.size].at, material: dirt }
      })

      check_batch("scatter {name}", world, scattered)
    }
  }
}

// These are found a block at a time, and the ground is all of their walls' material.
fn sections_in_usable_ground() {
  var world = world_of([door_kiln(), hut()])
  fittings = [2, 3, 4].map(n => Block { at: Point(n, 16, 8), material: Material(n) })
  _ = world.set_all(filled([32, 16, 32], stone) + fittings)
  check("unload the rock under some fittings", world, 100ms, (edit trial) => {
    _ = trial.unload([Section(0, 0, 0)])
  })

  _ = world.set_all(filled([16; 3], air))
  as_a_batch = time_of(world, tries, (edit trial) => { _ = trial.set_all(filled([16; 3], stone)) })
  _ = world.unload([Section(0, 0, 0)])
  check("load it", world, as_a_batch * 5 + 20ms, (edit trial) => {
    _ = trial.load([Section(0, 0, 0)], filled([16; 3], stone)) catch e { panic("{e}") }
  })
}

fn main() {
  distant_misses_of_each_quick_search()
  distant_misses_at_a_kiln()
  distant_misses_of_lone_blocks()
  distant_misses_across_a_gap()
  distant_misses_with_fittings()
  spoiling_many_matches()
  batches_in_usable_ground()
  sections_in_usable_ground()
}
