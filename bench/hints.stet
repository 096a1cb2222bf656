// Holds the hints for a machine with fittings to the times that NOTES.md promises, and to the
// growing search's answers. test/hints.sh runs it.
import multiblock { Block, Blueprint, Point, World }
import random
import ../fixtures/hulls { Style, blocks_of, door_kiln, hut, repeats_for, window_kiln }
import ../fixtures/timing { Run, best_of, busy_spell, check_runs, micros, nanos_of }
import ../fixtures/worlds { growing_world_of, world_of }

// This is in nanoseconds. A hint changes nothing, so its tries can share the world.
fn time_of_hint(world: World, at: Point, max_changes: Size) -> Int {
  best_of(3, () => nanos_of(() => {
    if world.near_misses(at, max_changes).size > 1 { panic("there's only one blueprint") }
  }))
}

// Times a hint after each block, and then one in open air. The limits for the first are `leeway`
// times those that NOTES.md gives.
fn run_building(
  name: Str,
  blueprint: Blueprint,
  blocks: [Block],
  max_changes: Size,
  leeway: Int,
) -> Run {
  var world = world_of([blueprint]), times = List<Int>()
  for block in blocks {
    _ = world.set(block.at, block.material)
    times.push(time_of_hint(world, block.at, max_changes))
  }

  times.sort()
  (median, slow) = (times[times.size / 2], times[times.size * 99 / 100])
  in_air = time_of_hint(world, Point(60, 0, 0), max_changes)
  while_building = max(F64(median) / 50_000.0, F64(slow) / 500_000.0) / F64(leeway)
  figures = "median {micros(median)} µs, 99% {micros(slow)} µs, open air {micros(in_air)} µs"
  Run {
    report: "{name}, within {max_changes}: {figures}",
    share_of_limit: max(while_building, F64(in_air) / 5000.0),
  }
}

fn check_building(name: Str, blueprint: Blueprint, blocks: [Block], leeway: Int = 1) {
  for max_changes in [2, 4, 8] {
    check_runs(busy_spell, () => run_building(name, blueprint, blocks, max_changes, leeway))
  }
}

// The growing search is too slow for this outside a build.
fn check_answers(blueprint: Blueprint, blocks: [Block]) {
  var quick = world_of([blueprint]), growing = growing_world_of([blueprint])
  for n, block in blocks {
    events = quick.set(block.at, block.material)
    if events != growing.set(block.at, block.material) or events.size != Int(n == blocks.size - 1) {
      panic("it forms with its last block")
    }

    if [2, 4, 8].any(
      most => quick.near_misses(block.at, most) != growing.near_misses(block.at, most)
    ) {
      panic("speed changes no answer")
    }
  }
}

fn kilns_with_doors() {
  for kiln in [door_kiln(), window_kiln(), hut()] {
    for (width, height) in [(5, 4), (7, 5), (9, 8)] {
      blocks = blocks_of(kiln, repeats_for(kiln, width, height))
      check_building("a {kiln.name} of {width}x{height}x{width}", kiln, blocks)
      check_answers(kiln, blocks)
    }
  }
}

fn check_random_hull(style: Style, seed: Int) {
  var rng = random.new(seed)
  hull = hulls.random_hull(edit rng, style, [8, 20][seed % 2])
  blocks = blocks_of(hull, hulls.random_repeats(edit rng, hull))

  // These can come so close to the limits that a busy machine would miss them.
  is_frame_with_chimney = hull.layers[0].size == 1 and hull.layers.any(rows => rows[0].has('F'))
  leeway = if is_frame_with_chimney or style == :open { 2 } else { 1 }
  check_building("{style.name} hull {seed}", hull, blocks, leeway)
}

// Filled boxes and cages miss these times, as README.md says, so only their answers are tested.
fn hulls_with_any_fittings() {
  for seed in 0..200 {
    check_random_hull([Style.hollow, :edged, :floored, :cored, :open][seed % 5], seed)
  }

  for seed in 200..240 { check_random_hull(:furnished, seed) }
}

fn main() {
  hulls_with_any_fittings()
  kilns_with_doors()
}
