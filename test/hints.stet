// Holds the hints for a machine with fittings to the times that README.md promises.
import multiblock { Block, Blueprint, Catalog, Point, World }
import random
import ../bench/fitted { blocks_of, door_kiln, hut, repeats_for, window_kiln }

// Takes the best of three tries, in nanoseconds, so that a busy machine matters less.
fn time_of_hint(world: World, at: Point, max_changes: Size) -> Int {
  var best = Int.max_value()
  for _ in 0..3 {
    start = FineClock.nanos()
    misses = world.near_misses(at, max_changes)
    best = min(best, FineClock.nanos() - start)
    if misses.size > 1 { panic("there's only one blueprint") }
  }

  best
}

fn micros(nanos: Int) -> Text { "{(F64(nanos) / 1000.0).to_fixed(1)} µs" }

fn check_building(name: Str, blueprint: Blueprint, blocks: [Block]) {
  var catalog = Catalog.new()
  _ = catalog.register(blueprint) catch e { panic("{e}") }
  for max_changes in [2, 4, 8] {
    var world = World.new(catalog), times = List<Int>()
    for block in blocks {
      _ = world.set(block.at, block.material)
      times.push(time_of_hint(world, block.at, max_changes))
    }

    times.sort()
    (median, slow) = (times[times.size / 2], times[times.size * 99 / 100])
    in_air = time_of_hint(world, Point(60, 0, 0), max_changes)
    Console.print(
      "{name}, within {max_changes}: median {micros(median)}, 99% {micros(slow)}, open air {micros(in_air)}"
    )
    if median >= 50_000 or slow >= 500_000 or in_air >= 5000 { panic("that took too long") }
  }
}

fn kilns_with_doors() {
  for kiln in [door_kiln(), window_kiln(), hut()] {
    for (width, height) in [(5, 4), (7, 5), (9, 8)] {
      blocks = blocks_of(kiln, repeats_for(kiln, width, height))
      check_building("a {kiln.name} of {width}x{height}x{width}", kiln, blocks)
    }
  }
}

fn hulls_with_any_fittings() {
  for seed in 0..200 {
    var rng = random.new(seed)
    hull = fitted.random_hull(edit rng, [8, 20][seed % 2])
    check_building("hull {seed}", hull, blocks_of(hull, fitted.random_repeats(edit rng, hull)))
  }
}

fn main() {
  hulls_with_any_fittings()
  kilns_with_doors()
}
