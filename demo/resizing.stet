// A game files each kiln's fuel under its number, which the kiln keeps when it's resized.
import multiblock { Blueprint, Catalog, Event, Key, Point, Stretch, World, air }

const brick = 1

fn handle(events: [Event], edit fuel: Map<Int, Int>) {
  for event in events {
    match event {
      :formed(kiln) => fuel[kiln.id] = 10
      // The fuel stays where it is. Only what depends on the placement has to change.
      :resized(was, now) => {
        (before, after) = (was.placement.block_count, now.placement.block_count)
        Console.print("kiln {now.id} goes from {before} blocks to {after}")
      }
      :broken(kiln, _) => {
        spilled = fuel.swap_remove(kiln.id) else panic("a kiln forms before it breaks")
        Console.print("kiln {kiln.id} spills {spilled} coal")
      }
    }
  }
}

fn main() {
  var catalog = Catalog.new()
  _ = catalog.register(Blueprint {
    name: "kiln",
    layers: [["BBB"], [" B "]],
    legend: [Key { symbol: 'B', any_of: [brick] }],
    stretches: [Stretch { axis: :y, at: 1, most: 3 }],
  })

  var world = World.new(catalog), fuel = Map<Int, Int>()
  for (x, y) in [(0, 0), (1, 0), (2, 0), (1, 1), (1, 2)] {
    handle(world.set(Point(x, y, 0), brick), edit fuel)
  }

  for y in [2, 1] { handle(world.set(Point(1, y, 0), air), edit fuel) }
}
