// A player builds a kiln with the help of a hint, improves it and then spoils it.
import multiblock { Blueprint, Catalog, Key, Material, Point, Stretch, World, air }

const brick: Material = 1
const firebrick: Material = 2
const sand: Material = 3
const names: List<Text> = ["air", "brick", "firebrick", "sand"]

// A hollow box of 3 to 7 blocks each way, with a chimney of 1 to 3 blocks on its roof.
fn kiln() -> Blueprint {
  Blueprint {
    name: "kiln",
    layers: [
      ["BBBBB", "BBBBB", "BBBBB", "BBBBB", "BBBBB"],
      ["BBBBB", "B...B", "B...B", "B...B", "BBBBB"],
      ["BBBBB", "BBBBB", "BBBBB", "BBBBB", "BBBBB"],
      ["     ", "     ", "  F  ", "     ", "     "],
    ],
    legend: [
      Key { symbol: 'B', any_of: [brick, firebrick] },
      Key { symbol: 'F', any_of: [firebrick] },
    ],
    stretches: [
      // With a stretch on each side of it, the chimney needn't be in the middle.
      Stretch { axis: :x, at: 1, least: 0, most: 2 },
      Stretch { axis: :x, at: 3, least: 0, most: 2 },
      Stretch { axis: :z, at: 1, least: 0, most: 2 },
      Stretch { axis: :z, at: 3, least: 0, most: 2 },
      Stretch { axis: :y, at: 1, most: 5 },
      Stretch { axis: :y, at: 3, most: 3 },
    ],
  }
}

fn position(at: Point) -> Text { "({at.x}, {at.y}, {at.z})" }

// Makes an edit, and does what a game would with each event.
fn place(edit world: World, at: Point, material: Material) {
  for event in world.set(at, material) {
    match event {
      :formed(machine) => {
        built = machine.placement
        name = world.catalog.blueprint(built.blueprint).name
        Console.print("  Machine {machine.id} formed: a {name} of {built.block_count} blocks.")
      }
      :resized(was, now) => {
        (before, after) = (was.placement.block_count, now.placement.block_count)
        Console.print("  Machine {now.id} was resized from {before} blocks to {after}.")
      }
      :broken(machine, cause) => Console.print("  Machine {machine.id} broke: it was {cause.name}.")
    }
  }
}

// Shows what the closest near miss lacks, and makes those changes.
fn follow_hint(edit world: World, at: Point) {
  misses = world.near_misses(at, 3)
  miss = misses.first() else return Console.print("  Nothing here is nearly a machine.")
  for change in miss.changes {
    wanted = change.any_of.map(material => names[material]).join(" or ")
    Console.print("  Hint: {position(change.at)} has {names[change.found]}, and needs {wanted}.")
  }

  for change in miss.changes { place(edit world, change.at, change.any_of[0]) }
}

fn main() {
  var catalog = Catalog.new()
  _ = catalog.register(kiln())
  var world = World.new(catalog)

  Console.print("You build a 5x4x4 box with a chimney, but leave a gap, and some sand inside.")
  for y in 0..4 {
    for z in 0..4 {
      for x in 0..5 {
        is_inside = 0 < x < 4 and 0 < y < 3 and 0 < z < 3
        is_gap = Point(x, y, z) == Point(2, 1, 0)
        if not is_inside and not is_gap { place(edit world, Point(x, y, z), brick) }
      }
    }
  }

  place(edit world, Point(3, 1, 2), sand)
  place(edit world, Point(1, 4, 1), firebrick)
  follow_hint(edit world, Point(1, 4, 1))

  Console.print("You swap a brick for a firebrick, which changes nothing.")
  place(edit world, Point(0, 0, 0), firebrick)

  Console.print("You make the chimney taller.")
  place(edit world, Point(1, 5, 1), firebrick)

  Console.print("You knock out a wall.")
  place(edit world, Point(4, 1, 1), air)
}
