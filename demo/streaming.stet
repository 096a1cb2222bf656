// A rail lasts while its ground is unloaded, and while the game restarts.
import multiblock { Block, Blueprint, Catalog, Key, Point, Section, SectionEvent, Stretch, World }

const iron = 1

fn blueprints() -> Catalog {
  var catalog = Catalog.new()
  _ = catalog.register(Blueprint {
    name: "rail",
    layers: [["I"]],
    legend: [Key { symbol: 'I', any_of: [iron] }],
    stretches: [Stretch { axis: :x, at: 0, least: 2, most: 6 }],
  })

  catalog
}

// A game would read these from its own files. The rail runs from 14 to 17, so it's in two sections.
fn blocks_in(sections: [Section]) -> List<Block> {
  rail = [14, 15, 16, 17].map(x => Block { at: Point(x, 0, 0), material: iron })
  rail.filter(block => sections.has(Section.containing(block.at)))
}

fn show(events: [SectionEvent]) {
  for event in events {
    Console.print(match event {
      :changed(:formed(machine)) => "rail {machine.id} forms"
      :changed(:resized(_, machine)) => "rail {machine.id} is resized"
      :changed(:broken(machine, _)) => "rail {machine.id} breaks"
      :fell_asleep(machine) => "rail {machine.id} falls asleep"
      :woke(machine) => "rail {machine.id} wakes"
    })
  }
}

fn main() {
  (here, east) = (Section(0, 0, 0), Section(1, 0, 0))
  var world = World.unloaded(blueprints())
  show(world.load([here, east], blocks_in([here, east])))  // rail 1 forms
  show(world.unload([east]))                               // rail 1 falls asleep
  saved = world.save()

  // This could be another process.
  var resumed = World.resume(blueprints(), saved)
  show(resumed.load([east], blocks_in([east])))
  show(resumed.load([here], blocks_in([here])))  // rail 1 wakes
}
