import multiblock { Block, Catalog, Event, Machine, Material, Point, Section, SectionEvent, World }
import ../fixtures/blocks { hollow, positions_of }
import ./samples { brick, firebrick }

// A hollow box at the origin, and then one block on the middle of its roof.
pub fn box_with_chimney(width: Int, height: Int, depth: Int) -> List<Point> {
  positions_of(hollow([width, height, depth], brick)) + [Point(width / 2, height, depth / 2)]
}

// A `flue_kiln` of 83 blocks, which lies across the border of two sections. Its box runs from
// (14, 0, 0) to (18, 3, 4), and its chimney is last.
pub fn kiln_blocks() -> List<Block> {
  hollow([5, 4, 5], brick, Point(14, 0, 0)) + [Block { at: Point(16, 4, 2), material: firebrick }]
}

// Pastes that kiln, which has to be all that forms.
pub fn with_kiln(take world: World) -> World {
  expect paste(edit world, kiln_blocks()) == ["kiln 1 formed"]
  expect world.machines().map(kiln => (kiln.id, kiln.placement.block_count)) == [(1, 83)]
  world
}

// Places blocks one at a time, and describes all that's reported.
pub fn build(edit world: World, blocks: [Point], material: Material) -> List<Text> {
  var events = List<Event>()
  for at in blocks { events.append(world.set(at, material)) }
  describe(world.catalog, events)
}

// Makes one edit, and describes what's reported.
pub fn set(edit world: World, at: Point, material: Material) -> List<Text> {
  build(edit world, [at], material)
}

// The same for an edit of many blocks.
pub fn paste(edit world: World, blocks: [Block]) -> List<Text> {
  events = world.set_all(blocks)
  describe(world.catalog, events)
}

pub fn describe(catalog: Catalog, events: [Event]) -> List<Text> {
  events.map(event => match event {
    :formed(machine) => "{name_of(catalog, machine)} formed"
    :resized(was, now) => {
      expect was.id == now.id
      "{name_of(catalog, now)} resized from {was.placement.block_count} to {now.placement.block_count}"
    }
    :broken(machine, cause) => "{name_of(catalog, machine)} {cause.name}"
  })
}

pub const here = Section(0, 0, 0)
pub const east = Section(1, 0, 0)
pub const west = Section(-1, 0, 0)

// Lists each machine's number, and its least and greatest x.
pub fn spans(world: World) -> List<(Int, Int, Int)> {
  world.machines()
    .map(machine => (machine.id, Int(machine.placement.low.x), Int(machine.placement.high.x)))
}

// Lists each machine's corners and its count of blocks.
pub fn extents(world: World) -> List<(Point, Point, Int)> {
  world.machines()
    .map(machine => (machine.placement.low, machine.placement.high, machine.placement.block_count))
}

pub fn load(edit world: World, sections: [Section], blocks: [Block]) -> List<Text> {
  events = world.load(sections, blocks)
  describe_all(world.catalog, events)
}

pub fn unload(edit world: World, sections: [Section]) -> List<Text> {
  events = world.unload(sections)
  describe_all(world.catalog, events)
}

fn describe_all(catalog: Catalog, events: [SectionEvent]) -> List<Text> {
  events.map(event => match event {
    :changed(change) => describe(catalog, [change])[0]
    :fell_asleep(machine) => "{name_of(catalog, machine)} fell asleep"
    :woke(machine) => "{name_of(catalog, machine)} woke"
  })
}

fn name_of(catalog: Catalog, machine: Machine) -> Text {
  "{catalog.blueprint(machine.placement.blueprint).name} {machine.id}"
}
