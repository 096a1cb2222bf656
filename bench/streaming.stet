// Loads and unloads the benchmark's world a section at a time, and then walks a long way. It panics
// if an answer is wrong, a median time is too long or the memory grows.
import io
import multiblock { Block, Catalog, Placement, Point, Section, SectionEvent, World }
import random { Rng }
import ../fixtures/timing { nanos_of }
import ../fixtures/worlds { catalog_of }
import ./blueprints { all_blueprints, dirt, stone }
import ./script { Scale }

const most_nanos_at_the_median = 1_000_000

fn full_catalog() -> Catalog { catalog_of(all_blueprints()) }

type Ground = Map<Section, List<Block>>

// Makes a call for each section in a shuffled order, and returns all that's reported.
fn time_each(
  name: Str,
  ground: Ground,
  edit rng: Rng,
  call: fn(Section, [Block]) -> List<SectionEvent>,
) -> List<SectionEvent> {
  var order = ground.keys(), events = List<SectionEvent>(), times = List<Int>()
  rng.shuffle(edit order)
  for section in order {
    blocks = ground.get(section) else panic("it's one of the keys")
    times.push(nanos_of(() => events.append(call(section, blocks))))
  }

  times.sort()
  (median, high) = (times[times.size / 2], times[times.size * 99 / 100])
  Console.print("{name}: median {median / 1000} µs, 99th percentile {high / 1000} µs")
  if median >= most_nanos_at_the_median { panic("that took too long") }
  events
}

fn load_each(name: Str, edit world: World, ground: Ground, edit rng: Rng) -> List<SectionEvent> {
  time_each(name, ground, edit rng, (section, blocks) => {
    world.load([section], blocks) catch e { panic("{e}") }
  })
}

fn best_first(world: World) -> List<Placement> {
  var placements = world.machines().map(machine => machine.placement)
  placements.sort_with((a, b) => a.outranks(b))
  placements
}

// `expected` has no event twice.
fn check_events(events: [SectionEvent], expected: [SectionEvent]) {
  if events.size != expected.size or not expected.all(event => events.has(event)) {
    panic("each machine is reported once, and nothing else is")
  }
}

fn stream_the_saved_world() {
  saved = script.write(Scale { side: 392, depth: 13, saved_machines: 400, edits: 0 }, 1).saved
  ground = saved.group_by(block => Section.containing(block.at))
  var rng = random.new(1), world = World.unloaded(full_catalog()), whole = World.new(full_catalog())
  _ = whole.set_all(saved)
  _ = load_each("load a new section", edit world, ground, edit rng)
  if best_first(world) != best_first(whole) { panic("one batch gives the same placements") }

  machines = world.machines()
  waking = machines.map(machine => SectionEvent.woke(machine))
  check_events(
    time_each("unload one", ground, edit rng, (section, _) => world.unload([section])),
    machines.map(machine => SectionEvent.fell_asleep(machine)),
  )
  check_events(load_each("load it again", edit world, ground, edit rng), waking)

  var resumed = World.resume(full_catalog(), world.save())
  check_events(load_each("load it after a resume", edit resumed, ground, edit rng), waking)
  Console.print(
    "{machines.size} machines in {ground.size} sections save as {world.save().size} bytes"
  )
}

// The walk winds south as it goes east, over ground whose height varies.
fn section_on_walk(step: Int) -> Section { Section(step, 0, step / 3) }

fn ground_on_walk(step: Int) -> List<Block> {
  (section, height) = (section_on_walk(step), 3 + step % 11)
  List.filled_by(256 * height, n => {
    at = Point(section.x * 16 + n % 16, n / 256, section.z * 16 + n / 16 % 16)
    Block { at, material: if at.y < height - 2 { stone } else { dirt } }
  })
}

// This needs Linux.
fn resident_kilobytes() -> Int {
  status = io.read("/proc/self/status").utf8_lossy()
  status.cut_text("VmRSS:").1?.words().first()?.to_int() else panic("the status has that line")
}

fn walk(steps: Int, kept: Int) {
  var world = World.unloaded(full_catalog()), early = 0
  for step in 0..steps {
    _ = world.load([section_on_walk(step)], ground_on_walk(step))
    if step >= kept { _ = world.unload([section_on_walk(step - kept)]) }
    if step == 2000 { early = resident_kilobytes() }
  }

  late = resident_kilobytes()
  Console.print("memory on a walk: {early} KB after 2000 sections, and {late} KB after {steps}")
  if late > early + 1024 { panic("the memory grew with the distance") }
}

fn main() {
  // This goes first, since memory that's been freed would hide a leak.
  walk(100_000, 500)
  stream_the_saved_world()
}
