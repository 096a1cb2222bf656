// The timed calls and the checks that bench/everyday.stet and bench/kinds.stet share.
import multiblock { Block, Event, Material, NearMiss, Point, Section, World, air }
import ../fixtures/blocks { filled }
import ../fixtures/house { stone }
import ../fixtures/timing { busy_spell, check_runs, run_of, time_of }

pub fn check(what: Str, holds: Bool) {
  if not holds { panic("it's not so that {what}") }
}

// Makes a call, and panics unless it takes less than the limit. Returns how many events it reports.
pub fn timed(name: Str, edit world: World, limit: Duration, call: fn(edit World) -> Int) -> Int {
  check_runs(busy_spell, () => {
    run_of(name, time_of(world, 5, (edit trial) => { _ = call(edit trial) }), limit)
  })

  call(edit world)
}

// The same for an edit that has nothing to report.
pub fn set_quietly(name: Str, edit world: World, at: Point, material: Material, limit: Duration) {
  count = timed(
    "{name}, a {material} at {(at.x, at.y, at.z)}",
    edit world,
    limit,
    (edit trial) => trial.set(at, material).size,
  )
  check("the edit reports nothing", count == 0)
}

pub fn dig_and_refill(name: Str, edit world: World, at: Point, limit: Duration) {
  for material in [air, stone] { set_quietly(name, edit world, at, material, limit) }
}

pub fn hints(
  name: Str,
  edit world: World,
  at: Point,
  max_changes: Size,
  limit: Duration,
) -> List<NearMiss> {
  _ = timed(
    "{name}, hints within {max_changes} at {(at.x, at.y, at.z)}",
    edit world,
    limit,
    (edit trial) => { trial.near_misses(at, max_changes).size },
  )

  world.near_misses(at, max_changes)
}

// Pastes 200 lone blocks of a material that's in no legend, and clears them with one batch.
pub fn blast(name: Str, edit world: World, limit: Duration) {
  blocks = List.filled_by(200, n => Block { at: Point(n % 20 * 3, 0, n / 20 * 3), material: 7 })
  gaps = blocks.map(block => Block { ..block, material: air })
  pasted = world.set_all(blocks).size
  cleared = timed("{name}, a blast", edit world, limit, (edit trial) => trial.set_all(gaps).size)
  check("the blast reports nothing", pasted + cleared == 0)
}

// Unloads a section of solid stone, and loads it back.
pub fn reload(name: Str, edit world: World, section: Section, limit: Duration) {
  low = Point(section.x * 16, section.y * 16, section.z * 16)
  (blocks, machines) = (filled([16; 3], stone, low), world.machines())
  _ = timed("{name}, an unload", edit world, limit, (edit trial) => trial.unload([section]).size)
  _ = timed("{name}, a load", edit world, limit, (edit trial) => {
    (trial.load([section], blocks) catch e { panic("{e}") }).size
  })

  check("the same machines stand", world.machines() == machines)
}

// Whether all that's reported is that machine 1 forms, with this box and this many blocks.
pub fn forms_first(events: [Event], low: Point, high: Point, block_count: Int) -> Bool {
  [:formed(machine)] = events else return false
  built = machine.placement
  (machine.id, built.low, built.high, built.block_count) == (1, low, high, block_count)
}
