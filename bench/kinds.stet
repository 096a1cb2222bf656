// Holds generated blueprints, of any quick size, to the times that bench/everyday.stet has for one
// of each kind. test/everyday.sh runs it.
import multiblock { Axis, Block, Blueprint, Key, Point, Section, Stretch, World, air }
import random { Rng }
import ../fixtures/blocks { filled, sections_between }
import ../fixtures/house { ground_sections, stone, streamed_ground }
import ../fixtures/hulls { Style, blocks_of, random_repeats }
import ../fixtures/worlds { catalog_of, world_of }
import ./sites { blast, check, hints, reload, set_quietly, timed }

// This is in no legend. Digging could make a doorway.
const rubble = 9

fn moved(blocks: [Block], by: Point) -> List<Block> {
  blocks.map(block => {
    Block { ..block, at: Point(block.at.x + by.x, block.at.y + by.y, block.at.z + by.z) }
  })
}

// The blueprint has to need something that the ground lacks. Then the ground can't hold up an edit
// or a load, however many of its walls are there, and even with a finished machine overhead.
fn check_in_the_ground(name: Str, blueprint: Blueprint, edit rng: Rng) {
  var world = streamed_ground(blueprint)
  for scene in ["{name}, in bare ground", "{name}, under a machine"] {
    for y in [31, 16] {
      for material in [rubble, stone] {
        set_quietly(scene, edit world, Point(24, y, 24), material, 1ms)
      }
    }

    reload(scene, edit world, Section(1, 1, 1), 30ms)
    if not world.machines().is_empty() { break }
    _ = world.load(sections_between(Section(1, 3, 1), Section(2, 3, 2)), [])
    built = blocks_of(blueprint, random_repeats(edit rng, blueprint))
    _ = world.set_all(moved(built, Point(20, 36, 20)))
    check("it forms", not world.machines().is_empty())
  }
}

fn hulls_with_fittings() {
  for seed in 0..96 {
    var rng = random.new(seed)
    style = Style.all[(seed + 5) % Style.all.size]
    hull = hulls.random_hull(edit rng, style, [20, 8, 14][seed % 3])
    check_in_the_ground("{style.name} hull {seed}", hull, edit rng)
  }
}

fn hulls_without_fittings() {
  for seed in 0..96 {
    var rng = random.new(seed)
    style = Style.all[(seed + 5) % Style.all.size]
    hull = hulls.random_unfitted_hull(edit rng, style, [22, 8, 14][seed % 3], 'F')
    check_in_the_ground("{style.name} hull {seed}, with no fitting", hull, edit rng)
  }
}

// Air is a material too, and deep down there's none.
fn hulls_with_flues() {
  for seed in 0..12 {
    var rng = random.new(seed)
    style = [Style.furnished, :solid, :cage][seed % 3]
    var world = World.unloaded(catalog_of([hulls.random_unfitted_hull(edit rng, style, 22, '.')]))
    _ = world.load(ground_sections(), filled([48; 3], stone))
    name = "{style.name} hull {seed}, with a flue"
    for material in [rubble, stone] {
      set_quietly(name, edit world, Point(24, 24, 24), material, 1ms)
    }

    reload(name, edit world, Section(1, 1, 1), 30ms)
  }
}

fn full_size_rooms() {
  for seed in 0..12 {
    var rng = random.new(seed)
    room = hulls.random_room(edit rng, [24, 16, 9][seed % 3], seed % 4 + 1)
    var world = world_of([room])
    name = "room {seed}"
    _ = world.set(Point(0, 0, 0), rubble)
    set_quietly("{name}, a lone block", edit world, Point(0, 0, 0), air, 100us)
    blast(name, edit world, 10ms)

    // With a finished one on the floor, all its materials are in reach.
    _ = world.set_all(filled([48, 1, 48], stone))
    _ = world.set_all(moved(blocks_of(room, []), Point(0, 1, 0)))
    for at in [Point(26, 1, 26), Point(26, 9, 26)] {
      for material in [stone, air] {
        set_quietly("{name}, outside", edit world, at, material, 1ms)
      }
    }

    for material in [rubble, air] {
      count = timed("{name}, inside", edit world, 10ms, (edit trial) => {
        trial.set(Point(2, 3, 2), material).size
      })

      check("it breaks, and forms again", count == 1)
    }
  }
}

// Every box in the ground is as close as any other, since they all lack the same few blocks.
fn hints_in_the_ground() {
  for seed in 0..48 {
    var rng = random.new(seed)
    (style, longest) = ([Style.furnished, :solid][seed / 2 % 2], [20, 8, 14][seed % 3])
    hull = if seed % 2 == 0 {
      hulls.random_unfitted_hull(edit rng, style, longest + 2, 'F')
    } else {
      hulls.random_hull(edit rng, style, longest)
    }

    // Several missing fittings can each be anywhere, which takes longer.
    (name, limit) = ("{style.name} hull {seed}", if seed % 2 == 0 { 10ms } else { 30ms })
    var world = streamed_ground(hull)
    for y in [32, 31, 16] {
      for most in [1, 2, 8] { _ = hints(name, edit world, Point(24, y, 24), most, limit) }
    }
  }
}

// One block can move every machine in thick ground, whichever ways they may lie.
fn solids_in_thick_ground() {
  for seed in 0..16 {
    var rng = random.new(seed)
    mosts = [rng.between(6, 24), [1, 1, 3, 24][seed % 4], [24, rng.between(1, 24)][seed / 4 % 2]]
    stretches = Axis.all.map(axis => {
      most = u16(mosts[Int(axis)])
      Stretch { axis, at: 0, least: min(u16(1 + rng.below(4)), most), most }
    })

    legend: List<Key> = [Key { symbol: 'B', any_of: [stone] }]
    var world = world_of([Blueprint { name: "solid", layers: [["B"]], legend, stretches }])
    _ = world.set_all(filled([48; 3], stone))
    for n in [3, 24] {
      for material in [air, stone] {
        _ = timed(
          "a solid of up to {mosts}, a {material} at {n}",
          edit world,
          100ms,
          (edit trial) => { trial.set(Point(n, n, n), material).size },
        )
      }
    }
  }
}

fn main() {
  solids_in_thick_ground()
  hints_in_the_ground()
  full_size_rooms()
  hulls_without_fittings()
  hulls_with_flues()
  hulls_with_fittings()
}
