// Times edits and near misses in a world of two million blocks, with 48 blueprints.
import multiblock { Block, Catalog, Point, World, air }
import random { Rng }
import ../fixtures/timing { micros, nanos_of }
import ./blueprints { blueprints_of, dirt, stone, tiers, trim_of, wall_of }

const side = 256
const ground = 32

// A kiln or a tank, of 3 to 9 blocks each way.
fn random_machine(edit rng: Rng, x0: Int, z0: Int) -> List<Block> {
  (tier, is_tank) = (rng.below(tiers), rng.below(2) == 0)
  (width, height, depth) = (3 + rng.below(7), 3 + rng.below(7), 3 + rng.below(7))
  var blocks = List<Block>()
  for y in 0..height {
    for z in 0..depth {
      for x in 0..width {
        faces = Int(x % (width - 1) == 0) + Int(y % (height - 1) == 0) + Int(z % (depth - 1) == 0)
        material = if is_tank and faces > 1 { trim_of(tier) } else { wall_of(tier) }
        if faces > 0 {
          blocks.push(Block { at: Point(x0 + x, ground + y, z0 + z), material })
        }
      }
    }
  }

  chimney = Point(x0 + width / 2, ground + height, z0 + depth / 2)
  if not is_tank { blocks.push(Block { at: chimney, material: wall_of(tier) }) }
  blocks
}

// The times that each kind of call took, in nanoseconds.
type Timings { by_name: Map<Text, List<Int>> }

fn Timings.time(edit self, name: Str, call: fn() -> Int) -> Int {
  var count = 0
  took = nanos_of(() => count = call())
  @by_name.get_or_insert(name, []).push(took)
  count
}

fn Timings.print(self) {
  Console.print("{"microseconds".pad_end(36)}   calls    median      mean       99%")
  for name, times in @by_name {
    sorted = times.sorted()
    n = sorted.size
    figures = [sorted[n / 2], sorted.sum() / n, sorted[n * 99 / 100]]
      .map(nanos => micros(nanos, 2).pad_start(10))
      .join("")
    Console.print("{name.pad_end(36)}{"{n}".pad_start(8)}{figures}")
  }
}

fn lay_ground(edit world: World, edit timings: Timings) {
  for x in 0..side {
    for z in 0..side {
      for y in 0..ground {
        material = if y < ground - 3 { stone } else { dirt }
        name = if material == stone {
          "place stone, which is in a legend"
        } else {
          "place dirt, which is in none"
        }

        _ = timings.time(name, () => world.set(Point(x, y, z), material).size)
      }
    }
  }
}

fn dig(edit world: World, edit timings: Timings, edit rng: Rng) {
  for _ in 0..200 {
    (x, y, z) = (rng.below(side - 50), rng.below(ground - 4), rng.below(side))
    for step in 0..100 {
      _ = timings.time(
        "dig a tunnel through stone",
        () => world.set(Point(x + step / 2, y + step % 2, z), air).size,
      )
    }
  }
}

// Builds a machine, breaks it and asks what it lacks. Panics if the package gets any of that wrong.
fn build(edit world: World, edit timings: Timings, edit rng: Rng, x: Int, z: Int) {
  var blocks = random_machine(edit rng, x, z)
  is_in_order = rng.below(2) == 0
  if not is_in_order { rng.shuffle(edit blocks) }
  how = if is_in_order { "build a machine in order" } else { "build a machine in random order" }
  for index, block in blocks {
    name = if index == blocks.size - 1 { "place a machine's last block" } else { how }
    _ = timings.time(name, () => world.set(block.at, block.material).size)
    _ = timings.time(
      "near misses within 2, while building",
      () => world.near_misses(block.at, 2).size,
    )
  }

  if not stands(world, blocks) { panic("a machine forms with its last block") }
  raise_chimney(edit world, edit timings, blocks)

  rng.shuffle(edit blocks)
  for taken in 1..=8 {
    name = if taken == 1 { "break a machine" } else { "take out a further block" }
    _ = timings.time(name, () => world.set(blocks[taken].at, air).size)
    if stands(world, blocks) { panic("a machine breaks with the first block that's taken") }
    if taken is 1 | 2 | 4 | 8 {
      found = timings.time(
        "near misses that lack {taken}",
        () => world.near_misses(blocks[0].at, taken).size,
      )
      if found == 0 { panic("a broken machine is a near miss") }
    }
  }

  _ = world.set_all(blocks)
  if not stands(world, blocks) { panic("a mended machine forms again") }
}

// Makes a kiln's chimney one block taller, and then shorter again. A tank has none.
fn raise_chimney(edit world: World, edit timings: Timings, blocks: [Block]) {
  top = blocks.max_by(block => block.at.y) else panic("a machine has blocks")
  if blocks.count(block => block.at.y == top.at.y) > 1 { return }
  above = Point { ..top.at, y: top.at.y + 1 }
  for material in [top.material, air] {
    resized =
      timings.time("resize a kiln", () => Int(world.set(above, material) is [:resized(_, _)]))
    if resized == 0 { panic("a kiln is resized with its chimney") }
  }
}

fn stands(world: World, blocks: [Block]) -> Bool {
  world.machine_at(blocks[0].at)?.placement.block_count == blocks.size
}

fn main() {
  var timings = Timings { by_name: Map() }, rng = random.new(1), catalog = Catalog.new()
  for tier in 0..tiers {
    for blueprint in blueprints_of(tier) {
      _ = timings.time("register a blueprint", () => Int(catalog.register(blueprint) catch e {
        panic("{e}")
      }))
    }
  }

  var world = World.new(catalog)
  lay_ground(edit world, edit timings)
  dig(edit world, edit timings, edit rng)
  for x in 0..side - 12 by 13 {
    for z in 0..side - 12 by 13 { build(edit world, edit timings, edit rng, x, z) }
  }

  timings.print()
  Console.print("{world.machines().size} machines stand")
}
