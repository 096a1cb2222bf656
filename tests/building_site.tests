// Builds one machine in an empty world, with batches, loads, unloads and restarts along the way.
// Unlike the crowded games, it often has none of some material until the very end.
import multiblock { Block, Blueprint, Key, Material, Point, Section, World, air }
import random { Rng }
import ../fixtures/blocks { sections_between, wholesale }
import ../fixtures/worlds { catalog_of }
import ./model { Need, Shape }

// These are in no generated legend.
const rubble: Material = 99
const rare: Material = 98

// Has one drawn cell ask for a material that no other allows. Each layer that has a cell is as
// likely as any other, so a part that sticks out is often the one.
pub fn with_a_rare_cell(take blueprint: Blueprint, edit rng: Rng) -> Blueprint {
  var cells = List<Point>()
  for y, layer in blueprint.layers {
    for z, row in layer {
      for x, symbol in row.bytes {
        if symbol != ' ' { cells.push(Point(x, y, z)) }
      }
    }
  }

  at = one_of(one_of(cells.group_by(cell => cell.y).values(), edit rng), edit rng)
  edit row = blueprint.layers[at.y][at.z]
  row = "{row[..at.x]}*{row[at.x + 1..]}"
  blueprint.legend.push(Key { symbol: '*', any_of: [rare] })
  blueprint
}

fn one_of<T: Copy + Owned>(choices: [T], edit rng: Rng) -> T { choices[rng.below(choices.size)] }

// `blocks` is the game's own record, which has the unloaded ones too. They're all in `sections`.
type Site { world: World, sections: List<Section>, blocks: Map<Point, Material> = Map() }

fn sections_of(positions: [Point]) -> List<Section> {
  Set.of(positions.map(Section.containing)).keys()
}

// These have every cell of a placement that meets the shape, if none is over 33 blocks long.
fn sections_around(shape: Shape) -> List<Section> {
  (low, high) = (Section.containing(shape.low), Section.containing(shape.high))
  sections_between(
    Section(low.x - 2, low.y - 2, low.z - 2),
    Section(high.x + 2, high.y + 2, high.z + 2),
  )
}

fn Site.all_blocks(self) -> List<Block> { @blocks.map((at, material) => Block { at, material }) }

// Loads those that aren't loaded, together or one by one.
fn Site.load(edit self, sections: [Section], edit rng: Rng) {
  var missing = sections.filter(at => not @world.is_loaded(Point(at.x * 16, at.y * 16, at.z * 16)))
  rng.shuffle(edit missing)
  for group in missing.chunks(if rng.below(2) == 0 { 1 } else { @sections.size }) {
    _ = @world.load(group, @all_blocks().filter(block => group.has(Section.containing(block.at))))
  }
}

// Gets blocks into the world by hand, as a batch, or with their sections.
fn Site.put(edit self, blocks: [Block], edit rng: Rng) {
  sections = sections_of(blocks.map(block => block.at))
  @load(sections, edit rng)
  for block in blocks { @blocks[block.at] = block.material }
  match rng.below(5) {
    0 | 1 => for block in blocks { _ = @world.set(block.at, block.material) }
    2 => _ = @world.set_all(blocks)
    3 => _ = @world.set_all(wholesale(blocks))
    else => {
      _ = @world.unload(sections)
      @load(sections, edit rng)
    }
  }
}

const far_away = Point(500, 0, 0)

// Does a few things that should make no difference to the machine.
fn Site.wander(edit self, edit rng: Rng) {
  for _ in 0..rng.below(4) {
    sections = @sections.filter(_ => rng.below(2) == 0)
    match rng.below(4) {
      0 => _ = @world.unload(sections)
      1 => @load(sections, edit rng)
      2 => @put([Block { at: far_away, material: rubble }], edit rng)
      else => @world = World.resume(@world.catalog, @world.save())
    }
  }
}

// A shape that's complete only goes without a machine if one that's as good has one of its blocks.
fn Site.expect_a_machine_for(self, shape: Shape) {
  blocks = shape.blocks()
  expect blocks.any(at => {
    @world.machine_at(at)?.placement is some(owner)
      and (@world.catalog.blueprint(owner.blueprint).priority, owner.block_count)
        >= (shape.priority, blocks.size)
  })
}

// The new world is built by hand, so that it shares no mistake of a batch's or a load's.
fn Site.expect_the_machines_of_a_new_world(self) {
  var fresh = World.new(@world.catalog)
  for at, material in @blocks { _ = fresh.set(at, material) }
  placements = fresh.machines().map(machine => machine.placement)
  expect @world.machines().size == placements.size
  expect @world.machines().all(machine => placements.has(machine.placement))
}

// Each symbol gets one of its materials throughout.
fn blocks_for(needs: [Need], edit rng: Rng) -> List<Block> {
  choice = rng.below(60)
  var blocks =
    needs.map(need => Block { at: need.at, material: need.any_of[choice % need.any_of.size] })
  rng.shuffle(edit blocks)
  blocks
}

fn wrong_block_for(need: Need) -> Block {
  Block { at: need.at, material: if need.any_of.has(air) { rubble } else { air } }
}

// Builds a shape but for one or all of the cells of one symbol, most often the rarest, and then
// finishes it.
pub fn check_finishing(blueprints: [Blueprint], shape: Shape, edit rng: Rng) {
  by_symbol = shape.needs.group_by(need => need.symbol).values().sorted_by(needs => needs.size)
  alike = if rng.below(2) == 0 { by_symbol[0] } else { one_of(by_symbol, edit rng) }
  last = rng.sample(alike, if rng.below(2) == 0 { 1 } else { alike.size })
  gaps = Set.of(last.map(need => need.at))
  unfinished = blocks_for(shape.needs.filter(need => not gaps.has(need.at)), edit rng)
    + last.map(wrong_block_for)

  cells = shape.needs.map(need => need.at)
  beside = cells.flat_map(at => [-2, 2].map(n => model.plus(at, Point(n, n, n))))
  catalog = catalog_of(blueprints)
  var site = Site {
    world: if rng.below(2) == 0 { World.new(catalog) } else { World.unloaded(catalog) },
    sections: sections_of(cells + beside + [far_away]),
  }

  // It may be one that stood, and has to be mended.
  if rng.below(3) == 0 {
    site.put(blocks_for(shape.needs, edit rng), edit rng)
    site.expect_a_machine_for(shape)
  }

  for part in unfinished.chunks(unfinished.size.ceil_div(1 + rng.below(2))) {
    site.put(part, edit rng)
    site.wander(edit rng)
  }

  // What finishes it is most often the last block, and otherwise the load of its last cell.
  if rng.below(4) > 0 { site.load(sections_of(cells), edit rng) }
  site.put(blocks_for(last, edit rng), edit rng)
  site.load(sections_of(cells), edit rng)
  site.expect_a_machine_for(shape)

  site.load(sections_around(shape), edit rng)
  site.expect_the_machines_of_a_new_world()
}
