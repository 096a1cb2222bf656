// Plays random edits with random blueprints, and holds the package to its rules after each one.
import multiblock { Axis, Block, Blueprint, Catalog, Key, Material, Point, Stretch, World }
import random { Rng }
import ../fixtures/blocks { wholesale }
import ../fixtures/drawings { layers_of }
import ./building_site { check_finishing, with_a_rare_cell }
import ./game { Game }
import ./model { Model, Shape }

// Material 4 is in no legend.
const legend: List<Key> = [
  Key { symbol: 'a', any_of: [1] },
  Key { symbol: 'b', any_of: [2, 1] },
  Key { symbol: 'c', any_of: [3] },
  Key { symbol: 'o', any_of: [3, 0] },
]

fn random_symbol(edit rng: Rng) -> u8 { "aaabbbco..  "[rng.below(12)] }

fn random_stretch(edit rng: Rng, axis: Int, at: Int, width: Int) -> Stretch {
  least = u16(rng.below(3))
  Stretch { axis: Axis.all[axis], at, width, least, most: least + u16(1 + rng.below(2)) }
}

fn blueprint_of(take layers: List<List<Text>>, take stretches: List<Stretch>) -> Blueprint {
  Blueprint { name: "random", layers, legend, stretches }
}

fn random_drawing(edit rng: Rng) -> Blueprint {
  size = [1 + rng.below(4), 1 + rng.below(3), 1 + rng.below(2)]
  stretches = List.filled_by(rng.below(4), _ => {
    axis = rng.below(3)
    (at, width) = (rng.below(size[axis]), 1 + rng.below(2))
    random_stretch(edit rng, axis, at, width)
  })

  blueprint_of(layers_of(size, _ => random_symbol(edit rng)), stretches)
}

// Layers of one symbol each, with one odd cell, which stretches let slide along one axis or two, as
// a chimney can.
fn random_sliding_drawing(edit rng: Rng) -> Blueprint {
  size = [3 + rng.below(2), 2, 3]
  layers = [random_symbol(edit rng), random_symbol(edit rng)]
  (odd_at, odd) = ([1, rng.below(2), 1], random_symbol(edit rng))
  var stretches = List<Stretch>()
  for axis in [0, 2][..1 + rng.below(2)] {
    for at in [0, size[axis] - 1] {
      least = u16(rng.below(2))
      stretches.push(Stretch { axis: Axis.all[axis], at, least, most: least + 1 })
    }
  }

  if rng.below(3) == 0 { stretches.push(random_stretch(edit rng, 1, odd_at[1], 1)) }
  rng.shuffle(edit stretches)
  blueprint_of(layers_of(size, at => if at == odd_at { odd } else { layers[at[1]] }), stretches)
}

// A box of one symbol, where two stretches may share an axis.
fn random_solid_drawing(edit rng: Rng) -> Blueprint {
  size = [1 + rng.below(2), 1, 1 + rng.below(2)]
  symbol = "aabc"[rng.below(4)]
  stretches = List.filled_by(rng.below(4), _ => {
    axis = rng.below(3)
    at = rng.below(size[axis])
    random_stretch(edit rng, axis, at, 1)
  })

  blueprint_of(layers_of(size, _ => symbol), stretches)
}

// A box with a symbol for each part, whose middle stretches. It may have a spur on top.
fn random_hull_drawing(edit rng: Rng) -> Blueprint {
  var size = [0; 3], stretches = List<Stretch>()
  has_spur = rng.below(2) == 0
  for axis in 0..3 {
    size[axis] = if has_spur and axis == 1 { 2 } else { 1 + rng.below(3) }
    at = if has_spur and axis == 1 { 0 } else { size[axis] / 2 }
    if rng.below(3) > 0 {
      stretches.push(Stretch {
        ..random_stretch(edit rng, axis, at, 1),
        least: 1,
        most: u16(2 + rng.below(2)),
      })
    }
  }

  parts = List.filled_by(27, _ => random_symbol(edit rng))
  if not has_spur {
    return blueprint_of(layers_of(size, at => parts[at[0] + 3 * at[1] + 9 * at[2]]), stretches)
  }

  // The middle of x is drawn three times over, with the spur on the second.
  (middle, spur) = (size[0] / 2, "abco."[rng.below(5)])
  stretches = stretches.filter(stretch => stretch.axis == :y)
  for at in [middle, middle + 2] { stretches.push(Stretch { axis: :x, at, least: 0, most: 1 }) }
  if rng.below(2) == 0 { stretches.push(random_stretch(edit rng, 1, 2, 1)) }
  rng.shuffle(edit stretches)
  layers = layers_of([size[0] + 2, 3, size[2]], at => {
    x = at[0] - (at[0] - middle).clamp(0, 2)
    if at[1] < 2 {
      parts[x + 3 * at[1] + 9 * at[2]]
    } else if at == [middle + 1, 2, size[2] / 2] {
      spur
    } else {
      ' '
    }
  })

  blueprint_of(layers, stretches)
}

fn random_blueprint(edit rng: Rng, is_hull: Bool = false) -> Blueprint {
  style = if is_hull { 3 } else { rng.below(8) }
  loop {
    drawn = match style {
      0 => random_sliding_drawing(edit rng)
      1 | 2 => random_solid_drawing(edit rng)
      3 | 4 => random_hull_drawing(edit rng)
      else => random_drawing(edit rng)
    }

    (priority, upright, mirrors) = (rng.below(2), rng.below(3) == 0, rng.below(3) == 0)
    blueprint = Blueprint { ..drawn, priority, upright, mirrors }
    var trial = Catalog.new()
    _ = trial.register(blueprint) catch _ { continue }
    if model.shapes_of([blueprint]).sum(shape => shape.needs.size) <= 1500 { return blueprint }
  }
}

// Eight chunks meet at the origin, and so do eight sections.
fn random_point(edit rng: Rng) -> Point {
  Point(rng.below(5) - 3, rng.below(5) - 3, rng.below(5) - 3)
}

// Either builds most of some shape in a random order, or changes a few blocks.
fn random_edits(edit rng: Rng, model: Model) -> List<(Point, Material)> {
  if rng.below(2) == 0 {
    return List.filled_by(1 + rng.below(3), _ => (random_point(edit rng), u16(rng.below(5))))
  }

  shape = model.shapes[rng.below(model.shapes.size)].moved(random_point(edit rng))
  var edits = shape.needs.map(need => (need.at, need.any_of[rng.below(need.any_of.size)]))
  rng.shuffle(edit edits)
  if rng.below(4) == 0 { _ = edits.pop() }
  edits
}

fn random_game(edit rng: Rng) -> Game {
  Game.new(List.filled_by(1 + rng.below(3), _ => random_blueprint(edit rng)))
}

fn play(edit game: Game, edit rng: Rng) {
  edits = random_edits(edit rng, game.model)
  if rng.below(3) == 0 {
    all = edits + random_edits(edit rng, game.model)
    game.set_all(if rng.below(2) == 0 { all } else { wholesale(all) })
  } else {
    for (at, material) in edits { game.set(at, material) }
  }
}

test "the machines and the events agree with the model" (seed: u32) {
  set_time_limit(120s)
  var rng = random.new(seed), game = random_game(edit rng)
  for _ in 0..24 {
    play(edit game, edit rng)
    game.expect_the_models_machines()
  }

  // Clearing the world has to account for every machine that's left.
  for at in game.model.blocks.keys() { game.set(at, 0) }
  expect game.standing.is_empty()
}

test "near misses agree with the model, and their changes complete them" (seed: u32) {
  set_time_limit(120s)
  var rng = random.new(seed), game = random_game(edit rng)
  for _ in 0..8 {
    play(edit game, edit rng)
    (at, max_changes) = (random_point(edit rng), rng.below(7))
    miss = rng.choice(game.checked_near_misses(at, max_changes)) else continue
    game.complete(miss, edit rng)
  }
}

test "near misses agree with the model however many changes are allowed" (seed: u32) {
  set_time_limit(120s)
  var rng = random.new(seed), game = random_game(edit rng)
  for _ in 0..4 {
    play(edit game, edit rng)

    // Some of these are too far from the blocks for a placement to reach any.
    at = model.plus(random_point(edit rng), Point(rng.below(2) * rng.below(10), 0, 0))
    _ = game.checked_near_misses(at, [9, 17, 1 << 56][rng.below(3)])
  }
}

// This doesn't ask the model which placement is the closest, so it holds even if both choose badly.
test "whatever part of a blueprint I've built, I get a hint that's no worse than finishing it" (
  seed: u32,
) {
  set_time_limit(120s)
  var rng = random.new(seed), game = Game.new([random_blueprint(edit rng)])
  shape = game.model.shapes[rng.below(game.model.shapes.size)].moved(random_point(edit rng))
  blocks = shape.needs.filter(need => not need.any_of.has(0))
  built = rng.sample(blocks, 1 + rng.below(1 + rng.below(blocks.size)))
  game.set_all(built.map(need => (need.at, need.any_of[0])))
  lacking = blocks.size - built.size
  if lacking == 0 or not game.standing.is_empty() { return }

  for need in rng.sample(shape.needs, min(shape.needs.size, 4)) {
    [miss] = game.world.near_misses(need.at, lacking) else panic("there's a near miss")
    expect miss.changes.size <= lacking
    expect game.world.cells(miss.placement)
      .any(cell => cell.is_block and not miss.changes.any(change => change.at == cell.at))
  }
}

// Returns a blueprint with the same drawing, which differs in one other way.
fn variation_of(blueprint: Blueprint, edit rng: Rng) -> Blueprint {
  var other = copy blueprint
  match rng.below(4) {
    0 => other.upright = not other.upright
    1 => other.mirrors = not other.mirrors
    2 => if edit other.stretches.first() is some(stretch) { stretch.most += 1 }
    else => other.legend[rng.below(3)].any_of = other.legend[rng.below(3)].any_of
  }

  other
}

// Blueprints with the same drawing may share their tables.
test "blueprints that are nearly alike each keep their own rules" (seed: u32) {
  set_time_limit(120s)
  var rng = random.new(seed)
  first = random_blueprint(edit rng)
  var game = Game.new([first, Blueprint { ..variation_of(first, edit rng), priority: 2 }])
  for _ in 0..6 {
    play(edit game, edit rng)
    game.expect_the_models_machines()
  }

  _ = game.checked_near_misses(random_point(edit rng), rng.below(5))
}

fn random_sections(edit rng: Rng) -> List<Point> {
  List.filled_by(1 + rng.below(3), _ => Point(-rng.below(2), -rng.below(2), -rng.below(2)))
}

// The blocks that a game has put away for its unloaded sections.
type Archive = List<Block>

fn unload(edit game: Game, edit archive: Archive, sections: [Point]) {
  for at, material in game.model.blocks {
    if sections.has(model.section_of(at)) { archive.push(Block { at, material }) }
  }

  game.unload(sections)
}

fn load(edit game: Game, edit archive: Archive, sections: [Point]) {
  game.load(sections, archive.filter(block => sections.has(model.section_of(block.at))))
  archive.retain(block => not sections.has(model.section_of(block.at)))
}

// Unloads, loads, edits, or changes what's been put away.
fn stream(edit game: Game, edit archive: Archive, edit rng: Rng) {
  match rng.below(7) {
    0 => unload(edit game, edit archive, random_sections(edit rng))
    1 | 2 => {
      sections = random_sections(edit rng).filter(section => game.model.unloaded.has(section))
      load(edit game, edit archive, sections)
    }
    3 => for (at, material) in random_edits(edit rng, game.model) {
      if not game.model.is_loaded(at) { archive.push(Block { at, material }) }
    }
    else => play(edit game, edit rng)
  }
}

test "loads and unloads agree with the model, and end with the machines of a new world" (
  seed: u32,
) {
  set_time_limit(120s)
  var rng = random.new(seed), game = random_game(edit rng), archive = Archive()
  for step in 0..24 {
    stream(edit game, edit archive, edit rng)
    game.expect_the_models_machines()
    if step % 8 == 7 {
      _ = game.checked_near_misses(random_point(edit rng), rng.below(7))
    }
  }

  while rng.choice(game.model.unloaded) is some(section) {
    load(edit game, edit archive, [section])
  }

  var fresh = World.new(game.world.catalog)
  _ = fresh.set_all(game.model.blocks.map((at, material) => Block { at, material }))
  expect fresh.machines().size == game.standing.size
  for _, machine in game.standing {
    expect fresh.machines().any(other => other.placement == machine.placement)
  }
}

test "getting the same blocks back, in any order, forms and breaks nothing" (seed: u32) {
  set_time_limit(120s)
  var rng = random.new(seed), game = random_game(edit rng), archive = Archive()
  for _ in 0..10 { stream(edit game, edit archive, edit rng) }

  (machines, last_id) = (game.world.machines(), game.last_id)
  var away = (random_sections(edit rng) + random_sections(edit rng)).filter(
    section => not game.model.unloaded.has(section)
  )
  unload(edit game, edit archive, away)
  rng.shuffle(edit away)
  for section in Set.of(away) { load(edit game, edit archive, [section]) }
  expect game.world.machines() == machines and game.last_id == last_id
}

test "so does a restart, after which the game goes on as it would have" (seed: u32) {
  set_time_limit(120s)
  var rng = random.new(seed), game = random_game(edit rng), archive = Archive()
  for _ in 0..8 { play(edit game, edit rng) }

  (machines, saved) = (game.world.machines(), game.world.save())
  var all = List.filled_by(8, n => Point(-(n % 2), -(n / 2 % 2), -(n / 4)))
  unload(edit game, edit archive, all)
  expect game.world.save() == saved
  game.restart()
  rng.shuffle(edit all)
  for section in all { load(edit game, edit archive, [section]) }
  expect game.world.machines() == machines

  for _ in 0..6 { stream(edit game, edit archive, edit rng) }
  game.expect_the_models_machines()
}

test "an unfinished machine forms with its last block, whatever came in between" (seed: u32) {
  set_time_limit(120s)
  var rng = random.new(seed)
  for round in 0..24 {
    var blueprints: List<Blueprint> = [random_blueprint(edit rng, is_hull: round % 2 == 0)]
    if rng.below(4) == 0 { blueprints.push(random_blueprint(edit rng)) }
    if rng.below(3) > 0 { blueprints[0] = with_a_rare_cell(blueprints[0], edit rng) }
    shapes = model.shapes_of(blueprints)
    shape = shapes[rng.below(shapes.size)].moved(random_point(edit rng))
    check_finishing(blueprints, shape, edit rng)
  }
}

fn blocks_of(shape: Shape) -> List<Block> {
  shape.needs
    .filter(need => not need.any_of.has(0))
    .map(need => Block { at: need.at, material: need.any_of[0] })
}

fn is_one_machine(world: World, blocks: [Block]) -> Bool {
  world.machines().map(machine => machine.placement.block_count) == [blocks.size]
}

// This goes by what the player did, and doesn't ask the model what counts as a resize.
test "my machine keeps its number when I only add blocks, or only take some away" (seed: u32) {
  set_time_limit(120s)
  var rng = random.new(seed)
  for _ in 0..6 {
    game = Game.new([random_blueprint(edit rng)])
    small = blocks_of(game.model.shapes[rng.below(game.model.shapes.size)])
    for shape in game.model.shapes {
      large = blocks_of(shape.moved(Point(-rng.below(2), 0, 0)))
      added = large.filter(block => not small.has(block))
      if added.is_empty() or large.size != small.size + added.size { continue }

      var world = copy game.world
      _ = world.set_all(small)
      if not is_one_machine(world, small) { break }
      growing = world.set_all(added)
      if not is_one_machine(world, large) { continue }
      expect growing is [:resized(_, _)] and world.machines()[0].id == 1
      shrinking = world.set_all(added.map(block => Block { ..block, material: 0 }))
      expect shrinking is [:resized(_, _)] and world.machines()[0].id == 1
    }
  }
}
