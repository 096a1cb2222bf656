// Plays the same game in two worlds. One has the quick searches, and the other finds every
// blueprint by growing. That reaches sizes and budgets that the model in random_play.tests is too
// slow for.
import multiblock { Axis, Block, Blueprint, Catalog, Key, Material, Point, Section, Stretch, World }
import random { Rng }
import ../bench/blueprints { all_blueprints }
import ../bench/script { Scale }
import ../core/helpers as core_helpers { SearchKind, search_for }
import ../fixtures/blocks { filled }
import ../fixtures/drawings { layers_of }
import ../fixtures/hulls { Style }
import ../fixtures/worlds { growing_world_of, world_of }
import ./building_site { check_finishing, with_a_rare_cell }
import ./model { Shape }

type Twins { quick: World, growing: World }

fn twins_of(blueprints: [Blueprint]) -> Twins {
  Twins { quick: world_of(blueprints), growing: growing_world_of(blueprints) }
}

fn Twins.set(edit self, at: Point, material: Material) {
  expect @quick.machine_at(at) == @growing.machine_at(at)
  expect @quick.set(at, material) == @growing.set(at, material)
}

fn Twins.set_all(edit self, blocks: [Block]) {
  expect @quick.set_all(blocks) == @growing.set_all(blocks)
  expect blocks.all(block => @quick.get(block.at) == @growing.get(block.at))
}

fn Twins.unload(edit self, section: Section) {
  expect @quick.unload([section]) == @growing.unload([section])
}

// Loads a section with those of the blocks that are in it.
fn Twins.load(edit self, section: Section, blocks: [Block]) {
  own = blocks.filter(block => Section.containing(block.at) == section)
  expect @quick.load([section], own) == @growing.load([section], own)
}

fn Twins.ask(self, at: Point, max_changes: Size) {
  misses = @quick.near_misses(at, max_changes)
  expect misses == @growing.near_misses(at, max_changes)
  for miss in misses {
    expect @quick.near_miss(miss.placement.blueprint, at, max_changes) == miss
  }
}

test "the benchmark's game gets the same answers" {
  set_time_limit(120s)
  game = script.write(Scale { side: 32, depth: 4, saved_machines: 5, edits: 1000 }, 4)
  var twins = twins_of(all_blueprints())
  twins.set_all(game.saved)
  for index, next in game.edits {
    twins.set(next.at, next.material)
    if next.is_on_machine and index % 16 == 0 {
      twins.ask(next.at, if index % 256 == 0 { 4 } else { 2 })
    }
  }

  twins.set_all(game.blasts[0])
  expect twins.quick.machines().size > 0
}

// Two tiers, which have a material in common.
fn legend_of(tier: Material) -> List<Key> {
  [
    Key { symbol: 'a', any_of: [1 + tier * 3] },
    Key { symbol: 'b', any_of: [2, 1 + tier * 3] },
    Key { symbol: 'c', any_of: [3 + tier * 3] },
    Key { symbol: 'o', any_of: [3, 0] },
  ]
}

fn blueprint_of(take layers: List<List<Text>>, take stretches: List<Stretch> = []) -> Blueprint {
  Blueprint { name: "random", layers, legend: legend_of(0), stretches }
}

// One axis may be as long as the quick searches allow, or a little longer.
fn random_stretch(edit rng: Rng, axis: Int, at: Int, is_long: Bool) -> Stretch {
  least = u16(1 + rng.below(if is_long { 6 } else { 2 }))
  Stretch {
    axis: Axis.all[axis],
    at,
    least,
    most: if is_long { u16(rng.between(7, 23)) } else { least + u16(rng.below(4)) },
  }
}

// A frame or a hollow box, which may have a few odd parts, and a spur that slides along x.
fn random_hull(edit rng: Rng) -> Blueprint {
  (depth, long) = (if rng.below(2) == 0 { 1 } else { 3 }, rng.below(3))
  by_faces = ["..o "[rng.below(4)], "aab"[rng.below(3)], "abc"[rng.below(3)], "abc "[rng.below(4)]]
  var parts = List.filled_by(
    27,
    n => by_faces[[n % 3, n / 3 % 3, if depth == 1 { 1 } else { n / 9 }].count(part => part != 1)],
  )
  for _ in 0..rng.below(3) { parts[rng.below(27)] = "abc. "[rng.below(5)] }

  var stretches = List.filled_by(
    if depth == 1 { 2 } else { 3 },
    axis => random_stretch(edit rng, axis, 1, axis == long),
  )
  if rng.below(2) == 0 {
    return blueprint_of(
      layers_of([3, 3, depth], at => parts[at[0] + 3 * at[1] + 9 * at[2]]),
      stretches,
    )
  }

  stretches = stretches.filter(stretch => stretch.axis == :y)
  for at in [1, 3] {
    stretches.push(Stretch { axis: :x, at, least: 0, most: u16(1 + rng.below(4)) })
  }

  stretches.push(Stretch { axis: :y, at: 3, least: u16(rng.below(2)), most: u16(1 + rng.below(6)) })
  rng.shuffle(edit stretches)
  spur = "abc"[rng.below(3)]
  layers = layers_of([5, 4, depth], at => {
    if at[1] < 3 { return parts[[0, 1, 1, 1, 2][at[0]] + 3 * at[1] + 9 * at[2]] }
    if at == [2, 3, depth / 2] { spur } else { ' ' }
  })

  blueprint_of(layers, stretches)
}

fn random_blueprint(edit rng: Rng) -> Blueprint {
  loop {
    shape = match rng.below(6) {
      0 => {
        stretches =
          List.filled_by(1 + rng.below(2), axis => random_stretch(edit rng, axis, 0, axis == 0))
        blueprint_of([["c"]], stretches)
      }
      1 => {
        size = [2 + rng.below(3), 1 + rng.below(4), 1 + rng.below(3)]
        blueprint_of(layers_of(size, _ => "aabc. "[rng.below(6)]))
      }
      else => random_hull(edit rng)
    }

    blueprint = Blueprint { ..shape, priority: rng.below(4) / 3, upright: rng.below(2) == 0 }
    var trial = Catalog.new()
    _ = trial.register(blueprint) catch _ { continue }
    return blueprint
  }
}

// The sizes favor the extremes.
fn random_shape(edit rng: Rng, blueprints: [Blueprint]) -> Shape {
  index = rng.below(blueprints.size)
  repeats = blueprints[index].stretches.map(stretch => {
    [Int(stretch.least), Int(stretch.most), rng.between(stretch.least, stretch.most)][rng.below(3)]
  })

  model.shape_of(
    index,
    blueprints[index],
    if blueprints[index].upright { 0 } else { rng.below(24) },
    repeats,
  )
}

fn play(edit twins: Twins, blueprints: [Blueprint], edit rng: Rng) {
  // These are at the borders of sectors and of views, and at the ends of the world.
  corner = [0; 3].map(_ => [-8, 24, 56, -2_147_483_648, 2_147_483_647 - 40][rng.below(5)])
  for _ in 0..3 {
    low = Point(corner[0] + rng.below(6), corner[1] + rng.below(6), corner[2] + rng.below(6))
    needs = random_shape(edit rng, blueprints).moved(low).needs
    var blocks =
      needs.map(need => Block { at: need.at, material: need.any_of[rng.below(need.any_of.size)] })
    rng.shuffle(edit blocks)
    last = blocks.split_off(max(blocks.size - rng.below(6), 0))
    twins.set_all(blocks)
    for block in last {
      twins.ask(
        if rng.below(2) == 0 { block.at } else { needs[rng.below(needs.size)].at },
        rng.below(6),
      )
      twins.set(block.at, block.material)
    }

    for _ in 0..2 {
      at = needs[rng.below(needs.size)].at
      twins.set(at, u16(rng.below(8)))
      twins.ask(at, 1 + rng.below(3))
    }
  }
}

test "large blueprints get the same answers" (seed: u32) {
  set_time_limit(120s)
  var rng = random.new(seed)
  var blueprints = List.filled_by(1 + rng.below(2), _ => random_blueprint(edit rng))
  blueprints.push(Blueprint { ..blueprints[0], legend: legend_of(1) })
  var twins = twins_of(blueprints)
  play(edit twins, blueprints, edit rng)
}

fn random_fitted_hull(edit rng: Rng) -> Blueprint {
  hulls.random_hull(edit rng, Style.all[rng.below(Style.all.size)], [6, 6, 6, 12][rng.below(4)])
}

test "hulls with fittings get the same answers" (seed: u32) {
  set_time_limit(120s)
  var rng = random.new(seed)
  blueprints = [random_fitted_hull(edit rng)]
  expect search_for(blueprints[0]) != :growing
  var twins = twins_of(blueprints)
  play(edit twins, blueprints, edit rng)
}

test "so do rooms that are drawn at full size" {
  set_time_limit(120s)
  var rng = random.new(each(0..12))
  blueprints = [hulls.random_room(edit rng, 10, 1 + rng.below(4))]
  var twins = twins_of(blueprints)
  play(edit twins, blueprints, edit rng)
}

test "so do machines that arrive a section at a time" (seed: u32) {
  set_time_limit(120s)
  var rng = random.new(seed)
  blueprints = [
    if rng.below(2) == 0 { random_blueprint(edit rng) } else { random_fitted_hull(edit rng) },
  ]
  low = Point(-rng.below(8), 32 - rng.below(8), 64 - rng.below(8))
  blocks = random_shape(edit rng, blueprints).moved(low).needs.map(need => {
    Block { at: need.at, material: need.any_of[rng.below(need.any_of.size)] }
  })

  var twins = twins_of(blueprints), whole = world_of(blueprints)
  var sections = Set.of(blocks.map(block => Section.containing(block.at))).keys()
  rng.shuffle(edit sections)
  for section in sections { twins.unload(section) }
  for section in sections {
    twins.ask(blocks[rng.below(blocks.size)].at, 1 + rng.below(6))
    twins.load(section, blocks)
  }

  _ = whole.set_all(blocks)
  for block in blocks {
    expect twins.quick.machine_at(block.at)?.placement == whole.machine_at(block.at)?.placement
  }
}

test "a large machine forms with its last block, whatever came in between" (seed: u32) {
  set_time_limit(120s)
  var rng = random.new(seed)
  rare = List.filled_by(4, _ => with_a_rare_cell(random_hull(edit rng), edit rng))
  for blueprint in rare + [random_blueprint(edit rng), random_fitted_hull(edit rng)] {
    low = Point(-rng.below(8), 32 - rng.below(8), 64 - rng.below(8))
    check_finishing([blueprint], random_shape(edit rng, [blueprint]).moved(low), edit rng)
  }
}

// Its symbols may share materials or allow air, and one of its fixed slices may become optional.
fn odd_fitted_hull(edit rng: Rng) -> Blueprint {
  var hull = random_fitted_hull(edit rng)
  for edit key in hull.legend[1..] {
    if rng.below(3) == 0 { key.any_of.push_unique(u16(rng.below(5))) }
  }

  (axis, at) = (Axis.all[rng.below(2)], 1 + rng.below(2))
  if rng.below(2) == 0 and not hull.stretches.any(other => other.axis == axis and other.at == at) {
    hull.stretches.push(Stretch { axis, at, least: 0, most: 1 })
  }

  hull
}

// A lamp takes any block of its material, which a placement may then only have as an opening.
test "they do among other machines and stray blocks, with any limit" (seed: u32) {
  set_time_limit(120s)
  var rng = random.new(seed)
  hull = odd_fitted_hull(edit rng)
  lamp = Blueprint {
    name: "lamp",
    layers: [["L".repeat(1 + rng.below(2))]],
    legend: [Key { symbol: 'L', any_of: [u16(2 + rng.below(5))] }],
    priority: rng.below(3) - 1,
  }

  var twins = twins_of([copy hull, lamp])
  for _ in 0..2 {
    low = Point(rng.below(6) - 8, rng.below(6) - 8, rng.below(3) - 2)
    needs = random_shape(edit rng, [hull]).moved(low).needs
    var blocks =
      needs.map(need => Block { at: need.at, material: need.any_of[rng.below(need.any_of.size)] })
    stray = u16(rng.below(7))
    for _ in 0..rng.below(1 + rng.below(30)) {
      blocks[rng.below(blocks.size)].material = if rng.below(4) == 0 {
        u16(rng.below(7))
      } else {
        stray
      }
    }

    twins.set_all(blocks)
    for _ in 0..2 {
      beside = Point(rng.below(4) / 3, rng.below(4) / 3, 0)
      most = if hull.layers[0].size == 1 { 20 } else { 7 }
      twins.ask(model.plus(needs[rng.below(needs.size)].at, beside), 1 + rng.below(most))
    }
  }
}

// Each stray block can make hundreds of matches, which compete with each other and with a lamp.
test "they do in ground of their walls' material" (seed: u32) {
  set_time_limit(120s)
  var rng = random.new(seed)
  style = [Style.furnished, :solid, :cage, :open][rng.below(4)]
  hull = if rng.below(2) == 0 {
    hulls.random_hull(edit rng, style, 6)
  } else {
    hulls.random_unfitted_hull(edit rng, style, 5, "FFD."[rng.below(4)])
  }

  legend: List<Key> = [Key { symbol: 'L', any_of: [u16(1 + rng.below(4))] }]
  lamp = Blueprint { name: "lamp", layers: [["LL"]], legend, priority: rng.below(2) - 1 }
  var twins = twins_of([Blueprint { ..hull, upright: true }, lamp]), ground = Map<Point, Material>()
  for block in filled([6; 3], 1, Point(-3, -3, -3)) { ground[block.at] = block.material }
  twins.set_all(ground.map((at, material) => Block { at, material }))

  var unloaded: Section? = none
  for _ in 0..10 {
    at = Point(rng.between(-3, 3), rng.between(-3, 3), rng.between(-3, 3))
    if rng.below(4) > 0 {
      ground[at] = u16(rng.below(6))
      twins.set(at, ground.get(at) else 0)
    } else if unloaded.take() is some(section) {
      twins.load(section, ground.map((own, material) => Block { at: own, material }))
    } else {
      unloaded = Section.containing(at)
      twins.unload(Section.containing(at))
    }
  }

  twins.ask(Point(rng.between(-3, 3), 2, 0), 1 + rng.below(2))
}

// The ground lies in eight sections, and one block can move every machine in it.
test "solids get the same answers in thick ground" (seed: u32) {
  set_time_limit(120s)
  var rng = random.new(seed)
  blueprints = List.filled_by(1 + rng.below(2), n => {
    stretches = Axis.all.map(axis => {
      most = 1 + rng.below([3, 2, 12][Int(axis)])
      Stretch { axis, at: 0, least: u16(max(most - rng.below(3), 1)), most: u16(most) }
    })

    legend: List<Key> = [Key { symbol: 'B', any_of: [1, u16(2 + n)] }]
    Blueprint { name: "solid {n}", layers: [["B"]], legend, stretches, priority: rng.below(3) / 2 }
  })

  var twins = twins_of(blueprints)
  ground = filled([5, 4, 14], 1, Point(-2, -2, -7))
  twins.set_all(ground)
  for _ in 0..8 {
    picked = List.filled_by([1, 1, 6][rng.below(3)], _ => {
      Block { at: ground[rng.below(ground.size)].at, material: u16(rng.below(4)) }
    })

    twins.set_all(picked)
    twins.set(picked[0].at, 1)
  }
}

test "more than 64 blueprints, and planes, get the same answers" {
  set_time_limit(120s)
  var rng = random.new(1)
  frame = blueprint_of([["cac"], ["a.a"], ["cac"]], [Stretch { axis: :x, at: 1, most: 9 }])
  blueprints = List.filled_by(70, tier => Blueprint { ..frame, legend: legend_of(Material(tier)) })
  var twins = twins_of(blueprints)
  for _ in 0..3 { play(edit twins, blueprints, edit rng) }
}

// limits.tests has the blueprints that are this long one way. The model is too slow for these.
test "blueprints of 24 blocks each way get the same answers" {
  set_time_limit(120s)
  (size, search) =
    each<([Int; 3], SearchKind)>(([1, 1, 1], :solid), ([3, 3, 1], :hull), ([3, 3, 3], :hull))
  is_hollow = search == :hull
  most = u16(if is_hollow { 22 } else { 24 })
  stretches = Axis.all[..max(size[2], 2)].map(axis => Stretch {
    axis,
    at: Int(is_hollow),
    least: most - 1,
    most,
  })

  layers = layers_of(size, at => if is_hollow and at == [1, 1, size[2] / 2] { '.' } else { 'a' })
  blueprint = blueprint_of(layers, stretches)
  expect search_for(blueprint) == search
  var rng = random.new(each(0..if size[2] == 1 { 8 } else { 2 })), twins = twins_of([blueprint])
  play(edit twins, [blueprint], edit rng)
}
