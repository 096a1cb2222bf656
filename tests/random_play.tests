// Plays random edits with random blueprints, and holds the package to its rules after each one.
import multiblock {
  Axis, Block, Blueprint, Catalog, Event, Key, Machine, Material, Placement, Point, Stretch, World,
}
import random { Rng }
import ./helpers { world_of }
import ./model { Model, Shape }

// Material 4 is in no legend.
const legend: List<Key> = [
  Key { symbol: 'a', any_of: [1] },
  Key { symbol: 'b', any_of: [2, 1] },
  Key { symbol: 'c', any_of: [3] },
  Key { symbol: 'o', any_of: [3, 0] },
]

fn random_blueprint(edit rng: Rng) -> Blueprint {
  loop {
    size = [1 + rng.below(4), 1 + rng.below(3), 1 + rng.below(2)]
    layers = List.filled_by(size[1], _ => List.filled_by(size[2], _ => {
      List.filled_by(size[0], _ => "{Char("aaabbbco..  "[rng.below(12)])}").join("")
    }))

    stretches = List.filled_by(rng.below(4), _ => {
      axis = rng.below(3)
      least = u16(rng.below(3))
      at = rng.below(size[axis])
      most = least + u16(1 + rng.below(2))
      Stretch { axis: Axis.all[axis], at, width: 1 + rng.below(2), least, most }
    })

    (priority, upright, mirrors) = (rng.below(2), rng.below(3) == 0, rng.below(3) == 0)
    blueprint = Blueprint { name: "random", layers, legend, stretches, priority, upright, mirrors }
    var trial = Catalog.new()
    _ = trial.register(blueprint) catch _ { continue }
    if model.shapes_of([blueprint]).sum(shape => shape.needs.size) <= 1500 { return blueprint }
  }
}

// Eight chunks meet at the origin.
fn random_point(edit rng: Rng) -> Point {
  Point(rng.below(5) - 3, rng.below(5) - 3, rng.below(5) - 3)
}

// Either builds most of some shape in a random order, or changes a few blocks.
fn random_edits(edit rng: Rng, model: Model) -> List<(Point, Material)> {
  if rng.below(2) == 0 {
    return List.filled_by(1 + rng.below(3), _ => (random_point(edit rng), u16(rng.below(5))))
  }

  shape = model.shapes[rng.below(model.shapes.size)].moved(random_point(edit rng))
  var edits = shape.needs.map(need => (need.at, need.any_of[rng.below(need.any_of.size)]))
  rng.shuffle(edit edits)
  if rng.below(4) == 0 { _ = edits.pop() }
  edits
}

type Game { world: World, model: Model, standing: Map<Int, Machine> = Map(), last_id: Int = 0 }

fn random_game(edit rng: Rng) -> Game {
  blueprints = List.filled_by(1 + rng.below(3), _ => random_blueprint(edit rng))
  Game { world: world_of(blueprints), model: Model { shapes: model.shapes_of(blueprints) } }
}

fn is_same(placement: Placement, shape: Shape) -> Bool {
  Int(placement.blueprint) == shape.blueprint
    and placement.orientation == shape.orientation()
    and placement.low == shape.low
    and placement.repeats == shape.repeats
}

fn Game.shape_of(self, placement: Placement) -> Shape {
  unmoved = @model.shapes.first_where(shape => is_same(placement, Shape {
    ..shape,
    low: placement.low,
  })) else panic("the blueprint doesn't allow this size or orientation")

  unmoved.moved(placement.low)
}

fn Game.matches(self, placement: Placement) -> Bool {
  @shape_of(placement).needs.all(need => need.any_of.has(@model.get(need.at)))
}

// Follows the events as a game would, with no other knowledge of the machines.
fn Game.follow(edit self, events: [Event]) {
  var ended = List<Placement>()
  last_id_before = @last_id
  for event in events {
    match event {
      :broken(machine, cause) => {
        expect @last_id == last_id_before
        expect @standing.swap_remove(machine.id) == machine
        expect (cause == :displaced) == @matches(machine.placement)
        ended.push(machine.placement)
      }
      :formed(machine) => {
        expect machine.id == @last_id + 1 and not ended.has(machine.placement)
        @last_id = machine.id
        @standing[machine.id] = machine
      }
    }
  }

  expect @standing.values().sorted_by(machine => machine.id) == @world.machines()
}

fn Game.set(edit self, at: Point, material: Material) {
  @model.set(at, material)
  events = @world.set(at, material)
  @follow(events)
}

fn Game.set_all(edit self, edits: [(Point, Material)]) {
  for (at, material) in edits { @model.set(at, material) }
  events = @world.set_all(edits.map(((at, material)) => Block { at, material }))
  @follow(events)
}

fn Game.play(edit self, edit rng: Rng) {
  edits = random_edits(edit rng, @model)
  if rng.below(3) == 0 {
    @set_all(edits + random_edits(edit rng, @model))
  } else {
    for (at, material) in edits { @set(at, material) }
  }
}

fn Game.expect_the_models_machines(self) {
  expected = @model.machines()
  expect @standing.size == expected.size

  var owners = Map<Point, Int>()
  for id, machine in @standing {
    expect expected.any(shape => is_same(machine.placement, shape))
    blocks = @world.cells(machine.placement).filter(cell => cell.is_block).map(cell => cell.at)
    expect Set.of(blocks) == Set.of(@shape_of(machine.placement).blocks())
    expect blocks.size == machine.placement.block_count
    for at in blocks {
      expect not owners.has(at)
      owners[at] = id
    }
  }

  for at, material in @model.blocks {
    expect @world.get(at) == material and @world.machine_at(at)?.id == owners.get(at)
  }
}

test "the machines and the events agree with the model" (seed: u32) {
  set_time_limit(120s)
  var rng = random.new(seed), game = random_game(edit rng)
  for _ in 0..24 {
    game.play(edit rng)
    game.expect_the_models_machines()
  }

  // Clearing the world has to account for every machine that's left.
  for at in game.model.blocks.keys() { game.set(at, 0) }
  expect game.standing.is_empty()
}
