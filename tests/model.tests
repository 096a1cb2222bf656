// A slow, plain version of the package, written from the spec. It builds each blueprint at every
// size and in every orientation, tries each of those everywhere, and calls none of the real code.
import multiblock { Blueprint, Direction, Material, Orientation, Point }

pub data Need { at: Point, symbol: u8, any_of: List<Material> }

// A blueprint at one size, in one orientation and with its low corner at one position.
pub data Shape {
  blueprint: Int,
  priority: Int,
  // The position of the orientation in `orientations`.
  turn: Int,
  repeats: List<Int>,
  low: Point,
  high: Point,
  needs: List<Need>,
}

const arrows: List<(Direction, Point)> = [
  (:east, Point { x: 1, y: 0, z: 0 }),
  (:west, Point { x: -1, y: 0, z: 0 }),
  (:up, Point { x: 0, y: 1, z: 0 }),
  (:down, Point { x: 0, y: -1, z: 0 }),
  (:south, Point { x: 0, y: 0, z: 1 }),
  (:north, Point { x: 0, y: 0, z: -1 }),
]

data Turn { orientation: Orientation, x: Point, y: Point, z: Point, is_mirror: Bool }

fn all_turns() -> List<Turn> {
  var found = List<Turn>()
  for wanted in [1, -1] {
    for (x, a) in arrows {
      for (y, b) in arrows {
        for (z, c) in arrows {
          determinant = a.x * (b.y * c.z - b.z * c.y)
            - a.y * (b.x * c.z - b.z * c.x)
            + a.z * (b.x * c.y - b.y * c.x)
          if determinant != wanted { continue }
          orientation = Orientation { x, y, z }
          found.push(Turn { orientation, x: a, y: b, z: c, is_mirror: wanted < 0 })
        }
      }
    }
  }

  found
}

const turns = all_turns()

pub fn Shape.orientation(self) -> Orientation { turns[@turn].orientation }

pub fn Shape.blocks(self) -> List<Point> {
  @needs.filter(need => not need.any_of.has(0)).map(need => need.at)
}

// Whether it has the same blueprint as an earlier shape, and either all of its blocks and more, or
// some of its blocks and no others.
pub fn Shape.is_resize_of(self, earlier: Shape) -> Bool {
  (now, was) = (Set.of(@blocks()), Set.of(earlier.blocks()))
  @blueprint == earlier.blueprint and now != was and (now.has_all(was) or was.has_all(now))
}

pub fn plus(a: Point, b: Point) -> Point { Point { x: a.x + b.x, y: a.y + b.y, z: a.z + b.z } }

pub fn minus(a: Point, b: Point) -> Point { Point { x: a.x - b.x, y: a.y - b.y, z: a.z - b.z } }

pub fn Shape.moved(self, by: Point) -> Shape {
  needs = @needs.map(need => Need { ..need, at: plus(need.at, by) })
  Shape { ..self, low: plus(@low, by), high: plus(@high, by), needs }
}

// Every shape of every blueprint, with its low corner at the origin.
pub fn shapes_of(blueprints: [Blueprint]) -> List<Shape> {
  var shapes = List<Shape>()
  for index, blueprint in blueprints {
    var sizes: List<List<Int>> = [[]]
    for stretch in blueprint.stretches {
      counts = List.filled_by(Int(stretch.most - stretch.least) + 1, n => stretch.least + n)
      sizes = sizes.flat_map(repeats => counts.map(count => repeats + [count]))
    }

    for number, turn in turns {
      if turn.is_mirror and not blueprint.mirrors { continue }
      if blueprint.upright and turn.y.y != 1 { continue }
      for repeats in sizes { shapes.push(shape_of(index, blueprint, number, repeats)) }
    }
  }

  shapes
}

// The drawn slices that are built along an axis, in order.
fn built_slices(blueprint: Blueprint, repeats: [Int], axis: Int, drawn: Int) -> List<Int> {
  var slices = List<Int>(), next = 0
  while next < drawn {
    var width = 1, times = 1
    for index, stretch in blueprint.stretches {
      if Int(stretch.axis) == axis and stretch.at == next {
        (width, times) = (stretch.width, repeats[index])
      }
    }

    for _ in 0..times { slices.append(List.filled_by(width, n => next + n)) }
    next += width
  }

  slices
}

pub fn shape_of(index: Int, blueprint: Blueprint, turn: Int, repeats: [Int]) -> Shape {
  layers = blueprint.layers
  (a, b, c) = (turns[turn].x, turns[turn].y, turns[turn].z)
  var needs = List<Need>(), low = Point { x: 0, y: 0, z: 0 }, high = low
  for j, layer in built_slices(blueprint, repeats, 1, layers.size) {
    for k, row in built_slices(blueprint, repeats, 2, layers[0].size) {
      for i, column in built_slices(blueprint, repeats, 0, layers[0][0].size) {
        at = Point {
          x: i * a.x + j * b.x + k * c.x,
          y: i * a.y + j * b.y + k * c.y,
          z: i * a.z + j * b.z + k * c.z,
        }

        low = Point { x: min(low.x, at.x), y: min(low.y, at.y), z: min(low.z, at.z) }
        high = Point { x: max(high.x, at.x), y: max(high.y, at.y), z: max(high.z, at.z) }
        symbol = layers[layer][row][column]
        if symbol == '.' { needs.push(Need { at, symbol, any_of: [0] }) }
        for key in blueprint.legend {
          if key.symbol == symbol { needs.push(Need { at, symbol, any_of: key.any_of }) }
        }
      }
    }
  }

  shape = Shape { blueprint: index, priority: blueprint.priority, turn, repeats, low, high, needs }
  shape.moved(Point { x: -low.x, y: -low.y, z: -low.z })
}

// A smaller rank wins.
pub type Rank = (Int, Int, Int, (Int, Int, Int), Int, List<Int>)

pub fn Shape.rank(self) -> Rank {
  (-@priority, -@blocks().size, @blueprint, (@low.x, @low.y, @low.z), @turn, @repeats)
}

// A section is named by a Point too.
pub fn section_of(at: Point) -> Point {
  Point { x: at.x.floor_div(16), y: at.y.floor_div(16), z: at.z.floor_div(16) }
}

// The sleepers are all that the blocks don't say.
pub data Model {
  shapes: List<Shape>,
  blocks: Map<Point, Material> = Map(),
  unloaded: List<Point> = [],
  sleepers: List<Shape> = [],
}

pub fn Model.is_loaded(self, at: Point) -> Bool { not @unloaded.has(section_of(at)) }

pub fn Model.has_loaded(self, shape: Shape) -> Bool { shape.needs.all(need => @is_loaded(need.at)) }

pub fn Model.unload(edit self, sections: [Point]) {
  machines = @machines()
  for section in sections { @unloaded.push_unique(section) }
  @blocks.retain((at, _) => not sections.has(section_of(at)))
  @sleepers = machines.filter(machine => not @has_loaded(machine))
}

// Ends an edit or a load, by forgetting the sleepers that it broke or woke.
pub fn Model.finish_edit(edit self) {
  if @sleepers.is_empty() { return }
  @sleepers = @machines().filter(machine => not @has_loaded(machine))
}

pub fn Model.get(self, at: Point) -> Material { @blocks.get(at) else 0 }

pub fn Model.set(edit self, at: Point, material: Material) {
  if not @is_loaded(at) { return }
  if material == 0 { _ = @blocks.swap_remove(at) } else { @blocks[at] = material }
}

// Works out the machines from the blocks and the sleepers, best first.
pub fn Model.machines(self) -> List<Shape> {
  var matches = @sleepers.filter(sleeper => @unmet(sleeper).all(need => not @is_loaded(need.at)))
  for shape in @shapes {
    first = shape.blocks()[0]
    for at, _ in @blocks {
      by = minus(at, first)
      if shape.needs.all(need => need.any_of.has(@get(plus(need.at, by))))
          and @has_loaded(shape.moved(by)) {
        matches.push(shape.moved(by))
      }
    }
  }

  var machines = List<Shape>(), taken = Set<Point>()
  for (_, shape) in matches.map(shape => (shape.rank(), shape)).sorted_by(pair => pair.0) {
    if shape.blocks().any(at => taken.has(at)) { continue }
    taken.extend(shape.blocks())
    machines.push(shape)
  }

  machines
}

pub fn Model.unmet(self, shape: Shape) -> List<Need> {
  shape.needs.filter(need => not need.any_of.has(@get(need.at)))
}

fn Model.has_a_block_of(self, shape: Shape) -> Bool {
  shape.needs.any(need => not need.any_of.has(0) and need.any_of.has(@get(need.at)))
}

// The closest shape of each blueprint that has a need at `at`, closest first.
pub fn Model.near_misses(self, at: Point, max_changes: Int) -> List<Shape> {
  machines = @machines()
  var candidates = List<((Int, Rank), Shape)>()
  for unmoved in @shapes {
    for need in unmoved.needs {
      shape = unmoved.moved(minus(at, need.at))
      changes = @unmet(shape).size
      if 1 <= changes <= max_changes
          and @has_a_block_of(shape)
          and @has_loaded(shape)
          and not machines.any(machine => rules_out(machine, shape, at)) {
        candidates.push(((changes, shape.rank()), shape))
      }
    }
  }

  var closest = List<Shape>()
  for (_, shape) in candidates.sorted_by(pair => pair.0) {
    if not closest.any(other => other.blueprint == shape.blueprint) { closest.push(shape) }
  }

  closest
}

fn rules_out(machine: Shape, shape: Shape, at: Point) -> Bool {
  is_same_kind = machine.blueprint == shape.blueprint
  if machine.needs.any(need => need.at == at)
      and (is_same_kind or machine.priority > shape.priority) {
    return true
  }

  Set.of(machine.blocks()).has_any(Set.of(shape.blocks()))
    and (is_same_kind or machine.rank() < shape.rank())
}
