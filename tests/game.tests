// A world and the model side by side. Each edit goes to both, and is held to the package's rules.
import multiblock {
  Block, Blueprint, Cell, Change, Event, Machine, Material, NearMiss, Placement, Point, Section,
  SectionEvent, World,
}
import random { Rng }
import ../fixtures/worlds { world_of }
import ./model { Model, Need, Rank, Shape }

pub data Game { world: World, model: Model, standing: Map<Int, Machine> = Map(), last_id: Int = 0 }

pub fn Game.new(blueprints: [Blueprint]) -> Game {
  Game { world: world_of(blueprints), model: Model { shapes: model.shapes_of(blueprints) } }
}

fn is_same(placement: Placement, shape: Shape) -> Bool {
  Int(placement.blueprint) == shape.blueprint
    and placement.orientation == shape.orientation()
    and placement.low == shape.low
    and placement.repeats == shape.repeats
}

fn Game.shape_of(self, placement: Placement) -> Shape {
  unmoved = @model.shapes.first_where(shape => is_same(placement, Shape {
    ..shape,
    low: placement.low,
  })) else panic("the blueprint doesn't allow this size or orientation")

  unmoved.moved(placement.low)
}

fn from_the_bottom(needs: [Need]) -> List<Need> {
  needs.sorted_by(need => (need.at.y, need.at.z, need.at.x))
}

// The claims take a placement's box and its count of blocks on trust.
fn Game.expect_the_models_cells(self, placement: Placement) {
  shape = @shape_of(placement)
  expect placement.high == shape.high and placement.block_count == shape.blocks().size
  expect @world.cells(placement) == from_the_bottom(shape.needs).map(need => {
    Cell { at: need.at, symbol: need.symbol, is_block: not need.any_of.has(0) }
  })
}

// Whether its loaded cells are all right.
fn Game.matches(self, placement: Placement) -> Bool {
  @shape_of(placement).needs
    .all(need => need.any_of.has(@model.get(need.at)) or not @model.is_loaded(need.at))
}

// Follows the events as a game would, with no other knowledge of the machines.
fn Game.follow(edit self, events: [Event]) {
  var ended = List<Placement>()
  (before, last_id_before) = (@standing.values(), @last_id)
  for event in events {
    match event {
      :broken(machine, cause) => {
        expect @last_id == last_id_before
        expect @standing.swap_remove(machine.id) == machine
        expect (cause == :displaced) == @matches(machine.placement)
        ended.push(machine.placement)
      }
      :resized(was, now) => {
        expect before.has(was) and @standing.get(now.id) == was
        expect not @world.is_asleep(now)
        ended.push(was.placement)
        @standing[now.id] = now
      }
      :formed(machine) => {
        expect machine.id == @last_id + 1 and not ended.has(machine.placement)
        expect not @world.is_asleep(machine)
        @last_id = machine.id
        @standing[machine.id] = machine
      }
    }
  }

  expect @standing.values().sorted_by(machine => machine.id) == @world.machines()
  expect events.filter(event => event is :resized(_, _)) == @resizes_since(before)
}

// Works out an edit's resizes, oldest first, from the placements that stood before it and stand
// now. Of machines that are joined the oldest goes on, and one that's cut up goes on as its best
// part.
fn Game.resizes_since(self, before: [Machine]) -> List<Event> {
  after = @world.machines().map(machine => machine.placement)
  gone = before.filter(machine => not after.has(machine.placement))
  var new = after.filter(placement => not before.any(machine => machine.placement == placement))
  var resizes = List<Event>()
  for was in gone.sorted_by(machine => machine.id) {
    sizes = new.filter(placement => @shape_of(placement).is_resize_of(@shape_of(was.placement)))
    best = sizes.min_by(placement => @shape_of(placement).rank()) else continue
    resizes.push(:resized(was, Machine { id: was.id, placement: best }))
    new.retain(placement => placement != best)
  }

  resizes
}

// The damaged machines come in the order of the changes that damaged them, then the displaced ones
// in any order, then the resized, and then those that form, best first.
fn Game.expect_the_promised_order(self, edits: [(Point, Material)], events: [Event]) {
  var damaged_by = List<Int>(), formed = List<Rank>(), stages = List<Int>()
  for event in events {
    match event {
      :broken(machine, :damaged) => {
        stages.push(0)
        unmet = @model.unmet(@shape_of(machine.placement)).filter(need => @model.is_loaded(need.at))
        causes = unmet.filter_map(need => edits.find_last_where(((at, _)) => at == need.at))
        damaged_by.push(causes.min() else panic("one of the changes damaged it"))
      }
      :broken(_, :displaced) => stages.push(1)
      :resized(_, _) => stages.push(2)
      :formed(machine) => {
        stages.push(3)
        formed.push(@shape_of(machine.placement).rank())
      }
    }
  }

  expect stages.is_sorted()
  expect damaged_by.is_sorted()
  expect formed == formed.sorted()
}

pub fn Game.set(edit self, at: Point, material: Material) {
  @model.set(at, material)
  @model.finish_edit()
  events = @world.set(at, material)
  @follow(events)
  @expect_the_promised_order([(at, material)], events)
}

pub fn Game.set_all(edit self, edits: [(Point, Material)]) {
  for (at, material) in edits { @model.set(at, material) }
  @model.finish_edit()
  events = @world.set_all(edits.map(((at, material)) => Block { at, material }))
  @follow(events)
  @expect_the_promised_order(edits, events)
}

// Lists the machines that the model has asleep, oldest first.
fn Game.sleepers(self) -> List<Machine> {
  @world.machines().filter(machine => not @model.has_loaded(@shape_of(machine.placement)))
}

pub fn Game.unload(edit self, sections: [Point]) {
  before = @sleepers()
  @model.unload(sections)
  events = @world.unload(sections.map(at => Section(at.x, at.y, at.z)))
  @follow([])
  expect events == @sleepers()
    .filter(machine => not before.has(machine))
    .map(machine => SectionEvent.fell_asleep(machine))
}

pub fn Game.load(edit self, sections: [Point], blocks: [Block]) {
  before = @sleepers()
  @model.unloaded.retain(section => not sections.has(section))
  for block in blocks { @model.set(block.at, block.material) }
  @model.finish_edit()

  var changes = List<Event>(), woken = List<Machine>(), formed = List<Rank>(), stages = List<Int>()
  for event in @world.load(sections.map(at => Section(at.x, at.y, at.z)), blocks) {
    if event is :changed(change) { changes.push(change) }
    if event is :changed(:formed(machine)) { formed.push(@shape_of(machine.placement).rank()) }
    if event is :woke(machine) { woken.push(machine) }
    stages.push(match event {
      :changed(:broken(_, :damaged)) => 0
      :changed(:broken(_, :displaced)) => 1
      :woke(_) => 2
      :changed(:resized(_, _)) => 3
      :changed(:formed(_)) => 4
      :fell_asleep(_) => panic("a load puts nothing to sleep")
    })
  }

  @follow(changes)
  expect stages.is_sorted() and formed == formed.sorted()
  after = @sleepers()
  expect woken
    == before.filter(machine => @standing.get(machine.id) == machine and not after.has(machine))
}

// Saves the world, and goes on with one that's resumed from that. The model has to have unloaded
// every section that will be used.
pub fn Game.restart(edit self) {
  @world = World.resume(@world.catalog, @world.save())
  @follow([])
}

pub fn Game.expect_the_models_machines(self) {
  expected = @model.machines()
  expect @standing.size == expected.size
  expect @world.machines().filter(machine => @world.is_asleep(machine)) == @sleepers()

  var owners = Map<Point, Int>()
  for id, machine in @standing {
    expect expected.any(shape => is_same(machine.placement, shape))
    @expect_the_models_cells(machine.placement)
    for at in @shape_of(machine.placement).blocks() {
      expect not owners.has(at)
      owners[at] = id
    }
  }

  for at, material in @model.blocks {
    expect @world.get(at) == material and @world.machine_at(at)?.id == owners.get(at)
  }
}

// Returns the near misses, which have to be the model's.
pub fn Game.checked_near_misses(self, at: Point, max_changes: Size) -> List<NearMiss> {
  misses = @world.near_misses(at, max_changes)
  expected = @model.near_misses(at, max_changes)
  expect misses.size == expected.size
  for index, miss in misses {
    expect is_same(miss.placement, expected[index])
    @expect_the_models_cells(miss.placement)
    expect miss.changes == from_the_bottom(@model.unmet(expected[index])).map(need => {
      Change { at: need.at, symbol: need.symbol, found: @model.get(need.at), any_of: need.any_of }
    })
  }

  // Asking for one blueprint gets the same answer, even if that's none.
  for id in @world.catalog.ids() {
    expect @world.near_miss(id, at, max_changes)
      == misses.first_where(miss => miss.placement.blueprint == id)
  }

  misses
}

// Makes a near miss's changes in a random order. Its blueprint has to be complete with the last.
pub fn Game.complete(edit self, miss: NearMiss, edit rng: Rng) {
  var changes = copy miss.changes
  rng.shuffle(edit changes)
  for change in changes {
    expect not @matches(miss.placement)
    @set(change.at, change.any_of[rng.below(change.any_of.size)])
  }

  expect @matches(miss.placement)
  expect @world.cells(miss.placement).any(
    cell => cell.is_block
      and @world.machine_at(cell.at) is some(machine)
      and (machine.placement == miss.placement or machine.placement.outranks(miss.placement))
  )
}
