// Notices when the blocks that a player places complete a machine, in any orientation and at any
// allowed size. Register blueprints in a Catalog, make a World from it, and tell that of each edit.

pub module

import ./core/batch { Batch }
import ./core/blueprint
import ./core/catalog
import ./core/census
import ./core/changes
import ./core/finder
import ./core/grid { Grid }
import ./core/machines
import ./core/near_miss
import ./core/placement
import ./core/roster { Roster }
import ./core/saving
import ./core/scene { Scene }
import ./core/search { Search }
import ./core/sections { Loaded, bounds_of }
import ./core/shortlist { Shortlist }
import ./core/space { vector_of }
import ./core/streaming { changes_in }

pub type Block = batch.Block
pub type Point = space.Point
pub type Coordinate = space.Coordinate
pub type Axis = space.Axis
pub type Direction = space.Direction
pub type Orientation = space.Orientation
pub type Section = sections.Section
pub type SectionCoordinate = sections.SectionCoordinate

pub type Material = blueprint.Material
pub type Blueprint = blueprint.Blueprint
pub type Key = blueprint.Key
pub type Stretch = blueprint.Stretch
pub type Flaw = blueprint.Flaw
pub type Catalog = catalog.Catalog
pub type BlueprintId = catalog.BlueprintId

pub type Placement = placement.Placement
pub type Cell = placement.Cell
pub type Machine = machines.Machine
pub type Event = machines.Event
pub type Cause = machines.Cause
pub type SectionEvent = streaming.SectionEvent
pub type BadLoad = streaming.BadLoad
pub type BadSave = saving.BadSave
pub type NearMiss = near_miss.NearMiss
pub type Change = changes.Change

pub const air: Material = blueprint.air

// The blocks of a world's loaded sections, and the machines that stand in it.
pub type World {
  pub readonly catalog: Catalog,
  edit_shortlist: Shortlist,
  hint_shortlist: Shortlist,
  grid: Grid,
  roster: Roster,
  search: Search,
}
  // No block belongs to two machines.
  claim @roster.machines.are_apart(@catalog)

// Makes a world of air that's all loaded.
pub fn World.new(take blueprints: Catalog) -> World {
  claim every machine: Machine { not result.stands(machine) }

  blocks = catalog.empty_grid(blueprints)
  (edit_shortlist, hint_shortlist) =
    (Shortlist.for_edits(blueprints), Shortlist.for_hints(blueprints))
  World {
    catalog: blueprints,
    edit_shortlist,
    hint_shortlist,
    grid: blocks,
    roster: Roster.new(),
    search: Search.new(),
  }
}

// Makes a world that has nothing loaded.
pub fn World.unloaded(take blueprints: Catalog) -> World {
  claim every machine: Machine { not result.stands(machine) }
  claim every at: Point { not result.has_loaded(at) }

  var world = World.new(blueprints)
  world.grid.loaded = Loaded.new(false)
  world
}

// Returns the machines as bytes for `resume`. The game has to save the blocks itself.
pub fn World.save(self) -> List<u8> { saving.save(@catalog, @roster.machines) }

// Makes a world that has nothing loaded, and the saved machines asleep. The catalog has to begin
// with the saved world's blueprints. Even a game that doesn't stream has to `load` every section
// where it can build, the empty ones too.
pub fn World.resume(take blueprints: Catalog, saved: [u8]) -> World fails BadSave {
  claim if succeeds {
    every at: Point { not result.has_loaded(at) }
  }

  sleepers = saving.resume(blueprints, saved)
  World { ..World.unloaded(blueprints), roster: Roster.of(sleepers) }
}

// A position that isn't loaded reads as air.
pub fn World.get(self, at: Point) -> Material {
  claim result == @material_at(at)

  @grid.get(vector_of(at))
}

// Changes one block, and reports the machines that this breaks, then those that it resizes, oldest
// first, and then those that it forms. A change to a position that isn't loaded is ignored.
pub fn World.set(edit self, at: Point, material: Material) -> List<Event> {
  claim @is_told_since(old self, result)
  claim every event in result {
    if event is :broken(machine, :displaced) { machines.is_outdone(@catalog, machine, result) }
  }

  claim has_only_true_resizes(@catalog, result)

  // The damaged machines are just those that stood, and don't allow the new material there, except
  // that such a machine may be resized instead.
  claim every machine: Machine {
    is_spoiled = (old self).stands(machine)
      and (old self).has_loaded(at)
      and material != (old self).material_at(at)
      and not machine.placement.accepts(@catalog, vector_of(at), material)
    result.has(:broken(machine, :damaged)) == is_spoiled
      or (is_spoiled and machines.is_resized(machine, result))
  }

  var events = List<Event>()
  if not @is_loaded(at) { return events }
  @write(at, material, edit events)
  @roster.settle(@catalog, @grid, edit events)
  events
}

// Makes several changes as one edit, as for an explosion or a pasted building. It reports
// only the difference between before and after. The last change to a position is the one that
// counts, and those to positions that aren't loaded are ignored.
pub fn World.set_all(edit self, blocks: [Block]) -> List<Event> {
  claim @is_told_since(old self, result)
  claim every event in result {
    if event is :broken(machine, :displaced) { machines.is_outdone(@catalog, machine, result) }
  }

  claim has_only_true_resizes(@catalog, result)

  claim every event in result {
    if event is :broken(machine, :damaged) { spoils(@catalog, blocks, machine) }
  }

  var events = List<Event>()
  if @grid.loaded.is_everything() {
    @write_all(blocks, edit events)
  } else {
    @write_all(blocks.filter(block => @is_loaded(block.at)), edit events)
  }

  @roster.settle(@catalog, @grid, edit events)
  events
}

fn World.write_all(edit self, blocks: [Block], edit events: List<Event>) {
  claim @has_only_damaged_since(old self, blocks, old events, events)

  outcome = Batch.new(@grid, blocks)
  if blocks.size >= blocks_worth_a_chunk * (@grid.chunk_count() + outcome.chunk_count()) {
    @write_wholesale(blocks, outcome, edit events)
  } else {
    @write_each(blocks, outcome, edit events)
  }
}

// Going through a chunk for all its matches takes about as long as looking around this many blocks.
const blocks_worth_a_chunk = 4

// Writing only a position's last material means that a machine that matches at the end matches
// throughout.
fn World.write_each(edit self, blocks: [Block], outcome: Batch, edit events: List<Event>) {
  claim @has_only_damaged_since(old self, blocks, old events, events)

  outcome.each_last_change(blocks, block => {
    invariant @has_only_damaged_since(old self, blocks, old events, events)

    @write(block.at, block.material, edit events)
  })
}

fn World.write_wholesale(
  edit self,
  blocks: [Block],
  take outcome: Batch,
  edit events: List<Event>,
) {
  claim @has_only_damaged_since(old self, blocks, old events, events)

  if not @roster.is_empty() {
    outcome.each_last_change(blocks, block => {
      invariant @has_only_damaged_since(old self, blocks, old events, events)

      at = vector_of(block.at)
      if block.material != @grid.get(at) {
        @roster.drop_spoiled(@catalog, at, block.material, edit events)
      }
    })
  }

  // Growing only finds a match as its last block is placed, so its materials still go one by one.
  waiting = catalog.grown_from(@catalog)
  if waiting.is_empty() {
    outcome.commit(edit @grid)
  } else {
    outcome.commit_unless(edit @grid, material => waiting.has(material))
    @write_each(blocks, outcome, edit events)
  }

  census.report_all(@catalog, @grid, edit @roster)
}

// Changes a block and the matches that include it, but not yet the machines.
fn World.write(edit self, point: Point, material: Material, edit events: List<Event>) {
  claim @roster.machines.is_told_since(old @roster.machines, old events, events)
  claim every event: Event {
    events.has(event)
      == ((old events).has(event)
        or (material != (old self).material_at(point)
          and (old @roster.machines).is_damage(event, @catalog, vector_of(point), material)))
  }

  at = vector_of(point)
  previous = @grid.replace(at, material)
  if previous == material { return }

  @roster.drop_spoiled(@catalog, at, material, edit events)
  finder.report_new_matches(
    @catalog,
    @edit_shortlist,
    @grid,
    edit @search,
    edit @roster,
    finder.Edit { at, previous, material },
  )
}

// Loads sections as one edit. They get these blocks, as from `set_all`, and air elsewhere. It
// reports the machines that are damaged, then the displaced ones, then those that wake, oldest
// first, then the resized, oldest first, and then those that form.
pub fn World.load(edit self, arriving: [Section], blocks: [Block]) -> List<SectionEvent>
    fails BadLoad {
  claim fails
    == ((any section in arriving { (old self).has_loaded_section(section) })
      or any block in blocks { not arriving.has(Section.containing(block.at)) })
  claim if fails { identical(self, old self) }
  claim if succeeds { @is_told_since(old self, changes_in(result)) }
  claim if succeeds { has_only_true_resizes(@catalog, changes_in(result)) }
  claim if succeeds {
    every event in changes_in(result) {
      if event is :broken(machine, :displaced) {
        machines.is_outdone(@catalog, machine, changes_in(result))
      }
    }
  }

  streaming.check_load(@grid, arriving, blocks)
  sleepers = @machines_in(arriving).filter(machine => not @has_cells_of(machine))
  contents = Batch.new(@grid, blocks)
  for section in arriving {
    streaming.load(@catalog, edit @grid, edit @roster, section, contents)
  }

  var events = List<Event>()
  for section in arriving {
    invariant @is_told_since(old self, events)
      and every event in events { event is :broken(_, :damaged) }

    @roster.drop_spoiled_machines_in(@catalog, @grid, bounds_of(section), edit events)
  }

  @roster.settle(@catalog, @grid, edit events)
  woken = sleepers.filter(machine => @roster.machines.has(machine) and @has_cells_of(machine))
  streaming.with_woken(events, woken)
}

// Forgets the blocks of these sections, and passes over those that aren't loaded. It reports the
// machines that fall asleep, oldest first.
pub fn World.unload(edit self, leaving: [Section]) -> List<SectionEvent> {
  // Nothing forms, breaks or is resized.
  claim @is_told_since(old self, []) and every event in result { event is :fell_asleep(_) }

  awake = @machines_in(leaving).filter(machine => @has_cells_of(machine))
  for section in leaving {
    streaming.unload(@catalog, edit @grid, edit @roster, section)
  }

  awake
    .filter(machine => not @has_cells_of(machine))
    .map(machine => SectionEvent.fell_asleep(machine))
}

// Lists the machines whose boxes reach into any of these sections, oldest first.
fn World.machines_in(self, area: [Section]) -> List<Machine> {
  @roster.machines.meeting_any(area.map(bounds_of))
}

fn World.has_cells_of(self, machine: Machine) -> Bool {
  placement.is_loaded(@catalog, @grid, machine.placement)
}

pub inline fn World.is_loaded(self, at: Point) -> Bool {
  claim result == @has_loaded(at)

  @grid.loaded.has(vector_of(at))
}

// Whether a machine stands, and has a cell that isn't loaded.
pub fn World.is_asleep(self, machine: Machine) -> Bool {
  @roster.machines.has(machine) and not @has_cells_of(machine)
}

// Returns the machine that owns a block. None owns its air.
pub fn World.machine_at(self, at: Point) -> Machine? {
  // It's the one machine that has this block, if any does.
  claim every machine: Machine {
    (result == machine) == (@stands(machine) and machine.placement.owns(@catalog, vector_of(at)))
  }

  try @roster.machines.owner_of(@catalog, vector_of(at))
}

// Lists the machines that stand, oldest first.
pub fn World.machines(self) -> List<Machine> {
  claim every machine: Machine { result.has(machine) == @stands(machine) }

  @roster.machines.oldest_first()
}

pub spec fn World.material_at(self, at: Point) -> Material { @grid.material_at(vector_of(at)) }

pub spec fn World.has_loaded(self, at: Point) -> Bool { @grid.loaded.includes(vector_of(at)) }

pub spec fn World.has_loaded_section(self, section: Section) -> Bool {
  @grid.loaded.includes([section.x * 16, section.y * 16, section.z * 16])
}

// Whether a near miss has a change for every block that's wrong, and for no other.
pub spec fn World.lacks_just(self, miss: NearMiss) -> Bool {
  near_miss.is_exact(miss, @catalog, @grid)
}

pub spec fn World.stands(self, machine: Machine) -> Bool { @roster.machines.stands(machine) }

// Lists the positions that one of this world's placements asks something of, from the bottom up.
pub fn World.cells(self, of: Placement) -> List<Cell> { placement.cells_of(@catalog, of) }

// Of a blueprint's placements that ask something of `at` and already have one of their blocks,
// finds the one that takes the fewest changes to complete, from 1 to `max_changes`. The fixed
// priority settles a tie. It passes over those that have an unloaded cell, and those that need a
// block of a machine that outranks them or has the same blueprint.
//
// It returns none if `at` is part of a machine that has this blueprint or a higher `priority`. The
// cost rises steeply with the number of changes that it has to consider.
pub fn World.near_miss(self, id: BlueprintId, at: Point, max_changes: Size) -> NearMiss? {
  claim if result is some(miss) { @lacks_just(miss) }

  near_miss.of_blueprint(@scene(), id, vector_of(at), max_changes)
}

fn World.scene(self) -> Scene {
  Scene { catalog: @catalog, grid: @grid, machines: @roster.machines }
}

// Lists the near miss of each blueprint that has one, closest first.
pub fn World.near_misses(self, at: Point, max_changes: Size) -> List<NearMiss> {
  claim every miss in result { @lacks_just(miss) }

  near_miss.of_all(@scene(), @hint_shortlist, vector_of(at), max_changes)
}

// Whether each machine that's resized keeps its number and its blueprint, and only gains blocks or
// only loses some.
pub spec fn has_only_true_resizes(blueprints: Catalog, events: [Event]) -> Bool {
  every event in events {
    if event is :resized(_, _) { machines.is_true_resize(blueprints, event) }
  }
}

// Whether the events tell of every machine that has formed, broken or been resized since `before`,
// once, and of nothing else.
pub spec fn World.is_told_since(self, before: World, events: [Event]) -> Bool {
  @roster.machines.is_told_since(before.roster.machines, [], events)
}

spec fn World.has_only_damaged_since(
  self,
  before: World,
  blocks: [Block],
  earlier: [Event],
  events: [Event],
) -> Bool {
  @roster.machines.is_told_since(before.roster.machines, earlier, events)
    and every event in events {
      earlier.has(event)
        or (event is :broken(machine, :damaged) and spoils(@catalog, blocks, machine))
    }
}

// Whether one of these changes is to a material that a machine doesn't allow there.
pub spec fn spoils(blueprints: Catalog, blocks: [Block], machine: Machine) -> Bool {
  any block in blocks {
    not machine.placement.accepts(blueprints, vector_of(block.at), block.material)
  }
}
