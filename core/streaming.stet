// Swaps a whole section's blocks, and brings the roster's matches up to date. It leaves the
// machines alone.
//
// The searches take what's unloaded for air, so the roster may keep a match that has an unloaded
// cell. That one doesn't get a turn until the cell is loaded.
//
// A load's census finds the matches of each blueprint whose edits don't use the growing search,
// even those that have only air there. Growing, which serves most hulls with fittings too, only
// finds a match as one of its cells changes. So it has to follow the unloads as well.
import ./atlas
import ./batch { Batch, Block }
import ./blueprint { air }
import ./catalog { Catalog, Entry }
import ./cells { Cells, cell_index }
import ./census
import ./finder { Edit }
import ./grid { Grid }
import ./machines { Event, Machine }
import ./roster { Roster }
import ./search { Search }
import ./sections { Section, bounds_of }
import ./space { Bounds, Point, Vector, by_axis }

// What loading or unloading did to a machine. This is apart from Event, so that a game that does
// neither has no more cases to match.
pub type SectionEvent = changed(Event) | fell_asleep(Machine) | woke(Machine)

// The machines that formed, broke and were resized.
pub spec fn changes_in(events: [SectionEvent]) -> [Event] {
  events.filter_map(event => if event is :changed(change) { some(change) } else { none })
}

// Puts the machines that wake between an edit's broken ones and those that it resizes or forms.
pub fn with_woken(events: [Event], woken: [Machine]) -> List<SectionEvent> {
  claim changes_in(result) == events

  broken_count = events.find_where(event => event is not :broken(_, _)) else events.size
  events[..broken_count].map(event => SectionEvent.changed(event))
    + woken.map(machine => SectionEvent.woke(machine))
    + events[broken_count..].map(event => SectionEvent.changed(event))
}

// Why a load was refused.
pub type BadLoad = already_loaded(Section) | block_outside(Point)

BadLoad is Shown {
  fn text(self) -> Text {
    match self {
      :already_loaded(at) => "section ({at.x}, {at.y}, {at.z}) is already loaded"
      :block_outside(at) => "the block at ({at.x}, {at.y}, {at.z}) is in none of the sections"
    }
  }
}

pub fn check_load(grid: Grid, arriving: [Section], blocks: [Block]) fails BadLoad {
  for section in arriving {
    if grid.loaded.has_section(section) { fail :already_loaded(section) }
  }

  // Several blocks in a row are usually in one section.
  listed = Set.of(arriving)
  var checked: Section? = none
  for done, block in blocks {
    invariant if checked is some(last) { arriving.has(last) }
    invariant every earlier in blocks[..done] { arriving.has(Section.containing(earlier.at)) }

    section = Section.containing(block.at)
    if checked != section and not listed.has(section) { fail :block_outside(block.at) }
    checked = section
  }
}

// Gives a section the blocks that a batch has for it, unless it's loaded already.
pub fn load(
  catalog: Catalog,
  edit grid: Grid,
  edit roster: Roster,
  section: Section,
  blocks: Batch,
) {
  if grid.loaded.has_section(section) { return }
  grid.loaded.toggle(section)
  swap_blocks(catalog, edit grid, edit roster, bounds_of(section), chunk => blocks.cells_at(chunk))
  census.report_meeting(catalog, grid, bounds_of(section), edit roster)
}

// Forgets a section's blocks, unless it's unloaded already.
pub fn unload(catalog: Catalog, edit grid: Grid, edit roster: Roster, section: Section) {
  if not grid.loaded.has_section(section) { return }
  grid.loaded.toggle(section)
  swap_blocks(catalog, edit grid, edit roster, bounds_of(section), _ => none)

  // Each new match has a cell in this section.
  roster.skip_new_matches()
}

// Replaces the chunks of a box. One that has no cells is air.
fn swap_blocks(
  catalog: Catalog,
  edit grid: Grid,
  edit roster: Roster,
  box: Bounds,
  cells_at: fn(Vector) -> Cells?,
) {
  var before = List<(Vector, Cells)>()
  atlas.each_chunk(box, position => {
    before.push((position, grid.cells_at(position)))
    grid.replace_chunk(position, cells_at(position) else :uniform(air))
  })

  roster.drop_spoiled_matches_in(catalog, grid, box)
  if catalog.entries.any(entry => entry.is_grown() and entry.may_reach(grid, box)) {
    grow(catalog, edit grid, edit roster, edits_since(grid, before))
  }
}

// Lists the blocks that have changed since their chunks had these cells.
fn edits_since(grid: Grid, before: [(Vector, Cells)]) -> List<Edit> {
  var edits = List<Edit>()
  for (position, earlier) in before {
    (low, cells) = (by_axis(axis => position[axis] * 8), grid.cells_at(position))
    if cells == earlier { continue }
    space.each_between(low, by_axis(axis => low[axis] + 7), at => {
      (previous, material) = (earlier.get(cell_index(at)), cells.get(cell_index(at)))
      if previous != material { edits.push(Edit { at, previous, material }) }
    })
  }

  edits
}

// Takes back the edits that growing has a use for, and makes them again one by one.
fn grow(blueprints: Catalog, edit grid: Grid, edit roster: Roster, take edits: List<Edit>) {
  edits.retain(change => catalog.grown_from(blueprints).has(change.material))

  // Half-made ground looks like the start of many machines, unless the rest is of no use to any.
  filler = catalog.never_grown_from(blueprints)
  for edit change in edits {
    change.previous = filler else change.previous
    _ = grid.replace(change.at, change.previous)
    roster.drop_spoiled_matches(blueprints, change.at, change.previous)
  }

  var search = Search.new()
  for change in edits {
    _ = grid.replace(change.at, change.material)
    roster.drop_spoiled_matches(blueprints, change.at, change.material)
    finder.report_grown_matches(blueprints, grid, edit search, edit roster, change)
  }
}
