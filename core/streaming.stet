// Swaps a whole section's blocks, and brings the roster's matches up to date. It leaves the
// machines alone.
//
// The searches take what's unloaded for air, so the roster may keep a match that has an unloaded
// cell. That one doesn't get a turn until the cell is loaded.
import ./blueprint { air }
import ./catalog { Catalog }
import ./grid { Grid }
import ./machines { Event, Machine }
import ./roster { Roster }
import ./sections { Section, bounds_of }
import ./atlas

// What loading or unloading did to a machine. This is apart from Event, so that a game that does
// neither has no more cases to match.
pub type SectionEvent = fell_asleep(Machine)

// Forgets a section's blocks, unless it's unloaded already.
pub fn unload(catalog: Catalog, edit grid: Grid, edit roster: Roster, section: Section) {
  if not grid.loaded.has_section(section) { return }
  grid.loaded.toggle(section)
  box = bounds_of(section)
  atlas.each_chunk(box, position => grid.replace_chunk(position, :uniform(air)))
  roster.drop_spoiled_matches_in(catalog, grid, box)
}
