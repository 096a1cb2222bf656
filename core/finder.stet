// Finds the matches that one changed block completes.
import ./blueprint { Material }
import ./catalog { Catalog }
import ./grid { Grid }
import ./placement { Placement }
import ./search { Search }
import ./space { Vector }

// Visits each placement that matches now that the block at `at` has changed, and didn't before. It
// has a cell there that allows the new material and not the previous one.
pub fn each_new_match(
  catalog: Catalog,
  grid: Grid,
  edit search: Search,
  at: Vector,
  previous: Material,
  material: Material,
  visit: fn(take Placement),
) {
  users = catalog.users.get(material) else return
  if users.is_empty() { return }

  around = grid.around(at)
  for id in users {
    entry = catalog.entries[id]
    entry.sieve.each_new_fit(around, previous, anchor => {
      search.run(grid, entry.plans[anchor.pattern_index], anchor, at, 0, (take found) => {
        visit(placement.place(catalog, id, anchor.pattern_index, found.low, found.repeats))
        0
      })
    })
  }
}
