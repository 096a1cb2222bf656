// Puts the sieve, the search and the outlines together, to find the placements around a block.
import ./blueprint { Material }
import ./catalog { BlueprintId, Catalog }
import ./grid { Grid }
import ./placement { Placement }
import ./search { Search }
import ./sieve { Anchor }
import ./space { Vector }

// Visits each placement that matches now that the block at `at` has changed, and didn't before. It
// has a cell there that allows the new material and not the previous one.
pub fn each_new_match(
  catalog: Catalog,
  grid: Grid,
  edit search: Search,
  at: Vector,
  previous: Material,
  material: Material,
  visit: fn(take Placement),
) {
  users = catalog.users.get(material) else return
  if users.is_empty() { return }

  around = grid.around(at)
  for id in users {
    catalog.entries[id].sieve.each_new_fit(around, previous, anchor => {
      each_placement(catalog, grid, edit search, id, anchor, at, 0, (take found, _) => {
        visit(found)
        0
      })
    })
  }
}

// Visits each placement that has an anchor's cell at `at` and at most `budget` misfits, and says
// how many it has. `visit` returns the budget for the rest of the search.
pub fn each_placement(
  catalog: Catalog,
  grid: Grid,
  edit search: Search,
  id: BlueprintId,
  anchor: Anchor,
  at: Vector,
  budget: Int,
  visit: fn(take Placement, Int) -> Int,
) {
  entry = catalog.entries[id]
  route = entry.routes[anchor.route_index]
  full = entry.patterns[route.pattern_index]
  var limit = budget
  search.run(grid, route.plan, anchor, at, budget, (take rough) => {
    limit = route.outline.fill_in(entry.drawing, full, grid, rough, limit, (take found) => {
      visit(
        placement.place(catalog, id, route.pattern_index, found.low, found.repeats),
        found.misfits,
      )
    })

    limit
  })
}
