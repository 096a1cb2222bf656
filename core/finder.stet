// Puts the sieve, the search and the outlines together, to find the placements around a block.
import ./blueprint { Material, air }
import ./catalog { BlueprintId, Catalog }
import ./grid { Grid }
import ./hunt { Hunt }
import ./placement { Placement }
import ./roster { Roster }
import ./search { Search }
import ./sieve { Anchor }
import ./space { Bounds, Vector }

// Tells the roster of each placement that matches now that the block at `at` has changed, and
// didn't before. It has a cell there that allows the new material and not the previous one.
pub fn report_new_matches(
  catalog: Catalog,
  grid: Grid,
  edit search: Search,
  edit roster: Roster,
  at: Vector,
  previous: Material,
  material: Material,
) {
  users = catalog.users.get(material) else return
  if users.is_empty() { return }

  around = grid.around(at)
  for id in users {
    if catalog.entries[id].solid is not none {
      if material != air {
        roster.add_hunt(Hunt { blueprint: id, focus: Bounds { low: at, high: at } })
      }

      continue
    }

    catalog.entries[id].sieve.each_new_fit(around, previous, anchor => {
      each_placement(catalog, grid, edit search, id, anchor, at, 0, (take found, _) => {
        roster.add(found)
        0
      })
    })
  }
}

// Visits each placement that has an anchor's cell at `at` and at most `budget` misfits, and says
// how many it has. `visit` returns the budget for the rest of the search.
pub fn each_placement(
  catalog: Catalog,
  grid: Grid,
  edit search: Search,
  id: BlueprintId,
  anchor: Anchor,
  at: Vector,
  budget: Int,
  visit: fn(take Placement, Int) -> Int,
) {
  entry = catalog.entries[id]
  route = entry.routes[anchor.route_index]
  full = entry.patterns[route.pattern_index]
  var limit = budget
  search.run(grid, route.plan, anchor, at, budget, (take rough) => {
    limit = route.outline.fill_in(entry.drawing, full, grid, rough, limit, (take found) => {
      visit(
        placement.place(catalog, id, route.pattern_index, found.low, found.repeats),
        found.misfits,
      )
    })

    limit
  })
}
