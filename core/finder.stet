// Finds the matches that one changed block completes.
import ./blueprint { Material }
import ./catalog { BlueprintId, Catalog }
import ./grid { Grid }
import ./placement { Placement }
import ./search { Search }
import ./space { Vector }

// Visits each placement that matches now that the block at `at` has changed, and didn't before. It
// has a cell there that allows the new material and not the previous one.
pub fn each_new_match(
  catalog: Catalog,
  grid: Grid,
  edit search: Search,
  at: Vector,
  previous: Material,
  visit: fn(take Placement),
) {
  material = grid.get(at)
  for id: BlueprintId, entry in catalog.entries {
    for index, pattern in entry.patterns {
      pattern.each_cell(cell => {
        allowed = blueprint.materials_for(entry.drawing, pattern.symbol_at(cell)) else return
        if not allowed.has(material) or allowed.has(previous) { return }
        search.run(grid, entry.plans[index], cell, at, 0, (take found) => {
          visit(placement.place(catalog, id, index, found.low, found.repeats))
          0
        })
      })
    }
  }
}
