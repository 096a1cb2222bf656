import random { Rng }
import ../fixtures/hulls { Style }
import ./blueprint { Blueprint }
import ./catalog { Catalog }
import ./machines { Machines }
import ./placement { Placement }

test "it finds the placement that's built, or a better one that matches too" (seed: u32) {
  var rng = random.new(seed), blueprints = Catalog.new()
  hull = hulls.random_hull(edit rng, Style.all[rng.below(Style.all.size)], 20)
  id = blueprints.register(hull)
  patterns = copy blueprints.entries[id].patterns.value
  molds = mold.molds_of(hull, patterns, edit blueprints.planes)

  low = by_axis(_ => [-12, 50, min_coordinate, max_coordinate - 31][rng.below(4)] + rng.below(9))
  repeats = hulls.random_repeats(edit rng, hull)
  built = placement.place(blueprints, id, rng.below(patterns.size), low, repeats)
  cells = placement.cells_of(blueprints, built)
  var grid = catalog.empty_grid(blueprints)
  for cell in cells {
    allowed = blueprint.materials_for(hull, cell.symbol) else []
    _ = grid.replace(space.vector_of(cell.at), allowed[0])
  }

  at = space.vector_of(cells[rng.below(cells.size)].at)
  machines = Machines.new()
  scene = Scene { catalog: blueprints, grid, machines }
  var search = Narrowing.new(scene, id, molds, Bounds { low: at, high: at })

  best = (search.next(scene) else panic("there's a match")).placement(blueprints)
  expect not built.outranks(best) and not best.is_spoiled_in(blueprints, grid, best.bounds())
  expect best
    == placement.place(blueprints, id, best.rank().pattern_index, best.bounds().low, best.repeats)
}
