import ../tests/samples { brick, flat, kiln }
import ./blueprint { Blueprint, Stretch }
import ./catalog { Catalog }
import ./grid { Planes }
import ./pattern
import ./placement

fn run_of(drawing: Blueprint, bricks: [Vector], cell: Vector, budget: Int) -> List<Found> {
  var planes = Planes.new(), search = Search.new(), all = List<Found>()
  whole = plan.plan_for(drawing, pattern.patterns_of(drawing)[0], edit planes)
  var grid = Grid.new(planes)
  for at in bricks { _ = grid.replace(at, brick) }
  search.run(
    grid,
    whole,
    Anchor { route_index: 0, cell, axes: [0, 1, 2] },
    bricks[0],
    budget,
    (take found) => {
      all.push(found)
      budget
    },
  )

  expect search.covered.all(n => n == 0) and search.earlier.all(bytes => bytes.all(n => n == 0))
  all
}

fn bar() -> Blueprint {
  Blueprint { ..flat("bar", ["B"]), stretches: [Stretch { axis: :x, at: 0, least: 2, most: 3 }] }
}

fn spans(found: [Found]) -> List<(Int, Int, Int)> {
  found.map(each => (each.low[0], each.repeats[0], each.misfits)).sorted()
}

test "each allowed length and offset is found once" {
  bricks = [0, -2, -1, 1].map(x => [x, 0, 0])
  expect spans(run_of(bar(), bricks, [0, 0, 0], 0))
    == [(-2, 3, 0), (-1, 2, 0), (-1, 3, 0), (0, 2, 0)]
}

test "a budget lets in placements with that many wrong blocks" {
  expect spans(run_of(bar(), [[0, 0, 0], [1, 0, 0]], [0, 0, 0], 1))
    == [(-1, 2, 1), (-1, 3, 1), (0, 2, 0), (0, 3, 1)]
}

test "no placement crosses the world's edge" {
  x = max_coordinate
  expect spans(run_of(bar(), [[x, 0, 0]], [0, 0, 0], 1)) == [(x - 1, 2, 1)]
  expect spans(run_of(bar(), [[-x - 1, 0, 0]], [0, 0, 0], 1)) == [(-x - 1, 2, 1)]
}

test "a kiln is found from its corner, wherever the chunks' borders cut it" {
  low = [each(-8..0), each(-3, 1), each(-5, 7)]
  var catalog = Catalog.new()
  id = catalog.register(kiln())
  repeats: List<Int> = [2, 1, 4, 1, 0, 2]
  cells = placement.cells_of(catalog, placement.place(catalog, id, 0, low, repeats))
  bricks = cells.filter(cell => cell.is_block).map(cell => space.vector_of(cell.at))
  expect run_of(kiln(), bricks, [0, 0, 0], 0) == [Found { low, repeats, misfits: 0 }]
}
