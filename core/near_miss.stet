// Finds the placement of a blueprint that's closest to complete, and lists what it lacks.
import ./blueprint { Material }
import ./catalog { BlueprintId, Catalog }
import ./finder
import ./grid { Grid }
import ./machines { Machines }
import ./placement { Placement }
import ./search { Search }
import ./space { Point, Vector, vector_of }

// A cell that holds `found`, and needs one of the materials in `any_of`, in the legend's order.
pub data Change { at: Point, symbol: u8, found: Material, any_of: List<Material> }

// The changes are listed from the bottom layer up.
pub data NearMiss { placement: Placement, changes: List<Change> }

pub fn NearMiss.is_closer_than(self, other: NearMiss) -> Bool {
  is_closer(@changes.size, @placement, other.changes.size, other.placement)
}

fn is_closer(misfits: Int, placement: Placement, other_misfits: Int, other: Placement) -> Bool {
  if misfits == other_misfits { placement.outranks(other) } else { misfits < other_misfits }
}

pub fn find(
  catalog: Catalog,
  grid: Grid,
  machines: Machines,
  id: BlueprintId,
  at: Vector,
  max_changes: Size,
) -> NearMiss? {
  // A finished machine lacks nothing, and there's no use in starting a lesser one on it.
  priority = catalog.blueprint(id).priority
  var is_taken = false
  machines.each_at(at, (_, machine) => {
    if machine.blueprint == id or catalog.blueprint(machine.blueprint).priority > priority {
      is_taken = is_taken or machine.has_cell_at(catalog, at)
    }
  })

  if is_taken { return none }

  // A search's cost rises steeply with its budget, so the small budgets go first.
  var search = Search.new(), budget = 0
  while budget < max_changes {
    budget = min(max(budget * 2, 1), max_changes)
    best = closest(catalog, grid, machines, edit search, id, at, budget) else continue
    changes = changes_for(catalog, grid, best)
    blocks_lacking = changes.count(change => catalog.entries[id].is_block[change.symbol])
    if blocks_lacking == best.block_count { return none }
    return NearMiss { placement: best, changes }
  }

  none
}

fn closest(
  catalog: Catalog,
  grid: Grid,
  machines: Machines,
  edit search: Search,
  id: BlueprintId,
  at: Vector,
  budget: Int,
) -> Placement? {
  var best: Placement? = none, limit = budget
  catalog.entries[id].sieve.each_near_fit(grid.around(at), budget, anchor => {
    finder.each_placement(
      catalog,
      grid,
      edit search,
      id,
      anchor,
      at,
      limit,
      (take found, misfits) => {
        is_better = if best is some(other) { is_closer(misfits, found, limit, other) } else { true }
        if misfits > 0 and is_better and not is_blocked(catalog, machines, found) {
          best = found
          limit = misfits
        }

        limit
      },
    )
  })

  best
}

// Whether a machine has one of these blocks, and either would keep it or is of the same kind.
fn is_blocked(catalog: Catalog, machines: Machines, candidate: Placement) -> Bool {
  machines.has_rival(catalog, candidate, machine => {
    machine.blueprint == candidate.blueprint or machine.outranks(candidate)
  })
}

fn changes_for(catalog: Catalog, grid: Grid, goal: Placement) -> List<Change> {
  drawing = catalog.blueprint(goal.blueprint)
  var changes = List<Change>()
  for cell in placement.cells_of(catalog, goal) {
    any_of = blueprint.materials_for(drawing, cell.symbol) else panic("a cell's symbol is known")
    found = grid.get(vector_of(cell.at))
    if not any_of.has(found) {
      changes.push(Change { at: cell.at, symbol: cell.symbol, found, any_of })
    }
  }

  changes
}
