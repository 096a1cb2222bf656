import ../tests/samples { flat }
import ./blueprint { Material, air }
import ./sections { Section }

// These fall on both sides of two borders between chunks, and of one between sections.
type Near = Int where -2 <= it <= 9
type Few = u16 where it <= 4

const sets: List<List<Material>> = [[1], [2, 1], [air], [3, air]]

test "a supply is the blocks that a set allows, but for a machine's and the unloaded" (
  edits: List<(Near, Near, Near, Few)>,
  corners: [[Near; 2]; 3],
  machine_low: [Near; 3],
) {
  var blueprints = Catalog.new()
  id = blueprints.register(flat("ring", ["BBB", "B.B", "BBB"]))
  planes = sets.map(set => blueprints.planes.plane_for(set))
  var grid = catalog.empty_grid(blueprints)
  grid.loaded.toggle(Section(-1, 0, 0))
  for (x, y, z, material) in edits {
    if grid.loaded.has([x, y, z]) { _ = grid.replace([x, y, z], material) }
  }

  box = Bounds {
    low: by_axis(axis => min(corners[axis][0], corners[axis][1])),
    high: by_axis(axis => max(corners[axis][0], corners[axis][1])),
  }

  machine = placement.place(blueprints, id, 0, by_axis(axis => Int(machine_low[axis])), [])
  var stock = Stock.new(box.widened(1))
  stock.leave_out(blueprints, machine, space.whole_world)
  for index, set in sets {
    var count = 0, bounds: Bounds? = none
    space.each_between(box.low, box.high, at => {
      is_kept = not set.has(air) and machine.has_block_at(blueprints, at)
      if is_kept or not grid.loaded.has(at) or not set.has(grid.get(at)) { return }
      alone = Bounds { low: at, high: at }
      (count, bounds) = (count + 1, (bounds else alone).joined_with(alone))
    })

    supply = stock.supply_in(grid, box, planes[index])
    expect supply.count == count and (count == 0 or supply.bounds == bounds)
  }
}
