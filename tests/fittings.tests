// Machines with a door, a window or a controller block.
import multiblock { Blueprint, Change, Point, Stretch }
import ../core/helpers as core_helpers { search_for }
import ../fixtures/hulls { door_kiln }
import ../fixtures/worlds { world_of }
import ./helpers { box_with_chimney, build, set }

test "a box without its door lacks just that, and is a kiln once it has it" {
  var world = world_of([door_kiln()])
  _ = build(edit world, box_with_chimney(7, 5, 7)[..170], 1)
  expect world.set(Point(3, 5, 3), 2) == []

  (corner, door) = (Point(0, 0, 0), Point(3, 1, 0))
  expect world.near_misses(corner, 2).map(miss => miss.changes)
    == [[Change { at: door, symbol: 'D', found: 1, any_of: [3] }]]
  expect set(edit world, door, 3) == ["door kiln 1 formed"]
  expect world.machines().map(machine => machine.placement.block_count) == [171]
  expect world.near_misses(each(corner, Point(50, 0, 0)), 8) == []
}

test "a hull is seen through fittings that are as common as the material of its floor" {
  rows: List<Text> = ["GTTD", "B..B", "B...", "B..B", "BBGB", "  F "]
  frame = Blueprint {
    name: "frame",
    layers: rows.map(row => [row]),
    legend: door_kiln().legend,
    stretches: [Stretch { axis: :y, at: 1, most: 2 }, Stretch { axis: :y, at: 5, most: 2 }],
  }

  expect search_for(frame) == :fitted
}
