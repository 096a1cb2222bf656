import ../tests/helpers { box_with_chimney }
import ../tests/samples { brick, flat, kiln }
import ./blueprint { Blueprint }
import ./machines { Event }

// Counts the machines that form after a census of the chunk at the origin.
fn found_among(drawing: Blueprint, bricks: [Vector]) -> Int {
  var blueprints = Catalog.new(), roster = Roster.new(), events = List<Event>()
  _ = blueprints.register(drawing)
  var blocks = catalog.empty_grid(blueprints)
  for at in bricks { _ = blocks.replace(at, brick) }
  report_meeting(blueprints, blocks, Bounds { low: [0; 3], high: [7; 3] }, edit roster)
  roster.settle(blueprints, blocks, edit events)
  events.size
}

test "a census of a box finds a kiln if a chimney of it could reach there" {
  floor = each(-10, -9, -8, -7, 0, 7, 8, 10, 11)
  bricks = box_with_chimney(3, 7, 3).map(at => [at.x, at.y + floor, at.z])
  expect found_among(kiln(), bricks) == Int(-9 <= floor <= 10)
}

test "it finds a match that has only air in it" {
  x = each(-4, -3, 10, 11)
  expect found_among(flat("vent", ["B..."]), [[x, 0, 0]]) == Int(-3 <= x <= 10)
}
