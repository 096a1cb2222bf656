// Cases that the random games seldom or never reach.
import multiblock { Axis, Block, Blueprint, Point, Stretch, air }
import ../core/helpers as core_helpers { SearchKind, search_for }
import ../fixtures/blocks { wholesale }
import ../fixtures/worlds { world_of }
import ./helpers { box_with_chimney, build, describe, set }
import ./samples { brick, flat, iron, kiln }

fn stretched(row: Str, at: Int, most: u16) -> Blueprint {
  Blueprint { ..flat("rail", [row]), stretches: [Stretch { axis: :x, at, most }] }
}

// Returns the block that's this far inside one of the world's six sides.
fn inside(side: Int, depth: Int) -> Point {
  var at = [0; 3]
  at[side / 2] = if side % 2 == 0 { -2_147_483_648 + depth } else { 2_147_483_647 - depth }
  Point(at[0], at[1], at[2])
}

test "no machine's air lies beyond the world's edge" {
  (blueprint, search) = each<(Blueprint, SearchKind)>(
    (flat("rail", ["IB."]), :small),
    (stretched("IB.", 1, 3), :hull),
    (stretched("IB.", 1, 30), :growing),
  )
  expect search_for(blueprint) == search
  (side, room) = (each(0..6), each(0, 1))
  var world = world_of([blueprint])
  _ = world.set(inside(side, room), brick)
  expect world.set(inside(side, room + 1), iron).size == room

  // A batch that's written wholesale finds its matches in another way.
  saved = [0, 1, 2, 3].map(n => Block { at: inside(side, n), material: world.get(inside(side, n)) })
  var loaded = world_of([blueprint])
  expect loaded.set_all(wholesale(saved)).size == room
}

test "no near miss needs a block beyond the world's edge" {
  (blueprint, search) = each<(Blueprint, SearchKind)>(
    (flat("rail", ["BBB"]), :small),
    (flat("rail", ["BBBBB"]), :solid),
    (flat("rail", ["BBBBI"]), :hull),
    (flat("rail", ["BIBIBI"]), :fitted),
    (flat("rail", ["BIBIBIBIBIBIBI"]), :growing),
  )
  expect search_for(blueprint) == search

  // This is the rail without its first block, which would be beyond the edge.
  (side, row) = (each(0..6), blueprint.layers[0][0])
  var world = world_of([blueprint])
  for depth, symbol in row.bytes[1..] {
    _ = world.set(inside(side, depth), if symbol == 'B' { brick } else { iron })
  }

  for miss in world.near_misses(inside(side, 0), row.size) {
    for change in miss.changes { _ = world.set(change.at, change.any_of[0]) }
  }

  expect world.machines().size == 1
}

test "a blueprint's only block may stick out of its air" {
  slab: List<Text> = ["...", "...", "..."]
  blueprint = Blueprint {
    ..flat("vane", []),
    layers: [slab, ["...", ". .", "..."], slab, ["   ", " B ", "   "]],
    stretches: [Stretch { axis: :y, at: 3, most: 2 }],
  }

  var world = world_of([blueprint])
  expect set(edit world, Point(0, 0, 0), brick) == ["vane 1 formed"]
  expect set(edit world, Point(0, 0, 0), air) == ["vane 1 damaged"]
}

test "a machine that's longer than a view is matched all along it" {
  axis = each(0..3)
  line = List.filled_by(200, n => Point(n * Int(axis == 0), n * Int(axis == 1), n * Int(axis == 2)))
  var world = world_of([stretched("IBI", 1, 500)])
  _ = build(edit world, line[1..199], brick)
  expect build(edit world, [line[0], line[199]], iron) == ["rail 1 formed"]
  expect set(edit world, line[150], air) == ["rail 1 damaged"]
  expect world.near_misses(line[0], 1).map(miss => miss.changes[0].at) == [line[150]]
}

test "the largest gate's near miss is seen from every side, with no change to spare" {
  stretches = [Axis.x, :z].map(axis => Stretch { axis, at: 1, most: 22 })
  gate = Blueprint { ..flat("gate", ["III", "B.B", "BBB"]), stretches }
  expect search_for(gate) == :hull

  turn = each(0..3)
  var frame = List<Block>()
  for n in 0..23 {
    for (a, b) in [(n, 0), (23, n), (23 - n, 23), (0, 23 - n)] {
      at = [Point(a, b, 0), Point(0, a, b), Point(b, 0, a)][turn]
      frame.push(Block { at, material: if b == 0 { iron } else { brick } })
    }
  }

  var world = world_of([gate])
  gaps = Set.of(frame.split_off(frame.size - 3).map(block => block.at))
  _ = world.set_all(frame)
  for block in frame[..8] {
    misses = world.near_misses(block.at, 3)
    expect misses.map(miss => Set.of(miss.changes.map(change => change.at))) == [gaps]
  }
}

test "a kiln that loses its chimney's top in the edit that builds it forms with what's left" {
  var world = world_of([kiln(), flat("anvil", ["BI"], priority: 1)])
  bricks = box_with_chimney(3, 3, 3) + [Point(1, 4, 1)]
  blocks = bricks.map(at => Block { at, material: brick })
  events = world.set_all(blocks + [Block { at: Point(1, 4, 2), material: iron }])
  expect describe(world.catalog, events) == ["anvil 1 formed", "kiln 2 formed"]
}
