import random { Rng }
import ../tests/samples { brick, dirt, firebrick, flat, kiln }
import ./blueprint { Blueprint, Stretch, air }

test "a stretched kiln has its size, its blocks and its chimney" {
  var catalog = Catalog.new()
  id = catalog.register(kiln())
  built = place(catalog, id, 0, [10, 0, -5], [0, 2, 2, 3, 1, 0])
  expect built.high == Point(14, 6, -2)
  expect built.block_count == 5 * 4 * 4 - 3 * 2 * 2 + 3

  cells = cells_of(catalog, built)
  expect cells.count(cell => cell.is_block) == built.block_count
  expect cells.count(cell => cell.symbol == '.') == 3 * 2 * 2
  expect cells.last()?.at == Point(11, 6, -3)

  expect built.allows(catalog, [10, 0, -5], each(brick, firebrick))
  expect not built.allows(catalog, [10, 0, -5], each(air, dirt))
  expect not built.allows(catalog, [11, 1, -4], brick)
  expect built.allows(catalog, each([10, 6, -5], [9, 0, -5]), dirt)
}

test "placements compete for blocks, but not for air" {
  var catalog = Catalog.new()
  id = catalog.register(flat("nook", ["B.", ".B"]))
  nook = place(catalog, id, 0, [0, 0, 0], [])
  expect nook.competes_with(catalog, place(catalog, id, 0, [1, 0, 1], []))
  expect not nook.competes_with(catalog, place(catalog, id, 0, [1, 0, -1], []))
  expect not nook.competes_with(catalog, place(catalog, id, 0, [0, 1, 0], []))
}

test "a taller chimney is a resize, but not one that's moved, or another blueprint's" {
  var catalog = Catalog.new()
  (id, twin) = (catalog.register(kiln()), catalog.register(kiln()))
  short = place(catalog, id, 0, [0, 0, 0], [1, 1, 2, 1, 1, 1])
  tall = place(catalog, id, 0, [0, 0, 0], [1, 1, 2, 2, 1, 1])
  expect short.can_resize_to(catalog, tall) and tall.can_resize_to(catalog, short)
  expect not short.can_resize_to(catalog, short)
  expect not short.can_resize_to(catalog, place(catalog, id, 0, [0, 0, 0], [0, 2, 2, 2, 1, 1]))
  expect not short.can_resize_to(catalog, place(catalog, twin, 0, [0, 0, 0], tall.repeats))
}

fn random_placement(catalog: Catalog, id: BlueprintId, edit rng: Rng) -> Placement {
  low = [rng.below(3), 0, rng.below(2)]
  repeats = catalog.blueprint(id).stretches.map(stretch => rng.below(Int(stretch.most) + 1))
  place(catalog, id, rng.below(catalog.entries[id].patterns.size), low, repeats)
}

fn blocks_of(catalog: Catalog, built: Placement) -> Set<Point> {
  Set.of(cells_of(catalog, built).filter(cell => cell.is_block).map(cell => cell.at))
}

test "comparing slices tells a resize just as comparing every block does" (seed: u32) {
  var rng = random.new(seed), catalog = Catalog.new()
  rows = List.filled_by(2, _ => List.filled_by(4, _ => "{Char("BBI. "[rng.below(5)])}").join(""))
  id = catalog.register(Blueprint {
    ..flat("random", ["B{rows[0]}", " {rows[1]}"]),
    upright: rng.below(4) > 0,
    stretches: [
      Stretch { axis: :x, at: 1, width: 1 + rng.below(3), least: 0, most: 4 },
      Stretch { axis: :x, at: 4, least: 0, most: 2 },
      Stretch { axis: :z, at: 1, least: 0, most: 2 },
    ],
  })

  placements = List.filled_by(20, _ => random_placement(catalog, id, edit rng))
  blocks = placements.map(built => blocks_of(catalog, built))
  for i, a in placements {
    for j, b in placements {
      expect a.can_resize_to(catalog, b)
        == (blocks[i].has_all(blocks[j]) != blocks[j].has_all(blocks[i]))
    }
  }
}

test "priority counts first, then size, then the order of registering, and then position" {
  var catalog = Catalog.new()
  first = catalog.register(flat("first", ["B"]))
  second = catalog.register(flat("second", ["B"]))
  larger = catalog.register(flat("larger", ["BB"]))
  urgent = catalog.register(flat("urgent", ["B"], priority: 1))
  ranked = [(urgent, 4), (larger, 3), (first, 1), (first, 2), (second, 0)].map(
    ((id, x)) => place(catalog, id, 0, [x, 0, 0], [])
  )
  for i, a in ranked {
    for j, b in ranked { expect a.outranks(b) == (i < j) }
  }
}

test "a refused blueprint isn't registered" {
  var catalog = Catalog.new()
  expect catalog.register(flat("void", ["."])) fails :no_block
  expect Int(catalog.register(kiln())) == 0
}
