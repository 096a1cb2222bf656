import ../tests/samples { brick, dirt, firebrick, flat, kiln }
import ./blueprint { air }

test "a stretched kiln has its size, its blocks and its chimney" {
  var catalog = Catalog.new()
  id = catalog.register(kiln())
  built = place(catalog, id, 0, [10, 0, -5], [0, 2, 2, 3, 1, 0])
  expect built.high == Point(14, 6, -2)
  expect built.block_count == 5 * 4 * 4 - 3 * 2 * 2 + 3

  cells = cells_of(catalog, built)
  expect cells.count(cell => cell.is_block) == built.block_count
  expect cells.count(cell => cell.symbol == '.') == 3 * 2 * 2
  expect cells.last()?.at == Point(11, 6, -3)

  expect built.allows(catalog, [10, 0, -5], each(brick, firebrick))
  expect not built.allows(catalog, [10, 0, -5], each(air, dirt))
  expect not built.allows(catalog, [11, 1, -4], brick)
  expect built.allows(catalog, each([10, 6, -5], [9, 0, -5]), dirt)
}

test "placements compete for blocks, but not for air" {
  var catalog = Catalog.new()
  id = catalog.register(flat("nook", ["B.", ".B"]))
  nook = place(catalog, id, 0, [0, 0, 0], [])
  expect nook.competes_with(catalog, place(catalog, id, 0, [1, 0, 1], []))
  expect not nook.competes_with(catalog, place(catalog, id, 0, [1, 0, -1], []))
  expect not nook.competes_with(catalog, place(catalog, id, 0, [0, 1, 0], []))
}

test "priority counts first, then size, then the order of registering, and then position" {
  var catalog = Catalog.new()
  first = catalog.register(flat("first", ["B"]))
  second = catalog.register(flat("second", ["B"]))
  larger = catalog.register(flat("larger", ["BB"]))
  urgent = catalog.register(flat("urgent", ["B"], priority: 1))
  ranked = [(urgent, 4), (larger, 3), (first, 1), (first, 2), (second, 0)].map(
    ((id, x)) => place(catalog, id, 0, [x, 0, 0], [])
  )
  for i, a in ranked {
    for j, b in ranked { expect a.outranks(b) == (i < j) }
  }
}

test "a refused blueprint isn't registered" {
  var catalog = Catalog.new()
  expect catalog.register(flat("void", ["."])) fails :no_block
  expect Int(catalog.register(kiln())) == 0
}
