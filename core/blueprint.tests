fn arch() -> Blueprint {
  Blueprint {
    name: "arch",
    layers: [["S.S"], ["SSS"], [" S "]],
    legend: [Key { symbol: 'S', any_of: [1, 2] }],
  }
}

fn stretched(take stretches: List<Stretch>) -> Blueprint { Blueprint { ..arch(), stretches } }

fn with_key(take key: Key) -> Blueprint { Blueprint { ..arch(), legend: arch().legend + [key] } }

test "a drawing is read by layer, row and symbol" {
  expect check(arch()) succeeds
  expect drawn_size(arch()) == [3, 3, 1]
  expect symbol_at(arch(), [1, 0, 0]) == '.' and symbol_at(arch(), [0, 2, 0]) == ' '
}

test "only a symbol that rules out air is a block" {
  blueprint = with_key(Key { symbol: 'f', any_of: [9, air] })
  expect is_block(blueprint, 'S')
  expect not is_block(blueprint, each('f', '.', ' '))
}

test "a drawing has to be a box of known symbols" {
  expect check(Blueprint { ..arch(), layers: [["SS"], ["S"]] }) fails :uneven_layer(1)
  expect check(Blueprint { ..arch(), layers: [["S"], ["S", "S"]] }) fails :uneven_layer(1)
  expect check(Blueprint { ..arch(), layers: [["S", "SS"]] }) fails :uneven_layer(0)
  expect check(Blueprint { ..arch(), layers: [["SX"]] }) fails :unknown_symbol('X')
}

test "a symbol has one meaning" {
  expect check(with_key(Key { symbol: each('S', '.', ' '), any_of: [3] })) fails :symbol_taken(_)
  expect check(with_key(Key { symbol: 'T', any_of: [] })) fails :no_materials('T')
}

test "a stretch has to lie in the drawing" {
  (at, width) = each((-1, 1), (3, 1), (2, 2), (0, 0), (Int.max_value(), Int.max_value()))
  expect check(stretched([Stretch { axis: :x, at, width, most: 2 }])) fails :stretch_outside(0)
}

test "a stretch has to allow some number of repeats" {
  expect check(stretched([Stretch { axis: :x, at: 1, least: 3, most: 2 }])) fails :bad_repeats(0)
  expect check(stretched([Stretch { axis: :x, at: 1, least: 0, most: 0 }])) fails :bad_repeats(0)
}

test "stretches may touch or cross, but not share a slice" {
  wide = Stretch { axis: :x, at: 0, width: 2, most: 2 }
  expect check(stretched([wide, Stretch { axis: :x, at: 2, most: 2 }])) succeeds
  expect check(stretched([wide, Stretch { axis: :y, at: 1, most: 2 }])) succeeds
  expect check(stretched([wide, Stretch { axis: :x, at: 1, most: 2 }])) fails :stretches_overlap(
    0,
    1,
  )
}

test "a blueprint needs a block at every size" {
  expect check(Blueprint { ..arch(), layers: [] }) fails :no_block
  expect check(Blueprint { ..arch(), layers: [[]] }) fails :no_block
  expect check(Blueprint { ..arch(), layers: [[". "]] }) fails :no_block
  expect check(stretched([Stretch { axis: :z, at: 0, least: 0, most: 2 }])) fails :no_block
}

test "a flaw says what's wrong" {
  expect "{Flaw.unknown_symbol('X')}" == "'X' isn't in the legend"
  expect "{Flaw.stretches_overlap(0, 2)}" == "stretches 0 and 2 share a slice"
}
