import ../tests/samples { brick, flat, kiln }
import ./blueprint { Blueprint, Key, Stretch }
import ./grid { Planes }
import ./inks

fn hulls_in(drawing: Blueprint) -> List<Hull>? {
  var planes = Planes.new()
  (_, inking) = try inks.inks_of(drawing, edit planes)
  hulls_of(pattern.patterns_of(drawing), inking)
}

fn lengths(run: Run) -> (Int, Int) { (run.least, run.most) }

test "a kiln has one hull, and its chimney is a spur that may be on any side" {
  [hull] = (hulls_in(kiln()) else []) else panic("it has one hull")
  expect hull.symbols == ("B".repeat(13) + "." + "B".repeat(13)).bytes and hull.ends == [1; 6]
  expect hull.layouts.filter_map(layout => layout.spur?.side).sorted() == [0, 1, 2, 3, 4, 5]

  upright = hull.layouts[0]
  expect upright.middles.map(lengths) == [(1, 5), (1, 5), (1, 5)]
  spur = upright.spur else panic("it has a chimney")
  expect spur.side == 3 and lengths(spur.heights) == (1, 3) and lengths(spur.before[0]) == (0, 2)
}

test "an end that isn't drawn asks nothing" {
  arch = Blueprint {
    ..flat("arch", ["IBI", "B.B"]),
    stretches: [Stretch { axis: :x, at: 1, most: 4 }, Stretch { axis: :z, at: 1, most: 4 }],
  }

  hull = (hulls_in(arch) else [])[0]
  expect hull.ends == [1, 1, 0, 0, 1, 0]
  expect hull.symbols == ["   IBI   ", "   B.B   ", "         "].join("").bytes
}

test "thick ends, wide stretches and middles that can vanish make no hull" {
  (row, stretch) = each(
    ("IIBII", Stretch { axis: :x, at: 2, most: 3 }),
    ("IBBI", Stretch { axis: :x, at: 1, width: 2, most: 3 }),
    ("IBI", Stretch { axis: :x, at: 1, least: 0, most: 3 }),
    ("IBI", Stretch { axis: :x, at: 1, most: max_length - 1 }),
  )
  expect hulls_in(Blueprint { ..flat("rail", [row]), stretches: [stretch] }) is none
}

test "a body that's two slices thick under its spur is a hull, whichever way up it is" {
  mast = Blueprint {
    ..flat("mast", []),
    layers: [["III"], ["BBB"], [" I "]],
    stretches: [Stretch { axis: :y, at: 2, most: 5 }],
    upright: each(true, false),
  }

  expect hulls_in(mast) is not none
}

// Each part has its own symbol, or else they're all alike.
test "a box with any choice of ends is a hull when it has a spur on the middle of one" {
  parts = by_axis(axis => {
    (first, last) = (each(0, 1), if axis == 1 { 2 } else { each(1, 2) })
    List.filled_by(last - first + 1, n => first + n)
  })

  (symbols, has_one_symbol) = ("abcdefghijklmnopqrstuvwxyzAS", each(false, true))
  layers = (parts[1] + [3]).map(
    y => parts[2].map(
      z => parts[0]
        .map(x => {
          if y < 3 {
            return "{Char(symbols[if has_one_symbol { 0 } else { part_index([x, y, z]) }])}"
          }

          if x == 1 and z == 1 { "S" } else { " " }
        })
        .join("")
    )
  )

  var stretches: List<Stretch> = [Stretch { axis: :y, at: parts[1].size, most: 2 }]
  if each(false, true) {
    stretches.push(Stretch { axis: :y, at: 1 - parts[1][0], most: 2 })
  }

  legend = symbols.bytes.map(symbol => Key { symbol, any_of: [brick] })
  expect hulls_in(Blueprint { name: "box", layers, legend, stretches, mirrors: true }) is not none
}
