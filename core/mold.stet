// Sees a pattern as a few boxes of one symbol each, whose sides move with its stretches.
//
// Along each axis, neighboring slices that look alike make one run. There's a cut at the start of
// each run and at the end of the last, and a placement is given by where its cuts are.
import ./blueprint { Blueprint, ignored_symbol }
import ./grid { Plane, Planes }
import ./pattern { Pattern }
import ./run { Run }
import ./space { AxisIndex, Bounds, Side, Vector, by_axis }

// A hull has no more than this on an axis, even with a spur and all the fittings that it may have.
pub const max_cuts = 16

// The box from one cut up to another on each axis. `least` is the size that it has at its smallest.
pub data Piece { from: Vector, to: Vector, least: Vector, plane: Plane }

// The runs along one axis. Each one's kind is the number of the first that has the same symbols.
pub data Lane { runs: List<Run>, kinds: List<Int> }

pub data Mold {
  lanes: [Lane; 3],
  // These have each cell that asks something once. The smallest are first, like a door, since they
  // take the least time to look for and are the likeliest to be missing.
  pieces: List<Piece>,
  // The kinds that have a block where they cross.
  blocks: List<Vector>,
}

// There's one for each of a blueprint's patterns.
pub type Molds = Frozen<List<Mold>>

// The blueprint has to be a hull, with or without fittings.
pub fn molds_of(drawing: Blueprint, patterns: [Pattern], edit planes: Planes) -> Molds {
  Frozen.of(patterns.map(turned => mold_of(drawing, turned, edit planes)))
}

fn mold_of(drawing: Blueprint, pattern: Pattern, edit planes: Planes) -> Mold {
  starts = by_axis(axis => pattern.starts_of_runs(axis))
  lanes = by_axis(axis => lane_of(pattern, axis, starts[axis]))
  all_runs = Bounds { low: [0; 3], high: by_axis(axis => lanes[axis].runs.size - 1) }

  var symbols = Map<Vector, u8>(), blocks = Set<Vector>()
  space.each_between(all_runs.low, all_runs.high, runs => {
    symbol = pattern.symbol_at(by_axis(axis => starts[axis][runs[axis]]))
    if symbol != ignored_symbol { symbols[runs] = symbol }
    if blueprint.is_block(drawing, symbol) {
      blocks.add(by_axis(axis => lanes[axis].kinds[runs[axis]]))
    }
  })

  var pieces = List<Piece>()
  space.each_between(all_runs.low, all_runs.high, corner => {
    symbol = symbols.get(corner) else return
    materials = blueprint.materials_for(drawing, symbol) else panic("it asks something")
    box = cut_out(edit symbols, corner)
    (from, to) = (box.low, by_axis(axis => box.high[axis] + 1))
    least = by_axis(axis => lanes[axis].runs[from[axis]..to[axis]].sum(run => run.least))
    pieces.push(Piece { from, to, least, plane: planes.plane_for(materials) })
  })

  pieces.sort_by(piece => {
    [x, y, z] =
      by_axis(axis => lanes[axis].runs[piece.from[axis]..piece.to[axis]].sum(run => run.most))
    x * y * z
  })

  Mold { lanes, pieces, blocks: blocks.keys() }
}

fn lane_of(pattern: Pattern, axis: AxisIndex, starts: [Int]) -> Lane {
  require starts.size <= max_cuts

  slices = starts[..starts.size - 1].map(slice => pattern.symbols_across(axis, slice))
  Lane {
    runs: List.filled_by(slices.size, n => {
      run.run_of(pattern.tracks[axis], starts[n], starts[n + 1]) else panic("a hull has runs")
    }),
    kinds: slices.map(own => slices.find(own) else panic("it's one of them")),
  }
}

// East, south and then up. The corners come in the order of `space.each_between`, which goes those
// ways too, so all that's on the low sides has been cut out. Going up last keeps a floor in one
// piece.
const sides_to_grow: [Side; 3] = [1, 5, 3]

// Takes the largest box of one symbol that grows from a corner out of the map, and returns it.
fn cut_out(edit symbols: Map<Vector, u8>, corner: Vector) -> Bounds {
  var box = Bounds { low: corner, high: corner }
  for side in sides_to_grow {
    while not box.grown(side, 1).any(runs => symbols.get(runs) != symbols.get(corner)) {
      box = box.grown(side, 1)
    }
  }

  space.each_between(box.low, box.high, runs => { _ = symbols.swap_remove(runs) })
  box
}
