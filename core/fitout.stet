// Where a layout's fittings and its spur can be, in a hull of any size.
//
// Along each axis they stand on posts, which are the hull's two ends and the slices of its middle
// that hold one. Between each two posts is a gap, whose length may vary.
import ./bare { max_fittings }
import ./blueprint { Blueprint, ignored_symbol }
import ./grid { Plane, Planes }
import ./hull { Hull, Layout }
import ./inks { Inking, Inks }
import ./pattern { Band, Pattern, Track }
import ./run { PackedRepeats, Run }
import ./space { AxisIndex, Bounds, Vector, by_axis }

// Each fitting and the spur may have a post of its own.
const max_gaps = max_fittings + 2

// A cell that moves with the posts. `wall` is what the bare hull asks of the place that it takes.
pub data Fitting { posts: Vector, parts: Vector, plane: Plane, wall: Plane? }

pub inline fn Fitting.is_block(self) -> Bool { not @plane.allows_air }

pub inline fn Fitting.replaces_block(self) -> Bool { @wall is some(plane) and not plane.allows_air }

// Whether it's one block in place of another, which the lenient inks allow for.
pub fn Fitting.is_swap(self) -> Bool { @is_block() and @replaces_block() }

// The lengths that one axis's gaps may still have, and what follows from those: where each post may
// be, counted from the start of the middle, and the fewest repeats.
pub data Spacing {
  least: [Int; max_gaps] = [0; max_gaps],
  most: [Int; max_gaps] = [0; max_gaps],
  first: [Int; max_gaps + 1] = [-1; max_gaps + 1],
  last: [Int; max_gaps + 1] = [-1; max_gaps + 1],
  repeats: PackedRepeats = 0,
}

pub data Fitout {
  fittings: List<Fitting>,
  // The end that the spur stands on is its post on that axis.
  spur: Fitting?,
  // How many more blocks the fittings make the hull have.
  extra_blocks: Int,
  // The repeats of the posts' own slices.
  post_repeats: PackedRepeats,
  // These are by axis. There's a spacing for each length of the middle, from the least.
  gaps: [List<Run>; 3],
  spacings: [List<Spacing>; 3],
  // The axis and the number of each gap that can vary, with those that the priority goes by first.
  choices: List<(AxisIndex, Int)>,
}

// A blueprint as hulls whose layouts have fittings. A fitting has its own plane, so the inks are
// just those of the bare drawing. The lenient ones also allow the blocks that may replace theirs.
pub data FittedHulls { hulls: List<Hull>, inking: Inking, inks: Inks, lenient_inks: Inks }

pub fn hulls_of(drawing: Blueprint, patterns: [Pattern], edit planes: Planes) -> FittedHulls? {
  for drawn in bare.candidates_for(patterns[0]) {
    (inks, inking) =
      inks.inks_among(drawing, symbol => drawn.symbols.has(symbol), edit planes) else continue
    found = fitted_out(drawing, patterns, drawn, edit planes) else continue
    hulls = hull.grouped(found, inking) else continue
    swaps = bare.fittings_in(patterns[0], drawn)
      .map(cell => (drawn.symbol_at(cell), patterns[0].symbol_at(cell)))
      .filter(
        ((wall, own)) => blueprint.is_block(drawing, wall) and blueprint.is_block(drawing, own)
      )
    lenient_inks = inks.also_allowing(drawing, inking, swaps, edit planes)
    return FittedHulls { hulls, inking, inks, lenient_inks }
  }

  none
}

// Returns the plane and the least height of the spur, if every layout has the same one of blocks.
pub fn shortest_spur(hulls: [Hull]) -> (Plane, Int)? {
  var spurs = List<(Plane, Int)>()
  for found in hulls {
    for layout in found.layouts {
      spurs.push_unique(
        ((try (try layout.fitout).value.spur).plane, (try layout.spur).heights.least)
      )
    }
  }

  [spur] = spurs else return none
  if spur.0.allows_air { none } else { spur }
}

// Returns a hull for each way to build each pattern, where `drawn` is the bare drawing.
fn fitted_out(
  drawing: Blueprint,
  patterns: [Pattern],
  drawn: Pattern,
  edit planes: Planes,
) -> List<Hull>? {
  var hulls = List<Hull>()
  for index, full in patterns {
    turned = full.redrawn(cell => drawn.symbol_at(full.drawn_cell(cell)))
    for way in ways_to_build(turned, bare.fittings_in(full, turned)) {
      var found = try hull.hull_of(way, index)
      found.layouts[0].fitout =
        Box.of(try fitout_for(drawing, full, way, found.layouts[0], edit planes))
      hulls.push(found)
    }
  }

  hulls
}

// A fitting may be in a stretch that's built once or left out. This settles each of those both
// ways.
fn ways_to_build(take pattern: Pattern, cells: [Vector]) -> List<Pattern> {
  var ways: List<Pattern> = [pattern]
  for axis, track in pattern.tracks {
    for n, band in track.bands {
      if band.least > 0 or not cells.any(cell => band.has(cell[axis])) { continue }
      var without = copy ways
      for edit way in without { way.tracks[axis].bands[n].most = 0 }
      for edit way in ways { way.tracks[axis].bands[n].least = 1 }
      ways.append(without)
    }
  }

  ways
}

fn fitout_for(
  drawing: Blueprint,
  full: Pattern,
  way: Pattern,
  layout: Layout,
  edit planes: Planes,
) -> Fitout? {
  cells = bare.fittings_in(full, way)
    .filter(cell => { [0, 1, 2].all(axis => hull.is_single(way, axis, cell[axis])) })

  var standing = copy cells
  if layout.spur is some(spur) { standing.push(spur.foot) }

  (low, high) = (layout.middle_slices.low, layout.middle_slices.high)
  var posts = by_axis(axis => List.filled(1, low[axis] - 1))
  var gaps = by_axis(_ => List<Run>()), post_repeats: PackedRepeats = 0
  for axis, track in way.tracks {
    var start = low[axis]
    for slice in low[axis]..=high[axis] + 1 {
      if slice <= high[axis] {
        if not standing.any(cell => cell[axis] == slice) { continue }
        post_repeats |= (try run.run_of(track, slice, slice + 1)).repeats_for(1)
      }

      gaps[axis].push(try run.run_of(track, start, slice))
      posts[axis].push(slice)
      start = slice + 1
    }
  }

  var fittings = List<Fitting>()
  for cell in cells {
    fittings.push(Fitting {
      posts: try posts_of(posts, cell),
      parts: hull.parts_around(layout.middle_slices, cell),
      plane: try plane_for(drawing, full.symbol_at(cell), edit planes),
      wall: plane_for(drawing, way.symbol_at(cell), edit planes),
    })
  }

  var spur: Fitting? = none
  if layout.spur is some(own) {
    spur = Fitting {
      posts: try posts_of(posts, own.foot),
      parts: hull.parts_around(layout.middle_slices, own.foot),
      plane: try plane_for(drawing, own.symbol, edit planes),
      wall: none,
    }
  }

  Fitout {
    extra_blocks: fittings.sum(fitting => Int(fitting.is_block()) - Int(fitting.replaces_block())),
    fittings,
    spur,
    post_repeats,
    spacings: by_axis(axis => spacings_for(gaps[axis], layout.middles[axis])),
    choices: choices_among(gaps),
    gaps,
  }
}

fn posts_of(posts: [List<Int>; 3], cell: Vector) -> Vector? {
  [try posts[0].find(cell[0]), try posts[1].find(cell[1]), try posts[2].find(cell[2])]
}

fn plane_for(drawing: Blueprint, symbol: u8, edit planes: Planes) -> Plane? {
  planes.plane_for(try blueprint.materials_for(drawing, symbol))
}

fn choices_among(gaps: [List<Run>; 3]) -> List<(AxisIndex, Int)> {
  var choices = List<(AxisIndex, Int)>()
  for axis in 0..3 {
    for n, gap in gaps[axis] {
      if gap.least < gap.most { choices.push((axis, n)) }
    }
  }

  choices.sorted_by(((axis, n)) => {
    gap = gaps[axis][n]
    (gap.repeats_for(gap.least) ^ gap.repeats_for(gap.most)).leading_zeros()
  })
}

fn spacings_for(gaps: [Run], middle: Run) -> List<Spacing> {
  var open = Spacing {}
  for n, gap in gaps { (open.least[n], open.most[n]) = (gap.least, gap.most) }
  List.filled_by(middle.most - middle.least + 1, n => {
    var spacing = open
    spacing.settle(gaps, middle.least + n)
    spacing
  })
}

// Keeps just the lengths that can add up to a middle this long, and works out the rest.
pub fn Spacing.settle(edit self, gaps: [Run], length: Int) {
  // How much longer than their least the gaps have to be, and how much shorter than their most.
  var above = length - (gaps.size - 1), below = -above
  for n in 0..gaps.size {
    above -= @least[n]
    below += @most[n]
  }

  var shortest = 0, longest = 0
  @repeats = 0
  for n, gap in gaps {
    (least, most) = (@least[n], @most[n])
    shortest += least + 1
    longest += most + 1
    @first[n + 1] = max(shortest, longest - below) - 1
    @last[n + 1] = min(longest, shortest + above) - 1
    (@least[n], @most[n]) = (max(least, most - below), min(most, least + above))
    @repeats |= gap.repeats_for(@least[n])
  }
}
