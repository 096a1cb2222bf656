// A hull that's been found in the world, and the placements that it stands for.
//
// Those differ in where the spur is and how high, so there can be hundreds. They all need the
// hull's blocks, so at most one of them is a machine, and only the shell has to be kept.
import ./atlas { address_of, chunk_of }
import ./blueprint { Material }
import ./catalog { BlueprintId, Catalog }
import ./gauge { Gauge, no_ink }
import ./grid { Grid, Plane, tile_of }
import ./hull { Layout, Spur, part_index }
import ./machines { Machines }
import ./placement { Fit, Placement, Rank }
import ./run { max_length }
import ./space { Bounds, Vector, by_axis, each_bit, outward }

pub data Shell { blueprint: BlueprintId, hull_index: Size, middle: Bounds }

// Only a blueprint whose edits keep shells has this. A hint's shell comes with its gauge.
fn Shell.gauge(self, catalog: Catalog) -> read Gauge {
  :hulls(shape, _) = catalog.entries[@blueprint].for_edits else panic("only hulls have shells")
  shape.value.gauges[@hull_index]
}

// The box of the hull, without a spur.
pub fn Shell.body(self, gauge: Gauge) -> Bounds {
  Bounds {
    low: by_axis(axis => @middle.low[axis] - gauge.hull.ends[axis * 2]),
    high: by_axis(axis => @middle.high[axis] + gauge.hull.ends[axis * 2 + 1]),
  }
}

// Returns the parts that a position in the body is in.
pub fn Shell.parts_at(self, at: Vector) -> Vector { hull.parts_around(@middle, at) }

// Whether the hull's cells are all loaded. Every placement has those, even with fittings.
pub inline fn Shell.is_loaded(self, gauge: Gauge, grid: Grid) -> Bool {
  not grid.loaded.lacks_any(@body(gauge), missing => {
    Bounds { low: @parts_at(missing.low), high: @parts_at(missing.high) }.any(
      parts => gauge.inks[part_index(parts)] != no_ink
    )
  })
}

fn Shell.some_block(self, gauge: Gauge) -> Vector {
  by_axis(
    axis => [@middle.low[axis] - 1, @middle.low[axis], @middle.high[axis] + 1][gauge.anchor[axis]]
  )
}

// Returns the box that has all the placements, or none if no pattern allows the shell's size.
pub fn Shell.reach(self, catalog: Catalog) -> Bounds? {
  gauge = @gauge(catalog)
  body = @body(gauge)
  var reach = body, is_allowed = false
  for layout in gauge.hull.layouts {
    if not layout.allows(@middle) { continue }
    is_allowed = true
    if layout.spur is some(spur) {
      reach = reach.joined_with(body.grown(spur.side, spur.heights.most))
    }
  }

  if is_allowed { reach } else { none }
}

// Returns the best placement that's loaded, matches, and outranks every machine that has one of its
// blocks.
pub fn Shell.best_match(self, catalog: Catalog, grid: Grid, machines: Machines) -> Fit? {
  // They all have the hull's blocks, so a machine that has one of those has to be beaten first.
  gauge = @gauge(catalog)
  holder = machines.owner_of(catalog, @some_block(gauge))
  var best: Fit? = none
  _ = @each_fit(catalog, gauge, grid, 0, none, 0, (fit, _) => {
    if best is some(other) and not fit.beats(other) { return 0 }
    if holder is some(machine) and not fit.outranks(machine.placement) { return 0 }
    if not space.whole_world.contains(fit.bounds) or not fit.is_loaded(catalog, grid) { return 0 }
    if not machines.has_rival_of(catalog, fit, machine => not fit.outranks(machine)) { best = fit }
    0
  })

  best
}

// Whether machines keep more of the hull's blocks than fittings could replace, even from the
// largest placement. None of them is a near miss then.
pub fn Shell.is_blocked(self, catalog: Catalog, gauge: Gauge, machines: Machines) -> Bool {
  var spare = gauge.slack
  machines.each_meeting(@body(gauge), (_, machine) => {
    best = Rank { ..catalog.base_rank(@blueprint), block_count: @most_blocks(gauge) }
    if spare < 0 or not machine.keeps_blocks_from_hint(best) { return }
    @each_block_of(catalog, gauge, machine, _ => {
      spare -= 1
      spare >= 0
    })
  })

  spare < 0
}

// Visits the hull's blocks that a machine has, for as long as `visit` returns true.
pub inline fn Shell.each_block_of(
  self,
  catalog: Catalog,
  gauge: Gauge,
  machine: Placement,
  visit: fn(Vector) -> Bool,
) {
  _ = @body(gauge).common_with(machine.bounds()).any(at => {
    gauge.has_block_in(@parts_at(at)) and machine.has_block_at(catalog, at) and not visit(at)
  })
}

// No placement has more blocks than this.
pub fn Shell.most_blocks(self, gauge: Gauge) -> Int {
  @block_count(gauge) + gauge.most_extra_blocks
}

// What a new material within a shell's reach does to it.
pub type Effect = unchanged | spoiled | may_have_new_spur

pub fn Shell.effect_of(self, catalog: Catalog, at: Vector, material: Material) -> Effect {
  gauge = @gauge(catalog)
  drawing = catalog.blueprint(@blueprint)
  if @body(gauge).has(at) {
    return if blueprint.allows(drawing, gauge.hull.symbols[part_index(@parts_at(at))], material) {
      :unchanged
    } else {
      :spoiled
    }
  }

  if gauge.hull.layouts.any(
    layout => layout.spur is some(spur) and blueprint.allows(drawing, spur.symbol, material)
  ) {
    :may_have_new_spur
  } else {
    :unchanged
  }
}

// Whether a box has a material that the hull doesn't allow there.
pub fn Shell.is_spoiled_in(self, catalog: Catalog, grid: Grid, box: Bounds) -> Bool {
  @body(@gauge(catalog))
    .common_with(box)
    .any(at => @effect_of(catalog, at, grid.get(at)) == :spoiled)
}

pub fn Shell.block_count(self, gauge: Gauge) -> Int {
  (width, height, depth) = (@middle.length(0), @middle.length(1), @middle.length(2))
  var count = 0
  for stretched, parts in gauge.block_parts {
    count += parts * [1, width][stretched & 1] * [1, height][(stretched >> 1) & 1]
      * [1, depth][stretched >> 2]
  }

  count
}

// Whether one of the hull's blocks is there, given that it has this many misfits.
pub fn Shell.is_begun(self, catalog: Catalog, gauge: Gauge, grid: Grid, misfits: Int) -> Bool {
  entry = catalog.entries[@blueprint]
  var found = misfits < @block_count(gauge)
  for plane in entry.planes {
    if found or plane.allows_air { continue }
    grid.each_mark(@body(gauge), plane, at => {
      found = found or entry.plane_of(gauge.hull.symbols[part_index(@parts_at(at))]) == plane
    })
  }

  found
}

// Visits the placements that have at most `budget` misfits, where the hull has `misfits` of them.
// If there's a `spur_cell`, only those whose spur has it count. `visit` returns the budget for the
// rest, and so does this. It may pass over those that have none of their blocks.
pub fn Shell.each_fit(
  self,
  catalog: Catalog,
  gauge: Gauge,
  grid: Grid,
  misfits: Int,
  spur_cell: Vector?,
  budget: Int,
  visit: fn(Fit, Int) -> Int,
) -> Int {
  entry = catalog.entries[@blueprint]
  body = @body(gauge)
  rank = Rank { ..catalog.base_rank(@blueprint), block_count: @block_count(gauge), low: body.low }
  is_begun = @is_begun(catalog, gauge, grid, misfits)
  var limit = budget
  for layout in gauge.hull.layouts {
    if misfits > limit or not layout.allows(@middle) { continue }
    var bare = Fit {
      rank: Rank { ..rank, pattern_index: layout.pattern_index },
      bounds: body,
      repeats: layout.end_repeats,
    }

    for axis, middle in layout.middles {
      if layout.spur is some(spur) and spur.side / 2 != axis { continue }
      bare.repeats |= middle.repeats_for(@middle.length(axis))
    }

    if layout.spur is some(spur) {
      face = Face {
        spur,
        bare,
        middle: @middle,
        plane: entry.plane_of(spur.symbol),
        is_block: entry.is_block[spur.symbol],
        is_begun,
      }

      limit = face.each_fit(grid, misfits, spur_cell, limit, visit)
    } else if spur_cell is none and is_begun {
      limit = visit(bare, misfits)
    }
  }

  limit
}

// The side of a shell that has the spur. `bare` is the placement without it, and `is_begun` says
// whether that has any of its blocks.
data Face {
  spur: read Spur,
  bare: Fit,
  middle: Bounds,
  plane: Plane,
  is_block: Bool,
  is_begun: Bool,
}

// Returns the box that has the spur wherever it is, at its greatest height.
fn Face.room(self) -> Bounds {
  var room = @bare.bounds.grown(@spur.side, @spur.heights.most)
  axis = @spur.side / 2
  if @spur.side & 1 == 1 {
    room.low[axis] = @bare.bounds.high[axis] + 1
  } else {
    room.high[axis] = @bare.bounds.low[axis] - 1
  }

  for n, across in hull.axes_across(axis) {
    (low, high) = (@middle.low[across], @middle.high[across])
    room.low[across] = max(low + @spur.before[n].least, high - @spur.after[n].most)
    room.high[across] = min(low + @spur.before[n].most, high - @spur.after[n].least)
  }

  room
}

fn Face.each_fit(
  self,
  grid: Grid,
  misfits: Int,
  cell: Vector?,
  budget: Int,
  visit: fn(Fit, Int) -> Int,
) -> Int {
  (axis, step, most) = (@spur.side / 2, outward(@spur.side), @spur.heights.most)
  [across, down] = hull.axes_across(axis)
  wall = if step > 0 { @bare.bounds.high[axis] } else { @bare.bounds.low[axis] }
  var room = @room(), least = @spur.heights.least
  if cell is some(at) {
    if not room.has(at) { return budget }
    room = Bounds { low: at, high: at }
    least = max(least, (at[axis] - wall) * step)
  }

  (room.low[axis], room.high[axis]) = (wall, wall)
  view = grid.view(room.low)
  var limit = budget, wrong = [u64(0); max_length + 1]
  atlas.each_chunk(room, position => {
    var never_right = u64.max_value(), at = by_axis(n => position[n] * 8)
    for height in 1..=most {
      at[axis] = wall + height * step
      wrong[height] =
        grid.misfits(grid.chunk_in(view, address_of(chunk_of(at))), @plane, axis, at[axis])
      never_right &= wrong[height]
    }

    var places = tile_of(room, position, axis)
    if misfits + least > limit or not @is_begun { places &= ~never_right }
    each_bit(places, bit => {
      place = [position[across] * 8 + (bit & 7), position[down] * 8 + (bit >> 3)]
      var count = misfits
      for height in 0..=most {
        count += Int((wrong[height] >> bit) & 1)
        if count > limit { break }
        if height >= least { limit = visit(@with_spur(place, height), count) }
      }
    })
  })

  limit
}

fn Face.with_spur(self, place: [Int; 2], height: Int) -> Fit {
  var repeats = @bare.repeats | @spur.heights.repeats_for(height)
  for n, across in hull.axes_across(@spur.side / 2) {
    repeats |= @spur.before[n].repeats_for(place[n] - @middle.low[across])
    repeats |= @spur.after[n].repeats_for(@middle.high[across] - place[n])
  }

  bounds = @bare.bounds.grown(@spur.side, height)
  block_count = @bare.rank.block_count + height * Int(@is_block)
  Fit { rank: Rank { ..@bare.rank, block_count, low: bounds.low }, bounds, repeats }
}
