// Goes through the whole world for matches. After a great many changes, as when a saved world is
// loaded, that's much quicker than looking around each of them.
import ./blueprint
import ./catalog { BlueprintId, Catalog }
import ./finder
import ./gauge { Gauge, no_ink }
import ./grid { ChunkId, Grid, Plane }
import ./hull { part_index, parts_of }
import ./hull_search
import ./hunt { Hunt }
import ./inks { Inks }
import ./roster { Roster }
import ./small { Small }
import ./space { Bounds, Vector, by_axis, each_bit }
import ./survey

// A chunk's lowest block, and its number.
type Stored = (Vector, ChunkId)

// Tells the roster of every match, apart from those of the blueprints that are found by growing.
pub fn report_all(catalog: Catalog, grid: Grid, edit roster: Roster) {
  roster.start_census(catalog)

  // Each plane's blueprints only have to look where it has marks.
  var by_bit = List.filled(64, List<Stored>())
  grid.each_chunk((position, chunk) => {
    each_bit(
      grid.presence_in(chunk),
      bit => by_bit[bit].push((by_axis(axis => position[axis] * 8), chunk)),
    )
  })

  for id in catalog.ids() {
    match catalog.entries[id].method {
      :solid(shape, _) => for (low, _) in by_bit[shape.plane.index & 63] {
        roster.add_hunt(Hunt {
          blueprint: id,
          focus: Bounds { low, high: by_axis(axis => low[axis] + 7) },
        })
      }
      :small(shape, inks) => report_small(catalog, grid, by_bit, id, shape.value, inks, edit roster)
      :hulls(shape, inks) => for hull_index, gauge in shape.value.gauges {
        report_hulls(catalog, grid, by_bit, id, hull_index, gauge, inks, edit roster)
      }
      :growing(_) => {}
    }
  }
}

// What a cell asks of the block at an offset from an anchor.
data Demand { offset: Vector, plane: Plane }

// Visits the blocks of a chunk that are marked in a plane and have all the demands met around them.
// It tests the whole chunk at once.
inline fn each_anchor(
  grid: Grid,
  stored: Stored,
  plane: Plane,
  demands: [Demand],
  visit: fn(Vector),
) {
  (low, chunk) = stored
  view = grid.view(low)
  var fits = copy grid.marks(chunk, plane, 2)
  for demand in demands {
    source = survey.chunks_from(grid, view, by_axis(axis => low[axis] + demand.offset[axis]))
    wrong = source.misfits(grid, demand.plane)
    var left: u64 = 0
    for k in 0..8 { fits[k] &= ~wrong[k] }
    for k in 0..8 { left |= fits[k] }
    if left == 0 { return }
  }

  for z, tile in fits {
    each_bit(tile, bit => visit([low[0] + (bit & 7), low[1] + (bit >> 3), low[2] + z]))
  }
}

// Each pattern is looked for from one of its blocks, of the kind that the fewest chunks have.
simd fn report_small(
  catalog: Catalog,
  grid: Grid,
  by_bit: [List<Stored>],
  id: BlueprintId,
  shape: Small,
  inks: Inks,
  edit roster: Roster,
) {
  if inks.planes.any(plane => not plane.allows_air and by_bit[plane.index & 63].is_empty()) {
    return
  }

  entry = catalog.entries[id]
  for pattern_index, pattern in entry.patterns.value {
    var cells = List<Demand>()
    pattern.each_cell(cell => {
      symbol = pattern.symbol_at(cell)
      if symbol != blueprint.ignored_symbol {
        cells.push(Demand { offset: cell, plane: entry.plane_of(symbol) })
      }
    })

    // Air goes first, since it rules out the ground.
    cells.sort_by(cell => (not cell.plane.allows_air, by_bit[cell.plane.index & 63].size))
    anchor =
      cells.first_where(cell => not cell.plane.allows_air) else panic("a blueprint has a block")
    demands = cells.map(cell => {
      Demand { ..cell, offset: by_axis(axis => cell.offset[axis] - anchor.offset[axis]) }
    })

    for stored in by_bit[anchor.plane.index & 63] {
      each_anchor(grid, stored, anchor.plane, demands, at => {
        low = by_axis(axis => at[axis] - anchor.offset[axis])
        fit = shape.fit(catalog.base_rank(id), pattern_index, low)
        if space.whole_world.contains(fit.bounds) { roster.add(fit.placement(catalog)) }
      })
    }
  }
}

// A hull has just one of each corner, and the 2x2x2 blocks there are the same at every size.
// They're looked for in a whole chunk at once.
simd fn report_hulls(
  catalog: Catalog,
  grid: Grid,
  by_bit: [List<Stored>],
  id: BlueprintId,
  hull_index: Size,
  gauge: Gauge,
  inks: Inks,
  edit roster: Roster,
) {
  all_parts = List.filled_by(27, parts_of)
  anchor = gauge.anchor
  corner = by_axis(axis => if anchor[axis] == 2 { 2 } else { 0 })

  // The middle goes first, since air there rules out the ground.
  others = all_parts
    .filter(parts => {
      parts != anchor
        and gauge.inks[part_index(parts)] != no_ink
        and [0, 1, 2].all(axis => parts[axis] != 2 - corner[axis])
    })
    .sorted_by(parts => gauge.has_block_in(parts))
    .map(parts => Demand {
      offset: by_axis(axis => parts[axis] - anchor[axis]),
      plane: inks.planes[gauge.inks[part_index(parts)]],
    })

  plane = inks.planes[gauge.inks[part_index(anchor)]]
  for stored in by_bit[plane.index & 63] {
    each_anchor(grid, stored, plane, others, at => {
      block = by_axis(axis => at[axis] + corner[axis] - anchor[axis])
      finder.report_shells(
        catalog,
        hull_search.probe_for(grid, gauge, inks, grid.view(block), block, corner),
        id,
        hull_index,
        edit roster,
      )
    })
  }
}
