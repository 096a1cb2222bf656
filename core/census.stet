// Goes through the whole world for matches. After a great many changes, as when a saved world is
// loaded, that's much quicker than looking around each of them.
import ./catalog { BlueprintId, Catalog }
import ./finder
import ./gauge { Gauge, no_ink }
import ./grid { ChunkId, Grid }
import ./hull { part_index, parts_of }
import ./hull_search
import ./hunt { Hunt }
import ./inks { Inks }
import ./roster { Roster }
import ./small { Small }
import ./space { Bounds, Vector, by_axis, each_bit }
import ./survey { Cube, Survey }

// A chunk's lowest block, and its number.
type Stored = (Vector, ChunkId)

// Tells the roster of every match, apart from those of the blueprints that are found by growing.
pub fn report_all(catalog: Catalog, grid: Grid, edit roster: Roster) {
  roster.start_census(catalog)

  // Each plane's blueprints only have to look where it has marks.
  var by_bit = List.filled(64, List<Stored>())
  grid.each_chunk((position, chunk) => {
    each_bit(
      grid.presence_in(chunk),
      bit => by_bit[bit].push((by_axis(axis => position[axis] * 8), chunk)),
    )
  })

  for id in catalog.ids() {
    match catalog.entries[id].method {
      :solid(shape, _) => for (low, _) in by_bit[shape.plane.index & 63] {
        roster.add_hunt(Hunt {
          blueprint: id,
          focus: Bounds { low, high: by_axis(axis => low[axis] + 7) },
        })
      }
      :small(shape, inks) => report_small(catalog, grid, by_bit, id, shape.value, inks, edit roster)
      :hulls(shape, inks) => for hull_index, gauge in shape.value.gauges {
        report_hulls(catalog, grid, by_bit, id, hull_index, gauge, inks, edit roster)
      }
      :growing(_) => {}
    }
  }
}

inline fn each_block_in(cube: Cube, low: Vector, visit: fn(Vector)) {
  for z, tile in cube {
    each_bit(tile, bit => visit([low[0] + (bit & 7), low[1] + (bit >> 3), low[2] + z]))
  }
}

// Every match has a block of the rarest ink, so this looks around each of those. A match is
// reported from the first that it has.
simd fn report_small(
  catalog: Catalog,
  grid: Grid,
  by_bit: [List<Stored>],
  id: BlueprintId,
  shape: Small,
  inks: Inks,
  edit roster: Roster,
) {
  ink = inks.planes[..inks.count].find_min_by(
    plane => (plane.allows_air, by_bit[plane.index & 63].size)
  ) else panic("there's always an ink")
  rarest = inks.planes[ink]
  for (low, chunk) in by_bit[rarest.index & 63] {
    view = grid.view(low)
    each_block_in(grid.marks(chunk, rarest, 2), low, at => {
      var survey = Survey.new(grid, view, at)
      survey.load(grid, inks)
      if not shape.may_fit(survey, 0) { return }
      finder.report_small(catalog, survey, id, shape, edit roster, found => {
        shape.is_first_of(
          ink,
          found.rank().pattern_index,
          by_axis(axis => at[axis] - found.bounds().low[axis]),
        )
      })
    })
  }
}

// A hull has just one of each corner, and the 2x2x2 blocks there are the same at every size.
// They're looked for in a whole chunk at once.
simd fn report_hulls(
  catalog: Catalog,
  grid: Grid,
  by_bit: [List<Stored>],
  id: BlueprintId,
  hull_index: Size,
  gauge: Gauge,
  inks: Inks,
  edit roster: Roster,
) {
  all_parts = List.filled_by(27, parts_of)
  anchor = gauge.anchor
  corner = by_axis(axis => if anchor[axis] == 2 { 2 } else { 0 })

  // The middle goes first, since air there rules out the ground.
  others = all_parts
    .filter(parts => {
      parts != anchor
        and gauge.inks[part_index(parts)] != no_ink
        and [0, 1, 2].all(axis => parts[axis] != 2 - corner[axis])
    })
    .sorted_by(parts => gauge.has_block_in(parts))

  plane = inks.planes[gauge.inks[part_index(anchor)]]
  for (low, chunk) in by_bit[plane.index & 63] {
    view = grid.view(low)
    var fits = copy grid.marks(chunk, plane, 2)
    for parts in others {
      source =
        survey.chunks_from(grid, view, by_axis(axis => low[axis] + parts[axis] - anchor[axis]))
      wrong = source.misfits(grid, inks.planes[gauge.inks[part_index(parts)]])
      var left: u64 = 0
      for k in 0..8 { fits[k] &= ~wrong[k] }
      for k in 0..8 { left |= fits[k] }
      if left == 0 { break }
    }

    each_block_in(fits, low, at => {
      block = by_axis(axis => at[axis] + corner[axis] - anchor[axis])
      finder.report_shells(
        catalog,
        hull_search.probe_for(grid, gauge, inks, view, block, corner),
        id,
        hull_index,
        edit roster,
      )
    })
  }
}
