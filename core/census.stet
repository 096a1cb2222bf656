// Goes through the whole world, or a part of it, for matches. After a great many changes, as when a
// building is pasted or a section is loaded, that's much quicker than looking around each of them.
import ./blueprint
import ./catalog { BlueprintId, Catalog, Entry }
import ./finder
import ./gauge { Gauge, no_ink }
import ./grid { ChunkId, Grid, Plane }
import ./hull { part_index, parts_of }
import ./hull_search
import ./hunt { Hunt }
import ./inks { Inks }
import ./mold { Molds }
import ./roster { Roster }
import ./scouts { Request }
import ./small { Small }
import ./space { Bounds, Vector, by_axis, each_bit }
import ./survey

// A chunk's lowest block, and its number.
type Stored = (Vector, ChunkId)

// A census of the matches that meet `goal`. A plane's blueprints only have to look where it has
// marks, so the chunks to go through are listed by presence bit. `presence` has all their bits.
data Area { goal: Bounds, by_bit: List<List<Stored>>, presence: u64 = 0 }

fn Area.new(goal: Bounds) -> Area { Area { goal, by_bit: List.filled(64, List<Stored>()) } }

inline fn Area.add(edit self, grid: Grid, position: Vector, chunk: ChunkId) {
  @presence |= grid.presence_in(chunk)
  each_bit(
    grid.presence_in(chunk),
    bit => @by_bit[bit].push((by_axis(axis => position[axis] * 8), chunk)),
  )
}

inline fn Area.chunks_with(self, plane: Plane) -> [Stored] { @by_bit[plane.index & 63] }

// Tells the roster of every match, apart from those of the blueprints that are found by growing,
// and of every shell, even one that has no spur yet.
pub fn report_all(catalog: Catalog, grid: Grid, edit roster: Roster) {
  roster.start_census(catalog)
  var area = Area.new(space.whole_world)
  grid.each_chunk((position, chunk) => area.add(grid, position, chunk))
  for id in catalog.ids() { report(catalog, grid, area, id, edit roster) }
}

// The same for just the matches that meet a box of whole chunks, or could with another spur.
pub fn report_meeting(catalog: Catalog, grid: Grid, box: Bounds, edit roster: Roster) {
  roster.start_census_of(catalog, box)
  for margin, ids in catalog.ids().group_by(id => margin_for(catalog.entries[id])) {
    var area = Area.new(box)
    grid.each_chunk_in(box.widened(margin), (position, chunk) => area.add(grid, position, chunk))
    for id in ids { report(catalog, grid, area, id, edit roster) }
  }
}

// How far outside a box the anchor of a match that meets it can be, in blocks of whole chunks.
fn margin_for(entry: Entry) -> Int {
  match entry.for_edits {
    :small(_, _) | :hulls(_, _) | :narrowing(_, _) => (entry.longest() - 1).round_up(8)
    :solid(_, _) | :growing(_, _) => 0
  }
}

fn report(catalog: Catalog, grid: Grid, area: Area, id: BlueprintId, edit roster: Roster) {
  if not catalog.entries[id].may_be_found_in(area.presence) { return }
  match catalog.entries[id].for_edits {
    :solid(shape, _) => for stored in area.chunks_with(shape.plane) {
      roster.scouts.add_hunt(Hunt { blueprint: id, focus: box_of(stored) })
    }
    :small(shape, _) => report_small(catalog, grid, area, id, shape.value, edit roster)
    :hulls(shape, inks) => for hull_index, gauge in shape.value.gauges {
      report_hulls(catalog, grid, area, id, hull_index, gauge, inks, edit roster)
    }
    :narrowing(molded, _) => report_molded(area, id, molded.molds, edit roster)
    :growing(_, _) => {}
  }
}

fn box_of(stored: Stored) -> Bounds {
  Bounds { low: stored.0, high: by_axis(axis => stored.0[axis] + 7) }
}

// In the whole world, it's enough to look where the rarest of its blocks are.
fn report_molded(area: Area, id: BlueprintId, molds: Molds, edit roster: Roster) {
  if area.goal != space.whole_world {
    return roster.scouts.add_request(Request { blueprint: id, molds, focus: area.goal })
  }

  needed = molds[0].pieces.filter(piece => not piece.plane.allows_air and not piece.least.has(0))
  rarest =
    needed.min_by(piece => area.chunks_with(piece.plane).size) else panic("a blueprint has a block")
  for stored in area.chunks_with(rarest.plane) {
    roster.scouts.add_request(Request { blueprint: id, molds, focus: box_of(stored) })
  }
}

// What a cell asks of the block at an offset from an anchor.
data Demand { offset: Vector, plane: Plane }

// Visits the blocks of a chunk that are marked in a plane and have all the demands met around them.
// It tests the whole chunk at once.
inline fn each_anchor(
  grid: Grid,
  stored: Stored,
  plane: Plane,
  demands: [Demand],
  visit: fn(Vector),
) {
  (low, chunk) = stored
  view = grid.view(low)
  var fits = copy grid.marks(chunk, plane, 2)
  for demand in demands {
    source = survey.chunks_from(grid, view, by_axis(axis => low[axis] + demand.offset[axis]))
    wrong = source.misfits(grid, demand.plane)
    var left: u64 = 0
    for k in 0..8 { fits[k] &= ~wrong[k] }
    for k in 0..8 { left |= fits[k] }
    if left == 0 { return }
  }

  for z, tile in fits {
    each_bit(tile, bit => visit([low[0] + (bit & 7), low[1] + (bit >> 3), low[2] + z]))
  }
}

// Each pattern is looked for from one of its blocks, of the kind that the fewest chunks have.
simd fn report_small(
  catalog: Catalog,
  grid: Grid,
  area: Area,
  id: BlueprintId,
  shape: Small,
  edit roster: Roster,
) {
  entry = catalog.entries[id]
  for pattern_index, pattern in entry.patterns.value {
    var cells = List<Demand>()
    pattern.each_cell(cell => {
      symbol = pattern.symbol_at(cell)
      if symbol != blueprint.ignored_symbol {
        cells.push(Demand { offset: cell, plane: entry.plane_of(symbol) })
      }
    })

    // Air goes first, since it rules out the ground.
    cells.sort_by(cell => (not cell.plane.allows_air, area.chunks_with(cell.plane).size))
    anchor =
      cells.first_where(cell => not cell.plane.allows_air) else panic("a blueprint has a block")
    demands = cells.map(cell => {
      Demand { ..cell, offset: by_axis(axis => cell.offset[axis] - anchor.offset[axis]) }
    })

    for stored in area.chunks_with(anchor.plane) {
      each_anchor(grid, stored, anchor.plane, demands, at => {
        low = by_axis(axis => at[axis] - anchor.offset[axis])
        fit = shape.fit(catalog.base_rank(id), pattern_index, low)
        if space.whole_world.contains(fit.bounds) and fit.bounds.meets(area.goal) {
          roster.add(fit.placement(catalog))
        }
      })
    }
  }
}

// A hull has just one of each corner, and the 2x2x2 blocks there are the same at every size.
// They're looked for in a whole chunk at once.
simd fn report_hulls(
  catalog: Catalog,
  grid: Grid,
  area: Area,
  id: BlueprintId,
  hull_index: Size,
  gauge: Gauge,
  inks: Inks,
  edit roster: Roster,
) {
  all_parts = List.filled_by(27, parts_of)
  anchor = gauge.anchor
  corner = by_axis(axis => if anchor[axis] == 2 { 2 } else { 0 })

  // The middle goes first, since air there rules out the ground.
  others = all_parts
    .filter(parts => {
      parts != anchor
        and gauge.inks[part_index(parts)] != no_ink
        and [0, 1, 2].all(axis => parts[axis] != 2 - corner[axis])
    })
    .sorted_by(parts => gauge.has_block_in(parts))
    .map(parts => Demand {
      offset: by_axis(axis => parts[axis] - anchor[axis]),
      plane: inks.planes[gauge.inks[part_index(parts)]],
    })

  plane = inks.planes[gauge.inks[part_index(anchor)]]
  for stored in area.chunks_with(plane) {
    each_anchor(grid, stored, plane, others, at => {
      block = by_axis(axis => at[axis] + corner[axis] - anchor[axis])
      finder.report_shells(
        catalog,
        hull_search.probe_for(grid, gauge, inks, grid.view(block), block, corner),
        id,
        hull_index,
        area.goal,
        edit roster,
      )
    })
  }
}
