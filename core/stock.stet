// The blocks that a search may still use: those that are loaded, and that it hasn't found a machine
// to keep.
import ./atlas { address_of, chunk_of, view_reach }
import ./catalog { Catalog }
import ./grid { Grid, Plane, tile_of }
import ./pages { Tiles }
import ./placement { Placement }
import ./space { Bounds, Vector, by_axis }

// `kept` has the tiles across z of each chunk that `reach` reaches, once there's a machine in it.
pub type Stock { reach: Bounds, kept: List<Tiles> = [] }

// Nothing outside `reach` may be asked about.
pub fn Stock.new(reach: Bounds) -> Stock { Stock { reach } }

inline fn Stock.place_of(self, chunk: Vector) -> Int {
  (low, high) = (chunk_of(@reach.low), chunk_of(@reach.high))
  ((chunk[0] - low[0]) * (high[1] - low[1] + 1) + chunk[1] - low[1]) * (high[2] - low[2] + 1)
    + chunk[2]
    - low[2]
}

// Takes out the blocks that a machine has in a box.
pub fn Stock.leave_out(edit self, catalog: Catalog, machine: Placement, box: Bounds) {
  @kept.grow_to(@place_of(chunk_of(@reach.high)) + 1, [0; 8])
  part = @reach.common_with(box).common_with(machine.bounds())
  space.each_between(part.low, part.high, at => {
    if machine.has_block_at(catalog, at) {
      @kept[@place_of(chunk_of(at))][at[2] & 7] |= u64(1) << ((at[1] & 7) * 8 + (at[0] & 7))
    }
  })
}

// How many of a box's blocks will do for a plane's set, and the smallest box that has those.
pub data Supply { count: Int, bounds: Bounds }

pub simd fn Stock.supply_in(self, grid: Grid, box: Bounds, plane: Plane) -> Supply {
  var count = 0, bounds = Bounds { low: box.high, high: box.low }
  view = grid.view(by_axis(axis => (box.low[axis] + box.high[axis]) >> 1))
  is_in_view = [0, 1, 2].all(axis => box.length(axis) <= 2 * view_reach)
  atlas.each_chunk(box, position => {
    chunk = if is_in_view {
      grid.chunk_in(view, address_of(position))
    } else {
      grid.chunk(position)
    }

    has_any = if plane.allows_air {
      grid.loaded.has_chunk(position)
    } else {
      grid.has_marks(chunk, plane)
    }

    if not has_any { return }

    kept = if plane.allows_air or @kept.is_empty() {
      [u64(0); 8]
    } else {
      @kept[@place_of(position)]
    }

    (face, tiles) = (tile_of(box, position, 2), grid.marks(chunk, plane, 2))
    var outline: u64 = 0, slices: u64 = 0
    for z in max(box.low[2], position[2] * 8)..=min(box.high[2], position[2] * 8 + 7) {
      fits = face & ~(tiles[z & 7] ^ plane.inversion()) & ~kept[z & 7]
      count += fits.count_ones()
      outline |= fits
      slices |= u64(fits != 0) << (z & 7)
    }

    if outline == 0 { return }
    columns = columns_in(outline)
    first = [columns.trailing_zeros(), outline.trailing_zeros() / 8, slices.trailing_zeros()]
    last = [columns.bit_width() - 1, (outline.bit_width() - 1) / 8, slices.bit_width() - 1]
    bounds = bounds.joined_with(Bounds {
      low: by_axis(axis => position[axis] * 8 + first[axis]),
      high: by_axis(axis => position[axis] * 8 + last[axis]),
    })
  })

  Supply { count, bounds }
}

// Returns a bit for each of a tile's columns that has one set.
inline fn columns_in(tile: u64) -> u64 {
  halves = tile | (tile >> 32)
  quarters = halves | (halves >> 16)
  (quarters | (quarters >> 8)) & 0xff
}
