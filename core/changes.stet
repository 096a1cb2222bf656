// Lists what a placement lacks.
//
// This reads the blocks' materials, and not the bit planes or a search's count of misfits. So a
// list is right even if the search that chose its placement isn't.
import ./atlas { chunk_after, chunk_of, is_before }
import ./blueprint { Material }
import ./catalog { Catalog }
import ./cells { cell_index }
import ./grid { Grid }
import ./pattern { Track, slice_among }
import ./placement { Placement }
import ./space { Bounds, Point, Vector, by_axis, point_of, vector_of }

// A cell that holds `found`, and needs one of the materials in `any_of`, in the legend's order.
pub data Change { at: Point, symbol: u8, found: Material, any_of: List<Material> }

// A placement that's to be completed in a world.
pub data Goal { catalog: read Catalog, grid: read Grid, placement: read Placement }

// Whether a change is for a wrong block, and offers just the materials that would be right there.
pub spec fn Goal.needs(self, change: Change) -> Bool {
  at = vector_of(change.at)
  change.found == @grid.material_at(at)
    and change.symbol == @placement.symbol_for(@catalog, at)
    and not change.any_of.has(change.found)
    and every material: Material {
      change.any_of.has(material) == @placement.accepts(@catalog, at, material)
    }
}

// Whether a block is right already, or has a change.
pub spec fn Goal.is_covered(self, at: Vector, changes: [Change]) -> Bool {
  @placement.accepts(@catalog, at, @grid.material_at(at))
    or any change in changes { vector_of(change.at) == at }
}

pub spec fn Goal.lacks_just(self, changes: [Change]) -> Bool {
  (every change in changes { @needs(change) }) and every at: Vector { @is_covered(at, changes) }
}

// Lists the changes from the bottom layer up.
pub fn Goal.changes(self) -> List<Change> {
  claim @lacks_just(result)

  box = @placement.bounds()
  var changes = List<Change>(), next: Vector? = chunk_of(box.low)
  while next is some(chunk) {
    invariant every change in changes { @needs(change) }
    invariant every at: Vector {
      if is_before(chunk_of(at), next) { @is_covered(at, changes) }
    }

    @add_changes_in(chunk, edit changes)
    next = chunk_after(box, chunk)
  }

  changes.sort_by(change => (change.at.y, change.at.z, change.at.x))
  changes
}

inline fn Goal.add_changes_in(self, chunk: Vector, edit changes: List<Change>) {
  claim @has_only_added_needed(old changes, changes)
  claim every at: Vector {
    if chunk_of(at) == chunk { @is_covered(at, changes) }
  }

  entry = @catalog.entries[@placement.blueprint]
  pattern = entry.patterns[@placement.rank().pattern_index]
  box = @placement.bounds()
  part = box.common_with(Bounds {
    low: by_axis(n => chunk[n] * 8),
    high: by_axis(n => chunk[n] * 8 + 7),
  })

  [xs, ys, zs] = by_axis(
    n => slices_of(pattern.tracks[n], @placement.repeats, box.low[n], part.low[n], part.high[n])
  )
  cells = @grid.cells_at(chunk)

  // Most chunks of a large machine have one symbol, and one material.
  if cells is :uniform(only)
      and xs.is_even
      and ys.is_even
      and zs.is_even
      and @placement.allows(@catalog, part.low, only) {
    return
  }

  // Most other blocks are like the last one that was right.
  var right: (u8, Material) = (blueprint.air_symbol, blueprint.air)
  for y in part.low[1]..part.high[1] + 1 {
    invariant @has_only_added_needed(old changes, changes)
      and blueprint.allows(entry.drawing, right.0, right.1)
    invariant @is_covered_up_to(part, part.low[0], y, part.low[2], changes)

    for z in part.low[2]..part.high[2] + 1 {
      invariant @has_only_added_needed(old changes, changes)
        and blueprint.allows(entry.drawing, right.0, right.1)
      invariant @is_covered_up_to(part, part.low[0], y, z, changes)

      for x in part.low[0]..part.high[0] + 1 {
        invariant @has_only_added_needed(old changes, changes)
          and blueprint.allows(entry.drawing, right.0, right.1)
        invariant @is_covered_up_to(part, x, y, z, changes)

        here = [x, y, z]
        symbol = pattern.symbol_at([xs.by_place[x & 7], ys.by_place[y & 7], zs.by_place[z & 7]])
        found = cells.get(cell_index(here))
        if (symbol, found) == right { continue }
        if blueprint.materials_for(entry.drawing, symbol) is some(any_of)
            and not any_of.has(found) {
          changes.push(Change { at: point_of(here), symbol, found, any_of })
        } else {
          right = (symbol, found)
        }
      }
    }
  }
}

spec fn Goal.has_only_added_needed(self, earlier: [Change], changes: [Change]) -> Bool {
  earlier.is_prefix_of(changes) and every n in earlier.size..changes.size { @needs(changes[n]) }
}

spec fn Goal.is_covered_up_to(
  self,
  part: Bounds,
  x: Int,
  y: Int,
  z: Int,
  changes: [Change],
) -> Bool {
  every at: Vector {
    if part.has(at) and (at[1] < y or (at[1] == y and (at[2] < z or (at[2] == z and at[0] < x)))) {
      @is_covered(at, changes)
    }
  }
}

// The drawn slices that are built along one axis of a chunk, and whether they're all the same.
data Slices { by_place: [Int; 8] = [0; 8], is_even: Bool = true }

// Returns those from `first` to `last`, for a track that starts at `start`.
inline fn slices_of(track: Track, repeats: [Int], start: Int, first: Int, last: Int) -> Slices {
  proved require last - first < 8
  claim every at in first..last + 1 {
    result.by_place[at & 7] == slice_among(track.bands, repeats, at - start)
      and (not result.is_even or result.by_place[at & 7] == result.by_place[first & 7])
  }

  var slices = Slices {}
  for next in first..last + 1 {
    slices.by_place[next & 7] = track.slice_at(repeats, next - start)
    slices.is_even &= slices.by_place[next & 7] == slices.by_place[first & 7]
  }

  slices
}
