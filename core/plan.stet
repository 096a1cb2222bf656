// What the search needs to know about a pattern: which slice can follow which, and what each slice
// asks of the bit planes.
import ./blueprint { Blueprint }
import ./grid { Plane, Planes, column_axis, row_axis }
import ./pattern { Band, Pattern, Track }
import ./space { AxisIndex }

// A rectangle of a slice's cells that all have the same symbol. The ends aren't included.
pub data Patch { plane: Plane, first_column: Int, end_column: Int, first_row: Int, end_row: Int }

pub data Slice {
  band: Band?,
  // The slices that can be built next to this one, on its low side and then on its high side. A
  // number that's outside the track means that the machine can end there.
  neighbors: [List<Int>; 2],
  patches: List<Patch>,
  // For each side, whether a slice that has patches can be built anywhere beyond this one.
  has_tests_beyond: [Bool; 2],
}

// `slices` has those across each axis.
pub data Plan { slices: [List<Slice>; 3], stretch_count: Size }

pub fn plan_for(drawing: Blueprint, pattern: Pattern, edit planes: Planes) -> Plan {
  var slices = [List<Slice>(), List<Slice>(), List<Slice>()]
  for axis, track in pattern.tracks {
    patches = List.filled_by(track.slice_count, slice => {
      patches_of(drawing, pattern, axis, slice, edit planes)
    })

    for slice in 0..track.slice_count {
      band = track.band_of(slice)
      below = patches[..if band is some(own) { own.first + own.width } else { slice }]
      above = patches[(band?.first else slice + 1)..]
      slices[axis].push(Slice {
        band,
        neighbors: [neighbors_of(track, slice, -1), neighbors_of(track, slice, 1)],
        patches: patches[slice],
        has_tests_beyond: [has_patches(below), has_patches(above)],
      })
    }
  }

  Plan { slices, stretch_count: drawing.stretches.size }
}

fn has_patches(slices: [List<Patch>]) -> Bool { slices.any(patches => not patches.is_empty()) }

fn neighbors_of(track: Track, slice: Int, step: Int) -> List<Int> {
  var next = slice + step
  var found: List<Int> = [next]
  if track.band_of(slice) is some(band) {
    if track.band_of(next) == band { return found }
    if band.most > 1 { found.push(next - step * band.width) }
  }

  while track.band_of(next) is some(band) and band.least == 0 {
    next += step * band.width
    found.push(next)
  }

  found
}

// Covers a slice with rectangles: each run of one symbol in a row either extends the same run in
// the row before it, or starts a new one.
fn patches_of(
  drawing: Blueprint,
  pattern: Pattern,
  axis: AxisIndex,
  slice: Int,
  edit planes: Planes,
) -> List<Patch> {
  var patches = List<Patch>()
  for row in 0..pattern.tracks[row_axis(axis)].slice_count {
    var end_column = 0
    for run in row_symbols(pattern, axis, slice, row).chunks_by(symbol => symbol) {
      first_column = end_column
      end_column += run.size
      materials = blueprint.materials_for(drawing, run[0]) else continue
      plane = planes.plane_for(materials)
      patch = Patch { plane, first_column, end_column, first_row: row, end_row: row + 1 }
      if edit patches.last_where(earlier => continues(earlier, patch)) is some(earlier) {
        earlier.end_row += 1
      } else {
        patches.push(patch)
      }
    }
  }

  patches
}

fn continues(earlier: Patch, patch: Patch) -> Bool {
  earlier == Patch { ..patch, first_row: earlier.first_row, end_row: patch.first_row }
}

fn row_symbols(pattern: Pattern, axis: AxisIndex, slice: Int, row: Int) -> List<u8> {
  List.filled_by(pattern.tracks[column_axis(axis)].slice_count, column => {
    var cell = [slice; 3]
    cell[row_axis(axis)] = row
    cell[column_axis(axis)] = column
    pattern.symbol_at(cell)
  })
}
