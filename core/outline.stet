// A pattern with its sliding details left out, which is far quicker to search for.
//
// A chimney that may stand anywhere on a roof is drawn between two stretches. A search of that
// drawing would test the same walls again for each place that the chimney could be. The outline has
// one stretch there and no chimney, and the places are only tried once the walls are found.
import ./blueprint { Blueprint, ignored_symbol }
import ./grid { Grid, column_axis, row_axis }
import ./pattern { Band, Pattern, Track }
import ./search { Found }
import ./space { AxisIndex, Vector, by_axis }

// Two bands of one slice each, with fixed slices between them that slide as they trade repeats.
data Slide { axis: AxisIndex, before: Band, after: Band }

fn Slide.width(self) -> Int { @after.first - @before.first - 1 }

pub type Outline {
  pub readonly pattern: Pattern,
  // The cells of the full pattern that the outline doesn't test.
  pub readonly details: List<Vector>,
  slides: List<Slide>,
}

// The outline that leaves nothing out.
pub fn whole(take pattern: Pattern) -> Outline { Outline { pattern, details: [], slides: [] } }

pub fn outline_of(full: Pattern) -> Outline {
  slides = slides_in(full)
  tracks = by_axis(axis => merged_track(full.tracks[axis], axis, slides))

  // A merged cell keeps its symbol if all the cells that it stands for agree.
  var merged = Map<Vector, u8>()
  full.each_cell(cell => {
    edit symbol = merged.get_or_insert(merged_cell(cell, slides), full.symbol_at(cell))
    if symbol != full.symbol_at(cell) { symbol = ignored_symbol }
  })

  var details = List<Vector>()
  full.each_cell(cell => {
    if merged.get(merged_cell(cell, slides)) != full.symbol_at(cell) { details.push(cell) }
  })

  // The map has its cells in the order that they were first visited, which is a pattern's order.
  pattern = Pattern { orientation: full.orientation, tracks, symbols: merged.values() }
  Outline { pattern, details, slides }
}

fn slides_in(full: Pattern) -> List<Slide> {
  var slides = List<Slide>()
  for axis, track in full.tracks {
    for index in 1..track.bands.size {
      slide = Slide { axis, before: track.bands[index - 1], after: track.bands[index] }
      is_free = slides.last()?.after != slide.before
      if is_free and slide.before.width == 1 and slide.after.width == 1 and is_slight(full, slide) {
        slides.push(slide)
      }
    }
  }

  slides
}

// Whether a slide's slices differ so little that the rest is worth searching for alone. That rules
// out a sliding wall, which is stretched both ways. The answer only affects speed.
fn is_slight(full: Pattern, slide: Slide) -> Bool {
  var same = 0, different = 0, has_wall = false
  full.each_cell(cell => {
    if cell[slide.axis] != slide.before.first { return }
    var other = cell, is_same = true
    for slice in slide.before.first..=slide.after.first {
      other[slide.axis] = slice
      if full.symbol_at(other) != full.symbol_at(cell) { is_same = false }
    }

    if is_same {
      same += Int(full.symbol_at(cell) != ignored_symbol)
      return
    }

    different += 1
    across = [column_axis(slide.axis), row_axis(slide.axis)]
    if across.all(axis => full.tracks[axis].band_of(cell[axis]) is not none) { has_wall = true }
  })

  not has_wall and same >= 3 * different
}

fn merged_slice(slice: Int, axis: AxisIndex, slides: [Slide]) -> Int {
  slice - slides
    .filter(slide => slide.axis == axis)
    .sum(slide => (slice - slide.before.first).clamp(0, slide.width() + 1))
}

fn merged_cell(cell: Vector, slides: [Slide]) -> Vector {
  by_axis(axis => merged_slice(cell[axis], axis, slides))
}

// A slide becomes one band, whose repeats are its whole length, under its first stretch's
// number.
fn merged_track(track: Track, axis: AxisIndex, slides: [Slide]) -> Track {
  var bands = List<Band>()
  for band in track.bands {
    if slides.any(slide => slide.after == band) { continue }
    var merged = Band { ..band, first: merged_slice(band.first, axis, slides) }
    if slides.first_where(slide => slide.before == band) is some(slide) {
      merged.least += slide.width() + slide.after.least
      merged.most += slide.width() + slide.after.most
    }

    bands.push(merged)
  }

  Track { slice_count: merged_slice(track.slice_count, axis, slides), bands }
}

// Takes a placement of the outline, and visits each placement of the full pattern that has that
// outline and at most `budget` misfits. `visit` returns the new budget, and so does this.
pub fn Outline.fill_in(
  self,
  drawing: Blueprint,
  full: Pattern,
  grid: Grid,
  found: Found,
  budget: Int,
  visit: fn(take Found) -> Int,
) -> Int {
  var repeats = copy found.repeats, limit = budget
  for slide in @slides {
    slide.start(edit repeats, repeats[slide.before.stretch] - slide.width())
  }

  loop {
    var misfits = found.misfits
    for cell in @details {
      if misfits > limit { break }
      misfits += cell_misfits(drawing, full, grid, found.low, repeats, cell)
    }

    if misfits <= limit {
      limit = visit(Found { low: found.low, repeats: copy repeats, misfits })
    }

    // The slides count like the wheels of an odometer.
    if not @slides.any(slide => slide.turn(edit repeats)) { return limit }
  }
}

// Shares out `total` repeats, with as few as there can be before the sliding slices.
fn Slide.start(self, edit repeats: [Int], total: Int) {
  repeats[@before.stretch] = max(@before.least, total - @after.most)
  repeats[@after.stretch] = total - repeats[@before.stretch]
}

// Slides one step. At the end it goes back to the start, and returns false.
fn Slide.turn(self, edit repeats: [Int]) -> Bool {
  (before, after) = (repeats[@before.stretch], repeats[@after.stretch])
  if before == @before.most or after == @after.least {
    @start(edit repeats, before + after)
    return false
  }

  repeats[@before.stretch] += 1
  repeats[@after.stretch] -= 1
  true
}

// Counts the wrong blocks among the copies of one cell.
fn cell_misfits(
  drawing: Blueprint,
  full: Pattern,
  grid: Grid,
  low: Vector,
  repeats: [Int],
  cell: Vector,
) -> Int {
  allowed =
    blueprint.materials_for(drawing, full.symbol_at(cell)) else panic("a detail has a symbol")
  var count = 0
  full.tracks[0].each_copy(repeats, cell[0], x => {
    full.tracks[1].each_copy(repeats, cell[1], y => {
      full.tracks[2].each_copy(repeats, cell[2], z => {
        count += Int(not allowed.has(grid.get([low[0] + x, low[1] + y, low[2] + z])))
      })
    })
  })

  count
}
