// A blueprint that's been turned to one orientation, so that its axes are the world's.
import ./blueprint { Blueprint }
import ./space { Axis, AxisIndex, Bounds, Orientation, Vector, by_axis }

// One of the blueprint's stretches, after turning. `stretch` is its position in the blueprint's
// list, and so in a list of repeats.
pub data Section { first: Int, width: Int, least: Int, most: Int, stretch: Size }

pub fn Section.has(self, slice: Int) -> Bool { @first <= slice < @first + @width }

// The drawn slices along one axis. The sections are in order.
pub data Track { slice_count: Int, sections: List<Section> }

// How many blocks long the track is when it's built with these repeats.
pub fn Track.length(self, repeats: [Int]) -> Int {
  @slice_count + @sections.sum(section => section.width * (repeats[section.stretch] - 1))
}

// Returns the drawn slice that's built at `offset` blocks from the track's start.
pub fn Track.slice_at(self, repeats: [Int], offset: Int) -> Int {
  claim result == slice_among(@sections, repeats, offset)

  var slice = offset
  for section in @sections {
    if slice < section.first { break }
    built = section.width * repeats[section.stretch]
    if slice < section.first + built {
      // Most sections are one slice wide, and don't need the division.
      return section.first
        + (if section.width == 1 { 0 } else { (slice - section.first) % section.width })
    }

    slice -= built - section.width
  }

  slice
}

// The same, for claims. It has an answer whatever it's given.
pub spec fn slice_among(sections: [Section], repeats: [Int], offset: Int) -> Int {
  section = sections.first() else return offset
  if offset < section.first { return offset }
  built = section.width * (repeats.get(section.stretch) else 0)
  if offset < section.first + built {
    return section.first + (offset - section.first) % section.width
  }

  slice_among(sections[1..], repeats, offset - built + section.width)
}

pub fn Track.section_of(self, slice: Int) -> Section? {
  @sections.first_where(section => section.has(slice))
}

// How many times a drawn slice is built.
pub fn Track.copies_of(self, repeats: [Int], slice: Int) -> Int {
  if @section_of(slice) is some(section) { repeats[section.stretch] } else { 1 }
}

// Visits each offset from the track's start at which a drawn slice is built.
pub fn Track.each_copy(self, repeats: [Int], slice: Int, visit: fn(Int)) {
  var offset = slice, copies = 1, step = 0
  for section in @sections {
    if section.has(slice) {
      (copies, step) = (repeats[section.stretch], section.width)
    } else if section.first < slice {
      offset += section.width * (repeats[section.stretch] - 1)
    }
  }

  for n in 0..copies { visit(offset + n * step) }
}

pub data Pattern { orientation: Orientation, tracks: [Track; 3], symbols: List<u8> }

// A cell of a pattern is named by its slice on each axis.
pub fn Pattern.symbol_at(self, cell: Vector) -> u8 {
  @symbols[(cell[1] * @tracks[2].slice_count + cell[2]) * @tracks[0].slice_count + cell[0]]
}

// The symbol that's built at an offset from the low corner.
pub spec fn Pattern.symbol_built(self, repeats: [Int], x: Int, y: Int, z: Int) -> u8 {
  layer = slice_among(@tracks[1].sections, repeats, y)
  row = slice_among(@tracks[2].sections, repeats, z)
  column = slice_among(@tracks[0].sections, repeats, x)
  @symbol_drawn(column, layer, row)
}

pub spec fn Pattern.symbol_drawn(self, column: Int, layer: Int, row: Int) -> u8 {
  if @symbols.size == 1 { return @symbols[0] }
  @symbols.get((layer * @tracks[2].slice_count + row) * @tracks[0].slice_count + column)
    else blueprint.ignored_symbol
}

// The size that it has when every stretch is built as often as it may be.
pub fn Pattern.largest_size(self) -> Vector {
  by_axis(axis => {
    track = @tracks[axis]
    track.slice_count + track.sections.sum(section => section.width * (section.most - 1))
  })
}

// How many cells it then has whose symbols pass a test, or the largest Int if that's fewer.
pub fn Pattern.most_copies_of(self, passes: fn(u8) -> Bool) -> Int {
  var count = 0
  @each_cell(cell => {
    [x, y, z] = by_axis(axis => @tracks[axis].section_of(cell[axis])?.most else 1)
    if passes(@symbol_at(cell)) { count = count.saturating_add(x * y * z) }
  })

  count
}

// Whether no stretch can leave a cell out.
pub fn Pattern.is_always_built(self, cell: Vector) -> Bool {
  [0, 1, 2].all(axis => @tracks[axis].section_of(cell[axis])?.least != 0)
}

pub fn Pattern.all_slices(self) -> Bounds {
  Bounds { low: [0; 3], high: by_axis(axis => @tracks[axis].slice_count - 1) }
}

pub fn Pattern.each_cell(self, visit: fn(Vector)) {
  space.each_between([0, 0, 0], @all_slices().high, visit)
}

pub fn Pattern.symbols_across(self, axis: AxisIndex, slice: Int) -> List<u8> {
  var box = @all_slices(), symbols = List<u8>()
  (box.low[axis], box.high[axis]) = (slice, slice)
  space.each_between(box.low, box.high, cell => symbols.push(@symbol_at(cell)))
  symbols
}

// Lists the slices that don't look like the one before, and then the end of the track.
pub fn Pattern.starts_of_runs(self, axis: AxisIndex) -> List<Int> {
  slices = List.filled_by(@tracks[axis].slice_count, slice => @symbols_across(axis, slice))
  List
    .filled_by(slices.size + 1, n => n)
    .filter(n => n == 0 or n == slices.size or slices[n] != slices[n - 1])
}

// Returns the same pattern with other symbols.
pub fn Pattern.redrawn(self, symbol_for: fn(Vector) -> u8) -> Pattern {
  var symbols = List<u8>()
  @each_cell(cell => symbols.push(symbol_for(cell)))
  Pattern { orientation: @orientation, tracks: @tracks, symbols }
}

// Returns the cell of the drawing that was turned to this one.
pub fn Pattern.drawn_cell(self, cell: Vector) -> Vector {
  by_axis(axis => {
    direction = @orientation.direction_of(Axis.all[axis])
    (slice, track) = (cell[Int(direction.axis)], @tracks[Int(direction.axis)])
    if direction.sign > 0 { slice } else { track.slice_count - 1 - slice }
  })
}

// Turns a blueprint to each orientation that it allows. One that looks the same as an earlier one
// is left out, since its matches would lose to the earlier one's on the very same blocks.
pub fn patterns_of(drawing: Blueprint) -> List<Pattern> {
  var patterns = List<Pattern>()
  for orientation in space.all_orientations() {
    if drawing.upright and orientation.y != :up { continue }
    if orientation.is_mirrored() and not drawing.mirrors { continue }
    pattern = turned(drawing, orientation)
    if not patterns.any(earlier => look_alike(earlier, pattern)) { patterns.push(pattern) }
  }

  patterns
}

fn turned(drawing: Blueprint, orientation: Orientation) -> Pattern {
  tracks = by_axis(axis => track_along(drawing, orientation, axis))
  blank = Pattern { orientation, tracks, symbols: [] }
  blank.redrawn(cell => blueprint.symbol_at(drawing, blank.drawn_cell(cell)))
}

fn track_along(drawing: Blueprint, orientation: Orientation, world_axis: AxisIndex) -> Track {
  axis = Axis.all.first_where(axis => Int(orientation.direction_of(axis).axis) == world_axis)
    else panic("an orientation covers every axis")
  slice_count = blueprint.drawn_size(drawing)[Int(axis)]
  is_flipped = orientation.direction_of(axis).sign < 0

  var sections = List<Section>()
  for index, stretch in drawing.stretches {
    if stretch.axis != axis { continue }
    sections.push(Section {
      first: if is_flipped { slice_count - stretch.at - stretch.width } else { stretch.at },
      width: stretch.width,
      least: stretch.least,
      most: stretch.most,
      stretch: index,
    })
  }

  Track { slice_count, sections: sections.sorted_by(section => section.first) }
}

fn look_alike(a: Pattern, b: Pattern) -> Bool {
  a.symbols == b.symbols and a.tracks.map(unnumbered) == b.tracks.map(unnumbered)
}

fn unnumbered(track: Track) -> Track {
  Track { ..track, sections: track.sections.map(section => Section { ..section, stretch: 0 }) }
}
