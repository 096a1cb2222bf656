// A blueprint that's been turned to one orientation, so that its axes are the world's.
import ./blueprint { Blueprint }
import ./space { Axis, AxisIndex, Bounds, Orientation, Vector, by_axis }

// One of the blueprint's stretches, after turning. `stretch` is its position in the blueprint's
// list, and so in a list of repeats.
pub data Band { first: Int, width: Int, least: Int, most: Int, stretch: Size }

pub fn Band.has(self, slice: Int) -> Bool { @first <= slice < @first + @width }

// The drawn slices along one axis. The bands are in order.
pub data Track { slice_count: Int, bands: List<Band> }

// How many blocks long the track is when it's built with these repeats.
pub fn Track.length(self, repeats: [Int]) -> Int {
  @slice_count + @bands.sum(band => band.width * (repeats[band.stretch] - 1))
}

// Returns the drawn slice that's built at `offset` blocks from the track's start.
pub fn Track.slice_at(self, repeats: [Int], offset: Int) -> Int {
  claim result == slice_among(@bands, repeats, offset)

  var slice = offset
  for band in @bands {
    if slice < band.first { break }
    built = band.width * repeats[band.stretch]
    if slice < band.first + built {
      // Most bands are one slice wide, and don't need the division.
      return band.first + (if band.width == 1 { 0 } else { (slice - band.first) % band.width })
    }

    slice -= built - band.width
  }

  slice
}

// The same, for claims. It has an answer whatever it's given.
pub spec fn slice_among(bands: [Band], repeats: [Int], offset: Int) -> Int {
  band = bands.first() else return offset
  if offset < band.first { return offset }
  built = band.width * (repeats.get(band.stretch) else 0)
  if offset < band.first + built { return band.first + (offset - band.first) % band.width }

  slice_among(bands[1..], repeats, offset - built + band.width)
}

pub fn Track.band_of(self, slice: Int) -> Band? { @bands.first_where(band => band.has(slice)) }

// How many times a drawn slice is built.
pub fn Track.copies_of(self, repeats: [Int], slice: Int) -> Int {
  if @band_of(slice) is some(band) { repeats[band.stretch] } else { 1 }
}

// Visits each offset from the track's start at which a drawn slice is built.
pub fn Track.each_copy(self, repeats: [Int], slice: Int, visit: fn(Int)) {
  var offset = slice, copies = 1, step = 0
  for band in @bands {
    if band.has(slice) {
      (copies, step) = (repeats[band.stretch], band.width)
    } else if band.first < slice {
      offset += band.width * (repeats[band.stretch] - 1)
    }
  }

  for n in 0..copies { visit(offset + n * step) }
}

pub data Pattern { orientation: Orientation, tracks: [Track; 3], symbols: List<u8> }

// A cell of a pattern is named by its slice on each axis.
pub fn Pattern.symbol_at(self, cell: Vector) -> u8 {
  @symbols[(cell[1] * @tracks[2].slice_count + cell[2]) * @tracks[0].slice_count + cell[0]]
}

// The symbol that's built at an offset from the low corner.
pub spec fn Pattern.symbol_built(self, repeats: [Int], x: Int, y: Int, z: Int) -> u8 {
  layer = slice_among(@tracks[1].bands, repeats, y)
  row = slice_among(@tracks[2].bands, repeats, z)
  column = slice_among(@tracks[0].bands, repeats, x)
  @symbol_drawn(column, layer, row)
}

pub spec fn Pattern.symbol_drawn(self, column: Int, layer: Int, row: Int) -> u8 {
  if @symbols.size == 1 { return @symbols[0] }
  @symbols.get((layer * @tracks[2].slice_count + row) * @tracks[0].slice_count + column)
    else blueprint.ignored_symbol
}

// The size that it has when every stretch is built as often as it may be.
pub fn Pattern.largest_size(self) -> Vector {
  by_axis(axis => {
    track = @tracks[axis]
    track.slice_count + track.bands.sum(band => band.width * (band.most - 1))
  })
}

// How many cells it then has whose symbols pass a test, or the largest Int if that's fewer.
pub fn Pattern.most_copies_of(self, passes: fn(u8) -> Bool) -> Int {
  var count = 0
  @each_cell(cell => {
    [x, y, z] = by_axis(axis => @tracks[axis].band_of(cell[axis])?.most else 1)
    if passes(@symbol_at(cell)) { count = count.saturating_add(x * y * z) }
  })

  count
}

// Whether no stretch can leave a cell out.
pub fn Pattern.is_always_built(self, cell: Vector) -> Bool {
  [0, 1, 2].all(axis => @tracks[axis].band_of(cell[axis])?.least != 0)
}

pub fn Pattern.all_slices(self) -> Bounds {
  Bounds { low: [0; 3], high: by_axis(axis => @tracks[axis].slice_count - 1) }
}

pub fn Pattern.each_cell(self, visit: fn(Vector)) {
  space.each_between([0, 0, 0], @all_slices().high, visit)
}

pub fn Pattern.symbols_across(self, axis: AxisIndex, slice: Int) -> List<u8> {
  var box = @all_slices(), symbols = List<u8>()
  (box.low[axis], box.high[axis]) = (slice, slice)
  space.each_between(box.low, box.high, cell => symbols.push(@symbol_at(cell)))
  symbols
}

// Lists the slices that don't look like the one before, and then the end of the track.
pub fn Pattern.starts_of_runs(self, axis: AxisIndex) -> List<Int> {
  slices = List.filled_by(@tracks[axis].slice_count, slice => @symbols_across(axis, slice))
  List
    .filled_by(slices.size + 1, n => n)
    .filter(n => n == 0 or n == slices.size or slices[n] != slices[n - 1])
}

// Returns the same pattern with other symbols.
pub fn Pattern.redrawn(self, symbol_for: fn(Vector) -> u8) -> Pattern {
  var symbols = List<u8>()
  @each_cell(cell => symbols.push(symbol_for(cell)))
  Pattern { orientation: @orientation, tracks: @tracks, symbols }
}

// Returns the cell of the drawing that was turned to this one.
pub fn Pattern.drawn_cell(self, cell: Vector) -> Vector {
  by_axis(axis => {
    direction = @orientation.direction_of(Axis.all[axis])
    (slice, track) = (cell[Int(direction.axis)], @tracks[Int(direction.axis)])
    if direction.sign > 0 { slice } else { track.slice_count - 1 - slice }
  })
}

// Turns a blueprint to each orientation that it allows. One that looks the same as an earlier one
// is left out, since its matches would lose to the earlier one's on the very same blocks.
pub fn patterns_of(drawing: Blueprint) -> List<Pattern> {
  var patterns = List<Pattern>()
  for orientation in space.all_orientations() {
    if drawing.upright and orientation.y != :up { continue }
    if orientation.is_mirrored() and not drawing.mirrors { continue }
    pattern = turned(drawing, orientation)
    if not patterns.any(earlier => look_alike(earlier, pattern)) { patterns.push(pattern) }
  }

  patterns
}

fn turned(drawing: Blueprint, orientation: Orientation) -> Pattern {
  tracks = by_axis(axis => track_along(drawing, orientation, axis))
  blank = Pattern { orientation, tracks, symbols: [] }
  blank.redrawn(cell => blueprint.symbol_at(drawing, blank.drawn_cell(cell)))
}

fn track_along(drawing: Blueprint, orientation: Orientation, world_axis: AxisIndex) -> Track {
  axis = Axis.all.first_where(axis => Int(orientation.direction_of(axis).axis) == world_axis)
    else panic("an orientation covers every axis")
  slice_count = blueprint.drawn_size(drawing)[Int(axis)]
  is_flipped = orientation.direction_of(axis).sign < 0

  var bands = List<Band>()
  for index, stretch in drawing.stretches {
    if stretch.axis != axis { continue }
    bands.push(Band {
      first: if is_flipped { slice_count - stretch.at - stretch.width } else { stretch.at },
      width: stretch.width,
      least: stretch.least,
      most: stretch.most,
      stretch: index,
    })
  }

  Track { slice_count, bands: bands.sorted_by(band => band.first) }
}

fn look_alike(a: Pattern, b: Pattern) -> Bool {
  a.symbols == b.symbols and a.tracks.map(unnumbered) == b.tracks.map(unnumbered)
}

fn unnumbered(track: Track) -> Track {
  Track { ..track, bands: track.bands.map(band => Band { ..band, stretch: 0 }) }
}
