// A blueprint that's been laid over the world, and the fixed priority among such placements.
import ./blueprint { Material }
import ./catalog { BlueprintId, Catalog }
import ./grid { Grid }
import ./pattern { slice_among }
import ./run { PackedRepeats }
import ./space { AxisIndex, Bounds, Orientation, Point, Vector, point_of, vector_of }

pub type Placement {
  pub readonly blueprint: BlueprintId,
  pub readonly orientation: Orientation,
  // The corners of the box that the drawing covers, both included.
  pub readonly low: Point,
  pub readonly high: Point,
  // How many times each of the blueprint's stretches is built.
  pub readonly repeats: List<Int>,
  // How many blocks a machine here owns.
  pub readonly block_count: Int,
  priority: Int,
  pattern_index: Size,
}

Placement is Equal

pub fn place(
  catalog: Catalog,
  id: BlueprintId,
  pattern_index: Size,
  low: Vector,
  take repeats: List<Int>,
) -> Placement {
  entry = catalog.entries[id]
  pattern = entry.patterns[pattern_index]
  var high = low, block_count = 0
  for axis, track in pattern.tracks { high[axis] += track.length(repeats) - 1 }
  pattern.each_cell(cell => {
    if entry.is_block[pattern.symbol_at(cell)] {
      var copies = 1
      for axis, track in pattern.tracks { copies *= track.copies_of(repeats, cell[axis]) }
      block_count += copies
    }
  })

  Placement {
    blueprint: id,
    orientation: pattern.orientation,
    low: point_of(low),
    high: point_of(high),
    repeats,
    block_count,
    priority: entry.drawing.priority,
    pattern_index,
  }
}

// All that the fixed priority goes by, apart from the repeats that break the last ties.
pub data Rank {
  priority: Int,
  block_count: Int,
  blueprint: BlueprintId,
  low: Vector,
  pattern_index: Size,
}

// The blueprint's own priority, then more blocks, and then the blueprint that was registered first.
// The rest only breaks ties.
pub inline fn Rank.outranks(self, other: Rank) -> Bool {
  if @priority != other.priority { return @priority > other.priority }
  if @block_count != other.block_count { return @block_count > other.block_count }
  if @blueprint != other.blueprint { return @blueprint < other.blueprint }
  if @low[0] != other.low[0] { return @low[0] < other.low[0] }
  if @low[1] != other.low[1] { return @low[1] < other.low[1] }
  if @low[2] != other.low[2] { return @low[2] < other.low[2] }
  @pattern_index < other.pattern_index
}

// The best rank that's left once a solid of this rank has had its turn. Others may have the same
// rank, but they all need its low corner.
pub fn Rank.left_after(self, has_won: Bool) -> Rank {
  Rank { ..self, pattern_index: @pattern_index + Int(has_won) }
}

internal inline fn Placement.rank(self) -> Rank {
  Rank {
    priority: @priority,
    block_count: @block_count,
    blueprint: @blueprint,
    low: vector_of(@low),
    pattern_index: @pattern_index,
  }
}

// The fixed priority: the blueprint's own, then more blocks, and then the blueprint that was
// registered first. The rest only breaks ties.
pub fn Placement.outranks(self, other: Placement) -> Bool {
  if @rank().outranks(other.rank()) { return true }
  not other.rank().outranks(@rank()) and @repeats < other.repeats
}

// A placement as the quick searches have it, which owns no memory.
pub data Fit { rank: Rank, bounds: Bounds, repeats: PackedRepeats } where rank.low == bounds.low

pub inline fn Fit.beats(self, other: Fit) -> Bool {
  @rank.outranks(other.rank) or (not other.rank.outranks(@rank) and @repeats < other.repeats)
}

pub inline fn Fit.outranks(self, other: Placement) -> Bool {
  if @rank.outranks(other.rank()) { return true }
  not other.rank().outranks(@rank) and @repeats < run.packed_list(other.repeats)
}

pub fn Fit.placement(self, catalog: Catalog) -> Placement {
  entry = catalog.entries[@rank.blueprint]
  Placement {
    blueprint: @rank.blueprint,
    orientation: entry.patterns[@rank.pattern_index].orientation,
    low: point_of(@bounds.low),
    high: point_of(@bounds.high),
    repeats: run.unpacked(@repeats, entry.drawing.stretches.size),
    block_count: @rank.block_count,
    priority: @rank.priority,
    pattern_index: @rank.pattern_index,
  }
}

pub inline fn Fit.is_loaded(self, catalog: Catalog, grid: Grid) -> Bool {
  not grid.loaded.lacks_any(@bounds, _ => true) or is_loaded(catalog, grid, @placement(catalog))
}

internal inline fn Placement.bounds(self) -> Bounds {
  Bounds { low: vector_of(@low), high: vector_of(@high) }
}

// What a placement asks of any position in the world.
internal spec fn Placement.symbol_for(self, catalog: Catalog, at: Vector) -> u8 {
  if not @bounds().has(at) { return blueprint.ignored_symbol }
  entry = catalog.entries.get(Int(@blueprint)) else return blueprint.ignored_symbol
  pattern = entry.patterns.get(@pattern_index) else return blueprint.ignored_symbol
  pattern.symbol_built(@repeats, at[0] - @low.x, at[1] - @low.y, at[2] - @low.z)
}

// Whether a position is one of the placement's blocks.
pub spec fn Placement.owns(self, catalog: Catalog, at: Vector) -> Bool {
  opaque

  claim if result { @bounds().has(at) }

  @bounds().has(at)
    and catalog.entries.get(Int(@blueprint)) is some(entry)
    and entry.is_block[@symbol_for(catalog, at)]
}

// Returns the symbol at a position in the placement's box.
fn Placement.symbol_at(self, catalog: Catalog, at: Vector) -> u8 {
  claim if @bounds().has(at) { result == @symbol_for(catalog, at) }

  pattern = catalog.entries[@blueprint].patterns[@pattern_index]
  if pattern.symbols.size == 1 { return pattern.symbols[0] }
  var cell = vector_of(@low)
  for axis, track in pattern.tracks { cell[axis] = track.slice_at(@repeats, at[axis] - cell[axis]) }
  pattern.symbol_at(cell)
}

// Whether the legend lets this material be at this position.
pub spec fn Placement.accepts(self, catalog: Catalog, at: Vector, material: Material) -> Bool {
  opaque

  claim result or @bounds().has(at)

  if not @bounds().has(at) { return true }
  entry = catalog.entries.get(Int(@blueprint)) else return true
  blueprint.allows(entry.drawing, @symbol_for(catalog, at), material)
}

// Whether the placement can match with this material at this position.
internal fn Placement.allows(self, catalog: Catalog, at: Vector, material: Material) -> Bool {
  claim result == @accepts(catalog, at, material)

  not @bounds().has(at)
    or blueprint.allows(catalog.blueprint(@blueprint), @symbol_at(catalog, at), material)
}

internal fn Placement.has_cell_at(self, catalog: Catalog, at: Vector) -> Bool {
  @bounds().has(at) and @symbol_at(catalog, at) != blueprint.ignored_symbol
}

// Whether all of its cells are loaded. Its spaces needn't be.
pub fn is_loaded(catalog: Catalog, grid: Grid, placement: Placement) -> Bool {
  not grid.loaded.lacks_any(
    placement.bounds(),
    part => part.any(at => placement.has_cell_at(catalog, at)),
  )
}

// Whether a box has a material that the placement doesn't allow there.
internal fn Placement.is_spoiled_in(self, catalog: Catalog, grid: Grid, box: Bounds) -> Bool {
  @bounds().common_with(box).any(at => not @allows(catalog, at, grid.get(at)))
}

internal fn Placement.has_block_at(self, catalog: Catalog, at: Vector) -> Bool {
  claim result == @owns(catalog, at)

  @bounds().has(at) and catalog.entries[@blueprint].is_block[@symbol_at(catalog, at)]
}

// Whether one of the placement's blocks is there, in a material that its cell allows.
internal fn Placement.is_begun(self, catalog: Catalog, grid: Grid) -> Bool {
  entry = catalog.entries[@blueprint]
  var found = false
  for plane in entry.planes {
    if found or plane.allows_air { continue }
    grid.each_mark(@bounds(), plane, at => {
      found = found or entry.plane_of(@symbol_at(catalog, at)) == plane
    })
  }

  found
}

// Whether a near miss of this rank has to do without the blocks of a machine here. The machine then
// keeps them from every worse rank too, so a search may ask with the best that it could still find.
internal fn Placement.keeps_blocks_from_hint(self, rank: Rank) -> Bool {
  @blueprint == rank.blueprint or @rank().outranks(rank)
}

spec fn Placement.shares(self, catalog: Catalog, other: Placement, at: Vector) -> Bool {
  @owns(catalog, at) and other.owns(catalog, at)
}

internal spec fn Placement.shares_no_block(self, catalog: Catalog, other: Placement) -> Bool {
  every at: Vector { not @shares(catalog, other, at) }
}

// Whether two placements need the same block. They may share air.
internal fn Placement.competes_with(self, catalog: Catalog, other: Placement) -> Bool {
  claim result == not @shares_no_block(catalog, other)

  if not @bounds().meets(other.bounds()) { return false }
  for y in max(@low.y, other.low.y)..min(@high.y, other.high.y) + 1 {
    invariant every at: Vector {
      if at[1] < y { not @shares(catalog, other, at) }
    }

    for z in max(@low.z, other.low.z)..min(@high.z, other.high.z) + 1 {
      invariant every at: Vector {
        if at[1] == y and at[2] < z { not @shares(catalog, other, at) }
      }

      for x in max(@low.x, other.low.x)..min(@high.x, other.high.x) + 1 {
        invariant every at: Vector {
          if at[1] == y and at[2] == z and at[0] < x { not @shares(catalog, other, at) }
        }

        here = [x, y, z]
        if @has_block_at(catalog, here) and other.has_block_at(catalog, here) { return true }
      }
    }
  }

  false
}

internal spec fn Placement.has_no_block_outside(self, catalog: Catalog, other: Placement) -> Bool {
  every at: Vector {
    if @owns(catalog, at) { other.owns(catalog, at) }
  }
}

// Whether two placements have the same blueprint, and one has all the other's blocks and more.
pub spec fn Placement.is_another_size_of(self, catalog: Catalog, other: Placement) -> Bool {
  @blueprint == other.blueprint
    and ((@block_count < other.block_count and @has_no_block_outside(catalog, other))
      or (other.block_count < @block_count and other.has_no_block_outside(catalog, self)))
}

// Whether a machine here stays the same machine if the other placement replaces it.
internal fn Placement.can_resize_to(self, catalog: Catalog, other: Placement) -> Bool {
  claim result == other.is_another_size_of(catalog, self)

  if @blueprint != other.blueprint or @block_count == other.block_count { return false }
  if @block_count < other.block_count {
    @is_part_of(catalog, other)
  } else {
    other.is_part_of(catalog, self)
  }
}

// Whether another placement has all of this one's blocks. The time goes by the box's lengths, and
// not by its volume.
fn Placement.is_part_of(self, catalog: Catalog, whole: Placement) -> Bool {
  claim result == @has_no_block_outside(catalog, whole)

  xs = @slice_pairs(catalog, whole, 0)
  ys = @slice_pairs(catalog, whole, 1)
  zs = @slice_pairs(catalog, whole, 2)
  proof slices_decide_blocks(catalog, self)
  proof slices_decide_blocks(catalog, whole)
  prove every y in ys {
    every z in zs {
      every x in xs {
        at = [x.at, y.at, z.at]
        @owns(catalog, at) == @owns_crossing(catalog, x.own, y.own, z.own)
          and whole.owns(catalog, at) == whole.owns_crossing(catalog, x.other, y.other, z.other)
      }
    }
  }

  ys.all(y => zs.all(z => xs.all(x => {
    not @has_block_in(catalog, x.own, y.own, z.own)
      or whole.has_block_in(catalog, x.other, y.other, z.other)
  })))
}

// The drawn slices that two placements build at one coordinate.
data SlicePair { at: Int, own: Int?, other: Int? }

// Lists the pairs along one axis of this placement's box, without those that repeat earlier ones.
fn Placement.slice_pairs(
  self,
  catalog: Catalog,
  other: Placement,
  axis: AxisIndex,
) -> List<SlicePair> {
  claim every pair in result { @builds(catalog, other, axis, pair.at, pair) }
  claim every n in @bounds().low[axis]..@bounds().high[axis] + 1 {
    any pair in result { @builds(catalog, other, axis, n, pair) }
  }

  var pairs = List<SlicePair>()
  for n in @bounds().low[axis]..@bounds().high[axis] + 1 {
    pair = SlicePair {
      at: n,
      own: @slice_at(catalog, axis, n),
      other: other.slice_at(catalog, axis, n),
    }

    if not pairs.any(seen => seen.own == pair.own and seen.other == pair.other) { pairs.push(pair) }
  }

  pairs
}

spec fn Placement.builds(
  self,
  catalog: Catalog,
  other: Placement,
  axis: AxisIndex,
  n: Int,
  pair: SlicePair,
) -> Bool {
  pair.own == @slice_for(catalog, axis, n) and pair.other == other.slice_for(catalog, axis, n)
}

// Returns the drawn slice that's built at a coordinate, if the box reaches that far.
inline fn Placement.slice_at(self, catalog: Catalog, axis: AxisIndex, n: Int) -> Int? {
  claim result == @slice_for(catalog, axis, n)

  box = @bounds()
  if not box.low[axis] <= n <= box.high[axis] { return none }
  track = catalog.entries[@blueprint].patterns[@pattern_index].tracks[axis]
  track.slice_at(@repeats, n - box.low[axis])
}

// Whether there's a block where three slices cross.
inline fn Placement.has_block_in(self, catalog: Catalog, x: Int?, y: Int?, z: Int?) -> Bool {
  claim result == @owns_crossing(catalog, x, y, z)

  (some(column), some(layer), some(row)) = (x, y, z) else return false
  entry = catalog.entries[@blueprint]
  entry.is_block[entry.patterns[@pattern_index].symbol_at([column, layer, row])]
}

// The same two, for claims.
spec fn Placement.slice_for(self, catalog: Catalog, axis: AxisIndex, n: Int) -> Int? {
  if not @bounds().low[axis] <= n <= @bounds().high[axis] { return none }
  entry = catalog.entries.get(Int(@blueprint)) else return 0
  pattern = entry.patterns.get(@pattern_index) else return 0
  slice_among(pattern.tracks[axis].bands, @repeats, n - @bounds().low[axis])
}

spec fn Placement.owns_crossing(self, catalog: Catalog, x: Int?, y: Int?, z: Int?) -> Bool {
  (some(column), some(layer), some(row)) = (x, y, z) else return false
  entry = catalog.entries.get(Int(@blueprint)) else return false
  pattern = entry.patterns.get(@pattern_index) else return entry.is_block[blueprint.ignored_symbol]
  entry.is_block[pattern.symbol_drawn(column, layer, row)]
}

proof fn slices_decide_blocks(catalog: Catalog, built: Placement) {
  claim every at: Vector {
    built.owns(catalog, at) == built.owns_crossing(
      catalog,
      built.slice_for(catalog, 0, at[0]),
      built.slice_for(catalog, 1, at[1]),
      built.slice_for(catalog, 2, at[2]),
    )
  }
}

// A position that a placement asks something of. A machine owns it if `is_block` is true.
pub data Cell { at: Point, symbol: u8, is_block: Bool }

// Lists the cells from the bottom layer up.
pub fn cells_of(catalog: Catalog, placement: Placement) -> List<Cell> {
  is_block = catalog.entries[placement.blueprint].is_block
  var cells = List<Cell>()
  space.each_between(vector_of(placement.low), vector_of(placement.high), at => {
    symbol = placement.symbol_at(catalog, at)
    if symbol != blueprint.ignored_symbol {
      cells.push(Cell { at: point_of(at), symbol, is_block: is_block[symbol] })
    }
  })

  cells
}

// The priority as README.md gives it.
pub proof fn priority_goes_in_order(a: Placement, b: Placement) {
  spec is_tied = a.priority == b.priority and a.block_count == b.block_count
  claim if (a.priority, a.block_count) > (b.priority, b.block_count) { a.outranks(b) }
  claim if is_tied
      and (Int(a.blueprint), a.low.x, a.low.y, a.low.z)
        < (Int(b.blueprint), b.low.x, b.low.y, b.low.z) {
    a.outranks(b)
  }

  claim if is_tied and a.blueprint == b.blueprint and a.low == b.low {
    a.outranks(b)
      == (a.pattern_index < b.pattern_index
        or (a.pattern_index == b.pattern_index and a.repeats < b.repeats))
  }
}

// Of two placements that differ in blueprint, position, pattern or repeats, exactly one wins.
pub proof fn priority_settles_every_pair(a: Placement, b: Placement) {
  claim not (a.outranks(b) and b.outranks(a))
  claim a.outranks(b)
    or b.outranks(a)
    or (a.blueprint == b.blueprint
      and a.low == b.low
      and a.pattern_index == b.pattern_index
      and a.repeats == b.repeats)
}

// Three placements can't each beat the next.
pub proof fn priority_has_no_cycle(a: Placement, b: Placement, c: Placement) {
  claim if a.outranks(b) and b.outranks(c) { a.outranks(c) }
}

// The quick searches choose between two fits as the priority does between their placements.
pub proof fn fits_keep_the_priority(catalog: Catalog, a: Fit, b: Fit) {
  require a.placement(catalog) returns _ and b.placement(catalog) returns _
  claim a.beats(b) == a.placement(catalog).outranks(b.placement(catalog))

  if a.rank == b.rank {
    (first, second) = (a.placement(catalog), b.placement(catalog))
    run.packing_keeps_order(a.repeats, first.repeats, b.repeats, second.repeats)
  }
}

// They do between a fit and a machine too, as long as that has a count for each of its stretches.
pub proof fn fits_meet_machines_by_the_priority(catalog: Catalog, fit: Fit, other: Placement) {
  require fit.placement(catalog) returns _ and fit.outranks(other) returns _
  require catalog.entries.get(Int(other.blueprint))?.drawing.stretches.size == other.repeats.size
  claim fit.outranks(other) == fit.placement(catalog).outranks(other)

  if fit.rank == other.rank() {
    (own, theirs) = (fit.placement(catalog).repeats, other.repeats)
    run.packing_keeps_order(fit.repeats, own, run.packed_list(theirs), theirs)
  }
}
