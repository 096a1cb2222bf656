// The registered blueprints, with what's been worked out from each of them ahead of time.
import ./atlas
import ./blueprint { Blueprint, Flaw, Material }
import ./fitout
import ./gauge { Gauge }
import ./grid { Grid, Plane, Planes, air_plane }
import ./horizon { Floors }
import ./hull { Hull }
import ./inks { Inking, Inks }
import ./looks { Looks }
import ./mold { Mold }
import ./pattern { Pattern }
import ./placement { Rank }
import ./route { Route }
import ./sieve { Sieve }
import ./small { Small }
import ./solid { Solid }
import ./space { Bounds, Vector }

pub type BlueprintId = index of Catalog.entries

// The common shapes each have a quick search of their own. Any blueprint can be found by growing.
pub type Method =
  | solid(Solid, Inks)
  | small(Frozen<Small>, Inks)
  | hulls(Frozen<Hulls>, Inks)
  // A hull with fittings that has molds, and so needs no tables here.
  | fitted
  | growing(Growing)

// There are looks for each gauge.
pub data Hulls { gauges: List<Gauge>, looks: List<Looks>, floors: Floors, tip_floor: Int }

pub data Growing { routes: List<Route>, sieve: Sieve }

// A hull with fittings has a search of its own for near misses.
pub data Fitted {
  shape: Hulls,
  inks: Inks,
  lenient_inks: Inks,
  // The most that any gauge has.
  slack: Int,
  // The plane and the least height of a spur that's made of blocks.
  shortest_spur: (Plane, Int)?,
}

pub data Entry {
  drawing: Blueprint,
  patterns: Frozen<List<Pattern>>,
  inking: Inking?,
  method: Method,
  fitted: Fitted?,
  // If it has a mold for each pattern, its matches are hunted for, and its method only serves near
  // misses.
  molds: List<Mold>?,
  // By symbol.
  is_block: [Bool; 256],
  key_indexes: [u8; 256],
  // By the key's index, with air's after the legend's.
  planes: List<Plane>,
  // The presence bits of the planes of blocks, and of those that its method can't do without.
  presence: u64,
  essentials: u64,
  // The largest size of each pattern. Those that are alike are listed once.
  largest_sizes: List<Vector>,
  // No placement has more blocks than this.
  most_blocks: Int,
}

pub inline fn Entry.plane_of(self, symbol: u8) -> Plane { @planes[@key_indexes[symbol]] }

// No placement is longer than this on any axis.
pub inline fn Entry.longest(self) -> Int {
  @largest_sizes[0].max() else panic("there are three axes")
}

// Whether its method can find anything to keep among chunks that have these presence bits.
pub fn Entry.may_be_found_in(self, presence: u64) -> Bool { @essentials & ~presence == 0 }

// The same for what meets a box. This is a quick test, by whole chunks.
pub fn Entry.may_reach(self, grid: Grid, box: Bounds) -> Bool {
  @longest() > atlas.view_reach
    or @may_be_found_in(grid.presence_within(box.widened(@longest() - 1)))
}

pub inline fn Entry.is_solid(self) -> Bool { @method is :solid(_, _) }

pub inline fn Entry.inks(self) -> Inks? {
  if @method is :solid(_, inks) | :small(_, inks) | :hulls(_, inks) { inks } else { none }
}

// Returns the inks that a search with this budget needs loaded.
pub inline fn Entry.inks_within(self, budget: Int) -> Inks? {
  if budget > 0 and @fitted is some(fitted) { fitted.lenient_inks } else { @inks() }
}

pub type Materials = Set<Material>

pub type Catalog {
  internal entries: List<Entry> = [],
  internal planes: Planes,
  // The materials of the blueprints that are found by growing.
  grown_from: Materials = Set(),
  // The solids, and the blueprints that have molds.
  internal hunted: List<BlueprintId> = [],
  // For each material up to the highest that has any, the blueprints that it can be part of.
  internal users: List<List<BlueprintId>> = [],
}

pub fn Catalog.new() -> Catalog { Catalog { planes: Planes.new() } }

// Adds a blueprint. One that's refused changes nothing.
pub fn Catalog.register(edit self, take drawing: Blueprint) -> BlueprintId fails Flaw {
  @add(drawing, true)
}

// Adds a blueprint that will be found by growing, whatever its shape. Tests hold the quick searches
// against that.
pub fn register_for_growing(edit catalog: Catalog, take drawing: Blueprint) -> BlueprintId
    fails Flaw {
  catalog.add(drawing, false)
}

fn Catalog.add(edit self, take drawing: Blueprint, may_be_quick: Bool) -> BlueprintId fails Flaw {
  blueprint.check(drawing)
  entry = @entry_for(drawing, may_be_quick)
  @entries.push(entry)

  id = BlueprintId.at(@entries, @entries.size - 1)
  if @entries[id].is_solid() or @entries[id].molds is not none { @hunted.push(id) }
  for material in materials_in(@entries[id].drawing) {
    @users.grow_to(Int(material) + 1, [])
    @users[material].push(id)
    if @entries[id].method is :growing(_) { @grown_from.add(material) }
  }

  id
}

fn Catalog.entry_for(edit self, take drawing: Blueprint, may_be_quick: Bool) -> Entry {
  planes = drawing.legend.map(key => @planes.plane_for(key.any_of)) + [air_plane]
  var is_block = [false; 256], key_indexes = [u8(drawing.legend.size); 256]
  for index, key in drawing.legend {
    key_indexes[key.symbol] = u8(index)
    is_block[key.symbol] = blueprint.is_block(drawing, key.symbol)
  }

  // Blueprints that only differ in their materials, as tiers do, share what they can.
  inked = if may_be_quick { inks.inks_of(drawing, edit @planes) } else { none }
  inking = inked?.1
  twin = @entries.first_where(other => other.is_twin_of(drawing, inking))
  patterns = twin?.patterns else Frozen.of(pattern.patterns_of(drawing))
  quick = if twin?.method is some(:small(shape, _)) and inked is some((inks, _)) {
    some(Method.small(shape, inks))
  } else if twin?.method is some(:hulls(shape, _)) and inked is some((inks, _)) {
    some(Method.hulls(shape, inks))
  } else {
    quick_method_for(drawing, patterns.value, inked, edit @planes)
  }

  fitted = if may_be_quick {
    fitted_for(drawing, patterns.value, quick, edit @planes)
  } else {
    none
  }

  var molds: List<Mold>? = none
  if needs_molds(drawing, patterns.value, quick, fitted) {
    molds = patterns.value.map(turned => mold.mold_of(drawing, turned, edit @planes))
  }

  method = quick
    else (if molds is none { growing_for(drawing, patterns.value, edit @planes) } else { :fitted })

  var presence: u64 = 0, largest_sizes = List<Vector>()
  for plane in planes {
    if not plane.allows_air { presence |= plane.presence_bit() }
  }

  var essentials: u64 = 0
  for symbol in essential_symbols(method, patterns[0]) {
    if is_block[symbol] { essentials |= planes[key_indexes[symbol]].presence_bit() }
  }

  most_blocks = patterns[0].most_copies_of(symbol => is_block[symbol])
  for turned in patterns.value { largest_sizes.push_unique(turned.largest_size()) }
  Entry {
    drawing,
    patterns,
    inking,
    method,
    fitted,
    molds,
    is_block,
    key_indexes,
    planes,
    presence,
    essentials,
    largest_sizes,
    most_blocks,
  }
}

// Growing starts from each cell of each pattern, so it's slow for more than this, as a room that's
// drawn at full size has.
const most_cells_to_grow_from = 8192

fn needs_molds(drawing: Blueprint, patterns: [Pattern], quick: Method?, fitted: Fitted?) -> Bool {
  if quick is some(:hulls(shape, _)) {
    return shape.value.gauges.any(each => each.is_misled_by_ground(drawing))
  }

  fitted is some(found)
    and (patterns.size * patterns[0].symbols.size > most_cells_to_grow_from
      or found.shape.gauges.any(each => each.is_misled_by_ground(drawing)))
}

// The symbols that are in all that a method finds. For a hull that's a shell, which has to be kept
// before it has a spur, since placing a spur starts no search.
fn essential_symbols(method: Method, drawn: Pattern) -> Set<u8> {
  var symbols = Set<u8>()
  drawn.each_cell(cell => {
    if drawn.is_always_built(cell) { symbols.add(drawn.symbol_at(cell)) }
  })

  // Which part is the spur may differ from one orientation to another.
  if method is :hulls(shape, _) {
    symbols.retain(symbol => shape.value.gauges.all(each => each.hull.symbols.has(symbol)))
  }

  symbols
}

pub fn Entry.is_twin_of(self, other: Blueprint, inking: Inking?) -> Bool {
  (@drawing.upright, @drawing.mirrors) == (other.upright, other.mirrors)
    and @drawing.layers == other.layers
    and @drawing.stretches == other.stretches
    and @inking == inking
}

fn quick_method_for(
  drawing: Blueprint,
  patterns: [Pattern],
  inked: (Inks, Inking)?,
  edit planes: Planes,
) -> Method? {
  (inks, inking) = try inked
  if small.small_of(patterns, inking) is some(shape) { return :small(Frozen.of(shape), inks) }
  if solid.solid_of(drawing, patterns, edit planes) is some(shape) { return :solid(shape, inks) }
  hulls = try hull.hulls_of(patterns, inking)
  :hulls(Frozen.of(tables_for(hulls, inking)), inks)
}

fn growing_for(drawing: Blueprint, patterns: [Pattern], edit planes: Planes) -> Method {
  routes = route.routes_for(drawing, patterns, edit planes)
  :growing(Growing { sieve: Sieve.new(drawing, routes), routes })
}

fn tables_for(hulls: [Hull], inking: Inking) -> Hulls {
  gauges = hulls.map(found => gauge.gauge_for(found, inking))
  (floors, tip_floor) = (horizon.floors_for(gauges), horizon.tip_floor(gauges))
  Hulls { gauges, looks: gauges.map(Looks.new), floors, tip_floor }
}

// With more hulls than this to search for, a near miss may take too long.
const most_unfitted_hulls = 8

fn fitted_for(
  drawing: Blueprint,
  patterns: [Pattern],
  quick: Method?,
  edit planes: Planes,
) -> Fitted? {
  unfitted_hulls: Int? = match quick {
    none => none
    some(:hulls(shape, _)) if shape.value.gauges.size > most_unfitted_hulls =>
      shape.value.gauges.size
    some(_) => return none
  }

  found = try fitout.hulls_of(drawing, patterns, edit planes)
  shape = tables_for(found.hulls, found.inking)

  // A hull with fittings on its corners can be seen as one without fittings too, but few
  // orientations share that. It only gains from their sharing one if its walls rule out most sizes.
  if unfitted_hulls is some(count)
      and not (4 * shape.gauges.size <= count and shape.gauges[0].is_enclosed()) {
    return none
  }

  Fitted {
    slack: shape.gauges.map(each => each.slack).max() else panic("there's a hull"),
    shortest_spur: fitout.shortest_spur(found.hulls),
    shape,
    inks: found.inks,
    lenient_inks: found.lenient_inks,
  }
}

// The materials that some cell of a drawing allows.
fn materials_in(drawing: Blueprint) -> Materials {
  var materials = Set<Material>()
  for symbol in blueprint.symbols_in(drawing) {
    if blueprint.materials_for(drawing, symbol) is some(allowed) { materials.extend(allowed) }
  }

  materials
}

pub fn Catalog.blueprint(self, id: BlueprintId) -> read Blueprint { @entries[id].drawing }

// Lists the blueprints in the order that they were registered.
pub fn Catalog.ids(self) -> List<BlueprintId> {
  List.filled_by(@entries.size, index => BlueprintId.at(@entries, index))
}

// Returns what the ranks of a blueprint's placements have in common.
internal inline fn Catalog.base_rank(self, id: BlueprintId) -> Rank {
  priority = @entries[id].drawing.priority
  Rank { priority, block_count: 0, blueprint: id, low: [0; 3], pattern_index: 0 }
}

pub fn grown_from(catalog: Catalog) -> read Materials { catalog.grown_from }

// Returns some other material, if there is one.
pub fn never_grown_from(catalog: Catalog) -> Material? {
  for material in 0..=Int(u16.max_value()) {
    if not catalog.grown_from.has(Material(material)) { return Material(material) }
  }

  none
}

// Returns a world of air that keeps the planes that these blueprints need.
pub fn empty_grid(catalog: Catalog) -> Grid { Grid.new(catalog.planes) }
