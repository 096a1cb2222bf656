// The registered blueprints, with what's been worked out from each of them ahead of time.
import ./atlas
import ./blueprint { Blueprint, Flaw, Material }
import ./grid { Grid, Plane, Planes, air_plane }
import ./inks
import ./methods { EditMethod, HintMethod, Methods }
import ./mold { Molds }
import ./pattern { Pattern }
import ./placement { Rank }
import ./space { Bounds, Vector }
import ./template { Templates }

pub type BlueprintId = index of Catalog.entries

pub data Entry {
  drawing: Blueprint,
  patterns: Frozen<List<Pattern>>,
  for_edits: EditMethod,
  for_hints: HintMethod,
  // By symbol.
  is_block: [Bool; 256],
  key_indexes: [u8; 256],
  // By the key's index, with air's after the legend's.
  planes: List<Plane>,
  // The presence bits of the planes of blocks, and of those that `for_edits` can't do without.
  presence: u64,
  essentials: u64,
  // The largest size of each pattern. Those that are alike are listed once.
  largest_sizes: List<Vector>,
  // No placement has more blocks than this.
  most_blocks: Int,
}

fn Entry.new(
  take drawing: Blueprint,
  take patterns: Frozen<List<Pattern>>,
  take chosen: Methods,
  edit all_planes: Planes,
) -> Entry {
  planes = drawing.legend.map(key => all_planes.plane_for(key.any_of)) + [air_plane]
  var is_block = [false; 256], key_indexes = [u8(drawing.legend.size); 256]
  for index, key in drawing.legend {
    key_indexes[key.symbol] = u8(index)
    is_block[key.symbol] = blueprint.is_block(drawing, key.symbol)
  }

  var presence: u64 = 0, essentials: u64 = 0, largest_sizes = List<Vector>()
  for plane in planes {
    if not plane.allows_air { presence |= plane.presence_bit() }
  }

  for symbol in essential_symbols(chosen.for_edits, patterns[0]) {
    if is_block[symbol] { essentials |= planes[key_indexes[symbol]].presence_bit() }
  }

  for turned in patterns.value { largest_sizes.push_unique(turned.largest_size()) }
  most_blocks = patterns[0].most_copies_of(symbol => is_block[symbol])
  Methods { for_edits, for_hints } = take chosen
  Entry {
    drawing,
    patterns,
    for_edits,
    for_hints,
    is_block,
    key_indexes,
    planes,
    presence,
    essentials,
    largest_sizes,
    most_blocks,
  }
}

// The symbols that are in all that a method finds. For a hull that's a shell, which has to be kept
// before it has a spur, since placing a spur starts no search.
fn essential_symbols(method: EditMethod, drawn: Pattern) -> Set<u8> {
  var symbols = Set<u8>()
  drawn.each_cell(cell => {
    if drawn.is_always_built(cell) { symbols.add(drawn.symbol_at(cell)) }
  })

  // Which part is the spur may differ from one orientation to another.
  if method is :hulls(shape, _) {
    symbols.retain(symbol => shape.value.gauges.all(each => each.hull.symbols.has(symbol)))
  }

  symbols
}

pub inline fn Entry.plane_of(self, symbol: u8) -> Plane { @planes[@key_indexes[symbol]] }

// No placement is longer than this on any axis.
pub inline fn Entry.longest(self) -> Int {
  @largest_sizes[0].max() else panic("there are three axes")
}

// Whether `for_edits` can find anything to keep among chunks that have these presence bits.
pub fn Entry.may_be_found_in(self, presence: u64) -> Bool { @essentials & ~presence == 0 }

// The same for what meets a box. This is a quick test, by whole chunks.
pub fn Entry.may_reach(self, grid: Grid, box: Bounds) -> Bool {
  @longest() > atlas.view_reach
    or @may_be_found_in(grid.presence_within(box.widened(@longest() - 1)))
}

pub inline fn Entry.is_solid(self) -> Bool { @for_edits is :solid(_, _) }

pub inline fn Entry.is_grown(self) -> Bool { @for_edits is :growing(_, _) }

pub type Materials = Set<Material>

pub type Catalog {
  internal entries: List<Entry> = [],
  internal planes: Planes,
  templates: Templates,
  // The materials of the blueprints whose edits use the growing search.
  grown_from: Materials = Set(),
  // The blueprints whose matches aren't kept: those that are hunted, and those that are narrowed.
  internal solids: List<BlueprintId> = [],
  internal molded: List<(BlueprintId, Molds)> = [],
  // For each material up to the highest that has any, the blueprints that it can be part of.
  internal users: List<List<BlueprintId>> = [],
}

pub fn Catalog.new() -> Catalog { Catalog { planes: Planes.new(), templates: Templates.new() } }

// Adds a blueprint. One that's refused changes nothing.
pub fn Catalog.register(edit self, take drawing: Blueprint) -> BlueprintId fails Flaw {
  blueprint.check(drawing)
  inked = inks.inks_of(drawing, edit @planes)
  template = @templates.template_for(drawing, inked?.1)
  chosen = methods.choose(drawing, template, inked?.0, edit @planes)
  @add(Entry.new(drawing, template.patterns, chosen, edit @planes))
}

// Adds a blueprint that will be found by growing, whatever its shape. Tests hold the quick searches
// against that.
pub fn register_for_growing(edit catalog: Catalog, take drawing: Blueprint) -> BlueprintId
    fails Flaw {
  blueprint.check(drawing)
  patterns = pattern.patterns_of(drawing)
  chosen = methods.growing_for_both(drawing, patterns, edit catalog.planes)
  catalog.add(Entry.new(drawing, Frozen.of(patterns), chosen, edit catalog.planes))
}

fn Catalog.add(edit self, take entry: Entry) -> BlueprintId {
  @entries.push(entry)
  id = BlueprintId.at(@entries, @entries.size - 1)
  if @entries[id].is_solid() { @solids.push(id) }
  if @entries[id].for_edits is :narrowing(own, _) { @molded.push((id, own.molds)) }
  for material in materials_in(@entries[id].drawing) {
    @users.grow_to(Int(material) + 1, [])
    @users[material].push(id)
    if @entries[id].is_grown() { @grown_from.add(material) }
  }

  id
}

// The materials that some cell of a drawing allows.
fn materials_in(drawing: Blueprint) -> Materials {
  var materials = Set<Material>()
  for symbol in blueprint.symbols_in(drawing) {
    if blueprint.materials_for(drawing, symbol) is some(allowed) { materials.extend(allowed) }
  }

  materials
}

pub fn Catalog.blueprint(self, id: BlueprintId) -> read Blueprint { @entries[id].drawing }

// Lists the blueprints in the order that they were registered.
pub fn Catalog.ids(self) -> List<BlueprintId> {
  List.filled_by(@entries.size, index => BlueprintId.at(@entries, index))
}

// Returns what the ranks of a blueprint's placements have in common.
internal inline fn Catalog.base_rank(self, id: BlueprintId) -> Rank {
  priority = @entries[id].drawing.priority
  Rank { priority, block_count: 0, blueprint: id, low: [0; 3], pattern_index: 0 }
}

pub fn grown_from(catalog: Catalog) -> read Materials { catalog.grown_from }

// Returns some other material, if there is one.
pub fn never_grown_from(catalog: Catalog) -> Material? {
  for material in 0..=Int(u16.max_value()) {
    if not catalog.grown_from.has(Material(material)) { return Material(material) }
  }

  none
}

// Returns a world of air that keeps the planes that these blueprints need.
pub fn empty_grid(catalog: Catalog) -> Grid { Grid.new(catalog.planes) }
