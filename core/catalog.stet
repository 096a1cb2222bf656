// The registered blueprints, with what's been worked out from each of them ahead of time.
import ./blueprint { Blueprint, Flaw }
import ./grid { Grid, Plane, Planes, air_plane }
import ./pattern { Pattern }
import ./route { Route }
import ./sieve { Sieve }
import ./solid { Solid }

pub type BlueprintId = index of Catalog.entries

pub data Entry {
  drawing: Blueprint,
  patterns: List<Pattern>,
  routes: List<Route>,
  sieve: Sieve,
  solid: Solid?,
  // By symbol.
  is_block: [Bool; 256],
  key_indexes: [u8; 256],
  // By the key's index, with air's after the legend's.
  planes: List<Plane>,
}

pub inline fn Entry.plane_of(self, symbol: u8) -> Plane { @planes[@key_indexes[symbol]] }

pub type Catalog {
  internal entries: List<Entry>,
  internal planes: Planes,
  internal solids: List<BlueprintId> = [],
  // For each material up to the highest that has any, the blueprints that it can be part of.
  internal users: List<List<BlueprintId>>,
}

pub fn Catalog.new() -> Catalog { Catalog { entries: [], planes: Planes.new(), users: [] } }

// Adds a blueprint. One that's refused changes nothing.
pub fn Catalog.register(edit self, take drawing: Blueprint) -> BlueprintId fails Flaw {
  blueprint.check(drawing)

  planes = drawing.legend.map(key => @planes.plane_for(key.any_of)) + [air_plane]
  var is_block = [false; 256], key_indexes = [u8(drawing.legend.size); 256]
  for index, key in drawing.legend {
    key_indexes[key.symbol] = u8(index)
    is_block[key.symbol] = blueprint.is_block(drawing, key.symbol)
  }

  patterns = pattern.patterns_of(drawing)
  routes = route.routes_for(drawing, patterns, edit @planes)
  sieve = Sieve.new(drawing, routes)
  solid = solid.solid_of(drawing, patterns, edit @planes)
  @entries.push(Entry { drawing, patterns, routes, sieve, solid, is_block, key_indexes, planes })

  id = BlueprintId.at(@entries, @entries.size - 1)
  if @entries[id].solid is not none { @solids.push(id) }
  for material in @entries[id].sieve.materials() {
    @users.grow_to(Int(material) + 1, [])
    @users[material].push(id)
  }

  id
}

pub fn Catalog.blueprint(self, id: BlueprintId) -> read Blueprint { @entries[id].drawing }

// Lists the blueprints in the order that they were registered.
pub fn Catalog.ids(self) -> List<BlueprintId> {
  List.filled_by(@entries.size, index => BlueprintId.at(@entries, index))
}

// Returns a world of air that keeps the planes that these blueprints need.
pub fn empty_grid(catalog: Catalog) -> Grid { Grid.new(catalog.planes) }
