// The few sets of materials that a blueprint uses, numbered so that blueprints that only differ in
// their materials can share their tables.
import ./blueprint { Blueprint }
import ./grid { Plane, Planes, air_plane }

pub const max_inks = 4

// One of a blueprint's sets of materials. Ink 0 is always air alone.
pub type Ink = Int where 0 <= it < max_inks

pub data Inks {
  planes: [Plane; max_inks],
  count: Int where 1 <= it <= max_inks,
  // The presence bits of the planes of blocks.
  presence: u64,
}

// What a drawing's symbols mean, apart from the materials.
pub data Inking { by_symbol: List<(u8, Ink)>, is_block: [Bool; max_inks] }

pub fn Inking.ink_of(self, symbol: u8) -> Ink? {
  @by_symbol.first_where(pair => pair.0 == symbol)?.1
}

pub fn Inking.is_block_symbol(self, symbol: u8) -> Bool {
  @ink_of(symbol) is some(ink) and @is_block[ink]
}

// Returns none if the drawing uses too many sets.
pub fn inks_of(drawing: Blueprint, edit planes: Planes) -> (Inks, Inking)? {
  inks_among(
    drawing,
    symbol => drawing.layers.any(layer => layer.any(row => row.bytes.has(symbol))),
    edit planes,
  )
}

// The same for just some of its symbols.
pub fn inks_among(
  drawing: Blueprint,
  is_used: fn(u8) -> Bool,
  edit planes: Planes,
) -> (Inks, Inking)? {
  var inks = Inks { planes: [air_plane; max_inks], count: 1, presence: 0 }
  var inking = Inking { by_symbol: [(blueprint.air_symbol, 0)], is_block: [false; max_inks] }
  for key in drawing.legend {
    if not is_used(key.symbol) { continue }
    plane = planes.plane_for(key.any_of)
    ink = try Ink.of(inks.planes[..inks.count].find(plane) else inks.count)
    inks.planes[ink] = plane
    inks.count = max(inks.count, ink + 1)
    inking.by_symbol.push((key.symbol, ink))
    inking.is_block[ink] = blueprint.is_block(drawing, key.symbol)
    if inking.is_block[ink] { inks.presence |= plane.presence_bit() }
  }

  (inks, inking)
}

// Returns the inks in which the first block of each pair of symbols also allows the second's
// materials.
pub fn Inks.also_allowing(
  self,
  drawing: Blueprint,
  inking: Inking,
  pairs: [(u8, u8)],
  edit planes: Planes,
) -> Inks {
  var wider = self
  for ink in 1..@count {
    symbols = pairs.filter(pair => inking.ink_of(pair.0) == ink).flat_map(((a, b)) => [a, b])
    keys = drawing.legend.filter(key => symbols.has(key.symbol))
    if keys.is_empty() { continue }
    wider.planes[ink] = planes.plane_for(keys.flat_map(key => key.any_of))
    wider.presence |= wider.planes[ink].presence_bit()
  }

  wider
}
