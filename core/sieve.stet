// Rules out nearly all the ways that a block could be part of a blueprint, before any search.
//
// An anchor is a cell that a search can start from. Each anchor has a bit in a table, which
// says what it allows in the 3x3x3 blocks around it. So a few ANDs test 64 anchors.
import ./blueprint { Blueprint, Material }
import ./grid { Around, around_index }
import ./pattern { Pattern }
import ./plan { Plan }
import ./route { Route }
import ./space { AxisIndex, Vector }

// `axes` is the order in which a search from this cell should take the axes.
pub data Anchor { route_index: Size, cell: Vector, axes: [AxisIndex; 3] }

// The offsets to test: the block itself, and then the nearest ones first, since they say the most.
const probes: List<Vector> = probes_by_distance()

fn probes_by_distance() -> List<Vector> {
  var offsets = List<Vector>()
  space.each_between([-1; 3], [1; 3], offset => offsets.push(offset))
  offsets.sorted_by(offset => offset.count(n => n != 0))
}

const probe_indexes: List<Int> = probes.map(around_index)

pub type Sieve {
  anchors: List<Anchor>,
  kinds: Kinds,
  // By word of anchors, then by probe and then by kind: the anchors that allow that kind there.
  allowed: List<u64>,
}

// Materials are of one kind if the same symbols allow them. Kind 0 is for those that none allows.
type Kinds { by_material: List<u32>, symbols: List<List<u8>> }

fn Kinds.of(self, material: Material) -> Int { @by_material.get(material) else 0 }

fn kinds_in(drawing: Blueprint) -> Kinds {
  var symbols_of = Map<Material, List<u8>>()
  symbols_of[blueprint.air] = [blueprint.air_symbol]
  for key in drawing.legend {
    for material in key.any_of {
      symbols_of.get_or_insert(material, []).push_unique(key.symbol)
    }
  }

  var kinds = Kinds { by_material: [], symbols: [[]] }
  for material, symbols in symbols_of {
    kinds.symbols.push_unique(symbols)
    kinds.by_material.grow_to(Int(material) + 1, 0)
    kinds.by_material[material] = u32(kinds.symbols.find(symbols) else panic("it was just added"))
  }

  kinds
}

pub fn Sieve.new(drawing: Blueprint, routes: [Route]) -> Sieve {
  var anchors = List<Anchor>()
  for route_index, route in routes {
    for cell in route.starts {
      anchors.push(Anchor { route_index, cell, axes: axes_by_variety(route.outline.pattern, cell) })
    }
  }

  // This lets the first probe rule out whole words.
  anchors.sort_by(anchor => routes[anchor.route_index].outline.pattern.symbol_at(anchor.cell))

  kinds = kinds_in(drawing)
  kind_count = kinds.symbols.size
  var allowed = List.filled(anchors.size.ceil_div(64) * probes.size * kind_count, u64(0))
  for index, anchor in anchors {
    route = routes[anchor.route_index]
    for probe, offset in probes {
      first = (index / 64 * probes.size + probe) * kind_count
      each_symbol_beside(route.outline.pattern, route.plan, anchor.cell, offset, symbol => {
        for kind, symbols in kinds.symbols {
          if symbol == blueprint.ignored_symbol or symbols.has(symbol) {
            allowed[first + kind] |= u64(1) << (index % 64)
          }
        }
      })
    }
  }

  Sieve { anchors, kinds, allowed }
}

// The line through a cell that has the most different symbols is the likeliest to show a misfit, so
// a search that starts along it fails before it has branched much.
fn axes_by_variety(pattern: Pattern, cell: Vector) -> [AxisIndex; 3] {
  var axes: [AxisIndex; 3] = [0, 1, 2]
  axes.sort_by(axis => {
    var symbols = List<u8>(), at = cell, ignored = 0
    for slice in 0..pattern.tracks[axis].slice_count {
      at[axis] = slice
      symbol = pattern.symbol_at(at)
      if symbol != blueprint.ignored_symbol { symbols.push_unique(symbol) } else { ignored += 1 }
    }

    (-symbols.size, ignored, pattern.tracks[axis].bands.size)
  })

  axes
}

// Visits each symbol that can lie at an offset from a cell, at some size. Anything may lie outside
// the machine.
fn each_symbol_beside(pattern: Pattern, plan: Plan, cell: Vector, offset: Vector, visit: fn(u8)) {
  each_slice_beside(plan, 0, cell, offset, x => {
    each_slice_beside(plan, 1, cell, offset, y => {
      each_slice_beside(plan, 2, cell, offset, z => {
        beside = [x, y, z]
        is_inside = [0, 1, 2].all(axis => 0 <= beside[axis] < plan.slices[axis].size)
        visit(if is_inside { pattern.symbol_at(beside) } else { blueprint.ignored_symbol })
      })
    })
  })
}

fn each_slice_beside(plan: Plan, axis: Int, cell: Vector, offset: Vector, visit: fn(Int)) {
  if offset[axis] == 0 { return visit(cell[axis]) }
  for slice in plan.slices[axis][cell[axis]].neighbors[Int(offset[axis] > 0)] { visit(slice) }
}

fn Sieve.allowed_at(self, word: Int, probe: Int, material: Material) -> u64 {
  @allowed[(word * probes.size + probe) * @kinds.symbols.size + @kinds.of(material)]
}

// Visits the anchors that may fit the blocks around a position, and didn't allow `previous` there.
pub fn Sieve.each_new_fit(self, around: Around, previous: Material, visit: fn(Anchor)) {
  for word in 0..@anchors.size.ceil_div(64) {
    var fits = ~@allowed_at(word, 0, previous)
    for probe, index in probe_indexes {
      fits &= @allowed_at(word, probe, around[index])
      if fits == 0 { break }
    }

    @each_anchor_in(word, fits, visit)
  }
}

// Visits the anchors that may have no more than `budget` misfits among the blocks around a
// position.
pub fn Sieve.each_near_fit(self, around: Around, budget: Size, visit: fn(Anchor)) {
  most = min(budget, probes.size)
  for word in 0..@anchors.size.ceil_div(64) {
    // For each number, the anchors that have no more misfits than that so far.
    var within = [u64.max_value() >> max(0, (word + 1) * 64 - @anchors.size); 28]
    for probe, index in probe_indexes {
      fits = @allowed_at(word, probe, around[index])
      for misfits in reverse 0..most {
        within[misfits + 1] = (within[misfits + 1] & fits) | within[misfits]
      }

      within[0] &= fits
      if within[most] == 0 { break }
    }

    @each_anchor_in(word, within[most], visit)
  }
}

fn Sieve.each_anchor_in(self, word: Int, bits: u64, visit: fn(Anchor)) {
  var left = bits
  while left != 0 {
    visit(@anchors[word * 64 + left.trailing_zeros()])
    left &= left - 1
  }
}
