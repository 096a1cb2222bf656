// The cubes of 16 blocks each way that a game loads and unloads, and which of them are loaded.
import ./atlas { Atlas, unlisted }
import ./space { Bounds, Point, Vector, by_axis }

// A section's place on one axis. These cover just the world's coordinates.
pub type SectionCoordinate = Int where -(1 << 27) <= it < 1 << 27

// Section (1, 0, -1) runs from (16, 0, -16) to (31, 15, -1).
pub data Section { x: SectionCoordinate, y: SectionCoordinate, z: SectionCoordinate }

pub fn Section.new(x: SectionCoordinate, y: SectionCoordinate, z: SectionCoordinate) -> Section {
  Section { x, y, z }
}

pub fn Section.containing(at: Point) -> Section { Section(at.x >> 4, at.y >> 4, at.z >> 4) }

fn Section.position(self) -> Vector { [@x, @y, @z] }

pub fn bounds_of(section: Section) -> Bounds { cube_at(section.position()) }

fn cube_at(position: Vector) -> Bounds {
  low = by_axis(axis => position[axis] * 16)
  Bounds { low, high: by_axis(axis => low[axis] + 15) }
}

inline fn position_of(at: Vector) -> Vector { [at[0] >> 4, at[1] >> 4, at[2] >> 4] }

// The atlas lists the sections that aren't as they started, by their own positions.
pub type Loaded { at_first: Bool, changed: Atlas }

pub fn Loaded.new(at_first: Bool) -> Loaded { Loaded { at_first, changed: Atlas.new() } }

// A game that never unloads pays for no more than this test.
pub inline fn Loaded.is_everything(self) -> Bool { @at_first and @changed.is_empty() }

fn Loaded.has_position(self, position: Vector) -> Bool {
  (@changed.get(position) == unlisted) == @at_first
}

pub fn Loaded.has_section(self, section: Section) -> Bool { @has_position(section.position()) }

pub inline fn Loaded.has(self, at: Vector) -> Bool {
  claim result == @includes(at)

  @is_everything() or @has_position(position_of(at))
}

// The same, for claims.
pub spec fn Loaded.includes(self, at: Vector) -> Bool {
  (@changed.number_of(position_of(at)) == unlisted) == @at_first
}

pub inline fn Loaded.has_chunk(self, chunk: Vector) -> Bool {
  @has(by_axis(axis => chunk[axis] * 8))
}

// Whether a box has a part in an unloaded section that passes a test.
pub inline fn Loaded.lacks_any(self, box: Bounds, matters: fn(Bounds) -> Bool) -> Bool {
  if @is_everything() { return false }
  Bounds { low: position_of(box.low), high: position_of(box.high) }.any(position => {
    not @has_position(position) and matters(box.common_with(cube_at(position)))
  })
}

// Loads a section that's unloaded, or unloads one that's loaded.
pub fn Loaded.toggle(edit self, section: Section) {
  position = section.position()
  if @changed.get(position) == unlisted {
    @changed.add(position, 1)
  } else {
    @changed.remove(position)
  }
}
