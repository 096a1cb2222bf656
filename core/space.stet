// Positions and orientations. x runs east, y runs up and z runs south.

pub const min_coordinate = -(1 << 31)
pub const max_coordinate = (1 << 31) - 1

pub type Coordinate = Int where min_coordinate <= it <= max_coordinate
pub data Point { x: Coordinate, y: Coordinate, z: Coordinate }

// A position or a size, in the form that a loop over the axes can index.
pub type Vector = [Int; 3]
pub type AxisIndex = Int where 0 <= it < 3

// A side of a box is twice its axis, plus 1 for the high side.
pub type Side = Int where 0 <= it < 6

pub inline fn outward(side: Side) -> Int { (side & 1) * 2 - 1 }

pub fn Point.new(x: Coordinate, y: Coordinate, z: Coordinate) -> Point { Point { x, y, z } }

pub fn vector_of(point: Point) -> Vector { [point.x, point.y, point.z] }

pub fn point_of(vector: Vector) -> Point { Point(vector[0], vector[1], vector[2]) }

pub fn by_axis<T>(value_for: fn(AxisIndex) -> T) -> [T; 3] {
  [value_for(0), value_for(1), value_for(2)]
}

pub type Axis = x | y | z

pub table Direction | axis: Axis | sign: Int {
  east              | :x         | 1
  west              | :x         | -1
  up                | :y         | 1
  down              | :y         | -1
  south             | :z         | 1
  north             | :z         | -1
}

// Says which way each of a blueprint's axes points in the world.
pub data Orientation { x: Direction, y: Direction, z: Direction }

pub fn Orientation.direction_of(self, axis: Axis) -> Direction {
  match axis {
    :x => @x
    :y => @y
    :z => @z
  }
}

// Whether this shows the blueprint's mirror image, which no rotation does.
pub fn Orientation.is_mirrored(self) -> Bool {
  keeps_axis_order = Int(@y.axis) == (Int(@x.axis) + 1) % 3
  keeps_axis_order != (@x.sign * @y.sign * @z.sign == 1)
}

// Lists the 24 rotations, starting with the blueprint as it's drawn, and then their mirror images.
pub fn all_orientations() -> List<Orientation> {
  var found = List<Orientation>()
  for x in Direction.all {
    for y in Direction.all {
      for z in Direction.all {
        if x.axis != y.axis and y.axis != z.axis and z.axis != x.axis {
          found.push(Orientation { x, y, z })
        }
      }
    }
  }

  found.sorted_by(orientation => orientation.is_mirrored())
}

// Visits each position from `low` to `high`, both included, a layer at a time from the bottom.
pub fn each_between(low: Vector, high: Vector, visit: fn(Vector)) {
  for y in low[1]..=high[1] {
    for z in low[2]..=high[2] {
      for x in low[0]..=high[0] { visit([x, y, z]) }
    }
  }
}

// A box of blocks. Both corners are in it, unless it's empty.
pub data Bounds { low: Vector, high: Vector }

pub inline fn Bounds.is_empty(self) -> Bool {
  (@low[0] > @high[0]) | (@low[1] > @high[1]) | (@low[2] > @high[2])
}

pub inline fn Bounds.common_with(self, other: Bounds) -> Bounds {
  Bounds {
    low: by_axis(axis => max(@low[axis], other.low[axis])),
    high: by_axis(axis => min(@high[axis], other.high[axis])),
  }
}

pub inline fn Bounds.meets(self, other: Bounds) -> Bool { not @common_with(other).is_empty() }

pub inline fn Bounds.has(self, at: Vector) -> Bool {
  claim result == every axis in 0..3 { @low[axis] <= at[axis] <= @high[axis] }

  @meets(Bounds { low: at, high: at })
}

pub inline fn Bounds.length(self, axis: AxisIndex) -> Int { @high[axis] - @low[axis] + 1 }

pub inline fn Bounds.volume(self) -> Int { @length(0) * @length(1) * @length(2) }

pub inline fn Bounds.contains(self, other: Bounds) -> Bool { @has(other.low) and @has(other.high) }

pub inline fn Bounds.any(self, passes: fn(Vector) -> Bool) -> Bool {
  for y in @low[1]..=@high[1] {
    for z in @low[2]..=@high[2] {
      for x in @low[0]..=@high[0] {
        if passes([x, y, z]) { return true }
      }
    }
  }

  false
}

pub const whole_world = Bounds { low: [min_coordinate; 3], high: [max_coordinate; 3] }

// The bits from `first` to `last`, both included.
pub inline fn span(first: Int, last: Int) -> u64 { (u64(2) <<% last) -% (u64(1) << first) }

// Visits the position of each bit that's set, from the lowest.
pub inline fn each_bit(bits: u64, visit: fn(Int)) {
  var left = bits
  while left != 0 {
    visit(left.trailing_zeros())
    left &= left - 1
  }
}

// Returns how far another box's side has to move outward from `edge` to reach this one.
pub inline fn Bounds.distance_beyond(self, side: Side, edge: Int) -> Int {
  if side & 1 == 1 { @low[side / 2] - edge } else { edge - @high[side / 2] }
}

// Moves one side outward.
pub inline fn Bounds.grown(self, side: Side, by: Int) -> Bounds {
  Bounds {
    low: by_axis(axis => @low[axis] - (if side == axis * 2 { by } else { 0 })),
    high: by_axis(axis => @high[axis] + (if side == axis * 2 + 1 { by } else { 0 })),
  }
}

// Moves every side outward.
pub inline fn Bounds.widened(self, by: Int) -> Bounds {
  Bounds { low: by_axis(axis => @low[axis] - by), high: by_axis(axis => @high[axis] + by) }
}

// Moves the whole box toward one side.
pub inline fn Bounds.shifted(self, side: Side, by: Int) -> Bounds {
  @grown(side, by).grown(side ^ 1, -by)
}

// Returns the smallest box that has both.
pub inline fn Bounds.joined_with(self, other: Bounds) -> Bounds {
  Bounds {
    low: by_axis(axis => min(@low[axis], other.low[axis])),
    high: by_axis(axis => max(@high[axis], other.high[axis])),
  }
}
