// Points and boxes. They're measured in whole numbers of the scan's own unit, such as millimeters.

// At a hundredth of a millimeter, this still reaches any place on a national survey grid. It's the
// most for which a ray's comparisons, which multiply three distances, fit in 128 bits.
pub const max_coordinate = 1 << 40

pub type Coordinate = Int where -max_coordinate <= it <= max_coordinate

// The difference between two coordinates.
pub type Offset = Int where -2 * max_coordinate <= it <= 2 * max_coordinate

pub data Point { x: Coordinate, y: Coordinate, z: Coordinate }

pub fn Point.new(x: Coordinate, y: Coordinate, z: Coordinate) -> Point { Point { x, y, z } }

internal spec fn Point.along(self, axis: Int) -> Int {
  if axis == 0 { @x } else if axis == 1 { @y } else { @z }
}

// Only the ratios matter, so scale a direction in floats by a million or so, and round it.
pub data Direction { x: Coordinate, y: Coordinate, z: Coordinate } where x != 0 or y != 0 or z != 0

// Returns none if all three are 0, or if one is too large to be a coordinate.
pub fn Direction.along(x: Int, y: Int, z: Int) -> Direction? {
  claim (result is not none) == (0 < max(x.abs(), max(y.abs(), z.abs())) <= max_coordinate)
  claim if result is some(direction) { direction.x == x and direction.y == y and direction.z == z }

  if x == 0 and y == 0 and z == 0 { return none }
  Direction { x: try Coordinate.of(x), y: try Coordinate.of(y), z: try Coordinate.of(z) }
}

// A box whose sides are parallel to the axes. It holds its low faces but not its high ones, so two
// boxes that only touch don't overlap. It can't be flat or inside out, since such a box would
// overlap nothing, and so be called clear anywhere.
pub data Cuboid { low: Point, high: Point }
  where low.x < high.x and low.y < high.y and low.z < high.z

// Returns the box between two opposite corners, in either order, or none if it would be flat.
pub fn Cuboid.between(a: Point, b: Point) -> Cuboid? {
  // A box that came out too small could be called clear where the real one doesn't fit.
  claim every point: Point {
    (result is some(box) and box.contains(point)) == every axis in 0..3 {
      (a.along(axis) <= point.along(axis)) != (b.along(axis) <= point.along(axis))
    }
  }

  if a.x == b.x or a.y == b.y or a.z == b.z { return none }

  Cuboid {
    low: Point(min(a.x, b.x), min(a.y, b.y), min(a.z, b.z)),
    high: Point(max(a.x, b.x), max(a.y, b.y), max(a.z, b.z)),
  }
}

pub fn Cuboid.contains(self, point: Point) -> Bool {
  @low.x <= point.x < @high.x and @low.y <= point.y < @high.y and @low.z <= point.z < @high.z
}

// Whether some point is in both boxes.
pub fn Cuboid.overlaps(self, other: Cuboid) -> Bool {
  claim result == any point: Point { @contains(point) and other.contains(point) }

  spec corner = Point(max(@low.x, other.low.x), max(@low.y, other.low.y), max(@low.z, other.low.z))
  prove (any point: Point { @contains(point) and other.contains(point) })
    == (@contains(corner) and other.contains(corner))
  @low.x < other.high.x
    and other.low.x < @high.x
    and @low.y < other.high.y
    and other.low.y < @high.y
    and @low.z < other.high.z
    and other.low.z < @high.z
}

// Returns the space that's in both boxes, if there is any.
pub fn Cuboid.intersection(self, other: Cuboid) -> Cuboid? {
  claim every point: Point {
    (result is some(both) and both.contains(point)) == (@contains(point) and other.contains(point))
  }

  if not @overlaps(other) { return none }

  Cuboid {
    low: Point(max(@low.x, other.low.x), max(@low.y, other.low.y), max(@low.z, other.low.z)),
    high: Point(min(@high.x, other.high.x), min(@high.y, other.high.y), min(@high.z, other.high.z)),
  }
}
