// Steps from one place to another, in whole numbers of the scan's own unit.

import ./arrows { Arrow }
import ./geometry { Point }

pub data Vector { x: Int, y: Int, z: Int }

pub fn Vector.new(x: Int, y: Int, z: Int) -> Vector { Vector { x, y, z } }

internal spec fn Vector.along(self, axis: Int) -> Int {
  if axis == 0 { @x } else if axis == 1 { @y } else { @z }
}

// Whether none of its numbers is further than `limit` from zero.
internal fn Vector.is_within(self, limit: Size) -> Bool {
  -limit <= @x <= limit and -limit <= @y <= limit and -limit <= @z <= limit
}

internal inline fn Vector.dot(self, other: Vector) -> i128 {
  claim result == Arrow.of(self).dot(Arrow.of(other))

  i128(@x) * other.x + i128(@y) * other.y + i128(@z) * other.z
}

internal fn Vector.cross(self, other: Vector) -> Vector {
  claim Arrow.of(result) == Arrow.of(self).cross(Arrow.of(other))

  Vector(@y * other.z - @z * other.y, @z * other.x - @x * other.z, @x * other.y - @y * other.x)
}

internal fn Vector.reversed(self) -> Vector { Vector(-@x, -@y, -@z) }

// The step from (0, 0, 0) to a point.
internal inline fn Vector.to(point: Point) -> Vector { Vector(point.x, point.y, point.z) }
