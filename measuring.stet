// Turns a box's measurements and heading into a corner and edges in whole numbers.
//
// Rounding each edge tilts the faces, so they have to be moved out as well. A rounded vector is
// within 7/8 of a unit of the true one. The corner is rounded last, to put the middle in its place,
// so a point is off by at most that and half as much for each edge, which is under 2.2 units. Each
// face is moved out by 2.5, and so ends up between 0 and 5 units outside the true one.

import ./geometry { Direction, max_coordinate }
import ./vectors { Vector }

pub const max_measurement = 1_000_000

pub type Measurement = Int where 1 <= it <= max_measurement

// What's added to a measurement, half at each end.
const padding = 5

pub data Measurements {
  length: Measurement,
  width: Measurement,
  height: Measurement,
  heading: Direction,
} where heading.x != 0 or heading.y != 0

// An exact direction. `length` is rounded up, by less than one part in 2^37.
data Bearing { x: i128, y: i128, z: i128, length: i128 }

pub fn Measurements.corner_and_edges(self) -> (Vector, [Vector; 3]) {
  ahead = Bearing.of(@heading)
  left = Bearing.of(Direction { x: -@heading.y, y: @heading.x, z: 0 })
  up = ahead.cross(left)

  // With a level heading, nothing is rounded in z.
  height = if @heading.z == 0 { @height } else { @height + padding }
  (a, b, c) = (ahead.edge(@length + padding), left.edge(@width + padding), up.edge(height))

  // The middle is half of the true height from the anchor, and half of each edge from the corner.
  corner = Vector(
    nearest(up.x * @height - up.length * (a.x + b.x + c.x), 2 * up.length),
    nearest(up.y * @height - up.length * (a.y + b.y + c.y), 2 * up.length),
    nearest(up.z * @height - up.length * (a.z + b.z + c.z), 2 * up.length),
  )

  (corner, [a, b, c])
}

// The direction is scaled up first, so that rounding its length hardly matters.
fn Bearing.of(direction: Direction) -> Bearing {
  scale = max_coordinate / max(direction.x.abs(), max(direction.y.abs(), direction.z.abs()))
  long = Vector(direction.x * scale, direction.y * scale, direction.z * scale)
  square = long.dot(long)
  length = (2 * max_coordinate).partition_point(root => i128(root) * root < square)
  Bearing { x: long.x, y: long.y, z: long.z, length }
}

// The two have to be at right angles.
fn Bearing.cross(self, other: Bearing) -> Bearing {
  Bearing {
    x: @y * other.z - @z * other.y,
    y: @z * other.x - @x * other.z,
    z: @x * other.y - @y * other.x,
    length: @length * other.length,
  }
}

fn Bearing.edge(self, size: Int) -> Vector {
  Vector(nearest(@x * size, @length), nearest(@y * size, @length), nearest(@z * size, @length))
}

fn nearest(over: i128, under: i128) -> Int { Int((2 * over + under).floor_div(2 * under)) }
