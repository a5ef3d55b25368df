// Turns a box's measurements and heading into a corner and edges in whole numbers.
//
// Rounding each edge tilts the faces, so they have to be moved out as well. A rounded vector is
// within 7/8 of a unit of the true one. The corner is rounded last, to put the middle in its place,
// so a point is off by at most that and half as much for each edge, which is under 2.2 units. Each
// face is moved out by 2.5, and so ends up between 0 and 5 units outside the true one.
//
// With a heading along x or y nothing tilts, so there's no padding, and each corner is just rounded
// outward.

import ./arrows { Arrow, dots_a_mix, mix }
import ./geometry { Coordinate, Direction, max_coordinate }
import ./proofs/separation { Shares }
import ./vectors { Vector }

part proofs/measuring

pub const max_measurement = 1_000_000

pub type Measurement = Int where 1 <= it <= max_measurement

// What's added to a measurement, half at each end.
const padding = 5

pub data Measurements {
  length: Measurement,
  width: Measurement,
  height: Measurement,
  heading: Direction,
} where heading.x != 0 or heading.y != 0

// The point `over / under`, as an offset from the anchor.
spec data ExactPoint { over: Arrow, under: Int }

spec fn Measurements.ahead(self) -> Arrow { Arrow { x: @heading.x, y: @heading.y, z: @heading.z } }
spec fn Measurements.left(self) -> Arrow { Arrow { x: -@heading.y, y: @heading.x, z: 0 } }
spec fn Measurements.up(self) -> Arrow { @ahead().cross(@left()) }

// Whether a point is in the true box, or on its surface.
spec fn Measurements.holds(self, point: ExactPoint) -> Bool {
  point.under > 0
    and goes_at_most(point.over.times(2), @ahead(), @length * point.under)
    and goes_at_most(point.over.times(2), @left(), @width * point.under)
    and goes_at_most(point.over, @up(), @height * point.under)
    and @up().dot(point.over) >= 0
}

// Whether an arrow goes no further than `limit` either way along an axis. Both sides are squared,
// so that there's no root to round.
spec fn goes_at_most(arrow: Arrow, axis: Arrow, limit: Int) -> Bool {
  opaque

  claim result or not arrow.is_zero()

  axis.dot(arrow) * axis.dot(arrow) <= limit * limit * axis.dot(axis)
}

// Whether each point of the true box is the corner, plus from none to all of each edge.
pub spec fn Measurements.is_held_by(self, corner: Vector, edges: [Vector; 3]) -> Bool {
  opaque
  (a, b, c) = (Arrow.of(edges[0]), Arrow.of(edges[1]), Arrow.of(edges[2]))
  every point: ExactPoint {
    if @holds(point) {
      any shares: Shares { shares_lead_to(point, shares, Arrow.of(corner), a, b, c) }
    }
  }
}

spec fn shares_lead_to(
  point: ExactPoint,
  shares: Shares,
  corner: Arrow,
  a: Arrow,
  b: Arrow,
  c: Arrow,
) -> Bool {
  opaque
  whole = shares.whole
  whole > 0
    and 0 <= shares.a <= whole
    and 0 <= shares.b <= whole
    and 0 <= shares.c <= whole
    and corner.times(whole).plus(sum_of(shares, a, b, c)).times(point.under)
      == point.over.times(whole)
}

spec fn sum_of(shares: Shares, a: Arrow, b: Arrow, c: Arrow) -> Arrow {
  opaque
  a.times(shares.a).plus(b.times(shares.b)).plus(c.times(shares.c))
}

pub spec fn Measurements.has_the_base_and_top_of(self, corner: Vector, edges: [Vector; 3]) -> Bool {
  corner.z == 0 and edges[0].z == 0 and edges[1].z == 0 and edges[2].z == @height
}

// For a heading along x or y, whether no point of a crate is more than half a unit beyond the true
// box's ends or sides.
pub spec fn Measurements.has_the_sides_of(self, corner: Vector, edges: [Vector; 3]) -> Bool {
  every axis in 0..2 {
    size = if (axis == 0) == (@heading.y == 0) { @length } else { @width }
    (a, b, c) = (edges[0].along(axis), edges[1].along(axis), edges[2].along(axis))
    low = corner.along(axis) + min(a, 0) + min(b, 0) + min(c, 0)
    high = corner.along(axis) + max(a, 0) + max(b, 0) + max(c, 0)
    -(size + 1) <= 2 * low and 2 * high <= size + 1
  }
}

type Wide = i128 where -(1 << 83) <= it <= 1 << 83

// An exact direction. `length` is rounded up, by less than one part in 2^37.
data Bearing { x: Wide, y: Wide, z: Wide, length: Wide }

fn Bearing.is_narrow(self) -> Bool {
  limit = 2 * max_coordinate
  -limit <= @x <= limit
    and -limit <= @y <= limit
    and -limit <= @z <= limit
    and 0 <= @length <= limit
}

pub fn Measurements.corner_and_edges(self) -> (Vector, [Vector; 3]) {
  claim never panics
  claim @is_held_by(result.0, result.1)
  claim @heading.z != 0 or @has_the_base_and_top_of(result.0, result.1)
  claim if @is_along_an_axis() { @has_the_sides_of(result.0, result.1) }
  claim result.0.is_within(1 << 20) and every edge in result.1 { edge.is_within(1 << 20) }
  claim Arrow.of(result.1[0]).cross(Arrow.of(result.1[1])).dot(Arrow.of(result.1[2])) != 0

  if @is_along_an_axis() { return @unpadded() }

  ahead = Bearing.of(@heading)
  left = Bearing.of(Direction { x: -@heading.y, y: @heading.x, z: 0 })
  up = ahead.cross(left)
  proof cross_is_close(ahead, left, up)

  // With a level heading, nothing is rounded in z.
  height = if @heading.z == 0 { @height } else { @height + padding }
  (a, b, c) = (ahead.edge(@length + padding), left.edge(@width + padding), up.edge(height))

  corner = up.corner(@height, Vector(a.x + b.x + c.x, a.y + b.y + c.y, a.z + b.z + c.z))
  proof rounds_outward(self, ahead, left, up, corner, [a, b, c])
  proof rounds_within_range(self, ahead, left, up, corner, [a, b, c])
  (corner, [a, b, c])
}

fn Measurements.is_along_an_axis(self) -> Bool {
  @heading.z == 0 and (@heading.x == 0 or @heading.y == 0)
}

fn Measurements.unpadded(self) -> (Vector, [Vector; 3]) {
  proved require @is_along_an_axis()

  (x, y) = (@heading.x.sign(), @heading.y.sign())
  (to_end, to_side) = (@length.ceil_div(2), @width.ceil_div(2))
  corner = Vector(y * to_side - x * to_end, -y * to_end - x * to_side, 0)
  edges = [
    Vector(2 * x * to_end, 2 * y * to_end, 0),
    Vector(-2 * y * to_side, 2 * x * to_side, 0),
    Vector(0, 0, @height),
  ]

  proof needs_no_padding(self, corner, edges)
  (corner, edges)
}

// The direction is scaled up first, so that rounding its length hardly matters.
fn Bearing.of(direction: Direction) -> Bearing {
  spec arrow = Arrow { x: direction.x, y: direction.y, z: direction.z }

  claim never panics
  claim scale_for(arrow) > 0 and result.arrow() == arrow.times(scale_for(arrow))
  claim result.is_close(1 << 38) and result.is_narrow()

  scale = max_coordinate / max(direction.x.abs(), max(direction.y.abs(), direction.z.abs()))
  long = Direction { x: direction.x * scale, y: direction.y * scale, z: direction.z * scale }
  square = squared(long.x) + squared(long.y) + squared(long.z)
  length = (2 * max_coordinate).partition_point(root => i128(root) * root < square)
  bearing = Bearing { x: long.x, y: long.y, z: long.z, length }
  proof square_is_large(bearing.arrow())
  proof root_is_close(bearing)
  bearing
}

fn squared(number: Coordinate) -> Wide {
  claim never panics

  proof squares_keep_order(max_coordinate, number)
  i128(number) * number
}

// The two have to be at right angles.
fn Bearing.cross(self, other: Bearing) -> Bearing {
  require @is_narrow(), other.is_narrow()

  claim never panics
  claim result.arrow() == @arrow().cross(other.arrow())

  Bearing {
    x: @y * other.z - @z * other.y,
    y: @z * other.x - @x * other.z,
    z: @x * other.y - @y * other.x,
    length: @length * other.length,
  }
}

fn Bearing.edge(self, size: Int) -> Vector {
  require 0 <= size <= 1 << 20
  proved require @is_close(1 << 37)

  claim never panics
  claim @leads_to(Arrow.of(result), size, 1) and result.is_within(1 << 23)

  proof parts_are_short(self)
  Vector(nearest(@x * size, @length), nearest(@y * size, @length), nearest(@z * size, @length))
}

// The crate's middle is half of the true height from the anchor, and half of the diagonal from the
// corner.
fn Bearing.corner(self, height: Measurement, diagonal: Vector) -> Vector {
  require diagonal.is_within(1 << 25)
  proved require @is_close(1 << 37)

  claim never panics
  claim @leads_to(Arrow.of(result).times(2).plus(Arrow.of(diagonal)), height, 2)

  proof parts_are_short(self)
  Vector(
    nearest(@x * height - @length * diagonal.x, 2 * @length),
    nearest(@y * height - @length * diagonal.y, 2 * @length),
    nearest(@z * height - @length * diagonal.z, 2 * @length),
  )
}

fn nearest(over: i128, under: i128) -> Int {
  require 0 < under <= 1 << 84, -(under << 32) <= over <= under << 32

  claim never panics
  claim is_near(result, over, under, 1)

  Int((2 * over + under).floor_div(2 * under))
}
