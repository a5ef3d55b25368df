// Snaps a whole batch of points to the grid, several at a time.

import ./divisors { rounded_factor_is_exact }
import ./geometry { Point }
import ./grid { Cell, Grid, max_depth }

// A cell of level 0, as three fields of one word, with x in the lowest.
pub type Position = u64

pub inline fn position_of(cell: Cell) -> Position {
  claim cell_of(result) == cell by bits

  u64(cell.x) | (u64(cell.y) << max_depth) | (u64(cell.z) << (2 * max_depth))
}

pub inline fn cell_of(position: Position) -> Cell {
  field: u64 = (1 << max_depth) - 1
  Cell {
    x: Int(position & field),
    y: Int((position >> max_depth) & field),
    z: Int((position >> (2 * max_depth)) & field),
  }
}

const lanes = 8

// Vectors can only multiply 32-bit numbers, so a grid that's wider than this does without them.
const narrow_bits = 31

// Dividing a number of `narrow_bits` is the same as multiplying it by `factor`, and shifting.
data NarrowDivisor { factor: u32, shift: Int } where 0 <= shift < 64

spec fn NarrowDivisor.is_for(self, divisor: Int) -> Bool {
  opaque
  power = 1 << @shift
  divisor << narrow_bits <= power <= @factor * divisor <= power + divisor
}

fn NarrowDivisor.new(divisor: Int) -> NarrowDivisor {
  require 1 <= divisor <= 1 << narrow_bits

  claim result.is_for(divisor)

  shift = narrow_bits + (divisor - 1).bit_width()
  NarrowDivisor { factor: u32((1 << shift).ceil_div(divisor)), shift }
}

inline fn NarrowDivisor.divide(self, number: u32) -> u64 { (u64(number) * u64(@factor)) >> @shift }

proof fn divides_exactly(grid: Grid, divisor: NarrowDivisor, offset: Int) {
  require divisor.is_for(grid.cell_size),
    0 <= offset < grid.cell_size << grid.depth <= 1 << narrow_bits

  spec index = offset / grid.cell_size

  claim divisor.divide(u32.wrap(offset)) == index and 0 <= index < 1 << max_depth

  spec power = 1 << divisor.shift
  rounded_factor_is_exact(offset, grid.cell_size, divisor.factor, power, 1 << narrow_bits)
}

// Adds each point's position to a list. If one is outside the grid, it returns false and adds none.
pub fn snap_all(grid: Grid, points: [Point], edit positions: List<Position>) -> Bool {
  claim result == points.all(point => grid.bounds().contains(point))
  claim terminates
  claim positions.size == old positions.size + (if result { points.size } else { 0 })
  claim positions[..old positions.size] == old positions
  claim if result {
    every i in 0..points.size {
      grid.snap(points[i]) == cell_of(positions[old positions.size + i])
    }
  }

  start = positions.size
  is_narrow = grid.cell_size << grid.depth <= 1 << narrow_bits
  in_rows = if is_narrow { points.size.round_down(lanes) } else { 0 }
  is_inside = (in_rows == 0
      or snap_rows(grid, NarrowDivisor(grid.cell_size), points[..in_rows], edit positions))
    and snap_singly(grid, points[in_rows..], edit positions)

  if not is_inside { positions.truncate(start) }
  is_inside
}

fn snap_singly(grid: Grid, points: [Point], edit positions: List<Position>) -> Bool {
  claim result == points.all(point => grid.bounds().contains(point))
  claim positions.size >= old positions.size and positions[..old positions.size] == old positions
  claim if result { positions.size == old positions.size + points.size }
  claim if result {
    every i in 0..points.size {
      is_position_of(positions[old positions.size + i], grid, points[i])
    }
  }

  for point in points {
    positions.push(position_of(grid.snap(point) else return false))
  }

  true
}

simd fn snap_rows(
  grid: Grid,
  divisor: NarrowDivisor,
  points: [Point],
  edit positions: List<Position>,
) -> Bool {
  require grid.cell_size << grid.depth <= 1 << narrow_bits, points.size % lanes == 0

  claim result == points.all(point => grid.bounds().contains(point))
  claim positions.size >= old positions.size and positions[..old positions.size] == old positions
  claim if result { positions.size == old positions.size + points.size }
  claim if result and divisor.is_for(grid.cell_size) {
    every i in 0..points.size {
      is_position_of(positions[old positions.size + i], grid, points[i])
    }
  }

  origin = grid.origin
  last = (grid.cell_size << grid.depth) - 1

  // These go negative if a point is on the wrong side of any of the grid's faces.
  var slack = [0; lanes], at: Size = 0
  while at + lanes <= points.size {
    invariant at <= points.size and at % lanes == 0 and positions.size == old positions.size + at
    invariant every i in 0..at { slack[i % lanes] < 0 or grid.bounds().contains(points[i]) }
    invariant if every i in 0..at { grid.bounds().contains(points[i]) } {
      every k in 0..lanes { slack[k] >= 0 }
    }

    invariant if divisor.is_for(grid.cell_size) {
      every i in 0..at {
        is_position_of(positions[old positions.size + i], grid, points[i])
      }
    }

    var x = [0; lanes], y = [0; lanes], z = [0; lanes]
    for k in 0..lanes { x[k] = points[at + k].x - origin.x }
    for k in 0..lanes { y[k] = points[at + k].y - origin.y }
    for k in 0..lanes { z[k] = points[at + k].z - origin.z }
    for k in 0..lanes { slack[k] = with_offsets(slack[k], x[k], y[k], z[k], last) }

    var row = [u64(0); lanes]
    for k in 0..lanes { row[k] = position_at(divisor, x[k], y[k], z[k]) }
    prove every k in 0..lanes {
      if divisor.is_for(grid.cell_size) { is_position_of(row[k], grid, points[at + k]) }
    } by {
      finds_position(grid, divisor, points[at + k])
    }

    positions.extend(row)
    at += lanes
  }

  slack.all(room => room >= 0)
}

// The wraps only change a point that's outside, whose position isn't used.
inline fn position_at(divisor: NarrowDivisor, x: Int, y: Int, z: Int) -> Position {
  divisor.divide(u32.wrap(x))
    | (divisor.divide(u32.wrap(y)) <<% max_depth)
    | (divisor.divide(u32.wrap(z)) <<% (2 * max_depth))
}

// Any position will do for a point that's outside the grid.
spec fn is_position_of(position: Position, grid: Grid, point: Point) -> Bool {
  opaque
  grid.snap(point) is none or grid.snap(point) == cell_of(position)
}

proof fn finds_position(grid: Grid, divisor: NarrowDivisor, point: Point) {
  require divisor.is_for(grid.cell_size), grid.cell_size << grid.depth <= 1 << narrow_bits

  spec (x, y, z) = (point.x - grid.origin.x, point.y - grid.origin.y, point.z - grid.origin.z)

  claim is_position_of(position_at(divisor, x, y, z), grid, point)

  if grid.snap(point) is some(cell) { divides_exactly(grid, divisor, y) }
}

// Makes a number negative if any of three offsets isn't from 0 to `last`.
inline fn with_offsets(slack: Int, x: Int, y: Int, z: Int, last: Int) -> Int {
  claim (result >= 0)
    == (slack >= 0 and 0 <= x <= last and 0 <= y <= last and 0 <= z <= last) by bits

  slack | x | y | z | (last - x) | (last - y) | (last - z)
}
