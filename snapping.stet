// Snaps a whole batch of points to the grid, several at a time.

import ./geometry { Point }
import ./grid { Cell, Grid, max_depth }

// A cell of level 0, as three fields of one word, with x in the lowest.
pub type Position = u64

pub inline fn position_of(cell: Cell) -> Position {
  u64(cell.x) | (u64(cell.y) << max_depth) | (u64(cell.z) << (2 * max_depth))
}

pub inline fn cell_of(position: Position) -> Cell {
  field: u64 = (1 << max_depth) - 1
  Cell {
    x: Int(position & field),
    y: Int((position >> max_depth) & field),
    z: Int((position >> (2 * max_depth)) & field),
  }
}

const lanes = 8

// Vectors can only multiply 32-bit numbers, so a grid that's wider than this does without them.
const narrow_bits = 31

// Dividing a number of `narrow_bits` is the same as multiplying it by `factor`, and shifting.
data Divisor { factor: u32, shift: Int } where 0 <= shift < 64

fn Divisor.new(divisor: Int) -> Divisor {
  require 1 <= divisor <= 1 << narrow_bits

  shift = narrow_bits + (divisor - 1).bit_width()
  Divisor { factor: u32((1 << shift).ceil_div(divisor)), shift }
}

inline fn Divisor.divide(self, number: u32) -> u64 { (u64(number) * u64(@factor)) >> @shift }

// Works out each point's position. Returns false if one is outside the grid, and then the
// positions mean nothing.
pub fn snap_all(grid: Grid, points: [Point], edit positions: [Position]) -> Bool {
  require positions.size == points.size

  tested claim result == points.all(point => grid.bounds().contains(point))
  tested claim if result {
    every i in 0..points.size { grid.snap(points[i]) == cell_of(positions[i]) }
  }

  var done: Size = 0
  if grid.cell_size << grid.depth <= 1 << narrow_bits {
    done = points.size.round_down(lanes)
    if not snap_rows(grid, points[..done], edit positions[..done]) { return false }
  }

  for at in done..points.size {
    positions[at] = position_of(grid.snap(points[at]) else return false)
  }

  true
}

simd fn snap_rows(grid: Grid, points: [Point], edit positions: [Position]) -> Bool {
  require positions.size == points.size, grid.cell_size << grid.depth <= 1 << narrow_bits

  origin = grid.origin
  last = (grid.cell_size << grid.depth) - 1
  divisor = Divisor(grid.cell_size)

  // These go negative if a point is on the wrong side of any of the grid's faces.
  var margins = [0; lanes], at: Size = 0
  while at + lanes <= points.size {
    var x = [0; lanes], y = [0; lanes], z = [0; lanes]
    for k in 0..lanes { x[k] = points[at + k].x - origin.x }
    for k in 0..lanes { y[k] = points[at + k].y - origin.y }
    for k in 0..lanes { z[k] = points[at + k].z - origin.z }
    for k in 0..lanes {
      margins[k] |= x[k] | y[k] | z[k] | (last - x[k]) | (last - y[k]) | (last - z[k])
    }

    // The wraps only change a point that's outside, whose position isn't used.
    for k in 0..lanes {
      positions[at + k] = divisor.divide(u32.wrap(x[k]))
        | (divisor.divide(u32.wrap(y[k])) <<% max_depth)
        | (divisor.divide(u32.wrap(z[k])) <<% (2 * max_depth))
    }

    at += lanes
  }

  margins.all(margin => margin >= 0)
}
