// Cross-sections: the squares that a plane cuts out of the occupied cells.

import ./cubes { Cube }
import ./geometry { Coordinate, Cuboid, Point }
import ./grid { Grid }

pub type Axis = x | y | z

// A square's lowest corner, in the two axes that lie in the plane. Those are y and z for a cut
// through x, x and z for one through y, and x and y for one through z. So if z is up, `up` is a
// height in either upright section, and a cut through z is a plan.
pub data Square { across: Coordinate, up: Coordinate }

// Whether a square is the one for a cube, in a cut through an axis.
pub spec fn is_square_of(square: Square, grid: Grid, cube: Cube, axis: Axis) -> Bool {
  square.across == grid.face(cube, if axis is :x { 1 } else { 0 })
    and square.up == grid.face(cube, if axis is :z { 1 } else { 2 })
}

// `side` is the length of each square's sides. No square comes twice.
pub data Section { side: Int, squares: List<Square> }

// Returns the layer of a box that's one unit thick and starts at the plane, if the plane cuts it.
pub fn layer_of(box: Cuboid, axis: Axis, at: Int) -> Cuboid? {
  claim every point: Point {
    (result is some(layer) and layer.contains(point))
      == (box.contains(point) and along(point, axis) == at)
  }

  if at < along(box.low, axis) or at >= along(box.high, axis) { return none }
  Cuboid { low: moved_to(box.low, axis, at), high: moved_to(box.high, axis, at + 1) }
}

pub fn square_of(cell: Cuboid, axis: Axis) -> Square {
  match axis {
    :x => Square { across: cell.low.y, up: cell.low.z }
    :y => Square { across: cell.low.x, up: cell.low.z }
    :z => Square { across: cell.low.x, up: cell.low.y }
  }
}

fn along(point: Point, axis: Axis) -> Coordinate {
  match axis {
    :x => point.x
    :y => point.y
    :z => point.z
  }
}

fn moved_to(point: Point, axis: Axis, at: Coordinate) -> Point {
  match axis {
    :x => Point { ..point, x: at }
    :y => Point { ..point, y: at }
    :z => Point { ..point, z: at }
  }
}
