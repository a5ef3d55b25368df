// The cubes of a grid, as the claims speak of them. Nothing here is compiled.

import ./grid { Cell }

// A cell of any level, counted from the grid's origin in cells of that level.
pub spec data Cube { x: Int, y: Int, z: Int, level: Int }

pub spec fn Cube.of(cell: Cell, level: Int) -> Cube {
  Cube { x: cell.x, y: cell.y, z: cell.z, level }
}

// The cube at the grid's origin.
pub spec fn Cube.first(level: Int) -> Cube { Cube { x: 0, y: 0, z: 0, level } }

pub spec fn Cube.along(self, axis: Int) -> Int {
  if axis == 0 { @x } else if axis == 1 { @y } else { @z }
}

// Its index going away from one of the six faces, as setbacks.stet numbers them. From a high face,
// cubes are counted downward.
pub spec fn Cube.away_from(self, face: Int) -> Int {
  if face < 3 { @along(face) } else { -1 - @along(face - 3) }
}

pub spec fn Cube.parent(self) -> Cube {
  Cube { x: @x >> 1, y: @y >> 1, z: @z >> 1, level: @level + 1 }
}

// Which eighth of its parent it is.
pub spec fn Cube.octant(self) -> Int {
  claim 0 <= result < 8

  above = @parent()
  (@x - 2 * above.x) + 2 * (@y - 2 * above.y) + 4 * (@z - 2 * above.z)
}

pub spec fn Cube.child(self, octant: Int) -> Cube {
  claim result.level == @level - 1
  claim if 0 <= octant < 8 { result.parent() == self and result.octant() == octant }

  Cube {
    x: 2 * @x + octant % 2,
    y: 2 * @y + octant / 2 % 2,
    z: 2 * @z + octant / 4,
    level: @level - 1,
  }
}

// The cell of its brick that has this path, of two steps.
pub spec fn Cube.grandchild(self, path: Int) -> Cube {
  opaque

  claim result.level == @level - 2
  claim if 0 <= path < 64 { result.parent().parent() == self }

  @child(path / 8).child(path % 8)
}

// The first two steps toward it from its ancestor on a level.
pub spec fn Cube.path_from(self, level: Int) -> Int {
  opaque

  claim 0 <= result < 64

  8 * @at_level(level - 1).octant() + @at_level(level - 2).octant()
}

// The cube of a level that holds this one. It's the cube itself if that level isn't coarser.
pub spec fn Cube.at_level(self, level: Int) -> Cube {
  decreases max(level - @level, 0)
  claim result.level == max(level, @level)

  if level <= @level { self } else { @at_level(level - 1).parent() }
}

pub spec fn Cube.holds(self, inner: Cube) -> Bool { inner.at_level(@level) == self }

pub spec fn Cube.shares_a_face(self, other: Cube) -> Bool {
  @level == other.level and (@x - other.x).abs() + (@y - other.y).abs() + (@z - other.z).abs() == 1
}

// Cubes in order, of which there can be any number.
pub spec data Way { cubes: List<Cube> }

// Whether it leads from one cube to another, through one face at a time.
pub spec fn Way.leads(self, from: Cube, to: Cube) -> Bool {
  @cubes.size > 0
    and @cubes[0] == from
    and @cubes[@cubes.size - 1] == to
    and every at in 1..@cubes.size { @cubes[at - 1].shares_a_face(@cubes[at]) }
}

pub proof fn is_in_brick(cube: Cube, level: Int) {
  require level >= cube.level + 2

  claim cube.at_level(level).grandchild(cube.path_from(level)) == cube.at_level(level - 2)
  claim cube.at_level(level) == cube.at_level(level - 2).parent().parent()
}

pub proof fn ancestors_nest(cube: Cube, lower: Int, upper: Int) {
  require lower <= upper
  decreases upper - lower

  claim cube.at_level(lower).at_level(upper) == cube.at_level(upper)

  if lower < upper { ancestors_nest(cube, lower, upper - 1) }
}

pub proof fn ancestors_are_shifts(cube: Cube, steps: Int) {
  require steps >= 0
  decreases steps

  claim cube.at_level(cube.level + steps) == Cube {
    x: cube.x >> steps,
    y: cube.y >> steps,
    z: cube.z >> steps,
    level: cube.level + steps,
  }

  if steps > 0 {
    ancestors_are_shifts(cube, steps - 1)
    shifts_once_more(cube.x, steps - 1)
    shifts_once_more(cube.y, steps - 1)
    shifts_once_more(cube.z, steps - 1)
  }
}

pub proof fn shifts_once_more(number: Int, steps: Int) {
  require steps >= 0

  claim number >> (steps + 1) == (number >> steps) >> 1
}

pub proof fn faces_are_shifts(cube: Cube, steps: Int, face: Int) {
  require steps >= 0
  decreases steps

  claim cube.at_level(cube.level + steps).away_from(face) == cube.away_from(face) >> steps

  if steps > 0 {
    faces_are_shifts(cube, steps - 1, face)
    shifts_once_more(cube.away_from(face), steps - 1)
  }
}
