// How the cubes of a grid lie in space.

part of grid

// A point is between the faces of the cube that it's said to be in, and of no other on that level.
internal proof fn cube_holds_its_points(grid: Grid, point: Point, cube: Cube, axis: Int) {
  require cube.level >= 0

  spec index = grid.cube_at(point, cube.level).along(axis)
  spec face = grid.face(cube, axis)

  claim (index < cube.along(axis)) == (point.along(axis) < face)
  claim (index > cube.along(axis)) == (point.along(axis) >= face + grid.side(cube.level))

  spec offset = point.along(axis) - grid.origin.along(axis)
  cubes.ancestors_are_shifts(grid.cube_at(point, 0), cube.level)
  prove index == offset.floor_div(grid.cell_size) >> cube.level
  divides_in_two_steps(offset, grid.cell_size, cube.level)
  scaling_keeps_order(index, cube.along(axis), grid.side(cube.level))
}

proof fn divides_in_two_steps(offset: Int, size: Int, level: Int) {
  require size >= 1, level >= 0

  spec fine = offset.floor_div(size)
  spec index = fine >> level

  claim index * (size << level) <= offset < index * (size << level) + (size << level)

  scaling_keeps_order(index << level, fine, size)
  scaling_keeps_order(fine, (index + 1) << level, size)
}

internal proof fn sides_double(grid: Grid, lower: Int, upper: Int) {
  require 0 <= lower <= upper

  claim grid.side(upper) == (1 << (upper - lower)) * grid.side(lower)
  claim 1 <= grid.side(lower) <= grid.side(upper)

  shift_of_sum(upper - lower, lower)
}

internal proof fn is_inside_with_its_cube(grid: Grid, point: Point, level: Int) {
  require 0 <= level <= grid.depth

  spec cube = grid.cube_at(point, level)
  spec count = 1 << (grid.depth - level)

  claim grid.bounds().contains(point)
    == (0 <= cube.x < count and 0 <= cube.y < count and 0 <= cube.z < count)

  spec beyond = Cube { x: count, y: count, z: count, level }
  sides_double(grid, level, grid.depth)
  prove every axis in 0..3 {
    (0 <= cube.along(axis) < count)
      == (0 <= point.along(axis) - grid.origin.along(axis) < grid.side(grid.depth))
  } by {
    cube_holds_its_points(grid, point, Cube.first(level), axis)
    cube_holds_its_points(grid, point, beyond, axis)
  }
}

internal proof fn box_holds_its_points(grid: Grid, box: Cuboid, cube: Cube, point: Point) {
  require cube.level >= 0, grid.is_box_of(box, cube)

  spec own = grid.cube_at(point, cube.level)

  claim box.contains(point) == (own == cube)

  prove every axis in 0..3 {
    (own.along(axis) == cube.along(axis))
      == (box.low.along(axis) <= point.along(axis) < box.high.along(axis))
  } by {
    cube_holds_its_points(grid, point, cube, axis)
  }
}
