// How the cubes of a grid lie in space.

part of grid

// A point is between the faces of the cube that it's said to be in, and of no other on that level.
internal proof fn cube_holds_its_points(grid: Grid, point: Point, cube: Cube, axis: Int) {
  require cube.level >= 0

  spec index = grid.cube_at(point, cube.level).along(axis)
  spec face = grid.face(cube, axis)

  claim (index < cube.along(axis)) == (point.along(axis) < face)
  claim (index > cube.along(axis)) == (point.along(axis) >= face + grid.side(cube.level))

  spec offset = point.along(axis) - grid.origin.along(axis)
  cubes.ancestors_are_shifts(grid.cube_at(point, 0), cube.level)
  divides_in_two_steps(offset, grid.cell_size, cube.level)
  scaling_keeps_order(index, cube.along(axis), grid.side(cube.level))
}

proof fn divides_in_two_steps(offset: Int, size: Int, level: Int) {
  require size >= 1, level >= 0

  spec fine = offset.floor_div(size)
  spec index = fine >> level

  claim index * (size << level) <= offset < index * (size << level) + (size << level)
}

internal proof fn sides_double(grid: Grid, lower: Int, upper: Int) {
  require 0 <= lower <= upper

  claim grid.side(upper) == (1 << (upper - lower)) * grid.side(lower)
  claim 1 <= grid.side(lower) <= grid.side(upper)

  shift_of_sum(upper - lower, lower)
}

internal proof fn is_inside_with_its_cube(grid: Grid, point: Point, level: Int) {
  require 0 <= level <= grid.depth

  spec cube = grid.cube_at(point, level)
  spec count = 1 << (grid.depth - level)

  claim grid.bounds().contains(point)
    == (0 <= cube.x < count and 0 <= cube.y < count and 0 <= cube.z < count)
}

internal proof fn box_holds_its_points(grid: Grid, box: Cuboid, cube: Cube, point: Point) {
  require cube.level >= 0, grid.is_box_of(box, cube)

  spec own = grid.cube_at(point, cube.level)

  claim box.contains(point) == (own == cube)

  prove every axis in 0..3 {
    (own.along(axis) == cube.along(axis))
      == (box.low.along(axis) <= point.along(axis) < box.high.along(axis))
  } by {
    cube_holds_its_points(grid, point, cube, axis)
  }
}

// The range for a box meets the cube of each of its points that's in the grid.
internal proof fn range_meets_cube_of(grid: Grid, box: Cuboid, point: Point, level: Int) {
  require box.contains(point), grid.bounds().contains(point), level >= 0

  spec cube = grid.cube_at(point, level)

  claim grid.cells_overlapping(box) is some(range) and range.meets(cube)

  if grid.cells_overlapping(box) is some(range) {
    prove every axis in 0..3 { intervals_meet(range, cube, axis) } by {
      range_has_the_faces_of(grid, box, range, cube, axis)
      cube_holds_its_points(grid, point, cube, axis)
    }
  }
}

spec fn intervals_meet(range: CellRange, cube: Cube, axis: Int) -> Bool {
  cube.level >= 0
    and cube.away_from(axis) <= range.last(axis) >> cube.level
    and cube.away_from(axis + 3) <= range.last(axis + 3) >> cube.level
}

proof fn range_has_the_faces_of(grid: Grid, box: Cuboid, range: CellRange, cube: Cube, axis: Int) {
  require grid.cells_overlapping(box) == range, cube.level >= 0, 0 <= axis < 3

  spec (face, bounds) = (grid.face(cube, axis), grid.bounds())

  claim intervals_meet(range, cube, axis)
    == (face < min(box.high.along(axis), bounds.high.along(axis))
      and max(box.low.along(axis), bounds.low.along(axis)) < face + grid.side(cube.level))

  if box.intersection(bounds) is some(inside) {
    spec last = Point(inside.high.x - 1, inside.high.y - 1, inside.high.z - 1)
    prove Cube.of(range.low, 0) == grid.cube_at(inside.low, 0)
    prove Cube.of(range.high, 0) == grid.cube_at(last, 0)
    cubes.faces_are_shifts(Cube.of(range.low, 0), cube.level, axis + 3)
    cubes.faces_are_shifts(Cube.of(range.high, 0), cube.level, axis)
    cube_holds_its_points(grid, inside.low, cube, axis)
    cube_holds_its_points(grid, last, cube, axis)
  }
}

// If the range for a box meets a cube, the two have a point in common.
internal proof fn shares_a_point(grid: Grid, box: Cuboid, range: CellRange, cube: Cube) {
  require grid.cells_overlapping(box) == range, range.meets(cube)

  claim any point: Point {
    box.contains(point) and grid.cube_at(point, cube.level) == cube
  }

  prove intervals_meet(range, cube, 0)
    and intervals_meet(range, cube, 1)
    and intervals_meet(range, cube, 2)

  range_has_the_faces_of(grid, box, range, cube, 0)
  range_has_the_faces_of(grid, box, range, cube, 1)
  range_has_the_faces_of(grid, box, range, cube, 2)
  spec point = Point(
    max(box.low.x, grid.face(cube, 0)),
    max(box.low.y, grid.face(cube, 1)),
    max(box.low.z, grid.face(cube, 2)),
  )

  cube_holds_its_points(grid, point, cube, 0)
  cube_holds_its_points(grid, point, cube, 1)
  cube_holds_its_points(grid, point, cube, 2)
}

internal proof fn faces_are_inside(grid: Grid, cube: Cube, axis: Int) {
  require 0 <= cube.level <= grid.depth, 0 <= cube.along(axis) < 1 << (grid.depth - cube.level)

  spec (face, bounds) = (grid.face(cube, axis), grid.bounds())

  claim bounds.low.along(axis) <= face < face + grid.side(cube.level) <= bounds.high.along(axis)

  sides_double(grid, cube.level, grid.depth)
}

internal proof fn faces_tell_cubes_apart(grid: Grid, a: Cube, b: Cube, axis: Int) {
  require a.level == b.level

  claim (grid.face(a, axis) == grid.face(b, axis)) == (a.along(axis) == b.along(axis))
}

proof fn fine_index_fixes_the_coarse(a: Int, b: Int, size: Int, ratio: Int, shift: Int) {
  require size >= 1, ratio >= 1, a.floor_div(size) == b.floor_div(size)

  claim (a - shift * size).floor_div(ratio * size) == (b - shift * size).floor_div(ratio * size)

  spec fine = a.floor_div(size)
  spec coarse = (a - shift * size).floor_div(ratio * size)
  scaling_keeps_order(coarse * ratio + shift, fine, size)
  scaling_keeps_order(fine, coarse * ratio + ratio + shift, size)
  prove coarse * (ratio * size) <= b - shift * size < coarse * (ratio * size) + ratio * size
}

internal proof fn rounded_grids_line_up(grid: Grid, outer: Grid) {
  require every axis in 0..3 {
    grid.origin.along(axis).floor_mod(grid.cell_size) == 0
      and outer.origin.along(axis).floor_mod(outer.cell_size) == 0
  }

  claim if outer.cell_size % grid.cell_size == 0 { grid.lines_up_with(outer) }
}

internal proof fn lined_up_cells_nest(grid: Grid, outer: Grid, point: Point) {
  require grid.lines_up_with(outer), outer.bounds().contains(point)

  claim grid.nests_at(point, outer)

  prove every other: Point {
    if grid.share_a_cell(point, other, 0) { outer.share_a_cell(point, other, 0) }
  } by {
    intervals_nest(point.x, other.x, grid.origin.x, grid.cell_size, outer.origin.x, outer.cell_size)
    intervals_nest(point.y, other.y, grid.origin.y, grid.cell_size, outer.origin.y, outer.cell_size)
    intervals_nest(point.z, other.z, grid.origin.z, grid.cell_size, outer.origin.z, outer.cell_size)
  }
}

proof fn intervals_nest(
  a: Int,
  b: Int,
  origin: Int,
  size: Int,
  outer_origin: Int,
  outer_size: Int,
) {
  require size >= 1,
    outer_size >= 1,
    outer_size % size == 0,
    (outer_origin - origin).floor_mod(size) == 0
  require (a - origin).floor_div(size) == (b - origin).floor_div(size)

  claim (a - outer_origin).floor_div(outer_size) == (b - outer_origin).floor_div(outer_size)

  spec shift = (outer_origin - origin).floor_div(size)
  fine_index_fixes_the_coarse(a - origin, b - origin, size, outer_size / size, shift)
}
