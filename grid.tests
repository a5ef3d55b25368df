fn depth_for(widest: Int, cell_size: Int) -> Int {
  Grid.covering(Point(0, 0, 0), Point(1, widest, 1), cell_size).depth
}

test "a grid is just deep enough for the scan's highest point" {
  expect depth_for(1, 10) == 2
  expect depth_for(39, 10) == 2 and depth_for(40, 10) == 3
  expect depth_for((1 << 21) - 1, 1) == 21
  expect depth_for(1 << 21, 1) fails :too_many_cells
}

test "a grid that can't be made says why" {
  zero = Point(0, 0, 0)
  expect Grid.covering(zero, zero, each(0, -1, Int.max_value())) fails :bad_cell_size
  expect Grid.covering(
    zero,
    each(Point(-1, 9, 9), Point(9, -1, 9), Point(9, 9, -1)),
    1,
  ) fails :inside_out

  edge = Point(0, 0, max_coordinate - 3)
  expect Grid.covering(edge, edge, 1) fails :out_of_range
}

test "a lined-up grid's corner is rounded down, on either side of zero" {
  highest = Point(29, 29, 29)
  expect Grid.lined_up(Point(-10, -1, 0), highest, 10)
    == Grid.covering(Point(-10, -10, 0), highest, 10)
  expect Grid.lined_up(Point(19, 20, -11), highest, 10)
    == Grid.covering(Point(10, 20, -20), highest, 10)
}

fn on_axis(axis: Int, place: Int) -> Point {
  [Point(place, 0, 0), Point(0, place, 0), Point(0, 0, place)][axis]
}

test "a lined-up grid that can't be made says why" {
  axis = each(0..3)
  (bottom, top) = (on_axis(axis, -max_coordinate), on_axis(axis, max_coordinate))
  expect Grid.lined_up(bottom, bottom, 8).origin == bottom
  expect Grid.lined_up(bottom, bottom, 10) fails :out_of_range
  expect Grid.lined_up(top, top, 10) fails :out_of_range
  for size in [0, -1, max_coordinate + 1, Int.min_value(), Int.max_value()] {
    expect Grid.lined_up(bottom, bottom, size) fails :bad_cell_size
  }

  expect Grid.lined_up(on_axis(axis, 7), on_axis(axis, 3), 10) fails :inside_out

  // Rounding takes this one past the most cells that a grid can have.
  expect Grid.lined_up(on_axis(axis, 1), on_axis(axis, 10 << 21), 10) fails :too_many_cells
}

test "a point on a face is snapped to the cell above it, on either side of zero" {
  grid = Grid.covering(Point(-20, -20, -20), Point(19, 19, 19), 10)
  expect grid.snap(Point(-20, -11, -10)) == Cell { x: 0, y: 0, z: 1 }
  expect grid.snap(Point(-1, 0, 19)) == Cell { x: 1, y: 2, z: 3 }
  expect grid.snap(Point(-21, 0, 0)) is none and grid.snap(Point(0, 0, 20)) is none
}

test "a box is made from any two opposite corners, unless it's flat" {
  box = Cuboid.between(Point(5, 0, 9), Point(1, 2, 3))
  expect box == Cuboid { low: Point(1, 0, 3), high: Point(5, 2, 9) }
  expect Cuboid.between(Point(5, 2, 9), Point(1, 2, 3)) is none
}
