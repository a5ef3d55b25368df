// From what the searches claim about cubes, to what a view claims about points and boxes.

part of tomb_octree

proof fn occupied_points_are_inside(view: View, point: Point) {
  claim if view.occupies(point) { view.grid.bounds().contains(point) }

  if view.occupies(point) {
    trees.is_in_the_grid(view.nodes.tree(), view.grid.cube_at(point, view.level))
    grids.is_inside_with_its_cube(view.grid, point, view.level)
  }
}

proof fn boxes_meet_cubes_at_points(view: View, box: Cuboid) {
  spec (grid, tree) = (view.grid, view.nodes.tree())
  spec is_clear = every point: Point { not (box.contains(point) and view.occupies(point)) }

  claim if grid.cells_overlapping(box) is some(range) {
    is_clear == every cube: Cube {
      not (cube.level == view.level and tree.has(cube) and range.meets(cube))
    }
  } else {
    is_clear
  }

  prove every point: Point {
    if box.contains(point) and view.occupies(point) {
      grid.cells_overlapping(box) is some(range) and range.meets(grid.cube_at(point, view.level))
    }
  } by {
    occupied_points_are_inside(view, point)
    grids.range_meets_cube_of(grid, box, point, view.level)
  }

  if grid.cells_overlapping(box) is some(range) {
    prove every cube: Cube {
      if cube.level == view.level and tree.has(cube) and range.meets(cube) { not is_clear }
    } by {
      grids.shares_a_point(grid, box, range, cube)
    }
  }
}
