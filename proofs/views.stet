// From what the searches claim about cubes, to what a view claims about points and boxes.

part of tomb_octree

proof fn occupied_points_are_inside(view: View, point: Point) {
  claim if view.occupies(point) { view.grid.bounds().contains(point) }

  if view.occupies(point) {
    trees.is_in_the_grid(view.nodes.tree(), view.grid.cube_at(point, view.level))
    grids.is_inside_with_its_cube(view.grid, point, view.level)
  }
}
