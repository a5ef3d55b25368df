// From what the searches claim about cubes, to what a view claims about points and boxes.

part of tomb_octree

proof fn occupied_points_are_inside(view: View, point: Point) {
  claim if view.occupies(point) { view.grid.bounds().contains(point) }

  if view.occupies(point) {
    trees.is_in_the_grid(view.nodes.tree(), view.grid.cube_at(point, view.level))
    grids.is_inside_with_its_cube(view.grid, point, view.level)
  }
}

proof fn boxes_meet_cubes_at_points(view: View, box: Cuboid) {
  spec (grid, tree) = (view.grid, view.nodes.tree())
  spec is_clear = every point: Point { not (box.contains(point) and view.occupies(point)) }

  claim if grid.cells_overlapping(box) is some(range) {
    is_clear == every cube: Cube {
      not (cube.level == view.level and tree.has(cube) and range.meets(cube))
    }
  } else {
    is_clear
  }

  prove every point: Point {
    if box.contains(point) and view.occupies(point) {
      grid.cells_overlapping(box) is some(range) and range.meets(grid.cube_at(point, view.level))
    }
  } by {
    occupied_points_are_inside(view, point)
    grids.range_meets_cube_of(grid, box, point, view.level)
  }

  if grid.cells_overlapping(box) is some(range) {
    prove every cube: Cube {
      if cube.level == view.level and tree.has(cube) and range.meets(cube) { not is_clear }
    } by {
      grids.shares_a_point(grid, box, range, cube)
    }
  }
}

proof fn planes_outside_cut_nothing(view: View, axis: Axis, at: Int) {
  claim if sections.layer_of(view.grid.bounds(), axis, at) is none {
    every square: Square { not view.cuts_out(square, axis, at) }
  }

  prove every point: Point {
    if view.occupies(point) { view.grid.bounds().contains(point) }
  } by {
    occupied_points_are_inside(view, point)
  }
}

spec fn View.sheet(self, axis: Axis, cell: grids.Cell) -> Sheet {
  Sheet { tree: @nodes.tree(), grid: @grid, plane: Plane(axis, cell), level: @level }
}

proof fn cut_cube_holds_a_point(
  view: View,
  axis: Axis,
  spot: Point,
  cell: grids.Cell,
  cube: Cube,
  square: Square,
) {
  spec (grid, sheet) = (view.grid, view.sheet(axis, cell))

  require grid.snap(spot) == cell, sheet.cuts(cube), sheet.is_square(square, cube)

  claim view.cuts_out(square, axis, spot.along(Int(axis)))

  trees.is_in_the_grid(sheet.tree, cube)
  grids.faces_are_inside(grid, cube, 0)
  grids.faces_are_inside(grid, cube, 1)  // The cube's faces have to be valid coordinates.
  spec point = Point(
    if axis is :x { spot.x } else { grid.face(cube, 0) },
    if axis is :y { spot.y } else { grid.face(cube, 1) },
    if axis is :z { spot.z } else { grid.face(cube, 2) },
  )

  grids.cube_holds_its_points(grid, point, cube, sheet.plane.across)
  grids.cube_holds_its_points(grid, point, cube, sheet.plane.up)
  cubes.ancestors_are_shifts(grid.cube_at(point, 0), view.level)
  prove grid.cube_at(point, view.level) == cube
}

proof fn squares_are_for_points(
  view: View,
  axis: Axis,
  spot: Point,
  cell: grids.Cell,
  squares: [Square],
) {
  spec (grid, sheet) = (view.grid, view.sheet(axis, cell))
  spec at = spot.along(Int(axis))

  require grid.snap(spot) == cell, sheet.are_squares(squares, sheet.cubes())

  claim every square: Square { squares.has(square) == view.cuts_out(square, axis, at) }
  claim squares.all_distinct(square => square)

  spec found = sheet.cubes()
  slicing.lists_just_the_cut_cubes(sheet)
  prove every i in 0..squares.size { view.cuts_out(squares[i], axis, at) } by {
    cut_cube_holds_a_point(view, axis, spot, cell, found[i], squares[i])
  }

  prove every point: Point {
    if point.along(Int(axis)) == at and view.occupies(point) {
      any square in squares {
        sections.is_square_of(square, grid, grid.cube_at(point, view.level), axis)
      }
    }
  } by {
    spec cube = grid.cube_at(point, view.level)
    cubes.ancestors_are_shifts(grid.cube_at(point, 0), view.level)
    if found.find(cube) is some(i) { prove sections.is_square_of(squares[i], grid, cube, axis) }
  }

  prove every j in 0..squares.size {
    every i in 0..j { squares[i] != squares[j] }
  } by {
    prove sheet.cuts(found[i]) and sheet.cuts(found[j]) and found[i] != found[j]
    grids.faces_tell_cubes_apart(grid, found[i], found[j], sheet.plane.across)
    grids.faces_tell_cubes_apart(grid, found[i], found[j], sheet.plane.up)
  }
}

proof fn cube_is_an_obstacle(
  view: View,
  box: Cuboid,
  range: grids.CellRange,
  cube: Cube,
  bounds: Cuboid,
) {
  require view.grid.cells_overlapping(box) == range,
    range.meets(cube),
    view.grid.is_box_of(bounds, cube)
  require cube.level == view.level, view.nodes.tree().has(cube)

  claim view.is_occupied_cell(bounds) and bounds.overlaps(box)

  grids.shares_a_point(view.grid, box, range, cube)
  prove every point: Point {
    bounds.contains(point) == (view.grid.cube_at(point, view.level) == cube)
  } by {
    grids.box_holds_its_points(view.grid, bounds, cube, point)
  }
}

proof fn hit_is_an_occupied_cell(view: View, answer: Hit?, ray: Ray) {
  require view.is_first_hit(answer, ray)

  claim if answer is some(hit) { view.is_occupied_cell(hit.cell) }

  if answer is some(hit) {
    prove every cube: Cube {
      if cube.level == view.level and view.grid.is_box_of(hit.cell, cube) {
        view.grid.cube_at(hit.cell.low, view.level) == cube
      }
    } by {
      grids.box_holds_its_points(view.grid, hit.cell, cube, hit.cell.low)
    }
  }
}

proof fn point_has_a_path(grid: Grid, point: Point, path: u64) {
  claim snaps_to(grid, point, path)
    == (grid.bounds().contains(point)
      and path < 1 << 63
      and paths.cube_at(path, 0) == grid.cube_at(point, 0))
  claim if snaps_to(grid, point, path) { path < 1 << (3 * grid.depth) }

  if grid.snap(point) is some(cell) {
    paths.path_leads_to_its_cell(cell, grid.depth)
    if path < 1 << 63 and paths.cube_at(path, 0) == Cube.of(cell, 0) {
      paths.no_two_paths_share_a_cube(path, paths.path_to(cell))
    }
  }
}

proof fn scanned_cells_are_inside(grid: Grid, scanned: [Point]) {
  claim every path: u64 {
    if is_scanned(grid, scanned, path) { path < 1 << (3 * grid.depth) }
  } by {
    prove every point in scanned { not snaps_to(grid, point, path) } by {
      point_has_a_path(grid, point, path)
    }
  }
}

spec fn has_just(tree: Tree, grid: Grid, scanned: [Point]) -> Bool {
  tree.is_whole()
    and tree.depth == grid.depth
    and (every point in scanned { grid.bounds().contains(point) })
    and every path: u64 {
      if path < 1 << 63 {
        tree.has(paths.cube_at(path, 0)) == is_scanned(grid, scanned, path)
      }
    }
}

proof fn finest_cell_was_scanned(tree: Tree, grid: Grid, scanned: [Point], cube: Cube) {
  require has_just(tree, grid, scanned), tree.has(cube), cube.level == 0

  claim any point in scanned { grid.cube_at(point, 0) == cube }

  trees.is_in_the_grid(tree, cube)
  spec cell = grids.Cell { x: cube.x, y: cube.y, z: cube.z }
  spec path = paths.path_to(cell)
  paths.path_leads_to_its_cell(cell, grid.depth)
  prove is_scanned(grid, scanned, path)
}

proof fn scanned_point_is_kept(tree: Tree, grid: Grid, scanned: [Point], point: Point, level: Int) {
  require has_just(tree, grid, scanned), scanned.has(point), 0 <= level <= grid.depth

  claim tree.has(grid.cube_at(point, level))

  if grid.snap(point) is some(cell) {
    paths.path_leads_to_its_cell(cell, grid.depth)
    prove snaps_to(grid, point, paths.path_to(cell))
      and is_scanned(grid, scanned, paths.path_to(cell))
    trees.ancestors_are_occupied(tree, grid.cube_at(point, 0), level)
  }
}

proof fn tree_has_just_the_scan(tree: Tree, grid: Grid, scanned: [Point]) {
  require has_just(tree, grid, scanned)

  claim every level in 0..grid.depth + 1 {
    every point: Point {
      tree.has(grid.cube_at(point, level))
        == any other in scanned { grid.share_a_cell(point, other, level) }
    }
  } by {
    spec cube = grid.cube_at(point, level)
    prove every kept in scanned { tree.has(grid.cube_at(kept, level)) } by {
      scanned_point_is_kept(tree, grid, scanned, kept, level)
    }

    if tree.has(cube) {
      trees.has_a_sample(tree, cube, 0)
      finest_cell_was_scanned(tree, grid, scanned, tree.sample(cube, 0))
    }
  }
}

// On any level, an occupied cell is one that holds an occupied cell of level 0.
internal proof fn levels_follow_the_finest(scan: Octree, point: Point, level: Int) {
  require 0 <= level <= scan.grid.depth

  claim scan.occupies(point, level) == scan.reaches_into(scan.grid, point, level)

  spec (grid, tree) = (scan.grid, scan.nodes.tree())
  prove every spot: Point {
    if scan.occupies(spot, 0) { scan.occupies(spot, level) }
  } by {
    trees.ancestors_are_occupied(tree, grid.cube_at(spot, 0), level)
  }

  if scan.occupies(point, level) {
    spec inner = tree.sample(grid.cube_at(point, level), 0)
    trees.has_a_sample(tree, grid.cube_at(point, level), 0)
    trees.is_in_the_grid(tree, inner)
    grids.faces_are_inside(grid, inner, 0)
    grids.faces_are_inside(grid, inner, 1)
    grids.faces_are_inside(grid, inner, 2)
    spec corner = Point(grid.face(inner, 0), grid.face(inner, 1), grid.face(inner, 2))
    grids.cube_holds_its_points(grid, corner, inner, 0)
    grids.cube_holds_its_points(grid, corner, inner, 1)
    grids.cube_holds_its_points(grid, corner, inner, 2)
    prove grid.cube_at(corner, 0) == inner
  }
}

// Whether a scan has just the cells that certainly held a point of one of two others.
spec fn has_the_certain_cells(joined: Octree, first: Octree, second: Octree) -> Bool {
  joined.grid == first.grid and every point: Point {
    joined.occupies(point, 0)
      == (first.occupies(point, 0) or second.has_a_cell_within(first.grid, point))
  }
}

proof fn corners_make_the_join(first: Octree, second: Octree, joined: Octree, corners: [Point]) {
  spec grid = first.grid

  require joined.grid == grid
  require every point: Point {
    corners.has(point)
      == (joining.is_stand_in(point, grid, first.nodes.tree(), grid)
        or joining.is_stand_in(point, second.grid, second.nodes.tree(), grid))
  }

  require every point: Point {
    joined.occupies(point, 0) == any corner in corners { grid.share_a_cell(point, corner, 0) }
  }

  claim has_the_certain_cells(joined, first, second)
  claim joining.has_nested_cells(joined.nodes.tree(), grid, second.nodes.tree(), second.grid)

  prove every point: Point {
    if corners.has(point) { joined.occupies(point, 0) }
  }

  prove every point: Point {
    if first.occupies(point, 0) { joined.occupies(point, 0) }
  } by {
    joining.occupied_point_is_inside(first.nodes.tree(), grid, point)
    joining.nested_cell_has_a_stand_in(point, grid, first.nodes.tree(), grid)
  }

  prove every point: Point {
    if second.occupies(point, 0) and second.grid.nests_at(point, grid) { joined.occupies(point, 0) }
  } by {
    joining.nested_cell_has_a_stand_in(point, second.grid, second.nodes.tree(), grid)
  }

  prove every corner in corners {
    first.occupies(corner, 0) or (second.occupies(corner, 0) and second.grid.nests_at(corner, grid))
  } by {
    prove corners.has(corner)
  }
}

proof fn finest_level_settles_a_join(first: Octree, second: Octree, joined: Octree) {
  spec grid = first.grid

  require has_the_certain_cells(joined, first, second)
  require every point: Point {
    if second.occupies(point, 0) { joined.occupies(point, 0) }
  }

  claim every level in 0..grid.depth + 1 {
    every point: Point {
      joined.occupies(point, level)
        == (first.occupies(point, level) or second.reaches_into(grid, point, level))
    }
  } by {
    levels_follow_the_finest(joined, point, level)
    levels_follow_the_finest(first, point, level)
  }
}

internal proof fn scan_is_inside_its_grid(scan: Octree, point: Point) {
  require scan.occupies(point, 0)

  claim scan.grid.bounds().contains(point)

  joining.occupied_point_is_inside(scan.nodes.tree(), scan.grid, point)
}
