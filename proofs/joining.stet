// Why a join keeps every cell that it can, and refuses the others.

part of joining

spec fn is_added(point: Point, scanned: [Point], batch: [Point]) -> Bool {
  opaque
  scanned.has(point) or batch.has(point)
}

spec fn lies_in_one_cell(box: Cuboid, grid: Grid) -> Bool {
  opaque
  grid.bounds().contains(box.low) and every point: Point {
    if box.contains(point) { grid.share_a_cell(box.low, point, 0) }
  }
}

proof fn interval_fits(offset: Int, length: Int, size: Int) {
  require offset >= 0, length >= 0, size >= 1

  claim (offset % size + length < size)
    == ((offset + length).floor_div(size) == offset.floor_div(size))
}

proof fn offsets_tell_if_it_fits(box: Cuboid, grid: Grid) {
  spec (low, high, origin, size) = (box.low, box.high, grid.origin, grid.cell_size)

  claim lies_in_one_cell(box, grid)
    == (grid.bounds().contains(low)
      and (low.x - origin.x) % size + (high.x - low.x) <= size
      and (low.y - origin.y) % size + (high.y - low.y) <= size
      and (low.z - origin.z) % size + (high.z - low.z) <= size)

  if grid.bounds().contains(low) {
    prove every point: Point {
      if box.contains(point) {
        grid.share_a_cell(low, point, 0)
          == ((low.x - origin.x) % size + (point.x - low.x) < size
            and (low.y - origin.y) % size + (point.y - low.y) < size
            and (low.z - origin.z) % size + (point.z - low.z) < size)
      }
    } by {
      interval_fits(low.x - origin.x, point.x - low.x, size)
      interval_fits(low.y - origin.y, point.y - low.y, size)
      interval_fits(low.z - origin.z, point.z - low.z, size)
    }

    spec last = Point(high.x - 1, high.y - 1, high.z - 1)
    prove box.contains(last)
    prove lies_in_one_cell(box, grid) == grid.share_a_cell(low, last, 0)
  }
}

proof fn box_nests_with_its_points(cube: Cube, box: Cuboid, grid: Grid, target: Grid) {
  require cube.level == 0, grid.is_box_of(box, cube)

  claim every point: Point { box.contains(point) == (grid.cube_at(point, 0) == cube) }
  claim every point: Point {
    if box.contains(point) {
      grid.nests_at(point, target) == lies_in_one_cell(box, target)
    }
  } by {
    grids.is_inside_with_its_cube(target, point, 0)
  }

  prove every point: Point { box.contains(point) == (grid.cube_at(point, 0) == cube) } by {
    grids.box_holds_its_points(grid, box, cube, point)
  }
}

proof fn cell_has_one_stand_in(cube: Cube, box: Cuboid, grid: Grid, tree: Tree, target: Grid) {
  require cube.level == 0, tree.has(cube), grid.is_box_of(box, cube)

  claim every point: Point {
    (is_stand_in(point, grid, tree, target) and grid.cube_at(point, 0) == cube)
      == (point == box.low and lies_in_one_cell(box, target))
  }

  box_nests_with_its_points(cube, box, grid, target)
}

spec fn fills(tree: Tree, grid: Grid, box: Cuboid) -> Bool {
  opaque
  every point: Point {
    if box.contains(point) { tree.has(grid.cube_at(point, 0)) }
  }
}

spec fn is_in_range(cube: Cube, range: CellRange) -> Bool {
  cube.level == 0
    and range.low.x <= cube.x <= range.high.x
    and range.low.y <= cube.y <= range.high.y
    and range.low.z <= cube.z <= range.high.z
}

// Whether a tree has the cells of a range up to some place, going by layers and then by rows.
spec fn has_cells_before(tree: Tree, range: CellRange, x: Int, y: Int, z: Int) -> Bool {
  every cube: Cube {
    if is_in_range(cube, range)
        and (cube.z < z or (cube.z == z and (cube.y < y or (cube.y == y and cube.x < x)))) {
      tree.has(cube)
    }
  }
}

proof fn range_meets_its_cells(range: CellRange, cube: Cube) {
  require cube.level == 0

  claim range.meets(cube) == is_in_range(cube, range)
}

proof fn filled_box_has_its_range(tree: Tree, grid: Grid, box: Cuboid) {
  require tree.is_whole(), tree.depth == grid.depth

  claim fills(tree, grid, box)
    == (is_inside(box, grid) and grid.cells_overlapping(box) is some(range) and every cube: Cube {
      if is_in_range(cube, range) { tree.has(cube) }
    })

  if fills(tree, grid, box) {
    prove every point: Point {
      if box.contains(point) { grid.bounds().contains(point) }
    } by {
      trees.is_in_the_grid(tree, grid.cube_at(point, 0))
      grids.is_inside_with_its_cube(grid, point, 0)
    }

    prove grid.bounds().contains(box.low)
    spec last = Point(box.high.x - 1, box.high.y - 1, box.high.z - 1)
    occupied_point_is_inside(tree, grid, last)
    prove is_inside(box, grid)
  }

  if is_inside(box, grid) and grid.cells_overlapping(box) is some(range) {
    prove every point: Point {
      if box.contains(point) { is_in_range(grid.cube_at(point, 0), range) }
    } by {
      grids.range_meets_cube_of(grid, box, point, 0)
      range_meets_its_cells(range, grid.cube_at(point, 0))
    }

    prove every cube: Cube {
      if fills(tree, grid, box) and is_in_range(cube, range) { tree.has(cube) }
    } by {
      range_meets_its_cells(range, cube)
      grids.shares_a_point(grid, box, range, cube)
    }
  }
}

// Whether a joined tree has each of a scan's cells that lies within one of its own.
pub spec fn has_nested_cells(joined: Tree, target: Grid, tree: Tree, grid: Grid) -> Bool {
  every point: Point {
    if tree.has(grid.cube_at(point, 0)) and grid.nests_at(point, target) {
      joined.has(target.cube_at(point, 0))
    }
  }
}

internal proof fn occupied_point_is_inside(tree: Tree, grid: Grid, point: Point) {
  require tree.is_whole(), tree.depth == grid.depth, tree.has(grid.cube_at(point, 0))

  claim grid.bounds().contains(point)

  trees.is_in_the_grid(tree, grid.cube_at(point, 0))
}

spec fn is_kept(point: Point, grid: Grid, joined: Tree, target: Grid) -> Bool {
  opaque
  grid.nests_at(point, target) or joined.has(target.cube_at(point, 0))
}

proof fn cell_is_kept_with_its_points(
  cube: Cube,
  box: Cuboid,
  grid: Grid,
  tree: Tree,
  joined: Tree,
  target: Grid,
) {
  require cube.level == 0, tree.has(cube), grid.is_box_of(box, cube)

  claim (lies_in_one_cell(box, target) or fills(joined, target, box)) == every point: Point {
    if grid.cube_at(point, 0) == cube { is_kept(point, grid, joined, target) }
  }

  box_nests_with_its_points(cube, box, grid, target)
}

internal proof fn nested_cell_has_a_stand_in(point: Point, grid: Grid, tree: Tree, target: Grid) {
  require tree.is_whole(), tree.depth == grid.depth
  require tree.has(grid.cube_at(point, 0)), grid.nests_at(point, target)

  claim any corner: Point {
    is_stand_in(corner, grid, tree, target) and target.share_a_cell(point, corner, 0)
  }

  occupied_point_is_inside(tree, grid, point)
  if grid.snap(point) is some(cell) {
    spec box = grid.cell_bounds(cell, 0)
    box_nests_with_its_points(Cube.of(cell, 0), box, grid, target)
    cell_has_one_stand_in(Cube.of(cell, 0), box, grid, tree, target)
  }
}
