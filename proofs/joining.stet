// Why a join keeps every cell that it can, and refuses the others.

part of joining

spec fn is_added(point: Point, scanned: [Point], batch: [Point]) -> Bool {
  opaque
  scanned.has(point) or batch.has(point)
}

// Whether a point stands in for one of the cells that a cube holds.
spec fn is_under(point: Point, cube: Cube, grid: Grid, tree: Tree, target: Grid) -> Bool {
  opaque
  is_stand_in(point, grid, tree, target) and grid.cube_at(point, cube.level) == cube
}

spec fn octant_at(point: Point, grid: Grid, level: Int) -> Int {
  opaque

  claim 0 <= result < 8

  grid.cube_at(point, level).octant()
}

spec fn lies_in_one_cell(box: Cuboid, grid: Grid) -> Bool {
  opaque
  grid.bounds().contains(box.low) and every point: Point {
    if box.contains(point) { grid.share_a_cell(box.low, point, 0) }
  }
}

proof fn span_fits(offset: Int, length: Int, size: Int) {
  require offset >= 0, length >= 0, size >= 1

  claim (offset % size + length < size)
    == ((offset + length).floor_div(size) == offset.floor_div(size))
}

proof fn offsets_tell_if_it_fits(box: Cuboid, grid: Grid) {
  spec (low, high, origin, size) = (box.low, box.high, grid.origin, grid.cell_size)

  claim lies_in_one_cell(box, grid)
    == (grid.bounds().contains(low)
      and (low.x - origin.x) % size + (high.x - low.x) <= size
      and (low.y - origin.y) % size + (high.y - low.y) <= size
      and (low.z - origin.z) % size + (high.z - low.z) <= size)

  if grid.bounds().contains(low) {
    prove every point: Point {
      if box.contains(point) {
        grid.share_a_cell(low, point, 0)
          == ((low.x - origin.x) % size + (point.x - low.x) < size
            and (low.y - origin.y) % size + (point.y - low.y) < size
            and (low.z - origin.z) % size + (point.z - low.z) < size)
      }
    } by {
      span_fits(low.x - origin.x, point.x - low.x, size)
      span_fits(low.y - origin.y, point.y - low.y, size)
      span_fits(low.z - origin.z, point.z - low.z, size)
    }

    spec last = Point(high.x - 1, high.y - 1, high.z - 1)
    prove box.contains(last)
    prove lies_in_one_cell(box, grid) == grid.share_a_cell(low, last, 0)
  }
}

proof fn top_holds_every_stand_in(grid: Grid, tree: Tree, target: Grid) {
  require tree.is_whole(), tree.depth == grid.depth

  spec whole = Cube.first(tree.depth + 1)

  claim tree.node_of(whole) == top
  claim every point: Point {
    is_under(point, whole, grid, tree, target) == is_stand_in(point, grid, tree, target)
  } by {
    if is_stand_in(point, grid, tree, target) { trees.is_in_the_grid(tree, grid.cube_at(point, 0)) }
  }
}

proof fn stand_ins_are_in_occupied_octants(cube: Cube, grid: Grid, tree: Tree, target: Grid) {
  require 1 <= cube.level <= tree.depth + 1

  claim every point: Point {
    if is_under(point, cube, grid, tree, target) {
      has_bit(tree.byte(tree.node_of(cube)), octant_at(point, grid, cube.level - 1))
    }
  } by {
    trees.ancestors_are_occupied(tree, grid.cube_at(point, 0), cube.level - 1)
  }
}

proof fn octant_has_its_stand_ins(
  cube: Cube,
  octant: Octant,
  grid: Grid,
  tree: Tree,
  target: Grid,
) {
  require cube.level >= 1

  claim every point: Point {
    is_under(point, cube.child(octant), grid, tree, target)
      == (is_under(point, cube, grid, tree, target)
        and octant_at(point, grid, cube.level - 1) == octant)
  } by {
    spec inner = grid.cube_at(point, cube.level - 1)
    prove inner.parent() == grid.cube_at(point, cube.level)
    prove inner.parent().child(inner.octant()) == inner
  }
}

proof fn box_nests_with_its_points(cube: Cube, box: Cuboid, grid: Grid, target: Grid) {
  require cube.level == 0, grid.is_box_of(box, cube)

  claim every point: Point { box.contains(point) == (grid.cube_at(point, 0) == cube) }
  claim every point: Point {
    if box.contains(point) {
      grid.nests_at(point, target) == lies_in_one_cell(box, target)
    }
  } by {
    prove box.contains(box.low) and grid.share_a_cell(point, box.low, 0)
    grids.is_inside_with_its_cube(target, point, 0)
    grids.is_inside_with_its_cube(target, box.low, 0)
  }

  prove every point: Point { box.contains(point) == (grid.cube_at(point, 0) == cube) } by {
    grids.box_holds_its_points(grid, box, cube, point)
  }
}

proof fn cell_has_one_stand_in(cube: Cube, box: Cuboid, grid: Grid, tree: Tree, target: Grid) {
  require cube.level == 0, tree.has(cube), grid.is_box_of(box, cube)

  claim every point: Point {
    is_under(point, cube, grid, tree, target)
      == (point == box.low and lies_in_one_cell(box, target))
  }

  box_nests_with_its_points(cube, box, grid, target)
  prove box.contains(box.low)
  prove box.low.x == grid.face(cube, 0)
    and box.low.y == grid.face(cube, 1)
    and box.low.z == grid.face(cube, 2)
}
