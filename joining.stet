// Carries a finished scan's cells over to another grid, for a join.
//
// The scan's points are gone, and could have been anywhere in their cells. If a cell lies within
// one cell of the other grid, that makes no difference, and its low corner can stand in for them.
// Any other cell can only be kept if everywhere that its points could have been is occupied anyway.

import ./cubes { Cube }
import ./cursors { Cursor }
import ./geometry { Cuboid, Point }
import ./grid as grids { Cell, CellRange, Grid }
import ./nodes { Nodes }
import ./tomb_octree { Builder }
import ./trees { Tree }

part proofs/joining

// Each holds the occupied cell of the second scan that couldn't be kept.
pub type JoinError = outside_grid(Cuboid) | across_cells(Cuboid)

JoinError is Shown {
  fn text(self) -> Text {
    match self {
      :outside_grid(cell) => "{describe(cell)} reaches outside the first scan's grid"
      :across_cells(cell) => {
        "{describe(cell)} lies across several of the first scan's cells, "
          + "and there's no telling which of them held its points"
      }
    }
  }
}

fn describe(cell: Cuboid) -> Text {
  low = cell.low
  "the second scan's cell of size {cell.high.x - low.x} at ({low.x}, {low.y}, {low.z})"
}

// Corners go to the builder this many at a time, which only affects speed and memory.
const batch_size = 1024

// Whether a point is the low corner of an occupied cell that lies within one of the target's.
pub spec fn is_stand_in(point: Point, grid: Grid, tree: Tree, target: Grid) -> Bool {
  opaque
  cube = grid.cube_at(point, 0)
  tree.has(cube)
    and grid.nests_at(point, target)
    and point.x == grid.face(cube, 0)
    and point.y == grid.face(cube, 1)
    and point.z == grid.face(cube, 2)
}

// Adds a point for each of a scan's occupied cells that lies within one of the builder's cells.
internal fn add_cells(edit builder: Builder, grid: Grid, nodes: Nodes) {
  proved require nodes.depth == grid.depth

  claim builder.grid == old builder.grid
  claim every point: Point {
    builder.scanned.has(point)
      == ((old builder.scanned).has(point) or is_stand_in(point, grid, nodes.tree(), builder.grid))
  }

  spec (tree, target) = (nodes.tree(), builder.grid)
  var cursor = Cursor(nodes), batch = List<Point>()
  loop {
    // Only stand-ins have been added, and so have all of those that the cursor has passed.
    invariant every point: Point {
      if is_stand_in(point, grid, tree, target) {
        is_added(point, builder.scanned, batch) or cursor.is_before(grid.cube_at(point, 0))
      } else {
        is_added(point, builder.scanned, batch) == (old builder.scanned).has(point)
      }
    }

    decreases cursor.work()

    cell = cursor.next() else break
    box = grid.cell_bounds(cell, 0)
    proof cell_has_one_stand_in(Cube.of(cell, 0), box, grid, tree, target)
    if is_within_a_cell(box, builder.grid) { batch.push(box.low) }
    if batch.size == batch_size { flush(edit builder, edit batch) }
  }

  flush(edit builder, edit batch)
}

fn flush(edit builder: Builder, edit batch: List<Point>) {
  claim builder.grid == old builder.grid and batch.is_empty()
  claim every point: Point {
    is_added(point, builder.scanned, batch) == is_added(point, old builder.scanned, old batch)
  }

  builder.add(batch) catch _ { panic("each corner is in a cell of the grid") }
  batch.clear()
}

inline fn is_within_a_cell(box: Cuboid, grid: Grid) -> Bool {
  claim result == lies_in_one_cell(box, grid)

  proof offsets_tell_if_it_fits(box, grid)
  (low, high, origin, size) = (box.low, box.high, grid.origin, grid.cell_size)
  grid.bounds().contains(low)
    and (low.x - origin.x) % size + (high.x - low.x) <= size
    and (low.y - origin.y) % size + (high.y - low.y) <= size
    and (low.z - origin.z) % size + (high.z - low.z) <= size
}

// Returns why a join has to be refused, if one of a scan's points could be missing from it.
// `joined` is a tree on the target grid, which `add_cells` has added the scan to.
internal fn refusal(grid: Grid, nodes: Nodes, target: Grid, joined: Nodes) -> JoinError? {
  proved require nodes.depth == grid.depth, joined.depth == target.depth
  proved require has_nested_cells(joined.tree(), target, nodes.tree(), grid)

  claim terminates
  claim (result is none) == every point: Point {
    if nodes.tree().has(grid.cube_at(point, 0)) { joined.tree().has(target.cube_at(point, 0)) }
  }

  spec tree = nodes.tree()
  var cursor = Cursor(nodes)
  loop {
    invariant cursor.tree() == tree
    invariant every point: Point {
      if tree.has(grid.cube_at(point, 0)) and not cursor.is_before(grid.cube_at(point, 0)) {
        is_kept(point, grid, joined.tree(), target)
      }
    }

    decreases cursor.work()

    cell = try cursor.next()
    box = grid.cell_bounds(cell, 0)
    proof cell_is_kept_with_its_points(Cube.of(cell, 0), box, grid, tree, joined.tree(), target)
    if cell_refusal(box, target, joined) is some(reason) { return reason }
  }
}

inline fn cell_refusal(cell: Cuboid, target: Grid, joined: Nodes) -> JoinError? {
  proved require joined.depth == target.depth

  claim (result is none) == (lies_in_one_cell(cell, target) or fills(joined.tree(), target, cell))

  if is_within_a_cell(cell, target) or is_filled(cell, target, joined) { return none }
  if is_inside(cell, target) { :across_cells(cell) } else { :outside_grid(cell) }
}

fn is_inside(box: Cuboid, grid: Grid) -> Bool { box.intersection(grid.bounds()) == box }

// Whether all of a box is in occupied cells. However large the box is, this only looks at those
// cells and one more.
fn is_filled(box: Cuboid, grid: Grid, nodes: Nodes) -> Bool {
  proved require nodes.depth == grid.depth

  claim result == fills(nodes.tree(), grid, box)

  proof filled_box_has_its_range(nodes.tree(), grid, box)
  if not is_inside(box, grid) { return false }

  range = grid.cells_overlapping(box) else panic("the box is inside the grid")
  for z in range.low.z..range.high.z + 1 {
    // All of the cells so far are occupied.
    invariant has_cells_before(nodes.tree(), range, range.low.x, range.low.y, z)

    for y in range.low.y..range.high.y + 1 {
      invariant has_cells_before(nodes.tree(), range, range.low.x, y, z)

      for x in range.low.x..range.high.x + 1 {
        invariant has_cells_before(nodes.tree(), range, x, y, z)

        if not nodes.has(Cell { x, y, z }, 0) { return false }
      }
    }
  }

  true
}
