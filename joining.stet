// Carries a finished scan's cells over to another grid, for a join.
//
// The scan's points are gone, and could have been anywhere in their cells. If a cell lies within
// one cell of the other grid, that makes no difference, and its low corner can stand in for them.
// Any other cell can only be kept if everywhere that its points could have been is occupied anyway.

import ./bits
import ./cubes { Cube }
import ./geometry { Cuboid, Point }
import ./grid as grids { Cell, CellRange, Grid, Level }
import ./nodes { Nodes, top }
import ./paths { Octant }
import ./regions { child_of }
import ./tomb_octree { Builder }
import ./trees { Tree }

part proofs/joining

// Each holds the occupied cell of the second scan that couldn't be kept.
pub type JoinError = outside_grid(Cuboid) | across_cells(Cuboid)

JoinError is Shown {
  fn text(self) -> Text {
    match self {
      :outside_grid(cell) => "{describe(cell)} reaches outside the first scan's grid"
      :across_cells(cell) => {
        "{describe(cell)} lies across several of the first scan's cells, "
          + "and there's no telling which of them held its points"
      }
    }
  }
}

fn describe(cell: Cuboid) -> Text {
  low = cell.low
  "the second scan's cell of size {cell.high.x - low.x} at ({low.x}, {low.y}, {low.z})"
}

// Corners go to the builder about this many at a time, which only affects speed and memory.
const batch_size = 1024

const top_cell = Cell { x: 0, y: 0, z: 0 }

// Whether a point is the low corner of an occupied cell that lies within one of the target's.
pub spec fn is_stand_in(point: Point, grid: Grid, tree: Tree, target: Grid) -> Bool {
  opaque
  cube = grid.cube_at(point, 0)
  tree.has(cube)
    and grid.nests_at(point, target)
    and point.x == grid.face(cube, 0)
    and point.y == grid.face(cube, 1)
    and point.z == grid.face(cube, 2)
}

// Adds a point for each of a scan's occupied cells that lies within one of the builder's cells.
internal fn add_cells(edit builder: Builder, grid: Grid, nodes: Nodes) {
  proved require nodes.depth == grid.depth

  claim builder.grid == old builder.grid
  claim every point: Point {
    builder.scanned.has(point)
      == ((old builder.scanned).has(point) or is_stand_in(point, grid, nodes.tree(), builder.grid))
  }

  proof top_holds_every_point(grid, nodes.tree())
  var batch = List<Point>()
  add_under(edit builder, edit batch, grid, nodes, top, top_cell, nodes.depth)
  flush(edit builder, edit batch)
}

// `node` stands for `parent`, and its octants are cells of `child_level`.
fn add_under(
  edit builder: Builder,
  edit batch: List<Point>,
  grid: Grid,
  nodes: Nodes,
  node: Size,
  parent: Cell,
  child_level: Level,
) {
  spec tree = nodes.tree()
  spec target = old builder.grid
  spec cube = Cube.of(parent, child_level + 1)

  proved require child_level <= nodes.depth, node == tree.node_of(cube)
  decreases child_level

  claim builder.grid == target
  claim every point: Point {
    is_added(point, builder.scanned, batch)
      == (is_added(point, old builder.scanned, old batch)
        or (is_stand_in(point, grid, tree, target) and is_under(point, cube, grid, tree)))
  }

  var octants = nodes.occupied_octants(node)
  proof points_are_in_occupied_octants(cube, grid, tree)
  while octants != 0 {
    invariant every left in 0..8 {
      if has_bit(octants, left) { has_bit(tree.byte(node), left) }
    }

    invariant every point: Point {
      is_added(point, builder.scanned, batch)
        == (is_added(point, old builder.scanned, old batch)
          or (is_stand_in(point, grid, tree, target)
            and is_under(point, cube, grid, tree)
            and not has_bit(octants, octant_at(point, grid, child_level))))
    }

    decreases octants

    proof bits.takes_an_octant(octants)
    octant: Octant = octants.trailing_zeros()
    octants &= octants - 1
    cell = child_of(parent, octant)
    proof trees.finds_child(tree, cube, octant)
    proof octant_has_its_points(cube, octant, grid, tree)
    if child_level > 0 {
      child = nodes.child(node, octant)
      add_under(edit builder, edit batch, grid, nodes, child, cell, child_level - 1)
    } else {
      box = grid.cell_bounds(cell, 0)
      proof cell_has_one_stand_in(Cube.of(cell, 0), box, grid, tree, target)
      if is_within_a_cell(box, builder.grid) { batch.push(box.low) }
    }
  }

  if batch.size >= batch_size { flush(edit builder, edit batch) }
}

fn flush(edit builder: Builder, edit batch: List<Point>) {
  claim builder.grid == old builder.grid and batch.is_empty()
  claim every point: Point {
    is_added(point, builder.scanned, batch) == is_added(point, old builder.scanned, old batch)
  }

  builder.add(batch) catch _ { panic("each corner is in a cell of the grid") }
  batch.clear()
}

inline fn is_within_a_cell(box: Cuboid, grid: Grid) -> Bool {
  claim result == lies_in_one_cell(box, grid)

  proof offsets_tell_if_it_fits(box, grid)
  (low, high, origin, size) = (box.low, box.high, grid.origin, grid.cell_size)
  grid.bounds().contains(low)
    and (low.x - origin.x) % size + (high.x - low.x) <= size
    and (low.y - origin.y) % size + (high.y - low.y) <= size
    and (low.z - origin.z) % size + (high.z - low.z) <= size
}

// Returns why a join has to be refused, if one of a scan's points could be missing from it.
// `joined` is a tree on the target grid, which `add_cells` has added the scan to.
internal fn refusal(grid: Grid, nodes: Nodes, target: Grid, joined: Nodes) -> JoinError? {
  proved require nodes.depth == grid.depth, joined.depth == target.depth
  proved require has_nested_cells(joined.tree(), target, nodes.tree(), grid)

  claim terminates
  claim (result is none) == every point: Point {
    if nodes.tree().has(grid.cube_at(point, 0)) { joined.tree().has(target.cube_at(point, 0)) }
  }

  proof top_holds_every_point(grid, nodes.tree())
  refusal_under(grid, nodes, target, joined, top, top_cell, nodes.depth)
}

// regions.find_cell could do this walk, but a user's program couldn't then prove the claim.
fn refusal_under(
  grid: Grid,
  nodes: Nodes,
  target: Grid,
  joined: Nodes,
  node: Size,
  parent: Cell,
  child_level: Level,
) -> JoinError? {
  spec tree = nodes.tree()
  spec cube = Cube.of(parent, child_level + 1)

  proved require child_level <= nodes.depth,
    node == tree.node_of(cube),
    joined.depth == target.depth
  decreases child_level

  claim terminates
  claim (result is none) == every point: Point {
    if is_under(point, cube, grid, tree) { is_kept(point, grid, joined.tree(), target) }
  }

  var octants = nodes.occupied_octants(node)
  proof points_are_in_occupied_octants(cube, grid, tree)
  while octants != 0 {
    invariant every left in 0..8 {
      if has_bit(octants, left) { has_bit(tree.byte(node), left) }
    }

    invariant every point: Point {
      if is_under(point, cube, grid, tree)
          and not has_bit(octants, octant_at(point, grid, child_level)) {
        is_kept(point, grid, joined.tree(), target)
      }
    }

    octant: Octant = octants.trailing_zeros()
    octants &= octants - 1
    cell = child_of(parent, octant)
    proof trees.finds_child(tree, cube, octant)
    proof octant_has_its_points(cube, octant, grid, tree)
    reason = if child_level > 0 {
      refusal_under(grid, nodes, target, joined, nodes.child(node, octant), cell, child_level - 1)
    } else {
      box = grid.cell_bounds(cell, 0)
      proof cell_is_kept_with_its_points(Cube.of(cell, 0), box, grid, tree, joined.tree(), target)
      cell_refusal(box, target, joined)
    }

    if reason is not none { return reason }
  }

  none
}

inline fn cell_refusal(cell: Cuboid, target: Grid, joined: Nodes) -> JoinError? {
  proved require joined.depth == target.depth

  claim (result is none) == (lies_in_one_cell(cell, target) or fills(joined.tree(), target, cell))

  if is_within_a_cell(cell, target) or is_filled(cell, target, joined) { return none }
  if is_inside(cell, target) { :across_cells(cell) } else { :outside_grid(cell) }
}

fn is_inside(box: Cuboid, grid: Grid) -> Bool { box.intersection(grid.bounds()) == box }

// Whether all of a box is in occupied cells. However large the box is, this only looks at those
// cells and one more.
fn is_filled(box: Cuboid, grid: Grid, nodes: Nodes) -> Bool {
  proved require nodes.depth == grid.depth

  claim result == fills(nodes.tree(), grid, box)

  proof filled_box_has_its_range(nodes.tree(), grid, box)
  if not is_inside(box, grid) { return false }

  range = grid.cells_overlapping(box) else panic("the box is inside the grid")
  for z in range.low.z..range.high.z + 1 {
    // All of the cells so far are occupied.
    invariant has_cells_before(nodes.tree(), range, range.low.x, range.low.y, z)

    for y in range.low.y..range.high.y + 1 {
      invariant has_cells_before(nodes.tree(), range, range.low.x, y, z)

      for x in range.low.x..range.high.x + 1 {
        invariant has_cells_before(nodes.tree(), range, x, y, z)

        if not nodes.has(Cell { x, y, z }, 0) { return false }
      }
    }
  }

  true
}
