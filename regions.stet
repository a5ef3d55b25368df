// Finds the occupied cells in a range of the grid. It only opens nodes that overlap the range.
// This is the plain way. clearance.stet is quicker at telling whether there are any.

import ./bits
import ./cubes { Cube }
import ./grid { Cell, CellIndex, CellRange, Level, max_depth }
import ./nodes { Nodes, top }
import ./paths { Octant, high_x, high_y, high_z, only_if }
import ./trees { Tree }

part proofs/regions

// Whether a cell is one of those that a search goes through.
pub spec fn is_candidate(tree: Tree, range: CellRange, level: Int, cell: Cell) -> Bool {
  tree.has(Cube.of(cell, level)) and range.meets(Cube.of(cell, level))
}

// Goes through the occupied cells of a level that overlap the range, in order of their paths, and
// returns the first for which `is_wanted` is true.
internal fn find_cell<E>(
  nodes: Nodes,
  range: CellRange,
  level: Level,
  is_wanted: fn(Cell) -> Bool fails E,
) -> Cell? fails E {
  require level <= nodes.depth
  proved require range.is_within(nodes.depth)

  claim terminates
  claim if succeeds and result is some(cell) { is_candidate(nodes.tree(), range, level, cell) }
  claim if succeeds and result is none {
    every cell: Cell {
      if is_candidate(nodes.tree(), range, level, cell) {
        not (is_wanted(cell) catch _ { false })
      }
    }
  }

  proof top_holds_everything(nodes.tree(), range, level)
  search(nodes, range, level, top, Cell { x: 0, y: 0, z: 0 }, nodes.depth, is_wanted)
}

// `node` stands for `parent`, which overlaps the range, and its octants are cells of `child_level`.
fn search<E>(
  nodes: Nodes,
  range: CellRange,
  level: Level,
  node: Size,
  parent: Cell,
  child_level: Level,
  is_wanted: fn(Cell) -> Bool fails E,
) -> Cell? fails E {
  spec tree = nodes.tree()
  spec cube = Cube.of(parent, child_level + 1)

  require level <= child_level
  proved require child_level <= nodes.depth, node == tree.node_of(cube), range.meets(cube)
  decreases child_level

  claim terminates
  claim if succeeds and result is some(cell) { is_candidate(tree, range, level, cell) }
  claim if succeeds and result is none {
    every cell: Cell {
      if is_candidate(tree, range, level, cell) and cube.holds(Cube.of(cell, level)) {
        not (is_wanted(cell) catch _ { false })
      }
    }
  }

  overlapping = overlapping_octants(range, parent, child_level)
  var octants = nodes.occupied_octants(node) & overlapping
  prove every octant in 0..8 {
    has_bit(octants, octant) == (tree.has(cube.child(octant)) and range.meets(cube.child(octant)))
  } by {
    trees.finds_child(tree, cube, octant)
    overlapping_is_meeting(range, child_of(parent, octant), child_level)
  }

  prove every cell: Cell {
    if is_candidate(tree, range, level, cell) and cube.holds(Cube.of(cell, level)) {
      has_bit(octants, Cube.of(cell, level).at_level(child_level).octant())
    }
  } by {
    ancestors_are_candidates(tree, range, Cube.of(cell, level), child_level)
  }

  while octants != 0 {
    invariant every left in 0..8 {
      if has_bit(octants, left) { tree.has(cube.child(left)) and range.meets(cube.child(left)) }
    }

    invariant every other: Cell {
      if is_candidate(tree, range, level, other)
          and cube.holds(Cube.of(other, level))
          and not has_bit(octants, Cube.of(other, level).at_level(child_level).octant()) {
        not (is_wanted(other) catch _ { false })
      }
    }

    proof bits.takes_an_octant(octants)
    octant: Octant = octants.trailing_zeros()
    octants &= octants - 1
    cell = child_of(parent, octant)
    prove every inner: Cube {
      if inner.parent() == cube and inner.octant() == octant { inner == Cube.of(cell, child_level) }
    }

    if child_level == level {
      if is_wanted(cell) { return cell }
      continue
    }

    proof trees.finds_child(tree, cube, octant)
    child = nodes.child(node, octant)
    found = search(nodes, range, level, child, cell, child_level - 1, is_wanted)
    if found is not none { return found }
  }

  none
}

pub inline fn child_of(parent: Cell, octant: Octant) -> Cell {
  claim result.at_level(1) == parent
  claim every level: Int {
    Cube.of(result, level) == Cube.of(parent, level + 1).child(octant)
  }

  Cell {
    x: 2 * parent.x + (octant & 1),
    y: 2 * parent.y + ((octant >> 1) & 1),
    z: 2 * parent.z + (octant >> 2),
  }
}

// Returns a bit for each of a cell's octants that overlaps the range, without branching.
inline fn overlapping_octants(range: CellRange, parent: Cell, child_level: Level) -> u8 {
  require max(parent.x, max(parent.y, parent.z)) < 1 << (max_depth - 1)

  claim if range.overlaps(parent, child_level + 1) {
    every octant in 0..8 {
      ((result >> octant) & 1 == 1) == range.overlaps(child_of(parent, octant), child_level)
    }
  } by {
    halves_overlap(range.low.x, range.high.x, parent.x, child_level)
    halves_overlap(range.low.y, range.high.y, parent.y, child_level)
    halves_overlap(range.low.z, range.high.z, parent.z, child_level)
  }

  low = range.low.at_level(child_level)
  high = range.high.at_level(child_level)
  overlapping_halves(low.x, high.x, parent.x, high_x)
    & overlapping_halves(low.y, high.y, parent.y, high_y)
    & overlapping_halves(low.z, high.z, parent.z, high_z)
}

inline fn overlapping_halves(low: Int, high: Int, parent: Int, high_half: u8) -> u8 {
  only_if(low <= 2 * parent, ~high_half) | only_if(high > 2 * parent, high_half)
}
