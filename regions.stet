// Finds the occupied cells in a block of the grid. It only opens nodes that overlap the block.
// This is the plain way. clearance.stet is quicker at telling whether there are any.

import ./grid { Cell, CellRange, Level, max_depth }
import ./nodes { Nodes, top }
import ./paths { Octant, high_x, high_y, high_z, only_if }

// Goes through the occupied cells of a level that overlap the range, in order of their paths, and
// returns the first for which `is_wanted` is true.
pub fn find_cell<E>(
  nodes: Nodes,
  range: CellRange,
  level: Level,
  is_wanted: fn(Cell) -> Bool fails E,
) -> Cell? fails E {
  require level <= nodes.depth

  search(nodes, range, level, top, Cell { x: 0, y: 0, z: 0 }, nodes.depth, is_wanted)
}

// `node` stands for `parent`, which overlaps the range, and its octants are cells of `child_level`.
fn search<E>(
  nodes: Nodes,
  range: CellRange,
  level: Level,
  node: Size,
  parent: Cell,
  child_level: Level,
  is_wanted: fn(Cell) -> Bool fails E,
) -> Cell? fails E {
  require level <= child_level
  decreases child_level

  var octants = nodes.occupied_octants(node) & overlapping_octants(range, parent, child_level)
  while octants != 0 {
    octant: Octant = octants.trailing_zeros()
    octants &= octants - 1
    cell = child_of(parent, octant)
    if child_level == level {
      if is_wanted(cell) { return cell }
      continue
    }

    child = nodes.child(node, octant)
    found = search(nodes, range, level, child, cell, child_level - 1, is_wanted)
    if found is not none { return found }
  }

  none
}

inline fn child_of(parent: Cell, octant: Octant) -> Cell {
  claim result.at_level(1) == parent

  Cell {
    x: 2 * parent.x + (octant & 1),
    y: 2 * parent.y + ((octant >> 1) & 1),
    z: 2 * parent.z + (octant >> 2),
  }
}

// Returns a bit for each of a cell's octants that overlaps the range, without branching.
inline fn overlapping_octants(range: CellRange, parent: Cell, child_level: Level) -> u8 {
  require max(parent.x, max(parent.y, parent.z)) < 1 << (max_depth - 1)

  claim if range.overlaps(parent, child_level + 1) {
    every octant in 0..8 {
      ((result >> octant) & 1 == 1) == range.overlaps(child_of(parent, octant), child_level)
    }
  } by bits

  low = range.low.at_level(child_level)
  high = range.high.at_level(child_level)
  overlapping_halves(low.x, high.x, parent.x, high_x)
    & overlapping_halves(low.y, high.y, parent.y, high_y)
    & overlapping_halves(low.z, high.z, parent.z, high_z)
}

inline fn overlapping_halves(low: Int, high: Int, parent: Int, high_half: u8) -> u8 {
  only_if(low <= 2 * parent, ~high_half) | only_if(high > 2 * parent, high_half)
}
