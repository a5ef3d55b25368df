// A cell's path from the root, which is also known as its Morton code.
//
// Each step is an octant: a number from 0 to 7, whose bits 0, 1 and 2 are set for the high half in
// x, y and z. The last step is in the lowest three bits. Sorting a level's cells by their paths
// puts them in the order in which the tree stores them.

import ./cubes { Cube }
import ./grid { Cell, CellIndex, max_depth }
import ./trees { Tree }

pub type Octant = Int where 0 <= it < 8

// In a byte with a bit for each octant, these are the bits of each axis's high half.
pub const high_x: u8 = 0b1010_1010
pub const high_y: u8 = 0b1100_1100
pub const high_z: u8 = 0b1111_0000

// Returns the octants, or none of them, without branching.
pub inline fn only_if(condition: Bool, octants: u8) -> u8 { u8(Int(condition)) * octants }

const every_third_bit: u64 = 0x1249_2492_4924_9249

pub fn path_to(cell: Cell) -> u64 {
  // No two cells share a path, and dropping a path's last step leads to the cell's parent.
  claim cell_at(result) == cell by bits
  claim cell_at(result >> 3) == cell.at_level(1) by bits

  spread(cell.x) | (spread(cell.y) << 1) | (spread(cell.z) << 2)
}

pub fn cell_at(path: u64) -> Cell {
  Cell { x: gather(path), y: gather(path >> 1), z: gather(path >> 2) }
}

pub spec fn cube_at(path: u64, level: Int) -> Cube {
  opaque

  claim result.level == level

  Cube.of(cell_at(path), level)
}

pub proof fn path_leads_to_its_cell(cell: Cell, depth: grid.Depth) {
  require max(cell.x, max(cell.y, cell.z)) < 1 << depth

  claim cube_at(path_to(cell), 0) == Cube.of(cell, 0)
  claim path_to(cell) < 1 << (3 * depth) and path_to(cell) < 1 << 63 by bits
}

pub proof fn no_two_paths_share_a_cube(a: u64, b: u64) {
  require a < 1 << 63, b < 1 << 63, cube_at(a, 0) == cube_at(b, 0)

  claim a == b

  prove path_to(cell_at(a)) == a by bits
  prove path_to(cell_at(b)) == b by bits
  prove cell_at(a) == cell_at(b)
}

// A path's last step is its cube's octant, and the rest lead to its parent.
pub proof fn last_step_is_the_octant(path: u64, level: Int) {
  require path < 1 << 63

  claim cube_at(path, level) == cube_at(path >> 3, level + 1).child(path & 7)

  spec (cell, parent) = (cell_at(path), cell_at(path >> 3))
  prove cell.x == 2 * parent.x + Int(path & 1) by bits
  prove cell.y == 2 * parent.y + Int((path >> 1) & 1) by bits
  prove cell.z == 2 * parent.z + Int((path >> 2) & 1) by bits
}

// Whether a path leads from the root to a node on some level.
pub spec fn is_path(path: u64, tree: Tree, node: Int, level: Int) -> Bool {
  opaque
  level <= tree.depth
    and path < 1 << (3 * (tree.depth - level))
    and tree.node_of(cube_at(path, level)) == node
}

pub proof fn extends_a_path(path: u64, tree: Tree, node: Int, level: Int, octant: Octant) {
  require is_path(path, tree, node, level), level >= 1, tree.depth <= max_depth

  claim path < 1 << 60 and (path <<% 3) | u64(octant) == 8 * path + octant
  claim cube_at((path <<% 3) | u64(octant), level - 1) == cube_at(path, level).child(octant)
  claim is_path((path <<% 3) | u64(octant), tree, tree.child(node, octant), level - 1)

  spec longer = (path <<% 3) | u64(octant)
  last_step_is_the_octant(longer, level - 1)
}

// Moves each bit n to bit 3n.
fn spread(index: CellIndex) -> u64 {
  var bits = u64(index)
  bits = (bits | (bits <<% 32)) & 0x001f_0000_0000_ffff
  bits = (bits | (bits <<% 16)) & 0x001f_0000_ff00_00ff
  bits = (bits | (bits <<% 8)) & 0x100f_00f0_0f00_f00f
  bits = (bits | (bits <<% 4)) & 0x10c3_0c30_c30c_30c3
  (bits | (bits <<% 2)) & every_third_bit
}

// Moves each bit 3n to bit n, and drops the others.
fn gather(path: u64) -> CellIndex {
  var bits = path & every_third_bit
  bits = (bits | (bits >> 2)) & 0x10c3_0c30_c30c_30c3
  bits = (bits | (bits >> 4)) & 0x100f_00f0_0f00_f00f
  bits = (bits | (bits >> 8)) & 0x001f_0000_ff00_00ff
  bits = (bits | (bits >> 16)) & 0x001f_0000_0000_ffff
  Int((bits | (bits >> 32)) & ((1 << max_depth) - 1))
}
