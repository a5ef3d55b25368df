// Reads the package's answers, so that a test can compare them with what it expects.

import tomb_octree { Cuboid, JoinError, Octree }

pub fn cells_of(tree: Octree) -> List<Cuboid> {
  var cells = List<Cuboid>()
  tree.view().each_cell(tree.grid.bounds(), cell => cells.push(cell))
  cells
}

pub fn refusal(first: Octree, second: Octree) -> JoinError? {
  _ = first.join(second) catch reason { return reason }
  none
}
