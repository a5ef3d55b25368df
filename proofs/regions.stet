// Why the plain search for a box can't pass over a cell.

part of regions

proof fn halves_overlap(low: CellIndex, high: CellIndex, parent: CellIndex, level: Level) {
  spec middle = (2 * parent + 1) << level

  claim (low >> level <= 2 * parent) == (low < middle) by bits
  claim (high >> level > 2 * parent) == (middle <= high) by bits
  claim (2 * parent) << level == parent << (level + 1) by bits
  claim (2 * parent + 2) << level == (parent + 1) << (level + 1) by bits
}

proof fn overlapping_is_meeting(range: CellRange, cell: Cell, level: Int) {
  require 0 <= level <= max_depth + 1

  claim range.overlaps(cell, level) == range.meets(Cube.of(cell, level))

  intervals_agree(range.low.x, range.high.x, cell.x, level)
}

proof fn intervals_agree(low: CellIndex, high: CellIndex, index: CellIndex, level: Int) {
  require 0 <= level <= max_depth + 1

  claim (index << level <= high) == (index <= high >> level) by bits
  claim (low < (index + 1) << level) == (-1 - index <= (-1 - low) >> level) by bits
}

proof fn top_holds_everything(tree: Tree, range: CellRange, level: Level) {
  require tree.is_whole(),
    level <= tree.depth,
    2 <= tree.depth <= max_depth,
    range.is_within(tree.depth)

  spec whole = Cube.first(tree.depth + 1)

  claim tree.node_of(whole) == top and range.meets(whole)
  claim every cell: Cell {
    if tree.has(Cube.of(cell, level)) { whole.holds(Cube.of(cell, level)) }
  } by {
    trees.is_in_the_grid(tree, Cube.of(cell, level))
  }
}

proof fn ancestors_are_candidates(tree: Tree, range: CellRange, cube: Cube, level: Level) {
  require tree.has(cube), range.meets(cube), cube.level <= level <= tree.depth
  decreases level

  spec above = cube.at_level(level)

  claim tree.has(above) and range.meets(above) and above.parent().child(above.octant()) == above

  trees.ancestors_are_occupied(tree, cube, level)
  if cube.level < level {
    ancestors_are_candidates(tree, range, cube, level - 1)
    prove every face in 0..6 { above.away_from(face) <= range.last(face) >> level } by {
      prove cube.at_level(level - 1).away_from(face) <= range.last(face) >> (level - 1)
    }
  }
}

// A cube's indexes have no limit, but those of an occupied one fit in a Cell.
pub proof fn occupied_cubes_are_cells(tree: Tree, range: CellRange, level: Level) {
  require tree.is_whole(), level <= tree.depth <= max_depth

  claim every cube: Cube {
    if cube.level == level and tree.has(cube) and range.meets(cube) {
      any cell: Cell { is_candidate(tree, range, level, cell) }
    }
  } by {
    prove is_candidate(tree, range, level, Cell { x: cube.x, y: cube.y, z: cube.z })
  }
}
