// The quick way to cut a cross-section.
//
// It follows the plane down the tree two levels at a time, and finishes each step before the next.
// That keeps the squares in the tree's order, and reads each level's bytes from front to back.

import masks
import ./bricks { indexes }
import ./grid { Cell, Grid, Level }
import ./nodes { Nodes, root, top }
import ./rays { Offset }
import ./sections { Axis, Square, square_of }

// A node that the plane cuts, and its lowest corner in the plane.
data Tile { node: Int, corner: Square }

// The plane's three axes, and which layer of the cells of level 0 it's in, along `through`.
data Plane { through: Int, across: Int, up: Int, layer: Int }

// Returns the squares of a level's occupied cells, in the plane through a cell of level 0.
pub fn squares_at(nodes: Nodes, grid: Grid, level: Level, axis: Axis, cell: Cell) -> List<Square> {
  corner = square_of(grid.bounds(), axis)
  if nodes.occupied_octants(top) == 0 { return [] }
  if level == nodes.depth { return [corner] }

  plane = match axis {
    :x => Plane { through: 0, across: 1, up: 2, layer: cell.x }
    :y => Plane { through: 1, across: 0, up: 2, layer: cell.y }
    :z => Plane { through: 2, across: 0, up: 1, layer: cell.z }
  }

  // If there's an odd level, it starts with the top node, which is a level above the grid.
  is_odd = (nodes.depth - level) % 2 == 1
  var tiles: List<Tile> = [Tile { node: if is_odd { top } else { root }, corner }]
  var below = nodes.depth + Int(is_odd) - 2
  while below > level {
    tiles = inner_tiles(nodes, tiles, Cut(plane, grid, below))
    below -= 2
  }

  squares_of(nodes, tiles, Cut(plane, grid, level))
}

// How the plane cuts the bricks whose cells are of one level: which cells it's in, and how far each
// is from the brick's corner. Path 64 stands for no cell.
data Cut { cells: u64, offsets: [Shift; 65] }

data Shift { across: Offset = 0, up: Offset = 0 }

fn Cut.new(plane: Plane, grid: Grid, level: Int) -> Cut {
  side = grid.cell_size << level

  // The top node's brick is twice as wide as the grid, and only its first octant is used.
  paths = if level + 2 > grid.depth { 8 } else { 64 }
  var cut = Cut { cells: 0, offsets: [Shift {}; 65] }
  for path in 0..paths {
    if indexes[plane.through][path] != (plane.layer >> level) & 3 { continue }
    cut.cells |= u64(1) << path
    cut.offsets[path] = Shift {
      across: indexes[plane.across][path] * side,
      up: indexes[plane.up][path] * side,
    }
  }

  cut
}

inline fn Cut.moved(self, corner: Square, path: Int) -> Square {
  Square { across: corner.across + @offsets[path].across, up: corner.up + @offsets[path].up }
}

// How many tiles ahead a node's bytes are asked for.
const ahead = 32

// Calls `visit` with each tile, its first child and its brick.
inline fn each_brick(
  nodes: Nodes,
  tiles: [Tile],
  has_grandchildren: Bool,
  visit: fn(Tile, Int, u64),
) {
  var children = [0; ahead]
  for index in 0..tiles.size + ahead {
    if index >= ahead {
      (tile, child) = (tiles[index - ahead], children[index % ahead])
      visit(tile, child, nodes.grandchildren(tile.node, child))
    }

    if index < tiles.size {
      if index + ahead < tiles.size { nodes.prefetch_one(tiles[index + ahead].node, true) }
      children[index % ahead] = nodes.first_child(tiles[index].node)
      nodes.prefetch_one(children[index % ahead], has_grandchildren)
    }
  }
}

simd fn inner_tiles(nodes: Nodes, tiles: [Tile], cut: Cut) -> List<Tile> {
  var inner = List<Tile>()
  inner.reserve(6 * tiles.size)
  each_brick(nodes, tiles, true, (tile, child, occupied) => {
    first = nodes.first_child(child)
    var rest = occupied & cut.cells
    while rest != 0 {
      path = masks.first_set_bit(rest)
      rest = masks.clear_first_set_bit(rest)
      node = first + (occupied & ((u64(1) << path) - 1)).count_ones()
      inner.push(Tile { node, corner: cut.moved(tile.corner, path) })
    }
  })

  inner
}

simd fn squares_of(nodes: Nodes, tiles: [Tile], cut: Cut) -> List<Square> {
  var bricks = List<u64>(), count = 0
  bricks.reserve_exact(tiles.size)
  each_brick(nodes, tiles, false, (_, _, occupied) => {
    bricks.push(occupied & cut.cells)
    count += (occupied & cut.cells).count_ones()
  })

  // Squares are written four at a time, so that most bricks take one pass, which the processor can
  // predict. The next brick writes over any that are spare.
  var squares = List.filled(count + 4, Square { across: 0, up: 0 }), size = 0
  for index, tile in tiles {
    var rest = bricks[index], at = size
    size += rest.count_ones()
    loop {
      edit four = squares[at..at + 4]
      for k in 0..4 {
        four[k] = cut.moved(tile.corner, masks.first_set_bit(rest))
        rest = masks.clear_first_set_bit(rest)
      }

      if rest == 0 { break }
      at += 4
    }
  }

  squares.truncate(count)
  squares
}
