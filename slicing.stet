// The quick way to cut a cross-section.
//
// It follows the plane down the tree two levels at a time, and finishes each step before the next.
// That keeps the squares in the tree's order, and reads each level's bytes from front to back.

import masks
import ./bits { is_rest_of, nth_one, ones_below }
import ./bricks { count_below, indexes }
import ./cubes { Cube }
import ./geometry { Offset }
import ./grid { Cell, CellIndex, Grid, Level, sides_double }
import ./nodes { Nodes, root, top }
import ./sections { Axis, Square, square_of }
import ./trees { Tree }

part proofs/slicing

// A node that the plane cuts, and its lowest corner in the plane.
data Tile { node: Int, corner: Square }

// The plane's three axes, and which layer of the cells of level 0 it's in, along `through`.
pub data Plane { through: AxisNumber, across: AxisNumber, up: AxisNumber, layer: CellIndex }

type AxisNumber = Int where 0 <= it < 3

pub fn Plane.new(axis: Axis, cell: Cell) -> Plane {
  match axis {
    :x => Plane { through: 0, across: 1, up: 2, layer: cell.x }
    :y => Plane { through: 1, across: 0, up: 2, layer: cell.y }
    :z => Plane { through: 2, across: 0, up: 1, layer: cell.z }
  }
}

// Returns the squares of a level's occupied cells, in the plane through a cell of level 0.
internal fn squares_at(
  nodes: Nodes,
  grid: Grid,
  level: Level,
  axis: Axis,
  cell: Cell,
) -> List<Square> {
  spec sheet = Sheet { tree: nodes.tree(), grid, plane: Plane(axis, cell), level }

  proved require nodes.depth == grid.depth, level <= grid.depth, grid.has(cell)

  claim terminates
  claim sheet.are_squares(result, sheet.cubes())

  corner = square_of(grid.bounds(), axis)
  proof starts_with_one_cube(sheet)
  if nodes.occupied_octants(top) == 0 { return [] }
  if level == nodes.depth { return [corner] }

  // If there's an odd level, it starts with the top node, which is a level above the grid.
  plane = Plane(axis, cell)
  is_odd = (nodes.depth - level) % 2 == 1
  var tiles: List<Tile> = [Tile { node: if is_odd { top } else { root }, corner }]
  var below = nodes.depth + Int(is_odd) - 2
  proof trees.finds_root(sheet.tree)
  while below > level {
    invariant level <= below < nodes.depth and (below - level) % 2 == 0
    invariant sheet.on(below + 2).are_tiles(tiles, sheet.on(below + 2).cubes())

    tiles = inner_tiles(nodes, tiles, Cut(plane, grid, below), proof_only(sheet.on(below)))
    below -= 2
  }

  squares_of(nodes, tiles, Cut(plane, grid, level), proof_only(sheet))
}

// How the plane cuts the bricks whose cells are of one level: which cells it's in, and how far each
// is from the brick's corner. Path 64 stands for no cell.
data Cut { cells: u64, offsets: [Shift; 65] }

data Shift { across: Offset = 0, up: Offset = 0 }

fn Cut.new(plane: Plane, grid: Grid, level: Level) -> Cut {
  claim every path in 0..64 { result.places(plane, grid, level, path) }

  side = grid.cell_size << level

  // The top node's brick is twice as wide as the grid, and only its first octant is used.
  paths = if level + 2 > grid.depth { 8 } else { 64 }
  var cut = Cut { cells: 0, offsets: [Shift {}; 65] }
  for path in 0..paths {
    invariant every done in 0..path { cut.places(plane, grid, level, done) }
    invariant every later in path..64 { not has_bit(cut.cells, later) }

    if indexes[plane.through][path] != (plane.layer >> level) & 3 { continue }
    cut.cells |= u64(1) << path
    cut.offsets[path] = Shift {
      across: indexes[plane.across][path] * side,
      up: indexes[plane.up][path] * side,
    }
  }

  cut
}

inline fn Cut.moved(self, corner: Square, path: Int) -> Square {
  Square { across: corner.across + @offsets[path].across, up: corner.up + @offsets[path].up }
}

// How many tiles ahead a node's bytes are asked for.
const ahead = 32

// The first children of the next few tiles, which have been asked for already.
data Lookahead { children: [Int; ahead], has_grandchildren: Bool }

spec fn Lookahead.is_at(self, tree: Tree, tiles: [Tile], index: Int) -> Bool {
  0 <= index and every next in index..min(index + ahead, tiles.size) {
    @children[next % ahead] == tree.first_child(tiles[next].node)
  }
}

inline fn Lookahead.new(nodes: Nodes, tiles: [Tile], has_grandchildren: Bool) -> Lookahead {
  claim result.is_at(nodes.tree(), tiles, 0)

  var children = [0; ahead]
  for index in 0..min(ahead, tiles.size) {
    children[index] = ask_for(nodes, tiles, index, has_grandchildren)
  }

  Lookahead { children, has_grandchildren }
}

// Returns a tile's first child, and moves on to the next tile.
inline fn Lookahead.next(edit self, nodes: Nodes, tiles: [Tile], index: Size) -> Int {
  proved require index < tiles.size, @is_at(nodes.tree(), tiles, index)

  claim result == nodes.tree().first_child(tiles[index].node)
  claim @is_at(nodes.tree(), tiles, index + 1)

  child = @children[index % ahead]
  if index + ahead < tiles.size {
    @children[index % ahead] = ask_for(nodes, tiles, index + ahead, @has_grandchildren)
  }

  child
}

inline fn ask_for(nodes: Nodes, tiles: [Tile], index: Size, has_grandchildren: Bool) -> Int {
  claim index < tiles.size and result == nodes.tree().first_child(tiles[index].node)

  if index + ahead < tiles.size { nodes.prefetch_one(tiles[index + ahead].node, true) }
  child = nodes.first_child(tiles[index].node)
  nodes.prefetch_one(child, has_grandchildren)
  child
}

simd fn inner_tiles(nodes: Nodes, tiles: [Tile], cut: Cut, sheet: ProofOnly<Sheet>) -> List<Tile> {
  proved require sheet.follows(nodes, tiles, cut)

  claim terminates
  claim sheet.are_tiles(result, sheet.cubes())

  var inner = List<Tile>(), lookahead = Lookahead(nodes, tiles, true)
  inner.reserve(6 * tiles.size)
  for index, tile in tiles {
    invariant sheet.are_tiles(inner, sheet.cubes_under(index))

    child = lookahead.next(nodes, tiles, index)
    occupied = nodes.grandchildren(tile.node, child)
    spec before = inner
    push_tiles(edit inner, cut, tile.corner, occupied, nodes.first_child(child))
    proof lists_a_brick(sheet, nodes, tiles, cut, index, occupied, 0)
    prove every at in before.size..inner.size {
      sheet.is_tile(inner[at], sheet.cubes_under(index + 1)[at])
    } by {
      lists_a_brick(sheet, nodes, tiles, cut, index, occupied, at - before.size)
    }
  }

  inner
}

// Adds the tiles for a brick, whose first occupied cell has the node `first`.
inline fn push_tiles(edit tiles: List<Tile>, cut: Cut, corner: Square, occupied: u64, first: Int) {
  spec start = old tiles.size
  spec cells = occupied & cut.cells

  claim terminates
  claim tiles.size == start + ones_below(cells, 64) and tiles[..start] == old tiles
  claim every at in start..tiles.size {
    path = nth_one(cells, at - start)
    tiles[at].node == first + ones_below(occupied, path)
      and cut.moves(corner, path, tiles[at].corner)
  }

  var rest = occupied & cut.cells
  proof bits.starts_on_bits(cells)
  while rest != 0 {
    invariant tiles.size == start + ones_below(cells, masks.first_set_bit(rest))

    proof bits.takes_a_bit(rest, cells)
    path = masks.first_set_bit(rest)
    rest = masks.clear_first_set_bit(rest)
    proof bits.is_the_nth_one(cells, path)
    node = first + count_below(occupied, path)
    tiles.push(Tile { node, corner: cut.moved(corner, path) })
  }
}

simd fn squares_of(nodes: Nodes, tiles: [Tile], cut: Cut, sheet: ProofOnly<Sheet>) -> List<Square> {
  proved require sheet.follows(nodes, tiles, cut)

  claim terminates
  claim sheet.are_squares(result, sheet.cubes())

  var bricks = List<u64>(), count = 0, lookahead = Lookahead(nodes, tiles, false)
  bricks.reserve_exact(tiles.size)
  for index, tile in tiles {
    invariant lookahead.is_at(sheet.tree, tiles, index)
    invariant bricks.size == index and count == sheet.cubes_under(index).size
    invariant every done in 0..index { sheet.tree.is_brick_of(bricks[done], tiles[done].node) }

    occupied = nodes.grandchildren(tile.node, lookahead.next(nodes, tiles, index))
    proof lists_a_brick(sheet, nodes, tiles, cut, index, occupied, 0)
    proof bits.counts_all_ones(occupied & cut.cells)
    bricks.push(occupied)
    count += (occupied & cut.cells).count_ones()
  }

  var squares = List.filled(count + 4, Square { across: 0, up: 0 }), size = 0
  for index, tile in tiles {
    invariant size == sheet.cubes_under(index).size
      and size <= squares.size
      and squares.size == count + 4
    invariant every at in 0..size { sheet.is_square(squares[at], sheet.cubes_under(index)[at]) }

    cells = bricks[index] & cut.cells
    put_squares(edit squares, size, cut, tile.corner, cells)
    proof lists_a_brick(sheet, nodes, tiles, cut, index, bricks[index], 0)
    proof bits.counts_all_ones(cells)
    prove every at in size..size + ones_below(cells, 64) {
      sheet.is_square(squares[at], sheet.cubes_under(index + 1)[at])
    } by {
      lists_a_brick(sheet, nodes, tiles, cut, index, bricks[index], at - size)
    }

    size += cells.count_ones()
  }

  proof unfold sheet.cubes()
  squares.truncate(count)
  squares
}

// Squares are written four at a time, so that most bricks take one pass, which the processor can
// predict. The next brick writes over any that are spare.
inline fn put_squares(edit squares: [Square], start: Int, cut: Cut, corner: Square, cells: u64) {
  spec end = start + ones_below(cells, 64)

  proved require 0 <= start <= squares.size

  claim terminates
  claim end <= squares.size and every i in 0..start { squares[i] == (old squares)[i] }
  claim every i in start..end { cut.moves(corner, nth_one(cells, i - start), squares[i]) }

  var rest = cells, at = start
  spec var written = start
  loop {
    invariant is_rest_of(rest, cells)
      and written == start + ones_below(cells, masks.first_set_bit(rest))
    invariant every i in start..written { cut.moves(corner, nth_one(cells, i - start), squares[i]) }
    decreases squares.size - at

    edit four = squares[at..at + 4]
    for k in 0..4 {
      invariant is_rest_of(rest, cells)
        and written == start + ones_below(cells, masks.first_set_bit(rest))
      invariant at <= written <= at + k and (rest == 0 or written == at + k)

      proof if rest != 0 {
        bits.takes_a_bit(rest, cells)
        bits.is_the_nth_one(cells, masks.first_set_bit(rest))
      }

      spec written += Int(rest != 0)
      four[k] = cut.moved(corner, masks.first_set_bit(rest))
      rest = masks.clear_first_set_bit(rest)
    }

    if rest == 0 { break }
    at += 4
  }
}
