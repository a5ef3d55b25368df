// Why a cross-section has each of the occupied cells that its plane cuts, once, and no others.

part of slicing

// A plane through one level of a scan.
pub spec data Sheet { tree: Tree, grid: Grid, plane: Plane, level: Int }

spec fn Sheet.on(self, level: Int) -> Sheet { Sheet { ..self, level } }

// Whether a cube belongs in the section.
pub spec fn Sheet.cuts(self, cube: Cube) -> Bool {
  0 <= @level < 64
    and cube.level == @level
    and @tree.has(cube)
    and cube.along(@plane.through) == @plane.layer >> @level
}

// The cubes that the search finds. `lists_just_the_cut_cubes` says which those are.
pub spec fn Sheet.cubes(self) -> [Cube] {
  opaque

  decreases (max(@tree.depth - @level, 0), 1, 0)

  if @level >= @tree.depth {
    return if @tree.byte(0) == 0 { [] } else { [Cube.first(@level)] }
  }

  @cubes_under(@on(@level + 2).cubes().size)
}

// Those that it finds in the first few cubes from two levels up.
spec fn Sheet.cubes_under(self, count: Int) -> [Cube] {
  decreases (max(@tree.depth - @level, 0), 0, max(count, 0))

  if @level >= @tree.depth { return [] }
  above = @on(@level + 2).cubes()
  if count <= 0 or count > above.size { return [] }
  @cubes_under(count - 1) + @cubes_in(above[count - 1], 64)
}

// Those that it finds in one brick, before a path.
spec fn Sheet.cubes_in(self, outer: Cube, end: Int) -> [Cube] {
  opaque

  decreases max(end, 0)

  if end <= 0 { return [] }
  last = outer.grandchild(end - 1)
  if @cuts(last) { @cubes_in(outer, end - 1) + [last] } else { @cubes_in(outer, end - 1) }
}

pub spec fn Sheet.is_square(self, square: Square, cube: Cube) -> Bool {
  opaque
  square.across == @grid.face(cube, @plane.across) and square.up == @grid.face(cube, @plane.up)
}

pub spec fn Sheet.are_squares(self, squares: [Square], all: [Cube]) -> Bool {
  squares.size == all.size and every at in 0..all.size { @is_square(squares[at], all[at]) }
}

spec fn Sheet.is_tile(self, tile: Tile, cube: Cube) -> Bool {
  tile.node == @tree.node_of(cube) and @is_square(tile.corner, cube)
}

spec fn Sheet.are_tiles(self, tiles: [Tile], all: [Cube]) -> Bool {
  tiles.size == all.size and every at in 0..all.size { @is_tile(tiles[at], all[at]) }
}

pub spec fn Sheet.is_valid(self) -> Bool {
  @tree.is_whole()
    and @tree.depth == @grid.depth
    and 0 <= @level <= @tree.depth + 1
    and @plane.layer < 1 << @grid.depth
}

// Whether these are the tiles from two levels up, and the way to cut them.
spec fn Sheet.follows(self, nodes: Nodes, tiles: [Tile], cut: Cut) -> Bool {
  opaque
  @is_valid()
    and @tree == nodes.tree()
    and 0 <= @level < @grid.depth
    and @on(@level + 2).are_tiles(tiles, @on(@level + 2).cubes())
    and every path in 0..64 { cut.places(@plane, @grid, @level, path) }
}

spec fn Cut.places(self, plane: Plane, grid: Grid, level: Level, path: Int) -> Bool {
  require 0 <= path < 64

  is_used = path < 8 or level + 2 <= grid.depth
  has_bit(@cells, path) == (is_used and indexes[plane.through][path] == (plane.layer >> level) & 3)
    and (not has_bit(@cells, path)
      or (@offsets[path].across == indexes[plane.across][path] * grid.side(level)
        and @offsets[path].up == indexes[plane.up][path] * grid.side(level)))
}

spec fn Cut.moves(self, corner: Square, path: Int, to: Square) -> Bool {
  require 0 <= path < 64

  to.across == corner.across + @offsets[path].across and to.up == corner.up + @offsets[path].up
}

proof fn starts_with_one_cube(sheet: Sheet) {
  decreases max(sheet.tree.depth - sheet.level, 0)

  claim if sheet.tree.byte(0) == 0 { sheet.cubes().size == 0 }
  claim if sheet.tree.byte(0) != 0 and sheet.level >= sheet.tree.depth {
    sheet.cubes() == [Cube.first(sheet.level)]
  }

  if sheet.level < sheet.tree.depth { starts_with_one_cube(sheet.on(sheet.level + 2)) }
}

proof fn brick_lists_a_cube(sheet: Sheet, outer: Cube, end: Int, cube: Cube) {
  require 0 <= end <= 64
  decreases end

  spec is_inside = cube.parent().parent() == outer and cube.path_from(cube.level + 2) < end

  claim sheet.cubes_in(outer, end).count_of(cube) == Int(sheet.cuts(cube) and is_inside)

  cubes.is_in_brick(cube, cube.level + 2)
  if end > 0 { brick_lists_a_cube(sheet, outer, end - 1, cube) }
}

proof fn bricks_list_a_cube(sheet: Sheet, count: Int, cube: Cube) {
  spec above = sheet.on(sheet.level + 2).cubes()

  require sheet.level < sheet.tree.depth, 0 <= count <= above.size
  decreases count

  claim sheet.cubes_under(count).count_of(cube)
    == if sheet.cuts(cube) { above[..count].count_of(cube.parent().parent()) } else { 0 }

  if count > 0 {
    bricks_list_a_cube(sheet, count - 1, cube)
    brick_lists_a_cube(sheet, above[count - 1], 64, cube)
  }
}

pub proof fn lists_just_the_cut_cubes(sheet: Sheet) {
  require sheet.is_valid(), sheet.level <= sheet.tree.depth

  spec found = sheet.cubes()

  claim every cube: Cube { found.has(cube) == sheet.cuts(cube) }
  claim every j in 0..found.size {
    every i in 0..j { found[i] != found[j] }
  }

  starts_with_one_cube(sheet)
  prove every cube: Cube {
    found.has(cube) == sheet.cuts(cube) and found.count_of(cube) <= 1
  } by {
    if sheet.cuts(cube) { trees.is_in_the_grid(sheet.tree, cube) }
    if sheet.tree.byte(0) != 0 { lists_each_cube_once(sheet, cube) }
  }
}

proof fn lists_each_cube_once(sheet: Sheet, cube: Cube) {
  require sheet.is_valid(), sheet.tree.byte(0) != 0
  decreases sheet.tree.depth + 1 - sheet.level

  claim sheet.cubes().count_of(cube) == Int(sheet.cuts(cube))

  spec (tree, level) = (sheet.tree, sheet.level)
  if level < tree.depth {
    lists_each_cube_once(sheet.on(level + 2), cube.parent().parent())
    bricks_list_a_cube(sheet, sheet.on(level + 2).cubes().size, cube)
    splits_a_layer(sheet.plane.layer, level)
    if sheet.cuts(cube) {
      cubes.is_in_brick(cube, level + 2)
      trees.ancestors_are_occupied(tree, cube, level + 2)
    }
  }
}

proof fn splits_a_layer(layer: CellIndex, level: Level) {
  claim layer >> level == 4 * (layer >> (level + 2)) + ((layer >> level) & 3) by bits
}

proof fn lists_set_bits(sheet: Sheet, outer: Cube, cells: u64, end: Int) {
  require 0 <= end <= 64
  require every path in 0..64 { has_bit(cells, path) == sheet.cuts(outer.grandchild(path)) }
  decreases end

  spec listed = sheet.cubes_in(outer, end)

  claim listed.size == ones_below(cells, end)
  claim every at in 0..listed.size { listed[at] == outer.grandchild(nth_one(cells, at)) }

  if end > 0 {
    lists_set_bits(sheet, outer, cells, end - 1)
    if has_bit(cells, end - 1) { bits.is_the_nth_one(cells, end - 1) }
  }
}

proof fn cuts_a_cell(sheet: Sheet, outer: Cube, cut: Cut, brick: u64, path: Int) {
  spec (tree, level) = (sheet.tree, sheet.level)

  require sheet.is_valid(), level < tree.depth, sheet.on(level + 2).cuts(outer), 0 <= path < 64
  require cut.places(sheet.plane, sheet.grid, level, path),
    tree.is_brick_of(brick, tree.node_of(outer))

  claim has_bit(brick & cut.cells, path) == sheet.cuts(outer.grandchild(path))

  spec inner = outer.grandchild(path)
  trees.finds_grandchild(tree, outer, brick, path)
  bricks.indexes_place_cells(outer, sheet.plane.through, path)
  splits_a_layer(sheet.plane.layer, level)
  if level + 2 > tree.depth and tree.has(inner) { trees.is_in_the_grid(tree, inner) }
}

// What one tile's brick adds to the list, and what the cube with this number among those is.
proof fn lists_a_brick(
  sheet: Sheet,
  nodes: Nodes,
  tiles: [Tile],
  cut: Cut,
  index: Int,
  brick: u64,
  number: Int,
) {
  require sheet.follows(nodes, tiles, cut), 0 <= index < tiles.size
  require sheet.tree.is_brick_of(brick, tiles[index].node)

  spec (tree, cells) = (sheet.tree, brick & cut.cells)
  spec (before, after) = (sheet.cubes_under(index), sheet.cubes_under(index + 1))
  spec path = nth_one(cells, number)

  claim after.size == before.size + ones_below(cells, 64)
  claim every at in 0..before.size { after[at] == before[at] }
  claim if 0 <= number < ones_below(cells, 64) {
    tree.node_of(after[before.size + number])
      == tree.first_child(tree.first_child(tiles[index].node)) + ones_below(brick, path)
  }

  claim if 0 <= number < ones_below(cells, 64) {
    every square: Square {
      if cut.moves(tiles[index].corner, path, square) {
        sheet.is_square(square, after[before.size + number])
      }
    }
  }

  spec above = sheet.on(sheet.level + 2)
  spec outer = above.cubes()[index]
  prove above.is_tile(tiles[index], outer)
  starts_with_one_cube(above)
  lists_each_cube_once(above, outer)
  count_of_positive(above.cubes(), outer)
  prove every cell in 0..64 { has_bit(cells, cell) == sheet.cuts(outer.grandchild(cell)) } by {
    cuts_a_cell(sheet, outer, cut, brick, cell)
  }

  lists_set_bits(sheet, outer, cells, 64)
  prove after == before + sheet.cubes_in(outer, 64)
  prove cut.places(sheet.plane, sheet.grid, sheet.level, path)
  bits.and_keeps_common_bits(brick, cut.cells, path)
  trees.finds_grandchild(tree, outer, brick, path)
  places_a_face(sheet.grid, outer, sheet.plane.across, path)
  places_a_face(sheet.grid, outer, sheet.plane.up, path)
}

proof fn places_a_face(grid: Grid, outer: Cube, axis: AxisNumber, path: Int) {
  require outer.level >= 2, 0 <= path < 64

  claim grid.face(outer.grandchild(path), axis)
    == grid.face(outer, axis) + indexes[axis][path] * grid.side(outer.level - 2)

  bricks.indexes_place_cells(outer, axis, path)
  sides_double(grid, outer.level - 2, outer.level)
}
