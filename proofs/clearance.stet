// Why the quick search for a box finds an occupied cell exactly when there is one.

part of clearance

spec data Search { tree: Tree, reaches: Reaches }

// A reach as a signed number, counted as `Cube.away_from` does.
spec fn reach(reaches: Reaches, face: Int) -> Int {
  require 0 <= face < 6

  if face < 3 { Int(reaches[face]) } else { Int(reaches[face]) - (1 << 32) }
}

// How many cubes past this one the range reaches. It's 0 if the range ends in this one.
spec fn slack(reaches: Reaches, cube: Cube, face: Int) -> Int {
  opaque

  require 0 <= face < 6

  (reach(reaches, face) >> max(cube.level, 0)) - cube.away_from(face)
}

spec fn meets(reaches: Reaches, cube: Cube) -> Bool {
  opaque
  every face in 0..6 { slack(reaches, cube, face) >= 0 }
}

spec fn has_whole_cells(reaches: Reaches, level: Int) -> Bool {
  opaque
  level >= 0 and every face in 0..6 {
    reach(reaches, face) + 1 == ((reach(reaches, face) >> level) + 1) << level
  }
}

spec fn are_reaches_of(reaches: Reaches, range: CellRange, level: Level) -> Bool {
  has_whole_cells(reaches, level)
    and every face in 0..6 { reach(reaches, face) >> level == range.last(face) >> level }
}

spec fn Search.is_obstacle(self, cell: Cube) -> Bool {
  cell.level == 0 and @tree.has(cell) and meets(@reaches, cell)
}

spec fn Search.is_blocked(self) -> Bool {
  opaque
  any cell: Cube { @is_obstacle(cell) }
}

spec fn Search.has_obstacle_in(self, cube: Cube) -> Bool {
  opaque
  any cell: Cube { @is_obstacle(cell) and cube.holds(cell) }
}

spec fn Search.cube_of(self, entry: Int) -> Cube { @tree.cube_of(entry >> face_bits) }

// Whether an entry's node is on a level and meets the range, and it has the right faces.
spec fn Search.is_on(self, entry: Int, level: Int) -> Bool {
  opaque
  @tree.is_on(entry >> face_bits, level) and has_faces(@reaches, @cube_of(entry), u8.wrap(entry))
}

// What `without` returns. Lemmas take its result and require this, since one that calls it can't be
// proved in a program that imports the package.
spec fn are_without(cells: u64, faces: [u8; 64], entry: Int) -> Bool {
  every path in 0..64 { has_bit(cells, path) == (faces[path] & u8.wrap(entry) == 0) }
}

spec fn has_faces(reaches: Reaches, cube: Cube, faces: u8) -> Bool {
  every face in 0..6 {
    slack(reaches, cube, face) >= 0 and has_bit(faces, face) == (slack(reaches, cube, face) == 0)
  }
}

spec fn Search.are_on(self, entries: [Entry], from: Int, to: Int, level: Int) -> Bool {
  0 <= from <= to <= entries.size and every i in from..to { @is_on(entries[i], level) }
}

spec fn Search.are_clear(self, entries: [Entry], from: Int, to: Int) -> Bool {
  0 <= from
    and to <= entries.size
    and every i in from..to { not @has_obstacle_in(@cube_of(entries[i])) }
}

// Whether the cells that a loop has taken from an entry's brick so far are all clear.
spec fn Search.are_taken_clear(self, entry: Int, cells: u64, rest: u64) -> Bool {
  every path in 0..masks.first_set_bit(rest) {
    not (has_bit(cells, path) and @has_obstacle_in(@cube_of(entry).grandchild(path)))
  }
}

spec fn are_faces_of(missed: u8, cut: u8, reaches: Reaches, level: NodeLevel, path: Int) -> Bool {
  opaque
  missed < 64 and cut < 64 and every face in 0..6 {
    has_bit(missed, face) == (inset_of(face, path) > last_layer(reaches[face], level))
      and has_bit(cut, face) == (inset_of(face, path) >= last_layer(reaches[face], level))
  }
}

spec fn are_faces_at(faces: Faces, reaches: Reaches, level: NodeLevel) -> Bool {
  opaque
  every path in 0..64 {
    are_faces_of(faces.missed[path], faces.cut[path], reaches, level, path)
  }
}

proof fn table_compares_insets(axis: Int, near: Int, far: Int, path: Int) {
  require 0 <= axis < 3, 0 <= near < 4, 0 <= far < 4, 0 <= path < 64

  spec faces = tables[axis][near][far]
  spec (low, high) = (inset_of(axis, path), inset_of(axis + 3, path))

  claim faces.missed[path] == (Int(low > near) + 8 * Int(high > far)) << axis
  claim faces.cut[path] == (Int(low >= near) + 8 * Int(high >= far)) << axis

  insets_place_cells(Cube.first(0), axis, path)
  insets_place_cells(Cube.first(0), axis + 3, path)
  spec index = indexes[axis][path]
  prove faces.missed[path] == (Int(index > near) + 8 * Int(3 - index > far)) << axis

  prove faces.cut[path] == (Int(index >= near) + 8 * Int(3 - index >= far)) << axis
}

proof fn tables_add_up(reaches: Reaches, level: NodeLevel, path: Int, missed: u8, cut: u8) {
  spec x = tables[0][last_layer(reaches[0], level)][last_layer(reaches[3], level)]
  spec y = tables[1][last_layer(reaches[1], level)][last_layer(reaches[4], level)]
  spec z = tables[2][last_layer(reaches[2], level)][last_layer(reaches[5], level)]

  require 0 <= path < 64, missed == x.missed[path] | y.missed[path] | z.missed[path]
  require cut == x.cut[path] | y.cut[path] | z.cut[path]

  claim are_faces_of(missed, cut, reaches, level, path)

  table_compares_insets(0, last_layer(reaches[0], level), last_layer(reaches[3], level), path)
  table_compares_insets(1, last_layer(reaches[1], level), last_layer(reaches[4], level), path)
  table_compares_insets(2, last_layer(reaches[2], level), last_layer(reaches[5], level), path)
}

proof fn slack_in_brick(reaches: Reaches, cube: Cube, level: NodeLevel, path: Int, face: Int) {
  require cube.level == level, 0 <= face < 6, 0 <= path < 64

  claim slack(reaches, cube.grandchild(path), face)
    == 4 * slack(reaches, cube, face) + Int(last_layer(reaches[face], level)) - inset_of(face, path)

  insets_place_cells(cube, face, path)
}

proof fn splits_a_reach(stored: u32, signed: Int, level: NodeLevel) {
  require signed == Int(stored) or signed == Int(stored) - (1 << 32)

  claim signed >> (level - 2) == 4 * (signed >> level) + Int(last_layer(stored, level))

  claim limit_of(stored, level) == (signed - ((signed >> level) << level)) >> unit_of(level)
}

// What the tables say about one cell of an entry's brick.
proof fn faces_in_brick(search: Search, entry: Entry, level: NodeLevel, faces: Faces, path: Int) {
  spec reaches = search.reaches
  spec inner = search.cube_of(entry).grandchild(path)
  spec own = u8.wrap(entry)

  require search.is_on(entry, level), are_faces_at(faces, reaches, level), 0 <= path < 64

  claim meets(reaches, inner) == (faces.missed[path] & own == 0)
  claim if meets(reaches, inner) { has_faces(reaches, inner, faces.cut[path] & own) }
  claim if faces.cut[path] & own == 0 {
    every face in 0..6 { slack(reaches, inner, face) > 0 }
  }

  spec (missed, cut) = (faces.missed[path] & own, faces.cut[path] & own)
  trees.node_has_a_cube(search.tree, entry >> face_bits, level)
  prove are_faces_of(faces.missed[path], faces.cut[path], reaches, level, path)
  prove every face in 0..6 {
    has_bit(missed, face) == (slack(reaches, inner, face) < 0)
      and has_bit(cut, face) == (slack(reaches, inner, face) <= 0)
  } by {
    slack_in_brick(reaches, search.cube_of(entry), level, path, face)
  }
}

// How a cell of level 0 and one of its ancestors compare along one reach.
proof fn slack_of_ancestor(reaches: Reaches, cell: Cube, level: Int, face: Int) {
  require cell.level == 0, level >= 0, 0 <= face < 6

  spec (fine, coarse) = (slack(reaches, cell, face), slack(reaches, cell.at_level(level), face))

  claim if fine >= 0 { coarse >= 0 }
  claim if coarse > 0 or (coarse == 0 and has_whole_cells(reaches, level)) { fine >= 0 }

  cubes.faces_are_shifts(cell, level, face)
  scaling_keeps_order(cell.away_from(face) >> level, reach(reaches, face) >> level, 1 << level)
}

proof fn ancestors_meet(reaches: Reaches, cell: Cube, level: Int) {
  require cell.level == 0, level >= 0

  spec cube = cell.at_level(level)

  claim if meets(reaches, cell) { meets(reaches, cube) }
  claim if is_inside(reaches, cube) { meets(reaches, cell) }

  prove every face in 0..6 {
    (not meets(reaches, cell) or slack(reaches, cube, face) >= 0)
      and (not is_inside(reaches, cube) or slack(reaches, cell, face) >= 0)
  } by {
    slack_of_ancestor(reaches, cell, level, face)
  }
}

spec fn is_inside(reaches: Reaches, cube: Cube) -> Bool {
  (meets(reaches, cube) and has_whole_cells(reaches, cube.level))
    or every face in 0..6 { slack(reaches, cube, face) > 0 }
}

proof fn inside_cube_obstructs(search: Search, cube: Cube) {
  require search.tree.is_whole(), search.tree.has(cube), 0 <= cube.level <= search.tree.depth
  require is_inside(search.reaches, cube)

  claim search.is_blocked()

  trees.has_a_sample(search.tree, cube, 0)
  ancestors_meet(search.reaches, search.tree.sample(cube, 0), cube.level)
}

proof fn uncut_cell_obstructs(
  search: Search,
  entry: Entry,
  level: NodeLevel,
  faces: Faces,
  uncut: u64,
  brick: u64,
) {
  require search.tree.is_whole(),
    search.is_on(entry, level),
    are_faces_at(faces, search.reaches, level)
  require are_without(uncut, faces.cut, entry)
  require search.tree.is_brick_of(brick, entry >> face_bits), brick & uncut != 0

  claim search.is_blocked()

  spec path = masks.first_set_bit(brick & uncut)
  trees.node_has_a_cube(search.tree, entry >> face_bits, level)
  trees.finds_inner_node(search.tree, entry >> face_bits, level, brick, path)
  faces_in_brick(search, entry, level, faces, path)
  inside_cube_obstructs(search, search.cube_of(entry).grandchild(path))
}

proof fn picks_overlapping(
  search: Search,
  entry: Entry,
  level: NodeLevel,
  faces: Faces,
  reached: u64,
  brick: u64,
  path: Int,
) {
  require search.is_on(entry, level), are_faces_at(faces, search.reaches, level)
  require are_without(reached, faces.missed, entry)
  require search.tree.is_brick_of(brick, entry >> face_bits), 0 <= path < 64

  spec inner = search.cube_of(entry).grandchild(path)

  claim has_bit(brick & reached, path) == (search.tree.has(inner) and meets(search.reaches, inner))
  claim inner.level == level - 2 and level <= search.tree.depth + 1

  trees.node_has_a_cube(search.tree, entry >> face_bits, level)
  trees.finds_inner_node(search.tree, entry >> face_bits, level, brick, path)
  faces_in_brick(search, entry, level, faces, path)
}

proof fn makes_an_inner_entry(
  search: Search,
  entry: Entry,
  level: NodeLevel,
  faces: Faces,
  reached: u64,
  brick: u64,
  path: Int,
  node: Int,
) {
  spec tree = search.tree

  require search.is_on(entry, level), are_faces_at(faces, search.reaches, level)
  require are_without(reached, faces.missed, entry)
  require tree.is_brick_of(brick, entry >> face_bits), has_bit(brick & reached, path)
  require node == tree.first_child(tree.first_child(entry >> face_bits)) + ones_below(brick, path)

  spec inner = node * (1 << face_bits) + (entry & faces.cut[path])

  claim search.cube_of(inner) == search.cube_of(entry).grandchild(path)
  claim search.is_on(inner, level - 2)

  trees.finds_inner_node(tree, entry >> face_bits, level, brick, path)
  faces_in_brick(search, entry, level, faces, path)
  prove entry & faces.cut[path] == faces.cut[path] & u8.wrap(entry) by bits
}

proof fn only_overlapping_cells_obstruct(
  search: Search,
  entry: Entry,
  level: NodeLevel,
  faces: Faces,
  reached: u64,
  brick: u64,
) {
  require search.is_on(entry, level), are_faces_at(faces, search.reaches, level)
  require are_without(reached, faces.missed, entry)
  require search.tree.is_brick_of(brick, entry >> face_bits)

  spec cube = search.cube_of(entry)
  spec are_clear = search.are_taken_clear(entry, brick & reached, 0)

  claim if are_clear { not search.has_obstacle_in(cube) }

  prove every cell: Cube {
    if search.is_obstacle(cell) and cube.holds(cell) { not are_clear }
  } by {
    picks_overlapping(search, entry, level, faces, reached, brick, cell.path_from(level))
    cubes.is_in_brick(cell, level)
    trees.ancestors_are_occupied(search.tree, cell, level - 2)
    ancestors_meet(search.reaches, cell, level - 2)
    prove search.has_obstacle_in(cell.at_level(level - 2))
  }
}

proof fn brick_decides(
  search: Search,
  entry: Entry,
  level: NodeLevel,
  faces: Faces,
  reached: u64,
  brick: u64,
) {
  require search.tree.is_whole(),
    search.is_on(entry, level),
    are_faces_at(faces, search.reaches, level)
  require are_without(reached, faces.missed, entry)
  require search.tree.is_brick_of(brick, entry >> face_bits),
    has_whole_cells(search.reaches, level - 2)

  spec found = brick & reached

  claim if found == 0 {
    not search.has_obstacle_in(search.cube_of(entry))
  } else {
    search.is_blocked()
  }

  if found == 0 {
    only_overlapping_cells_obstruct(search, entry, level, faces, reached, brick)
  } else {
    picks_overlapping(search, entry, level, faces, reached, brick, masks.first_set_bit(found))
    inside_cube_obstructs(search, search.cube_of(entry).grandchild(masks.first_set_bit(found)))
  }
}

proof fn picks_in_octants(
  search: Search,
  entry: Entry,
  level: NodeLevel,
  faces: Faces,
  reached: u64,
  path: Int,
) {
  require search.is_on(entry, level), are_faces_at(faces, search.reaches, level), 0 <= path < 64
  require are_without(reached, faces.missed, entry)

  spec (cube, byte) = (search.cube_of(entry), search.tree.byte(entry >> face_bits))

  claim has_bit(solid[byte] & reached, path)
    == (search.tree.has(cube.grandchild(path).parent())
      and meets(search.reaches, cube.grandchild(path)))
  claim cube.level == level and level <= search.tree.depth + 1

  trees.node_has_a_cube(search.tree, entry >> face_bits, level)
  trees.finds_child(search.tree, cube, path / 8)
  faces_in_brick(search, entry, level, faces, path)
}

proof fn parent_meets(reaches: Reaches, cube: Cube) {
  require cube.level >= 0, meets(reaches, cube)

  claim meets(reaches, cube.parent())

  prove every face in 0..6 { slack(reaches, cube.parent(), face) >= 0 } by {
    cubes.shifts_once_more(reach(reaches, face), cube.level)
  }
}

proof fn octants_decide(
  search: Search,
  entry: Entry,
  level: NodeLevel,
  faces: Faces,
  reached: u64,
) {
  require search.tree.is_whole(),
    search.is_on(entry, level),
    are_faces_at(faces, search.reaches, level)
  require are_without(reached, faces.missed, entry)
  require has_whole_cells(search.reaches, level - 1)

  spec cube = search.cube_of(entry)
  spec found = solid[search.tree.byte(entry >> face_bits)] & reached

  claim if found == 0 { not search.has_obstacle_in(cube) } else { search.is_blocked() }

  prove every cell: Cube {
    if search.is_obstacle(cell) and cube.holds(cell) { found != 0 }
  } by {
    picks_in_octants(search, entry, level, faces, reached, cell.path_from(level))
    cubes.is_in_brick(cell, level)
    trees.ancestors_are_occupied(search.tree, cell, level - 1)
    ancestors_meet(search.reaches, cell, level - 2)
  }

  if found != 0 {
    spec inner = cube.grandchild(masks.first_set_bit(found))
    picks_in_octants(search, entry, level, faces, reached, masks.first_set_bit(found))
    parent_meets(search.reaches, inner)
    inside_cube_obstructs(search, inner.parent())
  }
}

// Compares a setback with a reach that ends in its cube.
proof fn compares_a_setback(search: Search, cube: Cube, level: NodeLevel, face: Int) {
  require cube.level == level, 0 <= face < 6, slack(search.reaches, cube, face) == 0

  spec cells = gap(search.tree, cube, face)
  spec is_beyond = cells >> unit_of(level) > limit_of(search.reaches[face], level)
  spec is_reached = (cube.away_from(face) << level) + cells <= reach(search.reaches, face)

  claim if is_beyond { not is_reached }
  claim if not is_beyond and level <= highest_exact_level { is_reached }

  splits_a_reach(search.reaches[face], reach(search.reaches, face), level)
}

proof fn far_cube_is_clear(search: Search, cube: Cube, level: NodeLevel, face: Int) {
  require cube.level == level, level <= search.tree.depth, level % 2 == 0, 0 <= face < 6
  require (cube.away_from(face) << level) + gap(search.tree, cube, face)
    > reach(search.reaches, face)

  claim not search.has_obstacle_in(cube)

  prove every cell: Cube { not (search.is_obstacle(cell) and cube.holds(cell)) } by {
    no_cell_is_nearer(search.tree, cell, level, face)
    prove slack(search.reaches, cell, face) < 0
  }
}

proof fn near_cube_obstructs(search: Search, cube: Cube, level: NodeLevel, face: Int) {
  require search.tree.is_whole(), search.tree.has(cube)
  require cube.level == level, level <= search.tree.depth, level % 2 == 0, 0 <= face < 6
  require (cube.away_from(face) << level) + gap(search.tree, cube, face)
    <= reach(search.reaches, face)
  require every other in 0..6 { other == face or slack(search.reaches, cube, other) > 0 }

  claim search.is_blocked()

  spec cell = nearest_cell(search.tree, cube, face)
  some_cell_is_at_the_gap(search.tree, cube, face)
  prove every other in 0..6 { slack(search.reaches, cell, other) >= 0 } by {
    slack_of_ancestor(search.reaches, cell, level, other)
  }
}

proof fn setbacks_decide(
  search: Search,
  tier: Tier,
  entry: Entry,
  level: NodeLevel,
  beyond: u16,
  seen: u64,
) {
  require search.tree.is_whole(),
    search.is_on(entry, level),
    tier.is_for(search.tree, level),
    level % 2 == 0
  require every face in 0..6 {
    has_bit(beyond, face)
      == (byte_of(tier.at(entry >> face_bits), face) > limit_of(search.reaches[face], level))
  }

  spec cube = search.cube_of(entry)
  spec is_kept = entry & all_faces & beyond == 0

  claim is_kept or not search.has_obstacle_in(cube)
  claim if (seen | (u64(Int(is_kept)) << (entry & all_faces))) & single_faces != 0
      and level <= highest_exact_level {
    seen & single_faces != 0 or search.is_blocked()
  }

  spec own = u8.wrap(entry)
  trees.node_has_a_cube(search.tree, entry >> face_bits, level)
  prove has_faces(search.reaches, cube, own) and level <= search.tree.depth
  if not is_kept {
    spec face = u64(entry & all_faces & beyond).trailing_zeros()
    reads_setback(tier, search.tree, level, entry >> face_bits, face)
    compares_a_setback(search, cube, level, face)
    far_cube_is_clear(search, cube, level, face)
  } else if (u64(1) << (entry & all_faces)) & single_faces != 0 and level <= highest_exact_level {
    spec face = own.trailing_zeros()
    prove face < 6 and not has_bit(beyond, face) by bits
    prove every other in 0..6 { has_bit(own, other) == (other == face) } by bits
    reads_setback(tier, search.tree, level, entry >> face_bits, face)
    compares_a_setback(search, cube, level, face)
    near_cube_obstructs(search, cube, level, face)
  }
}

proof fn root_is_in_the_range(tree: Tree, range: CellRange, depth: Int) {
  require tree.is_whole(), tree.byte(0) != 0, 2 <= depth <= max_depth, tree.depth == depth
  require range.is_within(depth)

  claim tree.has(Cube.first(depth)) and range.meets(Cube.first(depth))
}

proof fn ends_in_the_first_cube(last: Int, filled: Int, level: Level, upper: NodeLevel) {
  require level <= upper, -(1 << upper) <= last < 1 << upper, filled >> level == last >> level
  require -(1 << 32) <= filled < 1 << 32, -(1 << 32) <= last < 1 << 32

  claim filled >> upper == if last < 0 { -1 } else { 0 } by bits
}

proof fn starts_at_the_top(
  tree: Tree,
  reaches: Reaches,
  range: CellRange,
  level: Level,
  node: Int,
  upper: NodeLevel,
) {
  require tree.is_whole(), tree.byte(0) != 0, 2 <= tree.depth <= max_depth, level <= tree.depth
  require range.is_within(tree.depth), are_reaches_of(reaches, range, level)
  require (node == root and upper == tree.depth) or (node == top and upper == tree.depth + 1)

  spec (search, entry) = (Search { tree, reaches }, node * (1 << face_bits) + all_faces)

  claim search.is_on(entry, upper)
  claim if search.is_blocked() { search.has_obstacle_in(search.cube_of(entry)) }

  trees.cube_has_a_node(tree, Cube.first(upper))
  prove every face in 0..6 { slack(reaches, Cube.first(upper), face) == 0 } by {
    ends_in_the_first_cube(range.last(face), reach(reaches, face), level, upper)
  }

  prove every cell: Cube {
    if search.is_obstacle(cell) { Cube.first(upper).holds(cell) }
  } by {
    trees.is_in_the_grid(tree, cell)
  }
}

proof fn obstacles_are_in_the_range(tree: Tree, reaches: Reaches, range: CellRange, level: Level) {
  require tree.is_whole(), level <= tree.depth, are_reaches_of(reaches, range, level)

  spec search = Search { tree, reaches }
  spec is_clear = every cube: Cube {
    not (cube.level == level and tree.has(cube) and range.meets(cube))
  }

  claim search.is_blocked() != is_clear

  prove every cube: Cube {
    if cube.level == level { range.meets(cube) == meets(reaches, cube) }
  }

  prove every cube: Cube {
    if cube.level == level and tree.has(cube) and range.meets(cube) { search.is_blocked() }
  } by {
    inside_cube_obstructs(search, cube)
  }

  prove every cell: Cube {
    if search.is_obstacle(cell) { not is_clear }
  } by {
    trees.ancestors_are_occupied(tree, cell, level)
    ancestors_meet(reaches, cell, level)
  }
}
