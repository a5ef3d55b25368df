// What a setback is, and why the ones that are measured are right.

part of setbacks

// How many layers of empty cells of level 0 a cube of an even level has at one face. The lemmas
// `no_cell_is_nearer` and `some_cell_is_at_the_gap` show that this is what it works out.
pub spec fn gap(tree: Tree, cube: Cube, face: Int) -> Int {
  opaque

  decreases (max(cube.level, 0), 66)
  claim 0 <= result < 1 << max(cube.level, 0)

  if cube.level < 2 { return 0 }
  gap_by_way_of(tree, cube, face, nearest_among(tree, cube, face, 63))
}

spec fn gap_by_way_of(tree: Tree, cube: Cube, face: Int, path: Int) -> Int {
  require cube.level >= 2
  decreases (cube.level, 0)
  claim 0 <= result < 1 << cube.level by { cases inset_of(face, path) }

  inset_of(face, path) * (1 << (cube.level - 2)) + gap(tree, cube.grandchild(path), face)
}

spec fn nearest_among(tree: Tree, cube: Cube, face: Int, last: Int) -> Int {
  require cube.level >= 2, 0 <= last < 64
  decreases (cube.level, last + 1)
  claim 0 <= result <= last

  if last == 0 { return 0 }
  best = nearest_among(tree, cube, face, last - 1)
  is_nearer = gap_by_way_of(tree, cube, face, last) < gap_by_way_of(tree, cube, face, best)
  is_better = not tree.has(cube.grandchild(best)) or (tree.has(cube.grandchild(last)) and is_nearer)
  if is_better { last } else { best }
}

// Which cell of a cube's brick holds the cell that's nearest to a face.
spec fn nearest_path(tree: Tree, cube: Cube, face: Int) -> Int {
  opaque

  claim 0 <= result < 64

  if cube.level < 2 { 0 } else { nearest_among(tree, cube, face, 63) }
}

// How many cells of a brick are between one of them and a face.
pub spec fn inset_of(face: Int, path: Int) -> Int {
  opaque

  claim 0 <= result <= 3

  if 0 <= face < face_count and 0 <= path < 64 { insets[face][path] } else { 0 }
}

pub spec fn unit_of(level: Int) -> Int { max(level - highest_exact_level, 0) }

spec fn rounded(cells: Int, level: Int) -> Int {
  opaque

  claim result <= cells

  (cells >> unit_of(level)) << unit_of(level)
}

pub spec fn setback(tree: Tree, node: Int, face: Int) -> Int {
  opaque
  gap(tree, tree.cube_of(node), face) >> unit_of(tree.cube_of(node).level)
}

spec fn setback_at(tree: Tree, first: Int, at: Int) -> Int {
  setback(tree, first + at / face_count, at % face_count)
}

// Whether this many bytes are for some of a level's nodes, from `first` on.
spec fn is_share(tree: Tree, level: Int, first: Int, size: Int) -> Bool {
  level <= tree.depth
    and size % face_count == 0
    and tree.is_on(first, level)
    and first + size / face_count <= tree.start(level - 1)
}

pub proof fn insets_place_cells(cube: Cube, face: Int, path: Int) {
  require 0 <= face < face_count, 0 <= path < 64

  claim cube.grandchild(path).away_from(face) == 4 * cube.away_from(face) + inset_of(face, path)
  claim inset_of(face, path) == insets[face][path]
  claim inset_of(face, path)
    == if face < 3 { indexes[face][path] } else { 3 - indexes[face - 3][path] }

  bricks.indexes_follow_paths(path)
  prove insets[face][path]
    == if face < 3 { indexes[face][path] } else { 3 - indexes[face - 3][path] }
}

proof fn nearest_beats(tree: Tree, cube: Cube, face: Int, last: Int, path: Int) {
  require cube.level >= 2, 0 <= path <= last < 64, tree.has(cube.grandchild(path))
  decreases last

  spec best = nearest_among(tree, cube, face, last)

  claim tree.has(cube.grandchild(best))
  claim gap_by_way_of(tree, cube, face, best) <= gap_by_way_of(tree, cube, face, path)

  if path < last { nearest_beats(tree, cube, face, last - 1, path) }
}

proof fn gap_is_least(tree: Tree, cube: Cube, face: Int, path: Int) {
  require cube.level >= 2, 0 <= path < 64, tree.has(cube.grandchild(path))

  spec best = nearest_path(tree, cube, face)

  claim tree.has(cube.grandchild(best))
  claim gap(tree, cube, face) == gap_by_way_of(tree, cube, face, best)
  claim gap(tree, cube, face) <= gap_by_way_of(tree, cube, face, path)

  nearest_beats(tree, cube, face, 63, path)
}

proof fn has_a_nearest(tree: Tree, cube: Cube, face: Int) {
  require tree.is_whole(), tree.has(cube), 2 <= cube.level <= tree.depth

  spec best = nearest_path(tree, cube, face)

  claim tree.has(cube.grandchild(best))
  claim gap(tree, cube, face) == gap_by_way_of(tree, cube, face, best)

  spec inner = tree.sample(cube, cube.level - 2)
  trees.has_a_sample(tree, cube, cube.level - 2)
  cubes.is_in_brick(inner, cube.level)
  gap_is_least(tree, cube, face, inner.path_from(cube.level))
}

pub proof fn no_cell_is_nearer(tree: Tree, cell: Cube, level: Int, face: Int) {
  require tree.has(cell), cell.level == 0, 0 <= level <= tree.depth, level % 2 == 0
  require 0 <= face < face_count
  decreases level

  spec cube = cell.at_level(level)

  claim cell.away_from(face) >= (cube.away_from(face) << level) + gap(tree, cube, face)

  if level > 0 {
    no_cell_is_nearer(tree, cell, level - 2, face)
    trees.ancestors_are_occupied(tree, cell, level - 2)
    cubes.is_in_brick(cell, level)
    gap_is_least(tree, cube, face, cell.path_from(level))
    gaps_add_up(tree, cube, face, cell.path_from(level))
  }
}

proof fn gaps_add_up(tree: Tree, cube: Cube, face: Int, path: Int) {
  require cube.level >= 2, 0 <= face < face_count, 0 <= path < 64

  spec inner = cube.grandchild(path)

  claim (cube.away_from(face) << cube.level) + gap_by_way_of(tree, cube, face, path)
    == (inner.away_from(face) << inner.level) + gap(tree, inner, face)

  insets_place_cells(cube, face, path)
}

pub spec fn nearest_cell(tree: Tree, cube: Cube, face: Int) -> Cube {
  opaque

  decreases max(cube.level, 0)

  if cube.level < 2 { return cube }
  nearest_cell(tree, cube.grandchild(nearest_path(tree, cube, face)), face)
}

pub proof fn some_cell_is_at_the_gap(tree: Tree, cube: Cube, face: Int) {
  require tree.is_whole(), tree.has(cube), 0 <= cube.level <= tree.depth, cube.level % 2 == 0
  require 0 <= face < face_count
  decreases cube.level

  spec cell = nearest_cell(tree, cube, face)

  claim cell.level == 0 and tree.has(cell) and cube.holds(cell)
  claim cell.away_from(face) == (cube.away_from(face) << cube.level) + gap(tree, cube, face)

  if cube.level > 0 {
    spec path = nearest_path(tree, cube, face)
    has_a_nearest(tree, cube, face)
    some_cell_is_at_the_gap(tree, cube.grandchild(path), face)
    gaps_add_up(tree, cube, face, path)
    cubes.is_in_brick(cell, cube.level)
  }
}

pub proof fn reads_setback(tier: Tier, tree: Tree, level: Int, node: Int, face: Int) {
  require tier.is_for(tree, level), tree.is_on(node, level), 0 <= face < face_count

  spec at = face_count * (node - tier.first_node)

  claim 0 <= at and at + 8 <= tier.bytes.size
  claim byte_of(tier.bytes.load_le64(at), face)
    == gap(tree, tree.cube_of(node), face) >> unit_of(level)

  trees.node_has_a_cube(tree, node, level)
}

proof fn nearest_brick_is_occupied(tree: Tree, node: Int, level: Int, brick: u64, face: Int) {
  require tree.is_whole(), tree.is_on(node, level), 2 <= level <= tree.depth
  require tree.is_brick_of(brick, node)

  spec cube = tree.cube_of(node)

  claim cube.level == level and has_bit(brick, nearest_path(tree, cube, face))

  trees.node_has_a_cube(tree, node, level)
  has_a_nearest(tree, cube, face)
  trees.finds_inner_node(tree, node, level, brick, nearest_path(tree, cube, face))
}

// The cell of a brick that decides its setback.
spec fn outermost(brick: u64, face: Int) -> Int {
  require 0 <= face < face_count

  masks.first_set_bit(brick & slabs[face][setback_of(brick, face)])
}

proof fn slabs_find_the_least_inset(brick: u64, face: Int, path: Int) {
  require 0 <= face < face_count, has_bit(brick, path)

  spec found = outermost(brick, face)

  claim setback_of(brick, face) <= insets[face][path]
  claim has_bit(brick, found) and insets[face][found] <= setback_of(brick, face)

  prove every inset in 0..4 {
    if insets[face][path] <= inset { brick & slabs[face][inset] != 0 }
  } by {
    slab_has_its_layers(face, inset, path)
  }

  // Without this step, a program that imports the package can't show that there's a cell to find.
  prove brick & slabs[face][setback_of(brick, face)] != 0
  slab_has_its_layers(face, setback_of(brick, face), found)
}

proof fn slab_has_its_layers(face: Int, inset: Int, path: Int) {
  require 0 <= face < face_count, 0 <= inset < 4, 0 <= path < 64

  claim has_bit(slabs[face][inset], path) == (insets[face][path] <= inset) by { cases face, inset }
}

proof fn brick_shows_nearest_layer(tree: Tree, node: Int, level: Int, brick: u64, face: Int) {
  require tree.is_whole(), tree.is_on(node, level), level == 2 or level == 4, level <= tree.depth
  require tree.is_brick_of(brick, node), 0 <= face < face_count

  spec cube = tree.cube_of(node)

  claim setback_of(brick, face) == gap(tree, cube, face) / if level == 2 { 1 } else { 4 }

  spec (best, found) = (nearest_path(tree, cube, face), outermost(brick, face))
  nearest_brick_is_occupied(tree, node, level, brick, face)
  slabs_find_the_least_inset(brick, face, best)
  trees.finds_inner_node(tree, node, level, brick, found)
  gap_is_least(tree, cube, face, found)
  insets_place_cells(cube, face, best)
  insets_place_cells(cube, face, found)
}

// Whether the bricks before `next` have left the right setback in the layer that's nearest to a
// face.
spec fn shows_gap(layers: Overlay, tree: Tree, cube: Cube, face: Int, next: Int) -> Bool {
  opaque

  require 0 <= face < face_count

  whole = gap(tree, cube, face)
  shown = setback_of(layer_at(layers, face, whole / 4 % 4), face)
  shown >= whole % 4 and (shown == whole % 4 or nearest_path(tree, cube, face) >= next)
}

proof fn overlay_gives_setback(layers: Overlay, tree: Tree, node: Int, face: Int) {
  require tree.is_on(node, 4), 0 <= face < face_count
  require shows_gap(layers, tree, tree.cube_of(node), face, 64)

  spec inset = gap(tree, tree.cube_of(node), face) / 4

  claim inset < 4
    and setback(tree, node, face) == 4 * inset + setback_of(layer_at(layers, face, inset), face)

  trees.node_has_a_cube(tree, node, 4)
}

proof fn overlaid_setback_is_the_least(a: u64, b: u64, face: Int) {
  require 0 <= face < face_count

  claim setback_of(a | b, face) == min(setback_of(a, face), setback_of(b, face))
}

proof fn adds_a_brick(
  before: Overlay,
  after: Overlay,
  tree: Tree,
  cube: Cube,
  face: Int,
  path: Int,
  next: Int,
  cells: u64,
) {
  require 0 <= face < face_count, 0 <= path < 64, cube.level == 4, tree.has(cube.grandchild(path))
  require shows_gap(before, tree, cube, face, path),
    not (path < nearest_path(tree, cube, face) < next)
  require setback_of(cells, face) == gap(tree, cube.grandchild(path), face)
  require every axis in 0..3 {
    every k in 0..4 {
      after[axis][k]
        == if k == indexes[axis][path] { before[axis][k] | cells } else { before[axis][k] }
    }
  }

  claim shows_gap(after, tree, cube, face, next)

  spec inset = gap(tree, cube, face) / 4
  spec old_layer = layer_at(before, face, inset)
  gap_is_least(tree, cube, face, path)
  insets_place_cells(cube, face, path)
  overlaid_setback_is_the_least(old_layer, cells, face)
  prove layer_at(after, face, inset)
    == if inset == inset_of(face, path) { old_layer | cells } else { old_layer }
}

proof fn setback_below_bounds_gap(
  tree: Tree,
  cube: Cube,
  level: Level,
  face: Int,
  path: Int,
  inner: u8,
) {
  require cube.level == level, level >= 6, 0 <= face < face_count, 0 <= path < 64
  require tree.has(cube.grandchild(path))
  require inner == gap(tree, cube.grandchild(path), face) >> unit_of(level - 2)

  spec through = gap_through(path, inner, level, face)

  claim rounded(gap(tree, cube, face), level) <= through
  claim path != nearest_path(tree, cube, face) or through <= gap(tree, cube, face)

  gap_is_least(tree, cube, face, path)
}

proof fn rounds_to_setback(tree: Tree, node: Int, level: Level, face: Int, least: Int) {
  spec whole = gap(tree, tree.cube_of(node), face)

  require tree.is_on(node, level), rounded(whole, level) <= least <= whole

  claim least >> unit_of(level) == setback(tree, node, face)
    and 0 <= setback(tree, node, face) < 256

  trees.node_has_a_cube(tree, node, level)
}
