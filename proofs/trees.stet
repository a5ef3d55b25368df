// Lemmas about a tree's bytes. The main ones say that its nodes and its occupied cubes match one to
// one.

part of trees

// The cube that a node stands for.
pub spec fn Tree.cube_of(self, node: Int) -> Cube {
  opaque

  decreases max(node, 0)

  if node <= 0 { return Cube.first(@depth + 1) }
  parent = @parent_of(node, node - 1)
  @cube_of(parent).child(position_of(@byte(parent), node - @first_child(parent), 7))
}

// The last node up to `limit` whose children don't all come after this one.
spec fn Tree.parent_of(self, node: Int, limit: Int) -> Int {
  decreases max(limit, 0)
  claim 0 <= result <= max(limit, 0)
  claim if 1 <= node < @first_child(limit + 1) {
    @first_child(result) <= node < @first_child(result + 1)
  }

  if limit <= 0 {
    0
  } else if @first_child(limit) <= node {
    limit
  } else {
    @parent_of(node, limit - 1)
  }
}

pub proof fn children_are_in_order(tree: Tree, a: Int, b: Int) {
  claim if a <= b { tree.first_child(a) <= tree.first_child(b) }
  claim if b <= a { tree.first_child(b) <= tree.first_child(a) }
}

pub proof fn child_is_in_range(tree: Tree, node: Int, octant: Int) {
  require 0 <= octant < 8, has_bit(tree.byte(node), octant)

  claim 0 <= node < tree.bytes.size
  claim tree.first_child(node) <= tree.child(node, octant) < tree.first_child(node + 1)

  bits.ones_grow(tree.byte(node), octant, 8)
}

proof fn level_has_a_size(tree: Tree, level: Int) {
  decreases max(tree.depth + 1 - level, 0)

  claim tree.start(level + 1) <= tree.start(level)

  if level <= tree.depth { level_has_a_size(tree, level + 1) }
}

pub proof fn levels_are_in_order(tree: Tree, lower: Int, upper: Int) {
  require lower <= upper
  decreases upper - lower

  claim tree.start(upper) <= tree.start(lower)

  if lower < upper {
    levels_are_in_order(tree, lower + 1, upper)
    level_has_a_size(tree, lower)
  }
}

// A node's children come after it.
proof fn children_follow(tree: Tree, node: Int, level: Int) {
  require tree.is_on(node, level)

  claim node < tree.start(level - 1) <= tree.first_child(node)
  claim tree.first_child(node + 1) <= tree.start(level - 2)
}

// An occupied cube has a node on its own level, which it shares with no other cube.
pub proof fn cube_has_a_node(tree: Tree, cube: Cube) {
  require tree.has(cube), cube.level >= 0
  decreases max(tree.depth + 1 - cube.level, 0)

  spec node = tree.node_of(cube)

  claim tree.is_on(node, cube.level) and tree.cube_of(node) == cube

  if cube.level <= tree.depth {
    spec parent = tree.node_of(cube.parent())
    spec (byte, octant) = (tree.byte(parent), cube.octant())
    child_is_in_range(tree, parent, octant)
    cube_has_a_node(tree, cube.parent())
    children_follow(tree, parent, cube.level + 1)

    spec found = tree.parent_of(node, node - 1)
    children_are_in_order(tree, parent + 1, found)
    children_are_in_order(tree, found + 1, parent)

    spec position = position_of(byte, node - tree.first_child(parent), 7)
    bits.ones_grow(byte, min(octant, position), max(octant, position))
  }
}

// Every node stands for an occupied cube.
pub proof fn node_has_a_cube(tree: Tree, node: Int, level: Int) {
  require tree.is_on(node, level)
  decreases tree.depth + 1 - level

  spec cube = tree.cube_of(node)

  claim cube.level == level and tree.node_of(cube) == node

  if level <= tree.depth {
    spec parent = tree.parent_of(node, node - 1)
    children_are_in_order(tree, parent + 1, tree.start(level + 1))
    children_are_in_order(tree, tree.start(level), parent)
    node_has_a_cube(tree, parent, level + 1)
    bits.counts_ones_of_byte(tree.byte(parent))
  }
}

pub proof fn finds_child(tree: Tree, cube: Cube, octant: Int) {
  require cube.level <= tree.depth + 1, 0 <= octant < 8

  claim tree.node_of(cube.child(octant)) == tree.child(tree.node_of(cube), octant)
  claim tree.has(cube.child(octant)) == has_bit(tree.byte(tree.node_of(cube)), octant)
}

pub proof fn finds_root(tree: Tree) {
  require tree.is_whole()

  claim tree.node_of(Cube.first(tree.depth + 1)) == 0 and tree.is_on(0, tree.depth + 1)
  claim tree.node_of(Cube.first(tree.depth)) == if tree.byte(0) == 0 { nowhere } else { 1 }
}

// Whatever holds an occupied cube is occupied too.
pub proof fn ancestors_are_occupied(tree: Tree, cube: Cube, level: Int) {
  require tree.has(cube), level <= tree.depth + 1
  decreases max(level - cube.level, 0)

  claim tree.has(cube.at_level(level))

  if level > cube.level { ancestors_are_occupied(tree, cube, level - 1) }
}

pub proof fn is_in_the_grid(tree: Tree, cube: Cube) {
  require tree.is_whole(), tree.has(cube), cube.level <= tree.depth
  decreases tree.depth - cube.level

  spec side = 1 << (tree.depth - cube.level)

  claim 0 <= cube.x < side and 0 <= cube.y < side and 0 <= cube.z < side
  claim cube.at_level(tree.depth) == Cube.first(tree.depth) and tree.byte(0) == 1

  if cube.level < tree.depth {
    is_in_the_grid(tree, cube.parent())
    cubes.ancestors_nest(cube, cube.level + 1, tree.depth)
  }
}

// One of the occupied cubes of a finer level that an occupied cube holds.
pub spec fn Tree.sample(self, cube: Cube, level: Int) -> Cube {
  opaque

  decreases max(cube.level - level, 0)

  if cube.level <= level { return cube }
  @sample(cube.child(@byte(@node_of(cube)).trailing_zeros()), level)
}

// No occupied cube is hollow.
pub proof fn has_a_sample(tree: Tree, cube: Cube, level: Int) {
  require tree.is_whole(), tree.has(cube), 0 <= level <= cube.level <= tree.depth
  decreases cube.level - level

  spec inner = tree.sample(cube, level)

  claim inner.level == level and tree.has(inner) and cube.holds(inner)

  if level < cube.level {
    cube_has_a_node(tree, cube)
    has_a_byte(tree, tree.node_of(cube), cube.level)
    spec octant = tree.byte(tree.node_of(cube)).trailing_zeros()
    has_a_sample(tree, cube.child(octant), level)
  }
}

pub proof fn has_a_byte(tree: Tree, node: Int, level: Int) {
  require tree.is_whole(), tree.is_on(node, level), level >= 1

  claim 0 <= node < tree.bytes.size
  claim if level <= tree.depth { tree.byte(node) != 0 }
  claim if level >= 2 {
    node < tree.start(1) and tree.first_child(node + 1) <= tree.bytes.size
  }

  claim if tree.byte(node) != 0 { tree.is_on(tree.first_child(node), level - 1) }

  children_follow(tree, node, level)
  if level >= 2 { levels_are_in_order(tree, 1, level - 1) }
}

// A brick's cells have nodes that follow each other, in the order of its bits.
pub proof fn finds_grandchild(tree: Tree, cube: Cube, brick: u64, path: Int) {
  spec node = tree.node_of(cube)

  require tree.is_brick_of(brick, node), cube.level <= tree.depth + 1, 0 <= path < 64

  claim tree.has(cube.grandchild(path)) == has_bit(brick, path)
  claim if has_bit(brick, path) {
    tree.node_of(cube.grandchild(path))
      == tree.first_child(tree.first_child(node)) + ones_below(brick, path)
  }

  finds_child(tree, cube, path / 8)
  finds_child(tree, cube.child(path / 8), path % 8)
  prove byte_of(brick, path / 8) == tree.byte(tree.child(node, path / 8))
  bits.counts_by_bytes(brick, path / 8, path % 8)
  brick_counts_children(tree, node, brick, path / 8)
}

pub proof fn brick_counts_children(tree: Tree, node: Int, brick: u64, octant: Int) {
  require tree.is_brick_of(brick, node), 0 <= octant <= 8
  decreases octant

  spec first = tree.first_child(node)

  claim tree.first_child(first + ones_below(tree.byte(node), octant))
    == tree.first_child(first) + ones_below(brick, 8 * octant)

  if octant > 0 {
    brick_counts_children(tree, node, brick, octant - 1)
    prove byte_of(brick, octant - 1) == tree.byte(tree.child(node, octant - 1))
    bits.counts_by_bytes(brick, octant - 1, 8)
    bits.counts_ones_of_byte(byte_of(brick, octant - 1))
  }
}

// The same, for a search that keeps nodes and not cubes.
pub proof fn finds_inner_node(tree: Tree, node: Int, level: Int, brick: u64, path: Int) {
  require tree.is_on(node, level), level >= 2, tree.is_brick_of(brick, node), 0 <= path < 64

  spec cube = tree.cube_of(node).grandchild(path)
  spec inner = tree.first_child(tree.first_child(node)) + ones_below(brick, path)

  claim tree.has(cube) == has_bit(brick, path)
  claim if has_bit(brick, path) { tree.is_on(inner, level - 2) and tree.cube_of(inner) == cube }

  node_has_a_cube(tree, node, level)
  finds_grandchild(tree, tree.cube_of(node), brick, path)
  if has_bit(brick, path) { cube_has_a_node(tree, cube) }
}

pub spec fn Tree.brick(self, node: Int) -> u64 {
  opaque

  claim @is_brick_of(result, node)

  octants = range_list(0, 8).map(octant => @byte(@child(node, octant)))
  proof loaded_word_has_bytes(octants, 0)
  octants.load_le64(0)
}

pub proof fn empty_tree_has_nothing(tree: Tree, level: Int) {
  require tree.bytes == [0], 0 <= level <= tree.depth
  decreases tree.depth - level

  claim tree.start(level) == 1
  claim every cube: Cube { not (cube.level == level and tree.has(cube)) }

  if level < tree.depth { empty_tree_has_nothing(tree, level + 1) }
}
