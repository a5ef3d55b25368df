// A tree as one row of bytes for each level, which is how the builder makes it. The main lemma says
// which cells such a tree has. Nothing here is compiled.

import ./bits { ones_before, ones_below }
import ./cubes { Cube }
import ./grid { max_depth }
import ./paths { cube_at, extends_a_path, is_path, no_two_paths_share_a_cube }
import ./trees { Tree }

// The paths of a node's occupied octants, before `end`.
pub spec fn paths_in(parent: Int, byte: u8, end: Int) -> [Int] {
  opaque

  decreases max(end, 0)
  claim result.size == ones_below(byte, end)
  claim every path in result {
    8 * parent <= path < 8 * parent + end and has_bit(byte, path - 8 * parent)
  }

  if end <= 0 { return [] }
  earlier = paths_in(parent, byte, end - 1)
  if has_bit(byte, end - 1) { earlier + [8 * parent + end - 1] } else { earlier }
}

// Whether a row has a byte that isn't 0 for each parent, and its bits stand for just these
// children.
pub spec fn is_row(row: [u8], parents: [Int], children: [Int]) -> Bool {
  opaque

  decreases row.size
  claim if result {
    row.size == parents.size and every byte in row { byte != 0 }
  }

  claim if row.size == 0 { result == (parents.size == 0 and children.size == 0) }

  if row.size != parents.size { return false }
  if row.size == 0 { return children.size == 0 }

  last = row.size - 1
  own = paths_in(parents[last], row[last], 8)
  rest = children.size - own.size
  row[last] != 0
    and rest >= 0
    and children[rest..] == own
    and is_row(row[..last], parents[..last], children[..rest])
}

pub spec fn rises(list: [Int]) -> Bool {
  every later in 0..list.size {
    list[later] >= 0 and every earlier in 0..later { list[earlier] < list[later] }
  }
}

proof fn same_bits_give_same_paths(parent: Int, a: u8, b: u8, end: Int, extra: Int) {
  require 0 <= end <= 8, 0 <= extra < 8
  require every k in 0..8 {
    has_bit(b, k) == (has_bit(a, k) or k == extra) and (k < extra or not has_bit(a, k))
  }

  decreases end

  claim paths_in(parent, b, end)
    == if end > extra {
      paths_in(parent, a, end) + [8 * parent + extra]
    } else {
      paths_in(parent, a, end)
    }

  if end > 0 { same_bits_give_same_paths(parent, a, b, end - 1, extra) }
}

pub proof fn has_each_path(parent: Int, byte: u8, end: Int) {
  decreases max(end, 0)

  claim every k in 0..end {
    if has_bit(byte, k) { paths_in(parent, byte, end).has(8 * parent + k) }
  }

  claim if parent >= 0 { rises(paths_in(parent, byte, end)) }

  if end > 0 { has_each_path(parent, byte, end - 1) }
}

// A later child either starts a new byte, or sets a bit in the last one.
pub proof fn adds_a_child(row: [u8], parents: [Int], children: [Int], child: Int) {
  require is_row(row, parents, children), child >= 0, every earlier in children { earlier < child }

  spec bit = u8(1) <<% (child % 8)

  claim is_row(row + [bit], parents + [child / 8], children + [child])
  claim if parents.last() == child / 8 {
    is_row(row.with_item_at(row.size - 1, row[row.size - 1] | bit), parents, children + [child])
  }

  same_bits_give_same_paths(child / 8, 0, bit, 8, child % 8)
  if parents.last() == child / 8 {
    spec last = row.size - 1
    has_each_path(child / 8, row[last], 8)
    same_bits_give_same_paths(child / 8, row[last], row[last] | bit, 8, child % 8)
  }
}

pub proof fn joins_rows(
  row: [u8],
  parents: [Int],
  children: [Int],
  more: [u8],
  more_parents: [Int],
  more_children: [Int],
) {
  require is_row(row, parents, children), is_row(more, more_parents, more_children)
  decreases more.size

  claim is_row(row + more, parents + more_parents, children + more_children)

  if more.size > 0 {
    spec last = more.size - 1
    spec own = paths_in(more_parents[last], more[last], 8)
    spec rest = more_children[..more_children.size - own.size]
    joins_rows(row, parents, children, more[..last], more_parents[..last], rest)
  }
}

pub proof fn row_has_a_bit_for_each_child(row: [u8], parents: [Int], children: [Int]) {
  require is_row(row, parents, children)
  decreases row.size

  claim children.size == ones_before(row, row.size)

  if row.size > 0 {
    spec last = row.size - 1
    row_has_a_bit_for_each_child(
      row[..last],
      parents[..last],
      children[..children.size - row[last].count_ones()],
    )
  }
}

pub proof fn children_follow_parents(row: [u8], parents: [Int], children: [Int], limit: Int) {
  require is_row(row, parents, children)
  decreases row.size

  claim (every child in children { child < 8 * limit })
    == every parent in parents { parent < limit }
  claim if rises(parents) { rises(children) }

  if row.size > 0 {
    spec last = row.size - 1
    spec own = paths_in(parents[last], row[last], 8)
    spec rest = children[..children.size - own.size]
    has_each_path(parents[last], row[last], 8)
    children_follow_parents(row[..last], parents[..last], rest, limit)
    children_follow_parents(row[..last], parents[..last], rest, parents[last])
  }
}

// For each level, the paths of its occupied cubes, and the bytes whose bits stand for them.
pub spec data Draft { depth: Int, rows: List<List<u8>>, paths: List<List<Int>> }

// The rows from the top down to some level.
pub spec fn stacked(all: [List<u8>], level: Int) -> [u8] {
  decreases max(all.size - level, 0)

  if 0 <= level < all.size { stacked(all, level + 1) + all[level] } else { [] }
}

pub spec fn Draft.is_linked(self) -> Bool {
  0 <= @depth <= max_depth
    and @rows.size == @depth + 1
    and @paths.size == @depth + 2
    and every level in 0..@depth + 1 { is_row(@rows[level], @paths[level + 1], @paths[level]) }
}

spec fn Draft.tree(self) -> Tree { Tree { bytes: stacked(@rows, 0), depth: @depth } }

proof fn paths_are_in_the_grid(draft: Draft, level: Int) {
  require draft.is_linked(), 0 <= level <= draft.depth
  require every path in draft.paths[0] { path < 1 << (3 * draft.depth) }
  decreases level

  spec limit = 1 << (3 * (draft.depth - level))

  claim every path in draft.paths[level] { path < limit }

  if level > 0 {
    paths_are_in_the_grid(draft, level - 1)
    children_follow_parents(
      draft.rows[level - 1],
      draft.paths[level],
      draft.paths[level - 1],
      limit,
    )
  }
}

proof fn has_one_root(draft: Draft) {
  spec depth = draft.depth

  require draft.is_linked(), rises(draft.paths[depth + 1]), draft.rows[depth].size > 0
  require every path in draft.paths[0] { path < 1 << (3 * depth) }

  claim draft.rows[depth] == [1] and draft.paths[depth] == [0]

  spec (row, parents, children) = (draft.rows[depth], draft.paths[depth + 1], draft.paths[depth])
  paths_are_in_the_grid(draft, depth)
  children_follow_parents(row, parents, children, 1)
  prove parents[0] == 0 and parents[parents.size - 1] == 0 and parents.size == 1
  prove children == paths_in(0, row[0], 8)
  has_each_path(0, row[0], 8)
  prove every k in 1..8 { not has_bit(row[0], k) }
}

proof fn rows_are_in_place(all: [List<u8>], level: Int) {
  require 0 <= level <= all.size
  decreases level

  claim stacked(all, level).is_prefix_of(stacked(all, 0))

  if level > 0 { rows_are_in_place(all, level - 1) }
}

// Whether these are the paths of a level's nodes, up to `end`.
spec fn lists(list: [Int], tree: Tree, level: Int, end: Int) -> Bool {
  list.size == end - tree.start(level) and every at in 0..list.size {
    0 <= list[at] < 1 << 63 and is_path(u64(list[at]), tree, tree.start(level) + at, level)
  }
}

proof fn byte_lists_children(
  tree: Tree,
  level: Int,
  earlier: [Int],
  parent: u64,
  node: Int,
  end: Int,
) {
  require 0 <= level, tree.depth <= max_depth, is_path(parent, tree, node, level + 1), 0 <= end <= 8
  require lists(earlier, tree, level, tree.first_child(node))
  decreases end

  spec byte = tree.byte(node)

  claim lists(
    earlier + paths_in(parent, byte, end),
    tree,
    level,
    tree.first_child(node) + ones_below(byte, end),
  )

  if end > 0 {
    byte_lists_children(tree, level, earlier, parent, node, end - 1)
    extends_a_path(parent, tree, node, level + 1, end - 1)
  }
}

proof fn row_lists_children(tree: Tree, level: Int, row: [u8], parents: [Int], children: [Int]) {
  spec start = tree.start(level + 1)

  require 0 <= level < tree.depth <= max_depth, is_row(row, parents, children)
  require lists(parents, tree, level + 1, start + row.size)
  require every at in 0..row.size { row[at] == tree.byte(start + at) }
  decreases row.size

  claim lists(children, tree, level, tree.first_child(start + row.size))

  if row.size > 0 {
    spec last = row.size - 1
    spec own = paths_in(parents[last], row[last], 8)
    unfold is_row(row, parents, children)
    spec rest = children[..children.size - own.size]
    row_lists_children(tree, level, row[..last], parents[..last], rest)
    byte_lists_children(tree, level, rest, u64(parents[last]), start + last, 8)
    prove children == rest + own
  }
}

proof fn draft_lists_a_level(draft: Draft, level: Int) {
  require draft.is_linked(), 0 <= level <= draft.depth
  require draft.rows[draft.depth] == [1], draft.paths[draft.depth] == [0]
  decreases draft.depth - level

  spec (tree, above) = (draft.tree(), stacked(draft.rows, level))

  claim tree.start(level) == above.size and tree.byte(0) == 1 and every byte in above { byte != 0 }
  claim lists(draft.paths[level], tree, level, tree.start(level - 1))

  rows_are_in_place(draft.rows, level)
  if level == draft.depth {} else {
    draft_lists_a_level(draft, level + 1)
    spec row = draft.rows[level]

    row_lists_children(tree, level, row, draft.paths[level + 1], draft.paths[level])
  }
}

// Rows that are linked make a whole tree, which has just the cells that the lowest row stands for.
pub proof fn draft_makes_a_tree(draft: Draft, tree: Tree) {
  spec depth = draft.depth

  require draft.is_linked(), rises(draft.paths[depth + 1]), draft.rows[depth].size > 0
  require every path in draft.paths[0] { path < 1 << (3 * depth) }
  require tree == Tree { bytes: stacked(draft.rows, 0), depth }

  claim tree.is_whole()
  claim every path: u64 {
    if path < 1 << 63 { tree.has(cube_at(path, 0)) == draft.paths[0].has(path) }
  }

  has_one_root(draft)
  draft_lists_a_level(draft, 0)
  prove every path: u64 {
    if path < 1 << 63 and tree.has(cube_at(path, 0)) { draft.paths[0].has(path) }
  } by {
    spec node = tree.node_of(cube_at(path, 0))
    trees.cube_has_a_node(tree, cube_at(path, 0))
    spec listed = u64(draft.paths[0][node - tree.start(0)])
    trees.cube_has_a_node(tree, cube_at(listed, 0))
    no_two_paths_share_a_cube(path, listed)
  }
}

// If the top row is empty, so is everything below it.
pub proof fn empty_draft_has_nothing(draft: Draft, level: Int) {
  require draft.is_linked(), draft.rows[draft.depth].size == 0, 0 <= level <= draft.depth
  decreases draft.depth - level

  claim stacked(draft.rows, level).size == 0 and draft.paths[level].size == 0

  if level < draft.depth { empty_draft_has_nothing(draft, level + 1) }
}
