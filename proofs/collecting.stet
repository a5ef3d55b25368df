// Why the finished tree has just the cells that were collected.

part of collecting

proof fn positions_are_the_points(
  grid: Grid,
  points: [Point],
  before: [Position],
  after: [Position],
) {
  require after.size == before.size + points.size, after[..before.size] == before
  require every i in 0..points.size { grid.snap(points[i]) == cell_of(after[before.size + i]) }

  claim every cell: u64 {
    is_among(after, cell) == (is_among(before, cell) or is_scanned(grid, points, cell))
  } by {
    spec added = after[before.size..]
    prove every i in 0..points.size {
      snaps_to(grid, points[i], cell) == (path_of(added[i]) == cell)
    }
  }
}

spec fn share_start(size: Int, number: Int, count: Int) -> Int {
  claim 0 <= result <= max(size, 0) by { cases count, number }

  if size >= 0 and 0 <= number <= count and 1 <= count <= share_count {
    size * number / count
  } else {
    0
  }
}

spec fn is_share(patch: Patch, positions: [Position], number: Int, count: Int) -> Bool {
  opaque
  (from, to) =
    (share_start(positions.size, number, count), share_start(positions.size, number + 1, count))
  from <= to and every cell: u64 { patch.has(cell) == is_among(positions[from..to], cell) }
}

proof fn adds_a_share(
  earlier: [Patch],
  patch: Patch,
  positions: [Position],
  number: Int,
  count: Int,
) {
  require is_share(patch, positions, number, count)

  spec (from, to) =
    (share_start(positions.size, number, count), share_start(positions.size, number + 1, count))

  claim every cell: u64 {
    is_in_patches(earlier + [patch], cell) == (is_in_patches(earlier, cell) or patch.has(cell))
  }

  claim every cell: u64 {
    is_among(positions[..to], cell) == (is_among(positions[..from], cell) or patch.has(cell))
  }
}

spec fn parents_of(children: [Int]) -> [Int] {
  opaque

  claim (result.size == 0) == (children.size == 0)
  claim if children.last() is some(child) { result.last() == child / 8 }

  last = children.last() else return []
  earlier = parents_of(children[..children.size - 1])
  if earlier.last() == last / 8 { earlier } else { earlier + [last / 8] }
}

// The paths of some blocks' occupied cubes, on any level.
spec fn paths_on(content: [Unpacked], level: Int) -> [Int] {
  opaque

  decreases max(level, 0)
  claim if content.size == 0 { result.size == 0 }

  if level <= block_level {
    paths_of(content, level)
  } else {
    parents_of(paths_on(content, level - 1))
  }
}

spec fn ancestor(path: u64, level: Int) -> Int {
  opaque

  claim if level == block_level { result == path }

  if block_level <= level <= 22 { path >> (3 * (level - block_level)) } else { 0 }
}

spec fn is_row_on(row: [u8], content: [Unpacked], level: Int) -> Bool {
  is_row(row, paths_on(content, level + 1), paths_on(content, level))
}

// Whether the rows from level 2 up to `top` are those for some blocks.
spec fn are_upper_rows(levels: [List<u8>], content: [Unpacked], top: Int) -> Bool {
  top < levels.size and every level in 2..top + 1 {
    if level < block_level {
      levels[level] == row_of(content, level)
    } else {
      is_row_on(levels[level], content, level)
    }
  }
}

spec fn ends_with(content: [Unpacked], path: u64) -> Bool {
  if content.last() is some(last) { path == last.path } else { path == before_the_first }
}

spec fn has_blocks(levels: [List<u8>], previous: u64, content: [Unpacked], depth: Depth) -> Bool {
  are_upper_rows(levels, content, max(depth, block_level - 1)) and ends_with(content, previous)
}

spec fn is_tree_of(tree: Tree, content: [Unpacked]) -> Bool {
  tree.is_whole() and every cell: u64 {
    if cell < 1 << 63 { tree.has(cube_at(cell, 0)) == holds(content, cell) }
  }
}

proof fn reads_a_page(all: [Page], number: Int) {
  require 0 <= number < all.size

  spec (before, own) = (content_of(all[..number]), all[number].packed.content)

  claim content_of(all[..number + 1]) == before + own
  claim every level in 0..2 {
    row_of(content_of(all[..number + 1]), level) == row_of(before, level) + row_of(own, level)
  }

  blocks.rows_join(before, own)
}

proof fn block_paths_are_listed(content: [Unpacked]) {
  decreases content.size

  spec listed = paths_on(content, block_level)

  claim listed.size == content.size
    and every at in 0..content.size { listed[at] == content[at].path }

  if content.size > 0 { block_paths_are_listed(content[..content.size - 1]) }
}

proof fn ancestors_are_eighths(path: u64, level: Int) {
  require block_level <= level <= 21

  spec shift = 3 * (level - block_level)

  claim ancestor(path, level + 1) == path >> (shift + 3) and ancestor(path, level) >= 0
  claim ancestor(path, level + 1) == ancestor(path, level) / 8
  claim ancestor(path, level) % 8 == (path >> shift) & 7
}

spec fn is_in_order(list: [Int]) -> Bool {
  every later in 0..list.size {
    every earlier in 0..later { list[earlier] < list[later] }
  }
}

proof fn parents_are_in_order(children: [Int]) {
  require is_in_order(children)
  decreases children.size

  claim is_in_order(parents_of(children))
  claim if rises(children) { rises(parents_of(children)) }

  if children.size > 0 { parents_are_in_order(children[..children.size - 1]) }
}

proof fn upper_paths_are_in_order(content: [Unpacked], last: u64, level: Int) {
  require is_sorted(content), block_level <= level <= 22
  decreases level

  claim is_in_order(paths_on(content, level))
  claim if every block in content { block.path >= 0 } { rises(paths_on(content, level)) }
  claim if content.size > 0 and ends_with(content, last) {
    paths_on(content, level).last() == ancestor(last, level)
  }

  if level == block_level {
    block_paths_are_listed(content)
  } else {
    unfold paths_on(content, level)
    upper_paths_are_in_order(content, last, level - 1)
    parents_are_in_order(paths_on(content, level - 1))
  }
}

proof fn adds_an_ancestor(
  row: [u8],
  earlier: [Unpacked],
  added: Unpacked,
  path: u64,
  previous: u64,
  level: Int,
  bit: u8,
) {
  spec (all, shift) = (earlier + [added], 3 * (level - block_level))

  require block_level <= level <= 21, is_sorted(all), ends_with(earlier, previous)
  require path == added.path, path < blocks.block_count, bit == u8(1) << Int((path >> shift) & 7)
  require is_row_on(row, earlier, level)
  require paths_on(all, level) == paths_on(earlier, level) + [ancestor(path, level)]

  claim if path >> (shift + 3) == previous >> (shift + 3) {
    row.size > 0
      and is_row_on(row.with_item_at(row.size - 1, row[row.size - 1] | bit), all, level)
      and every above in level + 1..23 { paths_on(all, above) == paths_on(earlier, above) }
  } else {
    is_row_on(row + [bit], all, level)
      and paths_on(all, level + 1) == paths_on(earlier, level + 1) + [ancestor(path, level + 1)]
  }

  spec (child, children) = (ancestor(path, level), paths_on(earlier, level))
  spec parents = paths_on(earlier, level + 1)
  ancestors_are_eighths(path, level)
  upper_paths_are_in_order(all, path, level)
  upper_paths_are_in_order(earlier, previous, level + 1)

  prove (parents.last() == child / 8) == (path >> (shift + 3) == previous >> (shift + 3))
  rows.adds_a_child(row, parents, children, child)
}

spec fn blocks_of(all: [Page]) -> [Block] {
  claim blocks.are_blocks_of(result, content_of(all))

  proof unfold content_of(all)

  last = all.last() else return []
  blocks_of(all[..all.size - 1]) + last.packed.blocks
}

proof fn lower_paths_rise(all: [Page], level: Int) {
  require pages.are_in_order(all), 0 <= level <= 22
  decreases max(block_level - level, 0)

  spec content = content_of(all)

  claim rises(paths_on(content, level))

  if level >= block_level {
    prove blocks.are_blocks_of(blocks_of(all), content)
    pages.content_is_sorted(all, 0)
    upper_paths_are_in_order(content, 0, level)
  } else {
    lower_paths_rise(all, level + 1)
    blocks.blocks_make_a_row(blocks_of(all), content, level)
    rows.children_follow_parents(
      row_of(content, level),
      paths_of(content, level + 1),
      paths_of(content, level),
      0,
    )
  }
}

proof fn pages_make_a_tree(all: [Page], upper: [List<u8>], depth: Depth, bytes: [u8]) {
  spec content = content_of(all)

  require pages.are_in_order(all), upper.size == depth + 1, are_upper_rows(upper, content, depth)
  require bytes == stacked(upper, 2) + row_of(content, 1) + row_of(content, 0)
  require every cell: u64 {
    if holds(content, cell) { cell < 1 << (3 * depth) }
  }

  spec tree = Tree { bytes: if bytes.size == 0 { [0] } else { bytes }, depth }

  claim is_tree_of(tree, content)

  spec draft = Draft {
    depth,
    rows: upper.with_item_at(0, row_of(content, 0)).with_item_at(1, row_of(content, 1)),
    paths: range_list(0, depth + 2).map(level => paths_on(content, level)),
  }

  prove every level in 0..depth + 1 { is_row_on(draft.rows[level], content, level) } by {
    if level < block_level { blocks.blocks_make_a_row(blocks_of(all), content, level) }
  }

  prove bytes == stacked(draft.rows, 0)
  prove every cell: u64 { draft.paths[0].has(cell) == holds(content, cell) } by {
    blocks.lowest_paths_are_the_cells(content, cell)
  }

  if draft.rows[depth].size == 0 {
    rows.empty_draft_has_nothing(draft, 0)
    trees.empty_tree_has_nothing(tree, 0)
  } else {
    lower_paths_rise(all, 0)
    paths_fit_in_a_word(all, 0)

    rows.draft_makes_a_tree(draft, Tree { bytes, depth })
  }
}

proof fn paths_fit_in_a_word(all: [Page], level: Int) {
  require 0 <= level <= block_level
  decreases block_level - level

  spec content = content_of(all)

  claim every path in paths_of(content, level) { path < 1 << (63 - 3 * level) }

  prove blocks.are_blocks_of(blocks_of(all), content)
  if level == block_level {
    block_paths_are_listed(content)
  } else {
    paths_fit_in_a_word(all, level + 1)
    blocks.blocks_make_a_row(blocks_of(all), content, level)
    rows.children_follow_parents(
      row_of(content, level),
      paths_of(content, level + 1),
      paths_of(content, level),
      1 << (60 - 3 * level),
    )
  }
}
