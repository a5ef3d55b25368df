// Why a cursor can't pass over a cell, and why it comes to an end.

part of cursors

spec fn Fork.cube(self) -> Cube { Cube.of(@cell, @child_level + 1) }

spec fn Fork.is_in(self, tree: Tree) -> Bool {
  @child_level <= tree.depth and @node == tree.node_of(@cube()) and every octant in 0..8 {
    if has_bit(@untried, octant) { tree.has(@cube().child(octant)) }
  }
}

// Whether a cube is in one of the untried octants.
spec fn Fork.leads_to(self, inner: Cube) -> Bool {
  @cube().holds(inner) and has_bit(@untried, inner.at_level(@child_level).octant())
}

// An untried octant counts for more than any fork that's inside it.
spec fn Fork.work(self) -> Int {
  claim result >= 0

  Int(@untried) << (8 * @child_level)
}

pub spec fn Cursor.tree(self) -> Tree { @nodes.tree() }

// Whether the cursor has yet to come to a cube.
pub spec fn Cursor.is_before(self, cube: Cube) -> Bool {
  opaque
  @lowest.leads_to(cube) or any fork in @waiting { fork.leads_to(cube) }
}

spec fn Cursor.skips_nothing_since(self, earlier: Cursor) -> Bool {
  every cube: Cube {
    if cube.level == 0 and @tree().has(cube) and earlier.is_before(cube) { @is_before(cube) }
  }
}

// This gets smaller with each step.
pub spec fn Cursor.work(self) -> Int {
  claim result >= 0

  @lowest.work() + @waiting.sum(fork => fork.work())
}

proof fn top_holds_every_cell(tree: Tree) {
  require tree.is_whole()

  spec whole = Cube.first(tree.depth + 1)

  claim tree.node_of(whole) == top
  claim every cube: Cube {
    if cube.level == 0 and tree.has(cube) { whole.holds(cube) }
  } by {
    trees.is_in_the_grid(tree, cube)
  }
}

proof fn replaces_the_last_fork(before: Cursor, after: Cursor, rest: Fork) {
  require not before.waiting.is_empty(), after.lowest == before.lowest

  spec last = before.waiting[before.waiting.size - 1]
  spec others = before.waiting[..before.waiting.size - 1]

  require after.waiting == if rest.untried == 0 { others } else { others + [rest] }

  claim after.work() == before.work() - last.work() + rest.work()
  claim every cube: Cube {
    if rest.leads_to(cube) or (before.is_before(cube) and not last.leads_to(cube)) {
      after.is_before(cube)
    }
  }
}
