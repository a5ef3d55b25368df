// Hands out all of a tree's occupied cells of level 0, one at a time and in the tree's order.
//
// regions.find_cell could go through the same cells, but it takes a closure. A user's program
// doesn't know that the closure returns, and so couldn't prove its own claims from a join's. The
// questions keep to find_cell, which is up to a tenth quicker than a cursor that's given a range.

import ./bits
import ./cubes { Cube }
import ./grid { Cell, Level }
import ./nodes { Nodes, top }
import ./paths { Octant }
import ./regions { child_of }
import ./trees { Tree }

part proofs/cursors

// A node that stands for `cell`, and those of its occupied octants that haven't been gone into yet.
// The octants are cells of `child_level`.
data Fork { node: Size, cell: Cell, child_level: Level, untried: u8 }

pub type Cursor {
  nodes: read Nodes,
  // The fork whose octants are being handed out. It's used the most, so it's kept out of the list.
  lowest: Fork,
  // The forks above that one that still have untried octants, from the top down.
  waiting: List<Fork>,
}
  claim @lowest.untried == 0 or (@lowest.is_in(@nodes.tree()) and @lowest.child_level == 0)
  claim every fork in @waiting {
    fork.is_in(@nodes.tree()) and fork.untried != 0 and fork.child_level > 0
  }

pub inline fn Cursor.new(nodes: Nodes) -> Cursor {
  claim result.tree() == nodes.tree()
  claim every cube: Cube {
    if cube.level == 0 and nodes.tree().has(cube) { result.is_before(cube) }
  }

  proof top_holds_every_cell(nodes.tree())
  first = Fork.of(nodes, top, Cell { x: 0, y: 0, z: 0 }, nodes.depth)
  var cursor = Cursor { nodes, lowest: Fork { ..first, untried: 0 }, waiting: [] }
  cursor.enter(first)
  cursor
}

// Returns none when there are no more.
pub inline fn Cursor.next(edit self) -> Cell? {
  spec tree = (old self).tree()

  claim terminates
  claim @tree() == tree
  claim if result is some(cell) { tree.has(Cube.of(cell, 0)) and @work() < (old self).work() }

  // It passes no cell without handing it out.
  claim every cube: Cube {
    if cube.level == 0 and tree.has(cube) and (old self).is_before(cube) {
      result is some(cell) and (cube == Cube.of(cell, 0) or @is_before(cube))
    }
  }

  while @lowest.untried == 0 {
    invariant @tree() == tree and @work() <= (old self).work() and @skips_nothing_since(old self)
    decreases @work()

    if @waiting.is_empty() { return none }
    @go_down()
  }

  octant = @lowest.take_octant()
  child_of(@lowest.cell, octant)
}

// Goes into the next octant of the last fork that's waiting.
inline fn Cursor.go_down(edit self) {
  proved require @lowest.untried == 0, not @waiting.is_empty()

  claim @tree() == (old self).tree() and @work() < (old self).work()
  claim @skips_nothing_since(old self)

  edit fork = @waiting[@waiting.size - 1]
  inner = fork.split_off(@nodes)
  spec rest = fork
  if fork.untried == 0 { _ = @waiting.pop() }
  proof replaces_the_last_fork(old self, self, rest)
  @enter(inner)
}

inline fn Cursor.enter(edit self, fork: Fork) {
  proved require @lowest.untried == 0, fork.is_in(@tree())

  claim @tree() == (old self).tree() and @work() == (old self).work() + fork.work()
  claim every cube: Cube {
    if (old self).is_before(cube) or fork.leads_to(cube) { @is_before(cube) }
  }

  if fork.child_level == 0 { @lowest = fork } else if fork.untried != 0 { @waiting.push(fork) }
}

inline fn Fork.of(nodes: Nodes, node: Size, cell: Cell, child_level: Level) -> Fork {
  spec tree = nodes.tree()
  spec cube = Cube.of(cell, child_level + 1)

  proved require child_level <= nodes.depth, node == tree.node_of(cube)

  claim result.is_in(tree) and result.child_level == child_level
  claim every inner: Cube {
    if inner.level == 0 and tree.has(inner) and cube.holds(inner) { result.leads_to(inner) }
  } by {
    trees.ancestors_are_occupied(tree, inner, child_level)
  }

  prove every octant in 0..8 {
    has_bit(tree.byte(node), octant) == tree.has(cube.child(octant))
  } by {
    trees.finds_child(tree, cube, octant)
  }

  Fork { node, cell, child_level, untried: nodes.occupied_octants(node) }
}

// Takes the first untried octant, and returns a fork for it.
inline fn Fork.split_off(edit self, nodes: Nodes) -> Fork {
  spec tree = nodes.tree()

  proved require @is_in(tree), @untried != 0, @child_level > 0

  claim @is_in(tree) and @child_level == old @child_level and result.is_in(tree)
  claim @work() + result.work() < (old self).work()
  claim every inner: Cube {
    if inner.level == 0 and tree.has(inner) and (old self).leads_to(inner) {
      @leads_to(inner) or result.leads_to(inner)
    }
  }

  octant = @take_octant()
  Fork.of(nodes, nodes.child(@node, octant), child_of(@cell, octant), @child_level - 1)
}

inline fn Fork.take_octant(edit self) -> Octant {
  proved require @untried != 0

  claim self == Fork { ..old self, untried: @untried }
  claim @work() + (1 << (8 * @child_level)) <= (old self).work()
  claim has_bit(old @untried, result) and every octant in 0..8 {
    has_bit(@untried, octant) == (has_bit(old @untried, octant) and octant != result)
  }

  octant = @untried.trailing_zeros()
  @untried &= @untried - 1
  octant
}
