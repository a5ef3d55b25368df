// What a tree's bytes mean. The claims about building and searching are all stated in these words,
// and proofs/trees.stet has the lemmas about them. Nothing here is compiled.

import ./bits { byte_at, ones_before, ones_below, position_of }
import ./cubes { Cube }

part proofs/trees

// The bytes are laid out as nodes.stet describes.
pub spec data Tree { bytes: List<u8>, depth: Int }

pub const nowhere = -1

pub spec fn Tree.byte(self, node: Int) -> u8 { byte_at(@bytes, node) }

// The k-th set bit stands for node k.
pub spec fn Tree.first_child(self, node: Int) -> Int { 1 + ones_before(@bytes, node) }

pub spec fn Tree.child(self, node: Int, octant: Int) -> Int {
  if not has_bit(@byte(node), octant) { return nowhere }
  @first_child(node) + ones_below(@byte(node), octant)
}

// Follows a cube's octants down from the top. The cells of level 0 get numbers too, after the last
// of the bytes.
pub spec fn Tree.node_of(self, cube: Cube) -> Int {
  opaque

  decreases max(@depth + 1 - cube.level, 0)
  claim result >= nowhere

  if cube.level <= @depth { return @child(@node_of(cube.parent()), cube.octant()) }
  if cube == Cube.first(@depth + 1) { 0 } else { nowhere }
}

// Whether a cube is occupied.
pub spec fn Tree.has(self, cube: Cube) -> Bool { @node_of(cube) != nowhere }

// The first node of a level. Each level ends where the one below it starts.
pub spec fn Tree.start(self, level: Int) -> Int {
  decreases max(@depth + 1 - level, 0)
  claim result >= 0

  if level > @depth { 0 } else { @first_child(@start(level + 1)) }
}

pub spec fn Tree.is_on(self, node: Int, level: Int) -> Bool {
  0 <= level <= @depth + 1 and @start(level) <= node < @start(level - 1)
}

// There's exactly one byte for each occupied cube that's divided, and one for the top.
pub spec fn Tree.is_whole(self) -> Bool {
  opaque
  @depth >= 0
    and @bytes.size == @start(0)
    and @byte(0) <= 1
    and every node in 1..@bytes.size { @bytes[node] != 0 }
}

// Whether a word has a bit for just the occupied cells two levels below a node.
pub spec fn Tree.is_brick_of(self, brick: u64, node: Int) -> Bool {
  opaque
  every octant in 0..8 { byte_of(brick, octant) == @byte(@child(node, octant)) }
}
