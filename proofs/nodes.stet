// Why the running counts of bits lead to the right children.

part of nodes

spec fn is_padded(padded: [u8], size: Int) -> Bool {
  0 <= size and padded.size == size + padding and every at in size..padded.size { padded[at] == 0 }
}

pub spec fn counts_cells(counts: [Size], tree: Tree) -> Bool {
  counts.size == tree.depth + 1
    and every level in 0..counts.size { counts[level] == tree.start(level - 1) - tree.start(level) }
}

spec fn counts_bits(before_segment: [Size], before_word: [u16], bytes: [u8]) -> Bool {
  before_segment.size == (before_word.size + words_per_segment - 1) / words_per_segment
    and every word in 0..before_word.size {
      before_segment[word / words_per_segment] + before_word[word] == ones_before(bytes, 8 * word)
    }
}

proof fn counts_a_word(bytes: [u8], at: Int) {
  require 0 <= at, at + 8 <= bytes.size

  claim bytes.load_le64(at).count_ones() == ones_before(bytes, at + 8) - ones_before(bytes, at)

  bits.counts_a_loaded_word(bytes, at, 8)
}

proof fn counts_a_level(tree: Tree, level: Int) {
  require 0 <= level <= tree.depth

  spec (start, end) = (tree.start(level + 1), tree.start(level))

  claim start <= end <= tree.start(0)
  claim if end <= tree.bytes.size {
    end + ones_before(tree.bytes[start..end], end - start) == tree.start(level - 1)
  }

  trees.levels_are_in_order(tree, 0, level)
}

proof fn counts_up_to(nodes: Nodes, node: Int, octant: Octant) {
  spec tree = nodes.tree()
  spec word = node / 8

  claim if 0 <= node and word < nodes.bits_before_word.size and word * 8 + 8 <= nodes.padded.size {
    ones_below(nodes.padded.load_le64(word * 8), node % 8 * 8 + octant)
        + nodes.bits_before_segment[word / words_per_segment]
        + nodes.bits_before_word[word]
      == ones_before(tree.bytes, node) + ones_below(tree.byte(node), octant)
  }

  if 0 <= node and word * 8 + 8 <= nodes.padded.size {
    spec loaded = nodes.padded.load_le64(word * 8)
    bits.counts_by_bytes(loaded, node % 8, octant)
    bits.counts_a_loaded_word(nodes.padded, word * 8, node % 8)
    loaded_word_has_bytes(nodes.padded, word * 8)
  }
}

proof fn unpacks_children(nodes: Nodes, node: Int, brick: u64) {
  spec tree = nodes.tree()
  spec (first, byte) = (tree.first_child(node), tree.byte(node))

  require first + 8 <= nodes.padded.size
  require every octant in 0..8 {
    byte_of(brick, octant)
      == if has_bit(byte, octant) {
        byte_of(nodes.padded.load_le64(first), ones_below(byte, octant))
      } else {
        0
      }
  }

  claim tree.is_brick_of(brick, node)
}

// A step of a cell's path leads from one of its ancestors to the next.
proof fn takes_a_step(tree: Tree, cell: Cell, level: Level, steps_left: Level) {
  require level + steps_left <= tree.depth

  spec cube = Cube.of(cell, level)
  spec next = cube.at_level(level + steps_left)
  spec octant = Int((path_to(cell) >> (3 * steps_left)) & 7)

  claim tree.node_of(next)
    == tree.child(tree.node_of(cube.at_level(level + steps_left + 1)), octant)
  claim if tree.has(cube) { tree.has(next) }

  cubes.ancestors_are_shifts(cube, steps_left)
  prove octant
    == ((cell.x >> steps_left) & 1)
      + 2 * ((cell.y >> steps_left) & 1)
      + 4 * ((cell.z >> steps_left) & 1) by bits
  prove octant == next.octant()
  if tree.has(cube) { trees.ancestors_are_occupied(tree, cube, level + steps_left) }
}
