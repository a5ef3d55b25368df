// The tree's bytes, and the counting that stands in for links.
//
// A node is an occupied cube that's divided. Its byte has bit n set if its octant n is occupied.
// The nodes are stored a level at a time from the top, and by their paths within a level. So the
// k-th set bit of all the bytes stands for node k, and a node's children follow each other.
//
// Node 0 isn't a cube of the grid. It has the whole grid as its octant 0, so its byte is 1, or 0 if
// nothing was scanned. That way every cell, even the coarsest, is a bit in some byte.

import ./bits { byte_at, ones_before, ones_below }
import ./bricks { count_below, unpacked }
import ./cubes { Cube }
import ./grid { Cell, Depth, Level }
import ./paths { Octant, path_to }
import ./trees { Tree }

part proofs/nodes

pub const top = 0

// The node for the whole grid, unless the tree is empty.
pub const root = 1

// Bits are counted by segments, which are the longest runs of words whose counts fit in a u16.
const segment_bits = 10
const words_per_segment = 1 << segment_bits

// There's a milestone for every 128 nodes.
const stretch_bits = 7

// Nodes adds this many bytes to a tree's, so leave room for them.
pub const padding = 8

pub type Nodes {
  // These are padded with zeros, so that a word can be read from any of them.
  padded: List<u8>,
  size: Size,
  pub readonly depth: Depth,
  // How many cells are occupied at each level.
  pub readonly cell_counts: List<Size>,
  // How many bits are set before each segment, and before each word from the start of its segment.
  // The lowest nodes, which are most of a tree, have no children to find, and so have no entries.
  bits_before_segment: List<Size>,
  bits_before_word: List<u16>,
  // The same counts again, but few enough to stay in the cache. They only guide prefetching, so it
  // does no harm if they wrap.
  milestones: List<u32>,
}
  claim is_padded(@padded, @size)
  claim @tree().is_whole()
  claim counts_cells(@cell_counts, @tree())
  claim @bits_before_word.size == (@tree().start(1) + 7) / 8
  claim counts_bits(@bits_before_segment, @bits_before_word, @padded)

// The bytes, without the padding or anything that was worked out from them.
pub spec fn Nodes.tree(self) -> Tree {
  Tree { bytes: @padded[..min(@size, @padded.size)], depth: @depth }
}

Nodes is Equal

// Returns none unless the bytes are exactly one tree of this depth.
pub fn Nodes.of_bytes(take bytes: List<u8>, depth: Depth) -> Nodes? {
  spec tree = Tree { bytes: old bytes, depth }

  claim never panics
  claim terminates
  claim (result is not none) == tree.is_whole()
  claim if result is some(nodes) { nodes.tree() == tree }

  if bytes.is_empty() or bytes[top] > 1 or bytes[1..].has(0) { return none }

  // Each level has a byte for every bit that's set in the level above.
  var cell_counts = List<Size>.filled(depth + 1, 0)
  var start: Size = 0, end: Size = 1
  for level in reverse 0..depth + 1 {
    invariant start == tree.start(max(level, 1)) and end == tree.start(max(level, 1) - 1)
    invariant cell_counts.size == depth + 1 and start <= bytes.size
    invariant every done in level..depth + 1 {
      cell_counts[done] == tree.start(done - 1) - tree.start(done)
    }

    proof counts_a_level(tree, level)
    cell_counts[level] = count_bits(try bytes.slice(start, end))
    if level > 0 { (start, end) = (end, end + cell_counts[level]) }
  }

  if end != bytes.size { return none }
  bytes.grow_by(padding, 0)

  var bits_before_segment = List<Size>(), bits_before_word = List<u16>()
  bits_before_word.reserve_exact(start.ceil_div(8))
  var milestones = List<u32>()
  milestones.reserve_exact((start >> stretch_bits) + 2)
  var total = 0, segment_total = 0
  for word in 0..start.ceil_div(8) {
    invariant 0
      <= total - segment_total
      <= 64 * ((word + words_per_segment - 1) % words_per_segment + 1)
    invariant total == ones_before(bytes, 8 * word) and bits_before_word.size == word
    invariant word == 0 or bits_before_segment.last() == segment_total

    if word % words_per_segment == 0 {
      bits_before_segment.push(total)
      segment_total = total
    }

    if word % (1 << (stretch_bits - 3)) == 0 { milestones.push(u32.wrap(total)) }
    bits_before_word.push(u16(total - segment_total))
    proof counts_a_word(bytes, word * 8)
    total += bytes.load_le64(word * 8).count_ones()
  }

  milestones.push(u32.wrap(total))
  Nodes {
    padded: bytes,
    size: end,
    depth,
    cell_counts,
    bits_before_segment,
    bits_before_word,
    milestones,
  }
}

pub fn count_bits(bytes: [u8]) -> Size {
  claim never panics
  claim result == ones_before(bytes, bytes.size)

  whole = bytes.size.round_down(8)
  var count = 0
  for word in 0..whole / 8 {
    invariant count == ones_before(bytes, 8 * word)

    proof counts_a_word(bytes, 8 * word)
    count += bytes.load_le64(8 * word).count_ones()
  }

  for at in whole..bytes.size {
    invariant count == ones_before(bytes, at)

    count += bytes[at].count_ones()
  }

  count
}

pub fn Nodes.bytes(self) -> [u8] {
  claim result == @tree().bytes

  @padded[..@size]
}

// The memory that the bytes and their counts take.
pub fn Nodes.memory_size(self) -> Size {
  @padded.size
    + 8 * (@cell_counts.size + @bits_before_segment.size)
    + 2 * @bits_before_word.size
    + 4 * @milestones.size
}

// Returns the first node of a level.
pub fn Nodes.first_on(self, level: Level) -> Size {
  require level <= @depth

  claim never panics
  claim result == @tree().start(level)

  var first: Size = root
  for above in reverse level + 1..@depth + 1 {
    invariant first == @tree().start(above - 1)

    proof trees.levels_are_in_order(@tree(), 0, above - 1)
    first += @cell_counts[above]
  }

  first
}

// Returns a node's byte.
pub inline fn Nodes.occupied_octants(self, node: Int) -> u8 {
  claim result == @tree().byte(node)

  @padded[node]
}

// Returns the node for an occupied octant, by counting the set bits before the octant's own. The
// octant can't be a cell of level 0, which has no node. For an empty one, it's the next node.
pub inline fn Nodes.child(self, node: Int, octant: Octant) -> Int {
  claim result == @tree().first_child(node) + ones_below(@tree().byte(node), octant)

  proof counts_up_to(self, node, octant)
  word = node >> 3
  earlier = count_below(@padded.load_le64(word * 8), (node & 7) * 8 + octant)
  1 + @bits_before_word[word] + earlier + @bits_before_segment[word >> segment_bits]
}

// Returns the node for a node's first occupied octant. The others follow it.
pub inline fn Nodes.first_child(self, node: Int) -> Int {
  claim result == @tree().first_child(node)

  @child(node, 0)
}

// Returns which of the 4 by 4 by 4 cells two levels below a node are occupied. Bit n is for the one
// whose path from the node is n.
pub inline fn Nodes.grandchildren(self, node: Int, first_child: Int) -> u64 {
  claim if first_child == @tree().first_child(node) { @tree().is_brick_of(result, node) }

  brick = unpacked(@padded.load_le64(first_child), @padded[node])
  proof if first_child == @tree().first_child(node) { unpacks_children(self, node, brick) }
  brick
}

// Starts to bring a node into the cache, and if it's asked to, what's needed to find its children.
pub inline fn Nodes.prefetch_one(self, node: Int, with_counts: Bool) {
  @padded.prefetch(node)
  if with_counts { @bits_before_word.prefetch(node >> 3) }
}

// Starts to bring some nodes of one level into the cache, along with their children. Finding those
// exactly would mean waiting for the nodes, so it guesses, and takes a node to have about four.
pub inline fn Nodes.prefetch(self, first: Int, count: Int, children_are_parents: Bool) {
  @padded.prefetch(first)
  @padded.prefetch(first + count)
  @bits_before_word.prefetch(first >> 3)

  stretch = first >> stretch_bits
  (before, after) = (@milestones[stretch], @milestones[stretch + 1])
  along = first & ((1 << stretch_bits) - 1)
  guess = Int(before) + ((Int(after -% before) * along) >> stretch_bits)
  @padded.prefetch(guess - 8)
  @padded.prefetch(guess + 2 * count + 8)
  @padded.prefetch(guess + 4 * count + 24)
  if children_are_parents { @bits_before_word.prefetch((guess + 2 * count) >> 3) }
}

// Whether a cell of the given level is occupied.
internal fn Nodes.has(self, cell: Cell, level: Level) -> Bool {
  require level <= @depth
  proved require max(cell.x, max(cell.y, cell.z)) < 1 << (@depth - level)

  spec cube = Cube.of(cell, level)

  claim never panics
  claim result == @tree().has(cube)

  proof trees.finds_root(@tree())
  proof cubes.ancestors_are_shifts(cube, @depth - level + 1)
  path = path_to(cell)
  var node: Size = top
  for steps_left in reverse 0..@depth - level + 1 {
    invariant @tree().has(cube.at_level(level + steps_left))
    invariant if steps_left > 0 { node == @tree().node_of(cube.at_level(level + steps_left)) }

    octant = Int((path >> (3 * steps_left)) & 7)
    proof takes_a_step(@tree(), cell, level, steps_left)
    proof trees.cube_has_a_node(@tree(), cube.at_level(level + steps_left + 1))
    proof trees.has_a_byte(@tree(), node, level + steps_left + 1)
    if (@occupied_octants(node) >> octant) & 1 == 0 { return false }
    if steps_left > 0 { node = @child(node, octant) }
  }

  true
}
