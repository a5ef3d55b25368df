// The tree's bytes, and the counting that stands in for links.
//
// A node is an occupied cube that's divided. Its byte has bit n set if its octant n is occupied.
// The nodes are stored a level at a time from the top, and by their paths within a level. So the
// k-th set bit of all the bytes stands for node k, and a node's children follow each other.
//
// Node 0 isn't a cube of the grid. It has the whole grid as its octant 0, so its byte is 1, or 0 if
// nothing was scanned. That way every cell, even the coarsest, is a bit in some byte.

import ./grid { Cell, Depth, Level }
import ./paths { Octant, path_to }

pub const top = 0

// The node for the whole grid, unless the tree is empty.
pub const root = 1

// This is the most for which a count within a block fits in a u16.
const words_per_block = 1024

pub type Nodes {
  // These are padded with zeros to a whole number of 8-byte words.
  padded: List<u8>,
  size: Size,
  pub readonly depth: Depth,
  // How many cells are occupied at each level.
  pub readonly cell_counts: List<Size>,
  // How many bits are set before each block, and before each word from the start of its block. The
  // lowest nodes, which are most of a tree, have no children to find, and so have no entries.
  bits_before_block: List<Size>,
  bits_before_word: List<u16>,
}

Nodes is Equal

// Returns none unless the bytes are exactly one tree of this depth.
pub fn Nodes.of_bytes(take bytes: List<u8>, depth: Depth) -> Nodes? {
  if bytes.is_empty() or bytes[top] > 1 or bytes[1..].has(0) { return none }

  // Each level has a byte for every bit that's set in the level above.
  var cell_counts = List<Size>.filled(depth + 1, 0)
  var start: Size = 0, end: Size = 1
  for level in reverse 0..=depth {
    cell_counts[level] = count_bits(try bytes.slice(start, end))
    if level > 0 { (start, end) = (end, end + cell_counts[level]) }
  }

  if end != bytes.size { return none }
  bytes.grow_to(end.round_up(8), 0)

  var bits_before_block = List<Size>(), bits_before_word = List<u16>()
  bits_before_word.reserve_exact(start.ceil_div(8))
  var total = 0, block_total = 0
  for word in 0..start.ceil_div(8) {
    invariant 0 <= total - block_total <= 64 * ((word + words_per_block - 1) % words_per_block + 1)
    invariant 0 <= block_total and total <= 64 * word

    if word % words_per_block == 0 {
      bits_before_block.push(total)
      block_total = total
    }

    bits_before_word.push(u16(total - block_total))
    total += bytes.load_le64(word * 8).count_ones()
  }

  Nodes { padded: bytes, size: end, depth, cell_counts, bits_before_block, bits_before_word }
}

pub fn count_bits(bytes: [u8]) -> Size {
  claim result <= 8 * bytes.size

  whole = bytes.size.round_down(8)
  var count = bytes[whole..].sum(byte => byte.count_ones())
  for at in 0..whole by 8 { count += bytes.load_le64(at).count_ones() }
  count
}

pub fn Nodes.bytes(self) -> [u8] { @padded[..@size] }

// The memory that the bytes and their counts take.
pub fn Nodes.memory_size(self) -> Size {
  @padded.size + 8 * (@cell_counts.size + @bits_before_block.size) + 2 * @bits_before_word.size
}

// Returns a node's byte.
pub inline fn Nodes.occupied_octants(self, node: Size) -> u8 { @padded[node] }

// Returns the node for an occupied octant. The octant can't be a cell of level 0, which has none.
pub inline fn Nodes.child(self, node: Size, octant: Octant) -> Size {
  word = node / 8
  earlier = @padded.load_le64(word * 8) & ((u64(1) << (node % 8 * 8 + octant)) - 1)
  1 + @bits_before_block[word / words_per_block] + @bits_before_word[word] + earlier.count_ones()
}

// Whether a cell of the given level is occupied.
pub fn Nodes.has(self, cell: Cell, level: Level) -> Bool {
  require level <= @depth

  path = path_to(cell)
  var node: Size = top
  for steps_left in reverse 0..=@depth - level {
    octant = Int((path >> (3 * steps_left)) & 7)
    if (@occupied_octants(node) >> octant) & 1 == 0 { return false }
    if steps_left > 0 { node = @child(node, octant) }
  }

  true
}
