// Blocks of 16 by 16 by 16 cells, in which the builder keeps a scan.
//
// A block that's being changed is a bitmap. At other times it's packed as the bytes that its nodes
// will have in the tree, and so takes hardly more memory than it will there.

import masks { bitmask_x64 }
import ./bits { is_rest_of, nth_one, ones_before, ones_below }
import ./bricks { occupied_bytes, packed, unpacked }
import ./nodes { count_bits }
import ./rows { is_row, paths_in }

part proofs/blocks

// A block is a cell of this level.
pub const block_level = 4

// Bit n is for the cell whose path within the block is n. So each word is a brick of 4 by 4 by 4
// cells, and its eight bytes are the tree's bytes for the brick's octants.
pub type Bitmap = [u8; 512]

pub const empty_bitmap: Bitmap = [0; 512]

// Bit n of `bricks` is set if the brick whose path within the block is n is occupied.
pub data Block { path: u64, bricks: u64 }

// Some blocks, with their two lowest levels of nodes: a byte for each occupied brick, and one for
// each of its occupied octants.
pub type Packed {
  pub readonly blocks: List<Block> = [],
  pub readonly bricks: List<u8> = [],
  pub readonly leaves: List<u8> = [],
  // The same blocks as bitmaps.
  pub readonly content: ProofOnly<List<Unpacked>> = proof_only([]),
}
  claim are_blocks_of(@blocks, @content)
  claim @bricks == row_of(@content, 1) and @leaves == row_of(@content, 0)

pub fn Packed.new() -> Packed {
  claim result.content.size == 0

  Packed {}
}

// Makes room for another's blocks, and for some new blocks of wall.
pub fn Packed.reserve_for(edit self, other: Packed, new_blocks: Int) {
  claim @content == old @content

  @blocks.reserve_exact(other.blocks.size + new_blocks)
  @bricks.reserve_exact(other.bricks.size + 32 * new_blocks)
  @leaves.reserve_exact(other.leaves.size + 128 * new_blocks + 512)
}

pub fn Packed.shrink_to_fit(edit self) {
  claim @content == old @content

  @blocks.shrink_to_fit()
  @bricks.shrink_to_fit()
  @leaves.shrink_to_fit()
}

// Where a block starts in each list of a Packed.
pub data Place { block: Size = 0, brick: Size = 0, leaf: Size = 0 }

pub fn Packed.end(self) -> Place {
  claim result.block == @content.size and result.is_in(@content)

  Place { block: @blocks.size, brick: @bricks.size, leaf: @leaves.size }
}

// Returns the place of a later block.
pub simd fn Packed.advance(self, from: Place, block: Size) -> Place {
  claim result.block == block and from.block <= block <= @content.size
  claim if from.is_in(@content) { result.is_in(@content) }

  proof if from.block <= block <= @content.size { skips_blocks(self, from.block, block) }
  brick = from.brick + @blocks[from.block..block].sum(skipped => skipped.bricks.count_ones())
  Place { block, brick, leaf: from.leaf + count_bits(@bricks[from.brick..brick]) }
}

// Starts to bring a block of the usual size into the cache.
pub inline fn Packed.prefetch(self, place: Place) {
  @blocks.prefetch(place.block)
  @bricks.prefetch(place.brick)
  @leaves.prefetch(place.leaf)
  @leaves.prefetch(place.leaf + 64)
}

// Adds another's blocks, from one place up to another.
internal fn Packed.extend(edit self, other: Packed, from: Place, to: Place) {
  proved require from.is_in(other.content), to.is_in(other.content), from.block <= to.block

  claim @content == old @content + other.content[from.block..to.block]

  spec added = other.content[from.block..to.block]
  proof skips_blocks(other, from.block, to.block)
  proof rows_join(@content, added)
  @content = proof_only(@content + added)
  @blocks.extend(other.blocks[from.block..to.block])
  @bricks.extend(other.bricks[from.brick..to.brick])
  @leaves.extend(other.leaves[from.leaf..to.leaf])
}

// Adds a block, and leaves its bitmap empty for the next one.
internal simd fn Packed.push(edit self, path: u64, edit bitmap: Bitmap) {
  proved require path < block_count, not is_blank(bitmap)

  claim terminates
  claim @content == old @content + [Unpacked { path, bitmap: old bitmap }] and is_blank(bitmap)

  spec added = Unpacked { path, bitmap }
  occupied = occupied_bricks(bitmap)
  proof is_a_block(added, occupied)
  proof rows_join(@content, [added])
  @content = proof_only(@content + [added])
  @blocks.push(Block { path, bricks: occupied })
  move_bricks(edit bitmap, occupied, edit @bricks, edit @leaves)
}

inline fn occupied_bricks(bitmap: Bitmap) -> u64 {
  claim are_bricks_of(result, bitmap)

  prove every brick in 0..64 {
    (bitmap.load_le64(8 * brick) != 0) == (dense(bitmap, 1)[brick] != 0)
  } by {
    summarizes_a_word(bitmap, brick)
  }

  bitmask_x64(brick => bitmap.load_le64(8 * brick) != 0)
}

inline fn move_bricks(
  edit bitmap: Bitmap,
  occupied: u64,
  edit bricks: List<u8>,
  edit leaves: List<u8>,
) {
  spec whole = old bitmap

  proved require are_bricks_of(occupied, bitmap)

  claim terminates
  claim is_blank(bitmap)
  claim bricks == old bricks + row_in(whole, 1) and leaves == old leaves + row_in(whole, 0)

  spec (all_bricks, all_leaves) = (bricks + row_in(whole, 1), leaves + row_in(whole, 0))
  var brick = bricks.size, leaf = leaves.size, rest = occupied
  bricks.grow_by(occupied.count_ones(), 0)
  leaves.grow_by(8 * occupied.count_ones(), 0)
  proof starts_on_bricks(whole, occupied)
  while rest != 0 {
    spec next = masks.first_set_bit(rest)

    invariant is_rest_of(rest, occupied)
    invariant every i in 0..512 {
      bitmap[i] == if i < 8 * next { 0 } else { whole[i] }
    }

    invariant brick == old bricks.size + bricks_before(whole, next)
      and bricks.size == all_bricks.size
    invariant leaf == old leaves.size + leaves_before(whole, next)
    invariant start_alike(bricks, all_bricks, brick) and start_alike(leaves, all_leaves, leaf)

    proof takes_a_brick(whole, occupied, rest)
    at = 8 * masks.first_set_bit(rest)
    rest = masks.clear_first_set_bit(rest)
    cells = take_word(edit bitmap, at)
    octants = occupied_bytes(cells)
    proof bits.same_bits_make_same_byte(octants, dense(whole, 1)[at / 8])
    bricks[brick] = octants
    put_leaves(edit leaves, leaf, cells, octants)
    brick += 1
    leaf += octants.count_ones()
  }

  leaves.truncate(leaf)
}

inline fn take_word(edit bitmap: Bitmap, at: Int) -> u64 {
  claim 0 <= at <= 504 and every k in 0..8 { byte_of(result, k) == (old bitmap)[at + k] }
  claim every i in 0..512 {
    bitmap[i] == if at <= i < at + 8 { 0 } else { (old bitmap)[i] }
  }

  word = bitmap.load_le64(at)
  bitmap.store_le64(at, 0)
  word
}

// Writes a brick's leaves, and may write over the next few bytes too.
inline fn put_leaves(edit leaves: [u8], first: Size, cells: u64, octants: u8) {
  claim first + 8 <= leaves.size and every i in 0..first { leaves[i] == (old leaves)[i] }
  claim every i in first..first + octants.count_ones() {
    octant = nth_one(octants, i - first)
    octant < 8
      and has_bit(octants, octant)
      and ones_below(octants, octant) == i - first
      and leaves[i] == byte_of(cells, octant)
  }

  word = packed(cells, octants)
  leaves.store_le64(first, word)
}

// Adds a block's cells to a bitmap, and returns the place of the next block.
internal simd fn Packed.unpack(self, place: Place, edit bitmap: Bitmap) -> Place {
  proved require place.is_in(@content), place.block < @content.size

  spec whole = @content[place.block].bitmap

  claim terminates
  claim result.block == place.block + 1 and result.is_in(@content)
  claim every path in 0..4096 {
    has_cell(bitmap, path) == (has_cell(old bitmap, path) or has_cell(whole, path))
  }

  occupied = @blocks[place.block].bricks
  var brick = place.brick, leaf = place.leaf, rest = occupied
  proof finds_a_block(self, place)
  proof starts_on_bricks(whole, occupied)
  while rest != 0 {
    spec next = masks.first_set_bit(rest)

    invariant every i in 0..512 {
      bitmap[i] == if i < 8 * next { (old bitmap)[i] | whole[i] } else { (old bitmap)[i] }
    }

    invariant brick == place.brick + bricks_before(whole, next)
    invariant leaf == place.leaf + leaves_before(whole, next)

    proof takes_a_brick(whole, occupied, rest)
    at = 8 * masks.first_set_bit(rest)
    rest = masks.clear_first_set_bit(rest)
    octants = @bricks[brick]
    cells = brick_at(@leaves, leaf, octants)
    prove every octant in 0..8 { byte_of(cells, octant) == whole[at + octant] }
    add_word(edit bitmap, at, cells)
    brick += 1
    leaf += octants.count_ones()
  }

  Place { block: place.block + 1, brick, leaf }
}

inline fn add_word(edit bitmap: Bitmap, at: Int, word: u64) {
  claim every i in 0..512 {
    bitmap[i]
      == if at <= i < at + 8 { (old bitmap)[i] | byte_of(word, i - at) } else { (old bitmap)[i] }
  }

  before = bitmap.load_le64(at)
  proof loaded_word_has_bytes(bitmap, at)
  bitmap.store_le64(at, before | word)
  prove every i in at..at + 8 { bitmap[i] == byte_of(before | word, i - at) }
  prove every k in 0..8 {
    byte_of(before | word, k) == byte_of(before, k) | byte_of(word, k)
  }
}

// Returns a brick's cells, given its byte and where its leaves start.
inline fn brick_at(leaves: [u8], first: Size, octants: u8) -> u64 {
  claim every octant in 0..8 {
    byte_of(result, octant)
      == if has_bit(octants, octant) {
        leaves.get(first + ones_below(octants, octant)) else 0
      } else {
        0
      }
  }

  proof if first + 8 <= leaves.size { loaded_word_has_bytes(leaves, first) }
  word = if first + 8 <= leaves.size {
    leaves.load_le64(first)
  } else {
    leaves[first..].load_le64_padded()
  }

  unpacked(word, octants)
}
