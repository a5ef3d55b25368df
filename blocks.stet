// Blocks of 16 by 16 by 16 cells, in which the builder keeps a scan.
//
// A block that's being changed is a bitmap. At other times it's packed as the bytes that its nodes
// will have in the tree, and so takes hardly more memory than it will there.

import masks { bitmask_x64 }
import ./bricks { occupied_bytes, packed, unpacked }
import ./nodes { count_bits }

// A block is a cell of this level.
pub const block_level = 4

// Bit n is for the cell whose path within the block is n. So each word is a brick of 4 by 4 by 4
// cells, and its eight bytes are the tree's bytes for the brick's octants.
pub type Bitmap = [u8; 512]

pub const empty_bitmap: Bitmap = [0; 512]

// Bit n of `bricks` is set if the brick whose path within the block is n is occupied.
pub data Block { path: u64, bricks: u64 }

// Some blocks, with their two lowest levels of nodes: a byte for each occupied brick, and one for
// each of its occupied octants.
pub data Packed { blocks: List<Block> = [], bricks: List<u8> = [], leaves: List<u8> = [] }

// Where a block starts in each list of a Packed.
pub data Place { block: Size = 0, brick: Size = 0, leaf: Size = 0 }

pub fn Packed.end(self) -> Place {
  Place { block: @blocks.size, brick: @bricks.size, leaf: @leaves.size }
}

// Returns the place of a later block.
pub simd fn Packed.advance(self, from: Place, block: Size) -> Place {
  brick = from.brick + @blocks[from.block..block].sum(skipped => skipped.bricks.count_ones())
  Place { block, brick, leaf: from.leaf + count_bits(@bricks[from.brick..brick]) }
}

// Starts to bring a block of the usual size into the cache.
pub inline fn Packed.prefetch(self, place: Place) {
  @blocks.prefetch(place.block)
  @bricks.prefetch(place.brick)
  @leaves.prefetch(place.leaf)
  @leaves.prefetch(place.leaf + 64)
}

// Adds another's blocks, from one place up to another.
pub fn Packed.extend(edit self, other: Packed, from: Place, to: Place) {
  @blocks.extend(other.blocks[from.block..to.block])
  @bricks.extend(other.bricks[from.brick..to.brick])
  @leaves.extend(other.leaves[from.leaf..to.leaf])
}

// Adds a block, and leaves its bitmap empty for the next one.
pub simd fn Packed.push(edit self, path: u64, edit bitmap: Bitmap) {
  occupied = bitmask_x64(brick => bitmap.load_le64(8 * brick) != 0)
  var brick = @bricks.size, leaf = @leaves.size, rest = occupied
  @blocks.push(Block { path, bricks: occupied })
  @bricks.grow_by(occupied.count_ones(), 0)
  @leaves.grow_by(8 * occupied.count_ones(), 0)
  while rest != 0 {
    at = 8 * masks.first_set_bit(rest)
    rest = masks.clear_first_set_bit(rest)
    cells = bitmap.load_le64(at)
    bitmap.store_le64(at, 0)
    octants = occupied_bytes(cells)
    @bricks[brick] = octants
    @leaves.store_le64(leaf, packed(cells, octants))
    brick += 1
    leaf += octants.count_ones()
  }

  @leaves.truncate(leaf)
}

// Adds a block's cells to a bitmap, and returns the place of the next block.
pub simd fn Packed.unpack(self, place: Place, edit bitmap: Bitmap) -> Place {
  var brick = place.brick, leaf = place.leaf, rest = @blocks[place.block].bricks
  while rest != 0 {
    at = 8 * masks.first_set_bit(rest)
    rest = masks.clear_first_set_bit(rest)
    octants = @bricks[brick]
    bitmap.store_le64(at, bitmap.load_le64(at) | brick_at(@leaves, leaf, octants))
    brick += 1
    leaf += octants.count_ones()
  }

  Place { block: place.block + 1, brick, leaf }
}

// Returns a brick's cells, given its byte and where its leaves start.
inline fn brick_at(leaves: [u8], first: Size, octants: u8) -> u64 {
  word = if first + 8 <= leaves.size {
    leaves.load_le64(first)
  } else {
    leaves[first..].load_le64_padded()
  }

  unpacked(word, octants)
}
