// A brick is 4 by 4 by 4 cells of any level, as one word.
//
// Bit n is for the cell whose path within the brick is n. So its eight bytes are the tree's bytes
// for its octants, except that the tree leaves out the ones that are 0. These functions are for a
// `simd fn` to call, where each takes a few instructions.

import masks { bitmask_x16 }
import ./bits { ones_below }
import ./cubes { Cube }
import ./paths { Octant }

// For each axis, and each cell of a brick, the cell's index along that axis.
pub const indexes: [[u8; 64]; 3] = [indexes_along(0), indexes_along(1), indexes_along(2)]

fn indexes_along(axis: Int) -> [u8; 64] {
  var all = [u8(0); 64]
  for path, edit index in all {
    index = u8(((path >> axis) & 1) + 2 * ((path >> (axis + 3)) & 1))
  }

  all
}

pub proof fn indexes_follow_paths(path: Int) {
  require 0 <= path < 64

  claim indexes[0][path] == 2 * (path / 8 % 2) + path % 2
  claim indexes[1][path] == 2 * (path / 16 % 2) + path / 2 % 2
  claim indexes[2][path] == 2 * (path / 32) + path / 4 % 2
}

pub proof fn indexes_place_cells(cube: Cube, axis: Int, path: Int) {
  require 0 <= axis < 3, 0 <= path < 64

  claim cube.grandchild(path).along(axis) == 4 * cube.along(axis) + indexes[axis][path]
  claim indexes[axis][path] < 4

  indexes_follow_paths(path)
}

// How many of a word's bits are set below a position. The tree stores a brick's occupied cells one
// after another, so this is how far a cell's node is past the first of them.
pub inline fn count_below(word: u64, position: Int) -> Int {
  claim result == ones_below(word, position)

  earlier = word & ((u64(1) << position) - 1)
  proof bits.mask_counts_ones(word, position)
  earlier.count_ones()
}

// Closes up a brick's empty octants, given which are occupied.
pub inline fn packed(brick: u64, octants: u8) -> u64 {
  claim every octant in 0..8 {
    if has_bit(octants, octant) {
      byte_of(result, ones_below(octants, octant)) == byte_of(brick, octant)
    }
  } by {
    orders_count_bits(octants, octant)
  }

  shuffled(brick, packing[octants])
}

// Returns the brick whose occupied octants are a word's first bytes.
pub inline fn unpacked(word: u64, octants: u8) -> u64 {
  claim every octant in 0..8 {
    byte_of(result, octant)
      == if has_bit(octants, octant) { byte_of(word, ones_below(octants, octant)) } else { 0 }
  } by {
    orders_count_bits(octants, octant)
  }

  shuffled(word, unpacking[octants])
}

// Reflects a brick in the axes whose bits are set in `mirror`.
pub inline fn mirrored(brick: u64, mirror: Octant) -> u64 {
  claim every path in 0..64 { has_bit(result, path) == has_bit(brick, path ^ (9 * mirror)) }

  reflection = reflections[mirror]
  bytes = widened(brick)
  var moved = [u8(0); 16], flipped = [u8(0); 16]
  for k in 0..16 { moved[k] = bytes[reflection.order[k] & 15] }
  for k in 0..16 {
    flipped[k] = reflection.low[moved[k] & 15] | reflection.high[moved[k] >> 4]
  }

  flipped.load_le64(0)
}

// Returns where `mirrored` moves a cell to, or moves it from. A path in a brick is two octants of
// three bits each, and multiplying by 0b001_001 repeats the mirror for both.
pub inline fn mirrored_path(path: Int, mirror: Octant) -> Int { path ^ (0b001_001 * mirror) }

// Where each byte comes from, and what each value of its low and its high four bits becomes.
data Reflection { order: [u8; 16], low: [u8; 16], high: [u8; 16] }

const reflections = all_reflections()

fn all_reflections() -> [Reflection; 8] {
  var all = [Reflection { order: [8; 16], low: [0; 16], high: [0; 16] }; 8]
  for mirror, edit reflection in all {
    for octant in 0..8 { reflection.order[octant] = u8(octant ^ mirror) }
    for bits in 0..16 {
      for octant in 0..4 {
        bit = u8((bits >> octant) & 1)
        reflection.low[bits] |= bit << (octant ^ mirror)
        reflection.high[bits] |= bit << ((octant + 4) ^ mirror)
      }
    }
  }

  all
}

// Returns a bit for each byte that isn't 0.
pub inline fn occupied_bytes(word: u64) -> u8 {
  claim every octant in 0..8 { has_bit(result, octant) == (byte_of(word, octant) != 0) }

  bytes = widened(word)
  u8.wrap(bitmask_x16(k => bytes[k] != 0))
}

// Byte k of the result is byte `order[k]` of the word, or 0 if that's 8.
inline fn shuffled(word: u64, order: [u8; 16]) -> u64 {
  claim every k in 0..8 {
    if order[k] <= 8 {
      byte_of(result, k) == if order[k] == 8 { 0 } else { byte_of(word, order[k]) }
    }
  }

  bytes = widened(word)
  var moved = [u8(0); 16]
  for k in 0..16 { moved[k] = bytes[order[k] & 15] }
  moved.load_le64(0)
}

// The smallest vector has 16 bytes.
pub inline fn widened(word: u64) -> [u8; 16] {
  low = word.le_bytes()
  var bytes = [u8(0); 16]
  for k in 0..8 { bytes[k] = low[k] }
  bytes
}

// For each node's byte, the orders that close up its empty octants, and that put them back.
const packing = orders(true)
const unpacking = orders(false)

proof fn orders_count_bits(octants: u8, octant: Octant) {
  claim if has_bit(octants, octant) {
    unpacking[octants][octant] == ones_below(octants, octant)
      and packing[octants][ones_below(octants, octant)] == octant
  } else {
    unpacking[octants][octant] == 8
  }

  bits.mask_counts_ones(octants, octant)
}

fn orders(is_packing: Bool) -> [[u8; 16]; 256] {
  var all = [[u8(8); 16]; 256]
  for byte, edit order in all {
    var count = 0
    for octant in 0..8 {
      if (byte >> octant) & 1 == 0 { continue }
      if is_packing { order[count] = u8(octant) } else { order[octant] = u8(count) }
      count += 1
    }
  }

  all
}
