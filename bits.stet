// Words and lemmas for claims about counting bits. Nothing here is compiled.

import masks { clear_first_set_bit, first_set_bit }

// How many of a word's bits are set below a position.
pub spec fn ones_below(word: u64, position: Int) -> Int {
  decreases max(position, 0)
  claim 0 <= result <= max(position, 0)

  if position <= 0 {
    0
  } else {
    ones_below(word, position - 1) + Int(has_bit(word, position - 1))
  }
}

pub proof fn mask_counts_ones(word: u64, position: Int) {
  require 0 <= position < 64
  decreases position

  claim (word & ((u64(1) << position) - 1)).count_ones() == ones_below(word, position)

  if position > 0 {
    mask_counts_ones(word, position - 1)
    prove (word & ((u64(1) << position) - 1)).count_ones()
      == (word & ((u64(1) << (position - 1)) - 1)).count_ones()
        + Int(has_bit(word, position - 1)) by bits
  }
}

pub proof fn counts_all_ones(word: u64) { claim word.count_ones() == ones_below(word, 64) }

pub proof fn counts_ones_of_byte(byte: u8) { claim byte.count_ones() == ones_below(byte, 8) }

pub proof fn ones_grow(word: u64, low: Int, high: Int) {
  require 0 <= low <= high
  decreases high

  claim ones_below(word, low) <= ones_below(word, high)
  claim if low < high and has_bit(word, low) { ones_below(word, low) < ones_below(word, high) }
  claim if every k in low..high { not has_bit(word, k) } {
    ones_below(word, low) == ones_below(word, high)
  }

  if low < high { ones_grow(word, low, high - 1) }
}

// The set bit, up to `limit`, that has `count` others below it.
pub spec fn position_of(word: u64, count: Int, limit: Int) -> Int {
  decreases max(limit, 0)
  claim 0 <= result <= max(limit, 0)
  claim if 0 <= count < ones_below(word, limit + 1) {
    has_bit(word, result) and ones_below(word, result) == count
  }

  if limit <= 0 { return 0 }
  if ones_below(word, limit) <= count { limit } else { position_of(word, count, limit - 1) }
}

pub spec fn nth_one(word: u64, count: Int) -> Int {
  opaque

  claim 0 <= result < 64
  claim if 0 <= count < ones_below(word, 64) {
    has_bit(word, result) and ones_below(word, result) == count
  }

  position_of(word, count, 63)
}

pub proof fn is_the_nth_one(word: u64, position: Int) {
  require has_bit(word, position)

  spec count = ones_below(word, position)

  claim nth_one(word, count) == position and count < ones_below(word, 64)

  ones_grow(word, min(position, nth_one(word, count)), max(position, nth_one(word, count)))
}

pub proof fn and_keeps_common_bits(a: u64, b: u64, bit: Int) {
  claim has_bit(a & b, bit) == (has_bit(a, bit) and has_bit(b, bit))
  claim if has_bit(a & b, bit) { a & b != 0 }
}

pub proof fn bit_is_in_byte(word: u64, byte: Int, bit: Int) {
  require 0 <= byte < 8, 0 <= bit < 8

  claim has_bit(word, 8 * byte + bit) == has_bit(byte_of(word, byte), bit) by bits
}

pub proof fn counts_by_bytes(word: u64, byte: Int, bit: Int) {
  require 0 <= byte < 8, 0 <= bit <= 8
  decreases bit

  claim ones_below(word, 8 * byte + bit)
    == ones_below(word, 8 * byte) + ones_below(byte_of(word, byte), bit)

  if bit > 0 {
    counts_by_bytes(word, byte, bit - 1)
    bit_is_in_byte(word, byte, bit - 1)
  }
}

// How many bits are set in the bytes before a position.
pub spec fn ones_before(bytes: [u8], position: Int) -> Int {
  decreases max(position, 0)
  claim 0 <= result <= 8 * max(position, 0)

  if position <= 0 { return 0 }
  ones_before(bytes, position - 1) + byte_at(bytes, position - 1).count_ones()
}

pub spec fn byte_at(bytes: [u8], position: Int) -> u8 {
  if 0 <= position < bytes.size { bytes[position] } else { 0 }
}

pub proof fn ones_before_grow(bytes: [u8], low: Int, high: Int) {
  require low <= high
  decreases high - low

  claim ones_before(bytes, low) <= ones_before(bytes, high)
  claim ones_before(bytes, high) <= ones_before(bytes, low) + 8 * (high - low)

  if low < high { ones_before_grow(bytes, low, high - 1) }
}

// A run of bytes has as many bits set wherever it's put.
pub proof fn counts_a_copy(bytes: [u8], start: Int, other: [u8], other_start: Int, count: Int) {
  require start >= 0, other_start >= 0, count >= 0
  require every i in start..start + count {
    byte_at(bytes, i) == byte_at(other, i - start + other_start)
  }

  decreases count

  claim ones_before(bytes, start + count) - ones_before(bytes, start)
    == ones_before(other, other_start + count) - ones_before(other, other_start)

  if count > 0 { counts_a_copy(bytes, start, other, other_start, count - 1) }
}

pub proof fn counts_a_loaded_word(bytes: [u8], at: Int, count: Int) {
  require 0 <= at, at + 8 <= bytes.size, 0 <= count <= 8
  decreases count

  claim ones_below(bytes.load_le64(at), 8 * count)
    == ones_before(bytes, at + count) - ones_before(bytes, at)

  if count > 0 {
    counts_a_loaded_word(bytes, at, count - 1)
    counts_by_bytes(bytes.load_le64(at), count - 1, 8)
    loaded_word_has_bytes(bytes, at)
    counts_ones_of_byte(bytes[at + count - 1])
  }
}

// Whether `rest` is what's left of a word, in a loop that takes its set bits from the lowest up.
pub spec fn is_rest_of(rest: u64, word: u64) -> Bool {
  opaque
  every k in first_set_bit(rest)..64 { has_bit(rest, k) == has_bit(word, k) }
}

pub proof fn starts_on_bits(word: u64) {
  claim is_rest_of(word, word) and ones_below(word, first_set_bit(word)) == 0
  claim every k in 0..first_set_bit(word) { not has_bit(word, k) }

  ones_grow(word, 0, first_set_bit(word))
}

pub proof fn takes_a_bit(rest: u64, word: u64) {
  require is_rest_of(rest, word), rest != 0

  spec taken = first_set_bit(rest)
  spec next = first_set_bit(clear_first_set_bit(rest))

  claim taken < next and has_bit(word, taken) and is_rest_of(clear_first_set_bit(rest), word)
  claim every k in taken + 1..next { not has_bit(word, k) }
  claim ones_below(word, next) == ones_below(word, taken) + 1

  ones_grow(word, taken + 1, max(next, taken + 1))
}

pub proof fn takes_an_octant(octants: u8) {
  require octants != 0

  spec taken = octants.trailing_zeros()

  claim taken < 8 and has_bit(octants, taken) and every k in 0..taken { not has_bit(octants, k) }
  claim every k in 0..8 {
    has_bit(octants & u8(octants - 1), k) == (has_bit(octants, k) and k != taken)
  }
}

pub proof fn same_bits_count_the_same(a: u64, b: u64, position: Int) {
  require every k in 0..position { has_bit(a, k) == has_bit(b, k) }
  decreases max(position, 0)

  claim ones_below(a, position) == ones_below(b, position)

  if position > 0 { same_bits_count_the_same(a, b, position - 1) }
}

pub proof fn same_bits_make_same_byte(a: u8, b: u8) {
  claim (a == b) == every k in 0..8 { has_bit(a, k) == has_bit(b, k) } by bits
}
