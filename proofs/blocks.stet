// What packed blocks hold, and why packing and unpacking lose nothing.

part of blocks

// How many blocks the largest grid has.
pub const block_count = 1 << 51

pub spec data Unpacked { path: Int, bitmap: Bitmap }

pub spec fn has_cell(bitmap: Bitmap, path: Int) -> Bool {
  opaque
  0 <= path < 4096 and has_bit(bitmap[path / 8], path % 8)
}

pub spec fn is_blank(bitmap: Bitmap) -> Bool {
  opaque
  every path in 0..4096 { not has_cell(bitmap, path) }
}

// Whether a block has the cell of level 0 with this path from the root.
pub spec fn Unpacked.has(self, cell: u64) -> Bool {
  cell / 4096 == @path and has_cell(@bitmap, cell % 4096)
}

// Whether any of some blocks has it.
pub spec fn holds(content: [Unpacked], cell: u64) -> Bool {
  opaque

  claim if content.size == 0 { not result }

  any block in content { block.has(cell) }
}

// A bit for each byte that isn't 0.
spec fn summary(bytes: [u8]) -> [u8] {
  opaque

  claim result.size == bytes.size / 8

  range_list(0, bytes.size / 8).map(at => occupied_bytes(bytes.le64(8 * at) else 0))
}

// A block's bytes whose bits stand for the cells of a level from 0 to 3, with those that are 0.
pub spec fn dense(bitmap: Bitmap, level: Int) -> [u8] {
  decreases max(level, 0)
  claim if 0 <= level <= 3 {
    result.size
      == if level == 0 { 512 } else if level == 1 { 64 } else if level == 2 { 8 } else { 1 }
  }

  if level <= 0 { bitmap } else { summary(dense(bitmap, level - 1)) }
}

// The bytes before `end` that aren't 0.
pub spec fn squeezed(bytes: [u8], end: Int) -> [u8] {
  opaque

  decreases max(end, 0)
  claim result.size <= max(end, 0)

  if end <= 0 or end > bytes.size { return [] }
  if bytes[end - 1] == 0 {
    squeezed(bytes, end - 1)
  } else {
    squeezed(bytes, end - 1) + [bytes[end - 1]]
  }
}

pub spec fn row_in(bitmap: Bitmap, level: Int) -> [u8] {
  squeezed(dense(bitmap, level), dense(bitmap, level).size)
}

pub spec fn row_of(content: [Unpacked], level: Int) -> [u8] {
  opaque

  claim if content.size == 0 { result.size == 0 }
  claim if content.size == 1 { result == row_in(content[0].bitmap, level) }

  content.flat_map(block => row_in(block.bitmap, level))
}

pub spec fn are_bricks_of(occupied: u64, bitmap: Bitmap) -> Bool {
  opaque
  every brick in 0..64 { has_bit(occupied, brick) == (dense(bitmap, 1)[brick] != 0) }
}

pub spec fn Block.is_for(self, block: Unpacked) -> Bool {
  @path == block.path
    and @path < block_count
    and @bricks != 0
    and not is_blank(block.bitmap)
    and are_bricks_of(@bricks, block.bitmap)
}

pub spec fn are_blocks_of(all: [Block], content: [Unpacked]) -> Bool {
  all.size == content.size and every at in 0..all.size { all[at].is_for(content[at]) }
}

pub spec fn Place.is_in(self, content: [Unpacked]) -> Bool {
  @block <= content.size
    and @brick == row_of(content[..@block], 1).size
    and @leaf == row_of(content[..@block], 0).size
}

spec fn bricks_before(bitmap: Bitmap, brick: Int) -> Int { squeezed(dense(bitmap, 1), brick).size }
spec fn leaves_before(bitmap: Bitmap, brick: Int) -> Int { squeezed(bitmap, 8 * brick).size }

spec fn start_alike(a: [u8], b: [u8], count: Int) -> Bool {
  count <= a.size and count <= b.size and every at in 0..count { a[at] == b[at] }
}

pub proof fn rows_join(a: [Unpacked], b: [Unpacked]) {
  claim every level in 0..4 { row_of(a + b, level) == row_of(a, level) + row_of(b, level) }
}

proof fn summarizes_a_word(bytes: [u8], at: Int) {
  require 0 <= at, 8 * at + 8 <= bytes.size <= 512

  spec byte = summary(bytes)[at]

  claim every k in 0..8 { has_bit(byte, k) == (bytes[8 * at + k] != 0) }
  claim (byte != 0) == (bytes.load_le64(8 * at) != 0)
}

proof fn is_a_block(block: Unpacked, occupied: u64) {
  require are_bricks_of(occupied, block.bitmap), not is_blank(block.bitmap)

  claim occupied != 0

  prove every path in 0..4096 {
    if has_cell(block.bitmap, path) { occupied != 0 }
  } by {
    summarizes_a_word(block.bitmap, path / 64)
  }
}

proof fn squeezes_a_stretch(bytes: [u8], from: Int, to: Int) {
  require 0 <= from <= to <= bytes.size
  decreases to

  claim squeezed(bytes, from).is_prefix_of(squeezed(bytes, to))
  claim if every at in from..to { bytes[at] == 0 } {
    squeezed(bytes, to).size == squeezed(bytes, from).size
  }

  if from < to { squeezes_a_stretch(bytes, from, to - 1) }
}

proof fn squeezes_a_byte(bytes: [u8], at: Int) {
  require 0 <= at < bytes.size

  spec (count, all) = (squeezed(bytes, at).size, squeezed(bytes, bytes.size))

  claim squeezed(bytes, at + 1).size == count + Int(bytes[at] != 0)
  claim if bytes[at] != 0 { count < all.size and all[count] == bytes[at] }
}

proof fn squeezes_by_bits(bytes: [u8], start: Int, word: u64, count: Int) {
  require start >= 0, count >= 0, start + count <= bytes.size
  require every k in 0..count { has_bit(word, k) == (bytes[start + k] != 0) }
  decreases count

  claim squeezed(bytes, start + count).size == squeezed(bytes, start).size + ones_below(word, count)

  if count > 0 { squeezes_by_bits(bytes, start, word, count - 1) }
}

proof fn skips_empty_bricks(bitmap: Bitmap, occupied: u64, from: Int, to: Int) {
  require are_bricks_of(occupied, bitmap), 0 <= from <= to <= 64
  require every brick in from..to { not has_bit(occupied, brick) }

  claim every at in 8 * from..8 * to { bitmap[at] == 0 }
  claim bricks_before(bitmap, to) == bricks_before(bitmap, from)
    and bricks_before(bitmap, to) <= row_in(bitmap, 1).size
  claim leaves_before(bitmap, to) == leaves_before(bitmap, from)
    and leaves_before(bitmap, to) <= row_in(bitmap, 0).size

  prove every brick in from..to { dense(bitmap, 1)[brick] == 0 }
  prove every at in 8 * from..8 * to { bitmap[at] == 0 } by { summarizes_a_word(bitmap, at / 8) }

  squeezes_a_stretch(dense(bitmap, 1), to, 64)
  squeezes_a_stretch(bitmap, 8 * from, 8 * to)
  squeezes_a_stretch(bitmap, 8 * to, 512)
}

proof fn starts_on_bricks(bitmap: Bitmap, occupied: u64) {
  require are_bricks_of(occupied, bitmap)

  spec first = masks.first_set_bit(occupied)

  claim is_rest_of(occupied, occupied) and row_in(bitmap, 1).size == occupied.count_ones()
  claim bricks_before(bitmap, first) == 0 and leaves_before(bitmap, first) == 0
  claim every at in 0..8 * first { bitmap[at] == 0 }

  skips_empty_bricks(bitmap, occupied, 0, first)
  squeezes_by_bits(dense(bitmap, 1), 0, occupied, 64)
  bits.counts_all_ones(occupied)
}

proof fn takes_a_brick(bitmap: Bitmap, occupied: u64, rest: u64) {
  require are_bricks_of(occupied, bitmap), is_rest_of(rest, occupied), rest != 0

  spec brick = masks.first_set_bit(rest)
  spec next = masks.first_set_bit(masks.clear_first_set_bit(rest))
  spec octants = dense(bitmap, 1)[brick]

  claim brick < next and is_rest_of(masks.clear_first_set_bit(rest), occupied)
  claim every at in 8 * brick + 8..8 * next { bitmap[at] == 0 }
  claim bricks_before(bitmap, brick) + 1 == bricks_before(bitmap, next)
    and bricks_before(bitmap, next) <= row_in(bitmap, 1).size
  claim leaves_before(bitmap, brick) + octants.count_ones() == leaves_before(bitmap, next)
    and leaves_before(bitmap, next) <= row_in(bitmap, 0).size
  claim row_in(bitmap, 1).get(bricks_before(bitmap, brick)) == octants
  claim every octant in 0..8 {
    has_bit(octants, octant) == (bitmap[8 * brick + octant] != 0)
  }

  claim every octant in 0..8 {
    leaf = leaves_before(bitmap, brick) + ones_below(octants, octant)
    if has_bit(octants, octant) { row_in(bitmap, 0).get(leaf) == bitmap[8 * brick + octant] }
  } by {
    squeezes_by_bits(bitmap, 8 * brick, octants, octant)
    squeezes_a_byte(bitmap, 8 * brick + octant)
  }

  bits.takes_a_bit(rest, occupied)
  summarizes_a_word(bitmap, brick)
  skips_empty_bricks(bitmap, occupied, brick + 1, next)
  squeezes_a_byte(dense(bitmap, 1), brick)
  squeezes_by_bits(bitmap, 8 * brick, octants, 8)
}

proof fn finds_a_block(all: Packed, place: Place) {
  require place.is_in(all.content), place.block < all.content.size

  spec bitmap = all.content[place.block].bitmap
  spec (own_bricks, own_leaves) = (row_in(bitmap, 1), row_in(bitmap, 0))
  spec through = all.content[..place.block + 1]

  claim place.brick + own_bricks.size == row_of(through, 1).size
    and row_of(through, 1).size <= all.bricks.size
  claim place.leaf + own_leaves.size == row_of(through, 0).size
    and row_of(through, 0).size <= all.leaves.size
  claim every at in 0..own_bricks.size { all.bricks.get(place.brick + at) == own_bricks[at] }
  claim every at in 0..own_leaves.size { all.leaves.get(place.leaf + at) == own_leaves[at] }

  skips_blocks(all, place.block, place.block + 1)
}

// The paths of the bytes before `end` that aren't 0, if the first byte has the path `first`.
spec fn kept_paths(bytes: [u8], first: Int, end: Int) -> [Int] {
  decreases max(end, 0)

  if end <= 0 or end > bytes.size { return [] }
  earlier = kept_paths(bytes, first, end - 1)
  if bytes[end - 1] == 0 { earlier } else { earlier + [first + end - 1] }
}

// The paths that their bits stand for.
spec fn set_paths(bytes: [u8], first: Int, end: Int) -> [Int] {
  decreases max(end, 0)

  if end <= 0 or end > bytes.size { return [] }
  set_paths(bytes, first, end - 1) + paths_in(first + end - 1, bytes[end - 1], 8)
}

spec fn Unpacked.paths_on(self, level: Int) -> [Int] {
  opaque
  bytes = dense(@bitmap, level)
  if level == block_level { [@path] } else { set_paths(bytes, @path * bytes.size, bytes.size) }
}

// The paths of some blocks' occupied cubes, on a level up to their own.
pub spec fn paths_of(content: [Unpacked], level: Int) -> [Int] {
  opaque

  claim if content.size == 0 { result.size == 0 }

  last = content.last() else return []
  paths_of(content[..content.size - 1], level) + last.paths_on(level)
}

proof fn squeezing_makes_a_row(bytes: [u8], first: Int, end: Int) {
  require 0 <= end <= bytes.size
  decreases end

  claim is_row(squeezed(bytes, end), kept_paths(bytes, first, end), set_paths(bytes, first, end))

  if end > 0 {
    spec last = end - 1
    squeezing_makes_a_row(bytes, first, last)
  }
}

proof fn summary_names_kept_bytes(bytes: [u8], first: Int, at: Int, end: Int) {
  require 0 <= at, 8 * at + 8 <= bytes.size <= 512, 0 <= end <= 8
  decreases (at, end)

  spec above = summary(bytes)

  claim kept_paths(bytes, 8 * first, 8 * at + end)
    == set_paths(above, first, at) + paths_in(first + at, above[at], end)

  summarizes_a_word(bytes, at)
  if end > 0 {
    summary_names_kept_bytes(bytes, first, at, end - 1)
  } else if at > 0 {
    summary_names_kept_bytes(bytes, first, at - 1, 8)
  }
}

// A block's `bricks` are its bytes for level 2.
pub proof fn bricks_are_bytes(block: Block, unpacked: Unpacked) {
  require block.is_for(unpacked)

  spec (bytes, top) = (dense(unpacked.bitmap, 2), dense(unpacked.bitmap, 3)[0])

  claim every k in 0..8 {
    byte_of(block.bricks, k) == bytes[k] and has_bit(top, k) == (bytes[k] != 0)
  }

  claim top != 0 and row_in(unpacked.bitmap, 3) == [top]

  prove every k in 0..8 { byte_of(block.bricks, k) == bytes[k] } by {
    summarizes_a_word(dense(unpacked.bitmap, 1), k)

    bits.same_bits_make_same_byte(byte_of(block.bricks, k), bytes[k])
  }

  summarizes_a_word(bytes, 0)
}

proof fn block_makes_a_row(block: Block, unpacked: Unpacked, level: Int) {
  require block.is_for(unpacked), 0 <= level < block_level

  claim is_row(
    row_in(unpacked.bitmap, level),
    unpacked.paths_on(level + 1),
    unpacked.paths_on(level),
  )

  spec bytes = dense(unpacked.bitmap, level)
  squeezing_makes_a_row(bytes, unpacked.path * bytes.size, bytes.size)
  if level == 3 {
    bricks_are_bytes(block, unpacked)
  } else {
    summary_names_kept_bytes(bytes, unpacked.path * (bytes.size / 8), bytes.size / 8 - 1, 8)
  }

  prove unpacked.paths_on(level + 1)
      == kept_paths(bytes, unpacked.path * bytes.size, bytes.size) by {
    cases level
  }
}

pub proof fn blocks_make_a_row(all: [Block], content: [Unpacked], level: Int) {
  require are_blocks_of(all, content), 0 <= level < block_level
  decreases all.size

  claim is_row(row_of(content, level), paths_of(content, level + 1), paths_of(content, level))
  claim row_of(content, 1).size == all.sum(block => block.bricks.count_ones())

  if all.size > 0 {
    spec last = all.size - 1
    spec (earlier, added) = (content[..last], content[last])
    blocks_make_a_row(all[..last], earlier, level)
    block_makes_a_row(all[last], added, level)
    starts_on_bricks(added.bitmap, all[last].bricks)
    rows_join(earlier, [added])
    rows.joins_rows(
      row_of(earlier, level),
      paths_of(earlier, level + 1),
      paths_of(earlier, level),
      row_in(added.bitmap, level),
      added.paths_on(level + 1),
      added.paths_on(level),
    )
  }
}

proof fn skips_blocks(all: Packed, from: Int, to: Int) {
  require 0 <= from <= to <= all.content.size

  spec (before, skipped, through) = (all.content[..from], all.content[from..to], all.content[..to])

  claim row_of(through, 1).size
    == row_of(before, 1).size + all.blocks[from..to].sum(block => block.bricks.count_ones())
  claim row_of(through, 0).size
    == row_of(before, 0).size + ones_before(row_of(skipped, 1), row_of(skipped, 1).size)
  claim all.bricks.slice(row_of(before, 1).size, row_of(through, 1).size) == row_of(skipped, 1)
  claim all.leaves.slice(row_of(before, 0).size, row_of(through, 0).size) == row_of(skipped, 0)

  rows_join(before, skipped)
  rows_join(through, all.content[to..])
  blocks_make_a_row(all.blocks[from..to], skipped, 0)
  blocks_make_a_row(all.blocks[from..to], skipped, 1)
  rows.row_has_a_bit_for_each_child(row_of(skipped, 1), paths_of(skipped, 2), paths_of(skipped, 1))
}

proof fn set_paths_are_the_set_bits(bytes: [u8], first: Int, end: Int, cell: u64) {
  require 0 <= end <= bytes.size
  decreases end

  spec at = cell / 8 - first

  claim set_paths(bytes, first, end).has(cell) == (0 <= at < end and has_bit(bytes[at], cell % 8))

  if end > 0 {
    set_paths_are_the_set_bits(bytes, first, end - 1, cell)
    rows.has_each_path(first + end - 1, bytes[end - 1], 8)
  }
}

pub proof fn lowest_paths_are_the_cells(content: [Unpacked], cell: u64) {
  decreases content.size

  claim paths_of(content, 0).has(cell) == holds(content, cell)

  if content.last() is some(last) {
    spec earlier = content[..content.size - 1]
    unfold paths_of(content, 0)
    lowest_paths_are_the_cells(earlier, cell)
    set_paths_are_the_set_bits(last.bitmap, 512 * last.path, 512, cell)
  }
}
