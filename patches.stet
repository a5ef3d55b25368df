// Turns positions, in the order that they were scanned, into packed blocks.
//
// A scanner's points come close together, so a thousand blocks take a great many of them. Those
// blocks are held as bitmaps, where a point only has to set its bit.

import ./bits
import ./blocks {
  Bitmap, Packed, Place, Unpacked, block_count, block_level, empty_bitmap, has_cell, holds,
  is_blank, row_of,
}
import ./grid { max_depth }
import ./paths { path_to }
import ./snapping { Position, cell_of }

part proofs/patches

// Blocks in no order, and where each one's bricks and leaves start. Several may have the same path.
pub type Patch {
  pub readonly packed: Packed = Packed(),
  pub readonly starts: List<(u32, u32)> = [],
}
  claim are_starts_of(@starts, @packed.content)

pub fn Patch.new() -> Patch {
  claim result.packed.content.size == 0

  Patch {}
}

// Whether a patch has the cell of level 0 with this path.
pub spec fn Patch.has(self, cell: u64) -> Bool { holds(@packed.content, cell) }

pub inline fn Patch.place_of(self, block: Size) -> Place {
  claim result.block == block and block < @packed.content.size and result.is_in(@packed.content)

  (brick, leaf) = @starts[block]
  Place { block, brick, leaf }
}

// Adds a block, and leaves its bitmap empty.
inline fn Patch.push(edit self, path: u64, edit bitmap: Bitmap) {
  proved require path < block_count, not is_blank(bitmap)

  claim terminates
  claim is_blank(bitmap)
  claim every cell: u64 {
    @has(cell) == ((old self).has(cell) or Unpacked { path, bitmap: old bitmap }.has(cell))
  }

  @starts.push((u32(@packed.bricks.size), u32(@packed.leaves.size)))
  @packed.push(path, edit bitmap)
}

// This many bitmaps take 1 MB, which fits in a core's own cache.
pub const max_bitmaps = 2048

pub type BitmapCount = Int where 1 <= it <= max_bitmaps

const slot_bits = 14
const slot_count = 1 << slot_bits
const empty_slot = u16.max_value()

// The bits of a position that are the same throughout a block.
const field_mask: u64 = (1 << max_depth) - (1 << block_level)
const corner_mask = field_mask | (field_mask << max_depth) | (field_mask << (2 * max_depth))

// Positions are hashed this many at a time.
const row_size = 64

// What one core needs to make patches. Between them, all of its bitmaps are empty.
pub type Workspace {
  capacity: BitmapCount,
  bitmaps: List<Bitmap> = [],
  // The lowest cell of each block that has a bitmap, in the same order.
  corners: List<Position> = [],
  // A hash table from a corner to its index, with linear probing.
  slots: List<u16> = List.filled(slot_count, empty_slot),
}
  claim @corners.size <= @capacity and @corners.size <= @bitmaps.size
  claim every index, bitmap in @bitmaps { is_blank(bitmap) == (index >= @corners.size) }
  claim @slots.size == slot_count and used_slots(@slots) <= @corners.size

pub spec fn Workspace.is_idle(self) -> Bool { @corners.size == 0 }

pub fn Workspace.new(capacity: BitmapCount) -> Workspace {
  claim result.is_idle()

  Workspace { capacity }
}

internal fn Workspace.patch_of(edit self, positions: [Position]) -> Patch {
  proved require @is_idle()

  claim terminates
  claim @is_idle()
  claim every cell: u64 { result.has(cell) == is_among(positions, cell) }

  var patch = Patch()
  whole = positions.size.round_down(row_size)
  for number in 0..whole / row_size {
    invariant every cell: u64 {
      @has(patch, cell) == is_among(positions[..number * row_size], cell)
    }

    // Another core wrote them, so they're slow to arrive.
    start = number * row_size
    for ahead in 0..row_size by 8 { positions.prefetch(start + 4 * row_size + ahead) }
    @add_row(positions[start..start + row_size], edit patch)
  }

  // A short row is filled up with repeats, which change nothing.
  if whole < positions.size {
    var row = [positions[whole]; row_size]
    row[..positions.size - whole].copy_from(positions[whole..])
    proof repeats_change_nothing(row, positions[whole..])
    @add_row(row, edit patch)
    proof splits_positions(positions, whole, positions.size)
  }

  @pack(edit patch)
  patch
}

fn Workspace.add_row(edit self, row: [Position], edit patch: Patch) {
  claim terminates
  claim every cell: u64 {
    @has(patch, cell) == ((old self).has(old patch, cell) or is_among(row, cell))
  }

  var marks = [u32(0); row_size], at: Size = 0
  work_out_marks(row, edit marks)
  while at < row_size {
    invariant every cell: u64 {
      @has(patch, cell) == ((old self).has(old patch, cell) or is_among(row[..at], cell))
    }

    count = set_bits(row[at..], marks[at..], @slots, @corners, edit @bitmaps[..@corners.size])
    proof splits_positions(row, at, at + count)
    at += count
    if at < row_size {
      @add_bitmap(row[at], marks[at], edit patch)
      at += 1
    }
  }
}

// From its highest bits down, a mark has a position's first slot in the hash table, its byte in its
// block's bitmap, and its bit in that byte as a mask.
type Mark = u32

type Slot = Int where 0 <= it < slot_count

inline fn slot_in(mark: Mark) -> Slot { Int(mark >> (32 - slot_bits)) }

// Each number of four bits, with bit n moved to bit 3n.
const spread: [u32; 16] = [0, 1, 8, 9, 64, 65, 72, 73, 512, 513, 520, 521, 576, 577, 584, 585]

simd fn work_out_marks(row: [Position], edit marks: [Mark; row_size]) {
  require row.size == row_size

  claim every k in 0..row_size { is_mark_of(marks[k], row[k]) }

  for part in 0..row_size / 16 {
    at = 16 * part
    var low = [u32(0); 16], high = [u32(0); 16]
    for k in 0..16 { low[k] = u32.wrap(row[at + k]) }
    for k in 0..16 { high[k] = u32(row[at + k] >> 32) }
    prove every k in 0..16 { is_mark_of(mark_of(low[k], high[k]), row[at + k]) } by {
      mark_finds_the_bit(row[at + k])
    }

    for k in 0..16 { marks[at + k] = mark_of(low[k], high[k]) }
  }
}

// Takes a position as two halves, so that a vector holds twice as many.
inline fn mark_of(low: u32, high: u32) -> Mark {
  (x, y, z) = (low & 15, (low >> max_depth) & 15, (high >> (2 * max_depth - 32)) & 15)
  path = spread[x] | (spread[y] << 1) | (spread[z] << 2)
  mark_from(hash_of(low, high), path)
}

inline fn hash_of(low: u32, high: u32) -> u32 {
  ((low & u32.wrap(corner_mask)) *% 0x9e37_79b1) +% ((high & u32(corner_mask >> 32)) *% 0x85eb_ca6b)
}

inline fn mark_from(hash: u32, path: u32) -> Mark {
  claim if path < 4096 {
    (result >> 8) & 511 == path >> 3 and u8.wrap(result) == u8(1) <<% (path & 7)
  } by bits

  (hash & ~(u32.max_value() >> slot_bits)) | ((path >> 3) << 8) | (u32(1) << Int(path & 7))
}

// Sets each position's bit, up to the first whose block has no bitmap. Returns how many it set.
fn set_bits(
  positions: [Position],
  marks: [Mark],
  slots: [u16],
  corners: [Position],
  edit bitmaps: [Bitmap],
) -> Size {
  require marks.size == positions.size, slots.size == slot_count, bitmaps.size == corners.size

  proved require used_slots(slots) <= corners.size <= max_bitmaps
  proved require every bitmap in bitmaps { not is_blank(bitmap) }
  proved require every k in 0..marks.size { is_mark_of(marks[k], positions[k]) }

  claim terminates
  claim result <= positions.size and adds(corners, old bitmaps, bitmaps, positions[..result])

  for k, mark in marks {
    invariant adds(corners, old bitmaps, bitmaps, positions[..k])

    index = find_bitmap(slots, corners, positions[k] & corner_mask, slot_in(mark)) else return k
    spec before = bitmaps
    set_bit(edit bitmaps[index], mark, proof_only(positions[k]))
    proof adds_a_position(corners, before, bitmaps, index, positions[k])
  }

  marks.size
}

inline fn find_bitmap(
  slots: [u16],
  corners: [Position],
  corner: Position,
  first_slot: Slot,
) -> Size? {
  proved require slots.size == slot_count, used_slots(slots) <= corners.size <= max_bitmaps

  claim terminates
  claim if result is some(index) { corners.get(index) == corner }

  var slot = first_slot
  loop {
    decreases steps_to_a_free_slot(slots, slot)

    index = Int(slots[slot])
    if index >= corners.size { return none }
    if corners[index] == corner { return index }
    slot = (slot + 1) % slot_count
  }
}

inline fn set_bit(edit bitmap: Bitmap, mark: Mark, position: ProofOnly<Position>) {
  proved require is_mark_of(mark, position)

  claim adds_a_cell(old bitmap, bitmap, position)

  bitmap[(mark >> 8) & 511] |= u8.wrap(mark)
}

// Gives a position's block a bitmap, and sets its bit.
fn Workspace.add_bitmap(edit self, position: Position, mark: Mark, edit patch: Patch) {
  proved require is_mark_of(mark, position)

  claim terminates
  claim every cell: u64 {
    @has(patch, cell) == ((old self).has(old patch, cell) or cell == path_of(position))
  }

  if @corners.size == @capacity { @pack(edit patch) }
  spec (corners, bitmaps) = (@corners, @bitmaps[..@corners.size])
  index = @corners.size
  if index == @bitmaps.size { @bitmaps.push(empty_bitmap) }
  prove is_blank(@bitmaps[index])
  for byte in 0..512 by 64 { @bitmaps[index].prefetch(byte) }

  @slots[free_slot_from(@slots, slot_in(mark))] = u16(index)
  @corners.push(position & corner_mask)
  spec blank = @bitmaps[index]
  set_bit(edit @bitmaps[index], mark, proof_only(position))
  proof adds_a_bitmap(corners, bitmaps, blank, @bitmaps[index], position)
}

inline fn free_slot_from(slots: [u16], first_slot: Slot) -> Slot {
  proved require slots.size == slot_count, used_slots(slots) < slot_count

  claim terminates

  var slot = first_slot
  while slots[slot] != empty_slot {
    decreases steps_to_a_free_slot(slots, slot)

    slot = (slot + 1) % slot_count
  }

  slot
}

// Moves every block from its bitmap to the patch.
fn Workspace.pack(edit self, edit patch: Patch) {
  claim terminates
  claim @is_idle() and every cell: u64 { patch.has(cell) == (old self).has(old patch, cell) }

  spec bitmaps = @bitmaps
  for index, corner in @corners {
    invariant every cell: u64 {
      patch.has(cell) == ((old patch).has(cell) or is_set(@corners, bitmaps[..index], cell))
    }

    proof packs_a_bitmap(@corners, bitmaps, index)
    patch.push(block_path_of(corner), edit @bitmaps[index])
  }

  @corners.clear()
  @slots.fill(empty_slot)
}

inline fn block_path_of(corner: Position) -> u64 { path_to(cell_of(corner).at_level(block_level)) }
