// Turns positions, in the order that they were scanned, into packed blocks.
//
// A scanner's points come close together, so a thousand blocks take a great many of them. Those
// blocks are held as bitmaps, where a point only has to set its bit.

import ./blocks { Bitmap, Packed, Place, block_level, empty_bitmap }
import ./grid { max_depth }
import ./paths { path_to }
import ./snapping { Position, cell_of }

// Blocks in no order, and where each one's bricks and leaves start. Several may have the same path.
pub data Patch { packed: Packed = Packed(), starts: List<(u32, u32)> = [] }

pub inline fn Patch.place_of(self, block: Size) -> Place {
  (brick, leaf) = @starts[block]
  Place { block, brick, leaf }
}

// This many bitmaps take 1 MB, which fits in a core's own cache.
pub const max_bitmaps = 2048

pub type BitmapCount = Int where 1 <= it <= max_bitmaps

const slot_bits = 14
const slot_count = 1 << slot_bits
const empty_slot = u16.max_value()

// The bits of a position that are the same throughout a block.
const field_mask: u64 = (1 << max_depth) - (1 << block_level)
const corner_mask = field_mask | (field_mask << max_depth) | (field_mask << (2 * max_depth))

// Positions are hashed this many at a time.
const row_size = 64

// What one core needs to make patches. Between them, all of its bitmaps are empty.
pub type Workspace {
  capacity: BitmapCount,
  bitmaps: List<Bitmap> = [],
  // The lowest cell of each block that has a bitmap, in the same order.
  corners: List<Position> = [],
  // A hash table from a corner to its index, with linear probing.
  slots: List<u16> = List.filled(slot_count, empty_slot),
}

pub fn Workspace.new(capacity: BitmapCount) -> Workspace { Workspace { capacity } }

pub fn Workspace.patch_of(edit self, positions: [Position]) -> Patch {
  var patch = Patch {}
  whole = positions.size.round_down(row_size)
  for start in 0..whole by row_size {
    // Another core wrote them, so they're slow to arrive.
    for ahead in 0..row_size by 8 { positions.prefetch(start + 4 * row_size + ahead) }
    @add_row(positions[start..start + row_size], edit patch)
  }

  // A short row is filled up with repeats, which change nothing.
  if whole < positions.size {
    var row = [positions[whole]; row_size]
    row[..positions.size - whole].copy_from(positions[whole..])
    @add_row(row, edit patch)
  }

  @pack(edit patch)
  patch
}

fn Workspace.add_row(edit self, row: [Position], edit patch: Patch) {
  var marks = [u32(0); row_size], at: Size = 0
  work_out_marks(row, edit marks)
  while at < row_size {
    at += set_bits(row[at..], marks[at..], @slots, @corners, edit @bitmaps[..@corners.size])
    if at < row_size {
      @add_bitmap(row[at] & corner_mask, slot_in(marks[at]), edit patch)
    }
  }
}

// From its highest bits down, a mark has a position's first slot in the hash table, its byte in its
// block's bitmap, and its bit in that byte as a mask.
type Mark = u32

inline fn slot_in(mark: Mark) -> Int { Int(mark >> (32 - slot_bits)) }

// Each number of four bits, with bit n moved to bit 3n.
const spread: [u32; 16] = [0, 1, 8, 9, 64, 65, 72, 73, 512, 513, 520, 521, 576, 577, 584, 585]

simd fn work_out_marks(row: [Position], edit marks: [Mark; row_size]) {
  require row.size == row_size

  for at in 0..row_size by 16 {
    var low = [u32(0); 16], high = [u32(0); 16]
    for k in 0..16 { low[k] = u32.wrap(row[at + k]) }
    for k in 0..16 { high[k] = u32(row[at + k] >> 32) }
    for k in 0..16 { marks[at + k] = mark_of(low[k], high[k]) }
  }
}

// Takes a position as two halves, so that a vector holds twice as many.
inline fn mark_of(low: u32, high: u32) -> Mark {
  (x, y, z) = (low & 15, (low >> max_depth) & 15, (high >> (2 * max_depth - 32)) & 15)
  path = spread[x] | (spread[y] << 1) | (spread[z] << 2)
  hash = ((low & u32.wrap(corner_mask)) *% 0x9e37_79b1)
    +% ((high & u32(corner_mask >> 32)) *% 0x85eb_ca6b)
  (hash & ~(u32.max_value() >> slot_bits)) | ((path >> 3) << 8) | (u32(1) << Int(path & 7))
}

// Sets each position's bit, up to the first whose block has no bitmap. Returns how many it set.
fn set_bits(
  positions: [Position],
  marks: [Mark],
  slots: [u16],
  corners: [Position],
  edit bitmaps: [Bitmap],
) -> Size {
  require marks.size == positions.size, slots.size == slot_count, bitmaps.size == corners.size

  for k, mark in marks {
    var slot = slot_in(mark)
    loop {
      index = Int(slots[slot])
      if index >= corners.size { return k }
      if corners[index] == positions[k] & corner_mask {
        bitmaps[index][(mark >> 8) & 511] |= u8.wrap(mark)
        break
      }

      slot = (slot + 1) % slot_count
    }
  }

  marks.size
}

fn Workspace.add_bitmap(edit self, corner: Position, first_slot: Int, edit patch: Patch) {
  if @corners.size == @capacity { @pack(edit patch) }
  index = @corners.size
  if index == @bitmaps.size { @bitmaps.push(empty_bitmap) }
  for byte in 0..512 by 64 { @bitmaps[index].prefetch(byte) }

  var slot = first_slot
  while @slots[slot] != empty_slot { slot = (slot + 1) % slot_count }
  @slots[slot] = u16(index)
  @corners.push(corner)
}

// Moves every block from its bitmap to the patch.
fn Workspace.pack(edit self, edit patch: Patch) {
  for index, corner in @corners {
    patch.starts.push((u32(patch.packed.bricks.size), u32(patch.packed.leaves.size)))
    patch.packed.push(path_to(cell_of(corner).at_level(block_level)), edit @bitmaps[index])
  }

  @corners.clear()
  @slots.fill(empty_slot)
}
