// Why a patch has just the cells of its positions.

part of patches

pub spec fn path_of(position: Position) -> u64 {
  opaque
  path_to(cell_of(position))
}

// Whether one of the positions is the cell with this path.
pub spec fn is_among(positions: [Position], cell: u64) -> Bool {
  opaque

  claim if positions.size == 0 { not result }

  any position in positions { path_of(position) == cell }
}

pub proof fn splits_positions(positions: [Position], from: Int, to: Int) {
  require 0 <= from <= to <= positions.size

  claim every cell: u64 {
    is_among(positions[..to], cell)
      == (is_among(positions[..from], cell) or is_among(positions[from..to], cell))
  }

  claim if to == from + 1 {
    every cell: u64 {
      is_among(positions[from..to], cell) == (cell == path_of(positions[from]))
    }
  }
}

proof fn repeats_change_nothing(row: [Position], positions: [Position]) {
  require 0 < positions.size <= row.size
  require every k in 0..row.size {
    row[k] == positions[if k < positions.size { k } else { 0 }]
  }

  claim every cell: u64 { is_among(row, cell) == is_among(positions, cell) }
}

spec fn are_starts_of(starts: [(u32, u32)], content: [Unpacked]) -> Bool {
  starts.size == content.size and every block in 0..starts.size {
    starts[block].0 == row_of(content[..block], 1).size
      and starts[block].1 == row_of(content[..block], 0).size
  }
}

spec fn block_of(corner: Position) -> Int {
  opaque
  block_path_of(corner)
}

// Whether a cell's bit is set in one of the bitmaps.
spec fn is_set(corners: [Position], bitmaps: [Bitmap], cell: u64) -> Bool {
  opaque

  claim if bitmaps.size == 0 { not result }

  any index in 0..min(corners.size, bitmaps.size) {
    Unpacked { path: block_of(corners[index]), bitmap: bitmaps[index] }.has(cell)
  }
}

// Whether a cell is in the workspace, or has gone from there to the patch.
spec fn Workspace.has(self, patch: Patch, cell: u64) -> Bool {
  is_set(@corners, @bitmaps[..@corners.size], cell) or patch.has(cell)
}

spec fn is_mark_of(mark: Mark, position: Position) -> Bool {
  opaque
  (mark >> 8) & 511 == path_of(position) / 8 % 512
    and u8.wrap(mark) == u8(1) <<% (path_of(position) % 8)
}

// A mark has the byte and the bit for the last four steps of its cell's path.
proof fn mark_finds_the_bit(position: Position) {
  spec mark = mark_of(u32.wrap(position), u32(position >> 32))

  claim is_mark_of(mark, position)

  spec cell = cell_of(position)
  spec path = spread[cell.x & 15] | (spread[cell.y & 15] << 1) | (spread[cell.z & 15] << 2)
  prove path == path_to(cell) & 4095 by bits
  prove mark == mark_from(hash_of(u32.wrap(position), u32(position >> 32)), path)
}

proof fn corner_finds_the_block(position: Position) {
  claim block_of(position & corner_mask) == path_of(position) / 4096
}

spec fn adds_a_cell(before: Bitmap, after: Bitmap, position: Position) -> Bool {
  opaque
  every path in 0..4096 {
    has_cell(after, path) == (has_cell(before, path) or path == path_of(position) % 4096)
  }
}

spec fn adds(
  corners: [Position],
  before: [Bitmap],
  after: [Bitmap],
  positions: [Position],
) -> Bool {
  (every bitmap in after { not is_blank(bitmap) }) and every cell: u64 {
    is_set(corners, after, cell) == (is_set(corners, before, cell) or is_among(positions, cell))
  }
}

proof fn adds_a_position(
  corners: [Position],
  before: [Bitmap],
  after: [Bitmap],
  index: Int,
  position: Position,
) {
  require corners.get(index) == position & corner_mask,
    before.size == corners.size,
    after.size == corners.size
  require adds_a_cell(before[index], after[index], position)
  require every other in 0..after.size { other == index or after[other] == before[other] }

  claim not is_blank(after[index])
  claim every cell: u64 {
    is_set(corners, after, cell) == (is_set(corners, before, cell) or cell == path_of(position))
  }

  corner_finds_the_block(position)
  prove has_cell(after[index], path_of(position) % 4096)
}

proof fn adds_a_bitmap(
  corners: [Position],
  bitmaps: [Bitmap],
  blank: Bitmap,
  added: Bitmap,
  position: Position,
) {
  require corners.size == bitmaps.size, is_blank(blank), adds_a_cell(blank, added, position)

  spec longer = corners + [position & corner_mask]

  claim not is_blank(added)
  claim every cell: u64 {
    is_set(longer, bitmaps + [added], cell)
      == (is_set(corners, bitmaps, cell) or cell == path_of(position))
  }

  adds_a_position(longer, bitmaps + [blank], bitmaps + [added], corners.size, position)
}

proof fn packs_a_bitmap(corners: [Position], bitmaps: [Bitmap], index: Int) {
  require 0 <= index < min(corners.size, bitmaps.size)

  spec block = Unpacked { path: block_path_of(corners[index]), bitmap: bitmaps[index] }

  claim block.path < block_count by bits
  claim every cell: u64 {
    is_set(corners, bitmaps[..index + 1], cell)
      == (is_set(corners, bitmaps[..index], cell) or block.has(cell))
  }
}

spec fn used_slots(slots: [u16]) -> Int { slots.count(slot => slot != empty_slot) }

spec fn free_slot(slots: [u16]) -> Int {
  opaque

  claim if used_slots(slots) < slots.size { slots.get(result) == empty_slot }

  slots.find(empty_slot) else 0
}

spec fn steps_to_a_free_slot(slots: [u16], slot: Int) -> Int {
  if slot <= free_slot(slots) {
    free_slot(slots) - slot
  } else {
    free_slot(slots) + slot_count - slot
  }
}
