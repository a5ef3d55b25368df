// The quick way to tell whether a block of the grid holds any occupied cell.
//
// It goes down the tree two levels at a time, and only opens the nodes that a face of the block may
// cut through. Each of those carries a bit for each such face, so it needs no coordinates. An
// occupied node that no face cuts is inside the block, and ends the search. Nodes are opened a
// batch at a time, so that the processor waits for all of their bytes at once.

import masks { bitmask_x16, bitmask_x64 }
import ./bricks { indexes, widened }
import ./grid { CellRange, Level, max_depth }
import ./margins { Margins, highest_exact_level, lowest_level, unit_level }
import ./nodes { Nodes, root, top }

// For each face of a cube, as margins.stet numbers them, the last cell of level 0 that the block
// reaches going away from that face. From a high face, cells are counted downward. So all six are
// alike: modulo a cube's side, it's how far the block reaches into a cube that it ends in. The
// other lanes fill a vector.
type Reaches = [u32; 16]

// A node, and below it a byte with bit n set if the block's reach n ends in that node.
type Entry = Int

type NodeLevel = Int where 2 <= it <= max_depth + 1

const batch_size = 32

// Bit n is set if n has just one bit set.
const single_faces: u64 = (1 << 1) | (1 << 2) | (1 << 4) | (1 << 8) | (1 << 16) | (1 << 32)

// Whether no occupied cell of a level overlaps the range.
pub simd fn is_clear(nodes: Nodes, margins: Margins, range: CellRange, level: Level) -> Bool {
  if nodes.occupied_octants(top) == 0 { return true }
  if level == nodes.depth { return false }

  // The block is made up to whole cells of the level.
  (low, high) = (range.low, range.high)
  var reaches: Reaches = [0; 16]
  for face, reach in [high.x, high.y, high.z, ~low.x, ~low.y, ~low.z] {
    reaches[face] = u32.wrap(reach | ((1 << level) - 1))
  }

  // The search keeps to even levels, and the top node is a level above the grid.
  first = if nodes.depth % 2 == 0 { root } else { top }
  are_clear(nodes, margins, reaches, level, nodes.depth.round_up(2), [first * 256 + 63])
}

simd fn are_clear(
  nodes: Nodes,
  margins: Margins,
  reaches: Reaches,
  view_level: Level,
  first_level: NodeLevel,
  first_entries: [Entry],
) -> Bool {
  decreases first_level

  var entries = [0; 2 * batch_size], from = 0, count = first_entries.size, level = first_level
  for index, entry in first_entries { entries[index] = entry }
  loop {
    if level >= lowest_level and margins.layers.get((level - lowest_level) >> 1) is some(layer) {
      var limits = [u32(0); 16]
      for k in 0..16 {
        limits[k] = (reaches[k] & ((u32(1) << level) - 1)) >> unit_level(level)
      }

      var seen: u64 = 0, kept = 0
      for index in from..from + count {
        entry = entries[index]
        bytes = widened(layer.at(entry >> 8))
        is_kept = entry & 63 & bitmask_x16(k => u32(bytes[k]) > limits[k]) == 0
        entries[from + kept] = entry
        kept += Int(is_kept)
        seen |= u64(Int(is_kept)) << (entry & 63)
      }

      // If just one face cuts a node, the cell that's nearest to that face is in the block.
      if seen & single_faces != 0 and level <= highest_exact_level { return false }
      if kept == 0 { return true }
      count = kept
    }

    var missed = [u8(0); 64], cut = [u8(0); 64]
    for axis in 0..3 {
      faces =
        tables[axis][(reaches[axis] >> (level - 2)) & 3][(reaches[axis + 3] >> (level - 2)) & 3]
      for k in 0..64 { missed[k] |= faces.missed[k] }
      for k in 0..64 { cut[k] |= faces.cut[k] }
    }

    // An odd level is the last, and its cells are a brick's octants.
    if level == view_level + 1 {
      var found: u64 = 0
      for entry in entries[from..from + count] {
        found |= solid[nodes.occupied_octants(entry >> 8)] & without(missed, entry)
      }

      return found == 0
    }

    if level == view_level + 2 {
      var found: u64 = 0
      for entry in entries[from..from + count] {
        found |= nodes.grandchildren(entry >> 8, nodes.first_child(entry >> 8))
          & without(missed, entry)
      }

      return found == 0
    }

    // The lowest levels are too large for the cache.
    if level == 4 {
      for entry in entries[from..from + count] {
        nodes.prefetch_one(nodes.first_child(entry >> 8), true)
      }
    }

    to = batch_size - from
    var size = 0
    for index in from..from + count {
      entry = entries[index]
      child = nodes.first_child(entry >> 8)
      occupied = nodes.grandchildren(entry >> 8, child)
      if occupied & without(cut, entry) != 0 { return false }

      var rest = occupied & without(missed, entry)
      first = nodes.first_child(child)
      loop {
        while rest != 0 and size < batch_size {
          path = masks.first_set_bit(rest)
          rest = masks.clear_first_set_bit(rest)
          node = first + (occupied & ((u64(1) << path) - 1)).count_ones()
          entries[to + size] = node * 256 + (entry & cut[path])
          size += 1
        }

        if rest == 0 { break }
        if not are_clear(nodes, margins, reaches, view_level, level - 2, entries[to..to + size]) {
          return false
        }

        size = 0
      }
    }

    if size == 0 { return true }
    (from, count, level) = (to, size, level - 2)
  }
}

// Returns the cells of a brick that have none of an entry's faces.
inline fn without(faces: [u8; 64], entry: Entry) -> u64 {
  var both = [u8(0); 64]
  for k in 0..64 { both[k] = faces[k] & u8.wrap(entry) }
  bitmask_x64(k => both[k] == 0)
}

// For each cell of a brick, a bit for each reach that ends before it, and for each that ends before
// it or in it.
data Faces { missed: [u8; 64] = [0; 64], cut: [u8; 64] = [0; 64] }

// For each axis, by the layers that its two reaches end in.
const tables: [[[Faces; 4]; 4]; 3] = all_tables()

fn all_tables() -> [[[Faces; 4]; 4]; 3] {
  var all = [[[Faces {}; 4]; 4]; 3]
  for axis in 0..3 {
    for both in 0..16 {
      edit faces = all[axis][both / 4][both % 4]
      for path, index in indexes[axis] {
        for (face, inset, last) in [(axis, index, both / 4), (axis + 3, 3 - index, both % 4)] {
          if inset > last { faces.missed[path] |= u8(1) << face }
          if inset >= last { faces.cut[path] |= u8(1) << face }
        }
      }
    }
  }

  all
}

// For each node's byte, the brick in which those octants are full.
const solid: [u64; 256] = all_solid()

fn all_solid() -> [u64; 256] {
  var all = [u64(0); 256]
  for byte, edit brick in all {
    for octant in 0..8 { brick |= u64(255 * ((byte >> octant) & 1)) << (8 * octant) }
  }

  all
}
