// The quick way to tell whether a range of the grid holds any occupied cell.
//
// It goes down the tree two levels at a time, and only opens the nodes that a face of the range may
// cut through. Each of those carries a bit for each such face, so it needs no coordinates. An
// occupied node that no face cuts is inside the range, and ends the search. Nodes are opened a
// batch at a time, so that the processor waits for all of their bytes at once.

import masks { bitmask_x16, bitmask_x64 }
import ./bits { is_rest_of, ones_below }
import ./bricks { count_below, indexes, widened }
import ./cubes { Cube }
import ./grid { CellRange, Level, max_depth }
import ./nodes { Nodes, root, top }
import ./setbacks {
  Tier, Setbacks, gap, highest_exact_level, inset_of, insets_place_cells, lowest_level,
  nearest_cell, no_cell_is_nearer, reads_setback, some_cell_is_at_the_gap, unit_level, unit_of,
}
import ./trees { Tree }

part proofs/clearance

// For each face of a cube, as setbacks.stet numbers them, the last cell of level 0 that the range
// reaches going away from that face. From a high face, cells are counted downward. So all six are
// alike: modulo a cube's side, it's how far the range reaches into a cube that it ends in. The
// other lanes fill a vector.
type Reaches = [u32; 16]

// A node, and below it a byte with bit n set if the range's reach n ends in that node. They share a
// word to keep a batch small. The faces take a whole byte, so that `without` needs no mask.
type Entry = Int

const face_bits = 8
const all_faces = 0b11_1111

inline fn entry_for(node: Int, faces: Int) -> Entry { node * (1 << face_bits) + faces }

inline fn node_in(entry: Entry) -> Int { entry >> face_bits }

inline fn faces_in(entry: Entry) -> Int { entry & all_faces }

type NodeLevel = Int where 2 <= it <= max_depth + 1

const batch_size = 32

// As a set of the 64 values that an entry's faces can have, those that are just one face.
const single_faces: u64 = (1 << 1) | (1 << 2) | (1 << 4) | (1 << 8) | (1 << 16) | (1 << 32)

// Two batches: the one that's being opened, and the one that's being filled.
type Batches = [Entry; 2 * batch_size]

// Whether no occupied cell of a level overlaps the range.
internal simd fn is_clear(
  nodes: Nodes,
  setbacks: Setbacks,
  range: CellRange,
  level: Level,
) -> Bool {
  spec tree = nodes.tree()

  proved require setbacks.are_for(tree), level <= nodes.depth, range.is_within(nodes.depth)

  claim terminates
  claim result == every cube: Cube {
    not (cube.level == level and tree.has(cube) and range.meets(cube))
  }

  if nodes.occupied_octants(top) == 0 {
    prove every cube: Cube { not (cube.level == level and tree.has(cube)) } by {
      trees.is_in_the_grid(tree, cube)
    }

    return true
  }

  proof root_is_in_the_range(tree, range, nodes.depth)
  if level == nodes.depth { return false }

  // The search keeps to even levels, and the top node is a level above the grid.
  reaches = reaches_of(range, level)
  first = if nodes.depth % 2 == 0 { root } else { top }
  proof starts_at_the_top(tree, reaches, range, level, first, nodes.depth.round_up(2))
  proof obstacles_are_in_the_range(tree, reaches, range, level)
  are_clear(nodes, setbacks, reaches, level, nodes.depth.round_up(2), [entry_for(first, all_faces)])
}

// The range is made up to whole cells of the level.
inline fn reaches_of(range: CellRange, level: Level) -> Reaches {
  claim are_reaches_of(result, range, level)

  (low, high) = (range.low, range.high)
  var reaches: Reaches = [0; 16]
  for face, last in [high.x, high.y, high.z, ~low.x, ~low.y, ~low.z] {
    reaches[face] = u32.wrap(last | ((1 << level) - 1))
  }

  prove every face in 0..6 {
    reaches[face] == u32.wrap(range.last(face) | ((1 << level) - 1))
  }

  reaches
}

simd fn are_clear(
  nodes: Nodes,
  setbacks: Setbacks,
  reaches: Reaches,
  view_level: Level,
  first_level: NodeLevel,
  first_entries: [Entry],
) -> Bool {
  spec search = Search { tree: nodes.tree(), reaches }

  proved require setbacks.are_for(search.tree), has_whole_cells(reaches, view_level)
  proved require view_level < first_level <= nodes.depth + 1, first_level % 2 == 0
  proved require first_entries.size <= batch_size
  proved require search.are_on(first_entries, 0, first_entries.size, first_level)
  decreases first_level

  claim terminates
  claim if result {
    search.are_clear(first_entries, 0, first_entries.size)
  } else {
    search.is_blocked()
  }

  spec is_clear = search.are_clear(first_entries, 0, first_entries.size)
  var entries: Batches = [0; 2 * batch_size], from = 0, count = first_entries.size
  var level = first_level
  for index, entry in first_entries { entries[index] = entry }

  loop {
    invariant (from == 0 or from == batch_size) and 0 <= count <= batch_size
    invariant view_level < level <= first_level and level % 2 == 0

    // Each entry is a node of this level, with the right bits for the faces that cut it.
    invariant search.are_on(entries, from, from + count, level)
    invariant if search.are_clear(entries, from, from + count) { is_clear }
    decreases level

    if level >= lowest_level and setbacks.tiers.get((level - lowest_level) >> 1) is some(tier) {
      count = keep_close(proof_only(nodes), tier, reaches, level, edit entries, from, count)
        else return false
      if count == 0 { return true }
    }

    faces = faces_at(reaches, level)
    if level == view_level + 1 {
      return are_octants_clear(
        nodes,
        proof_only(reaches),
        proof_only(level),
        faces,
        entries,
        from,
        count,
      )
    }

    if level == view_level + 2 {
      return are_bricks_clear(
        nodes,
        proof_only(reaches),
        proof_only(level),
        faces,
        entries,
        from,
        count,
      )
    }

    // The lowest levels are too large for the cache.
    if level == 4 {
      for entry in entries[from..from + count] {
        nodes.prefetch_one(nodes.first_child(node_in(entry)), true)
      }
    }

    spec opened = entries
    to = batch_size - from
    var size = 0
    for index in from..from + count {
      invariant every i in from..from + count { entries[i] == opened[i] }
      invariant if search.are_clear(entries, to, to + size) {
        search.are_clear(opened, from, index)
      }

      entry = entries[index]
      child = nodes.first_child(node_in(entry))
      occupied = nodes.grandchildren(node_in(entry), child)
      uncut = without(faces.cut, entry)
      inside = occupied & uncut
      if inside != 0 {
        proof uncut_cell_obstructs(search, entry, level, faces, uncut, occupied)
        return false
      }

      reached = without(faces.missed, entry)
      overlapping = occupied & reached
      var rest = overlapping
      first = nodes.first_child(child)
      loop {
        // The batch that's being filled is two levels down.
        invariant 0 <= size <= batch_size and search.are_on(entries, to, to + size, level - 2)
        invariant if search.are_clear(entries, to, to + size) {
          search.are_clear(opened, from, index) and search.are_taken_clear(entry, overlapping, rest)
        }

        decreases (rest, size)

        spec (last_rest, last_size) = (rest, size)
        while rest != 0 and size < batch_size {
          invariant rest < last_rest or (rest == last_rest and size == last_size)
          invariant if search.are_clear(entries, to, to + size) {
            search.are_clear(opened, from, index)
              and search.are_taken_clear(entry, overlapping, rest)
          }

          proof bits.takes_a_bit(rest, overlapping)
          path = masks.first_set_bit(rest)
          rest = masks.clear_first_set_bit(rest)
          node = first + count_below(occupied, path)
          proof makes_an_inner_entry(search, entry, level, faces, reached, occupied, path, node)
          entries[to + size] = entry_for(node, entry & faces.cut[path])

          size += 1
        }

        if rest == 0 { break }
        if not are_clear(nodes, setbacks, reaches, view_level, level - 2, entries[to..to + size]) {
          return false
        }

        size = 0
      }

      proof only_overlapping_cells_obstruct(search, entry, level, faces, reached, occupied)
    }

    if size == 0 { return true }
    (from, count, level) = (to, size, level - 2)
  }
}

// Drops a batch's nodes whose setbacks keep them out of the range, and returns how many are left.
// It returns none if a setback shows that a cell is in the range.
inline fn keep_close(
  nodes: ProofOnly<Nodes>,
  tier: Tier,
  reaches: Reaches,
  level: NodeLevel,
  edit entries: Batches,
  from: Int,
  count: Int,
) -> Int? {
  spec search = Search { tree: nodes.tree(), reaches }

  proved require tier.is_for(search.tree, level), level % 2 == 0
  proved require search.are_on(entries, from, from + count, level)

  claim terminates
  claim if result is none { search.is_blocked() }
  claim if result is some(kept) {
    kept <= count and search.are_on(entries, from, from + kept, level)
  }

  claim if result is some(kept) and search.are_clear(entries, from, from + kept) {
    search.are_clear(old entries, from, from + count)
  }

  var limits = [u32(0); 16]
  for k in 0..16 { limits[k] = limit_of(reaches[k], level) }
  prove every k in 0..16 { limits[k] == limit_of(reaches[k], level) }

  // `seen` has a bit for each value that a kept entry's faces have had.
  var seen: u64 = 0, kept = 0
  for index in from..from + count {
    invariant 0 <= kept <= index - from and search.are_on(entries, from, from + kept, level)
    invariant if search.are_clear(entries, from, from + kept) {
      search.are_clear(old entries, from, index)
    }

    entry = entries[index]
    bytes = widened(tier.at(node_in(entry)))
    beyond = bitmask_x16(k => u32(bytes[k]) > limits[k])
    is_kept = faces_in(entry) & beyond == 0
    prove every face in 0..6 {
      has_bit(beyond, face)
        == (byte_of(tier.at(node_in(entry)), face) > limit_of(reaches[face], level))
    }

    proof setbacks_decide(search, tier, entry, level, beyond, seen)
    entries[from + kept] = entry

    kept += Int(is_kept)
    seen |= u64(Int(is_kept)) << faces_in(entry)
  }

  // If just one face cuts a node, the cell that's nearest to that face is in the range.
  if seen & single_faces != 0 and level <= highest_exact_level { none } else { kept }
}

// The largest setback that a cube can have, and still hold a cell within a reach that ends in it.
inline fn limit_of(reach: u32, level: NodeLevel) -> u32 {
  (reach & ((u32(1) << level) - 1)) >> unit_level(level)
}

// An odd level is the last, and its cells are a brick's octants.
inline fn are_octants_clear(
  nodes: Nodes,
  reaches: ProofOnly<Reaches>,
  level: ProofOnly<NodeLevel>,
  faces: Faces,
  entries: Batches,
  from: Int,
  count: Int,
) -> Bool {
  spec search = Search { tree: nodes.tree(), reaches }

  proved require has_whole_cells(reaches, level - 1), are_faces_at(faces, reaches, level)
  proved require search.are_on(entries, from, from + count, level)

  claim if result { search.are_clear(entries, from, from + count) } else { search.is_blocked() }

  var found: u64 = 0
  for index, entry in entries[from..from + count] {
    invariant if found == 0 {
      search.are_clear(entries, from, from + index)
    } else {
      search.is_blocked()
    }

    reached = without(faces.missed, entry)
    proof octants_decide(search, entry, level, faces, reached)
    found |= solid[nodes.occupied_octants(node_in(entry))] & reached
  }

  found == 0
}

inline fn are_bricks_clear(
  nodes: Nodes,
  reaches: ProofOnly<Reaches>,
  level: ProofOnly<NodeLevel>,
  faces: Faces,
  entries: Batches,
  from: Int,
  count: Int,
) -> Bool {
  spec search = Search { tree: nodes.tree(), reaches }

  proved require has_whole_cells(reaches, level - 2), are_faces_at(faces, reaches, level)
  proved require search.are_on(entries, from, from + count, level)

  claim if result { search.are_clear(entries, from, from + count) } else { search.is_blocked() }

  var found: u64 = 0
  for index, entry in entries[from..from + count] {
    invariant if found == 0 {
      search.are_clear(entries, from, from + index)
    } else {
      search.is_blocked()
    }

    occupied = nodes.grandchildren(node_in(entry), nodes.first_child(node_in(entry)))
    reached = without(faces.missed, entry)
    proof brick_decides(search, entry, level, faces, reached, occupied)
    found |= occupied & reached
  }

  found == 0
}

// Returns the cells of a brick that have none of an entry's faces.
inline fn without(faces: [u8; 64], entry: Entry) -> u64 {
  claim never panics
  claim are_without(result, faces, entry)

  var both = [u8(0); 64]
  for k in 0..64 { both[k] = faces[k] & u8.wrap(entry) }
  bitmask_x64(k => both[k] == 0)
}

// For each cell of a brick, a bit for each reach that ends before it, and for each that ends before
// it or in it.
data Faces { missed: [u8; 64] = [0; 64], cut: [u8; 64] = [0; 64] }

inline fn faces_at(reaches: Reaches, level: NodeLevel) -> Faces {
  claim are_faces_at(result, reaches, level)

  x = tables[0][last_layer(reaches[0], level)][last_layer(reaches[3], level)]
  y = tables[1][last_layer(reaches[1], level)][last_layer(reaches[4], level)]
  z = tables[2][last_layer(reaches[2], level)][last_layer(reaches[5], level)]
  var missed = [u8(0); 64], cut = [u8(0); 64]
  for k in 0..64 { missed[k] = x.missed[k] | y.missed[k] | z.missed[k] }
  for k in 0..64 { cut[k] = x.cut[k] | y.cut[k] | z.cut[k] }
  prove every path in 0..64 { are_faces_of(missed[path], cut[path], reaches, level, path) } by {
    tables_add_up(reaches, level, path, missed[path], cut[path])
  }

  Faces { missed, cut }
}

// Which layer of a cube's brick a reach ends in, if it ends in the cube.
inline fn last_layer(reach: u32, level: NodeLevel) -> u32 { (reach >> (level - 2)) & 3 }

// For each axis, by the layers that its two reaches end in.
const tables: [[[Faces; 4]; 4]; 3] = all_tables()

fn all_tables() -> [[[Faces; 4]; 4]; 3] {
  var all = [[[Faces {}; 4]; 4]; 3]
  for axis in 0..3 {
    for both in 0..16 {
      edit faces = all[axis][both / 4][both % 4]
      for path, index in indexes[axis] {
        for (face, inset, last) in [(axis, index, both / 4), (axis + 3, 3 - index, both % 4)] {
          if inset > last { faces.missed[path] |= u8(1) << face }
          if inset >= last { faces.cut[path] |= u8(1) << face }
        }
      }
    }
  }

  all
}

// For each node's byte, the brick in which those octants are full.
const solid: [u64; 256] = all_solid()

fn all_solid() -> [u64; 256] {
  var all = [u64(0); 256]
  for byte, edit brick in all {
    for octant in 0..8 { brick |= u64(255 * ((byte >> octant) & 1)) << (8 * octant) }
  }

  all
}
