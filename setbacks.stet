// How far each node's occupied cells stay back from its six faces.
//
// With these, a box that's just above a floor is cleared by a few large cubes, and not by every
// small one under it. They're kept for every second level from `lowest_level` up. They're worked
// out from the tree, and aren't saved.

import masks
import ./bits { is_rest_of, ones_below }
import ./bricks { indexes }
import ./cubes { Cube }
import ./grid { Level, max_depth }
import ./nodes { Nodes }
import ./trees { Tree }

part proofs/setbacks

// Faces 0 to 2 are a cube's low faces along x, y and z, and faces 3 to 5 are its high ones.
const face_count = 6

pub const lowest_level = 4

// A setback is a byte, so above this level it counts larger cells than the finest, rounded down.
pub const highest_exact_level = 8

pub inline fn unit_level(level: Int) -> Int { max(level - highest_exact_level, 0) }

// Setbacks are left out if the lowest would be more than this part of the tree's size. That only
// happens when the points are too far apart to make surfaces.
const largest_part = 4

// How many nodes one core measures at a time.
const nodes_per_share = 2048

// Six bytes for each node of a level, from `first_node` on, and two spare so that a word can be
// read.
pub data Tier { first_node: Int = 0, bytes: List<u8> = [] }

pub type Setbacks { pub readonly tiers: List<Tier> }

Setbacks is Equal

// Whether each tier has every one of its level's setbacks right.
pub spec fn Setbacks.are_for(self, tree: Tree) -> Bool {
  every number, tier in @tiers { tier.is_for(tree, lowest_level + 2 * number) }
}

pub spec fn Tier.is_for(self, tree: Tree, level: Int) -> Bool {
  opaque
  size = face_count * (tree.start(level - 1) - tree.start(level))
  level <= tree.depth
    and @first_node == tree.start(level)
    and @bytes.size == size + 2
    and every at in 0..size { @bytes[at] == setback_at(tree, @first_node, at) }
}

pub fn Setbacks.of(nodes: Nodes) -> Setbacks {
  claim never panics
  claim terminates
  claim result.are_for(nodes.tree())

  count = nodes.cell_counts.get(lowest_level) else 0
  if count * face_count * largest_part > nodes.bytes().size { return Setbacks.empty() }
  Setbacks.measure(nodes)
}

pub fn Setbacks.empty() -> Setbacks { Setbacks { tiers: [] } }

pub fn Setbacks.measure(nodes: Nodes) -> Setbacks {
  claim never panics
  claim terminates
  claim result.are_for(nodes.tree())

  var tiers = List<Tier>()
  for number in 0..(nodes.depth - lowest_level + 2) / 2 {
    tiers.push(Tier.measure(nodes, lowest_level + 2 * number, tiers))
  }

  Setbacks { tiers }
}

fn Tier.measure(nodes: Nodes, level: Level, lower: [Tier]) -> Tier {
  spec tree = nodes.tree()

  proved require level == lowest_level + 2 * lower.size, level <= nodes.depth
  proved require lower.is_empty() or lower[lower.size - 1].is_for(tree, level - 2)

  claim never panics
  claim terminates
  claim result.is_for(tree, level)

  count = nodes.cell_counts[level]
  first_node = nodes.first_on(level)
  var bytes = List<u8>()
  bytes.reserve_exact(face_count * count + 2)
  bytes.grow_by(face_count * count, 0)
  bytes.parallel_chunks(face_count * nodes_per_share, (start, edit part) => {
    first = first_node + start / face_count
    if lower.last() is some(below) {
      measure_from_below(nodes, below, level, first, edit part)
    } else {
      measure_lowest(nodes, first, edit part)
    }
  })

  bytes.grow_by(2, 0)
  Tier { first_node, bytes }
}

// Returns a node's setbacks, with face 0 in the lowest byte. The top two bytes mean nothing.
pub inline fn Tier.at(self, node: Int) -> u64 {
  @bytes.load_le64(face_count * (node - @first_node))
}

// For each face, and each cell of a brick, how many cells are between the two.
const insets: [[u8; 64]; face_count] = all_insets()

fn all_insets() -> [[u8; 64]; face_count] {
  var all = [[u8(0); 64]; face_count]
  for axis in 0..3 {
    for path in 0..64 {
      (all[axis][path], all[axis + 3][path]) = (indexes[axis][path], 3 - indexes[axis][path])
    }
  }

  all
}

// For each face, the cells of a brick that are no more than 0, 1, 2 and 3 cells from it.
const slabs: [[u64; 4]; face_count] = all_slabs()

fn all_slabs() -> [[u64; 4]; face_count] {
  var all = [[u64(0); 4]; face_count]
  for face in 0..face_count {
    for path in 0..64 {
      for inset in insets[face][path]..4 { all[face][inset] |= u64(1) << path }
    }
  }

  all
}

// How many layers of empty cells a brick has at one face. It can't be empty.
inline fn setback_of(brick: u64, face: Int) -> Int {
  claim 0 <= result <= 3

  Int(brick & slabs[face][0] == 0)
    + Int(brick & slabs[face][1] == 0)
    + Int(brick & slabs[face][2] == 0)
}

simd fn measure_lowest(nodes: Nodes, first: Int, edit bytes: [u8]) {
  spec tree = nodes.tree()

  proved require is_share(tree, lowest_level, first, bytes.size)

  claim never panics
  claim terminates
  claim every at in 0..bytes.size { bytes[at] == setback_at(tree, first, at) }

  proof trees.has_a_byte(tree, first, 4)
  var child = nodes.first_child(first)
  proof trees.has_a_byte(tree, child, 3)
  var brick = nodes.first_child(child)
  proof trees.has_a_byte(tree, brick, 2)
  var leaf = nodes.first_child(brick)
  for number in 0..bytes.size / face_count {
    invariant child == tree.first_child(first + number)
    invariant brick == tree.first_child(child) and leaf == tree.first_child(brick)
    invariant every at in 0..face_count * number { bytes[at] == setback_at(tree, first, at) }

    node = first + number
    proof trees.has_a_byte(tree, node, 4)
    occupied = nodes.grandchildren(node, child)
    child += nodes.occupied_octants(node).count_ones()
    layers = overlay(nodes, proof_only(node), occupied, edit brick, edit leaf)
    proof trees.brick_counts_children(tree, node, occupied, 8)
    proof bits.counts_ones_of_byte(tree.byte(node))
    for face in 0..face_count {
      invariant every at in 0..face_count * number + face {
        bytes[at] == setback_at(tree, first, at)
      }

      proof brick_shows_nearest_layer(tree, node, 4, occupied, face)
      proof overlay_gives_setback(layers, tree, node, face)
      inset = setback_of(occupied, face)
      bytes[face_count * number + face] =
        u8(4 * inset + setback_of(layer_at(layers, face, inset), face))
    }
  }
}

// For each axis, the bricks in each layer of a node, laid over each other.
type Overlay = [[u64; 4]; 3]

inline fn layer_at(layers: Overlay, face: Int, inset: Int) -> u64 {
  if face < 3 { layers[face][inset] } else { layers[face - 3][3 - inset] }
}

// `brick` and `leaf` are the first nodes on those levels below this one, and are moved past its
// last.
inline fn overlay(
  nodes: Nodes,
  node: ProofOnly<Int>,
  occupied: u64,
  edit brick: Int,
  edit leaf: Int,
) -> Overlay {
  spec tree = nodes.tree()
  spec cube = tree.cube_of(node)

  proved require tree.is_on(node, 4), tree.depth >= 4, tree.is_brick_of(occupied, node)
  proved require brick == tree.first_child(tree.first_child(node)), leaf == tree.first_child(brick)

  claim never panics
  claim terminates
  claim brick == old brick + ones_below(occupied, 64) and leaf == tree.first_child(brick)
  claim every face in 0..face_count { shows_gap(result, tree, cube, face, 64) }

  var layers: Overlay = [[0; 4]; 3], rest = occupied
  proof bits.starts_on_bits(occupied)
  prove every face in 0..face_count {
    shows_gap(layers, tree, cube, face, masks.first_set_bit(rest))
  } by {
    nearest_brick_is_occupied(tree, node, 4, occupied, face)
  }

  while rest != 0 {
    invariant is_rest_of(rest, occupied)
    invariant brick == old brick + ones_below(occupied, masks.first_set_bit(rest))
    invariant leaf == tree.first_child(brick)
    invariant every face in 0..face_count {
      shows_gap(layers, tree, cube, face, masks.first_set_bit(rest))
    }

    proof bits.takes_a_bit(rest, occupied)
    path = masks.first_set_bit(rest)
    rest = masks.clear_first_set_bit(rest)
    proof trees.finds_inner_node(tree, node, 4, occupied, path)
    proof trees.has_a_byte(tree, brick, 2)
    cells = nodes.grandchildren(brick, leaf)
    spec before = layers
    for axis in 0..3 { layers[axis][indexes[axis][path]] |= cells }
    prove every face in 0..face_count {
      shows_gap(layers, tree, cube, face, masks.first_set_bit(rest))
    } by {
      nearest_brick_is_occupied(tree, node, 4, occupied, face)
      brick_shows_nearest_layer(tree, brick, 2, cells, face)
      adds_a_brick(before, layers, tree, cube, face, path, masks.first_set_bit(rest), cells)
    }

    leaf += nodes.occupied_octants(brick).count_ones()
    brick += 1
  }

  layers
}

simd fn measure_from_below(nodes: Nodes, below: Tier, level: Level, first: Int, edit bytes: [u8]) {
  spec tree = nodes.tree()

  proved require level >= 6, below.is_for(tree, level - 2), is_share(tree, level, first, bytes.size)

  claim never panics
  claim terminates
  claim every at in 0..bytes.size { bytes[at] == setback_at(tree, first, at) }

  for number in 0..bytes.size / face_count {
    least = least_gaps(nodes, below, level, first + number)
    for face in 0..face_count {
      invariant every at in 0..face_count * number + face {
        bytes[at] == setback_at(tree, first, at)
      }

      proof rounds_to_setback(tree, first + number, level, face, least[face])
      bytes[face_count * number + face] = u8(least[face] >> unit_level(level))
    }
  }
}

// Returns a node's gaps in cells of level 0, as nearly as the setbacks below it can tell them.
inline fn least_gaps(nodes: Nodes, below: Tier, level: Level, node: Int) -> [Int; face_count] {
  spec tree = nodes.tree()
  spec cube = tree.cube_of(node)

  proved require 6 <= level <= nodes.depth, below.is_for(tree, level - 2), tree.is_on(node, level)

  claim never panics
  claim terminates
  claim every face in 0..face_count {
    rounded(gap(tree, cube, face), level) <= result[face] <= gap(tree, cube, face)
  }

  proof trees.node_has_a_cube(tree, node, level)
  proof trees.has_a_byte(tree, node, level)
  child = nodes.first_child(node)
  proof trees.has_a_byte(tree, child, level - 1)
  occupied = nodes.grandchildren(node, child)
  var grandchild = nodes.first_child(child), rest = occupied, least = [1 << max_depth; face_count]
  proof bits.starts_on_bits(occupied)
  prove every face in 0..face_count {
    has_bit(occupied, nearest_path(tree, cube, face)) and gap(tree, cube, face) < 1 << max_depth
  } by {
    nearest_brick_is_occupied(tree, node, level, occupied, face)
  }

  while rest != 0 {
    invariant is_rest_of(rest, occupied)
    invariant grandchild
      == tree.first_child(child) + ones_below(occupied, masks.first_set_bit(rest))
    invariant every face in 0..face_count { rounded(gap(tree, cube, face), level) <= least[face] }
    invariant every face in 0..face_count {
      least[face] <= gap(tree, cube, face)
        or nearest_path(tree, cube, face) >= masks.first_set_bit(rest)
    }

    proof bits.takes_a_bit(rest, occupied)
    path = masks.first_set_bit(rest)
    rest = masks.clear_first_set_bit(rest)
    proof trees.finds_inner_node(tree, node, level, occupied, path)
    proof reads_setback(below, tree, level - 2, grandchild, 0)
    word = below.at(grandchild)
    inner = word.le_bytes()
    prove every face in 0..face_count { inner[face] == byte_of(word, face) }
    prove every face in 0..face_count {
      inner[face] == gap(tree, cube.grandchild(path), face) >> unit_of(level - 2)
    } by {
      reads_setback(below, tree, level - 2, grandchild, face)
    }

    prove every face in 0..face_count {
      through = gap_through(path, inner[face], level, face)
      rounded(gap(tree, cube, face), level) <= through
        and (path != nearest_path(tree, cube, face) or through <= gap(tree, cube, face))
    } by {
      setback_below_bounds_gap(tree, cube, level, face, path, inner[face])
    }

    grandchild += 1
    for face in 0..face_count {
      least[face] = min(least[face], gap_through(path, inner[face], level, face))
    }
  }

  least
}

inline fn gap_through(path: Int, inner_setback: u8, level: Level, face: Int) -> Int {
  (Int(insets[face][path]) << (level - 2)) + (Int(inner_setback) << unit_level(level - 2))
}

pub fn Setbacks.memory_size(self) -> Size { @tiers.sum(tier => tier.bytes.size) }
