// How far each node's occupied cells stay back from its six faces.
//
// With these, a box that's just above a floor is cleared by a few large cubes, and not by every
// small one under it. They're kept for every second level from `lowest_level` up. They're worked
// out from the tree, and aren't saved.

import masks
import ./bricks { indexes }
import ./grid { Level, max_depth }
import ./nodes { Nodes }

// Faces 0 to 2 are a cube's low faces along x, y and z, and faces 3 to 5 are its high ones.
const face_count = 6

pub const lowest_level = 4

// A margin is a byte, so above this level it counts larger cells than the finest, rounded down.
pub const highest_exact_level = 8

pub inline fn unit_level(level: Int) -> Int { max(level - highest_exact_level, 0) }

// Margins are left out if the lowest would be more than this part of the tree's size. That only
// happens when the points are too far apart to make surfaces.
const largest_part = 4

// How many nodes one core measures at a time.
const nodes_per_share = 2048

// Six bytes for each node of a level, from `first_node` on, and two spare so that a word can be
// read.
pub data Layer { first_node: Int = 0, bytes: List<u8> = [] }

pub type Margins { pub readonly layers: List<Layer> }

Margins is Equal

pub fn Margins.of(nodes: Nodes) -> Margins {
  count = nodes.cell_counts.get(lowest_level) else 0
  if count * face_count * largest_part > nodes.bytes().size { return Margins.empty() }
  Margins.measure(nodes)
}

pub fn Margins.empty() -> Margins { Margins { layers: [] } }

pub fn Margins.measure(nodes: Nodes) -> Margins {
  var layers = List<Layer>()
  for level in lowest_level..=nodes.depth by 2 {
    count = nodes.cell_counts[level]
    first_node = 1 + nodes.cell_counts[level + 1..].sum()
    var bytes = List<u8>.filled(face_count * count + 2, 0)
    bytes[..face_count * count].parallel_chunks(
      face_count * nodes_per_share,
      (start, edit part) => {
        first = first_node + start / face_count
        if layers.last() is some(below) {
          measure_from_below(nodes, below, level, first, edit part)
        } else {
          measure_lowest(nodes, first, edit part)
        }
      },
    )

    layers.push(Layer { first_node, bytes })
  }

  Margins { layers }
}

// Returns a node's margins, with face 0 in the lowest byte. The top two bytes mean nothing.
pub inline fn Layer.at(self, node: Int) -> u64 {
  @bytes.load_le64(face_count * (node - @first_node))
}

// For each face, and each cell of a brick, how many cells are between the two.
const insets: [[u8; 64]; face_count] = all_insets()

fn all_insets() -> [[u8; 64]; face_count] {
  var all = [[u8(0); 64]; face_count]
  for axis in 0..3 {
    for path in 0..64 {
      (all[axis][path], all[axis + 3][path]) = (indexes[axis][path], 3 - indexes[axis][path])
    }
  }

  all
}

// For each face, the cells of a brick that are no more than 0, 1, 2 and 3 cells from it.
const slabs: [[u64; 4]; face_count] = all_slabs()

fn all_slabs() -> [[u64; 4]; face_count] {
  var all = [[u64(0); 4]; face_count]
  for face in 0..face_count {
    for path in 0..64 {
      for inset in insets[face][path]..4 { all[face][inset] |= u64(1) << path }
    }
  }

  all
}

// How many layers of empty cells a brick has at one face. It can't be empty.
inline fn margin_of(brick: u64, face: Int) -> Int {
  Int(brick & slabs[face][0] == 0)
    + Int(brick & slabs[face][1] == 0)
    + Int(brick & slabs[face][2] == 0)
}

simd fn measure_lowest(nodes: Nodes, first: Int, edit bytes: [u8]) {
  var child = nodes.first_child(first)
  var brick = nodes.first_child(child)
  var leaf = nodes.first_child(brick)
  for number in 0..bytes.size / face_count {
    occupied = nodes.grandchildren(first + number, child)
    child += nodes.occupied_octants(first + number).count_ones()

    // The bricks in each layer of the node are laid over each other, along each axis.
    var layers = [[u64(0); 4]; 3], rest = occupied
    while rest != 0 {
      path = masks.first_set_bit(rest)
      rest = masks.clear_first_set_bit(rest)
      cells = nodes.grandchildren(brick, leaf)
      leaf += nodes.occupied_octants(brick).count_ones()
      brick += 1
      for axis in 0..3 { layers[axis][indexes[axis][path]] |= cells }
    }

    for axis in 0..3 {
      (low, high) = (margin_of(occupied, axis), margin_of(occupied, axis + 3))
      bytes[face_count * number + axis] = u8(4 * low + margin_of(layers[axis][low], axis))
      bytes[face_count * number + axis + 3] =
        u8(4 * high + margin_of(layers[axis][3 - high], axis + 3))
    }
  }
}

simd fn measure_from_below(nodes: Nodes, below: Layer, level: Level, first: Int, edit bytes: [u8]) {
  for number in 0..bytes.size / face_count {
    child = nodes.first_child(first + number)
    var grandchild = nodes.first_child(child), rest = nodes.grandchildren(first + number, child)
    var least = [1 << max_depth; face_count]
    while rest != 0 {
      path = masks.first_set_bit(rest)
      rest = masks.clear_first_set_bit(rest)
      inner = below.at(grandchild).le_bytes()
      grandchild += 1
      for face in 0..face_count {
        margin =
          (Int(insets[face][path]) << (level - 2)) + (Int(inner[face]) << unit_level(level - 2))
        least[face] = min(least[face], margin)
      }
    }

    for face in 0..face_count {
      bytes[face_count * number + face] = u8(least[face] >> unit_level(level))
    }
  }
}

pub fn Margins.memory_size(self) -> Size { @layers.sum(layer => layer.bytes.size) }
