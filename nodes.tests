import random

test "a small tree, worked by hand" {
  // The root has octants 0 and 7. The first has its octant 1, and the second its octants 2 and 4.
  nodes = try Nodes.of_bytes([1, 0b1000_0001, 0b0000_0010, 0b0001_0100], 2)
  expect nodes.cell_counts == [3, 2, 1]
  occupied = [Cell { x: 1, y: 0, z: 0 }, Cell { x: 2, y: 3, z: 2 }, Cell { x: 2, y: 2, z: 3 }]
  for n in 0..64 {
    cell = Cell { x: n % 4, y: n / 4 % 4, z: n / 16 }
    expect nodes.has(cell, 0) == occupied.has(cell)
  }

  expect nodes.has(Cell { x: 1, y: 1, z: 1 }, 1) and not nodes.has(Cell { x: 1, y: 0, z: 0 }, 1)
  expect nodes.has(Cell { x: 0, y: 0, z: 0 }, 2)
}

test "an empty tree has nothing at any level" {
  nodes = try Nodes.of_bytes([0], 2)
  expect nodes.cell_counts == [0, 0, 0]
  expect not nodes.has(Cell { x: 0, y: 0, z: 0 }, each(0..3))
}

test "bytes that aren't exactly one tree are refused" {
  expect Nodes.of_bytes([1, 1, 1], 2) is not none
  expect Nodes.of_bytes([], 2) is none
  expect Nodes.of_bytes([1, 3, 1], 2) is none     // A child is missing.
  expect Nodes.of_bytes([1, 1, 1, 1], 2) is none  // A byte has no parent.
  expect Nodes.of_bytes([1, 1, 0], 2) is none     // An occupied cube has nothing in it.
  expect Nodes.of_bytes([2, 1, 1], 2) is none     // The root is outside the grid.
}

test "children are found across several segments, even when every bit is set" {
  is_solid = each(true, false)
  var rng = random.new(1), bytes: List<u8> = [1], level_size = 1, last_start = 0
  for _ in 0..7 {
    last_start = bytes.size
    for _ in 0..level_size {
      bytes.push(if is_solid { 255 } else { u8(rng.below(256)) | 0x5b })
    }

    level_size = bytes[last_start..].sum(byte => byte.count_ones())
  }

  expect last_start > 8 * words_per_segment
  nodes = try Nodes.of_bytes(bytes, 7)
  var next_child = 1
  for node in 0..last_start {
    for octant in 0..8 {
      if (bytes[node] >> octant) & 1 == 0 { continue }
      expect nodes.child(node, octant) == next_child
      next_child += 1
    }
  }
}
