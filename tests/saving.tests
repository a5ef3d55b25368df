import crc
import random
import tomb_octree { Grid, Octree, Point, max_coordinate }
import ./fixtures { scan_of }
import ./plain { occupied_cells }
import ./scenes { random_scene }

fn sample() -> List<u8> {
  grid = Grid.covering(Point(-2, 0, 256), Point(37, 39, 295), 10)
  scan_of(grid, [Point(8, 0, 256), Point(18, 30, 276), Point(18, 20, 286)]).to_bytes()
}

// Makes the checksum fit again, so that the checks behind it are reached.
fn resealed(take bytes: List<u8>) -> List<u8> {
  end = bytes.size - 4
  bytes.store_le32(end, crc.crc32(0, bytes[..end]))
  bytes
}

test "the format, worked by hand" {
  var expected = copy "TOMBOCT".bytes
  expected.push(1)
  for number in [-2, 0, 256, 10] { expected.put_le_i64(number) }
  expected.extend([2, 1, 0b1000_0001, 0b0000_0010, 0b0001_0100])
  expected.put_le32(0xd5b895ca)
  expect sample() == expected
}

test "a saved scan loads as it was" (seed: Int) {
  var rng = random.new(seed)
  scene = random_scene(edit rng)
  expect Octree.from_bytes(scene.tree.to_bytes()) == scene.tree
}

test "a saved scan has one byte for each occupied cube that's divided, and 46 more" (seed: Int) {
  var rng = random.new(seed), divided = 0
  scene = random_scene(edit rng)
  grid = scene.tree.grid
  for level in 1..=grid.depth {
    divided += occupied_cells(scene.points, grid.origin, grid.cell_size << level).size
  }

  expect scene.tree.to_bytes().size == divided + 46
}

test "the order of the points, and repeats, make no difference" (seed: Int) {
  var rng = random.new(seed)
  scene = random_scene(edit rng)
  var points = scene.points + scene.points
  rng.shuffle(edit points)
  expect scan_of(scene.tree.grid, points).to_bytes() == scene.tree.to_bytes()
}

test "a scan with any one bit flipped is refused" {
  for at in 0..sample().size {
    for bit in 0..8 {
      var bytes = sample()
      bytes[at] ^= u8(1) << bit
      if at < 7 {
        expect Octree.from_bytes(bytes) fails :not_a_scan
      } else if at == 7 {
        expect Octree.from_bytes(bytes) fails :unknown_version(_)
      } else {
        expect Octree.from_bytes(bytes) fails :damaged
      }
    }
  }
}

test "a scan that's cut short or runs on is refused, even with a good checksum" {
  bytes = sample()
  for size in 0..7 { expect Octree.from_bytes(bytes[..size]) fails :not_a_scan }
  for size in 7..bytes.size { expect Octree.from_bytes(bytes[..size]) fails :damaged }
  for size in 12..bytes.size {
    expect Octree.from_bytes(resealed(bytes[..size])) fails :damaged
  }

  expect Octree.from_bytes(resealed(bytes + [1])) fails :damaged
}

test "an impossible grid is refused, even with a good checksum" {
  // These put the origin out of range, or the grid's far side, and give bad cell sizes and depths.
  (at, byte) = each((15, 0x7f), (21, 1), (32, 0), (39, 0x80), (40, 1), (40, 3), (40, 22))
  var bytes = sample()
  bytes[at] = u8(byte)
  expect Octree.from_bytes(resealed(bytes)) fails :damaged
}

// A file needn't come from a scanner, and loading works out more from the tree than it reads.
test "any well-formed tree loads, on any grid, and saves as the same bytes" (seed: Int) {
  var rng = random.new(seed)
  depth = if rng.chance(0.5) { rng.between(2, 6) } else { rng.between(2, 21) }
  largest = 1 << min(41 - depth, 40)
  cell_size = if rng.chance(0.5) { largest } else { rng.between(1, largest) }
  var bytes = copy sample()[..8]
  for _ in 0..3 {
    bytes.put_le_i64(
      if rng.chance(0.5) { -max_coordinate } else { max_coordinate - (cell_size << depth) }
    )
  }

  bytes.put_le_i64(cell_size)
  bytes.extend([u8(depth), 1])
  var count = 1
  for _ in 0..depth {
    spread = if count < 300 and rng.chance(0.6) { 256 } else { 1 }
    level = List.filled_by(count, _ => u8(rng.below(spread) | (1 << rng.below(8))))
    bytes.extend(level)
    count = level.sum(byte => byte.count_ones())
  }

  saved = resealed(bytes + [0, 0, 0, 0])
  tree = Octree.from_bytes(saved)
  expect tree.view().cell_count() == count and tree.to_bytes() == saved
}
