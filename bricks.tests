import random

// The tree's bytes, by dividing one cube at a time in the order of a queue.
fn plain_bytes(cells: [Cell], depth: Int) -> List<u8> {
  if cells.is_empty() { return [0] }

  var bytes: List<u8> = [1], cubes: List<List<Cell>> = [copy cells]
  for level in reverse 0..depth {
    var parts = List<List<Cell>>()
    for cube in cubes {
      var byte: u8 = 0
      for octant in 0..8 {
        inside = cube.filter(cell => {
          (cell.x >> level) % 2 + (cell.y >> level) % 2 * 2 + (cell.z >> level) % 2 * 4 == octant
        })

        if inside.is_empty() { continue }
        byte += u8(1 << octant)
        parts.push(inside)
      }

      bytes.push(byte)
    }

    cubes = parts
  }

  bytes
}

fn built_bytes(cells: [Cell], depth: Depth, cache_bits: CacheBits) -> List<u8> {
  var bricks = Bricks(cache_bits)
  for cell in cells { bricks.add_cell(cell) }
  copy bricks.into_nodes(depth).bytes()
}

test "cells anywhere in the deepest grid give the plain version's bytes" (cells: List<Cell>) {
  expect built_bytes(cells, max_depth, each(1, 4)) == plain_bytes(cells, max_depth)
}

// A small cache makes the same brick come out many times, and be merged many times.
test "crowded cells give the plain version's bytes, whatever the cache" (seed: Int) {
  var rng = random.new(seed)
  depth = rng.between(2, 6)
  side = 1 << depth
  cells = List.filled_by(rng.below(600), _ => {
    Cell { x: rng.below(side), y: rng.below(side), z: rng.below(side) }
  })

  expect built_bytes(cells, depth, rng.between(1, 8)) == plain_bytes(cells, depth)
}

test "scanning the same cells again takes no more memory" {
  var bricks = Bricks(2)
  for _ in 0..100 {
    for n in 0..400 { bricks.add_cell(Cell { x: n % 20 * 4, y: n / 20 * 4, z: 0 }) }
    expect bricks.sorted.size <= 400 and bricks.waiting.size <= 50
  }
}
