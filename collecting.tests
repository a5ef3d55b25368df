import random
import ./grid { Cell, max_depth }

// The tree's bytes, by dividing one cube at a time in the order of a queue.
fn plain_bytes(cells: [Cell], depth: Int) -> List<u8> {
  if cells.is_empty() { return [0] }

  var bytes: List<u8> = [1], cubes: List<List<Cell>> = [copy cells]
  for level in reverse 0..depth {
    var parts = List<List<Cell>>()
    for cube in cubes {
      var byte: u8 = 0
      for octant in 0..8 {
        inside = cube.filter(cell => {
          (cell.x >> level) % 2 + (cell.y >> level) % 2 * 2 + (cell.z >> level) % 2 * 4 == octant
        })

        if inside.is_empty() { continue }
        byte += u8(1 << octant)
        parts.push(inside)
      }

      bytes.push(byte)
    }

    cubes = parts
  }

  bytes
}

// Its cells have a side of 1, so a point is its own cell.
fn unit_grid(depth: Depth) -> Grid {
  Grid.of_parts(Point(0, 0, 0), 1, depth) else panic("it's far from the largest coordinate")
}

fn built_bytes(cells: [Cell], depth: Depth, sizes: Sizes, batch_size: Int) -> List<u8> {
  var collector = Collector(sizes)
  for batch in cells.chunks(batch_size) {
    points = batch.map(cell => Point(cell.x, cell.y, cell.z))
    if not collector.add(unit_grid(depth), points) { panic("a cell is outside the grid") }
  }

  copy collector.into_nodes(depth).bytes()
}

test "cells anywhere in the deepest grid give the plain version's bytes" (cells: List<Cell>) {
  sizes = each(Sizes { share: 1, bitmaps: 1, page: 1 }, Sizes {})
  expect built_bytes(cells, max_depth, sizes, 9) == plain_bytes(cells, max_depth)
}

// Small sizes make the same block come out many times, and be merged many times.
test "crowded cells give the plain version's bytes, whatever the sizes" (seed: Int) {
  var rng = random.new(seed)
  depth = rng.between(2, 7)
  side = 1 << depth
  cells = List.filled_by(rng.below(600), _ => {
    Cell { x: rng.below(side), y: rng.below(side), z: rng.below(side) }
  })

  sizes = Sizes {
    share: rng.between(1, 200),
    bitmaps: rng.between(1, 80),
    page: rng.between(1, 20),
  }

  expect built_bytes(cells, depth, sizes, rng.between(1, 300)) == plain_bytes(cells, depth)
}

test "solid blocks give the plain version's bytes" {
  cells = List.filled_by(32 * 16 * 16, n => Cell { x: n % 32, y: n / 32 % 16, z: n / 512 })
  expect built_bytes(cells, 5, Sizes { share: 700 }, 1000) == plain_bytes(cells, 5)
}

// With this many blocks at once, hundreds of them share a slot of the hash table.
test "more blocks than there are bitmaps give the plain version's bytes" {
  var rng = random.new(1)
  corners = List.filled_by(max_bitmaps + 99, _ => [rng.below(32), rng.below(32), rng.below(32)])
  cells = corners.flat_map(corner => List.filled_by(2, _ => Cell {
    x: 16 * corner[0] + rng.below(16),
    y: 16 * corner[1] + rng.below(16),
    z: 16 * corner[2] + rng.below(16),
  }))

  expect built_bytes(cells, 9, Sizes {}, 1000) == plain_bytes(cells, 9)
}

test "scanning the same cells again takes no more memory" {
  var collector = Collector(Sizes { share: 4, bitmaps: 2, page: 16 })
  for _ in 0..20 {
    for n in 0..400 {
      expect collector.add(unit_grid(9), [Point(n % 20 * 16, n / 20 * 16, 0)])
    }

    expect collector.pages.sum(page => page.packed.leaves.size) <= 400
    expect collector.positions.size + collector.patches.sum(patch => patch.starts.size) <= 50
  }
}
