import random
import ./geometry { Cuboid, Point, max_coordinate }
import ./regions
import ./scans { Scan, floor_scan, random_scan, random_spot, scan_of }

fn check_plane(scan: Scan, level: Level, axis: Axis, at: Int) {
  grid = scan.grid
  layer = sections.layer_of(grid.bounds(), axis, at) else return
  range = grid.cells_overlapping(layer) else panic("the layer is inside the grid")
  var expected = List<Square>()
  _ = regions.find_cell(scan.nodes, range, level, cell => {
    expected.push(square_of(grid.cell_bounds(cell, level), axis))
    false
  })

  expect squares_at(scan.nodes, grid, level, axis, range.low) == expected
}

test "a section has the squares that the plain way finds, in the same order" (seed: Int) {
  var rng = random.new(seed)
  scan = random_scan(edit rng)
  for _ in 0..8 {
    point = if rng.chance(0.7) {
      rng.choice(scan.points) else scan.grid.origin
    } else {
      random_spot(scan, edit rng)
    }

    level = if rng.chance(0.5) { 0 } else { rng.between(0, scan.grid.depth) }
    for (axis, at) in [(Axis.x, point.x), (Axis.y, point.y), (Axis.z, point.z)] {
      check_plane(scan, level, axis, at)
    }
  }
}

test "so it does through a whole floor" {
  var rng = random.new(1)
  scan = floor_scan(edit rng)
  for level in 0..4 { check_plane(scan, level, :z, 62) }
}

test "so it does at the far corner of the largest grid" {
  far = max_coordinate
  grid = try Grid.of_parts(Point(-far, -far, -far), 1 << 20, 21)
  scan = scan_of(grid, [Point(far - 1, far - 1, far - 1), Point(-far, -far, far - 1)])
  for level in 0..=21 { check_plane(scan, level, :z, far - 1) }
}
