// Random scans for comparing the quick searches with the plain ones.

import random { Rng }
import ./collecting { Collector }
import ./geometry { Point }
import ./grid { Grid, max_depth }
import ./nodes { Nodes }

pub data Scan { grid: Grid, nodes: Nodes, points: List<Point> }

pub fn scan_of(grid: Grid, take points: List<Point>) -> Scan {
  var collector = Collector()
  if not collector.add(grid, points) { panic("a point is outside the grid") }
  Scan { grid, nodes: collector.into_nodes(grid.depth), points }
}

// Clumps of points in part of a grid, so that the map seldom starts at the grid's origin.
pub fn random_scan(edit rng: Rng) -> Scan {
  depth = if rng.chance(0.8) { rng.between(2, 7) } else { rng.between(8, max_depth) }
  cell_size = if rng.chance(0.9) { rng.between(1, 5) } else { rng.between(1, 1 << (36 - depth)) }
  origin = around(Point(0, 0, 0), 1 << rng.below(38), edit rng)
  grid = Grid.of_parts(origin, cell_size, depth) else panic("it's within range")
  width = cell_size << depth
  center =
    Point(origin.x + rng.below(width), origin.y + rng.below(width), origin.z + rng.below(width))
  reach = max(width >> rng.below(depth), 1)

  var points = List<Point>()
  for _ in 0..rng.below(30) {
    clump = around(center, reach, edit rng)
    for _ in 0..rng.between(1, 30) { points.push(around(clump, 4 * cell_size, edit rng)) }
  }

  scan_of(grid, points.filter(point => grid.bounds().contains(point)))
}

pub fn around(center: Point, reach: Int, edit rng: Rng) -> Point {
  Point(
    center.x + rng.between(-reach, reach),
    center.y + rng.between(-reach, reach),
    center.z + rng.between(-reach, reach),
  )
}

// On or beside the corner of a cell of any level that's near a point, or else further off.
pub fn random_spot(scan: Scan, edit rng: Rng) -> Point {
  grid = scan.grid
  cell = grid.snap(rng.choice(scan.points) else grid.origin) else panic("it was scanned")
  level = rng.between(0, grid.depth)
  bounds = grid.cell_bounds(cell.at_level(level), level)
  corner = Point(
    if rng.chance(0.5) { bounds.low.x } else { bounds.high.x },
    if rng.chance(0.5) { bounds.low.y } else { bounds.high.y },
    if rng.chance(0.5) { bounds.low.z } else { bounds.high.z },
  )

  around(corner, [0, 0, 1, grid.cell_size << level][rng.below(4)], edit rng)
}

// A bumpy floor with cells of 1, across the corner where eight cubes of 64 meet. It has more nodes
// on a level than a search takes at once.
pub fn floor_scan(edit rng: Rng) -> Scan {
  grid = Grid.of_parts(Point(0, 0, 0), 1, 8) else panic("it's within range")
  scan_of(grid, List.filled_by(60 * 60, n => {
    Point(3 + n % 60 * 2, 5 + n / 60 * 2, 61 + rng.below(3) + 3 * Int(rng.chance(0.003)))
  }))
}
