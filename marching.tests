import random { Rng }
import ./collecting { Collector }
import ./geometry { Point, max_coordinate }

data Scan { grid: Grid, nodes: Nodes, points: List<Point> }

fn scan_of(grid: Grid, take points: List<Point>) -> Scan {
  var collector = Collector()
  if not collector.add(grid, points) { panic("a point is outside the grid") }
  Scan { grid, nodes: collector.into_nodes(grid.depth), points }
}

// Clumps of points in part of a grid, so that the map seldom starts at the grid's origin.
fn random_scan(edit rng: Rng) -> Scan {
  depth = if rng.chance(0.8) { rng.between(2, 7) } else { rng.between(8, max_depth) }
  cell_size = if rng.chance(0.9) { rng.between(1, 5) } else { rng.between(1, 1 << (36 - depth)) }
  origin = around(Point(0, 0, 0), 1 << rng.below(38), edit rng)
  grid = Grid.of_parts(origin, cell_size, depth) else panic("it's within range")
  width = cell_size << depth
  center =
    Point(origin.x + rng.below(width), origin.y + rng.below(width), origin.z + rng.below(width))
  reach = max(width >> rng.below(depth), 1)

  var points = List<Point>()
  for _ in 0..rng.below(30) {
    clump = around(center, reach, edit rng)
    for _ in 0..rng.between(1, 30) { points.push(around(clump, 4 * cell_size, edit rng)) }
  }

  scan_of(grid, points.filter(point => grid.bounds().contains(point)))
}

fn around(center: Point, reach: Int, edit rng: Rng) -> Point {
  Point(
    center.x + rng.between(-reach, reach),
    center.y + rng.between(-reach, reach),
    center.z + rng.between(-reach, reach),
  )
}

// On or beside the corner of a cell of any level that's near a point, or else further off.
fn random_spot(scan: Scan, edit rng: Rng) -> Point {
  grid = scan.grid
  cell = grid.snap(rng.choice(scan.points) else grid.origin) else panic("it was scanned")
  level = rng.between(0, grid.depth)
  bounds = grid.cell_bounds(cell.at_level(level), level)
  corner = Point(
    if rng.chance(0.5) { bounds.low.x } else { bounds.high.x },
    if rng.chance(0.5) { bounds.low.y } else { bounds.high.y },
    if rng.chance(0.5) { bounds.low.z } else { bounds.high.z },
  )

  around(corner, [0, 0, 1, grid.cell_size << level][rng.below(4)], edit rng)
}

fn random_ray(scan: Scan, edit rng: Rng) -> Ray {
  start = random_spot(scan, edit rng)
  end = if rng.chance(0.7) { random_spot(scan, edit rng) } else { around(start, 2, edit rng) }
  var step: [Offset; 3] = [end.x - start.x, end.y - start.y, end.z - start.z]
  if rng.chance(0.2) { step[rng.below(3)] = 0 }

  // Longer steps go up to the most that fits in 64 bits, and past it.
  longest = max(step[0].abs(), max(step[1].abs(), step[2].abs()))
  if longest > 0 and rng.chance(0.4) {
    scale = max((max_coordinate >> rng.below(30)) / longest, 1)
    for edit part in step { part *= scale }
  }

  Ray { start, step, is_endless: longest > 0 and rng.chance(0.5) }
}

test "a ray hits just what the plain way does, however fine the map" (seed: Int) {
  var rng = random.new(seed)
  scan = random_scan(edit rng)
  air = Airspace.within(scan.grid, scan.nodes, 1 << rng.below(13))
  for _ in 0..60 {
    level = if rng.chance(0.5) { 0 } else { rng.between(0, air.level) }
    ray = random_ray(scan, edit rng)
    expect first_hit(scan.nodes, air, scan.grid, level, ray)
      == rays.first_hit(scan.nodes, scan.grid, level, ray)
  }
}

test "so it does in a map that has run out of clearings, or is as long as a map can be" {
  var rng = random.new(1)
  size = each([64, 64, 64], [1019, 7, 7])
  grid = try Grid.of_parts(Point(0, 0, 0), 1, 10)
  points =
    List.filled_by(1500, _ => Point(rng.below(size[0]), rng.below(size[1]), rng.below(size[2])))
  scan = scan_of(grid, points + [Point(0, 0, 0), Point(size[0] - 1, 0, 0)])
  air = Airspace.within(grid, scan.nodes, 16 * 16 * 16)
  expect air.level == 2 and (air.cells.has(clearings.lone) or air.counts[0] == 255)
  for n in 0..1000 {
    ray = random_ray(scan, edit rng)
    expect first_hit(scan.nodes, air, grid, n % 2, ray)
      == rays.first_hit(scan.nodes, grid, n % 2, ray)
  }
}
