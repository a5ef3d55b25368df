// The scans and crates that several files of tests use. The package itself builds them.

import tomb_octree { Builder, Crate, Grid, Octree, Point, Vector }

pub fn scan_of(grid: Grid, points: [Point]) -> Octree {
  var builder = Builder(grid)
  builder.add(points)
  builder.finish()
}

// A grid from 0 to 80 on each axis, with cells of 10.
pub fn small_scan(points: [Point]) -> Octree {
  scan_of(Grid.covering(Point(0, 0, 0), Point(79, 79, 79), 10), points)
}

// A wall at 45°, with a point at every unit. Its cells meet only along their edges.
pub fn slanting_wall() -> Octree {
  small_scan(List.filled_by(80 * 80, n => Point(n % 80, 79 - n % 80, n / 80)))
}

// A floor at a height of 5, with a point at every unit.
pub fn flat_floor() -> Octree {
  small_scan(List.filled_by(80 * 80, n => Point(n % 80, n / 80, 5)))
}

// Its grid comes out the same as a small scan's.
pub fn monday() -> Octree {
  (lowest, highest) = (Point(5, 5, 5), Point(45, 35, 35))
  scan_of(Grid.lined_up(lowest, highest, 10), [lowest, highest])
}

pub const cube_edges = [Vector(10, 0, 0), Vector(0, 10, 0), Vector(0, 0, 10)]

// A cube of 10, whose anchor is its low corner.
pub fn small_cube() -> Crate { Crate.from_edges(Vector(0, 0, 0), cube_edges) }

// The first three numbers are the crate's corner, and the other nine are its edges.
pub fn crate_from(numbers: [Int]) -> Crate {
  vectors = [0, 3, 6, 9].map(at => Vector(numbers[at], numbers[at + 1], numbers[at + 2]))
  Crate.from_edges(vectors[0], [vectors[1], vectors[2], vectors[3]])
}
