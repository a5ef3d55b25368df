// The proofs say that a ray stops at the first occupied cell. These tests ask what they don't:
// whether the cells of a wall stop a ray that passes between its points.

import random
import tomb_octree { Direction, Grid, Octree, Point }
import ./plain { point_around, scan_of }

const cell_size = 10
const spacing = 7

// A flat wall, which rises by these amounts from one point to the next.
data Slope { height: Int, along_x: Int, along_y: Int }

// The points reach 140 to either side of the z axis.
fn Slope.scan(self) -> Octree {
  var points = List<Point>()
  for i in -20..=20 {
    for j in -20..=20 {
      points.push(Point(i * spacing, j * spacing, @height + i * @along_x + j * @along_y))
    }
  }

  scan_of(Grid.covering(Point(-300, -300, -300), Point(300, 300, 300), cell_size), points)
}

fn Slope.height_above(self, point: Point) -> Int {
  point.z - @height - (point.x * @along_x + point.y * @along_y) / spacing
}

// The same direction, turned by a hair, so that it crosses no edge of a cell exactly.
fn nudged(x: Int, y: Int, z: Int) -> Direction {
  Direction { x: x * 1_000_000 + 1, y: y * 1_000_000 + 10, z: z * 1_000_000 + 100 }
}

test "a closely scanned wall stops every ray that crosses no edge exactly" (seed: Int) {
  var rng = random.new(seed)

  // Neighboring points, even diagonal ones, are at most a cell apart on each axis.
  along_x = rng.between(-cell_size, cell_size)
  rest = cell_size - along_x.abs()
  slope = Slope { height: rng.below(cell_size), along_x, along_y: rng.between(-rest, rest) }
  tree = slope.scan()
  for _ in 0..200 {
    // Without the nudge, the ray would go through corner after corner.
    near = point_around(Point(0, 0, 0), 3, edit rng)
    corner = Point(near.x * cell_size, near.y * cell_size, near.z * cell_size)
    (x, y, z) = (rng.between(-3, 3), rng.between(-3, 3), rng.between(-3, 3))
    start = Point(corner.x - 30 * x, corner.y - 30 * y, corner.z - 30 * z)
    end = Point(corner.x + 30 * x, corner.y + 30 * y, corner.z + 30 * z)
    if slope.height_above(start) > 5 * cell_size and slope.height_above(end) < -5 * cell_size {
      expect tree.view().cast(start, nudged(x, y, z)) is not none
    }
  }
}

test "a ray that exactly crosses the edge between two cells of a slanting wall is stopped" {
  tree = Slope { height: 0, along_x: -spacing, along_y: 0 }.scan()
  view = tree.view(each(0..=2))
  start = Point(80, 5, 40)
  expect view.is_occupied(Point(19, 5, -20)) and view.is_occupied(Point(20, 5, -21))
  expect view.cast(start, Direction { x: -1, y: 0, z: -1 }) is not none
  expect view.sight_line(start, Point(-40, 5, -80)) is not none
  expect view.cast(start, nudged(-1, 0, -1)) is not none
}
