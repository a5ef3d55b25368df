// Whether the cells of a wall stop a ray that passes between its points, or between its cells.

import random { Rng }
import tomb_octree { Direction, Grid, Octree, Point, max_coordinate }
import ./fixtures { scan_of }
import ./scenes { point_around }

const cell_size = 10
const spacing = 7

// A flat wall, which rises by these amounts from one point to the next.
data Slope { height: Int, along_x: Int, along_y: Int }

// The points reach 140 to either side of the z axis.
fn Slope.scan(self) -> Octree {
  var points = List<Point>()
  for i in -20..=20 {
    for j in -20..=20 {
      points.push(Point(i * spacing, j * spacing, @height + i * @along_x + j * @along_y))
    }
  }

  scan_of(Grid.covering(Point(-300, -300, -300), Point(300, 300, 300), cell_size), points)
}

fn Slope.height_above(self, point: Point) -> Int {
  point.z - @height - (point.x * @along_x + point.y * @along_y) / spacing
}

// The same direction, turned by a hair, so that it crosses no edge of a cell exactly.
fn nudged(x: Int, y: Int, z: Int) -> Direction {
  Direction { x: x * 1_000_000 + 1, y: y * 1_000_000 + 10, z: z * 1_000_000 + 100 }
}

test "a closely scanned wall stops every ray" (seed: Int) {
  var rng = random.new(seed)

  // Neighboring points, even diagonal ones, are at most a cell apart on each axis.
  along_x = rng.between(-cell_size, cell_size)
  rest = cell_size - along_x.abs()
  slope = Slope { height: rng.below(cell_size), along_x, along_y: rng.between(-rest, rest) }
  tree = slope.scan()
  for _ in 0..200 {
    // Without the nudge, the ray goes through corner after corner.
    near = point_around(Point(0, 0, 0), 3, edit rng)
    corner = Point(near.x * cell_size, near.y * cell_size, near.z * cell_size)
    (x, y, z) = (rng.between(-3, 3), rng.between(-3, 3), rng.between(-3, 3))
    start = Point(corner.x - 30 * x, corner.y - 30 * y, corner.z - 30 * z)
    end = Point(corner.x + 30 * x, corner.y + 30 * y, corner.z + 30 * z)
    if slope.height_above(start) > 5 * cell_size and slope.height_above(end) < -5 * cell_size {
      expect tree.view().cast(start, nudged(x, y, z)) is not none
      expect tree.view().cast(start, Direction { x, y, z }) is not none
      expect tree.view().sight_line(start, end) is not none
    }
  }
}

test "a ray that exactly crosses the edge between two cells of a slanting wall is stopped" {
  tree = Slope { height: 0, along_x: -spacing, along_y: 0 }.scan()
  view = tree.view(each(0..=2))
  start = Point(80, 5, 40)
  expect view.is_occupied(Point(19, 5, -20)) and view.is_occupied(Point(20, 5, -21))
  expect view.cast(start, Direction { x: -1, y: 0, z: -1 }) is not none
  expect view.sight_line(start, Point(-40, 5, -80)) is not none
  expect view.cast(start, nudged(-1, 0, -1)) is not none
}

// A room of any shape, with the thinnest wall that seals it: just the cells that share a face with
// it. Each is given by its indexes, from 0 to 15.
data Room { air: List<Point>, wall: List<Point> }

fn neighbors(cell: Point) -> List<Point> {
  [-1, 1].flat_map(step => [
    Point(cell.x + step, cell.y, cell.z),
    Point(cell.x, cell.y + step, cell.z),
    Point(cell.x, cell.y, cell.z + step),
  ])
}

fn random_room(edit rng: Rng) -> Room {
  var air = Set<Point>()
  center = point_around(Point(8, 8, 8), 4, edit rng)
  for _ in 0..rng.between(1, 60) { air.add(point_around(center, 2, edit rng)) }
  Room { air: air.keys(), wall: air.keys().flat_map(neighbors).filter(cell => not air.has(cell)) }
}

// A cell's low corner, in a grid whose cells have this side.
fn corner_of(cell: Point, origin: Point, side: Int) -> Point {
  Point(origin.x + cell.x * side, origin.y + cell.y * side, origin.z + cell.z * side)
}

test "no ray leaves a sealed room, and no sight line goes in or out" (seed: Int) {
  var rng = random.new(seed)
  room = random_room(edit rng)
  level = rng.below(4)
  size = rng.between(1, if rng.chance(0.7) { 10 } else { 1 << rng.below(32) })
  side = size << level
  origin = point_around(Point(0, 0, 0), 1 << rng.below(39), edit rng)
  grid = Grid.covering(origin, corner_of(Point(15, 15, 15), origin, side), size)
  tree = scan_of(grid, room.wall.map(cell => corner_of(cell, origin, side)))
  view = tree.view(level)
  for _ in 0..100 {
    // A line between two corners crosses many edges. Some of the far ones are outside the grid.
    near = try rng.choice(room.air)
    far = point_around(near, rng.between(1, 12), edit rng)
    if room.air.has(far) { continue }
    (inside, outside) = (corner_of(near, origin, side), corner_of(far, origin, side))
    expect view.sight_line(inside, outside) is not none
    expect view.sight_line(outside, inside) is not none

    scale = max((max_coordinate >> rng.below(41)) / 12, 1)
    (x, y, z) = (far.x - near.x, far.y - near.y, far.z - near.z)
    expect view.cast(inside, Direction { x: x * scale, y: y * scale, z: z * scale }) is not none
  }
}
