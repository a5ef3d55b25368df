// A slow and obvious version of the package, and random scenes to compare the two on. It keeps a
// list of the occupied cells as boxes, and calls none of the package's logic.

import random { Rng }
import tomb_octree { Builder, Cuboid, Grid, JoinError, Octree, Point }

// A scan, a level to look at it on, and what the plain version says is occupied there.
pub data Scene { points: List<Point>, tree: Octree, level: Int, cells: List<Cuboid> }

pub fn scan_of(grid: Grid, points: [Point]) -> Octree {
  var builder = Builder(grid)
  builder.add(points)
  builder.finish()
}

// A grid from 0 to 80 on each axis, with cells of 10.
pub fn small_scan(points: [Point]) -> Octree {
  scan_of(Grid.covering(Point(0, 0, 0), Point(79, 79, 79), 10), points)
}

pub fn cells_of(tree: Octree) -> List<Cuboid> {
  var cells = List<Cuboid>()
  tree.view().each_cell(tree.grid.bounds(), cell => cells.push(cell))
  cells
}

pub fn refusal(first: Octree, second: Octree) -> JoinError? {
  _ = first.join(second) catch reason { return reason }
  none
}

pub fn cube(x: Int, y: Int, z: Int, side: Int) -> Cuboid {
  Cuboid { low: Point(x, y, z), high: Point(x + side, y + side, z + side) }
}

pub fn coordinates(point: Point) -> [Int; 3] { [point.x, point.y, point.z] }

pub fn holds(box: Cuboid, point: Point) -> Bool {
  [0, 1, 2].all(axis => {
    coordinates(box.low)[axis] <= coordinates(point)[axis] < coordinates(box.high)[axis]
  })
}

pub fn share_space(a: Cuboid, b: Cuboid) -> Bool {
  [0, 1, 2].all(axis => {
    start = max(coordinates(a.low)[axis], coordinates(b.low)[axis])
    start < min(coordinates(a.high)[axis], coordinates(b.high)[axis])
  })
}

// A cell's octants from the root down, which put cells in the tree's order.
fn octants_to(cell: Cuboid, origin: Point, side: Int) -> List<Int> {
  low = cell.low
  (x, y, z) = ((low.x - origin.x) / side, (low.y - origin.y) / side, (low.z - origin.z) / side)
  List.filled_by(21, step => {
    level = 20 - step
    (x >> level) % 2 + (y >> level) % 2 * 2 + (z >> level) % 2 * 4
  })
}

// They're in the tree's order.
pub fn occupied_cells(points: [Point], origin: Point, side: Int) -> List<Cuboid> {
  Set.of(points.map(point => {
    cube(
      point.x - (point.x - origin.x) % side,
      point.y - (point.y - origin.y) % side,
      point.z - (point.z - origin.z) % side,
      side,
    )
  }))
    .keys()
    .sorted_by(cell => octants_to(cell, origin, side))
}

// Most scenes are small and crowded, so that faces, edges and corners often coincide. The others
// are deep, or have huge cells, or both.
pub fn random_scene(edit rng: Rng) -> Scene {
  depth = if rng.chance(0.7) { rng.between(2, 4) } else { rng.between(5, 21) }
  cell_size = if rng.chance(0.8) { rng.between(1, 4) } else { rng.between(1, 1 << (37 - depth)) }
  width = cell_size << depth
  origin = point_around(Point(0, 0, 0), if rng.chance(0.8) { 20 } else { 1 << 38 }, edit rng)
  highest = Point(origin.x + width - 1, origin.y + width - 1, origin.z + width - 1)

  var points = List<Point>()
  for _ in 0..rng.below(120) {
    anywhere =
      Point(origin.x + rng.below(width), origin.y + rng.below(width), origin.z + rng.below(width))

    neighbor = point_around(rng.choice(points) else highest, 2 * cell_size, edit rng)
    is_inside = holds(cube(origin.x, origin.y, origin.z, width), neighbor)
    points.push(if is_inside and rng.chance(0.5) { neighbor } else { anywhere })
  }

  level = if rng.chance(0.5) { 0 } else { rng.between(0, depth) }
  tree = scan_of(Grid.covering(origin, highest, cell_size), points)
  Scene { cells: occupied_cells(points, origin, cell_size << level), points, tree, level }
}

pub fn point_around(center: Point, reach: Int, edit rng: Rng) -> Point {
  Point(
    center.x + rng.between(-reach, reach),
    center.y + rng.between(-reach, reach),
    center.z + rng.between(-reach, reach),
  )
}

// Returns a point that's on or beside an occupied cell's corner, or near one, or anywhere in or
// around the grid.
pub fn random_spot(scene: Scene, edit rng: Rng) -> Point {
  grid = scene.tree.grid
  cell = rng.choice(scene.cells) else { grid.bounds() }
  corner = Point(
    if rng.chance(0.5) { cell.low.x } else { cell.high.x },
    if rng.chance(0.5) { cell.low.y } else { cell.high.y },
    if rng.chance(0.5) { cell.low.z } else { cell.high.z },
  )

  reaches = [0, 1, 3 * grid.cell_size, grid.cell_size << grid.depth]
  point_around(corner, reaches[rng.below(4)], edit rng)
}
