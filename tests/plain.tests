// A slow and obvious version of the package. It keeps a list of the occupied cells as boxes. Like
// plain_rays.tests and plain_crates.tests, it uses the package's types and none of its logic.

import tomb_octree { Cuboid, Point }

pub fn cube(x: Int, y: Int, z: Int, side: Int) -> Cuboid {
  Cuboid { low: Point(x, y, z), high: Point(x + side, y + side, z + side) }
}

pub fn coordinates(point: Point) -> [Int; 3] { [point.x, point.y, point.z] }

pub fn holds(box: Cuboid, point: Point) -> Bool {
  [0, 1, 2].all(axis => {
    coordinates(box.low)[axis] <= coordinates(point)[axis] < coordinates(box.high)[axis]
  })
}

pub fn share_space(a: Cuboid, b: Cuboid) -> Bool {
  [0, 1, 2].all(axis => {
    start = max(coordinates(a.low)[axis], coordinates(b.low)[axis])
    start < min(coordinates(a.high)[axis], coordinates(b.high)[axis])
  })
}

// A cell's octants from the root down, which put cells in the tree's order.
fn octants_to(cell: Cuboid, origin: Point, side: Int) -> List<Int> {
  low = cell.low
  (x, y, z) = ((low.x - origin.x) / side, (low.y - origin.y) / side, (low.z - origin.z) / side)
  List.filled_by(21, step => {
    level = 20 - step
    (x >> level) % 2 + (y >> level) % 2 * 2 + (z >> level) % 2 * 4
  })
}

// They're in the tree's order.
pub fn occupied_cells(points: [Point], origin: Point, side: Int) -> List<Cuboid> {
  Set.of(points.map(point => {
    cube(
      point.x - (point.x - origin.x) % side,
      point.y - (point.y - origin.y) % side,
      point.z - (point.z - origin.z) % side,
      side,
    )
  }))
    .keys()
    .sorted_by(cell => octants_to(cell, origin, side))
}
