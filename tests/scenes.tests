// Random scans, places and crates, for comparing the package with the plain version.

import random { Rng }
import tomb_octree { Crate, Cuboid, Grid, Octree, Point }
import ./fixtures { crate_from, scan_of }
import ./plain { cube, holds, occupied_cells }

// A scan, a level to look at it on, and what the plain version says is occupied there.
pub data Scene { points: List<Point>, tree: Octree, level: Int, cells: List<Cuboid> }

// Most scenes are small and crowded, so that faces, edges and corners often coincide. The others
// are deep, or have huge cells, or both.
pub fn random_scene(edit rng: Rng) -> Scene {
  depth = if rng.chance(0.7) { rng.between(2, 4) } else { rng.between(5, 21) }
  cell_size = if rng.chance(0.8) { rng.between(1, 4) } else { rng.between(1, 1 << (37 - depth)) }
  width = cell_size << depth
  origin = point_around(Point(0, 0, 0), if rng.chance(0.8) { 20 } else { 1 << 38 }, edit rng)
  highest = Point(origin.x + width - 1, origin.y + width - 1, origin.z + width - 1)

  var points = List<Point>()
  for _ in 0..rng.below(120) {
    anywhere =
      Point(origin.x + rng.below(width), origin.y + rng.below(width), origin.z + rng.below(width))

    neighbor = point_around(rng.choice(points) else highest, 2 * cell_size, edit rng)
    is_inside = holds(cube(origin.x, origin.y, origin.z, width), neighbor)
    points.push(if is_inside and rng.chance(0.5) { neighbor } else { anywhere })
  }

  level = if rng.chance(0.5) { 0 } else { rng.between(0, depth) }
  tree = scan_of(Grid.covering(origin, highest, cell_size), points)
  Scene { cells: occupied_cells(points, origin, cell_size << level), points, tree, level }
}

pub fn point_around(center: Point, reach: Int, edit rng: Rng) -> Point {
  Point(
    center.x + rng.between(-reach, reach),
    center.y + rng.between(-reach, reach),
    center.z + rng.between(-reach, reach),
  )
}

// Returns a point that's on or beside an occupied cell's corner, or near one, or anywhere in or
// around the grid.
pub fn random_spot(scene: Scene, edit rng: Rng) -> Point {
  grid = scene.tree.grid
  cell = rng.choice(scene.cells) else { grid.bounds() }
  corner = Point(
    if rng.chance(0.5) { cell.low.x } else { cell.high.x },
    if rng.chance(0.5) { cell.low.y } else { cell.high.y },
    if rng.chance(0.5) { cell.low.z } else { cell.high.z },
  )

  reaches = [0, 1, 3 * grid.cell_size, grid.cell_size << grid.depth]
  point_around(corner, reaches[rng.below(4)], edit rng)
}

// Many of its numbers are 0 or as large as they may be, so that its edges often line up with cells.
pub fn random_crate(reach: Int, edit rng: Rng) -> Crate {
  loop {
    numbers = List.filled_by(12, _ => {
      if rng.chance(0.5) { rng.between(-1, 1) * reach } else { rng.between(-reach, reach) }
    })

    return crate_from(numbers) catch :no_volume { continue }
  }
}
