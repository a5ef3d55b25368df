// The proofs of the answers are about calls that return. These tests look for a call that panics
// instead, where the numbers are largest: on grids and from places at the ends of the coordinates.

import random { Rng }
import tomb_octree { Axis, Crate, Cuboid, Direction, Grid, Point, Vector, max_coordinate }
import ./answers { expect_plain_bump }
import ./fixtures { scan_of }
import ./plain { coordinates, holds, occupied_cells, share_space }
import ./plain_rays { plain_hit }
import ./scenes { Scene, random_crate }

fn one_of(choices: [Int], edit rng: Rng) -> Int { choices[rng.below(choices.size)] }

fn point_by(coordinate: fn(Int) -> Int) -> Point {
  Point(coordinate(0), coordinate(1), coordinate(2))
}

// Half of the scenes are one clump, which gets a map that's fine enough for the quick rays.
fn extreme_scene(edit rng: Rng) -> Scene {
  depth = one_of([2, 3, 4, 5, 20, 21, rng.between(2, 21)], edit rng)
  largest = 1 << (41 - depth)
  cell_size = one_of([1, largest, largest - 1, max(largest >> rng.below(40), 1)], edit rng)
  width = cell_size << depth
  origin = point_by(_ => one_of([-max_coordinate, max_coordinate - width], edit rng))
  reach = if rng.chance(0.5) { width } else { min(width, 8 * cell_size) }
  corner = point_by(axis => coordinates(origin)[axis] + one_of([0, width - reach], edit rng))
  points = List.filled_by(rng.between(1, 30), _ => {
    point_by(axis => coordinates(corner)[axis] + one_of([0, reach - 1, rng.below(reach)], edit rng))
  })

  level = one_of([0, 1, rng.between(0, depth)], edit rng)
  grid = Grid.covering(origin, point_by(axis => coordinates(origin)[axis] + width - 1), cell_size)
  Scene {
    cells: occupied_cells(points, origin, cell_size << level),
    tree: scan_of(grid, points),
    points,
    level,
  }
}

// Along each axis, it's level with a scanned point, or any power of two away, or as far as can be.
fn extreme_spot(scene: Scene, edit rng: Rng) -> Point {
  point = scene.points[rng.below(scene.points.size)]
  bits = rng.below(43)
  point_by(axis => {
    offset = one_of([0, 1, (1 << bits) - 1, 1 << bits], edit rng) * one_of([-1, 1], edit rng)
    (coordinates(point)[axis] + offset).clamp(-max_coordinate, max_coordinate)
  })
}

test "rays at the limits hit what the plain version does" (seed: Int) {
  var rng = random.new(seed)
  scene = extreme_scene(edit rng)
  view = scene.tree.view(scene.level)
  for _ in 0..40 {
    (start, end) = (extreme_spot(scene, edit rng), extreme_spot(scene, edit rng))
    step = [end.x - start.x, end.y - start.y, end.z - start.z]
    expect view.sight_line(start, end)?.cell == plain_hit(scene.cells, start, step, false)?.cell

    shift = rng.between(1, 41)
    aim = [step[0] >> shift, step[1] >> shift, step[2] >> shift]
    direction = Direction.along(aim[0], aim[1], aim[2]) else continue
    expect view.cast(start, direction)?.cell == plain_hit(scene.cells, start, aim, true)?.cell
  }
}

test "boxes and planes at the limits find what the plain version does" (seed: Int) {
  var rng = random.new(seed)
  scene = extreme_scene(edit rng)
  view = scene.tree.view(scene.level)
  for _ in 0..20 {
    spot = extreme_spot(scene, edit rng)
    expect view.is_occupied(spot) == scene.cells.any(cell => holds(cell, spot))

    axis = rng.below(3)
    at = coordinates(spot)[axis]
    expect view.cross_section(Axis.all[axis], at).squares.size
      == scene.cells.count(cell => coordinates(cell.low)[axis] <= at < coordinates(cell.high)[axis])

    box = Cuboid.between(spot, extreme_spot(scene, edit rng)) else continue
    expect view.obstacle(box) == scene.cells.first_where(cell => share_space(cell, box))
    expect view.is_clear(box) == not scene.cells.any(cell => share_space(cell, box))
  }
}

test "crates at the limits bump what the plain version does" (seed: Int) {
  var rng = random.new(seed)
  scene = extreme_scene(edit rng)
  view = scene.tree.view(scene.level)
  for _ in 0..10 {
    crate = random_crate(1 << one_of([20, rng.below(21)], edit rng), edit rng)
    route = List.filled_by(3, _ => extreme_spot(scene, edit rng))
    expect_plain_bump(view.carry(crate, route), scene.cells, crate, route)
  }
}

test "the largest crate goes between opposite corners of the coordinates" {
  (far, reach) = (max_coordinate, 1 << 20)
  start = Point(each(-far, far), each(-far, far), each(-far, far))
  route = [start, Point(-start.x, -start.y, -start.z)]
  crate = Crate.from_edges(Vector(-reach, -reach, -reach), [
    Vector(reach, reach, -reach),
    Vector(reach, -reach, reach),
    Vector(-reach, reach, reach),
  ])

  grid = Grid.covering(Point(-far, -far, -far), Point(far - 1, far - 1, far - 1), 1 << 20)
  points = [point_by(axis => min(coordinates(route[1])[axis], far - 1))]
  bump = scan_of(grid, points).view().carry(crate, route)
  expect bump is not none
  expect_plain_bump(bump, occupied_cells(points, grid.origin, 1 << 20), crate, route)
}
