import random { Rng }
import tomb_octree { Bump, Crate, Cuboid, Direction, Grid, Octree, Point, Vector, max_coordinate }
import ./answers { bump_entry, expect_plain_bump, is_bump }
import ./fixtures { flat_floor, scan_of, slanting_wall, small_cube, small_scan }
import ./plain { cube }
import ./plain_crates { plain_obstacle }
import ./ratios { Ratio }
import ./scenes { Scene, random_crate, random_scene, random_spot }

fn speck() -> Octree { small_scan([Point(45, 35, 35)]) }

fn crate_of(a: Vector, b: Vector, c: Vector) -> Crate {
  Crate.from_edges(Vector(0, 0, 0), [a, b, c])
}

fn chest() -> Crate {
  crate_of(Vector(30, -30, 0), Vector(10, 10, 0), Vector(0, 0, 20))
}

fn beam() -> Crate {
  crate_of(Vector(20, 20, 10), Vector(-10, 5, 10), Vector(5, -10, 10))
}

fn crate_for(scene: Scene, edit rng: Rng) -> Crate {
  side = scene.tree.grid.cell_size << scene.level
  random_crate(min(rng.between(1, 2 * side), 1 << 20), edit rng)
}

test "a chest stands against a slanting wall, where its bounding box can't" {
  tree = slanting_wall()
  expect tree.view().crate_is_clear(chest(), Point(10, 40, 10))
  expect not tree.view().is_clear(Cuboid { low: Point(10, 10, 10), high: Point(50, 50, 30) })
  expect tree.view().crate_obstacle(chest(), Point(11, 40, 10)) == cube(50, 20, 10, 10)
  expect tree.view(1).crate_obstacle(chest(), Point(10, 40, 10)) == cube(40, 20, 0, 20)
}

test "a sloping beam is blocked just where it shares volume with a cell" {
  tree = speck()
  for x in -50..130 {
    expect tree.view().crate_is_clear(beam(), Point(x, 20, 20)) == not (16 <= x <= 54)
  }
}

// There's a gap of 80 between them.
fn two_posts() -> Octree {
  grid = Grid.covering(Point(0, 0, 0), Point(639, 639, 639), 10)
  scan_of(grid, [Point(305, 55, 45), Point(305, 145, 45)])
}

test "a measured crate that heads along x passes a gap that's just as wide as it is" {
  posts = two_posts()
  (east, route) = (Direction { x: 1, y: 0, z: 0 }, [Point(100, 100, 0), Point(500, 100, 0)])
  expect posts.view().carry(Crate.measured(200, each(76, 79, 80), 90, east), route) is none

  too_wide = Crate.measured(200, 81, 90, east)
  expect is_bump(posts.view().carry(too_wide, route), cube(300, 50, 40, 10), Ratio(1, 4))
}

test "a crate that's lowered and carried through a gap bumps once coarser cells narrow it" {
  posts = two_posts()
  crate = Crate.measured(200, 76, 90, Direction { x: -1, y: 0, z: 0 })
  route = [Point(100, 100, 100), Point(100, 100, 0), Point(500, 100, 0)]
  expect posts.view(each(0, 1)).carry(crate, route) is none

  answer = posts.view(2).carry(crate, route)
  expect is_bump(answer, cube(280, 40, 40, 40), Ratio(1, 5), leg: 1) and answer?.distance == 180.0
}

test "a measured crate stands by a wall and on a floor" {
  (side, floor) = (slanting_wall(), flat_floor())
  level = Crate.measured(40, 10, 20, Direction { x: 1, y: -1, z: 0 })
  expect side.view().crate_is_clear(level, Point(27, 27, 10))
  expect not side.view().crate_is_clear(level, Point(32, 32, 10))
  expect floor.view().crate_is_clear(level, Point(40, 40, 10))
  expect not floor.view().crate_is_clear(level, Point(40, 40, 9))

  sloping = Crate.measured(40, 10, 20, Direction { x: 4, y: 0, z: 3 })
  expect floor.view().crate_is_clear(sloping, Point(40, 40, 29))
  expect not floor.view().crate_is_clear(sloping, Point(40, 40, 21))
}

test "a standing crate has the obstacle that the plain version finds" (seed: Int) {
  var rng = random.new(seed)
  scene = random_scene(edit rng)
  view = scene.tree.view(scene.level)
  for _ in 0..10 {
    crate = crate_for(scene, edit rng)
    anchor = random_spot(scene, edit rng)
    expected = plain_obstacle(scene.cells, crate, anchor)
    expect view.crate_obstacle(crate, anchor) == expected
    expect view.crate_is_clear(crate, anchor) == (expected is none)
  }
}

test "a chest slides along a slanting wall, and bumps it when it's pushed across" {
  tree = slanting_wall()
  expect tree.view().carry(chest(), [Point(0, 50, 10), Point(20, 30, 10)]) is none

  across = [Point(0, 30, 10), Point(30, 60, 10)]
  answer = tree.view().carry(chest(), across)
  expect is_bump(answer, cube(50, 20, 10, 10), Ratio(1, 3))
  expect answer is some(bump) and bump.distance.to_fixed(2) == "14.14"
  expect is_bump(tree.view(1).carry(chest(), across), cube(40, 20, 0, 20), Ratio(1, 6))
}

const speck_cell = cube(40, 30, 30, 10)

fn past_the_speck(route: [Point]) -> Bump? { speck().view().carry(small_cube(), route) }

test "a crate bumps a cell from either side" {
  expect is_bump(past_the_speck([Point(0, 30, 30), Point(70, 30, 30)]), speck_cell, Ratio(3, 7))
  expect is_bump(past_the_speck([Point(70, 30, 30), Point(0, 30, 30)]), speck_cell, Ratio(2, 7))

  route = [Point(0, 20, 20), Point(70, 20, 20)]
  expect is_bump(speck().view().carry(beam(), route), speck_cell, Ratio(3, 14))
}

test "stopping against a cell or sliding along it is no bump, but pushing on is" {
  (start, stop) = (Point(0, 30, 30), Point(30, 30, 30))
  expect past_the_speck([start, stop, Point(30, 40, 30), Point(70, 40, 30)]) is none

  pushed = past_the_speck([start, stop, stop, Point(31, 30, 30)])
  expect is_bump(pushed, speck_cell, Ratio(0, 1), leg: 2) and pushed?.distance == 30.0
}

test "grazing an edge is no bump, but one unit closer is" {
  expect past_the_speck([Point(0, 10, 30), Point(60, 70, 30)]) is none
  expect is_bump(past_the_speck([Point(1, 10, 30), Point(61, 70, 30)]), speck_cell, Ratio(29, 60))
}

test "of two cells that are bumped at once, it's the first in the tree's order" {
  tree = small_scan([Point(45, 35, 35), Point(35, 45, 35)])
  route = [Point(0, 0, 30), Point(60, 60, 30)]
  expect is_bump(tree.view().carry(small_cube(), route), speck_cell, Ratio(1, 2))
  expect is_bump(tree.view().carry(small_cube(), route.reversed()), speck_cell, Ratio(1, 3))
}

test "a crate that's blocked at the start bumps its obstacle, and an empty route is clear" {
  tree = small_scan([Point(45, 35, 35), Point(35, 35, 35)])
  route = [Point(40, 30, 30), Point(0, 30, 30)]
  answer = tree.view().carry(small_cube(), route[..each(1, 2)])
  expect is_bump(answer, speck_cell, Ratio(0, 1)) and answer?.distance == 0.0
  expect tree.view().carry(small_cube(), []) is none
}

test "a bump's fraction is exact on the longest leg" {
  tree = slanting_wall()
  route = [Point(-max_coordinate, -max_coordinate, 30), Point(max_coordinate, max_coordinate, 30)]
  expect is_bump(tree.view().carry(small_cube(), route), speck_cell, Ratio((1 << 40) + 30, 1 << 41))

  side = 1 << 20
  huge = Crate.from_edges(Vector(side / 2, -side / 2, 0), [
    Vector(-side, side - 1, 0),
    Vector(-side, -side, 0),
    Vector(0, 0, side),
  ])

  entry = Ratio(1_152_920_954_887_995_357, 2_305_841_909_702_066_176)
  expect is_bump(tree.view().carry(huge, route), cube(70, 0, 30, 10), entry)
}

// Many legs keep one or more of their coordinates, so that faces slide along each other or meet
// flat.
fn random_route(scene: Scene, edit rng: Rng) -> List<Point> {
  var route = List<Point>()
  for _ in 0..rng.below(6) {
    spot = random_spot(scene, edit rng)
    last = route.last() else spot
    route.push(
      Point(
        if rng.chance(0.3) { last.x } else { spot.x },
        if rng.chance(0.3) { last.y } else { spot.y },
        if rng.chance(0.3) { last.z } else { spot.z },
      )
    )
  }

  route
}

test "a carried crate has the bump that the plain version finds" (seed: Int) {
  var rng = random.new(seed)
  scene = random_scene(edit rng)
  view = scene.tree.view(scene.level)
  for _ in 0..10 {
    (crate, route) = (crate_for(scene, edit rng), random_route(scene, edit rng))
    expect_plain_bump(view.carry(crate, route), scene.cells, crate, route)
  }
}

test "a coarser view stops a crate no later" (seed: Int) {
  var rng = random.new(seed)
  scene = random_scene(edit rng)
  (crate, route) = (crate_for(scene, edit rng), random_route(scene, edit rng))
  for level in 0..scene.tree.grid.depth {
    fine = scene.tree.view(level).carry(crate, route) else continue
    coarse = scene.tree.view(level + 1).carry(crate, route) else panic("a coarser view let it by")
    expect (coarse.leg, bump_entry(coarse).compare(bump_entry(fine))) <= (fine.leg, 0)
  }
}
