import random
import tomb_octree { Crate, Cuboid, Octree, Point, Vector }
import ./plain { cube, random_scene, random_spot, small_scan }
import ./plain_crates { plain_obstacle, random_crate }

fn wall() -> Octree {
  small_scan(List.filled_by(6400, at => Point(at % 80, 79 - at % 80, at / 80)))
}

fn speck() -> Octree { small_scan([Point(45, 35, 35)]) }

fn crate_of(a: Vector, b: Vector, c: Vector) -> Crate {
  Crate.from_edges(Vector(0, 0, 0), [a, b, c])
}

fn chest() -> Crate {
  crate_of(Vector(30, -30, 0), Vector(10, 10, 0), Vector(0, 0, 20))
}

fn beam() -> Crate {
  crate_of(Vector(20, 20, 10), Vector(-10, 5, 10), Vector(5, -10, 10))
}

test "a chest stands against a slanting wall, where its bounding box can't" {
  tree = wall()
  expect tree.view().crate_is_clear(chest(), Point(10, 40, 10))
  expect not tree.view().is_clear(Cuboid { low: Point(10, 10, 10), high: Point(50, 50, 30) })
  expect tree.view().crate_obstacle(chest(), Point(11, 40, 10)) == cube(50, 20, 10, 10)
  expect tree.view(1).crate_obstacle(chest(), Point(10, 40, 10)) == cube(40, 20, 0, 20)
}

test "a sloping beam is blocked just where it shares volume with a cell" {
  tree = speck()
  for x in -50..130 {
    expect tree.view().crate_is_clear(beam(), Point(x, 20, 20)) == not (16 <= x <= 54)
  }
}

test "a standing crate has the obstacle that the plain version finds" (seed: Int) {
  var rng = random.new(seed)
  scene = random_scene(edit rng)
  view = scene.tree.view(scene.level)
  for _ in 0..10 {
    crate = random_crate(min(rng.between(1, 2 * view.cell_size()), 1 << 20), edit rng)
    anchor = random_spot(scene, edit rng)
    expected = plain_obstacle(scene.cells, crate, anchor)
    expect view.crate_obstacle(crate, anchor) == expected
    expect view.crate_is_clear(crate, anchor) == (expected is none)
  }
}
