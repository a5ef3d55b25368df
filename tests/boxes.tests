import random { Rng }
import tomb_octree { Crate, Cuboid, Point, Vector, max_coordinate }
import ./fixtures { small_scan }
import ./plain { cube, holds, share_space }
import ./scenes { Scene, point_around, random_scene, random_spot }

fn random_box(scene: Scene, edit rng: Rng) -> Cuboid {
  loop {
    corner = random_spot(scene, edit rng)
    opposite = if rng.chance(0.5) {
      random_spot(scene, edit rng)
    } else {
      point_around(corner, 2 * scene.tree.grid.cell_size, edit rng)
    }

    if Cuboid.between(corner, opposite) is some(box) { return box }
  }
}

test "a box finds the cells that the plain version does" (seed: Int) {
  var rng = random.new(seed)
  scene = random_scene(edit rng)
  view = scene.tree.view(scene.level)
  for _ in 0..40 {
    box = random_box(scene, edit rng)
    expected = scene.cells.filter(cell => share_space(cell, box))
    expect view.is_clear(box) == expected.is_empty()
    expect view.obstacle(box) == expected.first()

    var visited = List<Cuboid>()
    view.each_cell(box, cell => visited.push(cell))
    expect visited == expected
  }
}

test "a clear box holds no scanned point, and is clear on every finer level" (seed: Int) {
  var rng = random.new(seed)
  scene = random_scene(edit rng)
  for _ in 0..40 {
    box = random_box(scene, edit rng)
    if not scene.tree.view(scene.level).is_clear(box) { continue }
    expect not scene.points.any(point => holds(box, point))
    for level in 0..scene.level { expect scene.tree.view(level).is_clear(box) }
  }
}

test "a crate that fills a box gets its answers, from any corner and in any order" (seed: Int) {
  var rng = random.new(seed)
  scene = random_scene(edit rng)
  view = scene.tree.view(scene.level)
  for _ in 0..40 {
    anchor = random_spot(scene, edit rng)
    reach = min(2 * view.cell_size(), 1 << 19)
    (a, b) = (point_around(anchor, reach, edit rng), point_around(anchor, reach, edit rng))
    box = Cuboid.between(a, b) else continue
    var edges = [Vector(b.x - a.x, 0, 0), Vector(0, b.y - a.y, 0), Vector(0, 0, b.z - a.z)]
    rng.shuffle(edit edges)
    crate = Crate.from_edges(Vector(a.x - anchor.x, a.y - anchor.y, a.z - anchor.z), edges)
    expect view.crate_is_clear(crate, anchor) == view.is_clear(box)
    expect view.crate_obstacle(crate, anchor) == view.obstacle(box)
  }
}

test "a box fits a gap of its own width, but not one unit to either side" {
  tree = small_scan([Point(15, 35, 35), Point(55, 35, 35)])
  expect tree.view().is_clear(cube(20, 20, 20, 30))
  expect tree.view().obstacle(cube(19, 20, 20, 30)) == cube(10, 30, 30, 10)
  expect tree.view().obstacle(cube(21, 20, 20, 30)) == cube(50, 30, 30, 10)
  expect tree.view(1).obstacle(cube(20, 20, 20, 30)) == cube(40, 20, 20, 20)
}

test "a box may be smaller than a cell, or larger than the grid, or outside it" {
  tree = small_scan([Point(79, 79, 79)])
  expect not tree.view().is_clear(cube(72, 72, 72, 1))
  expect tree.view().is_clear(cube(80, 70, 70, 10))

  everywhere = cube(-max_coordinate, -max_coordinate, -max_coordinate, 2 * max_coordinate)
  expect not tree.view(each(0..=3)).is_clear(everywhere)
  expect small_scan([]).view(each(0..=3)).is_clear(everywhere)
}

data Enough {}

test "a visit that fails stops the others" {
  tree = small_scan([Point(0, 0, 0), Point(79, 79, 79)])
  var visits = 0
  expect tree.view().each_cell(tree.grid.bounds(), _ => {
    visits += 1
    fail Enough {}
  }) fails Enough {}

  expect visits == 1
}
