import random
import tomb_octree { Axis, Point, Square }
import ./fixtures { small_scan }
import ./plain { coordinates }
import ./scenes { random_scene, random_spot }

test "a cross-section has the cells that the plain version cuts" (seed: Int) {
  var rng = random.new(seed)
  scene = random_scene(edit rng)
  for _ in 0..10 {
    for (axis, through, across, up) in [(Axis.x, 0, 1, 2), (Axis.y, 1, 0, 2), (Axis.z, 2, 0, 1)] {
      at = coordinates(random_spot(scene, edit rng))[through]
      expected = scene.cells
        .filter(cell => coordinates(cell.low)[through] <= at < coordinates(cell.high)[through])
        .map(cell => Square {
          across: coordinates(cell.low)[across],
          up: coordinates(cell.low)[up],
        })

      section = scene.tree.view(scene.level).cross_section(axis, at)
      expect section.side == scene.tree.grid.cell_size << scene.level
      expect section.squares == expected
    }
  }
}

test "a plane between two layers cuts the higher one" {
  tree = small_scan([Point(15, 25, 35)])
  expect tree.view().cross_section(:z, each(30, 39)).squares == [Square { across: 10, up: 20 }]
  expect tree.view().cross_section(:z, each(29, 40)).squares.is_empty()
  expect tree.view(1).cross_section(:z, 29).squares == [Square { across: 0, up: 20 }]
}

test "a plane outside the grid cuts nothing" {
  tree = small_scan([Point(0, 0, 0), Point(79, 79, 79)])
  at = each(-1, 80, Int.min_value(), Int.max_value())
  expect tree.view(each(0, 3)).cross_section(each(Axis.all), at).squares.is_empty()
}
