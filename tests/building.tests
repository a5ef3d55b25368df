import random
import tomb_octree { Builder, Grid, NoSuchLevel, OutsideGrid, Point, max_coordinate }
import ./fixtures { scan_of, small_scan }
import ./plain { holds }
import ./scenes { random_scene, random_spot }

test "the occupied cells are the ones that were scanned" (seed: Int) {
  var rng = random.new(seed)
  scene = random_scene(edit rng)
  view = scene.tree.view(scene.level)
  expect view.cell_count() == scene.cells.size
  for _ in 0..50 {
    spot = random_spot(scene, edit rng)
    expect view.is_occupied(spot) == scene.cells.any(cell => holds(cell, spot))
  }
}

test "no level loses a scanned point" (seed: Int) {
  var rng = random.new(seed)
  scene = random_scene(edit rng)
  for level in 0..=scene.tree.grid.depth {
    view = scene.tree.view(level)
    expect scene.points.all(point => view.is_occupied(point))
  }
}

test "a batch with a point outside the grid is refused whole, and the scan goes on" {
  var builder = Builder(Grid.covering(Point(0, 0, 0), Point(79, 79, 79), 10))
  builder.add([Point(5, 5, 5)])
  expect builder.add([Point(15, 5, 5), Point(5, 80, 5)]) fails OutsideGrid {
    index: 1,
    point: Point { x: 5, y: 80, z: 5 },
  }

  builder.add([Point(25, 5, 5)])
  tree = builder.finish()
  expect [5, 15, 25].map(x => tree.view().is_occupied(Point(x, 5, 5))) == [true, false, true]
}

test "levels run from the grid's own cells to one cell for it all" {
  tree = small_scan([Point(0, 0, 0), Point(10, 0, 0), Point(79, 79, 79)])
  expect [0, 1, 2, 3].map(level => tree.view(level).cell_count()) == [3, 2, 2, 1]
  expect [0, 1, 2, 3].map(level => tree.view(level).cell_size()) == [10, 20, 40, 80]
  expect tree.view(each(-1, 4)) fails NoSuchLevel { coarsest: 3, .. }
}

test "the largest grid keeps its corners" {
  lowest = Point(-max_coordinate, -max_coordinate, -max_coordinate)
  highest = Point(max_coordinate - 1, max_coordinate - 1, max_coordinate - 1)
  tree = scan_of(Grid.covering(lowest, highest, 1 << 20), [lowest, highest])
  view = tree.view(each(0..=21))
  expect view.is_occupied(lowest) and view.is_occupied(highest)
}

test "a wall takes less than half a byte for each cell" {
  points = List.filled_by(256 * 256, n => Point(n % 256, 77, n / 256))
  tree = scan_of(Grid.covering(Point(0, 0, 0), Point(255, 255, 255), 1), points)
  expect tree.view().cell_count() == points.size
  expect tree.memory_size() < points.size * 2 / 5
}

test "a tree's memory counts all of its bytes" (seed: Int) {
  var rng = random.new(seed)
  tree = random_scene(edit rng).tree
  header_and_checksum = 45
  expect tree.memory_size() > tree.to_bytes().size - header_and_checksum
}

test "a long batch is kept whole, or refused whole for its last point" {
  var points = List.filled_by(70_000, n => Point(n % 300, n / 300, 1))
  var builder = Builder(Grid.covering(Point(0, 0, 0), Point(511, 511, 511), 1))
  builder.add(points)
  for edit point in points { point.z = 9 }
  points.push(Point(0, 0, 512))
  expect builder.add(points) fails OutsideGrid { index: 70_000, .. }
  expect builder.finish().view().cell_count() == 70_000
}

test "a bad cell size is reported before corners that are inside out" {
  expect Grid.covering(Point(7, 0, 0), Point(3, 0, 0), 0) fails :bad_cell_size
  expect Grid.lined_up(Point(7, 0, 0), Point(3, 0, 0), 0) fails :bad_cell_size
}
