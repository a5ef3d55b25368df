import random { Rng }
import tomb_octree { Cuboid, Direction, Grid, JoinError, Octree, Point, max_coordinate }
import ./answers { cells_of, is_bump, refusal }
import ./fixtures { monday, scan_of, small_cube, small_scan }
import ./plain { cube, holds, occupied_cells }
import ./ratios { Ratio }
import ./scenes { point_around, random_scene }

fn tuesday() -> Octree { small_scan([Point(25, 35, 35), Point(41, 39, 30)]) }

// A scan on a grid that's 4 cells on a side.
fn scan_from(origin: Point, cell_size: Int, points: [Point]) -> Octree {
  scan_of(Grid.covering(origin, origin, cell_size), points)
}

fn reloaded(tree: Octree) -> Octree { Octree.from_bytes(tree.to_bytes()) }

test "two days join into the scan of all their points" {
  joined = monday().join(tuesday())
  expect cells_of(joined) == [cube(0, 0, 0, 10), cube(20, 30, 30, 10), cube(40, 30, 30, 10)]
  expect [0, 1, 2, 3].map(level => joined.view(level).cell_count()) == [3, 3, 2, 1]

  all = small_scan([Point(5, 5, 5), Point(45, 35, 35), Point(25, 35, 35), Point(41, 39, 30)])
  expect joined.to_bytes() == all.to_bytes()
  expect tuesday().join(monday()).to_bytes() == all.to_bytes()
  expect reloaded(monday()).join(reloaded(tuesday())).to_bytes() == all.to_bytes()
}

test "a ray meets the second day's cell in the joined scan, and both days are as they were" {
  (first, second) = (monday(), tuesday())
  joined = first.join(second)
  (eye, ahead) = (Point(0, 35, 35), Direction { x: 1, y: 0, z: 0 })
  near = joined.view().cast(eye, ahead)
  expect near?.cell == cube(20, 30, 30, 10) and near?.distance == 20.0
  far = first.view().cast(eye, ahead)
  expect far?.cell == cube(40, 30, 30, 10) and far?.distance == 40.0
  expect first == monday() and second == tuesday()
}

test "a crate bumps the second day's cell" {
  joined = monday().join(tuesday())
  route = [Point(0, 30, 30), Point(70, 30, 30)]
  expect is_bump(joined.view().carry(small_cube(), route), cube(20, 30, 30, 10), Ratio(1, 7))
}

test "a niche on a grid of its own is joined, and adds nothing the second time" {
  niche = scan_of(Grid.covering(Point(40, 20, 30), Point(79, 59, 69), 10), [Point(72, 25, 61)])
  joined = monday().join(niche)
  expect joined.grid == monday().grid
  expect cells_of(joined) == [cube(0, 0, 0, 10), cube(40, 30, 30, 10), cube(70, 20, 60, 10)]
  expect joined.join(niche).to_bytes() == joined.to_bytes()
}

test "a close-up's cells go into the larger ones that hold them" {
  points = [Point(21, 21, 21), Point(27, 22, 29), Point(33, 21, 21)]
  joined = monday().join(scan_of(Grid.covering(Point(20, 20, 20), Point(39, 39, 39), 5), points))
  expect joined.grid == monday().grid
  expect cells_of(joined)
    == [cube(0, 0, 0, 10), cube(20, 20, 20, 10), cube(30, 20, 20, 10), cube(40, 30, 30, 10)]
}

test "a scan gains nothing from itself or from an empty one" {
  (empty, saved) = (small_scan([]), monday().to_bytes())
  expect monday().join(monday()).to_bytes() == saved
  expect monday().join(empty).to_bytes() == saved
  expect empty.join(monday()).to_bytes() == saved
  expect empty.join(empty) == empty
}

test "only the second scan's occupied cells have to suit the first grid" {
  expect monday().join(scan_from(Point(-999, 3, 500), 77, [])) == monday()

  // This grid is offset and reaches outside, but the cell from 71 to 78 is within one of Monday's.
  point = Point(75, 75, 75)
  expect monday().join(scan_from(Point(64, 64, 64), 7, [point]))
    == monday().join(small_scan([point]))
}

test "a cell that's outside the first grid, even in part, is refused" {
  beyond = scan_from(Point(60, 0, 0), 10, [Point(65, 5, 5), Point(80, 5, 5), Point(95, 5, 5)])
  expect refusal(monday(), beyond) == :outside_grid(cube(80, 0, 0, 10))
  expect refusal(small_scan([]), beyond) == :outside_grid(cube(80, 0, 0, 10))
  expect refusal(monday(), scan_from(Point(0, 0, -1), 5, [Point(2, 2, 2)]))
    == :outside_grid(cube(0, 0, -1, 5))
  expect refusal(monday(), scan_from(Point(0, 76, 0), 5, [Point(2, 77, 2)]))
    == :outside_grid(cube(0, 76, 0, 5))
}

test "a cell that's offset or too large to say where its points were is refused" {
  points = [Point(27, 21, 21)]
  expect refusal(monday(), scan_from(Point(21, 20, 20), 10, points))
    == :across_cells(cube(21, 20, 20, 10))
  expect refusal(monday(), scan_from(Point(20, 20, 20), 6, points))
    == :across_cells(cube(26, 20, 20, 6))
  expect refusal(monday(), scan_from(Point(0, 0, 0), 20, points))
    == :across_cells(cube(20, 20, 20, 20))
}

test "such a cell is kept if all of the cells that it lies across are occupied anyway" {
  offset = scan_from(Point(21, 20, 20), 10, [Point(27, 21, 21)])
  both = small_scan([Point(25, 25, 25), Point(35, 25, 25)])
  expect both.join(offset) == both
  expect refusal(small_scan([Point(each(25, 35), 25, 25)]), offset)
    == :across_cells(cube(21, 20, 20, 10))

  // The cell from 26 to 32 is settled by its own neighbors.
  row = scan_from(Point(20, 20, 20), 6, [Point(21, 21, 21), Point(27, 21, 21), Point(33, 21, 21)])
  expect small_scan([]).join(row) == both
}

test "a huge cell is refused without going through all of the cells that it covers" {
  (origin, side) = (Point(0, 0, 0), 1 << 21)
  fine = scan_of(Grid.covering(origin, Point(side - 1, 0, 0), 1), [origin])
  expect refusal(fine, scan_from(origin, side, [origin])) == :across_cells(cube(0, 0, 0, side))
}

fn points_in(cell: Cuboid) -> List<Point> {
  (low, side) = (cell.low, cell.high.x - cell.low.x)
  List.filled_by(side * side * side, n => {
    Point(low.x + n % side, low.y + n / side % side, low.z + n / side / side)
  })
}

// Tries every place where the second scan's points could have been.
fn plain_refusal(grid: Grid, first_points: [Point], second_cells: [Cuboid]) -> JoinError? {
  var certain = occupied_cells(first_points, grid.origin, grid.cell_size)
  for cell in second_cells {
    if not holds(grid.bounds(), cell.low) { continue }
    around = occupied_cells([cell.low], grid.origin, grid.cell_size)[0]
    if points_in(cell).all(point => holds(around, point)) { certain.push(around) }
  }

  for cell in second_cells {
    places = points_in(cell)
    if places.any(point => not holds(grid.bounds(), point)) { return :outside_grid(cell) }
    if places.any(point => not certain.any(box => holds(box, point))) { return :across_cells(cell) }
  }

  none
}

fn random_points(grid: Grid, count: Int, edit rng: Rng) -> List<Point> {
  (low, width) = (grid.origin, grid.cell_size << grid.depth)
  List.filled_by(count, _ => {
    Point(low.x + rng.below(width), low.y + rng.below(width), low.z + rng.below(width))
  })
}

test "on any two grids, a join is one scan of all the points, or is rightly refused" (seed: Int) {
  var rng = random.new(seed)
  for _ in 0..10 {
    origin = point_around(Point(0, 0, 0), 20, edit rng)
    grid = Grid.covering(origin, origin, rng.between(1, 8))
    corner = point_around(origin, grid.cell_size, edit rng)
    own_grid = Grid.covering(corner, corner, rng.between(1, 4))
    points = random_points(grid, rng.below(1 << rng.below(10)), edit rng)
    more = random_points(own_grid, rng.between(1, 12), edit rng)
      .filter(point => holds(grid.bounds(), point) or rng.chance(0.05))

    (first, second) = (scan_of(grid, points), scan_of(own_grid, more))
    expected = plain_refusal(grid, points, occupied_cells(more, corner, own_grid.cell_size))
    expect refusal(first, second) == expected
    if expected is none {
      joined = first.join(second)
      expect joined == scan_of(grid, points + more)
      expect joined.join(second) == joined
    }
  }
}

test "three days join into the same scan however they're grouped" (seed: Int) {
  var rng = random.new(seed)
  scene = random_scene(edit rng)
  var days = List.filled(3, List<Point>())
  for point in scene.points {
    for _ in 0..2 { days[rng.below(3)].push(point) }
  }

  scans = days.map(points => scan_of(scene.tree.grid, points))
  expect reloaded(scans[0].join(scans[1])).join(scans[2]) == scene.tree
  expect scans[2].join(scans[1].join(scans[0])) == scene.tree
  expect scene.tree.join(scene.tree) == scene.tree
}

test "the largest grid takes the smallest cells at both ends of the coordinates" {
  (low, high) = (-max_coordinate, max_coordinate - 1)
  (lowest, highest) = (Point(low, low, low), Point(high, high, high))
  grid = Grid.covering(lowest, highest, 1 << each(20, 39))
  bottom = scan_from(lowest, 1, [lowest])
  top = scan_from(Point(high - 3, high - 3, high - 3), 1, [highest])
  both = scan_of(grid, [lowest, highest])
  expect scan_of(grid, []).join(bottom).join(top) == both
  expect both.join(both) == both
  expect refusal(bottom, top) == :outside_grid(cube(high, high, high, 1))
  expect refusal(top, both) == :outside_grid(cube(low, low, low, grid.cell_size))
}
