import random { Rng }
import tomb_octree { Builder, Grid, Octree, OutsideGrid, Point, Square }
import ./answers { cells_of, refusal }
import ./fixtures { monday, scan_of }
import ./plain { cube, holds }
import ./scenes { point_around }

// The grid that README.md would make from these points' own corners.
fn grid_for(points: [Point], cell_size: Int) -> Grid {
  var low = points[0], high = points[0]
  for point in points {
    low = Point(min(low.x, point.x), min(low.y, point.y), min(low.z, point.z))
    high = Point(max(high.x, point.x), max(high.y, point.y), max(high.z, point.z))
  }

  Grid.lined_up(low, high, cell_size)
}

fn day(points: [Point], cell_size: Int = 10) -> Octree {
  scan_of(grid_for(points, cell_size), points)
}

fn tuesday(cell_size: Int) -> Octree { day([Point(27, 21, 21), Point(41, 39, 30)], cell_size) }

test "two days join, each on a grid from its own corners" {
  joined = monday().join(tuesday(each(10, 5)))
  expect cells_of(joined) == [cube(0, 0, 0, 10), cube(20, 20, 20, 10), cube(40, 30, 30, 10)]
}

test "each day's grid starts at a multiple of its cell size" {
  expect monday().grid.bounds() == cube(0, 0, 0, 80)
  expect tuesday(10).grid.bounds() == cube(20, 20, 20, 40)
  expect tuesday(5).grid.origin == Point(25, 20, 20)
}

test "a grid takes any point in its cube, even beyond the corners that it was made from" {
  var builder = Builder(monday().grid)
  builder.add([Point(0, 0, 0), Point(79, 79, 79)])
  expect builder.add([Point(40, 40, 40), Point(-1, 0, 0), Point(80, 0, 0)]) fails OutsideGrid {
    index: 1,
    point: Point { x: -1, y: 0, z: 0 },
  }

  expect builder.finish().view().cell_count() == 2
}

test "coarser cells are counted from the grid's corner, even after it's saved and loaded" {
  saved = day([Point(-1, 5, 5), Point(80, 5, 5)]).to_bytes()
  expect saved.size == 53

  tree = Octree.from_bytes(saved)
  expect tree.view().cross_section(:z, 5).squares
    == [Square { across: -10, up: 0 }, Square { across: 80, up: 0 }]
  expect tree.view(1).cross_section(:z, 5).squares
    == [Square { across: -10, up: 0 }, Square { across: 70, up: 0 }]
}

test "a cell whose size doesn't divide Monday's joins if it lies within one of them" {
  expect cells_of(monday().join(day([Point(27, 21, 21)], cell_size: 4)))
    == [cube(0, 0, 0, 10), cube(20, 20, 20, 10), cube(40, 30, 30, 10)]
  expect refusal(monday(), day([Point(29, 21, 21)], cell_size: 4))
    == :across_cells(cube(28, 20, 20, 4))
}

test "the same days are refused in either order on grids that aren't lined up" {
  days = [(Point(5, 5, 5), Point(45, 35, 35)), (Point(27, 21, 21), Point(41, 39, 30))]
  scans = days.map(((low, high)) => scan_of(Grid.covering(low, high, 10), [low, high]))
  expect refusal(scans[0], scans[1]) == :across_cells(cube(27, 21, 21, 10))
  expect refusal(scans[1], scans[0]) == :outside_grid(cube(5, 5, 5, 10))
}

test "an empty scan makes room for a day that reaches outside the first grid" {
  niches = day([Point(-1, 5, 5), Point(80, 5, 5)])
  expect niches.grid.bounds() == cube(-10, 0, 0, 160)
  expect refusal(monday(), niches) == :outside_grid(cube(-10, 0, 0, 10))

  room = scan_of(Grid.lined_up(Point(-1, 5, 5), Point(80, 35, 35), 10), [])
  expect cells_of(room.join(monday()).join(niches))
    == [cube(-10, 0, 0, 10), cube(0, 0, 0, 10), cube(40, 30, 30, 10), cube(80, 0, 0, 10)]
}

fn random_points(middle: Point, cell_size: Int, edit rng: Rng) -> List<Point> {
  reach = cell_size << rng.below(12)
  List.filled_by(rng.between(1, 20), _ => point_around(middle, reach, edit rng))
}

test "days with any corners join, unless the second reaches outside and needs room" (seed: Int) {
  var rng = random.new(seed)
  for _ in 0..5 {
    fine = rng.between(1, 1 << rng.below(20))
    coarse = fine * rng.between(1, 5)
    middle = point_around(Point(0, 0, 0), 1 << rng.below(40), edit rng)
    points = random_points(middle, coarse, edit rng)
    more = random_points(middle, fine, edit rng)
    (first, second) = (day(points, coarse), day(more, fine))
    if more.all(point => holds(first.grid.bounds(), point)) {
      expect first.join(second) == scan_of(first.grid, points + more)
    } else {
      expect refusal(first, second) is some(:outside_grid(_))
    }

    whole = day(points + more, coarse)
    expect scan_of(whole.grid, []).join(first).join(second) == whole
  }
}
