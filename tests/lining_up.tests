import tomb_octree { Grid, Octree, Point }
import ./plain { cells_of, cube, scan_of }

// A day's scan of two points, on a grid that's made from them as README.md shows.
fn day(lowest: Point, highest: Point, cell_size: Int = 10) -> Octree {
  scan_of(Grid.covering(lowest, highest, cell_size), [lowest, highest])
}

fn monday() -> Octree { day(Point(5, 5, 5), Point(45, 35, 35)) }

fn tuesday(cell_size: Int) -> Octree { day(Point(27, 21, 21), Point(41, 39, 30), cell_size) }

test "two days join, each on a grid from its own corners" {
  joined = monday().join(tuesday(each(10, 5)))
  expect cells_of(joined) == [cube(0, 0, 0, 10), cube(20, 20, 20, 10), cube(40, 30, 30, 10)]
}
