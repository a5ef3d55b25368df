// Scans the benchmark's 12 m chamber from two stations on each of two days, with cells of 5 mm. It
// joins the days, and prints how long each join takes.

import tomb_octree { Builder, Grid, Octree, Point }
import ../bench/tripod { highest, lowest }

const lines_per_station = 10_000

// Far more than any join should take, so that a busy machine passes.
const time_limit = 15s

fn check_join(name: Str, first: Octree, second: Octree, expected: Octree) {
  start = Clock.monotonic()
  joined = first.join(second)
  elapsed = Clock.monotonic() - start
  Console.print("{name}: {elapsed}")
  if joined != expected { panic("{name} isn't the same as one scan of all the points") }
  if elapsed > time_limit { panic("{name} took more than {time_limit}") }
}

fn main() {
  grid = Grid.covering(lowest, highest, cell_size: 5)
  shifted = Grid.covering(Point(lowest.x - 35, lowest.y - 5, lowest.z - 9005), highest, 5)
  var first_day = Builder(grid), second_day = Builder(shifted), both_days = Builder(grid)
  var lines = 0
  tripod.sweep(lines_per_station, points => {
    if lines < 2 * lines_per_station { first_day.add(points) } else { second_day.add(points) }
    both_days.add(points)
    lines += 1
  })

  whole = both_days.finish()
  check_join("one day joined to the other", first_day.finish(), second_day.finish(), whole)
  check_join("the whole scan joined to itself", whole, whole, whole)
}
