// Measures the memory of the Builder that a caller gets. It has to grow with the occupied cells,
// and not with the points or the size of a batch. Only a whole process shows that, since the small
// tests choose the builder's sizes themselves.

import random
import tomb_octree { Builder, Grid, Point }
import unix { Process }

// The floor is this many cells on a side, and its tree takes 1.5 MB.
const side = 2000

fn peak_memory() -> Int {
  :ok(_, _, bytes) = Process.resource_usage() else panic("the system didn't give the peak memory")
  bytes
}

// Scans the floor, and checks how far that raises the process's peak.
fn check_scan(name: Str, most_megabytes: Int, scan: fn(edit Builder)) {
  before = peak_memory()
  var builder = Builder(Grid.covering(Point(0, 0, 0), Point(side - 1, side - 1, 0), cell_size: 1))
  scan(edit builder)
  tree = builder.finish()
  megabytes = (peak_memory() - before) / 1_000_000
  Console.print("{name}: {megabytes} MB")
  if tree.view().cell_count() != side * side { panic("{name} didn't keep the whole floor") }
  if megabytes > most_megabytes { panic("{name} took more than {most_megabytes} MB") }
}

fn add(edit builder: Builder, points: [Point]) {
  builder.add(points) catch outside { panic("{outside}") }
}

fn main() {
  var floor = List.filled_by(side * side, n => Point(n % side, n / side, 0))

  // This takes 15 MB. Keeping a word for each point would take 800 MB.
  check_scan("100 million points, a row at a time", 32, (edit builder) => {
    for _ in 0..25 {
      for row in floor.chunks(side) { add(edit builder, row) }
    }
  })

  // Snapping all of a batch at once would take 32 MB more.
  check_scan("4 million points in one batch", 16, (edit builder) => add(edit builder, floor))

  // This takes 100 MB more. Nearly every point makes a block of its own, which has to be merged.
  var rng = random.new(1)
  rng.shuffle(edit floor)
  check_scan("32 million points in a random order", 160, (edit builder) => {
    for _ in 0..8 { add(edit builder, floor) }
  })
}
