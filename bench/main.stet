// Times the package on the demo's tomb. Its arguments are the spacing of the points and the size of
// a cell, in millimeters. A spacing of 1 gives 248 million points.

import random { Rng }
import tomb_octree { Builder, Cuboid, Direction, Grid, Octree, Point, View }
import ../demo/scanner

const query_count = 1_000_000

// `work` returns a count of what it found, which also keeps it from being optimized away.
fn time_each(name: Str, count: Int, work: fn() -> Int) {
  start = Clock.monotonic()
  found = work()
  report(name, count, Clock.monotonic() - start, "{found.with_commas()} found")
}

fn report(name: Str, count: Int, elapsed: Duration, note: Str) {
  nanoseconds = elapsed.float_seconds() * 1e9 / F64(count)
  Console.print("{name.pad_end(24)}{nanoseconds.to_fixed(1).pad_start(12)} ns each   {note}")
}

fn build(grid: Grid, spacing: Int) -> Octree {
  var builder = Builder(grid), count = 0, elapsed = 0s
  scanner.sweep(spacing, 1, points => {
    start = Clock.monotonic()
    builder.add(points)
    elapsed += Clock.monotonic() - start
    count += points.size
  })

  start = Clock.monotonic()
  tree = builder.finish()
  report("points", count, elapsed + (Clock.monotonic() - start), "{count.with_commas()} added")
  tree
}

fn spot_in_chamber(edit rng: Rng) -> Point {
  Point(rng.between(6100, 13_900), rng.between(100, 5900), rng.between(100, 2900))
}

fn time_queries(view: View) {
  var rng = random.new(2)
  pairs = List.filled_by(query_count, _ => (spot_in_chamber(edit rng), spot_in_chamber(edit rng)))
  time_each("sight lines", query_count, () => {
    pairs.count(((a, b)) => view.sight_line(a, b) is not none)
  })

  for (name, scale) in [("rays", 1), ("rays, in 128 bits", 1 << 20)] {
    time_each(name, query_count, () => pairs.count(((a, b)) => {
      direction = Direction.along((b.x - a.x) * scale, (b.y - a.y) * scale, (b.z - a.z) * scale)
      direction is some(toward) and view.cast(a, toward) is not none
    }))
  }

  time_each("boxes of 600 mm", query_count, () => pairs.count(((low, _)) => {
    not view.is_clear(Cuboid { low, high: Point(low.x + 600, low.y + 600, low.z + 600) })
  }))

  time_each("sections", 100, () => {
    pairs[..100].sum(((spot, _)) => view.cross_section(:y, spot.y).squares.size)
  })
}

fn main() -> u8 {
  numbers = Env.args().map(arg => arg.to_int() else 0)
  if numbers.size != 2 or numbers.any(number => number < 1) {
    Log.line("give the spacing of the points and the size of a cell, such as: 1 2")
    return 2
  }

  tree = build(Grid.covering(scanner.lowest, scanner.highest, numbers[1]), numbers[0])
  cells = tree.view().cell_count()
  Console.print("{cells.with_commas()} cells take {tree.memory_size().with_commas()} bytes")

  start = Clock.monotonic()
  loaded = Octree.from_bytes(tree.to_bytes())
  Console.print("saving and loading took {Clock.monotonic() - start}")

  for level in [0, 3] {
    Console.print("\nLevel {level}")
    time_queries(loaded.view(level))
  }

  0
}
