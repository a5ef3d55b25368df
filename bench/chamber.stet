// Times the package on a tripod scan of a rough chamber: 171 million points, with cells of 5 mm and
// of 2 mm. Making the points and the questions isn't timed. For a smaller load, give the number of
// lines for each station and the number of questions of each kind, in place of 10000 2000000.

import crc
import tomb_octree { Builder, Grid, Octree }
import ./questions { report }
import ./tripod

fn build(cell_size: Int, lines: Int, edit total: Duration) -> Octree {
  var start = Clock.monotonic()
  var builder = Builder(Grid.covering(tripod.lowest, tripod.highest, cell_size))
  var elapsed = Clock.monotonic() - start, count = 0
  tripod.sweep(lines, points => {
    start = Clock.monotonic()
    builder.add(points)
    elapsed += Clock.monotonic() - start
    count += points.size
  })

  report("adding", count, elapsed, "{count.with_commas()} points")
  start = Clock.monotonic()
  tree = builder.finish()
  finishing = Clock.monotonic() - start
  cells = tree.view().cell_count()
  report(
    "finishing",
    cells,
    finishing,
    "{cells.with_commas()} cells in {tree.memory_size().with_commas()} bytes",
  )
  total += elapsed + finishing
  tree
}

fn save(take tree: Octree, edit total: Duration) -> List<u8> {
  start = Clock.monotonic()
  bytes = tree.to_bytes()
  elapsed = Clock.monotonic() - start
  report(
    "saving",
    bytes.size,
    elapsed,
    "{bytes.size.with_commas()} bytes, digest {crc.crc32c(0, bytes).hex(8)}",
  )
  total += elapsed
  bytes
}

fn load(take bytes: List<u8>, edit total: Duration) -> Octree {
  start = Clock.monotonic()
  tree = Octree.from_bytes(bytes)
  elapsed = Clock.monotonic() - start
  report("loading", bytes.size, elapsed, "")
  total += elapsed
  tree
}

fn main() -> u8 {
  var numbers = Env.args().map(arg => arg.to_int() else 0)
  if numbers.is_empty() { numbers = [10_000, 2_000_000] }
  if numbers.size != 2 or numbers.any(number => number < 1) {
    Log.line("give no arguments, or the numbers of lines and of questions, such as: 1000 20000")
    return 2
  }

  var total = 0s
  for cell_size in [5, 2] {
    Console.print("Cells of {cell_size} mm")
    built = build(cell_size, numbers[0], edit total)
    saved = save(built, edit total)
    tree = load(saved, edit total)
    for level in [0, 3] {
      Console.print("Level {level}")
      total += questions.time_all(tree.view(level), numbers[1])
    }

    Console.print("")
  }

  Console.print("{total.float_seconds().to_fixed(2)} s in all")
  0
}
