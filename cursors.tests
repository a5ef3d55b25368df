import random
import ./paths { path_to }
import ./scans { random_scan }

test "a cursor hands out each scanned cell once, in the tree's order" (seed: Int) {
  var rng = random.new(seed)
  scan = random_scan(edit rng)
  var cursor = Cursor(scan.nodes), cells = List<Cell>()
  while cursor.next() is some(cell) { cells.push(cell) }

  scanned = Set.of(scan.points.filter_map(point => scan.grid.snap(point)))
  expect cells == scanned.keys().sorted_by(path_to)
  expect cursor.next() is none
}
