import random
import ./geometry { Point }
import ./grid { Cell, Grid }
import ./paths { path_to }
import ./scans { Scan, random_scan, scan_of }

fn check_setbacks(scan: Scan) {
  cells = scan.points.filter_map(point => scan.grid.snap(point))
  tiers = Setbacks.measure(scan.nodes).tiers
  expect tiers.size == max(scan.grid.depth / 2 - 1, 0)
  for number, tier in tiers {
    level = lowest_level + 2 * number
    cubes = cells.group_by(cell => path_to(cell.at_level(level)))
    for index, path in cubes.keys().sorted() {
      inside = cubes.get(path) else panic("it is a key")
      found = tier.at(tier.first_node + index).le_bytes()
      for face in 0..face_count {
        gaps = inside.map(cell => gap_to(cell, face, 1 << level))
        expect gaps.min().map(gap => gap >> unit_level(level)) == Int(found[face])
      }
    }
  }
}

fn gap_to(cell: Cell, face: Int, side: Int) -> Int {
  inset = [cell.x, cell.y, cell.z][face % 3] % side
  if face < 3 { inset } else { side - 1 - inset }
}

test "a setback is the gap from a face to the nearest occupied cell" (seed: Int) {
  var rng = random.new(seed)
  check_setbacks(random_scan(edit rng))
}

test "so it is when a level is shared among the cores" {
  var rng = random.new(1)
  points = List.filled_by(
    nodes_per_share + 300,
    _ => Point(rng.below(1024), rng.below(1024), rng.below(1024)),
  )
  check_setbacks(scan_of(try Grid.of_parts(Point(0, 0, 0), 1, 10), points))
}
