import random
import ./geometry { Cuboid, Point }
import ./grid { Grid }
import ./regions
import ./scans { Scan, around, floor_scan, random_scan, random_spot, scan_of }

// Compares the two ways, with margins and without, and returns their answer.
fn checked(scan: Scan, margins: [Margins], box: Cuboid, level: Level) -> Bool {
  range = scan.grid.cells_overlapping(box) else return true
  expected = regions.find_cell(scan.nodes, range, level, _ => true) is none
  for choice in margins {
    expect is_clear(scan.nodes, choice, range, level) == expected
  }

  expected
}

fn both_margins(scan: Scan) -> [Margins; 2] { [Margins.empty(), Margins.measure(scan.nodes)] }

test "a block is clear just when the plain way finds nothing in it" (seed: Int) {
  var rng = random.new(seed)
  scan = random_scan(edit rng)
  margins = both_margins(scan)
  for _ in 0..60 {
    // A face that's beside a scanned point is where margins matter.
    point = rng.choice(scan.points) else scan.grid.origin
    corner = if rng.chance(0.5) {
      around(point, 2 * scan.grid.cell_size, edit rng)
    } else {
      random_spot(scan, edit rng)
    }

    box = Cuboid.between(corner, random_spot(scan, edit rng)) else continue
    _ = checked(
      scan,
      margins,
      box,
      if rng.chance(0.5) { 0 } else { rng.between(0, scan.grid.depth) },
    )
  }
}

test "so it is for wide blocks just above a bumpy floor, and just below it" {
  var rng = random.new(1), clear = 0
  scan = floor_scan(edit rng)
  margins = both_margins(scan)
  for n in 0..300 {
    (base, lid) = if n % 3 == 0 { (9, rng.between(59, 63)) } else { (rng.between(63, 67), 200) }
    low = Point(rng.below(60), rng.below(60), base)
    high = Point(low.x + rng.between(1, 70), low.y + rng.between(1, 70), lid)
    clear += Int(checked(scan, margins, Cuboid { low, high }, n % 5 / 3))
  }

  expect 60 < clear < 240
}

test "a margin that's been rounded isn't taken to show a cell in the block" {
  grid = try Grid.of_parts(Point(0, 0, 0), 1, 12)
  scan = scan_of(grid, [Point(1500, 1500, 1501)])
  margins = both_margins(scan)
  for z in 1497..1506 {
    above = Cuboid { low: Point(0, 0, z), high: Point(4096, 4096, 4096) }
    below = Cuboid { low: Point(0, 0, 0), high: Point(4096, 4096, z) }
    expect checked(scan, margins, above, 0) == (z > 1501)
    expect checked(scan, margins, below, 0) == (z <= 1501)
  }
}

test "one bump in a floor is found, whichever batch it falls in" {
  grid = try Grid.of_parts(Point(0, 0, 0), 1, 8)
  floor = List.filled_by(11 * 11, n => Point(8 + n % 11 * 16, 8 + n / 11 * 16, 1))
  for spot in floor {
    scan = scan_of(grid, floor + [Point { ..spot, z: 2 }])
    box = Cuboid { low: Point(0, 0, 2), high: Point(200, 200, 200) }
    expect not checked(scan, both_margins(scan), box, 0)
  }
}
