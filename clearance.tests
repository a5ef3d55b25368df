import random
import ./geometry { Cuboid, Point }
import ./grid { Grid }
import ./regions
import ./scans { Scan, around, floor_scan, random_scan, random_spot, scan_of }

// Compares the two ways, with setbacks and without, and returns their answer.
fn checked(scan: Scan, setbacks: [Setbacks], box: Cuboid, level: Level) -> Bool {
  range = scan.grid.cells_overlapping(box) else return true
  expected = regions.find_cell(scan.nodes, range, level, _ => true) is none
  for choice in setbacks {
    expect is_clear(scan.nodes, choice, range, level) == expected
  }

  expected
}

fn both_setbacks(scan: Scan) -> [Setbacks; 2] { [Setbacks.empty(), Setbacks.measure(scan.nodes)] }

test "a range is clear just when the plain way finds nothing in it" (seed: Int) {
  var rng = random.new(seed)
  scan = random_scan(edit rng)
  setbacks = both_setbacks(scan)
  for _ in 0..60 {
    // A face that's beside a scanned point is where setbacks matter.
    point = rng.choice(scan.points) else scan.grid.origin
    corner = if rng.chance(0.5) {
      around(point, 2 * scan.grid.cell_size, edit rng)
    } else {
      random_spot(scan, edit rng)
    }

    box = Cuboid.between(corner, random_spot(scan, edit rng)) else continue
    _ = checked(
      scan,
      setbacks,
      box,
      if rng.chance(0.5) { 0 } else { rng.between(0, scan.grid.depth) },
    )
  }
}

test "so it is for wide ranges just above a bumpy floor, and just below it" {
  var rng = random.new(1), clear = 0
  scan = floor_scan(edit rng)
  setbacks = both_setbacks(scan)
  for n in 0..300 {
    (base, lid) = if n % 3 == 0 { (9, rng.between(59, 63)) } else { (rng.between(63, 67), 200) }
    low = Point(rng.below(60), rng.below(60), base)
    high = Point(low.x + rng.between(1, 70), low.y + rng.between(1, 70), lid)
    clear += Int(checked(scan, setbacks, Cuboid { low, high }, n % 5 / 3))
  }

  expect 60 < clear < 240
}

test "a setback that's been rounded isn't taken to show a cell in the range" {
  grid = try Grid.of_parts(Point(0, 0, 0), 1, 12)
  scan = scan_of(grid, [Point(1500, 1500, 1501)])
  setbacks = both_setbacks(scan)
  for z in 1497..1506 {
    above = Cuboid { low: Point(0, 0, z), high: Point(4096, 4096, 4096) }
    below = Cuboid { low: Point(0, 0, 0), high: Point(4096, 4096, z) }
    expect checked(scan, setbacks, above, 0) == (z > 1501)
    expect checked(scan, setbacks, below, 0) == (z <= 1501)
  }
}

test "one bump in a floor is found, whichever batch it falls in" {
  grid = try Grid.of_parts(Point(0, 0, 0), 1, 8)
  floor = List.filled_by(11 * 11, n => Point(8 + n % 11 * 16, 8 + n / 11 * 16, 1))
  for spot in floor {
    scan = scan_of(grid, floor + [Point { ..spot, z: 2 }])
    box = Cuboid { low: Point(0, 0, 2), high: Point(200, 200, 200) }
    expect not checked(scan, both_setbacks(scan), box, 0)
  }
}
