import random { Rng }
import ./geometry { Point, max_coordinate }
import ./scans { Scan, around, random_scan, random_spot, scan_of }

fn random_ray(scan: Scan, edit rng: Rng) -> Ray {
  start = random_spot(scan, edit rng)
  end = if rng.chance(0.7) { random_spot(scan, edit rng) } else { around(start, 2, edit rng) }
  var step: [Offset; 3] = [end.x - start.x, end.y - start.y, end.z - start.z]
  if rng.chance(0.2) { step[rng.below(3)] = 0 }

  // Longer steps go up to the most that fits in 64 bits, and past it.
  longest = max(step[0].abs(), max(step[1].abs(), step[2].abs()))
  if longest > 0 and rng.chance(0.4) {
    scale = max((max_coordinate >> rng.below(30)) / longest, 1)
    for edit part in step { part *= scale }
  }

  Ray { start, step, is_endless: longest > 0 and rng.chance(0.5) }
}

test "a ray hits just what the plain way does, however fine the map" (seed: Int) {
  var rng = random.new(seed)
  scan = random_scan(edit rng)
  air = Airspace.within(scan.grid, scan.nodes, 1 << rng.below(13))
  for _ in 0..60 {
    level = if rng.chance(0.5) { 0 } else { rng.between(0, air.level) }
    ray = random_ray(scan, edit rng)
    expect first_hit(scan.nodes, air, scan.grid, level, ray)
      == rays.first_hit(scan.nodes, scan.grid, level, ray)
  }
}

test "so it does in a map that has run out of clearings, or is as long as a map can be" {
  var rng = random.new(1)
  size = each([64, 64, 64], [1019, 7, 7])
  grid = try Grid.of_parts(Point(0, 0, 0), 1, 10)
  points =
    List.filled_by(1500, _ => Point(rng.below(size[0]), rng.below(size[1]), rng.below(size[2])))
  scan = scan_of(grid, points + [Point(0, 0, 0), Point(size[0] - 1, 0, 0)])
  air = Airspace.within(grid, scan.nodes, 16 * 16 * 16)
  expect air.level == 2 and (air.cells.has(clearings.lone) or air.counts[0] == 255)
  for n in 0..1000 {
    ray = random_ray(scan, edit rng)
    expect first_hit(scan.nodes, air, grid, n % 2, ray)
      == rays.first_hit(scan.nodes, grid, n % 2, ray)
  }
}
