import random
import tomb_octree { Direction, Fraction, Grid, Hit, Point, max_coordinate }
import ./answers { expect_plain_hit, hit_entry }
import ./fixtures { scan_of, small_scan }
import ./plain { cube, occupied_cells }
import ./ratios { Ratio }
import ./scenes { point_around, random_scene, random_spot }

test "rays and sight lines hit what the plain version does" (seed: Int) {
  var rng = random.new(seed)
  scene = random_scene(edit rng)
  view = scene.tree.view(scene.level)
  for _ in 0..30 {
    start = random_spot(scene, edit rng)

    // Aiming at corners, or with very small numbers, makes crossings coincide.
    end = if rng.chance(0.6) {
      random_spot(scene, edit rng)
    } else {
      point_around(start, 2, edit rng)
    }

    step = [end.x - start.x, end.y - start.y, end.z - start.z]
    expect_plain_hit(view.sight_line(start, end), scene.cells, start, step, false)

    // The same ray, with numbers up to the largest allowed, has to hit the same cell.
    longest = max(1, max(step[0].abs(), max(step[1].abs(), step[2].abs())))
    for scale in [1, max(1, (max_coordinate >> rng.below(30)) / longest)] {
      scaled = [step[0] * scale, step[1] * scale, step[2] * scale]
      direction = Direction.along(scaled[0], scaled[1], scaled[2]) else continue
      expect_plain_hit(view.cast(start, direction), scene.cells, start, scaled, true)
    }
  }
}

test "a hit's distance is how far the ray has gone by its entry" (seed: Int) {
  var rng = random.new(seed)
  scene = random_scene(edit rng)
  for point in scene.points.first_items(20) {
    start = random_spot(scene, edit rng)
    hit = try scene.tree.view(scene.level).sight_line(start, point)
    part = F64(hit.entry.numerator) / F64(hit.entry.denominator)
    gone = [point.x - start.x, point.y - start.y, point.z - start.z].map(step => part * F64(step))
    expected = gone.sum(length => length * length).sqrt()
    expect (hit.distance - expected).abs() <= 1e-14 * expected
  }
}

test "a line to a scanned point is stopped, and no later on a coarser level" (seed: Int) {
  var rng = random.new(seed)
  scene = random_scene(edit rng)
  for point in scene.points.first_items(20) {
    start = random_spot(scene, edit rng)
    var latest = Ratio(1, 1)
    for level in 0..=scene.tree.grid.depth {
      entry = hit_entry(try scene.tree.view(level).sight_line(start, point))
      expect entry.compare(latest) <= 0
      latest = entry
    }
  }
}

test "a direction's numbers can come from outside, and one that's too large gives none" {
  number = try each("1099511627777", "-2000000000000").to_int()
  expect Direction.along(number, 0, 1) is none
}

test "a hit says where the wall is, and how far" {
  tree = small_scan([Point(35, 45, 5), Point(55, 75, 5)])
  hit = try tree.view().cast(Point(0, 1, 5), Direction { x: 3, y: 4, z: 0 })
  expect hit == Hit {
    cell: cube(30, 40, 0, 10),
    entry: Fraction { numerator: 30, denominator: 3 },
    distance: 50.0,
  }

  expect tree.view().cast(Point(31, 41, 5), Direction { x: 3, y: 4, z: 0 })?.distance == 0.0
  expect tree.view().cast(Point(0, 1, 5), Direction { x: -3, y: -4, z: 0 }) is none
}

test "a cell holds its low faces, but not its high ones" {
  tree = small_scan([Point(35, 35, 35)])
  view = tree.view()
  expect view.sight_line(Point(0, 30, 30), Point(79, 30, 30)) is not none
  expect view.sight_line(Point(0, 40, 30), Point(79, 40, 30)) is none
  expect view.sight_line(Point(0, 35, 35), Point(30, 35, 35)) is not none
  expect view.sight_line(Point(79, 35, 35), Point(40, 35, 35)) is none
  expect view.sight_line(Point(20, 40, 35), Point(40, 20, 35)) is not none
  expect view.sight_line(Point(30, 50, 35), Point(50, 30, 35)) is none
}

test "a ray from the end of the world tells a hit from a miss by a hair" {
  far = max_coordinate
  tree = scan_of(Grid.covering(Point(0, 0, 0), Point(0, 0, 0), 1), [Point(0, 0, 0)])
  start = Point(-far, far, -far)
  expect tree.view().sight_line(start, Point(far, -far, far))?.cell == cube(0, 0, 0, 1)

  // These pass the cell's low corner at a trillionth of a unit, one outside it and one inside.
  expect tree.view().cast(Point(1 - far, far, 0), Direction { x: far - 2, y: 1 - far, z: 0 })
    is none
  expect tree.view().cast(Point(2 - far, far - 1, 0), Direction { x: far - 1, y: -far, z: 0 })
    is not none
}

test "the largest grid can be crossed from corner to corner" {
  far = max_coordinate
  (lowest, highest) = (Point(-far, -far, -far), Point(far - 1, far - 1, far - 1))
  tree = scan_of(Grid.covering(lowest, highest, 1 << 20), [highest])
  expect tree.view().sight_line(lowest, Point(far, far, far))?.cell.contains(highest) == true
  expect tree.view().sight_line(Point(-far, -far, far - 1), highest)?.cell.contains(highest) == true
}

test "rays between the ends of the coordinates hit what the plain version does" (seed: Int) {
  var rng = random.new(seed)
  far = max_coordinate
  (lowest, highest) = (Point(-far, -far, -far), Point(far - 1, far - 1, far - 1))
  size = 1 << rng.between(20, 39)

  // The cells are at the grid's corners, edges and faces, and around its center.
  places = [-far, -1, 0, far - 1]
  points = List.filled_by(rng.below(20), _ => {
    Point(places[rng.below(4)], places[rng.below(4)], places[rng.below(4)])
  })

  tree = scan_of(Grid.covering(lowest, highest, size), points)
  level = rng.between(0, tree.grid.depth)
  (view, cells) = (tree.view(level), occupied_cells(points, lowest, size << level))
  ends = [-far, -far, 1 - far, 0, far - 1, far, far]
  for _ in 0..50 {
    start = Point(ends[rng.below(7)], ends[rng.below(7)], ends[rng.below(7)])
    end = Point(ends[rng.below(7)], ends[rng.below(7)], ends[rng.below(7)])
    step = [end.x - start.x, end.y - start.y, end.z - start.z]
    expect_plain_hit(view.sight_line(start, end), cells, start, step, false)
    direction = Direction.along(end.x, end.y, end.z) else continue
    expect_plain_hit(view.cast(start, direction), cells, start, [end.x, end.y, end.z], true)
  }
}
