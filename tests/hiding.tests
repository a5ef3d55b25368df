import random
import tomb_octree { BadMargin, Cuboid, Grid, Octree, Point, max_coordinate }
import ./answers { is_hit }
import ./fixtures { flat_floor, monday, scan_of, small_scan }
import ./plain { coordinates, cube }
import ./plain_rays { plain_hit }
import ./ratios { Ratio }
import ./scenes { random_scene, random_spot }

const room_eye = Point(1000, 2000, 1500)

fn wall_points() -> List<Point> {
  List.filled_by(801 * 601, at => Point(5003, at % 801 * 5, at / 801 * 5))
}

fn room(points: [Point]) -> Octree {
  scan_of(Grid.covering(Point(0, 0, 0), Point(8000, 4000, 3000), 10), points)
}

test "every spot on a flat wall is visible across an empty room" {
  spots = wall_points()
  tree = room(spots)
  view = tree.view()
  for spot in spots { expect view.what_hides(room_eye, spot, margin: 3) is none }
}

test "a spot's own wall hides it if the margin is too narrow" {
  tree = room(wall_points())
  spot = Point(5003, 2010, 1500)
  answer = tree.view().what_hides(room_eye, spot, margin: 2)
  expect is_hit(answer, cube(5000, 2000, 1500, 10), Ratio(4000, 4003))
  expect tree.view().sight_line(room_eye, spot) == answer
}

test "an obstacle hides a spot, unless it's within the margin" {
  tree = room(wall_points() + [Point(3000, 2005, 1500)])
  (view, spot) = (tree.view(), Point(5003, 2010, 1500))
  for margin in [3, 2002] {
    answer = view.what_hides(room_eye, spot, margin)
    expect is_hit(answer, cube(3000, 2000, 1500, 10), Ratio(2000, 4003))
  }

  expect view.what_hides(room_eye, spot, margin: 2003) is none
}

test "a glancing look needs a wider margin, and a coarser view a wider one still" {
  floor = flat_floor()
  (fine, coarse) = (floor.view(), floor.view(level: 1))
  (eye, spot) = (Point(0, 0, 33), Point(70, 56, 5))
  expect is_hit(fine.what_hides(eye, spot, margin: 12), cube(50, 40, 0, 10), Ratio(23, 28))
  expect fine.what_hides(eye, spot, margin: 13) is none
  coarser = coarse.what_hides(eye, spot, margin: each(13, 37))
  expect is_hit(coarser, cube(20, 20, 0, 20), Ratio(13, 28))
  expect coarse.what_hides(eye, spot, margin: 38) is none
}

test "the margin is exact on a line between the ends of the coordinates" {
  far = 1 << 40
  tree = small_scan([Point(45, 35, 35)])
  (view, eye, spot) = (tree.view(), Point(-far, 35, 35), Point(far, 35, 35))
  answer = view.what_hides(eye, spot, far - 41)
  expect is_hit(answer, cube(40, 30, 30, 10), Ratio(far + 40, 2 * far))
  expect view.what_hides(eye, spot, each(far - 40, far)) is none
}

test "a margin that's out of range is refused, whether or not the line hits anything" {
  tree = small_scan([Point(45, 35, 35)])
  bad = each(-1, (1 << 40) + 1, Int.min_value(), Int.max_value())
  spot = Point(each(5, 70), 35, 35)
  expect tree.view().what_hides(Point(0, 35, 35), spot, bad) fails BadMargin { .. }
}

test "an eye in an occupied cell only sees what's within the margin" {
  eye = Point(45, 35, 35)
  tree = small_scan([eye])
  (view, spot) = (tree.view(), Point(70, 35, 35))
  expect view.what_hides(eye, eye, margin: 0) is none
  expect is_hit(view.what_hides(eye, spot, margin: 24), cube(40, 30, 30, 10), Ratio(0, 1))
  expect view.what_hides(eye, spot, margin: 25) is none
}

test "the coarsest cell hides a spot from outside the grid, unless the scan is empty" {
  (eye, spot) = (Point(-20, 35, 35), Point(45, 35, 35))
  (tree, empty) = (monday(), scan_of(monday().grid, []))
  answer = tree.view(3).what_hides(eye, spot, margin: 44)
  expect is_hit(answer, cube(0, 0, 0, 80), Ratio(4, 13)) and answer?.distance == 20.0
  expect tree.view(3).what_hides(eye, spot, margin: 45) is none
  expect empty.view(each(0..=3)).what_hides(eye, spot, margin: 0) is none
}

// The least margin with which a spot is visible, from the place where the plain version stops the
// line. Places are multiplied by the entry's `under`, to keep them whole.
fn least_margin(cells: [Cuboid], eye: Point, spot: Point) -> Int {
  step = [spot.x - eye.x, spot.y - eye.y, spot.z - eye.z]
  entry = plain_hit(cells, eye, step, false)?.entry else return 0
  over = entry.over.to_i128() else panic("it's a distance")
  under = entry.under.to_i128() else panic("it's a speed")
  var least = 0
  for axis in 0..3 {
    place = i128(coordinates(eye)[axis]) * under + i128(step[axis]) * over
    gap = (i128(coordinates(spot)[axis]) * under - place).abs()
    least = max(least, Int((gap + under - 1) / under))
  }

  least
}

test "a spot is hidden just when the line to it is stopped outside the margin" (seed: Int) {
  var rng = random.new(seed)
  scene = random_scene(edit rng)
  view = scene.tree.view(scene.level)
  others = List.filled_by(15, _ => random_spot(scene, edit rng))
  for spot in scene.points.first_items(15) + others {
    eye = random_spot(scene, edit rng)
    least = least_margin(scene.cells, eye, spot)
    for margin in [0, max(least - 1, 0), least, rng.between(0, 2 * least), max_coordinate] {
      expected = if margin < least { view.sight_line(eye, spot) } else { none }
      expect view.what_hides(eye, spot, margin) == expected
    }
  }
}
