import random
import tomb_octree { Cuboid, Grid, Octree, Point, max_coordinate }
import ./plain { coordinates, random_scene, random_spot, scan_of }
import ./plain_rays { Time, plain_hit }

const room_eye = Point(1000, 2000, 1500)

fn wall_points() -> List<Point> {
  List.filled_by(801 * 601, at => Point(5003, at % 801 * 5, at / 801 * 5))
}

fn room(points: [Point]) -> Octree {
  scan_of(Grid.covering(Point(0, 0, 0), Point(8000, 4000, 3000), 10), points)
}

test "every spot on a flat wall is visible across an empty room" {
  spots = wall_points()
  tree = room(spots)
  view = tree.view()
  for spot in spots { expect view.what_hides(room_eye, spot, margin: 3) is none }
}

// The least margin with which a spot is visible, from the place where the plain version stops the
// line. Places are multiplied by the entry's `under`, to keep them whole.
fn least_margin(cells: [Cuboid], eye: Point, spot: Point) -> Int {
  step = [spot.x - eye.x, spot.y - eye.y, spot.z - eye.z]
  entry = plain_hit(cells, eye, step, false)?.entry else return 0
  var least = 0
  for axis in 0..3 {
    place = i128(coordinates(eye)[axis]) * entry.under + i128(step[axis]) * entry.over
    gap = (i128(coordinates(spot)[axis]) * entry.under - place).abs()
    least = max(least, Int((gap + entry.under - 1) / entry.under))
  }

  least
}

test "a spot is hidden just when the line to it is stopped outside the margin" (seed: Int) {
  var rng = random.new(seed)
  scene = random_scene(edit rng)
  view = scene.tree.view(scene.level)
  others = List.filled_by(15, _ => random_spot(scene, edit rng))
  for spot in scene.points.first_items(15) + others {
    eye = random_spot(scene, edit rng)
    least = least_margin(scene.cells, eye, spot)
    for margin in [0, max(least - 1, 0), least, rng.between(0, 2 * least), max_coordinate] {
      expected = if margin < least { view.sight_line(eye, spot) } else { none }
      expect view.what_hides(eye, spot, margin) == expected
    }
  }
}
