import tomb_octree { Grid, Octree, Point }
import ./plain { scan_of }

const room_eye = Point(1000, 2000, 1500)

fn wall_points() -> List<Point> {
  List.filled_by(801 * 601, at => Point(5003, at % 801 * 5, at / 801 * 5))
}

fn room(points: [Point]) -> Octree {
  scan_of(Grid.covering(Point(0, 0, 0), Point(8000, 4000, 3000), 10), points)
}

test "every spot on a flat wall is visible across an empty room" {
  spots = wall_points()
  tree = room(spots)
  view = tree.view()
  hidden = spots.count(
    spot => view.sight_line(room_eye, spot) is some(hit) and not hit.cell.contains(spot)
  )
  expect hidden == 0
}
