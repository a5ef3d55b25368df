// Compares the quick searches with the plain ones on two realistic scans, in a real build, where
// the vector code and the threads run as they do for a user.

import random { Rng }
import tomb_octree { Axis, Builder, Cuboid, Direction, Grid, Octree, Point, Square, View }
import ../bench/tripod
import ../demo/scanner
import ./checking { check }

fn any_spot(lowest: Point, highest: Point, edit rng: Rng) -> Point {
  Point(
    rng.between(lowest.x, highest.x),
    rng.between(lowest.y, highest.y),
    rng.between(lowest.z, highest.z),
  )
}

// A direction with numbers this large is followed the plain way. Returns where the ray stops.
fn compare_rays(view: View, start: Point, end: Point) -> Point? {
  (x, y, z) = (end.x - start.x, end.y - start.y, end.z - start.z)
  quick = view.cast(start, try Direction.along(x, y, z))
  plain = view.cast(start, try Direction.along(x << 24, y << 24, z << 24))
  check(quick?.cell == plain?.cell, "a ray hits the same cell both ways")

  line = view.sight_line(start, end)
  if quick is some(hit) and hit.entry.numerator < hit.entry.denominator {
    check(line == quick, "a sight line is blocked by what the ray hits")
  } else if quick is none {
    check(line is none, "a sight line is open if the ray hits nothing")
  }

  quick?.cell.low
}

data Found { cell: Cuboid }

fn compare_boxes(view: View, box: Cuboid) {
  var first: Cuboid? = none
  view.each_cell(box, cell => fail Found { cell }) catch found { first = found.cell }
  check(view.is_clear(box) == (first is none), "a box is clear just when it has no cell to visit")
  check(view.obstacle(box) == first, "a box's obstacle is the first cell that's visited")
}

fn compare_sections(view: View, bounds: Cuboid, through: Point) {
  for axis in Axis.all {
    var low = copy bounds.low, high = copy bounds.high, at = 0
    match axis {
      :x => (at, low.x, high.x) = (through.x, through.x, through.x + 1)
      :y => (at, low.y, high.y) = (through.y, through.y, through.y + 1)
      :z => (at, low.z, high.z) = (through.z, through.z, through.z + 1)
    }

    var squares = List<Square>()
    view.each_cell(Cuboid { low, high }, cell => squares.push(Square {
      across: if axis is :x { cell.low.y } else { cell.low.x },
      up: if axis is :z { cell.low.y } else { cell.low.z },
    }))

    check(view.cross_section(axis, at).squares == squares, "a section has the cells in its plane")
  }
}

fn compare(tree: Octree, highest: Point) {
  var rng = random.new(4)
  for level in 0..5 {
    view = tree.view(level)
    for number in 0..20_000 {
      start = any_spot(tree.grid.origin, highest, edit rng)
      wall = compare_rays(view, start, any_spot(tree.grid.origin, highest, edit rng)) else continue

      // A box from the start to about where the ray stopped has a corner that's close to a wall.
      corner = any_spot(
        Point(wall.x - 60, wall.y - 60, wall.z - 60),
        Point(wall.x + 60, wall.y + 60, wall.z + 60),
        edit rng,
      )

      if Cuboid.between(start, corner) is some(box) { compare_boxes(view, box) }
      if number % 1000 == 0 { compare_sections(view, tree.grid.bounds(), wall) }
    }
  }
}

fn main() {
  var tomb = Builder(Grid.covering(scanner.lowest, scanner.highest, cell_size: 8))
  scanner.sweep(6, 1, points => tomb.add(points))
  compare(tomb.finish(), scanner.highest)

  var chamber = Builder(Grid.covering(tripod.lowest, tripod.highest, cell_size: 5))
  tripod.sweep(1000, points => chamber.add(points))
  tree = chamber.finish()
  compare(tree, tripod.highest)

  view = tree.view()
  tripod.sweep(1000, points => {
    for at in 0..points.size by 7 {
      check(view.is_occupied(points[at]), "a scanned point is kept")
    }
  })
}
