// Puts a scan of 15 million points through the package. That's enough to fill the builder's buffer
// and the tree's segments of counts many times over, which the small tests don't.

import random
import tomb_octree { Builder, Cuboid, Direction, Grid, Octree, Point, View }
import ../demo/scanner
import ./checking { check }

const spacing = 4

fn check_every_point(tree: Octree) {
  var level = 0
  scanner.sweep(spacing, 1, points => {
    (fine, coarse) = (tree.view(), tree.view(level))
    check(points.all(point => fine.is_occupied(point)), "every scanned point is kept")
    check(coarse.is_occupied(points.first() else return), "every level keeps it")
    level = (level + 1) % (tree.grid.depth + 1)
  })
}

// The cells are wide enough for the points' spacing and error that the walls have no holes.
fn check_rays(view: View) {
  var rng = random.new(3)
  for _ in 0..100_000 {
    eye = Point(rng.between(6500, 13_500), rng.between(2000, 4000), rng.between(1500, 2500))
    aim = (rng.between(-999, 999), rng.between(-999, 999), rng.between(-999, 999))
    direction = Direction.along(aim.0, aim.1, aim.2) else continue
    hit = view.cast(eye, direction) else panic("a ray got out of the tomb")
    check(view.is_occupied(hit.cell.low), "a ray hits an occupied cell")
  }
}

fn check_boxes(view: View) {
  gap = Cuboid { low: Point(8620, 20, 20), high: Point(10_380, 5980, 2980) }
  check(view.is_clear(gap), "the space between the pillars and the sarcophagus is clear")
  check(not view.is_clear(Cuboid { ..gap, low: Point(8600, 20, 20) }), "a pillar is in the way")
}

fn check_sections(tree: Octree) {
  view = tree.view()
  bounds = tree.grid.bounds()
  var total = 0
  for z in bounds.low.z..bounds.high.z by view.cell_size() {
    total += view.cross_section(:z, z).squares.size
  }

  check(total == view.cell_count(), "the sections add up to the whole scan")
}

fn main() {
  var builder = Builder(Grid.covering(scanner.lowest, scanner.highest, cell_size: 8))
  scanner.sweep(spacing, 1, points => builder.add(points))
  built = builder.finish()
  tree = Octree.from_bytes(built.to_bytes())
  check(tree == built, "the scan loads as it was")
  check(2 * tree.memory_size() < tree.view().cell_count(), "a cell takes under half a byte")

  check_every_point(tree)
  check_rays(tree.view())
  check_boxes(tree.view())
  check_sections(tree)
}
