#!/bin/sh
# Proves a program whose own claims rely on the package's. That proves the package again, as a
# dependency and without proofs/found/, so a lemma can pass in this project and fail there.
#
# Run it from the package's folder after changing a proof. It takes four cores a few minutes.
set -eu

package=$PWD
program=$(mktemp -d)
trap 'rm -rf "$program"' EXIT
cd "$program"
stet new . tool empty
stet add "$package" field/tomb_octree
rm -f src/main.tests
cat > src/main.stet <<'END'
import field/tomb_octree { Builder, Crate, Cuboid, Direction, Grid, Octree, Point, Section, View }

fn scanned(grid: Grid, points: [Point]) -> Octree {
  claim if succeeds {
    every point in points { result.occupies(point, 0) }
  }

  var builder = Builder(grid)
  builder.add(points)
  Octree.from_bytes(builder.finish().to_bytes())
}

fn both_days(first: Octree, second: Octree) -> Octree {
  claim if succeeds {
    every point: Point {
      if first.occupies(point, 0) or second.occupies(point, 0) { result.occupies(point, 0) }
    }
  }

  first.join(second)
}

fn is_wall(view: View, point: Point) -> Bool {
  claim result == view.occupies(point)

  view.is_occupied(point)
}

fn fits(view: View, crate: Cuboid) -> Bool {
  claim if result { not view.occupies(crate.low) }

  view.is_clear(crate)
}

fn in_the_way(view: View, crate: Cuboid) -> Cuboid? {
  claim if result is some(cell) { view.occupies(cell.low) }

  view.obstacle(crate)
}

fn plan(view: View, height: Int) -> Section {
  claim every square in result.squares { view.cuts_out(square, :z, height) }

  view.cross_section(:z, height)
}

fn roof(view: View, eye: Point) -> Cuboid? {
  claim if result is some(cell) { view.occupies(cell.low) }

  view.cast(eye, Direction { x: 0, y: 0, z: 1 })?.cell
}

fn seen(view: View, eye: Point, target: Point) -> Cuboid? {
  claim if result is some(cell) { view.occupies(cell.low) }

  view.sight_line(eye, target)?.cell
}

fn hidden_by(view: View, eye: Point, spot: Point) -> Cuboid? {
  claim succeeds
  claim if succeeds and result is some(cell) { view.occupies(cell.low) }

  view.what_hides(eye, spot, margin: 10)?.cell
}

fn bumped(view: View, crate: Crate, route: [Point]) -> Cuboid? {
  claim if result is some(cell) { view.occupies(cell.low) }

  view.carry(crate, route)?.cell
}

fn main() {
  (eye, wall) = (Point(0, 0, 0), Point(50, 20, 15))
  tree = scanned(Grid.covering(eye, wall, cell_size: 10), [wall])
  (view, crate) = (tree.view(), tree.grid.bounds())
  Console.print("{is_wall(view, wall)} {fits(view, crate)} {in_the_way(view, crate) is none}")
  Console.print("{plan(view, 15).side} {roof(view, eye) is none} {seen(view, eye, wall) is none}")
  chest = Crate.measured(40, 10, 20, Direction { x: 1, y: -1, z: 0 })
  Console.print("{bumped(view, chest, [eye, wall]) is none}")
  Console.print("{hidden_by(view, eye, wall) is none}")
  again = scanned(Grid.lined_up(wall, wall, cell_size: 5), [wall])
  Console.print("{both_days(tree, again) == tree}")
}
END

stet prove --thorough
