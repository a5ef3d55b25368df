#!/bin/sh
# Proves a program whose own claims rely on the package's. That proves the package again, as a
# dependency and without proofs/found/, so a lemma can pass in this project and fail there.
#
# Run it from the package's folder after changing a proof. It takes about two minutes.
set -eu

package=$PWD
program=$(mktemp -d)
trap 'rm -rf "$program"' EXIT
cd "$program"
stet new . tool empty
stet add "$package" field/tomb_octree
rm -f src/main.tests
cat > src/main.stet <<'END'
import field/tomb_octree { Builder, Cuboid, Grid, Point, View }

fn fits(view: View, crate: Cuboid) -> Bool {
  claim if result { not view.occupies(crate.low) }

  view.is_clear(crate)
}

fn main() {
  grid = Grid.covering(Point(0, 0, 0), Point(50, 20, 15), cell_size: 10)
  tree = Builder(grid).finish()
  Console.print("{fits(tree.view(), grid.bounds())}")
}
END

stet prove --thorough
