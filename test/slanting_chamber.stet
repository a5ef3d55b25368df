// Carries a case of 2000 by 600 mm through a chamber that's turned 20 degrees, with cells of 5 mm,
// and prints how long each route takes.

import tomb_octree { Builder, Bump, Crate, Direction, Grid, Octree, Point, View }
import ../bench/tripod { half_length, half_width, height, scan_point }
import ./checking { check }

const spacing = 4

// The gate runs this as a development build, which is over four times slower than `stet build`'s.
// There the slowest single leg takes about 130 ms, and the 998 short legs about 550 ms. Each limit
// is nearly four times that, so that a busy machine passes.
const one_leg_limit = 500ms

// test/slanting_chamber_built.sh passes this flag to an ordinary build.
fn short_legs_limit() -> Duration {
  if Env.args().any(arg => arg == "--ordinary-build") { 500ms } else { 2s }
}

// `point_at` is given places on a face, measured from its middle.
fn add_face(edit builder: Builder, across: F64, up: F64, point_at: fn(F64, F64) -> Point) {
  columns = tripod.whole(2.0 * across) / spacing + 1
  for row in 0..=tripod.whole(2.0 * up) by spacing {
    builder.add(
      List.filled_by(columns, column => point_at(F64(column * spacing) - across, F64(row) - up))
    )
  }
}

// Its faces are smooth. The floor's cells end at a height of 5, which is inside their parents.
fn chamber() -> Octree {
  var builder = Builder(Grid.covering(tripod.lowest, tripod.highest, cell_size: 5))
  middle = height / 2.0
  for side in [-1.0, 1.0] {
    add_face(
      edit builder,
      half_length,
      middle,
      (u, v) => scan_point(u, side * half_width, middle + v),
    )
    add_face(
      edit builder,
      half_width,
      middle,
      (u, v) => scan_point(side * half_length, u, middle + v),
    )
    add_face(
      edit builder,
      half_length,
      half_width,
      (u, v) => scan_point(u, v, middle + side * middle),
    )
  }

  builder.finish()
}

fn timed(
  name: Str,
  view: View,
  crate: Crate,
  route: [Point],
  time_limit: Duration = one_leg_limit,
) -> Bump? {
  var answer: Bump? = none, best = time_limit
  for _ in 0..5 {
    start = Clock.monotonic()
    answer = view.carry(crate, route)
    best = min(best, Clock.monotonic() - start)
  }

  check(best < time_limit, "the route {name} is quick")
  Console.print("{name}: {best}")
  answer
}

fn main() {
  tree = chamber()
  view = tree.view()
  crate = Crate.measured(2000, 600, 900, Direction { x: 939_693, y: 342_020, z: 0 })
  across = half_width - 350.0

  for (name, up) in [("along the wall", 300.0), ("along the wall and the floor", 5.0)] {
    route = [scan_point(-4990.0, across, up), scan_point(4990.0, across, up)]
    check(timed(name, view, crate, route) is none, "the case is clear 50 mm from the wall")
  }

  steps = List.filled_by(999, step => scan_point(F64(10 * step - 4990), across, 300.0))
  in_steps = timed("in steps of 10 mm", view, crate, steps, short_legs_limit())
  check(in_steps is none, "short legs are clear too")

  middle = scan_point(0.0, 0.0, 300.0)
  for (name, end, gap) in [
    ("into the end wall", scan_point(-9000.0, 0.0, 300.0), 5000.0),
    ("into the side wall", scan_point(0.0, 9000.0, 300.0), 3200.0),
    ("onto the floor", scan_point(0.0, 0.0, -9000.0), 300.0),
  ] {
    bump = timed(name, view, crate, [middle, end]) else panic("the case left the chamber")
    check(gap - 12.0 <= bump.distance <= gap, "the case stops just short of the rock")
  }
}
