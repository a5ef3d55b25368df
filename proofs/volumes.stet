// From a crate on a leg, to the pair of shapes that separation.stet is about.

part of volumes

// It's scaled up by `time.under`.
pub spec fn pair_at(crate: Crate, leg: Leg, time: Ratio, box: Cuboid) -> Pair {
  (low, high) = (box.low, box.high)
  Pair {
    sides: Arrow { x: high.x - low.x, y: high.y - low.y, z: high.z - low.z }.times(time.under),
    a: Arrow.of(crate.edges[0]),
    b: Arrow.of(crate.edges[1]),
    c: Arrow.of(crate.edges[2]),
    scales: Arrow { x: time.under, y: time.under, z: time.under },
    target: Arrow {
      x: gap(crate, leg, time, box, 0),
      y: gap(crate, leg, time, box, 1),
      z: gap(crate, leg, time, box, 2),
    },
  }
}

spec fn gap(crate: Crate, leg: Leg, time: Ratio, box: Cuboid, axis: Int) -> Int {
  (start, end) = (leg.start.along(axis), leg.end.along(axis))
  (box.high.along(axis) - start - crate.corner.along(axis)) * time.under - (end - start) * time.over
}

proof fn pair_has_the_same_points(
  shares: Shares,
  crate: Crate,
  leg: Leg,
  time: Ratio,
  box: Cuboid,
) {
  spec pair = pair_at(crate, leg, time, box)

  claim pair.meets_at(shares) == is_inside_both(shares, crate, leg, time, box)

  spec (rest, scale) = (pair.rest(shares), time.under * shares.whole)
  prove rest.x == box.high.x * scale - scaled_place(shares, crate, leg, time, 0)
  prove rest.y == box.high.y * scale - scaled_place(shares, crate, leg, time, 1)
  prove rest.z == box.high.z * scale - scaled_place(shares, crate, leg, time, 2)
}

pub proof fn overlapping_is_meeting(crate: Crate, leg: Leg, time: Ratio, box: Cuboid) {
  spec pair = pair_at(crate, leg, time, box)

  claim overlaps(crate, leg, time, box) == (is_on_a_leg(time) and pair.meets())
  claim if is_on_a_leg(time) { pair.is_valid() }

  prove every shares: Shares {
    pair.meets_at(shares) == is_inside_both(shares, crate, leg, time, box)
  } by {
    pair_has_the_same_points(shares, crate, leg, time, box)
  }
}
