// Why a sweep's tracks say exactly when a crate overlaps a box.

part of sweeps

spec fn along(normal: Arrow, point: Point) -> Int {
  normal.dot(Arrow { x: point.x, y: point.y, z: point.z })
}

// The most that a crate's points give at time 0, when they're multiplied by a normal.
spec fn front_of(crate: Crate, leg: Leg, normal: Arrow) -> Int {
  opaque
  along(normal, leg.start)
    + normal.dot(Arrow.of(crate.corner))
    + max(normal.dot(Arrow.of(crate.edges[0])), 0)
    + max(normal.dot(Arrow.of(crate.edges[1])), 0)
    + max(normal.dot(Arrow.of(crate.edges[2])), 0)
}

// The least that a box's do.
spec fn back_of(box: Cuboid, normal: Arrow) -> Int {
  opaque
  along(normal, box.high)
    - (box.high.x - box.low.x) * max(normal.x, 0)
    - (box.high.y - box.low.y) * max(normal.y, 0)
    - (box.high.z - box.low.z) * max(normal.z, 0)
}

spec fn speed_of(leg: Leg, normal: Arrow) -> Int {
  opaque
  along(normal, leg.end) - along(normal, leg.start)
}

spec fn Track.is_for(self, crate: Crate, leg: Leg) -> Bool {
  normal = Arrow.of(@normal)
  not normal.is_zero()
    and @extent.high == front_of(crate, leg, normal)
    and @extent.low == -front_of(crate, leg, normal.times(-1))
    and @speed == speed_of(leg, normal)
    and @speed >= 0
}

spec fn Track.near(self, box: Cuboid) -> Int { back_of(box, Arrow.of(@normal)) - @extent.high }

spec fn Track.far(self, box: Cuboid) -> Int {
  -back_of(box, Arrow.of(@normal).times(-1)) - @extent.low
}

spec fn Track.overlaps(self, time: Ratio, box: Cuboid) -> Bool {
  opaque
  @near(box) * time.under < @speed * time.over < @far(box) * time.under
}

spec fn lists(normals: [Vector], normal: Arrow) -> Bool {
  opaque
  any listed in normals { Arrow.of(listed) == normal }
}

spec fn looks_along(tracks: [Track], normal: Arrow) -> Bool {
  opaque
  any track in tracks {
    Arrow.of(track.normal) == normal or Arrow.of(track.normal) == normal.times(-1)
  }
}

spec fn is_on_an_axis(normal: Arrow) -> Bool {
  Int(normal.x != 0) + Int(normal.y != 0) + Int(normal.z != 0) <= 1
}

spec fn edge_of(crate: Crate, number: Int) -> Arrow {
  if number < 3 {
    return Arrow { x: Int(number == 0), y: Int(number == 1), z: Int(number == 2) }
  }

  Arrow.of(crate.edges[min(number - 3, 2)])
}

spec fn normal_of(crate: Crate, i: Int, j: Int) -> Arrow {
  opaque
  edge_of(crate, i).cross(edge_of(crate, j))
}

spec fn are_tracks_for(tracks: [Track], crate: Crate, leg: Leg) -> Bool {
  opaque
  (every track in tracks { track.is_for(crate, leg) })
    and (every axis in 0..3 { looks_along(tracks, edge_of(crate, axis)) })
    and every j in 3..6 {
      every i in 0..j {
        is_on_an_axis(normal_of(crate, i, j)) or looks_along(tracks, normal_of(crate, i, j))
      }
    }
}

// Whether the extents overlap along the first few tracks.
spec fn Sweep.overlaps(self, count: Int, time: Ratio, box: Cuboid) -> Bool {
  opaque
  is_on_a_leg(time) and every at in 0..min(count, @tracks.size) { @tracks[at].overlaps(time, box) }
}

proof fn measures_depth(crate: Crate, leg: Leg, time: Ratio, box: Cuboid, normal: Arrow) {
  spec pair = pair_at(crate, leg, time, box)

  claim pair.depth(normal)
    == (front_of(crate, leg, normal) - back_of(box, normal)) * time.under
      + speed_of(leg, normal) * time.over

  measures_the_target(crate, leg, time, box, normal)
  measures_the_reach(crate, leg, time, box, normal)
}

// How far it is along a normal from the crate's corner, at time 0, to the box's high one.
spec fn gap_along(crate: Crate, leg: Leg, box: Cuboid, normal: Arrow) -> Int {
  along(normal, box.high) - along(normal, leg.start) - normal.dot(Arrow.of(crate.corner))
}

proof fn measures_the_target(crate: Crate, leg: Leg, time: Ratio, box: Cuboid, normal: Arrow) {
  claim normal.dot(pair_at(crate, leg, time, box).target)
    == gap_along(crate, leg, box, normal) * time.under - speed_of(leg, normal) * time.over
}

proof fn measures_the_reach(crate: Crate, leg: Leg, time: Ratio, box: Cuboid, normal: Arrow) {
  spec depth = front_of(crate, leg, normal) - back_of(box, normal)

  claim pair_at(crate, leg, time, box).reach(normal)
    == (depth + gap_along(crate, leg, box, normal)) * time.under

  // Each of the six edges is scaled by the same factor.
  scales_reach(box.high.x - box.low.x, normal.x, time.under)
  scales_reach(box.high.y - box.low.y, normal.y, time.under)
  scales_reach(box.high.z - box.low.z, normal.z, time.under)
  scales_reach(1, normal.dot(Arrow.of(crate.edges[0])), time.under)
  scales_reach(1, normal.dot(Arrow.of(crate.edges[1])), time.under)
  scales_reach(1, normal.dot(Arrow.of(crate.edges[2])), time.under)
}

proof fn track_looks_both_ways(track: Track, crate: Crate, leg: Leg, time: Ratio, box: Cuboid) {
  require track.is_for(crate, leg)

  spec (pair, normal) = (pair_at(crate, leg, time, box), Arrow.of(track.normal))

  claim track.overlaps(time, box) == (pair.depth(normal) > 0 and pair.depth(normal.times(-1)) > 0)

  measures_depth(crate, leg, time, box, normal)
  measures_depth(crate, leg, time, box, normal.times(-1))
  prove speed_of(leg, normal.times(-1)) == -speed_of(leg, normal)
}

proof fn axes_stand_for_their_multiples(pair: Pair, normal: Arrow) {
  require pair.is_valid(), is_on_an_axis(normal)
  require every axis in 0..3 {
    pair.depth(pair.edge(axis)) > 0 and pair.depth(pair.edge(axis).times(-1)) > 0
  }

  claim pair.overlaps_along(normal)

  spec size = normal.x + normal.y + normal.z
  spec edge = pair.edge(if normal.x != 0 { 0 } else if normal.y != 0 { 1 } else { 2 })
  spec unit = if size < 0 { edge.times(-1) } else { edge }
  separation.scales_depth(pair, unit, size.abs())
}

proof fn tracks_cover_the_normals(sweep: Sweep, crate: Crate, leg: Leg, time: Ratio, box: Cuboid) {
  spec pair = pair_at(crate, leg, time, box)

  require are_tracks_for(sweep.tracks, crate, leg),
    sweep.overlaps(sweep.tracks.size, time, box),
    pair.is_valid()

  claim pair.overlaps_along_normals()

  prove every track in sweep.tracks {
    pair.depth(Arrow.of(track.normal)) > 0 and pair.depth(Arrow.of(track.normal).times(-1)) > 0
  } by {
    track_looks_both_ways(track, crate, leg, time, box)
  }

  prove every line: Arrow {
    if looks_along(sweep.tracks, line) { pair.depth(line) > 0 and pair.depth(line.times(-1)) > 0 }
  }

  prove every i in 0..6 {
    every j in 0..6 { pair.overlaps_along(pair.normal(i, j)) }
  } by {
    if is_on_an_axis(pair.normal(i, j)) {
      axes_stand_for_their_multiples(pair, pair.normal(i, j))
    } else {
      prove pair.normal(i, j) == normal_of(crate, i, j)
      normals_come_in_pairs(crate, i, j)
      prove looks_along(sweep.tracks, normal_of(crate, min(i, j), max(i, j)))
    }
  }
}

proof fn normals_come_in_pairs(crate: Crate, i: Int, j: Int) {
  claim normal_of(crate, i, j) == normal_of(crate, j, i).times(-1)
  claim if i == j or max(i, j) < 3 { is_on_an_axis(normal_of(crate, i, j)) }
}

proof fn tracks_decide(sweep: Sweep, crate: Crate, leg: Leg, time: Ratio, box: Cuboid) {
  require are_tracks_for(sweep.tracks, crate, leg)

  claim overlaps(crate, leg, time, box) == sweep.overlaps(sweep.tracks.size, time, box)

  spec pair = pair_at(crate, leg, time, box)
  overlapping_is_meeting(crate, leg, time, box)
  if sweep.overlaps(sweep.tracks.size, time, box) {
    tracks_cover_the_normals(sweep, crate, leg, time, box)
    separation.meets_unless_separated(pair)
  } else if is_on_a_leg(time) {
    prove every shares: Shares {
      every track in sweep.tracks {
        if pair.meets_at(shares) { track.overlaps(time, box) }
      }
    } by {
      track_looks_both_ways(track, crate, leg, time, box)
      separation.is_not_separated_if_it_meets(pair, shares, Arrow.of(track.normal))
      separation.is_not_separated_if_it_meets(pair, shares, Arrow.of(track.normal).times(-1))
    }
  }
}

// Whether the first few tracks all overlap between two times, and at no others but the leg's ends.
spec fn Sweep.has_window(self, count: Int, enter: Ratio, exit: Ratio, box: Cuboid) -> Bool {
  opaque
  exit.over > 0
    and every time: Ratio { fits_window(@overlaps(count, time, box), time, enter, exit) }
}

spec fn fits_window(is_overlapping: Bool, time: Ratio, enter: Ratio, exit: Ratio) -> Bool {
  opaque
  if is_overlapping {
    (enter.over == 0 or enter.is_below(time)) and not exit.is_below(time)
  } else {
    not (time.under > 0 and enter.is_below(time) and time.is_below(exit))
  }
}

spec fn Track.misses(self, box: Cuboid) -> Bool { @far(box) <= 0 or @near(box) >= @speed }

spec fn Track.later_of(self, enter: Ratio, box: Cuboid) -> Ratio {
  time = Ratio { over: @near(box), under: @speed }
  if time.over > 0 and enter.is_below(time) { time } else { enter }
}

spec fn Track.earlier_of(self, exit: Ratio, box: Cuboid) -> Ratio {
  time = Ratio { over: @far(box), under: @speed }
  if time.over < time.under and time.is_below(exit) { time } else { exit }
}

proof fn narrows_at_a_time(
  track: Track,
  box: Cuboid,
  so_far: Bool,
  time: Ratio,
  enter: Ratio,
  exit: Ratio,
) {
  require track.speed >= 0, not track.misses(box), is_on_a_leg(enter), is_on_a_leg(exit)
  require fits_window(so_far, time, enter, exit), not so_far or is_on_a_leg(time)

  claim fits_window(
    so_far and track.overlaps(time, box),
    time,
    track.later_of(enter, box),
    track.earlier_of(exit, box),
  )

  if track.speed > 0 and time.under > 0 {
    spec far = Ratio { over: track.far(box), under: track.speed }
    prove if far.over >= far.under { not far.is_below(exit) }
    ratios_are_in_order(time, far, exit)
  }
}

proof fn narrows_the_window(sweep: Sweep, at: Int, enter: Ratio, exit: Ratio, box: Cuboid) {
  require 0 <= at < sweep.tracks.size, sweep.tracks[at].speed >= 0
  require is_on_a_leg(enter), is_on_a_leg(exit), sweep.has_window(at, enter, exit, box)

  spec track = sweep.tracks[at]
  spec (from, to) = (track.later_of(enter, box), track.earlier_of(exit, box))

  claim track.misses(box) or sweep.has_window(at + 1, from, to, box)

  if not track.misses(box) {
    prove every time: Ratio {
      fits_window(sweep.overlaps(at + 1, time, box), time, from, to)
    } by {
      spec so_far = sweep.overlaps(at, time, box)
      narrows_at_a_time(track, box, so_far, time, enter, exit)
    }
  }
}

proof fn one_track_can_rule_it_out(sweep: Sweep, at: Int, crate: Crate, leg: Leg, box: Cuboid) {
  require are_tracks_for(sweep.tracks, crate, leg), 0 <= at < sweep.tracks.size

  claim sweep.tracks[at].speed >= 0
  claim if sweep.tracks[at].misses(box) { misses_until(crate, leg, none, box) }

  if sweep.tracks[at].misses(box) {
    prove every time: Ratio { not overlaps(crate, leg, time, box) } by {
      tracks_decide(sweep, crate, leg, time, box)
    }
  }
}

proof fn window_opens_at_the_entry(
  sweep: Sweep,
  entry: WideFraction,
  exit: Ratio,
  crate: Crate,
  leg: Leg,
  box: Cuboid,
) {
  spec enter = entry.exact()

  require are_tracks_for(sweep.tracks, crate, leg),
    is_on_a_leg(exit),
    sweep.has_window(sweep.tracks.size, enter, exit, box)

  claim if enter.is_below(exit) {
    misses_until(crate, leg, entry, box) and overlaps_just_after(crate, leg, entry, box)
  } else {
    misses_until(crate, leg, none, box)
  }

  prove every time: Ratio {
    if overlaps(crate, leg, time, box) { enter.is_below(exit) and not time.is_below(enter) }
  } by {
    tracks_decide(sweep, crate, leg, time, box)
    prove fits_window(true, time, enter, exit)
    ratios_are_in_order(enter, exit, time)
  }

  if enter.is_below(exit) {
    prove every later: Ratio {
      if later.under > 0 and enter.is_below(later) {
        any time: Ratio {
          enter.is_below(time) and time.is_below(later) and overlaps(crate, leg, time, box)
        }
      }
    } by {
      spec soon = between(enter, if later.is_below(exit) { later } else { exit })
      ratios_are_in_order(soon, later, exit)
      ratios_are_in_order(soon, exit, later)
      tracks_decide(sweep, crate, leg, soon, box)
      prove enter.is_below(soon) and soon.is_below(later) and overlaps(crate, leg, soon, box)
    }
  }
}
