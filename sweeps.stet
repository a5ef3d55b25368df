// Works out exactly when a sliding crate comes to overlap one box.
//
// Two such shapes share some volume unless a plane lies between them. If one does, so does one
// that's parallel to two of their six edges. So there are only 15 directions to look along, and the
// shapes overlap just when their extents overlap along all of them.

import ./arrows { Arrow, Ratio, between, ratios_are_in_order }
import ./crates { Crate }
import ./fractions { WideFraction }
import ./geometry { Cuboid, Point }
import ./proofs/separation { Pair, Shares, reach, scales_reach }
import ./vectors { Vector }
import ./volumes {
  is_on_a_leg, misses_until, overlapping_is_meeting, overlaps, overlaps_just_after, pair_at,
}

part proofs/sweeps

// A crate's anchor is at `start` at time 0, and at `end` at time 1. They may be the same.
pub data Leg { start: Point, end: Point }

pub fn Leg.standing(anchor: Point) -> Leg { Leg { start: anchor, end: anchor } }

pub fn Leg.step(self) -> Vector {
  Vector(@end.x - @start.x, @end.y - @start.y, @end.z - @start.z)
}

pub fn Leg.length(self) -> F64 { F64(@step().dot(@step())).sqrt() }

// The least and the most that a shape's points give, when they're multiplied by some normal.
data Extent { low: i128, high: i128 }

// A crate's extent along a normal at time 0, and how far that moves by time 1. The normal points
// whichever way keeps `speed` from being negative.
data Track { normal: Vector, extent: Extent, speed: i128 }

// A crate on one leg.
pub type Sweep {
  pub readonly crate: ProofOnly<Crate>,
  pub readonly leg: ProofOnly<Leg>,
  tracks: List<Track>,
}
  claim are_tracks_for(@tracks, @crate, @leg)

pub fn Sweep.new(crate: Crate, leg: Leg) -> Sweep {
  claim result.crate == crate and result.leg == leg

  normals = normals_for(crate)
  tracks = normals.map(normal => track_along(normal, crate, leg))
  prove every at in 0..normals.size { looks_along(tracks, Arrow.of(normals[at])) }

  Sweep { crate: proof_only(crate), leg: proof_only(leg), tracks }
}

// The faces come first, and floors first of all, since they rule out the most cells.
fn normals_for(crate: Crate) -> List<Vector> {
  claim every normal in result { not Arrow.of(normal).is_zero() }
  claim every axis in 0..3 { lists(result, edge_of(crate, axis)) }
  claim every j in 3..6 {
    every i in 0..j {
      is_on_an_axis(normal_of(crate, i, j)) or lists(result, normal_of(crate, i, j))
    }
  }

  (x, y, z) = (Vector(1, 0, 0), Vector(0, 1, 0), Vector(0, 0, 1))
  edges = [x, y, z, crate.edges[0], crate.edges[1], crate.edges[2]]
  prove every k in 0..6 { Arrow.of(edges[k]) == edge_of(crate, k) }
  var normals: List<Vector> = [z, y, x]
  for at, pair in edge_pairs {
    invariant every done in edge_pairs[..at] {
      is_on_an_axis(normal_of(crate, done.0, done.1))
        or lists(normals, normal_of(crate, done.0, done.1))
    }

    // A normal is left out if it's zero, or says the same as an axis.
    normal = edges[pair.0].cross(edges[pair.1])
    if Int(normal.x != 0) + Int(normal.y != 0) + Int(normal.z != 0) > 1 { normals.push(normal) }
  }

  normals
}

// Edges 0 to 2 are the box's, and 3 to 5 are the crate's.
const edge_pairs = [
  (3, 4),
  (3, 5),
  (4, 5),
  (0, 3),
  (0, 4),
  (0, 5),
  (1, 3),
  (1, 4),
  (1, 5),
  (2, 3),
  (2, 4),
  (2, 5),
]

fn track_along(line: Vector, crate: Crate, leg: Leg) -> Track {
  claim Arrow.of(line).is_zero() or result.is_for(crate, leg)
  claim result.normal == line or Arrow.of(result.normal) == Arrow.of(line).times(-1)

  normal = if line.dot(leg.step()) < 0 { line.reversed() } else { line }
  corner = normal.dot(Vector.to(leg.start)) + normal.dot(crate.corner)
  (a, b, c) = (normal.dot(crate.edges[0]), normal.dot(crate.edges[1]), normal.dot(crate.edges[2]))
  extent = Extent {
    low: corner + min(a, 0) + min(b, 0) + min(c, 0),
    high: corner + max(a, 0) + max(b, 0) + max(c, 0),
  }

  Track { normal, extent, speed: normal.dot(leg.step()) }
}

inline fn extent_of(box: Cuboid, normal: Vector) -> Extent {
  claim result.low == back_of(box, Arrow.of(normal))
  claim result.high == -back_of(box, Arrow.of(normal).times(-1))

  var low = Vector.to(box.low), high = Vector.to(box.high)
  if normal.x < 0 { (low.x, high.x) = (high.x, low.x) }
  if normal.y < 0 { (low.y, high.y) = (high.y, low.y) }
  if normal.z < 0 { (low.z, high.z) = (high.z, low.z) }
  Extent { low: normal.dot(low), high: normal.dot(high) }
}

// Returns the time after which the crate overlaps a box, which is 0 if it does from the start, or
// none if it never does.
pub fn Sweep.entry(self, box: Cuboid) -> WideFraction? {
  claim misses_until(@crate, @leg, result, box)
  claim if result is some(entry) { overlaps_just_after(@crate, @leg, entry, box) }

  var enter = fractions.zero, exit = fractions.one
  for at, track in @tracks {
    invariant @has_window(at, enter.exact(), exit.exact(), box)

    proof one_track_can_rule_it_out(self, at, @crate, @leg, box)
    proof narrows_the_window(self, at, enter.exact(), exit.exact(), box)

    // The extents overlap while the crate's has moved more than `near`, and less than `far`.
    extent = extent_of(box, track.normal)
    (near, far) = (extent.low - track.extent.high, extent.high - track.extent.low)
    if far <= 0 or near >= track.speed { return none }

    if near > 0 {
      time = WideFraction { numerator: near, denominator: track.speed }
      if enter.is_less_than(time) { enter = time }
    }

    if far < track.speed {
      time = WideFraction { numerator: far, denominator: track.speed }
      if time.is_less_than(exit) { exit = time }
    }
  }

  proof window_opens_at_the_entry(self, enter, exit.exact(), @crate, @leg, box)
  if enter.is_less_than(exit) { enter } else { none }
}
