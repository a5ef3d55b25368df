// Works out exactly when a sliding crate comes to overlap one box.
//
// Two such shapes share some volume unless a plane lies between them. If one does, so does one
// that's parallel to two of their six edges. So there are only 15 directions to look along, and the
// shapes overlap just when their extents overlap along all of them.

import ./crates { Crate }
import ./fractions { WideFraction }
import ./geometry { Cuboid, Point }
import ./vectors { Vector }

// A crate's anchor is at `start` at time 0, and at `end` at time 1. They may be the same.
pub data Leg { start: Point, end: Point }

pub fn Leg.standing(anchor: Point) -> Leg { Leg { start: anchor, end: anchor } }

pub fn Leg.step(self) -> Vector {
  Vector(@end.x - @start.x, @end.y - @start.y, @end.z - @start.z)
}

pub fn Leg.length(self) -> F64 { F64(@step().dot(@step())).sqrt() }

// The least and the most that a shape's points give, when they're multiplied by some normal.
data Extent { low: i128, high: i128 }

// A crate's extent along a normal at time 0, and how far that moves by time 1. The normal points
// whichever way keeps `speed` from being negative.
data Track { normal: Vector, extent: Extent, speed: i128 }

// A crate on one leg.
pub type Sweep { tracks: List<Track> }

pub fn Sweep.new(crate: Crate, leg: Leg) -> Sweep {
  var tracks = List<Track>()
  for normal in normals_for(crate) {
    if normal != Vector(0, 0, 0) { tracks.push(track_along(normal, crate, leg)) }
  }

  Sweep { tracks }
}

// One for each pair of edges, which is zero if they're parallel. The faces come first, since they
// rule out the most cells.
fn normals_for(crate: Crate) -> [Vector; 15] {
  (x, y, z) = (Vector(1, 0, 0), Vector(0, 1, 0), Vector(0, 0, 1))
  (a, b, c) = (crate.edges[0], crate.edges[1], crate.edges[2])
  [
    z,
    y,
    x,
    a.cross(b),
    a.cross(c),
    b.cross(c),
    x.cross(a),
    x.cross(b),
    x.cross(c),
    y.cross(a),
    y.cross(b),
    y.cross(c),
    z.cross(a),
    z.cross(b),
    z.cross(c),
  ]
}

fn track_along(line: Vector, crate: Crate, leg: Leg) -> Track {
  normal = if line.dot(leg.step()) < 0 { line.reversed() } else { line }
  corner = normal.dot(Vector.to(leg.start)) + normal.dot(crate.corner)
  edges = crate.edges
  extent = extent_from(corner, normal.dot(edges[0]), normal.dot(edges[1]), normal.dot(edges[2]))
  Track { normal, extent, speed: normal.dot(leg.step()) }
}

inline fn extent_of(box: Cuboid, normal: Vector) -> Extent {
  extent_from(
    normal.dot(Vector.to(box.low)),
    i128(normal.x) * (box.high.x - box.low.x),
    i128(normal.y) * (box.high.y - box.low.y),
    i128(normal.z) * (box.high.z - box.low.z),
  )
}

// Takes how far a shape's corner and its three edges go along a normal.
inline fn extent_from(corner: i128, a: i128, b: i128, c: i128) -> Extent {
  Extent {
    low: corner + min(a, 0) + min(b, 0) + min(c, 0),
    high: corner + max(a, 0) + max(b, 0) + max(c, 0),
  }
}

// Returns the time after which the crate overlaps a box, which is 0 if it does from the start, or
// none if it never does.
pub fn Sweep.entry(self, box: Cuboid) -> WideFraction? {
  var enter = fractions.zero, exit = fractions.one
  for track in @tracks {
    // The extents overlap while the crate's has moved more than `near`, and less than `far`.
    extent = extent_of(box, track.normal)
    (near, far) = (extent.low - track.extent.high, extent.high - track.extent.low)
    if far <= 0 or near >= track.speed { return none }

    if near > 0 {
      time = WideFraction { numerator: near, denominator: track.speed }
      if enter.is_less_than(time) { enter = time }
    }

    if far < track.speed {
      time = WideFraction { numerator: far, denominator: track.speed }
      if time.is_less_than(exit) { exit = time }
    }
  }

  if enter.is_less_than(exit) { enter } else { none }
}
