// Works out exactly when a sliding crate comes to overlap one box.
//
// Two such shapes share some volume unless a plane lies between them. If one does, so does one
// that's parallel to two of their six edges. So there are only 15 directions to look along, and the
// shapes overlap just when their extents overlap along all of them.

import ./crates { Crate }
import ./fractions { WideFraction }
import ./geometry { Cuboid, Point }
import ./vectors { Vector }

// A crate's anchor is at `start` at time 0, and at `end` at time 1. They may be the same.
pub data Leg { start: Point, end: Point }

pub fn Leg.standing(anchor: Point) -> Leg { Leg { start: anchor, end: anchor } }

pub fn Leg.step(self) -> Vector {
  Vector(@end.x - @start.x, @end.y - @start.y, @end.z - @start.z)
}

pub fn Leg.length(self) -> F64 { F64(@step().dot(@step())).sqrt() }

// The least and the most that a shape's points give, when they're multiplied by some normal.
data Extent { low: i128, high: i128 }

// A crate's extent along a normal at time 0, and how far that moves by time 1. The normal points
// whichever way keeps `speed` from being negative.
data Track { normal: Vector, extent: Extent, speed: i128 }

// A crate on one leg.
pub type Sweep { tracks: List<Track> }

const axes = [Vector(1, 0, 0), Vector(0, 1, 0), Vector(0, 0, 1)]

// The faces come first, and floors first of all, since they rule out the most cells.
pub fn Sweep.new(crate: Crate, leg: Leg) -> Sweep {
  (a, b, c) = (crate.edges[0], crate.edges[1], crate.edges[2])
  var normals: List<Vector> = [a.cross(b), a.cross(c), b.cross(c)]
  for axis in axes {
    normals.extend([axis.cross(a), axis.cross(b), axis.cross(c)])
  }

  // Any other normal is zero, or says the same as an axis.
  normals.retain(normal => Int(normal.x != 0) + Int(normal.y != 0) + Int(normal.z != 0) > 1)
  Sweep { tracks: (axes.reversed() + normals).map(normal => track_along(normal, crate, leg)) }
}

fn track_along(line: Vector, crate: Crate, leg: Leg) -> Track {
  normal = if line.dot(leg.step()) < 0 { line.reversed() } else { line }
  corner = normal.dot(Vector.to(leg.start)) + normal.dot(crate.corner)
  (a, b, c) = (normal.dot(crate.edges[0]), normal.dot(crate.edges[1]), normal.dot(crate.edges[2]))
  extent = Extent {
    low: corner + min(a, 0) + min(b, 0) + min(c, 0),
    high: corner + max(a, 0) + max(b, 0) + max(c, 0),
  }

  Track { normal, extent, speed: normal.dot(leg.step()) }
}

inline fn extent_of(box: Cuboid, normal: Vector) -> Extent {
  var low = Vector.to(box.low), high = Vector.to(box.high)
  if normal.x < 0 { (low.x, high.x) = (high.x, low.x) }
  if normal.y < 0 { (low.y, high.y) = (high.y, low.y) }
  if normal.z < 0 { (low.z, high.z) = (high.z, low.z) }
  Extent { low: normal.dot(low), high: normal.dot(high) }
}

// Returns the time after which the crate overlaps a box, which is 0 if it does from the start, or
// none if it never does.
pub fn Sweep.entry(self, box: Cuboid) -> WideFraction? {
  var enter = fractions.zero, exit = fractions.one
  for track in @tracks {
    // The extents overlap while the crate's has moved more than `near`, and less than `far`.
    extent = extent_of(box, track.normal)
    (near, far) = (extent.low - track.extent.high, extent.high - track.extent.low)
    if far <= 0 or near >= track.speed { return none }

    if near > 0 {
      time = WideFraction { numerator: near, denominator: track.speed }
      if enter.is_less_than(time) { enter = time }
    }

    if far < track.speed {
      time = WideFraction { numerator: far, denominator: track.speed }
      if time.is_less_than(exit) { exit = time }
    }
  }

  if enter.is_less_than(exit) { enter } else { none }
}
