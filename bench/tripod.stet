// Stands in for a tripod scanner in a rough-walled chamber. It measures in millimeters.

import math { pi, tau }
import random
import tomb_octree { Point }

// The chamber is centered on the z axis, and its floor is at a height of 0, before it's roughened.
pub const half_length = 6000.0
pub const half_width = 3500.0
pub const height = 4000.0

// How far it's turned from the scan's axes.
pub const turn_cos = 0.9396926207859084
pub const turn_sin = 0.3420201433256687

// What a scan's header would say.
pub const lowest = Point(-6910, -5420, -50)
pub const highest = Point(6910, 5420, 4050)

const stations = [
  [-3600.0, -1400.0, 1550.0],
  [-1500.0, 1700.0, 1620.0],
  [1700.0, -1600.0, 1480.0],
  [3900.0, 1300.0, 1590.0],
]

// A line runs from straight up to 150 degrees below that, where the tripod is in the way.
const points_per_line = 4267
const noise = 1.5

// Turns a place in the chamber into the scan's coordinates.
pub fn scan_point(along: F64, across: F64, up: F64) -> Point {
  Point(
    whole(along * turn_cos - across * turn_sin),
    whole(along * turn_sin + across * turn_cos),
    whole(up),
  )
}

pub fn whole(x: F64) -> Int { x.round().to_int() else panic("the chamber is small") }

const wave_size = 4096
const wave: List<F64> = List.filled_by(wave_size, i => (tau * F64(i) / F64(wave_size)).sin())

inline fn ripple(at: F64, wavelength: F64) -> F64 {
  wave[(at * (F64(wave_size) / wavelength)).to_int_clamped(-(1 << 40), 1 << 40) & (wave_size - 1)]
}

// How far a face stands back from its plane: bulges, hollows and tool marks, of up to 33 mm in all.
inline fn roughness(u: F64, v: F64) -> F64 {
  22.0 * ripple(u + 0.3 * v, 1900.0) * ripple(v - 0.2 * u, 1300.0)
    + 8.0 * ripple(u - 0.6 * v, 310.0) * ripple(v + 0.5 * u, 270.0)
    + 3.0 * ripple(u + v, 47.0) * ripple(v - 0.8 * u, 61.0)
}

// How far a beam goes before it meets a face.
inline fn range_of(eye: [F64; 3], beam: [F64; 3]) -> F64 {
  low = [-half_length, -half_width, 0.0]
  high = [half_length, half_width, height]
  var nearest = 1e9
  for axis in 0..3 {
    slope = max(beam[axis].abs(), 1e-9)
    gap = if beam[axis] > 0.0 { high[axis] - eye[axis] } else { eye[axis] - low[axis] }
    if gap - 33.0 > min(nearest, 14_000.0) * slope { continue }
    (u, v, flat) = ((axis + 1) % 3, (axis + 2) % 3, gap / slope)
    depth = roughness(eye[u] + flat * beam[u], eye[v] + flat * beam[v])
    nearest = min(nearest, (gap + depth) / slope)
  }

  nearest
}

// Sweeps upright lines at even angles from each station, and hands them over one at a time.
pub fn sweep<E>(lines_per_station: Int, receive: fn([Point]) fails E) fails E {
  var rng = random.new(1), line = List<Point>()
  errors = List.filled_by(1 << 12, _ => noise * rng.normal())
  tilts = List.filled_by(points_per_line, i => {
    angle = pi * 5.0 / 6.0 * F64(i) / F64(points_per_line)
    (angle.sin(), angle.cos())
  })

  for eye in stations {
    for number in 0..lines_per_station {
      heading = tau * F64(number) / F64(lines_per_station)
      (east, north) = (heading.cos(), heading.sin())
      line.clear()
      for (outward, upward) in tilts {
        beam = [outward * east, outward * north, upward]
        range = range_of(eye, beam) + errors[Int(rng.next() >> 52)]
        line.push(
          scan_point(eye[0] + range * beam[0], eye[1] + range * beam[1], eye[2] + range * beam[2])
        )
      }

      receive(line)
    }
  }
}
