// A ray's times for crossing the planes of the coarse map, when they all fit in 64 bits.
//
// The times are exact, and mean what they do in rays.stet. So do the mirrored axes, along which
// cells are counted from the side of the map that the ray leaves behind.

import ./airspace { Airspace, Bit }
import ./clearings { Spot }
import ./cubes { Cube }
import ./fractions { Fraction }
import ./geometry { Cuboid, Offset, Point }
import ./grid { CellSize, Grid }
import ./paths { Octant }
import ./rays { crossing_ticks, ticks_per_moment }
import ./sights { Hit, Ray }
import ./timetables {
  PerAxis, Timetable, is_entry, is_latest, other_speeds, scale_of, speed_of, step_of,
}
import ./trees { Tree }

part proofs/courses

pub type Time = Int where -(3 << 60) <= it <= 3 << 60

// How long a ray takes to cross a cell along one axis. It's short enough for any plane of the map.
pub type Span = Int where 2 <= it < 3 << 53

pub data Course {
  falls: [Bit; 3],
  // How far the ray has to go to the planes of the map's near faces, and when it crosses them.
  gaps: [Offset; 3],
  near: [Time; 3],
  // Its spans for a cell of the map.
  spans: [Span; 3],
  // When it ends, or leaves the map.
  exit: Time,
}

// Returns none if a time might not fit.
internal inline fn Course.of(ray: Ray, air: Airspace, times: ProofOnly<Timetable>) -> Course? {
  proved require times == timetable(times.tree, times.grid, times.level, ray, air)
  proved require air.lies_in(times.grid), ray.ends_or_moves()

  claim if result is some(course) { course.is_for(times, air) }

  start = [ray.start.x, ray.start.y, ray.start.z]
  var falls: [Bit; 3] = [0; 3], gaps: [Offset; 3] = [0; 3], speeds = [0; 3]

  // These only have to be at least the largest distance and speed, and not much more.
  var farthest = air.widest, fastest = 0
  for axis in 0..3 {
    falls[axis] = -(ray.step[axis] >> 63)
    gaps[axis] = negated_if(falls[axis], air.faces[axis][falls[axis]] - start[axis])
    speeds[axis] = max(ray.step[axis].abs(), 1)
    farthest |= gaps[axis].abs()
    fastest |= speeds[axis]
  }

  prove every axis in 0..3 {
    falls[axis] == times.falls(axis)
      and gaps[axis] == gap_of(ray, air, axis)
      and speeds[axis] == speed_of(ray, axis)
  }

  prove farthest == farthest_of(ray, air) and fastest == fastest_of(ray)

  // A time is six times the product of a distance and two speeds, or of two distances and a speed.
  (distance_bits, speed_bits) = (farthest.bit_width() + 1, fastest.bit_width())
  if distance_bits + max(distance_bits, speed_bits) + speed_bits > 59 { return none }

  // A line that's longer than any of those distances leaves the map before it ends.
  is_endless = ray.is_endless or speed_bits > distance_bits
  var exit: Time = if is_endless {
    3 << 60
  } else {
    ticks_per_moment * speeds[0] * speeds[1] * speeds[2] + 1
  }

  spec end = exit
  var near: [Time; 3] = [0; 3], spans: [Span; 3] = [2; 3]
  for axis in 0..3 {
    invariant exit == exit_by(times, end, axis)
    invariant every done in 0..axis {
      has_times(times, air, falls, done, gaps[done], near[done], spans[done])
    }

    // As in rays.stet, a ray that stands still along an axis is treated as very slow.
    others = speeds[(axis + 1) % 3] * speeds[(axis + 2) % 3]
    pace = if ray.step[axis] == 0 { fastest << distance_bits } else { others }
    per_unit = ticks_per_moment * pace
    prove per_unit == 6 * times.pace.along(axis)
    proof times_an_axis(times, air, falls, axis)
    near[axis] = per_unit * gaps[axis] + crossing_ticks[axis][falls[axis]]
    spans[axis] = try Span.of(per_unit * air.side)
    exit = min(exit, near[axis] + air.counts[axis] * spans[axis])
  }

  proof leaves_the_map_in_time(times, air)
  Course { falls, gaps, near, spans, exit }
}

// A branch here would be guessed wrong half of the time.
inline fn negated_if(condition: Bit, distance: Int) -> Int { distance * (1 - 2 * condition) }

// So would one here.
inline fn replaced_if(condition: Bool, number: Int, other: Int) -> Int {
  claim result == if condition { other } else { number }

  number ^ ((number ^ other) & -Int(condition))
}

pub inline fn Course.mirror(self) -> Octant { @falls[0] + 2 * @falls[1] + 4 * @falls[2] }

// When the ray crosses a plane of the map along each axis.
pub inline fn Course.times_at(self, x: u8, y: u8, z: u8) -> [Int; 3] {
  [@near[0] + x * @spans[0], @near[1] + y * @spans[1], @near[2] + z * @spans[2]]
}

// Returns the ray's hit on a cube that it enters. `near` has its times for the cube's near faces,
// and `inset` has how far those are from the map's.
internal inline fn Course.hit(
  self,
  ray: Ray,
  near: [Int; 3],
  inset: [Offset; 3],
  side: CellSize,
  times: ProofOnly<Timetable>,
  cube: ProofOnly<Cube>,
) -> Hit {
  proved require times.is_valid(),
    times.ray == ray,
    times.enters(cube),
    side == times.grid.side(cube.level)
  proved require every axis in 0..3 {
    @falls[axis] == times.falls(axis)
      and near[axis] == times.near(cube, axis)
      and @gaps[axis] + inset[axis] == times.gap(cube, axis)
  }

  claim times.grid.is_box_of(result.cell, cube) and is_entry(result.entry, ray, result.cell)

  start = [ray.start.x, ray.start.y, ray.start.z]
  var low = [0; 3]
  for axis in 0..3 {
    low[axis] =
      start[axis] + negated_if(@falls[axis], @gaps[axis] + inset[axis] + @falls[axis] * side)
  }

  cell = Cuboid {
    low: Point(low[0], low[1], low[2]),
    high: Point(low[0] + side, low[1] + side, low[2] + side),
  }

  var latest = 0, numerator = 0, denominator = 1, squared_length = 0.0
  for axis in 0..3 {
    invariant latest * denominator == numerator * 6 * scale_of(ray)
    invariant is_latest(numerator, denominator, ray, cell, axis)

    gap = @gaps[axis] + inset[axis]
    prove gap == timetables.gap_to(cell, ray, axis)
    proof timetables.compares_entries(times, cube, axis, latest, numerator, denominator)
    speed = ray.step[axis].abs()
    squared_length += F64(speed) * F64(speed)

    // The entry is the moment of its last crossing. At an edge, it's in the first axis's terms.
    moment = near[axis] - crossing_ticks[axis][@falls[axis]]
    is_later = moment > latest
    numerator = replaced_if(is_later, numerator, gap)
    denominator = replaced_if(is_later, denominator, speed)
    latest = max(latest, moment)
  }

  Hit {
    cell,
    entry: Fraction { numerator, denominator },
    distance: squared_length.sqrt() * F64(numerator) / F64(denominator),
  }
}
