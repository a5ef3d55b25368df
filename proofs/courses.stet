// Why a Course's times are those of an exact timetable.

part of courses

// The times that `Course.of` works out.
pub spec fn timetable(tree: Tree, grid: Grid, level: Int, ray: Ray, air: Airspace) -> Timetable {
  pace = PerAxis { x: pace_of(ray, air, 0), y: pace_of(ray, air, 1), z: pace_of(ray, air, 2) }
  reach = PerAxis { x: reach_of(ray, air, 0), y: reach_of(ray, air, 1), z: reach_of(ray, air, 2) }
  Timetable { tree, grid, level, ray, pace, reach }
}

spec fn gap_of(ray: Ray, air: Airspace, axis: Int) -> Int {
  require 0 <= axis < 3

  start = ray.start.along(axis)
  if ray.step[axis] < 0 { start - air.faces[axis][1] } else { air.faces[axis][0] - start }
}

spec fn reach_of(ray: Ray, air: Airspace, axis: Int) -> Int {
  require 0 <= axis < 3

  gap_of(ray, air, axis) + air.faces[axis][1] - air.faces[axis][0]
}

spec fn farthest_of(ray: Ray, air: Airspace) -> Int {
  opaque

  claim if air.widest >= 0 {
    air.widest <= result < 1 << 42 and every axis in 0..3 { gap_of(ray, air, axis) <= result }
  }

  (x, y, z) = (gap_of(ray, air, 0).abs(), gap_of(ray, air, 1).abs(), gap_of(ray, air, 2).abs())
  proof if air.widest >= 0 { or_is_a_bound(air.widest, x, y, z) }
  air.widest | x | y | z
}

proof fn or_is_a_bound(a: Offset, b: Offset, c: Offset, d: Offset) {
  require a >= 0, b >= 0, c >= 0, d >= 0

  spec all = a | b | c | d

  claim a <= all and b <= all and c <= all and d <= all and all < 1 << 42 by bits
}

spec fn fastest_of(ray: Ray) -> Int {
  opaque

  claim 1 <= result < 1 << 42 and every axis in 0..3 { speed_of(ray, axis) <= result }

  speed_of(ray, 0) | speed_of(ray, 1) | speed_of(ray, 2)
}

spec fn distance_bits_of(ray: Ray, air: Airspace) -> Int {
  if air.widest >= 0 { farthest_of(ray, air).bit_width() + 1 } else { 1 }
}

spec fn pace_of(ray: Ray, air: Airspace, axis: Int) -> Int {
  opaque
  if step_of(ray, axis) != 0 { return other_speeds(ray, axis) }
  (1 << distance_bits_of(ray, air)) * fastest_of(ray)
}

pub spec fn Course.first_cube(self, air: Airspace) -> Cube {
  air.cube_at(Spot { x: 0, y: 0, z: 0 }, @falls)
}

pub spec fn Course.is_for(self, times: Timetable, air: Airspace) -> Bool {
  @exit == times.exit() and every axis in 0..3 {
    has_times(times, air, @falls, axis, @gaps[axis], @near[axis], @spans[axis])
  }
}

spec fn has_times(
  times: Timetable,
  air: Airspace,
  falls: [Bit; 3],
  axis: Int,
  gap: Int,
  near: Int,
  span: Int,
) -> Bool {
  require 0 <= axis < 3

  first = air.cube_at(Spot { x: 0, y: 0, z: 0 }, falls)
  falls[axis] == times.falls(axis)
    and gap == times.gap(first, axis)
    and near == times.near(first, axis)
    and span == times.span(air.level, axis)
    and times.last(axis) == near + air.counts[axis] * span
}

// The earliest of `end` and the times at which the ray leaves the map along the first few axes.
spec fn exit_by(times: Timetable, end: Int, axes: Int) -> Int {
  x = if axes > 0 { min(end, times.last(0)) } else { end }
  y = if axes > 1 { min(x, times.last(1)) } else { x }
  if axes > 2 { min(y, times.last(2)) } else { y }
}

proof fn times_an_axis(times: Timetable, air: Airspace, falls: [Bit; 3], axis: Int) {
  require times == timetable(times.tree, times.grid, times.level, times.ray, air),
    air.lies_in(times.grid)
  require 0 <= axis < 3, falls[axis] == times.falls(axis)

  spec cube = air.cube_at(Spot { x: 0, y: 0, z: 0 }, falls)
  spec (gap, per_unit) = (gap_of(times.ray, air, axis), 6 * times.pace.along(axis))

  claim times.gap(cube, axis) == gap and times.near(cube, axis) == per_unit * gap + times.tick(axis)
  claim times.span(air.level, axis) == per_unit * air.side
  claim times.tick(axis) == crossing_ticks[axis][falls[axis]]
  claim times.last(axis) == times.near(cube, axis) + air.counts[axis] * times.span(air.level, axis)

  prove times.gap(cube, axis) == gap by { cases axis, falls[axis] }
  prove times.reach.along(axis) == gap + air.counts[axis] * air.side
}

proof fn reaches_are_short(ray: Ray, air: Airspace, grid: Grid) {
  require air.lies_in(grid)

  claim distance_bits_of(ray, air) >= 1
  claim every axis in 0..3 { reach_of(ray, air, axis) < 1 << distance_bits_of(ray, air) }
}

proof fn some_speed_is_as_wide(a: Offset, b: Offset, c: Offset, width: Int) {
  require a >= 1, b >= 1, c >= 1, 0 <= width < (a | b | c).bit_width()

  claim max(a, max(b, c)) >= 1 << width by bits
}

proof fn leaves_the_map_in_time(times: Timetable, air: Airspace) {
  spec ray = times.ray
  spec (distance_bits, speed_bits) = (distance_bits_of(ray, air), fastest_of(ray).bit_width())

  require times == timetable(times.tree, times.grid, times.level, ray, air), air.lies_in(times.grid)
  require ray.ends_or_moves(), distance_bits + 2 * speed_bits <= 59

  spec leaving = min(times.last(0), min(times.last(1), times.last(2)))

  claim if ray.is_endless or speed_bits > distance_bits { leaving <= 3 << 60 }
  claim if speed_bits > distance_bits { leaving <= 6 * scale_of(ray) + 1 }

  spec (distance, speed) = (1 << distance_bits, 1 << speed_bits)
  reaches_are_short(ray, air, times.grid)
  shift_of_sum(speed_bits, speed_bits)
  shift_of_sum(2 * speed_bits, distance_bits)
  prove fastest_of(ray) < speed and speed * speed * distance <= 1 << 59
  prove every axis in 0..3 {
    if step_of(ray, axis) != 0 {
      times.last(axis) <= 3 << 60
        and (speed_of(ray, axis) < distance or times.last(axis) <= 6 * scale_of(ray))
    }
  } by {
    spec pace = other_speeds(ray, axis)
    prove times.pace.along(axis) == pace and pace * speed_of(ray, axis) == scale_of(ray)
    product_grows(speed_of(ray, (axis + 1) % 3), speed_of(ray, (axis + 2) % 3), speed, speed)
    scaling_keeps_order(times.reach.along(axis), distance, pace)
    scaling_keeps_order(pace, speed * speed, distance)
    scaling_keeps_order(distance, speed_of(ray, axis), pace)
  }

  if speed_bits > distance_bits {
    some_speed_is_as_wide(speed_of(ray, 0), speed_of(ray, 1), speed_of(ray, 2), distance_bits)
  }
}

pub proof fn times_a_cell(times: Timetable, air: Airspace, course: Course, spot: Spot) {
  require times.is_valid(), course.is_for(times, air)

  spec cube = air.cube_at(spot, course.falls)

  claim every axis in 0..3 {
    times.near(cube, axis) == course.near[axis] + spot.along(axis) * course.spans[axis]
      and (times.far(cube, axis) <= times.last(axis)) == (spot.along(axis) < air.counts[axis])
      and (times.near(cube, axis) < times.last(axis)) == (spot.along(axis) < air.counts[axis])
  } by {
    timetables.times_follow_indexes(times, cube, course.first_cube(air), axis)
    scaling_keeps_order(spot.along(axis), air.counts[axis], course.spans[axis])
  }
}

// The cell of the map that holds a cube, counted as for a Walk.
pub spec fn Course.spot_of(self, air: Airspace, cube: Cube) -> Spot {
  (outer, first) = (cube.at_level(air.level), air.first_cube())
  air.flipped(Spot { x: outer.x - first.x, y: outer.y - first.y, z: outer.z - first.z }, @falls)
}

pub proof fn cube_is_on_the_map(air: Airspace, grid: Grid, tree: Tree, course: Course, cube: Cube) {
  require air.is_for(grid, tree), tree.has(cube), cube.level <= air.level

  spec spot = course.spot_of(air, cube)

  claim air.size().has(spot) and air.cube_at(spot, course.falls) == cube.at_level(air.level)
  claim tree.has(cube.at_level(air.level))

  trees.ancestors_are_occupied(tree, cube, air.level)
  airspace.map_holds_every_cube(air, tree, cube.at_level(air.level))
}

pub proof fn timetable_is_valid(times: Timetable, air: Airspace, course: Course) {
  spec (tree, ray) = (times.tree, times.ray)

  require times == timetable(tree, times.grid, times.level, ray, air), air.is_for(times.grid, tree)
  require 0 <= times.level < air.level, ray.ends_or_moves(), course.is_for(times, air)

  claim times.is_valid() and times.covers_the_scan()

  reaches_are_short(ray, air, times.grid)
  timetables.sets_the_paces(times, 1 << distance_bits_of(ray, air), fastest_of(ray))
  prove every cube: Cube {
    if cube.level == times.level and tree.has(cube) { times.reaches_past(cube) }
  } by {
    cube_is_on_the_map(air, times.grid, tree, course, cube)
    times_a_cell(times, air, course, course.spot_of(air, cube))
    timetables.is_in_ancestors_too(times, cube, air.level)
    prove every axis in 0..3 {
      times.gap(cube, axis) + times.grid.side(cube.level) <= times.reach.along(axis)
    } by {
      spec beyond = times.gap(cube, axis) + times.grid.side(cube.level)
      prove times.has_pace(axis) and times.far(cube, axis) <= times.last(axis)
      prove times.far(cube, axis) == times.time_at(beyond, axis)
    }
  }
}
