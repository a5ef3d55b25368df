// What follows from how a ray goes from cube to cube, whichever of them are occupied.

part of timetables

// Times for a sight line, which reach past every cube that it enters.
spec fn line_times(ray: Ray, grid: Grid, level: Int) -> Timetable {
  pace = PerAxis { x: line_pace(ray, 0), y: line_pace(ray, 1), z: line_pace(ray, 2) }
  reach = speed_of(ray, 0) + speed_of(ray, 1) + speed_of(ray, 2) + grid.side(level)
  Timetable {
    tree: Tree { bytes: [], depth: 0 },
    grid,
    level,
    ray,
    pace,
    reach: PerAxis { x: reach, y: reach, z: reach },
  }
}

spec fn line_pace(ray: Ray, axis: Int) -> Int {
  if step_of(ray, axis) == 0 { scale_of(ray) + 1 } else { other_speeds(ray, axis) }
}

// Whether these are such times, for a line that's over when it gets to its end.
spec fn Timetable.is_for_a_line(self) -> Bool {
  not @ray.is_endless and @level >= 0 and @exit() == 6 * scale_of(@ray) + 1 and every axis in 0..3 {
    @has_pace(axis) and speed_of(@ray, axis) + @grid.side(@level) <= @reach.along(axis)
  }
}

proof fn times_a_line(ray: Ray, grid: Grid, level: Int) {
  require not ray.is_endless, level >= 0

  spec times = line_times(ray, grid, level)

  claim times.is_for_a_line()

  sides_double(grid, level, level)
  prove every axis in 0..3 {
    times.has_pace(axis) and 6 * scale_of(ray) < times.last(axis)
  } by {
    prove times.has_pace(axis)
    scaling_keeps_order(speed_of(ray, axis), times.reach.along(axis), times.pace.along(axis))
    scaling_keeps_order(1, times.reach.along(axis), times.pace.along(axis))
  }
}

spec fn Timetable.is_at(self, cube: Cube, tick: Int) -> Bool {
  cube.level == @level and @enter(cube) <= tick < @leave(cube)
}

proof fn entered_cube_is_in_reach(times: Timetable, cube: Cube, tick: Int) {
  require times.is_for_a_line(), times.is_at(cube, tick)

  claim times.reaches_past(cube)

  prove every axis in 0..3 { times.gap(cube, axis) <= speed_of(times.ray, axis) } by {
    prove times.has_pace(axis) and times.near(cube, axis) <= 6 * scale_of(times.ray)
    scaling_keeps_order(speed_of(times.ray, axis), times.gap(cube, axis), times.pace.along(axis))
    scaling_keeps_order(0, times.gap(cube, axis), times.pace.along(axis))
  }
}

proof fn is_at_a_point(times: Timetable, point: Point, steps: Int) {
  require times.is_for_a_line(), 0 <= steps <= 1
  require every axis in 0..3 {
    point.along(axis) == times.ray.start.along(axis) + steps * times.ray.step[axis]
  }

  spec cube = times.grid.cube_at(point, times.level)

  claim times.is_at(cube, 6 * steps * scale_of(times.ray))

  spec time = Instant { over: steps, under: 1, turns: at_the_point }
  is_in_the_cube_of_a_point(times.ray, time, times.grid, point, times.level)
  prove every axis in 0..3 { times.gap(cube, axis) <= speed_of(times.ray, axis) } by {
    cube_holds_its_points(times.grid, point, cube, axis)
  }

  prove tick_of(time, scale_of(times.ray)) == 6 * steps * scale_of(times.ray)
  ticks_are_exact(times, time, cube)
}

// The cube that the ray was in before it crossed a cube's near face.
spec fn Timetable.before(self, cube: Cube, axis: Int) -> Cube {
  back = 2 * @falls(axis) - 1
  if axis == 0 { return Cube { ..cube, x: cube.x + back } }
  if axis == 1 { Cube { ..cube, y: cube.y + back } } else { Cube { ..cube, z: cube.z + back } }
}

// The cube that it was in a tick earlier.
spec fn Timetable.previous(self, cube: Cube, tick: Int) -> Cube {
  opaque
  if @near(cube, 0) == tick { return @before(cube, 0) }
  if @near(cube, 1) == tick { return @before(cube, 1) }
  if @near(cube, 2) == tick { @before(cube, 2) } else { cube }
}

// This is what keeps a ray from stepping diagonally.
proof fn crossings_never_coincide(times: Timetable, cube: Cube) {
  claim times.near(cube, 0) != times.near(cube, 1)
  claim times.near(cube, 0) != times.near(cube, 2)
  claim times.near(cube, 1) != times.near(cube, 2)

  prove every axis in 0..3 {
    (times.near(cube, axis) - times.tick(axis)).floor_mod(6) == 0
  }
}

proof fn goes_back_a_tick(times: Timetable, cube: Cube, tick: Int) {
  require times.is_for_a_line(), times.is_at(cube, tick), tick > 0

  spec previous = times.previous(cube, tick)

  claim times.is_at(previous, tick - 1) and (previous == cube or previous.shares_a_face(cube))

  crossings_never_coincide(times, cube)
  times_follow_indexes(times, cube, previous, 0)
  times_follow_indexes(times, cube, previous, 1)
  times_follow_indexes(times, cube, previous, 2)
}

// The cubes that the ray has been in, up to the one that it's in at some tick.
spec fn Timetable.way_to(self, cube: Cube, tick: Int) -> [Cube] {
  opaque

  decreases max(tick, 0)

  if tick <= 0 { return [cube] }
  previous = @previous(cube, tick)
  if previous == cube { @way_to(cube, tick - 1) } else { @way_to(previous, tick - 1) + [cube] }
}

pub spec fn is_ever_in(ray: Ray, grid: Grid, cube: Cube) -> Bool {
  any time: Instant { is_in(ray, time, grid, cube) }
}

proof fn leaves_a_way(times: Timetable, first: Cube, cube: Cube, tick: Int) {
  require times.is_for_a_line(), times.is_at(first, 0), times.is_at(cube, tick)
  decreases tick

  spec way = times.way_to(cube, tick)

  claim Way { cubes: way }.leads(first, cube)
  claim every step in way {
    step.level == times.level and is_ever_in(times.ray, times.grid, step)
  }

  spec time = instant_at(tick, scale_of(times.ray))
  entered_cube_is_in_reach(times, cube, tick)
  ticks_keep_order(time, tick, scale_of(times.ray))
  ticks_are_exact(times, time, cube)
  prove is_in(times.ray, time, times.grid, cube)
  if tick == 0 {
    is_in_one_cube_at_once(times, first, cube)
  } else {
    goes_back_a_tick(times, cube, tick)
    leaves_a_way(times, first, times.previous(cube, tick), tick - 1)
  }
}

pub spec fn line_between(start: Point, end: Point) -> Ray {
  Ray { start, step: [end.x - start.x, end.y - start.y, end.z - start.z], is_endless: false }
}

// The cubes of a level that a sight line goes through.
pub spec fn way_between(start: Point, end: Point, grid: Grid, level: Int) -> Way {
  opaque
  ray = line_between(start, end)
  Way { cubes: line_times(ray, grid, level).way_to(grid.cube_at(end, level), 6 * scale_of(ray)) }
}

pub proof fn line_goes_through_faces(start: Point, end: Point, grid: Grid, level: Int) {
  require level >= 0

  spec (ray, way) = (line_between(start, end), way_between(start, end, grid, level))

  claim way.leads(grid.cube_at(start, level), grid.cube_at(end, level))
  claim every cube in way.cubes { cube.level == level and is_ever_in(ray, grid, cube) }

  spec times = line_times(ray, grid, level)
  times_a_line(ray, grid, level)
  is_at_a_point(times, start, 0)
  is_at_a_point(times, end, 1)
  leaves_a_way(times, grid.cube_at(start, level), grid.cube_at(end, level), 6 * scale_of(ray))
}
