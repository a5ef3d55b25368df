// Whole-number times, as rays.stet describes them, and why they're exact.

part of timetables

pub spec data PerAxis { x: Int, y: Int, z: Int }

pub spec fn PerAxis.along(self, axis: Int) -> Int {
  if axis == 0 { @x } else if axis == 1 { @y } else { @z }
}

// One ray's search of one level. Along each axis, the ray takes six times its `pace` to go one
// unit, and has passed every occupied cell once it has gone its `reach`.
pub spec data Timetable {
  tree: Tree,
  grid: Grid,
  level: Int,
  ray: Ray,
  pace: PerAxis,
  reach: PerAxis,
}

pub spec fn step_of(ray: Ray, axis: Int) -> Int {
  if axis == 0 { ray.step[0] } else if axis == 1 { ray.step[1] } else { ray.step[2] }
}

pub spec fn speed_of(ray: Ray, axis: Int) -> Int { max(step_of(ray, axis).abs(), 1) }

// A sixth of the time that a ray takes to go one step.
pub spec fn scale_of(ray: Ray) -> Int {
  opaque

  claim result >= 1

  speed_of(ray, 0) * speed_of(ray, 1) * speed_of(ray, 2)
}

pub spec fn Timetable.falls(self, axis: Int) -> Int { Int(step_of(@ray, axis) < 0) }

pub spec fn Timetable.mirror(self) -> Int { @falls(0) + 2 * @falls(1) + 4 * @falls(2) }

pub spec fn Timetable.tick(self, axis: Int) -> Int {
  turn_of(axis, step_of(@ray, axis) < 0) - at_the_point
}

// When the ray has gone some distance along an axis.
pub spec fn Timetable.time_at(self, gap: Int, axis: Int) -> Int {
  6 * @pace.along(axis) * gap + @tick(axis)
}

pub spec fn Timetable.gap(self, cube: Cube, axis: Int) -> Int {
  ahead = @grid.face(cube, axis) - @ray.start.along(axis)
  if @falls(axis) == 1 { -ahead - @grid.side(cube.level) } else { ahead }
}

// When the ray crosses the plane of a cube's near face.
pub spec fn Timetable.near(self, cube: Cube, axis: Int) -> Int {
  opaque
  @time_at(@gap(cube, axis), axis)
}

// How long it takes to cross a cell of some level.
pub spec fn Timetable.span(self, level: Int, axis: Int) -> Int {
  opaque
  6 * @pace.along(axis) * @grid.side(level)
}

pub spec fn Timetable.last(self, axis: Int) -> Int { @time_at(@reach.along(axis), axis) }

pub spec fn Timetable.exit(self) -> Int {
  opaque
  leaving = min(@last(0), min(@last(1), @last(2)))
  if @ray.is_endless { leaving } else { min(leaving, 6 * scale_of(@ray) + 1) }
}

// The ray is in a cube from `enter` until just before `leave`.
pub spec fn Timetable.enter(self, cube: Cube) -> Int {
  max(max(0, @near(cube, 0)), max(@near(cube, 1), @near(cube, 2)))
}

pub spec fn Timetable.leave(self, cube: Cube) -> Int {
  min(min(@exit(), @far(cube, 0)), min(@far(cube, 1), @far(cube, 2)))
}

pub spec fn Timetable.far(self, cube: Cube, axis: Int) -> Int {
  @near(cube, axis) + @span(cube.level, axis)
}

pub spec fn Timetable.enters(self, cube: Cube) -> Bool { @enter(cube) < @leave(cube) }

pub spec fn Timetable.is_target(self, cube: Cube) -> Bool {
  cube.level == @level and @tree.has(cube) and @enters(cube)
}

pub spec fn Timetable.is_clear_before(self, time: Int) -> Bool {
  opaque
  every cube: Cube {
    if @is_target(cube) { time <= @enter(cube) }
  }
}

pub spec fn Timetable.is_first(self, cube: Cube) -> Bool {
  @is_target(cube) and @is_clear_before(@enter(cube))
}

// Along an axis where the ray stands still, it has to be too slow to go one unit before it's over.
pub spec fn Timetable.has_pace(self, axis: Int) -> Bool {
  opaque
  pace = @pace.along(axis)
  if pace < 1 { return false }
  if step_of(@ray, axis) != 0 { return pace * speed_of(@ray, axis) == scale_of(@ray) }
  (not @ray.is_endless and scale_of(@ray) < pace)
    or any other in 0..3 { step_of(@ray, other) != 0 and @last(other) <= 6 * pace - 2 }
}

pub spec fn Timetable.reaches_past(self, cube: Cube) -> Bool {
  every axis in 0..3 {
    @gap(cube, axis) + @grid.side(cube.level) <= @reach.along(axis)
  }
}

spec fn Timetable.has_paces(self) -> Bool { @has_pace(0) and @has_pace(1) and @has_pace(2) }

pub spec fn Timetable.is_valid(self) -> Bool {
  @tree.is_whole() and 0 <= @level <= @tree.depth and @has_paces()
}

pub spec fn Timetable.covers_the_scan(self) -> Bool {
  opaque
  every cube: Cube {
    if cube.level == @level and @tree.has(cube) { @reaches_past(cube) }
  }
}

pub spec fn other_speeds(ray: Ray, axis: Int) -> Int {
  speed_of(ray, (axis + 1) % 3) * speed_of(ray, (axis + 2) % 3)
}

// Both searches choose their paces in this way, with their own bounds on the distances and speeds.
pub proof fn sets_the_paces(times: Timetable, distance: Int, fastest: Int) {
  spec ray = times.ray

  require ray.ends_or_moves(), distance >= 2
  require every axis in 0..3 {
    times.reach.along(axis) < distance and speed_of(ray, axis) <= fastest
  }

  require every axis in 0..3 {
    times.pace.along(axis)
      == if step_of(ray, axis) == 0 { distance * fastest } else { other_speeds(ray, axis) }
  }

  claim times.has_paces()

  prove every axis in 0..3 {
    if step_of(ray, axis) != 0 and other_speeds(ray, axis) <= fastest {
      times.last(axis) <= 6 * distance * fastest - 2
    }
  }
}

// The whole-number time for an instant. Nothing is crossed between one moment and the next, so a
// moment's last tick also stands for all that's between them.
spec fn tick_of(time: Instant, scale: Int) -> Int {
  opaque
  if time.under <= 0 or time.over < 0 or scale < 1 { return 0 }
  turns = if time.over * scale % time.under == 0 { time.turns } else { 6 }
  6 * (time.over * scale / time.under) + turns - at_the_point
}

spec fn Instant.is_valid(self) -> Bool { @under > 0 and @over >= 0 and 0 <= @turns <= 6 }

proof fn compares_a_tick(time: Instant, scale: Int, moment: Int, turn: Int) {
  require time.is_valid(), scale >= 1, 1 <= turn <= 6

  spec (own, other) = (time.over * scale, moment * time.under)

  claim (6 * moment + turn - at_the_point <= tick_of(time, scale))
    == (other < own or (other == own and turn <= time.turns))
}

proof fn crosses_a_plane(times: Timetable, time: Instant, gap: Int, axis: Int) {
  require times.has_pace(axis), 0 <= axis < 3, step_of(times.ray, axis) != 0, time.is_valid()

  spec gone = time.over * speed_of(times.ray, axis)
  spec turn = turn_of(axis, step_of(times.ray, axis) < 0)

  claim (times.time_at(gap, axis) <= tick_of(time, scale_of(times.ray)))
    == (gap * time.under < gone or (gap * time.under == gone and turn <= time.turns))

  spec pace = times.pace.along(axis)
  compares_a_tick(time, scale_of(times.ray), pace * gap, turn)
}

proof fn compares_an_axis(times: Timetable, time: Instant, cube: Cube, axis: Int) {
  require times.has_pace(axis), 0 <= axis < 3, time.is_valid(), times.reaches_past(cube)

  spec tick = tick_of(time, scale_of(times.ray))

  claim times.far(cube, axis) <= times.last(axis)
  claim if step_of(times.ray, axis) != 0 or 0 <= tick < 6 * times.pace.along(axis) - 2 {
    is_between_faces(times.ray, time, times.grid, cube, axis)
      == (times.near(cube, axis) <= tick < times.far(cube, axis))
  }

  spec (gap, pace) = (times.gap(cube, axis), times.pace.along(axis))
  spec beyond = gap + times.grid.side(cube.level)
  prove times.far(cube, axis) == times.time_at(beyond, axis)
  if step_of(times.ray, axis) != 0 {
    crosses_a_plane(times, time, gap, axis)
    crosses_a_plane(times, time, beyond, axis)
  } else {
    scaling_keeps_order(gap, 0, pace)
    scaling_keeps_order(beyond, 0, pace)
  }
}

// The ray is in a cube at an instant exactly when the whole-number times say so.
proof fn ticks_are_exact(times: Timetable, time: Instant, cube: Cube) {
  require times.has_paces(), times.reaches_past(cube), time.is_valid()

  spec tick = tick_of(time, scale_of(times.ray))

  claim is_in(times.ray, time, times.grid, cube) == (times.enter(cube) <= tick < times.leave(cube))

  spec scale = scale_of(times.ray)
  compares_a_tick(time, scale, scale, at_the_point + 1)
  scaling_keeps_order(time.over, time.under, scale)
  compares_an_axis(times, time, cube, 0)
  compares_an_axis(times, time, cube, 1)
  compares_an_axis(times, time, cube, 2)

  // While the ray is going, it never gets one unit along an axis where it stands still.
  if is_in(times.ray, time, times.grid, cube) or tick < times.exit() {
    prove every axis in 0..3 {
      step_of(times.ray, axis) != 0 or tick < 6 * times.pace.along(axis) - 2
    }
  }
}

pub proof fn is_in_the_cube_of_a_point(
  ray: Ray,
  time: Instant,
  grid: Grid,
  point: Point,
  level: Int,
) {
  require time.over >= 0, time.under > 0, time.turns == at_the_point, level >= 0
  require ray.is_endless or time.over <= time.under
  require every axis in 0..3 {
    (point.along(axis) - ray.start.along(axis)) * time.under == ray.step[axis] * time.over
  }

  spec cube = grid.cube_at(point, level)

  claim is_in(ray, time, grid, cube)

  prove every axis in 0..3 { is_between_faces(ray, time, grid, cube, axis) } by {
    cube_holds_its_points(grid, point, cube, axis)
  }
}

pub proof fn miss_is_right(times: Timetable) {
  require times.is_valid(), times.covers_the_scan(), times.is_clear_before(times.exit())

  claim is_first_hit(none, times.tree, times.grid, times.level, times.ray)

  prove every cube: Cube {
    every time: Instant {
      not (cube.level == times.level
        and times.tree.has(cube)
        and is_in(times.ray, time, times.grid, cube))
    }
  } by {
    ticks_are_exact(times, time, cube)
  }
}

pub proof fn hit_is_right(times: Timetable, cube: Cube, hit: Hit) {
  require times.is_valid(), times.covers_the_scan(), times.is_first(cube)
  require times.grid.is_box_of(hit.cell, cube), is_entry(hit.entry, times.ray, hit.cell)

  claim is_first_hit(hit, times.tree, times.grid, times.level, times.ray)

  spec (ray, scale, tick) = (times.ray, scale_of(times.ray), times.enter(cube))
  spec time = instant_at(tick, scale)

  // This instant has the very tick at which the ray enters the cube.
  ticks_keep_order(time, tick, scale)
  ticks_are_exact(times, time, cube)
  prove every other: Cube {
    every earlier: Instant {
      if other.level == cube.level
          and times.tree.has(other)
          and is_in(ray, earlier, times.grid, other)
          and earlier.is_by(time) {
        other == cube
      }
    }
  } by {
    ticks_are_exact(times, earlier, other)
    ticks_keep_order(earlier, tick, scale)
    is_in_one_cube_at_once(times, cube, other)
  }
}

spec fn instant_at(tick: Int, scale: Int) -> Instant {
  Instant { over: (tick + 2) / 6, under: scale, turns: (tick + 2) % 6 + 1 }
}

proof fn ticks_keep_order(time: Instant, tick: Int, scale: Int) {
  require time.is_valid(), scale >= 1, tick >= 0

  spec own = instant_at(tick, scale)

  claim if time.is_by(own) { tick_of(time, scale) <= tick }
  claim if own.is_by(time) { tick <= tick_of(time, scale) }
}

// How far one cube is ahead of another on the same level, in the ray's direction.
pub spec fn Timetable.lead(self, cube: Cube, behind: Cube, axis: Int) -> Int {
  ahead = cube.along(axis) - behind.along(axis)
  if @falls(axis) == 1 { -ahead } else { ahead }
}

pub proof fn times_follow_indexes(times: Timetable, cube: Cube, behind: Cube, axis: Int) {
  require times.has_pace(axis), cube.level == behind.level

  spec (lead, span) = (times.lead(cube, behind, axis), times.span(cube.level, axis))

  claim times.near(cube, axis) == times.near(behind, axis) + lead * span and span >= 2
  claim if lead > 0 { times.far(behind, axis) <= times.near(cube, axis) }
  claim if lead < 0 { times.far(cube, axis) <= times.near(behind, axis) }
}

proof fn is_in_one_cube_at_once(times: Timetable, a: Cube, b: Cube) {
  require times.has_paces(), a.level == b.level

  claim a == b or times.leave(a) <= times.enter(b) or times.leave(b) <= times.enter(a)

  times_follow_indexes(times, a, b, 0)
  times_follow_indexes(times, a, b, 1)
  times_follow_indexes(times, a, b, 2)
}

pub proof fn halves_a_cube(times: Timetable, cube: Cube, axis: Int) {
  require times.has_pace(axis), cube.level >= 0

  spec span = times.span(cube.level, axis)
  spec is_far = cube.along(axis) - 2 * cube.parent().along(axis) != times.falls(axis)

  claim times.span(cube.level + 1, axis) == 2 * span and span >= 2
  claim times.near(cube, axis) == times.near(cube.parent(), axis) + if is_far { span } else { 0 }

  sides_double(times.grid, cube.level, cube.level + 1)
  prove times.gap(cube, axis)
    == times.gap(cube.parent(), axis) + if is_far { times.grid.side(cube.level) } else { 0 }
}

pub proof fn is_in_ancestors_too(times: Timetable, cube: Cube, level: Int) {
  require times.is_valid(), cube.level >= 0
  decreases max(level - cube.level, 0)

  spec outer = cube.at_level(level)

  claim times.enter(outer) <= times.enter(cube) and times.leave(cube) <= times.leave(outer)
  claim every axis in 0..3 { times.far(cube, axis) <= times.far(outer, axis) }

  if level > cube.level {
    is_in_ancestors_too(times, cube, level - 1)
    halves_a_cube(times, cube.at_level(level - 1), 0)
    halves_a_cube(times, cube.at_level(level - 1), 1)
    halves_a_cube(times, cube.at_level(level - 1), 2)
  }
}

// A cell that the ray enters while it's in a larger cube is part of that cube.
pub proof fn is_entered_inside(times: Timetable, cell: Cube, outer: Cube) {
  require times.is_valid(), 0 <= cell.level <= outer.level

  claim if times.enters(cell) and times.enter(outer) <= times.enter(cell) < times.leave(outer) {
    outer.holds(cell)
  }

  is_in_ancestors_too(times, cell, outer.level)
  is_in_one_cube_at_once(times, outer, cell.at_level(outer.level))
}

// Whether the ray gets to a cube without hitting anything.
pub spec fn Timetable.has_come_to(self, cube: Cube) -> Bool {
  @enters(cube) and @is_clear_before(@enter(cube))
}

// Whether it gets through it too.
pub spec fn Timetable.is_past(self, cube: Cube) -> Bool { @is_clear_before(@leave(cube)) }

// A cube's octant, numbered as if the ray rose along every axis.
pub spec fn Timetable.octant_of(self, cube: Cube, number: Int) -> Cube {
  cube.child(number ^ @mirror())
}

pub proof fn halves_on_every_axis(times: Timetable, cube: Cube) {
  require times.is_valid(), cube.level >= 0

  claim every axis in 0..3 {
    times.span(cube.level + 1, axis) == 2 * times.span(cube.level, axis)
  }
}

pub proof fn times_an_octant(times: Timetable, cube: Cube, number: Int) {
  require times.is_valid(), cube.level >= 1, 0 <= number < 8

  spec inner = times.octant_of(cube, number)

  claim inner.parent() == cube
  claim every axis in 0..3 {
    span = times.span(inner.level, axis)
    span >= 2
      and times.span(cube.level, axis) == 2 * span
      and times.near(inner, axis)
        == times.near(cube, axis) + if (number >> axis) & 1 == 1 { span } else { 0 }
  }

  prove every axis in 0..3 {
    (inner.along(axis) - 2 * cube.along(axis) != times.falls(axis)) == ((number >> axis) & 1 == 1)
  }

  halves_a_cube(times, inner, 0)
  halves_a_cube(times, inner, 1)
  halves_a_cube(times, inner, 2)
}

// The moment of a near face's time compares with others just as its fraction does.
pub proof fn compares_entries(
  times: Timetable,
  cube: Cube,
  axis: Int,
  moment: Int,
  over: Int,
  under: Int,
) {
  require times.is_valid(), times.enters(cube), 0 <= axis < 3
  require moment >= 0, under > 0, moment * under == over * 6 * scale_of(times.ray)

  spec (gap, speed) = (times.gap(cube, axis), step_of(times.ray, axis).abs())
  spec own = times.near(cube, axis) - times.tick(axis)

  claim (own > moment) == (speed > 0 and gap * under > over * speed)
  claim if own > moment { own * speed == gap * 6 * scale_of(times.ray) and gap > 0 }

  spec pace = times.pace.along(axis)
  prove times.has_pace(axis) and own == 6 * pace * gap
  if speed > 0 {
    multiply_both_sides(pace * speed, scale_of(times.ray), over)
    scaling_keeps_order(gap * under, over * speed, pace)
  }
}
