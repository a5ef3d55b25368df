// What follows from how a ray goes from cube to cube, whichever of them are occupied.

part of timetables

// Times for a sight line, which reach past every cube that it enters.
spec fn line_times(ray: Ray, grid: Grid, level: Int) -> Timetable {
  pace = PerAxis { x: line_pace(ray, 0), y: line_pace(ray, 1), z: line_pace(ray, 2) }
  reach = speed_of(ray, 0) + speed_of(ray, 1) + speed_of(ray, 2) + grid.side(level)
  Timetable {
    tree: Tree { bytes: [], depth: 0 },
    grid,
    level,
    ray,
    pace,
    reach: PerAxis { x: reach, y: reach, z: reach },
  }
}

spec fn line_pace(ray: Ray, axis: Int) -> Int {
  if step_of(ray, axis) == 0 { scale_of(ray) + 1 } else { other_speeds(ray, axis) }
}

// Whether these are such times, for a line that's over when it gets to its end.
spec fn Timetable.is_for_a_line(self) -> Bool {
  not @ray.is_endless and @level >= 0 and @exit() == 6 * scale_of(@ray) + 1 and every axis in 0..3 {
    @has_pace(axis) and speed_of(@ray, axis) + @grid.side(@level) <= @reach.along(axis)
  }
}

proof fn times_a_line(ray: Ray, grid: Grid, level: Int) {
  require not ray.is_endless, level >= 0

  spec times = line_times(ray, grid, level)

  claim times.is_for_a_line()

  prove every axis in 0..3 {
    times.has_pace(axis) and 6 * scale_of(ray) < times.last(axis)
  } by {
    scaling_keeps_order(speed_of(ray, axis), times.reach.along(axis), times.pace.along(axis))
  }
}

spec fn Timetable.is_at(self, cube: Cube, tick: Int) -> Bool {
  cube.level == @level and @enter(cube) <= tick < @leave(cube)
}

proof fn entered_cube_is_in_reach(times: Timetable, cube: Cube, tick: Int) {
  require times.is_for_a_line(), times.is_at(cube, tick)

  claim times.reaches_past(cube)

  prove every axis in 0..3 { times.gap(cube, axis) <= speed_of(times.ray, axis) } by {
    prove times.has_pace(axis) and times.near(cube, axis) <= 6 * scale_of(times.ray)
    scaling_keeps_order(speed_of(times.ray, axis), times.gap(cube, axis), times.pace.along(axis))
    scaling_keeps_order(0, times.gap(cube, axis), times.pace.along(axis))
  }
}

proof fn is_at_a_point(times: Timetable, point: Point, steps: Int) {
  require times.is_for_a_line(), 0 <= steps <= 1
  require every axis in 0..3 {
    point.along(axis) == times.ray.start.along(axis) + steps * times.ray.step[axis]
  }

  spec cube = times.grid.cube_at(point, times.level)

  claim times.is_at(cube, 6 * steps * scale_of(times.ray))

  spec time = Instant { over: steps, under: 1, turns: at_the_point }
  is_in_the_cube_of_a_point(times.ray, time, times.grid, point, times.level)
  prove every axis in 0..3 { times.gap(cube, axis) <= speed_of(times.ray, axis) } by {
    cube_holds_its_points(times.grid, point, cube, axis)
  }

  ticks_are_exact(times, time, cube)
}

// The cube that the ray was in before it crossed a cube's near face.
spec fn Timetable.before(self, cube: Cube, axis: Int) -> Cube {
  back = 2 * @falls(axis) - 1
  if axis == 0 { return Cube { ..cube, x: cube.x + back } }
  if axis == 1 { Cube { ..cube, y: cube.y + back } } else { Cube { ..cube, z: cube.z + back } }
}

// The cube that it was in a tick earlier.
spec fn Timetable.previous(self, cube: Cube, tick: Int) -> Cube {
  opaque
  if @near(cube, 0) == tick { return @before(cube, 0) }
  if @near(cube, 1) == tick { return @before(cube, 1) }
  if @near(cube, 2) == tick { @before(cube, 2) } else { cube }
}

// This is what keeps a ray from stepping diagonally.
proof fn crossings_never_coincide(times: Timetable, cube: Cube) {
  claim times.near(cube, 0) != times.near(cube, 1)
  claim times.near(cube, 0) != times.near(cube, 2)
  claim times.near(cube, 1) != times.near(cube, 2)
}

proof fn goes_back_a_tick(times: Timetable, cube: Cube, tick: Int) {
  require times.is_for_a_line(), times.is_at(cube, tick), tick > 0

  spec previous = times.previous(cube, tick)

  claim times.is_at(previous, tick - 1) and (previous == cube or previous.shares_a_face(cube))

  crossings_never_coincide(times, cube)
  times_follow_indexes(times, cube, previous, 0)
  times_follow_indexes(times, cube, previous, 1)
  times_follow_indexes(times, cube, previous, 2)
}

// The cubes that the ray has been in, up to the one that it's in at some tick.
spec fn Timetable.way_to(self, cube: Cube, tick: Int) -> [Cube] {
  opaque

  decreases max(tick, 0)

  if tick <= 0 { return [cube] }
  previous = @previous(cube, tick)
  if previous == cube { @way_to(cube, tick - 1) } else { @way_to(previous, tick - 1) + [cube] }
}

pub spec fn is_ever_in(ray: Ray, grid: Grid, cube: Cube) -> Bool {
  any time: Instant { is_in(ray, time, grid, cube) }
}

proof fn leaves_a_way(times: Timetable, first: Cube, cube: Cube, tick: Int) {
  require times.is_for_a_line(), times.is_at(first, 0), times.is_at(cube, tick)
  decreases tick

  spec way = times.way_to(cube, tick)

  claim Way { cubes: way }.leads(first, cube)
  claim every step in way {
    step.level == times.level and is_ever_in(times.ray, times.grid, step)
  }

  spec time = instant_at(tick, scale_of(times.ray))
  entered_cube_is_in_reach(times, cube, tick)
  ticks_keep_order(time, tick, scale_of(times.ray))
  ticks_are_exact(times, time, cube)
  if tick == 0 {
    is_in_one_cube_at_once(times, first, cube)
  } else {
    goes_back_a_tick(times, cube, tick)
    leaves_a_way(times, first, times.previous(cube, tick), tick - 1)
  }
}

// The cubes of a level that a sight line goes through.
pub spec fn way_between(start: Point, end: Point, grid: Grid, level: Int) -> Way {
  opaque
  ray = line_between(start, end)
  Way { cubes: line_times(ray, grid, level).way_to(grid.cube_at(end, level), 6 * scale_of(ray)) }
}

pub proof fn line_goes_through_faces(start: Point, end: Point, grid: Grid, level: Int) {
  require level >= 0

  spec (ray, way) = (line_between(start, end), way_between(start, end, grid, level))

  claim way.leads(grid.cube_at(start, level), grid.cube_at(end, level))
  claim every cube in way.cubes { cube.level == level and is_ever_in(ray, grid, cube) }

  spec times = line_times(ray, grid, level)
  times_a_line(ray, grid, level)
  is_at_a_point(times, start, 0)
  is_at_a_point(times, end, 1)
  leaves_a_way(times, grid.cube_at(start, level), grid.cube_at(end, level), 6 * scale_of(ray))
}

// The order of a time's turns is the same backward, so a line goes back through the same cubes.
proof fn is_in_on_the_way_back(start: Point, end: Point, time: Instant, grid: Grid, cube: Cube) {
  spec (there, back) = (line_between(start, end), line_between(end, start))

  require is_in(there, time, grid, cube)

  spec mirrored = Instant { over: time.under - time.over, under: time.under, turns: 6 - time.turns }

  claim is_in(back, mirrored, grid, cube)

  prove every axis in 0..3 { is_between_faces(back, mirrored, grid, cube, axis) } by {
    prove is_between_faces(there, time, grid, cube, axis)
  }
}

pub proof fn blocked_line_is_blocked_backward(
  answer: Hit?,
  start: Point,
  end: Point,
  grid: Grid,
  level: Int,
) {
  spec (there, back) = (line_between(start, end), line_between(end, start))

  claim every tree: Tree {
    if answer is not none and is_first_hit(answer, tree, grid, level, there) {
      not is_first_hit(none, tree, grid, level, back)
    }
  } by {
    prove every cube: Cube {
      every time: Instant {
        if cube.level == level and tree.has(cube) and is_in(there, time, grid, cube) {
          not is_first_hit(none, tree, grid, level, back)
        }
      }
    } by {
      is_in_on_the_way_back(start, end, time, grid, cube)
    }
  }
}

proof fn is_in_a_parent_too(ray: Ray, time: Instant, grid: Grid, cube: Cube) {
  require is_in(ray, time, grid, cube), cube.level >= 0

  claim is_in(ray, time, grid, cube.parent())

  sides_double(grid, cube.level, cube.level + 1)
  prove every axis in 0..3 { is_between_faces(ray, time, grid, cube.parent(), axis) } by {
    spec (inner, outer) = (grid.face(cube, axis), grid.face(cube.parent(), axis))
    spec side = grid.side(cube.level)
    prove inner == outer or inner == outer + side
  }
}

proof fn is_in_coarser_cubes_too(ray: Ray, time: Instant, grid: Grid, cube: Cube, level: Int) {
  require is_in(ray, time, grid, cube), cube.level >= 0
  decreases max(level - cube.level, 0)

  claim is_in(ray, time, grid, cube.at_level(level))

  if level > cube.level {
    is_in_coarser_cubes_too(ray, time, grid, cube, level - 1)
    is_in_a_parent_too(ray, time, grid, cube.at_level(level - 1))
  }
}

// Whether a ray has crossed a plane that's some distance along an axis where it moves.
spec fn has_gone(ray: Ray, time: Instant, gap: Int, axis: Int) -> Bool {
  step = step_of(ray, axis)
  Instant { over: gap, under: step.abs(), turns: turn_of(axis, step < 0) }.is_by(time)
}

proof fn is_between_crossings(
  ray: Ray,
  time: Instant,
  grid: Grid,
  cube: Cube,
  box: Cuboid,
  axis: Int,
) {
  require grid.is_box_of(box, cube), time.under > 0, 0 <= axis < 3

  spec gap = gap_to(box, ray, axis)

  claim is_between_faces(ray, time, grid, cube, axis)
    == if ray.step[axis] == 0 {
      gap <= 0 < gap + grid.side(cube.level)
    } else {
      has_gone(ray, time, gap, axis) and not has_gone(ray, time, gap + grid.side(cube.level), axis)
    }
}

proof fn entry_is_earliest(ray: Ray, time: Instant, grid: Grid, cube: Cube, hit: Hit) {
  require is_in(ray, time, grid, cube),
    grid.is_box_of(hit.cell, cube),
    is_entry(hit.entry, ray, hit.cell)

  claim is_hit_by(hit, time.over, time.under)

  is_between_crossings(ray, time, grid, cube, hit.cell, 0)
  is_between_crossings(ray, time, grid, cube, hit.cell, 1)
  is_between_crossings(ray, time, grid, cube, hit.cell, 2)
}

// A ray that's ever in a hit's cell is in it at one of the turns of its entry.
proof fn is_in_at_the_entry(ray: Ray, time: Instant, grid: Grid, cube: Cube, hit: Hit) {
  require is_in(ray, time, grid, cube),
    grid.is_box_of(hit.cell, cube),
    is_entry(hit.entry, ray, hit.cell)

  spec entry = entry_before(time, hit.entry)

  claim is_in(ray, entry, grid, cube)

  entry_is_earliest(ray, time, grid, cube, hit)
  prove entry.is_by(time) and is_going(ray, time)

  prove every axis in 0..3 { is_between_faces(ray, entry, grid, cube, axis) } by {
    spec (gap, speed) = (gap_to(hit.cell, ray, axis), ray.step[axis].abs())
    spec turns = turn_of(axis, ray.step[axis] < 0)
    is_between_crossings(ray, time, grid, cube, hit.cell, axis)
    is_between_crossings(ray, entry, grid, cube, hit.cell, axis)
    if speed > 0 {
      instants_keep_order(
        Instant { over: gap + grid.side(cube.level), under: speed, turns },
        entry,
        time,
      )
    }
  }
}

// The last turn of an entry that's not after some instant.
spec fn entry_before(time: Instant, entry: Fraction) -> Instant {
  is_then = entry.numerator * time.under == time.over * entry.denominator
  Instant {
    over: entry.numerator,
    under: entry.denominator,
    turns: if is_then { time.turns } else { 6 },
  }
}

proof fn instants_keep_order(a: Instant, b: Instant, c: Instant) {
  require a.under > 0, b.under > 0, c.under > 0

  claim if a.is_by(b) and b.is_by(c) { a.is_by(c) }
}

// A ray is stopped by the time that it's in any occupied cube.
proof fn is_stopped_by(answer: Hit?, tree: Tree, grid: Grid, ray: Ray, cube: Cube, time: Instant) {
  require is_first_hit(answer, tree, grid, cube.level, ray),
    tree.has(cube),
    is_in(ray, time, grid, cube)

  claim is_hit_by(answer, time.over, time.under)

  if answer is some(hit) {
    prove every first: Cube {
      every then: Instant {
        if first.level == cube.level
            and grid.is_box_of(hit.cell, first)
            and is_in(ray, then, grid, first)
            and is_alone_until(then, first, tree, grid, ray) {
          is_hit_by(hit, time.over, time.under)
        }
      }
    } by {
      if first == cube {
        entry_is_earliest(ray, time, grid, cube, hit)
      } else {
        // It was in the hit's cell before it was in any other occupied one.
        prove not time.is_by(then)
      }
    }
  }
}

pub proof fn coarser_hit_is_no_later(
  fine: Hit?,
  coarse: Hit?,
  grid: Grid,
  lower: Int,
  upper: Int,
  ray: Ray,
) {
  claim every tree: Tree {
    if 0 <= lower <= upper <= tree.depth
        and is_first_hit(fine, tree, grid, lower, ray)
        and is_first_hit(coarse, tree, grid, upper, ray) {
      is_no_later(coarse, fine)
    }
  } by {
    ancestor_stops_a_ray(fine, coarse, tree, grid, lower, upper, ray)
  }
}

proof fn ancestor_stops_a_ray(
  fine: Hit?,
  coarse: Hit?,
  tree: Tree,
  grid: Grid,
  lower: Int,
  upper: Int,
  ray: Ray,
) {
  require 0 <= lower <= upper <= tree.depth
  require is_first_hit(fine, tree, grid, lower, ray), is_first_hit(coarse, tree, grid, upper, ray)

  claim is_no_later(coarse, fine)

  if fine is some(hit) {
    prove every cube: Cube {
      every time: Instant {
        if cube.level == lower
            and tree.has(cube)
            and grid.is_box_of(hit.cell, cube)
            and is_in(ray, time, grid, cube) {
          is_hit_by(coarse, hit.entry.numerator, hit.entry.denominator)
        }
      }
    } by {
      spec entry = entry_before(time, hit.entry)
      is_in_at_the_entry(ray, time, grid, cube, hit)
      is_in_coarser_cubes_too(ray, entry, grid, cube, upper)
      trees.ancestors_are_occupied(tree, cube, upper)
      is_stopped_by(coarse, tree, grid, ray, cube.at_level(upper), entry)
    }
  }
}

// A line only gets nearer to its end, so no later cell is entered further away than the first.
pub proof fn first_hit_settles_the_margin(
  answer: Hit?,
  tree: Tree,
  grid: Grid,
  level: Int,
  ray: Ray,
  margin: Int,
) {
  require is_first_hit(answer, tree, grid, level, ray)

  claim is_open_until_near(tree, grid, level, ray, margin)
    == if answer is some(hit) {
      is_near_the_end(ray, hit.entry.numerator, hit.entry.denominator, margin)
    } else {
      true
    }

  if answer is some(hit) {
    if is_near_the_end(ray, hit.entry.numerator, hit.entry.denominator, margin) {
      prove every cube: Cube {
        every time: Instant {
          if cube.level == level and tree.has(cube) and is_in(ray, time, grid, cube) {
            is_near_the_end(ray, time.over, time.under, margin)
          }
        }
      } by {
        is_stopped_by(answer, tree, grid, ray, cube, time)
      }
    } else {
      prove every cube: Cube {
        every time: Instant {
          if cube.level == level
              and tree.has(cube)
              and grid.is_box_of(hit.cell, cube)
              and is_in(ray, time, grid, cube) {
            not is_open_until_near(tree, grid, level, ray, margin)
          }
        }
      } by {
        is_in_at_the_entry(ray, time, grid, cube, hit)
      }
    }
  }
}

pub proof fn finer_line_is_open_too(grid: Grid, lower: Int, upper: Int, ray: Ray, margin: Int) {
  claim every tree: Tree {
    if 0 <= lower <= upper <= tree.depth and is_open_until_near(tree, grid, upper, ray, margin) {
      is_open_until_near(tree, grid, lower, ray, margin)
    }
  } by {
    prove every cube: Cube {
      every time: Instant {
        if cube.level == lower and tree.has(cube) and is_in(ray, time, grid, cube) {
          is_near_the_end(ray, time.over, time.under, margin)
        }
      }
    } by {
      is_in_coarser_cubes_too(ray, time, grid, cube, upper)
      trees.ancestors_are_occupied(tree, cube, upper)
    }
  }
}
