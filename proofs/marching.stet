// Why the quick search for a ray can't pass over an occupied cell, and why it ends.

part of marching

spec fn spot_of(at: Triple) -> Spot { Spot { x: at[0], y: at[1], z: at[2] } }

spec fn is_under_way(times: Timetable, air: Airspace, course: Course) -> Bool {
  times.is_valid()
    and times.covers_the_scan()
    and times.level < air.level <= times.tree.depth
    and air.is_for(times.grid, times.tree)
    and course.is_for(times, air)
}

spec fn has_come_to(times: Timetable, air: Airspace, course: Course, spot: Spot) -> Bool {
  opaque
  air.size().has(spot) and times.has_come_to(air.cube_at(spot, course.falls))
}

spec fn time_left(times: Timetable, air: Airspace, course: Course, spot: Spot) -> Int {
  opaque

  claim result >= 0

  times.exit() - times.leave(air.cube_at(spot, course.falls))
}

spec fn start_of(course: Course) -> Int {
  max(max(0, course.near[0]), max(course.near[1], course.near[2]))
}

spec fn crossing(course: Course, spot: Spot, axis: Int) -> Int {
  require 0 <= axis < 3

  course.near[axis] + spot.along(axis) * course.spans[axis]
}

spec fn first_crossing(course: Course, spot: Spot) -> Int {
  min(crossing(course, spot, 0), min(crossing(course, spot, 1), crossing(course, spot, 2)))
}

// Whether this is the cell of the map that the ray is in at a time, or none once it has left.
spec fn is_cell_at(found: Triple?, course: Course, time: Int) -> Bool {
  opaque
  at = found else return time >= course.exit
  time < course.exit and every axis in 0..3 {
    0 <= time - crossing(course, spot_of(at), axis) < course.spans[axis]
  }
}

proof fn divides_a_gap(times: Timetable, air: Airspace, course: Course, axis: Int) {
  require is_under_way(times, air, course), 0 <= axis < 3

  spec behind = -course.gaps[axis] - course.falls[axis]

  claim air.by_side.is_for(air.side) and air.side >= 1
  claim if behind >= 0 {
    0 <= -course.near[axis] - behind / air.side * course.spans[axis] < course.spans[axis]
  }

  prove air.side == times.grid.side(air.level) and air.side >= 1 and times.has_pace(axis)
  spec (pace, index) = (times.pace.along(axis), behind / air.side)
  spec gap = course.gaps[axis] + index * air.side
  prove course.near[axis] == times.time_at(course.gaps[axis], axis)
    and course.spans[axis] == 6 * pace * air.side
  multiply_both_sides(course.spans[axis], 6 * pace * air.side, index)
  scaling_keeps_order(gap, 0, pace)
  scaling_keeps_order(gap + air.side, 0, pace)
}

proof fn divides_a_time(times: Timetable, air: Airspace, course: Course, cube: Cube, axis: Int) {
  require is_under_way(times, air, course), cube.level >= 0, 0 <= axis < 3

  spec span = times.span(0, axis)
  spec time = times.near(cube, axis) - course.near[axis]

  claim 2 <= span < 3 << 53 and span << air.level == course.spans[axis]
  claim if time >= 0 {
    course.gaps[axis] + time / span * times.grid.cell_size == times.gap(cube, axis)
  }

  spec (first, face) = (course.first_cube(air), axis + 3 * times.falls(axis))
  spec cells = cube.away_from(face) * (1 << cube.level) - first.away_from(face) * (1 << air.level)
  timetables.halves_a_cube(times, Cube.first(0), axis)

  multiply_both_sides(
    times.gap(cube, axis) - times.gap(first, axis),
    cells * times.grid.cell_size,
    6 * times.pace.along(axis),
  )
  prove time == cells * span
  if time >= 0 { division_is_unique(time, span, cells, 0) }
}

proof fn arrives(times: Timetable, air: Airspace, course: Course, time: Int) {
  require is_under_way(times, air, course), time >= 0, times.is_clear_before(min(time, course.exit))

  claim if is_cell_at(none, course, time) { times.is_clear_before(times.exit()) }
  claim every at: Triple {
    if is_cell_at(at, course, time) {
      has_come_to(times, air, course, spot_of(at))
        and time_left(times, air, course, spot_of(at)) < times.exit() - time
    }
  } by {
    spec cube = air.cube_at(spot_of(at), course.falls)
    courses.times_a_cell(times, air, course, spot_of(at))
    prove times.enter(cube) <= time < times.leave(cube)
  }
}

proof fn starts_across_the_map(times: Timetable, air: Airspace, course: Course) {
  require is_under_way(times, air, course)

  claim if is_cell_at(none, course, start_of(course)) or times.is_clear_before(times.exit()) {
    is_first_hit(none, times.tree, times.grid, times.level, times.ray)
  }

  claim every at: Triple {
    if is_cell_at(at, course, start_of(course)) { has_come_to(times, air, course, spot_of(at)) }
  }

  prove every cube: Cube {
    if times.is_target(cube) { start_of(course) <= times.enter(cube) }
  } by {
    courses.cube_is_on_the_map(air, times.grid, times.tree, course, cube)
    courses.times_a_cell(times, air, course, course.spot_of(air, cube))
    timetables.is_in_ancestors_too(times, cube, air.level)
  }

  arrives(times, air, course, start_of(course))
  if times.is_clear_before(times.exit()) { timetables.miss_is_right(times) }
}

proof fn crossings_keep_order(course: Course, a: Spot, b: Spot) {
  claim every axis in 0..3 {
    if a.along(axis) <= b.along(axis) {
      crossing(course, a, axis) <= crossing(course, b, axis)
    } else {
      crossing(course, a, axis) >= crossing(course, b, axis) + course.spans[axis]
    }
  }
}

proof fn crosses_empty_cells(
  times: Timetable,
  air: Airspace,
  course: Course,
  from: Spot,
  to: Spot,
) {
  require is_under_way(times, air, course), has_come_to(times, air, course, from)
  require air.is_empty(times.tree, course.falls, from, to)

  claim times.is_clear_before(min(first_crossing(course, to), course.exit))

  spec here = air.cube_at(from, course.falls)
  courses.times_a_cell(times, air, course, from)
  prove every cube: Cube {
    if times.is_target(cube) { first_crossing(course, to) <= times.enter(cube) }
  } by {
    spec spot = course.spot_of(air, cube)
    courses.cube_is_on_the_map(air, times.grid, times.tree, course, cube)
    courses.times_a_cell(times, air, course, spot)
    timetables.is_in_ancestors_too(times, cube, air.level)
    crossings_keep_order(course, from, spot)
    crossings_keep_order(course, to, spot)
    prove times.enter(here) <= times.enter(cube)
  }
}

proof fn moves_on(times: Timetable, air: Airspace, course: Course, from: Spot, to: Spot) {
  spec time = first_crossing(course, to)

  require is_under_way(times, air, course), has_come_to(times, air, course, from)
  require airspace.is_between(from, from, to), times.is_clear_before(min(time, course.exit))

  claim if is_cell_at(none, course, time) { times.is_clear_before(times.exit()) }
  claim every at: Triple {
    if is_cell_at(at, course, time) {
      has_come_to(times, air, course, spot_of(at))
        and time_left(times, air, course, spot_of(at)) < time_left(times, air, course, from)
    }
  }

  courses.times_a_cell(times, air, course, from)
  prove 0 < times.leave(air.cube_at(from, course.falls)) <= time
  arrives(times, air, course, time)
}

// The search below one cell of the map.
spec data Descent { times: Timetable, course: Course, root: Cube }

// A frame, and the cube that it's for.
spec data Open { frame: Frame, cube: Cube }

spec fn Descent.is_valid(self) -> Bool {
  @times.is_valid()
    and @times.level < @root.level <= @times.tree.depth
    and @course.exit == @times.exit()
    and every axis in 0..3 {
      @course.falls[axis] == @times.falls(axis)
        and @course.spans[axis] == @times.span(@root.level, axis)
    }
}

// The cube for a bit of `untried`.
spec fn Descent.cell_of(self, frame: Frame, cube: Cube, path: Int) -> Cube {
  @cell_in(cube, frame.halvings == 1, path)
}

spec fn Descent.cell_in(self, cube: Cube, is_odd: Bool, path: Int) -> Cube {
  opaque

  claim result.level == cube.level - if is_odd { 1 } else { 2 }

  @times.octant_of(if is_odd { cube } else { @times.octant_of(cube, path / 8) }, path % 8)
}

spec fn Descent.has_cell(self, frame: Frame, cube: Cube, path: Int) -> Bool {
  (frame.halvings != 1 or path < 8) and @times.tree.has(@cell_of(frame, cube, path))
}

// Whether a frame has its cube's times, and is an even number of levels above the view's.
spec fn Descent.fits(self, frame: Frame, cube: Cube) -> Bool {
  level = @root.level - frame.halvings
  frame.halvings >= 1
    and cube.level == level + min(frame.halvings, 2)
    and level >= @times.level
    and (level - @times.level) % 2 == 0
    and every axis in 0..3 { frame.near[axis] == @times.near(cube, axis) }
}

spec fn Descent.numbers(self, frame: Frame, cube: Cube, path: Int, first: Int) -> Bool {
  @times.tree.node_of(@cell_of(frame, cube, path))
    == first + ones_below(frame.occupied, @unmirrored(path))
}

spec fn Descent.unmirrored(self, path: Int) -> Int { path ^ (9 * @course.mirror()) }

// Whether a frame has just its cube's occupied cells, whose nodes are the children of `parent` on.
spec fn Descent.is_read(self, frame: Frame, cube: Cube, parent: Int) -> Bool {
  opaque
  @fits(frame, cube) and every path in 0..64 { @reads(frame, cube, parent, path) }
}

spec fn Descent.reads(self, frame: Frame, cube: Cube, parent: Int, path: Int) -> Bool {
  has_bit(frame.occupied, @unmirrored(path)) == @has_cell(frame, cube, path)
    and (not @has_cell(frame, cube, path)
      or @numbers(frame, cube, path, @times.tree.first_child(parent)))
}

// Whether a frame's untried cells are all occupied, and it can find their nodes.
spec fn Descent.is_kept(self, open: Open) -> Bool {
  opaque
  (frame, cube) = (open.frame, open.cube)
  is_last = frame.halvings == @root.level - @times.level
  @fits(frame, cube) and every path in 0..64 {
    if has_bit(frame.untried, path) {
      @has_cell(frame, cube, path) and (is_last or @numbers(frame, cube, path, frame.first))
    }
  }
}

// Whether the ray has come to a frame's cube, and can only be stopped there by an untried cell.
spec fn Descent.is_current(self, open: Open) -> Bool {
  opaque
  @times.has_come_to(open.cube) and every path in 0..64 { @is_accounted_for(open, path) }
}

spec fn Descent.is_accounted_for(self, open: Open, path: Int) -> Bool {
  cell = @cell_of(open.frame, open.cube, path)
  has_bit(open.frame.untried, path)
    or not @has_cell(open.frame, open.cube, path)
    or not @times.enters(cell)
    or @times.is_past(cell)
}

// Whether the search can go on from the stack, if it finds nothing in a cube.
spec fn Descent.goes_back(self, waiting: [Open], cube: Cube) -> Bool {
  opaque

  decreases waiting.size

  top = waiting.last() else return not @times.is_past(cube) or @times.is_past(@root)
  @is_kept(top)
    and top.frame.untried != 0
    and (not @times.is_past(cube) or @is_current(top))
    and @goes_back(waiting[..waiting.size - 1], top.cube)
}

spec fn is_stacked(waiting: [Open], stack: Stack, size: Int) -> Bool {
  size == waiting.size
    and size <= max_frames
    and every at in 0..size { stack[at] == waiting[at].frame }
}

spec fn pushed(waiting: [Open], open: Open) -> [Open] {
  if open.frame.untried == 0 { waiting } else { waiting + [open] }
}

spec fn Open.rest(self) -> Open {
  Open { ..self, frame: Frame { ..@frame, untried: masks.clear_first_set_bit(@frame.untried) } }
}

// These are loose bounds on the steps that are left, which show that the search ends.
spec fn work_for(level: Int) -> Int {
  opaque

  decreases max(level, 0)
  claim result >= 1

  if level <= 0 { 1 } else { 65 * work_for(level - 1) }
}

spec fn Open.work(self) -> Int {
  opaque

  claim result >= 0

  (64 - masks.first_set_bit(@frame.untried)) * work_for(@cube.level - 1)
}

spec fn work_in(waiting: [Open]) -> Int {
  opaque

  claim result >= 0

  top = waiting.last() else return 0
  work_in(waiting[..waiting.size - 1]) + top.work()
}

spec fn are_times_of(
  near: [Int; 3],
  enters: Bool,
  course: Course,
  outer: [Time; 3],
  halvings: Level,
  path: Int,
) -> Bool {
  opaque
  (x, y, z) =
    (course.spans[0] >> halvings, course.spans[1] >> halvings, course.spans[2] >> halvings)
  enter = max(max(0, near[0]), max(near[1], near[2]))
  0 <= path < 64
    and enters == (enter < min(min(course.exit, near[0] + x), min(near[1] + y, near[2] + z)))
    and every axis in 0..3 {
      near[axis] == outer[axis] + indexes[axis][path] * (course.spans[axis] >> halvings)
    }
}

proof fn mirrors_both_steps(path: Int, mirror: Int) {
  require 0 <= path < 64, 0 <= mirror < 8

  claim path ^ (9 * mirror) == 8 * ((path / 8) ^ mirror) + ((path % 8) ^ mirror) by bits
  claim 0 <= (path / 8) ^ mirror < 8 and 0 <= (path % 8) ^ mirror < 8 by bits
}

proof fn reads_a_brick(descent: Descent, frame: Frame, cube: Cube) {
  spec tree = descent.times.tree

  require descent.is_valid(), descent.fits(frame, cube), frame.halvings != 1
  require tree.is_brick_of(frame.occupied, tree.node_of(cube))

  claim descent.is_read(frame, cube, tree.first_child(tree.node_of(cube)))

  prove every path in 0..64 {
    descent.reads(frame, cube, tree.first_child(tree.node_of(cube)), path)
  } by {
    mirrors_both_steps(path, descent.course.mirror())
    prove descent.cell_of(frame, cube, path) == cube.grandchild(descent.unmirrored(path))
    trees.finds_grandchild(tree, cube, frame.occupied, descent.unmirrored(path))
  }
}

proof fn reads_an_odd_root(descent: Descent, frame: Frame) {
  spec (tree, cube, mirror) = (descent.times.tree, descent.root, descent.course.mirror())

  require descent.is_valid(), descent.fits(frame, cube), frame.halvings == 1
  require frame.occupied == u64(tree.byte(tree.node_of(cube))) << (8 * mirror)

  claim descent.is_read(frame, cube, tree.node_of(cube))

  prove every path in 0..64 { descent.reads(frame, cube, tree.node_of(cube), path) } by {
    moves_a_byte(tree.byte(tree.node_of(cube)), frame.occupied, mirror, path)
    prove descent.cell_of(frame, cube, path) == cube.child((path % 8) ^ mirror)
    trees.finds_child(tree, cube, (path % 8) ^ mirror)
  }
}

proof fn moves_a_byte(byte: u8, brick: u64, mirror: Int, path: Int) {
  require 0 <= mirror < 8, 0 <= path < 64, brick == u64(byte) << (8 * mirror)

  spec (bit, octant) = (path ^ (9 * mirror), (path % 8) ^ mirror)

  claim has_bit(brick, bit) == (path < 8 and has_bit(byte, octant))
  claim if path < 8 { ones_below(brick, bit) == ones_below(byte, octant) }

  spec moved = u64(byte) <<% (8 * mirror)
  prove if path < 8 {
    (moved & ((u64(1) << bit) - 1)).count_ones()
      == (u64(byte) & ((u64(1) << octant) - 1)).count_ones()
  } by bits

  bits.mask_counts_ones(moved, bit)
}

proof fn halves_a_span(descent: Descent, halvings: Level, axis: Int) {
  require descent.is_valid(), halvings <= descent.root.level, 0 <= axis < 3

  spec span = descent.times.span(descent.root.level - halvings, axis)

  claim descent.course.spans[axis] == span << halvings
    and descent.course.spans[axis] >> halvings == span

  spec (times, level) = (descent.times, descent.root.level)
  sides_double(times.grid, level - halvings, level)
  prove times.span(level, axis) == span << halvings
}

proof fn times_a_part(descent: Descent, frame: Frame, cube: Cube, path: Int) {
  require descent.is_valid(),
    descent.fits(frame, cube),
    0 <= path < if frame.halvings == 1 { 8 } else { 64 }

  spec (times, cell) = (descent.times, descent.cell_of(frame, cube, path))

  claim times.leave(cell) <= times.leave(cube)
  claim every axis in 0..3 {
    span = descent.course.spans[axis] >> frame.halvings
    span == times.span(cell.level, axis)
      and span << frame.halvings == descent.course.spans[axis]
      and times.near(cell, axis) == frame.near[axis] + indexes[axis][path] * span
  } by {
    halves_a_span(descent, frame.halvings, axis)
  }

  spec outer = if frame.halvings == 1 { cube } else { times.octant_of(cube, path / 8) }
  prove cell == times.octant_of(outer, path % 8)
  timetables.times_an_octant(times, cube, path / 8)
  timetables.times_an_octant(times, outer, path % 8)
  prove every axis in 0..3 {
    times.near(cell, axis) == frame.near[axis] + indexes[axis][path] * times.span(cell.level, axis)
  } by {
    prove indexes[axis][path] == 2 * (((path / 8) >> axis) & 1) + (((path % 8) >> axis) & 1)
  }
}

proof fn opens_a_frame(
  descent: Descent,
  unopened: Frame,
  open: Open,
  parent: Int,
  turned: u64,
  picked: u64,
) {
  spec (times, frame, cube) = (descent.times, open.frame, open.cube)
  spec near = [Int(frame.near[0]), Int(frame.near[1]), Int(frame.near[2])]

  require descent.is_valid(), descent.is_read(unopened, cube, parent), times.has_come_to(cube)
  require frame == Frame { ..unopened, untried: turned & picked, first: frame.first }
  require if frame.untried != 0 and frame.halvings < descent.root.level - times.level {
    frame.first == times.tree.first_child(parent)
  }

  require every path in 0..64 {
    has_bit(turned, path) == has_bit(frame.occupied, descent.unmirrored(path))
  }

  require every path in 0..64 {
    if passes_through(descent.course.spans, near, frame.halvings, path) { has_bit(picked, path) }
  }

  claim descent.is_kept(open) and descent.is_current(open)
  claim open.work() < work_for(cube.level)

  prove every path in 0..64 { descent.reads(frame, cube, parent, path) }

  prove every path in 0..64 { descent.is_accounted_for(open, path) } by {
    times_a_part(descent, frame, cube, path)
    prove passes_through(descent.course.spans, near, frame.halvings, path)
  }
}

// A later cell of a brick is further along some axis, so the ray can't be in it any sooner.
proof fn cells_are_met_in_order(
  descent: Descent,
  frame: Frame,
  cube: Cube,
  earlier: Int,
  later: Int,
) {
  require descent.is_valid(), descent.fits(frame, cube)
  require 0 <= earlier < later < if frame.halvings == 1 { 8 } else { 64 }

  spec (a, b) = (descent.cell_of(frame, cube, earlier), descent.cell_of(frame, cube, later))

  claim descent.times.leave(a) <= descent.times.enter(b)

  spec axis = if indexes[0][earlier] < indexes[0][later] {
    0
  } else if indexes[1][earlier] < indexes[1][later] {
    1
  } else {
    2
  }

  bricks.indexes_follow_paths(earlier)
  bricks.indexes_follow_paths(later)
  times_a_part(descent, frame, cube, earlier)
  times_a_part(descent, frame, cube, later)
  scaling_keeps_order(
    indexes[axis][earlier],
    indexes[axis][later],
    descent.course.spans[axis] >> frame.halvings,
  )
}

// Which of a frame's cells holds a smaller cube.
spec fn Descent.path_of(self, open: Open, inner: Cube) -> Int {
  opaque

  claim 0 <= result < 64

  first = inner.at_level(open.cube.level - 1).octant() ^ @times.mirror()
  if open.frame.halvings == 1 { return first }
  8 * first + (inner.at_level(open.cube.level - 2).octant() ^ @times.mirror())
}

proof fn is_an_octant(times: Timetable, cube: Cube) {
  spec number = cube.octant() ^ times.mirror()

  claim 0 <= number < 8 and times.octant_of(cube.parent(), number) == cube

  prove number ^ times.mirror() == cube.octant()
}

proof fn target_is_in_an_untried_cell(descent: Descent, open: Open, target: Cube) {
  spec (times, frame, cube) = (descent.times, open.frame, open.cube)

  require descent.is_valid(), descent.is_kept(open), descent.is_current(open)
  require times.is_target(target), times.enter(target) < times.leave(cube)

  spec path = descent.path_of(open, target)
  spec cell = descent.cell_of(frame, cube, path)

  claim has_bit(frame.untried, path) and descent.has_cell(frame, cube, path)
  claim times.enter(cell) <= times.enter(target)

  prove descent.fits(frame, cube) and times.has_come_to(cube)
  timetables.is_entered_inside(times, target, cube)
  prove cube.holds(target)
  is_an_octant(times, target.at_level(cube.level - 1))
  is_an_octant(times, target.at_level(cube.level - 2))
  prove cell == target.at_level(cell.level) and (frame.halvings != 1 or path < 8)
  timetables.is_in_ancestors_too(times, target, cell.level)
  trees.ancestors_are_occupied(times.tree, target, cell.level)
  prove descent.is_accounted_for(open, path) and not times.is_past(cell)
}

proof fn empty_frame_is_past(descent: Descent, open: Open) {
  require descent.is_valid(),
    descent.is_kept(open),
    descent.is_current(open),
    open.frame.untried == 0

  spec times = descent.times

  claim times.is_past(open.cube)

  prove every target: Cube {
    if times.is_target(target) { times.leave(open.cube) <= times.enter(target) }
  } by {
    target_is_in_an_untried_cell(descent, open, target)
  }
}

proof fn finishes_a_frame(descent: Descent, open: Open, waiting: [Open]) {
  require descent.is_valid(),
    descent.is_kept(open),
    descent.is_current(open),
    open.frame.untried == 0
  require descent.goes_back(waiting, open.cube)

  claim if waiting.last() is some(top) {
    descent.is_kept(top)
      and descent.is_current(top)
      and top.frame.untried != 0
      and descent.goes_back(waiting[..waiting.size - 1], top.cube)
      and work_in(waiting) == work_in(waiting[..waiting.size - 1]) + top.work()
  } else {
    descent.times.is_past(descent.root)
  }

  empty_frame_is_past(descent, open)
}

proof fn takes_a_cell(descent: Descent, open: Open) {
  spec (times, frame, cube) = (descent.times, open.frame, open.cube)

  require descent.is_valid(), descent.is_kept(open), descent.is_current(open), frame.untried != 0

  spec next = masks.first_set_bit(frame.untried)
  spec cell = descent.cell_of(frame, cube, next)

  claim descent.fits(frame, cube) and times.tree.has(cell) and 0 <= descent.unmirrored(next) < 64
  claim cell.level == times.level or descent.numbers(frame, cube, next, frame.first)
  claim descent.is_kept(open.rest()) and open.rest().work() + work_for(cell.level) <= open.work()
  claim if not times.enters(cell) or times.is_past(cell) { descent.is_current(open.rest()) }
  claim if times.enters(cell) { times.has_come_to(cell) }
  claim every near: [Int; 3] {
    every enters: Bool {
      if are_times_of(near, enters, descent.course, frame.near, frame.halvings, next) {
        enters == times.enters(cell) and every axis in 0..3 { near[axis] == times.near(cell, axis) }
      }
    }
  }

  times_a_part(descent, frame, cube, next)
  bits.takes_a_bit(frame.untried, frame.untried)
  scaling_keeps_order(
    64 - masks.first_set_bit(open.rest().frame.untried),
    64 - next,
    work_for(cube.level - 1),
  )
  if not times.enters(cell) or times.is_past(cell) {
    prove every path in 0..64 { descent.is_accounted_for(open.rest(), path) }
  }

  if times.enters(cell) {
    prove every target: Cube {
      if times.is_target(target) { times.enter(cell) <= times.enter(target) }
    } by {
      target_is_in_an_untried_cell(descent, open, target)
      cells_are_met_in_order(descent, frame, cube, next, descent.path_of(open, target))
    }
  }
}

proof fn goes_down(descent: Descent, open: Open, waiting: [Open]) {
  require descent.is_valid(),
    descent.is_kept(open),
    descent.is_current(open),
    open.frame.untried != 0
  require descent.goes_back(waiting, open.cube)

  spec cell = descent.cell_of(open.frame, open.cube, masks.first_set_bit(open.frame.untried))
  spec longer = pushed(waiting, open.rest())

  claim descent.goes_back(longer, cell)
  claim work_in(longer) + work_for(cell.level) <= work_in(waiting) + open.work()

  takes_a_cell(descent, open)
  if open.rest().frame.untried == 0 {
    if descent.times.is_past(cell) { empty_frame_is_past(descent, open.rest()) }
  }
}
