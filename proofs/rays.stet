// Why the plain search for a ray finds the first occupied cell.

part of rays

// The times that `schedule` works out.
spec fn timetable(tree: Tree, grid: Grid, level: Int, ray: Ray) -> Timetable {
  pace = PerAxis { x: pace_of(grid, ray, 0), y: pace_of(grid, ray, 1), z: pace_of(grid, ray, 2) }
  reach = PerAxis {
    x: reach_of(grid, ray, 0),
    y: reach_of(grid, ray, 1),
    z: reach_of(grid, ray, 2),
  }

  Timetable { tree, grid, level, ray, pace, reach }
}

spec fn reach_of(grid: Grid, ray: Ray, axis: Int) -> Int {
  require 0 <= axis < 3

  ahead = grid.origin.along(axis) - ray.start.along(axis)
  if ray.step[axis] < 0 { -ahead } else { ahead + grid.side(grid.depth) }
}

spec fn pace_of(grid: Grid, ray: Ray, axis: Int) -> Int {
  opaque
  farthest =
    max(max(reach_of(grid, ray, 0), reach_of(grid, ray, 1)), max(reach_of(grid, ray, 2), 1))
  fastest = max(speed_of(ray, 0), max(speed_of(ray, 1), speed_of(ray, 2)))
  if step_of(ray, axis) == 0 {
    (farthest + 1) * fastest
  } else {
    timetables.other_speeds(ray, axis)
  }
}

spec fn are_spans<Time: Number + Whole>(spans: [Time; 3], times: Timetable, level: Int) -> Bool {
  every axis in 0..3 { spans[axis].value() == times.span(level, axis) }
}

spec fn is_passage<Time: Number + Whole>(
  passage: Passage<Time>,
  times: Timetable,
  cube: Cube,
) -> Bool {
  passage.enter.value() == times.enter(cube)
    and passage.exit.value() == times.leave(cube)
    and every axis in 0..3 { passage.near[axis].value() == times.near(cube, axis) }
}

// Whether a search found the first cell, or showed that there's none before some time.
spec fn is_outcome(found: u64?, times: Timetable, end: Int) -> Bool {
  if found is some(path) {
    times.is_first(cube_at(path, times.level))
  } else {
    times.is_clear_before(end)
  }
}

spec fn is_worth_trying(times: Timetable, cube: Cube, number: Int) -> Bool {
  times.tree.has(times.octant_of(cube, number)) and times.enters(times.octant_of(cube, number))
}

spec fn passes_through<Time: Number>(
  middle: [Time; 3],
  enter: Time,
  exit: Time,
  octant: Int,
) -> Bool {
  every axis in 0..3 {
    if (octant >> axis) & 1 == 0 {
      enter < middle[axis]
    } else {
      middle[axis] < exit
        and every other in 0..3 { (octant >> other) & 1 == 1 or middle[axis] < middle[other] }
    }
  }
}

proof fn timetable_is_valid(tree: Tree, grid: Grid, level: Int, ray: Ray) {
  require tree.is_whole(), tree.depth == grid.depth, 0 <= level <= grid.depth, ray.ends_or_moves()

  spec times = timetable(tree, grid, level, ray)

  claim times.is_valid() and times.covers_the_scan()

  spec farthest = max(max(times.reach.x, times.reach.y), max(times.reach.z, 1))
  timetables.sets_the_paces(
    times,
    farthest + 1,
    max(speed_of(ray, 0), max(speed_of(ray, 1), speed_of(ray, 2))),
  )
  prove every cube: Cube {
    if cube.level == level and tree.has(cube) { times.reaches_past(cube) }
  } by {
    trees.is_in_the_grid(tree, cube)
    faces_are_inside(grid, cube, 0)
    faces_are_inside(grid, cube, 1)
    faces_are_inside(grid, cube, 2)
  }
}

proof fn schedules_an_axis(times: Timetable, grid: Grid, ray: Ray, axis: Int) {
  require times == timetable(times.tree, grid, times.level, ray), 0 <= axis < 3

  spec (cube, per_unit) = (Cube.first(grid.depth), 6 * times.pace.along(axis))

  claim times.near(cube, axis) == per_unit * gap_to(grid.bounds(), ray, axis) + times.tick(axis)
  claim times.span(0, axis) == per_unit * grid.cell_size
  claim times.span(grid.depth, axis) == per_unit * grid.side(grid.depth)
  claim times.far(cube, axis) == times.last(axis)
}

proof fn root_holds_every_target(times: Timetable) {
  require times.is_valid()

  spec whole = Cube.first(times.tree.depth)

  claim times.is_clear_before(times.enter(whole))
  claim if times.tree.byte(top) == 0 or not times.enters(whole) or times.is_past(whole) {
    times.is_clear_before(times.exit())
  }

  prove every cube: Cube {
    if times.is_target(cube) {
      times.tree.byte(top) != 0 and times.enter(whole) <= times.enter(cube) < times.leave(whole)
    }
  } by {
    trees.is_in_the_grid(times.tree, cube)
    timetables.is_in_ancestors_too(times, cube, times.tree.depth)
  }
}

proof fn mirrors_a_byte(byte: u8, mirror: Octant, octant: Octant) {
  claim has_bit(mirrored[mirror * 256 + byte], octant) == has_bit(byte, octant ^ mirror)
}

// Once the octants before one have been tried, nothing can be hit before it. Number 8 stands for
// whatever comes after the cube.
proof fn comes_to_an_octant(times: Timetable, cube: Cube, next: Int) {
  require times.is_valid(),
    times.level < cube.level <= times.tree.depth,
    times.has_come_to(cube),
    0 <= next <= 8
  require every tried in 0..next {
    not is_worth_trying(times, cube, tried) or times.is_past(times.octant_of(cube, tried))
  }

  require next == 8 or times.enters(times.octant_of(cube, next))

  spec time = if next == 8 { times.leave(cube) } else { times.enter(times.octant_of(cube, next)) }

  claim times.is_clear_before(time)

  if next < 8 { timetables.times_an_octant(times, cube, next) }
  prove every cell: Cube {
    if times.is_target(cell) { time <= times.enter(cell) }
  } by {
    spec part = cell.at_level(cube.level - 1)
    spec number = part.octant() ^ times.mirror()
    timetables.is_entered_inside(times, cell, cube)
    prove 0 <= number < 8 and number ^ times.mirror() == part.octant()
    prove times.octant_of(cube, number) == part
    timetables.is_in_ancestors_too(times, cell, part.level)
    trees.ancestors_are_occupied(times.tree, cell, part.level)
    prove is_worth_trying(times, cube, number) and not times.is_past(part)
    prove number > next
    prove any axis in 0..3 { (number >> axis) & 1 == 1 and (next >> axis) & 1 == 0 }
    timetables.times_an_octant(times, cube, number)
  }
}
