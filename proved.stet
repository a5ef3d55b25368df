// The harms that must never happen, as a conservator would put them, with only the calls that a
// user has. Most of the functions scan any points, save the scan, load it again and ask one
// question.

import ./cubes { Way }
import ./grid {
  cube_holds_its_points, faces_are_inside, is_inside_with_its_cube, lined_up_cells_nest,
  rounded_grids_line_up,
}
import ./sights { Ray }
import ./sweeps { Leg }
import ./timetables { Instant, at_the_point, is_no_later }
import ./tomb_octree {
  Builder, Bump, Coordinate, Crate, Cuboid, Direction, Grid, Hit, Octree, Point, Square, Vector,
}
import ./volumes { is_a_unit_cube, leg_count, leg_of, misses_until }

// Two batches stand for any number.
fn scanned_and_reloaded(grid: Grid, first: [Point], second: [Point]) -> Octree {
  claim succeeds == every point in first + second { grid.bounds().contains(point) }
  claim if succeeds { result.grid == grid }
  claim if succeeds {
    every level in 0..grid.depth + 1 {
      every point: Point {
        result.occupies(point, level)
          == any other in first + second { grid.share_a_cell(point, other, level) }
      }
    }
  }

  var builder = Builder(grid)
  builder.add(first)
  builder.add(second)
  Octree.from_bytes(builder.finish().to_bytes())
}

pub fn no_level_loses_a_point(
  grid: Grid,
  first: [Point],
  second: [Point],
  level: Int,
  point: Point,
) -> Bool {
  claim if succeeds and (first + second).has(point) { result }

  tree = scanned_and_reloaded(grid, first, second)
  tree.view(level).is_occupied(point)
}

pub fn clear_box_holds_no_point(
  grid: Grid,
  first: [Point],
  second: [Point],
  level: Int,
  box: Cuboid,
) -> Bool {
  claim if succeeds and result {
    every point in first + second { not box.contains(point) }
  }

  tree = scanned_and_reloaded(grid, first, second)
  view = tree.view(level)
  prove every point in first + second { view.occupies(point) }
  view.is_clear(box)
}

pub fn nobody_sees_through_a_point(
  grid: Grid,
  first: [Point],
  second: [Point],
  level: Int,
  start: Point,
  end: Point,
) -> Bool {
  claim if succeeds and result {
    every point in first + second { not lies_between(point, start, end) }
  }

  tree = scanned_and_reloaded(grid, first, second)
  view = tree.view(level)
  spec ray = Ray {
    start,
    step: [end.x - start.x, end.y - start.y, end.z - start.z],
    is_endless: false,
  }

  prove every point in first + second {
    every part: Instant {
      if is_part_way(point, part, start, end) {
        view.occupies(point) and timetables.is_in(ray, part, grid, grid.cube_at(point, level))
      }
    }
  } by {
    timetables.is_in_the_cube_of_a_point(ray, part, grid, point, level)
  }

  view.sight_line(start, end) is none
}

spec fn lies_between(point: Point, start: Point, end: Point) -> Bool {
  any part: Instant { is_part_way(point, part, start, end) }
}

spec fn is_part_way(point: Point, part: Instant, start: Point, end: Point) -> Bool {
  0 <= part.over <= part.under
    and part.under > 0
    and part.turns == at_the_point
    and (point.x - start.x) * part.under == (end.x - start.x) * part.over
    and (point.y - start.y) * part.under == (end.y - start.y) * part.over
    and (point.z - start.z) * part.under == (end.z - start.z) * part.over
}

pub fn no_ray_misses_a_point(
  grid: Grid,
  first: [Point],
  second: [Point],
  level: Int,
  start: Point,
  direction: Direction,
) -> Bool {
  claim if succeeds and result {
    every point in first + second {
      not any time: Instant { is_ahead(point, time, start, direction) }
    }
  }

  tree = scanned_and_reloaded(grid, first, second)
  view = tree.view(level)
  spec ray = Ray { start, step: [direction.x, direction.y, direction.z], is_endless: true }
  prove every point in first + second {
    every time: Instant {
      if is_ahead(point, time, start, direction) {
        view.occupies(point) and timetables.is_in(ray, time, grid, grid.cube_at(point, level))
      }
    }
  } by {
    timetables.is_in_the_cube_of_a_point(ray, time, grid, point, level)
  }

  view.cast(start, direction) is none
}

spec fn is_ahead(point: Point, time: Instant, start: Point, direction: Direction) -> Bool {
  time.over >= 0
    and time.under > 0
    and time.turns == at_the_point
    and (point.x - start.x) * time.under == direction.x * time.over
    and (point.y - start.y) * time.under == direction.y * time.over
    and (point.z - start.z) * time.under == direction.z * time.over
}

// A sight line is only open if there's a way between its ends, from cell to cell through faces,
// that meets no scanned point's cell.
pub fn nobody_sees_through_a_wall(
  grid: Grid,
  first: [Point],
  second: [Point],
  level: Int,
  start: Point,
  end: Point,
) -> Bool {
  claim if succeeds and result {
    any way: Way {
      way.leads(grid.cube_at(start, level), grid.cube_at(end, level))
        and every point in first + second { not way.cubes.has(grid.cube_at(point, level)) }
    }
  }

  tree = scanned_and_reloaded(grid, first, second)
  view = tree.view(level)
  is_open = view.sight_line(start, end) is none
  spec way = timetables.way_between(start, end, grid, level)
  proof timetables.line_goes_through_faces(start, end, grid, level)
  prove every point in first + second {
    not (is_open and way.cubes.has(grid.cube_at(point, level)))
  }

  is_open
}

pub fn sight_goes_both_ways(tree: Octree, level: Int, a: Point, b: Point) -> Bool {
  claim if succeeds { result }

  view = tree.view(level)
  (there, back) = (view.sight_line(a, b), view.sight_line(b, a))
  proof timetables.blocked_line_is_blocked_backward(there, a, b, tree.grid, level)
  proof timetables.blocked_line_is_blocked_backward(back, b, a, tree.grid, level)
  (there is none) == (back is none)
}

// Returns the finer view's answer, and then the coarser one's.
pub fn coarser_view_stops_a_ray_no_later(
  tree: Octree,
  fine: Int,
  coarse: Int,
  start: Point,
  direction: Direction,
) -> (Hit?, Hit?) {
  claim if succeeds and fine <= coarse { is_no_later(result.1, result.0) }

  answers = (tree.view(fine).cast(start, direction), tree.view(coarse).cast(start, direction))
  spec ray = Ray { start, step: [direction.x, direction.y, direction.z], is_endless: true }
  proof timetables.coarser_hit_is_no_later(answers.0, answers.1, tree.grid, fine, coarse, ray)
  answers
}

pub fn coarser_view_stops_a_line_no_later(
  tree: Octree,
  fine: Int,
  coarse: Int,
  start: Point,
  end: Point,
) -> (Hit?, Hit?) {
  claim if succeeds and fine <= coarse { is_no_later(result.1, result.0) }

  answers = (tree.view(fine).sight_line(start, end), tree.view(coarse).sight_line(start, end))
  spec ray = timetables.line_between(start, end)
  proof timetables.coarser_hit_is_no_later(answers.0, answers.1, tree.grid, fine, coarse, ray)
  answers
}

pub fn coarser_view_hides_a_spot_too(
  tree: Octree,
  fine: Int,
  coarse: Int,
  eye: Point,
  spot: Point,
  margin: Int,
) -> Bool {
  claim if succeeds and fine <= coarse { result }

  finer = tree.view(fine).what_hides(eye, spot, margin)
  coarser = tree.view(coarse).what_hides(eye, spot, margin)
  spec line = timetables.line_between(eye, spot)
  proof timetables.finer_line_is_open_too(tree.grid, fine, coarse, line, margin)
  finer is none or coarser is not none
}

// A scanned point stands for the cube of one unit that has it as its low corner.
pub fn no_crate_passes_through_a_point(
  grid: Grid,
  first: [Point],
  second: [Point],
  level: Int,
  crate: Crate,
  route: [Point],
) -> Bool {
  claim if succeeds and result {
    every speck: Cuboid {
      every number in 0..leg_count(route) {
        if (first + second).has(speck.low) and is_a_unit_cube(speck) {
          misses_until(crate, leg_of(route, number), none, speck)
        }
      }
    }
  }

  tree = scanned_and_reloaded(grid, first, second)
  view = tree.view(level)
  is_clear = view.carry(crate, route) is none
  prove every speck: Cuboid {
    every number in 0..leg_count(route) {
      if is_clear and (first + second).has(speck.low) and is_a_unit_cube(speck) {
        misses_until(crate, leg_of(route, number), none, speck)
      }
    }
  } by {
    volumes.misses_what_cells_hold(view.cells(), crate, leg_of(route, number), none, speck)
  }

  is_clear
}

// Returns the finer view's answer, and then the coarser one's.
pub fn coarser_view_stops_a_crate_no_later(
  tree: Octree,
  fine: Int,
  coarse: Int,
  crate: Crate,
  route: [Point],
) -> (Bump?, Bump?) {
  claim if succeeds and fine <= coarse and result.0 is some(late) {
    result.1 is some(early)
      and (early.leg < late.leg
        or (early.leg == late.leg and volumes.is_no_later(early.entry, late.entry)))
  }

  (finer, coarser) = (tree.view(fine), tree.view(coarse))
  answers = (finer.carry(crate, route), coarser.carry(crate, route))
  proof if fine <= coarse and answers.0 is some(bump) {
    volumes.coarser_cells_are_bumped_too(
      finer.cells(),
      coarser.cells(),
      crate,
      leg_of(route, bump.leg),
      bump,
    )
  }

  answers
}

pub fn coarser_view_blocks_a_standing_crate_too(
  tree: Octree,
  fine: Int,
  coarse: Int,
  crate: Crate,
  anchor: Point,
) -> Bool {
  claim if succeeds and fine <= coarse { result }

  (finer, coarser) = (tree.view(fine), tree.view(coarse))
  obstacle = finer.crate_obstacle(crate, anchor)
  is_clear = coarser.crate_is_clear(crate, anchor)
  proof if fine <= coarse and is_clear and obstacle is some(cell) {
    volumes.standing_is_a_leg(crate, anchor)
    volumes.misses_finer_cells(
      finer.cells(),
      coarser.cells(),
      crate,
      Leg.standing(anchor),
      none,
      cell,
    )
  }

  obstacle is none or not is_clear
}

pub fn plan_shows_every_point_at_its_height(
  grid: Grid,
  first: [Point],
  second: [Point],
  level: Int,
  point: Point,
) -> Bool {
  claim if succeeds and (first + second).has(point) { result }

  tree = scanned_and_reloaded(grid, first, second)
  view = tree.view(level)
  plan = view.cross_section(:z, point.z)

  // The square is the one at the low corner of the point's cell.
  proof if (first + second).has(point) {
    spec cube = grid.cube_at(point, level)
    is_inside_with_its_cube(grid, point, level)
    faces_are_inside(grid, cube, 0)
    faces_are_inside(grid, cube, 1)
    cube_holds_its_points(grid, point, cube, 0)
    cube_holds_its_points(grid, point, cube, 1)
    prove view.occupies(point)
    prove plan.squares.has(Square { across: grid.face(cube, 0), up: grid.face(cube, 1) })
  }

  plan.squares.any(
    square => 0 <= point.x - square.across < plan.side and 0 <= point.y - square.up < plan.side
  )
}

// Whatever the second day's grid is, a join loses no point and makes up no cell.
pub fn join_has_just_both_days_points(
  grid: Grid,
  monday: [Point],
  own_grid: Grid,
  tuesday: [Point],
) -> Octree {
  claim if succeeds { result.grid == grid }
  claim if succeeds {
    every level in 0..grid.depth + 1 {
      every point: Point {
        result.occupies(point, level)
          == any scanned in monday + tuesday { grid.share_a_cell(point, scanned, level) }
      }
    }
  }

  first = scanned_and_reloaded(grid, monday, [])
  second = scanned_and_reloaded(own_grid, tuesday, [])
  joined = first.join(second)
  proof join_follows_the_points(first, monday, second, tuesday)
  Octree.from_bytes(joined.to_bytes())
}

spec fn is_scan_of(tree: Octree, points: [Point]) -> Bool {
  every level in 0..tree.grid.depth + 1 {
    every point: Point {
      tree.occupies(point, level)
        == any scanned in points { tree.grid.share_a_cell(point, scanned, level) }
    }
  }
}

proof fn join_follows_the_points(first: Octree, monday: [Point], second: Octree, tuesday: [Point]) {
  spec grid = first.grid

  require is_scan_of(first, monday), is_scan_of(second, tuesday)
  require every point: Point {
    if second.occupies(point, 0) {
      first.occupies(point, 0) or second.has_a_cell_within(grid, point)
    }
  }

  claim every level in 0..grid.depth + 1 {
    every point: Point {
      (first.occupies(point, level) or second.reaches_into(grid, point, level))
        == any scanned in monday + tuesday { grid.share_a_cell(point, scanned, level) }
    }
  }

  prove every scanned in tuesday { second.occupies(scanned, 0) }
  prove every spot: Point {
    if second.occupies(spot, 0) {
      any scanned in monday + tuesday { grid.share_a_cell(spot, scanned, 0) }
    }
  }
}

pub fn scans_that_line_up_can_be_joined(first: Octree, second: Octree) -> Octree {
  spec is_inside = every point: Point {
    if second.occupies(point, 0) { first.grid.bounds().contains(point) }
  }

  claim if second.grid.lines_up_with(first.grid) { succeeds == is_inside }

  prove every point: Point {
    if second.grid.lines_up_with(first.grid) and first.grid.bounds().contains(point) {
      second.grid.nests_at(point, first.grid)
    }
  } by {
    lined_up_cells_nest(second.grid, first.grid, point)
  }

  joined = first.join(second)
  prove every point: Point {
    if second.occupies(point, 0) { first.grid.bounds().contains(point) }
  } by {
    tomb_octree.scan_is_inside_its_grid(joined, point)
  }

  joined
}

pub data Day { lowest: Point, highest: Point, cell_size: Int, points: List<Point> }

// Each day has a grid from its own corners, as in README.md. Returns their scans, and whether the
// second can be joined to the first.
pub fn days_with_any_corners_can_be_joined(monday: Day, tuesday: Day) -> (Octree, Octree, Bool) {
  claim if succeeds and monday.cell_size % tuesday.cell_size == 0 {
    result.2 == every point: Point {
      if result.1.occupies(point, 0) { result.0.grid.bounds().contains(point) }
    }
  }

  grid = Grid.lined_up(monday.lowest, monday.highest, monday.cell_size)
  own_grid = Grid.lined_up(tuesday.lowest, tuesday.highest, tuesday.cell_size)
  proof rounded_grids_line_up(own_grid, grid)
  first = scanned_and_reloaded(grid, monday.points, [])
  second = scanned_and_reloaded(own_grid, tuesday.points, [])
  _ = scans_that_line_up_can_be_joined(first, second) catch _ { return (first, second, false) }
  (first, second, true)
}

spec fn have_the_same_cells(a: Octree, b: Octree) -> Bool {
  a.grid == b.grid and every level in 0..a.grid.depth + 1 {
    every point: Point { a.occupies(point, level) == b.occupies(point, level) }
  }
}

pub fn joining_a_scan_to_itself_adds_nothing(tree: Octree) -> Octree {
  claim succeeds and have_the_same_cells(result, tree)

  prove every level in 0..tree.grid.depth + 1 {
    every point: Point {
      tree.occupies(point, level) == tree.reaches_into(tree.grid, point, level)
    }
  } by {
    tomb_octree.levels_follow_the_finest(tree, point, level)
  }

  tree.join(tree)
}

// Returns the scan after one join and after two, or none if the first join is refused.
pub fn joining_a_second_time_adds_nothing(first: Octree, second: Octree) -> (Octree, Octree)? {
  claim succeeds
  claim if succeeds and result is some(scans) { have_the_same_cells(scans.0, scans.1) }

  once = first.join(second) catch _ { return none }
  twice = once.join(second)
  (once, twice)
}

// These are the calls that take a number that nothing has checked, but for two. It's only tested
// that `what_hides` doesn't panic for any margin, and that `cross_section` doesn't for any plane.
pub fn no_number_from_outside_causes_a_crash(
  tree: Octree,
  x: Int,
  y: Int,
  z: Int,
  size: Int,
  heading: Direction,
  edges: [Vector; 3],
  bytes: [u8],
) {
  claim never panics

  _ = Direction.along(x, y, z)
  _ = tree.view(level: size) catch _ {}
  _ = Crate.measured(x, y, z, heading) catch _ {}
  _ = Crate.from_edges(Vector(x, y, z), edges) catch _ {}
  _ = Octree.from_bytes(bytes) catch _ {}
  corner =
    Point(Coordinate.of(x) else return, Coordinate.of(y) else return, Coordinate.of(z) else return)

  _ = Cuboid.between(tree.grid.origin, corner)
  _ = Grid.covering(tree.grid.origin, corner, cell_size: size) catch _ {}
  _ = Grid.lined_up(tree.grid.origin, corner, cell_size: size) catch _ {}
}
