// The quick way to find the first occupied cell along a ray. Its answers are those of rays.stet.
//
// The ray crosses the coarse map a clearing at a time. In each occupied cell of the map, it goes
// down the tree two levels at a time, trying the cells of each brick in the order that it meets
// them. A cell is only opened or hit if its exact times show that the ray enters it.

import masks
import ./airspace { Airspace }
import ./bits { ones_below }
import ./bricks { count_below, indexes, mirrored, mirrored_path }
import ./clearings { Spot, Triple }
import ./courses { Course, Time }
import ./cubes { Cube }
import ./divisors { Divisor }
import ./geometry { Offset }
import ./grid { Grid, Level, max_depth, sides_double }
import ./nodes { Nodes }
import ./rays
import ./shadows { Shadows, passes_through }
import ./sights { Hit, Ray }
import ./timetables { Timetable, is_first_hit }
import ./trees

part proofs/marching

internal simd fn first_hit(
  nodes: Nodes,
  air: Airspace,
  grid: Grid,
  level: Level,
  ray: Ray,
) -> Hit? {
  proved require nodes.depth == grid.depth, air.is_for(grid, nodes.tree()), ray.ends_or_moves()

  claim terminates
  claim is_first_hit(result, nodes.tree(), grid, level, ray)

  if level >= air.level { return rays.first_hit(nodes, grid, level, ray) }
  spec times = courses.timetable(nodes.tree(), grid, level, ray, air)
  course =
    Course.of(ray, air, proof_only(times)) else return rays.first_hit(nodes, grid, level, ray)
  proof courses.timetable_is_valid(times, air, course)
  march = March(course)
  proof starts_across_the_map(times, air, course)
  at = try march.next_occupied(air, try march.first_cell(air), proof_only(times))
  search_from(nodes, air, grid, level, ray, march, at, proof_only(times))
}

type March { course: Course, divisors: [Divisor; 3] }
  claim every axis in 0..3 { @divisors[axis].is_for(@course.spans[axis]) }

inline fn March.new(course: Course) -> March {
  claim result.course == course

  spans = course.spans
  March { course, divisors: [Divisor(spans[0]), Divisor(spans[1]), Divisor(spans[2])] }
}

// Returns the cell of the map that the ray starts in, or comes in by.
inline fn March.first_cell(self, air: Airspace) -> Triple? {
  claim every times: Timetable {
    if is_under_way(times, air, @course) { is_cell_at(result, @course, start_of(@course)) }
  } by {
    divides_a_gap(times, air, @course, 0)
    divides_a_gap(times, air, @course, 1)
    divides_a_gap(times, air, @course, 2)
  }

  course = @course
  enter = max(course.near[0], max(course.near[1], course.near[2]))
  if enter > 0 or course.exit <= 0 { return @cell_at(max(enter, 0)) }

  // This way doesn't have to wait for the ray's own divisors.
  [
    u8(air.by_side.divide(-course.gaps[0] - course.falls[0])),
    u8(air.by_side.divide(-course.gaps[1] - course.falls[1])),
    u8(air.by_side.divide(-course.gaps[2] - course.falls[2])),
  ]
}

// The ray has to be past the map's near faces at that time.
inline fn March.cell_at(self, time: Int) -> Triple? {
  claim is_cell_at(result, @course, time)

  if time >= @course.exit { return none }

  [
    u8(@divisors[0].divide(time - @course.near[0])),
    u8(@divisors[1].divide(time - @course.near[1])),
    u8(@divisors[2].divide(time - @course.near[2])),
  ]
}

// Returns the cell that the ray comes to as it first crosses one of three planes.
inline fn March.cell_beyond(self, x: u8, y: u8, z: u8) -> Triple? {
  claim is_cell_at(result, @course, first_crossing(@course, Spot { x, y, z }))

  times = @course.times_at(x, y, z)
  @cell_at(min(times[0], min(times[1], times[2])))
}

// Returns the first occupied cell of the map, from one that the ray is in.
inline fn March.next_occupied(
  self,
  air: Airspace,
  from: Triple,
  times: ProofOnly<Timetable>,
) -> Triple? {
  proved require is_under_way(times, air, @course), has_come_to(times, air, @course, spot_of(from))

  claim terminates
  claim if result is none { times.is_clear_before(times.exit()) }
  claim if result is some(at) {
    has_come_to(times, air, @course, spot_of(at))
      and times.tree.has(air.cube_at(spot_of(at), @course.falls))
      and time_left(times, air, @course, spot_of(at))
        <= time_left(times, air, @course, spot_of(from))
  }

  walk = air.walks[@course.mirror()]
  falls = @course.falls
  var x = from[0], y = from[1], z = from[2]
  loop {
    invariant has_come_to(times, air, @course, Spot { x, y, z })
    invariant time_left(times, air, @course, Spot { x, y, z })
      <= time_left(times, air, @course, spot_of(from))
    decreases time_left(times, air, @course, Spot { x, y, z })

    spec spot = Spot { x, y, z }
    proof airspace.reads_a_cell(air, times.grid, times.tree, spot, falls)
    kind = air.cells[walk.index_of(x, y, z)]
    if kind == clearings.occupied { return [x, y, z] }

    if kind == clearings.lone {
      (x, y, z) = (x + 1, y + 1, z + 1)
    } else {
      ends = air.clearings[kind].ends
      (x, y, z) = (ends[0][falls[0]], ends[1][falls[1]], ends[2][falls[2]])
    }

    proof crosses_empty_cells(times, air, @course, spot, Spot { x, y, z })
    proof moves_on(times, air, @course, spot, Spot { x, y, z })
    next = try @cell_beyond(x, y, z)
    (x, y, z) = (next[0], next[1], next[2])
  }
}

// Returns the first hit, starting with an occupied cell of the map.
simd fn search_from(
  nodes: Nodes,
  air: Airspace,
  grid: Grid,
  level: Level,
  ray: Ray,
  march: March,
  first: Triple,
  times: ProofOnly<Timetable>,
) -> Hit? {
  proved require times.tree == nodes.tree(),
    times.grid == grid,
    times.level == level,
    times.ray == ray
  proved require is_under_way(times, air, march.course),
    has_come_to(times, air, march.course, spot_of(first))
  proved require times.tree.has(air.cube_at(spot_of(first), march.course.falls))

  claim terminates
  claim is_first_hit(result, times.tree, grid, level, ray)

  course = march.course
  shadows = Shadows(course.spans)
  proof starts_across_the_map(times, air, course)
  var at = copy first, stack: Stack = [Frame {}; max_frames]
  loop {
    invariant has_come_to(times, air, course, spot_of(at))
    invariant times.tree.has(air.cube_at(spot_of(at), course.falls))
    decreases time_left(times, air, course, spot_of(at))

    spec cube = air.cube_at(spot_of(at), course.falls)
    proof courses.times_a_cell(times, air, course, spot_of(at))
    root = air.node_at(at, course.falls)
    near = course.times_at(at[0], at[1], at[2])
    if search(
      nodes,
      course,
      shadows,
      edit stack,
      root,
      near,
      air.level - level,
      times,
      proof_only(cube),
    ) is some(found) {
      var inset: [Offset; 3] = [0; 3]
      for axis in 0..3 {
        proof divides_a_time(times, air, course, found.cube, axis)
        by_cell = march.divisors[axis].finer(air.level)
        prove by_cell.is_for(times.span(0, axis))
        cells = by_cell.divide(found.near[axis] - course.near[axis])
        inset[axis] = Int(cells) * grid.cell_size
        prove course.gaps[axis] + inset[axis] == times.gap(found.cube, axis)
      }

      hit = course.hit(ray, found.near, inset, grid.cell_size << level, times, found.cube)
      proof timetables.hit_is_right(times, found.cube, hit)
      return hit
    }

    proof moves_on(times, air, course, spot_of(at), Spot {
      x: at[0] + 1,
      y: at[1] + 1,
      z: at[2] + 1,
    })

    at = try march.next_occupied(air, try march.cell_beyond(at[0] + 1, at[1] + 1, at[2] + 1), times)
  }
}

// A brick that's being searched.
data Frame {
  // Its occupied cells that are still to be tried, mirrored, and all of them, as the tree has them.
  untried: u64 = 0,
  occupied: u64 = 0,
  // The node for the first of its cells, and how many levels they are below the map's.
  first: Int = 0,
  halvings: Level = 0,
  near: [Time; 3] = [0; 3],
}

const max_frames = max_depth / 2 + 1

type Stack = [Frame; max_frames]

// The ray's times for the near faces of a cell.
data Found { near: [Int; 3], cube: ProofOnly<Cube> }

// Returns the first occupied cell that's this many levels below a cell of the map.
inline fn search(
  nodes: Nodes,
  course: Course,
  shadows: Shadows,
  edit stack: Stack,
  root: Int,
  root_near: [Int; 3],
  halvings: Int,
  times: ProofOnly<Timetable>,
  root_cube: ProofOnly<Cube>,
) -> Found? {
  spec descent = Descent { times, course, root: root_cube }

  proved require descent.is_valid(), times.tree == nodes.tree(), shadows.are_for(course.spans)
  proved require halvings == root_cube.level - times.level, root == times.tree.node_of(root_cube)
  proved require times.has_come_to(root_cube),
    every axis in 0..3 { root_near[axis] == times.near(root_cube, axis) }

  claim terminates
  claim if result is none { times.is_past(root_cube) }
  claim if result is some(found) {
    times.is_first(found.cube)
      and every axis in 0..3 { found.near[axis] == times.near(found.cube, axis) }
  }

  mirror = course.mirror()

  // `parent` is the first node whose bits are the frame's cells.
  var size = 0, parent = root
  var frame = Frame {
    halvings: 2 - (halvings & 1),
    near: [root_near[0], root_near[1], root_near[2]],
  }

  if frame.halvings == 1 {
    // There's an odd level, so the root is treated as one octant of a brick. It's put in the
    // byte that mirroring will move to the first.
    frame.occupied = u64(nodes.occupied_octants(root)) << (8 * mirror)
    proof reads_an_odd_root(descent, frame)
  } else {
    parent = nodes.first_child(root)
    frame.occupied = nodes.grandchildren(root, parent)
    proof reads_a_brick(descent, frame, root_cube)
  }

  // These are the frame's cube, and the frames on the stack with theirs.
  spec var cube: Cube = root_cube
  spec var waiting: [Open] = []
  loop {
    invariant descent.is_read(frame, cube, parent) and times.has_come_to(cube)
    invariant is_stacked(waiting, stack, size) and descent.goes_back(waiting, cube)
    decreases work_in(waiting) + work_for(cube.level)

    spec limit = work_in(waiting) + work_for(cube.level)
    spec unopened = frame
    picked = shadows.cells([frame.near[0], frame.near[1], frame.near[2]], frame.halvings)
    turned = mirrored(frame.occupied, mirror)
    frame.untried = turned & picked
    if frame.untried != 0 and frame.halvings < halvings {
      frame.first = nodes.first_child(parent)
      nodes.prefetch(frame.first, frame.occupied.count_ones(), frame.halvings + 2 < halvings)
    }

    proof opens_a_frame(descent, unopened, Open { frame, cube }, parent, turned, picked)
    var next = 0, near = [0; 3]
    spec var last = Open { frame, cube }
    loop {
      invariant descent.is_kept(Open { frame, cube }) and descent.is_current(Open { frame, cube })
      invariant is_stacked(waiting, stack, size) and descent.goes_back(waiting, cube)
      invariant work_in(waiting) + Open { frame, cube }.work() < limit
      decreases work_in(waiting) + Open { frame, cube }.work()

      if frame.untried == 0 {
        proof finishes_a_frame(descent, Open { frame, cube }, waiting)
        if size == 0 { return none }
        size -= 1
        frame = stack[size]
        spec cube = waiting[size].cube
        spec waiting = waiting[..size]
      }

      spec last = Open { frame, cube }
      next = masks.first_set_bit(frame.untried)
      frame.untried = masks.clear_first_set_bit(frame.untried)
      proof takes_a_cell(descent, last)
      if enters_cell(course, frame, next, edit near) { break }
    }

    spec cell = descent.cell_of(last.frame, cube, next)
    if frame.halvings == halvings { return Found { near, cube: proof_only(cell) } }
    proof goes_down(descent, last, waiting)
    stack[size] = frame
    size += Int(frame.untried != 0)
    spec waiting = pushed(waiting, Open { frame, cube })
    spec cube = cell

    // `next` is the cell's mirrored path, but the nodes are in the order of the true ones.
    node = frame.first + count_below(frame.occupied, mirrored_path(next, mirror))
    parent = nodes.first_child(node)
    frame.occupied = nodes.grandchildren(node, parent)
    frame.halvings += 2
    frame.near = [near[0], near[1], near[2]]
    proof reads_a_brick(descent, frame, cube)
  }
}

// Works out the ray's times for the near faces of one of a frame's cells, and whether it enters it.
inline fn enters_cell(course: Course, frame: Frame, path: Int, edit near: [Int; 3]) -> Bool {
  claim are_times_of(near, result, course, frame.near, frame.halvings, path)

  var enter = 0, exit: Int = course.exit
  for axis in 0..3 {
    span = course.spans[axis] >> frame.halvings
    near[axis] = frame.near[axis] + indexes[axis][path] * span
    enter = max(enter, near[axis])
    exit = min(exit, near[axis] + span)
  }

  enter < exit
}
