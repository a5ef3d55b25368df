// The quick way to find the first occupied cell along a ray. Its answers are those of rays.stet.
//
// The ray crosses the coarse map a clearing at a time. In each occupied cell of the map, it goes
// down the tree two levels at a time, trying the cells of each brick in the order that it meets
// them. A cell is only opened or hit if its exact times show that the ray enters it.

import masks
import ./airspace { Airspace }
import ./bricks { indexes, mirrored }
import ./clearings { Triple }
import ./courses { Course, Time }
import ./divisors { Divisor }
import ./grid { Grid, Level, max_depth }
import ./nodes { Nodes }
import ./rays { Hit, Offset, Ray }
import ./shadows { Shadows }

pub simd fn first_hit(nodes: Nodes, air: Airspace, grid: Grid, level: Level, ray: Ray) -> Hit? {
  proved require nodes.depth == grid.depth, ray.ends_or_moves()

  if level >= air.level { return rays.first_hit(nodes, grid, level, ray) }
  course = Course.of(ray, air) else return rays.first_hit(nodes, grid, level, ray)
  march = March(course)
  at = try march.next_occupied(air, try march.first_cell(air))
  search_from(nodes, air, grid, level, ray, march, at)
}

// The divisors are for the course's spans.
data March { course: Course, divisors: [Divisor; 3] }

inline fn March.new(course: Course) -> March {
  spans = course.spans
  March { course, divisors: [Divisor(spans[0]), Divisor(spans[1]), Divisor(spans[2])] }
}

// Returns the cell of the map that the ray starts in, or comes in by.
inline fn March.first_cell(self, air: Airspace) -> Triple? {
  course = @course
  enter = max(course.near[0], max(course.near[1], course.near[2]))
  if enter > 0 or course.exit <= 0 { return @cell_at(max(enter, 0)) }

  // This way doesn't have to wait for the ray's own divisors.
  [
    u8(air.by_side.divide(-course.gaps[0] - course.falls[0])),
    u8(air.by_side.divide(-course.gaps[1] - course.falls[1])),
    u8(air.by_side.divide(-course.gaps[2] - course.falls[2])),
  ]
}

// The ray has to be past the map's near faces at that time.
inline fn March.cell_at(self, time: Int) -> Triple? {
  if time >= @course.exit { return none }

  [
    u8(@divisors[0].divide(time - @course.near[0])),
    u8(@divisors[1].divide(time - @course.near[1])),
    u8(@divisors[2].divide(time - @course.near[2])),
  ]
}

// Returns the cell that the ray comes to as it first crosses one of three planes.
inline fn March.cell_beyond(self, x: u8, y: u8, z: u8) -> Triple? {
  times = @course.times_at(x, y, z)
  @cell_at(min(times[0], min(times[1], times[2])))
}

// Returns the first occupied cell of the map, from one that the ray is in.
inline fn March.next_occupied(self, air: Airspace, from: Triple) -> Triple? {
  walk = air.walks[@course.mirror()]
  falls = @course.falls
  var x = from[0], y = from[1], z = from[2]
  loop {
    kind = air.cells[walk.index_of(x, y, z)]
    if kind == clearings.occupied { return [x, y, z] }

    if kind == clearings.lone {
      (x, y, z) = (x + 1, y + 1, z + 1)
    } else {
      ends = air.clearings[kind].ends
      (x, y, z) = (ends[0][falls[0]], ends[1][falls[1]], ends[2][falls[2]])
    }

    next = try @cell_beyond(x, y, z)
    (x, y, z) = (next[0], next[1], next[2])
  }
}

// Returns the first hit, starting with an occupied cell of the map.
simd fn search_from(
  nodes: Nodes,
  air: Airspace,
  grid: Grid,
  level: Level,
  ray: Ray,
  march: March,
  first: Triple,
) -> Hit? {
  course = march.course
  shadows = Shadows(course.spans)
  var at = copy first, stack: Stack = [Frame {}; max_frames]
  loop {
    root = air.node_at(at, course.falls)
    near = course.times_at(at[0], at[1], at[2])
    if search(nodes, course, shadows, edit stack, root, near, air.level - level) is some(found) {
      var inset: [Offset; 3] = [0; 3]
      for axis in 0..3 {
        cells = march.divisors[axis].finer(air.level).divide(found[axis] - course.near[axis])
        inset[axis] = Int(cells) * grid.cell_size
      }

      return course.hit(ray, found, inset, grid.cell_size << level)
    }

    at = try march.next_occupied(air, try march.cell_beyond(at[0] + 1, at[1] + 1, at[2] + 1))
  }
}

// A brick that's being searched.
data Frame {
  // Its occupied cells that are still to be tried, mirrored, and all of them, as the tree has them.
  untried: u64 = 0,
  occupied: u64 = 0,
  // The node for the first of its cells, and how many levels they are below the map's.
  first: Int = 0,
  halvings: Level = 0,
  near: [Time; 3] = [0; 3],
}

const max_frames = max_depth / 2 + 1

type Stack = [Frame; max_frames]

// Returns the ray's times for the near faces of the first occupied cell that's this many levels
// below a cell of the map.
inline fn search(
  nodes: Nodes,
  course: Course,
  shadows: Shadows,
  edit stack: Stack,
  root: Int,
  root_near: [Int; 3],
  halvings: Int,
) -> [Int; 3]? {
  mirror = course.mirror()

  // `parent` is the first node whose bits are the frame's cells.
  var size = 0, parent = root
  var frame = Frame {
    halvings: 2 - (halvings & 1),
    near: [root_near[0], root_near[1], root_near[2]],
  }

  if frame.halvings == 1 {
    // There's an odd level, so the root is treated as the first octant of a brick.
    frame.occupied = u64(nodes.occupied_octants(root)) << (8 * mirror)
  } else {
    parent = nodes.first_child(root)
    frame.occupied = nodes.grandchildren(root, parent)
  }

  loop {
    frame.untried = mirrored(frame.occupied, mirror)
      & shadows.cells([frame.near[0], frame.near[1], frame.near[2]], frame.halvings)
    if frame.untried != 0 and frame.halvings < halvings {
      frame.first = nodes.first_child(parent)
      nodes.prefetch(frame.first, frame.occupied.count_ones(), frame.halvings + 2 < halvings)
    }

    var next = 0, near = [0; 3]
    loop {
      if frame.untried == 0 {
        if size == 0 { return none }
        size -= 1
        frame = stack[size]
      }

      next = masks.first_set_bit(frame.untried)
      frame.untried = masks.clear_first_set_bit(frame.untried)
      var enter = 0, exit: Int = course.exit
      for axis in 0..3 {
        span = course.spans[axis] >> frame.halvings
        near[axis] = frame.near[axis] + indexes[axis][next] * span
        enter = max(enter, near[axis])
        exit = min(exit, near[axis] + span)
      }

      if enter < exit { break }
    }

    if frame.halvings == halvings { return near }
    stack[size] = frame
    size += Int(frame.untried != 0)

    earlier = (u64(1) << (next ^ (9 * mirror))) - 1
    node = frame.first + (frame.occupied & earlier).count_ones()
    parent = nodes.first_child(node)
    frame.occupied = nodes.grandchildren(node, parent)
    frame.halvings += 2
    frame.near = [near[0], near[1], near[2]]
  }
}
