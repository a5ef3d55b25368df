// Finds the first occupied cell along a ray, using only whole numbers. This is the plain way, which
// takes any ray. marching.stet gives the same answers more quickly, and falls back on it.
//
// A ray crosses a plane of the grid at the time `gap / speed`, both taken along that plane's axis.
// Multiplying by all three speeds makes every such time a whole number, so crossings are put in
// order exactly. The axes along which the ray falls are mirrored, so that it always goes from a
// cube's low octants to its high ones.
//
// At an edge or a corner, a ray crosses two or three planes at the same moment, and takes them one
// after another. So times are also multiplied by six, and each way of crossing a plane gets one of
// a moment's six ticks. No two crossings then have the same time.

import ./bits
import ./cubes { Cube }
import ./fractions { Fraction }
import ./geometry { Coordinate, Cuboid, Offset }
import ./grid { Grid, Level, faces_are_inside, max_depth, sides_double }
import ./nodes { Nodes, root, top }
import ./paths { Octant, cell_at, cube_at, high_x, high_y, high_z, is_path, only_if }
import ./sights { Hit, Ray }
import ./timetables {
  PerAxis, Timetable, gap_to, is_entry, is_first_hit, scale_of, speed_of, step_of,
}
import ./trees { Tree }

part proofs/rays

pub const ticks_per_moment = 6

// For each axis, the tick of a rising crossing and of a falling one. So a ray rises through x, y
// and z, and then falls through z, y and x. A cell holds its low faces, so at tick 0 the ray is in
// the cell that holds its point. That's the tick that it starts on, and that a sight line ends on.
pub const crossing_ticks: [[i8; 2]; 3] = [[-2, 3], [-1, 2], [0, 1]]

// A time has 64 or 128 bits. This lets a claim read either as a number.
trait Whole { value(self) -> i128 }

Int is Whole {
  fn value(self) -> i128 { self }
}

i128 is Whole {
  fn value(self) -> i128 { self }
}

// The ray is in a cube from `enter` until just before `exit`. At `near`, it crosses the planes of
// the cube's three near faces, which it may do outside the cube.
data Passage<Time> { near: [Time; 3], enter: Time, exit: Time }

// What stays the same throughout a search.
data Setup<Time> {
  level: Level,
  // The bits of an octant whose axes are mirrored.
  mirror: Octant,
  // How long the ray takes to cross a cell of each level, along each axis.
  spans: [[Time; 3]; max_depth],
}

internal fn first_hit(nodes: Nodes, grid: Grid, level: Level, ray: Ray) -> Hit? {
  require level <= grid.depth
  proved require nodes.depth == grid.depth, ray.ends_or_moves()

  claim terminates
  claim is_first_hit(result, nodes.tree(), grid, level, ray)

  spec times = timetable(nodes.tree(), grid, level, ray)
  proof timetable_is_valid(nodes.tree(), grid, level, ray)
  path = first_path(nodes, grid, level, ray, proof_only(times)) else {
    proof timetables.miss_is_right(times)
    return none
  }

  hit = hit_on(grid.cell_bounds(cell_at(path), level), ray)
  proof timetables.hit_is_right(times, cube_at(path, level), hit)
  hit
}

fn first_path(
  nodes: Nodes,
  grid: Grid,
  level: Level,
  ray: Ray,
  times: ProofOnly<Timetable>,
) -> u64? {
  proved require times == timetable(nodes.tree(), grid, level, ray), times.is_valid()
  proved require nodes.depth == grid.depth

  claim terminates
  claim is_outcome(result, times, times.exit())

  proof root_holds_every_target(times)
  if nodes.occupied_octants(top) == 0 { return none }
  (whole, spans) = schedule(grid, ray, times)
  if whole.enter >= whole.exit { return none }

  // Every time in the search is between one in `near` and the far side of the grid. In a room those
  // nearly always fit in 64 bits, which is quicker.
  is_narrow = [0, 1, 2].all(axis => {
    whole.near[axis].abs() + spans[axis] * (1 << grid.depth) < 1 << 62
  })

  mirror = Int(ray.step[0] < 0) + 2 * Int(ray.step[1] < 0) + 4 * Int(ray.step[2] < 0)
  if is_narrow {
    narrow = Passage { near: narrowed(whole.near), enter: Int(whole.enter), exit: Int(whole.exit) }
    search_grid(nodes, level, mirror, narrow, narrowed(spans), times)
  } else {
    search_grid(nodes, level, mirror, whole, spans, times)
  }
}

fn narrowed(times: [i128; 3]) -> [Int; 3] { [Int(times[0]), Int(times[1]), Int(times[2])] }

// Returns the ray's passage through the whole grid, and its times to cross a cell of level 0.
fn schedule(grid: Grid, ray: Ray, times: ProofOnly<Timetable>) -> (Passage<i128>, [i128; 3]) {
  proved require times == timetable(times.tree, grid, times.level, ray)

  claim never panics
  claim is_passage(result.0, times, Cube.first(grid.depth)) and are_spans(result.1, times, 0)

  bounds = grid.bounds()
  width = bounds.high.x - bounds.low.x
  gaps = near_gaps(bounds, ray)
  speeds = [max(ray.step[0].abs(), 1), max(ray.step[1].abs(), 1), max(ray.step[2].abs(), 1)]

  // Along an axis where the ray stands still, it's treated as too slow to move by one unit before
  // it has left the grid along another.
  farthest = max(max(gaps[0], max(gaps[1], gaps[2])) + width, 1)
  standstill = i128(farthest + 1) * max(speeds[0], max(speeds[1], speeds[2]))

  var near = [i128(0); 3], spans = [i128(0); 3], enter: i128 = 0
  var exit = if ray.is_endless {
    i128.max_value()
  } else {
    ticks_per_moment * i128(speeds[0]) * speeds[1] * speeds[2] + 1
  }

  for axis in 0..3 {
    others = i128(speeds[(axis + 1) % 3]) * speeds[(axis + 2) % 3]
    per_unit = ticks_per_moment * if ray.step[axis] == 0 { standstill } else { others }
    near[axis] = per_unit * gaps[axis] + crossing_ticks[axis][Int(ray.step[axis] < 0)]
    spans[axis] = per_unit * grid.cell_size
    prove per_unit == 6 * times.pace.along(axis)
    proof schedules_an_axis(times, grid, ray, axis)
    enter = max(enter, near[axis])
    exit = min(exit, near[axis] + per_unit * width)
  }

  (Passage { near, enter, exit }, spans)
}

// How far the ray has to go along each axis to reach the plane of a box's near face.
fn near_gaps(box: Cuboid, ray: Ray) -> [Offset; 3] {
  [
    near_gap(box.low.x, box.high.x, ray.start.x, ray.step[0]),
    near_gap(box.low.y, box.high.y, ray.start.y, ray.step[1]),
    near_gap(box.low.z, box.high.z, ray.start.z, ray.step[2]),
  ]
}

fn near_gap(low: Coordinate, high: Coordinate, start: Coordinate, step: Offset) -> Offset {
  if step < 0 { start - high } else { low - start }
}

// Returns the path of the first occupied cell, in a tree that isn't empty.
fn search_grid<Time: Number + Whole>(
  nodes: Nodes,
  level: Level,
  mirror: Octant,
  whole: Passage<Time>,
  cell_spans: [Time; 3],
  times: ProofOnly<Timetable>,
) -> u64? {
  spec cube = Cube.first(nodes.depth)

  proved require times.is_valid(), times.tree == nodes.tree(), times.tree.byte(top) != 0
  proved require times.level == level, times.mirror() == mirror, times.has_come_to(cube)
  proved require is_passage(whole, times, cube), are_spans(cell_spans, times, 0)

  claim terminates
  claim is_outcome(result, times, times.leave(cube))

  proof trees.finds_root(times.tree)
  prove cube_at(0, nodes.depth) == cube
  if level == nodes.depth { return 0 }

  var setup = Setup { level, mirror, spans: [cell_spans; max_depth] }
  var x = cell_spans[0], y = cell_spans[1], z = cell_spans[2]
  for coarser in 1..nodes.depth {
    invariant are_spans([x, y, z], times, coarser - 1)

    proof timetables.halves_on_every_axis(times, Cube.first(coarser - 1))
    (x, y, z) = (x + x, y + y, z + z)
    setup.spans[coarser] = [x, y, z]
  }

  search(nodes, setup, root, 0, nodes.depth - 1, whole, times)
}

// `node` has the given path, and its octants are cells of `child_level`.
fn search<Time: Number + Whole>(
  nodes: Nodes,
  setup: Setup<Time>,
  node: Size,
  path: u64,
  child_level: Level,
  passage: Passage<Time>,
  times: ProofOnly<Timetable>,
) -> u64? {
  spec cube = cube_at(path, child_level + 1)

  require setup.level <= child_level < max_depth
  proved require times.is_valid(), times.tree == nodes.tree()
  proved require times.level == setup.level, times.mirror() == setup.mirror
  proved require every level in 0..child_level + 1 { are_spans(setup.spans[level], times, level) }
  proved require is_path(path, times.tree, node, child_level + 1)
  proved require is_passage(passage, times, cube), times.has_come_to(cube)
  decreases child_level

  claim terminates
  claim is_outcome(result, times, times.leave(cube))

  near = passage.near
  span = setup.spans[child_level]
  middle = [near[0] + span[0], near[1] + span[1], near[2] + span[2]]
  occupied = mirrored[setup.mirror * 256 + nodes.occupied_octants(node)]
  entered = entered_octants(middle, passage.enter, passage.exit)

  // Each crossing sets a bit of the octant, so the ray meets them from the lowest number up.
  var octants = occupied & entered
  prove every next in 0..8 { has_bit(octants, next) == is_worth_trying(times, cube, next) } by {
    bits.and_keeps_common_bits(occupied, entered, next)
    mirrors_a_byte(times.tree.byte(node), setup.mirror, next)
    trees.finds_child(times.tree, cube, next ^ setup.mirror)
    timetables.times_an_octant(times, cube, next)
  }

  while octants != 0 {
    invariant every left in 0..8 {
      if has_bit(octants, left) {
        is_worth_trying(times, cube, left)
      } else {
        not is_worth_trying(times, cube, left) or times.is_past(times.octant_of(cube, left))
      }
    }

    proof bits.takes_an_octant(octants)
    next: Octant = octants.trailing_zeros()
    proof comes_to_an_octant(times, cube, next)
    octants &= octants - 1
    octant = next ^ setup.mirror
    proof paths.extends_a_path(path, times.tree, node, child_level + 1, octant)
    child_path = (path << 3) | u64(octant)
    if child_level == setup.level { return child_path }

    proof trees.finds_child(times.tree, cube, octant)
    proof timetables.times_an_octant(times, cube, next)
    inner = through_octant(passage, middle, span, next)
    prove is_passage(inner, times, times.octant_of(cube, next))
    found =
      search(nodes, setup, nodes.child(node, octant), child_path, child_level - 1, inner, times)
    if found is not none { return found }
  }

  proof comes_to_an_octant(times, cube, 8)
  none
}

inline fn through_octant<Time: Number>(
  passage: Passage<Time>,
  middle: [Time; 3],
  span: [Time; 3],
  octant: Octant,
) -> Passage<Time> {
  var inner = passage
  for axis in 0..3 {
    inner.near[axis] = if (octant >> axis) & 1 == 1 { middle[axis] } else { passage.near[axis] }
    inner.enter = max(inner.enter, inner.near[axis])
    inner.exit = min(inner.exit, inner.near[axis] + span[axis])
  }

  inner
}

// Returns a bit for each octant that the ray is in at some time from `enter` until before `exit`,
// given when it crosses the cube's three middle planes. It doesn't branch.
inline fn entered_octants<Time: Number>(middle: [Time; 3], enter: Time, exit: Time) -> u8 {
  // No octant that the ray is in is left out.
  claim every time: Time {
    if enter <= time < exit { (result >> octant_at(middle, time)) & 1 == 1 }
  }

  // No other is put in. The ray comes to each octant as it enters the cube or crosses a plane.
  claim every octant in 0..8 {
    if enter < exit and (result >> octant) & 1 == 1 {
      octant == octant_at(middle, enter) or any axis in 0..3 {
        enter < middle[axis] < exit and octant == octant_at(middle, middle[axis])
      }
    }
  }

  // So an octant is picked if the ray crosses each of its near planes before each of its far ones.
  claim every octant in 0..8 {
    if enter < exit {
      has_bit(result, octant) == passes_through(middle, enter, exit, octant)
    }
  }

  (x, y, z) = (middle[0], middle[1], middle[2])

  // A half is missed if the ray has already left it, or doesn't get to it.
  halves = only_if(x <= enter, ~high_x)
    | only_if(x >= exit, high_x)
    | only_if(y <= enter, ~high_y)
    | only_if(y >= exit, high_y)
    | only_if(z <= enter, ~high_z)
    | only_if(z >= exit, high_z)

  // A quarter is missed if it's past one plane, and short of another that's crossed no later.
  quarters = only_if(x <= y, high_y & ~high_x)
    | only_if(y <= x, high_x & ~high_y)
    | only_if(x <= z, high_z & ~high_x)
    | only_if(z <= x, high_x & ~high_z)
    | only_if(y <= z, high_z & ~high_y)
    | only_if(z <= y, high_y & ~high_z)

  ~(halves | quarters)
}

spec fn octant_at<Time: Number>(middle: [Time; 3], time: Time) -> Int {
  Int(middle[0] <= time) + 2 * Int(middle[1] <= time) + 4 * Int(middle[2] <= time)
}

// For each mirror and each node's byte, the byte with its octants mirrored.
const mirrored: List<u8> = List.filled_by(8 * 256, index => {
  var byte: u8 = 0
  for octant in 0..8 {
    byte |= u8((index >> octant) & 1) << (octant ^ (index / 256))
  }

  byte
})

// The ray has to enter the cell. It does so at the last of the near faces that it crosses.
fn hit_on(cell: Cuboid, ray: Ray) -> Hit {
  claim result.cell == cell and is_entry(result.entry, ray, cell)

  var entry = Fraction { numerator: 0, denominator: 1 }, squared_length = 0.0
  for axis, gap in near_gaps(cell, ray) {
    speed = ray.step[axis].abs()
    squared_length += F64(speed) * F64(speed)
    if speed > 0 and i128(gap) * entry.denominator > i128(entry.numerator) * speed {
      entry = Fraction { numerator: gap, denominator: speed }
    }
  }

  Hit {
    cell,
    entry,
    distance: squared_length.sqrt() * F64(entry.numerator) / F64(entry.denominator),
  }
}
