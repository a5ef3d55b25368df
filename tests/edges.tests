// Which cells a ray enters where it crosses an edge or a corner exactly.

import random
import tomb_octree { Cuboid, Direction, Point, max_coordinate }
import ./answers { is_hit }
import ./fixtures { flat_floor, slanting_wall, small_scan }
import ./plain { coordinates, cube }
import ./ratios { Ratio }
import ./scenes { point_around }

test "a slanting wall blocks a sight line through an edge, from both sides and on each level" {
  tree = slanting_wall()
  level = each(0..=2)
  cell = [cube(40, 30, 30, 10), cube(40, 20, 20, 20), cube(40, 0, 0, 40)][level]
  (low, high) = (Point(10, 10, 35), Point(70, 70, 35))
  expect is_hit(tree.view(level).sight_line(low, high), cell, Ratio(1, 2))
  expect is_hit(tree.view(level).sight_line(high, low), cell, Ratio(1, 2))
}

test "a ray that's stopped at an edge has that edge's entry and distance" {
  tree = slanting_wall()
  hit = try tree.view().cast(Point(10, 10, 35), Direction { x: 1, y: 1, z: 0 })
  expect is_hit(hit, cube(40, 30, 30, 10), Ratio(30, 1))
  expect hit.distance.to_fixed(2) == "42.43"
}

test "a line enters just one of the two cells that it touches at an edge, whichever way it goes" {
  (low, high) = (Point(10, 10, 35), Point(70, 70, 35))
  (start, end) = each((low, high), (high, low))
  (entered, touched) = (small_scan([Point(45, 35, 35)]), small_scan([Point(35, 45, 35)]))
  expect is_hit(entered.view().sight_line(start, end), cube(40, 30, 30, 10), Ratio(1, 2))
  expect touched.view().sight_line(start, end) is none
}

test "a line that rises through a corner crosses x, then y, then z" {
  point = Point(each(35, 45), each(35, 45), each(35, 45))
  tree = small_scan([point])
  entered = [Point(35, 35, 35), Point(45, 35, 35), Point(45, 45, 35), Point(45, 45, 45)]
  is_blocked = tree.view().sight_line(Point(10, 10, 10), Point(70, 70, 70)) is not none
  expect is_blocked == entered.has(point)
}

test "at a corner, a line rises before it falls, and falls along z before y" {
  (start, end) = (Point(10, 70, 70), Point(70, 10, 10))
  point = Point(each(35, 45), each(35, 45), each(35, 45))
  tree = small_scan([point])
  entered = [Point(35, 45, 45), Point(45, 45, 45), Point(45, 45, 35), Point(45, 35, 35)]
  expect (tree.view().sight_line(start, end) is not none) == entered.has(point)
}

test "of two occupied cells that a line enters at one corner, it reports the first" {
  tree = small_scan([Point(45, 45, 35), Point(45, 35, 35)])
  found = tree.view().sight_line(Point(10, 70, 70), Point(70, 10, 10))
  expect is_hit(found, cube(40, 40, 30, 10), Ratio(1, 2))
}

test "a crossing at the very start or end counts if it's between the start's cell and the end's" {
  tree = small_scan([Point(45, 35, 35)])
  (view, edge, cell) = (tree.view(), Point(40, 40, 35), cube(40, 30, 30, 10))
  expect is_hit(view.sight_line(Point(10, 10, 35), edge), cell, Ratio(1, 1))
  falling = try view.cast(edge, Direction { x: -1, y: -1, z: 0 })
  expect falling.cell == cell and falling.distance == 0.0
  expect view.cast(edge, Direction { x: 1, y: 1, z: 0 }) is none
}

test "a line that skims the top of a floor is open" {
  tree = flat_floor()
  expect tree.view().sight_line(Point(0, 0, 10), Point(70, 70, 10)) is none
}

test "a slanting wall stops a ray with the largest numbers" {
  far = max_coordinate
  tree = slanting_wall()
  found = tree.view().cast(Point(-far, -far, 35), Direction { x: far, y: far, z: 0 })
  expect is_hit(found, cube(40, 30, 30, 10), Ratio(far + 40, far))
}

// The cells of 10 that a sight line goes through, found a step at a time. It has to be short.
fn cells_on(start: Point, end: Point) -> List<Cuboid> {
  (from, to) = (coordinates(start), coordinates(end))
  rising = [0, 1, 2].filter(axis => to[axis] > from[axis])
  falling = [2, 1, 0].filter(axis => to[axis] < from[axis])
  var low = from.map(at => at - at.floor_mod(10)), cells = List<Cuboid>()
  loop {
    cells.push(cube(low[0], low[1], low[2], 10))
    unfinished = (rising + falling).filter(axis => not (0 <= to[axis] - low[axis] < 10))
    var next = unfinished.first() else return cells
    ahead = [0, 1, 2].map(axis => (low[axis] + 10 * Int(rising.has(axis)) - from[axis]).abs())
    for axis in unfinished {
      if ahead[axis] * (to[next] - from[next]).abs() < ahead[next] * (to[axis] - from[axis]).abs() {
        next = axis
      }
    }

    low[next] += if rising.has(next) { 10 } else { -10 }
  }
}

test "a line enters the cells that stepping from face to face does, and in that order" (seed: Int) {
  var rng = random.new(seed)

  // Round positions make a line cross many edges. Either end may be outside the grid.
  (a, b) = (point_around(Point(4, 4, 4), 5, edit rng), point_around(Point(4, 4, 4), 5, edit rng))
  inset = if rng.chance(0.5) { 0 } else { 5 }
  start = Point(a.x * 10 + inset, a.y * 10 + inset, a.z * 10 + inset)
  end = Point(b.x * 10 + inset, b.y * 10 + inset, b.z * 10 + inset)
  cells = cells_on(start, end)

  // Everything is scanned but the cells that the line has been through so far.
  var rock = List.filled_by(512, n => Point(n % 8 * 10, n / 8 % 8 * 10, n / 64 * 10))
  for cell in cells.filter(cell => cube(0, 0, 0, 80).contains(cell.low)) {
    tree = small_scan(rock)
    expect tree.view().sight_line(start, end)?.cell == cell
    rock.retain(point => point != cell.low)
  }

  tree = small_scan(rock)
  expect tree.view().sight_line(start, end) is none
}
