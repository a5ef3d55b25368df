import random { Rng }
import tomb_octree { Crate, Direction, Point, Vector }
import ./fixtures { crate_from, cube_edges }
import ./plain_crates { parts }

const limit = 1 << 20
const zero = Vector(0, 0, 0)

test "a crate with no volume is refused" {
  expect Crate.from_edges(zero, [
    Vector(1, 2, 3),
    Vector(4, 5, 6),
    Vector(7, 8, 9),
  ]) fails :no_volume
  expect Crate.from_edges(zero, [Vector(1, 0, 0), zero, Vector(0, 0, 1)]) fails :no_volume
}

// The small cube, with one of its twelve numbers changed.
fn cube_with(place: Int, number: Int) -> Crate {
  var numbers = [0, 0, 0].list() + cube_edges.flat_map(edge => parts(edge).list())
  numbers[place] = number
  crate_from(numbers)
}

test "each of a crate's numbers may reach the limit, but not pass it" {
  expect Crate.from_edges(Vector(limit + 1, 0, 0), cube_edges) fails :out_of_range

  place = each(0..12)
  for number in [-limit, limit] { _ = cube_with(place, number) }
  for number in [-limit - 1, limit + 1, Int.min_value(), Int.max_value()] {
    expect cube_with(place, number) fails :out_of_range
  }
}

test "a measurement that's out of range, or an upright heading, is refused" {
  east = Direction { x: 1, y: 0, z: 0 }
  bad = each(0, -1, 1_000_001, Int.min_value(), Int.max_value())
  expect Crate.measured(bad, 10, 20, east) fails :bad_measurement
  expect Crate.measured(40, bad, 20, east) fails :bad_measurement
  expect Crate.measured(40, 10, bad, east) fails :bad_measurement
  expect Crate.measured(40, 10, 20, Direction { x: 0, y: 0, z: each(-1, 1) }) fails :upright_heading
}

test "an upright heading is reported before a bad measurement, and range before volume" {
  expect Crate.measured(0, 10, 20, Direction { x: 0, y: 0, z: 1 }) fails :upright_heading
  expect Crate.from_edges(Vector(1_048_577, 0, 0), [zero, zero, zero]) fails :out_of_range
}

// Where a corner of the crate is along the true box's length, width and height. `ends` has a bit
// for each edge that leads to it.
fn place_of(crate: Crate, ends: Int, heading: Direction) -> [F64; 3] {
  at = [0, 1, 2].map(axis => {
    F64(
      parts(crate.corner)[axis]
        + [0, 1, 2].sum(edge => ((ends >> edge) & 1) * parts(crate.edges[edge])[axis])
    )
  })

  // These ratios are exact along an axis, where an angle's sine or cosine would be just off 0.
  run = F64(heading.x).hypot(F64(heading.y))
  (turn_cos, turn_sin) = (F64(heading.x) / run, F64(heading.y) / run)
  slope = F64(heading.z).atan2(run)
  forward = at[0] * turn_cos + at[1] * turn_sin
  [
    forward * slope.cos() + at[2] * slope.sin(),
    at[1] * turn_cos - at[0] * turn_sin,
    at[2] * slope.cos() - forward * slope.sin(),
  ]
}

fn random_size(edit rng: Rng) -> Int {
  [1, 1_000_000, rng.between(1, 20), rng.between(1, 1_000_000)][rng.below(4)]
}

fn random_part(edit rng: Rng) -> Int {
  reach = 1 << [0, 2, 40, rng.below(41)][rng.below(4)]
  if rng.chance(0.4) { rng.between(-1, 1) * reach } else { rng.between(-reach, reach) }
}

test "each corner of a measured crate is from 0 to 5 units beyond its three true faces" (
  seed: Int,
) {
  var rng = random.new(seed)
  for _ in 0..50 {
    sizes = List.filled_by(3, _ => random_size(edit rng))
    aim = List.filled_by(3, _ => random_part(edit rng))
    heading = Direction.along(aim[0], aim[1], aim[2]) else continue
    crate = Crate.measured(sizes[0], sizes[1], sizes[2], heading) catch :upright_heading {
      expect heading.x == 0 and heading.y == 0
      continue
    }

    expect crate.edges[1].z == 0
    for ends in 0..8 {
      for axis, place in place_of(crate, ends, heading) {
        low = if axis == 2 { 0.0 } else { -F64(sizes[axis]) / 2.0 }
        added = if (ends >> axis) & 1 == 0 { low - place } else { place - low - F64(sizes[axis]) }
        expect if axis == 2 and heading.z == 0 { added == 0.0 } else { 0.0 <= added <= 5.0 }
      }
    }
  }
}

// Whether a crate whose anchor is at (0, 0, 0) has each of a box's eight corners.
fn fills(crate: Crate, low: Point, high: Point) -> Bool {
  var corners: List<Point> = [Point(crate.corner.x, crate.corner.y, crate.corner.z)]
  for edge in crate.edges {
    moved = corners.map(at => Point(at.x + edge.x, at.y + edge.y, at.z + edge.z))
    corners += moved
  }

  [low.x, high.x].all(x => {
    [low.y, high.y].all(y => [low.z, high.z].all(z => corners.has(Point(x, y, z))))
  })
}

test "a crate along x or y is the smallest box in whole numbers that holds the true one" (
  seed: Int,
) {
  var rng = random.new(seed)
  (length, width, height) = (random_size(edit rng), random_size(edit rng), random_size(edit rng))
  scale = max(random_part(edit rng).abs(), 1)
  for (x, y) in [(scale, 0), (-scale, 0), (0, scale), (0, -scale)] {
    sizes = if y == 0 { [length, width] } else { [width, length] }
    reach = sizes.map(size => size / 2 + size % 2)
    crate = Crate.measured(length, width, height, Direction { x, y, z: 0 })
    expect fills(crate, Point(-reach[0], -reach[1], 0), Point(reach[0], reach[1], height))
  }
}

test "along x or y, an odd length or width gains half a unit on each side" {
  south = Crate.measured(201, 75, 90, Direction { x: 0, y: -7, z: 0 })
  expect fills(south, Point(-38, -101, 0), Point(38, 101, 90))
  smallest = Crate.measured(1, 1, 1, Direction { x: -(1 << 40), y: 0, z: 0 })
  expect fills(smallest, Point(-1, -1, 0), Point(1, 1, 1))
  largest = Crate.measured(999_999, 1_000_000, 1_000_000, Direction { x: 0, y: 1, z: 0 })
  expect fills(largest, Point(-500_000, -500_000, 0), Point(500_000, 500_000, 1_000_000))
}

test "a heading that's turned or tilted from an axis, however little, is padded" {
  turned = Crate.measured(200, 76, 90, Direction { x: 1 << 40, y: 1, z: 0 })
  expect fills(turned, Point(-102, -40, 0), Point(103, 41, 90))
  tilted = Crate.measured(200, 76, 90, Direction { x: 0, y: 1 << 40, z: 1 })
  expect fills(tilted, Point(-40, -103, -3), Point(41, 102, 92))
}
