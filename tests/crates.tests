import tomb_octree { Crate, Vector }

const limit = 1 << 20
const zero = Vector(0, 0, 0)
const square_edges = [Vector(10, 0, 0), Vector(0, 10, 0), Vector(0, 0, 10)]

test "a crate with no volume is refused" {
  expect Crate.from_edges(zero, [
    Vector(1, 2, 3),
    Vector(4, 5, 6),
    Vector(7, 8, 9),
  ]) fails :no_volume
  expect Crate.from_edges(zero, [Vector(1, 0, 0), zero, Vector(0, 0, 1)]) fails :no_volume
}

// The cube, with one of its twelve numbers changed.
fn cube_with(place: Int, number: Int) -> Crate {
  var numbers = [0, 0, 0, 10, 0, 0, 0, 10, 0, 0, 0, 10]
  numbers[place] = number
  parts = [0, 3, 6, 9].map(at => Vector(numbers[at], numbers[at + 1], numbers[at + 2]))
  Crate.from_edges(parts[0], [parts[1], parts[2], parts[3]])
}

test "each of a crate's numbers may reach the limit, but not pass it" {
  expect Crate.from_edges(Vector(limit + 1, 0, 0), square_edges) fails :out_of_range

  place = each(0..12)
  for number in [-limit, limit] { _ = cube_with(place, number) }
  for number in [-limit - 1, limit + 1, Int.min_value(), Int.max_value()] {
    expect cube_with(place, number) fails :out_of_range
  }
}
