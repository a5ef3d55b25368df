const cell = Cuboid { low: Point(40, 30, 30), high: Point(50, 40, 40) }

fn entry_along_x(start: Int, end: Int, y: Int) -> F64? {
  cube = Crate.from_edges(Vector(0, 0, 0), [Vector(10, 0, 0), Vector(0, 10, 0), Vector(0, 0, 10)])
  Sweep(cube, Leg { start: Point(start, y, 30), end: Point(end, y, 30) }).entry(cell)?.part_of(1.0)
}

test "a crate enters a box from either side, or is in it from the start" {
  expect entry_along_x(0, 60, 30) == 0.5
  expect entry_along_x(60, 20, 39) == 0.25
  expect entry_along_x(49, each(0, 49, 90), 30) == 0.0
}

test "a crate that stops against a box, leaves it or slides along it doesn't enter it" {
  expect entry_along_x(0, 30, 30) is none
  expect entry_along_x(30, each(0, 30), 30) is none
  expect entry_along_x(0, 90, each(20, 40)) is none
}
