test "a path has an octant for each level" (cell: Cell) {
  var expected = 0
  for level in reverse 0..max_depth {
    above = cell.at_level(level)
    expected = expected * 8 + above.x % 2 + above.y % 2 * 2 + above.z % 2 * 4
  }

  expect Int(path_to(cell)) == expected
}
