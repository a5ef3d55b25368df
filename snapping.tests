import random

test "a batch is snapped as its points are one at a time" (seed: Int) {
  var rng = random.new(seed)
  depth = rng.between(2, max_depth)

  // The widths run past the most that the vectors take, and often equal it.
  largest = 1 << rng.between(0, narrow_bits + 2 - depth)
  cell_size = if rng.chance(0.3) { largest } else { rng.between(1, largest) }
  origin = Point(rng.between(-(1 << 39), 1 << 39), rng.between(-9, 9), -(1 << 39))
  grid = try Grid.of_parts(origin, cell_size, depth)

  // Division goes wrong first beside a cell's face, and at the far side of the grid.
  var points = List.filled_by(rng.below(40), _ => {
    var offsets = [0; 3]
    for edit offset in offsets {
      cell = if rng.chance(0.3) { (1 << depth) - 1 } else { rng.below(1 << depth) }
      offset = cell * cell_size + [0, cell_size - 1, rng.below(cell_size)][rng.below(3)]
    }

    Point(origin.x + offsets[0], origin.y + offsets[1], origin.z + offsets[2])
  })

  var positions = List<Position>()
  expect snap_all(grid, points, edit positions)
  for at, point in points { expect grid.snap(point) == cell_of(positions[at]) }

  if points.is_empty() { return }
  outside = [-1, cell_size << depth, 1 << 34, -(1 << 34)][rng.below(4)]
  edit stray = points[rng.below(points.size)]
  match rng.below(3) {
    0 => stray.x = origin.x + outside
    1 => stray.y = origin.y + outside
    else => stray.z = origin.z + outside
  }

  expect not snap_all(grid, points, edit positions)
  expect positions.size == points.size
}
