import random

test "no cell that a line passes through is left out, and few others are picked" (seed: Int) {
  var rng = random.new(seed), entered = 0, picked = 0
  for _ in 0..40 {
    // Small numbers make crossings coincide, and uneven ones make a line nearly parallel to an
    // axis.
    halvings = rng.between(0, 20)
    var spans = [0; 3], coarse: [Span; 3] = [2; 3], near = [0; 3]
    bits = rng.between(0, 31)
    for axis in 0..3 {
      spans[axis] = 2 * rng.between(1, 1 << if rng.chance(0.8) { bits } else { rng.below(32) })
      coarse[axis] = spans[axis] << halvings
      near[axis] = -rng.below(4 * spans[axis])
    }

    cells = Shadows(coarse).cells(near, halvings)
    picked += cells.count_ones()
    for path in 0..64 {
      times = [0, 1, 2].map(axis => near[axis] + indexes[axis][path] * spans[axis])
      enter = max(times[0], max(times[1], times[2]))
      if [0, 1, 2].any(axis => times[axis] + spans[axis] <= enter) { continue }
      entered += 1
      expect (cells >> path) & 1 == 1
    }
  }

  expect picked <= 4 * entered
}
