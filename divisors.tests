import random

test "a divisor divides exactly, on either side of a multiple" (seed: Int) {
  var rng = random.new(seed)
  largest = 1 << rng.between(1, 53)
  by = if rng.chance(0.3) { max(largest - rng.below(2), 2) } else { rng.between(2, largest) }
  halvings = rng.below(9)
  for limit in [1 << 20, 1 << 50, Int.max_value() - by] {
    multiple = rng.below(limit).round_down(by)
    for number in [multiple, multiple + by - 1] {
      expect Int(Divisor(by).divide(number)) == number / by
      expect Int(Divisor(by << halvings).finer(halvings).divide(number)) == number / by
    }
  }
}
