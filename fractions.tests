test "the closest fractions with the largest numbers are told apart" {
  largest = max_denominator - 1
  lower = WideFraction { numerator: largest - 2, denominator: largest - 1 }
  higher = WideFraction { numerator: largest - 1, denominator: largest }
  expect lower.is_less_than(higher) and not higher.is_less_than(lower)
  expect zero.is_less_than(lower) and higher.is_less_than(one)
  expect not higher.is_less_than(higher)
}
