// Exact fractions for the tests. They share no arithmetic with the package's own.

import big { Integer }

// The number `over / under`, in any terms. `under` has to be positive.
pub data Ratio { over: Integer, under: Integer }

pub fn Ratio.new(over: i128, under: i128) -> Ratio {
  Ratio { over: Integer.from_i128(over), under: Integer.from_i128(under) }
}

// It's negative if this one is less, and 0 if they're equal.
pub fn Ratio.compare(self, other: Ratio) -> Int {
  @over.mul(other.under).compare(other.over.mul(@under))
}
