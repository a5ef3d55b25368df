// The exact times at which a ray hits a cell, and a crate bumps one.
//
// Each is a distance over a speed. A ray's are taken along one axis, so they fit in 64 bits, and
// its time can be more than 1. A crate's are taken across a slanting face, which multiplies them by
// that face's normal. So they need a wider fraction, but its time is never past the end of its leg.

import ./arrows { Ratio }

// It isn't reduced to its lowest terms.
pub data Fraction { numerator: Int, denominator: Int } where numerator >= 0 and denominator > 0

// A crate's face has a normal of up to 2^41 on each axis, and a leg is as long, so a speed along
// that normal is under this.
const max_denominator: i128 = 1 << 84

const half_bits = 42

type Half = Int where 0 <= it < 1 << half_bits

// It's from 0 to 1, and isn't reduced to its lowest terms. Even those may not fit in 64 bits.
pub data WideFraction { numerator: i128, denominator: i128 }
  where 0 <= numerator <= denominator and 0 < denominator < max_denominator

pub const zero = WideFraction { numerator: 0, denominator: 1 }
pub const one = WideFraction { numerator: 1, denominator: 1 }

internal spec fn WideFraction.exact(self) -> Ratio {
  Ratio { over: @numerator, under: @denominator }
}

// Compares two fractions exactly. Multiplying them out yourself could overflow.
pub fn WideFraction.is_less_than(self, other: WideFraction) -> Bool {
  claim never panics
  claim result == @exact().is_below(other.exact())

  // This is the usual case, and much the quicker.
  if @denominator <= Int.max_value() and other.denominator <= Int.max_value() {
    return @numerator * other.denominator < other.numerator * @denominator
  }

  // The products can take 168 bits, so they're made from half of each denominator at a time.
  (own, others) = (halves(@denominator), halves(other.denominator))
  high = @numerator * others.0 - other.numerator * own.0
  low = @numerator * others.1 - other.numerator * own.1
  high + (low >> half_bits) < 0
}

inline fn halves(number: i128) -> (Half, Half) {
  (Int(number >> half_bits), Int(number & ((1 << half_bits) - 1)))
}

// Returns this much of a length, as nearly as a float can say.
pub fn WideFraction.part_of(self, length: F64) -> F64 {
  length * F64(@numerator) / F64(@denominator)
}
