// Exact division by a multiplication and a shift, which takes a fifth of the time.

pub type Divisor { factor: u64, shift: Int } where 0 <= shift < 64

Divisor is Equal

// Whether this divides by that number. Its factor is a power of two over the number, rounded up.
pub spec fn Divisor.is_for(self, divisor: Int) -> Bool {
  opaque
  power = (1 << 64) * (1 << @shift)
  1 << @shift < divisor <= 2 << @shift and power <= @factor * divisor <= power + divisor
}

pub inline fn Divisor.new(divisor: Int) -> Divisor {
  require divisor >= 2

  claim never panics
  claim result.is_for(divisor)

  shift = (divisor - 1).bit_width() - 1
  Divisor { factor: (u64(1) << shift).div_wide(0, u64(divisor)).0 + 1, shift }
}

pub inline fn Divisor.divide(self, number: Int) -> u64 {
  claim every divisor: Int {
    if @is_for(divisor) { result == number / divisor }
  } by {
    divides_exactly(self, divisor, number)
  }

  u64(number).mul_high(@factor) >> @shift
}

// Returns the divisor for a number that's been halved this many times, which has to leave 2 or
// more.
pub inline fn Divisor.finer(self, halvings: Int) -> Divisor {
  claim every divisor: Int {
    if halvings >= 0 and divisor >= 2 and @is_for(divisor << halvings) { result.is_for(divisor) }
  }

  proof if 0 <= halvings <= @shift { shift_of_sum(@shift - halvings, halvings) }
  Divisor { ..self, shift: @shift - halvings }
}

proof fn divides_exactly(by: Divisor, divisor: Int, number: Int) {
  require by.is_for(divisor), 0 <= number < 1 << 63

  spec high = number * by.factor / (1 << 64)

  claim high >> by.shift == number / divisor

  spec unit = 1 << by.shift
  rounded_factor_is_exact(number, divisor, by.factor, (1 << 64) * unit, 1 << 63)
}

// Multiplying by `power / divisor`, rounded up, gives the quotient in units of `power`, if the
// number is small enough that the rounding adds up to less than one step.
pub proof fn rounded_factor_is_exact(
  number: Int,
  divisor: Int,
  factor: Int,
  power: Int,
  limit: Int,
) {
  require 0 <= number < limit, divisor >= 1, limit * divisor <= power
  require power <= factor * divisor <= power + divisor

  spec quotient = number / divisor

  claim quotient * power <= number * factor < quotient * power + power
}
