// Exact division by a multiplication and a shift, which takes a fifth of the time.

pub type Divisor { factor: u64, shift: Int } where 0 <= shift < 64

Divisor is Equal

pub inline fn Divisor.new(divisor: Int) -> Divisor {
  require divisor >= 2

  shift = (divisor - 1).bit_width() - 1
  Divisor { factor: (u64(1) << shift).div_wide(0, u64(divisor)).0 + 1, shift }
}

pub inline fn Divisor.divide(self, number: Int) -> u64 { u64(number).mul_high(@factor) >> @shift }

// Returns the divisor for a number that's been halved this many times, which has to leave 2 or
// more.
pub inline fn Divisor.finer(self, halvings: Int) -> Divisor {
  Divisor { ..self, shift: @shift - halvings }
}
