// Vectors and fractions whose numbers can be of any size, as the claims about crates speak of them.
// Nothing here is compiled.

import ./vectors { Vector }

pub spec data Arrow { x: Int, y: Int, z: Int }

pub spec fn Arrow.of(vector: Vector) -> Arrow { Arrow { x: vector.x, y: vector.y, z: vector.z } }

pub spec fn Arrow.is_zero(self) -> Bool { @x == 0 and @y == 0 and @z == 0 }

pub spec fn Arrow.plus(self, other: Arrow) -> Arrow {
  Arrow { x: @x + other.x, y: @y + other.y, z: @z + other.z }
}

pub spec fn Arrow.times(self, factor: Int) -> Arrow {
  Arrow { x: @x * factor, y: @y * factor, z: @z * factor }
}

pub spec fn Arrow.dot(self, other: Arrow) -> Int {
  opaque
  @x * other.x + @y * other.y + @z * other.z
}

pub spec fn Arrow.cross(self, other: Arrow) -> Arrow {
  opaque
  Arrow {
    x: @y * other.z - @z * other.y,
    y: @z * other.x - @x * other.z,
    z: @x * other.y - @y * other.x,
  }
}

// So much of one arrow, and so much of another.
pub spec fn mix(a: Arrow, of_a: Int, b: Arrow, of_b: Int) -> Arrow {
  opaque
  a.times(of_a).plus(b.times(of_b))
}

pub proof fn dots_a_mix(a: Arrow, of_a: Int, b: Arrow, of_b: Int, other: Arrow) {
  claim mix(a, of_a, b, of_b).dot(other) == of_a * a.dot(other) + of_b * b.dot(other)
  claim other.dot(mix(a, of_a, b, of_b)) == of_a * other.dot(a) + of_b * other.dot(b)
}

// The number `over / under`.
pub spec data Ratio { over: Int, under: Int }

pub spec fn Ratio.is_below(self, other: Ratio) -> Bool {
  opaque
  @over * other.under < other.over * @under
}

pub proof fn ratios_are_in_order(a: Ratio, b: Ratio, c: Ratio) {
  require a.under > 0, b.under > 0, c.under > 0

  claim if a.is_below(c) { a.is_below(b) or b.is_below(c) }
}

pub spec fn between(a: Ratio, b: Ratio) -> Ratio {
  claim if a.is_below(b) { a.is_below(result) and result.is_below(b) }

  Ratio { over: a.over + b.over, under: a.under + b.under }
}

// Where the greatest of the first few ratios is. Only those with a positive `under` count.
pub spec fn greatest(ratios: [Ratio], count: Int) -> Int {
  opaque

  require 1 <= count <= ratios.size
  decreases count
  claim 0 <= result < count

  if count == 1 { return 0 }
  (best, last) = (greatest(ratios, count - 1), ratios[count - 1])
  if last.under > 0 and (ratios[best].under <= 0 or ratios[best].is_below(last)) {
    count - 1
  } else {
    best
  }
}

pub proof fn none_is_greater(ratios: [Ratio], count: Int, at: Int) {
  require 0 <= at < count <= ratios.size, ratios[at].under > 0
  decreases count

  spec best = ratios[greatest(ratios, count)]

  claim best.under > 0 and not best.is_below(ratios[at])

  if at < count - 1 { none_is_greater(ratios, count - 1, at) }
}
