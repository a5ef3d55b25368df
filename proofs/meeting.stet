// Why a crate and a box share a point exactly when no direction separates them.

part of separation

// Something that's worth `base + rate * part`.
spec data Line { base: Int, rate: Int }

spec fn Line.is_positive_at(self, part: Ratio) -> Bool {
  @base * part.under + @rate * part.over > 0
}

// Whether a line that rises gets above 0 before one that falls gets down to it.
spec fn Line.rises_before(self, other: Line) -> Bool {
  @rate <= 0 or other.rate >= 0 or -other.rate * @base + @rate * other.base > 0
}

// Where the last of the lines that rise gets above 0, and where the first that falls gets down to
// it.
spec fn window(lines: [Line], count: Int) -> (Ratio, Ratio) {
  require 0 <= count <= lines.size
  decreases count
  claim result.0.under > 0
    and result.1.under > 0
    and result.0.over >= 0
    and result.1.over <= result.1.under
  claim result.0 == Ratio { over: 0, under: 1 } or any at in 0..count {
    result.0 == Ratio { over: -lines[at].base, under: lines[at].rate }
  }

  claim result.1 == Ratio { over: 1, under: 1 } or any at in 0..count {
    result.1 == Ratio { over: lines[at].base, under: -lines[at].rate }
  }

  if count == 0 {
    return (Ratio { over: 0, under: 1 }, Ratio { over: 1, under: 1 })
  }

  (from, to) = window(lines, count - 1)
  line = lines[count - 1]
  (rise, fall) =
    (Ratio { over: -line.base, under: line.rate }, Ratio { over: line.base, under: -line.rate })
  (
    if line.rate > 0 and from.is_below(rise) { rise } else { from },
    if line.rate < 0 and fall.is_below(to) { fall } else { to },
  )
}

proof fn is_positive_in_the_window(lines: [Line], count: Int, part: Ratio, at: Int) {
  require 0 <= at < count <= lines.size, part.under > 0, lines[at].rate != 0
  require window(lines, count).0.is_below(part), part.is_below(window(lines, count).1)
  decreases count

  claim lines[at].is_positive_at(part)

  if at < count - 1 { is_positive_in_the_window(lines, count - 1, part, at) }
}

proof fn window_is_open(lines: [Line]) {
  require every line in lines { line.rate == 0 or line.base + max(line.rate, 0) > 0 }
  require every one in lines {
    every two in lines { one.rises_before(two) }
  }

  spec (from, to) = (window(lines, lines.size).0, window(lines, lines.size).1)

  claim from.is_below(to) and 0 < between(from, to).over < between(from, to).under
}

// What's left when the part of the edge numbered 3, 4 or 5 has been chosen. It's scaled up to keep
// its numbers whole.
spec fn Pair.fixed(self, k: Int, part: Ratio) -> Pair {
  opaque
  scales = @scales.times(part.under)
  Pair {
    ..self,
    sides: @sides.times(part.under),
    scales: Arrow {
      x: if k == 3 { 0 } else { scales.x },
      y: if k == 4 { 0 } else { scales.y },
      z: if k == 5 { 0 } else { scales.z },
    },
    target: mix(@target, part.under, @edge(k), -part.over * @scale(k)),
  }
}

spec fn Pair.scale(self, k: Int) -> Int {
  if k == 3 { @scales.x } else if k == 4 { @scales.y } else { @scales.z }
}

// How the depth along a normal depends on that choice.
spec fn Pair.line(self, k: Int, normal: Arrow) -> Line {
  opaque
  rate = @scale(k) * normal.dot(@edge(k))
  Line { base: @depth(normal) - max(rate, 0), rate }
}

spec fn Pair.lines(self, k: Int) -> [Line] {
  opaque

  claim result.size == 36 and every at in 0..36 { result[at] == @line(k, @normal(at / 6, at % 6)) }

  range_list(0, 36).map(at => @line(k, @normal(at / 6, at % 6)))
}

spec fn Pair.choice(self, k: Int) -> Ratio {
  opaque
  (from, to) = window(@lines(k), 36)
  between(from, to)
}

pub proof fn scales_reach(scale: Int, along: Int, factor: Int) {
  require scale >= 0

  claim reach(scale * factor, along) == factor * reach(scale, along)
  claim reach(scale, along) == max(scale * along, 0) and reach(0, along) == 0
}

proof fn depth_follows_its_line(pair: Pair, k: Int, part: Ratio, normal: Arrow) {
  require pair.is_valid(), 3 <= k < 6

  spec (line, next) = (pair.line(k, normal), pair.fixed(k, part))

  claim next.depth(normal) == line.base * part.under + line.rate * part.over

  dots_a_mix(pair.target, part.under, pair.edge(k), -part.over * pair.scale(k), normal)
  scales_reach(pair.scale(k), normal.dot(pair.edge(k)), 1)
  keeps_the_other_reaches(pair, k, part, normal)
}

proof fn keeps_the_other_reaches(pair: Pair, k: Int, part: Ratio, normal: Arrow) {
  require pair.is_valid(), 3 <= k < 6

  claim pair.fixed(k, part).reach(normal)
    == part.under * (pair.reach(normal) - reach(pair.scale(k), normal.dot(pair.edge(k))))

  // Each of the box's sides is scaled alike.
  scales_reach(pair.sides.x, normal.x, part.under)
  scales_reach(pair.sides.y, normal.y, part.under)
  scales_reach(pair.sides.z, normal.z, part.under)
  scales_reach(pair.scales.x, normal.dot(pair.a), part.under)
  scales_reach(pair.scales.y, normal.dot(pair.b), part.under)
  scales_reach(pair.scales.z, normal.dot(pair.c), part.under)
}

// The box gives the pair some thickness, whichever way it's looked at.
proof fn has_thickness(pair: Pair, k: Int, normal: Arrow, back: Arrow) {
  require pair.is_valid(), 3 <= k < 6, not normal.is_zero(), back == normal.times(-1)

  claim pair.depth(normal) + pair.depth(back) > pair.scale(k) * normal.dot(pair.edge(k))
}

proof fn lines_leave_room(pair: Pair, k: Int, u: Arrow, v: Arrow) {
  require pair.is_valid(), pair.overlaps_along_normals(), 3 <= k < 6

  claim pair.line(k, u).rises_before(pair.line(k, v))

  spec (of_u, of_v) = (-pair.line(k, v).rate, pair.line(k, u).rate)
  if of_u > 0 and of_v > 0 {
    spec both = mix(u, of_u, v, of_v)
    spec start = Ratio { over: 0, under: 1 }
    if both.is_zero() {
      has_thickness(pair, k, u.times(of_u), v.times(of_v))
      scales_depth(pair, u, of_u)
      scales_depth(pair, v, of_v)
      prove pair.scale(k) * u.times(of_u).dot(pair.edge(k)) == of_u * of_v
    } else {
      prove pair.line(k, both).rate == 0
      overlaps_along_any(pair, both)
      mixes_depths(pair.fixed(k, start), u, of_u, v, of_v, both)
      depth_follows_its_line(pair, k, start, u)  // At the start, a depth is its line's base.
      depth_follows_its_line(pair, k, start, v)  // So it is for the other direction.
      depth_follows_its_line(pair, k, start, both)
    }
  }
}

proof fn keeps_a_normal(pair: Pair, k: Int, part: Ratio, i: Int, j: Int) {
  spec (lines, next) = (pair.lines(k), pair.fixed(k, part))

  require pair.is_valid(), pair.overlaps_along_normals(), 3 <= k < 6, 0 <= i < 6, 0 <= j < 6
  require part.under > 0, window(lines, 36).0.is_below(part), part.is_below(window(lines, 36).1)

  claim next.overlaps_along(next.normal(i, j))

  spec (normal, at) = (pair.normal(i, j), 6 * i + j)

  // The depth follows a line that's level, or else is positive in the window.
  if not normal.is_zero() {
    prove lines[at] == pair.line(k, normal)
    if lines[at].rate == 0 {
      prove lines[at].base == pair.depth(normal) and pair.depth(normal) > 0
      prove lines[at].is_positive_at(part)
    } else {
      is_positive_in_the_window(lines, 36, part, at)
    }

    depth_follows_its_line(pair, k, part, normal)
  }
}

proof fn fixes_an_edge(pair: Pair, k: Int) {
  require pair.is_valid(), pair.overlaps_along_normals(), 3 <= k < 6

  spec part = pair.choice(k)
  spec next = pair.fixed(k, part)

  claim 0 < part.over < part.under and next.is_valid() and next.overlaps_along_normals()

  spec lines = pair.lines(k)

  prove every one in 0..36 {
    every two in 0..36 { lines[one].rises_before(lines[two]) }
  } by {
    lines_leave_room(pair, k, pair.normal(one / 6, one % 6), pair.normal(two / 6, two % 6))
  }

  window_is_open(lines)
  prove every i in 0..6 {
    every j in 0..6 { next.overlaps_along(next.normal(i, j)) }
  } by {
    keeps_a_normal(pair, k, part, i, j)
  }
}

spec fn Shares.with_part(self, k: Int, part: Ratio) -> Shares {
  opaque
  Shares {
    a: if k == 3 { part.over * @whole } else { @a * part.under },
    b: if k == 4 { part.over * @whole } else { @b * part.under },
    c: if k == 5 { part.over * @whole } else { @c * part.under },
    whole: @whole * part.under,
  }
}

proof fn keeps_the_rest(pair: Pair, part: Ratio, shares: Shares) {
  claim pair.rest(shares.with_part(3, part)) == pair.fixed(3, part).rest(shares)
  claim pair.rest(shares.with_part(4, part)) == pair.fixed(4, part).rest(shares)
  claim pair.rest(shares.with_part(5, part)) == pair.fixed(5, part).rest(shares)
}

proof fn meets_if_it_does_when_fixed(pair: Pair, k: Int, part: Ratio) {
  require 3 <= k < 6, 0 < part.over < part.under, pair.fixed(k, part).meets()

  claim pair.meets()

  spec next = pair.fixed(k, part)
  prove every shares: Shares {
    if next.meets_at(shares) { pair.meets() }
  } by {
    spec found = shares.with_part(k, part)
    prove found.is_inside()
    keeps_the_rest(pair, part, shares)
    prove pair.sides.times(found.whole) == next.sides.times(shares.whole)
    prove pair.meets_at(found)
  }
}

proof fn point_is_in_the_box(pair: Pair) {
  require pair.is_valid(), pair.overlaps_along_normals(), pair.scales.is_zero()

  claim pair.meets()

  overlaps_along_any(pair, Arrow { x: 1, y: 0, z: 0 })
  overlaps_along_any(pair, Arrow { x: -1, y: 0, z: 0 })
  overlaps_along_any(pair, Arrow { x: 0, y: 1, z: 0 })
  overlaps_along_any(pair, Arrow { x: 0, y: -1, z: 0 })
  overlaps_along_any(pair, Arrow { x: 0, y: 0, z: 1 })
  overlaps_along_any(pair, Arrow { x: 0, y: 0, z: -1 })
  prove pair.meets_at(Shares { a: 1, b: 1, c: 1, whole: 2 })
}

pub proof fn meets_unless_separated(pair: Pair) {
  require pair.is_valid(), pair.overlaps_along_normals()

  claim pair.meets()

  spec second = pair.fixed(3, pair.choice(3))
  spec third = second.fixed(4, second.choice(4))
  fixes_an_edge(pair, 3)    // This leaves a slice of the crate,
  fixes_an_edge(second, 4)  // then a line,
  fixes_an_edge(third, 5)   // and then a point.
  point_is_in_the_box(third.fixed(5, third.choice(5)))
  meets_if_it_does_when_fixed(third, 5, third.choice(5))    // That point is on the line,
  meets_if_it_does_when_fixed(second, 4, second.choice(4))  // so it's in the slice,
  meets_if_it_does_when_fixed(pair, 3, pair.choice(3))      // and so in the crate.
}

proof fn part_reaches_less(scale: Int, along: Int, part: Int, whole: Int) {
  require 0 <= part <= scale * whole

  claim part * along + Int(along != 0 and 0 < part < scale * whole) <= whole * reach(scale, along)
}

pub proof fn is_not_separated_if_it_meets(pair: Pair, shares: Shares, normal: Arrow) {
  require pair.is_valid(), pair.meets_at(shares)

  claim pair.overlaps_along(normal)

  spec (rest, scales, whole) = (pair.rest(shares), pair.scales, shares.whole)
  part_reaches_less(pair.sides.x, normal.x, rest.x, whole)
  part_reaches_less(pair.sides.y, normal.y, rest.y, whole)
  part_reaches_less(pair.sides.z, normal.z, rest.z, whole)
  part_reaches_less(scales.x, normal.dot(pair.a), shares.a * scales.x, whole)
  part_reaches_less(scales.y, normal.dot(pair.b), shares.b * scales.y, whole)
  part_reaches_less(scales.z, normal.dot(pair.c), shares.c * scales.z, whole)
  prove whole * pair.depth(normal) > 0 or normal.is_zero()
}
