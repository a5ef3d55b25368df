// Why 15 directions are enough to tell whether a crate and a box share any volume. This is known as
// the separating axis theorem.
//
// First, if their extents overlap along those 15, they do along every direction. Then the part of
// one edge that leads to a shared point can be fixed so that they still do, and so can the next.

import ../arrows {
  Arrow, Ratio, between, dots_a_mix, greatest, mix, none_is_greater, ratios_are_in_order,
}

part meeting

// A crate and a box share a point if `target`, which leads from the crate's corner to the box's
// high one, is a sum of parts of their edges. Those are the axes times `sides`, and `a`, `b` and
// `c` times `scales`.
pub spec data Pair { sides: Arrow, a: Arrow, b: Arrow, c: Arrow, scales: Arrow, target: Arrow }

// How far a point is along each of a crate's edges, as parts of `whole`.
pub spec data Shares { a: Int, b: Int, c: Int, whole: Int }

pub spec fn Shares.is_inside(self) -> Bool {
  0 < @a < @whole and 0 < @b < @whole and 0 < @c < @whole
}

pub spec fn Pair.is_valid(self) -> Bool {
  @sides.x > 0
    and @sides.y > 0
    and @sides.z > 0
    and @scales.x >= 0
    and @scales.y >= 0
    and @scales.z >= 0
}

// What's left for the box's edges to make up.
pub spec fn Pair.rest(self, shares: Shares) -> Arrow {
  opaque
  @target.times(shares.whole)
    .plus(@a.times(-shares.a * @scales.x))
    .plus(@b.times(-shares.b * @scales.y))
    .plus(@c.times(-shares.c * @scales.z))
}

pub spec fn Pair.meets_at(self, shares: Shares) -> Bool {
  opaque
  (rest, most) = (@rest(shares), @sides.times(shares.whole))
  shares.is_inside() and 0 < rest.x < most.x and 0 < rest.y < most.y and 0 < rest.z < most.z
}

pub spec fn Pair.meets(self) -> Bool {
  opaque
  any shares: Shares { @meets_at(shares) }
}

pub spec fn Pair.edge(self, number: Int) -> Arrow {
  opaque
  if number < 3 {
    return Arrow { x: Int(number == 0), y: Int(number == 1), z: Int(number == 2) }
  }

  if number == 3 { @a } else if number == 4 { @b } else { @c }
}

// How far the crate reaches along a normal, past where the box begins.
pub spec fn Pair.depth(self, normal: Arrow) -> Int {
  opaque
  @reach(normal) - normal.dot(@target)
}

pub spec fn Pair.reach(self, normal: Arrow) -> Int {
  opaque
  reach(@sides.x, normal.x)
    + reach(@sides.y, normal.y)
    + reach(@sides.z, normal.z)
    + reach(@scales.x, normal.dot(@a))
    + reach(@scales.y, normal.dot(@b))
    + reach(@scales.z, normal.dot(@c))
}

pub spec fn reach(scale: Int, along: Int) -> Int {
  opaque
  scale * max(along, 0)
}

pub spec fn Pair.overlaps_along(self, normal: Arrow) -> Bool {
  normal.is_zero() or @depth(normal) > 0
}

pub spec fn Pair.normal(self, i: Int, j: Int) -> Arrow { @edge(i).cross(@edge(j)) }

pub spec fn Pair.overlaps_along_normals(self) -> Bool {
  opaque
  every i in 0..6 {
    every j in 0..6 { @overlaps_along(@normal(i, j)) }
  }
}

// Whether `inner` is on the same side of 0 as `outer`, or is 0.
spec fn sides_with(inner: Int, outer: Int) -> Bool {
  (inner <= 0 or outer > 0) and (inner >= 0 or outer < 0)
}

// Whether no edge that goes with or against `inner` fails to do the same for `outer`.
spec fn Pair.agrees(self, inner: Arrow, outer: Arrow) -> Bool {
  every k in 0..6 { sides_with(inner.dot(@edge(k)), outer.dot(@edge(k))) }
}

// How many of the edges aren't at right angles to a normal.
spec fn Pair.slants(self, normal: Arrow, count: Int) -> Int {
  decreases max(count, 0)
  claim result >= 0

  if count <= 0 {
    0
  } else {
    @slants(normal, count - 1) + Int(normal.dot(@edge(count - 1)) != 0)
  }
}

proof fn dots_each_edge(pair: Pair, normal: Arrow) {
  claim normal.dot(pair.edge(0)) == normal.x and normal.dot(pair.edge(3)) == normal.dot(pair.a)
  claim normal.dot(pair.edge(1)) == normal.y and normal.dot(pair.edge(4)) == normal.dot(pair.b)
  claim normal.dot(pair.edge(2)) == normal.z and normal.dot(pair.edge(5)) == normal.dot(pair.c)
}

proof fn mixes_reaches(scale: Int, u: Int, of_u: Int, v: Int, of_v: Int) {
  require scale >= 0, of_u >= 0, of_v >= 0

  spec (whole, parts) =
    (reach(scale, of_u * u + of_v * v), of_u * reach(scale, u) + of_v * reach(scale, v))

  claim whole <= parts
  claim if (u >= 0 and v >= 0) or (u <= 0 and v <= 0) { whole == parts }
}

// Depth is convex, and is linear among normals that agree with one another.
proof fn mixes_depths(pair: Pair, u: Arrow, of_u: Int, v: Arrow, of_v: Int, outer: Arrow) {
  require pair.is_valid(), of_u >= 0, of_v >= 0

  spec both = mix(u, of_u, v, of_v)
  spec parts = of_u * pair.depth(u) + of_v * pair.depth(v)

  claim pair.depth(both) <= parts
  claim if pair.agrees(u, outer) and pair.agrees(v, outer) { pair.depth(both) == parts }

  dots_each_edge(pair, u)
  dots_each_edge(pair, v)
  dots_a_mix(u, of_u, v, of_v, pair.a)
  dots_a_mix(u, of_u, v, of_v, pair.b)
  dots_a_mix(u, of_u, v, of_v, pair.c)
  dots_a_mix(u, of_u, v, of_v, pair.target)
  prove both.x == of_u * u.x + of_v * v.x
    and both.y == of_u * u.y + of_v * v.y
    and both.z == of_u * u.z + of_v * v.z
  mixes_reaches(pair.sides.x, u.x, of_u, v.x, of_v)
  mixes_reaches(pair.sides.y, u.y, of_u, v.y, of_v)
  mixes_reaches(pair.sides.z, u.z, of_u, v.z, of_v)
  mixes_reaches(pair.scales.x, u.dot(pair.a), of_u, v.dot(pair.a), of_v)
  mixes_reaches(pair.scales.y, u.dot(pair.b), of_u, v.dot(pair.b), of_v)
  mixes_reaches(pair.scales.z, u.dot(pair.c), of_u, v.dot(pair.c), of_v)
}

pub proof fn scales_depth(pair: Pair, normal: Arrow, factor: Int) {
  require pair.is_valid(), factor >= 0

  claim pair.depth(normal.times(factor)) == factor * pair.depth(normal)

  mixes_depths(pair, normal, factor, normal, 0, normal)
}

// Whether one of the 15 is at right angles to every edge that `normal` is.
spec fn Pair.is_pivot(self, i: Int, j: Int, normal: Arrow) -> Bool {
  opaque
  not @normal(i, j).is_zero() and every k in 0..6 {
    if normal.dot(@edge(k)) == 0 { @normal(i, j).dot(@edge(k)) == 0 }
  }
}

proof fn lie_in_a_plane(normal: Arrow, a: Arrow, b: Arrow, c: Arrow) {
  require not normal.is_zero(), normal.dot(a) == 0, normal.dot(b) == 0, normal.dot(c) == 0

  claim a.cross(b).dot(c) == 0

  prove normal.times(a.cross(b).dot(c))
    == b.cross(c)
      .times(normal.dot(a))
      .plus(c.cross(a).times(normal.dot(b)))
      .plus(a.cross(b).times(normal.dot(c)))
}

spec fn Pair.has_pivot(self, normal: Arrow) -> Bool {
  any i in 0..6 {
    any j in 0..6 { @is_pivot(i, j, normal) }
  }
}

proof fn edge_has_a_pivot(pair: Pair, normal: Arrow, i: Int) {
  require not normal.is_zero(),
    0 <= i < 6,
    normal.dot(pair.edge(i)) == 0,
    not pair.edge(i).is_zero()

  claim pair.has_pivot(normal)

  if not pair.has_pivot(normal) {
    prove every j in 0..6 {
      if normal.dot(pair.edge(j)) == 0 { pair.normal(i, j).is_zero() }
    } by {
      prove every k in 0..6 {
        if normal.dot(pair.edge(k)) == 0 { pair.normal(i, j).dot(pair.edge(k)) == 0 }
      } by {
        lie_in_a_plane(normal, pair.edge(i), pair.edge(j), pair.edge(k))
      }

      prove not pair.is_pivot(i, j, normal)
    }

    spec axis = Int(pair.edge(i).x != 0)
    prove not pair.normal(i, axis).is_zero()
    prove every k in 0..6 {
      if normal.dot(pair.edge(k)) == 0 { pair.normal(i, axis).dot(pair.edge(k)) == 0 }
    }
  }
}

proof fn finds_a_pivot(pair: Pair, normal: Arrow) {
  require not normal.is_zero()

  claim pair.has_pivot(normal)

  if not pair.has_pivot(normal) {
    prove every k in 0..6 {
      if normal.dot(pair.edge(k)) == 0 { pair.normal(0, 1).dot(pair.edge(k)) == 0 }
    } by {
      if not pair.edge(k).is_zero() { edge_has_a_pivot(pair, normal, k) }
    }

    prove pair.is_pivot(0, 1, normal)
  }
}

// For each edge, how far it goes along `pivot`, over how far it goes along `normal`.
spec fn Pair.slope(self, normal: Arrow, pivot: Arrow, k: Int) -> Ratio {
  (over, under) = (pivot.dot(@edge(k)), normal.dot(@edge(k)))
  if under < 0 { Ratio { over: -over, under: -under } } else { Ratio { over, under } }
}

spec fn Pair.slopes(self, normal: Arrow, pivot: Arrow) -> [Ratio] {
  opaque

  claim result.size == 6 and every k in 0..6 { result[k] == @slope(normal, pivot, k) }

  range_list(0, 6).map(k => @slope(normal, pivot, k))
}

spec fn Pair.steepest(self, normal: Arrow, pivot: Arrow) -> Int {
  greatest(@slopes(normal, pivot), 6)
}

proof fn has_fewer_slants(pair: Pair, inner: Arrow, outer: Arrow, k: Int, count: Int) {
  require pair.agrees(inner, outer), 0 <= count <= 6, k >= 0
  require inner.dot(pair.edge(k)) == 0, outer.dot(pair.edge(k)) != 0
  decreases count

  claim pair.slants(inner, count) + Int(k < count) <= pair.slants(outer, count)

  if count > 0 { has_fewer_slants(pair, inner, outer, k, count - 1) }
}

// A normal can be turned away from a pivot until one more edge is at right angles to it.
proof fn turns_to_an_edge(pair: Pair, normal: Arrow, pivot: Arrow) {
  require not normal.is_zero()
  require every k in 0..6 {
    if normal.dot(pair.edge(k)) == 0 { pivot.dot(pair.edge(k)) == 0 }
  }

  spec last = pair.steepest(normal, pivot)
  spec slope = pair.slope(normal, pivot, last)
  spec turned = mix(normal, slope.over, pivot, -slope.under)

  claim slope.under > 0 and pair.agrees(turned, normal) and turned.dot(pair.edge(last)) == 0
  claim pair.slants(turned, 6) < pair.slants(normal, 6)

  prove every k in 0..6 {
    sides_with(turned.dot(pair.edge(k)), normal.dot(pair.edge(k)))
  } by {
    dots_a_mix(normal, slope.over, pivot, -slope.under, pair.edge(k))
    if normal.dot(pair.edge(k)) != 0 { none_is_greater(pair.slopes(normal, pivot), 6, k) }
  }

  dots_a_mix(normal, slope.over, pivot, -slope.under, pair.edge(last))
  has_fewer_slants(pair, turned, normal, last, 6)
}

proof fn turns_cancel(normal: Arrow, pivot: Arrow, one: Ratio, two: Ratio) {
  spec u = mix(normal, one.over, pivot, -one.under)
  spec v = mix(normal, two.over, pivot.times(-1), -two.under)

  claim mix(u, two.under, v, one.under) == normal.times(two.under * one.over + one.under * two.over)
}

proof fn mix_points_forward(
  u: Arrow,
  of_u: Int,
  v: Arrow,
  of_v: Int,
  normal: Arrow,
  factor: Int,
  edge: Arrow,
) {
  require mix(u, of_u, v, of_v) == normal.times(factor), of_v > 0
  require u.dot(edge) == 0, normal.dot(edge) != 0, sides_with(v.dot(edge), normal.dot(edge))

  claim factor >= 0

  // Both sides are measured along the edge.
  prove factor * normal.dot(edge) == of_v * v.dot(edge) by { dots_a_mix(u, of_u, v, of_v, edge) }
}

// A normal lies between two that have fewer slants, unless it's parallel to its pivot.
proof fn overlaps_between(pair: Pair, normal: Arrow, pivot: Arrow, back: Arrow) {
  require pair.is_valid(), not normal.is_zero(), not pivot.is_zero(), back == pivot.times(-1)
  require pair.depth(pivot) > 0, pair.depth(back) > 0
  require every k in 0..6 {
    if normal.dot(pair.edge(k)) == 0 { pivot.dot(pair.edge(k)) == 0 }
  }

  require every other: Arrow {
    if pair.slants(other, 6) < pair.slants(normal, 6) { pair.overlaps_along(other) }
  }

  claim pair.depth(normal) > 0

  spec edge = pair.edge(pair.steepest(normal, pivot))
  spec one = pair.slope(normal, pivot, pair.steepest(normal, pivot))
  spec two = pair.slope(normal, back, pair.steepest(normal, back))
  spec (u, v) = (mix(normal, one.over, pivot, -one.under), mix(normal, two.over, back, -two.under))
  turns_to_an_edge(pair, normal, pivot)
  turns_to_an_edge(pair, normal, back)
  if u.is_zero() {
    spec parallel = if one.over < 0 { back } else { pivot }
    scales_depth(pair, normal, one.over.abs())
    scales_depth(pair, parallel, one.under)
  } else {
    spec factor = two.under * one.over + one.under * two.over
    turns_cancel(normal, pivot, one, two)
    mix_points_forward(u, two.under, v, one.under, normal, factor, edge)
    prove pair.depth(u) > 0 and pair.depth(v) >= 0
    mixes_depths(pair, u, two.under, v, one.under, normal)
    scales_depth(pair, normal, factor)
  }
}

pub proof fn overlaps_along_any(pair: Pair, normal: Arrow) {
  require pair.is_valid(), pair.overlaps_along_normals()
  decreases pair.slants(normal, 6)

  claim pair.overlaps_along(normal)

  if not normal.is_zero() {
    prove every other: Arrow {
      if pair.slants(other, 6) < pair.slants(normal, 6) { pair.overlaps_along(other) }
    } by {
      overlaps_along_any(pair, other)
    }

    finds_a_pivot(pair, normal)
    prove every i in 0..6 {
      every j in 0..6 {
        if pair.is_pivot(i, j, normal) { pair.depth(normal) > 0 }
      }
    } by {
      prove pair.normal(j, i) == pair.normal(i, j).times(-1)
      overlaps_between(pair, normal, pair.normal(i, j), pair.normal(j, i))
    }
  }
}
