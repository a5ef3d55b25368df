// Why a crate that's made from measurements holds the true box.
//
// Along each of the box's axes, one edge goes further than the box does, even after taking off all
// that the other two go. So no point of the box can need more than the whole of any edge.

part of measuring

spec fn Bearing.arrow(self) -> Arrow { Arrow { x: @x, y: @y, z: @z } }

spec fn Bearing.is_close(self, parts: Int) -> Bool {
  opaque
  excess = @length * @length - @arrow().dot(@arrow())
  @length > 0 and 0 <= excess and excess * parts <= @length * @length
}

spec fn scale_for(direction: Arrow) -> Int {
  opaque
  max_coordinate / max(max(direction.x.abs(), max(direction.y.abs(), direction.z.abs())), 1)
}

// Whether an arrow is within so many halves of a unit, on each axis, of going `size` along a
// bearing.
spec fn Bearing.leads_to(self, arrow: Arrow, size: Int, halves: Int) -> Bool {
  opaque
  is_near(arrow.x, @x * size, @length, halves)
    and is_near(arrow.y, @y * size, @length, halves)
    and is_near(arrow.z, @z * size, @length, halves)
}

spec fn is_near(number: Int, over: Int, under: Int, halves: Int) -> Bool {
  -halves * under <= 2 * (number * under - over) <= halves * under
}

// Whether an arrow goes `size` along a bearing, to within so many tenths of a unit.
spec fn Bearing.measures(self, arrow: Arrow, size: Int, tenths: Int) -> Bool {
  -tenths * @length <= 10 * (@arrow().dot(arrow) - size * @length) <= tenths * @length
}

proof fn square_is_large(arrow: Arrow) {
  require max(arrow.x.abs(), max(arrow.y.abs(), arrow.z.abs())) >= 1 << 39

  claim arrow.dot(arrow) >= 1 << 78
}

proof fn root_is_close(bearing: Bearing) {
  spec (square, length) = (bearing.arrow().dot(bearing.arrow()), bearing.length)

  require length >= 1, (length - 1) * (length - 1) < square <= length * length, square >= 1 << 78

  claim bearing.is_close(1 << 38)
}

proof fn cross_is_close(a: Bearing, b: Bearing, c: Bearing) {
  require a.is_close(1 << 38), b.is_close(1 << 38), a.arrow().dot(b.arrow()) == 0
  require c.arrow() == a.arrow().cross(b.arrow()), c.length == a.length * b.length

  claim c.is_close(1 << 37) and a.is_close(1 << 37) and b.is_close(1 << 37)

  squares_a_cross(a.arrow(), b.arrow())
  errors_add_up(
    a.arrow().dot(a.arrow()),
    a.length * a.length,
    b.arrow().dot(b.arrow()),
    b.length * b.length,
  )
}

proof fn squares_a_cross(a: Arrow, b: Arrow) {
  claim a.cross(b).dot(a.cross(b)) == a.dot(a) * b.dot(b) - a.dot(b) * a.dot(b)
  claim a.dot(a.cross(b)) == 0 and b.dot(a.cross(b)) == 0
}

proof fn errors_add_up(a: Int, above_a: Int, b: Int, above_b: Int) {
  require 0 <= (above_a - a) * (1 << 38) <= above_a, 0 <= (above_b - b) * (1 << 38) <= above_b

  claim 0 <= (above_a * above_b - a * b) * (1 << 37) <= above_a * above_b
}

proof fn parts_are_short(bearing: Bearing) {
  require bearing.is_close(1 << 37)

  spec (x, y, z) = (bearing.arrow().x.abs(), bearing.arrow().y.abs(), bearing.arrow().z.abs())

  claim 4 * (x + y + z) <= 7 * bearing.length and max(x, max(y, z)) <= bearing.length

  sum_is_short(x, y, z, bearing.length)
}

proof fn sum_is_short(x: Int, y: Int, z: Int, length: Int) {
  require x >= 0, y >= 0, z >= 0, length >= 0, x * x + y * y + z * z <= length * length

  claim 4 * (x + y + z) <= 7 * length and max(x, max(y, z)) <= length
}

proof fn squares_keep_order(a: Int, b: Int) {
  require a >= 0

  claim (b * b <= a * a) == (-a <= b <= a) and b * b >= 0
}

// Rounding moves an arrow by less than 9/10 of a unit along any bearing.
proof fn rounding_is_small(along: Bearing, own: Bearing, arrow: Arrow, size: Int, halves: Int) {
  require along.is_close(1 << 37), own.length > 0, own.leads_to(arrow, size, halves)
  require along == own or along.arrow().dot(own.arrow()) == 0,
    0 <= size <= 1 << 20,
    1 <= halves <= 2

  spec expected = if along.arrow().dot(own.arrow()) == 0 { 0 } else { size }

  claim along.measures(arrow, expected, 9 * halves)

  spec error = mix(arrow, 2 * own.length, own.arrow(), -2 * size)
  spec both = along.length * own.length
  dots_a_mix(arrow, 2 * own.length, own.arrow(), -2 * size, along.arrow())
  dot_is_short(along, error, halves * own.length)
  prove 0 <= 100 * (expected * both - size * along.arrow().dot(own.arrow())) <= both
}

proof fn dot_is_short(bearing: Bearing, arrow: Arrow, most: Int) {
  require bearing.is_close(1 << 37), max(arrow.x.abs(), max(arrow.y.abs(), arrow.z.abs())) <= most

  claim 4 * bearing.arrow().dot(arrow).abs() <= 7 * bearing.length * most

  spec own = bearing.arrow()
  parts_are_short(bearing)
  prove (own.x * arrow.x).abs() <= own.x.abs() * most
  prove (own.y * arrow.y).abs() <= own.y.abs() * most
  prove (own.z * arrow.z).abs() <= own.z.abs() * most
}

// How much further one edge goes along an axis than the other two together.
spec fn lead(axis: Arrow, own: Arrow, second: Arrow, third: Arrow) -> Int {
  axis.dot(own) - axis.dot(second).abs() - axis.dot(third).abs()
}

spec fn is_covered(
  arrow: Arrow,
  under: Int,
  axis: Arrow,
  own: Arrow,
  second: Arrow,
  third: Arrow,
) -> Bool {
  opaque
  lead(axis, own, second, third) > 0
    and axis.dot(arrow).abs() <= lead(axis, own, second, third) * under
}

// If `whole` times an arrow is a sum of multiples of the edges, the largest multiple is limited.
proof fn limits_the_largest(
  arrow: Arrow,
  under: Int,
  axis: Arrow,
  own: Arrow,
  second: Arrow,
  third: Arrow,
  parts: Shares,
) {
  require is_covered(arrow, under, axis, own, second, third), parts.whole >= 0
  require arrow.times(parts.whole) == sum_of(parts, own, second, third)

  claim parts.a.abs() < max(parts.b.abs(), parts.c.abs()) or parts.a.abs() <= parts.whole * under

  if parts.a.abs() >= max(parts.b.abs(), parts.c.abs()) {
    spec excess = lead(axis, own, second, third)
    dots_a_sum(axis, arrow, parts, own, second, third)
    product_is_short(parts.b, parts.a.abs(), axis.dot(second))
    product_is_short(parts.c, parts.a.abs(), axis.dot(third))
    product_is_short(axis.dot(arrow), excess * under, parts.whole)
    prove parts.a.abs() * excess <= parts.whole * under * excess
  }
}

proof fn product_is_short(number: Int, most: Int, factor: Int) {
  require number.abs() <= most

  claim (number * factor).abs() <= most * factor.abs()
}

proof fn dots_a_sum(axis: Arrow, arrow: Arrow, parts: Shares, a: Arrow, b: Arrow, c: Arrow) {
  claim axis.dot(sum_of(parts, a, b, c))
    == parts.a * axis.dot(a) + parts.b * axis.dot(b) + parts.c * axis.dot(c)
  claim axis.dot(arrow.times(parts.whole)) == parts.whole * axis.dot(arrow)
}

// The true box's axes, the edges that were rounded from them, and twice the crate's middle.
spec data Frame {
  ahead: Bearing,
  left: Bearing,
  up: Bearing,
  a: Arrow,
  b: Arrow,
  c: Arrow,
  middle: Arrow,
}

spec fn Frame.covers(self, arrow: Arrow, under: Int) -> Bool {
  is_covered(arrow, under, @ahead.arrow(), @a, @b, @c)
    and is_covered(arrow, under, @left.arrow(), @b, @c, @a)
    and is_covered(arrow, under, @up.arrow(), @c, @a, @b)
}

proof fn limits_the_parts(frame: Frame, arrow: Arrow, under: Int, parts: Shares) {
  require frame.covers(arrow, under), parts.whole >= 0
  require arrow.times(parts.whole) == sum_of(parts, frame.a, frame.b, frame.c)

  claim max(parts.a.abs(), max(parts.b.abs(), parts.c.abs())) <= parts.whole * under

  spec (a, b, c) = (frame.a, frame.b, frame.c)
  limits_the_largest(arrow, under, frame.ahead.arrow(), a, b, c, parts)
  limits_the_largest(arrow, under, frame.left.arrow(), b, c, a, Shares {
    ..parts,
    a: parts.b,
    b: parts.c,
    c: parts.a,
  })

  limits_the_largest(arrow, under, frame.up.arrow(), c, a, b, Shares {
    ..parts,
    a: parts.c,
    b: parts.a,
    c: parts.b,
  })
}

// Cramer's rule.
spec fn parts_of(arrow: Arrow, a: Arrow, b: Arrow, c: Arrow) -> Shares {
  opaque

  claim arrow.times(result.whole) == sum_of(result, a, b, c)
  claim result.whole == a.cross(b).dot(c) and result.c == a.cross(b).dot(arrow)

  Shares {
    a: b.cross(c).dot(arrow),
    b: c.cross(a).dot(arrow),
    c: a.cross(b).dot(arrow),
    whole: a.cross(b).dot(c),
  }
}

proof fn edges_have_volume(frame: Frame, arrow: Arrow, under: Int) {
  require frame.covers(arrow, under)

  claim frame.a.cross(frame.b).dot(frame.c) != 0

  spec (a, b, c) = (frame.a, frame.b, frame.c)
  if a.cross(b).dot(c) == 0 {
    limits_the_parts(frame, arrow, under, parts_of(a.cross(b), a, b, c))
    prove a.cross(b).is_zero()
    spec axis = frame.ahead.arrow()
    spec parts = Shares { a: axis.dot(b), b: -axis.dot(a), c: 0, whole: 0 }
    limits_the_parts(frame, arrow, under, parts)
  }
}

// Twice the step from the crate's middle to a point, times `point.under`.
spec fn Frame.offset_of(self, point: ExactPoint) -> Arrow {
  mix(point.over, 2, @middle, -point.under)
}

proof fn counts_from_the_corner(
  frame: Frame,
  corner: Arrow,
  point: ExactPoint,
  parts: Shares,
  found: Shares,
) {
  spec half = parts.whole * point.under

  require frame.middle == corner.times(2).plus(frame.a).plus(frame.b).plus(frame.c)
  require frame.offset_of(point).times(parts.whole) == sum_of(parts, frame.a, frame.b, frame.c)
  require found
    == Shares { a: half + parts.a, b: half + parts.b, c: half + parts.c, whole: 2 * half }

  spec reached = corner.times(found.whole).plus(sum_of(found, frame.a, frame.b, frame.c))

  claim reached == point.over.times(2 * parts.whole)

  prove frame.middle.times(half).plus(frame.offset_of(point).times(parts.whole))
    == point.over.times(2 * parts.whole)
}

proof fn spans_what_it_covers(frame: Frame, corner: Arrow, point: ExactPoint) {
  require frame.covers(frame.offset_of(point), point.under), point.under > 0
  require frame.middle == corner.times(2).plus(frame.a).plus(frame.b).plus(frame.c)

  claim any shares: Shares {
    shares_lead_to(point, shares, corner, frame.a, frame.b, frame.c)
  }

  spec offset = frame.offset_of(point)
  spec signed = parts_of(offset, frame.a, frame.b, frame.c)
  spec parts = if signed.whole > 0 {
    signed
  } else {
    Shares { a: -signed.a, b: -signed.b, c: -signed.c, whole: -signed.whole }
  }

  edges_have_volume(frame, offset, point.under)
  limits_the_parts(frame, offset, point.under, parts)
  spec half = parts.whole * point.under
  spec found = Shares { a: half + parts.a, b: half + parts.b, c: half + parts.c, whole: 2 * half }
  counts_from_the_corner(frame, corner, point, parts, found)
}

spec fn Frame.is_for(self, box: Measurements) -> Bool {
  (ahead, left) = (scale_for(box.ahead()), scale_for(box.left()))
  ahead > 0
    and left > 0
    and @ahead.arrow() == box.ahead().times(ahead)
    and @left.arrow() == box.left().times(left)
    and @up.arrow() == @ahead.arrow().cross(@left.arrow())
    and @ahead.is_close(1 << 37)
    and @left.is_close(1 << 37)
    and @up.is_close(1 << 37)
    and @ahead.leads_to(@a, box.length + padding, 1)
    and @left.leads_to(@b, box.width + padding, 1)
    and @up.leads_to(@c, box.height + if box.heading.z == 0 { 0 } else { padding }, 1)
    and @up.leads_to(@middle, box.height, 2)
}

proof fn axes_are_square(box: Measurements, of_ahead: Int, of_left: Int) {
  spec (ahead, left) = (box.ahead().times(of_ahead), box.left().times(of_left))
  spec up = ahead.cross(left)

  claim ahead.dot(left) == 0 and ahead.dot(up) == 0 and left.dot(up) == 0
  claim left.dot(ahead) == 0 and up.dot(ahead) == 0 and up.dot(left) == 0
  claim up == box.up().times(of_ahead * of_left)
}

proof fn bearing_keeps_the_limit(
  bearing: Bearing,
  axis: Arrow,
  scale: Int,
  arrow: Arrow,
  limit: Int,
) {
  require bearing.is_close(1 << 37), bearing.arrow() == axis.times(scale), scale > 0, limit >= 0
  require goes_at_most(arrow, axis, limit)

  spec along = bearing.arrow().dot(arrow)

  claim along.abs() <= limit * bearing.length and (along >= 0) == (axis.dot(arrow) >= 0)

  prove along == scale * axis.dot(arrow)
  prove bearing.arrow().dot(bearing.arrow()) == scale * scale * axis.dot(axis)
  mul_monotonic(scale * scale * axis.dot(axis), bearing.length * bearing.length, limit * limit)
  squares_keep_order(limit * bearing.length, scale * axis.dot(arrow))
}

// `from` is twice the true middle's place along the bearing.
proof fn padding_is_enough(
  bearing: Bearing,
  own: Arrow,
  second: Arrow,
  third: Arrow,
  middle: Arrow,
  point: ExactPoint,
  size: Int,
  from: Int,
) {
  require bearing.length > 0, size > 0, point.under > 0
  require bearing.measures(own, size + padding, 9), bearing.measures(middle, from, 18)
  require bearing.measures(second, 0, 9), bearing.measures(third, 0, 9)

  spec unit = bearing.length * point.under

  require -size * unit <= 2 * bearing.arrow().dot(point.over) - from * unit <= size * unit

  claim is_covered(
    mix(point.over, 2, middle, -point.under),
    point.under,
    bearing.arrow(),
    own,
    second,
    third,
  )

  dots_a_mix(point.over, 2, middle, -point.under, bearing.arrow())
  mul_monotonic((size + 2) * bearing.length, lead(bearing.arrow(), own, second, third), point.under)
}

proof fn measures_the_frame(frame: Frame, box: Measurements, axis: Int) {
  require frame.is_for(box), 0 <= axis < 3

  spec along = if axis == 0 { frame.ahead } else if axis == 1 { frame.left } else { frame.up }
  spec height = box.height + if box.heading.z == 0 { 0 } else { padding }

  claim along.length > 0
  claim along.measures(frame.a, if axis == 0 { box.length + padding } else { 0 }, 9)
  claim along.measures(frame.b, if axis == 1 { box.width + padding } else { 0 }, 9)
  claim along.measures(frame.c, if axis == 2 { height } else { 0 }, 9)
  claim along.measures(frame.middle, if axis == 2 { box.height } else { 0 }, 18)

  axes_are_square(box, scale_for(box.ahead()), scale_for(box.left()))
  prove along.arrow().dot(along.arrow()) != 0
  rounding_is_small(along, frame.ahead, frame.a, box.length + padding, 1)
  rounding_is_small(along, frame.left, frame.b, box.width + padding, 1)
  rounding_is_small(along, frame.up, frame.c, height, 1)  // The third edge is like the others.
  rounding_is_small(along, frame.up, frame.middle, box.height, 2)  // It has the corner twice.
}

proof fn level_frame_is_exact(frame: Frame, box: Measurements) {
  require frame.is_for(box),
    box.heading.z == 0,
    (frame.middle.z - frame.a.z - frame.b.z - frame.c.z) % 2 == 0

  claim frame.up.x == 0 and frame.up.y == 0 and frame.up.z > 0
  claim frame.a.z == 0
    and frame.b.z == 0
    and frame.c.z == box.height
    and frame.middle.z == box.height

  axes_are_square(box, scale_for(box.ahead()), scale_for(box.left()))
  level_box_is_upright(box)
  prove frame.a.z == 0 and frame.b.z == 0
  height_is_kept(frame.up, frame.c, box.height, 1)
  height_is_kept(frame.up, frame.middle, box.height, 2)
}

proof fn level_box_is_upright(box: Measurements) {
  require box.heading.z == 0

  claim box.up().x == 0 and box.up().y == 0 and box.up().z > 0
}

proof fn height_is_kept(up: Bearing, arrow: Arrow, size: Int, halves: Int) {
  require up.is_close(1 << 37), up.x == 0, up.y == 0, up.z > 0
  require up.leads_to(arrow, size, halves), 0 <= size <= 1 << 20, 1 <= halves <= 2

  claim (arrow.z - size).abs() < halves

  parts_are_short(up)
  spec short = up.length - up.z
  prove short * up.length * (1 << 37) <= up.length * up.length
}

proof fn measures_straight_up(arrow: Arrow, up: Arrow, limit: Int) {
  require up.x == 0,
    up.y == 0,
    up.z > 0,
    limit >= 0,
    goes_at_most(arrow, up, limit),
    up.dot(arrow) >= 0

  claim 0 <= arrow.z <= limit

  prove up.dot(arrow) == up.z * arrow.z and up.dot(up) == up.z * up.z
}

proof fn covers_a_level_height(frame: Frame, box: Measurements, point: ExactPoint) {
  require box.holds(point), box.heading.z == 0, frame.up.x == 0, frame.up.y == 0, frame.up.z > 0
  require frame.a.z == 0, frame.b.z == 0, frame.c.z == box.height, frame.middle.z == box.height

  claim is_covered(frame.offset_of(point), point.under, frame.up.arrow(), frame.c, frame.a, frame.b)

  measures_straight_up(point.over, box.up(), box.height * point.under)
}

proof fn covers_the_box(frame: Frame, box: Measurements, point: ExactPoint) {
  require frame.is_for(box),
    box.holds(point),
    (frame.middle.z - frame.a.z - frame.b.z - frame.c.z) % 2 == 0

  claim frame.covers(frame.offset_of(point), point.under)

  spec (a, b, c, middle) = (frame.a, frame.b, frame.c, frame.middle)
  spec (of_ahead, of_left) = (scale_for(box.ahead()), scale_for(box.left()))
  spec doubled = point.over.times(2)
  prove is_covered(frame.offset_of(point), point.under, frame.ahead.arrow(), a, b, c) by {
    measures_the_frame(frame, box, 0)
    bearing_keeps_the_limit(frame.ahead, box.ahead(), of_ahead, doubled, box.length * point.under)
    padding_is_enough(frame.ahead, a, b, c, middle, point, box.length, 0)
  }

  prove is_covered(frame.offset_of(point), point.under, frame.left.arrow(), b, c, a) by {
    measures_the_frame(frame, box, 1)
    bearing_keeps_the_limit(frame.left, box.left(), of_left, doubled, box.width * point.under)
    padding_is_enough(frame.left, b, c, a, middle, point, box.width, 0)
  }

  if box.heading.z == 0 {
    level_frame_is_exact(frame, box)
    covers_a_level_height(frame, box, point)
  } else {
    axes_are_square(box, of_ahead, of_left)
    measures_the_frame(frame, box, 2)
    bearing_keeps_the_limit(
      frame.up,
      box.up(),
      of_ahead * of_left,
      point.over,
      box.height * point.under,
    )
    padding_is_enough(frame.up, c, a, b, middle, point, box.height, box.height)
  }
}

proof fn stays_in_range(bearing: Bearing, arrow: Arrow, size: Int, halves: Int) {
  require bearing.is_close(1 << 37), bearing.leads_to(arrow, size, halves), size >= 0, halves <= 4

  claim max(arrow.x.abs(), max(arrow.y.abs(), arrow.z.abs())) <= size + 2

  parts_are_short(bearing)
  product_is_short(bearing.x, bearing.length, size)
  product_is_short(bearing.y, bearing.length, size)
  product_is_short(bearing.z, bearing.length, size)
}

proof fn errors_subtract(bearing: Bearing, long: Arrow, short: Arrow, size: Int, added: Int) {
  require bearing.leads_to(long, size + added, 1), bearing.leads_to(short, size, 2)

  claim bearing.leads_to(long.plus(short.times(-1)), added, 3)
}

spec fn frame_of(
  ahead: Bearing,
  left: Bearing,
  up: Bearing,
  corner: Vector,
  edges: [Vector; 3],
) -> Frame {
  (a, b, c) = (Arrow.of(edges[0]), Arrow.of(edges[1]), Arrow.of(edges[2]))
  Frame { ahead, left, up, a, b, c, middle: Arrow.of(corner).times(2).plus(a).plus(b).plus(c) }
}

proof fn rounds_outward(
  box: Measurements,
  ahead: Bearing,
  left: Bearing,
  up: Bearing,
  corner: Vector,
  edges: [Vector; 3],
) {
  spec frame = frame_of(ahead, left, up, corner, edges)

  require frame.is_for(box)

  claim box.is_held_by(corner, edges) and frame.a.cross(frame.b).dot(frame.c) != 0
  claim box.heading.z != 0 or box.has_the_base_and_top_of(corner, edges)

  prove every point: ExactPoint {
    if box.holds(point) {
      any shares: Shares {
        shares_lead_to(point, shares, Arrow.of(corner), frame.a, frame.b, frame.c)
      }
    }
  } by {
    covers_the_box(frame, box, point)  // This is where the padding is used.
    spans_what_it_covers(frame, Arrow.of(corner), point)
  }

  spec anchor = ExactPoint { over: Arrow { x: 0, y: 0, z: 0 }, under: 1 }
  covers_the_box(frame, box, anchor)
  edges_have_volume(frame, frame.offset_of(anchor), 1)
  if box.heading.z == 0 { level_frame_is_exact(frame, box) }
}

proof fn rounds_within_range(
  box: Measurements,
  ahead: Bearing,
  left: Bearing,
  up: Bearing,
  corner: Vector,
  edges: [Vector; 3],
) {
  spec frame = frame_of(ahead, left, up, corner, edges)

  require frame.is_for(box)

  claim corner.is_within(1 << 20) and every edge in edges { edge.is_within(1 << 20) }

  spec added = if box.heading.z == 0 { 0 } else { padding }
  stays_in_range(ahead, frame.a, box.length + padding, 1)
  stays_in_range(left, frame.b, box.width + padding, 1)
  stays_in_range(up, frame.c, box.height + added, 1)
  errors_subtract(up, frame.c, frame.middle, box.height, added)
  stays_in_range(up, frame.c.plus(frame.middle.times(-1)), added, 3)
}

proof fn measures_along_an_axis(arrow: Arrow, axis: Arrow, limit: Int) {
  require axis.z == 0, (axis.x == 0) != (axis.y == 0), limit >= 0, goes_at_most(arrow, axis, limit)

  spec along = if axis.y == 0 { arrow.x } else { arrow.y }

  claim along.abs() <= limit

  spec scale = axis.x + axis.y
  scaling_keeps_order(along * along, limit * limit, scale * scale)
  squares_keep_order(limit, along)
}

proof fn covers_a_level_size(
  frame: Frame,
  point: ExactPoint,
  axis: Arrow,
  own: Arrow,
  second: Arrow,
  third: Arrow,
  size: Int,
) {
  spec along = if axis.y == 0 { point.over.x } else { point.over.y }

  require axis.z == 0, axis.x.abs() + axis.y.abs() == 1, frame.middle.x == 0, frame.middle.y == 0
  require 0 < size <= axis.dot(own), axis.dot(second) == 0, axis.dot(third) == 0
  require point.under > 0, 2 * along.abs() <= size * point.under

  claim is_covered(frame.offset_of(point), point.under, axis, own, second, third)
}

// With a heading along x or y, each edge goes along just one of the box's axes.
proof fn needs_no_padding(box: Measurements, corner: Vector, edges: [Vector; 3]) {
  spec (x, y) = (box.heading.x.sign(), box.heading.y.sign())
  spec (length, width) = (box.length + box.length % 2, box.width + box.width % 2)
  spec frame = frame_of(
    Bearing { x, y, z: 0, length: 1 },
    Bearing { x: -y, y: x, z: 0, length: 1 },
    Bearing { x: 0, y: 0, z: 1, length: 1 },
    corner,
    edges,
  )

  require box.is_along_an_axis()
  require frame.a == frame.ahead.arrow().times(length), frame.b == frame.left.arrow().times(width)
  require frame.c == frame.up.arrow().times(box.height), frame.middle == frame.c

  claim box.is_held_by(corner, edges) and frame.a.cross(frame.b).dot(frame.c) != 0

  prove every point: ExactPoint {
    if box.holds(point) {
      any shares: Shares {
        shares_lead_to(point, shares, Arrow.of(corner), frame.a, frame.b, frame.c)
      }
    }
  } by {
    measures_along_an_axis(point.over.times(2), box.ahead(), box.length * point.under)
    measures_along_an_axis(point.over.times(2), box.left(), box.width * point.under)
    covers_a_level_size(frame, point, frame.ahead.arrow(), frame.a, frame.b, frame.c, box.length)
    covers_a_level_size(frame, point, frame.left.arrow(), frame.b, frame.c, frame.a, box.width)
    covers_a_level_height(frame, box, point)
    spans_what_it_covers(frame, Arrow.of(corner), point)
  }
}
