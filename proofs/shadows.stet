// Why cutting a ray's times down to bytes never loses a cell.

part of shadows

spec fn Shadow.is_for(self, spans: [Span; 3], a: Int, b: Int) -> Bool {
  opaque
  if not (0 <= a < 3 and 0 <= b < 3 and @scale < 64) { return false }

  rise = ((u64(spans[a]) <<% @scale) >> 48) + 1
  drop = (u64(spans[b]) <<% @scale) >> 48
  @scale == u64(spans[a] + spans[b]).leading_zeros() - 2 and rise < 1 << 16 and every k in 0..64 {
    @offsets[k] == offset_of(u16(rise), u16(drop), indexes[a][k], indexes[b][k])
      and @limits[k] == (rise + drop + 256 + 8) / 256
  }
}

proof fn wrapping_shift_multiplies(number: Int, shift: Int) {
  require -(1 << 63) <= number < 1 << 63, 0 <= shift < 64

  claim u64.wrap(number) <<% shift == (number * (1 << shift)).floor_mod(1 << 64)
}

proof fn scales_the_spans(a: Span, b: Span, scale: Int, halvings: Int) {
  require scale == u64(a + b).leading_zeros() - 2,
    0 <= halvings < 64,
    (a >> halvings) << halvings == a

  claim 0 <= scale and scale + halvings < 64 by bits
  claim (a + b) << scale < 1 << 62 by bits
}

// All three numbers are scaled so that a unit is 2^56.
proof fn rounds_outward(a: Int, b: Int, difference: Int, i: u8, j: u8) {
  require a >= 0, b >= 0, a + b < 1 << 62, i < 4, j < 4, -a < difference + i * a - j * b < b

  spec (rise, drop) = (a / (1 << 48) + 1, b / (1 << 48))
  spec byte = difference.floor_mod(1 << 64) / (1 << 56)

  claim u8(byte) +% offset_of(u16(rise), u16(drop), i, j) <= (rise + drop + 256 + 8) / 256

  spec offset = (rise + 256 + i * rise - j * drop).floor_div(256)
  spec whole = difference.floor_div(1 << 56)
  prove offset_of(u16(rise), u16(drop), i, j) == offset.floor_mod(256)
  prove byte == whole.floor_mod(256)
}

proof fn picks_a_cell(
  shadow: Shadow,
  spans: [Span; 3],
  near: [Int; 3],
  halvings: Int,
  path: Int,
  a: Int,
  b: Int,
) {
  require shadow.is_for(spans, a, b), passes_through(spans, near, halvings, path)

  claim shadow.byte_of(near[a], near[b], halvings) +% shadow.offsets[path] <= shadow.limits[path]

  spec (i, j) = (indexes[a][path], indexes[b][path])
  spec (small_a, small_b) = (spans[a] >> halvings, spans[b] >> halvings)
  spec (scale, difference) = (Int(shadow.scale), near[a] - near[b])
  spec lead = difference + i * small_a - j * small_b
  spec factor = 1 << (scale + halvings)
  prove i < 4 and j < 4 and -small_a < lead < small_b
  scales_the_spans(spans[a], spans[b], scale, halvings)
  prove small_a * factor == spans[a] << scale and small_b * factor == spans[b] << scale

  wrapping_shift_multiplies(difference, scale + halvings)
  rounds_outward(small_a * factor, small_b * factor, difference * factor, i, j)
}
