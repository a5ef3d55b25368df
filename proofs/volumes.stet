// Lemmas about overlapping: as separation.stet puts it, in a larger box, and at the start of a leg.

part of volumes

// It's scaled up by `time.under`.
pub spec fn pair_at(crate: Crate, leg: Leg, time: Ratio, box: Cuboid) -> Pair {
  (low, high) = (box.low, box.high)
  Pair {
    sides: Arrow { x: high.x - low.x, y: high.y - low.y, z: high.z - low.z }.times(time.under),
    a: Arrow.of(crate.edges[0]),
    b: Arrow.of(crate.edges[1]),
    c: Arrow.of(crate.edges[2]),
    scales: Arrow { x: time.under, y: time.under, z: time.under },
    target: Arrow {
      x: gap(crate, leg, time, box, 0),
      y: gap(crate, leg, time, box, 1),
      z: gap(crate, leg, time, box, 2),
    },
  }
}

spec fn gap(crate: Crate, leg: Leg, time: Ratio, box: Cuboid, axis: Int) -> Int {
  (start, end) = (leg.start.along(axis), leg.end.along(axis))
  (box.high.along(axis) - start - crate.corner.along(axis)) * time.under - (end - start) * time.over
}

proof fn pair_has_the_same_points(
  shares: Shares,
  crate: Crate,
  leg: Leg,
  time: Ratio,
  box: Cuboid,
) {
  spec pair = pair_at(crate, leg, time, box)

  claim pair.meets_at(shares) == is_inside_both(shares, crate, leg, time, box)

  spec (rest, scale) = (pair.rest(shares), time.under * shares.whole)
  prove rest.x == box.high.x * scale - scaled_place(shares, crate, leg, time, 0)
  prove rest.y == box.high.y * scale - scaled_place(shares, crate, leg, time, 1)
  prove rest.z == box.high.z * scale - scaled_place(shares, crate, leg, time, 2)
}

pub proof fn overlapping_is_meeting(crate: Crate, leg: Leg, time: Ratio, box: Cuboid) {
  spec pair = pair_at(crate, leg, time, box)

  claim overlaps(crate, leg, time, box) == (is_on_a_leg(time) and pair.meets())
  claim if is_on_a_leg(time) { pair.is_valid() }

  prove every shares: Shares {
    pair.meets_at(shares) == is_inside_both(shares, crate, leg, time, box)
  } by {
    pair_has_the_same_points(shares, crate, leg, time, box)
  }
}

pub spec fn is_within(inner: Cuboid, outer: Cuboid) -> Bool {
  every axis in 0..3 {
    outer.low.along(axis) <= inner.low.along(axis)
      and inner.high.along(axis) <= outer.high.along(axis)
  }
}

proof fn faces_nest(grid: Grid, cube: Cube, level: Int, axis: Int) {
  require 0 <= cube.level <= level
  decreases level

  spec outer = grid.face(cube.at_level(level), axis)

  claim outer <= grid.face(cube, axis)
    and grid.face(cube, axis) + grid.side(cube.level) <= outer + grid.side(level)

  if cube.level < level {
    faces_nest(grid, cube, level - 1, axis)
    spec half = cube.at_level(level - 1).along(axis) - 2 * cube.at_level(level).along(axis)
    prove half == 0 or half == 1
  }
}

pub proof fn boxes_nest(grid: Grid, inner: Cuboid, small: Cube, outer: Cuboid, large: Cube) {
  require 0 <= small.level <= large.level, large.holds(small)
  require grid.is_box_of(inner, small), grid.is_box_of(outer, large)

  claim is_within(inner, outer)

  faces_nest(grid, small, large.level, 0)
  faces_nest(grid, small, large.level, 1)
  faces_nest(grid, small, large.level, 2)
}

// A crate that misses a box also misses any part of it, for any shorter time.
pub proof fn misses_less(
  crate: Crate,
  leg: Leg,
  sooner: WideFraction?,
  end: WideFraction?,
  inner: Cuboid,
  outer: Cuboid,
) {
  require misses_until(crate, leg, end, outer), is_no_later(sooner, end), is_within(inner, outer)

  claim misses_until(crate, leg, sooner, inner)

  prove every time: Ratio {
    if overlaps(crate, leg, time, inner) {
      sooner is some(entry) and not time.is_below(entry.exact())
    }
  } by {
    overlaps_a_larger_box(crate, leg, time, inner, outer)
  }
}

proof fn overlaps_a_larger_box(crate: Crate, leg: Leg, time: Ratio, inner: Cuboid, outer: Cuboid) {
  require overlaps(crate, leg, time, inner), is_within(inner, outer)

  claim overlaps(crate, leg, time, outer) and time.under > 0

  prove every shares: Shares {
    if is_inside_both(shares, crate, leg, time, inner) {
      is_inside_both(shares, crate, leg, time, outer)
    }
  }
}

pub proof fn ends_are_in_order(a: WideFraction?, b: WideFraction?, c: WideFraction?) {
  require is_no_later(a, b), is_no_later(b, c)

  claim is_no_later(a, c)
}

// A crate can't miss a box for any longer than it takes to reach it.
pub proof fn misses_end_at_the_entry(
  crate: Crate,
  leg: Leg,
  entry: WideFraction,
  end: WideFraction?,
  box: Cuboid,
) {
  require overlaps_just_after(crate, leg, entry, box)

  claim if misses_until(crate, leg, end, box) { is_no_later(end, entry) }

  spec later = if end is some(last) { last.exact() } else { Ratio { over: 1, under: 1 } }
  prove is_no_later(end, entry) or entry.exact().is_below(later)
}

// It doesn't matter where a crate is going, so long as it hasn't moved yet.
pub proof fn is_still_standing(crate: Crate, leg: Leg, time: Ratio, box: Cuboid) {
  require is_on_a_leg(time), time.over == 0 or leg.start == leg.end

  claim overlaps(crate, leg, time, box) == overlaps_standing(crate, leg.start, box)

  spec (still, start) = (Leg.standing(leg.start), Ratio { over: 0, under: 1 })
  prove every shares: Shares {
    is_inside_both(shares, crate, leg, time, box)
      == is_inside_both(shares, crate, still, start, box)
  } by {
    spec scale = time.under * shares.whole
    prove every axis in 0..3 {
      (box.low.along(axis) * scale
          < scaled_place(shares, crate, leg, time, axis)
          < box.high.along(axis) * scale)
        == (box.low.along(axis) * shares.whole
          < scaled_place(shares, crate, still, start, axis)
          < box.high.along(axis) * shares.whole)
    } by {
      prove scaled_place(shares, crate, leg, time, axis)
        == time.under * scaled_place(shares, crate, still, start, axis)
    }
  }
}

pub proof fn standing_is_a_leg(crate: Crate, anchor: Point) {
  claim every box: Cuboid {
    misses_until(crate, Leg.standing(anchor), none, box) != overlaps_standing(crate, anchor, box)
  } by {
    prove every time: Ratio {
      if overlaps(crate, Leg.standing(anchor), time, box) { overlaps_standing(crate, anchor, box) }
    } by {
      is_still_standing(crate, Leg.standing(anchor), time, box)
    }
  }
}

// A point that's inside a box stays inside for a little while.
proof fn stays_inside(shares: Shares, crate: Crate, leg: Leg, box: Cuboid, parts: Int) {
  require is_inside_both(shares, crate, Leg.standing(leg.start), Ratio { over: 0, under: 1 }, box)
  require parts > 2 * max_coordinate * shares.whole

  spec time = Ratio { over: 1, under: parts }

  claim overlaps(crate, leg, time, box)

  spec scale = parts * shares.whole
  prove every axis in 0..3 {
    box.low.along(axis) * scale
      < scaled_place(shares, crate, leg, time, axis)
      < box.high.along(axis) * scale
  } by {
    spec moved = (leg.end.along(axis) - leg.start.along(axis)) * shares.whole
    prove -parts < moved < parts
  }
}

pub proof fn obstacle_is_bumped_at_once(crate: Crate, leg: Leg, box: Cuboid) {
  require overlaps_standing(crate, leg.start, box)

  claim overlaps_just_after(crate, leg, fractions.zero, box)
  claim every other: Cuboid { misses_until(crate, leg, fractions.zero, other) }

  spec start = Ratio { over: 0, under: 1 }
  prove every shares: Shares {
    every later: Ratio {
      if is_inside_both(shares, crate, Leg.standing(leg.start), start, box)
          and later.under > 0
          and start.is_below(later) {
        any time: Ratio {
          start.is_below(time) and time.is_below(later) and overlaps(crate, leg, time, box)
        }
      }
    }
  } by {
    spec soon = Ratio { over: 1, under: 2 * max_coordinate * shares.whole + later.under }
    stays_inside(shares, crate, leg, box, soon.under)
  }
}

spec fn Cells.is_valid(self) -> Bool {
  @tree.is_whole() and @tree.depth == @grid.depth and 0 <= @level <= @grid.depth
}

proof fn occupied_cube_has_a_box(cells: Cells, cube: Cube) {
  require cells.is_valid(), cells.tree.has(cube), cube.level == cells.level

  claim any box: Cuboid { cells.has(box) and cells.grid.is_box_of(box, cube) }

  spec (grid, side) = (cells.grid, cells.grid.side(cube.level))
  trees.is_in_the_grid(cells.tree, cube)
  faces_are_inside(grid, cube, 0)
  faces_are_inside(grid, cube, 1)
  faces_are_inside(grid, cube, 2)
  spec low = Point(grid.face(cube, 0), grid.face(cube, 1), grid.face(cube, 2))
  spec bounds = Cuboid { low, high: Point(low.x + side, low.y + side, low.z + side) }
  box_holds_its_points(grid, bounds, cube, low)
}

pub proof fn misses_what_cells_hold(
  cells: Cells,
  crate: Crate,
  leg: Leg,
  end: WideFraction?,
  speck: Cuboid,
) {
  spec cube = cells.grid.cube_at(speck.low, cells.level)

  require cells.is_valid(),
    cells.tree.has(cube),
    is_a_unit_cube(speck),
    cells.are_missed_until(crate, leg, end)

  claim misses_until(crate, leg, end, speck)

  occupied_cube_has_a_box(cells, cube)
  prove every box: Cuboid {
    if cells.has(box) and cells.grid.is_box_of(box, cube) { misses_until(crate, leg, end, speck) }
  } by {
    box_holds_its_points(cells.grid, box, cube, speck.low)
    misses_less(crate, leg, end, end, speck, box)
  }
}

spec fn Cells.are_finer_than(self, other: Cells) -> Bool {
  other.is_valid() and @tree == other.tree and @grid == other.grid and 0 <= @level <= other.level
}

pub proof fn misses_finer_cells(
  fine: Cells,
  coarse: Cells,
  crate: Crate,
  leg: Leg,
  end: WideFraction?,
  cell: Cuboid,
) {
  require fine.are_finer_than(coarse), fine.has(cell), coarse.are_missed_until(crate, leg, end)

  claim misses_until(crate, leg, end, cell)

  spec small = fine.grid.cube_at(cell.low, fine.level)
  spec large = small.at_level(coarse.level)
  trees.ancestors_are_occupied(fine.tree, small, coarse.level)
  occupied_cube_has_a_box(coarse, large)
  prove every box: Cuboid {
    if coarse.has(box) and coarse.grid.is_box_of(box, large) { misses_until(crate, leg, end, cell) }
  } by {
    boxes_nest(fine.grid, cell, small, box, large)
    misses_less(crate, leg, end, end, cell, box)
  }
}

pub proof fn coarser_cells_are_bumped_too(
  fine: Cells,
  coarse: Cells,
  crate: Crate,
  leg: Leg,
  bump: Bump,
) {
  require fine.are_finer_than(coarse),
    fine.has(bump.cell),
    overlaps_just_after(crate, leg, bump.entry, bump.cell)

  claim every end: WideFraction? {
    if coarse.are_missed_until(crate, leg, end) { is_no_later(end, bump.entry) }
  } by {
    misses_finer_cells(fine, coarse, crate, leg, end, bump.cell)
    misses_end_at_the_entry(crate, leg, bump.entry, end, bump.cell)
  }
}
