// What it means for a crate to overlap a cell. That's stated here with points and exact fractions,
// and none of the planes that the search uses. Nothing here is compiled.

import ./arrows { Arrow, Ratio, ratios_are_in_order }
import ./carrying { Bump }
import ./crates { Crate }
import ./cubes { Cube }
import ./fractions { WideFraction }
import ./geometry { Cuboid, Point, max_coordinate }
import ./grid { Grid, box_holds_its_points, faces_are_inside }
import ./proofs/separation { Pair, Shares }
import ./sweeps { Leg }
import ./trees { Tree }

part proofs/volumes

pub spec fn is_on_a_leg(time: Ratio) -> Bool { time.under > 0 and 0 <= time.over <= time.under }

// Whether a crate shares some volume with a box, at some time on a leg. It does if there's a point
// that's inside both, and on the surface of neither.
pub spec fn overlaps(crate: Crate, leg: Leg, time: Ratio, box: Cuboid) -> Bool {
  opaque
  is_on_a_leg(time) and any shares: Shares { is_inside_both(shares, crate, leg, time, box) }
}

// The point is at the anchor, plus the corner, plus a share of each edge.
spec fn is_inside_both(shares: Shares, crate: Crate, leg: Leg, time: Ratio, box: Cuboid) -> Bool {
  opaque
  scale = time.under * shares.whole
  shares.is_inside() and every axis in 0..3 {
    box.low.along(axis) * scale
      < scaled_place(shares, crate, leg, time, axis)
      < box.high.along(axis) * scale
  }
}

// Where that point is along an axis, times `time.under * shares.whole`.
spec fn scaled_place(shares: Shares, crate: Crate, leg: Leg, time: Ratio, axis: Int) -> Int {
  opaque
  anchor = leg.start.along(axis) * (time.under - time.over) + leg.end.along(axis) * time.over
  offset = crate.corner.along(axis) * shares.whole
    + crate.edges[0].along(axis) * shares.a
    + crate.edges[1].along(axis) * shares.b
    + crate.edges[2].along(axis) * shares.c

  anchor * shares.whole + offset * time.under
}

pub spec fn overlaps_standing(crate: Crate, anchor: Point, box: Cuboid) -> Bool {
  overlaps(crate, Leg.standing(anchor), Ratio { over: 0, under: 1 }, box)
}

// Whether a crate overlaps a box at times that are as soon after `entry` as you like.
pub spec fn overlaps_just_after(crate: Crate, leg: Leg, entry: WideFraction, box: Cuboid) -> Bool {
  opaque
  entry.numerator < entry.denominator and every later: Ratio {
    if later.under > 0 and entry.exact().is_below(later) {
      any time: Ratio {
        entry.exact().is_below(time) and time.is_below(later) and overlaps(crate, leg, time, box)
      }
    }
  }
}

// Whether a crate stays clear of a box before `end`, or for the whole leg if that's none.
pub spec fn misses_until(crate: Crate, leg: Leg, end: WideFraction?, box: Cuboid) -> Bool {
  opaque
  every time: Ratio {
    if overlaps(crate, leg, time, box) { end is some(entry) and not time.is_below(entry.exact()) }
  }
}

// Whether one time is no later than another, where none stands for never.
pub spec fn is_no_later(time: WideFraction?, other: WideFraction?) -> Bool {
  limit = other else return true
  time is some(own) and not limit.exact().is_below(own.exact())
}

pub spec fn is_a_unit_cube(box: Cuboid) -> Bool {
  every axis in 0..3 { box.high.along(axis) == box.low.along(axis) + 1 }
}

// The occupied cells of one level.
pub spec data Cells { tree: Tree, grid: Grid, level: Int }

pub spec fn Cells.has(self, box: Cuboid) -> Bool {
  opaque
  cube = @grid.cube_at(box.low, @level)
  @tree.has(cube) and @grid.is_box_of(box, cube)
}

pub spec fn Cells.are_missed_until(self, crate: Crate, leg: Leg, end: WideFraction?) -> Bool {
  opaque
  every cell: Cuboid {
    if @has(cell) { misses_until(crate, leg, end, cell) }
  }
}

// A route of one point counts as one leg, of no length.
pub spec fn leg_count(route: [Point]) -> Int {
  if route.size <= 1 { route.size } else { route.size - 1 }
}

pub spec fn leg_of(route: [Point], number: Int) -> Leg {
  require 0 <= number < route.size

  Leg { start: route[number], end: route[min(number + 1, route.size - 1)] }
}

// Whether a crate overlaps no occupied cell at any time on the first few legs, ends included.
pub spec fn Cells.are_missed_on(self, crate: Crate, route: [Point], legs: Int) -> Bool {
  every number in 0..min(legs, route.size) { @are_missed_until(crate, leg_of(route, number), none) }
}

// Whether a crate is clear everywhere before a bump, and overlaps its cell just after.
pub spec fn Cells.is_first_bump(self, bump: Bump, crate: Crate, route: [Point]) -> Bool {
  bump.leg < leg_count(route)
    and @are_missed_on(crate, route, bump.leg)
    and @are_missed_until(crate, leg_of(route, bump.leg), bump.entry)
    and @has(bump.cell)
    and overlaps_just_after(crate, leg_of(route, bump.leg), bump.entry, bump.cell)
}
