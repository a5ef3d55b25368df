// Rays and sight lines, and what they hit. Both rays.stet and marching.stet search in these terms.

import ./fractions { Fraction }
import ./geometry { Cuboid, Offset, Point }
import ./timetables

// At time t, a ray is at `start + t * step`. It runs from time 0 to time 1, including both, or goes
// on for ever.
pub data Ray { start: Point, step: [Offset; 3], is_endless: Bool }

// A ray that goes on for ever has to move.
pub spec fn Ray.ends_or_moves(self) -> Bool {
  not @is_endless or @step[0] != 0 or @step[1] != 0 or @step[2] != 0
}

// `entry` is exactly when the ray reaches the cell, in multiples of its direction, or as a part of
// a sight line's length. `distance` is how far it has gone by then, as nearly as a float can say.
// Both are 0 if it starts in the cell.
pub data Hit { cell: Cuboid, entry: Fraction, distance: F64 }

// Whether the place that's some part of the way along a line is no further than `margin` short of
// its end, along each axis.
internal fn is_within_margin(start: Point, end: Point, part: Fraction, margin: Int) -> Bool {
  spec line = timetables.line_between(start, end)

  claim never panics
  claim result == timetables.is_near_the_end(line, part.numerator, part.denominator, margin)

  remaining = i128(part.denominator - part.numerator)
  steps = [end.x - start.x, end.y - start.y, end.z - start.z]
  steps.all(step => step.abs() * remaining <= i128(margin) * part.denominator)
}
