// The plain version of a ray. It works out, as exact fractions, when the ray is in each occupied
// cell, and picks the earliest.

import tomb_octree { Cuboid, Point }
import ./plain { coordinates }

// One end of a stretch of time, at `over / under`. If it's open, that time itself is left out.
pub data End { over: Int, under: Int, is_open: Bool }

pub data PlainHit { cell: Cuboid, entry: End }

// Negative if a is earlier than b, and 0 if they're at the same time.
pub fn compare(a: End, b: End) -> i128 { i128(a.over) * b.under - i128(b.over) * a.under }

fn starts_before(a: End, b: End) -> Bool {
  compare(a, b) < 0 or (compare(a, b) == 0 and not a.is_open and b.is_open)
}

// Returns the start of the times t >= 0 at which `start + t * step` is in the cell, if any.
fn entry_to(cell: Cuboid, start: Point, step: [Int; 3], is_endless: Bool) -> End? {
  var first = End { over: 0, under: 1, is_open: false }, lasts = List<End>()
  if not is_endless { lasts.push(End { over: 1, under: 1, is_open: false }) }
  for axis, speed in step {
    low = coordinates(cell.low)[axis] - coordinates(start)[axis]
    high = coordinates(cell.high)[axis] - coordinates(start)[axis]
    if speed == 0 {
      if low <= 0 < high { continue }
      return none
    }

    at_low = End { over: low * speed.sign(), under: speed.abs(), is_open: false }
    at_high = End { over: high * speed.sign(), under: speed.abs(), is_open: true }
    (begin, end) = if speed > 0 { (at_low, at_high) } else { (at_high, at_low) }
    if starts_before(first, begin) { first = begin }
    lasts.push(end)
  }

  is_reached = lasts.all(last => {
    compare(first, last) < 0
      or (compare(first, last) == 0 and not first.is_open and not last.is_open)
  })

  if is_reached { first } else { none }
}

pub fn plain_hit(cells: [Cuboid], start: Point, step: [Int; 3], is_endless: Bool) -> PlainHit? {
  var best: PlainHit? = none
  for cell in cells {
    entry = entry_to(cell, start, step, is_endless) else continue
    if best is some(hit) and starts_before(hit.entry, entry) { continue }
    best = PlainHit { cell, entry }
  }

  best
}
