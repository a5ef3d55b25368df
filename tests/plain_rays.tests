// The plain version of a ray. It works out, as exact fractions, when the ray is in each occupied
// cell, and picks the earliest.

import tomb_octree { Cuboid, Point }
import ./plain { coordinates }
import ./ratios { Ratio }

// What can happen to a ray at one time, in order. It starts and ends in the cell that holds its
// point, which is the one that it's in once it has risen, and before it falls.
type Turn = rise_x | rise_y | rise_z | at_point | fall_z | fall_y | fall_x

data Event { time: Ratio, turn: Turn }

pub data PlainHit { cell: Cuboid, entry: Ratio }

fn is_before(a: Event, b: Event) -> Bool {
  order = a.time.compare(b.time)
  order < 0 or (order == 0 and Int(a.turn) < Int(b.turn))
}

// When a ray crosses a plane that's this far above its start.
fn crossing(height: Int, axis: Int, speed: Int) -> Event {
  turns: [Turn; 3] = if speed > 0 {
    [:rise_x, :rise_y, :rise_z]
  } else {
    [:fall_x, :fall_y, :fall_z]
  }

  Event { time: Ratio(height * speed.sign(), speed.abs()), turn: turns[axis] }
}

// Returns the event that puts the ray in the cell, if it's ever there.
fn entry_to(cell: Cuboid, start: Point, step: [Int; 3], is_endless: Bool) -> Event? {
  var first = Event { time: Ratio(0, 1), turn: :at_point }, exits = List<Event>()
  for axis, speed in step {
    low = coordinates(cell.low)[axis] - coordinates(start)[axis]
    high = coordinates(cell.high)[axis] - coordinates(start)[axis]
    if speed == 0 {
      if low <= 0 < high { continue }
      return none
    }

    (near, far) = if speed > 0 { (low, high) } else { (high, low) }
    if is_before(first, crossing(near, axis, speed)) { first = crossing(near, axis, speed) }
    exits.push(crossing(far, axis, speed))
  }

  end = Event { time: Ratio(1, 1), turn: :at_point }
  if not is_endless and is_before(end, first) { return none }
  if exits.all(exit => is_before(first, exit)) { first } else { none }
}

pub fn plain_hit(cells: [Cuboid], start: Point, step: [Int; 3], is_endless: Bool) -> PlainHit? {
  entered =
    cells.filter_map(cell => entry_to(cell, start, step, is_endless).map(entry => (cell, entry)))
  var best = try entered.first()
  for other in entered {
    if is_before(other.1, best.1) { best = other }
  }

  PlainHit { cell: best.0, entry: best.1.time }
}
