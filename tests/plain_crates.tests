// A slow version of standing and carrying a crate, which knows nothing of planes between shapes. It
// writes down what it takes for a point to be inside both the crate and a cell, and eliminates the
// unknowns one at a time, in numbers of any size.

import big { Integer }
import tomb_octree { Crate, Cuboid, Point, Vector }
import ./plain { coordinates }
import ./ratios { Ratio }

pub fn parts(vector: Vector) -> [Int; 3] { [vector.x, vector.y, vector.z] }

// It says that a sum is more than 0. The terms are a constant, and then multiples of the time and
// of how far the point is along each edge.
data Condition { terms: List<Integer> }

fn Condition.new(terms: [Int]) -> Condition {
  Condition { terms: terms.map(term => Integer.from_int(term)) }
}

// Returns the conditions for there to be any value of the last unknown that meets these ones.
fn without_last(conditions: [Condition], last: Int) -> List<Condition> {
  var rest = List<Condition>()
  for lower in conditions {
    if lower.terms[last].is_zero() { rest.push(Condition { terms: copy lower.terms[..last] }) }
    if lower.terms[last].sign() <= 0 { continue }
    for upper in conditions {
      if upper.terms[last].sign() >= 0 { continue }
      terms = List.filled_by(last, at => {
        upper.terms[at].mul(lower.terms[last]).sub(lower.terms[at].mul(upper.terms[last]))
      })

      rest.push(Condition { terms })
    }
  }

  rest
}

// Returns the time after which a crate that slides from `start` to `end` overlaps a cell.
fn plain_entry(crate: Crate, start: Point, end: Point, cell: Cuboid) -> Ratio? {
  var sums: List<[Int; 5]> = [[0, 0, 1, 0, 0], [0, 0, 0, 1, 0], [0, 0, 0, 0, 1]]
  sums.extend([[1, 0, -1, 0, 0], [1, 0, 0, -1, 0], [1, 0, 0, 0, -1]])
  for axis in 0..3 {
    corner = coordinates(start)[axis] + parts(crate.corner)[axis]
    step = coordinates(end)[axis] - coordinates(start)[axis]
    edges = crate.edges.map(edge => parts(edge)[axis])
    sums.push([corner - coordinates(cell.low)[axis], step, edges[0], edges[1], edges[2]])
    sums.push([coordinates(cell.high)[axis] - corner, -step, -edges[0], -edges[1], -edges[2]])
  }

  // No unknown is more than 1, which settles most cells at once.
  if sums.any(terms => terms[0] + terms[1..].sum(term => max(term, 0)) <= 0) { return none }

  var conditions = sums.map(terms => Condition(terms))
  for last in reverse 2..5 { conditions = without_last(conditions, last) }

  var after = Ratio(0, 1), until = Ratio(1, 1)
  for condition in conditions {
    (constant, rate) = (condition.terms[0], condition.terms[1])
    if rate.sign() > 0 {
      time = Ratio { over: constant.neg(), under: rate }
      if time.compare(after) > 0 { after = time }
    } else if rate.sign() < 0 {
      time = Ratio { over: constant, under: rate.neg() }
      if time.compare(until) < 0 { until = time }
    } else if constant.sign() <= 0 {
      return none
    }
  }

  if after.compare(until) < 0 { after } else { none }
}

// The cells have to be in the tree's order.
pub fn plain_obstacle(cells: [Cuboid], crate: Crate, anchor: Point) -> Cuboid? {
  cells.first_where(cell => plain_entry(crate, anchor, anchor, cell) is not none)
}

pub data PlainBump { leg: Int, entry: Ratio, cell: Cuboid }

pub fn plain_bump(cells: [Cuboid], crate: Crate, route: [Point]) -> PlainBump? {
  if plain_obstacle(cells, crate, try route.first()) is some(cell) {
    return PlainBump { leg: 0, entry: Ratio(0, 1), cell }
  }

  for leg in 0..route.size - 1 {
    var bumps = cells.filter_map(cell => {
      plain_entry(crate, route[leg], route[leg + 1], cell)
        .map(entry => PlainBump { leg, entry, cell })
    })

    bumps.sort_with((a, b) => a.entry.compare(b.entry) < 0)
    if bumps.first() is some(bump) { return bump }
  }

  none
}
