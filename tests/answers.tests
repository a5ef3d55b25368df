// Reads the package's answers, and compares them with a test's own or with the plain version's.

import tomb_octree { Bump, Crate, Cuboid, Hit, JoinError, Octree, Point }
import ./plain { coordinates }
import ./plain_crates { plain_bump }
import ./plain_rays { plain_hit }
import ./ratios { Ratio }

pub fn cells_of(tree: Octree) -> List<Cuboid> {
  var cells = List<Cuboid>()
  tree.view().each_cell(tree.grid.bounds(), cell => cells.push(cell))
  cells
}

pub fn refusal(first: Octree, second: Octree) -> JoinError? {
  _ = first.join(second) catch reason { return reason }
  none
}

pub fn hit_entry(hit: Hit) -> Ratio { Ratio(hit.entry.numerator, hit.entry.denominator) }

pub fn bump_entry(bump: Bump) -> Ratio { Ratio(bump.entry.numerator, bump.entry.denominator) }

pub fn is_hit(answer: Hit?, cell: Cuboid, entry: Ratio) -> Bool {
  answer is some(hit) and hit.cell == cell and hit_entry(hit).compare(entry) == 0
}

pub fn is_bump(answer: Bump?, cell: Cuboid, entry: Ratio, leg: Int = 0) -> Bool {
  answer is some(bump)
    and bump.cell == cell
    and bump.leg == leg
    and bump_entry(bump).compare(entry) == 0
}

pub fn expect_plain_hit(
  answer: Hit?,
  cells: [Cuboid],
  start: Point,
  step: [Int; 3],
  is_endless: Bool,
) {
  if plain_hit(cells, start, step, is_endless) is some(expected) {
    expect is_hit(answer, expected.cell, expected.entry)
  } else {
    expect answer is none
  }
}

pub fn expect_plain_bump(answer: Bump?, cells: [Cuboid], crate: Crate, route: [Point]) {
  plain = plain_bump(cells, crate, route)
  expect answer?.cell == plain?.cell
  (bump, expected) = (answer else return, plain else return)
  expect is_bump(bump, expected.cell, expected.entry, expected.leg)

  lengths = List.filled_by(route.size - 1, leg => {
    (start, end) = (coordinates(route[leg]), coordinates(route[leg + 1]))
    [0, 1, 2].sum(axis => F64(end[axis] - start[axis]).powi(2)).sqrt()
  })

  part = expected.entry.over.divide_to_float(expected.entry.under) else panic("it's at most 1")
  distance = lengths[..bump.leg].sum() + if part == 0.0 { 0.0 } else { part * lengths[bump.leg] }
  expect (bump.distance - distance).abs() <= 1e-14 * distance
}
