// Finds the first occupied cell that a crate overlaps. It only opens the nodes that the crate
// itself comes to overlap, and not all those in its bounding box.

import ./crates { Crate }
import ./cubes { Cube }
import ./fractions { WideFraction }
import ./geometry { Cuboid, Point }
import ./grid { Cell, Grid, Level, box_holds_its_points }
import ./nodes { Nodes, top }
import ./paths { Octant, path_to }
import ./regions { child_of }
import ./sweeps { Leg, Sweep }
import ./trees
import ./volumes {
  Cells, is_no_later, leg_count, leg_of, misses_until, overlaps_just_after, overlaps_standing,
}

part proofs/carrying

// Where a carried crate is stopped. Legs are numbered from 0, and `entry` is exactly how much of
// its leg the crate covers before it overlaps the cell. `distance` is how far the anchor has gone
// along the whole route by then, as nearly as a float can say.
pub data Bump { leg: Size, entry: WideFraction, cell: Cuboid, distance: F64 }

// A cell, and the time after which the crate overlaps it.
data Contact { cell: Cell, bounds: Cuboid, time: WideFraction }

// What stays the same throughout the search of one leg.
data Search {
  grid: Grid,
  level: Level,
  sweep: Sweep,
  // The bits of an octant whose axes the leg falls along.
  mirror: Octant,
}

internal fn obstacle(
  nodes: Nodes,
  grid: Grid,
  level: Level,
  crate: Crate,
  anchor: Point,
) -> Cuboid? {
  spec cells = Cells { tree: nodes.tree(), grid, level }

  require level <= nodes.depth

  claim terminates
  claim if result is some(cell) {
    cells.has(cell) and overlaps_standing(crate, anchor, cell)
  } else {
    every cell: Cuboid {
      not (cells.has(cell) and overlaps_standing(crate, anchor, cell))
    }
  }

  proof volumes.standing_is_a_leg(crate, anchor)
  contact = try first_contact(nodes, grid, level, crate, Leg.standing(anchor))
  proof volumes.misses_end_at_the_entry(
    crate,
    Leg.standing(anchor),
    contact.time,
    none,
    contact.bounds,
  )
  contact.bounds
}

internal fn first_bump(
  nodes: Nodes,
  grid: Grid,
  level: Level,
  crate: Crate,
  route: [Point],
) -> Bump? {
  spec cells = Cells { tree: nodes.tree(), grid, level }

  require level <= nodes.depth

  claim terminates
  claim if result is some(bump) {
    cells.is_first_bump(bump, crate, route)
  } else {
    cells.are_missed_on(crate, route, leg_count(route))
  }

  // A cell that the crate starts in comes before one that it only starts against.
  if obstacle(nodes, grid, level, crate, try route.first()) is some(cell) {
    proof volumes.obstacle_is_bumped_at_once(crate, leg_of(route, 0), cell)
    return Bump { leg: 0, entry: fractions.zero, cell, distance: 0.0 }
  }

  proof volumes.standing_is_a_leg(crate, route[0])
  var covered = 0.0
  for number in 0..route.size - 1 {
    leg = Leg { start: route[number], end: route[number + 1] }
    if first_contact(nodes, grid, level, crate, leg) is some(contact) {
      return Bump {
        leg: number,
        entry: contact.time,
        cell: contact.bounds,
        distance: covered + contact.time.part_of(leg.length()),
      }
    }

    covered += leg.length()
  }

  none
}

fn first_contact(nodes: Nodes, grid: Grid, level: Level, crate: Crate, leg: Leg) -> Contact? {
  spec cells = Cells { tree: nodes.tree(), grid, level }

  require level <= nodes.depth

  claim terminates
  claim is_real(result, Trip { cells, crate, leg })
  claim cells.are_missed_until(crate, leg, result?.time)

  proof top_holds_every_cell(Trip { cells, crate, leg })
  step = leg.step()
  mirror = Int(step.x < 0) + 2 * Int(step.y < 0) + 4 * Int(step.z < 0)
  search = Search { grid, level, sweep: Sweep(crate, leg), mirror }
  search.first_in(nodes, top, Cell { x: 0, y: 0, z: 0 }, nodes.depth, none)
}

// Returns whichever comes first of `known` and the contacts inside `parent`. `node` stands for
// `parent`, and its octants are cells of `child_level`.
fn Search.first_in(
  self,
  nodes: Nodes,
  node: Size,
  parent: Cell,
  child_level: Level,
  known: Contact?,
) -> Contact? {
  spec trip = @trip(nodes)
  spec cube = Cube.of(parent, child_level + 1)

  require @level <= child_level
  proved require child_level <= nodes.depth, node == nodes.tree().node_of(cube)
  proved require is_real(known, trip)
  decreases child_level

  claim terminates
  claim is_real(result, trip) and is_no_later(result?.time, known?.time)
  claim is_cleared(cube, result?.time, trip)

  occupied = nodes.occupied_octants(node)
  var first = known

  // The near octants go first, as a contact there usually rules out the far ones.
  for turn in 0..8 {
    // The first contact so far really happens, and nothing in the octants so far comes sooner.
    invariant is_real(first, trip) and is_no_later(first?.time, known?.time)
    invariant every done in 0..turn {
      is_cleared(octant_for(done, @mirror, cube), first?.time, trip)
    }

    octant: Octant = turn ^ @mirror
    spec (part, end) = (cube.child(octant), first?.time)
    prove part == octant_for(turn, @mirror, cube)
    proof trees.finds_child(nodes.tree(), cube, octant)
    proof clears_an_empty_cube(part, end, trip)
    if (occupied >> octant) & 1 == 0 { continue }

    cell = child_of(parent, octant)
    bounds = @grid.cell_bounds(cell, child_level)
    entry = @sweep.entry(bounds)
    prove part == Cube.of(cell, child_level) and nodes.tree().has(part)
    proof clears_a_whole_cube(part, bounds, entry, trip)
    contact = Contact { cell, bounds, time: entry else continue }
    if first is some(other) and not contact.comes_before(other, child_level - @level) {
      proof stays_cleared(trip, end, entry)
      continue
    }

    first = if child_level == @level {
      proof box_holds_its_points(@grid, bounds, part, bounds.low)
      contact
    } else {
      @first_in(nodes, nodes.child(node, octant), cell, child_level - 1, first)
    }

    // The first contact can only have got sooner.
    proof volumes.ends_are_in_order(first?.time, end, known?.time)
    proof stays_cleared(trip, first?.time, end)
  }

  proof clears_by_octants(cube, @mirror, first?.time, trip)
  first
}

// Contacts go by their times, and then in the tree's order. This one's cell is `height` levels
// above the other's.
fn Contact.comes_before(self, other: Contact, height: Level) -> Bool {
  if other.time.is_less_than(@time) { return false }
  @time.is_less_than(other.time) or path_to(@cell) < path_to(other.cell.at_level(height))
}
