// Finds the first occupied cell that a crate overlaps. It only opens the nodes that the crate
// itself comes to overlap, and not all those in its bounding box.

import ./crates { Crate }
import ./fractions { WideFraction }
import ./geometry { Cuboid, Point }
import ./grid { Cell, Grid, Level }
import ./nodes { Nodes, top }
import ./paths { Octant, path_to }
import ./regions { child_of }
import ./sweeps { Leg, Sweep }

// Where a carried crate is stopped. Legs are numbered from 0, and `entry` is exactly how much of
// its leg the crate covers before it overlaps the cell. `distance` is how far the anchor has gone
// along the whole route by then, as nearly as a float can say.
pub data Bump { leg: Size, entry: WideFraction, cell: Cuboid, distance: F64 }

// A cell, and the time after which the crate overlaps it.
data Contact { cell: Cell, time: WideFraction }

// What stays the same throughout the search of one leg.
data Search {
  grid: Grid,
  level: Level,
  sweep: Sweep,
  // The bits of an octant whose axes the leg falls along.
  mirror: Octant,
}

internal fn obstacle(
  nodes: Nodes,
  grid: Grid,
  level: Level,
  crate: Crate,
  anchor: Point,
) -> Cuboid? {
  contact = try first_contact(nodes, grid, level, crate, Leg.standing(anchor))
  grid.cell_bounds(contact.cell, level)
}

internal fn first_bump(
  nodes: Nodes,
  grid: Grid,
  level: Level,
  crate: Crate,
  route: [Point],
) -> Bump? {
  // A cell that the crate starts in comes before one that it only starts against.
  if obstacle(nodes, grid, level, crate, try route.first()) is some(cell) {
    return Bump { leg: 0, entry: fractions.zero, cell, distance: 0.0 }
  }

  var covered = 0.0
  for number in 0..route.size - 1 {
    leg = Leg { start: route[number], end: route[number + 1] }
    if first_contact(nodes, grid, level, crate, leg) is some(contact) {
      return Bump {
        leg: number,
        entry: contact.time,
        cell: grid.cell_bounds(contact.cell, level),
        distance: covered + contact.time.part_of(leg.length()),
      }
    }

    covered += leg.length()
  }

  none
}

fn first_contact(nodes: Nodes, grid: Grid, level: Level, crate: Crate, leg: Leg) -> Contact? {
  step = leg.step()
  mirror = Int(step.x < 0) + 2 * Int(step.y < 0) + 4 * Int(step.z < 0)
  search = Search { grid, level, sweep: Sweep(crate, leg), mirror }
  search.first_in(nodes, top, Cell { x: 0, y: 0, z: 0 }, nodes.depth, none)
}

// Returns whichever comes first of `known` and the contacts inside `parent`. `node` stands for
// `parent`, and its octants are cells of `child_level`.
fn Search.first_in(
  self,
  nodes: Nodes,
  node: Size,
  parent: Cell,
  child_level: Level,
  known: Contact?,
) -> Contact? {
  require @level <= child_level
  decreases child_level

  occupied = nodes.occupied_octants(node)
  var first = known

  // The near octants go first, as a contact there usually rules out the far ones.
  for turn in 0..8 {
    octant: Octant = turn ^ @mirror
    if (occupied >> octant) & 1 == 0 { continue }
    cell = child_of(parent, octant)
    time = @sweep.entry(@grid.cell_bounds(cell, child_level)) else continue
    contact = Contact { cell, time }
    if first is some(other) and not contact.comes_before(other, child_level - @level) { continue }

    first = if child_level == @level {
      contact
    } else {
      @first_in(nodes, nodes.child(node, octant), cell, child_level - 1, first)
    }
  }

  first
}

// Contacts go by their times, and then in the tree's order. This one's cell is `height` levels
// above the other's.
fn Contact.comes_before(self, other: Contact, height: Level) -> Bool {
  if other.time.is_less_than(@time) { return false }
  @time.is_less_than(other.time) or path_to(@cell) < path_to(other.cell.at_level(height))
}
