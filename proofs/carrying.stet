// Why the search for a crate's first contact can't pass over a cell.

part of carrying

// What one search is asked.
spec data Trip { cells: Cells, crate: Crate, leg: Leg }

spec fn Search.trip(self, nodes: Nodes) -> Trip {
  Trip {
    cells: Cells { tree: nodes.tree(), grid: @grid, level: @level },
    crate: @sweep.crate,
    leg: @sweep.leg,
  }
}

// Whether a contact, if there is one, really happens.
spec fn is_real(found: Contact?, trip: Trip) -> Bool {
  contact = found else return true
  trip.cells.has(contact.bounds)
    and overlaps_just_after(trip.crate, trip.leg, contact.time, contact.bounds)
}

spec fn is_a_cell_in(box: Cuboid, cube: Cube, trip: Trip) -> Bool {
  opaque
  trip.cells.has(box) and cube.holds(trip.cells.grid.cube_at(box.low, trip.cells.level))
}

// Whether the crate stays clear of a cube's occupied cells until some time.
spec fn is_cleared(cube: Cube, end: WideFraction?, trip: Trip) -> Bool {
  opaque
  every box: Cuboid {
    if is_a_cell_in(box, cube, trip) { misses_until(trip.crate, trip.leg, end, box) }
  }
}

proof fn stays_cleared(trip: Trip, sooner: WideFraction?, end: WideFraction?) {
  require is_no_later(sooner, end)

  claim every cube: Cube {
    if is_cleared(cube, end, trip) { is_cleared(cube, sooner, trip) }
  }
}

proof fn clears_a_whole_cube(cube: Cube, bounds: Cuboid, end: WideFraction?, trip: Trip) {
  require 0 <= trip.cells.level <= cube.level,
    trip.cells.grid.is_box_of(bounds, cube),
    misses_until(trip.crate, trip.leg, end, bounds)

  claim is_cleared(cube, end, trip)

  prove every box: Cuboid {
    if is_a_cell_in(box, cube, trip) { misses_until(trip.crate, trip.leg, end, box) }
  } by {
    volumes.boxes_nest(
      trip.cells.grid,
      box,
      trip.cells.grid.cube_at(box.low, trip.cells.level),
      bounds,
      cube,
    )
    volumes.misses_less(trip.crate, trip.leg, end, end, box, bounds)
  }
}

proof fn clears_an_empty_cube(cube: Cube, end: WideFraction?, trip: Trip) {
  require cube.level <= trip.cells.tree.depth

  claim trip.cells.tree.has(cube) or is_cleared(cube, end, trip)

  prove every box: Cuboid {
    if is_a_cell_in(box, cube, trip) { trip.cells.tree.has(cube) }
  } by {
    trees.ancestors_are_occupied(
      trip.cells.tree,
      trip.cells.grid.cube_at(box.low, trip.cells.level),
      cube.level,
    )
  }
}

spec fn octant_for(turn: Int, mirror: Int, cube: Cube) -> Cube {
  opaque
  cube.child(turn ^ mirror)
}

proof fn clears_by_octants(cube: Cube, mirror: Octant, end: WideFraction?, trip: Trip) {
  require 0 <= trip.cells.level < cube.level
  require every turn in 0..8 { is_cleared(octant_for(turn, mirror, cube), end, trip) }

  claim is_cleared(cube, end, trip)

  prove every box: Cuboid {
    if is_a_cell_in(box, cube, trip) { misses_until(trip.crate, trip.leg, end, box) }
  } by {
    spec part = trip.cells.grid.cube_at(box.low, trip.cells.level).at_level(cube.level - 1)
    spec turn = part.octant() ^ mirror
    prove 0 <= turn < 8 and turn ^ mirror == part.octant()
    prove octant_for(turn, mirror, cube) == part and is_a_cell_in(box, part, trip)
  }
}

proof fn top_holds_every_cell(trip: Trip) {
  spec cells = trip.cells

  require cells.tree.is_whole(), 0 <= cells.level <= cells.tree.depth

  spec whole = Cube.first(cells.tree.depth + 1)

  claim cells.tree.node_of(whole) == top
  claim every box: Cuboid {
    if cells.has(box) { is_a_cell_in(box, whole, trip) }
  } by {
    trees.is_in_the_grid(cells.tree, cells.grid.cube_at(box.low, cells.level))
  }
}
