// A scanned interior, stored as one byte for each occupied cube.
//
// Give a Builder the scan's points, a batch at a time, and it makes an Octree. Ask that for a View
// at the level of detail that you want, and put your questions to the view. Every position, going
// in or coming out, is a whole number of the scan's own unit, such as millimeters.

pub module

import ./airspace { Airspace }
import ./carrying
import ./clearance
import ./collecting { Collector, is_scanned, snaps_to }
import ./crates
import ./cubes { Cube }
import ./fractions
import ./geometry
import ./grid as grids
import ./joining
import ./marching
import ./nodes { Nodes }
import ./paths
import ./regions
import ./saving
import ./sections
import ./setbacks { Setbacks }
import ./sights { Ray }
import ./slicing { Plane, Sheet }
import ./timetables
import ./trees { Tree }
import ./vectors
import ./volumes { Cells, leg_count, overlaps_standing }

part proofs/views

pub const max_coordinate = geometry.max_coordinate

pub type Coordinate = geometry.Coordinate
pub type Point = geometry.Point
pub type Direction = geometry.Direction
pub type Cuboid = geometry.Cuboid
pub type CellSize = grids.CellSize
pub type Depth = grids.Depth
pub type Level = grids.Level
pub type Grid = grids.Grid
pub type GridError = grids.GridError
pub type LoadError = saving.LoadError
pub type JoinError = joining.JoinError
pub type Fraction = fractions.Fraction
pub type Hit = sights.Hit
pub type Axis = sections.Axis
pub type Square = sections.Square
pub type Section = sections.Section
pub type Vector = vectors.Vector
pub type Crate = crates.Crate
pub type CrateError = crates.CrateError
pub type WideFraction = fractions.WideFraction
pub type Bump = carrying.Bump

// The most points that are snapped at once. It bounds the memory that a long batch takes.
const longest_piece = 1 << 16

// Collects a scan. It keeps the cells that the points fall in, and not the points.
pub type Builder {
  pub readonly grid: Grid,
  cells: Collector,
  // Every point that has been added. Only claims can read this, so it takes no memory.
  pub readonly scanned: ProofOnly<List<Point>> = proof_only([]),
}
  claim every point in @scanned { @grid.bounds().contains(point) }
  claim every cell: u64 { @cells.has(cell) == is_scanned(@grid, @scanned, cell) }

// `index` is the point's position in its batch.
pub data OutsideGrid { index: Size, point: Point }

OutsideGrid is Shown {
  fn text(self) -> Text {
    "point {@index}, at ({@point.x}, {@point.y}, {@point.z}), is outside the grid"
  }
}

pub fn Builder.new(grid: Grid) -> Builder {
  claim result.grid == grid and result.scanned.is_empty()

  Builder { grid, cells: Collector() }
}

// Adds a batch of points, in any order. If one is outside the grid, none of them is added, and
// the failure names the first such point.
pub fn Builder.add(edit self, points: [Point]) fails OutsideGrid {
  claim fails == points.any(point => not (old @grid).bounds().contains(point))
  claim if fails { identical(self, old self) }
  claim if fails OutsideGrid(outside) {
    points.find_where(point => not @grid.bounds().contains(point)) == outside.index
      and points[outside.index] == outside.point
  }

  claim if succeeds { @grid == old @grid and @scanned == old @scanned + points }

  // A short batch is checked as it's snapped. A long one has to be checked before it's divided.
  if points.size <= longest_piece and @add_piece(points) { return }

  bounds = @grid.bounds()
  if points.find_where(point => not bounds.contains(point)) is some(index) {
    fail OutsideGrid { index, point: points[index] }
  }

  for number in 0..points.size.ceil_div(longest_piece) {
    piece = points[number * longest_piece..].first_items(longest_piece)
    if not @add_piece(piece) { panic("every point was checked") }
  }
}

fn Builder.add_piece(edit self, points: [Point]) -> Bool {
  claim result == points.all(point => (old @grid).bounds().contains(point))
  claim if result {
    @grid == old @grid and @scanned == old @scanned + points
  } else {
    identical(self, old self)
  }

  if not @cells.add(@grid, points) { return false }
  @scanned = proof_only(@scanned + points)
  true
}

pub fn Builder.finish(take self) -> Octree {
  spec grid = old @grid

  // On every level, a cell is occupied exactly when a scanned point is in it.
  claim result.grid == grid
  claim every level in 0..grid.depth + 1 {
    every point: Point {
      result.occupies(point, level)
        == any scanned in old @scanned { grid.share_a_cell(point, scanned, level) }
    }
  }

  proof scanned_cells_are_inside(grid, @scanned)
  nodes = (take @cells).into_nodes(@grid.depth)
  proof tree_has_just_the_scan(nodes.tree(), grid, old @scanned)
  Octree.of(@grid, nodes)
}

// A finished scan, which never changes.
pub type Octree { pub readonly grid: Grid, nodes: Nodes, air: Airspace, setbacks: Setbacks }
  claim @nodes.depth == @grid.depth
  claim @setbacks.are_for(@nodes.tree()) and @air.is_for(@grid, @nodes.tree())

Octree is Equal

// Whether the tree has the cell of some level that a point is in.
pub spec fn Octree.occupies(self, point: Point, level: Int) -> Bool {
  @nodes.tree().has(@grid.cube_at(point, level))
}

fn Octree.of(grid: Grid, take nodes: Nodes) -> Octree {
  proved require nodes.depth == grid.depth

  claim never panics
  claim terminates
  claim result.grid == grid and result.nodes == old nodes

  air = Airspace.of(grid, nodes)
  setbacks = Setbacks.of(nodes)
  Octree { grid, nodes, air, setbacks }
}

// How many bytes of memory the tree's data takes.
pub fn Octree.memory_size(self) -> Size {
  @nodes.memory_size() + @air.memory_size() + @setbacks.memory_size()
}

// Returns the scan as bytes to save. They depend only on the grid and on which cells are occupied.
pub fn Octree.to_bytes(self) -> List<u8> {
  claim @is_saved_as(result)

  saving.encode(@grid, @nodes)
}

pub spec fn Octree.is_saved_as(self, bytes: [u8]) -> Bool {
  saving.holds(bytes, @grid, @nodes.tree())
}

// Whether two scans have the same grid and the same tree, and so the same occupied cells.
pub spec fn Octree.is_same_scan(self, other: Octree) -> Bool {
  @grid == other.grid and @nodes.tree() == other.nodes.tree()
}

pub fn Octree.from_bytes(bytes: [u8]) -> Octree fails LoadError {
  claim never panics
  claim terminates

  // It takes nothing but a saved scan with the right checksum, and every one loads as it was.
  claim if succeeds { result.is_saved_as(bytes) }
  claim every saved: Octree {
    if saved.is_saved_as(bytes) { succeeds and result.is_same_scan(saved) }
  }

  (grid, nodes) = saving.decode(bytes)
  Octree.of(grid, nodes)
}

// Returns a new scan on this one's grid, which is just what a scan of both scans' points would be.
// It fails if the other's cells don't show what that is, or reach outside this grid.
pub fn Octree.join(self, other: Octree) -> Octree fails JoinError {
  // On every level, a cell is occupied exactly when it was, or it overlaps one of the other's.
  claim if succeeds { result.grid == @grid }
  claim if succeeds {
    every level in 0..@grid.depth + 1 {
      every point: Point {
        result.occupies(point, level)
          == (@occupies(point, level) or other.reaches_into(@grid, point, level))
      }
    }
  }

  // It succeeds exactly when every place where the other's points could have been is in a cell that
  // certainly held a point.
  claim succeeds == every point: Point {
    if other.occupies(point, 0) { @occupies(point, 0) or other.has_a_cell_within(@grid, point) }
  }

  var builder = Builder(@grid)
  joining.add_cells(edit builder, @grid, @nodes)
  joining.add_cells(edit builder, other.grid, other.nodes)
  spec corners = builder.scanned
  joined = builder.finish()
  proof corners_make_the_join(self, other, joined, corners)
  if joining.refusal(other.grid, other.nodes, @grid, joined.nodes) is some(reason) { fail reason }
  proof finest_level_settles_a_join(self, other, joined)
  joined
}

// Whether one of its finest occupied cells overlaps the cell of another grid that a point is in.
pub spec fn Octree.reaches_into(self, grid: Grid, point: Point, level: Int) -> Bool {
  any spot: Point { @occupies(spot, 0) and grid.share_a_cell(point, spot, level) }
}

// Whether one of them lies wholly within that cell of level 0, which so held a scanned point.
pub spec fn Octree.has_a_cell_within(self, grid: Grid, point: Point) -> Bool {
  any spot: Point {
    @occupies(spot, 0) and grid.share_a_cell(point, spot, 0) and @grid.nests_at(spot, grid)
  }
}

pub data NoSuchLevel { level: Int, coarsest: Depth }

NoSuchLevel is Shown {
  fn text(self) -> Text {
    "there's no level {@level}, as this scan has 0 to {@coarsest}"
  }
}

// Returns the scan at one level of detail, without copying it. Level 0 is the finest. Each level
// has cells that are twice as wide as the one before, up to `grid.depth`, which has only one.
pub fn Octree.view(self, level: Int = 0) -> View fails NoSuchLevel {
  claim succeeds == (0 <= level <= @grid.depth)
  claim if succeeds { result.level == level and result.grid == @grid }
  claim if succeeds {
    every point: Point { result.occupies(point) == @occupies(point, level) }
  }

  if level < 0 or level > @grid.depth { fail NoSuchLevel { level, coarsest: @grid.depth } }
  View { grid: @grid, nodes: @nodes, air: @air, setbacks: @setbacks, level }
}

// A cell of a view is occupied if any scanned point is inside it.
pub type View {
  grid: Grid,
  nodes: read Nodes,
  air: read Airspace,
  setbacks: read Setbacks,
  pub readonly level: Level,
}
  claim @level <= @grid.depth
  claim @nodes.depth == @grid.depth
  claim @setbacks.are_for(@nodes.tree()) and @air.is_for(@grid, @nodes.tree())

// Whether the tree has the cell of this level that a point is in. Each answer's claim says what it
// is in terms of this.
pub spec fn View.occupies(self, point: Point) -> Bool {
  @nodes.tree().has(@grid.cube_at(point, @level))
}

// Whether a box is just one of this level's cells, and that cell is occupied.
pub spec fn View.is_occupied_cell(self, box: Cuboid) -> Bool {
  @occupies(box.low) and @grid.is_box_of(box, @grid.cube_at(box.low, @level))
}

// The length of a side of this view's cells.
pub fn View.cell_size(self) -> Int { @grid.cell_size << @level }

// How many of this view's cells are occupied.
pub fn View.cell_count(self) -> Size { @nodes.cell_counts[@level] }

// Whether a point is in an occupied cell.
pub fn View.is_occupied(self, point: Point) -> Bool {
  claim never panics
  claim terminates
  claim result == @occupies(point)

  proof occupied_points_are_inside(self, point)
  cell = @grid.snap(point) else return false
  proof grids.is_inside_with_its_cube(@grid, point, @level)
  proof cubes.ancestors_are_shifts(Cube.of(cell, 0), @level)
  @nodes.has(cell.at_level(@level), @level)
}

// A coarser view never loses anything that a finer one has.
pub proof fn coarser_views_lose_nothing(tree: Octree, fine: Level, coarse: Level, point: Point) {
  require fine <= coarse <= tree.grid.depth

  claim if tree.view(fine).is_occupied(point) { tree.view(coarse).is_occupied(point) }

  spec cube = tree.grid.cube_at(point, fine)
  cubes.ancestors_nest(tree.grid.cube_at(point, 0), fine, coarse)
  if tree.nodes.tree().has(cube) {
    trees.ancestors_are_occupied(tree.nodes.tree(), cube, coarse)
  }
}

// Whether a box overlaps no occupied cell. It may touch one. A box that's clear on one level is
// clear on every finer one. Space that wasn't scanned, such as the rock behind a wall, is clear.
pub fn View.is_clear(self, box: Cuboid) -> Bool {
  claim terminates
  claim result == every point: Point { not (box.contains(point) and @occupies(point)) }

  proof boxes_meet_cubes_at_points(self, box)
  range = @grid.cells_overlapping(box) else return true
  clearance.is_clear(@nodes, @setbacks, range, @level)
}

// Returns one of the occupied cells that a box overlaps, if there are any.
pub fn View.obstacle(self, box: Cuboid) -> Cuboid? {
  claim terminates
  claim (result is none) == every point: Point { not (box.contains(point) and @occupies(point)) }
  claim if result is some(cell) { @is_occupied_cell(cell) and cell.overlaps(box) }

  proof boxes_meet_cubes_at_points(self, box)
  range = try @grid.cells_overlapping(box)
  if clearance.is_clear(@nodes, @setbacks, range, @level) { return none }
  proof regions.occupied_cubes_are_cells(@nodes.tree(), range, @level)
  cell = try regions.find_cell(@nodes, range, @level, _ => true)
  bounds = @grid.cell_bounds(cell, @level)
  proof cube_is_an_obstacle(self, box, range, Cube.of(cell, @level), bounds)
  bounds
}

// Calls `visit` once with each occupied cell that a box overlaps. It stops if `visit` fails.
pub fn View.each_cell<E>(self, box: Cuboid, visit: fn(Cuboid) fails E) fails E {
  range = @grid.cells_overlapping(box) else return
  _ = regions.find_cell(@nodes, range, @level, cell => {
    visit(@grid.cell_bounds(cell, @level))
    false
  })
}

// Whether a crate overlaps no occupied cell when its anchor is at a point. It may touch one.
pub fn View.crate_is_clear(self, crate: Crate, anchor: Point) -> Bool {
  claim terminates
  claim result == every cell: Cuboid {
    not (@is_occupied_cell(cell) and overlaps_standing(crate, anchor, cell))
  }

  @crate_obstacle(crate, anchor) is none
}

// Returns the first occupied cell, in the tree's order, that a crate overlaps when its anchor is at
// a point.
pub fn View.crate_obstacle(self, crate: Crate, anchor: Point) -> Cuboid? {
  claim terminates
  claim (result is none) == every cell: Cuboid {
    not (@is_occupied_cell(cell) and overlaps_standing(crate, anchor, cell))
  }

  claim if result is some(cell) {
    @is_occupied_cell(cell) and overlaps_standing(crate, anchor, cell)
  }

  carrying.obstacle(@nodes, @grid, @level, crate, anchor)
}

// Slides a crate's anchor straight from each point of a route to the next, without turning it, and
// returns its first bump, or none if it's clear all the way. Touching a cell is no bump. Of cells
// that it bumps at once, it gives the first in the tree's order, except that a crate that's blocked
// at the start bumps its obstacle there.
pub fn View.carry(self, crate: Crate, route: [Point]) -> Bump? {
  claim terminates
  claim (result is none) == @cells().are_missed_on(crate, route, leg_count(route))
  claim if result is some(bump) {
    @is_occupied_cell(bump.cell) and @cells().is_first_bump(bump, crate, route)
  }

  answer = carrying.first_bump(@nodes, @grid, @level, crate, route)
  proof if answer is some(bump) {
    volumes.misses_end_at_the_entry(
      crate,
      volumes.leg_of(route, bump.leg),
      bump.entry,
      none,
      bump.cell,
    )
  }

  answer
}

// volumes.stet spells out what it is for a crate to miss these, or to bump one.
internal spec fn View.cells(self) -> Cells {
  Cells { tree: @nodes.tree(), grid: @grid, level: @level }
}

// Returns the occupied cells that hold part of the plane where `axis` equals `at`. A plane that
// lies between two layers of cells cuts the higher one.
pub fn View.cross_section(self, axis: Axis, at: Int) -> Section {
  claim terminates
  claim result.side == @grid.side(@level)
  claim every square: Square { result.squares.has(square) == @cuts_out(square, axis, at) }
  claim result.squares.all_distinct(square => square)

  side = @cell_size()
  proof planes_outside_cut_nothing(self, axis, at)
  layer = sections.layer_of(@grid.bounds(), axis, at) else return Section { side, squares: [] }
  first = @grid.snap(layer.low) else panic("the layer is inside the grid")
  squares = slicing.squares_at(@nodes, @grid, @level, axis, first)
  proof squares_are_for_points(self, axis, layer.low, first, squares)
  Section { side, squares }
}

// Whether a square is the one for an occupied cell that holds some point of a plane.
pub spec fn View.cuts_out(self, square: Square, axis: Axis, at: Int) -> Bool {
  opaque
  any point: Point {
    point.along(Int(axis)) == at
      and @occupies(point)
      and sections.is_square_of(square, @grid, @grid.cube_at(point, @level), axis)
  }
}

// Returns the first occupied cell that a ray enters, which may be the one that it starts in. It can
// start outside the grid. It goes from cell to cell through one face at a time, even at an edge or
// a corner, where it rises along x, y and z, and then falls along z, y and x.
pub fn View.cast(self, start: Point, direction: Direction) -> Hit? {
  claim terminates
  claim if result is some(hit) { @is_occupied_cell(hit.cell) }
  claim @is_first_hit(result, Ray {
    start,
    step: [direction.x, direction.y, direction.z],
    is_endless: true,
  })

  ray = Ray { start, step: [direction.x, direction.y, direction.z], is_endless: true }
  answer = marching.first_hit(@nodes, @air, @grid, @level, ray)
  proof hit_is_an_occupied_cell(self, answer, ray)
  answer
}

// Returns the first occupied cell on the line from `start` to `end`, including both ends, or none
// if nothing is in the way. It crosses edges and corners as `cast` does. A line that ends on a
// scanned wall hits that wall, so ask `what_hides` whether a spot on one can be seen.
pub fn View.sight_line(self, start: Point, end: Point) -> Hit? {
  claim terminates
  claim if result is some(hit) { @is_occupied_cell(hit.cell) }
  claim @is_first_hit(result, Ray {
    start,
    step: [end.x - start.x, end.y - start.y, end.z - start.z],
    is_endless: false,
  })

  ray = Ray { start, step: [end.x - start.x, end.y - start.y, end.z - start.z], is_endless: false }
  answer = marching.first_hit(@nodes, @air, @grid, @level, ray)
  proof hit_is_an_occupied_cell(self, answer, ray)
  answer
}

pub data BadMargin { margin: Int }

BadMargin is Shown {
  fn text(self) -> Text {
    "a margin has to be from 0 to {max_coordinate}, and not {@margin}"
  }
}

// Returns what hides a spot from an eye, or none if it's visible. That's the hit of the sight line
// between them, unless the line enters that cell no further than `margin` from the spot along each
// axis. Cells can't say where the spot's own wall stops, so any obstacle that close is overlooked.
pub fn View.what_hides(self, eye: Point, spot: Point, margin: Int) -> Hit? fails BadMargin {
  spec line = timetables.line_between(eye, spot)

  claim terminates
  claim succeeds == (0 <= margin <= 1 << 40)
  claim if succeeds {
    (result is none) == timetables.is_open_until_near(@nodes.tree(), @grid, @level, line, margin)
  }

  claim if succeeds and result is some(hit) {
    @is_occupied_cell(hit.cell) and @is_first_hit(hit, line)
  }

  if margin < 0 or margin > max_coordinate { fail BadMargin { margin } }
  answer = @sight_line(eye, spot)
  proof timetables.first_hit_settles_the_margin(answer, @nodes.tree(), @grid, @level, line, margin)
  hit = try answer
  if sights.is_within_margin(eye, spot, hit.entry, margin) { none } else { hit }
}

// timetables.stet spells this out in exact fractions.
spec fn View.is_first_hit(self, answer: Hit?, ray: Ray) -> Bool {
  timetables.is_first_hit(answer, @nodes.tree(), @grid, @level, ray)
}
