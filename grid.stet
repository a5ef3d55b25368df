// The grid that points are snapped to. It's a cube of 2^depth cells on a side.
//
// Level 0 has the grid's own cells. Each level above it has cells that are twice as wide, up to
// level `depth`, whose one cell is the whole grid.

import ./cubes { Cube }
import ./geometry { Coordinate, Cuboid, Point, max_coordinate }

part proofs/grid

// The builder and the searches work in bricks of 4 cells on a side, so no grid is smaller than
// that.
pub const min_depth = 2

// A cell's path from the root takes three bits for each level, and has to fit in one word.
pub const max_depth = 21

pub type Depth = Int where min_depth <= it <= max_depth
pub type Level = Int where 0 <= it <= max_depth
pub type CellSize = Int where 1 <= it <= max_coordinate
pub type CellIndex = Int where 0 <= it < 1 << max_depth

// A cell of some level, counted from the grid's origin.
pub data Cell { x: CellIndex, y: CellIndex, z: CellIndex }

// The cells of level 0 from `low` to `high`, including both.
pub data CellRange { low: Cell, high: Cell }

// Whether a cell of some level holds any cell of the range.
pub spec fn CellRange.overlaps(self, cell: Cell, level: Int) -> Bool {
  intervals_overlap(@low.x, @high.x, cell.x, level)
    and intervals_overlap(@low.y, @high.y, cell.y, level)
    and intervals_overlap(@low.z, @high.z, cell.z, level)
}

// The range's last cell going away from one of the six faces, counted as `Cube.away_from` does.
pub spec fn CellRange.last(self, face: Int) -> Int {
  if face < 3 { Cube.of(@high, 0).away_from(face) } else { Cube.of(@low, 0).away_from(face) }
}

// Whether a cube holds any cell of the range.
pub spec fn CellRange.meets(self, cube: Cube) -> Bool {
  opaque
  cube.level >= 0 and every face in 0..6 { cube.away_from(face) <= @last(face) >> cube.level }
}

pub spec fn CellRange.is_within(self, depth: Depth) -> Bool {
  @low.x <= @high.x < 1 << depth
    and @low.y <= @high.y < 1 << depth
    and @low.z <= @high.z < 1 << depth
}

spec fn intervals_overlap(low: Int, high: Int, index: Int, level: Int) -> Bool {
  index << level <= high and low < (index + 1) << level
}

pub type Grid {
  pub readonly origin: Point,
  pub readonly cell_size: CellSize,
  pub readonly depth: Depth,
} where max(origin.x, max(origin.y, origin.z)) + (cell_size << depth) <= max_coordinate

pub type GridError = bad_cell_size | inside_out | too_many_cells | out_of_range

GridError is Shown {
  fn text(self) -> Text {
    match self {
      :bad_cell_size => "a cell's size has to be from 1 to {max_coordinate}"
      :inside_out => "the scan's lowest corner is above its highest"
      :too_many_cells => "the scan is more than {1 << max_depth} cells across, so use larger cells"
      :out_of_range => "the grid would reach past the largest coordinate, {max_coordinate}"
    }
  }
}

// Returns the smallest grid that starts at `lowest` and holds every point up to and including
// `highest`. Two such grids seldom line up, so use `Grid.lined_up` for a scan that may be joined.
pub fn Grid.covering(lowest: Point, highest: Point, cell_size: Int) -> Grid fails GridError {
  // It only fails if no grid would do, and none that's smaller than its own would.
  claim succeeds
    == (is_sensible(lowest, highest, cell_size)
      and any depth in min_depth..max_depth + 1 { can_cover(lowest, highest, cell_size << depth) })
  claim if succeeds {
    every depth in min_depth..result.depth { not can_cover(lowest, highest, cell_size << depth) }
  }

  claim if succeeds { result.origin == lowest and result.cell_size == cell_size }
  claim if succeeds {
    result.bounds().contains(lowest) and result.bounds().contains(highest)
  }

  size = CellSize.of(cell_size) else fail :bad_cell_size
  if is_inside_out(lowest, highest) { fail :inside_out }
  widest = max(highest.x - lowest.x, max(highest.y - lowest.y, highest.z - lowest.z))
  for depth in min_depth..=max_depth {
    if widest < size << depth {
      return Grid.of_parts(lowest, size, depth) else fail :out_of_range
    }
  }

  fail :too_many_cells
}

// Rounds `lowest` down to a multiple of the cell size on each axis, and returns the grid that
// `Grid.covering` makes from there. A scan's header usually gives the two corners. Any two such
// grids line up for a join, if the second's cell size divides the first's.
pub fn Grid.lined_up(lowest: Point, highest: Point, cell_size: Int) -> Grid fails GridError {
  claim never panics

  // It only fails if no grid from the rounded corner would do, and none that's smaller would.
  claim succeeds
    == (is_sensible(lowest, highest, cell_size) and any origin: Point {
      rounds_down_to(lowest, origin, cell_size)
        and any depth in min_depth..max_depth + 1 { can_cover(origin, highest, cell_size << depth) }
    })

  claim if succeeds {
    every depth in min_depth..result.depth {
      not can_cover(result.origin, highest, cell_size << depth)
    }
  }

  claim if succeeds {
    rounds_down_to(lowest, result.origin, cell_size) and result.cell_size == cell_size
  }

  claim if succeeds {
    result.bounds().contains(lowest) and result.bounds().contains(highest)
  }

  size = CellSize.of(cell_size) else fail :bad_cell_size

  // Rounding could hide this.
  if is_inside_out(lowest, highest) { fail :inside_out }
  origin = rounded_down(lowest, size) else fail :out_of_range
  Grid.covering(origin, highest, size)
}

fn is_inside_out(lowest: Point, highest: Point) -> Bool {
  highest.x < lowest.x or highest.y < lowest.y or highest.z < lowest.z
}

// Returns none if that's beyond the coordinates.
fn rounded_down(point: Point, size: CellSize) -> Point? {
  claim every corner: Point { (result == corner) == rounds_down_to(point, corner, size) }

  Point(
    try Coordinate.of(point.x.floor_div(size) * size),
    try Coordinate.of(point.y.floor_div(size) * size),
    try Coordinate.of(point.z.floor_div(size) * size),
  )
}

spec fn rounds_down_to(point: Point, corner: Point, size: Int) -> Bool {
  size >= 1 and every axis in 0..3 {
    corner.along(axis).floor_mod(size) == 0 and 0 <= point.along(axis) - corner.along(axis) < size
  }
}

spec fn is_sensible(lowest: Point, highest: Point, cell_size: Int) -> Bool {
  1 <= cell_size <= max_coordinate
    and every axis in 0..3 { lowest.along(axis) <= highest.along(axis) }
}

// Whether a cube that starts at `lowest` gets beyond `highest`, and stays within the coordinates.
spec fn can_cover(lowest: Point, highest: Point, side: Int) -> Bool {
  every axis in 0..3 {
    highest.along(axis) < lowest.along(axis) + side <= max_coordinate
  }
}

// Returns none if the grid would reach past the largest coordinate.
internal fn Grid.of_parts(origin: Point, cell_size: CellSize, depth: Depth) -> Grid? {
  if max(origin.x, max(origin.y, origin.z)) + (cell_size << depth) > max_coordinate { return none }
  Grid { origin, cell_size, depth }
}

// The space that the grid covers.
pub fn Grid.bounds(self) -> Cuboid {
  side = @cell_size << @depth
  Cuboid { low: @origin, high: Point(@origin.x + side, @origin.y + side, @origin.z + side) }
}

// Whether a cell of level 0 is inside the grid.
internal spec fn Grid.has(self, cell: Cell) -> Bool {
  max(cell.x, max(cell.y, cell.z)) < 1 << @depth
}

// The cube of a level that a point is in, as if the grid went on for ever.
internal spec fn Grid.cube_at(self, point: Point, level: Int) -> Cube {
  Cube {
    x: (point.x - @origin.x).floor_div(@cell_size),
    y: (point.y - @origin.y).floor_div(@cell_size),
    z: (point.z - @origin.z).floor_div(@cell_size),
    level: 0,
  }.at_level(level)
}

pub spec fn Grid.share_a_cell(self, a: Point, b: Point, level: Int) -> Bool {
  @cube_at(a, level) == @cube_at(b, level)
}

// Whether all of the cell that holds a point lies within one cell of another grid.
pub spec fn Grid.nests_at(self, point: Point, outer: Grid) -> Bool {
  opaque
  outer.bounds().contains(point) and every other: Point {
    if @share_a_cell(point, other, 0) { outer.share_a_cell(point, other, 0) }
  }
}

// Whether each face of another grid's cells is also a face of this one's, if both went on for ever.
internal spec fn Grid.lines_up_with(self, outer: Grid) -> Bool {
  outer.cell_size % @cell_size == 0 and every axis in 0..3 {
    (outer.origin.along(axis) - @origin.along(axis)).floor_mod(@cell_size) == 0
  }
}

internal spec fn Grid.side(self, level: Int) -> Int { @cell_size << max(level, 0) }

// Where a cube's low face is along an axis.
internal spec fn Grid.face(self, cube: Cube, axis: Int) -> Int {
  @origin.along(axis) + cube.along(axis) * @side(cube.level)
}

// Whether a box is just the space that a cube covers.
internal spec fn Grid.is_box_of(self, box: Cuboid, cube: Cube) -> Bool {
  every axis in 0..3 {
    box.low.along(axis) == @face(cube, axis)
      and box.high.along(axis) == @face(cube, axis) + @side(cube.level)
  }
}

// The space that a cell covers.
internal fn Grid.cell_bounds(self, cell: Cell, level: Level) -> Cuboid {
  claim @is_box_of(result, Cube.of(cell, level))

  side = @cell_size << level
  low = Point(@origin.x + cell.x * side, @origin.y + cell.y * side, @origin.z + cell.z * side)
  Cuboid { low, high: Point(low.x + side, low.y + side, low.z + side) }
}

// Returns the cell of level 0 that holds a point, or none if the point is outside the grid.
internal fn Grid.snap(self, point: Point) -> Cell? {
  claim (result is not none) == @bounds().contains(point)
  claim if result is some(cell) { @cell_bounds(cell, 0).contains(point) }
  claim if result is some(cell) { Cube.of(cell, 0) == @cube_at(point, 0) and @has(cell) }

  if not @bounds().contains(point) { return none }

  Cell {
    x: (point.x - @origin.x) / @cell_size,
    y: (point.y - @origin.y) / @cell_size,
    z: (point.z - @origin.z) / @cell_size,
  }
}

// Returns the cells that a box overlaps, or none if it misses the grid.
internal fn Grid.cells_overlapping(self, box: Cuboid) -> CellRange? {
  claim (result is not none) == box.overlaps(@bounds())
  claim if result is some(range) { range.is_within(@depth) }

  inside = try box.intersection(@bounds())
  last = Point(inside.high.x - 1, inside.high.y - 1, inside.high.z - 1)
  CellRange { low: try @snap(inside.low), high: try @snap(last) }
}

// Returns the cell of a coarser level that holds this cell of level 0.
pub fn Cell.at_level(self, level: Level) -> Cell {
  Cell { x: @x >> level, y: @y >> level, z: @z >> level }
}
