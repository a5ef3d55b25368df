// Why a clearing never has an occupied cell in it.

part of clearings

// A cell of a map or a corner between cells, or else a map's size.
pub spec data Spot { x: Int, y: Int, z: Int }

spec fn Spot.of(numbers: [Int; 3]) -> Spot { Spot { x: numbers[0], y: numbers[1], z: numbers[2] } }

pub spec fn Spot.along(self, axis: Int) -> Int {
  if axis == 0 { @x } else if axis == 1 { @y } else { @z }
}

pub spec fn Spot.has(self, spot: Spot) -> Bool {
  0 <= spot.x < @x and 0 <= spot.y < @y and 0 <= spot.z < @z
}

pub spec fn Spot.volume(self) -> Int { @x * @y * @z }

// Where a cell's byte is. No two cells share one.
pub spec fn Spot.index_of(self, spot: Spot) -> Int {
  opaque

  claim if @has(spot) { 0 <= result < @volume() and @spot_at(result) == spot } by {
    index_splits(spot.z, spot.y, @y)
    index_splits(spot.y + @y * spot.z, spot.x, @x)
    scaling_keeps_order(spot.z, @z, @y)
    scaling_keeps_order(spot.y + @y * spot.z, @y * @z, @x)
  }

  spot.x + @x * (spot.y + @y * spot.z)
}

pub spec fn Spot.spot_at(self, index: Int) -> Spot {
  opaque
  if @x <= 0 or @y <= 0 { return self }
  Spot { x: index % @x, y: index / @x % @y, z: index / @x / @y }
}

spec fn Spot.is_before(self, other: Spot) -> Bool {
  @z < other.z or (@z == other.z and (@y < other.y or (@y == other.y and @x < other.x)))
}

spec fn Spot.is_map_of(self, cells: [u8]) -> Bool {
  Spot { x: 256, y: 256, z: 256 }.has(self) and cells.size == @volume()
}

pub spec fn Spot.kind_at(self, cells: [u8], spot: Spot) -> u8 {
  if 0 <= @index_of(spot) < cells.size { cells[@index_of(spot)] } else { lone }
}

pub spec fn Clearing.holds(self, map: Spot, spot: Spot) -> Bool {
  every axis in 0..3 {
    map.along(axis) - @ends[axis][1] <= spot.along(axis) < @ends[axis][0]
  }
}

// Whether a clearing is inside the map, and has no occupied cell.
pub spec fn Clearing.is_clear(self, map: Spot, cells: [u8]) -> Bool {
  opaque
  (every axis in 0..3 { max(@ends[axis][0], @ends[axis][1]) <= map.along(axis) })
    and every spot: Spot {
      if @holds(map, spot) { map.kind_at(cells, spot) != occupied }
    }
}

// Whether the same cells are occupied as before, and each one that names a clearing is in it.
pub spec fn Spot.is_marked_out(self, before: [u8], cells: [u8], found: [Clearing]) -> Bool {
  cells.size == before.size
    and found.size >= 2
    and (every index in 2..found.size { found[index].is_clear(self, before) })
    and every spot: Spot {
      kind = @kind_at(cells, spot)
      if @has(spot) {
        (kind == occupied) == (@kind_at(before, spot) == occupied)
          and (kind <= lone or (kind < found.size and found[kind].holds(self, spot)))
      }
    }
}

spec fn Clearing.is_for(self, box: MapBox, map: Spot) -> Bool {
  every axis in 0..3 {
    @ends[axis][0] == box.high[axis] and @ends[axis][1] == map.along(axis) - box.low[axis]
  }
}

spec fn MapBox.holds(self, spot: Spot) -> Bool {
  every axis in 0..3 { @low[axis] <= spot.along(axis) < @high[axis] }
}

spec fn MapBox.is_in(self, map: Spot) -> Bool {
  every axis in 0..3 { 0 <= @low[axis] < @high[axis] <= map.along(axis) < 256 }
}

spec fn MapBox.is_empty(self, cells: [u8], map: Spot) -> Bool {
  opaque
  every spot: Spot {
    if @holds(spot) { map.kind_at(cells, spot) != occupied }
  }
}

spec fn MapBox.girth(self) -> Int { @high[0] + @high[1] + @high[2] - @low[0] - @low[1] - @low[2] }

spec fn moves_left(box: MapBox, free: [Bool; 6]) -> Int {
  faces = Int(free[0]) + Int(free[1]) + Int(free[2]) + Int(free[3]) + Int(free[4]) + Int(free[5])
  3 * 255 - box.girth() + faces
}

// Whether the box's lone cells that come before `next` have been given to a clearing.
spec fn MapBox.has_claimed(
  self,
  map: Spot,
  before: [u8],
  cells: [u8],
  index: u8,
  next: Spot,
) -> Bool {
  cells.size == before.size and every spot: Spot {
    kind = map.kind_at(before, spot)
    is_claimed = kind == lone and @holds(spot) and spot.is_before(next)
    if map.has(spot) {
      map.kind_at(cells, spot) == if is_claimed { index } else { kind }
    }
  }
}

// A row's bytes follow each other, with no other row's among them.
proof fn finds_row(map: Spot, y: Int, z: Int) {
  require map.x >= 0, 0 <= y < map.y, 0 <= z < map.z

  spec row = map.x * (y + map.y * z)

  claim 0 <= row and row + map.x <= map.volume()
  claim every spot: Spot {
    if map.has(spot) {
      if spot.y == y and spot.z == z {
        map.index_of(spot) == row + spot.x
      } else {
        not (row <= map.index_of(spot) < row + map.x)
      }
    }
  }
}

proof fn adds_a_clearing(
  map: Spot,
  first: [u8],
  before: [u8],
  earlier: [Clearing],
  box: MapBox,
  cells: [u8],
  found: [Clearing],
) {
  require map.is_marked_out(first, before, earlier), box.is_in(map), box.is_empty(first, map)
  require earlier.size < 256, found.size == earlier.size + 1, found[..earlier.size] == earlier
  require found[earlier.size].is_for(box, map)
  require box.has_claimed(map, before, cells, u8(earlier.size), Spot { x: 0, y: 0, z: box.high[2] })

  claim map.is_marked_out(first, cells, found)
}

spec fn total_in_row(cells: [u8], map: Spot, x: Int, y: Int, z: Int) -> Int {
  decreases max(x, 0)
  claim 0 <= result <= max(x, 0)

  if x <= 0 { return 0 }
  total_in_row(cells, map, x - 1, y, z)
    + Int(map.kind_at(cells, Spot { x: x - 1, y, z }) == occupied)
}

spec fn total_in_layer(cells: [u8], map: Spot, x: Int, y: Int, z: Int) -> Int {
  decreases max(y, 0)
  claim 0 <= result and (x > 0 or result == 0) and (x > 256 or result <= 256 * max(y, 0))

  if y <= 0 { return 0 }
  total_in_layer(cells, map, x, y - 1, z) + total_in_row(cells, map, x, y - 1, z)
}

spec fn total_below(cells: [u8], map: Spot, x: Int, y: Int, z: Int) -> Int {
  opaque

  decreases max(z, 0)
  claim if x <= 0 or y <= 0 or z <= 0 { result == 0 }
  claim if x <= 256 and y <= 256 { 0 <= result <= 256 * 256 * max(z, 0) }

  if z <= 0 { return 0 }
  total_below(cells, map, x, y, z - 1) + total_in_layer(cells, map, x, y, z - 1)
}

spec fn total_in_slab(cells: [u8], map: Spot, box: MapBox, y: Int, z: Int) -> Int {
  total_below(cells, map, box.high[0], y, z) - total_below(cells, map, box.low[0], y, z)
}

spec fn Spot.corners(self) -> Spot { Spot { x: @x + 1, y: @y + 1, z: @z + 1 } }

// Whether the corners before `next` have their totals, and the others are still 0.
spec fn has_totals(below: [i32], cells: [u8], map: Spot, next: Spot) -> Bool {
  below.size == map.corners().volume() and every corner: Spot {
    total = total_below(cells, map, corner.x, corner.y, corner.z)
    if map.corners().has(corner) {
      below[map.corners().index_of(corner)] == if corner.is_before(next) { total } else { 0 }
    }
  }
}

spec fn Totals.are_for(self, cells: [u8]) -> Bool {
  opaque
  has_totals(@below, cells, Spot.of(@counts), Spot { x: 0, y: 0, z: @counts[2] + 1 })
}

proof fn reads_total(totals: Totals, cells: [u8], corner: Spot) {
  spec map = Spot.of(totals.counts)
  spec at = (map.x + 1) * (corner.y + (map.y + 1) * corner.z) + corner.x

  require totals.are_for(cells), map.corners().has(corner)

  claim 0 <= at < totals.below.size
  claim totals.below[at] == total_below(cells, map, corner.x, corner.y, corner.z)
}

proof fn totals_add_up(
  below: [i32],
  cells: [u8],
  map: Spot,
  cell: Spot,
  at: Int,
  row: Int,
  layer: Int,
) {
  spec (x, y, z) = (cell.x + 1, cell.y + 1, cell.z + 1)

  require map.is_map_of(cells), map.has(cell), has_totals(below, cells, map, Spot { x, y, z })
  require row == map.x + 1, layer == row * (map.y + 1), at == layer * z + row * y + x

  claim at == map.corners().index_of(Spot { x, y, z }) and 0 <= at - layer - row and at < below.size
  claim map.index_of(cell) == (cell.y + map.y * cell.z) * map.x + cell.x
  claim 0 <= below[at - row] <= 1 << 24 and 0 <= below[at - layer] <= 1 << 24
  claim total_below(cells, map, x, y, z)
    == total_in_row(cells, map, x, cell.y, cell.z)
      + below[at - row]
      + below[at - layer]
      - below[at - layer - row]

  prove at - row == map.corners().index_of(Spot { x, y: y - 1, z })
  prove at - layer == map.corners().index_of(Spot { x, y, z: z - 1 })
  prove at - layer - row == map.corners().index_of(Spot { x, y: y - 1, z: z - 1 })
}

proof fn row_counts_a_cell(cells: [u8], map: Spot, low: Int, high: Int, spot: Spot) {
  require 0 <= low <= high
  decreases high

  claim total_in_row(cells, map, high, spot.y, spot.z)
      - total_in_row(cells, map, low, spot.y, spot.z)
    >= Int(low <= spot.x < high and map.kind_at(cells, spot) == occupied)

  if low < high { row_counts_a_cell(cells, map, low, high - 1, spot) }
}

proof fn layer_counts_a_cell(cells: [u8], map: Spot, box: MapBox, y: Int, spot: Spot) {
  require box.is_in(map), box.low[1] <= y
  decreases y

  spec (low, high, z) = (box.low[0], box.high[0], spot.z)

  claim total_in_layer(cells, map, high, y, z)
      - total_in_layer(cells, map, low, y, z)
      - total_in_layer(cells, map, high, box.low[1], z)
      + total_in_layer(cells, map, low, box.low[1], z)
    >= Int(box.holds(spot) and spot.y < y and map.kind_at(cells, spot) == occupied)

  if box.low[1] < y {
    layer_counts_a_cell(cells, map, box, y - 1, spot)
    row_counts_a_cell(cells, map, low, high, Spot { ..spot, y: y - 1 })
  }
}

proof fn box_counts_a_cell(cells: [u8], map: Spot, box: MapBox, z: Int, spot: Spot) {
  require box.is_in(map), box.low[2] <= z
  decreases z

  claim total_up_to(cells, map, box, z)
    >= Int(box.holds(spot) and spot.z < z and map.kind_at(cells, spot) == occupied)

  if box.low[2] < z {
    box_counts_a_cell(cells, map, box, z - 1, spot)
    layer_counts_a_cell(cells, map, box, box.high[1], Spot { ..spot, z: z - 1 })
  }
}

// How many of a box's cells below a layer are occupied.
spec fn total_up_to(cells: [u8], map: Spot, box: MapBox, z: Int) -> Int {
  total_in_slab(cells, map, box, box.high[1], z)
    - total_in_slab(cells, map, box, box.low[1], z)
    - total_in_slab(cells, map, box, box.high[1], box.low[2])
    + total_in_slab(cells, map, box, box.low[1], box.low[2])
}

proof fn totals_show_any_cell(cells: [u8], map: Spot, box: MapBox) {
  require box.is_in(map)

  claim if total_up_to(cells, map, box, box.high[2]) == 0 { box.is_empty(cells, map) }

  prove every spot: Spot {
    if box.holds(spot) and map.kind_at(cells, spot) == occupied {
      total_up_to(cells, map, box, box.high[2]) > 0
    }
  } by {
    box_counts_a_cell(cells, map, box, box.high[2], spot)
  }
}
