// Finds large boxes of empty cells in a coarse map.
//
// The map has a byte for each cell, by rows along x, and then by layers. It's `occupied`, or `lone`
// for an empty cell that's in no clearing, or else the index of a clearing that the cell is in.

part proofs/clearings

// A cell of the map, or a count of its cells, along each axis.
pub type Triple = [u8; 3]

pub const occupied: u8 = 0
pub const lone: u8 = 1

// For each axis, how many cells it is from the map's low side to the clearing's high face, and from
// the map's high side to its low face. So either one is where a ray that comes from that side
// leaves.
pub data Clearing { ends: [[u8; 2]; 3] }

// The cells from `low` up to just before `high`.
data MapBox { low: [Int; 3], high: [Int; 3] }

// Gives lone cells to clearings, until there are no more of either, and returns the clearings. The
// first two only stand in for `occupied` and `lone`, and reach nowhere.
internal fn mark_out(edit cells: [u8], size: Triple) -> List<Clearing> {
  require cells.size == Int(size[0]) * size[1] * size[2]

  proved require every kind in cells { kind <= lone }

  spec map = Spot { x: size[0], y: size[1], z: size[2] }

  claim never panics
  claim terminates
  claim map.is_marked_out(old cells, cells, result)

  counts = [Int(size[0]), Int(size[1]), Int(size[2])]
  totals = Totals.of(cells, counts)
  var found = [Clearing { ends: [[0; 2]; 3] }; 2].list()

  // Seeds that are far apart go first, so that the large spaces all get a clearing.
  for spacing in [16, 8, 4, 2, 1] {
    invariant map.is_marked_out(old cells, cells, found)

    for z in spacing / 2..counts[2] by spacing {
      invariant map.is_marked_out(old cells, cells, found)

      for y in spacing / 2..counts[1] by spacing {
        invariant map.is_marked_out(old cells, cells, found)

        for x in spacing / 2..counts[0] by spacing {
          proof unfold map.index_of(Spot { x, y, z })
          if cells[x + counts[0] * (y + counts[1] * z)] != lone { continue }
          index = u8.of(found.size) else return found
          seed = MapBox { low: [x, y, z], high: [x + 1, y + 1, z + 1] }
          box = totals.grown(seed, proof_only(old cells))
          spec (earlier_cells, earlier) = (cells, found)
          claim_lone_cells(edit cells, counts, box, index)
          found.push(clearing_of(box, counts))
          proof adds_a_clearing(map, old cells, earlier_cells, earlier, box, cells, found)
        }
      }
    }
  }

  found
}

fn clearing_of(box: MapBox, counts: [Int; 3]) -> Clearing {
  claim result.is_for(box, Spot.of(counts))

  var ends = [[u8(0); 2]; 3]
  for axis in 0..3 {
    ends[axis] = [u8(box.high[axis]), u8(counts[axis] - box.low[axis])]
  }

  Clearing { ends }
}

simd fn claim_lone_cells(edit cells: [u8], counts: [Int; 3], box: MapBox, index: u8) {
  spec map = Spot.of(counts)

  proved require map.is_map_of(cells), box.is_in(map)

  claim never panics
  claim box.has_claimed(map, old cells, cells, index, Spot { x: 0, y: 0, z: box.high[2] })

  for z in box.low[2]..box.high[2] {
    for y in box.low[1]..box.high[1] {
      invariant box.has_claimed(map, old cells, cells, index, Spot { x: 0, y, z })

      row = counts[0] * (y + counts[1] * z)
      proof finds_row(map, y, z)
      claim_lone_run(edit cells, row + box.low[0], row + box.high[0], index)
    }
  }
}

inline fn claim_lone_run(edit cells: [u8], start: Int, end: Int, index: u8) {
  claim every at in 0..cells.size {
    cells[at] == if start <= at < end and (old cells)[at] == lone { index } else { (old cells)[at] }
  }

  for edit cell in cells[start..end] {
    cell = if cell == lone { index } else { cell }
  }
}

// For each corner between cells, how many occupied cells are below it on all three axes.
type Totals { counts: [Int; 3], below: List<i32> }

fn Totals.of(cells: [u8], counts: [Int; 3]) -> Totals {
  spec map = Spot.of(counts)

  proved require map.is_map_of(cells)

  claim never panics
  claim result.counts == counts and result.are_for(cells)

  (row, layer) = (counts[0] + 1, (counts[0] + 1) * (counts[1] + 1))
  var below = List.filled(layer * (counts[2] + 1), i32(0))
  for z in 0..counts[2] {
    for y in 0..counts[1] {
      start = layer * (z + 1) + row * (y + 1)
      var in_row: i32 = 0
      proof finds_row(map, y, z)
      for x, cell in cells.chunk(y + counts[1] * z, counts[0]) {
        invariant has_totals(below, cells, map, Spot { x: x + 1, y: y + 1, z: z + 1 })
        invariant in_row == total_in_row(cells, map, x, y, z)

        at = start + x + 1
        proof totals_add_up(below, cells, map, Spot { x, y, z }, at, row, layer)
        in_row += i32(Int(cell == occupied))
        below[at] = in_row + below[at - row] + below[at - layer] - below[at - layer - row]
      }
    }
  }

  Totals { counts, below }
}

fn Totals.is_empty(self, box: MapBox, cells: ProofOnly<List<u8>>) -> Bool {
  proved require @are_for(cells), box.is_in(Spot.of(@counts))

  claim never panics
  claim if result { box.is_empty(cells, Spot.of(@counts)) }

  proof totals_show_any_cell(cells, Spot.of(@counts), box)
  (low, high) = (box.low, box.high)
  @in_slab(box, high[1], high[2], cells)
      - @in_slab(box, low[1], high[2], cells)
      - @in_slab(box, high[1], low[2], cells)
      + @in_slab(box, low[1], low[2], cells)
    == 0
}

// How many occupied cells are within a box along x, and below a corner along y and z.
inline fn Totals.in_slab(self, box: MapBox, y: Int, z: Int, cells: ProofOnly<List<u8>>) -> Int {
  spec map = Spot.of(@counts)

  proved require @are_for(cells), box.is_in(map), 0 <= y <= map.y, 0 <= z <= map.z

  claim never panics
  claim result == total_in_slab(cells, map, box, y, z) and result.abs() <= 1 << 32

  proof reads_total(self, cells, Spot { x: box.high[0], y, z })
  proof reads_total(self, cells, Spot { x: box.low[0], y, z })
  row = (@counts[0] + 1) * (y + (@counts[1] + 1) * z)
  Int(@below[row + box.high[0]]) - @below[row + box.low[0]]
}

// Moves each face of an empty box outward in turn, until none can go further.
fn Totals.grown(self, seed: MapBox, cells: ProofOnly<List<u8>>) -> MapBox {
  spec map = Spot.of(@counts)

  proved require @are_for(cells), seed.is_in(map), seed.is_empty(cells, map)

  claim never panics
  claim terminates
  claim result.is_in(map) and result.is_empty(cells, map) and result.holds(Spot.of(seed.low))

  var box = copy seed, is_free = [true; 6]
  while is_free.has(true) {
    invariant box.is_in(map) and box.is_empty(cells, map) and box.holds(Spot.of(seed.low))
    decreases moves_left(box, is_free)

    spec (moves, was_free) = (moves_left(box, is_free), is_free)
    for face in 0..6 {
      invariant moves_left(box, is_free) <= moves
      invariant moves_left(box, is_free) < moves
        or (is_free == was_free and every done in 0..face { not was_free[done] })

      if not is_free[face] { continue }
      wider = box.widened(face, @counts)
      if wider != box and @is_empty(wider, cells) { box = wider } else { is_free[face] = false }
    }
  }

  box
}

// Moves one face outward by a cell, unless it's at the side of the map.
inline fn MapBox.widened(self, face: Int, counts: [Int; 3]) -> MapBox {
  proved require 0 <= face < 6, @is_in(Spot.of(counts))

  claim never panics
  claim result.is_in(Spot.of(counts)) and (result == self or result.girth() > @girth())
  claim every spot: Spot {
    if @holds(spot) { result.holds(spot) }
  }

  axis = face / 2
  var wider = copy self
  if face % 2 == 0 {
    wider.low[axis] = max(@low[axis] - 1, 0)
  } else {
    wider.high[axis] = min(@high[axis] + 1, counts[axis])
  }

  wider
}
