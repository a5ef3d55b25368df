// Finds large boxes of empty cells in a coarse map.
//
// The map has a byte for each cell, by rows along x, and then by layers. It's `occupied`, or `lone`
// for an empty cell that's in no clearing, or else the index of a clearing that the cell is in.

// A cell of the map, or a count of its cells, along each axis.
pub type Triple = [u8; 3]

pub const occupied: u8 = 0
pub const lone: u8 = 1

// For each axis, how many cells it is from the map's low side to the clearing's high face, and from
// the map's high side to its low face. So either one is where a ray that comes from that side
// leaves.
pub data Clearing { ends: [[u8; 2]; 3] }

// The cells from `low` up to just before `high`.
data Span { low: [Int; 3], high: [Int; 3] }

// Gives lone cells to clearings, until there are no more of either, and returns the clearings. The
// first two only stand in for `occupied` and `lone`, and reach nowhere.
pub fn mark_out(edit cells: [u8], size: Triple) -> List<Clearing> {
  require cells.size == Int(size[0]) * size[1] * size[2]

  counts = [Int(size[0]), Int(size[1]), Int(size[2])]
  totals = Totals.of(cells, counts)
  var found = [Clearing { ends: [[0; 2]; 3] }; 2].list()

  // Seeds that are far apart go first, so that the large spaces all get a clearing.
  for spacing in [16, 8, 4, 2, 1] {
    for z in spacing / 2..counts[2] by spacing {
      for y in spacing / 2..counts[1] by spacing {
        for x in spacing / 2..counts[0] by spacing {
          if cells[x + counts[0] * (y + counts[1] * z)] != lone { continue }
          index = u8.of(found.size) else return found
          span = totals.grown(Span { low: [x, y, z], high: [x + 1, y + 1, z + 1] })
          claim_lone_cells(edit cells, counts, span, index)
          found.push(clearing_of(span, counts))
        }
      }
    }
  }

  found
}

fn clearing_of(span: Span, counts: [Int; 3]) -> Clearing {
  var ends = [[u8(0); 2]; 3]
  for axis in 0..3 {
    ends[axis] = [u8(span.high[axis]), u8(counts[axis] - span.low[axis])]
  }

  Clearing { ends }
}

simd fn claim_lone_cells(edit cells: [u8], counts: [Int; 3], span: Span, index: u8) {
  for z in span.low[2]..span.high[2] {
    for y in span.low[1]..span.high[1] {
      row = counts[0] * (y + counts[1] * z)
      for edit cell in cells[row + span.low[0]..row + span.high[0]] {
        cell = if cell == lone { index } else { cell }
      }
    }
  }
}

// For each corner between cells, how many occupied cells are below it on all three axes.
type Totals { counts: [Int; 3], below: List<i32> }

fn Totals.of(cells: [u8], counts: [Int; 3]) -> Totals {
  (row, layer) = (counts[0] + 1, (counts[0] + 1) * (counts[1] + 1))
  var below = List.filled(layer * (counts[2] + 1), i32(0))
  for z in 0..counts[2] {
    for y in 0..counts[1] {
      var at = layer * (z + 1) + row * (y + 1), in_row: i32 = 0
      for cell in cells.chunk(y + counts[1] * z, counts[0]) {
        at += 1
        in_row += i32(Int(cell == occupied))
        below[at] = in_row + below[at - row] + below[at - layer] - below[at - layer - row]
      }
    }
  }

  Totals { counts, below }
}

fn Totals.is_empty(self, span: Span) -> Bool {
  var total = 0
  for (z, z_sign) in [(span.high[2], 1), (span.low[2], -1)] {
    for (y, y_sign) in [(span.high[1], 1), (span.low[1], -1)] {
      row = (@counts[0] + 1) * (y + (@counts[1] + 1) * z)
      total += z_sign * y_sign * (@below[row + span.high[0]] - @below[row + span.low[0]])
    }
  }

  total == 0
}

// Moves each face of an empty span outward in turn, until none can go further.
fn Totals.grown(self, seed: Span) -> Span {
  var span = copy seed, is_free = [true; 6]
  while is_free.has(true) {
    for face, edit can_move in is_free {
      if not can_move { continue }
      axis = face / 2
      var wider = copy span
      if face % 2 == 0 {
        wider.low[axis] = max(span.low[axis] - 1, 0)
      } else {
        wider.high[axis] = min(span.high[axis] + 1, @counts[axis])
      }

      can_move = wider != span and @is_empty(wider)
      if can_move { span = wider }
    }
  }

  span
}
