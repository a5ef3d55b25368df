import random

// Checks that each cell's clearing holds it and is empty, and returns how many cells have none.
fn check_clearings(before: [u8], counts: Triple) -> Int {
  var cells = copy before
  found = mark_out(edit cells, counts)
  for index, kind in cells {
    expect (kind == occupied) == (before[index] == occupied)
    if kind > lone { expect holds(found[kind], counts, index) }
    if kind == occupied {
      expect not found.any(clearing => holds(clearing, counts, index))
    }
  }

  cells.count(kind => kind == lone)
}

fn holds(clearing: Clearing, counts: Triple, index: Int) -> Bool {
  at = [index % counts[0], index / counts[0] % counts[1], index / counts[0] / counts[1]]
  [0, 1, 2].all(axis => counts[axis] - clearing.ends[axis][1] <= at[axis] < clearing.ends[axis][0])
}

test "in a small map, every empty cell is in a clearing that's empty" (seed: Int) {
  var rng = random.new(seed)
  counts = [u8(rng.between(1, 6)), u8(rng.between(1, 6)), u8(rng.between(1, 6))]
  crowding = rng.float()
  cells = List.filled_by(Int(counts[0]) * counts[1] * counts[2], _ => {
    if rng.chance(crowding) { occupied } else { lone }
  })

  expect check_clearings(cells, counts) == 0
}

test "cells are left alone once a byte can't name another clearing" {
  checkered = List.filled_by(9 * 9 * 9, index => if index % 2 == 0 { occupied } else { lone })
  expect check_clearings(checkered, [9; 3]) == 364 - 254
}

test "an empty room is one clearing, even if it's as long as a map can be" {
  var cells = List.filled(255 * 2 * 3, lone)
  expect mark_out(edit cells, [255, 2, 3])[2..] == [Clearing { ends: [[255, 255], [2, 2], [3, 3]] }]
}
