// The set of occupied cells while a scan is still arriving.
//
// Cells are kept in bricks of 4 by 4 by 4, which take one word each. A scanner's points come close
// together, so most just set a bit in a small cache. Bricks that are pushed out of the cache wait
// in a list, which is merged into the sorted bricks whenever it gets long. So memory grows with the
// occupied bricks, however many points there are.

import ./geometry { Point }
import ./grid { Cell, Depth, Grid, max_depth }
import ./nodes { Nodes }
import ./paths { path_to }
import ./snapping { Position, cell_of, snap_all }

// A brick is a cell of this level.
const brick_level = 2

// A cache of this many bits takes 1 MB.
pub const default_cache_bits = 16

// Merging takes time for every sorted brick, so it waits until there's a new one for this many.
const sorted_per_waiting = 8

pub type CacheBits = Int where 1 <= it <= default_cache_bits

// Bit n of `cells` is for the cell whose path within the brick is n. So its eight bytes are already
// the tree's bytes for the brick's octants.
data Brick { path: u64, cells: u64 }

// A slot holds its brick's position as three plain fields, which is quicker to work out than a
// path. It's unused if it has no cells.
data Slot { position: u64 = 0, cells: u64 = 0 }

pub type Bricks {
  cache_bits: CacheBits,
  cache: List<Slot>,
  waiting: List<Brick> = [],
  // These are in order of their paths, with no path twice.
  sorted: List<Brick> = [],
}

pub fn Bricks.new(cache_bits: CacheBits = default_cache_bits) -> Bricks {
  Bricks { cache_bits, cache: List.filled(1 << cache_bits, Slot {}) }
}

// Returns false, and adds nothing, if a point is outside the grid.
pub fn Bricks.add(edit self, grid: Grid, points: [Point]) -> Bool {
  var positions = List<Position>.filled(points.size, 0)
  if not snap_all(grid, points, edit positions) { return false }
  for position in positions { @add_cell(cell_of(position)) }
  true
}

inline fn Bricks.add_cell(edit self, cell: Cell) {
  position = brick_position(cell)
  at = Int((position *% 0x9e37_79b9_7f4a_7c15) >> (64 - @cache_bits))
  if @cache[at].position != position {
    @evict(@cache[at])
    @cache[at] = Slot { position }
  }

  @cache[at].cells |= u64(1) << path_in_brick(cell)
}

fn brick_position(cell: Cell) -> u64 {
  claim brick_path(result) == path_to(cell) >> 6 by bits

  brick = cell.at_level(brick_level)
  u64(brick.x) | (u64(brick.y) << max_depth) | (u64(brick.z) << (2 * max_depth))
}

fn brick_path(position: u64) -> u64 {
  field: u64 = (1 << max_depth) - 1
  path_to(Cell {
    x: Int(position & field),
    y: Int((position >> max_depth) & field),
    z: Int((position >> (2 * max_depth)) & field),
  })
}

fn path_in_brick(cell: Cell) -> Int {
  claim result == Int(path_to(cell) & 63) by bits

  spread = [0, 1, 8, 9]
  spread[cell.x & 3] | (spread[cell.y & 3] << 1) | (spread[cell.z & 3] << 2)
}

fn Bricks.evict(edit self, slot: Slot) {
  if slot.cells == 0 { return }
  @waiting.push(Brick { path: brick_path(slot.position), cells: slot.cells })
  if @waiting.size >= max(@cache.size, @sorted.size / sorted_per_waiting) { @merge_waiting() }
}

// Merges from the back, so that it needs no second copy of the sorted bricks.
fn Bricks.merge_waiting(edit self) {
  @waiting.sort_by_int(brick => Int(brick.path))
  var unread = @sorted.size
  @sorted.grow_by(@waiting.size, Brick { path: 0, cells: 0 })
  var written = @sorted.size
  for brick in reverse @waiting {
    while unread > 0 and @sorted[unread - 1].path >= brick.path {
      unread -= 1
      written -= 1
      @sorted[written] = @sorted[unread]
    }

    if written < @sorted.size and @sorted[written].path == brick.path {
      @sorted[written].cells |= brick.cells
    } else {
      written -= 1
      @sorted[written] = brick
    }
  }

  // Each brick that was already there has left a gap.
  @sorted.remove_range(unread, written)
  @waiting.clear()
}

// Every cell that was added has to be inside a grid of this depth.
pub fn Bricks.into_nodes(take self, depth: Depth) -> Nodes {
  for at in 0..@cache.size { @evict(@cache[at]) }
  @merge_waiting()
  levels = bytes_by_level(take @sorted, depth)

  var bytes = List<u8>()
  bytes.reserve_exact(levels.sum(level => level.size).round_up(8))
  for level in reverse levels { bytes.extend(level) }
  Nodes.of_bytes(bytes, depth) else panic("sorted bricks inside the grid make a tree")
}

// Returns, for each level, the bytes whose bits stand for that level's cells.
fn bytes_by_level(take bricks: List<Brick>, depth: Depth) -> List<List<u8>> {
  var levels = List.filled(depth + 1, List<u8>())
  if bricks.is_empty() { levels[depth].push(0) }

  // The first brick shares no ancestor with this path, which is longer than any real one.
  var previous = u64.max_value()
  for brick in bricks {
    var octants: u8 = 0
    for octant, byte in brick.cells.le_bytes() {
      if byte == 0 { continue }
      levels[0].push(byte)
      octants |= u8(1) << octant
    }

    levels[1].push(octants)

    // Add the brick's ancestors, up to the first that it shares with the brick before.
    for level in brick_level..=depth {
      shift = 3 * (level - brick_level)
      bit = u8(1) << Int((brick.path >> shift) & 7)
      edit bytes = levels[level]
      if brick.path >> (shift + 3) == previous >> (shift + 3) {
        bytes[bytes.size - 1] |= bit
        break
      }

      bytes.push(bit)
    }

    previous = brick.path
  }

  levels
}
