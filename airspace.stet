// A coarse map of where a scan is empty, which lets a ray cross a room in about three steps.
//
// It covers the smallest box of coarse cells that holds the scan. Most of its empty cells belong to
// a clearing, which is a box of empty cells that's as large as it could be made. The map is worked
// out from the tree, and isn't saved.

import ./clearings { Clearing, Triple }
import ./divisors { Divisor }
import ./geometry { Coordinate }
import ./grid { CellIndex, Grid, Level }
import ./nodes { Nodes, root, top }
import ./paths { cell_at }
import ./rays { Offset }

// The map has at most this many cells, so that it stays in a core's own cache.
const max_cells = 1 << 19

// A small scan gets a coarser map, of at most one cell for this many of its nodes.
const nodes_per_cell = 32

// 4 by 4 by 4 of the map's cells, as a brick, and how many bits of the tree are set before theirs.
data Group { occupied: u64 = 0, bits_before: Size = 0 }

pub type Bit = Int where 0 <= it <= 1

// How to find a cell's byte, if it's counted from the high side along a mirror's axes: the index of
// the first, and what a step along each axis adds.
pub data Walk { first_cell: i32 = 0, strides: [i32; 3] = [0; 3] }

pub inline fn Walk.index_of(self, x: u8, y: u8, z: u8) -> Int {
  Int(@first_cell) + Int(x) * @strides[0] + Int(y) * @strides[1] + Int(z) * @strides[2]
}

pub type Airspace {
  // The level of the map's cells and their side, the first of them, and how many there are.
  pub readonly level: Level,
  pub readonly side: Offset,
  pub readonly by_side: Divisor,
  low: [CellIndex; 3],
  pub readonly counts: Triple,
  // Where its low and its high face are, along each axis, and the furthest that they're apart.
  pub readonly faces: [[Coordinate; 2]; 3],
  pub readonly widest: Offset,
  pub readonly walks: [Walk; 8],
  // A byte for each cell, as clearings.stet describes them.
  pub readonly cells: List<u8>,
  pub readonly clearings: List<Clearing>,
  group_counts: Triple,
  groups: List<Group>,
}

Airspace is Equal

pub fn Airspace.of(grid: Grid, nodes: Nodes) -> Airspace {
  Airspace.within(grid, nodes, (nodes.bytes().size / nodes_per_cell).clamp(1, max_cells))
}

// Returns the finest map that has no more than this many cells. It's never as fine as the grid.
pub fn Airspace.within(grid: Grid, nodes: Nodes, most_cells: Int) -> Airspace {
  layer = finest_layer(nodes, most_cells)
  (low, counts) = (layer.low, layer.counts)
  side = grid.cell_size << layer.level
  var faces: [[Coordinate; 2]; 3] = [[0; 2]; 3], group_counts: Triple = [0; 3]
  for axis, origin in [grid.origin.x, grid.origin.y, grid.origin.z] {
    faces[axis] = [origin + low[axis] * side, origin + (low[axis] + counts[axis]) * side]
    group_counts[axis] = u8((low[axis] % 4 + counts[axis]).ceil_div(4))
  }

  var map = Airspace {
    level: layer.level,
    side,
    by_side: Divisor(side),
    low,
    counts,
    faces,
    widest: side * max(counts[0], max(counts[1], counts[2])),
    walks: walks_of(counts),
    cells: List.filled(volume(counts), clearings.lone),
    clearings: [],
    group_counts,
    groups: List.filled(volume(group_counts), Group {}),
  }

  for number, path in layer.paths {
    [x, y, z] = indexes_of(path)
    map.cells[x - low[0] + counts[0] * (y - low[1] + counts[1] * (z - low[2]))] = clearings.occupied
    edit group = map.groups[map.group_index(x, y, z)]
    if group.occupied == 0 { group.bits_before = layer.first_node + number - 1 }
    group.occupied |= u64(1) << Int(path & 63)
  }

  map.clearings = clearings.mark_out(edit map.cells, counts)
  map
}

fn volume(counts: Triple) -> Int { Int(counts[0]) * counts[1] * counts[2] }

fn walks_of(counts: Triple) -> [Walk; 8] {
  var walks = [Walk {}; 8]
  for mirror, edit walk in walks {
    for axis, stride in [1, i32(counts[0]), i32(counts[0]) * counts[1]] {
      is_mirrored = (mirror >> axis) & 1 == 1
      walk.strides[axis] = if is_mirrored { -stride } else { stride }
      if is_mirrored { walk.first_cell += (counts[axis] - 1) * stride }
    }
  }

  walks
}

// A level's occupied cells, the node for the first of them, and the box around them.
data Layer { level: Level, paths: List<u64>, first_node: Size, low: [CellIndex; 3], counts: Triple }

fn finest_layer(nodes: Nodes, most_cells: Int) -> Layer {
  var layer = Layer { level: nodes.depth, paths: [], first_node: root, low: [0; 3], counts: [1; 3] }
  if nodes.occupied_octants(top) == 0 { return layer }

  layer.paths.push(0)
  while layer.level > 1 {
    finer = layer.below(nodes) else break
    if volume(finer.counts) > most_cells { break }
    layer = finer
  }

  layer
}

// Returns the next finer level, unless it's too wide to count in a byte.
fn Layer.below(self, nodes: Nodes) -> Layer? {
  var paths = List<u64>()
  for number, path in @paths {
    octants = nodes.occupied_octants(@first_node + number)
    for octant in 0..8 {
      if (octants >> octant) & 1 == 1 { paths.push((path << 3) | u64(octant)) }
    }
  }

  var low = indexes_of(paths[0]), high = indexes_of(paths[0]), counts: Triple = [0; 3]
  for path in paths {
    for axis, index in indexes_of(path) {
      (low[axis], high[axis]) = (min(low[axis], index), max(high[axis], index))
    }
  }

  for axis in 0..3 { counts[axis] = try u8.of(high[axis] - low[axis] + 1) }
  Layer { level: @level - 1, paths, first_node: @first_node + @paths.size, low, counts }
}

fn indexes_of(path: u64) -> [CellIndex; 3] {
  cell = cell_at(path)
  [cell.x, cell.y, cell.z]
}

inline fn Airspace.group_index(self, x: Int, y: Int, z: Int) -> Int {
  row = (y >> 2) - (@low[1] >> 2) + @group_counts[1] * ((z >> 2) - (@low[2] >> 2))
  (x >> 2) - (@low[0] >> 2) + @group_counts[0] * row
}

// Returns the node for an occupied cell of the map, which is counted as for a Walk.
pub inline fn Airspace.node_at(self, at: Triple, falls: [Bit; 3]) -> Int {
  (x, y, z) = (@unmirrored(at, falls, 0), @unmirrored(at, falls, 1), @unmirrored(at, falls, 2))
  group = @groups[@group_index(x, y, z)]
  path = spread[x & 3] | (spread[y & 3] << 1) | (spread[z & 3] << 2)
  1 + group.bits_before + (group.occupied & ((u64(1) << path) - 1)).count_ones()
}

const spread: [u8; 4] = [0, 1, 8, 9]

inline fn Airspace.unmirrored(self, at: Triple, falls: [Bit; 3], axis: Int) -> Int {
  @low[axis] + (Int(at[axis]) ^ -falls[axis]) + falls[axis] * @counts[axis]
}

pub fn Airspace.memory_size(self) -> Size { @cells.size + 6 * @clearings.size + 16 * @groups.size }
