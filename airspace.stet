// A coarse map of where a scan is empty, which lets a ray cross a room in about three steps.
//
// It covers the smallest box of coarse cells that holds the scan. Most of its empty cells belong to
// a clearing, which is a box of empty cells that's as large as it could be made. The map is worked
// out from the tree, and isn't saved.

import ./bits { ones_below }
import ./bricks { count_below }
import ./clearings { Clearing, Spot, Triple }
import ./cubes { Cube }
import ./divisors { Divisor }
import ./geometry { Coordinate, Offset }
import ./grid { CellIndex, Grid, Level, faces_are_inside, max_depth, sides_double }
import ./nodes { Nodes, root, top }
import ./paths { cell_at, extends_a_path, is_path }
import ./trees { Tree }

part proofs/airspace

// The map has at most this many cells, so that it stays in a core's own cache.
const max_cells = 1 << 19

// A small scan gets a coarser map, of at most one cell for this many of its nodes.
const nodes_per_cell = 32

// 4 by 4 by 4 of the map's cells, as a brick, and how many bits of the tree are set before theirs.
data Group { occupied: u64 = 0, bits_before: Size = 0 }

pub type Bit = Int where 0 <= it <= 1

// How to find a cell's byte, if it's counted from the high side along a mirror's axes: the index of
// the first, and what a step along each axis adds.
pub data Walk { first_cell: i32 = 0, strides: [i32; 3] = [0; 3] }

pub inline fn Walk.index_of(self, x: u8, y: u8, z: u8) -> Int {
  Int(@first_cell) + Int(x) * @strides[0] + Int(y) * @strides[1] + Int(z) * @strides[2]
}

pub type Airspace {
  // The level of the map's cells and their side, the first of them, and how many there are.
  pub readonly level: Level,
  pub readonly side: Offset,
  pub readonly by_side: Divisor,
  low: [CellIndex; 3],
  pub readonly counts: Triple,
  // Where its low and its high face are, along each axis, and the furthest that they're apart.
  pub readonly faces: [[Coordinate; 2]; 3],
  pub readonly widest: Offset,
  pub readonly walks: [Walk; 8],
  // A byte for each cell, as clearings.stet describes them.
  pub readonly cells: List<u8>,
  pub readonly clearings: List<Clearing>,
  group_counts: Triple,
  groups: List<Group>,
}

Airspace is Equal

// Whether the map lies where it says in the grid, shows just the tree's occupied cubes, and finds
// their nodes.
pub spec fn Airspace.is_for(self, grid: Grid, tree: Tree) -> Bool {
  @lies_in(grid) and @has_cells(tree) and @has_groups(tree)
}

internal fn Airspace.of(grid: Grid, nodes: Nodes) -> Airspace {
  proved require nodes.depth == grid.depth

  claim never panics
  claim terminates
  claim result.is_for(grid, nodes.tree())

  Airspace.within(grid, nodes, (nodes.bytes().size / nodes_per_cell).clamp(1, max_cells))
}

// Returns the finest map that has no more than this many cells. It's never as fine as the grid.
internal fn Airspace.within(grid: Grid, nodes: Nodes, most_cells: Int) -> Airspace {
  proved require nodes.depth == grid.depth

  claim never panics
  claim terminates
  claim result.is_for(grid, nodes.tree())

  footprint = finest_footprint(nodes, most_cells)
  (low, counts) = (footprint.low, footprint.counts)
  proof sides_double(grid, 0, footprint.level)
  proof sides_double(grid, footprint.level, grid.depth)
  side = grid.cell_size << footprint.level
  var faces: [[Coordinate; 2]; 3] = [[0; 2]; 3], group_counts: Triple = [0; 3], widest = 0
  for axis, origin in [grid.origin.x, grid.origin.y, grid.origin.z] {
    proof box_is_inside(grid, footprint, axis)
    faces[axis] = [origin + low[axis] * side, origin + (low[axis] + counts[axis]) * side]
    widest = max(widest, faces[axis][1] - faces[axis][0])
    group_counts[axis] = u8((low[axis] % 4 + counts[axis]).ceil_div(4))
  }

  var cells = footprint.cells(proof_only(nodes))
  spec unmarked = cells
  found = clearings.mark_out(edit cells, counts)
  map = Airspace {
    level: footprint.level,
    side,
    by_side: Divisor(side),
    low,
    counts,
    faces,
    widest,
    walks: walks_of(counts),
    cells,
    clearings: found,
    group_counts,
    groups: footprint.groups(proof_only(nodes), group_counts),
  }

  proof marking_keeps_cells(map, footprint, nodes.tree(), unmarked)
  map
}

// Returns a byte for each cell of the footprint's box, which is either `occupied` or `lone`.
fn Footprint.cells(self, nodes: ProofOnly<Nodes>) -> List<u8> {
  spec tree = nodes.tree()

  proved require @is_for(tree)

  claim never panics
  claim every kind in result { kind <= clearings.lone }
  claim @shows(result, tree, @paths.size)

  var cells = List.filled(volume(@counts), clearings.lone)
  proof footprint_has_every_cube(self, tree)
  for number, path in @paths {
    [x, y, z] = indexes_of(path)
    proof reads_a_path(self, tree, number)
    cells[index_in(@counts, x - @low[0], y - @low[1], z - @low[2])] = clearings.occupied
  }

  cells
}

fn Footprint.groups(self, nodes: ProofOnly<Nodes>, group_counts: Triple) -> List<Group> {
  spec tree = nodes.tree()

  proved require @is_for(tree), covers(group_counts, @low, @counts)

  claim never panics
  claim are_groups(result, group_counts, tree, @low, @level, tree.start(@level - 1))

  var groups = List.filled(volume(group_counts), Group {})
  prove every outer: Cube {
    if outer.level == @level + 2 { Group {}.is_for(tree, outer, @first_node) }
  }

  for number, path in @paths {
    invariant are_groups(groups, group_counts, tree, @low, @level, @first_node + number)

    [x, y, z] = indexes_of(path)
    proof reads_a_path(self, tree, number)
    index = group_index(@low, group_counts, x, y, z)
    spec before = groups
    groups[index] = groups[index].with_cell(Int(path & 63), @first_node + number)
    proof adds_to_a_group(before, groups, group_counts, tree, @low, Cube { x, y, z, level: @level })
  }

  groups
}

// Cells have to be added in the order of their nodes.
inline fn Group.with_cell(self, path: Int, node: Size) -> Group {
  Group {
    occupied: @occupied | (u64(1) << path),
    bits_before: if @occupied == 0 { node - 1 } else { @bits_before },
  }
}

fn volume(counts: Triple) -> Int { Int(counts[0]) * counts[1] * counts[2] }

inline fn index_in(counts: Triple, x: Int, y: Int, z: Int) -> Int {
  claim result == size_of(counts).index_of(Spot { x, y, z })

  x + counts[0] * (y + counts[1] * z)
}

fn walks_of(counts: Triple) -> [Walk; 8] {
  require counts[0] > 0, counts[1] > 0, counts[2] > 0

  claim never panics
  claim every mirror in 0..8 { result[mirror].is_for(size_of(counts), mirror) }

  var walks = [Walk {}; 8]
  for mirror in 0..8 {
    var walk = Walk {}
    for axis, stride in [1, i32(counts[0]), i32(counts[0]) * counts[1]] {
      is_mirrored = (mirror >> axis) & 1 == 1
      walk.strides[axis] = if is_mirrored { -stride } else { stride }
      if is_mirrored { walk.first_cell += (counts[axis] - 1) * stride }
    }

    walks[mirror] = walk
  }

  walks
}

// A level's occupied cells, the node for the first of them, and the box around them.
data Footprint {
  level: Level,
  paths: List<u64>,
  first_node: Size,
  low: [CellIndex; 3],
  counts: Triple,
}

fn finest_footprint(nodes: Nodes, most_cells: Int) -> Footprint {
  claim never panics
  claim terminates
  claim result.is_for(nodes.tree())

  var footprint = Footprint {
    level: nodes.depth,
    paths: [],
    first_node: root,
    low: [0; 3],
    counts: [1; 3],
  }

  proof root_is_a_footprint(nodes.tree())
  if nodes.occupied_octants(top) == 0 { return footprint }

  footprint.paths.push(0)
  while footprint.level > 1 {
    decreases footprint.level

    finer = footprint.below(nodes) else break
    if volume(finer.counts) > most_cells { break }
    footprint = finer
  }

  footprint
}

// Returns the next finer level, unless it's too wide to count in a byte.
fn Footprint.below(self, nodes: Nodes) -> Footprint? {
  spec tree = nodes.tree()

  proved require @is_for(tree), @paths.size > 0, @level > 1

  claim never panics
  claim if result is some(finer) {
    finer.is_for(tree) and finer.paths.size > 0 and finer.level == @level - 1
  }

  level = @level - 1
  finer = @paths_below(nodes)
  proof trees.has_a_byte(tree, @first_node, @level)
  proof path_is_in_the_grid(finer, tree, level, 0)
  var low = indexes_of(finer[0]), high = indexes_of(finer[0]), counts: Triple = [0; 3]
  for number, path in finer {
    invariant every axis in 0..3 { low[axis] <= high[axis] < 1 << (tree.depth - level) }
    invariant every done in 0..number {
      every axis in 0..3 {
        low[axis] <= paths.cube_at(finer[done], level).along(axis) <= high[axis]
      }
    }

    proof path_is_in_the_grid(finer, tree, level, number)
    for axis, index in indexes_of(path) {
      (low[axis], high[axis]) = (min(low[axis], index), max(high[axis], index))
    }
  }

  for axis in 0..3 { counts[axis] = try u8.of(high[axis] - low[axis] + 1) }
  Footprint { level, paths: finer, first_node: @first_node + @paths.size, low, counts }
}

fn Footprint.paths_below(self, nodes: Nodes) -> List<u64> {
  spec tree = nodes.tree()

  proved require @is_for(tree)

  claim never panics
  claim are_paths(result, tree, @level - 1, tree.start(@level - 2))

  var finer = List<u64>()
  for number, path in @paths {
    node = @first_node + number
    octants = nodes.occupied_octants(node)
    for octant in 0..8 {
      invariant are_paths(
        finer,
        tree,
        @level - 1,
        tree.first_child(node) + ones_below(octants, octant),
      )

      proof extends_a_path(path, tree, node, @level, octant)
      if (octants >> octant) & 1 == 1 { finer.push((path << 3) | u64(octant)) }
    }

    proof bits.counts_ones_of_byte(octants)
  }

  finer
}

fn indexes_of(path: u64) -> [CellIndex; 3] {
  claim never panics
  claim every level: Level {
    paths.cube_at(path, level) == Cube { x: result[0], y: result[1], z: result[2], level }
  }

  cell = cell_at(path)
  [cell.x, cell.y, cell.z]
}

inline fn group_index(low: [CellIndex; 3], group_counts: Triple, x: Int, y: Int, z: Int) -> Int {
  index_in(
    group_counts,
    (x >> 2) - (low[0] >> 2),
    (y >> 2) - (low[1] >> 2),
    (z >> 2) - (low[2] >> 2),
  )
}

// Returns the node for an occupied cell of the map, which is counted as for a Walk.
pub inline fn Airspace.node_at(self, at: Triple, falls: [Bit; 3]) -> Int {
  spec cube = @cube_at(Spot { x: at[0], y: at[1], z: at[2] }, falls)

  claim every tree: Tree {
    if @has_cells(tree) and @has_groups(tree) and tree.has(cube) { result == tree.node_of(cube) }
  }

  (x, y, z) = (@unmirrored(at, falls, 0), @unmirrored(at, falls, 1), @unmirrored(at, falls, 2))
  group = @groups[group_index(@low, @group_counts, x, y, z)]
  path = spread[x & 3] | (spread[y & 3] << 1) | (spread[z & 3] << 2)
  proof spreads_to_a_path(cube)
  prove every tree: Tree {
    if @has_cells(tree) and @has_groups(tree) and tree.has(cube) {
      1 + group.bits_before + ones_below(group.occupied, path) == tree.node_of(cube)
    }
  } by {
    group_finds_a_node(self, tree, cube)
  }

  1 + group.bits_before + count_below(group.occupied, path)
}

// For each index along x, its bits in a brick's path. Those for y and z are one and two higher.
const spread: [u8; 4] = [0b000_000, 0b000_001, 0b001_000, 0b001_001]

inline fn Airspace.unmirrored(self, at: Triple, falls: [Bit; 3], axis: Int) -> Int {
  claim result
    == @low[axis] + if falls[axis] == 1 { @counts[axis] - 1 - at[axis] } else { Int(at[axis]) }

  // This needs no branch, since `n ^ -1` is `-1 - n`.
  @low[axis] + (Int(at[axis]) ^ -falls[axis]) + falls[axis] * @counts[axis]
}

pub fn Airspace.memory_size(self) -> Size { @cells.size + 6 * @clearings.size + 16 * @groups.size }
