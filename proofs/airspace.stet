// Why the coarse map agrees with the tree.

part of airspace

spec fn size_of(counts: Triple) -> Spot { Spot { x: counts[0], y: counts[1], z: counts[2] } }

pub spec fn Airspace.size(self) -> Spot { size_of(@counts) }

pub spec fn Airspace.first_cube(self) -> Cube { cube_in(@low, @level, Spot { x: 0, y: 0, z: 0 }) }

spec fn cube_in(low: [CellIndex; 3], level: Int, spot: Spot) -> Cube {
  Cube { x: low[0] + spot.x, y: low[1] + spot.y, z: low[2] + spot.z, level }
}

spec fn spot_of(low: [CellIndex; 3], cube: Cube) -> Spot {
  Spot { x: cube.x - low[0], y: cube.y - low[1], z: cube.z - low[2] }
}

// Turns a cell that's counted as for a Walk into one that's counted from the map's low corner.
pub spec fn Airspace.flipped(self, at: Spot, falls: [Bit; 3]) -> Spot {
  Spot {
    x: if falls[0] == 1 { @counts[0] - 1 - at.x } else { at.x },
    y: if falls[1] == 1 { @counts[1] - 1 - at.y } else { at.y },
    z: if falls[2] == 1 { @counts[2] - 1 - at.z } else { at.z },
  }
}

pub spec fn Airspace.cube_at(self, at: Spot, falls: [Bit; 3]) -> Cube {
  cube_in(@low, @level, @flipped(at, falls))
}

pub spec fn Airspace.lies_in(self, grid: Grid) -> Bool {
  opaque
  1 <= @level <= grid.depth
    and @side == grid.side(@level)
    and @by_side.is_for(@side)
    and (every mirror in 0..8 { @walks[mirror].is_for(@size(), mirror) })
    and every axis in 0..3 {
      @counts[axis] >= 1
        and @faces[axis][0] == grid.face(@first_cube(), axis)
        and @faces[axis][1] == @faces[axis][0] + @counts[axis] * @side
        and @faces[axis][1] - @faces[axis][0] <= @widest
    }
}

pub spec fn Airspace.has_cells(self, tree: Tree) -> Bool {
  opaque
  size = @size()
  @cells.size == size.volume()
    and size.is_marked_out(@cells, @cells, @clearings)
    and (every cube: Cube {
      if cube.level == @level and tree.has(cube) { size.has(spot_of(@low, cube)) }
    })
    and every spot: Spot {
      is_occupied = tree.has(cube_in(@low, @level, spot))
      if size.has(spot) {
        (size.kind_at(@cells, spot) == clearings.occupied) == is_occupied
      }
    }
}

pub spec fn Airspace.has_groups(self, tree: Tree) -> Bool {
  opaque
  tree.is_whole()
    and @level <= tree.depth
    and covers(@group_counts, @low, @counts)
    and are_groups(@groups, @group_counts, tree, @low, @level, tree.start(@level - 1))
}

spec fn Walk.is_for(self, size: Spot, mirror: Int) -> Bool {
  opaque
  (x, y, z) = (mirror % 2 == 1, mirror / 2 % 2 == 1, mirror / 4 == 1)
  @strides[0] == (if x { -1 } else { 1 })
    and @strides[1] == (if y { -size.x } else { size.x })
    and @strides[2] == (if z { -size.x * size.y } else { size.x * size.y })
    and @first_cell
      == (if x { size.x - 1 } else { 0 })
        + (if y { (size.y - 1) * size.x } else { 0 })
        + (if z { (size.z - 1) * size.x * size.y } else { 0 })
}

// What a ray learns from one byte of the map.
pub proof fn reads_a_cell(air: Airspace, grid: Grid, tree: Tree, at: Spot, falls: [Bit; 3]) {
  require air.is_for(grid, tree), air.size().has(at)

  spec walk = air.walks[falls[0] + 2 * falls[1] + 4 * falls[2]]
  spec index =
    walk.first_cell + at.x * walk.strides[0] + at.y * walk.strides[1] + at.z * walk.strides[2]

  claim 0 <= index < air.cells.size
  claim (air.cells[index] == clearings.occupied) == tree.has(air.cube_at(at, falls))
  claim if air.cells[index] > clearings.lone {
    air.cells[index] < air.clearings.size
      and air.is_empty(tree, falls, at, far_corner(air.clearings[air.cells[index]], falls))
  }

  spec (size, spot) = (air.size(), air.flipped(at, falls))
  prove walk.is_for(size, falls[0] + 2 * falls[1] + 4 * falls[2])
  prove index == size.index_of(spot)
  prove size.has(spot) and air.cells[index] == size.kind_at(air.cells, spot)
  if air.cells[index] > clearings.lone {
    spec clearing = air.clearings[air.cells[index]]
    prove clearing.holds(size, spot) and clearing.is_clear(size, air.cells)
    prove every other: Spot {
      if is_between(at, other, far_corner(clearing, falls)) {
        not tree.has(air.cube_at(other, falls))
      }
    } by {
      prove clearing.holds(size, air.flipped(other, falls)) and size.has(air.flipped(other, falls))
    }
  }
}

pub spec fn far_corner(clearing: Clearing, falls: [Bit; 3]) -> Spot {
  Spot {
    x: clearing.ends[0][falls[0]],
    y: clearing.ends[1][falls[1]],
    z: clearing.ends[2][falls[2]],
  }
}

pub spec fn is_between(from: Spot, spot: Spot, to: Spot) -> Bool {
  from.x <= spot.x < to.x and from.y <= spot.y < to.y and from.z <= spot.z < to.z
}

// Whether there are cells from one up to just before another, and none of them is occupied.
pub spec fn Airspace.is_empty(self, tree: Tree, falls: [Bit; 3], from: Spot, to: Spot) -> Bool {
  is_between(from, from, to) and every spot: Spot {
    if is_between(from, spot, to) { not tree.has(@cube_at(spot, falls)) }
  }
}

pub proof fn map_holds_every_cube(air: Airspace, tree: Tree, cube: Cube) {
  require air.has_cells(tree), tree.has(cube), cube.level == air.level

  claim every axis in 0..3 {
    0 <= cube.along(axis) - air.first_cube().along(axis) < air.counts[axis]
  }
}

// Whether these are the paths of a level's nodes, up to `end`.
spec fn are_paths(all: [u64], tree: Tree, level: Int, end: Int) -> Bool {
  all.size == end - tree.start(level) and every number in 0..all.size {
    is_path(all[number], tree, tree.start(level) + number, level)
  }
}

spec fn Footprint.is_for(self, tree: Tree) -> Bool {
  tree.is_whole()
    and 1 <= @level <= tree.depth <= max_depth
    and @first_node == tree.start(@level)
    and are_paths(@paths, tree, @level, tree.start(@level - 1))
    and (every axis in 0..3 {
      @counts[axis] >= 1 and @low[axis] + @counts[axis] <= 1 << (tree.depth - @level)
    })
    and every path in @paths {
      size_of(@counts).has(spot_of(@low, paths.cube_at(path, @level)))
    }
}

// Whether the cells show just the footprint's first few cubes.
spec fn Footprint.shows(self, cells: [u8], tree: Tree, count: Int) -> Bool {
  size = size_of(@counts)
  cells.size == size.volume() and every spot: Spot {
    node = tree.node_of(cube_in(@low, @level, spot))
    is_shown = 0 <= node < @first_node + count
    if size.has(spot) {
      (size.kind_at(cells, spot) == clearings.occupied) == is_shown
    }
  }
}

proof fn root_is_a_footprint(tree: Tree) {
  require tree.is_whole()

  claim tree.start(tree.depth) == root and tree.start(tree.depth - 1) == root + tree.byte(0)
  claim tree.byte(0) == 0 or (tree.byte(0) == 1 and is_path(0, tree, root, tree.depth))
  claim paths.cube_at(0, tree.depth) == Cube.first(tree.depth)
}

proof fn path_is_in_the_grid(all: [u64], tree: Tree, level: Int, number: Int) {
  require tree.is_whole(),
    are_paths(all, tree, level, tree.start(level - 1)),
    0 <= number < all.size

  claim every axis in 0..3 {
    paths.cube_at(all[number], level).along(axis) < 1 << (tree.depth - level)
  }

  trees.is_in_the_grid(tree, paths.cube_at(all[number], level))
}

proof fn reads_a_path(footprint: Footprint, tree: Tree, number: Int) {
  require footprint.is_for(tree), 0 <= number < footprint.paths.size

  spec (path, node) = (footprint.paths[number], footprint.first_node + number)
  spec cube = paths.cube_at(path, footprint.level)

  claim size_of(footprint.counts).has(spot_of(footprint.low, cube)) and 1 <= node < tree.bytes.size
  claim every other: Cube {
    (other == cube) == (other.level == footprint.level and tree.node_of(other) == node)
  }

  claim tree.node_of(cube) == node and cube.path_from(footprint.level + 2) == path & 63

  prove is_path(path, tree, node, footprint.level)
  trees.cube_has_a_node(tree, cube)
  trees.has_a_byte(tree, node, footprint.level)
  paths.last_step_is_the_octant(path, footprint.level)
}

proof fn footprint_has_every_cube(footprint: Footprint, tree: Tree) {
  require footprint.is_for(tree)

  claim every cube: Cube {
    if cube.level == footprint.level and tree.has(cube) {
      tree.is_on(tree.node_of(cube), footprint.level)
        and size_of(footprint.counts).has(spot_of(footprint.low, cube))
    }
  } by {
    trees.cube_has_a_node(tree, cube)
    reads_a_path(footprint, tree, tree.node_of(cube) - footprint.first_node)
  }
}

proof fn box_is_inside(grid: Grid, footprint: Footprint, axis: Int) {
  require 0 <= axis < 3, footprint.level <= grid.depth, footprint.counts[axis] >= 1
  require footprint.low[axis] + footprint.counts[axis] <= 1 << (grid.depth - footprint.level)

  spec side = grid.side(footprint.level)

  claim 0
    <= footprint.low[axis] * side
    <= (footprint.low[axis] + footprint.counts[axis]) * side
    <= grid.side(grid.depth)

  sides_double(grid, footprint.level, grid.depth)
}

proof fn marking_keeps_cells(air: Airspace, footprint: Footprint, tree: Tree, unmarked: [u8]) {
  require footprint.is_for(tree), footprint.shows(unmarked, tree, footprint.paths.size)
  require air.low == footprint.low, air.level == footprint.level, air.counts == footprint.counts
  require air.size().is_marked_out(unmarked, air.cells, air.clearings)

  claim air.has_cells(tree)

  footprint_has_every_cube(footprint, tree)
}

spec fn covers(group_counts: Triple, low: [CellIndex; 3], counts: Triple) -> Bool {
  every axis in 0..3 { low[axis] % 4 + counts[axis] <= 4 * group_counts[axis] }
}

// A group can be larger than the top node's cube, and then the root is its first cell.
spec fn brick_of(tree: Tree, outer: Cube) -> u64 {
  opaque
  if outer.level <= tree.depth + 1 { return tree.brick(tree.node_of(outer)) }
  if outer == Cube.first(outer.level) { u64(tree.byte(0)) } else { 0 }
}

spec fn first_node_in(tree: Tree, outer: Cube) -> Int {
  opaque
  if outer.level <= tree.depth + 1 {
    tree.first_child(tree.first_child(tree.node_of(outer)))
  } else {
    root
  }
}

proof fn numbers_a_group(tree: Tree, outer: Cube, path: Int) {
  require tree.is_whole(), 2 <= outer.level <= tree.depth + 2, 0 <= path < 64

  spec (brick, cube) = (brick_of(tree, outer), outer.grandchild(path))

  claim tree.has(cube) == has_bit(brick, path)
  claim if tree.has(cube) {
    tree.node_of(cube) == first_node_in(tree, outer) + ones_below(brick, path)
      and tree.is_on(tree.node_of(cube), cube.level)
  }

  if tree.has(cube) { trees.cube_has_a_node(tree, cube) }
  if outer.level <= tree.depth + 1 {
    trees.finds_grandchild(tree, outer, brick, path)
  } else {
    if tree.has(cube) { trees.is_in_the_grid(tree, cube) }
  }
}

// Whether a group has those of a cube's cells whose nodes come before `end`.
spec fn Group.is_for(self, tree: Tree, outer: Cube, end: Int) -> Bool {
  opaque
  (@occupied == 0 or @bits_before + 1 == first_node_in(tree, outer)) and every path in 0..64 {
    has_bit(@occupied, path) == (0 <= tree.node_of(outer.grandchild(path)) < end)
  }
}

spec fn group_at(low: [CellIndex; 3], level: Int, spot: Spot) -> Cube {
  Cube {
    x: (low[0] >> 2) + spot.x,
    y: (low[1] >> 2) + spot.y,
    z: (low[2] >> 2) + spot.z,
    level: level + 2,
  }
}

spec fn group_of(low: [CellIndex; 3], cube: Cube) -> Spot {
  Spot {
    x: (cube.x >> 2) - (low[0] >> 2),
    y: (cube.y >> 2) - (low[1] >> 2),
    z: (cube.z >> 2) - (low[2] >> 2),
  }
}

spec fn are_groups(
  groups: [Group],
  counts: Triple,
  tree: Tree,
  low: [CellIndex; 3],
  level: Int,
  end: Int,
) -> Bool {
  size = size_of(counts)
  groups.size == size.volume() and every spot: Spot {
    if size.has(spot) {
      groups[size.index_of(spot)].is_for(tree, group_at(low, level, spot), end)
    }
  }
}

proof fn adds_a_cell(group: Group, tree: Tree, outer: Cube, cube: Cube) {
  spec (node, path) = (tree.node_of(cube), cube.path_from(outer.level))

  require tree.is_whole(), 0 <= cube.level <= tree.depth, outer.level == cube.level + 2
  require 1 <= node <= 1 << 48, group.is_for(tree, outer, node)

  claim if outer == cube.parent().parent() {
    group.with_cell(path, node).is_for(tree, outer, node + 1)
  } else {
    group.is_for(tree, outer, node + 1)
  }

  cubes.is_in_brick(cube, outer.level)
  trees.cube_has_a_node(tree, cube)
  prove every other in 0..64 {
    (tree.node_of(outer.grandchild(other)) == node)
      == (outer == cube.parent().parent() and other == path)
  }

  if outer == cube.parent().parent() {
    set_bit_if(group.occupied, path, true)
    numbers_a_group(tree, outer, path)
    if group.occupied == 0 {
      prove every other in 0..path { not has_bit(brick_of(tree, outer), other) } by {
        numbers_a_group(tree, outer, other)
        bits.ones_grow(brick_of(tree, outer), other, path)
      }

      bits.ones_grow(brick_of(tree, outer), 0, path)
    }
  }
}

proof fn adds_to_a_group(
  before: [Group],
  groups: [Group],
  counts: Triple,
  tree: Tree,
  low: [CellIndex; 3],
  cube: Cube,
) {
  spec (size, node, level) = (size_of(counts), tree.node_of(cube), cube.level)
  spec index = size.index_of(group_of(low, cube))

  require tree.is_whole(),
    0 <= level <= tree.depth,
    1 <= node <= 1 << 48,
    size.has(group_of(low, cube))
  require are_groups(before, counts, tree, low, level, node)
  require groups
    == before.with_item_at(index, before[index].with_cell(cube.path_from(level + 2), node))

  claim are_groups(groups, counts, tree, low, level, node + 1)

  prove every spot: Spot {
    if size.has(spot) {
      groups[size.index_of(spot)].is_for(tree, group_at(low, level, spot), node + 1)
    }
  } by {
    adds_a_cell(before[size.index_of(spot)], tree, group_at(low, level, spot), cube)
  }
}

proof fn spreads_to_a_path(cube: Cube) {
  claim spread[cube.x & 3] | (spread[cube.y & 3] << 1) | (spread[cube.z & 3] << 2)
    == cube.path_from(cube.level + 2)
}

proof fn group_finds_a_node(air: Airspace, tree: Tree, cube: Cube) {
  require air.has_cells(tree), air.has_groups(tree), tree.has(cube), cube.level == air.level

  spec index = size_of(air.group_counts).index_of(group_of(air.low, cube))
  spec path = cube.path_from(cube.level + 2)

  claim 0 <= index < air.groups.size
  claim 1 + air.groups[index].bits_before + ones_below(air.groups[index].occupied, path)
    == tree.node_of(cube)

  spec outer = cube.parent().parent()
  prove size_of(air.group_counts).has(group_of(air.low, cube))
  prove group_at(air.low, air.level, group_of(air.low, cube)) == outer
  spec group = air.groups[index]
  prove group.is_for(tree, outer, tree.start(air.level - 1))
  prove every other in 0..64 {
    has_bit(group.occupied, other) == has_bit(brick_of(tree, outer), other)
  } by {
    numbers_a_group(tree, outer, other)
  }

  cubes.is_in_brick(cube, cube.level + 2)
  numbers_a_group(tree, outer, path)
  bits.same_bits_count_the_same(group.occupied, brick_of(tree, outer), path)
}
