// The set of occupied cells while a scan is still arriving.
//
// Points wait as positions until there are enough to share among the cores. Each core turns some of
// them into a patch, and the patches are merged into the pages. So memory grows with the occupied
// cells, however many points there are.

import ./bits
import ./blocks { Block, Unpacked, block_level, dense, holds, paths_of, row_in, row_of, squeezed }
import ./geometry { Point }
import ./grid { Depth, Grid }
import ./nodes { Nodes, padding }
import ./pages { Page, content_of, is_in_patches, is_sorted }
import ./patches { BitmapCount, Patch, Workspace, is_among, max_bitmaps, path_of }
import ./paths { cube_at, path_to }
import ./rows { Draft, is_row, rises, stacked }
import ./snapping { Position, cell_of, snap_all }
import ./trees { Tree }

part proofs/collecting

// These only affect speed and memory. Tests make them small.
pub data Sizes {
  // How many positions one core takes at a time.
  share: Size = 1 << 17,
  bitmaps: BitmapCount = max_bitmaps,
  // The most blocks in a page.
  page: Size = 1024,
} where share > 0 and page > 0

// How many shares are worked on at once.
const share_count = 4

// A merge can take time for every block in the pages, so it waits until there's a new one for this
// many of those.
const kept_per_new = 12

type Worker { workspace: Workspace, patch: Patch = Patch() }
  claim @workspace.is_idle()

pub type Collector {
  sizes: Sizes,
  positions: List<Position> = [],
  workers: List<Worker> = [],
  patches: List<Patch> = [],
  pages: List<Page> = [Page {}],
}
  claim @pages.size > 0 and pages.are_in_order(@pages)

// Whether the cell of level 0 with this path has been collected, wherever it has got to.
pub spec fn Collector.has(self, cell: u64) -> Bool {
  is_among(@positions, cell) or is_in_patches(@patches, cell) or holds(content_of(@pages), cell)
}

// Whether one of the points is snapped to the cell with this path.
pub spec fn is_scanned(grid: Grid, points: [Point], cell: u64) -> Bool {
  opaque

  claim if points.size == 0 { not result }

  any point in points { snaps_to(grid, point, cell) }
}

pub spec fn snaps_to(grid: Grid, point: Point, cell: u64) -> Bool {
  opaque
  grid.snap(point) is some(snapped) and path_to(snapped) == cell
}

pub fn Collector.new(sizes: Sizes = Sizes {}) -> Collector {
  claim every cell: u64 { not result.has(cell) }

  Collector { sizes }
}

// Returns false, and adds nothing, if a point is outside the grid.
pub fn Collector.add(edit self, grid: Grid, points: [Point]) -> Bool {
  claim result == points.all(point => grid.bounds().contains(point))
  claim result or identical(self, old self)
  claim if result {
    every cell: u64 {
      @has(cell) == ((old self).has(cell) or is_scanned(grid, points, cell))
    }
  }

  if not snap_all(grid, points, edit @positions) { return false }
  proof positions_are_the_points(grid, points, old @positions, @positions)

  // Stopping short of a round number keeps the list from doubling once more.
  if @positions.size + points.size > share_count * @sizes.share {
    @make_patches()
    new = @patches.sum(patch => patch.starts.size)
    if new * kept_per_new >= @pages.sum(page => page.packed.blocks.size) { @merge_patches() }
  }

  true
}

fn Collector.make_patches(edit self) {
  claim @positions.is_empty() and every cell: u64 { @has(cell) == (old self).has(cell) }

  positions = @positions
  count = min(positions.size.ceil_div(@sizes.share), share_count)
  for _ in @workers.size..count {
    @workers.push(Worker { workspace: Workspace(@sizes.bitmaps) })
  }

  share_out(positions, edit @workers[..count])
  for number in 0..count {
    // The workers that are still to come have their patches.
    invariant every later in number..count {
      is_share(@workers[later].patch, positions, later, count)
    }

    invariant every cell: u64 {
      is_in_patches(@patches, cell)
        == (is_in_patches(old @patches, cell)
          or is_among(positions[..share_start(positions.size, number, count)], cell))
    }

    patch = replace(edit @workers[number].patch, Patch())
    proof adds_a_share(@patches, patch, positions, number, count)
    @patches.push(patch)
  }

  @positions.clear()
}

// Has each worker make a patch from its share of the positions.
fn share_out(positions: [Position], edit workers: [Worker]) {
  proved require workers.size <= share_count

  claim every number, worker in workers { is_share(worker.patch, positions, number, workers.size) }

  count = workers.size
  workers.parallel_each((number, edit worker) => {
    invariant every done in 0..number { is_share(workers[done].patch, positions, done, count) }

    share = positions[positions.size * number / count..positions.size * (number + 1) / count]
    worker.patch = worker.workspace.patch_of(share)
  })
}

fn Collector.merge_patches(edit self) {
  claim @patches.is_empty() and @positions == old @positions
  claim every cell: u64 { @has(cell) == (old self).has(cell) }

  pages.merge(edit @pages, @patches, @sizes.page)
  @patches.clear()
}

// Every cell that was added has to be inside a grid of this depth.
internal fn Collector.into_nodes(take self, depth: Depth) -> Nodes {
  proved require every cell: u64 {
    if @has(cell) { cell < 1 << (3 * depth) }
  }

  claim result.depth == depth
  claim every cell: u64 {
    if cell < 1 << 63 { result.tree().has(cube_at(cell, 0)) == (old self).has(cell) }
  }

  @make_patches()
  (@positions, @workers) = ([], [])
  @merge_patches()
  bytes = tree_bytes(take @pages, depth)
  Nodes.of_bytes(bytes, depth) else panic("sorted blocks inside the grid make a tree")
}

fn tree_bytes(take all_pages: List<Page>, depth: Depth) -> List<u8> {
  spec content = content_of(old all_pages)

  proved require pages.are_in_order(all_pages)
  proved require every cell: u64 {
    if holds(content, cell) { cell < 1 << (3 * depth) }
  }

  claim is_tree_of(Tree { bytes: result, depth }, content)

  upper = upper_levels(all_pages, depth)
  size = upper.sum(level => level.size)
    + all_pages.sum(page => page.packed.bricks.size + page.packed.leaves.size)

  var bytes = List<u8>()
  bytes.reserve_exact(size + padding)
  for level in reverse 2..depth + 1 {
    invariant bytes == stacked(upper, level)

    bytes.extend(upper[level])
  }

  for number, page in all_pages {
    invariant bytes == stacked(upper, 2) + row_of(content_of(all_pages[..number]), 1)

    proof reads_a_page(all_pages, number)
    bytes.extend(page.packed.bricks)
  }

  for number, page in take all_pages {
    invariant bytes
      == stacked(upper, 2) + row_of(content, 1) + row_of(content_of((old all_pages)[..number]), 0)

    proof reads_a_page(old all_pages, number)
    bytes.extend(page.packed.leaves)
  }

  // Even an empty tree has its top node.
  proof pages_make_a_tree(old all_pages, upper, depth, bytes)
  if bytes.is_empty() { bytes.push(0) }
  bytes
}

// Returns, for each level, the bytes whose bits stand for that level's cells. It leaves out the two
// lowest levels, which the pages have already.
fn upper_levels(all_pages: [Page], depth: Depth) -> List<List<u8>> {
  proved require pages.are_in_order(all_pages)

  claim result.size == depth + 1 and are_upper_rows(result, content_of(all_pages), depth)

  var levels = List.filled(max(depth, block_level) + 1, List<u8>()), previous = before_the_first
  for number, page in all_pages {
    invariant has_blocks(levels, previous, content_of(all_pages[..number]), depth)

    spec earlier = content_of(all_pages[..number])
    spec own = page.packed.content
    proof pages.content_is_sorted(all_pages[..number + 1], 0)
    for index, block in page.packed.blocks {
      add_block(
        edit levels,
        block,
        previous,
        depth,
        proof_only(earlier + own[..index]),
        proof_only(own[index]),
      )
      previous = block.path
    }
  }

  // A grid can be smaller than a block.
  levels.truncate(depth + 1)
  levels
}

// The first block shares no ancestor with this path, which is longer than any real one.
const before_the_first = u64.max_value()

inline fn add_block(
  edit levels: [List<u8>],
  block: Block,
  previous: u64,
  depth: Depth,
  earlier: ProofOnly<List<Unpacked>>,
  added: ProofOnly<Unpacked>,
) {
  spec all = earlier + [added]

  proved require has_blocks(levels, previous, earlier, depth), block.is_for(added), is_sorted(all)

  claim has_blocks(levels, block.path, all, depth)

  octants = push_octants(edit levels[2], block, added)
  levels[3].push(octants)
  proof blocks.rows_join(earlier, [added])

  // Add the block's ancestors, up to the first that it shares with the block before.
  for level in block_level..depth + 1 {
    shift = 3 * (level - block_level)
    bit = u8(1) << Int((block.path >> shift) & 7)
    proof adds_an_ancestor(levels[level], earlier, added, block.path, previous, level, bit)
    edit bytes = levels[level]
    if block.path >> (shift + 3) == previous >> (shift + 3) {
      bytes[bytes.size - 1] |= bit
      break
    }

    bytes.push(bit)
  }
}

// Adds the bytes for a block's occupied octants to a row, and returns the block's own byte.
inline fn push_octants(edit row: List<u8>, block: Block, unpacked: ProofOnly<Unpacked>) -> u8 {
  proved require block.is_for(unpacked)

  claim row == old row + row_in(unpacked.bitmap, 2) and row_in(unpacked.bitmap, 3) == [result]

  spec whole = dense(unpacked.bitmap, 3)[0]
  proof blocks.bricks_are_bytes(block, unpacked)
  var octants: u8 = 0
  for octant in 0..8 {
    invariant row == old row + squeezed(dense(unpacked.bitmap, 2), octant)
    invariant every k in 0..8 { has_bit(octants, k) == (k < octant and has_bit(whole, k)) }

    byte = u8.wrap(block.bricks >> (8 * octant))
    if byte == 0 { continue }
    row.push(byte)

    octants |= u8(1) << octant
  }

  octants
}
