// The set of occupied cells while a scan is still arriving.
//
// Points wait as positions until there are enough to share among the cores. Each core turns some of
// them into a patch, and the patches are merged into the pages. So memory grows with the occupied
// cells, however many points there are.

import ./blocks { block_level }
import ./geometry { Point }
import ./grid { Depth, Grid }
import ./nodes { Nodes, padding }
import ./pages { Page }
import ./patches { BitmapCount, Patch, Workspace, max_bitmaps }
import ./rows
import ./snapping { Position, snap_all }

// These only affect speed and memory. Tests make them small.
pub data Sizes {
  // How many positions one core takes at a time.
  share: Size = 1 << 17,
  bitmaps: BitmapCount = max_bitmaps,
  // The most blocks in a page.
  page: Size = 1024,
} where share > 0 and page > 0

// How many shares are worked on at once.
const share_count = 4

// A merge can take time for every block in the pages, so it waits until there's a new one for this
// many of those.
const kept_per_new = 12

type Worker { workspace: Workspace, patch: Patch = Patch() }
  claim @workspace.is_idle()

pub type Collector {
  sizes: Sizes,
  positions: List<Position> = [],
  workers: List<Worker> = [],
  patches: List<Patch> = [],
  pages: List<Page> = [Page {}],
}
  claim @pages.size > 0 and pages.are_in_order(@pages)

pub fn Collector.new(sizes: Sizes = Sizes {}) -> Collector { Collector { sizes } }

// Returns false, and adds nothing, if a point is outside the grid.
pub fn Collector.add(edit self, grid: Grid, points: [Point]) -> Bool {
  if not snap_all(grid, points, edit @positions) { return false }

  // Stopping short of a round number keeps the list from doubling once more.
  if @positions.size + points.size > share_count * @sizes.share {
    @make_patches()
    new = @patches.sum(patch => patch.starts.size)
    if new * kept_per_new >= @pages.sum(page => page.packed.blocks.size) { @merge_patches() }
  }

  true
}

fn Collector.make_patches(edit self) {
  positions = @positions
  count = min(positions.size.ceil_div(@sizes.share), share_count)
  while @workers.size < count {
    @workers.push(Worker { workspace: Workspace(@sizes.bitmaps) })
  }

  @workers[..count].parallel_each((number, edit worker) => {
    share = positions[positions.size * number / count..positions.size * (number + 1) / count]
    worker.patch = worker.workspace.patch_of(share)
  })

  for edit worker in @workers[..count] { @patches.push(replace(edit worker.patch, Patch())) }
  @positions.clear()
}

fn Collector.merge_patches(edit self) {
  pages.merge(edit @pages, @patches, @sizes.page)
  @patches.clear()
}

// Every cell that was added has to be inside a grid of this depth.
pub fn Collector.into_nodes(take self, depth: Depth) -> Nodes {
  claim result.depth == depth

  @make_patches()
  (@positions, @workers) = ([], [])
  @merge_patches()
  bytes = tree_bytes(take @pages, depth)
  Nodes.of_bytes(bytes, depth) else panic("sorted blocks inside the grid make a tree")
}

fn tree_bytes(take all_pages: List<Page>, depth: Depth) -> List<u8> {
  upper = upper_levels(all_pages, depth)
  size = upper.sum(level => level.size)
    + all_pages.sum(page => page.packed.bricks.size + page.packed.leaves.size)

  var bytes = List<u8>()
  bytes.reserve_exact(size + padding)
  for level in reverse upper { bytes.extend(level) }
  for page in all_pages { bytes.extend(page.packed.bricks) }
  for page in take all_pages { bytes.extend(page.packed.leaves) }
  bytes
}

// Returns, for each level, the bytes whose bits stand for that level's cells. It leaves out the two
// lowest levels, which the pages have already.
fn upper_levels(all_pages: [Page], depth: Depth) -> List<List<u8>> {
  var levels = List.filled(max(depth, block_level) + 1, List<u8>())

  // The first block shares no ancestor with this path, which is longer than any real one.
  var previous = u64.max_value()
  for page in all_pages {
    for block in page.packed.blocks {
      var octants: u8 = 0
      for octant, byte in block.bricks.le_bytes() {
        if byte == 0 { continue }
        levels[2].push(byte)
        octants |= u8(1) << octant
      }

      levels[3].push(octants)

      // Add the block's ancestors, up to the first that it shares with the block before.
      for level in block_level..=depth {
        shift = 3 * (level - block_level)
        bit = u8(1) << Int((block.path >> shift) & 7)
        edit bytes = levels[level]
        if block.path >> (shift + 3) == previous >> (shift + 3) {
          bytes[bytes.size - 1] |= bit
          break
        }

        bytes.push(bit)
      }

      previous = block.path
    }
  }

  // A grid can be smaller than a block.
  levels.truncate(depth + 1)
  if levels[depth].is_empty() { levels[depth].push(0) }
  levels
}
