// A scan as bytes, for a file. Numbers are little-endian.
//
//   7 bytes   "TOMBOCT"
//   1 byte    the format's version, which is 1
//   24 bytes  the grid's origin, as three signed numbers
//   8 bytes   the size of a cell
//   1 byte    the grid's depth
//   the nodes, one byte each, as nodes.stet describes them
//   4 bytes   the CRC-32 of everything before
//
// Most changes to the lowest nodes would leave a valid tree with a hole in its wall. The checksum
// is there to catch those.

import crc
import ./geometry { Coordinate, Point }
import ./grid { CellSize, Depth, Grid }
import ./nodes { Nodes, padding }
import ./trees { Tree }

const signature = "TOMBOCT"
const version: u8 = 1
const header_size = 41
const checksum_size = 4

pub type LoadError = not_a_scan | unknown_version(u8) | damaged

LoadError is Shown {
  fn text(self) -> Text {
    match self {
      :not_a_scan => "this isn't a saved scan"
      :unknown_version(found) => "this scan is in version {found} of the format, and not {version}"
      :damaged => "this scan is damaged or incomplete"
    }
  }
}

// Whether the bytes are in the format above, and hold this grid and this tree.
pub spec fn holds(bytes: [u8], grid: Grid, tree: Tree) -> Bool {
  opaque
  end = bytes.size - checksum_size
  header_size <= end
    and bytes.size <= 1 << 48
    and bytes[..7] == signature.bytes
    and bytes[7] == version
    and bytes.le_i64(8) == grid.origin.x
    and bytes.le_i64(16) == grid.origin.y
    and bytes.le_i64(24) == grid.origin.z
    and bytes.le_i64(32) == grid.cell_size
    and bytes[40] == grid.depth
    and tree == Tree { bytes: bytes[header_size..end], depth: grid.depth }
    and tree.is_whole()
    and bytes.load_le32(end) == crc.crc32(0, bytes[..end])
}

pub fn encode(grid: Grid, nodes: Nodes) -> List<u8> {
  claim if nodes.depth == grid.depth { holds(result, grid, nodes.tree()) }

  var bytes = List<u8>()
  bytes.reserve_exact(header_size + nodes.bytes().size + checksum_size)
  bytes.extend(signature)
  bytes.push(version)
  for number in [grid.origin.x, grid.origin.y, grid.origin.z, grid.cell_size] {
    bytes.put_le_i64(number)
  }

  bytes.push(u8(grid.depth))
  bytes.extend(nodes.bytes())
  bytes.put_le32(crc.crc32(0, bytes))
  bytes
}

pub fn decode(bytes: [u8]) -> (Grid, Nodes) fails LoadError {
  claim never panics
  claim terminates
  claim if succeeds { result.1.depth == result.0.depth }
  claim if succeeds { holds(bytes, result.0, result.1.tree()) }
  claim every grid: Grid {
    every tree: Tree {
      if holds(bytes, grid, tree) { succeeds and result.0 == grid and result.1.tree() == tree }
    }
  }

  after_signature = bytes.strip_prefix(signature) else fail :not_a_scan
  found_version = after_signature.first() else fail :damaged
  if found_version != version { fail :unknown_version(found_version) }

  end = bytes.size - checksum_size
  if end < header_size or bytes.load_le32(end) != crc.crc32(0, bytes[..end]) { fail :damaged }
  grid = decode_grid(bytes) else fail :damaged

  var node_bytes = List<u8>()
  node_bytes.reserve_exact(end - header_size + padding)
  node_bytes.extend(bytes[header_size..end])
  (grid, Nodes.of_bytes(node_bytes, grid.depth) else fail :damaged)
}

fn decode_grid(header: [u8]) -> Grid? {
  origin = Point(
    try Coordinate.of(try header.le_i64(8)),
    try Coordinate.of(try header.le_i64(16)),
    try Coordinate.of(try header.le_i64(24)),
  )

  Grid.of_parts(origin, try CellSize.of(try header.le_i64(32)), try Depth.of(try header.get(40)))
}
