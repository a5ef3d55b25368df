// A scan as bytes, for a file. Numbers are little-endian.
//
//   7 bytes   "TOMBOCT"
//   1 byte    the format's version, which is 1
//   24 bytes  the grid's origin, as three signed numbers
//   8 bytes   the size of a cell
//   1 byte    the grid's depth
//   the nodes, one byte each, as nodes.stet describes them
//   4 bytes   the CRC-32 of everything before
//
// Most changes to the lowest nodes would leave a valid tree with a hole in its wall. The checksum
// is there to catch those.

import crc
import ./geometry { Coordinate, Point }
import ./grid { CellSize, Depth, Grid }
import ./nodes { Nodes, padding }

const signature = "TOMBOCT"
const version: u8 = 1
const header_size = 41
const checksum_size = 4

pub type LoadError = not_a_scan | unknown_version(u8) | damaged

LoadError is Shown {
  fn text(self) -> Text {
    match self {
      :not_a_scan => "this isn't a saved scan"
      :unknown_version(found) => "this scan is in version {found} of the format, and not {version}"
      :damaged => "this scan is damaged or incomplete"
    }
  }
}

pub fn encode(grid: Grid, nodes: Nodes) -> List<u8> {
  var bytes = List<u8>()
  bytes.reserve_exact(header_size + nodes.bytes().size + checksum_size)
  bytes.extend(signature)
  bytes.push(version)
  for number in [grid.origin.x, grid.origin.y, grid.origin.z, grid.cell_size] {
    bytes.put_le_i64(number)
  }

  bytes.push(u8(grid.depth))
  bytes.extend(nodes.bytes())
  bytes.put_le32(crc.crc32(0, bytes))
  bytes
}

pub fn decode(bytes: [u8]) -> (Grid, Nodes) fails LoadError {
  claim never panics
  claim if succeeds { result.1.depth == result.0.depth }

  after_signature = bytes.strip_prefix(signature) else fail :not_a_scan
  found_version = after_signature.first() else fail :damaged
  if found_version != version { fail :unknown_version(found_version) }

  end = bytes.size - checksum_size
  if end < header_size or bytes.load_le32(end) != crc.crc32(0, bytes[..end]) { fail :damaged }
  grid = decode_grid(bytes) else fail :damaged

  var node_bytes = List<u8>()
  node_bytes.reserve_exact(end - header_size + padding)
  node_bytes.extend(bytes[header_size..end])
  (grid, Nodes.of_bytes(node_bytes, grid.depth) else fail :damaged)
}

fn decode_grid(header: [u8]) -> Grid? {
  origin = Point(
    try Coordinate.of(try header.le_i64(8)),
    try Coordinate.of(try header.le_i64(16)),
    try Coordinate.of(try header.le_i64(24)),
  )

  Grid.of_parts(origin, try CellSize.of(try header.le_i64(32)), try Depth.of(try header.get(40)))
}
