test "packing a brick keeps the bytes that aren't 0, and unpacking undoes it" (
  bytes: [u8; 8],
  empty: u8,
  junk: u8,
) {
  var kept = copy bytes
  for octant, edit byte in kept {
    if (empty >> octant) & 1 == 1 { byte = 0 }
  }

  brick = kept.load_le64(0)
  octants = occupied_bytes(brick)
  var expected = kept.filter(byte => byte != 0)
  expect octants.count_ones() == expected.size
  expect packed(brick, octants) == expected.load_le64_padded()

  expected.grow_to(8, junk)
  expect unpacked(expected.load_le64(0), octants) == brick
}

test "mirroring a brick flips both steps of each cell's path" (brick: u64, mirror: Octant) {
  for path in 0..64 {
    expect (mirrored(brick, mirror) >> (path ^ (9 * mirror))) & 1 == (brick >> path) & 1
  }
}
