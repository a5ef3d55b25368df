// Picks out the cells of a brick that a ray may enter, all 64 at once.
//
// Seen along one axis, a ray's line passes through a cell only if it crosses each of the cell's two
// near faces before the other far one. That's a test of whether a difference of two times is in a
// range. Here the differences are cut down to a byte, and each range is rounded outward. So a cell
// that the line only comes close to may be picked, but none that the ray enters is left out.

import masks { bitmask_x64 }
import ./bricks { indexes }
import ./courses { Span }

part proofs/shadows

// A ray as it's seen in the plane of two axes. Its unit of time is the power of two for which a
// cell's range is from 32 to 64 wide, and `scale` is the shift that moves that to a word's top
// byte. A cell is picked if the brick's own byte, plus the cell's offset, is no more than the
// limit.
data Shadow { scale: u8, offsets: [u8; 64], limits: [u8; 64] }

inline fn Shadow.new(spans: [Span; 3], a: Int, b: Int) -> Shadow {
  claim result.is_for(spans, a, b)

  scale = u64(spans[a] + spans[b]).leading_zeros() - 2

  // These are in 256ths of the unit. They're rounded so that no offset comes out too small, apart
  // from losing its fraction. The brick's byte loses its fraction too, so the offsets have 1 added.
  rise = u16(((u64(spans[a]) <<% scale) >> 48) + 1)
  drop = u16((u64(spans[b]) <<% scale) >> 48)
  var offsets = [u8(0); 64]
  for k in 0..64 {
    offsets[k] = offset_of(rise, drop, indexes[a][k], indexes[b][k])
  }

  Shadow { scale: u8(scale), offsets, limits: [u8((Int(rise) + drop + 256 + 8) >> 8); 64] }
}

inline fn offset_of(rise: u16, drop: u16, a: u8, b: u8) -> u8 {
  u8((rise +% 256 +% u16(a) *% rise -% u16(b) *% drop) >> 8)
}

// Bytes are meant to wrap. That can only make a far cell look like a close one.
inline fn Shadow.byte_of(self, a: Int, b: Int, halvings: Int) -> u8 {
  u8((u64.wrap(a - b) <<% (@scale + halvings)) >> 56)
}

pub type Shadows { xy: Shadow, xz: Shadow, yz: Shadow }

pub spec fn Shadows.are_for(self, spans: [Span; 3]) -> Bool {
  opaque
  @xy.is_for(spans, 0, 1) and @xz.is_for(spans, 0, 2) and @yz.is_for(spans, 1, 2)
}

// Whether a ray's line crosses each of a cell's near faces before any of its far ones.
pub spec fn passes_through(spans: [Span; 3], near: [Int; 3], halvings: Int, path: Int) -> Bool {
  opaque
  0 <= path < 64 and 0 <= halvings < 64 and every a in 0..3 {
    (spans[a] >> halvings) << halvings == spans[a] and every b in 0..3 {
      near[a] + indexes[a][path] * (spans[a] >> halvings)
        < near[b] + (indexes[b][path] + 1) * (spans[b] >> halvings)
    }
  }
}

pub inline fn Shadows.new(spans: [Span; 3]) -> Shadows {
  claim result.are_for(spans)

  Shadows { xy: Shadow(spans, 0, 1), xz: Shadow(spans, 0, 2), yz: Shadow(spans, 1, 2) }
}

// Returns a bit for each cell of a mirrored brick that the ray may enter. `near` has its times for
// the brick's near faces, and its spans for the brick's cells are halved this many times.
pub inline fn Shadows.cells(self, near: [Int; 3], halvings: Int) -> u64 {
  claim every spans: [Span; 3] {
    every path in 0..64 {
      if @are_for(spans) and passes_through(spans, near, halvings, path) { has_bit(result, path) }
    }
  } by {
    picks_a_cell(@xy, spans, near, halvings, path, 0, 1)
    picks_a_cell(@xz, spans, near, halvings, path, 0, 2)
    picks_a_cell(@yz, spans, near, halvings, path, 1, 2)
  }

  xy = @xy.byte_of(near[0], near[1], halvings)
  xz = @xz.byte_of(near[0], near[2], halvings)
  yz = @yz.byte_of(near[1], near[2], halvings)
  var excess = [u8(0); 64]
  for k in 0..64 {
    excess[k] = (xy +% @xy.offsets[k]).saturating_sub(@xy.limits[k])
      | (xz +% @xz.offsets[k]).saturating_sub(@xz.limits[k])
      | (yz +% @yz.offsets[k]).saturating_sub(@yz.limits[k])
  }

  bitmask_x64(k => excess[k] == 0)
}
