// A crate is a shape that can be stood anywhere, at any angle to the axes.

import ./vectors { Vector }

pub const max_offset = 1 << 20

// It fills the space that its three edges span from its corner, which is an offset from its anchor.
pub type Crate { pub readonly corner: Vector, pub readonly edges: [Vector; 3] }
  claim is_in_range(@corner, @edges) and has_volume(@edges)

Crate is Equal

pub type CrateError = out_of_range | no_volume

CrateError is Shown {
  fn text(self) -> Text {
    match self {
      :out_of_range => "a crate's corner and edges can't have a number beyond ±{max_offset}"
      :no_volume => "the crate's edges lie in one plane, so it has no volume"
    }
  }
}

// The edges may come in any order, and needn't be at right angles.
pub fn Crate.from_edges(corner: Vector, edges: [Vector; 3]) -> Crate fails CrateError {
  claim never panics
  claim succeeds == (is_in_range(corner, edges) and has_volume(edges))
  claim if succeeds { result.corner == corner and result.edges == edges }

  if not is_in_range(corner, edges) { fail :out_of_range }
  if not has_volume(edges) { fail :no_volume }
  Crate { corner, edges }
}

fn is_in_range(corner: Vector, edges: [Vector; 3]) -> Bool {
  corner.is_within(max_offset) and edges.all(edge => edge.is_within(max_offset))
}

fn has_volume(edges: [Vector; 3]) -> Bool { edges[0].cross(edges[1]).dot(edges[2]) != 0 }
