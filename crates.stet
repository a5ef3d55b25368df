// A crate is a shape that can be stood anywhere, at any angle to the axes.

import ./arrows { Arrow }
import ./geometry { Direction }
import ./measuring { Measurement, Measurements, max_measurement }
import ./vectors { Vector }

pub const max_offset = 1 << 20

// It fills the space that its three edges span from its corner, which is an offset from its anchor.
pub type Crate { pub readonly corner: Vector, pub readonly edges: [Vector; 3] }
  claim is_in_range(@corner, @edges) and has_volume(@edges)

Crate is Equal

pub type CrateError = out_of_range | no_volume | bad_measurement | upright_heading

CrateError is Shown {
  fn text(self) -> Text {
    match self {
      :out_of_range => "a crate's corner and edges can't have a number beyond ±{max_offset}"
      :no_volume => "the crate's edges lie in one plane, so it has no volume"
      :bad_measurement =>
        "a crate's length, width and height have to be from 1 to {max_measurement}"
      :upright_heading => "a crate's heading can't be straight up or down"
    }
  }
}

// The edges may come in any order, and needn't be at right angles.
pub fn Crate.from_edges(corner: Vector, edges: [Vector; 3]) -> Crate fails CrateError {
  spec volume = Arrow.of(edges[0]).cross(Arrow.of(edges[1])).dot(Arrow.of(edges[2]))
  spec is_small = every vector in [corner, edges[0], edges[1], edges[2]] {
    every axis in 0..3 { vector.along(axis).abs() <= 1 << 20 }
  }

  claim never panics
  claim succeeds == (is_small and volume != 0)
  claim if succeeds { result.corner == corner and result.edges == edges }

  if not is_in_range(corner, edges) { fail :out_of_range }
  if not has_volume(edges) { fail :no_volume }
  Crate { corner, edges }
}

// Returns a crate that holds a box whose anchor is the middle of its base. The length runs along
// the heading, the width is level, and the height is upward, at right angles to both. Rounding adds
// up to 5 units beyond each face, but none to the base or the top if the heading is level. If it's
// exactly along x or y, an odd length or width gains half a unit on each side, and that's all.
pub fn Crate.measured(length: Int, width: Int, height: Int, heading: Direction) -> Crate
    fails CrateError {
  spec is_sensible = [length, width, height].all(size => 1 <= size <= max_measurement)
    and (heading.x != 0 or heading.y != 0)

  claim never panics
  claim succeeds == is_sensible
  claim if succeeds {
    Measurements { length, width, height, heading }.is_held_by(result.corner, result.edges)
  }

  claim if succeeds and heading.z == 0 {
    Measurements { length, width, height, heading }.has_the_base_and_top_of(
      result.corner, result.edges,
    )
  }

  claim if succeeds and heading.z == 0 and (heading.x == 0 or heading.y == 0) {
    Measurements { length, width, height, heading }.has_the_sides_of(result.corner, result.edges)
  }

  if heading.x == 0 and heading.y == 0 { fail :upright_heading }

  box = Measurements {
    length: Measurement.of(length) else fail :bad_measurement,
    width: Measurement.of(width) else fail :bad_measurement,
    height: Measurement.of(height) else fail :bad_measurement,
    heading,
  }

  (corner, edges) = box.corner_and_edges()
  Crate { corner, edges }
}

fn is_in_range(corner: Vector, edges: [Vector; 3]) -> Bool {
  corner.is_within(max_offset) and edges.all(edge => edge.is_within(max_offset))
}

fn has_volume(edges: [Vector; 3]) -> Bool { edges[0].cross(edges[1]).dot(edges[2]) != 0 }
