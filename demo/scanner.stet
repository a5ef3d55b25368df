// Stands in for a laser scanner. It measures a made-up tomb in millimeters, with z as the height.

import random
import tomb_octree { Cuboid, Point }

// What a scan's header would say.
pub const lowest = Point(-100, -100, -100)
pub const highest = Point(14_100, 6100, 3100)

const surfaces = [
  box(0, 2400, 0, 6000, 3600, 2000),     // The corridor.
  box(6000, 0, 0, 14_000, 6000, 3000),   // The burial chamber.
  box(8000, 1200, 0, 8600, 1800, 3000),  // Two pillars.
  box(8000, 4200, 0, 8600, 4800, 3000),
  box(10_400, 2500, 0, 12_800, 3500, 1200),  // The sarcophagus.
]

// There's no wall where the corridor meets the chamber.
const doorway = box(5990, 2450, 10, 6010, 3550, 1900)

fn box(x: Int, y: Int, z: Int, far_x: Int, far_y: Int, far_z: Int) -> Cuboid {
  Cuboid { low: Point(x, y, z), high: Point(far_x, far_y, far_z) }
}

// Sweeps every surface with points that are `spacing` apart and up to 2 mm out of true, and hands
// them over a line at a time.
pub fn sweep<E>(spacing: Int, seed: Int, receive: fn([Point]) fails E) fails E {
  require spacing > 0

  var rng = random.new(seed), line = List<Point>()
  for surface in surfaces {
    low = [surface.low.x, surface.low.y, surface.low.z]
    high = [surface.high.x, surface.high.y, surface.high.z]
    for (through, across, up) in [(0, 1, 2), (1, 0, 2), (2, 0, 1)] {
      for face in [low[through], high[through]] {
        for column in low[across]..=high[across] by spacing {
          line.clear()
          for row in low[up]..=high[up] by spacing {
            var at = [0; 3]
            at[through] = face + rng.between(-2, 2)
            at[across] = column
            at[up] = row
            point = Point(at[0], at[1], at[2])
            if not doorway.contains(point) { line.push(point) }
          }

          receive(line)
        }
      }
    }
  }
}
