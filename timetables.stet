// What it means for a ray to report the first occupied cell that it enters. That's stated here in
// exact fractions, and proofs/timetables.stet shows that the searches' whole-number times come to
// the same thing. Nothing here is compiled.

import ./cubes { Cube }
import ./geometry { Cuboid, Point }
import ./grid { Grid, cube_holds_its_points, faces_tell_cubes_apart, sides_double }
import ./rays { Fraction, Hit, Ray }
import ./trees { Tree }

part proofs/timetables

// The time `over / under`. Those can be of any size.
pub spec data Instant { over: Int, under: Int }

pub spec fn Instant.is_by(self, other: Instant) -> Bool {
  @over * other.under <= other.over * @under
}

// Whether a ray is going at some time, and `start + time * step` is in a cube.
pub spec fn is_in(ray: Ray, time: Instant, grid: Grid, cube: Cube) -> Bool {
  opaque
  time.under > 0
    and time.over >= 0
    and (ray.is_endless or time.over <= time.under)
    and every axis in 0..3 { is_between_faces(ray, time, grid, cube, axis) }
}

spec fn is_between_faces(ray: Ray, time: Instant, grid: Grid, cube: Cube, axis: Int) -> Bool {
  opaque

  require 0 <= axis < 3

  low = grid.face(cube, axis)
  position = ray.start.along(axis) * time.under + time.over * ray.step[axis]
  low * time.under <= position < (low + grid.side(cube.level)) * time.under
}

// Whether this is the right answer for a ray. It's none if the ray is never in an occupied cell.
// Otherwise the ray is in the hit's cell at some time, and hasn't been in any other occupied one.
pub spec fn is_first_hit(answer: Hit?, tree: Tree, grid: Grid, level: Int, ray: Ray) -> Bool {
  opaque
  hit = answer else return every cube: Cube {
    every time: Instant {
      not (cube.level == level and tree.has(cube) and is_in(ray, time, grid, cube))
    }
  }

  is_entry(hit.entry, ray, hit.cell) and any cube: Cube {
    cube.level == level
      and tree.has(cube)
      and grid.is_box_of(hit.cell, cube)
      and any time: Instant {
        is_in(ray, time, grid, cube) and is_alone_until(time, cube, tree, grid, ray)
      }
  }
}

spec fn is_alone_until(time: Instant, cube: Cube, tree: Tree, grid: Grid, ray: Ray) -> Bool {
  every other: Cube {
    every earlier: Instant {
      if other.level == cube.level
          and tree.has(other)
          and is_in(ray, earlier, grid, other)
          and earlier.is_by(time) {
        other == cube
      }
    }
  }
}

// Whether a time is the latest of 0 and those at which the ray reaches a box's near faces.
pub spec fn is_entry(entry: Fraction, ray: Ray, box: Cuboid) -> Bool {
  is_latest(entry.numerator, entry.denominator, ray, box, 3)
}

// The same for the time `over / under`, and the first few axes.
pub spec fn is_latest(over: Int, under: Int, ray: Ray, box: Cuboid, axes: Int) -> Bool {
  opaque
  0 <= axes <= 3
    and (every axis in 0..axes {
      ray.step[axis] == 0 or gap_to(box, ray, axis) * under <= over * ray.step[axis].abs()
    })
    and (over == 0 or any axis in 0..axes {
      over == gap_to(box, ray, axis) and under == ray.step[axis].abs()
    })
}

pub spec fn gap_to(box: Cuboid, ray: Ray, axis: Int) -> Int {
  require 0 <= axis < 3

  start = ray.start.along(axis)
  if ray.step[axis] < 0 { start - box.high.along(axis) } else { box.low.along(axis) - start }
}
