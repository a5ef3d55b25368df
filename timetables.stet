// What it means for a ray to report the first occupied cell that it enters. That's stated here in
// exact fractions, and proofs/timetables.stet shows that the searches' whole-number times come to
// the same thing. Nothing here is compiled.

import ./cubes { Cube, Way }
import ./fractions { Fraction }
import ./geometry { Cuboid, Point }
import ./grid { Grid, cube_holds_its_points, faces_tell_cubes_apart, sides_double }
import ./sights { Hit, Ray }
import ./trees { Tree }

part proofs/timetables, proofs/ways

// The time `over / under`, whose numbers can be of any size, and how many turns have been taken
// then.
//
// A ray goes from cell to cell through one face at a time. So each time has six turns, and a ray
// that's on a plane crosses it at one of them: rising along x, y or z, and then falling along z, y
// or x.
pub spec data Instant { over: Int, under: Int, turns: Int }

spec fn turn_of(axis: Int, is_falling: Bool) -> Int {
  if is_falling { 6 - axis } else { 1 + axis }
}

// After this many turns a ray has risen and not yet fallen, so it's in the cell that holds its
// point.
pub const at_the_point = 3

pub spec fn Instant.is_by(self, other: Instant) -> Bool {
  (own, others) = (@over * other.under, other.over * @under)
  own < others or (own == others and @turns <= other.turns)
}

// A ray begins in the cell that holds its start, and a sight line ends in the one that holds its
// end.
spec fn is_going(ray: Ray, time: Instant) -> Bool {
  time.under > 0
    and 0 <= time.turns <= 6
    and Instant { over: 0, under: 1, turns: at_the_point }.is_by(time)
    and (ray.is_endless or time.is_by(Instant { over: 1, under: 1, turns: at_the_point }))
}

// Whether a ray is going at some instant, and is in a cube.
pub spec fn is_in(ray: Ray, time: Instant, grid: Grid, cube: Cube) -> Bool {
  opaque
  is_going(ray, time) and every axis in 0..3 { is_between_faces(ray, time, grid, cube, axis) }
}

spec fn is_between_faces(ray: Ray, time: Instant, grid: Grid, cube: Cube, axis: Int) -> Bool {
  opaque

  require 0 <= axis < 3

  low = grid.face(cube, axis)
  is_above(ray, time, low, axis) and not is_above(ray, time, low + grid.side(cube.level), axis)
}

// Whether `start + time * step` is on the high side of a plane. A ray that runs along one is.
spec fn is_above(ray: Ray, time: Instant, plane: Int, axis: Int) -> Bool {
  require 0 <= axis < 3

  step = ray.step[axis]
  height = (ray.start.along(axis) - plane) * time.under + time.over * step
  if height != 0 or step == 0 { return height >= 0 }
  has_crossed = time.turns >= turn_of(axis, step < 0)
  has_crossed == (step > 0)
}

// Whether this is the right answer for a ray. It's none if the ray is never in an occupied cell.
// Otherwise the ray is in the hit's cell at some time, and hasn't been in any other occupied one.
pub spec fn is_first_hit(answer: Hit?, tree: Tree, grid: Grid, level: Int, ray: Ray) -> Bool {
  opaque
  hit = answer else return every cube: Cube {
    every time: Instant {
      not (cube.level == level and tree.has(cube) and is_in(ray, time, grid, cube))
    }
  }

  is_entry(hit.entry, ray, hit.cell) and any cube: Cube {
    cube.level == level
      and tree.has(cube)
      and grid.is_box_of(hit.cell, cube)
      and any time: Instant {
        is_in(ray, time, grid, cube) and is_alone_until(time, cube, tree, grid, ray)
      }
  }
}

spec fn is_alone_until(time: Instant, cube: Cube, tree: Tree, grid: Grid, ray: Ray) -> Bool {
  every other: Cube {
    every earlier: Instant {
      if other.level == cube.level
          and tree.has(other)
          and is_in(ray, earlier, grid, other)
          and earlier.is_by(time) {
        other == cube
      }
    }
  }
}

// A sight line, as a ray that starts at time 0 and ends at time 1.
pub spec fn line_between(start: Point, end: Point) -> Ray {
  Ray { start, step: [end.x - start.x, end.y - start.y, end.z - start.z], is_endless: false }
}

// Whether a sight line is only ever in an occupied cell once it has come within a margin of its
// end.
pub spec fn is_open_until_near(tree: Tree, grid: Grid, level: Int, ray: Ray, margin: Int) -> Bool {
  opaque
  every cube: Cube {
    every time: Instant {
      if cube.level == level and tree.has(cube) and is_in(ray, time, grid, cube) {
        is_near_the_end(ray, time.over, time.under, margin)
      }
    }
  }
}

// Whether it's no further than the margin from its end along each axis, at the time `over / under`.
pub spec fn is_near_the_end(ray: Ray, over: Int, under: Int, margin: Int) -> Bool {
  opaque
  every axis in 0..3 { ray.step[axis].abs() * (under - over) <= margin * under }
}

// Whether a time is the latest of 0 and those at which the ray reaches a box's near faces.
pub spec fn is_entry(entry: Fraction, ray: Ray, box: Cuboid) -> Bool {
  is_latest(entry.numerator, entry.denominator, ray, box, 3)
}

// The same for the time `over / under`, and the first few axes.
pub spec fn is_latest(over: Int, under: Int, ray: Ray, box: Cuboid, axes: Int) -> Bool {
  opaque
  0 <= axes <= 3
    and (every axis in 0..axes {
      ray.step[axis] == 0 or gap_to(box, ray, axis) * under <= over * ray.step[axis].abs()
    })
    and (over == 0 or any axis in 0..axes {
      over == gap_to(box, ray, axis) and under == ray.step[axis].abs()
    })
}

pub spec fn gap_to(box: Cuboid, ray: Ray, axis: Int) -> Int {
  require 0 <= axis < 3

  start = ray.start.along(axis)
  if ray.step[axis] < 0 { start - box.high.along(axis) } else { box.low.along(axis) - start }
}

// Whether there's a hit, and its entry is no later than the time `over / under`.
spec fn is_hit_by(answer: Hit?, over: Int, under: Int) -> Bool {
  answer is some(hit) and hit.entry.numerator * under <= over * hit.entry.denominator
}

// Whether one answer stops a ray no later than another does, if that stops it at all.
pub spec fn is_no_later(answer: Hit?, other: Hit?) -> Bool {
  hit = other else return true
  is_hit_by(answer, hit.entry.numerator, hit.entry.denominator)
}
