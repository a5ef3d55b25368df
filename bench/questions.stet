// Asks about the tripod's chamber from places all over it, and times the answers.

import random { Rng }
import tomb_octree { Axis, Cuboid, Direction, Hit, Point, View }
import ./tripod { half_length, half_width, height, scan_point, turn_cos, turn_sin, whole }

// Questions are made in batches, so that making them isn't timed and takes little memory.
const batch_size = 10_000

pub fn report(name: Str, count: Int, elapsed: Duration, note: Str) {
  seconds = elapsed.float_seconds()
  each = (seconds * 1e9 / F64(count)).to_fixed(1)
  Console.print(
    "{name.pad_end(14)}{seconds.to_fixed(3).pad_start(8)} s{each.pad_start(12)} ns each   {note}"
  )
}

// `ask` returns a number that stands for its answer. Two builds should print the same digest.
fn time_each<Question: Plain>(
  name: Str,
  count: Int,
  make: fn(edit Rng) -> Question,
  ask: fn(Question) -> u64,
) -> Duration {
  var rng = random.new(2), elapsed = 0s, digest: u64 = 0, found = 0
  for done in 0..count by batch_size {
    questions = List.filled_by(min(batch_size, count - done), _ => make(edit rng))
    start = Clock.monotonic()
    for question in questions {
      answer = ask(question)
      digest = mixed(digest, answer)
      found += Int(answer != 0)
    }

    elapsed += Clock.monotonic() - start
  }

  report(name, count, elapsed, "{found.with_commas()} met a cell, digest {digest.hex(16)}")
  elapsed
}

fn mixed(digest: u64, part: u64) -> u64 { (digest.rotate_left(5) ^ part) *% 0x9e37_79b9_7f4a_7c15 }

fn digest_of(found: Hit?) -> u64 {
  hit = found else return 0
  low = hit.cell.low
  u64.wrap(low.x + 16_381 * low.y + 268_435_399 * low.z + hit.entry.numerator) ^ hit.distance.bits()
}

fn within(edit rng: Rng, reach: F64) -> F64 { reach * (2.0 * rng.float() - 1.0) }

fn any_spot(edit rng: Rng) -> Point {
  along = within(edit rng, half_length - 50.0)
  across = within(edit rng, half_width - 50.0)
  scan_point(along, across, height / 2.0 + within(edit rng, height / 2.0 - 50.0))
}

fn any_direction(edit rng: Rng) -> Direction {
  loop {
    (x, y, z) = (rng.normal(), rng.normal(), rng.normal())
    scale = 1e6 / max((x * x + y * y + z * z).sqrt(), 1e-9)
    if Direction.along(whole(x * scale), whole(y * scale), whole(z * scale)) is some(found) {
      return found
    }
  }
}

// A third of the boxes are just above the floor, a third are close to a wall, and the rest are
// anywhere. The gaps are measured from a face's plane, so its bulges often fill them.
fn any_box(edit rng: Rng) -> Cuboid {
  (x, y, z) = (rng.between(300, 2000), rng.between(300, 2000), rng.between(300, 2000))
  room_along = half_length - (F64(x) * turn_cos + F64(y) * turn_sin) / 2.0
  room_across = half_width - (F64(x) * turn_sin + F64(y) * turn_cos) / 2.0
  var along = within(edit rng, room_along), across = within(edit rng, room_across)
  var up = rng.float() * (height - F64(z))
  gap = 80.0 * rng.float()
  match rng.below(6) {
    0 | 1 => up = gap
    2 => along = (room_along - gap).copysign(along)
    3 => across = (room_across - gap).copysign(across)
    else => {}
  }

  base = scan_point(along, across, up)
  low = Point(base.x - x / 2, base.y - y / 2, base.z)
  Cuboid { low, high: Point(low.x + x, low.y + y, low.z + z) }
}

fn any_plane(edit rng: Rng) -> (Axis, Int) {
  (lowest, highest) = (tripod.lowest, tripod.highest)
  match rng.below(3) {
    0 => (Axis.x, rng.between(lowest.x, highest.x))
    1 => (Axis.y, rng.between(lowest.y, highest.y))
    else => (Axis.z, rng.between(lowest.z, highest.z))
  }
}

// Numbers this large send a ray to the plain search.
fn scaled_up(direction: Direction) -> Direction {
  Direction { x: direction.x * (1 << 20), y: direction.y * (1 << 20), z: direction.z * (1 << 20) }
}

// Asks for `count` each of rays, sight lines and clearances. There's also a ray with large numbers
// for every 10, and a section for every 2,000.
pub fn time_all(view: View, count: Int) -> Duration {
  rays = time_each(
    "rays",
    count,
    (edit rng) => (any_spot(edit rng), any_direction(edit rng)),
    ((start, direction)) => digest_of(view.cast(start, direction)),
  )

  plain_rays = time_each(
    "plain rays",
    count.ceil_div(10),
    (edit rng) => (any_spot(edit rng), scaled_up(any_direction(edit rng))),
    ((start, direction)) => digest_of(view.cast(start, direction)),
  )

  lines = time_each(
    "sight lines",
    count,
    (edit rng) => (any_spot(edit rng), any_spot(edit rng)),
    ((start, end)) => digest_of(view.sight_line(start, end)),
  )

  boxes = time_each("clearances", count, any_box, box => u64(Int(not view.is_clear(box))))
  sections = time_each("sections", count.ceil_div(2000), any_plane, ((axis, at)) => {
    var digest: u64 = 0
    for square in view.cross_section(axis, at).squares {
      digest = digest.rotate_left(1) +% u64.wrap(square.across + (square.up << 20))
    }

    digest
  })

  rays + plain_rays + lines + boxes + sections
}
