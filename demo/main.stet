// Scans a tomb, and asks what a conservator would. To use a real scan, put its reader in place of
// scanner.stet.

import tomb_octree { Builder, Cuboid, Direction, Grid, Octree, Point, Section, View }
import ./scanner

fn scan_tomb() -> Octree {
  var builder = Builder(Grid.lined_up(scanner.lowest, scanner.highest, cell_size: 25))
  scanner.sweep(20, 1, points => builder.add(points))
  builder.finish()
}

fn report_fit(view: View, name: Str, box: Cuboid) {
  answer = if view.obstacle(box) is some(cell) {
    "is blocked at ({cell.low.x}, {cell.low.y}, {cell.low.z})"
  } else {
    "is clear"
  }

  Console.print("With {view.cell_size()} mm cells, {name} {answer}.")
}

fn report_sight(view: View, name: Str, eye: Point, target: Point) {
  if view.sight_line(eye, target) is some(hit) {
    Console.print("The line to {name} is blocked after {hit.distance.round()} mm.")
  } else {
    Console.print("The line to {name} is open.")
  }
}

fn draw(title: Str, section: Section) {
  Console.print("\n{title}, with {section.side} mm cells:")
  left = section.squares.map(square => square.across).min() else return
  top = section.squares.map(square => square.up).max() else return

  var rows = List<List<u8>>()
  for square in section.squares {
    (row, column) = ((top - square.up) / section.side, (square.across - left) / section.side)
    rows.grow_to(row + 1, [])
    rows[row].grow_to(column + 1, ' ')
    rows[row][column] = '#'
  }

  for row in rows { Console.print(row.utf8_lossy()) }
}

fn main() {
  // These are the bytes that you'd keep in a file.
  saved = scan_tomb().to_bytes()
  tomb = Octree.from_bytes(saved)
  fine = tomb.view()
  coarse = tomb.view(3)
  Console.print("{fine.cell_count().with_commas()} cells take {saved.size.with_commas()} bytes.")

  eye = Point(1000, 3000, 1600)
  if fine.cast(eye, Direction { x: 1, y: 0, z: 0 }) is some(hit) {
    Console.print("The far wall is {hit.distance.round()} mm from the eye.")
  }

  report_sight(fine, "a lamp over the sarcophagus", eye, Point(11_600, 3000, 1500))
  report_sight(fine, "a lamp behind a pillar", eye, Point(9000, 4500, 1500))

  // A coarser view is more cautious.
  box = Cuboid { low: Point(5500, 2500, 50), high: Point(6500, 3500, 1250) }
  report_fit(fine, "a box in the doorway", box)
  report_fit(coarse, "a box in the doorway", box)

  draw("A plan at a height of 800 mm", coarse.cross_section(:z, 800))
  draw("A section along the corridor", coarse.cross_section(:y, 3000))
}
