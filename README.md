# tomb_octree
This package is for conservators' software that has to work with a laser scan of an interior, such as a tomb, on a field laptop. It tells you where a ray meets a wall, whether a spot can be seen, whether equipment fits or can be carried in, and what a plan or a section looks like.

A scan has far more points than a laptop can hold, so the package doesn't keep them. It snaps each point to a cell of a grid, and records the occupied cells in an octree, with one byte for each occupied cube and no links. It answers your questions straight from those bytes, at any level of detail. Scans from different days can be joined into one.

## Scan, save, load and ask
Make a program with `stet new survey tool empty`. In its folder, add the package with `stet add DIR field/tomb_octree`, where DIR is the folder that holds this file. Then put this in src/main.stet. Run `stet needs --fix` once, which lets the program read and write its file, and start it with `stet run`.

```stet
import io
import field/tomb_octree { Builder, Crate, Cuboid, Direction, Grid, Octree, Point }

fn main() {
  // Scan. The grid takes the scan's lowest and highest corners and a cell's size, in millimeters.
  var builder = Builder(Grid.lined_up(Point(0, 0, 0), Point(8000, 4000, 3000), cell_size: 10))
  builder.add([Point(5003, 2000, 1500), Point(5004, 2010, 1500)])  // Call this for each batch.

  // Save it, and load it again.
  io.save("tomb.scan", builder.finish().to_bytes())
  tomb = Octree.from_bytes(io.read("tomb.scan"))

  // Ask a view of it. This one has the finest cells.
  view = tomb.view()
  if view.cast(Point(1000, 2000, 1500), Direction { x: 1, y: 0, z: 0 }) is some(hit) {
    Console.print("the wall is {hit.distance} mm away")  // 4000
  }

  box = Cuboid { low: Point(4000, 1500, 1000), high: Point(4990, 2500, 2000) }
  Console.print("{view.is_clear(box)}")  // true
  Console.print("{tomb.view(level: 3).is_clear(box)}")  // false, as 80 mm cells add bulk
  Console.print("{view.cross_section(:z, 1500).squares.size} cells are cut")  // 2

  // A case that's turned 20° from the x axis is lifted, and then carried toward the wall.
  heading = Direction { x: 940, y: 342, z: 0 }
  crate = Crate.measured(length: 2000, width: 600, height: 900, heading)
  route = [Point(1500, 1900, 0), Point(1500, 1900, 1000), Point(6500, 1900, 1000)]
  if view.carry(crate, route) is some(bump) {
    Console.print("it bumps on leg {bump.leg}, after {bump.distance.round()} mm")  // 1 and 3469
  }
}
```

For a larger example, demo/main.stet scans a made-up tomb, asks it some questions, and draws a plan and a section. In this folder, build it with `stet build demo/main.stet -o tmp/demo`, and run `tmp/demo`.

### Before you trust an answer
- **Only surfaces are scanned, and whatever wasn't scanned is clear.** That includes a box or a crate that's wholly inside the rock or outside the grid, so ask about places that you know are in the room.
- **Choose cells that are wider than the gap between diagonal neighbors in the scan, plus their error,** or use a coarser view. Otherwise walls have pinholes that a ray can pass through.
- **Use one unit and one set of coordinates throughout.** A scan doesn't record its unit, so nothing warns you if you mix them, even in a join.
- **Make each grid with `Grid.lined_up` if its scan may ever be joined to another.** Other grids seldom line up, and by then the points are gone.
- **Turning a crate isn't checked.** A crate slides along its route at the angle that it was made with.

## What's proved
These are proved of the answers that a caller gets, for any scan and on every level, whichever search gives them. The claims are on the calls themselves, mostly in tomb_octree.stet. "The calls and their rules", below, describes each call.
- **A cell is occupied exactly when a scanned point is in it,** however the points were divided into batches. `is_occupied` says just that, and a coarser view has all that a finer one has.
- **A box is called clear exactly when no point of it is in an occupied cell.** Otherwise `obstacle` returns an occupied cell that it overlaps.
- **A ray or a sight line reports the first occupied cell that it enters,** and none only if it enters none. The hit's `entry` is when it reaches that cell. timetables.stet states this in exact fractions, with the order of the faces at an edge or a corner.
- **A spot is called visible exactly when the line to it enters no occupied cell before it comes within the margin.** Otherwise what hides it is the first occupied cell on that line. A margin is refused exactly when it isn't from 0 to 2^40.
- **A cross-section has one square for each occupied cell that its plane cuts,** and no others.
- **A crate, standing or carried, is called clear exactly when it never overlaps an occupied cell.** Otherwise its obstacle is an occupied cell that it overlaps. It's clear everywhere before its bump, and overlaps the bump's cell just after. volumes.stet states this in exact fractions, where to overlap is to have a point that's inside both.
- **A measured crate holds the whole true box,** and its base and top are exact if the heading is level. With a heading along x or y, it adds at most half a unit beyond any face. A crate is refused exactly when it breaks one of the limits under "Crates".
- **If a join succeeds, the result is on the first scan's grid, and a cell is occupied exactly when a point from either scan is in it.** It's refused in just the two cases under "Joining scans".
- A saved scan loads with the same grid and the same cells. Nothing loads but a whole tree with the right checksum, and no bytes can make loading panic or hang.
- A batch is refused exactly when one of its points is outside the grid, and a refused batch changes nothing. Its failure names the first such point.
- A grid is the smallest cube, of 4, 8, 16 or more cells on a side, that starts at `lowest` and holds `highest`. So it may take points beyond `highest`. A lined-up one starts at `lowest` rounded down to a multiple of the cell size. Either is refused only if the given corners are inside out, or there's no such grid.
- `Cuboid.between` and `Direction.along` return just the box or the direction that they were asked for, whenever there is one.

proved.stet follows the scanned points through a saved file to the answer: no level loses a point, a clear box holds none, no ray, sight line or clear crate passes through one, and a plan at a point's height shows it. It also proves these, on every level:
- **A sight line is blocked if every way between its ends, from cell to cell through faces, meets an occupied cell.** A way may leave the grid, so this is about a wall that encloses one end.
- A sight line is open from A to B exactly when it's open from B to A.
- A coarser view stops every ray and sight line that a finer one does, with an `entry` that's no later.
- A spot that's hidden on one level is hidden on every coarser one, from the same eye and with the same margin.
- A coarser view blocks every crate that a finer one does, standing or carried, and its bump is no later.
- If the second scan's grid lines up with the first's, a join is only refused for an occupied cell outside the first's grid. That goes for any two grids from `Grid.lined_up`, if the second's cell size divides the first's.
- Joining a scan to itself, or joining the same scan a second time, isn't refused, and adds no cell.

The proofs have these limits.
- **They're about calls that return.** Loading, `is_occupied`, `view`, `Grid.covering`, `Grid.lined_up`, `Cuboid.between`, `Direction.along`, `Crate.from_edges` and `Crate.measured` are proved not to panic. In building, joining, saving and the other questions, sums and indexes are checked at run time, and would panic rather than give a wrong answer.
- **They're about the scanned points, and not the tomb.** Whatever the scanner missed counts as clear.
- Loading, the builder's loops and every question but `each_cell`, which runs your code, are proved to end. That a join ends is only tested. Nothing is proved about time or memory.
- The checksum is std's CRC-32, which damage can match by chance.

## What's only tested
- `each_cell` visits each of a box's cells once. Those cells and a section's squares come in the tree's order, and an obstacle is the first of them.
- A crate's obstacle, and a bump's cell among those that tie, is the first in the tree's order. A crate that's blocked at the start bumps that obstacle. So it's only tested that a crate that fills a box gets the box's answers.
- A measured crate whose heading isn't along x or y adds no more than 5 units beyond each face.
- A hit's or a bump's `distance` is right, and so are `cell_count`, `cell_size` and `memory_size`.
- A refused grid, crate, file or join gets the right error, and a join's error names the right cell.
- The same grid and cells always save as the same bytes, with one for each occupied cube that's divided. A file with a flipped bit or a missing end is refused.
- A joined scan saves as the same bytes as one scan of all the points.
- Building, joining and asking don't panic. The tests compare every answer with a plain list of cells, on random scenes of every depth and at the ends of the coordinates. The scripts in test/ run large scans in a real build, with its vectors and threads.
- A closely scanned wall has no pinholes, and so stops every ray.
- Building takes memory for the cells and not for the points. test/builder_memory.stet measures a Builder with 100 million points, with one long batch, and with points in a random order.
- The examples in this file run in another project, as test/user_program.sh checks.
- Another project can prove its own claims from these, as slow/user_claims.sh checks. Such a project can prove that a ray's hit is an occupied cell, but not that casting the ray ends.

## The calls and their rules
Every position is a whole number of your scan's own unit, up to 2^40 either side of zero. For numbers from outside, `Coordinate.of`, `Cuboid.between` and `Direction.along` return none where a literal would panic.

| Call | What it does |
|-|-|
| `Grid.covering(lowest, highest, cell_size)` | Makes a grid that starts at `lowest`, of up to 2^21 cells on a side, or fails with a `GridError`. |
| `Grid.lined_up(lowest, highest, cell_size)` | Does the same, but first rounds `lowest` down to a multiple of the cell size, so that scans can be joined. |
| `builder.add(points)` | Adds a batch. If a point is outside the grid, it fails and adds none. |
| `builder.finish()` | Returns the Octree. |
| `tree.to_bytes()`, `Octree.from_bytes(bytes)` | Save and load it. saving.stet describes the format. |
| `tree.join(other)` | Returns a new scan of both scans' points, on `tree`'s grid, or fails with a `JoinError`. |
| `tree.view(level)` | Looks at it on one level, without a copy. Level 0 is the finest and the default, and each one up to `tree.grid.depth` doubles the cells' width. |
| `view.cast(start, direction)` | Returns the first occupied cell that a ray enters, and how far away it is. |
| `view.sight_line(start, end)` | Does the same between two points, including both. It's none if nothing is in the way. |
| `view.what_hides(eye, spot, margin)` | Returns the hit that hides a spot, such as one on a wall, or none if it's visible. |
| `view.is_clear(box)`, `view.obstacle(box)` | Say whether a box overlaps no occupied cell, or return one that it does. |
| `Crate.measured(length, width, height, heading)`, `Crate.from_edges(corner, edges)` | Make a crate, at any angle, or fail with a `CrateError`. |
| `view.crate_is_clear(crate, anchor)`, `view.crate_obstacle(crate, anchor)` | Answer for a standing crate as `is_clear` and `obstacle` do for a box. |
| `view.carry(crate, route)` | Returns a crate's first bump along a list of points, or none if it's clear all the way. |
| `view.cross_section(axis, at)` | Returns the squares that a plane at right angles to an axis cuts. |
| `view.each_cell(box, visit)` | Visits the occupied cells that a box overlaps. |
| `view.is_occupied(point)` | Says whether a point is in an occupied cell. |

**A cell or a box holds its low faces, but not its high ones.** So a box may touch an occupied cell and be clear.

### Which cells a ray enters
A ray goes from cell to cell through one face at a time, so it can't slip between two cells of a wall that meet only at an edge or a corner. Where it crosses an edge or a corner exactly, it crosses those two or three faces one after another, at the same distance:
1. those on axes along which it rises: x, then y, then z;
2. then those on axes along which it falls: z, then y, then x.

It enters each cell that this takes it through, and reports the first that's occupied, with the `entry` and `distance` of the edge or corner. It doesn't enter the other cells that it touches there. This is the same on every level, and at the grid's own faces.
- A ray begins in the cell that holds its start, and a sight line finishes in the cell that holds its end. The crossings that take it from one to the other count, even at the very start or end.
- A ray that runs along a face or an edge, without crossing it, is in the higher cell. So a line that skims the top of a floor is open.

### Whether a spot can be seen
A sight line to a spot on a wall always hits that wall, and often in a cell beside the spot's own. So ask `view.what_hides(eye, spot, margin)`. It returns that line's hit, unless the exact place where the line enters the cell is no further than `margin` from the spot along each of the three axes. Then, or if there's no hit, it returns none, and the spot is visible. A margin that isn't from 0 to 2^40 fails with `BadMargin`.

Cells can't say where the spot's own wall stops, so no margin suits every question.
- **A real obstacle within the margin is overlooked.**
- **A glancing look or a coarser view needs a wider margin,** or the spot is hidden by its own wall. Take a floor at a height of 5, with cells of 10. From (0, 0, 33), its spot (70, 56, 5) needs a margin of 13 on level 0, and 38 on level 1.

### Joining scans
`both = monday.join(tuesday)` gives just what one scan of both days' points on Monday's grid would have been, and changes neither. Either may be loaded, empty or itself joined. They have to be in the same coordinates and unit.

Tuesday's points are gone, and could have been anywhere in their cells. A join never drops one or guesses, so there are two ways for it to fail. Each holds Tuesday's cell, and prints as a sentence for the user.
- `outside_grid`: part of an occupied cell is outside Monday's grid.
- `across_cells`: an occupied cell is too large or is offset, and so lies across several of Monday's. It's only kept if each of those certainly held a point, from Monday or from a cell of Tuesday's that lies within it.

**To be sure that scans will join, make each grid with `Grid.lined_up`.** Give the second the same cell size as the first, or one that divides it, and the join can only fail with `outside_grid`. Grids from `Grid.covering` only line up if the second's lowest corner is also a whole number of its own cells from the first's, which it seldom is.

**To make room for a day that reaches outside the first grid,** join both days to an empty scan, on a lined-up grid that covers both days' corners.

```stet
import field/tomb_octree { Builder, Grid, Octree, Point }

fn scan(lowest: Point, highest: Point, points: [Point]) -> Octree {
  var builder = Builder(Grid.lined_up(lowest, highest, cell_size: 10))
  builder.add(points)
  builder.finish()
}

fn main() {
  monday = scan(Point(5, 5, 5), Point(45, 35, 35), [Point(5, 5, 5), Point(45, 35, 35)])
  niches = scan(Point(-1, 5, 5), Point(80, 5, 5), [Point(-1, 5, 5), Point(80, 5, 5)])

  // On each axis, take the lower of the days' lowest corners, and the higher of their highest.
  room = scan(Point(-1, 5, 5), Point(80, 35, 35), [])
  both = room.join(monday).join(niches)
  Console.print("{both.view().cell_count()} cells are occupied")  // 4
}
```

### Crates
A crate is a corner, as an offset from its anchor, and three edges from that corner. Each is a `Vector` of whole numbers up to 2^20 either side of zero. The edges may come in any order and needn't be at right angles, but have to span some volume.

`Crate.measured` takes three sizes from 1 to 1,000,000, and any heading but straight up or down. The length runs along the heading, the width is level, and the height is upward, at right angles to both. The anchor is the middle of the base. **It adds up to 5 units beyond each face,** and never takes any away. With a level heading the base and the top are exact, so it can stand on a floor. Nothing is rounded after that.

If the heading is exactly along x or y, either way, the crate is the smallest box with whole-number corners that holds the true one. So an even length or width is exact, and an odd one gains half a unit on each side.

- **Turning a crate between two routes isn't checked.** It slides straight from each point of a route to the next, at the angle that it was made with. It may be clear at two headings, and have no room to turn from one to the other.
- A crate overlaps a cell only if they share some volume. Sliding along a cell, grazing it or stopping against it is no bump, and pushing on from such a stop is one at 0 of the leg that pushes.
- A bump has its `leg`, numbered from 0, its `entry`, which is the exact fraction of that leg after which the crate overlaps its `cell`, and its `distance` along the route. Of cells that are bumped at once, it gives the first in the tree's order.
- `entry` has 128-bit numbers, unlike a ray's. Compare two with `is_less_than`, since multiplying them out can overflow.
- A crate that's blocked at the start bumps its obstacle there, at 0 of leg 0, even if the route has only one point. An empty route is clear, and a repeated point makes a leg that still has its number.

## Size and speed
The finest cells are bits in their parents' bytes, and only those bytes are saved. Three indexes are worked out from them when a tree is finished or loaded. Together they add about 13% for a scan of walls.
- Running counts of bits find a child in constant time.
- A coarse map of the empty space lets a ray cross a room in about three steps.
- The gaps between each large cube's faces and its cells clear a box that's close to a floor or a wall.

These are for a tripod scan of a rough chamber, 12 by 7 by 4 m, with 171 million points, on four cores of a shared Xeon whose times vary by a third. To repeat them, build bench/chamber.stet as you would the demo, and run it. The whole run peaks at 150 MB.

| | Cells of 5 mm | Cells of 2 mm |
|-|-|-|
| Occupied cells | 27 million | 118 million |
| The tree, saved and in memory | 7.5 and 8.6 MB | 54 and 61 MB |
| Adding a point | 2.2 ns | 4 ns |
| Loading | 6 ms | 50 ms |
| A ray, on level 0 and on level 3 | 350 and 170 ns | 720 and 220 ns |
| A sight line | 85 ns | 80 ns |
| A box of 0.3 to 2 m | 210 ns | 250 ns |
| A section, on level 0 and on level 3 | 110 and 7 µs | 300 and 22 µs |

- **Building and loading use several cores,** and each question uses one. Adding points takes about twice as long on one core.
- **Add points in the order that they were scanned.** In a random order each takes 60 to 90 ns, and the builder needs about 100 MB more. Points that are far apart cost the most: 20 million of them, scattered over the largest grid, take 200 ns each and make a tree of 16 bytes each.
- **Keep a direction's numbers to a few million.** Larger ones give the same answers, but take a plainer search that's about three times slower. So do the coarsest views.
- **Joining even one cell to a large scan takes seconds,** because a join builds the whole tree again. With cells of 2 mm, that's 3 to 4 s for this chamber, even if the join is refused.
- **A plan through a flat floor can take far more memory than the tree,** because it has a square for every cell of the floor. For a floor of 12 by 7 m with cells of 1 mm, it peaks at 1.6 GB, where the tree takes 32 MB. A coarser view has about a quarter as many squares for each level.
- Joining two scans of this chamber takes about a second with cells of 5 mm, which test/joined_chamber.stet prints, and 6 to 8 s with cells of 2 mm. A cell that lies across several adds about 40 ns for each of them.
- A box takes longer the more wall there is within a few cells of its faces.
- So does a crate. With cells of 5 mm, carrying a case of 2000 by 600 by 900 mm for 10 m, 50 mm from a slanting wall, takes about 5 ms, or 25 ms if it also slides on the floor. Each leg is a search of its own, so the same way in steps of 10 mm takes about 110 ms. test/slanting_chamber.stet prints these times.
- To see the times for joins and crates, build their scripts with `stet build`. `stet test --scripts` runs them as development builds, which can be over four times slower. test/slanting_chamber_built.sh holds an ordinary build to 500 ms for each route, including the one in short steps.

## Changing the package
ARCHITECTURE.md is a map of the code and its tests, and NOTES.md has the rules that must always hold.
