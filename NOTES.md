# Notes

## Open questions about the spec
None.

## Rules that must always hold
1. Every point that I scanned is in an occupied cell, and no other cell is occupied. A point that can't be kept is refused, and never dropped. That goes for a joined scan too, whose points are those of both scans.
2. A box is called clear exactly when it overlaps no occupied cell.
3. A ray reports the first occupied cell that it enters, and rounding never changes the answer. It goes from cell to cell through one face at a time, in the order that README.md gives.
4. A coarser view may add bulk, but it never loses anything that was scanned.
5. A cross-section shows all of the occupied cells that its plane cuts, and no others.
6. The tree takes one byte for each occupied cube that's divided, with no links. Whatever speeds up a search is worked out from those bytes, is never saved, and changes no answer. Building the tree takes memory for the occupied cells, and not for the points.
7. A saved scan loads as it was, and a damaged one is refused.
8. If every way from one point to another, going from cell to cell through faces, meets an occupied cell, then the sight line between them is blocked, whatever their numbers are.
9. A sight line is open from A to B exactly when it's open from B to A.
10. A ray never misses a scanned point that lies on it, and a coarser view never stops it later than a finer one does.
11. A crate, standing or carried, is called clear exactly when it never shares any volume with an occupied cell, and it's clear everywhere before its bump. Once it's made, rounding never changes an answer.
12. A coarser view never stops a crate later than a finer one does.
13. A crate made from measurements holds the whole true box, and with a heading along x or y it adds at most half a unit beyond any face.
14. Joining changes neither of the two scans.
15. Joining a scan to itself, or joining the same scan a second time, adds nothing.
16. A spot is called visible exactly when the line to it enters no occupied cell before it comes within the margin. A spot that's hidden on one level is hidden on every coarser one.
17. If two scans have lined-up grids, and the second's cell size divides the first's, their join is only ever refused for a cell outside the first grid. No join adds bulk.

## Other rules
- Space that was never scanned is clear, both inside the rock and outside the grid.
- A grid is a cube that starts at the scan's lowest corner, rounded down if it's lined up, and is 4, 8, 16 or more cells on a side. It takes any point in that cube, even one past the `highest` that it was made for. It's refused if the whole cube doesn't fit within the coordinates, even if the scan does.
- A lined-up grid whose rounded corner is below the coordinates is refused as `out_of_range`, like one that reaches above them.
- A box's sides are parallel to the axes, and it can't be flat.
- A ray that starts in an occupied cell hits that cell, at a distance of 0. A sight line that ends in one is blocked by it.
- A hit's `entry` is an exact fraction, not in its lowest terms. Its `distance` is a float, which is worked out after the cell is chosen.
- A bump's fraction isn't in its lowest terms either, and its `distance` is worked out after the cell is chosen. That's measured along the route, and not straight from its start.
- A plane that lies between two layers of cells cuts the higher one, and a plane outside the grid cuts nothing.
- The cells of a section or a box come in the tree's order, and not by rows. A box's obstacle is the first of them.
- The same grid and occupied cells always save as the same bytes.
- Only the second scan's occupied cells can get a join refused, so an empty scan can be joined whatever its grid is.
- A refused join names the first cell, in the second scan's order, that can't be kept.
