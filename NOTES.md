# Notes

## Open questions about the spec
None.

## Rules that must always hold
1. Every scanned point is in an occupied cell, and no other cell is occupied. A point that can't be kept is refused, and never dropped. That goes for a joined scan too, whose points are those of both scans, so no join adds bulk.
2. A box, or a crate that's standing or carried, is called clear exactly when it never shares any volume with an occupied cell. A crate is clear everywhere before its bump, and once it's made, rounding never changes an answer.
3. A crate made from measurements holds the whole true box, and with a heading along x or y it adds at most half a unit beyond any face.
4. A ray reports the first occupied cell that it enters, so it never misses a scanned point that lies on it, and rounding never changes the answer. It goes from cell to cell through one face at a time, in the order that README.md gives.
5. A sight line is open from A to B exactly when it's open from B to A. It's blocked if every way between them, going from cell to cell through faces, meets an occupied cell, whatever their numbers are.
6. A spot is called visible exactly when the line to it enters no occupied cell before it comes within the margin.
7. A cross-section shows all of the occupied cells that its plane cuts, and no others.
8. A coarser view may add bulk, but it never loses anything that was scanned. It never stops a ray or a crate later than a finer one does, and it hides every spot that a finer one hides.
9. The tree takes one byte for each occupied cube that's divided, with no links. Whatever speeds up a search is worked out from those bytes, is never saved, and changes no answer. Building the tree takes memory for the occupied cells, and not for the points.
10. A saved scan loads as it was, and a damaged one is refused.
11. Joining changes neither of the two scans. Joining a scan to itself, or joining the same scan a second time, adds nothing.
12. If two scans have lined-up grids, and the second's cell size divides the first's, their join is only ever refused for a cell outside the first grid.

## Other rules
- A grid is refused as `out_of_range` if its whole cube doesn't fit within the coordinates, even if the scan does. That includes a lined-up grid whose rounded corner is below them.
- A box's sides are parallel to the axes, and it can't be flat.
- A ray that starts in an occupied cell hits it at a distance of 0.
- The `entry` of a hit or a bump is an exact fraction, but not in its lowest terms. Its `distance` is a float, which is worked out after the cell is chosen.
- A plane that lies between two layers of cells cuts the higher one, and a plane outside the grid cuts nothing.
- The cells of a section or a box come in the tree's order, and not by rows. A box's obstacle is the first of them.
- Only the second scan's occupied cells can get a join refused, so an empty scan can be joined whatever its grid is. A refusal names the first cell, in the second scan's order, that can't be kept.
