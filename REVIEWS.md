# Reviews
The owner has since settled gaps 1, 6 and 9, with `Grid.lined_up`, `view.what_hides` and crates that aren't padded along x or y. The others stay as they are.

## 2027-01-08, at ad11df6, after joining was added
**No bug found.** All of this was tried through built callers that aren't committed.
- 900,000 calls on 6,000 random scans matched a separate model in exact fractions. They covered saved bytes, chains of joins and their refusals, rays, sight lines, boxes, sections, and standing and carried crates, with their order, ties and distances. The grids had every depth and cells of up to 2^39, and many were at the ends of the coordinates.
- 600 scans of up to a million points were split into overlapping parts, and each joined back into the same bytes. Three million rounds of rays and boxes on them gave no panic, missed no point, and hit the same cell when a direction was scaled up.
- 300,000 measured crates, including needles and nearly upright ones, reached at most 4.02 units beyond a face.
- A saved scan was refused when it was cut at any byte, had any one bit flipped, was added to or came twice.
- The 12 m chamber with 5 mm cells joined in 0.7 to 1.6 s, and took 10 s to take in a scan with 1 mm cells. A bump among 21 million tied cells took 2 s. Sliding a case for 10 m on a flat floor of 2 mm cells took 0.3 s as one leg, and 13 s as a thousand.
- slow/user_claims.sh passes.

### For the owner to decide
README.md or NOTES.md names each of these gaps, and the program does as they say. They could still hurt a user. *Monday* is a scan of (5, 5, 5) and (45, 35, 35), on the grid from (0, 0, 0) to (79, 79, 79) with cells of 10.
1. **Two days whose grids don't line up usually can't be joined, and by then their points are gone.** A scan of (27, 21, 21), on a grid from (21, 20, 20) with cells of 10, can't be joined to Monday, nor Monday to it. The whole chamber is refused too if its second grid starts 1 mm away, or has cells of 2 or 10 mm where the first has 5. README.md's example makes a grid from the scan's own corners, so a user who copies it each day will meet this. Should there be a join that adds bulk, as NOTES.md asks?
2. **A niche outside the first grid gets the whole join refused.** Monday won't take a scan of (80, 5, 5). Joining both to an empty scan on a larger grid works, but the user has to work out that grid. Should a call do it?
3. **A place that was never scanned is called clear.** Monday calls the box from (100, 0, 0) to (200, 50, 50) clear, though it's wholly outside the grid, and crates are treated alike. So a mistake in units or coordinates reads as "it fits". Should such a question be refused?
4. **Turning a crate isn't checked.** With a point at (2600, 2600, 100) and cells of 10, a crate of 2000 by 200 by 200 at (2000, 2000, 0) is clear when it heads along x or along y, and blocked halfway between. Should there be a call for a turn?
5. **Cells that are too fine leave pinholes, with no warning.** Take a wall at x = 40, with points 10 apart and cells of 5. The sight line from (0, 37, 37) to (79, 37, 37) is open on level 0, and blocked on level 1. Is README.md's advice on cell sizes enough?

### What's called proved
README.md said that every `while` and `loop` is proved to end. The one in joining.stet's `add_under` isn't: a scratch copy with an endless `continue` in it still passed `stet prove`. The real loop does end, so only the sentence was wrong.

## 2027-01-08, at 022b46b, looking where the review above didn't
**No bug found.** All of this was tried in a scratch copy, or in a program that added the package as a user would.
- **Other builds.** The chamber's benchmark gave the same bytes and answers without AVX-512, with `--dev`, with `--min`, and on one and three cores. The 84 tests in tests/ passed as JavaScript and as Wasm. `stet release` passed for the package and for README.md's example. ARM, Mac and Windows weren't tried, as their runtimes aren't installed.
- **Building.** 17 million points saved as the same bytes in five orders, each in six batch sizes from one point to all of them. They did so too with 233 refused batches among the good ones. Thirty copies of that builder, finished along the way, each equaled a fresh scan.
- **Several at once.** Eight scans built at once, and 20,000 carries put to one view at once, matched those done in turn. Twenty builds that were stopped partway didn't harm the next.
- **Files that the package didn't write.** Of 40,000 with a right checksum, some had wild headers or broken trees, and were refused. The 26,601 that loaded saved and joined back to themselves, and their boxes and sections matched their cells. Nothing panicked, nor did the largest and smallest Int as a level, a plane, a cell size, a direction or a crate's numbers.
- **Awkward scans.** Stray points 2 km from the chamber made its rays 4 times slower, and 5 million scattered points outside it made a box over its floor take 6 µs. The slowest of 1,200 carries, of crates up to 9 m long, took 54 ms. 200 million points in a random order took 18 s and 143 MB.
- **Two costs that may surprise.** Joining just one cell to the chamber with 2 mm cells takes 4 s, even if it's refused. A plan through a flat floor of 12 by 7 m with 1 mm cells peaks at 1.6 GB, where the tree takes 32 MB.

### For the owner to decide
These add to the five above, which still stand. README.md or NOTES.md names each, and the program does as they say.

6. **A spot on a wall that's in plain view is often reported as hidden.** NOTES.md says to use `hit.cell.contains(end)` for a sight line that ends on a wall, but a slanting line often enters the next cell of that wall first. Take a flat wall at x = 5003, with points 5 apart, on README.md's grid. The line from (1000, 2000, 1500) to (5003, 2010, 1500) hits the cell (5000, 2000, 1500), which doesn't hold its end. That happens for 44% of the wall. In the chamber with 10 mm cells, it happens for 80% of the lines from the scanner's own station to points that it scanned from there. Should there be a call that allows some distance at the end, or should the advice change?
7. **Scans in different units join without a warning,** since a scan doesn't record its unit. A pillar scanned in centimeters at (300, 200, 150), with cells of 1, joins that wall's scan in millimeters. A box around the pillar's true place, (3000, 2000, 1500), is then clear. Should a scan carry its unit? That would change the saved format.
8. **An empty route is clear.** `carry` returns none for `[]`, even for a crate as large as Monday's whole grid. So a route that a caller failed to fill in reads as "it gets through". Should it be refused?
9. **A measured crate's padding is in the scan's unit, however large that is.** In a scan in centimeters, a crate measured 76 wide and heading along x can't pass a gap of 80, as it's made 81 wide. That errs on the safe side, and `Crate.from_edges` is exact. Should a heading along an axis be padded less?
