# Reviews

## 2027-01-08, at ad11df6, after joining was added
**No bug found.** All of this was tried through built callers that aren't committed.
- 900,000 calls on 6,000 random scans matched a separate model in exact fractions. They covered saved bytes, chains of joins and their refusals, rays, sight lines, boxes, sections, and standing and carried crates, with their order, ties and distances. The grids had every depth and cells of up to 2^39, and many were at the ends of the coordinates.
- 600 scans of up to a million points were split into overlapping parts, and each joined back into the same bytes. Three million rounds of rays and boxes on them gave no panic, missed no point, and hit the same cell when a direction was scaled up.
- 300,000 measured crates, including needles and nearly upright ones, reached at most 4.02 units beyond a face.
- A saved scan was refused when it was cut at any byte, had any one bit flipped, was added to or came twice.
- The 12 m chamber with 5 mm cells joined in 0.7 to 1.6 s, and took 10 s to take in a scan with 1 mm cells. A bump among 21 million tied cells took 2 s. Sliding a case for 10 m on a flat floor of 2 mm cells took 0.3 s as one leg, and 13 s as a thousand.
- slow/user_claims.sh passes.

### For the owner to decide
README.md or NOTES.md names each of these gaps, and the program does as they say. They could still hurt a user. *Monday* is a scan of (5, 5, 5) and (45, 35, 35), on the grid from (0, 0, 0) to (79, 79, 79) with cells of 10.
1. **Two days whose grids don't line up usually can't be joined, and by then their points are gone.** A scan of (27, 21, 21), on a grid from (21, 20, 20) with cells of 10, can't be joined to Monday, nor Monday to it. The whole chamber is refused too if its second grid starts 1 mm away, or has cells of 2 or 10 mm where the first has 5. README.md's example makes a grid from the scan's own corners, so a user who copies it each day will meet this. Should there be a join that adds bulk, as NOTES.md asks?
2. **A niche outside the first grid gets the whole join refused.** Monday won't take a scan of (80, 5, 5). Joining both to an empty scan on a larger grid works, but the user has to work out that grid. Should a call do it?
3. **A place that was never scanned is called clear.** Monday calls the box from (100, 0, 0) to (200, 50, 50) clear, though it's wholly outside the grid, and crates are treated alike. So a mistake in units or coordinates reads as "it fits". Should such a question be refused?
4. **Turning a crate isn't checked.** With a point at (2600, 2600, 100) and cells of 10, a crate of 2000 by 200 by 200 at (2000, 2000, 0) is clear when it heads along x or along y, and blocked halfway between. Should there be a call for a turn?
5. **Cells that are too fine leave pinholes, with no warning.** Take a wall at x = 40, with points 10 apart and cells of 5. The sight line from (0, 37, 37) to (79, 37, 37) is open on level 0, and blocked on level 1. Is README.md's advice on cell sizes enough?

### What's called proved
README.md said that every `while` and `loop` is proved to end. The one in joining.stet's `add_under` isn't: a scratch copy with an endless `continue` in it still passed `stet prove`. The real loop does end, so only the sentence was wrong.
