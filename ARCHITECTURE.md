# A map of the code
Start with tomb_octree.stet. It's the only module that a user can import, and each of its calls states its claims and then hands the work to one of the modules below. After that, read nodes.stet for the tree's bytes, and trees.stet for what the claims take them to mean.

The modules share one folder because many of their functions are `internal`, which only reaches a folder and those below it. A function with a `proved require` has to be, or every user's program would prove the whole package again.

## What everything uses
| File | What's in it |
|-|-|
| geometry.stet, vectors.stet | Points, directions, boxes and the steps between them. |
| fractions.stet | The exact times of a hit and a bump. |
| grid.stet, paths.stet | The grid and its cells, and a cell's path from the root. |
| nodes.stet | The tree's bytes, and the counts that stand in for links. |
| bricks.stet, divisors.stet | Quick arithmetic on 64 cells at once, and quick division. |

## Building a tree
collecting.stet runs the first three steps, and then lays the blocks out as a tree.

| Step | Files |
|-|-|
| Snap points to cells. | snapping.stet |
| Pack the cells into blocks. | patches.stet, blocks.stet |
| Merge those into the blocks so far. | pages.stet |
| Map the empty space, for rays. | airspace.stet, clearings.stet |
| Measure the gaps at each node's faces, for boxes. | setbacks.stet |
| Save and load. | saving.stet |
| Join two scans. | joining.stet, cursors.stet |

## Answering a question
Where there are two searches, they give the same answers, and the quick one's tests compare them.

| Question | Its types | The plain search | The quick search |
|-|-|-|-|
| A ray, a sight line or a hidden spot | sights.stet | rays.stet | marching.stet, with courses.stet and shadows.stet |
| A box | geometry.stet | regions.stet | clearance.stet |
| A cross-section | sections.stet | regions.stet, in tests | slicing.stet |
| A crate | crates.stet, with measuring.stet | carrying.stet, with sweeps.stet | |

## Stating and proving the claims
None of these is part of a user's program. Never merge one of their definitions with the code that it checks, since one slip would then change both.

| File | What it states |
|-|-|
| proved.stet | The harms that must never happen, using only the calls that a user has. |
| cubes.stet, bits.stet, arrows.stet | The terms for cubes, for counts of bits, and for exact vectors and fractions. |
| trees.stet, rows.stet | What a tree's bytes mean, once it's finished and while it's being built. |
| timetables.stet | What it is for a ray to enter a cell first. |
| volumes.stet | What it is for a crate to overlap a cell. |
| proofs/ | Each module's lemmas, mostly under the module's own name. views.stet is for tomb_octree.stet, and ways.stet is more for timetables.stet. separation.stet and meeting.stet are for crates. |
| proofs/found/ | The long searches that `stet prove` has saved. A function can have several, and users don't get them. |

In the code itself, a `ProofOnly` parameter is only there for the claims, and isn't compiled. `stet doc FILE --code` prints a file without its proofs.

## Tests
| Where | What's there | How it's run |
|-|-|-|
| NAME.tests, beside NAME.stet | Tests of that module's insides. They share the scans in scans.tests. | `stet test` |
| tests/ | Tests of the calls that a user has. | `stet test` |
| test/ | Scripts for what only a built program shows, such as large scans, time, memory and README.md's examples. | `stet test --scripts` |
| slow/ | A script that proves a user's own claims, which takes minutes. | `sh slow/user_claims.sh` |
| bench/ | The benchmark behind README.md's timings, whose chamber the scripts use too. | `stet build bench/chamber.stet` |

.ci/run runs the proofs and the first three. It doesn't run slow/, so run that after changing a proof: a lemma can pass here and fail in a user's program.

In tests/, plain.tests, plain_rays.tests and plain_crates.tests are the slow model, and ratios.tests has its exact fractions. fixtures.tests has the fixed scans, scenes.tests has the random ones, and answers.tests compares the package's answers with what's expected.

## Words
| Word | What it means |
|-|-|
| box, crate | A box is a `Cuboid`, whose sides are parallel to the axes. A crate can stand at any angle. |
| cell, cube, node | A cell is on a view's level, and a cube is on any. A node is an occupied cube that's divided, and has a byte. |
| brick, block | A brick is 4 cells on a side, in one word. A block is the builder's 16 cells on a side. |
| range | Any box of whole cells. |
| layer | A slab that's one cell thick. |
| segment | A run of the tree's words that has one running count of bits. |
| margin | The distance that a user allows in `what_hides`. |
| setback | How far a node's occupied cells stay back from one of its faces. |
| span | The time that a ray takes to cross a cell. |
| mirror | The axes along which a ray or a leg falls, as the bits of an octant. |
