# Reviews
Bugs 1 to 4 have since been fixed, and so has the gap in which a fence is credited with the rock's sand.

## 2027-01-09, at 84b8c88
I found two bugs, both in the crests. Settings, winds and the survey have their defaults unless given.

### Bugs
**1. A tall, grown crescent in steep sand sometimes has no crest at all, and so loses its id.**
- Input: an open map of 116 by 116, on level rock. Cell (x, y) has
  `max(22 - isqrt((x - 38)² + (y - 80)²), 0)` slabs. Use `Wind { toward: 40 }`, `random.new(2)` and
  `Settings { slope_limit: 4, shadow_slope: 160 }`, and report at steps 320, 330 and 340. That's the
  `steep` shape of tests/any_crescent.tests, with another bearing and seed.
- Right answer: one crest from horn to horn, with the same id in all three reports, by rule 10 of
  NOTES.md. The dune is alone, over 30 slabs high, and moves a cell between reports. Its two horns are
  well inside the map and are its longest arms, so none of README.md's limits applies.
- What it did: step 320 has crest 1, of 57 points. Step 330 has **no crests**, and says that 1 has
  ended. Step 340 has a new crest 2, of 58 points, with no migration.
- How often: with every fifth bearing and seeds 0 to 3, and reports every 10 steps, 7 of 288 runs had
  an empty report between steps 300 and 360. Others are toward 155° with seed 3 at step 350, and toward
  190° with seed 0 at step 360, placed by `scene_for`. With a heap of 28, a `slope_limit` of 6 and a
  `shadow_slope` of 240, it's 65 of 288 runs between steps 500 and 700. I never saw it at the default
  settings, in 19,000 reports on lone crescents and 4,500 sightings of tall dunes in fields.

**2. A hole in a level sheet of sand puts crests on the level sand, far from the hole.**
- Input: a wrapping map of 120 by 60 that's 3 slabs deep, with seed 7. Clear from (10, 10) to (19, 19),
  and report without taking a step.
- Right answer: no crests. There's a plain with one hole in it and no ridge, and README.md says that
  crests lie along the ridges. The sand does fall on both sides, as `min_relief` asks, but only into
  that same hole, by going around the map.
- What it did: it gave two crests, from (75.0, 12.5) to (74.9, 18.5) and from (10.5, 44.9) to
  (18.5, 44.8). Every cell within 20 of either is exactly 3 high. On an open map, one hole gives none,
  but a second from (100, 10) to (109, 19) gives a crest at x = 60, which is 40 cells from both.

### Gaps for the owner to decide
README.md or NOTES.md allows each of these, but they could hurt a user.
- **A road's number depends on how it's cleared.** On an open map of 60 by 20 that's 10 deep, clearing
  x from 28 to 31 tells 800, and leaves the road about 4 deep. Clearing until it tells 0, as README.md
  advises, adds up to 1,600. Either could mislead someone who judges fences by it.
- **A fence whose ground was cleared seems to hold less, though it holds more.** On that map, put a
  fence of height 4 across x = 20, clear everything, and blow east for 1,000 steps with a supply of 10.
  If the map began bare, the fence counts 160, with 272 slabs at x from 18 to 32. If it began 5 deep,
  it counts 87, with 1,152 there.
- **A wall doesn't stop sand.** All 1,200 slabs upwind of a rock wall that's 1,000 high and a cell thick
  ended up beyond it. Someone who walls a road to compare that with a fence would be misled.
- **A heap that isn't yet a crescent can be said to move sideways by cells.** Take a heap of 32 at
  (97, 70) on an open map of 136 by 136, with `Wind { toward: 275, hop: 1 }` and seed 3. From step 230 to
  240 its sand moves 0.3 west, and its crest is said to move 2.4 west and 3.7 south. README.md only
  warns of a tenth or two of a cell, and nothing in a report says that a crescent isn't grown.
- **A crescent can be cut in two at its nose,** as at a fork. A heap of 24 at (57, 89) on an open map of
  120 by 120, with a wind toward 5°, seed 2, a `slope_limit` of 3 and a `shadow_slope` of 120, has a
  crest for each horn at step 350.
- **A gentle hillside shelters itself in a slanting wind.** With rock that drops a slab a cell to the
  east and a wind toward 135°, 3,481 of 3,600 cells are sheltered.

### What else I tried
I read the code, and called it from a program that isn't committed. These showed nothing more:
- 12,000 random runs with changes and surveys, on maps from 1 by 1 to 60 by 60, with rock at both ends
  of its range. None panicked or hung, and no crest point was off the map.
- Straight ridges of seven shapes and four bearings, and grown dune fields, moved by a known amount.
- Crescents from heaps of up to 80, across a wrapping edge, on sloping rock, under plants, and with
  other hops, strengths and landing chances.
- A tall square of tipped sand, which spreads evenly.
- Times on 4,096 by 4,096, on one row of 4 million cells, with very long shadows, and for 500 fences put
  up one at a time. None was far from what README.md says.

## 2027-01-09, a second look, at a16a514
I looked where the review above didn't, and found two more bugs, both in the migration. Its own two are
still open. Settings, winds and the survey have their defaults unless given.

### Bugs
**3. A dune that stands still in winds from four sides is said to move up to 10 cells in one step.**
- Input: a wrapping map of 128 by 128, on level rock. Cell (x, y) has
  `max(28 - isqrt((x - 64)² + (y - 64)²), 0)` slabs. The winds are toward 0°, 90°, 180° and 270°, for 10
  steps each, with `random.new(39)`. That grows a pyramid with four arms. Report at steps 312 and 313.
- Right answer: a migration near 0, or none if the crest is on other arms than before. The top is 33 high
  at (66, 63) both times, no height changes by more than 2, and the sand's center moves 0.1 west.
  README.md lets a crest leave a junction by any arm, but none of its limits allows a false migration here.
- What it did: crest 1 runs from (50, 45) to (85, 89), and then along the other diagonal, from (42, 85)
  to (88, 48). It keeps its id, and is said to have moved **9.6 east and 2.7 south**.
- How often: with seeds 0 to 39, and reports every 10 steps from 300 to 800, 25 of the 40 runs had a
  migration of over 4 cells (41 of 2,000 reports), though the sand's center never moved more than 1.3.
  Seed 3 at step 450 is one. With a heap of 20, it's 36 of the 40 runs.

**4. A long ridge in a steady wind takes the id of a stub beside it, and is said to move 10 cells upwind.**
- Input: a wrapping map of 160 by 120 that's 10 slabs deep, with `Wind { toward: 200 }` and
  `random.new(1)`. Report at steps 260 and 270, and look at the crest from (128, 49) to (101, 110).
- Right answer: about 2 cells south, which is the shift that best fits the sand around it. All 141 of its
  points are within 3 cells of the old crest 1, which has split at a fork. By NOTES.md the longer part
  keeps that id, so a new id with no migration would be right too.
- What it did: it gave the ridge id 6, which belonged to a crest of 7 points from (130, 68) to (135, 67),
  on a side arm. It's said to have moved **4.2 east and 8.9 north**. The other three crests move 1.7 to
  2.9 south.
- How often: it's rare. Over steps 100 to 600 on sheets of 3 and 10, crests of 50 points or more were said
  to move over 2 cells upwind in 2 of 320 runs. The other is 3 deep, toward 135°, with seed 35, at step 160.

### Gaps for the owner to decide
- **A fence is credited with sand that would lie there without it.** Take an open, bare map of 60 by 20,
  whose rock is 10 high for x under 20, and blow east for 1,000 steps with a supply of 10 and seed 7. A
  fence of height 1 across x = 19 counts 1,260, but it only raises the sand at x from 19 to 34 from 1,443
  to 1,660. A fence of height 4 there on level rock counts 161. That follows README.md's rule for lees,
  but NOTES.md's "a fence of height 1 traps none" is only true on level ground.
- **A dune with four arms keeps losing its id.** In bug 3's runs, it has only new crests in 178 of 2,000
  reports, or 237 with a heap of 40. Its crest hops between arms, and the other arms often have none.
  README.md's limits on ids only speak of crescents.
- **A large supply piles up at the upwind edge without end.** On an open, bare map of 60 by 20, blowing east
  for 2,000 steps with seed 7, a supply of 20 leaves 860 slabs. One of 50 leaves 99,537 of its 100,000,
  in a ramp that's 139 deep at the edge and has no crest. Nothing says how much a wind can carry.
- **A ridge of rock gets a crest under an even 2 slabs of sand,** though there's no dune. And a ridge of
  sand that's 12 deep, with sides of a slab a cell, gets none when it lies across rock that's as steep.
- **Young ripples can be said to move upwind,** even with a report every 10 steps, as README.md advises. In
  a sheet's first 100 steps, 1 migration in 100 is over 2 cells upwind, and the worst was 12.5.

### What else I tried
I read the code, and called it from a program that isn't committed. These showed nothing more:
- Dune fields in seven schedules, from steady to four-sided, for 2,500 steps. No crest crossed itself or
  another. Lone heaps in reversing and two-sided winds kept a matched crest, also with a `min_relief` of
  4 or 8.
- Maps that are 1 to 8 cells across, either way, and whether sand gathers at a wrapping edge.
- The same ground mirrored, turned, shifted around a wrapping map, or raised by 2 billion.
- Made-up ripples that are 4 to 40 cells apart, wavy ridges moved by a known amount, and single slabs
  tipped between reports.
- Fences square to winds from 90° to 135°, drawn from either end, and 30,000 put up and taken down.
- Report times on 1,024 by 1,024, for hills, a dome and a spiral, with surveys from fine to coarse.
- The demo's five scenes, and README.md's two programs from a project that added the package.
