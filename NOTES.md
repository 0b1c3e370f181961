# Notes

## Open questions about the spec
- **Does rule 10 cover reports between which the dune has hardly moved?** Taken as no. A crest
  wavers by a tenth or two of a cell. With a report on every step, a crescent from a heap of 24 or 32 is
  said to move upwind in about 1 report in 500. The alternative is to measure the dune's sand, not its crest.
- **Which dunes count as grown crescents?** Taken as those whose horns are on the map, and are clearly
  their longest arms. The alternative is to follow a dune by its sand, or to let the wind choose its
  horns, which rule 9 forbids. These may lose their id, or be said to move upwind:
  - one that has worn down to under 10 slabs, as a heap of 12 does in the default wind (1 report in 70)
  - an arrowhead, which a hop of 5 makes of a heap of 15 (1 report in 4 to 35), and a hop of 8 makes
    of a heap of 20 to 28 (1 in 80 to 250)
  - one whose horns have left over an open edge (about 1 run in 12, in its last reports).
- **Must every report of a crescent have both horns?** Taken as nearly every one. In a strong wind
  with long hops, the upwind flank can be as long as a horn, and the crest may take it, as at a fork. At
  a strength of 100 and a hop of 5, that's 1 report in 7 for a heap of 18, and 1 in 100 for 21 or more.
- **Is a crescent with one short horn measured as a crescent?** Taken as no, if its crest then bends
  too little. Its migration is square to the crest, and may be 40° off the wind. A heap of 15, toward
  337° with seed 65, does that at step 170. It's about 1 run in 6,000, and `stet test --for` can draw
  one. The alternative is to measure the slide of straighter crests too, which is mostly noise.
- **Does rule 10 cover any survey?** Taken as no. A crescent loses its id in about 1 report in 10 with
  a `smoothing` of 0, and 1 in 30 with a `min_relief` of 0.1. The alternative is to refuse such surveys.
- **Is a patch of sand that has come away from a horn a dune?** Taken as yes, if it meets the survey.
  So a lone crescent's report has a second, short crest about 1 time in 70 for a heap of 24, and 1 in
  17 for 32, or 1 in 4 with a hop of 1 or a strength of 100. The crescent keeps its id. The alternative
  is to drop thin crests near a larger dune, and real small dunes with them.
- **Should a fence count sand beyond a heap that has since blown away?** Taken as no: its lee stops
  where its shadow met the first ground. The alternative is a lee that only rock can stop.
- **Should a smooth hillside shelter itself in a slanting wind?** Taken as yes. A shadow falls by one
  cell's slope to the next cell, even a diagonal one, so that a single slab can start a ripple. So rock
  that drops a slab a cell to the east is all sheltered in a wind toward 135°, though it's gentler than
  the shadow that way. The alternative is the true distance, which would change every slanting run.
- **May `Desert.new` be slow on sand that's far too steep?** Taken as yes, and README.md gives times.
  The alternative is to slide sand many cells at once, which would change a seed's heights.

## Rules that must always hold
1. No sand appears or vanishes: the slabs on the map plus those blown away equal those supplied.
2. The wind never lifts a sheltered slab.
3. Bedrock never moves, and nothing digs below it.
4. After each step, no loose slab rests on a slope steeper than the limit.
5. The same inputs and random numbers give the same desert, however often I ask for a report.
6. No slab is credited to two fences.
7. No two crests in a report share an id, and an id that has ended never comes back.
8. If no height has changed since the last report, one with the same survey has the same crests, ids
   and points. None has moved, none is new and none has ended.
9. The same ground and survey give the same crest lines, whatever the wind schedule.
10. A lone grown crescent in a steady wind is followed under one id, and is never said to move
    upwind.

## Other rules that a user would notice
- What's supplied is the sand that the map starts with, and what the wind brings in.
- A slab is sheltered if it's in shadow at the start of the step, since all of a step's slabs leave
  the ground together. A sheltered slab may still slump.
- A fence traps the sand that lies in its lee now, above the ground that it was put up on. That isn't
  a running count, so it can go down.
- Sand that's given too steep slumps when the desert is made, before the fences go up.
- The slope limit is measured over true distance: a diagonal drop may be √2 times it, rounded down.
- Sand never slumps over an open edge. Only the wind takes it off the map.
- A slab only meets the cells where its hops come down, so it can hop over a wall or a narrow drift.
- Slabs slump back through a fence, so a tall fence's drift doesn't fill to its top.
- A fence covers each cell that the line between the middles of its end cells passes through. Where
  that runs exactly through a corner, it also covers one of the two cells that it only touches.
- A fence's top stays where it was put up. A buried fence gives no shelter, but keeps its count.
- A slab is trapped if its top is below the fence's shadow, so a fence of height 1 traps none.
- A fence has a lee for every wind in the schedule but a calm, whether or not it has blown yet.
- Where two lees overlap, the higher shadow gets the sand, or on a tie the fence that's listed first.
- Plants never grow, die or get buried, and they don't hold up a steep face.
- A wind's supply comes in along the upwind edges, even on a wrapping map.
- Ridges lean toward the grid's axes, by up to about 15° in a wind that's between an axis and a
  diagonal.
- No crest is drawn across a ridge, and no stretch of ridge is given twice.
- A crest runs on for about two cells down a ridge's steep end, and that counts toward its length, as
  does half a cell at each end. So a round heap may get a short crest, in no particular direction.
- A crest that spans the whole width or height of the map is long enough, whatever `min_length` is.
- A steep end that stays much narrower than a cone would is a horn, and the crest runs to its tip.
- A crest goes on from a horn's tip to a thin patch of sand that begins within about 8 cells, if there's
  sand all the way. Thin is under twice `min_relief` deep, and the patch has to end within 20 cells.
- A crest stops at bare rock, so dunes that don't touch keep separate crests. A ridge that's only a
  cell or two wide is the exception, since its crest may cut across a bare cell.
- A ridge that slopes steeply all along its length has no crest, unless that's the rock's slope.
- Where equal ridges cross, the junction may get a short crest of its own.
- A corner that's sharper than a right angle may be taken for a fork.
- When a crest splits, or two merge, the id stays with the part that has the most length in common.
  A match needs a third of the shorter line in common.
- Migration is measured square to the crest's overall direction, so it leaves out any slide along it.
  A crest that bends through more than about 110°, as a crescent does, has its whole movement measured.
- `max_shift` is measured square to the crest.
- A report is matched with the one just before it, so a report with another survey may end ids.
- A limit on a report's time is for grown dunes and the default survey.
