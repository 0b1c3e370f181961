# Notes

## Open questions about the spec
None.

## Rules that must always hold
Each holds after every change to a desert, as well as after every step.
1. No sand appears or vanishes: the slabs on the map plus those blown away equal those supplied.
2. The wind never lifts a sheltered slab.
3. Bedrock never moves, and nothing digs below it.
4. After each step or change, no loose slab rests on a slope steeper than the limit.
5. The same inputs and random numbers, with the same changes at the same steps, give the same desert,
   however often I ask for a report.
6. No slab is credited to two fences.
7. No two crests in a report share an id, and an id that has ended never comes back.
8. If no height has changed since the last report, one with the same survey has the same crests, ids
   and points. None has moved, none is new and none has ended.
9. The same ground and survey give the same crest lines, whatever the wind schedule.
10. A lone grown crescent in a steady wind is followed under one id, and is never said to move
    upwind. That's for the default survey, for a slope limit of up to 4, for reports between which the
    dune has clearly moved, and for crescents whose two horns are on the map and are their longest arms.
    In steeper sand it may lose its id or be said to move the wrong way, but rule 15 still holds.
11. Putting up a fence, setting the cover or replacing the schedule moves no slab and alters no
    fence's count. A new fence's count starts at 0.
12. A refused change changes nothing, now or in any later step.
13. The number that a clearing tells me is exactly the number of slabs that the map has lost.
14. Clearing a rectangle that has no sand on it changes nothing, now or in any later step.
15. A lone grown crescent that's at least 10 slabs high, with its horns on the map, always has a crest
    in the default survey.
16. A crest never lies in the middle of a level plain.
17. No fence is credited with a slab that the bare rock would shelter from the same wind.

## Other rules that a user would notice
- A change takes effect at once, and takes no step. Only tipping and clearing move sand or use random
  numbers.
- A rectangle is any two opposite corner cells, both included, and never wraps.
- A fence's number is its place in the counts, and is never reused. One that's taken down keeps its
  place, with a count of 0. One that's refused is named by the number that it would have had.
- A new schedule starts from its beginning, even if it's the same as the old one.
- What's supplied is the sand that the map starts with, what the wind brings in, and what's tipped,
  less what's cleared. Cleared slabs don't count as blown away.
- A clearing takes the sand that's on its rectangle at that moment, down to the rock, and no other. Any
  face that this leaves too steep then slumps, so sand may slide onto the rectangle.
- Fences keep their tops and lees across a clearing, so a count falls when sand that it held is cleared.
  Sand that's put back below the ground that a lee was laid out on isn't counted.
- A slab is sheltered if it's in shadow at the start of the step, since all of a step's slabs leave
  the ground together. A sheltered slab may still slump.
- A fence traps the sand that lies in its lees now, however it got there. That isn't a running count,
  so it can go down.
- Sand that's given too steep slumps when the desert is made, before the fences go up.
- Sand slides a cell at a time, so making a desert, tipping or clearing may be slow if it has far to
  slump.
- A shadow falls by one cell's slope to the next cell, even a diagonal one, so that a single slab can
  start a ripple. So a smooth hillside may shelter itself in a slanting wind.
- The slope limit is measured over true distance: a diagonal drop may be √2 times it, rounded down.
- Sand never slumps over an open edge. Only the wind takes it off the map.
- A slab only meets the cells where its hops come down, so it can hop over a wall or a narrow drift.
- Slabs slump back through a fence, so a tall fence's drift doesn't fill to its top.
- A fence covers each cell that the line between the middles of its end cells passes through. Where
  that runs exactly through a corner, it also covers one of the two cells that it only touches.
- A fence's height is above the ground as it is when it's put up, even where another fence stands.
- A fence's top stays where it was put up. A buried fence gives no shelter, but keeps its count.
- A slab is trapped if its top is below the fence's shadow, so a fence of height 1 traps none on level
  ground. Where the ground falls away behind it, it may trap some.
- A fence gets its lee for a bearing the first time that it stands while the schedule has a wind that
  way, other than a calm, whether or not that has blown yet. The lee stays until the fence comes down.
- A lee is laid out on the ground of that moment, and stops where its shadow meets that ground, even
  at a heap that later blows away. So a fence that's buried then never counts sand for that bearing.
- A lee covers the slabs on its cells that are above that ground and under its shadow, except those
  whose top is below the bare rock's shadow for its bearing. A top that's level with that is covered.
- A covered slab counts for the highest shadow among the lees that cover it, or on a tie for the lowest
  number. So an old fence keeps the sand beneath a newer one, and may gain when another comes down.
- Plants never grow, die or get buried, and they don't hold up a steep face.
- A wind's supply comes in along the upwind edges, even on a wrapping map.
- Ridges lean toward the grid's axes, by up to about 15° in a wind that's between an axis and a
  diagonal.
- No crest is drawn across a ridge, and no stretch of ridge is given twice.
- A crest runs on for about two cells down a ridge's steep end, and that counts toward its length, as
  does half a cell at each end. So a round heap may get a short crest, in no particular direction.
- A crest that spans the whole width or height of the map is long enough, whatever `min_length` is.
- A steep end that stays much narrower than a cone would is a horn, and the crest runs to its tip.
- A crest goes on from a horn's tip to a thin patch of sand that begins within about 8 cells, if there's
  sand all the way. Thin is under twice `min_relief` deep, and the patch has to end within 20 cells.
- A patch of sand that has come away from a horn is a dune, with its own crest, if it meets the survey.
- A crescent's crest has both horns in nearly every report. It may take an upwind flank that's as long
  as a horn, as at a fork.
- A crest stops at bare rock, so dunes that don't touch keep separate crests. A ridge that's only a
  cell or two wide is the exception, since its crest may cut across a bare cell.
- A ridge that slopes steeply all along its length has no crest, unless that's the rock's slope or it
  rises to a sharp summit.
- Where equal ridges cross, the junction may get a short crest of its own.
- A corner that's sharper than a right angle may be taken for a fork.
- When a crest splits, or two merge, the id stays with the part that has the most length in common.
- Migration is measured square to the crest's overall direction, so it leaves out any slide along it.
  A crest that bends through more than about 110°, as a crescent does, has its whole movement measured.
  A crescent with one short horn may bend less than that, and then isn't measured as a crescent.
- `max_shift` is measured square to the crest.
- A report is matched with the one just before it, even across a change, so a report with another
  survey may end ids. Where a clearing shifts a crest, that counts as migration, even upwind.
- A limit on a report's time is for grown dunes and the default survey.
