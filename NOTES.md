# Notes

## Rules that must always hold
Each holds after every change to a desert, as well as after every step.
1. No sand appears or vanishes. The slabs on the map plus those blown away equal those supplied, and the
   number that a clearing returns is exactly what the map has lost.
2. The wind never lifts a sheltered slab.
3. Bedrock never moves, and nothing digs below it.
4. No loose slab rests on a slope steeper than the limit.
5. The same inputs and random numbers, with the same changes at the same steps, give the same desert,
   however often a report is asked for.
6. A change that's refused, or a clearing of a rectangle that has no sand on it, changes nothing, now or
   in any later step.
7. Putting up a fence, setting the cover or replacing the schedule moves no slab and alters no
   fence's count. A new fence's count starts at 0.
8. No slab is credited to two fences, and no fence is credited with a slab that the bare rock would
   shelter from the same wind.
9. No two crests in a report share an id, and an id that has ended never comes back.
10. The same ground and survey give the same crest lines, whatever the wind schedule. If neither has
    changed since the last report, the crests keep their ids too, and none has moved, is new or has ended.
11. A crest never lies in the middle of a level plain.
12. In the default survey, a lone grown crescent with its horns on the map always has a crest if it's at
    least 10 slabs high, however steep its sand. In a steady wind, it's followed under one id and is never
    said to move upwind. That second part is for a slope limit of up to 4, for reports between which the
    dune has clearly moved, and for crescents whose two horns are their longest arms.

## Other rules that a user would notice
These are the ones that neither SPEC.md nor README.md gives.

### Sand and wind
- All of a step's slabs leave the ground together, so each meets the shelter that the step began with.
- A sheltered slab may still slump.
- Sand that's given too steep slumps when the desert is made, before the fences go up.
- The slope limit is measured over true distance: a diagonal drop may be √2 times it, rounded down.
- Sand never slumps over an open edge. Only the wind takes it off the map.
- A wind's supply comes in along the upwind edges, even on a wrapping map.
- Plants never grow, die or get buried, and they don't hold up a steep face.
- Ridges lean toward the grid's axes, by up to about 15° in a wind that's between an axis and a
  diagonal.

### Fences
- A fence that's refused is named by the number that it would have had.
- A fence's height is measured from the ground even where another fence stands, and its top stays where
  it was put up. A buried fence gives no shelter, but keeps its count.
- A fence that's buried when it gets its lee for a bearing never counts sand for that bearing.
- Slabs slump back through a fence, so a tall fence's drift doesn't fill to its top.
- A slab is only trapped if its top is below the fence's shadow, so a fence of height 1 traps none on
  level ground. Where the ground falls away behind it, it may trap some.

### Crest lines
- No crest is drawn across a ridge, and no stretch of ridge is given twice.
- A crest runs on for about two cells down a ridge's steep end, and that counts toward its length, as
  does half a cell at each end. So a round heap may get a short crest, in no particular direction.
- A crest that spans the whole width or height of the map is long enough, whatever `min_length` is.
- A steep end that stays much narrower than a cone would is a horn, and the crest runs to its tip.
- A crest goes on from a horn's tip to a thin patch of sand that begins within about 8 cells, if there's
  sand all the way. Thin is under twice `min_relief` deep, and the patch has to end within 20 cells.
  Any other patch gets a crest of its own, if it meets the survey.
- A crest stops at bare rock, so dunes that don't touch keep separate crests. A ridge that's only a
  cell or two wide is the exception, since its crest may cut across a bare cell.
- A ridge that slopes steeply all along its length has no crest, unless that's the rock's slope or it
  rises to a sharp summit.
- Where equal ridges cross, the junction may get a short crest of its own.
- A corner that's sharper than a right angle may be taken for a fork, and so may a crescent's upwind
  flank if it's as long as a horn.

### Ids and migration
- When a crest splits, or two merge, the id stays with the part that has the most length in common.
- Migration is measured square to the crest's overall direction, so it leaves out any slide along it.
  A crest that bends through more than about 110°, as a crescent does, has its whole movement measured.
- `max_shift` is measured square to the crest.
- A report with another survey than the last one's may end ids.
