# Notes

## Open questions about the spec
- **What counts as trapped by a fence?** Taken as the sand that lies in the fence's lee now, above the
  ground that the fence was put up on. It isn't a running count, so it can go down.
- **When is a slab sheltered?** Taken as at the start of the step, since all of a step's slabs leave
  the ground together. A sheltered slab may still slump.
- **What is supplied?** Taken as the sand that the map starts with, and what the wind brings in.

## Rules that must always hold
1. No sand appears or vanishes: the slabs on the map plus those blown away equal those supplied.
2. The wind never lifts a sheltered slab.
3. Bedrock never moves, and nothing digs below it.
4. After each step, no loose slab rests on a slope steeper than the limit.
5. The same inputs and random numbers give the same desert, however often I ask for a report.
6. No slab is credited to two fences.
7. No two crests in a report share an id, and an id that has ended never comes back.

## Other rules that a user would notice
- Sand that's given too steep slumps when the desert is made, before the fences go up.
- The slope limit is measured over true distance: a diagonal drop may be √2 times it, rounded down.
- Sand never slumps over an open edge. Only the wind takes it off the map.
- A slab only meets the cells where its hops come down, so it can hop over a wall or a narrow drift.
- Slabs slump back through a fence, so a tall fence's drift doesn't fill to its top.
- A fence's top stays where it was put up. A buried fence gives no shelter, but keeps its count.
- A slab is trapped if its top is below the fence's shadow, so a fence of height 1 traps none.
- A fence has a lee for every wind in the schedule but a calm, whether or not it has blown yet.
- Where two lees overlap, the higher shadow gets the sand, or on a tie the fence that's listed first.
- Plants never grow, die or get buried, and they don't hold up a steep face.
- A wind's supply comes in along the upwind edges, even on a wrapping map.
- Ridges lean toward the grid's axes, by up to about 15° in a wind that's between an axis and a
  diagonal.
- A report traces crests across rows or across columns, never both. A stretch of crest that lies
  within 22° of those lines is left out.
- When a crest splits, or two merge, the id stays with the part that has the most length in common.
  A match needs a third of the shorter line in common.
- Migration is measured square to the crest's overall direction, so it leaves out any slide along it.
