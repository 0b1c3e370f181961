# Notes

## Open questions about the spec
- **What counts as trapped by a fence?** Taken as the sand that lies in the fence's lee now, above the
  ground that the fence was put up on. It isn't a running count, so it can go down.
- **When is a slab sheltered?** Taken as at the start of the step, since all of a step's slabs leave
  the ground together. A sheltered slab may still slump.
- **What is supplied?** Taken as the sand that the map starts with, and what the wind brings in.

## Rules that must always hold
1. No sand appears or vanishes: the slabs on the map plus those blown away equal those supplied.
2. The wind never lifts a sheltered slab.
3. Bedrock never moves, and nothing digs below it.
4. After each step, no loose slab rests on a slope steeper than the limit.
5. The same inputs and random numbers give the same desert, however often I ask for a report.
6. No slab is credited to two fences.
7. No two crests in a report share an id, and an id that has ended never comes back.
