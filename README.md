# dunes
This Stet package builds ripples and dunes by wind, for desert scenery and classroom models. You give it
a map of sand, rock, fences and plants, a schedule of winds, and a random number generator. It lets the
wind blow, and tells you how high the ground is, where the ridges run, how far they have moved, and how
much sand each fence has trapped. You can change the fences, sand, plants and winds while it runs.

The rules for the sand are proved. None appears or vanishes, the wind never lifts what's sheltered, the
rock never moves, and no sand rests on too steep a slope. So is the way that a fence's sand is counted.
That the dunes look and move like real ones, and that their ridges are found and followed, is only tested.
[What's proved](#whats-proved) and [What's only tested](#whats-only-tested) have the full lists.

## Words that this page uses
- The map is a grid of square **cells**, and distances are counted in them.
- A **slab** is the unit of sand. It's one cell wide and, in the default settings, a third as thick.
  Heights and depths are counted in slabs.
- A **shadow** is the still air downwind of high ground or a fence. Its top slopes down with distance,
  and sand that's under it is **sheltered**.
- A fence's **lee** is the part of its shadow in which sand counts as trapped by that fence.
- A **crest** is the line along the top of a ridge. Its **migration** is how far it has moved since the
  last report.
- A **crescent** is a curved dune that forms where sand is scarce. Its **horns** are the two tapering arms
  that point downwind.
- A **survey** is the settings that say what counts as a crest.

## Growing your first dunes
Make a project, and add this package to it:

    stet new my_desert tool empty
    cd my_desert
    stet add PATH/TO/THIS/FOLDER local/dunes

Put this in src/main.stet. It blows a level sheet of sand into dunes, and then reports on them three times.

```stet
import random
import local/dunes { Cell, Desert, Fence, Terrain, Wind }

fn main() {
  terrain = Terrain {
    width: 120,
    height: 60,
    sand: List.filled(120 * 60, 3),
    fences: [Fence { from: Cell { x: 60, y: 20 }, to: Cell { x: 60, y: 40 }, height: 6 }],
  }

  // It blows east for 40 steps and southeast for 10, and then starts again.
  winds = [Wind { toward: 90, steps: 40 }, Wind { toward: 135, steps: 10 }]
  var desert = Desert.new(terrain, winds, random.new(7))
  desert.run(300)

  for _ in 0..3 {
    desert.run(10)
    report = desert.report()
    Console.print("step {report.steps}: the fence holds {report.trapped[0]} slabs")
    for crest in report.crests {
      moved = crest.migration else continue  // A new crest hasn't moved yet.
      Console.print("  crest {crest.id} moved {moved.distance().to_fixed(1)} cells")
    }
  }
}
```

Then `stet run` prints this. The first report lists no movement, since there's none before it to compare with.

```text
step 310: the fence holds 464 slabs
step 320: the fence holds 462 slabs
  crest 1 moved 2.5 cells
  crest 3 moved 2.5 cells
  crest 2 moved 2.2 cells
  crest 4 moved 2.4 cells
step 330: the fence holds 442 slabs
  crest 1 moved 2.5 cells
  crest 3 moved 2.5 cells
  crest 2 moved 2.3 cells
  crest 4 moved 2.4 cells
```

To see some dunes, run the demo from this package's folder. It prints two reports on a scene, and draws the
scene with its crests. The scenes are `ripples`, `ridges`, `crescents`, `two_winds` and `beach`.

    stet build demo/main.stet -o tmp/demo
    tmp/demo crescents tmp/crescents.svg

## The model
The package follows Werner's slab model (1995). Each layer of the map is a list that runs row by row from
the northwest corner. Four things happen in each step:
1. Ground and fences cast shadows downwind. A cell whose surface is under one is sheltered.
2. Each exposed cell may lose its top slab, by the wind's strength and the cell's plant cover.
3. Each slab hops downwind until it lands: always in shelter, often on sand, and less often on rock.
4. Sand slumps until none of it is on a slope that's steeper than the limit.

Short hops on deep sand make ripples, which merge into ridges. A thin sheet breaks into crescents.

| Type | Its fields, with their defaults |
|-|-|
| `Terrain` | `width`, `height`, `sand`, `bedrock` (level), `plant_cover` (none, in percent), `fences`, `edges` (`:wrap`, or `:open` to let sand blow away) |
| `Wind` | `toward` (degrees clockwise from north), `steps` (1), `strength` (50%), `hop` (3 cells), `supply` (0 new slabs a step) |
| `Settings` | `slope_limit` (2 slabs a cell), `shadow_slope` (80 hundredths of a slab a cell), `landing_on_sand` (60%), `landing_on_rock` (40%) |
| `Survey` | `min_relief` (1.5 slabs), `min_length` (6 cells), `smoothing` (3 passes), `max_shift` (12 cells) |

| Call | What it does |
|-|-|
| `Desert.new(terrain, winds, rng, settings)` | Sets up a desert, or fails with a `Problem`. The settings are optional. |
| `step()`, `run(steps)` | Lets the wind blow. |
| `report(survey)` | Returns the heights, the crests, the trapped sand and the totals. The survey is optional. |
| `heights()`, `sand()`, `bedrock()`, `plant_cover()`, `shelter()` | Return one layer. |
| `trapped()`, `supplied()`, `blown_away()`, `wind()` | Return the counts, and the next step's wind. |

## Changing a desert
Make a change between steps, or before the first. It takes effect at once, and takes no step. Only
tipping and clearing move sand or use random numbers, and crests are matched across a change as usual.

| Call | What it does | It fails with |
|-|-|-|
| `put_up_fence(fence)` | Puts up a fence on the ground as it is now. Returns its number, which is its place in the counts and is never reused. | `:fence_off_map` |
| `take_down_fence(number)` | Takes one down. It keeps its place, with a count of 0. | `:no_such_fence` |
| `tip_sand(area, slabs)` | Adds 1 to 10,000 slabs to each cell of a `Rectangle`. They count as supplied, and slump at once. | `:rectangle_off_map` |
| `clear_sand(area)` | Takes away all the sand that's on a `Rectangle`, and returns how many slabs that was. They come off the number supplied. | `:rectangle_off_map` |
| `set_plant_cover(area, percent)` | Replaces the cover on a `Rectangle`. | `:rectangle_off_map` |
| `replace_schedule(winds)` | Starts a new schedule from its beginning, even if it's the same as the old one. | `:no_wind` |

A `Rectangle` is any two opposite corner cells, both included, and never wraps. A change that fails
changes nothing. This program builds a fence on a drift:

```stet
import random
import local/dunes { Cell, Desert, Fence, Rectangle, Terrain, Wind }

fn main() {
  beach = Terrain { width: 60, height: 20, sand: List.filled(60 * 20, 0), edges: :open }
  var desert = Desert.new(beach, [Wind { toward: 90, supply: 10 }], random.new(7))

  // Let a fence fill.
  fence = Fence { from: Cell { x: 20, y: 0 }, to: Cell { x: 20, y: 19 }, height: 4 }
  first = desert.put_up_fence(fence)
  desert.run(300)

  // Put another on its drift. Its height is above the sand that's there now.
  on_drift = Fence { from: Cell { x: 21, y: 0 }, to: Cell { x: 21, y: 19 }, height: 4 }
  second = desert.put_up_fence(on_drift)
  desert.run(300)

  // Plant the dune, and turn the wind around.
  desert.set_plant_cover(Rectangle { from: Cell { x: 18, y: 0 }, to: Cell { x: 30, y: 19 } }, 100)
  desert.replace_schedule([Wind { toward: 270 }])
  desert.run(100)

  trapped = desert.trapped()
  Console.print("the old fence holds {trapped[first]} slabs, and the new one {trapped[second]}")
}
```

It prints:

```text
the old fence holds 180 slabs, and the new one 416
```

**A road that's cleared through deep sand doesn't stay bare.** Any face that's left steeper than the
slope limit slumps at once, and what slides onto the road stays there and isn't in the number returned.
For a bare road, call `clear_sand` until it returns 0, and add up the numbers. Fences keep their tops
and their lees, so a fence's count falls when sand that it held is cleared.

## What a fence traps
A fence's count is the sand that lies in its lees now, however it got there, so it can go down as well as up.

A fence gets its lee for a bearing the first time that it stands while the schedule has a wind that way,
whether or not that has blown yet. A calm, which is a wind with no strength and no supply, gives it none.
The lee is the fence's shadow on the ground of that moment, and stays until the fence comes down.

A lee covers the slabs that are above that ground and under that shadow. **It leaves out any slab whose top
is below the shadow that the bare rock alone casts** for that bearing, though another bearing's lee may
cover it.

Each covered slab counts for the highest shadow among the lees that cover it, or on a tie for the lowest
number. So an old fence keeps the sand beneath a newer one, and may gain when another comes down.

## Crests
A ridge of sand gets one crest along its top, whichever way it runs or bends, and a ring gets a loop.
A crescent's crest runs from horn to horn, and its migration is the whole dune's movement. The lines
depend only on the ground and the survey. `min_length` is measured along the crest.

**A level top may be 24 cells broad, and one of 30 or more is a plain, which has no crest.** That's
because the smoothed sand has to fall by `min_relief` on both sides of a crest, without staying within
half a slab of one height for more than 12 cells on the way.

**Where ridges fork or cross, the first crest to get there has the junction, and the others stop
short of it.** Crests are traced from the highest peak down, so a ridge that's clearly the higher
runs straight through. Between equal ridges, the first crest may leave by any arm, or end there. Each
remaining arm gets a crest of its own.

Each crest has an id, which it keeps from one report to the next. It's matched with the nearest
crest in the last report, so **report before any crest has moved halfway to the next**, or it may take
its neighbor's id. Every 10 steps suits the defaults.
A crest wavers by a tenth or two of a cell, so a migration that small says little about direction.

**A crest keeps an id only if it runs beside the old line, within 45° of parallel, for a third of the
longer one's length.** A third of the shorter is enough if it has moved 2 cells or less. Otherwise it
gets a new id and no migration, which is better than a false one.

## Limits
### Sand and wind
- **Don't expect a thin wall to stop sand.** A slab only meets the cells where its hops come down, so it
  hops over a narrow drift, or a thin wall of rock however high.
- **Keep the supply within what the wind can carry,** or it piles up at the upwind edge without end. If
  `on_map` never levels off on an open map, lower it. On a bare map of 60 by 20, a supply of 20 leaves 860
  slabs after 2,000 steps of the default wind, and one of 50 leaves 99,537.
- **Expect a smooth hillside to shelter itself in a slanting wind,** even if it's gentler than the shadow
  that way. Rock that drops a slab a cell to the east is all sheltered in a wind toward 135°.

### Fences
- **If you mean to clear a fence's site, do it before the fence goes up.** A fence whose ground was
  cleared counts only the sand above the old ground, so it may seem to hold less than it does.
- **Expect a lee to stop where its shadow first met the ground.** Sand beyond that isn't counted, even if
  what stopped it was a heap that has since blown away.

### Crests
- **Read crests with care on uneven rock.** A crest is a ridge of the surface, so rock can make one or
  hide one. A ridge of rock gets a crest under an even 2 slabs of sand. A ridge of sand gets none if it
  lies across rock that's as steep as its sides.
- **Let dunes grow before you trust their migration.** Young ones can get a false migration, even with a
  report every 10 steps. In a sheet's first 100 steps, 29 of 7,800 were over 2 cells upwind. A heap of 32
  that wasn't yet a crescent, with a hop of 1, was said to move up to 4.4 cells sideways.
- **Expect some new ids where ridges split or merge.** One that moves over 2 cells as it does gets a new
  id, unless a third of the longer line is in common. In a steady wind, about 9 in 10 crests of 50 points
  or more are matched.
- **Don't follow a dune with four arms by its id.** It gets a new one when its crest takes the other two
  arms, in about 1 report in 7. If the crest keeps one arm, it's matched, and may be said to move a few
  cells.
- **Doubt a large migration beside a crest that has just ended.** A crest may take the id of a parallel
  neighbor of about its own length.

### Crescents
In the default survey, a lone grown crescent that's at least 10 slabs high always has a crest while its
horns are on the map, however steep its sand. In a steady wind, it keeps its id and is never said to move
upwind. That's for a `slope_limit` of up to 4, for reports between which it has clearly moved, and for
crescents whose two horns are their longest arms. Below, "a heap of 20" is the cone, 20 slabs high, that a
crescent was grown from.

A crescent may lose its id or be said to move the wrong way unless you do as follows:
- **Keep `slope_limit` to 4 or less.** Trouble is rare at 6. At 8, a crescent becomes an arrowhead, whose
  horns aren't its longest arms, and is said to move upwind in about 1 report in 7. A spike of very steep
  sand that's only a few cells across has no horns, and may be too short for a crest.
- **Keep hops short, or heaps large.** A hop of 5 makes an arrowhead of a heap of 15, and a hop of 8 makes
  one of a heap of 20 to 28.
- **Keep the smoothing, and a `min_relief` of 1 or more.** Otherwise single slabs pull crests about. With
  no smoothing, a crescent loses its id in about 1 report in 10.
- **Leave several steps between reports.** With a report on every step, a large crescent is said to move
  upwind in about 1 in 500.
- **Start with enough sand.** A heap of 12 wears down to under 10 slabs in the default wind.
- **Stop measuring it once its horns leave over an open edge.**
- **Skip the report after a clearing that cuts it into pieces, or cuts its horns off.** The shift in its
  crest counts as migration.

One that keeps its id can still be drawn or measured badly:
- **Expect a crest to miss a horn now and then.** In a strong wind with long hops, it may take the upwind
  flank instead. At a strength of 100 and a hop of 5, that's 1 report in 7 for a heap of 18, and 1 in 100
  for 21 or more. It also happens in steep sand, and rarely to a short horn.
- **Take a direction from several reports.** If one horn is short, the migration may be measured square to
  the crest, and be 40° off the wind. That's about 1 run in 6,000.
- **Take the longest crest as the dune's.** A patch of sand that has come away from a horn gets a second,
  short one. For a heap of 32, that's about 1 report in 17, or 1 in 4 with a hop of 1 or a strength of
  100.

## Speed
On one core, a step takes about 5 ms on 256 by 256 cells of deep sand, 80 ms on 1,024 by 1,024, and
1 s on 4,096 by 4,096. A report takes one to three times as long, and longer on rough sand
with little or no smoothing.

`Desert.new` is slow if much sand has far to slump, since it slides a cell at a time. Ten slabs on a
hillside that's too steep to hold them take 3 s on 256 by 256, and 20 s on 512 by 512. It also follows
each fence's shadow to its end, so give a fence its real height: one of 2 billion slabs across a
wrapping map of 1,024 by 1,024 takes 40 s.

Most changes take less time than a step. These can take longer:
- Tipping is slow if much sand has far to slump. On 10 by 10 cells of a large map, 10,000 slabs each
  take 1 s, and on 40 by 40 they take 40 s.
- Clearing is slow in very deep sand, since the sides slump. A road of 10 by 1,024 cells takes 0.3 s in
  sand that's 100 slabs deep, and 9 s in 1,000. A pit of 40 by 40 in 10,000 takes 40 s.
- Laying out lees takes about a fifth of a step for each bearing, or a third on uneven rock, plus the
  time to follow the shadows. On 1,024 by 1,024, giving 1,000 fences of 100 cells their lees for all 360
  bearings takes 30 s. On rough rock, each further fence then takes up to 0.7 s.
- Taking down a fence lays out again the lees that were laid out along with its own, since it may have
  hidden them. That takes about as long as it did the first time.

## What's proved
Stet's prover has checked these for every possible input. They hold for every call that returns.

**Sand and rock**
- The slabs on the map plus those blown away equal those supplied, which are the starting sand plus
  each step's supply and what's tipped, less what's cleared. None blows away from a wrapping map.
- The bedrock is what you gave, and never changes. A reported height is the bedrock plus a depth of
  sand that's never negative.
- At the start and after each step or change, no cell with sand on it stands higher above any of its
  eight neighbors than the slope limit allows.
- Slumping only moves sand to a neighbor, down a face that's too steep, and by no more than the
  excess. A new desert's sand lies where you gave it apart from such slides, and exactly there if
  none was too steep. Which of several steep faces gives way is only tested.
- The wind takes at most one slab from a cell in a step, and a calm moves no sand.
- Slumping ends, and so do `Desert.new`, `step`, `run`, `tip_sand` and `clear_sand`.
- `Desert.new` fails only for an empty schedule, a layer of the wrong size or with a number out of
  range, or a fence that's off the map, and always does for those.

**Shelter and fences**
- The wind never lifts a slab from a cell that `shelter()` marked before the step. That marks exactly
  the cells that are under the shadow of ground or of a fence, however far upwind it is.
- A shadow falls at the slope that you set, except that the first cell it reaches counts as one cell
  away, even in a slanting wind. It goes from cell to cell along the axis that's nearest to the wind,
  and only steps aside the way the wind leans. How often it steps aside, and turning a bearing into a
  direction, are only tested.
- A fence stands on just the cells that its line passes through, and on one more at each corner that
  it crosses exactly, so a diagonal fence has no gaps. Its height is above the ground that it was put
  up on.
- A fence gets its lee for a bearing once: the first time that it stands while the schedule has a wind
  that way, other than a calm. The lee is its shadow on the ground of that moment.
- A lee covers just the slabs that are above that ground, under its shadow, and not below the bare rock's
  shadow for its bearing. So no fence is credited with a slab that the bare rock would shelter from the
  same wind.
- Each covered slab counts for the fence with the highest lee that covers it, or on a tie for the lowest
  number. No other slab counts. So none is credited twice, no count is negative, and together the
  counts are never more than the sand on the map.

**Changes**
- A change fails just for a fence or rectangle that's partly off the map, an empty schedule, or a fence
  number that isn't standing. It says which, and changes nothing. That a rectangle on the map is never
  refused is only tested.
- No change takes a step or alters what the next report is matched with, and only tipping and clearing
  move sand or use random numbers.
- Putting up a fence, setting the cover or replacing the schedule alters no fence's count. A new fence
  gets the next number, and a count of 0.
- A fence that's taken down casts no shadow, and has a count of 0. The others stand as they did, and
  keep their lees, even where its lee was over theirs.
- Tipping adds its slabs to just the rectangle's cells, and they then only move by slumping. Setting the
  cover changes just those cells. A new schedule starts from its beginning.
- Clearing takes all the sand that's on the rectangle's cells and no other, and what's left then only
  moves by slumping. The number returned is exactly what lay there, what the map has lost and what comes
  off the number supplied. None counts as blown away, and the fences, cover and schedule stay as they were.
- Clearing a rectangle that has no sand on it changes nothing, not even the random numbers to come.

**Reports**
- The same inputs and random numbers give the same desert, however you cut the run up and whatever
  reports you ask for. Past reports make no difference to what a change does, either. A report
  changes nothing but what the next one is matched with.
- No two crests in a report share an id. The ended ids are exactly those that the last report had and
  this one hasn't, and none of them ever comes back or ends again.
- A crest has a migration just if its id was in the last report. The migration's `steps` is the number
  of steps since that report.
- Two deserts with the same size, edges, bedrock and sand give the same crest lines for the same
  survey, whatever their winds.
- If a report has the same heights and survey as the one before it, it has the same crests, with the
  same ids and points. Each has a migration of 0, and none has ended.

## What's only tested
These have been tried on examples and on generated inputs, so an untried case could still go wrong.
- Slabs are lifted and land with the chances that you set, hops follow the wind, plants hold and catch their
  share, and the winds take their turns as scheduled.
- Ripples form, grow and move downwind.
- A dune gets a crest, crests lie only along ridges and never amid a plain, and forks follow the rule above.
  On ground that has changed, the right crest gets each id, and its migration is how far it moved. Those are
  tried on made-up ridges and plains, and on grown dunes.
- A lone crescent has one crest from horn to horn, keeps its id and is never said to move upwind, and dunes
  that don't touch keep separate crests. The tests grow crescents from heaps of many sizes, in winds from all
  sides and of several strengths and hops, with the default survey every 10 steps. They look for a crest in
  steep sand at every step, with slope limits of up to 8. [Limits](#limits) says where this falls short.
- `report` and the changes other than tipping and clearing always end, and no valid input makes a call panic.
  Those are tried on small, rough maps, and at the ends of the ranges.

## What's checked at run time
The ranges of single numbers, such as a bearing from 0 to 359 or the 1 to 10,000 slabs that are
tipped, are in their types, and a number outside one panics.

## Working on the package
Before a change lands, `stet prove --thorough` and `stet test --thorough --scripts` have to pass. NOTES.md has
the rules that must always hold, and the finer ones that this page leaves out.

| Where | What's there |
|-|-|
| dunes.stet | It has every call that a user makes. |
| model/ | It moves the sand, casts the shadows and counts what the fences trap. |
| survey/ | It traces the crests, starting from tracing.stet, and matches them, starting from tracking.stet. |
| proved.stet | It has the claims that are about several calls. |
| specs/ and proofs/ folders | They define the terms that claims use, and hold the lemmas. None of that ever runs. |
| tests/ | It tests whole deserts, with a file for each subject and the shared helpers in tests/helpers/. A module's own tests are beside it. |
| test/ | Its scripts run the demo, and the programs on this page. |
