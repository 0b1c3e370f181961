// Steps along a ridge. Each step goes about a cell ahead, cuts a section across the way it's going,
// and moves over to that section's peak. It takes no notice of other crests.

import ./judging
import ./sections { Landscape, Section, half_left, half_right }
import ./steering
import ./transects { Vector }

// Returns the next section. A ridge that's one cell wide may turn by 45° at once.
pub fn step(edit land: Landscape, last: Section) -> Section? {
  straight_on = step_toward(edit land, last, last.heading)
  if straight_on is not none or last.is_broad() { return straight_on }
  step_toward(edit land, last, last.heading.rotate(half_right))
    else step_toward(edit land, last, last.heading.rotate(half_left))
}

// A peak that's further than half a cap from where a step was aimed is on another ridge. But
// however narrow the cap, the peak may stray by this many cells.
const narrow_ridge_stray = 2.5

fn step_toward(edit land: Landscape, last: Section, heading: Vector) -> Section? {
  ahead = last.center + heading / heading.max_abs_component()
  reach = last.width + 2.0
  found = try land.cut(ahead, heading, reach)

  // It turns half of the way that the peak has drawn it. On a broad top, turning moves the peak
  // too. Unless it's cut again, the next step would take that for a bend, and turn further.
  drawn = try (heading + try (found.center - last.center).normalize()).normalize()
  var next = Section { ..found, heading: drawn }

  // A cap that's suddenly much wider lies along another ridge, at a fork.
  if next.width < 1.5 * last.width { next.heading = steering.heading_after(land, next) }
  if next.heading.cross(heading).abs() * found.width > 0.5 {
    next = land.cut(found.center, next.heading, reach) else next
  }

  is_same_ridge = (next.center - ahead).length() <= max(last.width / 2.0, narrow_ridge_stray)
  if is_same_ridge and judging.stands_out(land, next) { next } else { none }
}

// Tries the steps after `first` without taking them, for as long as they go down.
pub fn leads_down_horn(edit land: Landscape, first: Section, top: Section) -> Bool {
  var last = first
  while not judging.is_horn(land, last, top) {
    next = step(edit land, last) else return false
    if next.height >= last.height { return false }
    last = next
  }

  true
}

// How many cells beyond a horn's tip its trail may begin, and for how many it may run.
const trail_gap = 8
const trail_length = 20

// A dune sheds a thin trail of sand from each horn, and a patch of that may stand out again beyond
// the tip. Returns the patch's first section, so that it doesn't get a crest of its own.
pub fn step_onto_trail(edit land: Landscape, start: Section, tip: Section) -> Section? {
  if judging.is_thin(land, start) or not judging.is_thin(land, tip) { return none }
  for heading in [tip.heading, tip.heading.rotate(half_left), tip.heading.rotate(half_right)] {
    for gap in 1..trail_gap {
      beyond = Section { ..tip, center: tip.center + heading * F64(gap) }
      if land.is_bare(beyond.center) { break }
      next = step_toward(edit land, beyond, heading) else continue
      if land.has_sand_between(tip.center, next.center) and peters_out(edit land, next) {
        return next
      }
    }
  }

  none
}

// A ridge that gets deeper, or runs on and on, is another dune and not a trail.
fn peters_out(edit land: Landscape, first: Section) -> Bool {
  var last = first
  for _ in 0..trail_length {
    if not judging.is_thin(land, last) { return false }
    last = step(edit land, last) else return true
  }

  false
}
