// Finds which way a ridge goes on, from the ground that's some way off.

import math { tau }
import vectors { vec2 }
import ./profile { Span }
import ./sections { Landscape, Section, half_left, half_right }
import ./transects { Vector }

// A ridge comes onto a top and leaves it at two peaks of a ring around it. Returns the heading from
// one to the other, or none if there aren't two. A crescent may have a spur on its upwind side,
// which near the top can be higher than a horn, or hide it. So the ring is widened to see which
// reach furthest, until two rings in a row have just two peaks.
pub fn heading_through(land: Landscape, top: Section) -> Vector? {
  var heading: Vector? = none, had_two = false
  for (scale, share) in [(1.0, 0.25), (1.5, 0.5), (2.0, 1.0), (3.0, 1.0)] {
    heights = List.filled_by(ring.cells, at => {
      lowest_along(land, top.center, toward_ring(F64(at) + 0.5) * (scale * top.outlook()))
    })

    // A wide ring may be off the dune, where low peaks are only scattered slabs.
    peaks = ring.peaks(heights, share * land.relief).sorted_by(peak => -peak.height)
    [first, second, ..] = peaks else break
    if had_two and peaks.size == 2 { break }
    had_two = peaks.size == 2

    chord = toward_ring(first.center) - toward_ring(second.center)
    heading = (if chord.dot(top.heading) < 0.0 { -chord } else { chord }).normalize()
  }

  heading
}

const ring = Span { cells: 16, wraps: true }

fn toward_ring(position: F64) -> Vector {
  angle = tau * position / F64(ring.cells)
  vec2(angle.cos(), angle.sin())
}

// The most that a heading leans in one step, in cells aside for each cell ahead.
const max_lean = 0.25

// Returns the heading for the next step. Where the sand falls away ahead, that leans to the side
// where it falls less, so that a crest goes along a horn and not down the flank beside it.
pub fn heading_after(land: Landscape, last: Section) -> Vector {
  ahead = last.heading * last.outlook()
  fall = last.height - land.surface.at(last.center + ahead)
  if fall < land.relief
      or land.depths.at(last.center) - land.depths.at(last.center + ahead) < land.relief {
    return last.heading
  }

  left = lowest_along(land, last.center, ahead.rotate(half_left))
  right = lowest_along(land, last.center, ahead.rotate(half_right))
  lean = ((right - left) / fall).clamp(-max_lean, max_lean)
  last.heading.rotate(vec2(1.0, lean).normalize_or_zero())
}

// Returns the height at the end of a way, or of any lower ground before that, so that another dune
// beyond a hollow isn't taken for more of this one.
fn lowest_along(land: Landscape, from: Vector, way: Vector) -> F64 {
  var lowest = land.surface.at(from + way)
  for share in [0.5, 0.75] { lowest = min(lowest, land.surface.at(from + way * share)) }
  lowest
}
