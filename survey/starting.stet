// Chooses which way a crest sets out from a peak. That depends on the shape of the top that it's
// on.

import vectors { vec2 }
import ./judging
import ./sections { Landscape, Section, half_left, half_right }
import ./steering
import ./territory { Territory }
import ./transects { Vector }

// Returns the sections to set out from, best first.
pub fn best_starts(edit land: Landscape, territory: Territory, peak: Section) -> List<Section> {
  if not territory.is_free(peak.center) { return [] }

  cuts = cuts_through(edit land, peak)
  narrowest = cuts.first() else return []
  if not may_start(land, territory, narrowest) { return [] }

  match shape_of_top(land, cuts) {
    :long => [narrowest]
    :round => copy ways_off_top(edit land, territory, peak, cuts).first_items(1)
    :sharp => ways_off_top(edit land, territory, peak, cuts)
  }
}

fn may_start(land: Landscape, territory: Territory, start: Section) -> Bool {
  territory.is_free(start.center) and judging.stands_out(land, start)
}

const headings = [vec2(0.0, 1.0), vec2(1.0, 0.0), half_right, -half_left]

// Cuts through a peak along the axes and the diagonals. Returns the sections found, narrowest
// first.
fn cuts_through(edit land: Landscape, peak: Section) -> List<Section> {
  var cuts = List<Section>()
  reach = min(2.0 * peak.width, judging.widest_cap(land))
  for heading in headings {
    cuts.push(land.cut(peak.center, heading, reach) else continue)
  }

  cuts.sort_by(cut => cut.width)
  cuts
}

type Top =
  | long   // It's a ridge's, whose narrowest cut is the one that's square to it.
  | round  // It's like a crescent's, where only the horns show which way the crest runs.
  | sharp  // It's round, and so steep that even the best way may only lead down the flanks.

// A top is round if every cut is under this many times as wide as the narrowest.
const round_top_ratio = 2.5

fn shape_of_top(land: Landscape, cuts: [Section]) -> Top {
  narrowest = cuts[0]
  is_round = cuts.count(cut => cut.width < round_top_ratio * narrowest.width) == headings.size
  if not is_round { :long } else if judging.is_sharp(land, narrowest) { :sharp } else { :round }
}

// Returns the starts on a round or sharp top. The way from horn to horn comes before the cuts.
fn ways_off_top(
  edit land: Landscape,
  territory: Territory,
  peak: Section,
  take cuts: List<Section>,
) -> List<Section> {
  if cut_between_horns(edit land, peak.center, cuts[0]) is some(best) { cuts.insert(0, best) }
  cuts.retain(start => may_start(land, territory, start))
  cuts
}

// This is none if the cut is so much wider than the narrowest that it lies along an arm of a fork.
fn cut_between_horns(edit land: Landscape, peak: Vector, narrowest: Section) -> Section? {
  too_wide = 2.0 * narrowest.width
  cut = try land.cut(peak, try steering.heading_through(land, narrowest), too_wide)
  if cut.width < too_wide { cut } else { none }
}
