// Follows a ridge both ways from a peak, and draws its crest.

import vectors { vec2 }
import ../model/grid { Grid }
import ./judging
import ./sections { Landscape, Section, half_left, half_right }
import ./steering
import ./territory { Territory }
import ./transects { Line, Point, each_place, shortest_way, to_point }
import ./walking

pub type Follower { grid: Grid, land: Landscape, territory: Territory }

pub fn Follower.new(take land: Landscape) -> Follower {
  grid = land.surface.grid
  Follower { grid, land, territory: Territory.new(grid) }
}

// Returns the crest through a peak, unless that's taken, or isn't on a ridge that's long enough.
pub fn Follower.follow(edit self, peak: Section, is_long_enough: fn(Line) -> Bool) -> Line? {
  @territory.keep()
  for start in @best_starts(peak) {
    // A start that has led nowhere mustn't be in the next one's way.
    @territory.give_back()

    line = @line_from(start)
    if is_long_enough(line) { return line }
  }

  none
}

fn Follower.line_from(edit self, start: Section) -> Line {
  number = @territory.take(start, start.center)
  ahead = walking.walk(edit @land, edit @territory, start, number)
  if ahead.is_loop {
    return @line_through([start] + ahead.sections, is_loop: true)
  }

  behind = walking.walk(edit @land, edit @territory, start.reversed(), number)
  @line_through(behind.sections.reversed() + [start] + ahead.sections, is_loop: false)
}

// Fills any gaps, so that the points are all about a cell apart.
fn Follower.line_through(self, sections: [Section], is_loop: Bool) -> Line {
  var points = List<Point>()
  for at, section in sections {
    next = sections.get(at + 1) else if is_loop { sections[0] } else { section }
    way = shortest_way(section.center, next.center, @grid)
    each_place(section.center, way, place => points.push(to_point(place, @grid)))
  }

  Line { points, is_loop }
}

const headings = [vec2(0.0, 1.0), vec2(1.0, 0.0), half_right, -half_left]

// Returns the sections to set out from, best first. A ridge is narrowest on the one that's square
// to it.
fn Follower.best_starts(edit self, peak: Section) -> List<Section> {
  if not @territory.is_free(peak.center) { return [] }

  var starts = List<Section>()
  reach = min(2.0 * peak.width, judging.widest_cap(@land))
  for heading in headings {
    starts.push(@land.cut(peak.center, heading, reach) else continue)
  }

  starts.sort_by(start => start.width)
  narrowest = starts.first() else return []
  if not @may_start(narrowest) { return [] }

  // A crescent's top is round, however sharp it is, and only its horns show which way it runs.
  is_round = starts.count(start => start.width < 2.5 * narrowest.width) == headings.size
  if not is_round { return [narrowest] }

  // That way comes first, unless its cut is so much wider that it lies along an arm of a fork.
  if steering.heading_through(@land, narrowest) is some(heading)
      and @land.cut(peak.center, heading, 2.0 * narrowest.width) is some(start)
      and start.width < 2.0 * narrowest.width {
    starts.insert(0, start)
  }

  // From a sharp top, even the best way may only lead down the flanks, so the others are kept.
  starts.retain(start => @may_start(start))
  if not judging.is_sharp(@land, narrowest) { starts.truncate(1) }
  starts
}

fn Follower.may_start(self, start: Section) -> Bool {
  @territory.is_free(start.center) and judging.stands_out(@land, start)
}
