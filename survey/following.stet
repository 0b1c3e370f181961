// Follows a ridge both ways from a peak, and decides where its crest ends.

import vectors { vec2 }
import ../model/grid { Grid }
import ./judging
import ./sections { Landscape, Section, half_left, half_right }
import ./steering
import ./stepping
import ./territory { Territory }
import ./transects { Line, Point, cell_under, each_place, shortest_way, to_point }

pub type Follower { grid: Grid, land: Landscape, territory: Territory }

pub fn Follower.new(take land: Landscape) -> Follower {
  grid = land.surface.grid
  Follower { grid, land, territory: Territory.new(grid) }
}

// Returns the crest through a peak, unless that's taken, or isn't on a ridge that's long enough.
pub fn Follower.follow(edit self, peak: Section, is_long_enough: fn(Line) -> Bool) -> Line? {
  @territory.keep()
  for start in @best_starts(peak) {
    // A start that has led nowhere mustn't be in the next one's way.
    @territory.give_back()

    line = @line_from(start)
    if is_long_enough(line) { return line }
  }

  none
}

fn Follower.line_from(edit self, start: Section) -> Line {
  first = @territory.take(start, start.center)
  (ahead, is_loop) = @walk(start, first)
  behind = if is_loop { List<Section>() } else { @walk(start.reversed(), first).0 }
  @line_through(behind.reversed() + [start] + ahead, is_loop)
}

// Fills any gaps, so that the points are all about a cell apart.
fn Follower.line_through(self, sections: [Section], is_loop: Bool) -> Line {
  var points = List<Point>()
  for at, section in sections {
    next = sections.get(at + 1) else if is_loop { sections[0] } else { section }
    way = shortest_way(section.center, next.center, @grid)
    each_place(section.center, way, place => points.push(to_point(place, @grid)))
  }

  Line { points, is_loop }
}

const headings = [vec2(0.0, 1.0), vec2(1.0, 0.0), half_right, -half_left]

// Returns the sections to set out from, best first. A ridge is narrowest on the one that's square
// to it.
fn Follower.best_starts(edit self, peak: Section) -> List<Section> {
  if not @territory.is_free(peak.center) { return [] }

  var starts = List<Section>()
  reach = min(2.0 * peak.width, judging.widest_cap(@land))
  for heading in headings {
    starts.push(@land.cut(peak.center, heading, reach) else continue)
  }

  starts.sort_by(start => start.width)
  narrowest = starts.first() else return []
  if not @may_start(narrowest) { return [] }

  // A crescent's top is round, however sharp it is, and only its horns show which way it runs.
  is_round = starts.count(start => start.width < 2.5 * narrowest.width) == headings.size
  if not is_round { return [narrowest] }

  // That way comes first, unless its cut is so much wider that it lies along an arm of a fork.
  if steering.heading_through(@land, narrowest) is some(heading)
      and @land.cut(peak.center, heading, 2.0 * narrowest.width) is some(start)
      and start.width < 2.0 * narrowest.width {
    starts.insert(0, start)
  }

  // From a sharp top, even the best way may only lead down the flanks, so the others are kept.
  starts.retain(start => @may_start(start))
  if not judging.is_sharp(@land, narrowest) { starts.truncate(1) }
  starts
}

fn Follower.may_start(self, start: Section) -> Bool {
  @territory.is_free(start.center) and judging.stands_out(@land, start)
}

// Returns the sections after `start`, which is section number `first`, and whether they lead back
// to it.
fn Follower.walk(edit self, start: Section, first: Int) -> (List<Section>, Bool) {
  // A section takes cells up to three steps ahead, so those of the last three aren't in the way.
  var sections = List<Section>(), last = start, recent = [first; 3], steep_steps = 0
  while (stepping.step(edit @land, last) else stepping.step_onto_trail(edit @land, start, last))
      is some(next) {
    if cell_under(next.center, @grid) is none { break }

    blocker = @territory.blocker(last.center, next.center, recent) else 0
    if first <= blocker < first + 3 and next.heading.dot(start.heading) > 0.0 {
      return (sections, true)
    }

    if blocker != 0 { break }

    // Smoothing fills a narrow gap between two dunes. A ridge that's one cell wide is let off,
    // since its crest cuts the corners of bare cells.
    if next.is_broad() and not @land.has_sand_between(last.center, next.center) { break }

    // On a wrapping map of a few cells, it's back before its first section is in the way.
    if recent[0] == first and shortest_way(next.center, start.center, @grid).length() < 0.5 {
      return (sections, true)
    }

    // Unless it's going down a horn, it has run off the ridge's end, and mustn't go on up another
    // whose foot is near.
    steep_steps = if judging.drops_off(@land, last, next) { steep_steps + 1 } else { 0 }
    if steep_steps > 2 {
      if not stepping.leads_down_horn(
        edit @land,
        next,
        sections.get(@last_level(sections)) else start,
      ) {
        break
      }

      steep_steps = 0
    }

    recent = [recent[1], recent[2], @territory.take(next, last.center)]
    sections.push(next)
    last = next
  }

  // A ridge ends with its last level section, or with the tip of a horn that slopes down from that.
  level = @last_level(sections)
  top = sections.get(level) else start
  horn = sections[level + 1..].find_last_where(section => judging.is_horn(@land, section, top))
  end = if horn is some(at) { level + 1 + at } else { level }

  // Any way down from there is as good as another, so a crest only runs on for two steps.
  sections.truncate(end + 3)
  (sections, false)
}

// This is -1 if none is level.
fn Follower.last_level(self, sections: [Section]) -> Int {
  sections.find_last_where(section => judging.is_level(@land, section, :end)) else -1
}
