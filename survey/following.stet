// Follows a ridge both ways from a peak, and draws its crest.

import ../model/grid { Grid }
import ./sections { Landscape, Section }
import ./starting
import ./territory { Territory }
import ./transects { Line, Point, each_place, shortest_way, to_point }
import ./walking

pub type Follower { grid: Grid, land: Landscape, territory: Territory }

pub fn Follower.new(take land: Landscape) -> Follower {
  grid = land.surface.grid
  Follower { grid, land, territory: Territory.new(grid) }
}

// Returns the crest through a peak, unless that's taken, or isn't on a ridge that's long enough.
pub fn Follower.follow(edit self, peak: Section, is_long_enough: fn(Line) -> Bool) -> Line? {
  @territory.keep()
  for start in starting.best_starts(edit @land, @territory, peak) {
    // A start that has led nowhere mustn't be in the next one's way.
    @territory.give_back()

    line = @line_from(start)
    if is_long_enough(line) { return line }
  }

  none
}

fn Follower.line_from(edit self, start: Section) -> Line {
  number = @territory.take(start, start.center)
  ahead = walking.walk(edit @land, edit @territory, start, number)
  if ahead.is_loop {
    return @line_through([start] + ahead.sections, is_loop: true)
  }

  behind = walking.walk(edit @land, edit @territory, start.reversed(), number)
  @line_through(behind.sections.reversed() + [start] + ahead.sections, is_loop: false)
}

// Fills any gaps, so that the points are all about a cell apart.
fn Follower.line_through(self, sections: [Section], is_loop: Bool) -> Line {
  var points = List<Point>()
  for at, section in sections {
    next = sections.get(at + 1) else if is_loop { sections[0] } else { section }
    way = shortest_way(section.center, next.center, @grid)
    each_place(section.center, way, place => points.push(to_point(place, @grid)))
  }

  Line { points, is_loop }
}
