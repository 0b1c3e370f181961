// Follows a ridge. Each step goes about a cell ahead, cuts a section across the way it's going, and
// moves over to that section's peak. A crest takes the cells that it passes, so that no other is
// drawn along it or across it.

import vectors { vec2 }
import ../model/grid { Grid }
import ./judging
import ./profile { whole_cells }
import ./sections { Landscape, Section, half_left, half_right }
import ./steering
import ./transects { Line, Point, Vector, cell_under, shortest_way, to_point }

pub type Follower {
  grid: Grid,
  land: Landscape,

  // The sections of all crests are numbered from 1. This is the first to take each cell, or 0.
  owners: List<Int>,
  sections_taken: Int = 0,

  // The cells that the latest line has taken.
  just_taken: List<Int> = [],
}

pub fn Follower.new(take land: Landscape) -> Follower {
  grid = land.surface.grid
  Follower { grid, land, owners: List.filled(grid.size(), 0) }
}

// Returns the crest through a peak, unless that's taken, or isn't on a ridge that's long enough.
pub fn Follower.follow(edit self, peak: Section, is_long_enough: fn(Line) -> Bool) -> Line? {
  @just_taken.clear()
  for start in @best_starts(peak) {
    // A start that has led nowhere mustn't be in the next one's way.
    while @just_taken.pop() is some(cell) { @owners[cell] = 0 }

    line = @line_from(start)
    if is_long_enough(line) { return line }
  }

  none
}

fn Follower.line_from(edit self, start: Section) -> Line {
  first = @take(start, start.center)
  (ahead, is_loop) = @walk(start, first)
  behind = if is_loop { List<Section>() } else { @walk(start.reversed(), first).0 }
  @line_through(behind.reversed() + [start] + ahead, is_loop)
}

// Fills any gaps, so that the points are all about a cell apart.
fn Follower.line_through(self, sections: [Section], is_loop: Bool) -> Line {
  var points = List<Point>()
  for at, section in sections {
    next = sections.get(at + 1) else if is_loop { sections[0] } else { section }
    way = shortest_way(section.center, next.center, @grid)
    each_place(section.center, way, place => points.push(to_point(place, @grid)))
  }

  Line { points, is_loop }
}

// Visits `from`, and then places about a cell apart on the way from it, short of the way's end.
fn each_place(from: Vector, way: Vector, visit: fn(Vector)) {
  visit(from)
  parts = whole_cells(way.max_abs_component() + 0.5)
  for part in 1..parts { visit(from + way * (F64(part) / F64(parts))) }
}

const headings = [vec2(0.0, 1.0), vec2(1.0, 0.0), half_right, -half_left]

// Returns the sections to set out from, best first. A ridge is narrowest on the one that's square
// to it.
fn Follower.best_starts(edit self, peak: Section) -> List<Section> {
  if @owner(peak.center) != 0 { return [] }

  var starts = List<Section>()
  reach = min(2.0 * peak.width, judging.widest_cap(@land))
  for heading in headings {
    starts.push(@land.cut(peak.center, heading, reach) else continue)
  }

  starts.sort_by(start => start.width)
  narrowest = starts.first() else return []
  if not @may_start(narrowest) { return [] }

  // A crescent's top is round, however sharp it is, and only its horns show which way it runs.
  is_round = starts.count(start => start.width < 2.5 * narrowest.width) == headings.size
  if not is_round { return [narrowest] }

  // That way comes first, unless its cut is so much wider that it lies along an arm of a fork.
  if steering.heading_through(@land, narrowest) is some(heading)
      and @land.cut(peak.center, heading, 2.0 * narrowest.width) is some(start)
      and start.width < 2.0 * narrowest.width {
    starts.insert(0, start)
  }

  // From a sharp top, even the best way may only lead down the flanks, so the others are kept.
  starts.retain(start => @may_start(start))
  if not judging.is_sharp(@land, narrowest) { starts.truncate(1) }
  starts
}

fn Follower.may_start(self, start: Section) -> Bool {
  @owner(start.center) == 0 and judging.stands_out(@land, start)
}

// Returns the sections after `start`, which is section number `first`, and whether they lead back
// to it.
fn Follower.walk(edit self, start: Section, first: Int) -> (List<Section>, Bool) {
  // A section takes cells up to three steps ahead, so those of the last three aren't in the way.
  var sections = List<Section>(), last = start, recent = [first; 3], steep_steps = 0
  while (@step(last) else @step_onto_trail(start, last)) is some(next) {
    if @owner(next.center) is none { break }

    var blocker = 0
    each_place(next.center, last.center - next.center, place => {
      if @owner(place) is some(owner) and owner != 0 and not recent.has(owner) { blocker = owner }
    })

    if first <= blocker < first + 3 and next.heading.dot(start.heading) > 0.0 {
      return (sections, true)
    }

    if blocker != 0 { break }

    // Smoothing fills a narrow gap between two dunes. A ridge that's one cell wide is let off,
    // since its crest cuts the corners of bare cells.
    if next.width > 2.5 and not @land.has_sand_between(last.center, next.center) { break }

    // On a wrapping map of a few cells, it's back before its first section is in the way.
    if recent[0] == first and shortest_way(next.center, start.center, @grid).length() < 0.5 {
      return (sections, true)
    }

    // Unless it's going down a horn, it has run off the ridge's end, and mustn't go on up another
    // whose foot is near.
    steep_steps = if judging.drops_off(@land, last, next) { steep_steps + 1 } else { 0 }
    if steep_steps > 2 {
      if not @leads_down_horn(next, sections.get(@last_level(sections)) else start) { break }
      steep_steps = 0
    }

    recent = [recent[1], recent[2], @take(next, last.center)]
    sections.push(next)
    last = next
  }

  // A ridge ends with its last level section, or with the tip of a horn that slopes down from that.
  level = @last_level(sections)
  top = sections.get(level) else start
  horn = sections[level + 1..].find_last_where(section => judging.is_horn(@land, section, top))
  end = if horn is some(at) { level + 1 + at } else { level }

  // Any way down from there is as good as another, so a crest only runs on for two steps.
  sections.truncate(end + 3)
  (sections, false)
}

// This is -1 if none is level.
fn Follower.last_level(self, sections: [Section]) -> Int {
  sections.find_last_where(section => judging.is_level(@land, section, :end)) else -1
}

// Tries the steps after `first` without taking them, for as long as they go down.
fn Follower.leads_down_horn(edit self, first: Section, top: Section) -> Bool {
  var last = first
  while not judging.is_horn(@land, last, top) {
    next = @step(last) else return false
    if next.height >= last.height { return false }
    last = next
  }

  true
}

// Returns the next section. A ridge that's one cell wide may turn by 45° at once.
fn Follower.step(edit self, last: Section) -> Section? {
  straight_on = @step_toward(last, last.heading)
  if straight_on is not none or last.width > 2.5 { return straight_on }
  @step_toward(last, last.heading.rotate(half_right))
    else @step_toward(last, last.heading.rotate(half_left))
}

fn Follower.step_toward(edit self, last: Section, heading: Vector) -> Section? {
  ahead = last.center + heading / heading.max_abs_component()
  reach = last.width + 2.0
  found = try @land.cut(ahead, heading, reach)

  // It turns half of the way that the peak has drawn it. On a broad top, turning moves the peak
  // too. Unless it's cut again, the next step would take that for a bend, and turn further.
  drawn = try (heading + try (found.center - last.center).normalize()).normalize()
  var next = Section { ..found, heading: drawn }

  // A cap that's suddenly much wider lies along another ridge, at a fork.
  if next.width < 1.5 * last.width { next.heading = steering.heading_after(@land, next) }
  if next.heading.cross(heading).abs() * found.width > 0.5 {
    next = @land.cut(found.center, next.heading, reach) else next
  }

  is_same_ridge = (next.center - ahead).length() <= max(last.width / 2.0, 2.5)
  if is_same_ridge and judging.stands_out(@land, next) { next } else { none }
}

// How many cells beyond a horn's tip its trail may begin, and for how many it may run.
const trail_gap = 8
const trail_length = 20

// A dune sheds a thin trail of sand from each horn, and a patch of that may stand out again beyond
// the tip. Returns the patch's first section, so that it doesn't get a crest of its own.
fn Follower.step_onto_trail(edit self, start: Section, tip: Section) -> Section? {
  if judging.is_thin(@land, start) or not judging.is_thin(@land, tip) { return none }
  for heading in [tip.heading, tip.heading.rotate(half_left), tip.heading.rotate(half_right)] {
    for gap in 1..trail_gap {
      beyond = Section { ..tip, center: tip.center + heading * F64(gap) }
      if @land.is_bare(beyond.center) { break }
      next = @step_toward(beyond, heading) else continue
      if @land.has_sand_between(tip.center, next.center) and @peters_out(next) { return next }
    }
  }

  none
}

// A ridge that gets deeper, or runs on and on, is another dune and not a trail.
fn Follower.peters_out(edit self, first: Section) -> Bool {
  var last = first
  for _ in 0..trail_length {
    if not judging.is_thin(@land, last) { return false }
    last = @step(last) else return true
  }

  false
}

// Takes the cells of a section's cap, and those around the way to it. Returns the section's number.
fn Follower.take(edit self, section: Section, from: Vector) -> Int {
  @sections_taken += 1
  reach = whole_cells(section.width / 2.0 + 0.5)
  for at in -reach..=reach {
    place = section.center + section.heading.perpendicular() * F64(at)
    @take_cell(cell_under(place, @grid) else continue)
  }

  each_place(section.center, from - section.center, place => {
    if cell_under(place, @grid) is some(cell) {
      for neighbor in @grid.neighbors(cell) { @take_cell(neighbor) }
    }
  })

  @sections_taken
}

fn Follower.take_cell(edit self, cell: Int) {
  if @owners[cell] != 0 { return }
  @owners[cell] = @sections_taken
  @just_taken.push(cell)
}

// This is none for a place that's off the map.
fn Follower.owner(self, place: Vector) -> Int? { @owners[try cell_under(place, @grid)] }
