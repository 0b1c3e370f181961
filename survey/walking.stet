// Walks one way along a ridge, and decides where its crest ends.

import ../model/grid { Grid }
import ./judging
import ./sections { Landscape, Section }
import ./stepping
import ./territory { Territory }
import ./transects { cell_under, shortest_way }

// The sections after the start, and whether they lead back to it.
pub data Route { sections: List<Section>, is_loop: Bool }

// Takes the cells that it passes. The start has taken its own already, under `start_number`.
pub fn walk(
  edit land: Landscape,
  edit territory: Territory,
  start: Section,
  start_number: Int,
) -> Route {
  var walker = Walker { start, start_number, last: start, recent: [start_number; reach_in_steps] }
  while walker.next_section(edit land) is some(next) {
    match walker.outcome_of(next, edit land, territory) {
      :goes_on => walker.advance(next, edit territory)
      :closes_loop => return Route { sections: walker.sections, is_loop: true }
      :stops => break
    }
  }

  walker.trim_end(land)
  Route { sections: walker.sections, is_loop: false }
}

// A section takes cells up to this many steps ahead.
const reach_in_steps = 3

// Any way down from a ridge's end is as good as another, so a crest only runs on for this many
// steps.
const steps_past_end = 2

type Walker {
  start: Section,
  start_number: Int,
  sections: List<Section> = [],
  last: Section,

  // The numbers of the last few sections, whose cells aren't in the way.
  recent: [Int; reach_in_steps],

  // How many steps in a row have gone down too steeply for a crest.
  steep_steps: Int = 0,
}

fn Walker.next_section(self, edit land: Landscape) -> Section? {
  stepping.step(edit land, @last) else stepping.step_onto_trail(edit land, @start, @last)
}

fn Walker.advance(edit self, next: Section, edit territory: Territory) {
  @recent = [@recent[1], @recent[2], territory.take(next, @last.center)]
  @sections.push(next)
  @last = next
}

type Outcome = goes_on | closes_loop | stops

// The first reason that applies decides it.
fn Walker.outcome_of(
  edit self,
  next: Section,
  edit land: Landscape,
  territory: Territory,
) -> Outcome {
  grid = land.surface.grid
  if cell_under(next.center, grid) is none { return :stops }

  if territory.blocker(@last.center, next.center, @recent) is some(blocker) {
    return if @has_come_round(next, blocker) { :closes_loop } else { :stops }
  }

  if @crosses_gap(next, land) { return :stops }
  if @has_circled_narrow_map(next, grid) { return :closes_loop }

  if @runs_off_end(next, edit land) { :stops } else { :goes_on }
}

// It has met one of its own first sections, going the way that it set out.
fn Walker.has_come_round(self, next: Section, blocker: Int) -> Bool {
  @start_number <= blocker < @start_number + reach_in_steps
    and next.heading.dot(@start.heading) > 0.0
}

// On a wrapping map of a few cells, it's back before its first section is in the way.
fn Walker.has_circled_narrow_map(self, next: Section, grid: Grid) -> Bool {
  @recent[0] == @start_number and shortest_way(next.center, @start.center, grid).length() < 0.5
}

// Smoothing fills a narrow gap between two dunes. A ridge that's one cell wide is let off, since
// its crest cuts the corners of bare cells.
fn Walker.crosses_gap(self, next: Section, land: Landscape) -> Bool {
  next.is_broad() and not land.has_sand_between(@last.center, next.center)
}

// Counts the steep steps. After too many, it has run off the ridge's end unless it's going down a
// horn, and mustn't go on up another ridge whose foot is near.
fn Walker.runs_off_end(edit self, next: Section, edit land: Landscape) -> Bool {
  @steep_steps = if judging.drops_off(land, @last, next) { @steep_steps + 1 } else { 0 }
  if @steep_steps <= steps_past_end { return false }

  @steep_steps = 0
  (top, _) = @last_level(land)
  not stepping.leads_down_horn(edit land, next, top)
}

// A ridge ends with its last level section, or with the tip of a horn that slopes down from that.
fn Walker.trim_end(edit self, land: Landscape) {
  (top, to_top) = @last_level(land)
  tip = @sections[to_top..].find_last_where(section => judging.is_horn(land, section, top))
  to_end = if tip is some(at) { to_top + at + 1 } else { to_top }
  @sections.truncate(to_end + steps_past_end)
}

// Returns the last level section, or else the start, and the number of steps that led to it.
fn Walker.last_level(self, land: Landscape) -> (Section, Int) {
  level = @sections.find_last_where(section => judging.is_level(land, section, :end))
  if level is some(at) { (@sections[at], at + 1) } else { (@start, 0) }
}
