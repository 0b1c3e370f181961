// Keeps the crests' ids from one report to the next. It leaves it to overlaps.stet to say which
// lines could be the same crest, and how far that has moved.

import ../model/grid { Grid }
import ./overlaps { Overlap }
import ./transects { Line, Point }

part specs/tracking

// How far a crest has moved since the last report, in cells. Unless it bends a long way round,
// that's measured square to the line, since a slide along it can't be seen.
pub data Migration { east: F64, south: F64, steps: Int }

pub fn Migration.distance(self) -> F64 { (@east * @east + @south * @south).sqrt() }

// Returns cells per step, or none if no step came between the two reports.
pub fn Migration.speed(self) -> F64? {
  if @steps == 0 { none } else { @distance() / F64(@steps) }
}

pub data Crest {
  // A crest keeps its id from one report to the next, and no other crest ever gets it.
  id: Int,

  // These are in order, and all on the map, so a line jumps where it crosses a wrapping edge.
  points: List<Point>,

  // Whether its last point leads to its first, around a ring or right around a wrapping map.
  is_loop: Bool,

  // This is none for a crest that's new in this report.
  migration: Migration?,
}

pub type Tracker {
  pub readonly crests: List<Crest> = [],

  // The ids that the last update found no crest for.
  pub readonly ended: List<Int> = [],

  // The step of the last update.
  pub readonly step: Int = 0,
  next_id: Int = 1,
}
  claim have_unique_ids(@crests)
  claim every crest in @crests { crest.id < @next_id }
  claim every id in @ended { @has_retired(id) }
  claim every method {
    every id: Int {
      if (old self).has_retired(id) { @has_retired(id) }
    }
  }

pub fn Tracker.new() -> Tracker { Tracker {} }

// Replaces the crests with newly traced ones.
pub fn Tracker.update(edit self, lines: [Line], grid: Grid, step: Int, max_shift: Int) {
  claim @has_lines(lines)
  claim if (old self).has_lines(lines) { @has_stayed_as(old self) }
  claim @accounts_for(old @crests)
  claim @step == step and are_timed(@crests, step - old @step)

  // Matching by nearness is a guess, which the same lines don't need.
  if are_same(@crests, lines) {
    for edit crest in @crests {
      crest.migration = Migration { east: 0.0, south: 0.0, steps: step - @step }
    }

    @ended.clear()
  } else {
    @match_lines(lines, grid, step, max_shift)
  }

  @step = step
}

fn are_same(crests: [Crest], lines: [Line]) -> Bool {
  if crests.size != lines.size { return false }
  for at, line in lines {
    crest = crests[at]
    if crest.is_loop != line.is_loop or crest.points.size != line.points.size { return false }
    for index, point in line.points {
      other = crest.points[index]
      if point.x.bits() != other.x.bits() or point.y.bits() != other.y.bits() { return false }
    }
  }

  true
}

// When a crest splits, or two merge, the id stays with the part that has the most length in common.
fn Tracker.match_lines(edit self, lines: [Line], grid: Grid, step: Int, max_shift: Int) {
  claim @has_lines(lines)
  claim @accounts_for(old @crests) and are_timed(@crests, step - old @step)

  var crests = List<Crest>()
  var matched = List<Overlap?>.filled(lines.size, none)
  var is_taken = List.filled(@crests.size, false)
  for overlap in overlaps.find(@crests.map(crest => crest.line()), lines, grid, F64(max_shift)) {
    invariant is_one_to_one(matched, is_taken)

    if is_taken[overlap.crest] or matched[overlap.line] is not none { continue }
    is_taken[overlap.crest] = true
    matched[overlap.line] = overlap
  }

  for index, line in lines {
    invariant @next_id >= old @next_id and crests.size == index
    invariant every at, crest in crests {
      if matched[at] is some(overlap) {
        crest.id == @crests[overlap.crest].id and crest.migration is not none
      } else {
        old @next_id <= crest.id < @next_id and crest.migration is none
      }
    }

    var crest = Crest { id: @next_id, points: line.points, is_loop: line.is_loop, migration: none }
    if matched[index] is some(overlap) {
      crest.id = @crests[overlap.crest].id
      moved = overlap.movement()
      crest.migration = Migration { east: moved.x, south: moved.y, steps: step - @step }
    } else {
      @next_id += 1
    }

    crests.push(crest)
  }

  @ended.clear()
  for index, crest in @crests {
    // Each crest so far that no line has taken has ended.
    invariant every done in 0..index { is_taken[done] or @ended.has(@crests[done].id) }

    // No other has.
    invariant every id in @ended {
      any done in 0..index { @crests[done].id == id and not is_taken[done] }
    }

    if not is_taken[index] { @ended.push(crest.id) }
  }

  @crests = crests
}

fn Crest.line(self) -> Line { Line { points: @points, is_loop: @is_loop } }
