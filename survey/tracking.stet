// Matches crest lines with those of the last report, and measures how far they have moved.

import vectors { vec2 }
import ../model/grid { Grid }
import ./profile { whole_cells }
import ./transects { Line, Point, Transects, Vector, to_vector }

// How far a crest has moved since the last report, in cells. Unless it bends a long way round,
// that's measured square to the line, since a slide along it can't be seen.
pub data Migration { east: F64, south: F64, steps: Int }

pub fn Migration.distance(self) -> F64 { (@east * @east + @south * @south).sqrt() }

// Returns cells per step, or none if no step came between the two reports.
pub fn Migration.speed(self) -> F64? {
  if @steps == 0 { none } else { @distance() / F64(@steps) }
}

pub data Crest {
  // A crest keeps its id from one report to the next, and no other crest ever gets it.
  id: Int,

  // These are in order, and all on the map, so a line jumps where it crosses a wrapping edge.
  points: List<Point>,

  // Whether its last point leads to its first, around a ring or right around a wrapping map.
  is_loop: Bool,

  // This is none for a crest that's new in this report.
  migration: Migration?,
}

pub type Tracker {
  pub readonly crests: List<Crest> = [],

  // The ids that the last update found no crest for.
  pub readonly ended: List<Int> = [],

  // The step of the last update.
  pub readonly step: Int = 0,
  next_id: Int = 1,
}
  claim have_unique_ids(@crests)
  claim every crest in @crests { crest.id < @next_id }
  claim every id in @ended { @has_retired(id) }
  claim every method {
    every id: Int {
      if (old self).has_retired(id) { @has_retired(id) }
    }
  }

pub spec fn have_unique_ids(crests: [Crest]) -> Bool {
  every at, crest in crests {
    every earlier in 0..at { crests[earlier].id != crest.id }
  }
}

pub spec fn has_id(crests: [Crest], id: Int) -> Bool {
  any crest in crests { crest.id == id }
}

// No crest has this id now, and no new one can be given it.
pub spec fn Tracker.has_retired(self, id: Int) -> Bool { id < @next_id and not has_id(@crests, id) }

pub fn Tracker.new() -> Tracker { Tracker {} }

// Replaces the crests with newly traced ones.
pub fn Tracker.update(edit self, lines: [Line], grid: Grid, step: Int, max_shift: Int) {
  claim @has_lines(lines)
  claim if (old self).has_lines(lines) { @has_stayed_as(old self) }
  claim @accounts_for(old @crests)
  claim @step == step and are_timed(@crests, step - old @step)

  // Matching by nearness is a guess, which the same lines don't need.
  if are_same(@crests, lines) {
    for edit crest in @crests {
      crest.migration = Migration { east: 0.0, south: 0.0, steps: step - @step }
    }

    @ended.clear()
  } else {
    @match_lines(lines, grid, step, max_shift)
  }

  @step = step
}

pub spec fn Tracker.has_lines(self, lines: [Line]) -> Bool {
  @crests.size == lines.size and every at, crest in @crests {
    identical(crest.points, lines[at].points) and crest.is_loop == lines[at].is_loop
  }
}

// The ended ids are exactly those that have gone, and a crest has a migration unless its id is new.
pub spec fn Tracker.accounts_for(self, earlier: [Crest]) -> Bool {
  (every crest in earlier { @ended.has(crest.id) != has_id(@crests, crest.id) })
    and (every id in @ended { has_id(earlier, id) })
    and every crest in @crests { (crest.migration is not none) == has_id(earlier, crest.id) }
}

// Every migration took this many steps.
pub spec fn are_timed(crests: [Crest], steps: Int) -> Bool {
  every crest in crests {
    if crest.migration is some(moved) { moved.steps == steps }
  }
}

// No crest is new, and none has moved or ended.
pub spec fn Tracker.has_stayed_as(self, earlier: Tracker) -> Bool {
  @ended.size == 0 and @crests.size == earlier.crests.size and every at, crest in @crests {
    crest.id == earlier.crests[at].id
      and crest.migration is some(moved)
      and moved.east == 0.0
      and moved.south == 0.0
  }
}

fn are_same(crests: [Crest], lines: [Line]) -> Bool {
  if crests.size != lines.size { return false }
  for at, line in lines {
    crest = crests[at]
    if crest.is_loop != line.is_loop or crest.points.size != line.points.size { return false }
    for index, point in line.points {
      other = crest.points[index]
      if point.x.bits() != other.x.bits() or point.y.bits() != other.y.bits() { return false }
    }
  }

  true
}

// When a crest splits, or two merge, the id stays with the part that has the most length in common.
fn Tracker.match_lines(edit self, lines: [Line], grid: Grid, step: Int, max_shift: Int) {
  claim @has_lines(lines)
  claim @accounts_for(old @crests) and are_timed(@crests, step - old @step)

  var crests = List<Crest>()
  var matched = List<Overlap?>.filled(lines.size, none)
  var is_taken = List.filled(@crests.size, false)
  for overlap in overlaps(@crests.map(crest => crest.line()), lines, grid, F64(max_shift)) {
    invariant is_one_to_one(matched, is_taken)

    if is_taken[overlap.crest] or matched[overlap.line] is not none { continue }
    is_taken[overlap.crest] = true
    matched[overlap.line] = overlap
  }

  for index, line in lines {
    invariant @next_id >= old @next_id and crests.size == index
    invariant every at, crest in crests {
      if matched[at] is some(overlap) {
        crest.id == @crests[overlap.crest].id and crest.migration is not none
      } else {
        old @next_id <= crest.id < @next_id and crest.migration is none
      }
    }

    var crest = Crest { id: @next_id, points: line.points, is_loop: line.is_loop, migration: none }
    if matched[index] is some(overlap) {
      crest.id = @crests[overlap.crest].id
      moved = overlap.movement()
      crest.migration = Migration { east: moved.x, south: moved.y, steps: step - @step }
    } else {
      @next_id += 1
    }

    crests.push(crest)
  }

  @ended.clear()
  for index, crest in @crests {
    // Each crest so far that no line has taken has ended.
    invariant every done in 0..index { is_taken[done] or @ended.has(@crests[done].id) }

    // No other has.
    invariant every id in @ended {
      any done in 0..index { @crests[done].id == id and not is_taken[done] }
    }

    if not is_taken[index] { @ended.push(crest.id) }
  }

  @crests = crests
}

// Each old crest that's taken is matched with exactly one line, and the others with none.
spec fn is_one_to_one(matched: [Overlap?], is_taken: [Bool]) -> Bool {
  (every line, found in matched {
    if found is some(overlap) {
      overlap.crest < is_taken.size
        and is_taken[overlap.crest]
        and every other in 0..line { matched[other]?.crest != overlap.crest }
    }
  })
    and every crest, was_taken in is_taken {
      if was_taken {
        any found in matched { found?.crest == crest }
      }
    }
}

fn Crest.line(self) -> Line { Line { points: @points, is_loop: @is_loop } }

// Totals for the stretches where an old crest and a new line are each other's nearest, and run side
// by side.
data Overlap {
  crest: Size,
  line: Size,
  length: F64 = 0.0,

  // Where the stretches would lead, if they were laid end to end.
  chord: Vector = vec2(0.0, 0.0),

  // A stretch only shows the part of a movement that's square to it. These add up what they showed,
  // and what they would have shown of a move by one cell to the east, or to the south.
  shown: Vector = vec2(0.0, 0.0),
  if_east: Vector = vec2(0.0, 0.0),
  if_south: Vector = vec2(0.0, 0.0),
}

fn Overlap.add(edit self, length: F64, heading: Vector, normal: Vector, shift: F64, trust: F64) {
  @length += length
  @chord += heading * length

  weighted = normal * (length * trust)
  @shown += weighted * shift
  @if_east += weighted * normal.x
  @if_south += weighted * normal.y
}

// Returns the movement that best fits what the stretches showed, by least squares.
fn Overlap.movement(self) -> Vector {
  // The crest faces most one way, and least at right angles to that.
  spread = vec2(@if_east.x - @if_south.y, 2.0 * @if_east.y).length()
  weight = @if_east.x + @if_south.y
  (most, least) = ((weight + spread) / 2.0, (weight - spread) / 2.0)

  // A crest that bends this much, as an arc of 108° does, shows a move in any direction. So does
  // one that doubles back between long horns, though it faces mostly to their sides.
  doubles_back = @chord.length() < 0.75 * @length
  if least >= weight / 4.0 or (doubles_back and least >= weight / 32.0) {
    return vec2(@shown.cross(@if_south), @if_east.cross(@shown)) / (most * least)
  }

  // Any other would show more noise than slide, so only the part that's square to it is kept.
  square = (@if_east * @shown.x + @if_south * @shown.y - @shown * least) / spread
  square / most
}

// Two crests whose ends only pass each other aren't the same one. Nor are a long ridge and a stub,
// unless the stub lies right along it.
fn Overlap.is_enough(self, old_length: F64, new_length: F64) -> Bool {
  3.0 * @length >= max(old_length, new_length)
    or (3.0 * @length >= min(old_length, new_length) and @movement().length() <= 2.0)
}

// Stretches that are more than 45° from parallel belong to ridges that cross, and not to one that
// has moved.
const min_alignment = F64(0.5).sqrt()

// Returns the overlaps that could be one crest, longest first.
fn overlaps(old_lines: [Line], lines: [Line], grid: Grid, max_shift: F64) -> List<Overlap> {
  var found = Map<(Int, Int), Overlap>()
  var old_lengths = List.filled(old_lines.size, 0.0), lengths = List.filled(lines.size, 0.0)
  for are_rows in [true, false] {
    transects = Transects { grid, are_rows }
    span = transects.along()
    before = crossings(old_lines, transects)
    for transect, after in crossings(lines, transects) {
      for crossing in before[transect] { old_lengths[crossing.line] += crossing.length() }
      for crossing in after { lengths[crossing.line] += crossing.length() }

      old_positions = before[transect].map(crossing => crossing.position)
      positions = after.map(crossing => crossing.position)
      for (i, j) in span.pairs(old_positions, positions, max_shift / min_squareness) {
        (from, to) = (before[transect][i], after[j])
        if from.normal.dot(to.normal) < min_alignment { continue }

        normal = (from.normal + to.normal).normalize_or_zero()
        shift = span.gap(from.position, to.position) * normal.x
        if shift.abs() > max_shift { continue }

        (crest, line) = (from.line, to.line)
        edit overlap = found.get_or_insert((crest, line), Overlap { crest, line })
        overlap.add(
          normal.x,
          to.heading,
          if are_rows { normal } else { vec2(normal.y, normal.x) },
          shift,
          trust_in(from, to),
        )
      }
    }
  }

  found.values()
    .filter(overlap => overlap.is_enough(old_lengths[overlap.crest], lengths[overlap.line]))
    .sorted_by(overlap => (-overlap.length, overlap.shown.length()))
}

// `normal` is square to the line, and one cell long. Its x runs along the transect, and is 1 where
// the line crosses that squarely. `heading` is the way that the line runs on the map.
data Crossing { line: Size, position: F64, normal: Vector, heading: Vector }

// A line that only grazes a transect is left to the transects that run the other way.
const min_squareness = 0.5

// Weighted like this, a line's crossings of rows and of columns add up to about its length.
fn Crossing.length(self) -> F64 { @normal.x }

// Crossings that face different ways are on two sides of a bend, so the gap between them says
// little about how far the crest has moved.
fn trust_in(from: Crossing, to: Crossing) -> F64 { from.normal.dot(to.normal).powi(4) }

// Returns where the lines cross each transect, in order.
fn crossings(lines: [Line], transects: Transects) -> List<List<Crossing>> {
  (along, across) = (transects.along(), transects.across())
  var found = List.filled(across.cells, List<Crossing>())
  for index, line in lines {
    for at, point in line.points {
      (position, offset) = transects.coordinates(point)
      if line.points.size <= 2 {
        // It may be too short to cross any, so its points stand in for crossings.
        heading = to_vector(transects.point(0.0, 1.0))
        crossing = Crossing { line: index, position, normal: vec2(1.0, 0.0), heading }
        found[whole_cells(offset)].push(crossing)
      } else if line.point_after(at) is some(next) {
        (run, rise) = transects.gaps(point, next)
        normal = vec2(rise, -run).normalize_or_zero() * rise.sign()
        if normal.x < min_squareness { continue }

        heading = to_vector(transects.point(run, rise)).normalize_or_zero()
        (low, high) = (min(offset, offset + rise), max(offset, offset + rise))
        for transect in whole_cells(low + 0.5)..whole_cells(high + 0.5) {
          between = along.wrapped(position + run * (F64(transect) + 0.5 - offset) / rise)
          crossing = Crossing { line: index, position: between, normal, heading }
          found[transect.floor_mod(across.cells)].push(crossing)
        }
      }
    }
  }

  for edit list in found { list.sort_by(crossing => crossing.position) }
  found
}
