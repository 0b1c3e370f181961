// Matches crest lines with those of the last report, and measures how far they have moved.

import ./profile { whole_cells }
import ./tracing { Line, Point, Tracing, Transects }

// How far a crest has moved since the last report, in cells. It's measured square to the line,
// since a slide along it can't be seen.
pub data Migration { east: F64, south: F64, steps: Int }

pub fn Migration.distance(self) -> F64 { (@east * @east + @south * @south).sqrt() }

// Returns cells per step, or none if no step came between the two reports.
pub fn Migration.speed(self) -> F64? {
  if @steps == 0 { none } else { @distance() / F64(@steps) }
}

pub data Crest {
  // A crest keeps its id from one report to the next, and no other crest ever gets it.
  id: Int,

  // These are in order, and all on the map, so a line jumps where it crosses a wrapping edge.
  points: List<Point>,

  // Whether it goes right around a wrapping map, so that its last point leads to its first.
  is_loop: Bool,

  // This is none for a crest that's new in this report.
  migration: Migration?,
}

pub type Tracker {
  pub readonly crests: List<Crest> = [],

  // The ids that the last update found no crest for.
  pub readonly ended: List<Int> = [],
  step: Int = 0,
  were_rows: Bool = true,
  next_id: Int = 1,
}

pub fn Tracker.new() -> Tracker { Tracker {} }

// Replaces the crests with newly traced ones. When a crest splits, or two merge, the id stays with
// the part that has the most length in common.
pub fn Tracker.update(edit self, tracing: Tracing, step: Int, max_shift: Int) {
  var crests = List<Crest>()
  var matched = List<Overlap?>.filled(tracing.lines.size, none)
  var is_taken = List.filled(@crests.size, false)
  for overlap in @overlaps(tracing, F64(max_shift)) {
    if is_taken[overlap.crest] or matched[overlap.line] is not none { continue }
    is_taken[overlap.crest] = true
    matched[overlap.line] = overlap
  }

  for index, line in tracing.lines {
    var crest = Crest { id: @next_id, points: line.points, is_loop: line.is_loop, migration: none }
    if matched[index] is some(overlap) {
      crest.id = @crests[overlap.crest].id
      shift = overlap.total_shift / F64(overlap.transects)
      crest.migration = migration(line, tracing.transects, shift, step - @step)
    } else {
      @next_id += 1
    }

    crests.push(crest)
  }

  @ended.clear()
  for index, crest in @crests {
    if not is_taken[index] { @ended.push(crest.id) }
  }

  @crests = crests
  @step = step
  @were_rows = tracing.transects.are_rows
}

// The transects on which an old crest and a new line are each other's nearest.
data Overlap { crest: Size, line: Size, transects: Int = 0, total_shift: F64 = 0.0 }

// Returns the overlaps that could be one crest, longest first.
fn Tracker.overlaps(self, tracing: Tracing, max_shift: F64) -> List<Overlap> {
  transects = tracing.transects
  old_lines = @crests.map(crest => Line { points: crest.points, is_loop: crest.is_loop })
  before = crossings(old_lines, transects, @were_rows != transects.are_rows)
  after = crossings(tracing.lines, transects, false)

  var found = Map<(Int, Int), Overlap>()
  for transect in 0..after.size {
    from = before[transect].map(crossing => crossing.position)
    to = after[transect].map(crossing => crossing.position)
    for (i, j) in transects.along().pairs(from, to, max_shift) {
      (crest, line) = (before[transect][i].line, after[transect][j].line)
      edit overlap = found.get_or_insert((crest, line), Overlap { crest, line })
      overlap.transects += 1
      overlap.total_shift += transects.along().gap(from[i], to[j])
    }
  }

  // Two crests whose ends only pass each other aren't the same one.
  found.values()
    .filter(overlap => {
      shorter = min(old_lines[overlap.crest].points.size, tracing.lines[overlap.line].points.size)
      3 * overlap.transects >= shorter
    })
    .sorted_by(overlap => (-overlap.transects, overlap.total_shift.abs()))
}

data Crossing { line: Size, position: F64 }

// Returns where the lines cross each transect, in order. Lines that were traced on the other
// transects have no points on these, and cross them in between.
fn crossings(lines: [Line], transects: Transects, are_turned: Bool) -> List<List<Crossing>> {
  (along, across) = (transects.along(), transects.across())
  var found = List.filled(across.cells, List<Crossing>())
  for index, line in lines {
    for at, point in line.points {
      (position, offset) = transects.coordinates(point)
      if not are_turned {
        found[whole_cells(offset)].push(Crossing { line: index, position })
      } else if point_after(line, at) is some(next) {
        (run, rise) = transects.gaps(point, next)
        (low, high) = (min(offset, offset + rise), max(offset, offset + rise))
        for transect in whole_cells(low + 0.5)..whole_cells(high + 0.5) {
          between = along.wrapped(position + run * (F64(transect) + 0.5 - offset) / rise)
          found[transect.floor_mod(across.cells)].push(Crossing { line: index, position: between })
        }
      }
    }
  }

  for edit list in found { list.sort_by(crossing => crossing.position) }
  found
}

fn point_after(line: Line, at: Size) -> Point? {
  if at + 1 < line.points.size {
    line.points[at + 1]
  } else if line.is_loop {
    line.points[0]
  } else {
    none
  }
}

// Turns a shift along the transects into one that's square to the line's overall direction.
fn migration(line: Line, transects: Transects, shift: F64, steps: Int) -> Migration {
  var run = 0.0, rise = 0.0
  for at, point in line.points {
    next = point_after(line, at) else break
    (along, across) = transects.gaps(point, next)
    run += along
    rise += across.abs()
  }

  slant = if rise == 0.0 { 0.0 } else { run / rise }
  forward = shift / (1.0 + slant * slant)
  moved = transects.point(forward, -slant * forward)
  Migration { east: moved.x, south: moved.y, steps }
}
