// Finds the old and new crest lines that lie side by side, and measures how far apart they are.
// This is only tested. What's proved of the ids, in tracking.stet, holds whatever it finds.

import vectors { vec2 }
import ../model/grid { Grid }
import ./crossings { Crossing, length_for, min_squareness }
import ./transects { Line, Transects, Vector }

// Returns the overlaps that could be one crest, longest first.
pub fn find(old_lines: [Line], lines: [Line], grid: Grid, max_shift: F64) -> List<Overlap> {
  var found = Map<(Int, Int), Overlap>()
  var old_lengths = List.filled(old_lines.size, 0.0), lengths = List.filled(lines.size, 0.0)
  for are_rows in [true, false] {
    transects = Transects { grid, are_rows }
    before = crossings.find(old_lines, transects)
    for transect, after in crossings.find(lines, transects) {
      add_lengths(edit old_lengths, before[transect])
      add_lengths(edit lengths, after)

      old_positions = before[transect].map(crossing => crossing.position)
      positions = after.map(crossing => crossing.position)
      for (i, j) in transects.along().pairs(old_positions, positions, max_shift / min_squareness) {
        (from, to) = (before[transect][i], after[j])
        stretch = stretch_between(from, to, transects, max_shift) else continue
        (crest, line) = (from.line, to.line)
        found.get_or_insert((crest, line), Overlap { crest, line }).add(stretch)
      }
    }
  }

  found.values()
    .filter(overlap => overlap.is_one_crest(old_lengths[overlap.crest], lengths[overlap.line]))
    .sorted_by(overlap => (-overlap.length, overlap.shown.length()))
}

fn add_lengths(edit lengths: [F64], on_transect: [Crossing]) {
  for crossing in on_transect { lengths[crossing.line] += length_for(crossing.normal) }
}

// A short piece of an old line, and the piece of a new one that lies beside it.
data Stretch {
  length: F64,

  // The way that the new line runs, and the way that's square to both, on the map.
  heading: Vector,
  normal: Vector,

  // How many cells it has moved along `normal`.
  shift: F64,

  // How much that shift counts, from 0 to 1.
  trust: F64,
}

// Lines that are more than 45° from parallel belong to ridges that cross, and not to one that has
// moved.
const min_alignment = F64(0.5).sqrt()

// Returns the stretch at two crossings of one transect, unless they're out of line or too far
// apart.
fn stretch_between(from: Crossing, to: Crossing, transects: Transects, max_shift: F64) -> Stretch? {
  alignment = from.normal.dot(to.normal)
  if alignment < min_alignment { return none }

  // The gap is along the transect, and only its part that's square to the lines is a shift.
  normal = (from.normal + to.normal).normalize_or_zero()
  shift = transects.along().gap(from.position, to.position) * normal.x
  if shift.abs() > max_shift { return none }

  Stretch {
    length: length_for(normal),
    heading: to.heading,
    normal: transects.vector(normal.x, normal.y),
    shift,

    // Crossings that face different ways are on two sides of a bend, so the gap between them says
    // little about how far the crest has moved.
    trust: alignment.powi(4),
  }
}

// Totals for the stretches where an old crest and a new line are each other's nearest, and run side
// by side.
pub data Overlap {
  // These are their places among the old lines and the new ones.
  crest: Size,
  line: Size,
  length: F64 = 0.0,

  // Where the stretches would lead, if they were laid end to end.
  chord: Vector = vec2(0.0, 0.0),

  // A stretch only shows the part of a movement that's square to it. These add up what they showed,
  // and what they would have shown of a move by one cell to the east, or to the south.
  shown: Vector = vec2(0.0, 0.0),
  if_east: Vector = vec2(0.0, 0.0),
  if_south: Vector = vec2(0.0, 0.0),
}

fn Overlap.add(edit self, stretch: Stretch) {
  @length += stretch.length
  @chord += stretch.heading * stretch.length

  weighted = stretch.normal * (stretch.length * stretch.trust)
  @shown += weighted * stretch.shift
  @if_east += weighted * stretch.normal.x
  @if_south += weighted * stretch.normal.y
}

// Returns the movement that best fits what the stretches showed, by least squares.
pub fn Overlap.movement(self) -> Vector {
  // The crest faces most one way, and least at right angles to that.
  spread = vec2(@if_east.x - @if_south.y, 2.0 * @if_east.y).length()
  weight = @if_east.x + @if_south.y
  (most, least) = ((weight + spread) / 2.0, (weight - spread) / 2.0)

  // A crest that bends this much, as an arc of 108° does, shows a move in any direction. So does
  // one that doubles back between long horns, though it faces mostly to their sides.
  doubles_back = @chord.length() < 0.75 * @length
  if least >= weight / 4.0 or (doubles_back and least >= weight / 32.0) {
    return vec2(@shown.cross(@if_south), @if_east.cross(@shown)) / (most * least)
  }

  // Any other would show more noise than slide, so only the part that's square to it is kept.
  square = (@if_east * @shown.x + @if_south * @shown.y - @shown * least) / spread
  square / most
}

// The rule for keeping an id. Two crests whose ends only pass each other aren't the same one. Nor
// are a long ridge and a stub, unless the stub lies right along it.
fn Overlap.is_one_crest(self, old_length: F64, new_length: F64) -> Bool {
  (shorter, longer) = (min(old_length, new_length), max(old_length, new_length))
  @spans_a_third_of(longer) or (@spans_a_third_of(shorter) and @has_hardly_moved())
}

fn Overlap.spans_a_third_of(self, length: F64) -> Bool { 3.0 * @length >= length }

// How many cells a stub may be from a long ridge, and still lie right along it.
const max_stub_shift = 2.0

fn Overlap.has_hardly_moved(self) -> Bool { @movement().length() <= max_stub_shift }
