// Finds the old and new crest lines that lie side by side, and measures how far apart they are.
// This is only tested. What's proved of the ids, in tracking.stet, holds whatever it finds.

import vectors { vec2 }
import ../model/grid { Grid }
import ./crossings { Crossing, min_squareness }
import ./transects { Line, Transects, Vector }

// Totals for the stretches where an old crest and a new line are each other's nearest, and run side
// by side.
pub data Overlap {
  crest: Size,
  line: Size,
  length: F64 = 0.0,

  // Where the stretches would lead, if they were laid end to end.
  chord: Vector = vec2(0.0, 0.0),

  // A stretch only shows the part of a movement that's square to it. These add up what they showed,
  // and what they would have shown of a move by one cell to the east, or to the south.
  shown: Vector = vec2(0.0, 0.0),
  if_east: Vector = vec2(0.0, 0.0),
  if_south: Vector = vec2(0.0, 0.0),
}

fn Overlap.add(edit self, length: F64, heading: Vector, normal: Vector, shift: F64, trust: F64) {
  @length += length
  @chord += heading * length

  weighted = normal * (length * trust)
  @shown += weighted * shift
  @if_east += weighted * normal.x
  @if_south += weighted * normal.y
}

// Returns the movement that best fits what the stretches showed, by least squares.
pub fn Overlap.movement(self) -> Vector {
  // The crest faces most one way, and least at right angles to that.
  spread = vec2(@if_east.x - @if_south.y, 2.0 * @if_east.y).length()
  weight = @if_east.x + @if_south.y
  (most, least) = ((weight + spread) / 2.0, (weight - spread) / 2.0)

  // A crest that bends this much, as an arc of 108° does, shows a move in any direction. So does
  // one that doubles back between long horns, though it faces mostly to their sides.
  doubles_back = @chord.length() < 0.75 * @length
  if least >= weight / 4.0 or (doubles_back and least >= weight / 32.0) {
    return vec2(@shown.cross(@if_south), @if_east.cross(@shown)) / (most * least)
  }

  // Any other would show more noise than slide, so only the part that's square to it is kept.
  square = (@if_east * @shown.x + @if_south * @shown.y - @shown * least) / spread
  square / most
}

// Two crests whose ends only pass each other aren't the same one. Nor are a long ridge and a stub,
// unless the stub lies right along it.
fn Overlap.is_enough(self, old_length: F64, new_length: F64) -> Bool {
  3.0 * @length >= max(old_length, new_length)
    or (3.0 * @length >= min(old_length, new_length) and @movement().length() <= 2.0)
}

// Stretches that are more than 45° from parallel belong to ridges that cross, and not to one that
// has moved.
const min_alignment = F64(0.5).sqrt()

// Returns the overlaps that could be one crest, longest first.
pub fn find(old_lines: [Line], lines: [Line], grid: Grid, max_shift: F64) -> List<Overlap> {
  var found = Map<(Int, Int), Overlap>()
  var old_lengths = List.filled(old_lines.size, 0.0), lengths = List.filled(lines.size, 0.0)
  for are_rows in [true, false] {
    transects = Transects { grid, are_rows }
    span = transects.along()
    before = crossings.find(old_lines, transects)
    for transect, after in crossings.find(lines, transects) {
      for crossing in before[transect] { old_lengths[crossing.line] += crossing.length() }
      for crossing in after { lengths[crossing.line] += crossing.length() }

      old_positions = before[transect].map(crossing => crossing.position)
      positions = after.map(crossing => crossing.position)
      for (i, j) in span.pairs(old_positions, positions, max_shift / min_squareness) {
        (from, to) = (before[transect][i], after[j])
        if from.normal.dot(to.normal) < min_alignment { continue }

        normal = (from.normal + to.normal).normalize_or_zero()
        shift = span.gap(from.position, to.position) * normal.x
        if shift.abs() > max_shift { continue }

        (crest, line) = (from.line, to.line)
        edit overlap = found.get_or_insert((crest, line), Overlap { crest, line })
        overlap.add(
          normal.x,
          to.heading,
          if are_rows { normal } else { vec2(normal.y, normal.x) },
          shift,
          trust_in(from, to),
        )
      }
    }
  }

  found.values()
    .filter(overlap => overlap.is_enough(old_lengths[overlap.crest], lengths[overlap.line]))
    .sorted_by(overlap => (-overlap.length, overlap.shown.length()))
}

// Crossings that face different ways are on two sides of a bend, so the gap between them says
// little about how far the crest has moved.
fn trust_in(from: Crossing, to: Crossing) -> F64 { from.normal.dot(to.normal).powi(4) }
