// Positions on one line across the map. It finds the peaks among the line's heights, and pairs the
// places where old crests crossed the line with those where new ones do.

// A position on a line is in cells from its start, so the first cell's center is at 0.5.
pub data Span { cells: Size, wraps: Bool }

pub inline fn whole_cells(position: F64) -> Int {
  position.floor().to_int() else panic("a position is on or near the map")
}

// Returns the signed distance between two positions, going over a wrapping edge if that's shorter.
pub fn Span.gap(self, from: F64, to: F64) -> F64 {
  direct = to - from
  if @wraps and 2.0 * direct.abs() >= F64(@cells) {
    direct - (direct / F64(@cells)).round() * F64(@cells)
  } else {
    direct
  }
}

// Brings a position that has gone over a wrapping edge back onto the line.
pub fn Span.wrapped(self, position: F64) -> F64 {
  size = F64(@cells)
  if not @wraps or 0.0 <= position < size { return position }
  inside = position - (position / size).floor() * size
  if inside < size { inside } else { 0.0 }  // A tiny negative position rounds up to the size.
}

// A peak's cap is the part that's within half the relief of its top. The center is the cap's center
// of mass, which moves smoothly as the dune does, where the highest cell jumps about on a broad
// top.
pub data Peak { center: F64, width: F64, height: F64 }

// Returns the peaks from which the ground falls by at least `relief` on both sides before it gets
// any higher.
pub fn Span.peaks(self, heights: [F64], relief: F64) -> List<Peak> {
  require heights.size == @cells, relief > 0.0

  if not @wraps { return peaks_between_ends(heights, relief) }

  // No peak straddles the lowest point, so a ring can be cut open there.
  cut = heights.find_min_by(height => height) else return []
  var unrolled = copy heights[cut..]
  unrolled.extend(heights[..cut + 1])
  peaks_between_ends(unrolled, relief)
    .map(peak => Peak { ..peak, center: @wrapped(peak.center + F64(cut)) })
}

fn peaks_between_ends(heights: [F64], relief: F64) -> List<Peak> {
  // `extreme` is the highest cell since the last trough, or else the lowest since the last peak.
  var peaks = List<Peak>(), is_rising = false, extreme = 0
  for at, height in heights {
    onward = if is_rising { height - heights[extreme] } else { heights[extreme] - height }
    if onward > 0.0 {
      extreme = at
    } else if -onward >= relief {
      if is_rising { peaks.push(peak_at(heights, extreme, relief)) }

      is_rising = not is_rising
      extreme = at
    }
  }

  peaks
}

// The heights have to fall below the cap on both sides of `top`.
pub fn peak_at(heights: [F64], top: Size, relief: F64) -> Peak {
  base = heights[top] - relief / 2.0
  var first = top, last = top
  while heights[first - 1] > base { first -= 1 }
  while heights[last + 1] > base { last += 1 }

  var mass = 0.0, moment = 0.0
  for at in first..=last {
    mass += heights[at] - base
    moment += (heights[at] - base) * F64(at - top)
  }

  // The cap ends somewhere between its outermost cells and the next ones.
  before = (heights[first] - base) / (heights[first] - heights[first - 1])
  after = (heights[last] - base) / (heights[last] - heights[last + 1])
  Peak {
    center: F64(top) + 0.5 + moment / mass,
    width: before + F64(last - first) + after,
    height: heights[top],
  }
}

// Returns the indexes of the positions in two sorted lists that are each other's nearest, and at
// most `reach` apart. So no position is in two pairs.
pub fn Span.pairs(self, left: [F64], right: [F64], reach: F64) -> List<(Int, Int)> {
  var pairs = List<(Int, Int)>()
  for index, position in left {
    partner = @nearest(right, position) else break
    if @gap(position, right[partner]).abs() <= reach and @nearest(left, right[partner]) == index {
      pairs.push((index, partner))
    }
  }

  pairs
}

fn Span.nearest(self, sorted: [F64], position: F64) -> Int? {
  if sorted.is_empty() { return none }

  // On a ring, the first and last positions are neighbors too.
  split = sorted.partition_point(other => other < position)
  before = (split - 1).floor_mod(sorted.size)
  after = split % sorted.size
  if @gap(position, sorted[before]).abs() <= @gap(position, sorted[after]).abs() {
    before
  } else {
    after
  }
}
