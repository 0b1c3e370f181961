// Cuts sections across the ground in any direction, and judges whether they cross a ridge of sand.

import math { tau }
import vectors { vec2 }
import ../model/grid { Grid }
import ./profile { Peak, Span, peak_at, whole_cells }
import ./surface { Surface }
import ./transects { Vector }

pub type Landscape {
  pub readonly surface: Surface,
  depths: Surface,
  sand: [Size],
  relief: F64,

  // The heights along a section. They're kept here to save making a list for each one.
  heights: List<F64> = [],
}

pub fn Landscape.new(
  grid: Grid,
  bedrock: [i32],
  sand: [Size],
  relief: F64,
  smoothing: Size,
) -> Landscape {
  heights = List.filled_by(sand.size, cell => F64(bedrock[cell] + sand[cell]))
  Landscape {
    surface: Surface.smoothed(heights, grid, smoothing),
    depths: Surface.smoothed(sand.map(depth => F64(depth)), grid, smoothing),
    sand,
    relief,
  }
}

// The peak on a cut that's square to `heading`, which is one cell long. The center isn't wrapped,
// so it may be beyond an edge.
pub data Section { center: Vector, heading: Vector, width: F64, height: F64 }

// A heading is turned by 45° when it's rotated by one of these.
const slant = F64(0.5).sqrt()
pub const half_left = vec2(slant, -slant)
pub const half_right = vec2(slant, slant)

pub fn Section.reversed(self) -> Section { Section { ..self, heading: -@heading } }

// Finds the peak that `origin` is on, unless its cap reaches more than `reach` cells from there.
pub fn Landscape.cut(edit self, origin: Vector, heading: Vector, reach: F64) -> Section? {
  across = heading.perpendicular()
  middle = whole_cells(reach) + 1
  @heights.grow_to(2 * middle + 1, 0.0)
  @heights[middle] = @surface.at(origin)

  // The cut grows at both ends, until they're below the cap of the highest point so far.
  var first = middle, last = middle, top = middle
  for _ in 0..middle {
    if @heights[first] > @heights[top] - @relief / 2.0 {
      first -= 1
      @heights[first] = @surface.at(origin + across * F64(first - middle))
      if @heights[first] > @heights[top] { top = first }
    }

    if @heights[last] > @heights[top] - @relief / 2.0 {
      last += 1
      @heights[last] = @surface.at(origin + across * F64(last - middle))
      if @heights[last] > @heights[top] { top = last }
    }

    if max(@heights[first], @heights[last]) <= @heights[top] - @relief / 2.0 {
      Peak { center, width, height } = peak_at(@heights, top, @relief)
      return Section {
        center: origin + across * (center - 0.5 - F64(middle)),
        heading,
        width,
        height,
      }
    }
  }

  none
}

// On a broad top, a section looks much the same whichever way it's cut. The ground that's this far
// away shows where the ridge goes on. Steep sand narrows a dune's cap, but its horns are no nearer.
fn Section.outlook(self) -> F64 { 2.0 * max(@width, 3.5) }

// Returns the height at the end of a way, or of any lower ground before that, so that another dune
// beyond a hollow isn't taken for more of this one.
fn Landscape.lowest_along(self, from: Vector, way: Vector) -> F64 {
  var lowest = @surface.at(from + way)
  for share in [0.5, 0.75] { lowest = min(lowest, @surface.at(from + way * share)) }
  lowest
}

const ring = Span { cells: 16, wraps: true }

fn toward_ring(position: F64) -> Vector {
  angle = tau * position / F64(ring.cells)
  vec2(angle.cos(), angle.sin())
}

// A ridge comes onto a top and leaves it at two peaks of a ring around it. Returns the heading from
// one to the other, or none if there aren't two. A crescent may have a spur on its upwind side,
// which near the top can be higher than a horn, or hide it. So the ring is widened to see which
// reach furthest, until two rings in a row have just two peaks.
pub fn Landscape.heading_through(self, top: Section) -> Vector? {
  var heading: Vector? = none, had_two = false
  for (scale, share) in [(1.0, 0.25), (1.5, 0.5), (2.0, 1.0), (3.0, 1.0)] {
    heights = List.filled_by(ring.cells, at => {
      @lowest_along(top.center, toward_ring(F64(at) + 0.5) * (scale * top.outlook()))
    })

    // A wide ring may be off the dune, where low peaks are only scattered slabs.
    peaks = ring.peaks(heights, share * @relief).sorted_by(peak => -peak.height)
    [first, second, ..] = peaks else break
    if had_two and peaks.size == 2 { break }
    had_two = peaks.size == 2

    chord = toward_ring(first.center) - toward_ring(second.center)
    heading = (if chord.dot(top.heading) < 0.0 { -chord } else { chord }).normalize()
  }

  heading
}

// The most that a heading leans in one step, in cells aside for each cell ahead.
const max_lean = 0.25

// Returns the heading for the next step. Where the sand falls away ahead, that leans to the side
// where it falls less, so that a crest goes along a horn and not down the flank beside it.
pub fn Landscape.heading_after(self, last: Section) -> Vector {
  ahead = last.heading * last.outlook()
  fall = last.height - @surface.at(last.center + ahead)
  if fall < @relief or @depths.at(last.center) - @depths.at(last.center + ahead) < @relief {
    return last.heading
  }

  left = @lowest_along(last.center, ahead.rotate(half_left))
  right = @lowest_along(last.center, ahead.rotate(half_right))
  lean = ((right - left) / fall).clamp(-max_lean, max_lean)
  last.heading.rotate(vec2(1.0, lean).normalize_or_zero())
}

// A ridge of rock isn't a dune, even if there's a drift against it.
pub fn Landscape.is_sandy(self, cell: Int) -> Bool {
  @sand[cell] > 0 and @depths.values[cell] >= @relief
}

pub fn Landscape.is_bare(self, place: Vector) -> Bool {
  cell = @surface.grid.cell_at(whole_cells(place.x), whole_cells(place.y)) else return true
  @sand[cell] == 0
}

// The places that it looks at are at most a cell apart, so their cells touch.
pub fn Landscape.has_sand_between(self, from: Vector, to: Vector) -> Bool {
  parts = whole_cells((to - from).max_abs_component()) + 1
  for part in 0..=parts {
    if @is_bare(from + (to - from) * (F64(part) / F64(parts))) { return false }
  }

  true
}

// Sand that's this thin only stands out here and there.
pub fn Landscape.is_thin(self, section: Section) -> Bool {
  @depths.at(section.center) < 2.0 * @relief
}

// Says whether the top is sand, and the ground falls from it by the relief on both sides before it
// gets any higher.
pub fn Landscape.stands_out(self, section: Section) -> Bool {
  // A cut may pass between the cells of a thin ridge's top.
  top = @surface.highest_around(section.center)
  summit = max(section.height, @surface.values[top])
  across = section.heading.perpendicular()
  @is_sandy(top) and @falls(section, across, summit) and @falls(section, -across, summit)
}

// Ground that stays within half a slab of one height for more cells than this is a plain, and not
// a ridge's side. So a level top may be twice as broad.
const plain_cells = 12

// A cap that's any wider is on a plain, or lies along its ridge.
pub fn Landscape.widest_cap(self) -> F64 { 2.0 * F64(plain_cells) * (@relief + 1.0) }

// It gives up at a plain, or where rough ground is still high at 8 times the cap's width.
fn Landscape.falls(self, section: Section, toward: Vector, summit: F64) -> Bool {
  var level = section.height, level_since = 0
  for cells in 1..8 * whole_cells(section.width + 2.0) {
    height = @surface.at(section.center + toward * F64(cells))
    if (height - level).abs() >= 0.5 { (level, level_since) = (height, cells) }
    if F64(cells) > section.width / 2.0 {
      if summit - height >= @relief { return true }
      if height > summit { return false }
    }

    if cells - level_since > plain_cells { return false }
  }

  false
}

// How steeply each part of a crest may slope along its line, as a multiple of the slope to its
// sides.
pub table Part | max_pitch: F64 {
  start        | 0.7
  end          | 1.5
  middle       | 2.5
}

// A ridge's flank has peaks too, on a cut that runs along it, but they aren't level. It's enough
// for the sand's depth to be level, since a ridge may run down a hillside.
pub fn Landscape.is_level(self, section: Section, part: Part) -> Bool {
  // A cut's heights are a cell apart, so its cap may end on a flat top, short of any slope.
  var half = section.width / 2.0
  if section.fall_on(@surface, half) < @relief / 8.0 { half += 1.0 }

  section.is_level_on(@surface, half, part.max_pitch)
    or section.is_level_on(@depths, half, part.max_pitch)
}

// Says whether it's on a narrow top that stands well above the ground beside it, as in steep sand.
pub fn Landscape.is_sharp(self, section: Section) -> Bool {
  section.width < 4.0 and section.fall_on(@surface, section.outlook()) >= 2.0 * @relief
}

// A sharp summit may fall between two rows and two columns, so that none of them is level there.
pub fn Landscape.is_sharp_summit(self, section: Section, cell: Int) -> Bool {
  @surface.grid.neighbors(cell).all(neighbor => @surface.values[neighbor] <= section.height)
    and @is_sharp(section)
}

// Says whether a section that's downhill from `top` is on a horn, and not on a round end. A cone's
// cap gets wider on the way down, and a horn's is less than 0.7 times as wide as that.
pub fn Landscape.is_horn(self, section: Section, top: Section) -> Bool {
  run = (section.center - top.center).length()
  drop = top.height - section.height
  drop > 0.0 and section.width < 0.7 * 2.0 * run * (@relief / drop).sqrt()
}

// Says whether a step goes down too steeply for a crest. The first test spares most steps the
// second.
pub fn Landscape.drops_off(self, from: Section, to: Section) -> Bool {
  (from.height - to.height) * to.width > @relief and not @is_level(to, :middle)
}

// Returns how far a layer falls from the center to both sides, on average.
fn Section.fall_on(self, layer: Surface, cells_aside: F64) -> F64 {
  side = @heading.perpendicular() * cells_aside
  layer.at(@center) - (layer.at(@center - side) + layer.at(@center + side)) / 2.0
}

fn Section.is_level_on(self, layer: Surface, half: F64, pitch: F64) -> Bool {
  fall = @fall_on(layer, half)

  // A gentle slope is a flight of flat steps, so it's measured over longer spans too.
  var span = 1.0
  while span <= max(half, 2.0) {
    rise = layer.at(@center + @heading * span) - layer.at(@center - @heading * span)
    if rise.abs() * half >= pitch * fall * 2.0 * span { return false }
    span *= 2.0
  }

  true
}
