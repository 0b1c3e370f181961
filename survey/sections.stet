// The ground as the survey sees it, and the sections that are cut across it in any direction.

import vectors { vec2 }
import ../model/grid { Grid }
import ./profile { Peak, peak_at, whole_cells }
import ./surface { Surface }
import ./transects { Vector, cell_under }

pub type Landscape {
  // The heights and the depths of sand, both smoothed.
  pub readonly surface: Surface,
  pub readonly depths: Surface,

  // The slabs on each cell, with no smoothing.
  pub readonly sand: [Size],
  pub readonly relief: F64,

  // The heights along a section. They're kept here to save making a list for each one.
  heights: List<F64> = [],
}

pub fn Landscape.new(
  grid: Grid,
  bedrock: [i32],
  sand: [Size],
  relief: F64,
  smoothing: Size,
) -> Landscape {
  heights = List.filled_by(sand.size, cell => F64(bedrock[cell] + sand[cell]))
  Landscape {
    surface: Surface.smoothed(heights, grid, smoothing),
    depths: Surface.smoothed(sand.map(depth => F64(depth)), grid, smoothing),
    sand,
    relief,
  }
}

// The peak on a cut that's square to `heading`, which is one cell long. The center isn't wrapped,
// so it may be beyond an edge. The width is that of the peak's cap, which is the part that's
// within half the relief of its top.
pub data Section { center: Vector, heading: Vector, width: F64, height: F64 }

// A heading is turned by 45° when it's rotated by one of these.
const slant = F64(0.5).sqrt()
pub const half_left = vec2(slant, -slant)
pub const half_right = vec2(slant, slant)

pub fn Section.reversed(self) -> Section { Section { ..self, heading: -@heading } }

// Steep sand narrows a dune's cap, but its horns are no nearer. So a narrower cap than this looks
// as far as one of this width.
const least_outlook_width = 3.5

// On a broad top, a section looks much the same whichever way it's cut. The ground that's this far
// away shows where the ridge goes on.
pub fn Section.outlook(self) -> F64 { 2.0 * max(@width, least_outlook_width) }

// Smoothing spreads a ridge that's one cell wide into a cap of up to this many.
const one_cell_cap = 2.5

// Says whether its ridge is more than one cell wide.
pub fn Section.is_broad(self) -> Bool { @width > one_cell_cap }

// Finds the peak that `origin` is on, unless its cap reaches more than `reach` cells from there.
pub fn Landscape.cut(edit self, origin: Vector, heading: Vector, reach: F64) -> Section? {
  across = heading.perpendicular()
  middle = whole_cells(reach) + 1
  @heights.grow_to(2 * middle + 1, 0.0)
  @heights[middle] = @surface.at(origin)

  // The cut grows at both ends, until they're below the cap of the highest point so far.
  var first = middle, last = middle, top = middle
  for _ in 0..middle {
    if @heights[first] > @heights[top] - @relief / 2.0 {
      first -= 1
      @heights[first] = @surface.at(origin + across * F64(first - middle))
      if @heights[first] > @heights[top] { top = first }
    }

    if @heights[last] > @heights[top] - @relief / 2.0 {
      last += 1
      @heights[last] = @surface.at(origin + across * F64(last - middle))
      if @heights[last] > @heights[top] { top = last }
    }

    if max(@heights[first], @heights[last]) <= @heights[top] - @relief / 2.0 {
      Peak { center, width, height } = peak_at(@heights, top, @relief)
      return Section {
        center: origin + across * (center - 0.5 - F64(middle)),
        heading,
        width,
        height,
      }
    }
  }

  none
}

pub fn Landscape.is_bare(self, place: Vector) -> Bool {
  cell = cell_under(place, @surface.grid) else return true
  @sand[cell] == 0
}

// The places that it looks at are at most a cell apart, so their cells touch.
pub fn Landscape.has_sand_between(self, from: Vector, to: Vector) -> Bool {
  parts = whole_cells((to - from).max_abs_component()) + 1
  for part in 0..=parts {
    if @is_bare(from + (to - from) * (F64(part) / F64(parts))) { return false }
  }

  true
}
