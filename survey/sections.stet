// Cuts sections across the ground in any direction, and judges whether they cross a ridge of sand.

import ../model/grid { Grid }
import ./profile { Peak, peak_at, whole_cells }
import ./surface { Surface }
import ./transects { Vector }

pub type Landscape {
  pub readonly surface: Surface,
  depths: Surface,
  sand: [Size],
  relief: F64,

  // The heights along a section. They're kept here to save making a list for each one.
  heights: List<F64> = [],
}

pub fn Landscape.new(
  grid: Grid,
  bedrock: [i32],
  sand: [Size],
  relief: F64,
  smoothing: Size,
) -> Landscape {
  heights = List.filled_by(sand.size, cell => F64(bedrock[cell] + sand[cell]))
  Landscape {
    surface: Surface.smoothed(heights, grid, smoothing),
    depths: Surface.smoothed(sand.map(depth => F64(depth)), grid, smoothing),
    sand,
    relief,
  }
}

// The peak on a cut that's square to `heading`, which is one cell long. The center isn't wrapped,
// so it may be beyond an edge.
pub data Section { center: Vector, heading: Vector, width: F64, height: F64 }

pub fn Section.reversed(self) -> Section { Section { ..self, heading: -@heading } }

// Finds the peak that `origin` is on, unless its cap reaches more than `reach` cells from there.
pub fn Landscape.cut(edit self, origin: Vector, heading: Vector, reach: F64) -> Section? {
  across = heading.perpendicular()
  middle = whole_cells(reach) + 1
  @heights.grow_to(2 * middle + 1, 0.0)
  @heights[middle] = @surface.at(origin)

  // The cut grows at both ends, until they're below the cap of the highest point so far.
  var first = middle, last = middle, top = middle
  for _ in 0..middle {
    if @heights[first] > @heights[top] - @relief / 2.0 {
      first -= 1
      @heights[first] = @surface.at(origin + across * F64(first - middle))
      if @heights[first] > @heights[top] { top = first }
    }

    if @heights[last] > @heights[top] - @relief / 2.0 {
      last += 1
      @heights[last] = @surface.at(origin + across * F64(last - middle))
      if @heights[last] > @heights[top] { top = last }
    }

    if max(@heights[first], @heights[last]) <= @heights[top] - @relief / 2.0 {
      Peak { center, width, height } = peak_at(@heights, top, @relief)
      return Section {
        center: origin + across * (center - 0.5 - F64(middle)),
        heading,
        width,
        height,
      }
    }
  }

  none
}

// A ridge of rock isn't a dune, even if there's a drift against it.
pub fn Landscape.is_sandy(self, cell: Int) -> Bool {
  @sand[cell] > 0 and @depths.values[cell] >= @relief
}

// Says whether the top is sand, and the ground falls from it by the relief on both sides before it
// gets any higher.
pub fn Landscape.stands_out(self, section: Section) -> Bool {
  // A cut may pass between the cells of a thin ridge's top.
  top = @surface.highest_around(section.center)
  summit = max(section.height, @surface.values[top])
  across = section.heading.perpendicular()
  @is_sandy(top) and @falls(section, across, summit) and @falls(section, -across, summit)
}

// Ground that's still high at 8 times the cap's width is a plain, and not the ridge's side.
fn Landscape.falls(self, section: Section, toward: Vector, summit: F64) -> Bool {
  for cells in whole_cells(section.width / 2.0) + 1..8 * whole_cells(section.width + 2.0) {
    drop = summit - @surface.at(section.center + toward * F64(cells))
    if drop >= @relief { return true }
    if drop < 0.0 { return false }
  }

  false
}

// How steeply each part of a crest may slope along its line, as a multiple of the slope to its
// sides.
pub table Part | max_pitch: F64 {
  start        | 0.7
  end          | 1.5
  middle       | 2.5
}

// A ridge's flank has peaks too, on a cut that runs along it, but they aren't level. It's enough
// for the sand's depth to be level, since a ridge may run down a hillside.
pub fn Landscape.is_level(self, section: Section, part: Part) -> Bool {
  section.is_level_on(@surface, part.max_pitch) or section.is_level_on(@depths, part.max_pitch)
}

// Says whether a step goes down too steeply for a crest. The first test spares most steps the
// second.
pub fn Landscape.drops_off(self, from: Section, to: Section) -> Bool {
  (from.height - to.height) * to.width > @relief and not @is_level(to, :middle)
}

fn Section.is_level_on(self, layer: Surface, pitch: F64) -> Bool {
  half = @width / 2.0
  side = @heading.perpendicular() * half
  fall = layer.at(@center) - (layer.at(@center - side) + layer.at(@center + side)) / 2.0

  // A gentle slope is a flight of flat steps, so it's measured over longer spans too.
  var span = 1.0
  while span <= max(half, 2.0) {
    rise = layer.at(@center + @heading * span) - layer.at(@center - @heading * span)
    if rise.abs() * half >= pitch * fall * 2.0 * span { return false }
    span *= 2.0
  }

  true
}
