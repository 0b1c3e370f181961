// Traces crest lines. The peaks on the map's rows and columns show where the sand stands out, and
// each ridge is then followed both ways from its highest peak.
//
// following.stet draws each crest. It sets out as starting.stet says, and walking.stet decides
// where it ends. Each step is taken by stepping.stet, with the help of steering.stet and
// judging.stet.

import vectors { vec2 }
import ../model/grid { Cells, Grid }
import ./following { Follower }
import ./judging
import ./profile { whole_cells }
import ./sections { Landscape, Section }
import ./transects { Line, Transects, shortest_way, to_vector }

pub type Relief = F64 where 0.01 <= it <= 1e12

// What counts as a crest, and as the same crest.
pub data Survey {
  // How many slabs the smoothed surface has to fall on both sides. The sand has to be as deep.
  min_relief: Relief = 1.5,

  // How many cells long it has to be, along its line. It's enough to span the whole of a narrower
  // map.
  min_length: Cells = 6,

  // How many times the surface is blurred with its neighbors first, to hide single slabs.
  smoothing: Size = 3,

  // How far it may move between two reports, and still be matched.
  max_shift: Cells = 12,
}

// It's given nothing but the ground and the survey, so that the lines can't depend on the wind.
pub fn trace_crests(grid: Grid, bedrock: [i32], sand: [Size], survey: Survey) -> List<Line> {
  land = Landscape.new(grid, bedrock, sand, survey.min_relief, survey.smoothing)
  var peaks = List<Section>()
  for are_rows in [true, false] {
    add_peaks(edit peaks, land, Transects { grid, are_rows }, survey.min_relief)
  }

  peaks.sort_by(peak => -peak.height)

  var follower = Follower.new(land), lines = List<Line>()
  for peak in peaks {
    crest = follower.follow(peak, line => is_long_enough(line, grid, survey.min_length))
    if crest is some(line) { lines.push(line) }
  }

  lines
}

// Adds the peaks from which a crest may start.
fn add_peaks(edit peaks: List<Section>, land: Landscape, transects: Transects, relief: F64) {
  span = transects.along()
  if span.cells == 1 { return }

  heading = transects.vector(0.0, 1.0)
  for transect in 0..transects.across().cells {
    heights = List.filled_by(span.cells, at => land.surface.values[transects.cell(transect, at)])
    for peak in span.peaks(heights, relief) {
      center = transects.vector(peak.center, F64(transect) + 0.5)
      section = Section { center, heading, width: peak.width, height: peak.height }
      cell = transects.cell(transect, whole_cells(peak.center))
      if not judging.is_sandy(land, cell) { continue }
      if judging.is_level(land, section, :start) or judging.is_sharp_summit(land, section, cell) {
        peaks.push(section)
      }
    }
  }
}

// Each end counts for half a cell, so a line through 6 cells of a row is 6 long.
fn is_long_enough(line: Line, grid: Grid, min_length: Cells) -> Bool {
  var length = if line.is_loop { 0.0 } else { 1.0 }
  var place = vec2(0.0, 0.0), least = place, most = place
  for at, point in line.points {
    next = line.point_after(at) else break
    way = shortest_way(to_vector(point), to_vector(next), grid)
    length += way.length()
    place += way
    (least, most) = (least.min(place), most.max(place))
  }

  extent = most - least
  length >= F64(min_length) or extent.x + 1.5 > F64(grid.width) or extent.y + 1.5 > F64(grid.height)
}
