// Traces crest lines. The map is cut into transects that run across the dunes, and a crest is a
// chain of peaks, one on each of a run of transects.

import ../model/grid { Cells, Grid }
import ../model/ground { Ground }
import ../model/wind { Heading }
import ./profile { Span, whole_cells }

pub type Relief = F64 where 0.01 <= it <= 1e12

// What counts as a crest, and as the same crest.
pub data Survey {
  // How many slabs the smoothed surface has to fall on both sides. The sand has to be as deep.
  min_relief: Relief = 1.5,

  // How many rows or columns it has to span. It's enough to span the whole of a narrower map.
  min_length: Cells = 6,

  // How many times the surface is blurred with its neighbors first, to hide single slabs.
  smoothing: Size = 3,

  // How far it may move between two reports, and still be matched.
  max_shift: Cells = 12,
}

// A place on the map, in cells from its northwest corner. The first cell's center is (0.5, 0.5).
pub data Point { x: F64, y: F64 }

// A loop goes right around a wrapping map, so that its last point leads to its first.
pub data Line { points: List<Point>, is_loop: Bool }

// The map's rows, or else its columns.
pub data Transects { grid: Grid, are_rows: Bool }

pub fn Transects.along(self) -> Span {
  Span { cells: if @are_rows { @grid.width } else { @grid.height }, wraps: @grid.edges is :wrap }
}

pub fn Transects.across(self) -> Span { @turned().along() }

fn Transects.turned(self) -> Transects { Transects { grid: @grid, are_rows: not @are_rows } }

fn Transects.cell(self, transect: Int, at: Int) -> Int {
  if @are_rows { transect * @grid.width + at } else { at * @grid.width + transect }
}

pub fn Transects.point(self, along: F64, across: F64) -> Point {
  if @are_rows { Point { x: along, y: across } } else { Point { x: across, y: along } }
}

// Returns how far a point is along the transects, and how far across them.
pub fn Transects.coordinates(self, point: Point) -> (F64, F64) {
  if @are_rows { (point.x, point.y) } else { (point.y, point.x) }
}

// Returns the same for the shortest way from one point to another.
pub fn Transects.gaps(self, from: Point, to: Point) -> (F64, F64) {
  (start, end) = (@coordinates(from), @coordinates(to))
  (@along().gap(start.0, end.0), @across().gap(start.1, end.1))
}

// Returns the value in the next or the previous cell, or the cell's own at an open edge.
fn Transects.beside(self, values: [F64], transect: Int, at: Int, offset: Int) -> F64 {
  span = @along()
  if 0 <= at + offset < span.cells { return values[@cell(transect, at + offset)] }
  values[@cell(transect, if span.wraps { (at + offset).floor_mod(span.cells) } else { at })]
}

pub fn trace_crests(ground: Ground, wind: Heading, survey: Survey) -> List<Line> {
  surface = smoothed(ground.heights().map(height => F64(height)), ground.grid, survey.smoothing)
  depths = smoothed(ground.sand.map(depth => F64(depth)), ground.grid, survey.smoothing)
  transects = across_dunes(depths, ground.grid, wind)
  span = transects.along()

  peaks = List.filled_by(transects.across().cells, transect => {
    heights = List.filled_by(span.cells, at => surface[transects.cell(transect, at)])

    // A ridge of rock isn't a dune, even if there's a drift against it.
    span.peaks(heights, survey.min_relief).filter(position => {
      cell = transects.cell(transect, whole_cells(position))
      ground.sand[cell] > 0 and depths[cell] >= survey.min_relief
    })
  })

  shortest = min(survey.min_length, peaks.size)
  chains(peaks, transects).filter(line => line.points.size >= shortest)
}

fn smoothed(take values: List<F64>, grid: Grid, passes: Size) -> List<F64> {
  var blurred = List.filled(values.size, 0.0)
  for pass in 0..2 * passes {
    transects = Transects { grid, are_rows: pass % 2 == 0 }
    for y in 0..grid.height {
      for x in 0..grid.width {
        (transect, at) = if transects.are_rows { (y, x) } else { (x, y) }
        sides =
          transects.beside(values, transect, at, -1) + transects.beside(values, transect, at, 1)
        blurred[y * grid.width + x] = sides / 4.0 + values[y * grid.width + x] / 2.0
      }
    }

    swap(edit values, edit blurred)
  }

  values
}

// Transects follow the wind, unless the sand clearly undulates the other way. It does where dunes
// lie along the wind, or were built by an earlier one. A crescent undulates both ways.
fn across_dunes(depths: [F64], grid: Grid, wind: Heading) -> Transects {
  usual = Transects { grid, are_rows: wind.east.abs() >= wind.south.abs() }
  if usual.turned().undulation(depths) > 2.0 * usual.undulation(depths) {
    usual.turned()
  } else {
    usual
  }
}

fn Transects.undulation(self, depths: [F64]) -> F64 {
  var total = 0.0
  for transect in 0..@across().cells {
    for at in 0..@along().cells {
      rise = @beside(depths, transect, at, 1) - depths[@cell(transect, at)]
      total += rise * rise
    }
  }

  total
}

// How far a crest may shift from one transect to the next. This follows a crest that's within 68°
// of square to them.
const max_slant = 2.5

data Link { next: Int? = none, has_previous: Bool = false, is_used: Bool = false }

// Joins each transect's peaks to the next one's. Where a crest forks, the nearer branch continues
// it.
fn chains(peaks: [List<F64>], transects: Transects) -> List<Line> {
  var links = peaks.map(positions => List.filled(positions.size, Link {}))
  for transect in 0..if transects.across().wraps { peaks.size } else { peaks.size - 1 } {
    following = (transect + 1) % peaks.size
    for (from, to) in transects.along().pairs(peaks[transect], peaks[following], max_slant) {
      links[transect][from].next = to
      links[following][to].has_previous = true
    }
  }

  // Once the chains that have a first peak are taken, only loops are left.
  var lines = List<Line>()
  for is_loop in [false, true] {
    for transect, positions in peaks {
      for index in 0..positions.size {
        link = links[transect][index]
        if link.is_used or link.has_previous != is_loop { continue }
        lines.push(Line { points: follow(edit links, peaks, transects, transect, index), is_loop })
      }
    }
  }

  lines
}

fn follow(
  edit links: List<List<Link>>,
  peaks: [List<F64>],
  transects: Transects,
  first_transect: Int,
  first_index: Int,
) -> List<Point> {
  var points = List<Point>(), transect = first_transect, index = first_index
  while not links[transect][index].is_used {
    links[transect][index].is_used = true
    points.push(transects.point(peaks[transect][index], F64(transect) + 0.5))
    index = links[transect][index].next else break
    transect = (transect + 1) % peaks.size
  }

  points
}
