// Points and lines on the map, and the rows and columns that they cross.

import vectors { Vec2, vec2 }
import ../model/grid { Grid }
import ./profile { Span, whole_cells }

// A place on the map, in cells from its northwest corner. The first cell's center is (0.5, 0.5).
pub data Point { x: F64, y: F64 }

// A movement, or a place that may be off the map. x is to the east, and y to the south.
pub type Vector = Vec2<F64>

pub fn to_vector(point: Point) -> Vector { vec2(point.x, point.y) }

// Brings a place that has gone over a wrapping edge back onto the map.
pub fn to_point(place: Vector, grid: Grid) -> Point {
  rows = Transects { grid, are_rows: true }
  Point { x: rows.along().wrapped(place.x), y: rows.across().wrapped(place.y) }
}

// Returns the cell that a place is on, or none if that's beyond an open edge.
pub inline fn cell_under(place: Vector, grid: Grid) -> Size? {
  grid.cell_at(whole_cells(place.x), whole_cells(place.y))
}

// Returns the way between two places, over a wrapping edge if that's shorter.
pub fn shortest_way(from: Vector, to: Vector, grid: Grid) -> Vector {
  rows = Transects { grid, are_rows: true }
  vec2(rows.along().gap(from.x, to.x), rows.across().gap(from.y, to.y))
}

// Visits `from`, and then places about a cell apart on the way from it, short of the way's end.
pub fn each_place(from: Vector, way: Vector, visit: fn(Vector)) {
  visit(from)
  parts = whole_cells(way.max_abs_component() + 0.5)
  for part in 1..parts { visit(from + way * (F64(part) / F64(parts))) }
}

// A loop's last point leads to its first.
pub data Line { points: List<Point>, is_loop: Bool }

pub fn Line.point_after(self, at: Size) -> Point? {
  if at + 1 < @points.size { @points[at + 1] } else if @is_loop { @points[0] } else { none }
}

// The map's rows, or else its columns.
pub data Transects { grid: Grid, are_rows: Bool }

pub fn Transects.along(self) -> Span {
  Span { cells: if @are_rows { @grid.width } else { @grid.height }, wraps: @grid.edges is :wrap }
}

pub fn Transects.across(self) -> Span { @turned().along() }

fn Transects.turned(self) -> Transects { Transects { grid: @grid, are_rows: not @are_rows } }

pub fn Transects.cell(self, transect: Int, at: Int) -> Int {
  if @are_rows { transect * @grid.width + at } else { at * @grid.width + transect }
}

pub fn Transects.point(self, along: F64, across: F64) -> Point {
  if @are_rows { Point { x: along, y: across } } else { Point { x: across, y: along } }
}

// Returns the movement on the map that goes so far along the transects, and so far across them.
pub fn Transects.vector(self, along: F64, across: F64) -> Vector {
  to_vector(@point(along, across))
}

// Returns how far a point is along the transects, and how far across them.
pub fn Transects.coordinates(self, point: Point) -> (F64, F64) {
  if @are_rows { (point.x, point.y) } else { (point.y, point.x) }
}

// Returns the same for the shortest way from one point to another.
pub fn Transects.gaps(self, from: Point, to: Point) -> (F64, F64) {
  (start, end) = (@coordinates(from), @coordinates(to))
  (@along().gap(start.0, end.0), @across().gap(start.1, end.1))
}
