// Finds where crest lines cross the map's rows or columns.

import vectors { vec2 }
import ./profile { whole_cells }
import ./transects { Line, Transects, Vector }

pub data Crossing {
  line: Size,
  position: F64,

  // This is square to the line, and one cell long. Its x is along the transect, and its y across
  // it.
  normal: Vector,

  // The way that the line runs on the map.
  heading: Vector,
}

// A line that only grazes a transect is left to the transects that run the other way.
pub const min_squareness = 0.5

// Returns the length of line that a crossing with this normal stands for. That's 1 where the line
// is square to the transect, and less as it slants, so that its crossings of rows and of columns
// add up to about its length.
pub fn length_for(normal: Vector) -> F64 { normal.x }

// Returns where the lines cross each transect, in order.
pub fn find(lines: [Line], transects: Transects) -> List<List<Crossing>> {
  (along, across) = (transects.along(), transects.across())
  var found = List.filled(across.cells, List<Crossing>())
  for index, line in lines {
    for at, point in line.points {
      (position, offset) = transects.coordinates(point)
      if line.points.size <= 2 {
        // It may be too short to cross any, so its points stand in for crossings.
        heading = transects.vector(0.0, 1.0)
        crossing = Crossing { line: index, position, normal: vec2(1.0, 0.0), heading }
        found[whole_cells(offset)].push(crossing)
      } else if line.point_after(at) is some(next) {
        (run, rise) = transects.gaps(point, next)
        normal = vec2(rise, -run).normalize_or_zero() * rise.sign()
        if normal.x < min_squareness { continue }

        heading = transects.vector(run, rise).normalize_or_zero()
        (low, high) = (min(offset, offset + rise), max(offset, offset + rise))
        for transect in whole_cells(low + 0.5)..whole_cells(high + 0.5) {
          between = along.wrapped(position + run * (F64(transect) + 0.5 - offset) / rise)
          crossing = Crossing { line: index, position: between, normal, heading }
          found[transect.floor_mod(across.cells)].push(crossing)
        }
      }
    }
  }

  for edit list in found { list.sort_by(crossing => crossing.position) }
  found
}
