// A layer of the map that's been smoothed, and can be read between the cells' centers.

import ../model/grid { Edges, Grid }
import ./profile { whole_cells }
import ./transects { Vector }

pub type Surface { pub readonly grid: Grid, pub readonly values: List<F64> }

// Each pass blurs along the rows, and then along the columns.
pub fn Surface.smoothed(take values: List<F64>, grid: Grid, passes: Size) -> Surface {
  var blurred = List<F64>()
  for _ in 0..passes {
    blurred.grow_to(values.size, 0.0)
    blur(edit blurred, values, grid.width, 1, grid.edges)
    blur(edit values, blurred, grid.size(), grid.width, grid.edges)
  }

  Surface { grid, values }
}

// Mixes each value with those that are `stride` before and after it, in the same run of `run`.
fn blur(edit blurred: [F64], values: [F64], run: Int, stride: Int, edges: Edges) {
  for start in 0..values.size by run {
    (first, last) = (start, start + run - stride)
    for cell in first + stride..last {
      blurred[cell] = mixed(values[cell - stride], values[cell], values[cell + stride])
    }

    (before, after) = if edges is :wrap { (last, first) } else { (first, last) }
    (second, penultimate) = (min(first + stride, last), max(last - stride, first))
    for at in 0..stride {
      blurred[first + at] = mixed(values[before + at], values[first + at], values[second + at])
      blurred[last + at] = mixed(values[penultimate + at], values[last + at], values[after + at])
    }
  }
}

fn mixed(before: F64, middle: F64, after: F64) -> F64 { (before + after) / 4.0 + middle / 2.0 }

// Blends the four cells around a place.
pub inline fn Surface.at(self, place: Vector) -> F64 {
  (x, y) = (whole_cells(place.x - 0.5), whole_cells(place.y - 0.5))
  (east, south) = (place.x - 0.5 - F64(x), place.y - 0.5 - F64(y))
  [a, b, c, d] = @square(x, y)
  blend(blend(@values[a], @values[b], east), blend(@values[c], @values[d], east), south)
}

fn blend(from: F64, to: F64, share: F64) -> F64 { from + (to - from) * share }

// Returns the highest of the four cells around a place.
pub fn Surface.highest_around(self, place: Vector) -> Int {
  cells = @square(whole_cells(place.x - 0.5), whole_cells(place.y - 0.5))
  var highest = cells[0]
  for cell in cells {
    highest = if @values[cell] > @values[highest] { cell } else { highest }
  }

  highest
}

// Returns two cells by two, row by row from the one at a position.
inline fn Surface.square(self, x: Int, y: Int) -> [Int; 4] {
  if 0 <= x < @grid.width - 1 and 0 <= y < @grid.height - 1 {
    cell = y * @grid.width + x
    return [cell, cell + 1, cell + @grid.width, cell + @grid.width + 1]
  }

  [@nearest(x, y), @nearest(x + 1, y), @nearest(x, y + 1), @nearest(x + 1, y + 1)]
}

// The ground beyond an open edge is taken to be level with the edge.
fn Surface.nearest(self, x: Int, y: Int) -> Int {
  @grid.cell_at(x, y)
    else (y.clamp(0, @grid.height - 1) * @grid.width + x.clamp(0, @grid.width - 1))
}
