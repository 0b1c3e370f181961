// Finds the ground that's out of the wind. Everything casts a shadow downwind, whose top falls at a
// fixed slope, and a cell is sheltered if its surface is below the top of a shadow.

import ./grid { Grid }
import ./wind { Heading, parts_per_cell }

// The height of a shadow is counted in hundredths of a slab.
pub const levels_per_slab = 100

// How fast the top of a shadow falls, in hundredths of a slab per cell.
pub type ShadowSlope = Int where 1 <= it <= 1 << 40

// The lines of cells that one wind's shadows follow.
pub type Airflow {
  grid: Grid,
  pub readonly heading: Heading,

  // The next cell on each cell's line, or none at an open edge.
  pub readonly downwind: List<Size?>,

  // How many levels a shadow falls from one cell to the next.
  pub readonly fall: Int,

  // The same, from the cell that casts it. That's less in a slanting wind, whose cells are farther
  // apart. Otherwise a single slab would shelter nothing there, and no ripple could start.
  pub readonly first_fall: ShadowSlope,
} where downwind.size == grid.size() and fall >= 1

pub fn Airflow.new(grid: Grid, heading: Heading, slope: ShadowSlope) -> Airflow {
  downwind = List.filled_by(grid.size(), cell => next_cell(grid, heading, cell))
  fall = slope * parts_per_cell / max(heading.east.abs(), heading.south.abs())
  Airflow { grid, heading, downwind, fall, first_fall: slope }
}

// A line moves one cell at a time along the axis that's nearest to the wind. All lines step
// sideways at the same places, so they never cross or leave a gap.
fn next_cell(grid: Grid, heading: Heading, cell: Size) -> Size? {
  x = cell % grid.width
  y = cell / grid.width
  if heading.east.abs() >= heading.south.abs() {
    grid.cell_at(x + heading.east.sign(), y + sidestep(x, heading.east, heading.south))
  } else {
    grid.cell_at(x + sidestep(y, heading.south, heading.east), y + heading.south.sign())
  }
}

fn sidestep(at: Int, forward: Int, sideways: Int) -> Int {
  traveled = at * forward.sign()
  run = forward.abs()
  ((traveled + 1) * sideways + run / 2).floor_div(run)
    - (traveled * sideways + run / 2).floor_div(run)
}

// Says which cells are sheltered, given the heights of their surfaces and of what stands on them.
pub fn Airflow.shelter(self, heights: [Int], tops: [Int]) -> List<Bool> {
  require heights.size == @downwind.size, tops.size == @downwind.size

  var levels = tops.map(top => top * levels_per_slab)
  @start_shadows(tops, edit levels)
  @sweep(edit levels)
  @finish_shadows(edit levels)
  List.filled_by(heights.size, cell => levels[cell] > heights[cell] * levels_per_slab)
}

fn Airflow.start_shadows(self, tops: [Int], edit levels: [Int]) {
  for cell, top in tops {
    next = @downwind[cell] else continue
    levels[next] = max(levels[next], top * levels_per_slab - @first_fall)
  }
}

// Hands each cell's shadow on to the next, starting from the upwind corner. That completes every
// shadow that doesn't cross a wrapping edge.
fn Airflow.sweep(self, edit levels: [Int]) {
  for row in 0..@grid.height {
    y = if @heading.south >= 0 { row } else { @grid.height - 1 - row }
    for column in 0..@grid.width {
      x = if @heading.east >= 0 { column } else { @grid.width - 1 - column }
      cell = y * @grid.width + x
      next = @downwind[cell] else continue
      levels[next] = max(levels[next], levels[cell] - @fall)
    }
  }
}

// Follows each shadow that stops short to its end. This alone would give the same answer, but could
// go over a long shadow once for each of its cells.
fn Airflow.finish_shadows(self, edit levels: [Int]) {
  for start in 0..levels.size {
    var cell = start
    while @downwind[cell] is some(next) and levels[cell] - @fall > levels[next] {
      levels[next] = levels[cell] - @fall
      cell = next
    }
  }
}
