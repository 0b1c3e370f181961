// Finds the ground that's out of the wind. Everything casts a shadow downwind, whose top falls at a
// fixed slope, and a cell is sheltered if its surface is below the top of a shadow.

import ./grid { Grid }
import ./wind { Bearing, Heading, parts_per_cell }

part proofs/shelter

// The height of a shadow is counted in hundredths of a slab.
pub const levels_per_slab = 100

// Returns the highest slab that's under a shadow. A slab whose top is exactly at the shadow's level
// is exposed, so this counts the whole slabs that fit in one level less.
pub fn highest_slab_under(level: Int) -> Int {
  claim result * levels_per_slab < level <= (result + 1) * levels_per_slab

  (level - 1).floor_div(levels_per_slab)
}

// How fast the top of a shadow falls, in hundredths of a slab per cell.
pub type ShadowSlope = Int where 1 <= it <= 1 << 40

// The lines of cells that one wind's shadows follow.
pub type Airflow {
  grid: Grid,
  pub readonly heading: Heading,

  // The next cell on each cell's line, or none at an open edge.
  pub readonly downwind: List<Size?>,

  // How many levels a shadow falls from one cell to the next.
  pub readonly fall: Int,

  // The same, from the cell that casts it. That's less in a slanting wind, whose cells are farther
  // apart. Otherwise a single slab would shelter nothing there, and no ripple could start.
  pub readonly first_fall: ShadowSlope,
} where downwind.size == grid.size() and fall >= 1
  claim @fall >= @first_fall
  claim every next in @downwind {
    if next is some(cell) { cell < @downwind.size }
  }

pub fn Airflow.new(grid: Grid, heading: Heading, slope: ShadowSlope) -> Airflow {
  claim result.is_for(grid, heading, slope)

  downwind = List.filled_by(grid.size(), cell => next_cell(grid, heading, cell))
  fall = slope * parts_per_cell / max(heading.east.abs(), heading.south.abs())
  Airflow { grid, heading, downwind, fall, first_fall: slope }
}

// Follows the wind from its own bearing to the next. Laying the lines out again visits every cell,
// so that's skipped if the wind hasn't turned.
pub fn Airflow.turn(edit self, from: Bearing, to: Bearing) {
  if to != from { self = Airflow.new(@grid, Heading.new(to), @first_fall) }
}

// Its lines run downwind, and its shadows fall at the slope over the distance that they've come.
pub spec fn Airflow.is_for(self, grid: Grid, heading: Heading, slope: Int) -> Bool {
  forward = max(heading.east.abs(), heading.south.abs())
  @heading == heading
    and @first_fall == slope
    and @fall * forward <= slope * parts_per_cell < (@fall + 1) * forward
    and @grid == grid
    and every cell, next in @downwind { is_downwind(grid, heading, cell, next) }
}

// `next` is one cell on along the wind's main axis, and at most one cell aside, the way it leans.
spec fn is_downwind(grid: Grid, heading: Heading, cell: Int, next: Size?) -> Bool {
  (x, y) = (cell % grid.width, cell / grid.width)
  (dx, dy) = (heading.east.sign(), heading.south.sign())
  next == grid.cell_at(x + dx, y + dy)
    or next
      == if heading.east.abs() >= heading.south.abs() {
        grid.cell_at(x + dx, y)
      } else {
        grid.cell_at(x, y + dy)
      }
}

// A line moves one cell at a time along the axis that's nearest to the wind. All lines step
// sideways at the same places, so they never cross or leave a gap.
fn next_cell(grid: Grid, heading: Heading, cell: Size) -> Size? {
  claim is_downwind(grid, heading, cell, result)

  x = cell % grid.width
  y = cell / grid.width
  if heading.east.abs() >= heading.south.abs() {
    grid.cell_at(x + heading.east.sign(), y + sidestep(x, heading.east, heading.south))
  } else {
    grid.cell_at(x + sidestep(y, heading.south, heading.east), y + heading.south.sign())
  }
}

fn sidestep(at: Int, forward: Int, sideways: Int) -> Int {
  proved require sideways.abs() <= forward.abs()
  claim result == 0 or result == sideways.sign()

  traveled = at * forward.sign()
  run = forward.abs()
  ((traveled + 1) * sideways + run / 2).floor_div(run)
    - (traveled * sideways + run / 2).floor_div(run)
}

// The cell that's some number of cells down the line from another, or none past an open edge.
pub spec fn Airflow.down_the_line(self, start: Int, distance: Int) -> Int? {
  claim if result is some(cell) { 0 <= cell < @downwind.size }
  decreases distance

  if distance <= 0 {
    return if 0 <= start < @downwind.size { start } else { none }
  }

  Int(try @downwind[try @down_the_line(start, distance - 1)])
}

// The level of the top of a shadow, at some distance from what casts it.
pub spec fn Airflow.shadow_level(self, top: Int, distance: Int) -> Int {
  top * levels_per_slab - if distance <= 0 { 0 } else { @first_fall + (distance - 1) * @fall }
}

// Every surface that's under a shadow is marked, however far away the shadow starts.
pub spec fn Airflow.marks_every_shadow(self, heights: [Int], tops: [Int], marks: [Bool]) -> Bool {
  heights.size == @downwind.size and marks.size == @downwind.size and every start, top in tops {
    every distance: Int {
      if @down_the_line(start, distance) is some(cell) {
        marks[cell] or heights[cell] * levels_per_slab >= @shadow_level(top, distance)
      }
    }
  }
}

// Every marked surface is under a shadow.
pub spec fn Airflow.marks_only_shadows(self, heights: [Int], tops: [Int], marks: [Bool]) -> Bool {
  heights.size == marks.size and every cell, is_marked in marks {
    if is_marked {
      @is_shaded_to(tops, cell, heights[cell] * levels_per_slab + 1)
    }
  }
}

// Where a shadow starts, and how far it has come.
spec data Ray { start: Int, distance: Int }

// Some shadow on the cell is at least this high.
spec fn Airflow.is_shaded_to(self, tops: [Int], cell: Int, level: Int) -> Bool {
  any ray: Ray { @reaches(tops, ray, cell, level) }
}

spec fn Airflow.reaches(self, tops: [Int], ray: Ray, cell: Int, level: Int) -> Bool {
  0 <= ray.start < tops.size
    and ray.distance >= 0
    and @down_the_line(ray.start, ray.distance) == cell
    and @shadow_level(tops[ray.start], ray.distance) >= level
}

// Says which cells are sheltered, given the heights of their surfaces and of what stands on them.
pub fn Airflow.shelter(self, heights: [Int], tops: [Int]) -> List<Bool> {
  require heights.size == @downwind.size, tops.size == @downwind.size
  claim @marks_every_shadow(heights, tops, result) and @marks_only_shadows(heights, tops, result)

  levels = @shadows(tops)
  List.filled_by(heights.size, cell => levels[cell] > heights[cell] * levels_per_slab)
}

// Each level is that of the highest shadow on its cell, counting the cell's own top.
pub spec fn Airflow.are_shadows_of(self, tops: [Int], levels: [Int]) -> Bool {
  levels.size == @downwind.size and @are_cast(tops, levels) and every start, top in tops {
    every distance: Int {
      if @down_the_line(start, distance) is some(cell) {
        levels[cell] >= @shadow_level(top, distance)
      }
    }
  }
}

// Returns the level of the highest shadow on each cell.
pub fn Airflow.shadows(self, tops: [Int]) -> List<Int> {
  require tops.size == @downwind.size
  claim @are_shadows_of(tops, result)

  var levels = tops.map(top => top * levels_per_slab)
  prove every cell, level in levels { @is_shaded_to(tops, cell, level) } by {
    prove @reaches(tops, Ray { start: cell, distance: 0 }, cell, level)
  }

  // Level ground shades nothing, and the bare rock often is.
  if tops.all(top => top == tops[0]) { return levels }

  @start_shadows(tops, edit levels)
  @sweep(proof_only(tops), edit levels)
  @finish_shadows(proof_only(tops), edit levels)
  prove every start, top in tops {
    every distance: Int {
      if @down_the_line(start, distance) is some(cell) {
        levels[cell] >= @shadow_level(top, distance)
      }
    }
  } by {
    shadows_reach(self, tops, levels, start, distance)
  }

  levels
}

fn Airflow.start_shadows(self, tops: [Int], edit levels: [Int]) {
  require tops.size == @downwind.size, levels.size == @downwind.size
  proved require @are_cast(tops, levels)
  claim only_rose(old levels, levels) and @are_cast(tops, levels)
  claim every cell, top in tops {
    @next_reaches(levels, cell, top * levels_per_slab - @first_fall)
  }

  for cell, top in tops {
    next = @downwind[cell] else continue
    prove @reaches(
      tops,
      Ray { start: cell, distance: 1 },
      next,
      top * levels_per_slab - @first_fall,
    )
    levels[next] = max(levels[next], top * levels_per_slab - @first_fall)
  }
}

// Hands each cell's shadow on to the next, starting from the upwind corner. That completes every
// shadow that doesn't cross a wrapping edge.
fn Airflow.sweep(self, tops: ProofOnly<[Int]>, edit levels: [Int]) {
  proved require levels.size == @downwind.size and @are_cast(tops, levels)
  claim only_rose(old levels, levels) and @are_cast(tops, levels)

  for row in 0..@grid.height {
    invariant @are_cast(tops, levels)

    y = if @heading.south >= 0 { row } else { @grid.height - 1 - row }
    for column in 0..@grid.width {
      x = if @heading.east >= 0 { column } else { @grid.width - 1 - column }
      cell = y * @grid.width + x
      next = @downwind[cell] else continue
      proof shadow_goes_on(self, tops, cell, levels[cell])
      levels[next] = max(levels[next], levels[cell] - @fall)
    }
  }
}

// Follows each shadow that stops short to its end. This alone would give the same answer, but could
// go over a long shadow once for each of its cells.
fn Airflow.finish_shadows(self, tops: ProofOnly<[Int]>, edit levels: [Int]) {
  require levels.size == @downwind.size
  proved require @are_cast(tops, levels)
  claim only_rose(old levels, levels) and @are_cast(tops, levels)
  claim every cell, level in levels { @next_reaches(levels, cell, level - @fall) }

  for start in 0..levels.size {
    invariant @are_cast(tops, levels)

    var cell = start
    while @downwind[cell] is some(next) and levels[cell] - @fall > levels[next] {
      invariant every done in 0..start + 1 {
        done == cell or @next_reaches(levels, done, levels[done] - @fall)
      }

      decreases levels[cell] - Int.min_value()

      proof shadow_goes_on(self, tops, cell, levels[cell])
      levels[next] = levels[cell] - @fall
      cell = next
    }
  }
}
