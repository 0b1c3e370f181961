// Sand fences. A fence is full of gaps, so slabs hop and slump through it, but it casts a shadow as
// ground of its height would.

import ./grid { Grid }
import ./shelter { Airflow, levels_per_slab }

pub data Cell { x: Int, y: Int }

pub type FenceHeight = Int where 1 <= it < 1 << 31

// A straight fence, which covers both of its end cells. Its height is in slabs above the ground
// that it's put up on, and its top stays there as sand comes and goes.
pub data Fence { from: Cell, to: Cell, height: FenceHeight }

// The part of a fence that's on one cell.
data Post { fence: Size, cell: Size, top: Int }

// The tallest fence shadow that ever falls on a cell, and the height that the cell began with.
data Lee { fence: Size, level: Int, floor: Int }

pub type Fences { count: Size, posts: List<Post>, lees: Map<Size, Lee> }

pub fn fits(fence: Fence, grid: Grid) -> Bool {
  grid.has(fence.from.x, fence.from.y) and grid.has(fence.to.x, fence.to.y)
}

// Each cell shares a side with the last, so that a slanting wind can't slip between two of them.
fn Fence.cells(self) -> List<Cell> {
  dx = @to.x - @from.x
  dy = @to.y - @from.y
  var cells: List<Cell> = [@from], across = 0, down = 0
  for _ in 0..dx.abs() + dy.abs() {
    if (2 * across + 1) * dy.abs() < (2 * down + 1) * dx.abs() { across += 1 } else { down += 1 }
    cells.push(Cell { x: @from.x + across * dx.sign(), y: @from.y + down * dy.sign() })
  }

  cells
}

pub fn Fences.new(fences: [Fence], grid: Grid, heights: [Int]) -> Fences {
  require fences.all(fence => fits(fence, grid)), heights.size == grid.size()

  var posts = List<Post>()
  for index, fence in fences {
    for Cell { x, y } in fence.cells() {
      cell = y * grid.width + x
      posts.push(Post { fence: index, cell, top: heights[cell] + fence.height })
    }
  }

  Fences { count: fences.size, posts, lees: Map() }
}

// Adds one wind's shadows to the ground where fences are credited with sand. A cell goes to the
// fence whose shadow is highest there, or on a tie to the one that's listed first.
pub fn Fences.mark_lees(edit self, airflow: Airflow, heights: [Int]) {
  for post in @posts {
    var cell = post.cell, level = post.top * levels_per_slab

    // A line that's any longer has wrapped around to cells that it has already been over.
    for distance in 0..heights.size {
      if level <= heights[cell] * levels_per_slab { break }
      lee = Lee { fence: post.fence, level, floor: heights[cell] }
      edit best = @lees.get_or_insert(cell, lee)
      if (level, -post.fence) > (best.level, -best.fence) { best = lee }

      cell = airflow.downwind[cell] else break
      level -= if distance == 0 { airflow.first_fall } else { airflow.fall }
    }
  }
}

// Returns the height of whatever stands highest on each cell, whether ground or fence.
pub fn Fences.skyline(self, heights: [Int]) -> List<Int> {
  claim result.size == heights.size and every cell, height in heights { result[cell] >= height }

  var tops = copy heights
  for post in @posts { tops[post.cell] = max(tops[post.cell], post.top) }
  tops
}

// Returns how many slabs each fence's shadow covers, above the ground that was there at the start.
pub fn Fences.trapped(self, heights: [Int]) -> List<Int> {
  var slabs = List.filled(@count, 0)
  for cell, lee in @lees {
    highest_covered = (lee.level - 1).floor_div(levels_per_slab)
    slabs[lee.fence] += max(min(heights[cell], highest_covered) - lee.floor, 0)
  }

  slabs
}
