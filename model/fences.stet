// Sand fences. A fence is full of gaps, so slabs hop and slump through it, but it casts a shadow as
// ground of its height would.

import ./grid { Cell, Grid }
import ./shelter { Airflow, ShadowSlope, levels_per_slab }
import ./trapping { Lee }
import ./wind { Heading, Wind }

part proofs/fences

pub type FenceHeight = Int where 1 <= it < 1 << 31

// A straight fence, which covers both of its end cells. Its height is in slabs above the ground
// that it's put up on, and its top stays there as sand comes and goes.
pub data Fence { from: Cell, to: Cell, height: FenceHeight }

// The part of a fence that's on one cell.
data Post { fence: Size, cell: Size, top: Int }

// Each cell's lee is the tallest fence shadow that ever falls on it.
pub type Fences { count: Size, posts: List<Post>, lees: Map<Size, Lee> }

pub fn fits(fence: Fence, grid: Grid) -> Bool {
  grid.has(fence.from.x, fence.from.y) and grid.has(fence.to.x, fence.to.y)
}

// The line between the middles of its end cells passes through this one.
spec fn Fence.covers(self, x: Int, y: Int) -> Bool {
  min(@from.x, @to.x) <= x <= max(@from.x, @to.x)
    and min(@from.y, @to.y) <= y <= max(@from.y, @to.y)
    and is_on_line(gap(@from.x, @to.x), gap(@from.y, @to.y), gap(@from.x, x), gap(@from.y, y))
}

// Where a line runs exactly through a corner, it takes one of the two cells that it only touches.
spec fn is_on_line(wide: Int, deep: Int, across: Int, down: Int) -> Bool {
  0 <= across <= wide
    and 0 <= down <= deep
    and (wide + deep == 0 or -(wide + deep) <= 2 * (across * deep - down * wide) < wide + deep)
}

spec fn gap(from: Int, to: Int) -> Int { max(to - from, from - to) }

// Each cell shares a side with the last, so that a slanting wind can't slip between two of them.
fn Fence.cells(self) -> List<Cell> {
  claim every cell: Cell { result.has(cell) == @covers(cell.x, cell.y) }

  dx = @to.x - @from.x
  dy = @to.y - @from.y
  var cells: List<Cell> = [@from], across = 0, down = 0
  for done in 0..dx.abs() + dy.abs() {
    invariant across + down == done and is_on_line(dx.abs(), dy.abs(), across, down)
    invariant every cell: Cell {
      cells.has(cell)
        == (@covers(cell.x, cell.y) and gap(@from.x, cell.x) + gap(@from.y, cell.y) <= done)
    }

    if (2 * across + 1) * dy.abs() < (2 * down + 1) * dx.abs() { across += 1 } else { down += 1 }
    prove every cell: Cell {
      if @covers(cell.x, cell.y) and gap(@from.x, cell.x) + gap(@from.y, cell.y) == done + 1 {
        gap(@from.x, cell.x) == across
      }
    } by {
      one_cell_at_each_step(dx.abs(), dy.abs(), across, down, gap(@from.x, cell.x) - across)
    }

    cells.push(Cell { x: @from.x + across * dx.sign(), y: @from.y + down * dy.sign() })
  }

  cells
}

pub fn Fences.new(fences: [Fence], grid: Grid, heights: [Int]) -> Fences {
  require fences.all(fence => fits(fence, grid)), heights.size == grid.size()
  claim result.stand_as(fences, grid, heights) and result.have_no_lees()

  var posts = List<Post>()
  for index, fence in fences {
    invariant every post in posts { post.is_part_of(fences, grid, heights) }
    invariant every done in 0..index { is_complete(posts, done, fences[done], grid) }

    cells = fence.cells()
    for at, Cell { x, y } in cells {
      invariant every post in posts { post.is_part_of(fences, grid, heights) }
      invariant every done in 0..index { is_complete(posts, done, fences[done], grid) }
      invariant every done in 0..at {
        has_post(posts, index, cells[done].y * grid.width + cells[done].x)
      }

      cell = y * grid.width + x
      posts.push(Post { fence: index, cell, top: heights[cell] + fence.height })
    }
  }

  Fences { count: fences.size, posts, lees: Map() }
}

// Each fence has a post of its height on every cell that it covers, and there are no others.
pub spec fn Fences.stand_as(self, fences: [Fence], grid: Grid, heights: [Int]) -> Bool {
  @count == fences.size
    and (every post in @posts { post.is_part_of(fences, grid, heights) })
    and every index, fence in fences { is_complete(@posts, index, fence, grid) }
}

spec fn Post.is_part_of(self, fences: [Fence], grid: Grid, heights: [Int]) -> Bool {
  @fence < fences.size
    and @cell < heights.size
    and fences[@fence].covers(@cell % grid.width, @cell / grid.width)
    and @top == heights[@cell] + fences[@fence].height
}

spec fn is_complete(posts: [Post], index: Int, fence: Fence, grid: Grid) -> Bool {
  every cell: Cell {
    if fence.covers(cell.x, cell.y) { has_post(posts, index, cell.y * grid.width + cell.x) }
  }
}

spec fn has_post(posts: [Post], fence: Int, cell: Int) -> Bool {
  any post in posts { post.fence == fence and post.cell == cell }
}

pub spec fn Fences.have_no_lees(self) -> Bool { @lees.is_empty() }

// Sand is counted from these heights up.
pub spec fn Fences.start_from(self, heights: [Int]) -> Bool {
  every cell, lee in @lees { cell < heights.size and lee.floor == heights[cell] }
}

// Adds one wind's shadows to the ground where fences are credited with sand. A cell goes to the
// fence whose shadow is highest there, or on a tie to the one that's listed first.
pub fn Fences.mark_lees(edit self, airflow: Airflow, heights: [Int]) {
  proved require airflow.downwind.size == heights.size
    and every post in @posts { post.cell < heights.size }
  claim @posts == old @posts and @count == old @count
  claim if (old self).start_from(heights) { @start_from(heights) }
  claim @outranks(old self) and @only_adds_shadows(old self, airflow, heights)
  claim @has_every_shadow(airflow, heights)

  for index, post in @posts {
    invariant @outranks(old self) and @only_adds_shadows(old self, airflow, heights)
    invariant every done in 0..index {
      @has_shadow_of(@posts[done], airflow, heights, heights.size)
    }

    spec before = self
    var cell = post.cell, level = post.top * levels_per_slab

    // A line that's any longer has wrapped around to cells that it has already been over.
    for distance in 0..heights.size {
      invariant airflow.down_the_line(post.cell, distance) == cell
      invariant level == airflow.shadow_level(post.top, distance)
      invariant post.is_clear_for(airflow, heights, distance)
      invariant @outranks(before) and @only_adds_shadows(old self, airflow, heights)
      invariant @has_shadow_of(post, airflow, heights, distance)

      if level <= heights[cell] * levels_per_slab { break }
      lee = Lee { cell, fence: post.fence, level, floor: heights[cell] }
      edit best = @lees.get_or_insert(cell, lee)
      if (level, -post.fence) > (best.level, -best.fence) { best = lee }

      prove @has_shadow_of(post, airflow, heights, distance + 1)
      prove if airflow.downwind[cell] is none {
        airflow.down_the_line(post.cell, distance + 1) is none
      }

      cell = airflow.downwind[cell] else break
      level -= if distance == 0 { airflow.first_fall } else { airflow.fall }
    }

    prove @has_shadow_of(post, airflow, heights, heights.size)
    proof shadows_are_kept(before, self, airflow, heights)
  }
}

// The post's shadow stays on the map and above the ground for this many cells, counting its own.
spec fn Post.is_clear_for(self, airflow: Airflow, heights: [Int], cells: Int) -> Bool {
  every distance in 0..cells {
    airflow.down_the_line(@cell, distance) is some(cell)
      and cell < heights.size
      and airflow.shadow_level(@top, distance) > heights[cell] * levels_per_slab
  }
}

// The cell's lee is higher than this, or as high and not a later fence's.
spec fn Fences.matches(self, cell: Int, level: Int, fence: Int) -> Bool {
  @lees.get(cell) is some(lee) and lee.matches(level, fence)
}

pub spec fn Fences.outranks(self, earlier: Fences) -> Bool {
  every cell, lee in earlier.lees { @matches(cell, lee.level, lee.fence) }
}

// No cell is left out of a post's shadow in this wind, or given to a lower shadow.
pub spec fn Fences.has_every_shadow(self, airflow: Airflow, heights: [Int]) -> Bool {
  every post in @posts { @has_shadow_of(post, airflow, heights, heights.size) }
}

spec fn Fences.has_shadow_of(
  self,
  post: Post,
  airflow: Airflow,
  heights: [Int],
  cells: Int,
) -> Bool {
  every distance in 0..cells {
    if post.is_clear_for(airflow, heights, distance + 1)
        and airflow.down_the_line(post.cell, distance) is some(cell) {
      @matches(cell, airflow.shadow_level(post.top, distance), post.fence)
    }
  }
}

// Each lee that has changed is the shadow of one of its own fence's posts, in this wind.
pub spec fn Fences.only_adds_shadows(
  self,
  earlier: Fences,
  airflow: Airflow,
  heights: [Int],
) -> Bool {
  every cell, lee in @lees {
    earlier.lees.get(cell) == lee or @casts(cell, lee, airflow, heights)
  }
}

spec fn Fences.casts(self, cell: Int, lee: Lee, airflow: Airflow, heights: [Int]) -> Bool {
  any post in @posts {
    post.fence == lee.fence and any distance in 0..heights.size {
      post.is_clear_for(airflow, heights, distance + 1)
        and airflow.down_the_line(post.cell, distance) == cell
        and airflow.shadow_level(post.top, distance) == lee.level
    }
  }
}

// Each cell's lee is the highest shadow that falls on it in any wind but a calm.
pub spec fn Fences.have_lees_for(
  self,
  winds: [Wind],
  grid: Grid,
  slope: ShadowSlope,
  heights: [Int],
) -> Bool {
  opaque

  (every wind in winds {
    wind.is_calm() or @has_every_shadow(Airflow.new(grid, Heading.new(wind.toward), slope), heights)
  }) and @only_have_lees_for(winds, grid, slope, heights)
}

pub spec fn Fences.only_have_lees_for(
  self,
  winds: [Wind],
  grid: Grid,
  slope: ShadowSlope,
  heights: [Int],
) -> Bool {
  every cell, lee in @lees {
    any wind in winds {
      not wind.is_calm()
        and @casts(cell, lee, Airflow.new(grid, Heading.new(wind.toward), slope), heights)
    }
  }
}

// Returns the height of whatever stands highest on each cell, whether ground or fence.
pub fn Fences.skyline(self, heights: [Int]) -> List<Int> {
  claim result.size == heights.size and every cell, height in heights { result[cell] >= height }
  claim every post in @posts { result[post.cell] >= post.top }
  claim every cell, top in result {
    top == heights[cell] or any post in @posts { post.cell == cell and post.top == top }
  }

  var tops = copy heights
  for post in @posts { tops[post.cell] = max(tops[post.cell], post.top) }
  tops
}

// Returns how many slabs each fence holds.
pub fn Fences.trapped(self, take heights: List<Int>) -> List<Int> {
  claim @are_counted_by(old heights, result)

  trapping.count(@lees.values(), @count, heights)
}

pub spec fn Fences.are_counted_by(self, heights: [Int], counts: [Int]) -> Bool {
  counts.size == @count and trapping.are_counted_by(@lees.values(), heights, counts)
}

pub spec fn Fences.stand_on(self, bedrock: [i32]) -> Bool {
  trapping.stand_on(@lees.values(), bedrock)
}
