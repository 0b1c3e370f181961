// Sand fences. A fence is full of gaps, so slabs hop and slump through it, but it casts a shadow as
// ground of its height would.
//
// A fence's lee is the part of its shadow in which it's credited with sand. This module decides
// when each fence gets one, layout.stet finds where they lie, and trapping.stet counts their slabs.

import ./grid { Cell, Grid }
import ./layout as laying { Layout, Plan, Post }
import ./shelter { ShadowSlope }
import ./trapping { Lee }
import ./wind { Bearing, Wind }

part specs/fences, proofs/fences

pub type FenceHeight = Int where 1 <= it < 1 << 31

// A straight fence, which covers both of its end cells. Its height is in slabs above the ground
// that it's put up on, and its top stays there as sand comes and goes.
pub data Fence { from: Cell, to: Cell, height: FenceHeight }

pub type Fences {
  // Each layout shares this, to lay out its lees again when a fence comes down.
  bedrock: Frozen<List<i32>>,

  // How many have been put up, including any that have since been taken down.
  pub readonly count: Size = 0,
  posts: List<Post> = [],

  // There's one for each moment at which a lee was due, oldest first.
  pub readonly layouts: List<Layout> = [],

  // How many fences have had their lee for each bearing. Those are always the oldest ones.
  served: Map<Bearing, Size> = Map(),

  // All of the layouts' lees, ready for counting.
  lees: List<Lee> = [],
}
  claim every post in @posts { post.fence < @count }
  claim every method { @bedrock.value == old @bedrock.value }
  claim every _, fences in @served { fences <= @count }
  claim every layout in @layouts {
    every post in layout.plan.posts { @posts.has(post) }
  }
  claim every post in @posts {
    every toward: Bearing {
      has_lee(@layouts, post, toward) == (post.fence < (@served.get(toward) else 0))
    }
  }
  claim trapping.are_ranked(@lees) and are_lees_of(@lees, @layouts)

pub fn fits(fence: Fence, grid: Grid) -> Bool {
  grid.has(fence.from.x, fence.from.y) and grid.has(fence.to.x, fence.to.y)
}

// Each cell shares a side with the last, so that a slanting wind can't slip between two of them.
fn Fence.cells(self) -> List<Cell> {
  claim every cell: Cell { result.has(cell) == @covers(cell.x, cell.y) }

  dx = @to.x - @from.x
  dy = @to.y - @from.y
  var cells: List<Cell> = [@from], across = 0, down = 0
  for done in 0..dx.abs() + dy.abs() {
    invariant across + down == done and is_on_line(dx.abs(), dy.abs(), across, down)
    invariant every cell: Cell {
      cells.has(cell)
        == (@covers(cell.x, cell.y) and gap(@from.x, cell.x) + gap(@from.y, cell.y) <= done)
    }

    if (2 * across + 1) * dy.abs() < (2 * down + 1) * dx.abs() { across += 1 } else { down += 1 }
    prove every cell: Cell {
      if @covers(cell.x, cell.y) and gap(@from.x, cell.x) + gap(@from.y, cell.y) == done + 1 {
        gap(@from.x, cell.x) == across
      }
    } by {
      one_cell_at_each_step(dx.abs(), dy.abs(), across, down, gap(@from.x, cell.x) - across)
    }

    cells.push(Cell { x: @from.x + across * dx.sign(), y: @from.y + down * dy.sign() })
  }

  cells
}

pub fn Fences.new(fences: [Fence], grid: Grid, bedrock: [i32], heights: [Int]) -> Fences {
  require fences.all(fence => fits(fence, grid)), heights.size == grid.size()
  claim result.stand_as(fences, grid, heights) and result.layouts.is_empty()
  claim result.stand_on(bedrock)

  var built = Fences { bedrock: Frozen.of(copy bedrock) }
  for fence in fences { built.put_up(fence, grid, heights) }

  built
}

// Adds a fence, with the next number. It has no lee until `lay_out_lees` is called.
pub fn Fences.put_up(edit self, fence: Fence, grid: Grid, heights: [Int]) {
  require fits(fence, grid), heights.size == grid.size()
  claim @gains_fence(old self, fence, grid, heights) and identical(@layouts, old @layouts)

  @posts.append(fence.posts(@count, grid, heights))
  @count += 1
}

fn Fence.posts(self, number: Size, grid: Grid, heights: [Int]) -> List<Post> {
  require fits(self, grid), heights.size == grid.size()
  claim every post in result {
    post.fence == number and is_part_of(post, self, grid, heights)
  }

  claim is_complete(result, number, self, grid)

  @cells().map(at => {
    cell = at.y * grid.width + at.x
    Post { fence: number, cell, top: heights[cell] + @height }
  })
}

// Gives each fence a lee on this ground, for each of the winds' bearings that it has none for yet.
pub fn Fences.lay_out_lees(
  edit self,
  winds: [Wind],
  grid: Grid,
  slope: ShadowSlope,
  heights: [Int],
) {
  proved require heights.size == grid.size() and @fit(grid)
  claim @has_posts_of(old self)
  claim @gains_lees(old @layouts, winds, grid, slope, heights)

  first_fences = @first_fences_due(winds)
  earliest = first_fences.values().min() else return
  for toward, _ in first_fences {
    invariant every bearing: Bearing {
      @served.get(bearing)
        == if first_fences.has(bearing) and not _rest.has(bearing) {
          @count
        } else {
          (old @served).get(bearing)
        }
    }

    @served[toward] = @count
  }

  posts = @posts.filter(post => post.fence >= earliest)
  @layouts.push(Layout.new(Plan { grid, slope, bedrock: @bedrock, posts, first_fences }, heights))
  @lees = ranked_lees(@layouts)
}

// Returns the oldest fence that has no lee yet, for each of the winds' bearings that has one.
fn Fences.first_fences_due(self, winds: [Wind]) -> Map<Bearing, Size> {
  claim @are_first_due(result, winds)

  var first_fences = Map<Bearing, Size>()
  for at, wind in winds {
    invariant @are_first_due(first_fences, winds[..at])

    first = @served.get(wind.toward) else 0
    if first < @count and not wind.is_calm() { first_fences[wind.toward] = first }
  }

  first_fences
}

pub fn Fences.is_standing(self, number: Int) -> Bool { @posts.any(post => post.fence == number) }

// Removes a fence's posts and lees. Its number stays taken.
pub fn Fences.take_down(edit self, number: Int) {
  claim @are_without(old self, number)

  @posts.retain(post => post.fence != number)
  for edit layout in @layouts { layout.take_down(number) }
  @lees = ranked_lees(@layouts)
}

fn ranked_lees(layouts: [Layout]) -> List<Lee> {
  claim trapping.are_ranked(result) and are_lees_of(result, layouts)

  var lees = List<Lee>()
  for layout in layouts { lees.append(layout.lees.values()) }
  trapping.rank(edit lees)
  lees
}

// Returns the height of whatever stands highest on each cell, whether ground or fence.
pub fn Fences.skyline(self, heights: [Int]) -> List<Int> {
  claim result.size == heights.size and every cell, height in heights { result[cell] >= height }
  claim every post in @posts { result[post.cell] >= post.top }
  claim every cell, top in result {
    top == heights[cell] or any post in @posts { post.cell == cell and post.top == top }
  }

  var tops = copy heights
  for post in @posts { tops[post.cell] = max(tops[post.cell], post.top) }
  tops
}

// Returns how many slabs each fence holds.
pub fn Fences.trapped(self, take heights: List<Int>) -> List<Int> {
  claim @are_counted_by(old heights, result)

  trapping.count(@lees, @count, heights)
}
