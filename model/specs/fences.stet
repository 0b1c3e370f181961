// The terms that the claims about fences use: where they stand, and when they get their lees.

part of fences

// The line between the middles of its end cells passes through this one.
spec fn Fence.covers(self, x: Int, y: Int) -> Bool {
  min(@from.x, @to.x) <= x <= max(@from.x, @to.x)
    and min(@from.y, @to.y) <= y <= max(@from.y, @to.y)
    and is_on_line(gap(@from.x, @to.x), gap(@from.y, @to.y), gap(@from.x, x), gap(@from.y, y))
}

// Where a line runs exactly through a corner, it takes one of the two cells that it only touches.
spec fn is_on_line(wide: Int, deep: Int, across: Int, down: Int) -> Bool {
  0 <= across <= wide
    and 0 <= down <= deep
    and (wide + deep == 0 or -(wide + deep) <= 2 * (across * deep - down * wide) < wide + deep)
}

spec fn gap(from: Int, to: Int) -> Int { max(to - from, from - to) }

// Each fence has a post of its height on every cell that it covers, and there are no others.
pub spec fn Fences.stand_as(self, fences: [Fence], grid: Grid, heights: [Int]) -> Bool {
  @count == fences.size
    and (every post in @posts {
      post.fence < fences.size and is_part_of(post, fences[post.fence], grid, heights)
    })
    and every index, fence in fences { is_complete(@posts, index, fence, grid) }
}

// The same holds of one more fence, and the earlier ones stand as they did.
pub spec fn Fences.gains_fence(
  self,
  earlier: Fences,
  fence: Fence,
  grid: Grid,
  heights: [Int],
) -> Bool {
  @count == earlier.count + 1
    and (every post in earlier.posts { @posts.has(post) })
    and (every post in @posts {
      earlier.posts.has(post)
        or (post.fence == earlier.count and is_part_of(post, fence, grid, heights))
    })
    and is_complete(@posts, earlier.count, fence, grid)
}

spec fn is_part_of(post: Post, fence: Fence, grid: Grid, heights: [Int]) -> Bool {
  post.cell < heights.size
    and fence.covers(post.cell % grid.width, post.cell / grid.width)
    and post.top == heights[post.cell] + fence.height
}

spec fn is_complete(posts: [Post], index: Int, fence: Fence, grid: Grid) -> Bool {
  every cell: Cell {
    if fence.covers(cell.x, cell.y) { has_post(posts, index, cell.y * grid.width + cell.x) }
  }
}

spec fn has_post(posts: [Post], fence: Int, cell: Int) -> Bool {
  any post in posts { post.fence == fence and post.cell == cell }
}

spec fn Fences.are_first_due(self, first_fences: Map<Bearing, Size>, winds: [Wind]) -> Bool {
  every toward: Bearing {
    served = @served.get(toward) else 0
    first_fences.get(toward) == if blows(winds, toward) and served < @count { served } else { none }
  }
}

pub spec fn Fences.has_posts_of(self, other: Fences) -> Bool {
  @posts == other.posts and @count == other.count
}

// The earlier layouts stay as they were. If a lee is due, one more has just those that are.
pub spec fn Fences.gains_lees(
  self,
  earlier: [Layout],
  winds: [Wind],
  grid: Grid,
  slope: ShadowSlope,
  heights: [Int],
) -> Bool {
  if identical(@layouts, earlier) {
    return every post: Post {
      every toward: Bearing { not @is_due(post, toward, earlier, winds) }
    }
  }

  @layouts.last() is some(added)
    and identical(@layouts, earlier + [added])
    and added.plan.grid == grid
    and added.plan.slope == slope
    and added.plan.bedrock.value == @bedrock.value
    and added.ground == heights
    and every post: Post {
      every toward: Bearing {
        added.plan.includes(post, toward) == @is_due(post, toward, earlier, winds)
      }
    }
}

// The post is standing, a wind that's no calm blows this way, and it has had no lee for it.
spec fn Fences.is_due(self, post: Post, toward: Bearing, earlier: [Layout], winds: [Wind]) -> Bool {
  @posts.has(post) and blows(winds, toward) and not has_lee(earlier, post, toward)
}

spec fn blows(winds: [Wind], toward: Bearing) -> Bool {
  any wind in winds { wind.toward == toward and not wind.is_calm() }
}

spec fn has_lee(layouts: [Layout], post: Post, toward: Bearing) -> Bool {
  any layout in layouts { layout.plan.includes(post, toward) }
}

// The other fences stand as they did, with the same lees on the same ground.
pub spec fn Fences.are_without(self, earlier: Fences, number: Int) -> Bool {
  @count == earlier.count
    and laying.are_without(@posts, earlier.posts, number)
    and @layouts.size == earlier.layouts.size
    and every at, layout in @layouts { layout.is_without(earlier.layouts[at], number) }
}

spec fn are_lees_of(lees: [Lee], layouts: [Layout]) -> Bool {
  every lee: Lee {
    lees.has(lee) == any layout in layouts { layout.lees.get((lee.cell, lee.floor)) == lee }
  }
}

pub spec fn Fences.are_counted_by(self, heights: [Int], counts: [Int]) -> Bool {
  counts.size == @count and trapping.are_counted_by(@lees, heights, counts)
}

// Every lee is laid out with the shadows of this rock, and none starts from below it.
pub spec fn Fences.stand_on(self, bedrock: [i32]) -> Bool {
  @bedrock.value == bedrock and every layout in @layouts {
    layout.plan.bedrock.value == bedrock
      and layout.ground.size == bedrock.size
      and every cell, height in layout.ground { height >= bedrock[cell] }
  }
}

pub spec fn Fences.fit(self, grid: Grid) -> Bool {
  every post in @posts { post.cell < grid.size() }
}
