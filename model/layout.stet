// The lees that are laid out at one moment. They all start from the same ground, so only the
// highest on each cell can hold sand. Keeping just that one makes overlapping fences cheap.

import ./grid { Grid }
import ./shelter { Airflow, ShadowSlope, levels_per_slab }
import ./trapping { Lee }
import ./wind { Bearing, Heading }

part proofs/layout

// The part of a fence that's on one cell.
pub data Post { fence: Size, cell: Size, top: Int }

// Who gets a lee. For each bearing, that's the posts of one fence and of all the later ones.
pub data Plan {
  grid: Grid,
  slope: ShadowSlope,
  posts: List<Post>,
  first_fences: Map<Bearing, Size>,
}

pub spec fn Plan.includes(self, post: Post, toward: Bearing) -> Bool {
  @posts.has(post) and @first_fences.get(toward) is some(first) and post.fence >= first
}

pub type Layout {
  pub readonly plan: Plan,
  pub readonly ground: ProofOnly<List<Int>>,
  pub readonly lees: Map<Size, Lee>,
}
  claim @ground.size == @plan.grid.size() and every post in @plan.posts { post.cell < @ground.size }
  claim @plan.has_every_shadow(@lees, @ground) and @plan.has_only_shadows(@lees, @ground)

pub fn Layout.new(take plan: Plan, heights: [Int]) -> Layout {
  proved require heights.size == plan.grid.size()
    and every post in plan.posts { post.cell < heights.size }
  claim identical(result.plan, old plan) and result.ground == heights

  lees = plan.lay_out(heights)
  Layout { plan, ground: proof_only(heights), lees }
}

// Removes a fence's shadows, and brings back any that they were hiding.
pub fn Layout.take_down(edit self, fence: Int) {
  claim @is_without(old self, fence)

  if not @plan.posts.any(post => post.fence == fence) { return }
  @plan.posts.retain(post => post.fence != fence)

  // The ground is only remembered where a shadow reached, so a wall can stand in for the rest.
  wall = @plan.posts.map(post => post.top).max() else 0
  var heights = List.filled(@plan.grid.size(), wall)
  for cell, lee in @lees {
    invariant heights.size == @ground.size and every at, height in heights {
      height == if @lees.has(at) and not _rest.has(at) { @ground[at] } else { wall }
    }

    heights[cell] = lee.floor
  }

  @lees = @plan.lay_out(heights)
  proof wall_changes_no_lee(old @plan, old @lees, @plan, @lees, @ground, heights, wall)
}

// It has the same ground and the same plan, apart from one fence's posts.
pub spec fn Layout.is_without(self, earlier: Layout, fence: Int) -> Bool {
  @ground == earlier.ground
    and identical(@plan, Plan { ..earlier.plan, posts: @plan.posts })
    and are_without(@plan.posts, earlier.plan.posts, fence)
}

pub spec fn are_without(posts: [Post], earlier: [Post], fence: Int) -> Bool {
  every post: Post {
    posts.has(post) == (earlier.has(post) and post.fence != fence)
  }
}

// This is only for claims, which read a call that wouldn't return as none.
fn Plan.airflow(self, toward: Bearing) -> Airflow? {
  Airflow.new(@grid, Heading.new(toward), @slope)
}

fn Plan.lay_out(self, heights: [Int]) -> Map<Size, Lee> {
  proved require heights.size == @grid.size() and every post in @posts { post.cell < heights.size }
  claim @has_every_shadow(result, heights) and @has_only_shadows(result, heights)

  var lees = Map<Size, Lee>()
  for toward, first in @first_fences {
    invariant @has_only_shadows(lees, heights)
    invariant every post: Post {
      every done: Bearing {
        if @includes(post, done) and not _rest.has(done) and @airflow(done) is some(airflow) {
          has_shadow_of(lees, post, airflow, heights, heights.size)
        }
      }
    }

    posts = @posts.filter(post => post.fence >= first)
    if posts.is_empty() { continue }
    spec before = lees
    mark_lees(edit lees, posts, Airflow.new(@grid, Heading.new(toward), @slope), heights)
    prove every airflow: Airflow {
      every post in @posts {
        if has_shadow_of(before, post, airflow, heights, heights.size) {
          has_shadow_of(lees, post, airflow, heights, heights.size)
        }
      }
    } by {
      shadows_are_kept(before, lees, @posts, airflow, heights)
    }
  }

  lees
}

// No cell is left out of a shadow that's in the plan, or given to a lower one.
spec fn Plan.has_every_shadow(self, lees: Map<Size, Lee>, heights: [Int]) -> Bool {
  every post: Post {
    every toward: Bearing {
      if @includes(post, toward) and @airflow(toward) is some(airflow) {
        has_shadow_of(lees, post, airflow, heights, heights.size)
      }
    }
  }
}

// Each lee is a shadow that's in the plan.
spec fn Plan.has_only_shadows(self, lees: Map<Size, Lee>, heights: [Int]) -> Bool {
  every cell, lee in lees {
    lee.cell == cell and any post: Post {
      any toward: Bearing {
        @includes(post, toward)
          and @airflow(toward) is some(airflow)
          and post.casts(lee, airflow, heights)
      }
    }
  }
}

// Adds one wind's shadows. A cell goes to the fence whose shadow is highest there, or on a tie to
// the lowest number.
fn mark_lees(edit lees: Map<Size, Lee>, posts: [Post], airflow: Airflow, heights: [Int]) {
  proved require airflow.downwind.size == heights.size
    and every post in posts { post.cell < heights.size }
  claim outranks(lees, old lees) and only_adds_shadows(lees, old lees, posts, airflow, heights)
  claim every post in posts { has_shadow_of(lees, post, airflow, heights, heights.size) }

  for post in posts {
    spec before = lees
    var cell = post.cell, level = post.top * levels_per_slab

    // A line that's any longer has wrapped around to cells that it has already been over.
    for distance in 0..heights.size {
      invariant airflow.down_the_line(post.cell, distance) == cell
      invariant level == airflow.shadow_level(post.top, distance)
      invariant post.is_clear_for(airflow, heights, distance)
      invariant outranks(lees, before)
      invariant only_adds_shadows(lees, old lees, posts, airflow, heights)
      invariant has_shadow_of(lees, post, airflow, heights, distance)

      if level <= heights[cell] * levels_per_slab { break }
      lee = Lee { cell, fence: post.fence, level, floor: heights[cell] }
      edit best = lees.get_or_insert(cell, lee)
      if (level, -post.fence) > (best.level, -best.fence) { best = lee }

      prove has_shadow_of(lees, post, airflow, heights, distance + 1)
      prove if airflow.downwind[cell] is none {
        airflow.down_the_line(post.cell, distance + 1) is none
      }

      cell = airflow.downwind[cell] else break
      level -= if distance == 0 { airflow.first_fall } else { airflow.fall }
    }

    prove has_shadow_of(lees, post, airflow, heights, heights.size)
    proof shadows_are_kept(before, lees, posts, airflow, heights)
  }
}

// The post's shadow stays on the map and above the ground for this many cells, counting its own.
spec fn Post.is_clear_for(self, airflow: Airflow, heights: [Int], cells: Int) -> Bool {
  every distance in 0..cells {
    airflow.down_the_line(@cell, distance) is some(cell)
      and cell < heights.size
      and airflow.shadow_level(@top, distance) > heights[cell] * levels_per_slab
  }
}

spec fn matches(lees: Map<Size, Lee>, cell: Int, level: Int, fence: Int) -> Bool {
  lees.get(cell) is some(lee) and lee.matches(level, fence)
}

spec fn outranks(lees: Map<Size, Lee>, earlier: Map<Size, Lee>) -> Bool {
  every cell, lee in earlier { matches(lees, cell, lee.level, lee.fence) }
}

spec fn has_shadow_of(
  lees: Map<Size, Lee>,
  post: Post,
  airflow: Airflow,
  heights: [Int],
  cells: Int,
) -> Bool {
  every distance in 0..cells {
    if post.is_clear_for(airflow, heights, distance + 1)
        and airflow.down_the_line(post.cell, distance) is some(cell) {
      matches(lees, cell, airflow.shadow_level(post.top, distance), post.fence)
    }
  }
}

// Each lee that has changed is the shadow of one of these posts, in this wind.
spec fn only_adds_shadows(
  lees: Map<Size, Lee>,
  earlier: Map<Size, Lee>,
  posts: [Post],
  airflow: Airflow,
  heights: [Int],
) -> Bool {
  every cell, lee in lees {
    earlier.get(cell) == lee
      or (lee.cell == cell and any post in posts { post.casts(lee, airflow, heights) })
  }
}

// The lee is part of this post's shadow, and counts sand from these heights up.
spec fn Post.casts(self, lee: Lee, airflow: Airflow, heights: [Int]) -> Bool {
  @fence == lee.fence and heights.get(lee.cell) == lee.floor and any distance in 0..heights.size {
    @is_clear_for(airflow, heights, distance + 1)
      and airflow.down_the_line(@cell, distance) == lee.cell
      and airflow.shadow_level(@top, distance) == lee.level
  }
}
