// Lays out lees, by following each post's shadow downwind until it meets the ground.
//
// A layout is the lees that were laid out at one moment. Of those that have the same floor on a
// cell, only the highest can hold sand. Keeping just that one makes overlapping fences cheap.

import ./grid { Grid }
import ./shelter { Airflow, ShadowSlope, highest_slab_under, levels_per_slab }
import ./trapping { Lee }
import ./wind { Bearing, Heading }

part specs/layout, proofs/layout

// The part of a fence that's on one cell.
pub data Post { fence: Size, cell: Size, top: Int }

// Which posts get a lee for which bearings, and what's needed to cast their shadows.
pub data Plan {
  grid: Grid,
  slope: ShadowSlope,
  bedrock: Frozen<List<i32>>,
  posts: List<Post>,

  // Each bearing's lees go to the posts of the fence with this number, and of all the later ones.
  first_fences: Map<Bearing, Size>,
}

// The highest lee for each cell and floor.
type Lees = Map<(Size, Int), Lee>

pub type Layout {
  pub readonly plan: Plan,

  // The heights that it was laid out on. They're only for claims, and take no memory.
  pub readonly ground: ProofOnly<List<Int>>,
  pub readonly lees: Lees,
}
  claim @ground.size == @plan.grid.size() and every post in @plan.posts { post.cell < @ground.size }
  claim @plan.has_every_shadow(@lees, @ground) and @plan.has_only_shadows(@lees, @ground)
  claim every _, lee in @lees { @plan.spares_the_rock(lee) }

pub fn Layout.new(take plan: Plan, heights: [Int]) -> Layout {
  proved require heights.size == plan.grid.size()
    and every post in plan.posts { post.cell < heights.size }
  claim identical(result.plan, old plan) and result.ground == heights

  lees = plan.lay_out(heights)
  Layout { plan, ground: proof_only(heights), lees }
}

// Removes a fence's shadows, and brings back any that they were hiding.
pub fn Layout.take_down(edit self, fence: Int) {
  claim @is_without(old self, fence)

  if not @plan.posts.any(post => post.fence == fence) { return }
  @plan.posts.retain(post => post.fence != fence)

  // The other lees are laid out again on the old ground. Only the lees remember that, so it's only
  // known where a shadow reached. None got any further, so a wall can stand in for the rest.
  wall = @plan.posts.map(post => post.top).max() else 0
  var heights = List.filled(@plan.grid.size(), wall)
  for _, lee in @lees {
    invariant heights.size == @ground.size
      and every at, height in heights { height == @ground[at] or height == wall }

    invariant every key, done in @lees { _rest.has(key) or heights.get(done.cell) == done.ground }

    heights[lee.cell] = lee.ground
  }

  @lees = @plan.lay_out(heights)
  proof wall_changes_no_lee(old @plan, old @lees, @plan, @lees, @ground, heights, wall)
}

// The wind of one bearing, and the level on each cell of the shadow that the bare rock casts in it.
data WindOverRock { airflow: Airflow, rock_shadows: List<Int> }

fn Plan.wind_over_rock(self, toward: Bearing) -> WindOverRock {
  claim result.airflow.is_for(@grid, Heading.new(toward), @slope)
  claim result.airflow.are_shadows_of(
    @bedrock.value.map(height => Int(height)),
    result.rock_shadows,
  )

  airflow = Airflow.new(@grid, Heading.new(toward), @slope)
  rock_shadows = airflow.shadows(@bedrock.value.map(height => Int(height)))
  WindOverRock { airflow, rock_shadows }
}

fn Plan.lay_out(self, heights: [Int]) -> Lees {
  proved require heights.size == @grid.size() and every post in @posts { post.cell < heights.size }
  claim @has_every_shadow(result, heights) and @has_only_shadows(result, heights)

  var lees = Lees()
  for toward, first in @first_fences {
    invariant @has_only_shadows(lees, heights)
    invariant every post: Post {
      every done: Bearing {
        if @includes(post, done)
            and not _rest.has(done)
            and @try_wind_over_rock(done) is some(wind) {
          has_shadow_of(lees, post, wind, heights, heights.size)
        }
      }
    }

    posts = @posts.filter(post => post.fence >= first)
    if posts.is_empty() { continue }
    spec before = lees
    blowing = @wind_over_rock(toward)
    prove @try_wind_over_rock(toward) is some(wind) and identical(wind, blowing)
    prove every post in posts { @includes(post, toward) }
    mark_lees(edit lees, posts, blowing, heights)
    prove every wind: WindOverRock {
      every post in @posts {
        if has_shadow_of(before, post, wind, heights, heights.size) {
          has_shadow_of(lees, post, wind, heights, heights.size)
        }
      }
    } by {
      shadows_are_kept(before, lees, @posts, wind, heights)
    }
  }

  lees
}

// Adds one wind's shadows. What's above each floor on a cell goes to the fence whose shadow is
// highest there, or on a tie to the lowest number.
fn mark_lees(edit lees: Lees, posts: [Post], wind: WindOverRock, heights: [Int]) {
  proved require wind.airflow.downwind.size == heights.size
    and every post in posts { post.cell < heights.size }
  claim are_no_lower(lees, old lees) and only_adds_shadows(lees, old lees, posts, wind, heights)
  claim every post in posts { has_shadow_of(lees, post, wind, heights, heights.size) }

  airflow = wind.airflow
  for post in posts {
    spec before = lees
    var cell = post.cell, level = post.top * levels_per_slab

    // A line that's any longer has wrapped around to cells that it has already been over.
    for distance in 0..heights.size {
      invariant airflow.down_the_line(post.cell, distance) == cell
      invariant level == airflow.shadow_level(post.top, distance)
      invariant post.is_clear_for(airflow, heights, distance)
      invariant are_no_lower(lees, before)
      invariant only_adds_shadows(lees, old lees, posts, wind, heights)
      invariant has_shadow_of(lees, post, wind, heights, distance)

      if level <= heights[cell] * levels_per_slab { break }
      floor = max(heights[cell], highest_slab_under(wind.rock_shadows[cell]))
      lee = Lee { cell, fence: post.fence, level, ground: heights[cell], floor }
      edit best = lees.get_or_insert((cell, floor), lee)
      if (level, -post.fence) > (best.level, -best.fence) { best = lee }

      prove has_shadow_of(lees, post, wind, heights, distance + 1)
      prove if airflow.downwind[cell] is none {
        airflow.down_the_line(post.cell, distance + 1) is none
      }

      cell = airflow.downwind[cell] else break
      level -= if distance == 0 { airflow.first_fall } else { airflow.fall }
    }

    proof shadows_are_kept(before, lees, posts, wind, heights)
  }
}
