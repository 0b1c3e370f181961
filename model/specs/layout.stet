// The terms that the claims about where lees lie use. They don't call `mark_lees` or
// `highest_slab_under`, so that a slip in those can't change the claims too.

part of layout

pub spec fn Plan.includes(self, post: Post, toward: Bearing) -> Bool {
  @posts.has(post) and @first_fences.get(toward) is some(first) and post.fence >= first
}

// It has the same ground and the same plan, apart from one fence's posts.
pub spec fn Layout.is_without(self, earlier: Layout, fence: Int) -> Bool {
  @ground == earlier.ground
    and identical(@plan, Plan { ..earlier.plan, posts: @plan.posts })
    and are_without(@plan.posts, earlier.plan.posts, fence)
}

pub spec fn are_without(posts: [Post], earlier: [Post], fence: Int) -> Bool {
  every post: Post {
    posts.has(post) == (earlier.has(post) and post.fence != fence)
  }
}

// This is only for claims, which read a call that wouldn't return as none.
fn Plan.try_wind_over_rock(self, toward: Bearing) -> WindOverRock? { @wind_over_rock(toward) }

// The slabs above this are those that are above the ground, and not below the rock's shadow.
spec fn WindOverRock.floor(self, cell: Int, ground: Int) -> Int {
  claim every slab: Int {
    (slab > result)
      == (slab > ground and slab * levels_per_slab >= (@rock_shadows.get(cell) else 0))
  }

  max(ground, (@rock_shadows.get(cell) else 0).ceil_div(levels_per_slab) - 1)
}

// No cell is left out of a shadow that's in the plan, or given to a lower one.
spec fn Plan.has_every_shadow(self, lees: Lees, heights: [Int]) -> Bool {
  every post: Post {
    every toward: Bearing {
      if @includes(post, toward) and @try_wind_over_rock(toward) is some(wind) {
        has_shadow_of(lees, post, wind, heights, heights.size)
      }
    }
  }
}

// Each lee is a shadow that's in the plan.
spec fn Plan.has_only_shadows(self, lees: Lees, heights: [Int]) -> Bool {
  every key, lee in lees {
    key == (lee.cell, lee.floor) and any post: Post {
      any toward: Bearing {
        @includes(post, toward)
          and @try_wind_over_rock(toward) is some(wind)
          and post.casts(lee, wind, heights)
      }
    }
  }
}

// In the wind that cast this lee, no rock's shadow is over a slab that the lee covers.
spec fn Plan.spares_the_rock(self, lee: Lee) -> Bool {
  any post: Post {
    any toward: Bearing {
      @includes(post, toward)
        and @try_wind_over_rock(toward) is some(wind)
        and post.fence == lee.fence
        and (any distance: Int {
          wind.airflow.down_the_line(post.cell, distance) == lee.cell
            and wind.airflow.shadow_level(post.top, distance) == lee.level
        })
        and every start, rock in @bedrock.value {
          every distance: Int {
            if wind.airflow.down_the_line(start, distance) == lee.cell {
              wind.airflow.shadow_level(rock, distance) <= (lee.floor + 1) * levels_per_slab
            }
          }
        }
    }
  }
}

// The post's shadow stays on the map and above the ground for this many cells, counting its own.
spec fn Post.is_clear_for(self, airflow: Airflow, heights: [Int], cells: Int) -> Bool {
  every distance in 0..cells {
    airflow.down_the_line(@cell, distance) is some(cell)
      and cell < heights.size
      and airflow.shadow_level(@top, distance) > heights[cell] * levels_per_slab
  }
}

spec fn has_lee_at_least_as_high(
  lees: Lees,
  cell: Int,
  floor: Int,
  level: Int,
  fence: Int,
) -> Bool {
  lees.get((cell, floor)) is some(lee) and lee.is_at_least_as_high(level, fence)
}

spec fn are_no_lower(lees: Lees, earlier: Lees) -> Bool {
  every key, lee in earlier {
    has_lee_at_least_as_high(lees, key.0, key.1, lee.level, lee.fence)
  }
}

spec fn has_shadow_of(
  lees: Lees,
  post: Post,
  wind: WindOverRock,
  heights: [Int],
  cells: Int,
) -> Bool {
  every distance in 0..cells {
    if post.is_clear_for(wind.airflow, heights, distance + 1)
        and wind.airflow.down_the_line(post.cell, distance) is some(cell) {
      floor = wind.floor(cell, heights[cell])
      has_lee_at_least_as_high(
        lees,
        cell,
        floor,
        wind.airflow.shadow_level(post.top, distance),
        post.fence,
      )
    }
  }
}

// Each lee that has changed is the shadow of one of these posts, in this wind.
spec fn only_adds_shadows(
  lees: Lees,
  earlier: Lees,
  posts: [Post],
  wind: WindOverRock,
  heights: [Int],
) -> Bool {
  every key, lee in lees {
    earlier.get(key) == lee
      or (key == (lee.cell, lee.floor) and any post in posts { post.casts(lee, wind, heights) })
  }
}

// The lee is part of this post's shadow, and counts sand from these heights and the rock's shadow
// up.
spec fn Post.casts(self, lee: Lee, wind: WindOverRock, heights: [Int]) -> Bool {
  @fence == lee.fence
    and heights.get(lee.cell) == lee.ground
    and lee.floor == wind.floor(lee.cell, lee.ground)
    and any distance in 0..heights.size {
      @is_clear_for(wind.airflow, heights, distance + 1)
        and wind.airflow.down_the_line(@cell, distance) == lee.cell
        and wind.airflow.shadow_level(@top, distance) == lee.level
    }
}
