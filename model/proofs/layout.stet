// Lemmas about where lees lie.

part of layout

proof fn shadows_are_kept(
  earlier: Map<Size, Lee>,
  later: Map<Size, Lee>,
  posts: [Post],
  airflow: Airflow,
  heights: [Int],
) {
  require outranks(later, earlier)
  claim every post in posts {
    if has_shadow_of(earlier, post, airflow, heights, heights.size) {
      has_shadow_of(later, post, airflow, heights, heights.size)
    }
  }
}

// `walled` is the ground where there are lees, and a wall everywhere else.
spec fn is_walled(walled: [Int], ground: [Int], lees: Map<Size, Lee>, wall: Int) -> Bool {
  walled.size == ground.size and every cell, height in walled {
    height == if lees.has(cell) { ground[cell] } else { wall }
  }
}

// Every cell that a shadow reached has a lee, so the wall only stands where it stopped anyway.
proof fn wall_changes_no_lee(
  earlier: Plan,
  earlier_lees: Map<Size, Lee>,
  plan: Plan,
  lees: Map<Size, Lee>,
  ground: [Int],
  walled: [Int],
  wall: Int,
) {
  require identical(plan, Plan { ..earlier, posts: plan.posts })
  require every post in plan.posts { earlier.posts.has(post) and post.top <= wall }
  require earlier.has_every_shadow(earlier_lees, ground),
    is_walled(walled, ground, earlier_lees, wall)
  require plan.has_every_shadow(lees, walled), plan.has_only_shadows(lees, walled)
  claim plan.has_every_shadow(lees, ground) and plan.has_only_shadows(lees, ground)

  prove every post in plan.posts {
    every airflow: Airflow {
      if has_shadow_of(earlier_lees, post, airflow, ground, ground.size) {
        has_same_shadow(post, airflow, lees, ground, walled)
      }
    }
  }
}

spec fn has_same_shadow(
  post: Post,
  airflow: Airflow,
  lees: Map<Size, Lee>,
  ground: [Int],
  walled: [Int],
) -> Bool {
  (if has_shadow_of(lees, post, airflow, walled, walled.size) {
    has_shadow_of(lees, post, airflow, ground, ground.size)
  })
    and every lee: Lee {
      if post.casts(lee, airflow, walled) { post.casts(lee, airflow, ground) }
    }
}
