// Lemmas about where lees lie.

part of layout

proof fn shadows_are_kept(
  earlier: Lees,
  later: Lees,
  posts: [Post],
  wind: WindOverRock,
  heights: [Int],
) {
  require are_no_lower(later, earlier)
  claim every post in posts {
    if has_shadow_of(earlier, post, wind, heights, heights.size) {
      has_shadow_of(later, post, wind, heights, heights.size)
    }
  }
}

// `walled` is the ground where there are lees, and either that or a wall everywhere else.
spec fn is_walled(walled: [Int], ground: [Int], lees: Lees, wall: Int) -> Bool {
  walled.size == ground.size
    and (every cell, height in walled { height == ground[cell] or height == wall })
    and every key, _ in lees { walled.get(key.0) == ground.get(key.0) }
}

// Every cell that a shadow reached has a lee, so the wall only stands where it stopped anyway.
proof fn wall_changes_no_lee(
  earlier: Plan,
  earlier_lees: Lees,
  plan: Plan,
  lees: Lees,
  ground: [Int],
  walled: [Int],
  wall: Int,
) {
  require identical(plan, Plan { ..earlier, posts: plan.posts })
  require every post in plan.posts { earlier.posts.has(post) and post.top <= wall }
  require earlier.has_every_shadow(earlier_lees, ground),
    is_walled(walled, ground, earlier_lees, wall)
  require plan.has_every_shadow(lees, walled), plan.has_only_shadows(lees, walled)
  claim plan.has_every_shadow(lees, ground) and plan.has_only_shadows(lees, ground)

  prove every post in plan.posts {
    every wind: WindOverRock {
      if has_shadow_of(earlier_lees, post, wind, ground, ground.size) {
        has_same_shadow(post, wind, lees, ground, walled)
      }
    }
  }
}

spec fn has_same_shadow(
  post: Post,
  wind: WindOverRock,
  lees: Lees,
  ground: [Int],
  walled: [Int],
) -> Bool {
  (if has_shadow_of(lees, post, wind, walled, walled.size) {
    has_shadow_of(lees, post, wind, ground, ground.size)
  })
    and every lee: Lee {
      if post.casts(lee, wind, walled) { post.casts(lee, wind, ground) }
    }
}
