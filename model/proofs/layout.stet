// Lemmas about where lees lie.

part of layout

proof fn shadows_are_kept(
  earlier: Map<Size, Lee>,
  later: Map<Size, Lee>,
  posts: [Post],
  airflow: Airflow,
  heights: [Int],
) {
  require outranks(later, earlier)
  claim every post in posts {
    if has_shadow_of(earlier, post, airflow, heights, heights.size) {
      has_shadow_of(later, post, airflow, heights, heights.size)
    }
  }
}
