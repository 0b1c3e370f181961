// Lemmas about a fence's cells and its count.

part of fences

proof fn one_cell_at_each_step(wide: Int, deep: Int, across: Int, down: Int, shift: Int) {
  require is_on_line(wide, deep, across, down), is_on_line(wide, deep, across + shift, down - shift)
  claim shift == 0
}

pub proof fn only_sand_is_trapped(
  fences: Fences,
  bedrock: [i32],
  sand: [Size],
  heights: [Int],
  counts: [Int],
) {
  require bedrock.size == heights.size, sand.size == heights.size
  require every cell, height in heights { height == bedrock[cell] + sand[cell] }
  require fences.stand_on(bedrock), fences.are_counted_by(heights, counts)
  claim counts.sum() <= sand.sum() and every count in counts { count >= 0 }

  trapping.only_sand_is_trapped(fences.lees, bedrock, sand, heights, counts)
}

pub proof fn new_lees_alter_no_count(
  earlier: Fences,
  later: Fences,
  heights: [Int],
  old_counts: [Int],
  counts: [Int],
) {
  require earlier.are_counted_by(heights, old_counts), later.are_counted_by(heights, counts)
  require identical(later.layouts, earlier.layouts)
    or (later.layouts.last() is some(added)
      and identical(later.layouts, earlier.layouts + [added])
      and added.ground == heights)
  claim every fence, slabs in counts { slabs == (old_counts.get(fence) else 0) }

  prove trapping.adds_only_empty_lees(earlier.lees, later.lees, heights)

  trapping.counts_are_kept(earlier.lees, later.lees, heights, old_counts, counts)
}

pub proof fn fallen_fence_holds_nothing(
  fences: Fences,
  heights: [Int],
  counts: [Int],
  number: Int,
) {
  require fences.are_counted_by(heights, counts), 0 <= number < counts.size
  require not fences.is_standing(number)
  claim counts[number] == 0

  trapping.no_lee_holds_nothing(fences.lees, heights, counts, number)
}
