// Lemmas about a fence's cells and its count.

part of fences

proof fn one_cell_at_each_step(wide: Int, deep: Int, across: Int, down: Int, shift: Int) {
  require is_on_line(wide, deep, across, down), is_on_line(wide, deep, across + shift, down - shift)
  claim shift == 0
}

pub proof fn only_sand_is_trapped(
  fences: Fences,
  bedrock: [i32],
  sand: [Size],
  heights: [Int],
  counts: [Int],
) {
  require bedrock.size == heights.size, sand.size == heights.size
  require every cell, height in heights { height == bedrock[cell] + sand[cell] }
  require fences.stand_on(bedrock), fences.are_counted_by(heights, counts)
  claim counts.sum() <= sand.sum() and every count in counts { count >= 0 }

  trapping.only_sand_is_trapped(fences.lees, bedrock, sand, heights, counts)
}
