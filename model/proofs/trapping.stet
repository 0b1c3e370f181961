// Lemmas about the fences' counts.

part of trapping

pub proof fn only_sand_is_trapped(
  lees: [Lee],
  bedrock: [i32],
  sand: [Size],
  heights: [Int],
  counts: [Int],
) {
  require bedrock.size == heights.size, sand.size == heights.size
  require every cell, height in heights { height == bedrock[cell] + sand[cell] }
  require stand_on(lees, bedrock), are_counted_by(lees, heights, counts)
  claim counts.sum() <= sand.sum() and every slabs in counts { slabs >= 0 }
}
