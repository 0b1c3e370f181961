// Why slumping ends: each slide lowers the sum of the squares of the heights.

part of ground

// This falls whenever sand goes downhill.
spec fn Ground.energy(self) -> Int {
  claim result >= 0

  range_list(0, @sand.size).sum(cell => @energy_on(cell))
}

spec fn Ground.energy_on(self, cell: Int) -> Int {
  claim result >= 0

  height = (@bedrock.get(cell) else 0) + (@sand.get(cell) else 0)
  height * height
}

proof fn sliding_loses_energy(before: Ground, after: Ground, cell: Int, slide: Slide) {
  require after.follows_slide(before, cell, slide)
  claim after.energy() < before.energy()

  cells = range_list(0, before.sand.size)
  sum_differs_at(
    cells,
    cell,
    at => before.energy_on(at),
    at => if at == cell { after.energy_on(at) } else { before.energy_on(at) },
  )
  sum_differs_at(
    cells,
    slide.to,
    at => if at == cell { after.energy_on(at) } else { before.energy_on(at) },
    at => after.energy_on(at),
  )
  high = before.bedrock[cell] + before.sand[cell]
  low = before.bedrock[slide.to] + before.sand[slide.to]
  evening_out_lowers_squares(high, low, slide.slabs)
  prove before.energy_on(cell) == high * high and before.energy_on(slide.to) == low * low
  prove after.energy_on(cell) == (high - slide.slabs) * (high - slide.slabs)
  prove after.energy_on(slide.to) == (low + slide.slabs) * (low + slide.slabs)
}

proof fn evening_out_lowers_squares(high: Int, low: Int, slabs: Int) {
  require 0 < slabs < high - low
  claim (high - slabs) * (high - slabs) + (low + slabs) * (low + slabs) < high * high + low * low
}
