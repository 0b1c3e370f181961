// Credits slabs to fences. Lees of different ages or bearings can have different floors on the same
// cell, so its slabs may be shared among several fences.

import ./shelter { highest_slab_under, levels_per_slab }

part specs/trapping, proofs/trapping

// A fence's shadow on one cell. It covers the slabs that are above its floor and under its level.
pub data Lee {
  cell: Size,
  fence: Size,

  // The top of the shadow, in hundredths of a slab.
  level: Int,

  // The highest slab that it leaves out. That's `ground`, or the highest slab that the bare rock
  // shelters from the same wind, whichever is higher.
  floor: Int,

  // The cell's height when the lee was laid out. Counting doesn't use it. It's kept so that
  // `Layout.take_down` can rebuild that ground, with a wall wherever there's no lee.
  ground: Int,
}

// Sorts the lees by cell, and on each cell from the highest down.
pub fn rank(edit lees: List<Lee>) {
  claim are_ranked(lees) and every lee: Lee { lees.has(lee) == (old lees).has(lee) }

  lees.sort_with((a, b) => (a.cell, b.level, a.fence) < (b.cell, a.level, b.fence))
}

// Returns how many slabs each fence holds.
pub fn count(lees: [Lee], fences: Size, take heights: List<Int>) -> List<Int> {
  proved require are_ranked(lees)
  claim result.size == fences and are_counted_by(lees, old heights, result)

  var slabs = List.filled(fences, 0)
  for at, lee in lees {
    invariant slabs.size == fences and are_counted_by(lees[..at], old heights, slabs)
    invariant heights.size == old heights.size
      and every cell, left in heights { is_beneath(lees[..at], cell, old heights[cell], left) }

    left = heights[lee.cell]
    proof next_lee_gets_what_is_left(lees, at, old heights, left)
    slabs[lee.fence] += lee.slabs_under(left)

    // Later lees have lower shadows, so all that's left for them is what's beneath this one.
    heights[lee.cell] = min(left, lee.floor)
  }

  slabs
}

// Returns how many slabs it covers, on a cell of this height.
fn Lee.slabs_under(self, height: Int) -> Int {
  max(min(height, highest_slab_under(@level)) - @floor, 0)
}
