// The terms that the claims about the fences' counts use. They count slab by slab, where the code
// counts a lee at a time.

part of trapping

// A slab is named by its cell and the height of its top.
spec fn Lee.covers(self, cell: Int, slab: Int) -> Bool {
  @cell == cell and @floor < slab and slab * levels_per_slab < @level
}

// It's at least as high as a fence's shadow at this level. A tie goes to the lower number.
pub spec fn Lee.is_at_least_as_high(self, level: Int, fence: Int) -> Bool {
  @level > level or (@level == level and @fence <= fence)
}

// Of the lees on a cell, the one with the best right to its sand comes first.
pub spec fn are_ranked(lees: [Lee]) -> Bool {
  every at, lee in lees {
    every earlier in 0..at {
      lees[earlier].cell != lee.cell or lees[earlier].is_at_least_as_high(lee.level, lee.fence)
    }
  }
}

// `left` is the lowest of a cell's height and the floors of the lees on it.
spec fn is_beneath(lees: [Lee], cell: Int, height: Int, left: Int) -> Bool {
  left <= height
    and (every lee in lees { lee.cell != cell or left <= lee.floor })
    and (left == height or any lee in lees { lee.cell == cell and lee.floor == left })
}

// Each fence gets the slabs that are credited to it, and the total counts each covered slab once.
pub spec fn are_counted_by(lees: [Lee], heights: [Int], counts: [Int]) -> Bool {
  counts.sum() == share_of(lees, :anyone, heights)
    and every fence, slabs in counts { slabs == share_of(lees, :fence(fence), heights) }
}

spec type Holder = anyone | fence(Int)

spec fn share_of(lees: [Lee], holder: Holder, heights: [Int]) -> Int {
  range_list(0, heights.size).sum(cell => held(lees, holder, cell, heights.get(cell) else 0))
}

// Counts a holder's slabs on a cell one by one, from this height down.
spec fn held(lees: [Lee], holder: Holder, cell: Int, height: Int) -> Int {
  claim result >= 0
  decreases height - Int.min_value()

  if every lee in lees { lee.cell != cell or lee.floor >= height } { return 0 }
  held(lees, holder, cell, height - 1) + Int(is_credited(lees, holder, cell, height))
}

// A slab counts for the highest shadow among the lees that cover it, or on a tie the lowest number.
spec fn is_credited(lees: [Lee], holder: Holder, cell: Int, slab: Int) -> Bool {
  any lee in lees {
    lee.covers(cell, slab)
      and if holder is :fence(fence) {
        lee.fence == fence and every other in lees {
          if other.covers(cell, slab) { lee.is_at_least_as_high(other.level, other.fence) }
        }
      }
  }
}

// No lee's floor is below the rock.
pub spec fn stand_on(lees: [Lee], bedrock: [i32]) -> Bool {
  every lee in lees { lee.cell < bedrock.size and lee.floor >= bedrock[lee.cell] }
}
