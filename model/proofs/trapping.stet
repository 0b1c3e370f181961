// Lemmas about the fences' counts.

part of trapping

pub proof fn only_sand_is_trapped(
  lees: [Lee],
  bedrock: [i32],
  sand: [Size],
  heights: [Int],
  counts: [Int],
) {
  require bedrock.size == heights.size, sand.size == heights.size
  require every cell, height in heights { height == bedrock[cell] + sand[cell] }
  require stand_on(lees, bedrock), are_counted_by(lees, heights, counts)
  claim counts.sum() <= sand.sum() and every slabs in counts { slabs >= 0 }

  prove every cell in 0..heights.size {
    held(lees, :anyone, cell, heights[cell]) <= sand[cell]
  } by {
    held_is_above(lees, cell, heights[cell], bedrock[cell])
  }
}

proof fn held_is_above(lees: [Lee], cell: Int, height: Int, rock: Int) {
  require rock <= height, every lee in lees { lee.cell != cell or lee.floor >= rock }
  claim held(lees, :anyone, cell, height) <= height - rock
  decreases height - rock

  if height > rock { held_is_above(lees, cell, height - 1, rock) }
}

// Lees that cover none of today's slabs alter no count.
pub proof fn counts_are_kept(
  earlier: [Lee],
  later: [Lee],
  heights: [Int],
  old_counts: [Int],
  counts: [Int],
) {
  require are_counted_by(earlier, heights, old_counts), are_counted_by(later, heights, counts)
  require adds_only_empty_lees(earlier, later, heights)
  require every lee in earlier { lee.fence < old_counts.size }
  claim every fence, slabs in counts { slabs == (old_counts.get(fence) else 0) }

  prove every fence in 0..counts.size {
    share_of(later, :fence(fence), heights) == share_of(earlier, :fence(fence), heights)
  } by {
    share_is_kept(earlier, later, :fence(fence), heights)
  }

  prove every fence in old_counts.size..counts.size {
    share_of(earlier, :fence(fence), heights) == 0
  } by {
    share_is_empty(earlier, fence, heights)
  }
}

pub spec fn adds_only_empty_lees(earlier: [Lee], later: [Lee], heights: [Int]) -> Bool {
  (every lee in earlier { later.has(lee) }) and every lee in later {
    earlier.has(lee) or (heights.get(lee.cell) is some(height) and height <= lee.floor)
  }
}

proof fn share_is_kept(earlier: [Lee], later: [Lee], holder: Holder, heights: [Int]) {
  require adds_only_empty_lees(earlier, later, heights)
  claim share_of(later, holder, heights) == share_of(earlier, holder, heights)

  prove every cell in 0..heights.size {
    held(later, holder, cell, heights[cell]) == held(earlier, holder, cell, heights[cell])
  }
}

pub proof fn no_lee_holds_nothing(lees: [Lee], heights: [Int], counts: [Int], fence: Int) {
  require are_counted_by(lees, heights, counts), 0 <= fence < counts.size
  require every lee in lees { lee.fence != fence }
  claim counts[fence] == 0

  share_is_empty(lees, fence, heights)
}

proof fn share_is_empty(lees: [Lee], fence: Int, heights: [Int]) {
  require every lee in lees { lee.fence != fence }
  claim share_of(lees, :fence(fence), heights) == 0
}

proof fn next_lee_gets_what_is_left(lees: [Lee], at: Int, heights: [Int], left: Int) {
  require 0 <= at < lees.size, are_ranked(lees), lees[at].cell < heights.size
  require is_beneath(lees[..at], lees[at].cell, heights[lees[at].cell], left)
  claim every holder: Holder {
    share_of(lees[..at + 1], holder, heights)
      == share_of(lees[..at], holder, heights)
        + max(lees[at].reach(holder, left) - lees[at].floor, 0)
  } by {
    share_grows(lees[..at], lees[..at + 1], lees[at], holder, heights, left)
  }
}

// The highest slab that a lee adds to a holder's, if what's above `left` is taken.
spec fn Lee.reach(self, holder: Holder, left: Int) -> Int {
  if holder is :fence(fence) and fence != @fence { return @floor }
  min(left, (@level - 1).floor_div(levels_per_slab))
}

proof fn share_grows(
  earlier: [Lee],
  later: [Lee],
  lee: Lee,
  holder: Holder,
  heights: [Int],
  left: Int,
) {
  require lee.cell < heights.size, is_beneath(earlier, lee.cell, heights[lee.cell], left)
  require every other: Lee { later.has(other) == (earlier.has(other) or other == lee) }
  require every other in earlier {
    other.cell != lee.cell or other.is_at_least_as_high(lee.level, lee.fence)
  }

  claim share_of(later, holder, heights)
    == share_of(earlier, holder, heights) + max(lee.reach(holder, left) - lee.floor, 0)

  prove every cell in 0..heights.size {
    if cell != lee.cell {
      held(later, holder, cell, heights[cell]) == held(earlier, holder, cell, heights[cell])
    }
  } by {
    held_grows(earlier, later, holder, cell, heights[cell], 0, 0)
  }

  held_grows(
    earlier,
    later,
    holder,
    lee.cell,
    heights[lee.cell],
    lee.floor,
    lee.reach(holder, left),
  )
  sum_differs_at(
    range_list(0, heights.size),
    lee.cell,
    cell => held(earlier, holder, cell, heights.get(cell) else 0),
    cell => held(later, holder, cell, heights.get(cell) else 0),
  )
}

// A holder that gains just the slabs from `low` up to `high` has that many more.
proof fn held_grows(
  earlier: [Lee],
  later: [Lee],
  holder: Holder,
  cell: Int,
  height: Int,
  low: Int,
  high: Int,
) {
  require low >= Int.min_value()
  require every slab: Int {
    if slab <= height {
      Int(is_credited(later, holder, cell, slab))
        == Int(is_credited(earlier, holder, cell, slab)) + Int(low < slab <= high)
    }
  }

  claim held(later, holder, cell, height)
    == held(earlier, holder, cell, height) + max(min(height, high) - low, 0)
  decreases height - Int.min_value()

  held_has_one_more(earlier, holder, cell, height)
  if height > Int.min_value() {
    held_grows(earlier, later, holder, cell, height - 1, low, high)
  }
}

proof fn held_has_one_more(lees: [Lee], holder: Holder, cell: Int, height: Int) {
  claim held(lees, holder, cell, height)
    == held(lees, holder, cell, height - 1) + Int(is_credited(lees, holder, cell, height))
}
