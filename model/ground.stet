// Loose sand on bedrock, and how it slumps.

import random { Rng }
import ./grid { Grid, is_diagonal }

// The most slabs by which sand may stand above the cell beside it. With a limit of 0, a single slab
// would never come to rest.
pub type SlopeLimit = Int where 1 <= it <= 1 << 30

// A diagonal neighbor is √2 times as far away, so the same slope allows a larger drop to it.
pub data Repose { straight: SlopeLimit, diagonal: Int } where diagonal >= straight

pub fn Repose.new(limit: SlopeLimit) -> Repose {
  Repose { straight: limit, diagonal: (2 * limit * limit).isqrt() }
}

pub fn Repose.toward(self, side: Int) -> Int {
  if is_diagonal(side) { @diagonal } else { @straight }
}

// Heights and depths are counted in slabs.
pub type Ground {
  pub readonly grid: Grid,
  pub readonly repose: Repose,
  pub readonly bedrock: List<i32>,
  pub readonly sand: List<Size>,
  pub readonly supplied: Int,
  pub readonly blown_away: Int,
} where bedrock.size == grid.size() and sand.size == grid.size()
  claim @sand.sum() + @blown_away == @supplied
  claim every method { @has_floor_of(old self) }

// Only the sand differs.
pub spec fn Ground.has_floor_of(self, other: Ground) -> Bool {
  @bedrock == other.bedrock and @grid == other.grid and @repose == other.repose
}

pub fn Ground.new(
  grid: Grid,
  limit: SlopeLimit,
  take bedrock: List<i32>,
  take sand: List<Size>,
) -> Ground {
  require bedrock.size == grid.size(), sand.size == grid.size()
  claim result.grid == grid and result.repose.straight == limit
  claim result.bedrock == old bedrock and result.sand == old sand and result.blown_away == 0

  Ground { grid, repose: Repose.new(limit), bedrock, sand, supplied: sand.sum(), blown_away: 0 }
}

pub fn Ground.height(self, cell: Size) -> Int { Int(@bedrock[cell]) + @sand[cell] }

pub fn Ground.heights(self) -> List<Int> { List.filled_by(@sand.size, cell => @height(cell)) }

// Moves a cell's top slab to another cell, or off the map.
pub fn Ground.carry(edit self, from: Size, to: Size?) {
  claim @supplied == old @supplied
  claim @blown_away == old @blown_away + Int(to is none)

  @sand[from] -= 1
  if to is some(cell) { @sand[cell] += 1 } else { @blown_away += 1 }
}

// Takes in a new slab, which lands on a cell or blows right across the map.
pub fn Ground.receive(edit self, to: Size?) {
  claim @supplied == old @supplied + 1
  claim @blown_away == old @blown_away + Int(to is none)

  @supplied += 1
  if to is some(cell) { @sand[cell] += 1 } else { @blown_away += 1 }
}

// Lets sand slide downhill until no slope under it is too steep.
pub fn Ground.slump(edit self, edit rng: Rng) {
  claim @supplied == old @supplied and @blown_away == old @blown_away

  var pending = Pending.new(@sand.size)
  for cell in 0..@sand.size {
    if @is_too_steep(cell) { pending.add(cell) }
  }

  while pending.next() is some(cell) {
    slide = @steepest_slide(cell, edit rng) else continue
    @sand[cell] -= slide.slabs
    @sand[slide.to] += slide.slabs

    // This cell may have more to shed, its neighbors have lost support, and one of them has grown.
    pending.add(cell)
    for side, other in @grid.neighbors(cell) {
      if other == slide.to or @overhangs(other, cell, side) { pending.add(other) }
    }
  }
}

fn Ground.overhangs(self, high: Size, low: Size, side: Int) -> Bool {
  @height(high) - @height(low) > @repose.toward(side) and @sand[high] > 0
}

fn Ground.is_too_steep(self, cell: Size) -> Bool {
  if @sand[cell] == 0 { return false }
  for side, other in @grid.neighbors(cell) {
    if @overhangs(cell, other, side) { return true }
  }

  false
}

data Slide { to: Size, slabs: Size }

// Returns the slide that would ease a cell's steepest face, or none if the cell is at rest. A tie
// is settled by lot, since always preferring one side would make dunes drift across the wind.
fn Ground.steepest_slide(self, cell: Size, edit rng: Rng) -> Slide? {
  if @sand[cell] == 0 { return none }

  var slide: Slide? = none, steepest = 0, ties = 0
  for side, other in @grid.neighbors(cell) {
    drop = @height(cell) - @height(other)
    excess = drop - @repose.toward(side)
    if excess <= 0 { continue }

    steepness = drop * (if is_diagonal(side) { 70 } else { 99 })  // 99 / 70 is close to √2.
    if steepness < steepest { continue }
    ties = if steepness > steepest { 1 } else { ties + 1 }
    steepest = steepness
    if ties == 1 or rng.below(ties) == 0 {
      // Only a share of the excess goes, or a tall column would topple to one side.
      slide = Slide { to: other, slabs: min((excess + 7) / 8, @sand[cell]) }
    }
  }

  slide
}

// The cells that are waiting to be looked at, in order of arrival and each at most once.
type Pending { queue: Deque<Size>, is_queued: List<Bool> }

fn Pending.new(cells: Size) -> Pending {
  Pending { queue: Deque(), is_queued: List.filled(cells, false) }
}

fn Pending.add(edit self, cell: Size) {
  if @is_queued[cell] { return }
  @is_queued[cell] = true
  @queue.push_back(cell)
}

fn Pending.next(edit self) -> Size? {
  cell = try @queue.pop_front()
  @is_queued[cell] = false
  cell
}
