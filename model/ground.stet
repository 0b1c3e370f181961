// Loose sand on bedrock, and how it slumps.

import random { Rng }
import ./grid { Grid, is_diagonal, neighbors_are_mutual }

part proofs/ground

// The most slabs by which sand may stand above the cell beside it. With a limit of 0, a single slab
// would never come to rest.
pub type SlopeLimit = Int where 1 <= it <= 1 << 30

// A diagonal neighbor is √2 times as far away, so the same slope allows a larger drop to it.
pub data Repose { straight: SlopeLimit, diagonal: Int } where diagonal >= straight

pub fn Repose.new(limit: SlopeLimit) -> Repose {
  claim result.straight == limit
  claim result.diagonal * result.diagonal <= 2 * limit * limit
  claim (result.diagonal + 1) * (result.diagonal + 1) > 2 * limit * limit

  Repose { straight: limit, diagonal: (2 * limit * limit).isqrt() }
}

pub fn Repose.toward(self, side: Int) -> Int {
  if is_diagonal(side) { @diagonal } else { @straight }
}

// Heights and depths are counted in slabs.
pub type Ground {
  pub readonly grid: Grid,
  pub readonly repose: Repose,
  pub readonly bedrock: List<i32>,
  pub readonly sand: List<Size>,
  pub readonly supplied: Int,
  pub readonly blown_away: Int,
} where bedrock.size == grid.size() and sand.size == grid.size()
  claim @sand.sum() + @blown_away == @supplied
  claim every method { @differs_only_in_sand(old self) }

pub spec fn Ground.differs_only_in_sand(self, other: Ground) -> Bool {
  @bedrock == other.bedrock and @grid == other.grid and @repose == other.repose
}

pub fn Ground.new(
  grid: Grid,
  limit: SlopeLimit,
  take bedrock: List<i32>,
  take sand: List<Size>,
) -> Ground {
  require bedrock.size == grid.size(), sand.size == grid.size()
  claim result.grid == grid and result.repose == Repose.new(limit)
  claim result.bedrock == old bedrock and result.sand == old sand and result.blown_away == 0

  Ground { grid, repose: Repose.new(limit), bedrock, sand, supplied: sand.sum(), blown_away: 0 }
}

pub fn Ground.height(self, cell: Size) -> Int { Int(@bedrock[cell]) + @sand[cell] }

pub fn Ground.heights(self) -> List<Int> { List.filled_by(@sand.size, cell => @height(cell)) }

// Moves a cell's top slab to another cell, or off the map.
pub fn Ground.carry(edit self, from: Size, to: Size?) {
  claim every cell, depth in @sand { depth >= old @sand[cell] - Int(cell == from) }
  claim @supplied == old @supplied
  claim @blown_away == old @blown_away + Int(to is none)

  @sand[from] -= 1
  if to is some(cell) { @sand[cell] += 1 } else { @blown_away += 1 }
}

// Takes in a new slab, which lands on a cell or blows right across the map.
pub fn Ground.receive(edit self, to: Size?) {
  claim every cell, depth in @sand { depth >= old @sand[cell] }
  claim @supplied == old @supplied + 1
  claim @blown_away == old @blown_away + Int(to is none)

  @supplied += 1
  if to is some(cell) { @sand[cell] += 1 } else { @blown_away += 1 }
}

// Takes in the same number of new slabs on each of some cells.
pub fn Ground.tip(edit self, cells: [Size], slabs: Size) {
  proved require every at, cell in cells { not cells[..at].has(cell) }
  claim every cell, depth in @sand {
    depth == old @sand[cell] + if cells.has(cell) { slabs } else { 0 }
  }

  claim @supplied == old @supplied + cells.size * slabs and @blown_away == old @blown_away

  for cell in cells {
    @sand[cell] += slabs
    @supplied += slabs
  }
}

// Takes all the sand on some cells out of the supply, and returns how many slabs that was.
pub fn Ground.clear(edit self, cells: [Size]) -> Int {
  claim every cell, depth in @sand {
    depth == if cells.has(cell) { 0 } else { old @sand[cell] }
  }

  claim @supplied == old @supplied - result and @blown_away == old @blown_away

  var cleared = 0
  for cell in cells {
    cleared += @sand[cell]
    @supplied -= @sand[cell]
    @sand[cell] = 0
  }

  cleared
}

// No loose slab stands higher above any of its eight neighbors than the limit allows.
pub spec fn Ground.is_at_rest(self) -> Bool {
  every cell in 0..@sand.size { @rests(cell) }
}

spec fn Ground.rests(self, cell: Int) -> Bool {
  require 0 <= cell < @sand.size

  every side in 0..8 { @is_held(cell, @grid.beside(cell, side), side) }
}

spec fn Ground.is_held(self, high: Int, low: Int, side: Int) -> Bool {
  require 0 <= high < @sand.size, 0 <= low < @sand.size

  @sand[high] == 0 or @excess(high, low, side) <= 0
}

// How many slabs more than the limit one cell stands above another.
spec fn Ground.excess(self, high: Int, low: Int, side: Int) -> Int {
  require 0 <= high < @sand.size, 0 <= low < @sand.size

  drop = @bedrock[high] + @sand[high] - @bedrock[low] - @sand[low]
  drop - if side % 2 == 0 { @repose.straight } else { @repose.diagonal }
}

// Lets sand slide downhill until no slope under it is too steep.
pub fn Ground.slump(edit self, edit rng: Rng) {
  claim @is_at_rest()
  claim if (old self).is_at_rest() { @sand == old @sand and identical(rng, old rng) }
  claim @has_slumped_from(old @sand)
  claim @supplied == old @supplied and @blown_away == old @blown_away
  claim terminates

  var pending = Pending.new(@sand.size)
  spec var slides = Slides { count: 0 }
  for cell in 0..@sand.size {
    invariant every done in 0..cell { @rests(done) or pending.is_queued[done] }

    if @is_too_steep(cell) { pending.add(cell) }
  }

  while pending.next() is some(cell) {
    invariant @is_at_rest_apart_from(pending)
    invariant @follows_slides(old @sand, slides)
    decreases (@energy(), pending.queue.size)

    slide = @steepest_slide(cell, edit rng) else continue
    @slide(cell, slide, edit pending)
    spec slides = Slides { count: slides.count + 1 }
  }
}

// The sand got here from `start` by nothing but slides down faces that were too steep.
pub spec fn Ground.has_slumped_from(self, start: [Int]) -> Bool {
  any slides: Slides { @follows_slides(start, slides) }
}

spec data Slides { count: Int }

spec fn Ground.follows_slides(self, start: [Int], slides: Slides) -> Bool {
  decreases slides.count

  if slides.count <= 0 { return slides.count == 0 and @sand == start }
  any before: Ground {
    before.follows_slides(start, Slides { count: slides.count - 1 }) and any cell in 0..@sand.size {
      any slide: Slide { @follows_slide(before, cell, slide) }
    }
  }
}

spec fn Ground.is_at_rest_apart_from(self, pending: Pending) -> Bool {
  pending.is_queued.size == @sand.size
    and every cell in 0..@sand.size { @rests(cell) or pending.is_queued[cell] }
}

// A slide goes down a face that's too steep, and takes no more than that face's excess.
spec fn Ground.may_slide(self, cell: Int, slide: Slide) -> Bool {
  0 <= cell < @sand.size
    and slide.to < @sand.size
    and 1 <= slide.slabs <= @sand[cell]
    and any side in 0..8 {
      slide.to == @grid.beside(cell, side) and slide.slabs <= @excess(cell, slide.to, side)
    }
}

// Moves sand downhill, and queues the cells that this may have left too steep.
fn Ground.slide(edit self, cell: Size, slide: Slide, edit pending: Pending) {
  proved require @may_slide(cell, slide) and pending.is_queued.size == @sand.size
  proved require every other in 0..@sand.size {
    other == cell or @rests(other) or pending.is_queued[other]
  }

  claim @is_at_rest_apart_from(pending)
  claim @follows_slide(old self, cell, slide)
  claim @energy() < (old self).energy() by { sliding_loses_energy(old self, self, cell, slide) }
  claim @supplied == old @supplied and @blown_away == old @blown_away

  spec before = self
  @sand[cell] -= slide.slabs
  @sand[slide.to] += slide.slabs

  // This cell may have more to shed, the one below has grown, and the others have lost support.
  pending.add(cell)
  pending.add(slide.to)
  for side, other in @grid.neighbors(cell) {
    invariant pending.is_queued.size == @sand.size
      and pending.is_queued[cell]
      and pending.is_queued[slide.to]
    invariant every any_cell in 0..@sand.size {
      before.rests(any_cell) or pending.is_queued[any_cell]
    }

    invariant every done in 0..side {
      @is_held(@grid.beside(cell, done), cell, done) or pending.is_queued[@grid.beside(cell, done)]
    }

    if @overhangs(other, cell, side) { pending.add(other) }
  }

  // Only this cell sank, so any face that has grown steeper looks onto it or is on the one below.
  prove every other in 0..@sand.size {
    every side in 0..8 {
      pending.is_queued[other] or @is_held(other, @grid.beside(other, side), side)
    }
  } by {
    neighbors_are_mutual(@grid, other, side)
    prove pending.is_queued[other] or before.is_held(other, @grid.beside(other, side), side)
  }
}

fn Ground.overhangs(self, high: Size, low: Size, side: Int) -> Bool {
  @height(high) - @height(low) > @repose.toward(side) and @sand[high] > 0
}

fn Ground.is_too_steep(self, cell: Size) -> Bool {
  require cell < @sand.size
  claim result or @rests(cell)

  if @sand[cell] == 0 { return false }
  for side, other in @grid.neighbors(cell) {
    if @overhangs(cell, other, side) { return true }
  }

  false
}

data Slide { to: Size, slabs: Size }

// Returns the slide that would ease a cell's steepest face, or none if the cell is at rest. A tie
// is settled by lot, since always preferring one side would make dunes drift across the wind.
fn Ground.steepest_slide(self, cell: Size, edit rng: Rng) -> Slide? {
  require cell < @sand.size
  claim if result is some(slide) { @may_slide(cell, slide) } else { @rests(cell) }
  claim if @rests(cell) { result is none and identical(rng, old rng) }

  if @sand[cell] == 0 { return none }

  var slide: Slide? = none, steepest = 0, ties = 0
  for side, other in @grid.neighbors(cell) {
    invariant if slide is some(chosen) { @may_slide(cell, chosen) } else { steepest == 0 }

    drop = @height(cell) - @height(other)
    excess = drop - @repose.toward(side)
    if excess <= 0 { continue }

    steepness = drop * (if is_diagonal(side) { 70 } else { 99 })  // 99 / 70 is close to √2.
    if steepness < steepest { continue }
    ties = if steepness > steepest { 1 } else { ties + 1 }
    steepest = steepness
    if ties == 1 or rng.below(ties) == 0 {
      // Only a share of the excess goes, or a tall column would topple to one side.
      slide = Slide { to: other, slabs: min((excess + 7) / 8, @sand[cell]) }
    }
  }

  slide
}

spec fn Ground.follows_slide(self, before: Ground, cell: Int, slide: Slide) -> Bool {
  before.may_slide(cell, slide)
    and @differs_only_in_sand(before)
    and @sand.size == before.sand.size
    and every at, depth in @sand {
      depth == before.sand[at] + slide.slabs * (Int(at == slide.to) - Int(at == cell))
    }
}

// The cells that are waiting to be looked at, in order of arrival and each at most once.
type Pending { queue: Deque<Size>, is_queued: List<Bool> }
  claim every cell, is_queued in @is_queued {
    if is_queued { @queue.has(cell) }
  }

fn Pending.new(cells: Size) -> Pending {
  Pending { queue: Deque(), is_queued: List.filled(cells, false) }
}

fn Pending.add(edit self, cell: Size) {
  claim @is_queued == (old @is_queued).with_item_at(cell, true)

  if @is_queued[cell] { return }
  @is_queued[cell] = true
  @queue.push_back(cell)
}

fn Pending.next(edit self) -> Size? {
  claim if result is some(cell) {
    cell < @is_queued.size
      and @queue.size < old @queue.size
      and @is_queued == (old @is_queued).with_item_at(cell, false)
  } else {
    @is_queued == old @is_queued and not @is_queued.has(true)
  }

  cell = try @queue.pop_front()
  @is_queued[cell] = false
  cell
}
