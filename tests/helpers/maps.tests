// Plain maps and winds, and the cells, rectangles and fences that tests put on them.

import dunes { Cell, Desert, Edges, Fence, Rectangle, Terrain, Wind }
import random { Rng }

pub const eastward: List<Wind> = [Wind { toward: 90 }]

pub fn calm(toward: Int, steps: Int = 1) -> Wind { Wind { toward, steps, strength: 0 } }

// Returns level rock under an even depth of sand.
pub fn sheet(width: Int, height: Int, depth: Int, edges: Edges = :wrap) -> Terrain {
  Terrain { width, height, sand: List.filled(width * height, depth), edges }
}

// Returns an open map of level rock, with no sand.
pub fn bare(width: Int, height: Int) -> Terrain { sheet(width, height, 0, :open) }

// Returns a ridge that's 14 slabs deep, in a wind that moves it by 2 to 8 cells in 100 steps.
pub fn lone_ridge(seed: Int) -> Desert {
  sand = List.filled_by(80 * 12, cell => max(14 - (cell % 80 - 20).abs(), 0))
  terrain = Terrain { width: 80, height: 12, sand, edges: :open }
  var desert = Desert.new(terrain, [Wind { toward: 90, hop: 1 }], random.new(seed))
  desert.run(150)
  desert
}

pub fn area(x0: Int, y0: Int, x1: Int, y1: Int) -> Rectangle {
  Rectangle { from: Cell { x: x0, y: y0 }, to: Cell { x: x1, y: y1 } }
}

pub fn north_south(x: Int, north: Int, south: Int, height: Int) -> Fence {
  Fence { from: Cell { x, y: north }, to: Cell { x, y: south }, height }
}

pub fn any_cell(width: Int, height: Int, edit rng: Rng) -> Cell {
  Cell { x: rng.below(width), y: rng.below(height) }
}

pub fn any_area(width: Int, height: Int, edit rng: Rng) -> Rectangle {
  Rectangle { from: any_cell(width, height, edit rng), to: any_cell(width, height, edit rng) }
}

// It may run any way, or stand on one cell.
pub fn any_fence(width: Int, height: Int, tallest: Int, edit rng: Rng) -> Fence {
  Rectangle { from, to } = any_area(width, height, edit rng)
  Fence { from, to, height: rng.between(1, tallest) }
}
