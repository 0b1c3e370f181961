// Forms ripples and dunes by hopping slabs of sand downwind into sheltered ground.
//
// A map is a grid of square cells. Each layer of it is a list that runs row by row from the
// northwest corner. Distances are in cells, and heights are in slabs.

pub module

import random { Rng }
import ./model/grid as grids { Grid }
import ./model/ground as grounds { Ground }

pub type SlopeLimit = grounds.SlopeLimit

pub type Side = grids.Side

pub type Edges = grids.Edges

pub data Terrain {
  width: grids.Side,
  height: grids.Side,

  // The loose slabs on each cell.
  sand: List<Int>,

  // The height of the rock under each cell. Leave it out for a level floor at 0.
  bedrock: List<Int> = [],
  edges: Edges = :wrap,
}

// How the sand behaves. The defaults suit a slab that's a third as thick as a cell is wide.
pub data Settings {
  // The steepest slope that sand rests on, in slabs per cell. 2 is about 34°.
  slope_limit: grounds.SlopeLimit = 2,
}

pub type Layer = sand | bedrock

pub type Problem =
  | wrong_size(Layer)         // It doesn't have one number for each cell.
  | out_of_range(Layer, Int)  // This is the first cell whose number is outside the layer's range.

Problem is Shown {
  fn text(self) -> Text {
    match self {
      :wrong_size(layer) => "the {layer.name} layer doesn't have one number for each cell"
      :out_of_range(layer, cell) => "cell {cell} of the {layer.name} layer is out of range"
    }
  }
}

pub type Desert { ground: Ground, rng: Rng }

// Sets up a desert, and lets any sand that's piled too steeply slump. Depths and heights have to
// fit in 32 bits with a sign, and a depth can't be negative.
pub fn Desert.new(terrain: Terrain, take rng: Rng, settings: Settings = Settings {}) -> Desert
    fails Problem {
  grid = Grid { width: terrain.width, height: terrain.height, edges: terrain.edges }
  check_layer(:sand, terrain.sand, grid, 0, i32.max_value())
  sand = terrain.sand.map(depth => Size(depth))

  var bedrock = List.filled(grid.size(), i32(0))
  if not terrain.bedrock.is_empty() {
    check_layer(:bedrock, terrain.bedrock, grid, i32.min_value(), i32.max_value())
    bedrock = terrain.bedrock.map(height => i32(height))
  }

  var ground = Ground.new(grid, settings.slope_limit, bedrock, sand)
  ground.slump(edit rng)
  Desert { ground, rng }
}

fn check_layer(layer: Layer, values: [Int], grid: Grid, low: Int, high: Int) fails Problem {
  if values.size != grid.size() { fail :wrong_size(layer) }
  if values.find_where(value => value < low or value > high) is some(cell) {
    fail :out_of_range(layer, cell)
  }
}

// Returns the height of each cell's surface, which is its bedrock plus its sand.
pub fn Desert.heights(self) -> List<Int> { @ground.heights() }

// Returns the number of loose slabs on each cell.
pub fn Desert.sand(self) -> [Size] { @ground.sand }

pub fn Desert.bedrock(self) -> [i32] { @ground.bedrock }
