// Checks shelter and the fences' counts against a plain model that's written from NOTES.md. Its
// winds blow along the axes and its fences run along them, so it needs none of the real geometry.

import dunes { Cell, Desert, Edges, Fence, Settings, Terrain, Wind }
import random { Rng }

type Small = Int where 1 <= it <= 7

data Site { width: Small, height: Small, edges: Edges, shadow_slope: Small, seed: u32 }

// In hundredths of a slab for each cell. Round numbers make shadows tie, and end level with a slab.
fn Site.fall(self) -> Int { 25 * @shadow_slope }

fn Site.terrain(self, edit rng: Rng) -> Terrain {
  var terrain = Terrain { width: @width, height: @height, sand: [], edges: @edges }
  for _ in 0..@width * @height {
    terrain.sand.push(rng.below(5))
    terrain.bedrock.push(if rng.chance(0.15) { rng.between(-9, 9) } else { -3 })
  }

  for _ in 0..=rng.below(4) {
    from = Cell { x: rng.below(@width), y: rng.below(@height) }
    var to = from
    if rng.chance(0.5) { to.x = rng.below(@width) } else { to.y = rng.below(@height) }
    terrain.fences.push(Fence { from, to, height: rng.between(1, 8) })
  }

  terrain
}

fn Site.has_post(self, fence: Fence, cell: Int) -> Bool {
  min(fence.from.x, fence.to.x) <= cell % @width <= max(fence.from.x, fence.to.x)
    and min(fence.from.y, fence.to.y) <= cell / @width <= max(fence.from.y, fence.to.y)
}

// Returns a cell and those upwind of it, nearest first, at least once around a wrapping map.
fn Site.upwind(self, cell: Int, toward: Int) -> List<Int> {
  (east, south) = [(0, -1), (1, 0), (0, 1), (-1, 0)][toward / 90]
  var cells = List<Int>()
  for distance in 0..=max(@width, @height) {
    (x, y) = (cell % @width - east * distance, cell / @width - south * distance)
    if @edges is :open and not (0 <= x < @width and 0 <= y < @height) { break }
    cells.push(y.floor_mod(@height) * @width + x.floor_mod(@width))
  }

  cells
}

data Model { site: Site, fences: List<Fence>, winds: List<Wind>, start: List<Int> }

fn Model.is_sheltered(self, cell: Int, toward: Int, heights: [Int]) -> Bool {
  for distance, source in @site.upwind(cell, toward) {
    var top = heights[source]
    for fence in @fences {
      if @site.has_post(fence, source) { top = max(top, @start[source] + fence.height) }
    }

    if 100 * top - distance * @site.fall() > 100 * heights[cell] { return true }
  }

  false
}

// Returns the levels of a fence's shadows on a cell, unless the first ground was in their way.
fn Model.shadows(self, fence: Fence, cell: Int) -> List<Int> {
  var levels = List<Int>()
  for wind in @winds.filter(wind => wind.strength > 0 or wind.supply > 0) {
    line = @site.upwind(cell, wind.toward)
    for distance, source in line {
      level = 100 * (@start[source] + fence.height) - distance * @site.fall()
      is_clear = every back in 0..=distance {
        level + back * @site.fall() > 100 * @start[line[back]]
      }

      if @site.has_post(fence, source) and is_clear { levels.push(level) }
    }
  }

  levels
}

// Each slab in turn goes to the highest shadow over it, or on a tie to the first fence.
fn Model.trapped(self, heights: [Int]) -> List<Int> {
  var counts = List.filled(@fences.size, 0)
  for cell, height in heights {
    for below in @start[cell]..height {
      var highest = 100 * (below + 1), owner: Int? = none
      for index, fence in @fences {
        for level in @shadows(fence, cell) {
          if level > highest { (highest, owner) = (level, index) }
        }
      }

      if owner is some(index) { counts[index] += 1 }
    }
  }

  counts
}

test "shelter and the fences' counts agree with a plain model" (site: Site) {
  var rng = random.new(site.seed), winds = List<Wind>()
  for _ in 0..=rng.below(3) {
    winds.push(Wind {
      toward: 90 * rng.below(4),
      strength: 50 * rng.below(3),
      supply: 20 * rng.below(2),
    })
  }

  terrain = site.terrain(edit rng)
  var desert = Desert.new(terrain, winds, rng, Settings { shadow_slope: site.fall() })
  model = Model { site, fences: terrain.fences, winds, start: desert.heights() }
  for step in 0..6 {
    (heights, toward) = (desert.heights(), winds[step % winds.size].toward)
    expect desert.shelter()
      == List.filled_by(heights.size, cell => model.is_sheltered(cell, toward, heights))
    expect desert.trapped() == model.trapped(heights)
    desert.step()
  }
}
