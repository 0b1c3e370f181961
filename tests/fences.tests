// Checks shelter and the fences' counts against a plain model that's written from the rules in
// README.md and NOTES.md. Its winds blow along the axes and its fences run along them, so it needs
// none of the real geometry.

import dunes { Desert, Edges, Fence, Settings, Terrain, Wind }
import random { Rng }
import ./helpers/maps { any_area, any_cell }

type Small = Int where 1 <= it <= 7

data Site { width: Small, height: Small, edges: Edges, shadow_slope: Small, seed: u32 }

// In hundredths of a slab for each cell. Round numbers make shadows tie, and end level with a slab.
fn Site.fall(self) -> Int { 25 * @shadow_slope }

fn Site.terrain(self, edit rng: Rng) -> Terrain {
  var terrain = Terrain { width: @width, height: @height, sand: [], edges: @edges }
  for _ in 0..@width * @height {
    terrain.sand.push(rng.below(5))
    terrain.bedrock.push(if rng.chance(0.15) { rng.between(-9, 9) } else { -3 })
  }

  for _ in 0..=rng.below(4) { terrain.fences.push(@any_fence_on_axis(edit rng)) }
  terrain
}

fn Site.any_fence_on_axis(self, edit rng: Rng) -> Fence {
  from = any_cell(@width, @height, edit rng)
  var to = from
  if rng.chance(0.5) { to.x = rng.below(@width) } else { to.y = rng.below(@height) }
  Fence { from, to, height: rng.between(1, 8) }
}

fn Site.has_post(self, fence: Fence, cell: Int) -> Bool {
  min(fence.from.x, fence.to.x) <= cell % @width <= max(fence.from.x, fence.to.x)
    and min(fence.from.y, fence.to.y) <= cell / @width <= max(fence.from.y, fence.to.y)
}

// Returns a cell and those upwind of it, nearest first, at least once around a wrapping map.
fn Site.upwind(self, cell: Int, toward: Int) -> List<Int> {
  (east, south) = [(0, -1), (1, 0), (0, 1), (-1, 0)][toward / 90]
  var cells = List<Int>()
  for distance in 0..=max(@width, @height) {
    (x, y) = (cell % @width - east * distance, cell / @width - south * distance)
    if @edges is :open and not (0 <= x < @width and 0 <= y < @height) { break }
    cells.push(y.floor_mod(@height) * @width + x.floor_mod(@width))
  }

  cells
}

// For each bearing that it has a lee for, `lees` has the ground that the lee was laid out on.
data ModelFence { fence: Fence, footing: List<Int>, lees: Map<Int, List<Int>> = Map() }

// A fence that has been taken down is none.
data Model { site: Site, bedrock: List<Int>, fences: List<ModelFence?>, winds: List<Wind> }

fn Model.give_lees(edit self, heights: [Int]) {
  for wind in @winds.filter(wind => wind.strength > 0 or wind.supply > 0) {
    for edit place in @fences {
      if edit place is some(standing) and not standing.lees.has(wind.toward) {
        standing.lees[wind.toward] = copy heights
      }
    }
  }
}

fn Model.is_sheltered(self, cell: Int, toward: Int, heights: [Int]) -> Bool {
  for distance, source in @site.upwind(cell, toward) {
    var top = heights[source]
    for place in @fences {
      ModelFence { fence, footing, .. } = place else continue
      if @site.has_post(fence, source) { top = max(top, footing[source] + fence.height) }
    }

    if 100 * top - distance * @site.fall() > 100 * heights[cell] { return true }
  }

  false
}

// Returns the level of each of a fence's shadows on a cell, unless the ground was in its way. With
// it are the ground that it starts from, and the level of the bare rock's shadow in the same wind.
fn Model.shadows(self, standing: ModelFence, cell: Int) -> List<(Int, Int, Int)> {
  var shadows = List<(Int, Int, Int)>()
  for toward, ground in standing.lees {
    line = @site.upwind(cell, toward)
    var rock = Int.min_value()
    for distance, source in line {
      rock = max(rock, 100 * @bedrock[source] - distance * @site.fall())
    }

    for distance, source in line {
      level = 100 * (standing.footing[source] + standing.fence.height) - distance * @site.fall()
      is_clear = every back in 0..=distance {
        level + back * @site.fall() > 100 * ground[line[back]]
      }

      if @site.has_post(standing.fence, source) and is_clear {
        shadows.push((level, ground[cell], rock))
      }
    }
  }

  shadows
}

// Each slab in turn goes to the highest shadow that covers it, or on a tie to the first fence.
fn Model.trapped(self, desert: Desert) -> List<Int> {
  var counts = List.filled(@fences.size, 0)
  for cell, height in desert.heights() {
    shadows =
      @fences.map(place => if place is some(standing) { @shadows(standing, cell) } else { [] })
    for below in Int(desert.bedrock()[cell])..height {
      var highest = 100 * (below + 1), owner: Int? = none
      for number, own in shadows {
        for (level, ground, rock) in own {
          if 100 * (below + 1) < rock { continue }
          if below >= ground and level > highest { (highest, owner) = (level, number) }
        }
      }

      if owner is some(number) { counts[number] += 1 }
    }
  }

  counts
}

fn any_winds_on_axes(edit rng: Rng) -> List<Wind> {
  List.filled_by(rng.between(1, 3), _ => {
    Wind { toward: 90 * rng.below(4), strength: 50 * rng.below(3), supply: 20 * rng.below(2) }
  })
}

type Action = step | put_up | take_down | tip | clear | replace_schedule

fn expect_agreement(site: Site, actions: [Action]) {
  var rng = random.new(site.seed), steps = 0
  winds = any_winds_on_axes(edit rng)
  terrain = site.terrain(edit rng)
  var desert = Desert.new(terrain, winds, rng, Settings { shadow_slope: site.fall() })
  var model = Model { site, bedrock: terrain.bedrock, fences: [], winds }
  for fence in terrain.fences {
    model.fences.push(ModelFence { fence, footing: desert.heights() })
  }

  for action in actions {
    (heights, toward) = (desert.heights(), model.winds[steps % model.winds.size].toward)
    model.give_lees(heights)
    expect desert.shelter()
      == List.filled_by(heights.size, cell => model.is_sheltered(cell, toward, heights))
    expect desert.trapped() == model.trapped(desert)

    match action {
      :step => {
        desert.step()
        steps += 1
      }

      :put_up => {
        fence = site.any_fence_on_axis(edit rng)
        expect desert.put_up_fence(fence) == model.fences.size
        model.fences.push(ModelFence { fence, footing: heights })
      }

      :take_down => {
        number = rng.below(model.fences.size)
        if model.fences[number].take() is none {
          expect desert.take_down_fence(number) fails :no_such_fence(_)
        } else {
          desert.take_down_fence(number)
        }
      }

      :tip => {
        area = any_area(site.width, site.height, edit rng)
        desert.tip_sand(area, rng.between(1, 4))
      }

      :clear => {
        area = any_area(site.width, site.height, edit rng)
        _ = desert.clear_sand(area)
      }

      :replace_schedule => {
        (model.winds, steps) = (any_winds_on_axes(edit rng), 0)
        desert.replace_schedule(model.winds)
      }
    }
  }
}

test "shelter and the fences' counts agree with a plain model" (site: Site) {
  expect_agreement(site, List.filled(6, Action.step))
}

test "they still agree as fences, sand and winds come and go" (site: Site, seed: u32) {
  var rng = random.new(seed)
  expect_agreement(site, List.filled_by(24, _ => Action.all[rng.below(Action.all.size)]))
}
