// Checks that a fence isn't credited with sand that the bare rock would shelter.

import dunes { Bearing, Desert, Edges, Fence, Rectangle, Settings, Terrain, Wind }
import random
import ./helpers/maps { any_cell, any_fence, area, bare, eastward, north_south }

// An open, bare map whose rock is `rise` high west of `edge`, with a fence right across it.
fn rock_step(width: Int, height: Int, edge: Int, rise: Int, fence: (Int, Int)) -> Terrain {
  (x, fence_height) = fence
  Terrain {
    ..bare(width, height),
    bedrock: List.filled_by(width * height, cell => if cell % width < edge { rise } else { 0 }),
    fences: [north_south(x, 0, height - 1, fence_height)],
  }
}

test "a fence on a rock step only counts the slabs above the rock's shadow" {
  var desert = Desert.new(rock_step(20, 3, 5, 3, (4, 2)), eastward, random.new(1))
  desert.tip_sand(area(5, 0, 19, 2), 2)
  expect desert.trapped() == [12]
}

fn counts_under_step(winds: [Wind], settings: Settings = Settings {}) -> List<Int> {
  var desert = Desert.new(rock_step(20, 3, 5, 3, (5, 4)), winds, random.new(1), settings)
  desert.tip_sand(area(5, 0, 19, 2), 2)
  desert.trapped()
}

test "a slab that the rock shelters from one wind may count in another's lee" {
  expect counts_under_step(eastward) == [12]
  expect counts_under_step([Wind { toward: 90 }, Wind { toward: 270 }]) == [18]
}

test "a slab that's level with the rock's shadow counts" {
  expect counts_under_step(eastward, Settings { shadow_slope: 100 }) == [12]
}

test "fences at a rock step count what they add, and one on level rock counts all that it did" {
  (rise, fence, slabs) =
    each((10, (19, 1), 240), (10, (19, 4), 1141), (10, (21, 4), 0), (0, (19, 4), 161))
  winds = [Wind { toward: 90, supply: 10 }]
  var desert = Desert.new(rock_step(60, 20, 20, rise, fence), winds, random.new(7))
  desert.run(1000)
  expect desert.trapped() == [slabs]
}

type Small = Int where 1 <= it <= 9

data Outcrop { width: Small, height: Small, edges: Edges, toward: Bearing, seed: u32 }

// Nothing slumps, so each slab stays where it's tipped.
fn Outcrop.desert(self, bedrock: [Int], fences: [Fence]) -> Desert {
  sand = List.filled(bedrock.size, 0)
  terrain = Terrain { width: @width, height: @height, sand, bedrock, fences, edges: @edges }
  Desert.new(terrain, [Wind { toward: @toward }], random.new(1), Settings { slope_limit: 1 << 30 })
}

// It's measured by the shelter that the wind goes by, so it shares no rule with the lees.
test "a slab only adds to a count if a fence shelters it and the bare rock doesn't" (
  outcrop: Outcrop,
) {
  var rng = random.new(outcrop.seed)
  bedrock = List.filled_by(outcrop.width * outcrop.height, _ => if rng.chance(0.3) {
    rng.below(9)
  } else {
    -2
  })

  fences =
    List.filled_by(rng.between(1, 3), _ => any_fence(outcrop.width, outcrop.height, 9, edit rng))

  var desert = outcrop.desert(bedrock, fences)
  for _ in 0..6 {
    at = any_cell(outcrop.width, outcrop.height, edit rng)
    cell = at.y * outcrop.width + at.x
    for _ in 0..12 {
      earlier = desert.trapped().sum()
      desert.tip_sand(Rectangle { from: at, to: at }, 1)
      if desert.trapped().sum() == earlier { continue }

      // A pillar of rock stands in for the slab.
      var pillared = copy bedrock
      pillared[cell] = desert.heights()[cell]
      expect desert.shelter()[cell] and not outcrop.desert(pillared, []).shelter()[cell]
    }
  }
}
