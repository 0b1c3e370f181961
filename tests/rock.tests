// Checks that a fence isn't credited with sand that the bare rock would shelter.

import dunes { Cell, Desert, Fence, Rectangle, Terrain, Wind }
import random

// An open, bare map whose rock is `rise` high west of `edge`, with a fence right across it.
fn rock_step(width: Int, height: Int, edge: Int, rise: Int, fence: (Int, Int)) -> Terrain {
  (x, fence_height) = fence
  Terrain {
    width,
    height,
    sand: List.filled(width * height, 0),
    bedrock: List.filled_by(width * height, cell => if cell % width < edge { rise } else { 0 }),
    fences: [Fence { from: Cell { x, y: 0 }, to: Cell { x, y: height - 1 }, height: fence_height }],
    edges: :open,
  }
}

test "a fence on a rock step only counts the slabs above the rock's shadow" {
  var desert = Desert.new(rock_step(20, 3, 5, 3, (4, 2)), [Wind { toward: 90 }], random.new(1))
  desert.tip_sand(Rectangle { from: Cell { x: 5, y: 0 }, to: Cell { x: 19, y: 2 } }, 2)
  expect desert.trapped() == [12]
}

test "fences at a rock step count what they add, and one on level rock counts all that it did" {
  (rise, fence, slabs) =
    each((10, (19, 1), 240), (10, (19, 4), 1141), (10, (21, 4), 0), (0, (19, 4), 161))
  winds = [Wind { toward: 90, supply: 10 }]
  var desert = Desert.new(rock_step(60, 20, 20, rise, fence), winds, random.new(7))
  desert.run(1000)
  expect desert.trapped() == [slabs]
}
