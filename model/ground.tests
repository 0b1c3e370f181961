import random
import ./grid { Edges }

fn slumped(
  grid: Grid,
  limit: SlopeLimit,
  take bedrock: List<i32>,
  take sand: List<Size>,
) -> Ground {
  var ground = Ground.new(grid, limit, bedrock, sand), rng = random.new(1)
  ground.slump(edit rng)
  ground
}

fn row(width: Int, edges: Edges = :open) -> Grid { Grid { width, height: 1, edges } }

expect Repose.new(2).diagonal == 2
expect Repose.new(3).diagonal == 4

test "a slope at the limit stays, and a steeper one slumps" {
  expect slumped(row(3), 2, [0, 0, 0], [4, 2, 0]).sand == [4, 2, 0]
  expect slumped(row(3), 2, [0, 0, 0], [6, 0, 0]).sand == [4, 2, 0]
}

test "sand slides off a cliff, and the cliff stays" {
  ground = slumped(row(3), 2, [50, 0, 0], [2, 0, 0])
  expect ground.sand == [0, 2, 0] and ground.bedrock == [50, 0, 0]
}

test "sand slumps over a wrapping edge, and not over an open one" {
  expect slumped(row(3, :wrap), 2, [9, 9, 0], [1, 0, 0]).sand == [0, 0, 1]
  expect slumped(row(3, :open), 2, [9, 9, 0], [1, 0, 0]).sand == [1, 0, 0]
}

test "the tallest column comes to rest, under the gentlest limit" {
  ground = slumped(row(3), 1, [0, 0, 0], [(1 << 31) - 1, 0, 0])
  expect ground.sand == [715_827_883, 715_827_882, 715_827_882]
}

test "a column spreads evenly to all sides" {
  sand: List<Size> = List.filled_by(41 * 41, cell => if cell == 20 * 41 + 20 { 5000 } else { 0 })
  grid = Grid { width: 41, height: 41, edges: :open }
  ground = slumped(grid, 2, List.filled(41 * 41, i32(0)), sand)

  var east = 0, south = 0
  for cell, depth in ground.sand {
    east += (cell % 41 - 20) * depth
    south += (cell / 41 - 20) * depth
  }

  // The heap's center of mass is within a quarter of a cell of where the column stood.
  expect ground.sand.sum() == 5000 and east.abs() < 1250 and south.abs() < 1250
}
