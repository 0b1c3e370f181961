import random
import ./grid { Edges }

fn sheltered_cells(grid: Grid, toward: Bearing, heights: [Int]) -> List<Int> {
  var cells = List<Int>()
  for cell, is_sheltered in Airflow.new(grid, Heading.new(toward), 80).shelter(heights, heights) {
    if is_sheltered { cells.push(cell) }
  }

  cells
}

test "a shadow lies downwind, and a surface that just reaches its top is exposed" {
  grid = Grid { width: 8, height: 1, edges: :open }
  expect sheltered_cells(grid, 90, [0, 4, 0, 0, 0, 0, 0, 0]) == [2, 3, 4, 5]
  expect sheltered_cells(grid, 270, [0, 4, 0, 0, 0, 0, 0, 0]) == [0]
  expect sheltered_cells(grid, 0, [0, 4, 0, 0, 0, 0, 0, 0]) == []
}

test "a shadow crosses a wrapping edge" {
  grid = Grid { width: 8, height: 1, edges: :wrap }
  expect sheltered_cells(grid, 270, [0, 4, 0, 0, 0, 0, 0, 0]) == [0, 5, 6, 7]
}

test "a pillar's shadow has the wind's bearing and the right length" {
  grid = Grid { width: 61, height: 61, edges: :open }
  var heights = List.filled(grid.size(), 0)
  heights[30 * 61 + 30] = 20  // Its shadow is 25 cells long.

  for toward in 0..360 {
    east = F64(toward).to_radians().sin()
    south = -F64(toward).to_radians().cos()
    var length = 0.0
    for cell in sheltered_cells(grid, toward, heights) {
      x = F64(cell % 61 - 30)
      y = F64(cell / 61 - 30)
      expect x * east + y * south > 0.0 and (x * south - y * east).abs() < 1.0
      length = max(length, x * east + y * south)
    }

    expect 23.0 < length < 26.0
  }
}

test "a single slab shelters one cell, whatever the wind's bearing" {
  grid = Grid { width: 3, height: 3, edges: :open }
  for toward in 0..360 {
    expect sheltered_cells(grid, toward, [0, 0, 0, 0, 1, 0, 0, 0, 0]).size == 1
  }
}

type SmallSide = Int where 1 <= it <= 9

test "the sweep agrees with following every shadow by itself" (
  width: SmallSide,
  height: SmallSide,
  edges: Edges,
  toward: Bearing,
  seed: u32,
) {
  grid = Grid { width, height, edges }
  var rng = random.new(seed), heights = List<Int>()
  for _ in 0..grid.size() {
    heights.push(rng.below(if rng.chance(0.05) { 40 } else { 4 }) - 2)
  }

  airflow = Airflow.new(grid, Heading.new(toward), 80)

  var expected = List.filled(grid.size(), false)
  for start in 0..grid.size() {
    var cell = start
    for distance in 1..60 {
      cell = airflow.downwind[cell] else break
      if (heights[start] - heights[cell]) * 100 > 80 + (distance - 1) * airflow.fall {
        expected[cell] = true
      }
    }
  }

  expect airflow.shelter(heights, heights) == expected
}
