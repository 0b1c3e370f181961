test "an open edge has nothing beyond it" {
  grid = Grid { width: 3, height: 2, edges: :open }
  expect grid.cell_at(2, 1) == 5
  expect grid.cell_at(3, 1) is none
  expect grid.neighbors(0) == [0, 0, 1, 4, 3, 0, 0, 0]
}

test "a wrapping edge leads to the far side" {
  grid = Grid { width: 3, height: 2, edges: :wrap }
  expect grid.cell_at(-7, 5) == 5
  expect grid.neighbors(0) == [3, 4, 1, 4, 3, 5, 2, 5]
}

expect Grid { width: 3, height: 3, edges: :open }.neighbors(4) == [1, 2, 5, 8, 7, 6, 3, 0]
