test "an open edge has nothing beyond it" {
  grid = Grid { width: 3, height: 2, edges: :open }
  expect grid.cell_at(2, 1) == 5
  expect grid.cell_at(3, 1) is none
  expect grid.neighbor(0, :southeast) == 4
  expect grid.neighbor(3, :west) is none
}

test "a wrapping edge leads to the far side" {
  grid = Grid { width: 3, height: 2, edges: :wrap }
  expect grid.cell_at(-7, 5) == 5
  expect grid.neighbor(0, :northwest) == 5
  expect grid.neighbor(2, :east) == 0
}
