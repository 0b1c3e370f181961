type Coordinate = Int where 0 <= it < 12

test "a fence is unbroken from end to end, and keeps to its line" (
  x0: Coordinate,
  y0: Coordinate,
  x1: Coordinate,
  y1: Coordinate,
) {
  fence = Fence { from: Cell { x: x0, y: y0 }, to: Cell { x: x1, y: y1 }, height: 1 }
  cells = fence.cells()
  expect cells.first() == fence.from and cells.last() == fence.to
  for i in 1..cells.size {
    expect (cells[i].x - cells[i - 1].x).abs() + (cells[i].y - cells[i - 1].y).abs() == 1
    off_line = (cells[i].x - x0) * (y1 - y0) - (cells[i].y - y0) * (x1 - x0)
    expect 2 * off_line.abs() <= (x1 - x0).abs() + (y1 - y0).abs()
  }
}

// Puts up fences, each given as (x, height), on a strip.
fn strip(heights: [Int], fences: [(Int, Int)], bearings: [Int]) -> Fences {
  grid = Grid { width: heights.size, height: 1, edges: :open }
  listed =
    fences.map(((x, height)) => Fence { from: Cell { x, y: 0 }, to: Cell { x, y: 0 }, height })
  var built = Fences.new(listed, grid, List.filled(heights.size, i32(-5)), heights)
  built.lay_out_lees(bearings.map(toward => Wind { toward }), grid, 80, heights)
  built
}

test "a fence stands on the ground that it was put up on, and can be buried" {
  fences = strip([5, 5, 5], [(1, 3)], [90])
  expect fences.skyline([0, 0, 0]) == [0, 8, 0]
  expect fences.skyline([9, 9, 9]) == [9, 9, 9]
}

test "only sand that's gained under the shadow counts as trapped" {
  // The shadow is 3, 2.2, 1.4 and 0.6 slabs above the ground.
  fences = strip([5; 7], [(1, 3)], [90])
  expect fences.trapped([5; 7]) == [0]
  expect fences.trapped([9, 6, 6, 2, 5, 5, 9]) == [2]
  expect fences.trapped([99; 7]) == [2 + 2 + 1]
}

test "a fence has a lee for each wind" {
  expect strip([0; 7], [(3, 3)], [90, 270]).trapped([99; 7]) == [1 + 2 + 2 + 2 + 1]
}

test "a fence's lee ends at higher ground" {
  expect strip([0, 0, 9, 0], [(0, 5)], [90]).trapped([99; 4]) == [4 + 4]
}

test "where shadows overlap, the higher one or the first gets the sand" {
  expect strip([0; 7], [(1, 3), (2, 3)], [90]).trapped([99; 7]) == [2, 5]
  expect strip([0; 7], [(1, 3), (1, 3)], [90]).trapped([99; 7]) == [5, 0]
}

test "a bearing's lee is laid out once, on the ground of that moment" {
  var fences = strip([0; 7], [(3, 3)], [90])
  grid = Grid { width: 7, height: 1, edges: :open }
  fences.lay_out_lees([Wind { toward: 90 }, Wind { toward: 270 }], grid, 80, [
    1, 1, 1, 1, -5, -5, -5,
  ])
  expect fences.trapped([99; 7]) == [0 + 1 + 2 + 2 + 1]
}
