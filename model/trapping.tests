// Counts one cell's slabs, among lees that are each given as (fence, floor, level).
fn share(height: Int, given: [(Int, Int, Int)]) -> List<Int> {
  var lees =
    given.map(((fence, floor, level)) => Lee { cell: 0, fence, ground: floor, floor, level })
  rank(edit lees)
  count(lees, 2, [height])
}

test "a higher shadow gets the slabs above its floor, and leaves those beneath" {
  expect share(9, [(0, 0, 550), (1, 3, 750)]) == [3, 4]
  expect share(2, [(0, 0, 550), (1, 3, 750)]) == [2, 0]
}

test "slabs between one lee's shadow and another's floor count for neither" {
  expect share(9, [(0, 0, 250), (1, 5, 750)]) == [2, 2]
}

test "a tie goes to the lowest number, but only for the slabs that it covers" {
  expect share(9, [(1, 0, 550), (0, 2, 550)]) == [3, 2]
  expect share(9, [(1, 2, 550), (0, 0, 550)]) == [5, 0]
}

test "a slab in two of a fence's lees counts once" {
  expect share(9, [(0, 0, 550), (0, 2, 750)]) == [7, 0]
}
