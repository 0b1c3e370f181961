// A block of cells, for a change to part of the map.

import ./grid { Cell, Grid }

// Any two opposite corners, which are both included. It never wraps.
pub data Rectangle { from: Cell, to: Cell }

pub fn fits(area: Rectangle, grid: Grid) -> Bool {
  grid.has(area.from.x, area.from.y) and grid.has(area.to.x, area.to.y)
}

pub spec fn has(area: Rectangle, grid: Grid, cell: Int) -> Bool {
  is_between(cell % grid.width, area.from.x, area.to.x)
    and is_between(cell / grid.width, area.from.y, area.to.y)
}

spec fn is_between(at: Int, one: Int, other: Int) -> Bool {
  one <= at <= other or other <= at <= one
}

pub spec fn size(area: Rectangle) -> Int {
  ((area.to.x - area.from.x).abs() + 1) * ((area.to.y - area.from.y).abs() + 1)
}

// Returns each of its cells once, in order.
pub fn cells(area: Rectangle, grid: Grid) -> List<Size> {
  require fits(area, grid)
  claim lists_cells_before(result, area, grid, grid.size()) and result.size == size(area)

  (west, east) = (min(area.from.x, area.to.x), max(area.from.x, area.to.x))
  (north, south) = (min(area.from.y, area.to.y), max(area.from.y, area.to.y))
  var listed = List<Size>()
  for y in north..south + 1 {
    invariant listed.size == (y - north) * (east - west + 1)

    for x in west..east + 1 {
      invariant lists_cells_before(listed, area, grid, y * grid.width + x)

      listed.push(y * grid.width + x)
    }
  }

  listed
}

spec fn lists_cells_before(listed: [Size], area: Rectangle, grid: Grid, end: Int) -> Bool {
  (every cell: Size { listed.has(cell) == (cell < end and has(area, grid, cell)) })
    and every at, cell in listed { not listed[..at].has(cell) }
}
