// The map's shape. Cells are numbered row by row from the northwest corner, so x grows to the east
// and y to the south.

// A length. Two of them multiply to at most 2^48, which is the most items that a list can have.
pub type Cells = Int where 1 <= it <= 1 << 24

// Sand that's blown over an open edge is gone. Over a wrapping edge, it comes back on the far side.
pub type Edges = open | wrap

// A cell's eight sides are numbered clockwise from the north.
const side_dx = [0, 1, 1, 1, 0, -1, -1, -1]
const side_dy = [-1, -1, 0, 1, 1, 1, 0, -1]

pub fn is_diagonal(side: Int) -> Bool { side % 2 == 1 }

pub data Cell { x: Int, y: Int }

pub data Grid { width: Cells, height: Cells, edges: Edges }

pub fn Grid.size(self) -> Size { @width * @height }

pub fn Grid.has(self, x: Int, y: Int) -> Bool { 0 <= x < @width and 0 <= y < @height }

// Returns the cell at a position, or none if that's beyond an open edge.
pub inline fn Grid.cell_at(self, x: Int, y: Int) -> Size? {
  claim if result is some(cell) { cell < @size() }

  if @has(x, y) { return y * @width + x }
  match @edges {
    :open => none
    :wrap => y.floor_mod(@height) * @width + x.floor_mod(@width)
  }
}

// The cell on one side of another, or that cell itself at an open edge.
pub spec fn Grid.beside(self, cell: Int, side: Int) -> Int {
  opaque

  require 0 <= side < 8
  claim if 0 <= cell < @size() { 0 <= result < @size() }

  x = cell % @width + side_dx[side]
  y = cell / @width + side_dy[side]
  if @edges is :open and not (0 <= x < @width and 0 <= y < @height) { return cell }
  wrapped(y, @height) * @width + wrapped(x, @width)
}

spec fn wrapped(at: Int, size: Int) -> Int {
  if at == -1 { size - 1 } else if at == size { 0 } else { at }
}

pub proof fn neighbors_are_mutual(grid: Grid, cell: Int, side: Int) {
  require 0 <= cell < grid.size(), 0 <= side < 8
  claim grid.beside(cell, side) == cell
    or grid.beside(grid.beside(cell, side), (side + 4) % 8) == cell
}

// Returns the eight cells around one. The cell stands in for any that's beyond an open edge, as if
// the ground there were level with it.
pub inline fn Grid.neighbors(self, cell: Size) -> [Int; 8] {
  require cell < @size()
  claim every side in 0..8 { result[side] == @beside(cell, side) }

  x = cell % @width
  y = cell / @width
  if 0 < x < @width - 1 and 0 < y < @height - 1 {
    above = cell - @width
    below = cell + @width
    return [above, above + 1, cell + 1, below + 1, below, below - 1, cell - 1, above - 1]
  }

  @neighbors_at_edge(cell)
}

fn Grid.neighbors_at_edge(self, cell: Size) -> [Int; 8] {
  require cell < @size()
  claim every side in 0..8 { result[side] == @beside(cell, side) }

  var cells = [0; 8]
  for side in 0..8 {
    invariant every done in 0..side { cells[done] == @beside(cell, done) }

    cells[side] = @cell_at(cell % @width + side_dx[side], cell / @width + side_dy[side]) else cell
  }

  cells
}
