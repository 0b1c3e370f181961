// The map's shape. Cells are numbered row by row from the northwest corner, so x grows to the east
// and y to the south.

// Two sides multiply to at most 2^48, which is the most items that a list can have.
pub type Side = Int where 1 <= it <= 1 << 24

// Sand that's blown over an open edge is gone. Over a wrapping edge, it comes back on the far side.
pub type Edges = open | wrap

pub table Direction | dx: Int | dy: Int | is_diagonal: Bool {
  north             | 0       | -1      | false
  northeast         | 1       | -1      | true
  east              | 1       | 0       | false
  southeast         | 1       | 1       | true
  south             | 0       | 1       | false
  southwest         | -1      | 1       | true
  west              | -1      | 0       | false
  northwest         | -1      | -1      | true
}

pub data Grid { width: Side, height: Side, edges: Edges }

pub fn Grid.size(self) -> Size { @width * @height }

pub fn Grid.has(self, x: Int, y: Int) -> Bool { 0 <= x < @width and 0 <= y < @height }

// Returns the cell at a position, or none if that's beyond an open edge.
pub inline fn Grid.cell_at(self, x: Int, y: Int) -> Size? {
  claim if result is some(cell) { cell < @size() }

  if @has(x, y) { return y * @width + x }
  match @edges {
    :open => none
    :wrap => y.floor_mod(@height) * @width + x.floor_mod(@width)
  }
}

pub inline fn Grid.neighbor(self, cell: Size, direction: Direction) -> Size? {
  claim if result is some(other) { other < @size() }

  @cell_at(cell % @width + direction.dx, cell / @width + direction.dy)
}
