import vectors { vec2 }

type Side = Int where 1 <= it <= 5

test "a pass of smoothing mixes each cell with its eight neighbors" (
  width: Side,
  height: Side,
  edges: Edges,
  slabs: [u8; 25],
) {
  grid = Grid { width, height, edges }
  values = slabs[..grid.size()].map(count => F64(count))
  for cell, value in Surface.smoothed(values, grid, 1).values {
    var total = 0.0
    for dy in -1..=1 {
      for dx in -1..=1 {
        var x = cell % width + dx, y = cell / width + dy
        if edges is :open { (x, y) = (x.clamp(0, width - 1), y.clamp(0, height - 1)) }
        weight = (2 - dx.abs()) * (2 - dy.abs())
        total += F64(weight) * values[y.floor_mod(height) * width + x.floor_mod(width)]
      }
    }

    expect value == total / 16.0
  }
}

test "a surface is blended between the cells' centers, and over a wrapping edge" {
  edges = each(Edges.all)
  surface = Surface.smoothed([0.0, 4.0, 8.0, 20.0], Grid { width: 2, height: 2, edges }, 0)
  expect surface.at(vec2(1.5, 0.5)) == 4.0 and surface.at(vec2(1.0, 1.0)) == 8.0
  expect surface.at(vec2(0.25, 0.5)) == if edges is :wrap { 1.0 } else { 0.0 }
}
