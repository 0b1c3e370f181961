// Checks that a plain has no crest, and that a ridge with a level top still does.

import dunes { Cell, Desert, Edges, Rectangle, Terrain, Wind }
import random
import ./ridges { first_crests, middle }

fn area(x0: Int, y0: Int, x1: Int, y1: Int) -> Rectangle {
  Rectangle { from: Cell { x: x0, y: y0 }, to: Cell { x: x1, y: y1 } }
}

fn cleared_sheet(depth: Int, edges: Edges, areas: [Rectangle]) -> Desert {
  terrain = Terrain { width: 120, height: 60, sand: List.filled(120 * 60, depth), edges }
  var desert = Desert.new(terrain, [Wind { toward: 90 }], random.new(7))
  for cleared in areas { _ = desert.clear_sand(cleared) }
  desert
}

test "a hole or a road in a level sheet gives it no crest" {
  var desert = each(
    cleared_sheet(3, :wrap, [area(10, 10, 19, 19)]),
    cleared_sheet(3, :open, [area(10, 10, 19, 19), area(100, 10, 109, 19)]),
    cleared_sheet(2, :wrap, [area(58, 0, 61, 59)]),
  )

  expect desert.report().crests == []
}

test "a broad, level square of sand has no crest" {
  sand =
    List.filled_by(128 * 128, cell => 4 * Int(21 <= cell % 128 <= 107 and 21 <= cell / 128 <= 107))
  expect first_crests(Terrain { width: 128, height: 128, sand, edges: :open }) == []
}

test "a ridge whose top is level for 13 cells has one crest down its middle" {
  sand = List.filled_by(100 * 40, cell => (16 - 2 * (cell % 100 - 50).abs()).clamp(0, 4))
  [crest] =
    first_crests(Terrain { width: 100, height: 40, sand, edges: :open }) else panic("one crest")
  expect crest.points.sorted_by(point => point.y) == List.filled_by(40, y => middle(50, y))
}
