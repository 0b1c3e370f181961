// Changes a desert while it runs.

import dunes { Cell, Desert, Rectangle, Terrain, Wind }
import random

const eastward: List<Wind> = [Wind { toward: 90 }]

fn area(x0: Int, y0: Int, x1: Int, y1: Int) -> Rectangle {
  Rectangle { from: Cell { x: x0, y: y0 }, to: Cell { x: x1, y: y1 } }
}

fn sheet() -> Terrain {
  Terrain { width: 120, height: 60, sand: List.filled(120 * 60, 3) }
}

fn bare(width: Int, height: Int) -> Terrain {
  Terrain { width, height, sand: List.filled(width * height, 0), edges: :open }
}

test "cover is set between any two opposite corners, and stays as it was elsewhere" {
  terrain = Terrain {
    width: 4,
    height: 3,
    sand: List.filled(12, 0),
    plant_cover: List.filled(12, 9),
  }

  var desert = Desert.new(terrain, eastward, random.new(1))
  desert.set_plant_cover(
    each(area(1, 0, 2, 1), area(2, 1, 1, 0), area(2, 0, 1, 1), area(1, 1, 2, 0)),
    100,
  )
  desert.set_plant_cover(area(3, 2, 0, 2), 0)
  expect desert.plant_cover() == [9, 100, 100, 9, 9, 100, 100, 9, 0, 0, 0, 0]
}

test "a rectangle that's partly off the map is refused, even if the map wraps" {
  var desert = Desert.new(sheet(), eastward, random.new(7))
  off = each(
    area(-1, 0, 5, 5),
    area(110, 0, 120, 5),
    area(0, 60, 0, 0),
    area(0, 0, 0, Int.min_value()),
  )
  expect desert.set_plant_cover(off, 50) fails :rectangle_off_map
  expect desert.tip_sand(off, 5) fails :rectangle_off_map
  expect desert.supplied() == 3 * 120 * 60
  expect desert.plant_cover().all(percent => percent == 0)
}

test "sand is tipped on each cell of a rectangle, and counts as supplied" {
  var desert = Desert.new(bare(4, 3), eastward, random.new(1))
  desert.tip_sand(area(2, 0, 1, 1), 2)
  expect desert.sand() == [0, 2, 2, 0, 0, 2, 2, 0, 0, 0, 0, 0]
  expect desert.supplied() == 8 and desert.steps == 0
}

test "tipped sand slumps at once" {
  slabs = each(500, 10_000)
  var desert = Desert.new(bare(41, 41), eastward, random.new(1))
  desert.tip_sand(area(20, 20, 20, 20), slabs)
  report = desert.report()
  expect report.steps == 0 and report.supplied == slabs and report.on_map == slabs
  for cell, height in report.heights {
    (x, y) = (cell % 41, cell / 41)
    for beside in max(y - 1, 0)..=min(y + 1, 40) {
      for across in max(x - 1, 0)..=min(x + 1, 40) {
        expect height - report.heights[beside * 41 + across] <= 2
      }
    }
  }
}
