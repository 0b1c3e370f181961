// Changes a desert while it runs.

import dunes { Cell, Desert, Rectangle, Terrain, Wind }
import random

const eastward: List<Wind> = [Wind { toward: 90 }]

fn area(x0: Int, y0: Int, x1: Int, y1: Int) -> Rectangle {
  Rectangle { from: Cell { x: x0, y: y0 }, to: Cell { x: x1, y: y1 } }
}

fn sheet() -> Terrain {
  Terrain { width: 120, height: 60, sand: List.filled(120 * 60, 3) }
}

test "cover is set between any two opposite corners, and stays as it was elsewhere" {
  terrain = Terrain {
    width: 4,
    height: 3,
    sand: List.filled(12, 0),
    plant_cover: List.filled(12, 9),
  }

  var desert = Desert.new(terrain, eastward, random.new(1))
  desert.set_plant_cover(
    each(area(1, 0, 2, 1), area(2, 1, 1, 0), area(2, 0, 1, 1), area(1, 1, 2, 0)),
    100,
  )
  desert.set_plant_cover(area(3, 2, 0, 2), 0)
  expect desert.plant_cover() == [9, 100, 100, 9, 9, 100, 100, 9, 0, 0, 0, 0]
}

test "a rectangle that's partly off the map is refused, even if the map wraps" {
  var desert = Desert.new(sheet(), eastward, random.new(7))
  off = each(
    area(-1, 0, 5, 5),
    area(110, 0, 120, 5),
    area(0, 60, 0, 0),
    area(0, 0, 0, Int.min_value()),
  )
  expect desert.set_plant_cover(off, 50) fails :rectangle_off_map
  expect desert.plant_cover().all(percent => percent == 0)
}
