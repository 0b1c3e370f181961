// Changes a desert while it runs.

import dunes { Desert, Edges, Terrain, Wind }
import random
import ./helpers/maps { area, bare, calm, eastward, north_south, sheet }

const thin_sheet = sheet(120, 60, 3)

test "cover is set between any two opposite corners, and stays as it was elsewhere" {
  terrain = Terrain {
    width: 4,
    height: 3,
    sand: List.filled(12, 0),
    plant_cover: List.filled(12, 9),
  }

  var desert = Desert.new(terrain, eastward, random.new(1))
  desert.set_plant_cover(
    each(area(1, 0, 2, 1), area(2, 1, 1, 0), area(2, 0, 1, 1), area(1, 1, 2, 0)),
    100,
  )
  desert.set_plant_cover(area(3, 2, 0, 2), 0)
  expect desert.plant_cover() == [9, 100, 100, 9, 9, 100, 100, 9, 0, 0, 0, 0]
}

test "a rectangle that's partly off the map is refused, even if the map wraps" {
  var desert = Desert.new(thin_sheet, eastward, random.new(7))
  off = each(
    area(-1, 0, 5, 5),
    area(110, 0, 120, 5),
    area(0, 60, 0, 0),
    area(0, 0, 0, Int.min_value()),
  )
  expect desert.set_plant_cover(off, 50) fails :rectangle_off_map
  expect desert.tip_sand(off, 5) fails :rectangle_off_map
  expect desert.clear_sand(off) fails :rectangle_off_map
  expect desert.supplied() == 3 * 120 * 60
  expect desert.plant_cover().all(percent => percent == 0)
}

test "sand is tipped on each cell of a rectangle, and counts as supplied" {
  var desert = Desert.new(bare(4, 3), eastward, random.new(1))
  desert.tip_sand(area(2, 0, 1, 1), 2)
  expect desert.sand() == [0, 2, 2, 0, 0, 2, 2, 0, 0, 0, 0, 0]
  expect desert.supplied() == 8 and desert.steps == 0
}

test "tipped sand slumps at once" {
  slabs = each(500, 10_000)
  var desert = Desert.new(bare(41, 41), eastward, random.new(1))
  desert.tip_sand(area(20, 20, 20, 20), slabs)
  report = desert.report()
  expect report.steps == 0 and report.supplied == slabs and report.on_map == slabs
  for cell, height in report.heights {
    (x, y) = (cell % 41, cell / 41)
    for beside in max(y - 1, 0)..=min(y + 1, 40) {
      for across in max(x - 1, 0)..=min(x + 1, 40) {
        expect height - report.heights[beside * 41 + across] <= 2
      }
    }
  }
}

// A strip of 20 by 3 with a fence across it, and 2 slabs tipped on each cell.
fn drift_at(x: Int) -> Desert {
  terrain = Terrain { ..bare(20, 3), fences: [north_south(x, 0, 2, 4)] }
  var desert = Desert.new(terrain, eastward, random.new(1))
  desert.tip_sand(area(19, 2, 0, 0), 2)
  desert
}

fn shelters_just(desert: Desert, west: Int, east: Int) -> Bool {
  desert.shelter() == List.filled_by(60, cell => west <= cell % 20 <= east)
}

test "a fence on a drift stands above it, and the old fence keeps the sand beneath" {
  var desert = drift_at(4)
  expect desert.trapped() == [21] and desert.supplied() == 120

  expect desert.put_up_fence(north_south(4, 0, 2, 4)) == 1
  expect desert.trapped() == [21, 0] and shelters_just(desert, 4, 8)

  desert.tip_sand(area(19, 2, 0, 0), 2)
  expect desert.heights() == List.filled(60, 4) and desert.supplied() == 240
  expect desert.trapped() == [21, 21]
}

test "a fence that's taken down gives up its shelter and its sand, but not its number" {
  var desert = drift_at(4)
  _ = desert.put_up_fence(north_south(4, 0, 2, 4))
  desert.tip_sand(area(19, 2, 0, 0), 2)

  desert.take_down_fence(1)
  expect desert.heights() == List.filled(60, 4) and not desert.shelter().has(true)
  expect desert.trapped() == [27, 0]
  expect desert.take_down_fence(1) fails :no_such_fence(1)
  expect desert.take_down_fence(2) fails :no_such_fence(2)
  expect desert.take_down_fence(-1) fails :no_such_fence(-1)

  expect desert.put_up_fence(north_south(12, 0, 2, 2)) == 2
  expect desert.trapped() == [27, 0, 0]
}

test "a fence that was hidden by one of its own age gets its lee as it was first laid out" {
  // The rock at x = 7 stops the lower fence's shadow, and not the higher one's.
  terrain = Terrain {
    ..bare(20, 3),
    bedrock: List.filled_by(60, cell => 2 * Int(cell % 20 == 7)),
    fences: [north_south(4, 0, 2, 4), north_south(4, 0, 2, 9)],
  }

  var desert = Desert.new(terrain, eastward, random.new(1))
  desert.tip_sand(area(0, 0, 19, 2), 3)
  expect desert.trapped()[0] == 0
  desert.take_down_fence(1)
  expect desert.trapped() == [3 * (3 + 3 + 2), 0]
}

const two_winds: List<Wind> = [Wind { toward: 90, steps: 40 }, Wind { toward: 135, steps: 10 }]
const long_fence = north_south(60, 20, 40, 6)

fn fenced_and_planted() -> Desert {
  var desert = Desert.new(thin_sheet, two_winds, random.new(7))
  _ = desert.put_up_fence(long_fence)
  desert.set_plant_cover(area(90, 0, 99, 59), 50)
  desert
}

test "a fence and cover that are added before the first step are as if it began with them" {
  plant_cover = List.filled_by(120 * 60, cell => if 90 <= cell % 120 <= 99 { 50 } else { 0 })
  var changed = fenced_and_planted()
  expect changed.plant_cover() == plant_cover

  terrain = Terrain { ..thin_sheet, fences: [long_fence], plant_cover }
  var unchanged = Desert.new(terrain, two_winds, random.new(7))
  changed.run(300)
  unchanged.run(300)
  expect changed.report() == unchanged.report()
}

test "a new wind gives a fence a lee on the ground of that moment, and it keeps its old one" {
  var desert = drift_at(10)
  expect desert.trapped() == [21] and shelters_just(desert, 10, 12)

  desert.replace_schedule([Wind { toward: 270 }])
  expect desert.wind() == Wind { toward: 270 }
  expect desert.trapped() == [21] and shelters_just(desert, 8, 10)

  desert.tip_sand(area(0, 0, 19, 2), 1)
  expect desert.trapped() == [30]
}

test "a fence that's buried when it gets its lee never counts sand for that bearing" {
  (is_buried_in_wind, slabs) = each((true, 0), (false, 6))
  terrain = Terrain { ..bare(20, 3), fences: [north_south(10, 0, 2, 2)] }
  var desert = Desert.new(terrain, [calm(90)], random.new(1))
  desert.tip_sand(area(0, 0, 19, 2), 3)
  if is_buried_in_wind { desert.replace_schedule(eastward) }

  _ = desert.clear_sand(area(0, 0, 19, 2))
  desert.replace_schedule(eastward)
  desert.tip_sand(area(0, 0, 19, 2), 1)
  expect desert.trapped() == [slabs]
}

test "replacing the schedule by hand is the same as scheduling the winds" {
  var by_hand = Desert.new(thin_sheet, eastward, random.new(7))
  for (step, toward) in [(40, 135), (50, 90), (90, 135)] {
    by_hand.run(step - by_hand.steps)
    by_hand.replace_schedule([Wind { toward }])
  }

  by_hand.run(10)
  var scheduled = Desert.new(thin_sheet, two_winds, random.new(7))
  scheduled.run(100)
  expect by_hand.report() == scheduled.report()
}

test "a schedule starts from its beginning, even if it's the one that was running" {
  var desert = Desert.new(bare(1, 1), two_winds, random.new(1))
  desert.run(45)
  desert.replace_schedule(two_winds)
  desert.run(39)
  expect desert.wind().toward == 90
  desert.step()
  expect desert.wind().toward == 135
}

test "refused changes leave no trace" {
  var desert = fenced_and_planted(), untouched = fenced_and_planted()
  desert.run(45)
  expect desert.put_up_fence(north_south(60, 20, 60, 6)) fails :fence_off_map(1)
  expect desert.tip_sand(area(110, 0, 120, 5), 1) fails :rectangle_off_map
  expect desert.set_plant_cover(area(-1, 0, 5, 5), 100) fails :rectangle_off_map
  expect desert.replace_schedule([]) fails :no_wind

  desert.run(55)
  untouched.run(100)
  expect desert.report() == untouched.report()
  expect desert.put_up_fence(long_fence) == 1
}

test "clearing takes the sand off just a rectangle, and off the number supplied" {
  var desert = Desert.new(sheet(20, 3, 2, :open), eastward, random.new(1))
  expect desert.clear_sand(area(12, 2, 10, 0)) == 18
  expect desert.heights() == List.filled_by(60, cell => if 10 <= cell % 20 <= 12 { 0 } else { 2 })

  report = desert.report()
  expect (report.steps, report.on_map, report.supplied, report.blown_away) == (0, 102, 102, 0)
  expect desert.clear_sand(area(12, 2, 10, 0)) == 0
}

test "a cleared rectangle doesn't wrap, even if the map does" {
  var desert = Desert.new(sheet(20, 3, 2, :wrap), eastward, random.new(1))
  expect desert.clear_sand(area(18, 0, 1, 0)) == 36
  expect desert.heights() == List.filled_by(60, cell => if 1 <= cell <= 18 { 0 } else { 2 })
}

test "clearing leaves the rock and the plants" {
  terrain = Terrain {
    ..sheet(20, 3, 1, :open),
    bedrock: List.filled_by(60, cell => cell % 20),
    plant_cover: List.filled(60, 50),
  }

  var desert = Desert.new(terrain, eastward, random.new(1))
  expect desert.clear_sand(area(5, 0, 9, 2)) == 15
  for row in desert.heights().chunks(20) { expect row[4..11] == [5, 5, 6, 7, 8, 9, 11] }
  expect desert.plant_cover() == List.filled(60, 50)
}

test "a fence's count falls when its sand is cleared, and rises when that's put back" {
  var desert = drift_at(4)
  expect desert.trapped() == [21]
  expect desert.clear_sand(area(5, 0, 6, 2)) == 12
  expect desert.trapped() == [9] and desert.supplied() == 108

  desert.tip_sand(area(5, 0, 6, 2), 2)
  expect desert.trapped() == [21] and desert.supplied() == 120
}

test "a fence keeps its top and its lee when the ground that it was put up on is cleared" {
  terrain = Terrain { ..sheet(20, 3, 2, :open), fences: [north_south(4, 0, 2, 4)] }
  var desert = Desert.new(terrain, eastward, random.new(1))
  expect desert.clear_sand(area(0, 0, 19, 2)) == 120
  expect desert.trapped() == [0] and shelters_just(desert, 4, 11)

  desert.tip_sand(area(0, 0, 19, 2), 2)
  expect desert.trapped() == [0]
  desert.tip_sand(area(0, 0, 19, 2), 1)
  expect desert.trapped() == [12]
}

test "a refused clearing leaves no trace" {
  var desert = Desert.new(thin_sheet, eastward, random.new(7)), untouched = copy desert
  desert.run(45)
  expect desert.clear_sand(area(110, 0, 120, 5)) fails :rectangle_off_map
  expect desert.clear_sand(area(-1, 0, 5, 5)) fails :rectangle_off_map

  desert.run(55)
  untouched.run(100)
  expect desert.report() == untouched.report()
}

test "deep sand slumps onto a cleared road, and is only taken by the next clearing" {
  terrain = sheet(8, 1, 3, :open)
  var desert = Desert.new(terrain, eastward, random.new(1))
  road = area(2, 0, 5, 0)
  expect desert.clear_sand(road) == 12
  expect desert.sand() == [3, 2, 1, 0, 0, 1, 2, 3] and desert.supplied() == 12

  expect desert.clear_sand(road) == 2
  expect desert.sand() == [3, 2, 0, 0, 0, 0, 2, 3] and desert.supplied() == 10
  expect desert.clear_sand(road) == 0
}

test "sand slumps onto a cleared road over a wrapping edge, and not over an open one" {
  (edges, left) = each((Edges.wrap, [1, 0, 2, 2]), (Edges.open, [0, 0, 2, 3]))
  terrain = Terrain { width: 4, height: 1, sand: [3, 2, 2, 3], edges }
  var desert = Desert.new(terrain, eastward, random.new(1))
  expect desert.clear_sand(area(0, 0, 1, 0)) == 5
  expect desert.sand() == left and desert.blown_away() == 0
}

test "clearing bare ground leaves no trace" {
  var desert = Desert.new(thin_sheet, eastward, random.new(7))
  desert.run(300)
  _ = desert.report()
  var untouched = copy desert
  for cell, depth in untouched.sand() {
    (x, y) = (cell % 120, cell / 120)
    if y == 30 and depth == 0 { expect desert.clear_sand(area(x, y, x, y)) == 0 }
  }

  expect untouched.sand()[30 * 120..31 * 120].has(0)
  desert.run(10)
  untouched.run(10)
  expect desert.report() == untouched.report()
}
