// Checks which crest gets which id, and how far it's said to have moved, on whole deserts. Lone
// crescents are in crests_on_crescents.tests, and survey/tracking.tests tries the same rules on
// lines that are drawn by hand.

import dunes { Crest, Desert, Report, Survey, Terrain, Wind }
import random
import ./helpers/heaps { heaped }
import ./helpers/maps { area, calm, eastward, lone_ridge, north_south, sheet }
import ./helpers/reports { expect_unchanged, reports_on, split_by_wind }
import ./helpers/ridges { middle, ridges_along }

test "a speed is for the steps since the last report, and there's none if no step was taken" {
  var desert = lone_ridge(1)
  _ = desert.report()
  desert.run(100)
  moved = desert.report().crests[0].migration else panic("it's matched")
  expect moved.steps == 100 and moved.speed() == moved.distance() / 100.0

  again = desert.report().crests[0].migration else panic("it's matched")
  expect again.steps == 0 and again.speed() is none
}

test "a crest that has gone further than the survey's greatest shift gets a new id" {
  var desert = lone_ridge(1)
  _ = desert.report()
  desert.run(100)

  var twin = copy desert
  expect twin.report(Survey { max_shift: 8 }).crests.map(crest => crest.id) == [1]
  report = desert.report(Survey { max_shift: 2 })
  expect report.crests.map(crest => crest.id) == [2] and report.ended_crests == [1]
}

test "the measured migration agrees with how far the dune's sand has moved" {
  var desert = lone_ridge(1)
  _ = desert.report()
  start = center_of_sand(desert)

  var measured = 0.0
  for _ in 0..20 {
    desert.run(20)
    [crest] = desert.report().crests else panic("one dune")
    expect crest.id == 1
    measured += crest.migration?.east else panic("it's matched")
  }

  actual = center_of_sand(desert) - start
  expect actual > 10.0 and (measured - actual).abs() < actual / 10.0
}

fn center_of_sand(desert: Desert) -> F64 {
  var moment = 0
  for cell, depth in desert.sand() { moment += cell % 80 * depth }
  F64(moment) / F64(desert.sand().sum())
}

fn two_ridges() -> Terrain {
  ridges_along([[middle(12, 10), middle(12, 36)], [middle(28, 50), middle(54, 50)]])
}

// Returns the crest of the ridge that runs south, and then that of the one that runs east.
fn two_crests(report: Report) -> (Crest, Crest) {
  [first, second] = report.crests.sorted_by(crest => crest.points[0].x) else panic("two crests")
  (first, second)
}

test "ridges at right angles each have a crest, which stays put as two calms take turns" {
  var desert = Desert.new(two_ridges(), [calm(90), calm(0)], random.new(1))
  start = desert.report()
  (south, east) = two_crests(start)
  expect south.points.all(point => (point.x - 12.5).abs() <= 1.0)
  expect south.points.any(point => point.y <= 11.5) and south.points.any(point => point.y >= 35.5)
  expect east.points.all(point => (point.y - 50.5).abs() <= 1.0)
  expect east.points.any(point => point.x <= 29.5) and east.points.any(point => point.x >= 53.5)

  for _ in 0..2 {
    desert.step()
    expect_unchanged(start, desert.report())
  }
}

test "ridges at right angles keep their ids in a wind that wavers about the diagonal" {
  winds = [Wind { toward: 130, steps: 5, hop: 1 }, Wind { toward: 140, steps: 5, hop: 1 }]
  var desert = Desert.new(two_ridges(), winds, random.new(each(1..=3)))
  (first, second) = two_crests(desert.report())

  var east = 0.0, south = 0.0
  for _ in 0..4 {
    desert.run(5)
    crests = desert.report().crests
    east += crests.first_where(crest => crest.id == first.id)?.migration?.east else panic("kept")
    south += crests.first_where(crest => crest.id == second.id)?.migration?.south else panic("kept")
  }

  expect east > 0.0 and south > 0.0
}

test "grown dunes keep their crests through calms from different sides" {
  set_time_limit(120s)
  winds = [Wind { toward: 45, steps: 800 }, calm(40, 10), calm(50, 10), calm(40, 10)]
  var desert = Desert.new(sheet(160, 96, 2), winds, random.new(1))
  desert.run(800)
  grown = desert.report()
  expect not grown.crests.is_empty()

  for _ in 0..2 {
    desert.run(10)
    expect_unchanged(grown, desert.report())
  }
}

test "crests stay as they were across changes, and plants hold the sand until they're cleared" {
  var desert = Desert.new(sheet(120, 60, 3), eastward, random.new(7))
  desert.run(300)
  earlier = desert.report()
  expect earlier.crests.size == 4

  _ = desert.put_up_fence(north_south(60, 20, 40, 6))
  desert.set_plant_cover(area(0, 0, 119, 59), 100)
  desert.replace_schedule([Wind { toward: 0 }])
  later = desert.report()
  expect_unchanged(earlier, later)
  expect later.steps == 300 and later.trapped == [0]

  desert.run(50)
  expect desert.heights() == earlier.heights
  desert.set_plant_cover(area(0, 0, 119, 59), 0)
  desert.run(10)
  expect desert.heights() != earlier.heights
}

test "crests end when their sand is cleared" {
  var desert = Desert.new(sheet(120, 60, 3), eastward, random.new(7))
  desert.run(300)
  ids = desert.report().crests.map(crest => crest.id)
  expect ids.size == 4

  expect desert.clear_sand(area(0, 0, 119, 59)) == 21_600
  report = desert.report()
  expect (report.steps, report.on_map, report.supplied) == (300, 0, 0)
  expect report.crests.is_empty() and report.ended_crests.sorted() == ids.sorted()
}

// Returns the share of crests that have a migration, in 30 reports on each of three thin sheets.
fn share_followed(winds: [Wind]) -> F64 {
  var followed = 0, total = 0
  for seed in 1..=3 {
    var desert = Desert.new(sheet(160, 96, 1), winds, random.new(seed))
    desert.run(800)
    _ = desert.report()
    for _ in 0..30 {
      desert.run(10)
      crests = desert.report().crests
      expect not crests.is_empty()
      followed += crests.count(crest => crest.migration is not none)
      total += crests.size
    }
  }

  F64(followed) / F64(total)
}

test "four in five crests can be followed in a wind that wavers about the diagonal" {
  set_time_limit(300s)
  expect share_followed([Wind { toward: 40, steps: 10 }, Wind { toward: 50, steps: 10 }]) >= 0.8
}

test "nine in ten crests can be followed in a steady wind" {
  set_time_limit(300s)
  expect share_followed([Wind { toward: 90 }]) >= 0.9
}

// Winds from four sides give a heap four arms, and leave it where it is.
fn star(seed: Int) -> Desert {
  winds = List.filled_by(4, side => Wind { toward: 90 * side, steps: 10 })
  Desert.new(heaped(128, 128, 28, [(64, 64)], :wrap), winds, random.new(seed))
}

fn farthest_move(report: Report) -> F64? {
  report.crests.filter_map(crest => crest.migration?.distance()).max()
}

test "a still dune isn't said to jump when its crest takes its other arms" {
  expect (farthest_move(reports_on(star(39), 312, 313, 1)[1]) else 0.0) <= 2.0
}

test "a still dune with four arms is usually matched, and hardly ever said to move far" {
  set_time_limit(300s)
  var moves = List<F64>()
  for seed in 0..40 {
    moves.append(reports_on(star(seed), 300, 800).filter_map(farthest_move))
  }

  expect moves.count(cells => cells > 4.0) <= 2
  expect moves.size >= 1600
}

fn dune_field(depth: Int, toward: Int, seed: Int) -> Desert {
  Desert.new(sheet(160, 120, depth), [Wind { toward }], random.new(seed))
}

// Returns the crests of 50 points or more, from all but the first report.
fn long_crests(reports: [Report]) -> List<Crest> {
  reports[1..].flat_map(report => report.crests.filter(crest => crest.points.size >= 50))
}

fn goes_far_upwind(crest: Crest, toward: Int) -> Bool {
  crest.migration is some(moved) and split_by_wind(toward, moved.east, moved.south).0 < -2.0
}

test "a long ridge that splits off at a fork doesn't take a stub's id and go upwind" {
  (depth, toward, seed, step) = each((10, 200, 1, 260), (3, 135, 35, 150))
  crests = long_crests(reports_on(dune_field(depth, toward, seed), step, step + 10))
  expect not crests.is_empty() and crests.count(crest => goes_far_upwind(crest, toward)) == 0
}

test "most long ridges in a steady wind are matched, and none goes far upwind" {
  set_time_limit(300s)
  (depth, toward) = each((10, 200), (3, 135))
  var crests = List<Crest>()
  for seed in 0..10 {
    crests.append(long_crests(reports_on(dune_field(depth, toward, seed), 100, 600)))
  }

  expect 100 * crests.count(crest => crest.migration is not none) >= 85 * crests.size
  expect not crests.is_empty() and crests.count(crest => goes_far_upwind(crest, toward)) == 0
}
