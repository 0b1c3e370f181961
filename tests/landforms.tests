// Checks that the wind builds what it does in a real desert.

import dunes { Desert, Report, Terrain, Wind }
import random
import ./helpers/maps { bare, eastward, sheet }
import ./helpers/reports { split_by_wind }

fn crest_length(report: Report) -> Int { report.crests.sum(crest => crest.points.size) }

fn relief(report: Report) -> Int {
  (report.heights.max() else 0) - (report.heights.min() else 0)
}

// Returns the migration per step of all the matched crests, weighted by their length.
fn velocity(report: Report) -> (F64, F64) {
  var east = 0.0, south = 0.0, weight = 0.0
  for crest in report.crests {
    moved = crest.migration else continue
    east += moved.east * F64(crest.points.size)
    south += moved.south * F64(crest.points.size)
    weight += F64(crest.points.size * moved.steps)
  }

  (east / weight, south / weight)
}

test "level sand forms ripples, which merge into fewer, taller and slower dunes" {
  set_time_limit(120s)
  var desert = Desert.new(sheet(96, 16, 10), [Wind { toward: 90, hop: 1 }], random.new(1))
  expect desert.report().crests == []

  desert.run(200)
  _ = desert.report()
  desert.run(10)
  ripples = desert.report()
  expect crest_length(ripples) >= 5 * 16

  desert.run(1500)
  _ = desert.report()
  desert.run(10)
  dunes = desert.report()
  expect 16 <= crest_length(dunes) < crest_length(ripples)
  expect relief(dunes) > relief(ripples) and 0.0 < velocity(dunes).0 < velocity(ripples).0
}

test "crests migrate downwind, whatever its bearing" {
  set_time_limit(120s)
  toward = each(0, 45, 120, 200, 270)
  var desert = Desert.new(sheet(48, 48, 10), [Wind { toward, hop: 2 }], random.new(1))
  desert.run(300)
  _ = desert.report()
  desert.run(10)
  report = desert.report()

  (east, south) = velocity(report)
  (downwind, sideways) = split_by_wind(toward, east, south)
  expect downwind > 0.05 and sideways.abs() < downwind / 2.0

  matched = report.crests.filter(crest => crest.migration is not none)
  expect matched.sum(crest => crest.points.size) * 10 >= crest_length(report) * 8
}

test "sand hops over a thin wall of rock, however high" {
  terrain = Terrain {
    ..bare(60, 20),
    bedrock: List.filled_by(60 * 20, cell => 1000 * Int(cell % 60 == 30)),
    sand: List.filled_by(60 * 20, cell => 2 * Int(cell % 60 < 30)),
  }

  var desert = Desert.new(terrain, eastward, random.new(1))
  desert.run(2000)
  for row in desert.sand().chunks(60) { expect row[..30].sum() == 0 }
  expect desert.sand().sum() == 1200 and desert.blown_away() == 0
}

test "a supply that's more than the wind can carry piles up" {
  set_time_limit(120s)
  (supply, slabs) = each((20, 860), (50, 99_537))
  var desert = Desert.new(bare(60, 20), [Wind { toward: 90, supply }], random.new(7))
  desert.run(2000)
  expect desert.sand().sum() == slabs
}
