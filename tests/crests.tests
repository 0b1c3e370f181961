// Checks that crests lie along the ridges and can be followed, whatever the wind does.

import dunes { Crest, Desert, Report, Terrain, Wind }
import random
import ./helpers/maps { calm, sheet }
import ./helpers/reports { expect_unchanged }
import ./helpers/ridges { distance, distance_to_line, middle, ridged, ridges_along }

fn two_ridges() -> Terrain {
  ridges_along([[middle(12, 10), middle(12, 36)], [middle(28, 50), middle(54, 50)]])
}

// Returns the crest of the ridge that runs south, and then that of the one that runs east.
fn two_crests(report: Report) -> (Crest, Crest) {
  [first, second] = report.crests.sorted_by(crest => crest.points[0].x) else panic("two crests")
  (first, second)
}

test "ridges at right angles each have a crest, which stays put as two calms take turns" {
  var desert = Desert.new(two_ridges(), [calm(90), calm(0)], random.new(1))
  start = desert.report()
  (south, east) = two_crests(start)
  expect south.points.all(point => (point.x - 12.5).abs() <= 1.0)
  expect south.points.any(point => point.y <= 11.5) and south.points.any(point => point.y >= 35.5)
  expect east.points.all(point => (point.y - 50.5).abs() <= 1.0)
  expect east.points.any(point => point.x <= 29.5) and east.points.any(point => point.x >= 53.5)

  for _ in 0..2 {
    desert.step()
    expect_unchanged(start, desert.report())
  }
}

test "ridges at right angles keep their ids in a wind that wavers about the diagonal" {
  winds = [Wind { toward: 130, steps: 5, hop: 1 }, Wind { toward: 140, steps: 5, hop: 1 }]
  var desert = Desert.new(two_ridges(), winds, random.new(each(1..=3)))
  (first, second) = two_crests(desert.report())

  var east = 0.0, south = 0.0
  for _ in 0..4 {
    desert.run(5)
    crests = desert.report().crests
    east += crests.first_where(crest => crest.id == first.id)?.migration?.east else panic("kept")
    south += crests.first_where(crest => crest.id == second.id)?.migration?.south else panic("kept")
  }

  expect east > 0.0 and south > 0.0
}

test "a half circle is one crest, and the same one in either calm" {
  (west, north, east) = (middle(12, 44), middle(32, 24), middle(52, 44))
  terrain = ridged(point => {
    if point.y > 44.5 { return min(distance(point, west), distance(point, east)) }
    (distance(point, middle(32, 44)) - 20.0).abs()
  })

  var one = Desert.new(terrain, [calm(90)], random.new(1))
  var other = Desert.new(terrain, [calm(0)], random.new(1))
  [crest] = one.report().crests else panic("one crest")
  expect [west, north, east].all(point => distance_to_line(point, crest.points) <= 1.5)
  expect other.report().crests == [crest]
}

test "grown dunes keep their crests through calms from different sides" {
  set_time_limit(120s)
  winds = [Wind { toward: 45, steps: 800 }, calm(40, 10), calm(50, 10), calm(40, 10)]
  var desert = Desert.new(sheet(160, 96, 2), winds, random.new(1))
  desert.run(800)
  grown = desert.report()
  expect not grown.crests.is_empty()

  for _ in 0..2 {
    desert.run(10)
    expect_unchanged(grown, desert.report())
  }
}

// Returns the share of crests that have a migration, in 30 reports on each of three thin sheets.
fn share_followed(winds: [Wind]) -> F64 {
  var followed = 0, total = 0
  for seed in 1..=3 {
    var desert = Desert.new(sheet(160, 96, 1), winds, random.new(seed))
    desert.run(800)
    _ = desert.report()
    for _ in 0..30 {
      desert.run(10)
      crests = desert.report().crests
      expect not crests.is_empty()
      followed += crests.count(crest => crest.migration is not none)
      total += crests.size
    }
  }

  F64(followed) / F64(total)
}

test "four in five crests can be followed in a wind that wavers about the diagonal" {
  set_time_limit(300s)
  expect share_followed([Wind { toward: 40, steps: 10 }, Wind { toward: 50, steps: 10 }]) >= 0.8
}

test "nine in ten crests can be followed in a steady wind" {
  set_time_limit(300s)
  expect share_followed([Wind { toward: 90 }]) >= 0.9
}
