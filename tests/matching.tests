// Checks that a crest isn't given another ridge's id, and with it a false migration.

import dunes { Crest, Desert, Report, Wind }
import random
import ./helpers/heaps { heaped }
import ./helpers/maps { sheet }
import ./helpers/reports { reports_on, split_by_wind }

// Winds from four sides give a heap four arms, and leave it where it is.
fn star(seed: Int) -> Desert {
  winds = List.filled_by(4, side => Wind { toward: 90 * side, steps: 10 })
  Desert.new(heaped(128, 128, 28, [(64, 64)], :wrap), winds, random.new(seed))
}

fn farthest_move(report: Report) -> F64? {
  report.crests.filter_map(crest => crest.migration?.distance()).max()
}

test "a still dune isn't said to jump when its crest takes its other arms" {
  expect (farthest_move(reports_on(star(39), 312, 313, 1)[1]) else 0.0) <= 2.0
}

test "a still dune with four arms is usually matched, and hardly ever said to move far" {
  set_time_limit(300s)
  var moves = List<F64>()
  for seed in 0..40 {
    moves.append(reports_on(star(seed), 300, 800).filter_map(farthest_move))
  }

  expect moves.count(cells => cells > 4.0) <= 2
  expect moves.size >= 1600
}

fn dune_field(depth: Int, toward: Int, seed: Int) -> Desert {
  Desert.new(sheet(160, 120, depth), [Wind { toward }], random.new(seed))
}

// Returns the crests of 50 points or more, from all but the first report.
fn long_crests(reports: [Report]) -> List<Crest> {
  reports[1..].flat_map(report => report.crests.filter(crest => crest.points.size >= 50))
}

fn goes_far_upwind(crest: Crest, toward: Int) -> Bool {
  crest.migration is some(moved) and split_by_wind(toward, moved.east, moved.south).0 < -2.0
}

test "a long ridge that splits off at a fork doesn't take a stub's id and go upwind" {
  (depth, toward, seed, step) = each((10, 200, 1, 260), (3, 135, 35, 150))
  crests = long_crests(reports_on(dune_field(depth, toward, seed), step, step + 10))
  expect not crests.is_empty() and crests.count(crest => goes_far_upwind(crest, toward)) == 0
}

test "most long ridges in a steady wind are matched, and none goes far upwind" {
  set_time_limit(300s)
  (depth, toward) = each((10, 200), (3, 135))
  var crests = List<Crest>()
  for seed in 0..10 {
    crests.append(long_crests(reports_on(dune_field(depth, toward, seed), 100, 600)))
  }

  expect 100 * crests.count(crest => crest.migration is not none) >= 85 * crests.size
  expect not crests.is_empty() and crests.count(crest => goes_far_upwind(crest, toward)) == 0
}
