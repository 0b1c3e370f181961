// Checks that a crest isn't given another ridge's id, and with it a false migration.

import dunes { Desert, Report, Terrain, Wind }
import random

// Returns the reports from every so many steps, from the first to the last.
fn reports_on(take desert: Desert, first: Int, last: Int, gap: Int = 10) -> List<Report> {
  var reports = List<Report>()
  for step in first..=last by gap {
    desert.run(step - desert.steps)
    reports.push(desert.report())
  }

  reports
}

// Winds from four sides give a heap four arms, and leave it where it is.
fn star(seed: Int) -> Desert {
  sand = List.filled_by(128 * 128, cell => {
    max(28 - ((cell % 128 - 64).pow(2) + (cell / 128 - 64).pow(2)).isqrt(), 0)
  })

  winds = List.filled_by(4, side => Wind { toward: 90 * side, steps: 10 })
  Desert.new(Terrain { width: 128, height: 128, sand }, winds, random.new(seed))
}

fn farthest_move(report: Report) -> F64? {
  report.crests.filter_map(crest => crest.migration?.distance()).max()
}

test "a still dune isn't said to jump when its crest takes its other arms" {
  expect (farthest_move(reports_on(star(39), 312, 313, 1)[1]) else 0.0) <= 2.0
}

test "a still dune with four arms is usually matched, and hardly ever said to move far" {
  set_time_limit(300s)
  var moves = List<F64>()
  for seed in 0..40 {
    moves.append(reports_on(star(seed), 300, 800).filter_map(farthest_move))
  }

  expect moves.count(cells => cells > 4.0) <= 2
  expect moves.size >= 1600
}
