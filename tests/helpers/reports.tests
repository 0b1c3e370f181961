// Ways to take reports, and to read them.

import dunes { Crest, Desert, Report }

// Returns the reports from every so many steps, from the first to the last.
pub fn reports_on(take desert: Desert, first: Int, last: Int, gap: Int = 10) -> List<Report> {
  var reports = List<Report>()
  for step in first..=last by gap {
    desert.run(step - desert.steps)
    reports.push(desert.report())
  }

  reports
}

// Splits a movement into how far it goes downwind, and how far to the wind's right.
pub fn split_by_wind(toward: Int, east: F64, south: F64) -> (F64, F64) {
  angle = F64(toward).to_radians()
  (east * angle.sin() - south * angle.cos(), east * angle.cos() + south * angle.sin())
}

pub fn longest(report: Report) -> Crest {
  report.crests.max_by(crest => crest.points.size) else panic("it has a crest")
}

// The later report has the same crests, and none has moved or ended.
pub fn expect_unchanged(earlier: Report, later: Report) {
  expect later.heights == earlier.heights and later.ended_crests == []
  expect later.crests.map(crest => (crest.id, crest.points, crest.is_loop))
    == earlier.crests.map(crest => (crest.id, crest.points, crest.is_loop))
  expect later.crests.all(crest => crest.migration?.distance() == 0.0)
}
