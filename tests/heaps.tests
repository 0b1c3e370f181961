// Heaps of sand that the wind grows into crescents, and ways to measure their crests.

import dunes { Crest, Desert, Point, Report, Settings, Terrain, Wind }
import random

// An open map of bare, level rock, with a round heap at each of some cells.
pub data Scene {
  width: Int,
  height: Int,
  depth: Int,
  heaps: List<(Int, Int)>,
  wind: Wind,
  settings: Settings = Settings {},
}

pub fn Scene.desert(self, seed: Int) -> Desert {
  sand = List.filled_by(@width * @height, cell => {
    (x, y) = (cell % @width, cell / @width)
    @heaps.sum(((east, south)) => max(@depth - ((x - east).pow(2) + (y - south).pow(2)).isqrt(), 0))
  })

  terrain = Terrain { width: @width, height: @height, sand, edges: :open }
  Desert.new(terrain, [@wind], random.new(seed), @settings)
}

// Returns a report from every tenth step, from the first to the last.
pub fn Scene.reports(self, seed: Int, first: Int = 100, last: Int = 300) -> List<Report> {
  var desert = @desert(seed), reports = List<Report>()
  for step in first..=last by 10 {
    desert.run(step - desert.steps)
    reports.push(desert.report())
  }

  reports
}

// Splits a movement into how far it goes downwind, and how far to the wind's right.
pub fn Scene.split(self, east: F64, south: F64) -> (F64, F64) {
  angle = F64(@wind.toward).to_radians()
  (east * angle.sin() - south * angle.cos(), east * angle.cos() + south * angle.sin())
}

// Returns how far a point is to the right of the wind's line through the first heap.
pub fn Scene.aside(self, point: Point) -> F64 {
  (x, y) = @heaps[0]
  @split(point.x - F64(x) - 0.5, point.y - F64(y) - 0.5).1
}

// Says whether there's one crest, which reaches so far to each side of the wind's line.
pub fn Scene.is_whole(self, report: Report, reach: F64) -> Bool {
  [crest] = report.crests else return false
  crest.points.any(point => @aside(point) <= -reach)
    and crest.points.any(point => @aside(point) >= reach)
}

// Says whether a crest has moved, and within 30° of the wind.
pub fn Scene.is_on_course(self, crest: Crest) -> Bool {
  moved = crest.migration else return false
  downwind = @split(moved.east, moved.south).0
  downwind > 0.0 and downwind >= moved.distance() * F64(30).to_radians().cos()
}

pub fn longest(report: Report) -> Crest {
  report.crests.max_by(crest => crest.points.size) else panic("it has a crest")
}
