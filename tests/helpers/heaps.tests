// Heaps of sand that the wind grows into crescents, and ways to measure their crests.

import dunes { Crest, Desert, Edges, Point, Report, Settings, Terrain, Wind }
import random
import ./reports { reports_on, split_by_wind }

// Returns bare, level rock, with a round heap at each of some cells.
pub fn heaped(width: Int, height: Int, depth: Int, heaps: [(Int, Int)], edges: Edges) -> Terrain {
  sand = List.filled_by(width * height, cell => {
    (x, y) = (cell % width, cell / width)
    heaps.sum(((east, south)) => max(depth - ((x - east).pow(2) + (y - south).pow(2)).isqrt(), 0))
  })

  Terrain { width, height, sand, edges }
}

// Heaps on an open map, in a steady wind.
pub data Scene {
  width: Int,
  height: Int,
  depth: Int,
  heaps: List<(Int, Int)>,
  wind: Wind,
  settings: Settings = Settings {},
}

pub fn Scene.desert(self, seed: Int) -> Desert {
  Desert.new(heaped(@width, @height, @depth, @heaps, :open), [@wind], random.new(seed), @settings)
}

// Returns a report from every tenth step, from the first to the last.
pub fn Scene.reports(self, seed: Int, first: Int = 100, last: Int = 300) -> List<Report> {
  reports_on(@desert(seed), first, last)
}

pub fn Scene.split(self, east: F64, south: F64) -> (F64, F64) {
  split_by_wind(@wind.toward, east, south)
}

// Returns how far a point is to the right of the wind's line through the first heap.
pub fn Scene.aside(self, point: Point) -> F64 {
  (x, y) = @heaps[0]
  @split(point.x - F64(x) - 0.5, point.y - F64(y) - 0.5).1
}

// Says whether there's one crest, which reaches so far to each side of the wind's line.
pub fn Scene.is_whole(self, report: Report, reach: F64) -> Bool {
  [crest] = report.crests else return false
  crest.points.any(point => @aside(point) <= -reach)
    and crest.points.any(point => @aside(point) >= reach)
}

// Says whether a crest has moved, and within 30° of the wind.
pub fn Scene.is_on_course(self, crest: Crest) -> Bool {
  moved = crest.migration else return false
  downwind = @split(moved.east, moved.south).0
  downwind > 0.0 and downwind >= moved.distance() * F64(30).to_radians().cos()
}
