// Made-up ridges, and ways to measure crests against them.

import dunes { Crest, Desert, Point, Terrain }
import random
import ./maps { calm }

pub fn middle(x: Int, y: Int) -> Point { Point { x: F64(x) + 0.5, y: F64(y) + 0.5 } }

pub fn distance(a: Point, b: Point) -> F64 { (a.x - b.x).hypot(a.y - b.y) }

pub fn distance_to_line(point: Point, line: [Point]) -> F64 {
  var nearest = distance(point, line[0])
  for at in 1..line.size {
    (from, to) = (line[at - 1], line[at])
    (dx, dy) = (to.x - from.x, to.y - from.y)
    share =
      (((point.x - from.x) * dx + (point.y - from.y) * dy) / (dx * dx + dy * dy)).clamp(0.0, 1.0)
    nearest =
      min(nearest, distance(point, Point { x: from.x + share * dx, y: from.y + share * dy }))
  }

  nearest
}

// Returns an open map of 64 by 64, with a ridge that's 8 slabs deep where `away` is 0.
pub fn ridged(away: fn(Point) -> F64) -> Terrain {
  sand =
    List.filled_by(64 * 64, cell => 8 - away(middle(cell % 64, cell / 64)).to_int_clamped(0, 8))
  Terrain { width: 64, height: 64, sand, edges: :open }
}

pub fn ridges_along(lines: [List<Point>]) -> Terrain {
  ridged(point => lines.map(line => distance_to_line(point, line)).min() else F64.infinity())
}

pub fn first_crests(terrain: Terrain, survey: dunes.Survey = dunes.Survey {}) -> List<Crest> {
  var desert = Desert.new(terrain, [calm(90)], random.new(1))
  desert.report(survey).crests
}
