// Checks that a plain has no crest, and that a ridge with a level top still does.

import dunes { Bearing, Crest, Desert, Edges, Point, Rectangle, Survey, Terrain }
import random
import ./helpers/maps { any_area, area, eastward, sheet }
import ./helpers/ridges { distance_to_line, first_crests, middle }

fn cleared_sheet(depth: Int, edges: Edges, areas: [Rectangle]) -> Desert {
  var desert = Desert.new(sheet(120, 60, depth, edges), eastward, random.new(7))
  for cleared in areas { _ = desert.clear_sand(cleared) }
  desert
}

test "a hole or a road in a level sheet gives it no crest" {
  var desert = each(
    cleared_sheet(3, :wrap, [area(10, 10, 19, 19)]),
    cleared_sheet(3, :open, [area(10, 10, 19, 19), area(100, 10, 109, 19)]),
    cleared_sheet(2, :wrap, [area(58, 0, 61, 59)]),
  )

  expect desert.report().crests == []
}

test "a broad, level square of sand has no crest" {
  sand =
    List.filled_by(128 * 128, cell => 4 * Int(21 <= cell % 128 <= 107 and 21 <= cell / 128 <= 107))
  expect first_crests(Terrain { width: 128, height: 128, sand, edges: :open }) == []
}

test "a ridge whose top is level for 13 cells has one crest down its middle" {
  sand = List.filled_by(100 * 40, cell => (16 - 2 * (cell % 100 - 50).abs()).clamp(0, 4))
  [crest] =
    first_crests(Terrain { width: 100, height: 40, sand, edges: :open }) else panic("one crest")
  expect crest.points.sorted_by(point => point.y) == List.filled_by(40, y => middle(50, y))
}

// Every cell that's within 18 of the point, east or west and north or south, is as high as it is.
fn is_amid_plain(point: Point, heights: [Int], edges: Edges) -> Bool {
  (x, y) = (point.x.to_int_clamped(0, 119), point.y.to_int_clamped(0, 59))
  every south in y - 18..y + 19 {
    every east in x - 18..x + 19 {
      (edges is :open and not (0 <= east < 120 and 0 <= south < 60))
        or heights[south.floor_mod(60) * 120 + east.floor_mod(120)] == heights[y * 120 + x]
    }
  }
}

type Depth = Int where 2 <= it <= 12

test "no crest lies amid a level plain, whatever is cleared or tipped, in any survey" (
  depth: Depth,
  edges: Edges,
  seed: u32,
) {
  set_time_limit(120s)
  var rng = random.new(seed), desert = cleared_sheet(depth, edges, [])
  for _ in 0..4 {
    changed = any_area(120, 60, edit rng)
    if rng.chance(0.5) {
      _ = desert.clear_sand(changed)
    } else {
      desert.tip_sand(changed, rng.between(1, 6))
    }

    other = Survey { min_relief: F64(rng.between(1, 60)) / 10.0, smoothing: rng.below(4) }
    for survey in [Survey {}, other] {
      report = desert.report(survey)
      for crest in report.crests {
        expect not crest.points.any(point => is_amid_plain(point, report.heights, edges))
      }
    }
  }
}

// Returns the crests of a straight bank with a level top, whose sides slope by a slab a cell.
fn crests_on_bank(bearing: Int, depth: Int, breadth: Int) -> List<Crest> {
  angle = F64(bearing).to_radians()
  sand = List.filled_by(90 * 90, cell => {
    aside = F64(cell % 90 - 45) * angle.cos() + F64(cell / 90 - 45) * angle.sin()
    depth - (aside.abs() - F64(breadth) / 2.0).ceil().to_int_clamped(0, depth)
  })

  first_crests(Terrain { width: 90, height: 90, sand, edges: :open })
}

// A bank that's lower and narrow wouldn't stand out, once it's smoothed.
type Bank = Int where 3 <= it <= 12
type Narrow = Int where 1 <= it <= 24
type Broad = Int where 30 <= it <= 50

test "a level top has a crest if it's up to 24 cells broad, and none from 30, whichever way it runs" (
  bearing: Bearing,
  depth: Bank,
  narrow: Narrow,
  broad: Broad,
) {
  set_time_limit(120s)
  crests = crests_on_bank(bearing, depth, narrow)
  expect crests.any(crest => distance_to_line(middle(45, 45), crest.points) <= 1.5)
  expect crests_on_bank(bearing, depth, broad).size == 0
}
