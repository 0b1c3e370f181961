// Checks that a lone crescent has one crest from horn to horn, which keeps its id and shows how the
// dune moved. The first tests measure the crest against the wind, on a few set scenes. The rest
// measure it against the sand itself, for crescents of any size in a wind from any side.

import dunes { Bearing, Report, Settings, Wind }
import ./helpers/heaps { Scene }
import ./helpers/reports { longest }
import ./helpers/ridges { middle }

fn blown_east(depth: Int) -> Scene {
  Scene { width: 200, height: 64, depth, heaps: [(30, 32)], wind: Wind { toward: 90 } }
}

test "a crescent keeps both horns and its id, and moves east" {
  scene = blown_east(18)
  reports = scene.reports(2, 100, 140)
  for report in reports {
    expect scene.is_whole(report, 10.0) and report.ended_crests == []
    expect longest(report).id == longest(reports[0]).id
  }

  for crest in reports[1..].map(longest) {
    expect scene.is_on_course(crest) and crest.migration is some(moved) and 1.2 <= moved.east <= 3.0
  }
}

// Ten seeds give 210 reports and 200 migrations. Returns how far each run went downwind.
fn expect_ten_runs_on_course(scene: Scene, reach: F64, least_whole: Int) -> List<F64> {
  var whole = 0, on_course = 0, distances = List<F64>()
  for seed in 1..=10 {
    reports = scene.reports(seed)
    whole += reports.count(report => scene.is_whole(report, reach))

    var distance = 0.0
    for crest in reports[1..].map(longest) {
      expect crest.id == longest(reports[0]).id
      moved = crest.migration else panic("it kept its id")
      downwind = scene.split(moved.east, moved.south).0
      expect downwind > 0.0
      distance += downwind
      if scene.is_on_course(crest) { on_course += 1 }
    }

    distances.push(distance)
  }

  expect whole >= least_whole
  expect on_course >= 196
  distances
}

test "a crescent is followed east, about as far as its sand goes" {
  set_time_limit(300s)
  expect expect_ten_runs_on_course(blown_east(18), 10.0, 206)
    .all(distance => 37.0 <= distance <= 45.0)
}

test "a crescent is followed north" {
  set_time_limit(300s)
  scene = Scene { width: 64, height: 200, depth: 18, heaps: [(32, 169)], wind: Wind { toward: 0 } }
  _ = expect_ten_runs_on_course(scene, 10.0, 206)
}

test "a crescent is followed southeast" {
  set_time_limit(300s)
  wind = Wind { toward: 135 }
  _ = expect_ten_runs_on_course(
    Scene { width: 128, height: 128, depth: 18, heaps: [(30, 30)], wind },
    10.0,
    205,
  )
}

test "a larger crescent is followed east" {
  set_time_limit(300s)
  _ = expect_ten_runs_on_course(blown_east(24), 14.0, 206)
}

test "two crescents side by side have a crest each" {
  set_time_limit(300s)
  scene = Scene { ..blown_east(18), height: 104, heaps: [(30, 30), (30, 73)] }
  var with_two = 0
  for seed in 1..=10 {
    for report in scene.reports(seed) {
      if report.crests.size == 2 { with_two += 1 }
      for crest in report.crests {
        expect crest.points.all(point => point.y < 52.0)
          or crest.points.all(point => point.y > 52.0)
      }
    }
  }

  expect with_two >= 200
}

test "a tall crescent's crest goes down both of its steep horns" {
  scene = Scene { ..blown_east(40), width: 140, height: 100, heaps: [(45, 50)] }
  expect scene.is_whole(scene.reports(1, 220, 220)[0], 30.0)
}

test "the sand that trails from a horn isn't a second crest" {
  scene = blown_east(24)
  expect scene.is_whole(scene.reports(2, 290, 290)[0], 14.0)
}

test "a crescent with long horns moves downwind in a strong wind" {
  wind = Wind { toward: 135, strength: 80 }
  scene = Scene { width: 128, height: 128, depth: 18, heaps: [(30, 30)], wind }
  for seed in 1..=4 {
    expect scene.reports(seed)[1..].all(report => scene.is_on_course(longest(report)))
  }
}

test "a crescent with a sharp top keeps both horns and its id in a gale" {
  wind = Wind { toward: 270, strength: 100, hop: 5 }
  scene = Scene { width: 148, height: 148, depth: 24, heaps: [(118, 74)], wind }
  reports = scene.reports(3, 106, 166)
  for report in reports[1..] {
    expect scene.is_whole(report, 14.0) and scene.is_on_course(longest(report))
    expect longest(report).id == longest(reports[0]).id
  }
}

// The heap starts upwind of the map's middle.
fn scene_for(depth: Int, wind: Wind) -> Scene {
  half = depth + 36
  angle = F64(wind.toward).to_radians()
  (x, y) = (F64(half) - 30.0 * angle.sin(), F64(half) + 30.0 * angle.cos())
  heap = (x.to_int_clamped(0, 2 * half), y.to_int_clamped(0, 2 * half))
  Scene { width: 2 * half, height: 2 * half, depth, heaps: [heap], wind }
}

// The dune is the sand that's at least 5 slabs deep, which leaves out what trails from its horns.
fn body(scene: Scene, report: Report) -> List<(dunes.Point, F64)> {
  var cells = List<(dunes.Point, F64)>()
  for cell, depth in report.heights {
    if depth >= 5 {
      cells.push((middle(cell % scene.width, cell / scene.width), F64(depth)))
    }
  }

  cells
}

fn center_of_body(scene: Scene, report: Report) -> (F64, F64) {
  var east = 0.0, south = 0.0, slabs = 0.0
  for (point, depth) in body(scene, report) {
    (east, south, slabs) = (east + point.x * depth, south + point.y * depth, slabs + depth)
  }

  (east / slabs, south / slabs)
}

fn is_horn_to_horn(scene: Scene, report: Report) -> Bool {
  sand = body(scene, report).map(((point, _)) => scene.aside(point)).sorted()
  crest = longest(report).points.map(point => scene.aside(point)).sorted()
  crest[0] <= 0.75 * sand[0] and crest[crest.size - 1] >= 0.75 * sand[sand.size - 1]
}

// One flank reaches under three fifths as far ahead of the dune's center as the other does. That's
// measured on the sand, so that a badly traced crest can't excuse itself.
fn has_one_short_horn(scene: Scene, report: Report) -> Bool {
  (east, south) = center_of_body(scene, report)
  flank = F64(scene.depth) / 3.0
  var left = 0.0, right = 0.0
  for (point, _) in body(scene, report) {
    (ahead, aside) = scene.split(point.x - east, point.y - south)
    if aside < -flank { left = max(left, ahead) }
    if aside > flank { right = max(right, ahead) }
  }

  min(left, right) < 0.6 * max(left, right)
}

// One crest spans the dune under one id, and goes about as far as the sand does, and the same way.
// If `may_excuse` is set, one with a short horn may be off course, but still has to go downwind.
fn expect_to_move_with_sand(scene: Scene, reports: [Report], may_excuse: Bool = false) {
  for report in reports { expect is_horn_to_horn(scene, report) }
  for at in 1..reports.size {
    (before, after) = (center_of_body(scene, reports[at - 1]), center_of_body(scene, reports[at]))
    (east, south) = (after.0 - before.0, after.1 - before.1)
    crest = longest(reports[at])
    expect crest.id == longest(reports[0]).id
    moved = crest.migration else panic("it kept its id")
    expect (moved.distance() - east.hypot(south)).abs() <= 0.6 * east.hypot(south)
    expect (moved.east - east).hypot(moved.south - south) <= 0.6 * east.hypot(south)
      or (may_excuse and reports[at - 1..at + 1].any(report => has_one_short_horn(scene, report)))
    expect scene.split(moved.east, moved.south).0 > 0.0
  }
}

type Depth = Int where 15 <= it <= 22

test "any crescent is followed from horn to horn" (toward: Bearing, depth: Depth, seed: u8) {
  set_time_limit(300s)
  scene = scene_for(depth, Wind { toward })
  expect_to_move_with_sand(scene, scene.reports(seed, 120, 180), may_excuse: true)
}

test "a crescent with one short horn keeps its id and goes downwind" {
  scene = scene_for(15, Wind { toward: 337 })
  expect_to_move_with_sand(scene, scene.reports(65, 120, 180), may_excuse: true)
}

test "a crest takes both horns, and not the spur that long hops leave upwind" {
  set_time_limit(120s)
  scene = scene_for(24, Wind { toward: 90 * each(0..4), hop: 5 })
  expect_to_move_with_sand(scene, scene.reports(1, 120, 160))
}

test "a crest turns onto the shorter horn of a lopsided crescent" {
  scene = scene_for(15, Wind { toward: 214 })
  expect_to_move_with_sand(scene, scene.reports(100, 150, 170))
}

test "a small crescent whose horns meet at a right angle has both of them" {
  (toward, depth, seed) = each((40, 16, 201), (317, 15, 92), (124, 15, 231), (308, 15, 68))
  scene = scene_for(depth, Wind { toward })
  expect_to_move_with_sand(scene, scene.reports(seed, 120, 180))
}

// A taller heap takes longer to grow horns, and they're steepest when they're new.
test "a young crescent's steep horns are part of its crest, whatever its size and the wind" {
  set_time_limit(120s)
  (depth, step) = each((18, 100), (24, 130), (30, 200))
  scene = scene_for(depth, Wind { toward: 10 + 35 * each(0..10) })
  expect_to_move_with_sand(scene, scene.reports(1, step, step + 10))
}

// Strong winds and steep sand give a crescent a sharp top, and long hops give it a long upwind
// flank.
table Shape | depth: Int | strength: Int | hop: Int | slope_limit: Int | grown_by: Int {
  small     | 15         | 100           | 3        | 2                | 70
  narrow    | 21         | 100           | 5        | 2                | 60
  large     | 24         | 100           | 5        | 2                | 70
  long      | 32         | 50            | 8        | 2                | 120
  steep     | 22         | 50            | 3        | 4                | 300
}

// A lopsided one may miss its lesser horn now and then, as README.md says, but not lose its way.
test "a crescent of any shape keeps its id and goes downwind, and 19 in 20 crests have both horns" {
  set_time_limit(300s)
  shape = each(Shape.all)
  var whole = 0
  for toward in 0..360 by 33 {
    wind = Wind { toward, strength: shape.strength, hop: shape.hop }
    scene = steepened(scene_for(shape.depth, wind), shape.slope_limit)
    reports = scene.reports(1, shape.grown_by, shape.grown_by + 60)
    whole += reports.count(report => is_horn_to_horn(scene, report))
    for crest in reports[1..].map(longest) {
      expect crest.id == longest(reports[0]).id
      expect crest.migration is some(moved) and scene.split(moved.east, moved.south).0 > 0.0
    }
  }

  expect 20 * whole >= 19 * (11 * 7)
}

// Sand that stands steeper casts a steeper shadow too.
fn steepened(take scene: Scene, slope_limit: Int) -> Scene {
  Scene { ..scene, settings: Settings { slope_limit, shadow_slope: 40 * slope_limit } }
}

test "a tall crescent in steep sand has one crest from horn to horn, under one id" {
  (heap, toward, seed, step) = each(((38, 80), 40, 2, 320), ((45, 30), 155, 3, 340))
  scene = Scene { width: 116, height: 116, depth: 22, heaps: [heap], wind: Wind { toward } }
  reports = steepened(scene, 4).reports(seed, step, step + 20)
  for report in reports {
    expect report.crests.size == 1 and is_horn_to_horn(scene, report)
    expect report.crests[0].id == reports[0].crests[0].id
  }
}

// A crest on the sand that trails behind it doesn't count.
fn has_crest_on_dune(scene: Scene, report: Report) -> Bool {
  top = report.heights.max() else 0
  report.crests.any(crest => crest.points.any(point => {
    (x, y) = (point.x.to_int_clamped(0, scene.width), point.y.to_int_clamped(0, scene.height))
    2 * report.heights[y * scene.width + x] >= top
  }))
}

test "a crescent in very steep sand has a crest in every report" {
  scene = Scene { width: 128, height: 128, depth: 28, heaps: [(64, 94)], wind: Wind { toward: 0 } }
  for report in steepened(scene, 6).reports(1, 500, 700) { expect has_crest_on_dune(scene, report) }
}

type Extra = Int where 0 <= it <= 4
type Steep = Int where 3 <= it <= 8

// The steeper the sand, the longer a heap takes to grow horns, and the larger it has to be to last
// that long. The wind is at full strength, to save time.
fn expect_crest_at_each_step(toward: Bearing, extra: Extra, slope_limit: Steep, seed: u8) {
  depth = 16 + 2 * slope_limit + extra
  scene = steepened(scene_for(depth, Wind { toward, strength: 100 }), slope_limit)
  var desert = scene.desert(seed)
  desert.run(depth * slope_limit + 20)
  for _ in 0..20 {
    desert.step()
    report = desert.report()
    expect report.heights.any(height => height >= 10) and has_crest_on_dune(scene, report)
  }
}

test "any crescent has a crest in every report, however steep its sand" (
  toward: Bearing,
  extra: Extra,
  slope_limit: Steep,
  seed: u8,
) {
  set_time_limit(600s)
  expect_crest_at_each_step(toward, extra, slope_limit, seed)
}

test "a steep crescent has a crest when the first way from its top only leads down its flanks" {
  set_time_limit(120s)
  expect_crest_at_each_step(2, 2, 5, 3)
  expect_crest_at_each_step(3, 0, 5, 1)
  expect_crest_at_each_step(3, 1, 5, 1)
  expect_crest_at_each_step(290, 2, 5, 0)
  expect_crest_at_each_step(342, 4, 8, 97)
}

test "a tall crescent is followed from horn to horn with a slope limit of up to 4, in any wind" {
  set_time_limit(300s)
  (depth, slope_limit, step) = each((24, 3, 250), (22, 4, 300))
  for toward in 0..360 by 15 {
    scene = steepened(scene_for(depth, Wind { toward }), slope_limit)
    expect_to_move_with_sand(scene, scene.reports(1, step, step + 80))
  }
}
