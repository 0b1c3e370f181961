// Checks crests against the sand itself, for crescents of any size in a wind from any side.

import dunes { Bearing, Report, Wind }
import ./heaps { Scene, longest }
import ./ridges { middle }

// The heap starts upwind of the map's middle.
fn scene_for(depth: Int, wind: Wind) -> Scene {
  half = depth + 36
  angle = F64(wind.toward).to_radians()
  (x, y) = (F64(half) - 30.0 * angle.sin(), F64(half) + 30.0 * angle.cos())
  heap = (x.to_int_clamped(0, 2 * half), y.to_int_clamped(0, 2 * half))
  Scene { width: 2 * half, height: 2 * half, depth, heaps: [heap], wind }
}

// The dune is the sand that's at least 5 slabs deep, which leaves out what trails from its horns.
fn body(scene: Scene, report: Report) -> List<(dunes.Point, F64)> {
  var cells = List<(dunes.Point, F64)>()
  for cell, depth in report.heights {
    if depth >= 5 {
      cells.push((middle(cell % scene.width, cell / scene.width), F64(depth)))
    }
  }

  cells
}

fn center_of_body(scene: Scene, report: Report) -> (F64, F64) {
  var east = 0.0, south = 0.0, slabs = 0.0
  for (point, depth) in body(scene, report) {
    (east, south, slabs) = (east + point.x * depth, south + point.y * depth, slabs + depth)
  }

  (east / slabs, south / slabs)
}

fn expect_horn_to_horn(scene: Scene, report: Report) {
  sand = body(scene, report).map(((point, _)) => scene.aside(point)).sorted()
  crest = longest(report).points.map(point => scene.aside(point)).sorted()
  expect crest[0] <= 0.75 * sand[0] and crest[crest.size - 1] >= 0.75 * sand[sand.size - 1]
}

// One crest spans the dune under one id, and goes about as far as the sand does, and the same way.
fn expect_followed(scene: Scene, reports: [Report]) {
  for report in reports { expect_horn_to_horn(scene, report) }
  for at in 1..reports.size {
    (before, after) = (center_of_body(scene, reports[at - 1]), center_of_body(scene, reports[at]))
    (east, south) = (after.0 - before.0, after.1 - before.1)
    crest = longest(reports[at])
    expect crest.id == longest(reports[0]).id
    moved = crest.migration else panic("it kept its id")
    expect (moved.east - east).hypot(moved.south - south) <= 0.6 * east.hypot(south)
    expect scene.split(moved.east, moved.south).0 > 0.0
  }
}

type Depth = Int where 15 <= it <= 22

test "any crescent is followed from horn to horn" (toward: Bearing, depth: Depth, seed: u8) {
  set_time_limit(300s)
  scene = scene_for(depth, Wind { toward })
  expect_followed(scene, scene.reports(seed, 120, 180))
}

test "a crest takes both horns, and not the spur that long hops leave upwind" {
  set_time_limit(120s)
  scene = scene_for(24, Wind { toward: 90 * each(0..4), hop: 5 })
  expect_followed(scene, scene.reports(1, 120, 160))
}

test "a crest turns onto the shorter horn of a lopsided crescent" {
  scene = scene_for(15, Wind { toward: 214 })
  expect_followed(scene, scene.reports(100, 150, 170))
}

// A taller heap takes longer to grow horns, and they're steepest when they're new.
test "a young crescent's steep horns are part of its crest, whatever its size and the wind" {
  set_time_limit(120s)
  (depth, step) = each((18, 100), (24, 130), (30, 200))
  scene = scene_for(depth, Wind { toward: 10 + 35 * each(0..10) })
  expect_followed(scene, scene.reports(1, step, step + 10))
}
