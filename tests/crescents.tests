// Checks that a lone crescent has one crest from horn to horn, which shows how the dune moved.

import dunes { Wind }
import ./helpers/heaps { Scene }
import ./helpers/reports { longest }

fn blown_east(depth: Int) -> Scene {
  Scene { width: 200, height: 64, depth, heaps: [(30, 32)], wind: Wind { toward: 90 } }
}

test "a crescent keeps both horns and its id, and moves east" {
  scene = blown_east(18)
  reports = scene.reports(2, 100, 140)
  for report in reports {
    expect scene.is_whole(report, 10.0) and report.ended_crests == []
    expect longest(report).id == longest(reports[0]).id
  }

  for crest in reports[1..].map(longest) {
    expect scene.is_on_course(crest) and crest.migration is some(moved) and 1.2 <= moved.east <= 3.0
  }
}

// Ten seeds give 210 reports and 200 migrations. Returns how far each run went downwind.
fn expect_ten_runs_on_course(scene: Scene, reach: F64, least_whole: Int) -> List<F64> {
  var whole = 0, on_course = 0, distances = List<F64>()
  for seed in 1..=10 {
    reports = scene.reports(seed)
    whole += reports.count(report => scene.is_whole(report, reach))

    var distance = 0.0
    for crest in reports[1..].map(longest) {
      expect crest.id == longest(reports[0]).id
      moved = crest.migration else panic("it kept its id")
      downwind = scene.split(moved.east, moved.south).0
      expect downwind > 0.0
      distance += downwind
      if scene.is_on_course(crest) { on_course += 1 }
    }

    distances.push(distance)
  }

  expect whole >= least_whole
  expect on_course >= 196
  distances
}

test "a crescent is followed east, about as far as its sand goes" {
  set_time_limit(300s)
  expect expect_ten_runs_on_course(blown_east(18), 10.0, 206)
    .all(distance => 37.0 <= distance <= 45.0)
}

test "a crescent is followed north" {
  set_time_limit(300s)
  scene = Scene { width: 64, height: 200, depth: 18, heaps: [(32, 169)], wind: Wind { toward: 0 } }
  _ = expect_ten_runs_on_course(scene, 10.0, 206)
}

test "a crescent is followed southeast" {
  set_time_limit(300s)
  wind = Wind { toward: 135 }
  _ = expect_ten_runs_on_course(
    Scene { width: 128, height: 128, depth: 18, heaps: [(30, 30)], wind },
    10.0,
    205,
  )
}

test "a larger crescent is followed east" {
  set_time_limit(300s)
  _ = expect_ten_runs_on_course(blown_east(24), 14.0, 206)
}

test "two crescents side by side have a crest each" {
  set_time_limit(300s)
  scene = Scene { ..blown_east(18), height: 104, heaps: [(30, 30), (30, 73)] }
  var with_two = 0
  for seed in 1..=10 {
    for report in scene.reports(seed) {
      if report.crests.size == 2 { with_two += 1 }
      for crest in report.crests {
        expect crest.points.all(point => point.y < 52.0)
          or crest.points.all(point => point.y > 52.0)
      }
    }
  }

  expect with_two >= 200
}

test "a tall crescent's crest goes down both of its steep horns" {
  scene = Scene { ..blown_east(40), width: 140, height: 100, heaps: [(45, 50)] }
  expect scene.is_whole(scene.reports(1, 220, 220)[0], 30.0)
}

test "the sand that trails from a horn isn't a second crest" {
  scene = blown_east(24)
  expect scene.is_whole(scene.reports(2, 290, 290)[0], 14.0)
}

test "a crescent with long horns moves downwind in a strong wind" {
  wind = Wind { toward: 135, strength: 80 }
  scene = Scene { width: 128, height: 128, depth: 18, heaps: [(30, 30)], wind }
  for seed in 1..=4 {
    expect scene.reports(seed)[1..].all(report => scene.is_on_course(longest(report)))
  }
}

test "a crescent with a sharp top keeps both horns and its id in a gale" {
  wind = Wind { toward: 270, strength: 100, hop: 5 }
  scene = Scene { width: 148, height: 148, depth: 24, heaps: [(118, 74)], wind }
  reports = scene.reports(3, 106, 166)
  for report in reports[1..] {
    expect scene.is_whole(report, 14.0) and scene.is_on_course(longest(report))
    expect longest(report).id == longest(reports[0]).id
  }
}
