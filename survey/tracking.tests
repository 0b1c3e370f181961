import ../model/ground { Ground }
import ../model/wind { Heading }
import ./shapes { ridge, ridges, sand_field }
import ./tracing { Survey, trace_crests }

fn Tracker.see(edit self, ground: Ground, toward: Int = 90) {
  @update(trace_crests(ground, Heading.new(toward), Survey {}), @step + 10, 8)
}

fn Tracker.ids(self) -> List<Int> { @crests.map(crest => crest.id) }

fn Tracker.all_moved(self, east: F64, south: F64) -> Bool {
  not @crests.is_empty() and @crests.all(crest => {
    crest.migration is some(moved)
      and (moved.east - east).abs() + (moved.south - south).abs() < 0.001
  })
}

test "a crest is new at first, and then has a distance and a speed" {
  var tracker = Tracker.new()
  tracker.see(sand_field(:open, (x, _) => ridge(x - 12)))
  expect tracker.ids() == [1] and tracker.crests[0].migration is none

  tracker.see(sand_field(:open, (x, _) => ridge(x - 17)))
  expect tracker.ids() == [1] and tracker.ended == []
  expect tracker.crests[0].migration == Migration { east: 5.0, south: 0.0, steps: 10 }
  expect tracker.crests[0].migration?.speed() == 0.5
}

test "crests keep their ids all the way around a wrapping map, in either direction" {
  for shift in [3, -3] {
    var tracker = Tracker.new()
    tracker.see(sand_field(:wrap, (_, y) => ridges(y)))
    for report in 1..15 {
      tracker.see(sand_field(:wrap, (_, y) => ridges(y - shift * report)))
      expect tracker.ids().sorted() == [1, 2] and tracker.all_moved(0.0, F64(shift))
    }
  }
}

test "a slanting crest's migration is square to it, even if the transects turn" {
  for toward in [90, 180] {
    var tracker = Tracker.new()
    tracker.see(sand_field(:wrap, (x, y) => ridges(x + y)))
    tracker.see(sand_field(:wrap, (x, y) => ridges(x + y - 4)), toward)
    expect tracker.ids().sorted() == [1, 2] and tracker.all_moved(2.0, 2.0)
  }
}

test "a crest that's too far from the old one is new, and the old id ends" {
  var tracker = Tracker.new()
  tracker.see(sand_field(:open, (x, _) => ridge(x - 12)))
  tracker.see(sand_field(:open, (x, _) => ridge(x - 21)))
  expect tracker.ids() == [2] and tracker.ended == [1]
}

test "the longer part keeps the id through a split and a merge" {
  whole = sand_field(:open, (x, _) => ridge(x - 12))
  var tracker = Tracker.new()
  tracker.see(whole)
  tracker.see(sand_field(:open, (x, y) => if 10 <= y < 18 { 0 } else { ridge(x - 12) }))
  expect tracker.ids() == [2, 1] and tracker.ended == []

  tracker.see(whole)
  expect tracker.ids() == [1] and tracker.ended == [2]
}

test "crests that only overlap at their ends aren't matched" {
  var tracker = Tracker.new()
  tracker.see(sand_field(:open, (x, y) => if y < 21 { ridge(x - 12) } else { 0 }))
  tracker.see(sand_field(:open, (x, y) => if y >= 19 { ridge(x - 12) } else { 0 }))
  expect tracker.ids() == [2] and tracker.ended == [1]
}
