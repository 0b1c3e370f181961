// Checks the matching of crests on made-up ridges, and on lines that are drawn by hand.

import vectors { vec2 }
import ../model/wind { Bearing }
import ../model/ground { Ground }
import ./helpers { ridge, ridges, sand_field }
import ./tracing { Survey, trace_crests }
import ./transects { Vector }

fn Tracker.see(edit self, ground: Ground) {
  @update(
    trace_crests(ground.grid, ground.bedrock, ground.sand, Survey {}),
    ground.grid,
    @step + 10,
    8,
  )
}

fn Tracker.ids(self) -> List<Int> { @crests.map(crest => crest.id) }

fn Tracker.all_moved(self, east: F64, south: F64) -> Bool {
  not @crests.is_empty() and @crests.all(crest => {
    crest.migration is some(moved)
      and (moved.east - east).abs() + (moved.south - south).abs() < 0.001
  })
}

test "a crest is new at first, and then has a distance and a speed" {
  var tracker = Tracker.new()
  tracker.see(sand_field(:open, (x, _) => ridge(x - 12)))
  expect tracker.ids() == [1] and tracker.crests[0].migration is none

  tracker.see(sand_field(:open, (x, _) => ridge(x - 17)))
  expect tracker.ids() == [1] and tracker.ended == []
  expect tracker.crests[0].migration == Migration { east: 5.0, south: 0.0, steps: 10 }
  expect tracker.crests[0].migration?.speed() == 0.5
}

test "crests keep their ids all the way around a wrapping map, in either direction" {
  for shift in [3, -3] {
    var tracker = Tracker.new()
    tracker.see(sand_field(:wrap, (_, y) => ridges(y)))
    for report in 1..15 {
      tracker.see(sand_field(:wrap, (_, y) => ridges(y - shift * report)))
      expect tracker.ids().sorted() == [1, 2] and tracker.all_moved(0.0, F64(shift))
    }
  }
}

test "a slanting crest's migration is square to it" {
  var tracker = Tracker.new()
  tracker.see(sand_field(:wrap, (x, y) => ridges(x + y)))
  tracker.see(sand_field(:wrap, (x, y) => ridges(x + y - 4)))
  expect tracker.ids().sorted() == [1, 2] and tracker.all_moved(2.0, 2.0)
}

test "a crest that's too far from the old one is new, and the old id ends" {
  var tracker = Tracker.new()
  tracker.see(sand_field(:open, (x, _) => ridge(x - 12)))
  tracker.see(sand_field(:open, (x, _) => ridge(x - 21)))
  expect tracker.ids() == [2] and tracker.ended == [1]
}

test "the longer part keeps the id through a split and a merge" {
  whole = sand_field(:open, (x, _) => ridge(x - 12))
  var tracker = Tracker.new()
  tracker.see(whole)
  tracker.see(sand_field(:open, (x, y) => if 10 <= y < 18 { 0 } else { ridge(x - 12) }))
  expect tracker.ids() == [2, 1] and tracker.ended == []

  tracker.see(whole)
  expect tracker.ids() == [1] and tracker.ended == [2]
}

test "crests that only overlap at their ends aren't matched" {
  var tracker = Tracker.new()
  tracker.see(sand_field(:open, (x, y) => if y < 21 { ridge(x - 12) } else { 0 }))
  tracker.see(sand_field(:open, (x, y) => if y >= 19 { ridge(x - 12) } else { 0 }))
  expect tracker.ids() == [2] and tracker.ended == [1]
}

const wide = Grid { width: 100, height: 100, edges: :open }

// Returns 41 points about a cell apart, whose middle one is at `middle`. It bends by `bend` degrees
// at each.
fn drawn(middle: Vector, bearing: Int, bend: Int = 0) -> Line {
  var places = [middle] + List<Vector>()
  for at in 0..20 {
    places.push(places[places.size - 1] + heading(bearing + bend * at))
    places.insert(0, places[0] - heading(bearing - bend * (at + 1)))
  }

  Line { points: places.map(place => Point { x: place.x, y: place.y }), is_loop: false }
}

fn heading(bearing: Int) -> Vector {
  vec2(F64(bearing).to_radians().sin(), -F64(bearing).to_radians().cos())
}

test "a straight crest is followed as far as the greatest shift, whichever way it runs" {
  bearing = 5 * each(0..72)
  (start, square) = (vec2(50.2, 49.9), heading(bearing + 90))
  var tracker = Tracker.new()
  tracker.update([drawn(start, bearing)], wide, 0, 8)

  // It slides along itself too, which isn't counted.
  tracker.update([drawn(start + square * 7.9 + heading(bearing) * 3.0, bearing)], wide, 10, 8)
  expect tracker.ids() == [1] and tracker.all_moved(7.9 * square.x, 7.9 * square.y)

  tracker.update([drawn(start - square * 0.2, bearing)], wide, 20, 8)
  expect tracker.ids() == [2] and tracker.ended == [1]
}

test "a half circle's whole movement is measured, whichever way it goes" {
  bearing = 15 * each(0..24)
  moved = heading(45 * each(0..8)) * 2.0
  var tracker = Tracker.new()
  tracker.update([drawn(vec2(50.0, 50.0), bearing, 5)], wide, 0, 8)
  tracker.update([drawn(vec2(50.0, 50.0) + moved, bearing, 5)], wide, 10, 8)
  migration = tracker.crests[0].migration else panic("it's matched")
  expect (vec2(migration.east, migration.south) - moved).length() < 0.05
}

test "a crest of one point is followed along a map of one row" {
  grid = Grid { width: 20, height: 1, edges: each(:open, :wrap) }
  var tracker = Tracker.new()
  for x in [9.5, 12.0] {
    tracker.update(
      [Line { points: [Point { x, y: 0.5 }], is_loop: grid.edges is :wrap }],
      grid,
      0,
      8,
    )
  }

  expect tracker.ids() == [1] and tracker.all_moved(2.5, 0.0)
}

// How many degrees each horn is from straight ahead. At the most, the crest bends by a right angle.
type Spread = Int where 12 <= it <= 45

// Moves a crescent's line by a cell and a half, and returns how far out its migration is.
fn error_for_crescent(bearing: Int, spread: Int, toward: Int) -> F64 {
  moved = heading(toward) * 1.5
  var tracker = Tracker.new()
  for nose in [vec2(50.2, 49.9), vec2(50.2, 49.9) + moved] {
    // The horns begin 3 cells to each side of the nose.
    places = List.filled_by(61, at => {
      across = heading(bearing + 90) * F64((at - 30).clamp(-3, 3))
      along = heading(bearing + spread * (at - 30).sign()) * F64(max((at - 30).abs() - 3, 0))
      nose + across + along
    })

    line = Line { points: places.map(place => Point { x: place.x, y: place.y }), is_loop: false }
    tracker.update([line], wide, 0, 8)
  }

  migration = tracker.crests[0].migration else panic("it's matched")
  (vec2(migration.east, migration.south) - moved).length()
}

test "a crescent's whole movement is measured, however narrow it is" (
  bearing: Bearing,
  spread: Spread,
  toward: Bearing,
) {
  expect error_for_crescent(bearing, spread, toward) < 0.02
}

test "a crescent's nose isn't measured against its horn" {
  expect error_for_crescent(129, 12, 0) < 0.02
  expect error_for_crescent(286, 44, 218) < 0.02
}

// Returns how far one line is said to have moved from another, if it's matched.
fn distance_moved(earlier: Line, later: Line) -> F64? {
  var tracker = Tracker.new()
  tracker.update([earlier], wide, 0, 12)
  tracker.update([later], wide, 10, 12)
  tracker.crests[0].migration?.distance()
}

const hub = vec2(50.2, 49.9)

// Returns a line that comes in to a place along one bearing's arm, and leaves by another's.
fn along_arms(place: Vector, arms: (Int, Int), cells: Int) -> Line {
  places = List.filled_by(2 * cells + 1, at => {
    place + heading(if at < cells { arms.0 } else { arms.1 }) * F64((at - cells).abs())
  })

  Line { points: places.map(at => Point { x: at.x, y: at.y }), is_loop: false }
}

type Arm = Int where 8 <= it <= 35
type Skew = Int where -30 <= it <= 30

test "a still dune's crest doesn't move, whichever two of its four arms it takes" (
  bearing: Bearing,
  skew: Skew,
  cells: Arm,
) {
  arms = [bearing, bearing + 90 + skew, bearing + 180, bearing + 270 + skew]
  ways = [(0, 1), (0, 2), (0, 3), (1, 2), (1, 3), (2, 3)]
  for earlier in ways {
    for later in ways {
      moved = distance_moved(
        along_arms(hub, (arms[earlier.0], arms[earlier.1]), cells),
        along_arms(hub, (arms[later.1], arms[later.0]), cells),
      )

      expect if moved is some(distance) { distance <= 1.0 } else { earlier != later }
    }
  }
}

type Stub = Int where 2 <= it <= 8
type Aside = Int where 3 <= it <= 12
type Along = Int where -25 <= it <= 25

test "a ridge and a stub that lies beside it are never the same crest" (
  bearing: Bearing,
  turn: Bearing,
  cells: Stub,
  aside: Aside,
  along: Along,
) {
  ridge = along_arms(hub, (bearing, bearing + 180), 35)
  place = hub + heading(bearing) * F64(along) + heading(bearing + 90) * F64(aside + cells)
  stub = along_arms(place, (bearing + turn, bearing + turn + 180), cells)
  expect distance_moved(stub, ridge) is none and distance_moved(ridge, stub) is none
}

test "a ridge keeps its id where it lies, however little of it is left, or was there before" (
  bearing: Bearing,
  cells: Stub,
  along: Along,
) {
  ridge = along_arms(hub, (bearing, bearing + 180), 35)
  part = along_arms(hub + heading(bearing) * F64(along), (bearing, bearing + 180), cells)
  for moved in [distance_moved(part, ridge), distance_moved(ridge, part)] {
    expect moved is some(distance) and distance < 0.001
  }
}
