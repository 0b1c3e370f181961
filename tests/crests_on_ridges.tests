// Checks that each ridge has one crest, along its top, however the ridges lie and bend.

import dunes { Bearing, Desert, Point, Terrain }
import math { tau }
import random
import ./helpers/maps { calm, sheet }
import ./helpers/ridges { distance, distance_to_line, first_crests, middle, ridged, ridges_along }

// How many degrees a ridge turns in each cell. At the most, its radius is under 10 cells.
type Bend = Int where -6 <= it <= 6
type Length = Int where 8 <= it <= 28
type Tenths = Int where 0 <= it <= 9

// Its halves bend separately, so it may be straight, an arc, a hook or an S.
data Ridge { bearing: Bearing, bends: (Bend, Bend), length: Length, east: Tenths, south: Tenths }

fn Ridge.top(self, near: F64) -> List<Point> {
  start = Point { x: near + F64(@east) / 10.0, y: near + F64(@south) / 10.0 }
  arm(start, @bearing + 180, @bends.0, @length / 2).reversed()
    + [start]
    + arm(start, @bearing, @bends.1, @length - @length / 2)
}

fn arm(from: Point, bearing: Int, bend: Int, length: Int) -> List<Point> {
  var points = List<Point>(), point = from
  for at in 0..length {
    angle = F64(bearing + bend * at).to_radians()
    point = Point { x: point.x + angle.sin(), y: point.y - angle.cos() }
    points.push(point)
  }

  points
}

fn length_of(line: [Point]) -> F64 {
  var total = 0.0
  for at in 1..line.size { total += distance(line[at - 1], line[at]) }
  total
}

fn is_past_an_end(point: Point, top: [Point]) -> Bool {
  [top[0], top[top.size - 1]].any(
    end => distance(point, end) <= distance_to_line(point, top) + 0.01
  )
}

// A crest may run on down each end of its ridge.
fn expect_one_crest_each(tops: [List<Point>]) {
  crests = first_crests(ridges_along(tops))
  expect crests.size == tops.size
  for top in tops {
    [crest] = crests.filter(crest => distance_to_line(top[top.size / 2], crest.points) <= 1.0)
      else panic("one crest passes the ridge's middle")
    expect top[1..top.size - 1].all(point => distance_to_line(point, crest.points) <= 1.0)
    expect crest.points.all(point => distance_to_line(point, top) <= 8.0) and not crest.is_loop

    beside = crest.points.filter(point => not is_past_an_end(point, top))
    expect beside.all(point => distance_to_line(point, top) <= 1.0)
    expect length_of(beside) <= 1.1 * length_of(top)
  }
}

test "two ridges have a crest each, whichever ways they run and bend" (one: Ridge, other: Ridge) {
  set_time_limit(120s)
  (first, second) = (one.top(17.0), other.top(46.0))

  // Any nearer, and their sand would join into one ridge with a saddle.
  if first.all(point => distance_to_line(point, second) >= 16.0) {
    expect_one_crest_each([first, second])
  }
}

test "a crest doesn't run down its ridge's end and up the next one" {
  one = Ridge { bearing: 112, bends: (0, 2), length: 25, east: 0, south: 0 }
  other = Ridge { bearing: 121, bends: (0, 0), length: 26, east: 0, south: 0 }
  expect_one_crest_each([one.top(17.0), other.top(46.0)])
}

test "a crest that starts at its ridge's round end keeps to the top" {
  ridge = Ridge { bearing: 2, bends: (2, 0), length: 28, east: 5, south: 1 }
  expect_one_crest_each([ridge.top(46.0)])
}

const center = Point { x: 32.5, y: 32.5 }

fn straight(bearing: Int, half: Int) -> List<Point> {
  arm(center, bearing + 180, 0, half).reversed() + [center] + arm(center, bearing, 0, half)
}

table Profile | depth: Int | slope: F64 | flat: F64 {
  low         | 3          | 1.0        | 0.0
  tall        | 20         | 1.5        | 0.0
  gentle      | 5          | 0.25       | 0.0
  mesa        | 6          | 1.0        | 5.0
}

test "a ridge has one crest, whatever its profile" (bearing: Bearing, profile: Profile) {
  set_time_limit(120s)
  top = straight(bearing, 15)
  sand = List.filled_by(64 * 64, cell => {
    away = distance_to_line(middle(cell % 64, cell / 64), [top[0], top[30]])
    profile.depth - ((away - profile.flat) * profile.slope).to_int_clamped(0, profile.depth)
  })

  [crest] =
    first_crests(Terrain { width: 64, height: 64, sand, edges: :open }) else panic("one crest")
  expect top[1..30].all(point => distance_to_line(point, crest.points) <= 1.5)
  beside = crest.points.filter(point => not is_past_an_end(point, top))
  expect length_of(beside) <= 1.1 * length_of(top)
}

test "a half circle is one crest, and the same one in either calm" {
  (west, north, east) = (middle(12, 44), middle(32, 24), middle(52, 44))
  terrain = ridged(point => {
    if point.y > 44.5 { return min(distance(point, west), distance(point, east)) }
    (distance(point, middle(32, 44)) - 20.0).abs()
  })

  var one = Desert.new(terrain, [calm(90)], random.new(1))
  var other = Desert.new(terrain, [calm(0)], random.new(1))
  [crest] = one.report().crests else panic("one crest")
  expect [west, north, east].all(point => distance_to_line(point, crest.points) <= 1.5)
  expect other.report().crests == [crest]
}

test "a ring is one loop" {
  radius = F64(each(7..=22))
  [crest] =
    first_crests(ridged(point => (distance(point, center) - radius).abs())) else panic("one crest")
  expect crest.is_loop
    and crest.points.all(point => (distance(point, center) - radius).abs() <= 1.0)
  expect (length_of(crest.points + [crest.points[0]]) / (tau * radius) - 1.0).abs() < 0.1
}

type Angle = Int where 60 <= it <= 90

fn expect_one_way_through(bearing: Int, angle: Int, is_crossing: Bool) {
  var turns: List<Int> = [0, angle, 180]
  if is_crossing { turns.push(180 + angle) }
  arms = turns.map(turn => arm(center, bearing + turn, 0, 22))
  crests = first_crests(ridges_along(arms.map(top => [center] + [top[21]])))

  for top in arms {
    expect crests.count(crest => distance_to_line(top[14], crest.points) <= 3.0) == 1
    expect crests.any(
      crest => top[9..21].all(point => distance_to_line(point, crest.points) <= 1.0)
    )
  }

  // If the first crest starts on the junction and ends there both ways, every arm has its own.
  if crests[0].points.all(point => distance(point, center) <= 3.0) {
    expect crests.size == arms.size + 1
  } else {
    expect arms.size - 1 <= crests.size <= arms.size
  }

  for index, crest in crests {
    for other in crests[..index] {
      expect crest.points.all(point => distance_to_line(point, other.points) >= 0.75)
    }
  }
}

test "at a fork or a crossing, each arm has a crest, and only one runs through" (
  bearing: Bearing,
  angle: Angle,
  is_crossing: Bool,
) {
  set_time_limit(120s)
  expect_one_way_through(bearing, angle, is_crossing)
}

test "a crest keeps clear of another that has swerved at a fork" {
  expect_one_way_through(29, 67, false)
}

test "each arm has a crest when the first one never leaves the junction" {
  expect_one_way_through(each(30, 69, 120, 210, 249, 300), 81, true)
}

test "where ridges cross, the higher one's crest runs through" (bearing: Bearing, angle: Angle) {
  set_time_limit(120s)
  (high, low) = (straight(bearing, 22), straight(bearing + angle, 22))
  crests = first_crests(ridged(point => {
    min(
      distance_to_line(point, [high[0], high[44]]),
      distance_to_line(point, [low[0], low[44]]) + 3.0,
    )
  }))

  expect crests.size == 3
  expect crests.any(crest => high[1..44].all(point => distance_to_line(point, crest.points) <= 1.0))
}

type Height = Int where 2 <= it <= 12
type Turn = Int where -40 <= it <= 40

// Returns the sand of a straight ridge on 64 by 64 cells, whose sides slope by a slab a cell.
fn sand_along(from: Point, to: Point, height: Int) -> List<Int> {
  List.filled_by(64 * 64, cell => {
    height - distance_to_line(middle(cell % 64, cell / 64), [from, to]).to_int_clamped(0, height)
  })
}

fn expect_no_shared_crest(one: [Int], other: [Int]) {
  sand = List.filled_by(64 * 64, cell => one[cell] + other[cell])
  for crest in first_crests(Terrain { width: 64, height: 64, sand, edges: :open }) {
    cells =
      crest.points.map(point => point.y.to_int_clamped(0, 63) * 64 + point.x.to_int_clamped(0, 63))
    expect cells.all(cell => one[cell] == 0) or cells.all(cell => other[cell] == 0)
  }
}

test "ridges that end a cell or two apart don't share a crest" (
  bearing: Bearing,
  turn: Turn,
  heights: (Height, Height),
) {
  set_time_limit(120s)
  behind = arm(center, bearing + 180, 0, heights.0 + 8)
  one = sand_along(behind[heights.0 - 1], behind[heights.0 + 7], heights.0)

  // The other is moved away until its sand no longer touches.
  ahead = arm(center, bearing + turn, 0, 30)
  for near in heights.1 - 1..20 {
    other = sand_along(ahead[near], ahead[near + 8], heights.1)
    is_touching = List.filled_by(64 * 62 - 2, at => at + 65).any(cell => {
      other[cell] > 0 and [-65, -64, -63, -1, 0, 1, 63, 64, 65].any(side => one[cell + side] > 0)
    })

    if not is_touching { return expect_no_shared_crest(one, other) }
  }
}

test "a crest doesn't curl round its ridge's end and over a gap to a higher one" {
  expect_no_shared_crest(
    sand_along(Point { x: 24.45, y: 29.06 }, Point { x: 16.98, y: 26.19 }, 9),
    sand_along(Point { x: 38.84, y: 32.7 }, Point { x: 49.74, y: 39.78 }, 5),
  )
}

test "a crest doesn't lean into the side arm of a fork that it's passing" {
  expect_one_way_through(22, 60, false)
  expect_one_way_through(285, 65, false)
}

type Gap = Int where 3 <= it <= 6

// A ridge tapers to the center, and a streak that's one slab deep leads on to a patch.
fn crests_with_patch(bearing: Int, gap: Int, depth: Int) -> List<dunes.Crest> {
  horn = arm(center, bearing + 180, 0, 22)
  trail = arm(center, bearing, 0, gap + 9)
  sand = List.filled_by(64 * 64, cell => {
    point = middle(cell % 64, cell / 64)
    top = min(2.0 + distance(point, center) / 3.0, 8.0)
    away = distance_to_line(point, [center, horn[21]])
    tapered = if away < 2.0 + top { (top - max(away - 2.0, 0.0)).to_int_clamped(0, 8) } else { 0 }
    if distance_to_line(point, [trail[gap + 2], trail[gap + 8]]) < 2.0 { return depth }
    max(tapered, if distance_to_line(point, [center, trail[gap + 8]]) < 2.0 { 1 } else { 0 })
  })

  first_crests(Terrain { width: 64, height: 64, sand, edges: :open })
}

test "a thin patch beyond a horn is part of its crest, and a deep one isn't" (
  bearing: Bearing,
  gap: Gap,
) {
  set_time_limit(120s)
  expect crests_with_patch(bearing, gap, 2).size == 1
  expect crests_with_patch(bearing, gap + 3, 5).size == 2
}

test "a ridge of rock under an even layer of sand has a crest" {
  bedrock = List.filled_by(64 * 64, cell => max(6 - (cell % 64 - 32).abs(), 0))
  [crest] = first_crests(Terrain { ..sheet(64, 64, 2, :open), bedrock }) else panic("one crest")
  expect crest.points.size == 64 and crest.points.all(point => point.x == 32.5)
}

test "a ridge of sand across rock that's as steep as its sides has no crest" {
  bedrock = List.filled_by(64 * 64, cell => cell % 64)
  sand = List.filled_by(64 * 64, cell => max(12 - (cell % 64 - 32).abs(), 0))
  expect first_crests(Terrain { width: 64, height: 64, sand, bedrock, edges: :open }) == []
}
