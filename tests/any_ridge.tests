// Checks that each ridge has one crest, along its top, however the ridges lie and bend.

import dunes { Bearing, Point }
import ./ridges { distance, distance_to_line, first_crests, ridges_along }

// How many degrees a ridge turns in each cell. At the most, its radius is under 10 cells.
type Bend = Int where -6 <= it <= 6
type Length = Int where 8 <= it <= 28
type Tenths = Int where 0 <= it <= 9

// Its halves bend separately, so it may be straight, an arc, a hook or an S.
data Ridge { bearing: Bearing, bends: (Bend, Bend), length: Length, east: Tenths, south: Tenths }

fn Ridge.top(self, near: F64) -> List<Point> {
  center = Point { x: near + F64(@east) / 10.0, y: near + F64(@south) / 10.0 }
  arm(center, @bearing + 180, @bends.0, @length / 2).reversed()
    + [center]
    + arm(center, @bearing, @bends.1, @length - @length / 2)
}

fn arm(from: Point, bearing: Int, bend: Int, length: Int) -> List<Point> {
  var points = List<Point>(), point = from
  for at in 0..length {
    angle = F64(bearing + bend * at).to_radians()
    point = Point { x: point.x + angle.sin(), y: point.y - angle.cos() }
    points.push(point)
  }

  points
}

fn length_of(line: [Point]) -> F64 {
  var total = 0.0
  for at in 1..line.size { total += distance(line[at - 1], line[at]) }
  total
}

fn is_past_an_end(point: Point, top: [Point]) -> Bool {
  [top[0], top[top.size - 1]].any(
    end => distance(point, end) <= distance_to_line(point, top) + 0.01
  )
}

// A crest may run on down each end of its ridge.
fn expect_one_crest_each(tops: [List<Point>]) {
  crests = first_crests(ridges_along(tops))
  expect crests.size == tops.size
  for top in tops {
    [crest] = crests.filter(crest => distance_to_line(top[top.size / 2], crest.points) <= 1.0)
      else panic("one crest passes the ridge's middle")
    expect top[1..top.size - 1].all(point => distance_to_line(point, crest.points) <= 1.0)
    expect crest.points.all(point => distance_to_line(point, top) <= 8.0) and not crest.is_loop

    beside = crest.points.filter(point => not is_past_an_end(point, top))
    expect beside.all(point => distance_to_line(point, top) <= 1.0)
    expect length_of(beside) <= 1.1 * length_of(top)
  }
}

test "two ridges have a crest each, whichever ways they run and bend" (one: Ridge, other: Ridge) {
  set_time_limit(120s)
  expect_one_crest_each([one.top(17.0), other.top(46.0)])
}
