import dunes { Point }

test "a crest's outline breaks at a wrapping edge" {
  points: List<Point> = [
    Point { x: 8.5, y: 0.5 },
    Point { x: 9.5, y: 1.5 },
    Point { x: 0.5, y: 2.5 },
  ]
  expect outline([Crest { id: 1, points, is_loop: false, migration: none }])
    == "M8.5 0.5L9.5 1.5M0.5 2.5"
}
