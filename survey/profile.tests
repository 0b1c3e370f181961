fn line(cells: Size) -> Span { Span { cells, wraps: false } }
fn ring(cells: Size) -> Span { Span { cells, wraps: true } }

fn Span.centers(self, heights: [F64], relief: F64) -> List<F64> {
  @peaks(heights, relief).map(peak => peak.center).sorted_by(center => center)
}

expect line(10).gap(9.0, 1.0) == -8.0
expect ring(10).gap(9.0, 1.0) == 2.0
expect ring(10).wrapped(-0.5) == 9.5
expect ring(10).wrapped(-1e-20) == 0.0

test "a peak needs enough of a fall on both sides" {
  expect line(3).centers([0.0, 2.0, 0.0], 2.0) == [1.5]
  expect line(3).centers([0.0, 2.0, 0.5], 2.0) == []
  expect line(3).centers([0.5, 2.0, 0.0], 2.0) == []
  expect line(3).centers([1.0, 1.0, 1.0], 2.0) == []
}

test "a flat top or a shallow dip makes one peak, in the middle" {
  expect line(4).centers([0.0, 3.0, 3.0, 0.0], 2.0) == [2.0]
  expect line(5).centers([0.0, 3.0, 2.5, 3.0, 0.0], 2.0) == [2.5]
  expect line(5).centers([0.0, 3.0, 1.0, 3.0, 0.0], 2.0) == [1.5, 3.5]
}

test "a peak at the edge is only found on a ring" {
  heights = [4.0, 0.0, 3.0, 0.0, 4.0]
  expect line(5).centers(heights, 2.0) == [2.5]
  expect ring(5).centers(heights, 2.0) == [0.0, 2.5]
}

test "positions are paired with their nearest, once, and within reach" {
  expect line(30).pairs([1.0, 3.0, 20.0], [2.5, 24.0], 3.0) == [(1, 0)]
  expect line(30).pairs([1.0, 15.0], [16.0, 29.0], 3.0) == [(1, 0)]
  expect ring(30).pairs([1.0, 15.0], [16.0, 29.0], 3.0) == [(0, 1), (1, 0)]
  expect ring(30).pairs([1.0], [], 3.0) == []
}
