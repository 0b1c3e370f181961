import ../model/ground { Ground }
import ./helpers { ridge, ridges, sand_field }
import ./transects { Point }

fn lines_of(ground: Ground, survey: Survey = Survey {}) -> List<Line> {
  trace_crests(ground.grid, ground.bedrock, ground.sand, survey)
}

test "a straight ridge has one crest, through the centers of its highest cells" {
  [line] = lines_of(sand_field(:open, (x, _) => ridge(x - 12))) else panic("one line")
  expect line.points == List.filled_by(40, y => Point { x: 12.5, y: F64(y) + 0.5 })
  expect not line.is_loop
}

test "a ridge from west to east is traced too" {
  [line] = lines_of(sand_field(:open, (_, y) => ridge(y - 12))) else panic("one line")
  expect line.points == List.filled_by(40, x => Point { x: F64(x) + 0.5, y: 12.5 })
}

test "ridges that go around a wrapping map are loops, even if they slant" {
  for slant in [0, 1, -1] {
    lines = lines_of(sand_field(:wrap, (x, y) => ridges(x + slant * y)))
    expect lines.map(line => (line.points.size, line.is_loop)) == [(40, true), (40, true)]
  }
}

test "a crest that crosses a wrapping edge is one line" {
  ground = sand_field(:wrap, (x, y) => if y < 8 or y >= 32 { ridge(x - 12) } else { 0 })
  [line] = lines_of(ground) else panic("one line")
  expect not line.is_loop and line.points[0].y > 30.0 and line.points.size >= 16
}

test "level sand, a low ridge and a short one have no crests" {
  expect lines_of(sand_field(:wrap, (_, _) => 5)) == []
  expect lines_of(sand_field(:wrap, (x, _) => ridges(x)), Survey { min_relief: 6.0 }) == []

  short = sand_field(:open, (x, y) => if 10 <= y < 15 and x == 12 { 2 } else { 0 })
  expect lines_of(short, Survey { smoothing: 0 }) == []
  expect lines_of(short, Survey { smoothing: 0, min_length: 5 }).size == 1
}

test "a ridge of rock has no crest, even under a dusting of sand" {
  grid = Grid { width: 40, height: 40, edges: :open }
  bedrock = List.filled_by(1600, cell => i32(ridge(cell % 40 - 12)))
  expect lines_of(Ground.new(grid, 2, bedrock, List.filled(1600, Size(1)))) == []
}

test "on a map of one row, a crest is one point" {
  grid = Grid { width: 20, height: 1, edges: :open }
  ground = Ground.new(grid, 2, List.filled(20, i32(0)), List.filled_by(20, x => Size(ridge(x - 9))))
  expect lines_of(ground) == [Line { points: [Point { x: 9.5, y: 0.5 }], is_loop: false }]
}

test "the least length is measured along the crest" {
  diagonal = sand_field(:open, (x, y) => if 10 <= y < 20 and x == y { 2 } else { 0 })
  expect lines_of(diagonal, Survey { smoothing: 0, min_length: 13 }).size == 1
  expect lines_of(diagonal, Survey { smoothing: 0, min_length: 16 }) == []
}

test "a crest that spans a narrow map is long enough, and has one point for each row" {
  grid = Grid { width: 20, height: each(1..=6), edges: each(:open, :wrap) }
  sand = List.filled_by(grid.size(), cell => Size(ridge(cell % 20 - 9)))
  [line] =
    trace_crests(grid, List.filled(grid.size(), i32(0)), sand, Survey {}) else panic("one line")
  expect line.points.sorted_by(point => point.y)
    == List.filled_by(grid.height, y => Point { x: 9.5, y: F64(y) + 0.5 })
  expect line.is_loop == (grid.edges is :wrap)
}

test "a ridge that runs down a hillside has a crest" {
  grid = Grid { width: 40, height: 40, edges: :open }
  bedrock = List.filled_by(1600, cell => i32(cell / 40))
  sand = List.filled_by(1600, cell => Size(ridge(cell % 40 - 12)))
  [line] = trace_crests(grid, bedrock, sand, Survey {}) else panic("one line")
  expect line.points == List.filled_by(40, y => Point { x: 12.5, y: F64(y) + 0.5 })
}

test "a crest ends where its ridge no longer stands out, or turns to rock" {
  grid = Grid { width: 40, height: 40, edges: :open }
  ridge_at = List.filled_by(1600, cell => ridge(cell % 40 - 12))
  is_buried = each(true, false)
  sand = List.filled_by(1600, cell => {
    Size(if cell < 800 { ridge_at[cell] } else if is_buried { max(ridge_at[cell], 4) } else { 0 })
  })

  bedrock = List.filled_by(1600, cell => i32(max(ridge_at[cell] - sand[cell], 0)))
  [line] = trace_crests(grid, bedrock, sand, Survey {}) else panic("one line")
  expect 18 <= line.points.size <= 22 and line.points.all(point => point.y < 22.0)
}

test "a ridge with a flat top keeps its crest when the least relief is lowered" {
  ground = sand_field(:open, (x, _) => max(ridge(x - 12), ridge(x - 13)))
  for survey in [Survey { min_relief: 0.1 }, Survey { min_relief: 0.5, smoothing: 0 }] {
    expect lines_of(ground, survey).map(line => line.points.size) == [40]
  }
}

type Top = Int where 1 <= it <= 6
type Steepness = Int where 1 <= it <= 8
type Passes = Int where 0 <= it <= 6

// It's 8 cells from the edge of its top to its foot, so any of these surveys should find it.
test "a ridge has a crest along its top, whatever the survey and however flat or steep it is" (
  top: Top,
  steepness: Steepness,
  smoothing: Passes,
  is_turned: Bool,
) {
  ground = sand_field(:open, (x, y) => {
    across = if is_turned { y } else { x }
    steepness * max(8 - max(max(16 - across, across - 15 - top), 0), 0)
  })

  for min_relief in [0.01, 0.1, 0.5, 1.0, 1.5, 3.0] {
    lines = lines_of(ground, Survey { min_relief, smoothing })
    expect lines.map(line => line.points.size) == [40]
    for point in lines[0].points {
      expect 16.0 <= (if is_turned { point.y } else { point.x }) <= 16.0 + F64(top)
    }
  }
}
