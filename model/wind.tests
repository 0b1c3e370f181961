expect Heading.new(0) == Heading { east: 0, south: -65536 }
expect Heading.new(90) == Heading { east: 65536, south: 0 }
expect Heading.new(225) == Heading { east: -46341, south: 46341 }

test "every heading is a cell long, to the nearest part" {
  for toward in 0..360 {
    Heading { east, south } = Heading.new(toward)
    expect (F64(east).hypot(F64(south)) - F64(parts_per_cell)).abs() < 1.0
  }
}

test "each wind blows for its steps, and then the schedule starts again" {
  var schedule = Schedule.new([Wind { toward: 90, steps: 2 }, Wind { toward: 180 }])
  for toward in [90, 90, 180, 90, 90, 180, 90] {
    expect schedule.current().toward == toward
    schedule.advance()
  }
}
