// Checks the numbers that README.md's two programs print.

import dunes { Desert, Terrain, Wind }
import random
import ./helpers/maps { area, bare, north_south, sheet }

test "the README's first program" {
  terrain = Terrain { ..sheet(120, 60, 3), fences: [north_south(60, 20, 40, 6)] }
  winds = [Wind { toward: 90, steps: 40 }, Wind { toward: 135, steps: 10 }]
  var desert = Desert.new(terrain, winds, random.new(7))
  desert.run(300)

  expect next_news(edit desert) == "step 310 holds 464"
  expect next_news(edit desert) == "step 320 holds 462, 1 by 2.5, 3 by 2.5, 2 by 2.2, 4 by 2.4"
  expect next_news(edit desert) == "step 330 holds 442, 1 by 2.5, 3 by 2.5, 2 by 2.3, 4 by 2.4"
}

// Returns what the fence holds after 10 more steps, and how far each matched crest has moved.
fn next_news(edit desert: Desert) -> Text {
  desert.run(10)
  report = desert.report()
  var news = "step {report.steps} holds {report.trapped[0]}"
  for crest in report.crests {
    moved = crest.migration else continue
    news.add(", {crest.id} by {moved.distance().to_fixed(1)}")
  }

  news
}

test "the README's fence on a drift" {
  var desert = Desert.new(bare(60, 20), [Wind { toward: 90, supply: 10 }], random.new(7))
  _ = desert.put_up_fence(north_south(20, 0, 19, 4))
  desert.run(300)
  _ = desert.put_up_fence(north_south(21, 0, 19, 4))
  desert.run(300)
  desert.set_plant_cover(area(18, 0, 30, 19), 100)
  desert.replace_schedule([Wind { toward: 270 }])
  desert.run(100)

  // The old fence's lee is full, with 3, 3, 2 and 1 slabs in each row.
  expect desert.trapped() == [20 * 9, 416]
}
