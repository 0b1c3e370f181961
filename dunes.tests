import random
import ./tests/helpers/maps { area, eastward, lone_ridge, north_south, sheet }

test "a new desert has slumped" {
  terrain = Terrain { width: 3, height: 1, sand: [6, 0, 0], bedrock: [1, 1, 1], edges: :open }
  desert = Desert.new(terrain, eastward, random.new(1))
  expect desert.sand() == [4, 2, 0] and desert.heights() == [5, 3, 1]
}

test "a layer of the wrong size or with a bad number is refused" {
  good = Terrain { width: 2, height: 1, sand: [1, 1] }
  rng = random.new(1)
  expect Desert.new(Terrain { ..good, sand: [] }, eastward, rng) fails :wrong_size(:sand)
  expect Desert.new(Terrain { ..good, bedrock: [0] }, eastward, rng) fails :wrong_size(:bedrock)
  expect Desert.new(Terrain { ..good, sand: [1, -1] }, eastward, rng) fails :out_of_range(:sand, 1)
  expect Desert.new(Terrain { ..good, bedrock: [1 << 31, 0] }, eastward, rng) fails :out_of_range(
    :bedrock,
    0,
  )
}

test "a schedule needs a wind" {
  expect Desert.new(Terrain { width: 1, height: 1, sand: [1] }, [], random.new(1)) fails :no_wind
}

fn refusal(terrain: Terrain, winds: [Wind] = eastward) -> Text? {
  _ = Desert.new(terrain, winds, random.new(1)) catch e { return "{e}" }
  none
}

test "each refusal says what was wrong" {
  (good, rng) = (sheet(2, 1, 1), random.new(1))
  expect refusal(good, []) == "the schedule has no wind in it"
  expect refusal(Terrain { ..good, bedrock: [0] })
    == "the bedrock layer doesn't have one number for each cell"
  expect refusal(Terrain { ..good, plant_cover: [100, 101] })
    == "cell 1 of the plant_cover layer is out of range"

  Rectangle { from, to } = area(0, 0, 2, 0)
  expect refusal(Terrain { ..good, fences: [Fence { from, to, height: 1 }] })
    == "fence 0 has an end that's off the map"

  var desert = Desert.new(good, eastward, rng), messages = List<Text>()
  _ = desert.clear_sand(area(0, 0, 2, 0)) catch e { messages.push("{e}") }
  desert.take_down_fence(3) catch e { messages.push("{e}") }
  expect messages
    == ["the rectangle has a corner that's off the map", "no standing fence has the number 3"]
}

test "rock and sand both give shelter" {
  terrain = Terrain { width: 6, height: 1, sand: [0, 0, 0, 2, 0, 0], bedrock: [1, 0, 0, 0, 0, 0] }
  desert = Desert.new(terrain, eastward, random.new(1))
  expect desert.shelter() == [false, true, false, false, true, true]
}

test "shelter turns with the wind" {
  terrain = Terrain { width: 3, height: 1, sand: [0, 0, 0], bedrock: [0, 1, 0] }
  var desert =
    Desert.new(terrain, [Wind { toward: 90, steps: 2 }, Wind { toward: 270 }], random.new(1))
  desert.step()
  expect desert.shelter() == [false, false, true]
  desert.step()
  expect desert.shelter() == [true, false, false] and desert.steps == 2
}

test "a steady wind clears an open map, apart from the lee of a rock" {
  terrain = Terrain {
    width: 8,
    height: 1,
    sand: [1, 1, 0, 1, 1, 1, 1, 1],
    bedrock: [0, 0, 2, 0, 0, 0, 0, 0],
    edges: :open,
  }

  var desert = Desert.new(terrain, [Wind { toward: 90, hop: 1 }], random.new(1))
  desert.run(200)

  // The rock's shadow is 1.2 and 0.4 slabs high on the next two cells, which covers one slab.
  expect desert.sand() == [0, 0, 0, 1, 0, 0, 0, 0]
  expect desert.supplied() == 7 and desert.blown_away() == 6
}

test "plant cover is a percentage for each cell" {
  good = Terrain { width: 2, height: 1, sand: [1, 1] }
  rng = random.new(1)
  expect Desert.new(Terrain { ..good, plant_cover: [0] }, eastward, rng) fails :wrong_size(
    :plant_cover
  )
  expect Desert.new(Terrain { ..good, plant_cover: [100, 101] }, eastward, rng) fails :out_of_range(
    :plant_cover,
    1,
  )
}

test "a bush gathers the sand that blows into it" {
  terrain = Terrain {
    width: 5,
    height: 1,
    sand: [1, 1, 0, 0, 1],
    plant_cover: [0, 0, 100, 0, 0],
    edges: :open,
  }

  var desert = Desert.new(terrain, [Wind { toward: 90, hop: 1 }], random.new(1))
  desert.run(200)
  expect desert.sand() == [0, 0, 2, 0, 0]
}

test "a fence has to be on the map" {
  fences = [north_south(0, 0, 0, 2), north_south(0, 0, 1, 2)]
  terrain = Terrain { width: 2, height: 1, sand: [1, 1], fences }
  expect Desert.new(terrain, eastward, random.new(1)) fails :fence_off_map(1)
}

test "the sand that fences have trapped is what's left when the supply stops" {
  fences = [north_south(10, 0, 7, 3), north_south(25, 0, 7, 5)]
  terrain = Terrain { width: 40, height: 8, sand: List.filled(320, 0), fences, edges: :open }
  schedule = [Wind { toward: 90, steps: 300, supply: 5 }, Wind { toward: 90, steps: 500 }]
  var desert = Desert.new(terrain, schedule, random.new(1))
  expect desert.trapped() == [0, 0]

  // Both drifts fill. The taller loses its top, which slumps back through the fence.
  desert.run(800)
  expect desert.trapped() == [8 * (2 + 2 + 1), 8 * (2 + 4 + 3 + 2 + 1)]
  expect desert.sand().sum() == desert.trapped().sum() and desert.supplied() == 1500
}

test "a calm gives a fence no lee" {
  terrain = Terrain {
    width: 9,
    height: 1,
    sand: List.filled(9, 3),
    fences: [north_south(4, 0, 0, 3)],
  }

  var desert = Desert.new(
    terrain,
    [Wind { toward: 90, steps: 99 }, Wind { toward: 270, strength: 0 }],
    random.new(1),
  )
  expect desert.fences.trapped([99; 9]) == [2 + 2 + 1]
}

test "the random numbers that are given decide the run" {
  expect lone_ridge(1).sand() == lone_ridge(1).sand()
  expect lone_ridge(1).sand() != lone_ridge(2).sand()
}
