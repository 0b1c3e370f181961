import random

const eastward: List<Wind> = [Wind { toward: 90 }]

test "a new desert has slumped" {
  terrain = Terrain { width: 3, height: 1, sand: [6, 0, 0], bedrock: [1, 1, 1], edges: :open }
  desert = Desert.new(terrain, eastward, random.new(1))
  expect desert.sand() == [4, 2, 0] and desert.heights() == [5, 3, 1]
}

test "a layer of the wrong size or with a bad number is refused" {
  good = Terrain { width: 2, height: 1, sand: [1, 1] }
  rng = random.new(1)
  expect Desert.new(Terrain { ..good, sand: [] }, eastward, rng) fails :wrong_size(:sand)
  expect Desert.new(Terrain { ..good, bedrock: [0] }, eastward, rng) fails :wrong_size(:bedrock)
  expect Desert.new(Terrain { ..good, sand: [1, -1] }, eastward, rng) fails :out_of_range(:sand, 1)
  expect Desert.new(Terrain { ..good, bedrock: [1 << 31, 0] }, eastward, rng) fails :out_of_range(
    :bedrock,
    0,
  )
}

test "a schedule needs a wind" {
  expect Desert.new(Terrain { width: 1, height: 1, sand: [1] }, [], random.new(1)) fails :no_wind
}

test "rock and sand both give shelter" {
  terrain = Terrain { width: 6, height: 1, sand: [0, 0, 0, 2, 0, 0], bedrock: [1, 0, 0, 0, 0, 0] }
  desert = Desert.new(terrain, eastward, random.new(1))
  expect desert.shelter() == [false, true, false, false, true, true]
}

test "shelter turns with the wind" {
  terrain = Terrain { width: 3, height: 1, sand: [0, 0, 0], bedrock: [0, 1, 0] }
  var desert =
    Desert.new(terrain, [Wind { toward: 90, steps: 2 }, Wind { toward: 270 }], random.new(1))
  desert.step()
  expect desert.shelter() == [false, false, true]
  desert.step()
  expect desert.shelter() == [true, false, false] and desert.steps == 2
}

test "a steady wind clears an open map, apart from the lee of a rock" {
  terrain = Terrain {
    width: 8,
    height: 1,
    sand: [1, 1, 0, 1, 1, 1, 1, 1],
    bedrock: [0, 0, 2, 0, 0, 0, 0, 0],
    edges: :open,
  }

  var desert = Desert.new(terrain, [Wind { toward: 90, hop: 1 }], random.new(1))
  desert.run(200)

  // The rock's shadow is 1.2 and 0.4 slabs high on the next two cells, which covers one slab.
  expect desert.sand() == [0, 0, 0, 1, 0, 0, 0, 0]
  expect desert.supplied() == 7 and desert.blown_away() == 6
}

test "plant cover is a percentage for each cell" {
  good = Terrain { width: 2, height: 1, sand: [1, 1] }
  rng = random.new(1)
  expect Desert.new(Terrain { ..good, plant_cover: [0] }, eastward, rng) fails :wrong_size(
    :plant_cover
  )
  expect Desert.new(Terrain { ..good, plant_cover: [100, 101] }, eastward, rng) fails :out_of_range(
    :plant_cover,
    1,
  )
}

test "a bush gathers the sand that blows into it" {
  terrain = Terrain {
    width: 5,
    height: 1,
    sand: [1, 1, 0, 0, 1],
    plant_cover: [0, 0, 100, 0, 0],
    edges: :open,
  }

  var desert = Desert.new(terrain, [Wind { toward: 90, hop: 1 }], random.new(1))
  desert.run(200)
  expect desert.sand() == [0, 0, 2, 0, 0]
}
