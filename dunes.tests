import random

test "a new desert has slumped" {
  terrain = Terrain { width: 3, height: 1, sand: [6, 0, 0], bedrock: [1, 1, 1], edges: :open }
  desert = Desert.new(terrain, random.new(1))
  expect desert.sand() == [4, 2, 0] and desert.heights() == [5, 3, 1]
}

test "a layer of the wrong size or with a bad number is refused" {
  good = Terrain { width: 2, height: 1, sand: [1, 1] }
  rng = random.new(1)
  expect Desert.new(Terrain { ..good, sand: [] }, rng) fails :wrong_size(:sand)
  expect Desert.new(Terrain { ..good, bedrock: [0] }, rng) fails :wrong_size(:bedrock)
  expect Desert.new(Terrain { ..good, sand: [1, -1] }, rng) fails :out_of_range(:sand, 1)
  expect Desert.new(Terrain { ..good, bedrock: [1 << 31, 0] }, rng) fails :out_of_range(:bedrock, 0)
}
