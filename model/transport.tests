import random
import ./grid { Edges }

// Returns bare ground on which the same share of slabs land everywhere.
fn even_grip(cells: Size, chance: LandingChance) -> Grip {
  Grip { sand: chance, rock: chance, cover: List.filled(cells, Cover(0)) }
}

fn level(width: Int, height: Int, edges: Edges, take sand: List<Size>) -> Ground {
  Ground.new(Grid { width, height, edges }, 2, List.filled(width * height, i32(0)), sand)
}

// Returns a strip after one step of a wind that lifts every slab that it can.
fn blown(edges: Edges, take sand: List<Size>, shelter: [Bool], chance: LandingChance) -> Ground {
  var ground = level(sand.size, 1, edges, sand), rng = random.new(1)
  blow(
    edit ground,
    Wind { toward: 90, hop: 2, strength: 100 },
    shelter,
    even_grip(shelter.size, chance),
    edit rng,
  )
  ground
}

test "each exposed cell loses one slab, which goes a hop downwind" {
  expect blown(:wrap, [2, 0, 0, 1], [false; 4], 100).sand == [1, 1, 1, 0]
}

test "a slab that crosses an open edge is counted as blown away" {
  ground = blown(:open, [2, 0, 0, 1], [false; 4], 100)
  expect ground.sand == [1, 0, 1, 0] and ground.blown_away == 1
}

test "shelter keeps its own slabs, and every slab that comes down in it" {
  ground = blown(:open, [1, 0, 1, 0], [false, false, true, false], 1)
  expect ground.sand == [0, 0, 2, 0]
}

// Blows the west column of a map with 10,000 rows, and returns how many slabs each column gains.
fn gains(depth_downwind: Size, wind: Wind, plants: [Cover; 4] = [0; 4]) -> List<Int> {
  sand: List<Size> = List.filled_by(40_000, cell => if cell % 4 == 0 { 1 } else { depth_downwind })
  var ground = level(4, 10_000, :open, sand), rng = random.new(2)
  grip = Grip { sand: 60, rock: 40, cover: List.filled_by(40_000, cell => plants[cell % 4]) }
  blow(edit ground, wind, List.filled(40_000, false), grip, edit rng)

  var columns = List.filled(4, 0)
  for cell, depth in ground.sand { columns[cell % 4] += depth - sand[cell] }
  columns
}

fn is_near(count: Int, expected: Int) -> Bool { (count - expected).abs() < 200 }

test "on rock, 40% of the slabs land at each hop" {
  columns = gains(0, Wind { toward: 90, hop: 1, strength: 100 })
  expect columns[0] == -10_000
  expect is_near(columns[1], 4000) and is_near(columns[2], 2400) and is_near(columns[3], 1440)
}

test "on sand, 60% land" {
  // The second column also loses 10,000 of its own.
  expect is_near(gains(1, Wind { toward: 90, hop: 1, strength: 100 })[1], 6000 - 10_000)
}

test "a wind's strength is the share of exposed cells that lose a slab" {
  expect is_near(gains(0, Wind { toward: 90, strength: 25 })[0], -2500)
  expect gains(0, Wind { toward: 90, strength: 0 }) == [0, 0, 0, 0]
}

test "plants hold their share of the slabs, and catch their share" {
  wind = Wind { toward: 90, hop: 1, strength: 100 }
  expect gains(0, wind, [100, 0, 0, 0]) == [0, 0, 0, 0]
  expect is_near(gains(0, wind, [75, 0, 0, 0])[0], -2500)
  expect gains(0, wind, [0, 100, 0, 0]) == [-10_000, 10_000, 0, 0]
  expect is_near(gains(0, wind, [0, 50, 0, 0])[1], 7000)
}

test "hops average the wind's bearing and length" {
  grid = Grid { width: 21, height: 21, edges: :open }
  var rng = random.new(3), east = 0, south = 0
  for _ in 0..4000 {
    var ground = level(21, 21, :open, List.filled_by(grid.size(), cell => Size(Int(cell == 220))))
    wind = Wind { toward: 300, hop: 5, strength: 100 }
    blow(edit ground, wind, List.filled(grid.size(), false), even_grip(grid.size(), 100), edit rng)
    cell = ground.sand.find(1) else panic("the slab has landed")
    east += cell % 21 - 10
    south += cell / 21 - 10
  }

  expect is_near(east, -17_321) and is_near(south, -10_000)
}

// Returns an empty map after a wind has brought in 6,000 slabs, which stay where they come down.
fn supplied(width: Int, height: Int, toward: Int, hop: Int) -> Ground {
  cells = width * height
  var ground = level(width, height, :open, List.filled(cells, Size(0))), rng = random.new(4)
  wind = Wind { toward, hop, supply: 6000 }
  blow(edit ground, wind, List.filled(cells, false), even_grip(cells, 100), edit rng)
  ground
}

test "new slabs come down evenly, within a hop of the upwind edge" {
  for (width, height, toward) in [(6, 1, 90), (6, 1, 270), (1, 6, 180), (1, 6, 0)] {
    ground = supplied(width, height, toward, 3)
    expect ground.supplied == 6000 and ground.blown_away == 0
    for cell, depth in ground.sand {
      is_upwind = (cell < 3) == (toward == 90 or toward == 180)
      expect if is_upwind { is_near(depth, 2000) } else { depth == 0 }
    }
  }
}

test "a slanting wind brings slabs over both upwind edges" {
  ground = supplied(200, 100, 135, 1)
  expect is_near(ground.sand[..200].sum(), 4000) and ground.sand.sum() + ground.blown_away == 6000
}

test "a new slab that hops right over the map is supplied and blown away" {
  ground = supplied(1, 1, 90, 3)
  expect ground.supplied == 6000 and is_near(ground.blown_away, 4000)
}
