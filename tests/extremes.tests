// Tries the ends of the ranges. The proofs cover calls that return, so this looks for a
// valid input that makes one panic.

import dunes { Cell, Desert, Edges, Fence, Rectangle, Settings, Survey, Terrain, Wind }
import random { Rng }
import ./helpers/maps { any_cell }

type Tiny = Int where 1 <= it <= 4

const most = (1 << 31) - 1

fn one_of(edit rng: Rng, choices: [Int]) -> Int { choices[rng.below(choices.size)] }

fn extreme_terrain(width: Int, height: Int, edges: Edges, edit rng: Rng) -> Terrain {
  var terrain = Terrain { width, height, sand: [], edges }
  for _ in 0..width * height {
    terrain.sand.push(one_of(edit rng, [0, 1, most]))
    terrain.bedrock.push(one_of(edit rng, [-most - 1, 0, most]))
    terrain.plant_cover.push(one_of(edit rng, [0, 0, 100]))
  }

  for _ in 0..rng.below(3) {
    terrain.fences.push(Fence {
      from: any_cell(width, height, edit rng),
      to: any_cell(width, height, edit rng),
      height: one_of(edit rng, [1, most]),
    })
  }

  terrain
}

test "the ends of every range can be run and reported" (
  width: Tiny,
  height: Tiny,
  edges: Edges,
  seed: u32,
) {
  var rng = random.new(seed), winds = List<Wind>()
  for _ in 0..2 {
    winds.push(Wind {
      toward: one_of(edit rng, [0, 1, 45, 90, 224, 359]),
      steps: one_of(edit rng, [1, Int.max_value()]),
      strength: one_of(edit rng, [0, 100]),
      hop: one_of(edit rng, [1, 1 << 24]),
      supply: one_of(edit rng, [0, 5]),
    })
  }

  settings = Settings {
    slope_limit: one_of(edit rng, [1, 1 << 30]),
    shadow_slope: one_of(edit rng, [1, 1 << 40]),
    landing_on_sand: one_of(edit rng, [1, 100]),
    landing_on_rock: one_of(edit rng, [1, 100]),
  }

  terrain = extreme_terrain(width, height, edges, edit rng)
  var desert = Desert.new(terrain, winds, rng, settings)
  (is_changed, is_cleared) = each((false, false), (true, false), (true, true))
  for round in 0..3 {
    report = desert.report(Survey {
      min_relief: if rng.chance(0.7) { 0.01 } else { 1e12 },
      min_length: one_of(edit rng, [1, 1 << 24]),
      smoothing: one_of(edit rng, [0, 3, 30]),
      max_shift: one_of(edit rng, [1, 1 << 24]),
    })

    for crest in report.crests {
      expect crest.points.all(at => 0.0 <= at.x < F64(width) and 0.0 <= at.y < F64(height))
      expect (crest.migration?.distance() else 0.0).is_finite()
    }

    desert.step()
    if not is_changed { continue }

    (from, to) = (Cell { x: width - 1, y: 0 }, Cell { x: rng.below(width), y: height - 1 })
    _ = desert.put_up_fence(Fence { from, to, height: one_of(edit rng, [1, most]) })
    desert.tip_sand(Rectangle { from, to }, one_of(edit rng, [1, 10_000]))
    desert.set_plant_cover(Rectangle { from, to }, one_of(edit rng, [0, 100]))
    desert.replace_schedule([Wind { ..winds[round % 2], toward: rng.below(360) }])
    desert.take_down_fence(round)
    if is_cleared { _ = desert.clear_sand(Rectangle { from, to }) }
  }
}
