// Checks the rules that must always hold, which are in NOTES.md, on small, rough, random worlds.

import random { Rng }
import ../dunes { Cell, Desert, Edges, Fence, Rectangle, Settings, Survey, Terrain, Wind }
import ../proved { Change }
import ./helpers/maps { any_area, any_cell, any_fence, calm }
import ./helpers/reports { expect_unchanged }

type Small = Int where 1 <= it <= 12

data World { width: Small, height: Small, edges: Edges, slope_limit: Small, seed: u32 }

fn World.terrain(self, edit rng: Rng) -> Terrain {
  var terrain = Terrain { width: @width, height: @height, sand: [], edges: @edges }
  for _ in 0..@width * @height {
    terrain.sand.push(rng.below(if rng.chance(0.1) { 60 } else { 4 }))
    terrain.bedrock.push(if rng.chance(0.2) { rng.between(-20, 20) } else { 0 })
    terrain.plant_cover.push(if rng.chance(0.3) { rng.between(0, 100) } else { 0 })
  }

  for _ in 0..rng.below(4) {
    terrain.fences.push(any_fence(@width, @height, 30, edit rng))
  }

  terrain
}

fn any_winds(edit rng: Rng) -> List<Wind> {
  var winds = List<Wind>()
  for _ in 0..=rng.below(3) {
    winds.push(Wind {
      toward: rng.below(360),
      steps: rng.between(1, 3),
      strength: rng.between(0, 100),
      hop: rng.between(1, 7),
      supply: rng.below(3) * rng.below(9),
    })
  }

  winds
}

fn World.build(self) -> (Terrain, Desert) {
  var rng = random.new(@seed)
  winds = any_winds(edit rng)
  settings = Settings {
    slope_limit: @slope_limit,
    shadow_slope: rng.between(1, 300),
    landing_on_sand: rng.between(1, 100),
    landing_on_rock: rng.between(1, 100),
  }

  terrain = @terrain(edit rng)
  (terrain, Desert.new(terrain, winds, rng, settings))
}

// Compares squares, to measure each slope as a drop over a true distance.
fn World.is_at_rest(self, desert: Desert) -> Bool {
  heights = desert.heights()
  for cell, depth in desert.sand() {
    for dy in -1..=1 {
      for dx in -1..=1 {
        (x, y) = (cell % @width + dx, cell / @width + dy)
        if @edges is :open and not (0 <= x < @width and 0 <= y < @height) { continue }
        drop = heights[cell] - heights[y.floor_mod(@height) * @width + x.floor_mod(@width)]
        is_steep = drop > 0 and drop * drop > @slope_limit * @slope_limit * (dx * dx + dy * dy)
        if depth > 0 and is_steep { return false }
      }
    }
  }

  true
}

test "every step keeps the sand, the bedrock and the slope limit" (world: World) {
  (terrain, start) = world.build()
  var desert = start, supplied = terrain.sand.sum()
  for _ in 0..8 {
    expect world.is_at_rest(desert)
    report = desert.report()
    above_rock =
      List.filled_by(report.heights.size, cell => report.heights[cell] - terrain.bedrock[cell])
    expect above_rock == desert.sand().map(depth => Int(depth))
    expect report.on_map == above_rock.sum() and report.on_map + report.blown_away == supplied
    expect report.supplied == supplied and (world.edges is :open or report.blown_away == 0)
    expect report.trapped.size == terrain.fences.size and report.trapped.sum() <= report.on_map

    supplied += desert.wind().supply
    desert.step()
  }
}

test "where nothing slumps, a sheltered cell never loses a slab" (world: World) {
  var rng = random.new(world.seed)
  winds = [Wind { toward: rng.below(360), strength: 100 }, Wind { toward: rng.below(360) }]
  terrain = world.terrain(edit rng)
  var desert = Desert.new(terrain, winds, rng, Settings { slope_limit: 1 << 30 })
  for _ in 0..8 {
    before = copy desert.sand()
    shelter = desert.shelter()
    desert.step()
    for cell, depth in desert.sand() { expect depth >= before[cell] - Int(not shelter[cell]) }
  }
}

test "reports don't disturb a run, and their ids are never shared or brought back" (world: World) {
  (_, start) = world.build()
  var watched = start, last_ids = Set<Int>(), highest = 0
  for _ in 0..8 {
    watched.step()
    report = watched.report(Survey { min_relief: 0.5, min_length: 2, smoothing: 1 })
    ids = Set.of(report.crests.map(crest => crest.id))
    expect ids.size == report.crests.size
    expect Set.of(report.ended_crests) == last_ids.difference(ids)
    for crest in report.crests {
      expect if crest.migration is none { crest.id > highest } else { last_ids.has(crest.id) }
      expect crest.points.all(point => {
        0.0 <= point.x < F64(world.width) and 0.0 <= point.y < F64(world.height)
      })
    }

    highest = max(highest, ids.keys().max() else 0)
    last_ids = ids
  }

  var unwatched = world.build().1
  unwatched.run(8)
  expect watched.heights() == unwatched.heights() and watched.trapped() == unwatched.trapped()
  expect watched.wind() == unwatched.wind() and watched.steps == unwatched.steps
}

fn any_survey(edit rng: Rng) -> Survey {
  Survey {
    min_relief: F64(rng.between(1, 20)) / 10.0,
    min_length: rng.between(1, 6),
    smoothing: rng.below(4),
    max_shift: rng.between(1, 12),
  }
}

fn expect_calms_to_change_nothing(world: World) {
  var rng = random.new(world.seed)
  survey = any_survey(edit rng)
  winds = [Wind { toward: rng.below(360) }] + List.filled_by(3, _ => calm(rng.below(360)))
  terrain = world.terrain(edit rng)
  var desert = Desert.new(terrain, winds, rng)
  for _ in 0..2 {
    desert.step()
    blown = desert.report(survey)
    for _ in 0..3 {
      desert.step()
      expect_unchanged(blown, desert.report(survey))
    }
  }
}

test "crests stay as they were while no height changes" (world: World) {
  expect_calms_to_change_nothing(world)
}

test "a crest that crosses no row or column squarely stays as it was too" {
  expect_calms_to_change_nothing(World {
    width: 12,
    height: 2,
    edges: :wrap,
    slope_limit: 1,
    seed: 64,
  })
}

test "the same ground has the same crest lines, whatever has blown or will" (world: World) {
  var rng = random.new(world.seed)
  survey = any_survey(edit rng)
  (terrain, start) = world.build()
  var desert = start
  for _ in 0..4 {
    desert.step()
    copied = Terrain { ..terrain, sand: desert.sand().map(depth => Int(depth)) }
    winds = [Wind { toward: rng.below(360) }]
    var twin = Desert.new(copied, winds, rng, Settings { slope_limit: world.slope_limit })
    expect twin.report(survey).crests.map(crest => (crest.points, crest.is_loop))
      == desert.report(survey).crests.map(crest => (crest.points, crest.is_loop))
  }
}

// Some of these have to be refused.
fn World.any_change(self, edit rng: Rng) -> Change {
  from = any_cell(@width, @height, edit rng)
  to = Cell { x: rng.between(-1, @width), y: rng.between(-1, @height) }
  match rng.below(6) {
    0 => :put_up(Fence { from, to, height: rng.between(1, 30) })
    1 => :take_down(rng.between(-1, 4))
    2 => :tip(Rectangle { from, to }, rng.between(1, 20))
    3 => :clear(Rectangle { from, to })
    4 => :plant(Rectangle { from, to }, rng.between(0, 100))
    else => :schedule(if rng.chance(0.2) { [] } else { any_winds(edit rng) })
  }
}

test "every change keeps the rules, and refusals and reports leave no trace" (world: World) {
  var rng = random.new(world.seed), watched = world.build().1, unwatched = world.build().1
  survey = any_survey(edit rng)
  for _ in 0..20 {
    if rng.chance(0.3) {
      watched.step()
      unwatched.step()
    }

    earlier = watched.report(survey)
    change = world.any_change(edit rng)
    change.make(edit watched) catch _ { continue }
    change.make(edit unwatched)

    later = watched.report(survey)
    expect world.is_at_rest(watched) and later.steps == earlier.steps
    expect later.on_map + later.blown_away == later.supplied and later.trapped.sum() <= later.on_map
    if change is not (:tip(_, _) | :clear(_)) { expect_unchanged(earlier, later) }
    match change {
      :put_up(_) => expect later.trapped == earlier.trapped + [0]
      :plant(_, _) | :schedule(_) => expect later.trapped == earlier.trapped
      :take_down(gone) => {
        for fence, slabs in later.trapped {
          expect if fence == gone { slabs == 0 } else { slabs >= earlier.trapped[fence] }
        }
      }

      :tip(Rectangle { from, to }, slabs) => {
        cells = ((to.x - from.x).abs() + 1) * ((to.y - from.y).abs() + 1)
        expect later.supplied == earlier.supplied + cells * slabs
      }

      :clear(_) => expect later.blown_away == earlier.blown_away
    }
  }

  expect watched.heights() == unwatched.heights() and watched.trapped() == unwatched.trapped()
  expect watched.plant_cover() == unwatched.plant_cover() and watched.wind() == unwatched.wind()
}

fn World.is_in(self, area: Rectangle, cell: Int) -> Bool {
  min(area.from.x, area.to.x) <= cell % @width <= max(area.from.x, area.to.x)
    and min(area.from.y, area.to.y) <= cell / @width <= max(area.from.y, area.to.y)
}

test "a clearing tells what lay on its rectangle, and the map loses just that" (world: World) {
  var rng = random.new(world.seed), desert = world.build().1
  for _ in 0..4 {
    desert.step()
    area = any_area(world.width, world.height, edit rng)
    earlier = copy desert.sand()
    rest =
      List.filled_by(earlier.size, cell => if world.is_in(area, cell) { 0 } else { earlier[cell] })
    told = desert.clear_sand(area)
    expect told == earlier.sum() - rest.sum() and told == earlier.sum() - desert.sand().sum()
  }
}

test "clearing until none is left bares a rectangle, and once more leaves no trace" (world: World) {
  var rng = random.new(world.seed), desert = world.build().1
  area = any_area(world.width, world.height, edit rng)
  while any cell, depth in desert.sand() { depth > 0 and world.is_in(area, cell) } {
    expect desert.clear_sand(area) > 0
  }

  var untouched = copy desert
  expect desert.clear_sand(area) == 0
  for _ in 0..4 {
    expect desert.report() == untouched.report()
    desert.step()
    untouched.step()
  }
}

// The plain model in fences.tests has no slanting winds or fences, and this does.
test "once a fence is down, the others count the same sand as if it had never stood" (
  world: World,
) {
  var rng = random.new(world.seed)
  terrain = world.terrain(edit rng)
  Rectangle { from, to } = any_area(world.width, world.height, edit rng)
  extra = Fence { from, to, height: 30 }
  winds = any_winds(edit rng)
  var without = Desert.new(terrain, winds, rng)
  var with_it = Desert.new(Terrain { ..terrain, fences: terrain.fences + [extra] }, winds, rng)
  for _ in 0..3 {
    area = any_area(world.width, world.height, edit rng)
    changes: List<Change> = [:tip(area, rng.between(1, 9)), :schedule(any_winds(edit rng))]
    for change in changes {
      change.make(edit without)
      change.make(edit with_it)
    }
  }

  with_it.take_down_fence(terrain.fences.size)
  for _ in 0..4 {
    expect with_it.trapped() == without.trapped() + [0] and with_it.shelter() == without.shelter()
    with_it.step()
    without.step()
  }
}
