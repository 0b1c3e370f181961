// Forms ripples and dunes by hopping slabs of sand downwind into sheltered ground.
//
// A map is a grid of square cells. Each layer of it is a list that runs row by row from the
// northwest corner. Distances are in cells, and heights are in slabs.
//
// Set a desert up with `Desert.new`, let the wind blow with `run`, and see what it has built with
// `report`. Those come first below, then the calls that read one layer or count, and then those
// that change a desert between steps.

pub module

import random { Rng }
import ./model/fences as fencing { Fences }
import ./model/grid as grids { Grid }
import ./model/ground as grounds { Ground }
import ./model/rectangle as rectangles
import ./model/shelter as shelters { Airflow }
import ./model/transport { Cover, Grip }
import ./model/wind as winds { Heading, Schedule }
import ./survey/tracing
import ./survey/tracking { Tracker }
import ./survey/transects

part specs/dunes

pub type Bearing = winds.Bearing
pub type Cell = grids.Cell
pub type Cells = grids.Cells
pub type Crest = tracking.Crest
pub type Edges = grids.Edges
pub type Fence = fencing.Fence
pub type FenceHeight = fencing.FenceHeight
pub type LandingChance = transport.LandingChance
pub type Migration = tracking.Migration
pub type Percent = winds.Percent
pub type Point = transects.Point
pub type Rectangle = rectangles.Rectangle
pub type Relief = tracing.Relief
pub type ShadowSlope = shelters.ShadowSlope
pub type SlopeLimit = grounds.SlopeLimit
pub type Steps = winds.Steps
pub type Survey = tracing.Survey
pub type Wind = winds.Wind

pub data Terrain {
  width: Cells,
  height: Cells,

  // The loose slabs on each cell.
  sand: List<Int>,

  // The height of the rock under each cell. Leave it out for level rock at 0.
  bedrock: List<Int> = [],

  // The percentage of each cell that plants cover. Leave it out for bare ground.
  plant_cover: List<Int> = [],
  fences: List<Fence> = [],
  edges: Edges = :wrap,
}

// How the sand behaves. The defaults suit a slab that's a third as thick as a cell is wide.
pub data Settings {
  // The steepest slope that sand rests on, in slabs per cell. 2 is about 34°.
  slope_limit: SlopeLimit = 2,

  // The slope of the top of a wind shadow, in hundredths of a slab per cell. 80 is about 15°.
  shadow_slope: ShadowSlope = 80,

  // The percentages of slabs that stay where they come down. In shelter, all of them do.
  landing_on_sand: LandingChance = 60,
  landing_on_rock: LandingChance = 40,
}

pub type Layer = sand | bedrock | plant_cover

pub type Problem =
  | no_wind
  | wrong_size(Layer)         // It doesn't have one number for each cell.
  | out_of_range(Layer, Int)  // This is the first cell whose number is outside the layer's range.
  | fence_off_map(Int)        // This is the number that the fence would have had.
  | rectangle_off_map
  | no_such_fence(Int)  // No fence that's standing has this number.

Problem is Shown {
  fn text(self) -> Text {
    match self {
      :no_wind => "the schedule has no wind in it"
      :wrong_size(layer) => "the {layer.name} layer doesn't have one number for each cell"
      :out_of_range(layer, cell) => "cell {cell} of the {layer.name} layer is out of range"
      :fence_off_map(fence) => "fence {fence} has an end that's off the map"
      :rectangle_off_map => "the rectangle has a corner that's off the map"
      :no_such_fence(fence) => "no standing fence has the number {fence}"
    }
  }
}

pub type Desert {
  pub readonly steps: Int,  // How many steps it has taken.
  shadow_slope: ShadowSlope,
  ground: Ground,
  grip: Grip,
  fences: Fences,
  schedule: Schedule,
  airflow: Airflow,  // This is for the schedule's current wind.
  rng: Rng,
  tracker: Tracker,
}
  claim @ground.is_at_rest()
  claim @fences.fit(@ground.grid) and @fences.stand_on(@ground.bedrock)
  claim @airflow.is_for(@ground.grid, Heading.new(@schedule.current().toward), @shadow_slope)
  claim every method { @has_setting_of(old self) }
  claim every method except [put_up_fence, take_down_fence, replace_schedule] {
    identical(@fences, old @fences)
  }
  claim every method except [replace_schedule] { @schedule.winds == old @schedule.winds }
  claim every method except [set_plant_cover] { @grip.cover == old @grip.cover }
  claim every method {
    every id: Int {
      if (old self).has_retired(id) { @has_retired(id) }
    }
  }

// Sets up a desert, and lets any sand that's piled too steeply slump. Depths and heights have to
// fit in 32 bits with a sign, and a depth can't be negative.
pub fn Desert.new(
  terrain: Terrain,
  schedule: [Wind],
  take rng: Rng,
  settings: Settings = Settings {},
) -> Desert fails Problem {
  claim succeeds == (schedule.size > 0 and is_valid(terrain))
  claim terminates
  claim if succeeds { result.starts_from(terrain, settings) }
  claim if succeeds { result.ground.has_slumped_from(terrain.sand) }
  claim if succeeds {
    every given: Ground {
      if given.differs_only_in_sand(result.ground)
          and given.sand == terrain.sand
          and given.is_at_rest() {
        result.sand() == terrain.sand
      }
    }
  }

  claim if succeeds {
    result.fences.gains_lees(
      [],
      schedule,
      result.ground.grid,
      settings.shadow_slope,
      result.ground.heights(),
    )
  }

  if schedule.is_empty() { fail :no_wind }
  terrain.check()

  grid = terrain.grid()
  var ground = Ground.new(grid, settings.slope_limit, terrain.rock_layer(), terrain.sand_layer())
  ground.slump(edit rng)
  heights = ground.heights()
  var fences = Fences.new(terrain.fences, grid, ground.bedrock, heights)
  fences.lay_out_lees(schedule, grid, settings.shadow_slope, heights)

  cover = terrain.cover_layer()
  Desert {
    steps: 0,
    shadow_slope: settings.shadow_slope,
    fences,
    ground,
    grip: Grip { sand: settings.landing_on_sand, rock: settings.landing_on_rock, cover },
    schedule: Schedule.new(schedule),
    airflow: Airflow.new(grid, Heading.new(schedule[0].toward), settings.shadow_slope),
    rng,
    tracker: Tracker.new(),
  }
}

// Lets the wind blow for one step, and then lets steep faces slump.
pub fn Desert.step(edit self) {
  claim before Ground.carry(_, from, _) { not (old self).shelter()[from] }
  claim @sand().sum() + @blown_away() == @supplied()
  claim @supplied() == (old self).supplied() + (old self).wind().supply
  claim if @ground.grid.edges is :wrap { @blown_away() == (old self).blown_away() }
  claim if (old self).wind().is_calm() { @sand() == (old self).sand() }
  claim @steps == old @steps + 1
  claim terminates

  wind = @wind()
  transport.blow(edit @ground, wind, @shelter(), @grip, edit @rng)
  @ground.slump(edit @rng)

  @steps += 1
  @schedule.advance()
  @airflow.turn(wind.toward, @schedule.current().toward)
}

// Takes this many steps.
pub fn Desert.run(edit self, steps: Size) {
  claim identical(@tracker, old @tracker) and @steps == old @steps + steps
  claim (old self).after(steps) is some(expected) and identical(self, expected)
  claim terminates

  for done in 0..steps {
    invariant (old self).after(done) is some(expected) and identical(self, expected)

    @step()
  }
}

pub data Report {
  steps: Int,
  heights: List<Int>,
  crests: List<Crest>,

  // The ids of the last report's crests that no crest has kept. Each has faded, merged into another
  // or left the map, or else has moved or changed too much to be matched, as `Desert.report` says.
  ended_crests: List<Int>,

  // The slabs that each fence holds, by its number.
  trapped: List<Int>,

  // The first two add up to the third.
  on_map: Int,
  blown_away: Int,
  supplied: Int,
}

// Traces the crests, and matches them with the last report's. A crest is matched with the nearest
// one, so report before any has moved half of the way to the next, or `survey.max_shift` cells.
//
// A crest keeps an id only if it runs beside the old line, within 45° of parallel, for a third of
// the longer one's length. A third of the shorter is enough if it has moved 2 cells or less. Any
// other crest gets a new id and no migration, and an id that none keeps is in `ended_crests`.
pub fn Desert.report(edit self, survey: Survey = Survey {}) -> Report {
  claim result.on_map == @sand().sum() and result.on_map + result.blown_away == result.supplied
  claim result.supplied == @supplied() and result.steps == @steps
  claim result.trapped == @trapped()
  claim @is_twin_of(old self)
  claim result.heights.size == @sand().size
  claim every cell, height in result.heights { height == @bedrock()[cell] + @sand()[cell] }

  spec start = old @ground
  spec traced = tracing.trace_crests(start.grid, start.bedrock, start.sand, survey)
  claim identical(result.crests, @tracker.crests) and result.ended_crests == @tracker.ended
  claim @tracker.has_lines(traced)
  claim if (old @tracker).has_lines(traced) { @tracker.has_stayed_as(old @tracker) }
  claim tracking.have_unique_ids(result.crests) and @tracker.accounts_for(old @tracker.crests)
  claim @tracker.step == @steps and tracking.are_timed(result.crests, @steps - old @tracker.step)

  lines = tracing.trace_crests(@ground.grid, @ground.bedrock, @ground.sand, survey)
  @tracker.update(lines, @ground.grid, @steps, survey.max_shift)
  Report {
    steps: @steps,
    heights: @heights(),
    crests: @tracker.crests,
    ended_crests: @tracker.ended,
    trapped: @trapped(),
    on_map: @ground.sand.sum(),
    blown_away: @ground.blown_away,
    supplied: @ground.supplied,
  }
}

// Returns the height of each cell's surface, which is its bedrock plus its sand.
pub fn Desert.heights(self) -> List<Int> {
  claim result.size == @sand().size
  claim every cell, height in result { height == @bedrock()[cell] + @sand()[cell] }

  @ground.heights()
}

// Returns the number of loose slabs on each cell.
pub fn Desert.sand(self) -> [Size] { @ground.sand }

// Returns the height of the rock under each cell.
pub fn Desert.bedrock(self) -> [i32] { @ground.bedrock }

// Returns the percentage of each cell that plants cover.
pub fn Desert.plant_cover(self) -> List<Int> { @grip.cover.map(percent => Int(percent)) }

// Returns how many slabs the map started with, plus those blown in or tipped, less those cleared.
pub fn Desert.supplied(self) -> Int { @ground.supplied }

// Returns how many slabs have left over an open edge.
pub fn Desert.blown_away(self) -> Int { @ground.blown_away }

// Returns how many slabs each fence holds now, by its number. Those are the slabs that one of its
// lees covers, and that no higher lee does. A lee leaves out the ground that it was laid out on,
// and the slabs that the bare rock would shelter from its wind.
pub fn Desert.trapped(self) -> List<Int> {
  claim @fences.are_counted_by(@heights(), result)
  claim result.sum() <= @sand().sum() and every slabs in result { slabs >= 0 } by {
    fencing.only_sand_is_trapped(@fences, @bedrock(), @sand(), @heights(), result)
  }

  @fences.trapped(@ground.heights())
}

// Returns the wind that will blow in the next step.
pub fn Desert.wind(self) -> Wind { @schedule.current() }

// Says which cells will be out of the wind in the next step.
pub fn Desert.shelter(self) -> List<Bool> {
  claim @airflow.marks_every_shadow(@heights(), @fences.skyline(@heights()), result)
  claim @airflow.marks_only_shadows(@heights(), @fences.skyline(@heights()), result)

  heights = @ground.heights()
  @airflow.shelter(heights, @fences.skyline(heights))
}

// Puts up a fence on the ground as it is now. Returns its number, which is its place in the counts.
pub fn Desert.put_up_fence(edit self, fence: Fence) -> Int fails Problem {
  claim if fencing.fits(fence, @ground.grid) { succeeds } else { fails :fence_off_map(_) }
  claim if fails { identical(self, old self) }
  claim identical(self, Desert { ..old self, fences: @fences })
  claim if succeeds { result == old @fences.count }
  claim if succeeds and (old self).trapped() returns earlier and @trapped() returns later {
    later == earlier + [0]
  } by {
    if (old self).trapped() returns earlier and @trapped() returns later {
      fencing.new_lees_alter_no_count(old @fences, @fences, @heights(), earlier, later)
    }
  }

  claim if succeeds {
    @fences.gains_fence(old @fences, fence, @ground.grid, @heights())
  }

  claim if succeeds { @has_lees_that_were_due(old self) }

  number = @fences.count
  if not fencing.fits(fence, @ground.grid) { fail :fence_off_map(number) }

  heights = @ground.heights()
  @fences.put_up(fence, @ground.grid, heights)
  @fences.lay_out_lees(@schedule.winds, @ground.grid, @shadow_slope, heights)
  number
}

// Takes down a fence. It keeps its place in the counts, and its sand goes to any lee that's left.
pub fn Desert.take_down_fence(edit self, number: Int) fails Problem {
  claim if (old @fences).is_standing(number) { succeeds } else { fails :no_such_fence(_) }
  claim if fails { identical(self, old self) }
  claim identical(self, Desert { ..old self, fences: @fences })
  claim if succeeds { @fences.are_without(old @fences, number) }
  claim if succeeds and @trapped() returns counts { counts[number] == 0 } by {
    if @trapped() returns counts {
      fencing.fallen_fence_holds_nothing(@fences, @heights(), counts, number)
    }
  }

  if not @fences.is_standing(number) { fail :no_such_fence(number) }
  @fences.take_down(number)
}

// The slabs that are tipped on each cell.
pub type Load = Int where 1 <= it <= 10_000

// Adds sand to each cell of a rectangle, and lets it slump.
pub fn Desert.tip_sand(edit self, area: Rectangle, slabs: Load) fails Problem {
  claim if rectangles.fits(area, @ground.grid) { succeeds } else { fails :rectangle_off_map }
  claim if fails { identical(self, old self) }
  claim identical(self, Desert { ..old self, ground: @ground, rng: @rng })
  claim if succeeds {
    @supplied() == (old self).supplied() + slabs * rectangles.size(area)
  }

  claim @blown_away() == (old self).blown_away()
  claim if succeeds { @ground.has_slumped_from((old self).sand_with(area, slabs)) }
  claim terminates

  if not rectangles.fits(area, @ground.grid) { fail :rectangle_off_map }
  @ground.tip(rectangles.cells(area, @ground.grid), slabs)
  @ground.slump(edit @rng)
}

// Takes away all the sand that's on a rectangle, and returns how many slabs that was. Sand beside
// it that's left too steep then slumps, so some may slide onto the rectangle.
pub fn Desert.clear_sand(edit self, area: Rectangle) -> Int fails Problem {
  claim if rectangles.fits(area, @ground.grid) { succeeds } else { fails :rectangle_off_map }
  claim if fails { identical(self, old self) }
  claim identical(self, Desert { ..old self, ground: @ground, rng: @rng })
  claim if succeeds { result == (old self).sand().sum() - @sand().sum() }
  claim if succeeds { @supplied() == (old self).supplied() - result }
  claim @blown_away() == (old self).blown_away()

  spec rest = (old self).sand_without(area)
  claim if succeeds { result == (old self).sand().sum() - rest.sum() }
  claim if succeeds { @ground.has_slumped_from(rest) }
  claim if (old self).has_no_sand_on(area) { identical(self, old self) }
  claim terminates

  if not rectangles.fits(area, @ground.grid) { fail :rectangle_off_map }

  cleared = @ground.clear(rectangles.cells(area, @ground.grid))
  prove @ground.sand == rest
  prove if (old self).has_no_sand_on(area) { @ground.sand == old @ground.sand }
  @ground.slump(edit @rng)
  cleared
}

// Replaces the plant cover on each cell of a rectangle.
pub fn Desert.set_plant_cover(edit self, area: Rectangle, percent: Percent) fails Problem {
  claim if rectangles.fits(area, @ground.grid) { succeeds } else { fails :rectangle_off_map }
  claim if fails { identical(self, old self) }
  claim identical(self, Desert { ..old self, grip: @grip })
  claim if succeeds {
    @grip.cover.size == old @grip.cover.size and every cell, cover in @grip.cover {
      cover
        == if rectangles.has(area, @ground.grid, cell) { percent } else { old @grip.cover[cell] }
    }
  }

  if not rectangles.fits(area, @ground.grid) { fail :rectangle_off_map }
  @grip.plant(rectangles.cells(area, @ground.grid), Cover(percent))
}

// Starts a new schedule from its beginning. Fences keep the lees that they have.
pub fn Desert.replace_schedule(edit self, schedule: [Wind]) fails Problem {
  claim if schedule.is_empty() { fails :no_wind } else { succeeds }
  claim if fails { identical(self, old self) }
  claim identical(self, Desert {
    ..old self,
    fences: @fences,
    schedule: @schedule,
    airflow: @airflow,
  })

  claim if succeeds {
    @schedule == Schedule.new(schedule) and @wind() == schedule[0]
  }

  claim @fences.has_posts_of(old @fences)
  claim if (old self).trapped() returns earlier and @trapped() returns later {
    later == earlier
  } by {
    if (old self).trapped() returns earlier and @trapped() returns later {
      fencing.new_lees_alter_no_count(old @fences, @fences, @heights(), earlier, later)
    }
  }

  claim if succeeds { @has_lees_that_were_due(old self) }

  if schedule.is_empty() { fail :no_wind }

  @fences.lay_out_lees(schedule, @ground.grid, @shadow_slope, @ground.heights())
  @airflow.turn(@wind().toward, schedule[0].toward)
  @schedule = Schedule.new(schedule)
}

// Fails with the first thing that's wrong with it.
fn Terrain.check(self) fails Problem {
  claim succeeds == is_valid(self)

  grid = @grid()
  check_layer(:sand, @sand, grid, 0, i32.max_value())
  if not @bedrock.is_empty() {
    check_layer(:bedrock, @bedrock, grid, i32.min_value(), i32.max_value())
  }

  if not @plant_cover.is_empty() { check_layer(:plant_cover, @plant_cover, grid, 0, 100) }
  if @fences.find_where(fence => not fencing.fits(fence, grid)) is some(index) {
    fail :fence_off_map(index)
  }
}

fn check_layer(layer: Layer, values: [Int], grid: Grid, low: Int, high: Int) fails Problem {
  if values.size != grid.size() { fail :wrong_size(layer) }
  if values.find_where(value => value < low or value > high) is some(cell) {
    fail :out_of_range(layer, cell)
  }
}

fn Terrain.grid(self) -> Grid { Grid { width: @width, height: @height, edges: @edges } }

// These three return a checked terrain's layers as the model stores them.
fn Terrain.sand_layer(self) -> List<Size> { @sand.map(depth => Size(depth)) }

fn Terrain.rock_layer(self) -> List<i32> {
  if @bedrock.is_empty() { return List.filled(@grid().size(), i32(0)) }
  @bedrock.map(height => i32(height))
}

fn Terrain.cover_layer(self) -> List<Cover> {
  if @plant_cover.is_empty() { return List.filled(@grid().size(), Cover(0)) }
  @plant_cover.map(percent => Cover(percent))
}
