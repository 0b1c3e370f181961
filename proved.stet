// Rules about several calls. Each function makes the real calls, and claims that its rule held.

import random { Rng }
import ./dunes {
  Crest, Desert, Fence, Load, Percent, Problem, Rectangle, Settings, Survey, Terrain, Wind,
}

spec fn has_line_of(crest: Crest, other: Crest) -> Bool {
  identical(crest.points, other.points) and crest.is_loop == other.is_loop
}

// The deserts may have any winds, fences, plants and past.
pub fn same_ground_gives_same_lines(
  edit one: Desert,
  edit other: Desert,
  survey: Survey,
) -> ProofOnly<Bool> {
  proved require one.has_ground_of(other)
  claim result

  ours = one.report(survey).crests
  theirs = other.report(survey).crests
  proof_only(
    ours.size == theirs.size and every at, crest in ours { has_line_of(crest, theirs[at]) },
  )
}

pub fn still_ground_keeps_its_crests(
  edit desert: Desert,
  steps: Size,
  survey: Survey,
) -> ProofOnly<Bool> {
  claim result

  earlier = desert.report(survey)
  desert.run(steps)
  later = desert.report(survey)
  proof_only(
    if later.heights == earlier.heights {
      later.ended_crests.size == 0
        and later.crests.size == earlier.crests.size
        and every at, crest in later.crests {
          crest.id == earlier.crests[at].id
            and has_line_of(crest, earlier.crests[at])
            and crest.migration is some(moved)
            and moved.east == 0.0
            and moved.south == 0.0
        }
    }
  )
}

// Some steps, and then a report.
pub data Visit { steps: Size, survey: Survey }

// However many reports come after the one that ends an id, none has that id or ends it again.
pub fn ended_ids_never_come_back(
  edit desert: Desert,
  survey: Survey,
  between: [Visit],
  last: Visit,
) -> ProofOnly<Bool> {
  claim result

  ended = desert.report(survey).ended_crests
  for visit in between {
    invariant every id in ended { desert.has_retired(id) }

    desert.run(visit.steps)
    _ = desert.report(visit.survey)
  }

  desert.run(last.steps)
  later = desert.report(last.survey)
  proof_only(
    every id in ended {
      not later.ended_crests.has(id) and every crest in later.crests { crest.id != id }
    }
  )
}

// One desert stops for any number of reports, and the other takes all of its steps in one run.
pub fn reports_dont_change_a_run(
  terrain: Terrain,
  schedule: [Wind],
  rng: Rng,
  settings: Settings,
  visits: [Visit],
) -> ProofOnly<Bool> fails Problem {
  claim if succeeds { result }

  var watched = Desert.new(terrain, schedule, rng, settings)
  var unwatched = Desert.new(terrain, schedule, rng, settings)
  var steps: Size = 0
  for visit in visits {
    invariant if unwatched.after(steps) is some(twin) { watched.is_twin_of(twin) }

    proof twins_stay_twins(unwatched, steps, watched, visit.steps)
    watched.run(visit.steps)
    _ = watched.report(visit.survey)
    steps += visit.steps
  }

  unwatched.run(steps)
  proof_only(watched.is_twin_of(unwatched))
}

proof fn twins_stay_twins(start: Desert, lead: Int, other: Desert, steps: Int) {
  require lead >= 0, steps >= 0
  require if start.after(lead) is some(twin) { other.is_twin_of(twin) }
  claim if start.after(lead + steps) is some(twin) and other.after(steps) is some(later) {
    later.is_twin_of(twin)
  }

  decreases steps

  if steps > 0 { twins_stay_twins(start, lead, other, steps - 1) }
}

// One of the calls that change a desert. The tests make these too.
pub type Change =
  | put_up(Fence)
  | take_down(Int)
  | tip(Rectangle, Load)
  | clear(Rectangle)
  | plant(Rectangle, Percent)
  | schedule(List<Wind>)

pub fn Change.make(self, edit desert: Desert) fails Problem {
  match self {
    :put_up(fence) => _ = desert.put_up_fence(fence)
    :take_down(number) => desert.take_down_fence(number)
    :tip(area, slabs) => desert.tip_sand(area, slabs)
    :clear(area) => _ = desert.clear_sand(area)
    :plant(area, percent) => desert.set_plant_cover(area, percent)
    :schedule(winds) => desert.replace_schedule(winds)
  }
}

// Deserts that differ only in their past reports still do after the same change, made or refused.
pub fn reports_dont_alter_a_change(
  edit one: Desert,
  edit other: Desert,
  change: Change,
) -> ProofOnly<Bool> {
  proved require one.is_twin_of(other)
  claim result

  is_made = try_change(edit one, change)
  is_made_too = try_change(edit other, change)
  proof_only(is_made == is_made_too and one.is_twin_of(other))
}

fn try_change(edit desert: Desert, change: Change) -> Bool {
  change.make(edit desert) catch _ { return false }
  true
}
