// Rules about several calls. Each function makes the real calls, and claims that its rule held.

import ./dunes { Crest, Desert, Survey }

spec fn has_line_of(crest: Crest, other: Crest) -> Bool {
  identical(crest.points, other.points) and crest.is_loop == other.is_loop
}

// The deserts may have any winds, fences, plants and past.
pub fn same_ground_gives_same_lines(
  edit one: Desert,
  edit other: Desert,
  survey: Survey,
) -> ProofOnly<Bool> {
  proved require one.has_ground_of(other)
  claim result

  ours = one.report(survey).crests
  theirs = other.report(survey).crests
  proof_only(
    ours.size == theirs.size and every at, crest in ours { has_line_of(crest, theirs[at]) },
  )
}

pub fn still_ground_keeps_its_crests(
  edit desert: Desert,
  steps: Size,
  survey: Survey,
) -> ProofOnly<Bool> {
  claim result

  earlier = desert.report(survey)
  desert.run(steps)
  later = desert.report(survey)
  proof_only(
    if later.heights == earlier.heights {
      later.ended_crests.size == 0
        and later.crests.size == earlier.crests.size
        and every at, crest in later.crests {
          crest.id == earlier.crests[at].id
            and has_line_of(crest, earlier.crests[at])
            and crest.migration is some(moved)
            and moved.east == 0.0
            and moved.south == 0.0
        }
    }
  )
}

// Some steps, and then a report.
pub data Visit { steps: Size, survey: Survey }

// However many reports come after the one that ends an id, none has that id or ends it again.
pub fn ended_ids_never_come_back(
  edit desert: Desert,
  survey: Survey,
  between: [Visit],
  last: Visit,
) -> ProofOnly<Bool> {
  claim result

  ended = desert.report(survey).ended_crests
  for visit in between {
    invariant every id in ended { desert.has_retired(id) }

    desert.run(visit.steps)
    _ = desert.report(visit.survey)
  }

  desert.run(last.steps)
  later = desert.report(last.survey)
  proof_only(
    every id in ended {
      not later.ended_crests.has(id) and every crest in later.crests { crest.id != id }
    }
  )
}
