// Rules about two reports. Each function makes the real calls, and claims that its rule held.

import ./dunes { Crest, Desert, Survey }

spec fn has_line_of(crest: Crest, other: Crest) -> Bool {
  identical(crest.points, other.points) and crest.is_loop == other.is_loop
}

// The deserts may have any winds, fences, plants and past.
pub fn same_ground_gives_same_lines(
  edit one: Desert,
  edit other: Desert,
  survey: Survey,
) -> ProofOnly<Bool> {
  proved require one.has_ground_of(other)
  claim result

  ours = one.report(survey).crests
  theirs = other.report(survey).crests
  proof_only(
    ours.size == theirs.size and every at, crest in ours { has_line_of(crest, theirs[at]) },
  )
}

pub fn still_ground_keeps_its_crests(
  edit desert: Desert,
  steps: Size,
  survey: Survey,
) -> ProofOnly<Bool> {
  claim result

  earlier = desert.report(survey)
  desert.run(steps)
  later = desert.report(survey)
  proof_only(
    if later.heights == earlier.heights {
      later.ended_crests.size == 0
        and later.crests.size == earlier.crests.size
        and every at, crest in later.crests {
          crest.id == earlier.crests[at].id
            and has_line_of(crest, earlier.crests[at])
            and crest.migration is some(moved)
            and moved.east == 0.0
            and moved.south == 0.0
        }
    }
  )
}
