// The terms that the claims about crests' ids use.

part of tracking

pub spec fn have_unique_ids(crests: [Crest]) -> Bool {
  every at, crest in crests {
    every earlier in 0..at { crests[earlier].id != crest.id }
  }
}

pub spec fn has_id(crests: [Crest], id: Int) -> Bool {
  any crest in crests { crest.id == id }
}

// No crest has this id now, and no new one can be given it.
pub spec fn Tracker.has_retired(self, id: Int) -> Bool { id < @next_id and not has_id(@crests, id) }

pub spec fn Tracker.has_lines(self, lines: [Line]) -> Bool {
  @crests.size == lines.size and every at, crest in @crests {
    identical(crest.points, lines[at].points) and crest.is_loop == lines[at].is_loop
  }
}

// The ended ids are exactly those that have gone, and a crest has a migration unless its id is new.
pub spec fn Tracker.accounts_for(self, earlier: [Crest]) -> Bool {
  (every crest in earlier { @ended.has(crest.id) != has_id(@crests, crest.id) })
    and (every id in @ended { has_id(earlier, id) })
    and every crest in @crests { (crest.migration is not none) == has_id(earlier, crest.id) }
}

// Every migration took this many steps.
pub spec fn are_timed(crests: [Crest], steps: Int) -> Bool {
  every crest in crests {
    if crest.migration is some(moved) { moved.steps == steps }
  }
}

// No crest is new, and none has moved or ended.
pub spec fn Tracker.has_stayed_as(self, earlier: Tracker) -> Bool {
  @ended.size == 0 and @crests.size == earlier.crests.size and every at, crest in @crests {
    crest.id == earlier.crests[at].id
      and crest.migration is some(moved)
      and moved.east == 0.0
      and moved.south == 0.0
  }
}

// Each old crest that's taken is matched with exactly one line, and the others with none.
spec fn is_one_to_one(matched: [Overlap?], is_taken: [Bool]) -> Bool {
  (every line, found in matched {
    if found is some(overlap) {
      overlap.crest < is_taken.size
        and is_taken[overlap.crest]
        and every other in 0..line { matched[other]?.crest != overlap.crest }
    }
  })
    and every crest, was_taken in is_taken {
      if was_taken {
        any found in matched { found?.crest == crest }
      }
    }
}
