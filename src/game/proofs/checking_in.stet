// That checking in changes nothing. The proof states `Loft.in_season` as a recursion, and is an
// induction on that.
part of loft

// A loft that was brought up to date at some time in between ends up exactly like one that wasn't.
// The calls that don't return need tallies near 2^56 drops, which is billions of harvests.
pub proof fn checking_in_changes_nothing(loft: Loft, visit: Moment, end: Moment) {
  require visit <= end
  claim if loft.at(visit) returns seen
      and seen.at(end) returns visited
      and loft.at(end) returns left_alone {
    identical(visited, left_alone)
  }

  waiting_in_two_parts(loft, loft.calendar.season_at(visit), loft.calendar.season_at(end))
}

// This is none only if `next_season` panics.
spec fn after_one_season(loft: Loft) -> Loft? {
  opaque

  claim if result is some(next) { next.season == loft.season + 1 }

  if loft.next_season() returns _ { some(loft.next_season()) } else { none }
}

spec fn after_waiting(loft: Loft, until: Season) -> Loft? {
  decreases max(until - loft.season, 0)

  if loft.season >= until { return loft }
  if loft.is_at_rest() { return Loft { ..loft, season: until } }
  after_waiting(try after_one_season(loft), until)
}

proof fn waiting_in_two_parts(loft: Loft, visit: Season, end: Season) {
  require visit <= end
  claim if after_waiting(loft, visit) is some(seen) {
    identical(after_waiting(seen, end), after_waiting(loft, end))
  }

  decreases max(visit - loft.season, 0)

  if loft.season < visit and after_one_season(loft) is some(next) {
    waiting_in_two_parts(next, visit, end)
  }
}
