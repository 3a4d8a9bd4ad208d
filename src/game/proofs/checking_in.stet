// Why `checking_in_changes_nothing` holds: `Loft.in_season` as a recursion, and an induction on it.
part of loft

// This is none only if `next_season` panics.
spec fn after_one_season(loft: Loft) -> Loft? {
  opaque

  claim if result is some(next) { next.season == loft.season + 1 }

  if loft.next_season() returns _ { some(loft.next_season()) } else { none }
}

spec fn after_waiting(loft: Loft, until: Season) -> Loft? {
  decreases max(until - loft.season, 0)

  if loft.season >= until { return loft }
  if loft.is_at_rest() { return Loft { ..loft, season: until } }
  after_waiting(try after_one_season(loft), until)
}

proof fn waiting_in_two_parts(loft: Loft, visit: Season, end: Season) {
  require visit <= end
  claim if after_waiting(loft, visit) is some(seen) {
    identical(after_waiting(seen, end), after_waiting(loft, end))
  }

  decreases max(visit - loft.season, 0)

  if loft.season < visit and after_one_season(loft) is some(next) {
    waiting_in_two_parts(next, visit, end)
  }
}
