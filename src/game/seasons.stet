// How seasons pass in a loft. They're played out from the saved loft whenever it's read.
part of loft

// The loft as it stands at `now`. If the clock has been set back, it waits for it to catch up.
pub fn Loft.at(take self, now: Moment) -> Loft {
  claim result.season == max(@season, @calendar.season_at(now))
  claim follows_untouched(self, result)
  claim result.season > @season or identical(result, self)

  // Whatever is pressed meanwhile goes into a barrel that its fruit was named for.
  claim before Cellar.press(_, into, harvest, _) {
    (old self).hand is some(hired) and is_told_to_press(hired, into, harvest)
  }

  @in_season(@calendar.season_at(now))
}

// The loft as a page shows it at `now`, which isn't for saving. A hand can sell more labels than a
// request has memory for, so this drops them all but the one that's `traced`.
pub fn Loft.shown_at(take self, now: Moment, traced: Size? = none) -> Loft {
  claim shows_no_move(old self, result)

  while @has_working_hand() and @season < @calendar.season_at(now) {
    invariant shows_no_move(old self, self) and @season >= old @season

    self = @next_season()
    @journal.keep_labels(@take_labels().filter(label => traced == label.number))
  }

  @at(now)
}

fn Loft.has_working_hand(self) -> Bool { @hand is some(hired) and hired.has_turn_after(@season) }

// Whether nothing more can happen until the player makes a move.
fn Loft.is_at_rest(self) -> Bool { @cellar.is_dry() and not @has_working_hand() }

fn Loft.in_season(take self, season: Season) -> Loft {
  claim identical(after_waiting(old self, season), some(result))
  claim result.season == max(old @season, season)
  claim follows_untouched(old self, result)

  while @season < season {
    invariant identical(after_waiting(self, season), after_waiting(old self, season))
    invariant follows_untouched(old self, self)

    // Every loft comes to rest, so the remainder of a long absence costs nothing.
    if @is_at_rest() { @season = season } else { self = @next_season() }
  }

  self
}

fn Loft.next_season(take self) -> Loft {
  claim result.season == old @season + 1
  claim follows_untouched(old self, result)

  if not @cellar.is_dry() { @mature() }
  @season += 1
  for order in @standing_orders {
    invariant follows_untouched(old self, self)

    if order.next_run(@season - 1) == @season { order.run(edit @cellar, edit @journal, @season) }
  }

  @let_hand_work()
  self
}

fn Loft.mature(edit self) {
  volumes_before = @cellar.barrels.map(cask => cask.volume())
  evaporated_before = @cellar.evaporated.volume
  @cellar.mature(@season)
  @journal.note(@season, :evaporated(@cellar.evaporated.volume - evaporated_before))
  for index, cask in @cellar.barrels {
    if cask.volume() == 0 and volumes_before[index] > 0 { @journal.note(@season, :ran_dry(index)) }
  }
}
