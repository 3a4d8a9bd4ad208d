expect (year_of(0), quarter_of(0)) == (1, :spring)
expect (year_of(3), quarter_of(3)) == (1, :winter)
expect (year_of(arrival), quarter_of(arrival)) == (7, :spring)

test "a season turns exactly when the calendar says that it ends" (
  later: u8,
  seconds: SeasonSeconds,
) {
  calendar = Calendar(Moment.epoch() + 1234ms, seconds)
  season = arrival + Int(later)
  expect calendar.season_at(calendar.end_of(season) - 1ms) == season
  expect calendar.season_at(calendar.end_of(season)) == season + 1
}

test "no time comes before the player's arrival" {
  expect Calendar(Moment.epoch(), 60).season_at(Moment.epoch() - 100h) == arrival
}
