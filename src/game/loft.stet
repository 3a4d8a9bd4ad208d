// One player's whole game. Nothing here reads a clock or a disk.
import server/store
import ./calendar { Calendar, Season }

pub type Loft { pub readonly calendar: Calendar, pub readonly season: Season }
pub Loft is store.Row
pub Loft is Equal

// The loft that a new player takes over.
pub fn Loft.inherited(dates: Calendar) -> Loft {
  Loft { calendar: dates, season: calendar.arrival }
}

// The loft as it stands at `now`. If the clock has been set back, it waits for it to catch up.
pub fn Loft.at(take self, now: Moment) -> Loft {
  @season = max(@season, @calendar.season_at(now))
  self
}
