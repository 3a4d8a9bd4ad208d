// The game's time, which moves in whole seasons.
import server/store

// Seasons are counted from 0, which is the spring of year 1.
pub type Season = Size

pub type Quarter = spring | summer | autumn | winter

pub const seasons_per_year = 4

pub fn quarter_of(season: Season) -> Quarter { Quarter.all[season % seasons_per_year] }

pub fn year_of(season: Season) -> Int { season / seasons_per_year + 1 }

// The preserver kept the loft for six years before she handed it over.
pub const arrival: Season = 6 * seasons_per_year

pub const max_season_seconds = 366 * 24 * 60 * 60

pub type SeasonSeconds = Int where 1 <= it <= max_season_seconds

// Ties one loft's seasons to real time. It's fixed when the player joins, so neither a visit nor a
// change to the server's settings can move the turn of a season.
pub type Calendar { arrived_at: Moment, season_seconds: SeasonSeconds }
pub Calendar is store.Row
pub Calendar is Equal

pub fn Calendar.new(arrived_at: Moment, season_seconds: SeasonSeconds) -> Calendar {
  Calendar { arrived_at, season_seconds }
}

pub fn Calendar.season_at(self, now: Moment) -> Season {
  // A season has passed for each whole `season_seconds` since the player arrived.
  spec elapsed = max(now.micros() - @arrived_at.micros(), 0)
  spec length = @season_seconds * 1_000_000
  claim (result - arrival) * length <= elapsed < (result - arrival + 1) * length

  if now < @arrived_at { return arrival }  // The machine's clock has been set back.
  arrival + (now - @arrived_at).seconds() / @season_seconds
}

pub fn Calendar.end_of(self, season: Season) -> Moment {
  @arrived_at + Duration.from_seconds((season + 1 - arrival) * @season_seconds)
}
