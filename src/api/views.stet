// The pieces of JSON that several replies share.
import json { Json }
import /src/game/calendar { Quarter, Season }

pub data DateView is Json { year: Int, season: Quarter }

pub fn date(season: Season) -> DateView {
  DateView { year: calendar.year_of(season), season: calendar.quarter_of(season) }
}
