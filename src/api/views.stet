// The pieces of JSON that several replies share.
import json { Json }
import /src/game/barrel { Vinegar }
import /src/game/blend { Drops, Harvest }
import /src/game/calendar { Quarter, Season }
import /src/game/orchard { Fruit }
import /src/game/wood { Wood }

pub type Milliliters = Decimal(2)
pub type Percent = Decimal(2)
pub type Years = Decimal(2)

// These two are exact, since a drop is 0.05 ml and a season is 0.25 years.
pub fn milliliters(drops: Drops) -> Milliliters { Milliliters.units(drops * 5) }
pub fn years(seasons: Int) -> Years { Years.units(seasons * 25) }

// This rounds down, so a label never promises more than there is.
fn percent(drops: Int, whole: Drops) -> Percent { Percent.units(drops * 10_000 / whole) }

pub data DateView is Json { year: Int, season: Quarter }

pub fn date(season: Season) -> DateView {
  DateView { year: calendar.year_of(season), season: calendar.quarter_of(season) }
}

pub data HarvestView is Json { year: Int, fruit: Fruit }

pub fn harvest(picked: Harvest) -> HarvestView {
  HarvestView { year: calendar.year_of(picked), fruit: orchard.fruit_of(picked) }
}

pub data PartView is Json { harvest: HarvestView, age_years: Years, ml: Milliliters }

pub data VinegarView is Json {
  youngest_years: Years,
  average_years: Years,
  sharpness: Percent,
  fruit_percent: Map<Text, Percent>,
  flavor: Map<Text, Int>,
  blend: List<PartView>,
}

// Describes some vinegar that's been in wood until `season`.
pub fn vinegar(sample: Vinegar, season: Season) -> VinegarView {
  mixture = sample.blend
  youngest = mixture.youngest() else panic("there's no vinegar to describe")
  by_fruit = orchard.drops_by_fruit(mixture)
  fruits = Fruit.all.map(fruit => (fruit, by_fruit[Int(fruit)]))
  VinegarView {
    youngest_years: years(season - youngest),
    average_years: Years.units(mixture.average(picked => years(season - picked).units)),
    sharpness: Percent.units(orchard.sharpness(mixture, season)),
    fruit_percent: Map.of(
      fruits.filter(((_, drops)) => drops > 0),
      ((fruit, drops)) => (copy fruit.name, percent(drops, mixture.volume)),
    ),
    flavor: Map.of(Wood.all, kind => (copy kind.note.name, sample.flavor.points(kind))),
    blend: mixture.parts.keys().sorted().map(picked => PartView {
      harvest: harvest(picked),
      age_years: years(season - picked),
      ml: milliliters(mixture.drops_of(picked)),
    }),
  }
}
