// What each season's harvest is, and how its vinegar sharpens with age.
import random
import ./blend { Blend, Drops, Harvest, drops_per_liter }
import ./calendar { Quarter, Season }

// Acidity, in hundredths of a percent.
pub type Sharpness = Int

// A fruit's vinegar starts at `fresh`, and approaches `peak` over its years in wood.
pub table Fruit | fresh: Sharpness | peak: Sharpness {
  strawberry    | 350              | 550
  cherry        | 400              | 700
  apple         | 450              | 750
  quince        | 550              | 900
}

pub table ripe_in(quarter: Quarter) -> Fruit {
  :spring => :strawberry
  :summer => :cherry
  :autumn => :apple
  :winter => :quince
}

pub fn fruit_of(harvest: Harvest) -> Fruit { ripe_in(calendar.quarter_of(harvest)) }

// How much there is to press, from 20 to 45 liters. Every player has the same weather.
pub fn crop(harvest: Harvest) -> Drops {
  var weather = random.new(harvest)
  (20 + weather.below(26)) * drops_per_liter
}

const seasons_to_half_peak = 12

fn Fruit.sharpness_at(self, age: Int) -> Sharpness {
  @fresh + (@peak - @fresh) * age / (age + seasons_to_half_peak)
}

// How sharp a blend is, if it's been in wood until `season`.
pub fn sharpness(vinegar: Blend, season: Season) -> Sharpness {
  vinegar.average(harvest => fruit_of(harvest).sharpness_at(season - harvest))
}

pub spec fn drops_of_fruit(parts: Map<Harvest, Drops>, fruit: Fruit) -> Int {
  parts.entry_list().sum(part => if fruit_of(part.key) == fruit { part.value } else { 0 })
}

// In the order of `Fruit.all`.
pub fn drops_by_fruit(vinegar: Blend) -> [Int; 4] {
  claim every fruit: Fruit { result[Int(fruit)] == drops_of_fruit(vinegar.parts, fruit) }

  var totals = [0; 4]
  for harvest, drops in vinegar.parts {
    invariant every fruit: Fruit {
      totals[Int(fruit)]
          + _rest.entry_list().sum(part => if fruit_of(part.key) == fruit { part.value } else { 0 })
        == drops_of_fruit(vinegar.parts, fruit)
    }

    totals[Int(fruit_of(harvest))] += drops
  }

  totals
}
