// The farm shop's orders, and which bottles meet them. One order is posted each season. It follows
// from the season alone, so it isn't stored, and looking again never brings a better one.
import random
import ./barrel { Vinegar }
import ./bottle { Bottle, BottleNumber }
import ./calendar { Season, seasons_per_year }
import ./orchard { Fruit, Sharpness }
import ./refusal { Refusal }
import ./wood { Flavor, Wood }

pub table Customer | title: Str          | favorite: Wood {
  innkeeper        | "the innkeeper"     | :oak
  baker            | "the baker"         | :oak
  cheesemaker      | "the cheesemaker"   | :chestnut
  butcher          | "the butcher"       | :chestnut
  beekeeper        | "the beekeeper"     | :acacia
  schoolteacher    | "the schoolteacher" | :acacia
  gamekeeper       | "the gamekeeper"    | :juniper
  fishmonger       | "the fishmonger"    | :juniper
}

pub data FruitShare { fruit: Fruit, min_percent: Int }
pub data SharpnessRange { low: Sharpness, high: Sharpness }

// All that an order asks about a bottle. A blend can have thousands of harvests, so this is worked
// out once for the whole board, and not for each order.
pub data Tasting {
  number: BottleNumber,
  youngest_age: Int,
  drops_by_fruit: [Int; 4],
  sharpness: Sharpness,
  flavor: Flavor,
}

pub fn taste(offered: Bottle) -> Tasting {
  Vinegar { blend: mixture, flavor } = offered.vinegar
  Tasting {
    number: offered.number,
    youngest_age: offered.youngest_age(),
    drops_by_fruit: orchard.drops_by_fruit(mixture),
    sharpness: orchard.sharpness(mixture, offered.bottled),
    flavor,
  }
}

pub data Demand {
  min_years: Int? = none,
  share: FruitShare? = none,
  sharpness: SharpnessRange? = none,
}

// Why a bottle doesn't meet the demand, or none if it does.
pub fn Demand.refusal(self, offered: Bottle) -> Refusal? {
  // A bottle is too young exactly if some part of it is, however small.
  claim (result == Refusal.too_young)
    == (@min_years is some(years) and not is_all_aged(offered, years))

  // It's refused for no reason but those that the order gives.
  claim (result is none)
    == ((@min_years is not some(years) or is_all_aged(offered, years))
      and (@share is not some(share) or has_share(offered, share))
      and (@sharpness is not some(range)
        or range.low <= orchard.sharpness(offered.vinegar.blend, offered.bottled) <= range.high))

  @verdict_on(taste(offered))
}

fn Demand.verdict_on(self, tasted: Tasting) -> Refusal? {
  if @min_years is some(years) and tasted.youngest_age < years * seasons_per_year {
    return :too_young
  }

  if @share is some(share) {
    if tasted.drops_by_fruit[Int(share.fruit)] * 100 < share.min_percent * bottle.bottle_size {
      return :too_little_fruit
    }
  }

  range = try @sharpness
  sharpness = tasted.sharpness
  if sharpness < range.low { :too_mild } else if sharpness > range.high { :too_sharp } else { none }
}

pub spec fn is_all_aged(offered: Bottle, years: Int) -> Bool {
  every harvest, _ in offered.vinegar.blend.parts { harvest + 4 * years <= offered.bottled }
}

spec fn has_share(offered: Bottle, share: FruitShare) -> Bool {
  drops = orchard.drops_of_fruit(offered.vinegar.blend.parts, share.fruit)
  drops * 100 >= share.min_percent * bottle.bottle_size
}

// What each bottle earns, before any tip.
pub fn Demand.price(self) -> Int {
  for_age = 8 * (@min_years else 0)
  for_fruit = (@share?.min_percent else 0) / 5
  for_sharpness = if @sharpness is none { 0 } else { 20 }
  10 + for_age + for_fruit + for_sharpness
}

pub data ShopOrder { posted: Season, customer: Customer, bottles: Int, demand: Demand }

// The customer tips 1% for each point of their favorite wood's note.
fn ShopOrder.price_with_tip(self, flavor: Flavor) -> Int {
  @demand.price() * (100 + flavor.points(@customer.favorite)) / 100
}

pub fn ShopOrder.pays_for(self, offered: Bottle) -> Int { @price_with_tip(offered.vinegar.flavor) }

// The bottles that would earn the most, up to as many as the order is for.
pub fn ShopOrder.best_from(self, rack: [Tasting]) -> List<BottleNumber> {
  claim every number in result {
    any tasted in rack { tasted.number == number }
  }

  suitable = rack.filter_map(tasted => if @demand.verdict_on(tasted) is none {
    some((-@price_with_tip(tasted.flavor), tasted.number))
  } else {
    none
  })

  suitable.sorted().first_items(@bottles).map(((_, number)) => number)
}

pub const seasons_open = 24

// The earliest order that's still on the board.
pub fn first_open(season: Season) -> Season { max(season - seasons_open + 1, 0) }

pub fn order_posted_in(posted: Season) -> ShopOrder {
  var dice = random.new(-1 - posted)  // The weather has the seeds from 0 up.
  ShopOrder {
    posted,
    customer: Customer.all[dice.below(Customer.all.size)],
    bottles: 2 + dice.below(5),
    demand: random_demand(edit dice),
  }
}

// Sharpness is only asked for by itself, since with a fruit or an age it could be out of reach.
fn random_demand(edit dice: random.Rng) -> Demand {
  min_years = 2 + dice.below(9)
  share = FruitShare {
    fruit: Fruit.all[dice.below(Fruit.all.size)],
    min_percent: 30 + 10 * dice.below(8),
  }

  low = 400 + 25 * dice.below(14)
  match dice.below(4) {
    0 => Demand { min_years }
    1 => Demand { share }
    2 => Demand { min_years, share }
    else => Demand { sharpness: SharpnessRange { low, high: low + 50 } }
  }
}
