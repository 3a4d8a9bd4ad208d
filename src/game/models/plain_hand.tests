// The hand as README.md and NOTES.md describe him. He shares no code with hand_work.stet or with
// the functions in hand.stet, and judges bottles for himself.
import ../bottle { Bottle, BottleNumber }
import ../calendar { Season }
import ../cellar { Cellar }
import ../hand { Instructions, Totals }
import ../journal { Event }
import ../orchard { Fruit }
import ../shop { Demand }
import ../stated

pub data PlainHand {
  told: Instructions,
  turns_left: Int,
  totals: Totals = Totals {},
  events: List<Event> = [],  // What he recorded in his last turn.
}

// `served` is the shop orders that have been filled, by him or by the player.
pub fn PlainHand.take_turn(
  edit self,
  edit stock: Cellar,
  edit served: Set<Season>,
  season: Season,
) {
  @events = []
  if @turns_left == 0 { return }
  @press(edit stock, season)
  for posted in season - 23..=season {
    if @told.fill_orders and not served.has(posted) and @serve(edit stock, posted) {
      served.add(posted)
    }
  }

  @go_to_market(edit stock)
  @turns_left -= 1
  if @turns_left == 0 { @events.push(:hand_term_ended) }
}

fn PlainHand.press(edit self, edit stock: Cellar, season: Season) {
  var left = orchard.crop(season)
  for entry in copy @told.press {
    drops = min(left, stated.barrel_drops - stock.barrels[entry.into].volume())
    if drops == 0 or not entry.fruits.has(Fruit.all[season % 4]) { continue }
    left -= stock.press(entry.into, season, drops)
    @totals.pressed += drops
    @events.push(:hand_pressed(entry.into, drops))
  }
}

// Returns whether he filled the order.
fn PlainHand.serve(edit self, edit stock: Cellar, posted: Season) -> Bool {
  order = shop.order_posted_in(posted)
  var offer =
    stock.rack.filter(racked => not @told.keep.has(racked.number) and suits(order.demand, racked))

  if offer.size < order.bottles { return false }
  offer.sort_by(racked => -order.pays_for(racked))
  offer.truncate(order.bottles)
  paid = offer.sum(racked => order.pays_for(racked))
  numbers = offer.map(racked => racked.number).sorted()
  _ = stock.sell(numbers)
  @totals.orders_filled += 1
  @totals.bottles_sold += numbers.size
  @totals.earned += paid - paid / 10
  @events.push(:hand_filled_order(order.customer, numbers, paid, paid / 10))
  true
}

fn PlainHand.go_to_market(edit self, edit stock: Cellar) {
  var numbers = List<BottleNumber>(), paid = 0
  while @told.rack_limit is some(limit) and stock.rack.size - numbers.size > limit {
    var first: Int? = none
    for at, racked in stock.rack {
      if @told.keep.has(racked.number) or numbers.has(racked.number) { continue }
      if first is not some(best) or age(racked) <= age(stock.rack[best]) { first = at }
    }

    chosen = stock.rack[first else break]
    numbers.push(chosen.number)
    paid += chosen.market_price()
  }

  if numbers.is_empty() { return }
  _ = stock.sell(numbers)
  @totals.bottles_sold += numbers.size
  @totals.earned += paid
  @events.push(:hand_sold_at_market(numbers.sorted(), paid))
}

fn age(racked: Bottle) -> Int {
  var youngest = racked.bottled
  for harvest, _ in racked.vinegar.blend.parts {
    youngest = min(youngest, racked.bottled - harvest)
  }

  youngest
}

fn suits(demand: Demand, racked: Bottle) -> Bool {
  var of_fruit = 0
  for harvest, drops in racked.vinegar.blend.parts {
    if demand.share?.fruit == Fruit.all[harvest % 4] { of_fruit += drops }
  }

  sharpness = orchard.sharpness(racked.vinegar.blend, racked.bottled)
  age(racked) >= 4 * (demand.min_years else 0)
    and 100 * of_fruit >= stated.bottle_drops * (demand.share?.min_percent else 0)
    and (demand.sharpness is not some(range) or range.low <= sharpness <= range.high)
}
