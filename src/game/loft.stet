// One player's whole game. Nothing here reads a clock or a disk.
part inheritance, seasons, stages, hand_work, rules
part proofs/checking_in, proofs/hands_turn, proofs/poured_bottles

import server/store
import ./blend { Drops, Harvest, drops_per_liter }
import ./bottle { Bottle, BottleNumber }
import ./calendar { Calendar, Season }
import ./cellar { BarrelIndex, BottleCount, BottleNumbers, Cellar }
import ./hand { Hand, Instructions, Totals, Worker }
import ./journal { Journal, Record }
import ./orchard
import ./refusal { Refusal }
import ./shop
import ./solera { BottlesPerRun, Interval, StandingOrder }
import ./wood { Wood }

pub type Loft {
  pub readonly calendar: Calendar,
  pub readonly season: Season,
  pub readonly cellar: Cellar,
  pub readonly journal: Journal,
  pub readonly standing_orders: List<StandingOrder> = [],
  last_standing_order: Int = 0,
  pub readonly coins: Size = 0,
  filled_orders: List<Season> = [],  // Only the recent ones, which would otherwise be open.
  pub readonly hand: Hand? = none,
}
  claim every method { follows(old self, self) }
  claim every method except [take_labels] { hands_over(old self, self, []) }

  // A move takes no time, so what it presses or bottles has the date of the season that it's made
  // in.
  claim every method { @season == old @season }
  claim every method except [fill_bottles] { @cellar.bottles_made == old @cellar.bottles_made }

  // Only a sale earns coins, and only a sale or a pouring leaves a label behind.
  claim every method except [
    sell_at_market,
    fill_order,
    let_hand_work,
    fill_open_orders,
    sell_surplus,
  ] { sells_nothing(old self, self) }

  claim every method except [
    sell_at_market,
    fill_order,
    let_hand_work,
    fill_open_orders,
    sell_surplus,
    pour_back,
  ] { adds_no_past_label(old self, self) }

  claim every method except [pour_back] { cellar.pours_nothing(old @cellar, @cellar) }
  claim every method { cellar.counts_its_pouring(old @cellar, @cellar, @season) }

  // No move matures a barrel, and most can't touch one at all.
  claim every method except [mature] { identical(@cellar.evaporated, old @cellar.evaporated) }
  claim every method except [
    mature,
    press,
    fill_bottles,
    pour_back,
    buy_barrel,
    let_hand_work,
    press_as_told,
  ] { identical(@cellar.barrels, old @cellar.barrels) }

  claim every method except [hire, dismiss_hand, let_hand_work] { identical(@hand, old @hand) }

pub Loft is store.Row
pub Loft is Equal

// Hands over the records that have been made since this was last called.
pub fn Loft.file_records(edit self, keep: fn(Size, Record)) { @journal.file(keep) }

// The same for the labels of the bottles that have left the rack.
pub fn Loft.take_labels(edit self) -> List<Bottle> {
  claim identical(result, old @journal.past_labels) and @journal.past_labels.is_empty()
  claim hands_over(old self, self, result)

  @journal.take_labels()
}

// Presses this season's fruit into a barrel. With no amount, it presses as much as it can.
pub fn Loft.press(edit self, into: BarrelIndex, wanted: Drops?, by: Worker = :player) {
  drops = @cellar.press(into, @season, wanted)
  @journal.note(@season, match by {
    :player => :pressed(into, drops)
    :hand => :hand_pressed(into, drops)
  })
}

pub fn Loft.fill_bottles(edit self, source: BarrelIndex, count: BottleCount) {
  first = @cellar.fill_bottles(source, count, @season)
  @journal.note(@season, :bottled(source, first, count))
}

pub fn Loft.pour_back(edit self, into: BarrelIndex, numbers: BottleNumbers) {
  claim succeeds == (old @cellar).may_pour_back(into, numbers, @season)
  claim if succeeds {
    cellar.is_pouring(old @cellar, @cellar, into, numbers)
      and identical(
        @journal.past_labels,
        old @journal.past_labels + (old @cellar.rack).filter(racked => numbers.has(racked.number)),
      )
  }

  claim if fails { identical(self, old self) }

  // It's free.
  claim identical(self, Loft { ..old self, cellar: @cellar, journal: @journal })

  // No drop leaves a bottle to count as older than its label says.
  claim every racked in old @cellar.rack {
    @season - (racked.vinegar.blend.youngest() else 0) <= racked.youngest_age()
      or any kept in @cellar.rack { identical(kept, racked) }
  }

  bottles = @cellar.pour_back(into, numbers, @season)
  @journal.note(@season, :poured_back(into, numbers.sorted()))
  @journal.keep_labels(bottles)
}

pub fn Loft.leave_standing_order(
  edit self,
  barrels: [BarrelIndex],
  bottles: BottlesPerRun,
  every_seasons: Interval,
) -> StandingOrder {
  if barrels.any(index => index >= @cellar.barrels.size) { fail Refusal.no_such_barrel }
  if Set.of(barrels).size < barrels.size { fail Refusal.listed_twice }
  if @standing_orders.any(other => other.barrels.any(index => barrels.has(index))) {
    fail Refusal.barrel_in_use
  }

  @last_standing_order += 1
  order = StandingOrder {
    number: @last_standing_order,
    barrels,
    bottles,
    every_seasons,
    left_in: @season,
  }

  @standing_orders.push(order)
  order
}

pub fn Loft.cancel_standing_order(edit self, number: Int) {
  at = @standing_orders.find_where(order => order.number == number) else fail Refusal.no_such_order
  _ = @standing_orders.remove(at)
}

// Hires a hand in place of any earlier one. His first turn is the next.
pub fn Loft.hire(edit self, told: Instructions) -> Hand {
  claim if succeeds {
    identical(self, Loft { ..old self, hand: Hand { told, hired_in: old @season } })
  }

  claim if fails { identical(self, old self) }

  barrels = told.press.map(entry => entry.into)
  if barrels.any(index => index >= @cellar.barrels.size) { fail Refusal.no_such_barrel }
  if Set.of(barrels).size < barrels.size { fail Refusal.listed_twice }
  _ = @cellar.pick(told.keep)

  hired = Hand { told, hired_in: @season }
  @hand = hired
  hired
}

pub fn Loft.dismiss_hand(edit self) {
  if @hand is none { fail Refusal.no_hand }
  @hand = none
}

// Returns what the bottles earned.
pub fn Loft.sell_at_market(edit self, numbers: [BottleNumber], by: Worker = :player) -> Size {
  claim succeeds == (old @cellar).has_on_rack(numbers)
  claim if succeeds { is_sale(old self, self, numbers, result) }
  claim if fails { identical(self, old self) }

  bottles = @cellar.pick(numbers)
  earned = bottles.sum(offered => offered.market_price())
  @cellar.sell(numbers)
  @coins += earned
  @journal.note(@season, match by {
    :player => :sold_at_market(numbers, earned)
    :hand => :hand_sold_at_market(numbers, earned)
  })

  @journal.keep_labels(bottles)
  earned
}

// Whether the shop order that's posted in this season can be filled now.
pub fn Loft.is_open(self, posted: Season) -> Bool {
  shop.first_open(@season) <= posted <= @season and not @filled_orders.has(posted)
}

// Returns what the bottles earned for the player.
pub fn Loft.fill_order(
  edit self,
  posted: Season,
  numbers: [BottleNumber],
  by: Worker = :player,
) -> Size {
  // No bottle leaves the rack for this order if any part of it is under the minimum age.
  claim if shop.order_posted_in(posted).demand.min_years is some(years) {
    every racked in old @cellar.rack {
      shop.is_all_aged(racked, years) or any kept in @cellar.rack { identical(kept, racked) }
    }
  }

  // An offer is taken exactly if the order is open, and it's the right number of suitable bottles.
  spec wanted = shop.order_posted_in(posted)
  claim succeeds
    == ((old self).is_open(posted)
      and numbers.size == wanted.bottles
      and (old @cellar).has_on_rack(numbers)
      and every racked in old @cellar.rack {
        not numbers.has(racked.number) or wanted.demand.refusal(racked) is none
      })

  // That closes this order, and no other.
  claim if succeeds {
    every other: Season {
      @is_open(other) == (other != posted and (old self).is_open(other))
    }
  }

  claim if succeeds { is_sale(old self, self, numbers, result) }
  spec listed = wanted.demand.price() * wanted.bottles
  claim if succeeds {
    result >= if by is :hand { listed - listed / 10 } else { listed }
  }

  claim if fails { identical(self, old self) }

  if posted > @season { fail Refusal.no_such_order }
  if not @is_open(posted) { fail Refusal.order_closed }
  order = shop.order_posted_in(posted)
  bottles = @cellar.pick(numbers)
  if bottles.size != order.bottles { fail Refusal.wrong_count }
  for offered in bottles {
    if order.demand.refusal(offered) is some(reason) { fail reason }
  }

  paid = bottles.sum(offered => order.pays_for(offered))
  prove paid >= listed
  fee = by.fee_on(paid)
  earned = paid - fee
  @cellar.sell(numbers)
  @coins += earned
  @filled_orders.retain(earlier => earlier >= shop.first_open(@season))
  @filled_orders.push(posted)
  @journal.note(@season, match by {
    :player => :filled_order(order.customer, numbers, paid)
    :hand => :hand_filled_order(order.customer, numbers, paid, fee)
  })

  @journal.keep_labels(bottles)
  earned
}

const max_barrels = 12

// Each barrel costs more than the last. This is none once the loft is full.
pub fn Loft.barrel_price(self) -> Size? {
  bought = @cellar.barrels.size - inherited_barrels.size
  if @cellar.barrels.size < max_barrels { 200 * (bought + 1) * (bought + 1) } else { none }
}

pub fn Loft.buy_barrel(edit self, made_of: Wood) -> BarrelIndex {
  price = @barrel_price() else fail Refusal.loft_full
  if price > @coins { fail Refusal.not_enough_coins }
  index = @cellar.barrels.size
  @coins -= price
  @cellar.add_barrel(made_of)
  @journal.note(@season, :bought_barrel(index, made_of, price))
  index
}
