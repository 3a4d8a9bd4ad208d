// One player's whole game. Nothing here reads a clock or a disk.
part hand_work, rules, proofs/checking_in, proofs/hands_turn

import server/store
import ./blend { Drops, Harvest, drops_per_liter }
import ./bottle { Bottle, BottleNumber }
import ./calendar { Calendar, Season }
import ./cellar { BarrelIndex, BottleCount, BottleNumbers, Cellar }
import ./hand { Hand, Instructions, Totals, Worker }
import ./journal { Journal, Record }
import ./orchard
import ./refusal { Refusal }
import ./shop
import ./solera { BottlesPerRun, Interval, StandingOrder }
import ./wood { Wood }

pub type Loft {
  pub readonly calendar: Calendar,
  pub readonly season: Season,
  pub readonly cellar: Cellar,
  pub readonly journal: Journal,
  pub readonly standing_orders: List<StandingOrder> = [],
  last_standing_order: Int = 0,
  pub readonly coins: Size = 0,
  filled_orders: List<Season> = [],  // Only the recent ones, which would otherwise be open.
  pub readonly hand: Hand? = none,
}
  claim every method { follows(old self, self) }
  claim every method except [take_labels] { hands_over(old self, self, []) }

  // A move takes no time, so what it presses or bottles has the date of the season that it's made
  // in.
  claim every method { @season == old @season }
  claim every method except [fill_bottles] { @cellar.bottles_made == old @cellar.bottles_made }

  // Only a sale earns coins, and only a sale or a pouring leaves a label behind.
  claim every method except [
    sell_at_market,
    fill_order,
    let_hand_work,
    fill_open_orders,
    sell_surplus,
  ] { sells_nothing(old self, self) }

  claim every method except [
    sell_at_market,
    fill_order,
    let_hand_work,
    fill_open_orders,
    sell_surplus,
    pour_back,
  ] { adds_no_past_label(old self, self) }

  claim every method except [pour_back] { cellar.pours_nothing(old @cellar, @cellar) }
  claim every method { cellar.counts_its_pouring(old @cellar, @cellar, @season) }

  // No move matures a barrel, and most can't touch one at all.
  claim every method except [mature] { identical(@cellar.evaporated, old @cellar.evaporated) }
  claim every method except [
    mature,
    press,
    fill_bottles,
    pour_back,
    buy_barrel,
    let_hand_work,
    press_as_told,
  ] { identical(@cellar.barrels, old @cellar.barrels) }

  claim every method except [hire, dismiss_hand, let_hand_work] { identical(@hand, old @hand) }

pub Loft is store.Row
pub Loft is Equal

const inherited_barrels: List<Wood> = [:oak, :chestnut, :acacia, :oak]

// What the preserver pressed in her six years: the season, the barrel and the liters.
const inherited_pressings: List<(Season, BarrelIndex, Size)> = [
  (2, 0, 20),
  (6, 0, 10),
  (10, 1, 18),
  (13, 1, 12),
  (18, 2, 18),
  (19, 2, 12),
]

// The loft that a new player takes over, which has something to bottle on their first visit.
pub fn Loft.inherited(dates: Calendar) -> Loft {
  claim result.is_fair_start()
  claim result.season == calendar.arrival and identical(result.calendar, dates)

  var loft = Loft { calendar: dates, season: 0, cellar: Cellar(), journal: Journal() }
  for made_of in inherited_barrels { loft.cellar.add_barrel(made_of) }
  for (season, into, liters) in inherited_pressings {
    invariant loft.is_fair_start() and loft.standing_orders.is_empty() and loft.hand is none
    invariant loft.season <= calendar.arrival and identical(loft.calendar, dates)

    loft = loft.in_season(season)
    loft.press(into, liters * drops_per_liter) catch _ { panic("her pressings fit") }
  }

  Loft { ..loft.in_season(calendar.arrival), journal: Journal() }
}

// The loft as it stands at `now`. If the clock has been set back, it waits for it to catch up.
pub fn Loft.at(take self, now: Moment) -> Loft {
  claim result.season == max(@season, @calendar.season_at(now))
  claim follows_untouched(self, result)
  claim result.season > @season or identical(result, self)

  // Whatever is pressed meanwhile goes into a barrel that its fruit was named for.
  claim before Cellar.press(_, into, harvest, _) {
    (old self).hand is some(hired) and is_told_to_press(hired, into, harvest)
  }

  @in_season(@calendar.season_at(now))
}

// A loft that was brought up to date at some time in between ends up exactly like one that wasn't.
// The calls that don't return need tallies near 2^56 drops, which is billions of harvests.
pub proof fn checking_in_changes_nothing(loft: Loft, visit: Moment, end: Moment) {
  require visit <= end
  claim if loft.at(visit) returns seen
      and seen.at(end) returns visited
      and loft.at(end) returns left_alone {
    identical(visited, left_alone)
  }

  waiting_in_two_parts(loft, loft.calendar.season_at(visit), loft.calendar.season_at(end))
}

fn Loft.has_working_hand(self) -> Bool { @hand is some(hired) and hired.has_turn_after(@season) }

// Whether nothing more can happen until the player makes a move.
fn Loft.is_at_rest(self) -> Bool { @cellar.is_dry() and not @has_working_hand() }

// The loft as a page shows it at `now`, which isn't for saving. A hand can sell more labels than a
// request has memory for, so this drops them all but the one that's `traced`.
pub fn Loft.shown_at(take self, now: Moment, traced: Size? = none) -> Loft {
  claim shows_no_move(old self, result)

  while @has_working_hand() and @season < @calendar.season_at(now) {
    invariant shows_no_move(old self, self) and @season >= old @season

    self = @next_season()
    @journal.keep_labels(@take_labels().filter(label => traced == label.number))
  }

  @at(now)
}

const seasons_per_stage = 64
const label_lines_per_stage = 2_000_000

// A working hand about doubles what a season costs. A stage also saves the label of each bottle
// that he sells, with a line for each harvest, so it's shorter still if those could be many.
fn Loft.stage_length(self) -> Int {
  claim 1 <= result <= 64 and (@has_working_hand() or result == 64)

  if not @has_working_hand() { return seasons_per_stage }
  bottles = min(@standing_orders.sum(order => Int(order.bottles)), cellar.rack_size)
  harvests = @cellar.barrels.map(cask => cask.vinegar.blend.parts.size).max() else 0
  (label_lines_per_stage / max(bottles * harvests, 1)).clamp(1, seasons_per_stage / 2)
}

// A time partway to `now`, if getting there in one go could take long.
pub fn Loft.stage_toward(self, now: Moment) -> Moment? {
  // Each stage gets its length nearer, and no more than that is left to play out after the last.
  claim if @season >= calendar.arrival {
    match result {
      some(partway) => partway < now and @calendar.season_at(partway) == @season + @stage_length()
      none => @is_at_rest() or @calendar.season_at(now) <= @season + @stage_length()
    }
  }

  claim if result is some(partway) { @calendar.season_at(partway) <= @calendar.season_at(now) }

  stage = @calendar.end_of(@season + @stage_length() - 1)
  if stage < now and not @is_at_rest() { stage } else { none }
}

fn Loft.in_season(take self, season: Season) -> Loft {
  claim identical(after_waiting(old self, season), some(result))
  claim result.season == max(old @season, season)
  claim follows_untouched(old self, result)

  while @season < season {
    invariant identical(after_waiting(self, season), after_waiting(old self, season))
    invariant follows_untouched(old self, self)

    // Every loft comes to rest, so the remainder of a long absence costs nothing.
    if @is_at_rest() { @season = season } else { self = @next_season() }
  }

  self
}

fn Loft.next_season(take self) -> Loft {
  claim result.season == old @season + 1
  claim follows_untouched(old self, result)

  if not @cellar.is_dry() { @mature() }
  @season += 1
  for order in @standing_orders {
    invariant follows_untouched(old self, self)

    if order.next_run(@season - 1) == @season { order.run(edit @cellar, edit @journal, @season) }
  }

  @let_hand_work()
  self
}

fn Loft.mature(edit self) {
  volumes_before = @cellar.barrels.map(cask => cask.volume())
  evaporated_before = @cellar.evaporated.volume
  @cellar.mature(@season)
  @journal.note(@season, :evaporated(@cellar.evaporated.volume - evaporated_before))
  for index, cask in @cellar.barrels {
    if cask.volume() == 0 and volumes_before[index] > 0 { @journal.note(@season, :ran_dry(index)) }
  }
}

// Hands over the records that have been made since this was last called.
pub fn Loft.file_records(edit self, keep: fn(Size, Record)) { @journal.file(keep) }

// The same for the labels of the bottles that have left the rack.
pub fn Loft.take_labels(edit self) -> List<Bottle> {
  claim identical(result, old @journal.past_labels) and @journal.past_labels.is_empty()
  claim hands_over(old self, self, result)

  @journal.take_labels()
}

// Presses this season's fruit into a barrel. With no amount, it presses as much as it can.
pub fn Loft.press(edit self, into: BarrelIndex, wanted: Drops?, by: Worker = :player) {
  drops = @cellar.press(into, @season, wanted)
  @journal.note(@season, match by {
    :player => :pressed(into, drops)
    :hand => :hand_pressed(into, drops)
  })
}

pub fn Loft.fill_bottles(edit self, source: BarrelIndex, count: BottleCount) {
  first = @cellar.fill_bottles(source, count, @season)
  @journal.note(@season, :bottled(source, first, count))
}

pub fn Loft.pour_back(edit self, into: BarrelIndex, numbers: BottleNumbers) {
  claim succeeds == (old @cellar).may_pour_back(into, numbers, @season)
  claim if succeeds {
    cellar.is_pouring(old @cellar, @cellar, into, numbers)
      and identical(
        @journal.past_labels,
        old @journal.past_labels + (old @cellar.rack).filter(racked => numbers.has(racked.number)),
      )
  }

  claim if fails { identical(self, old self) }

  // It's free.
  claim identical(self, Loft { ..old self, cellar: @cellar, journal: @journal })

  // No drop leaves a bottle to count as older than its label says.
  claim every racked in old @cellar.rack {
    @season - (racked.vinegar.blend.youngest() else 0) <= racked.youngest_age()
      or any kept in @cellar.rack { identical(kept, racked) }
  }

  bottles = @cellar.pour_back(into, numbers, @season)
  @journal.note(@season, :poured_back(into, numbers.sorted()))
  @journal.keep_labels(bottles)
}

// However a loft goes on after a pouring, no list with a poured bottle in it is on the rack, as
// it has to be to be sold or poured.
pub proof fn poured_bottle_is_gone_for_good(
  before: Cellar,
  poured: Cellar,
  later: Cellar,
  into: BarrelIndex,
  numbers: [BottleNumber],
  offer: [BottleNumber],
) {
  require before.has_on_rack(numbers), cellar.is_pouring(before, poured, into, numbers)
  require cellar.keeps_its_bottles(before, poured), cellar.keeps_its_bottles(poured, later)
  claim if any number in offer { numbers.has(number) } { not later.has_on_rack(offer) }
}

pub fn Loft.leave_standing_order(
  edit self,
  barrels: [BarrelIndex],
  bottles: BottlesPerRun,
  every_seasons: Interval,
) -> StandingOrder {
  if barrels.any(index => index >= @cellar.barrels.size) { fail Refusal.no_such_barrel }
  if Set.of(barrels).size < barrels.size { fail Refusal.listed_twice }
  if @standing_orders.any(other => other.barrels.any(index => barrels.has(index))) {
    fail Refusal.barrel_in_use
  }

  @last_standing_order += 1
  order = StandingOrder {
    number: @last_standing_order,
    barrels,
    bottles,
    every_seasons,
    left_in: @season,
  }

  @standing_orders.push(order)
  order
}

pub fn Loft.cancel_standing_order(edit self, number: Int) {
  at = @standing_orders.find_where(order => order.number == number) else fail Refusal.no_such_order
  _ = @standing_orders.remove(at)
}

// Hires a hand in place of any earlier one. His first turn is the next.
pub fn Loft.hire(edit self, told: Instructions) -> Hand {
  claim if succeeds {
    identical(self, Loft { ..old self, hand: Hand { told, hired_in: old @season } })
  }

  claim if fails { identical(self, old self) }

  barrels = told.press.map(entry => entry.into)
  if barrels.any(index => index >= @cellar.barrels.size) { fail Refusal.no_such_barrel }
  if Set.of(barrels).size < barrels.size { fail Refusal.listed_twice }
  _ = @cellar.pick(told.keep)

  hired = Hand { told, hired_in: @season }
  @hand = hired
  hired
}

pub fn Loft.dismiss_hand(edit self) {
  if @hand is none { fail Refusal.no_hand }
  @hand = none
}

// Returns what the bottles earned.
pub fn Loft.sell_at_market(edit self, numbers: [BottleNumber], by: Worker = :player) -> Size {
  claim succeeds == (old @cellar).has_on_rack(numbers)
  claim if succeeds { is_sale(old self, self, numbers, result) }
  claim if fails { identical(self, old self) }

  bottles = @cellar.pick(numbers)
  earned = bottles.sum(offered => offered.market_price())
  @cellar.sell(numbers)
  @coins += earned
  @journal.note(@season, match by {
    :player => :sold_at_market(numbers, earned)
    :hand => :hand_sold_at_market(numbers, earned)
  })

  @journal.keep_labels(bottles)
  earned
}

// Whether the shop order that's posted in this season can be filled now.
pub fn Loft.is_open(self, posted: Season) -> Bool {
  shop.first_open(@season) <= posted <= @season and not @filled_orders.has(posted)
}

// Returns what the bottles earned for the player.
pub fn Loft.fill_order(
  edit self,
  posted: Season,
  numbers: [BottleNumber],
  by: Worker = :player,
) -> Size {
  // No bottle leaves the rack for this order if any part of it is under the minimum age.
  claim if shop.order_posted_in(posted).demand.min_years is some(years) {
    every racked in old @cellar.rack {
      shop.is_all_aged(racked, years) or any kept in @cellar.rack { identical(kept, racked) }
    }
  }

  // An offer is taken exactly if the order is open, and it's the right number of suitable bottles.
  spec wanted = shop.order_posted_in(posted)
  claim succeeds
    == ((old self).is_open(posted)
      and numbers.size == wanted.bottles
      and (old @cellar).has_on_rack(numbers)
      and every racked in old @cellar.rack {
        not numbers.has(racked.number) or wanted.demand.refusal(racked) is none
      })

  // That closes this order, and no other.
  claim if succeeds {
    every other: Season {
      @is_open(other) == (other != posted and (old self).is_open(other))
    }
  }

  claim if succeeds { is_sale(old self, self, numbers, result) }
  spec listed = wanted.demand.price() * wanted.bottles
  claim if succeeds {
    result >= if by is :hand { listed - listed / 10 } else { listed }
  }

  claim if fails { identical(self, old self) }

  if posted > @season { fail Refusal.no_such_order }
  if not @is_open(posted) { fail Refusal.order_closed }
  order = shop.order_posted_in(posted)
  bottles = @cellar.pick(numbers)
  if bottles.size != order.bottles { fail Refusal.wrong_count }
  for offered in bottles {
    if order.demand.refusal(offered) is some(reason) { fail reason }
  }

  paid = bottles.sum(offered => order.pays_for(offered))
  prove paid >= listed
  fee = by.fee_on(paid)
  earned = paid - fee
  @cellar.sell(numbers)
  @coins += earned
  @filled_orders.retain(earlier => earlier >= shop.first_open(@season))
  @filled_orders.push(posted)
  @journal.note(@season, match by {
    :player => :filled_order(order.customer, numbers, paid)
    :hand => :hand_filled_order(order.customer, numbers, paid, fee)
  })

  @journal.keep_labels(bottles)
  earned
}

const max_barrels = 12

// Each barrel costs more than the last. This is none once the loft is full.
pub fn Loft.barrel_price(self) -> Size? {
  bought = @cellar.barrels.size - inherited_barrels.size
  if @cellar.barrels.size < max_barrels { 200 * (bought + 1) * (bought + 1) } else { none }
}

pub fn Loft.buy_barrel(edit self, made_of: Wood) -> BarrelIndex {
  price = @barrel_price() else fail Refusal.loft_full
  if price > @coins { fail Refusal.not_enough_coins }
  index = @cellar.barrels.size
  @coins -= price
  @cellar.add_barrel(made_of)
  @journal.note(@season, :bought_barrel(index, made_of, price))
  index
}
