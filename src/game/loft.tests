import random
import ./barrel { Barrel }
import ./blend { Blend }
import ./hand { Pressing, RackLimit }
import ./journal { Event }
import ./orchard { Fruit }
import ./shop { Demand }

fn new_loft() -> Loft { Loft.inherited(Calendar(Moment.epoch(), 3600)) }

fn hour(count: Int) -> Moment { Moment.epoch() + 1h * count }

test "a new player inherits three aged barrels and an empty one" {
  loft = new_loft()
  expect loft.season == calendar.arrival
  expect loft.cellar.barrels.filter_map(cask => cask.vinegar.blend.youngest()) == [6, 13, 19]
  expect loft.cellar.barrels[3].volume() == 0
}

test "a clock that's set back doesn't undo or repeat a season" {
  later = new_loft().at(hour(10))
  expect later.at(hour(3)) == later
  expect later.at(hour(3)).at(hour(12)) == new_loft().at(hour(12))
}

test "after billions of seasons away, everything has evaporated" {
  loft = Loft.inherited(Calendar(Moment.epoch(), 1)).at(hour(1_000_000))
  expect loft.season == calendar.arrival + 3_600_000_000
  expect loft.cellar.evaporated == loft.cellar.pressed
}

test "a term ends on its date in a dry loft too, and the seasons after it cost nothing" {
  var loft = Loft.inherited(Calendar(Moment.epoch(), 1)).at(hour(1))
  expect loft.cellar.is_dry()
  hired = loft.hire(Instructions { seasons: 400 })
  expect loft.stage_toward(hour(2)) is not none

  later = loft.at(hour(1_000_000))
  expect later.journal.unfiled[loft.journal.unfiled.size..]
    == [Record { season: hired.hired_in + 400, event: :hand_term_ended }]
  expect later.stage_toward(hour(2_000_000)) is none
}

test "the records account for all that evaporates, and say once when each barrel dries out" {
  loft = new_loft().at(hour(5000))
  events = loft.journal.unfiled.map(record => record.event)
  expect events.sum(event => if event is :evaporated(drops) { Int(drops) } else { 0 })
    == new_loft().cellar.barrels.sum(cask => cask.volume())
  expect events.count(event => event is :ran_dry(_)) == 3
}

test "the loft holds twelve barrels" {
  var loft = Loft { ..new_loft(), coins: 50_000 }
  for index in 4..12 { expect loft.buy_barrel(:oak) == index }
  expect loft.buy_barrel(:oak) fails :loft_full
  expect loft.coins == 9_200
}

type Few = Int where 1 <= it <= 12
type AnyBarrel = Int where 0 <= it <= 5

type Move =
  | stay_away(u8)
  | fill(AnyBarrel, Few?)
  | fill_bottles(AnyBarrel, BottleCount)
  | leave_order(
    first: AnyBarrel,
    more: AnyBarrel,
    listing: u8,
    bottles: BottlesPerRun,
    interval: Few,
  )
  | cancel_order(Few)
  | serve_customers
  | sell_some(Few)
  | buy_barrel(Wood)
  | decant(source: AnyBarrel, BottleCount, into: AnyBarrel)

fn shuffled_row(first: Int, count: Size, seed: u8) -> List<BarrelIndex> {
  var row = List.filled_by(count, at => BarrelIndex(first + at)), dice = random.new(seed)
  dice.shuffle(edit row)
  row
}

fn Loft.make(edit self, move: Move, edit served: Set<Season>) {
  match move {
    :stay_away(_) => {}
    :fill(into, liters) => @press(into, liters.map(count => Drops(count * drops_per_liter)))
    :fill_bottles(source, count) => @fill_bottles(source, count)
    :leave_order(first, more, listing, bottles, interval) =>
      _ = @leave_standing_order(shuffled_row(first, more + 1, listing), bottles, interval)
    :cancel_order(number) => @cancel_standing_order(number)
    :serve_customers => for posted in shop.first_open(@season)..@season + 1 {
      offer = shop.order_posted_in(posted).best_from(@cellar.rack.map(shop.taste))
      _ = @fill_order(posted, offer) catch _ { continue }

      expect not served.has(posted)
      served.add(posted)
    }
    :sell_some(count) =>
      _ = @sell_at_market(@cellar.rack.first_items(count).map(racked => racked.number))
    :buy_barrel(made_of) => _ = @buy_barrel(made_of)
    :decant(source, count, into) => {
      // This is two moves, so the first is only kept if the second is accepted.
      var tried = copy self
      tried.fill_bottles(source, count)
      tried.pour_back(into, tried.cellar.rack.last_items(count).map(racked => racked.number))
      self = tried
    }
  }
}

fn Loft.poured_by_the_records(self) -> List<BottleNumber> {
  var poured = List<BottleNumber>()
  for record in @journal.unfiled {
    if record.event is :poured_back(_, numbers) { poured.extend(numbers) }
  }

  poured
}

// This goes by the sold bottles' own labels, where the proof goes by the cellar's tally of them.
fn Loft.everything_poured_together(self) -> Blend {
  var total = copy @cellar.evaporated
  for cask in @cellar.barrels { total.mix_in(cask.vinegar.blend) }
  poured = Set.of(@poured_by_the_records())
  for label in @cellar.rack + @journal.past_labels {
    if not poured.has(label.number) { total.mix_in(label.vinegar.blend) }
  }

  total
}

fn Loft.coins_by_the_records(self) -> Int {
  @journal.unfiled.sum(record => match record.event {
    :sold_at_market(_, coins) | :filled_order(_, _, coins) => Int(coins)
    :hand_sold_at_market(_, coins) => Int(coins)
    :hand_filled_order(_, _, coins, fee) => coins - fee
    :bought_barrel(_, _, coins) => -coins
    else => 0
  })
}

test "in any game, the drops and the coins add up, and no order pays twice" (moves: List<Move>) {
  var loft = new_loft(), hours = 0, served = Set<Season>()
  for move in moves {
    hours += if move is :stay_away(away) { Int(away) } else { 1 }
    loft = loft.at(hour(hours))
    before = copy loft
    loft.make(move, edit served) catch _ { expect loft == before }

    expect loft.everything_poured_together() == loft.cellar.pressed
    expect loft.cellar.rack.size + loft.journal.past_labels.size == loft.cellar.bottles_made
    expect loft.coins_by_the_records() == loft.coins
  }
}

fn plain_is_older(first: Barrel, second: Barrel) -> Bool {
  var balance = 0
  for harvest, drops in first.vinegar.blend.parts { balance -= harvest * drops * second.volume() }
  for harvest, drops in second.vinegar.blend.parts { balance += harvest * drops * first.volume() }
  balance > 0
}

// A standing order's run as NOTES.md describes it. It shares no code with solera.stet.
fn plain_run(edit stock: Cellar, order: StandingOrder, season: Season) {
  var row = List<BarrelIndex>()
  for index in order.barrels {
    cask = stock.barrels[index]
    if cask.volume() == 0 { continue }
    row.insert(row.count(ranked => not plain_is_older(cask, stock.barrels[ranked])), index)
  }

  oldest = row.first() else return
  for _ in 0..order.bottles {
    if stock.barrels[oldest].volume() < 205_000 or stock.rack.size == 200 { break }
    _ = stock.fill_bottles(oldest, 1, season)
  }

  for place in 1..row.size {
    room = 600_000 - stock.barrels[row[place - 1]].volume()
    spare = stock.barrels[row[place]].volume() - 200_000
    if min(room, spare) > 0 { stock.top_up(row[place], row[place - 1], min(room, spare)) }
  }
}

fn Loft.plain_next_cellar(self) -> Cellar {
  var stock = copy @cellar
  stock.mature(@season)
  for order in @standing_orders {
    if (@season + 1 - order.left_in) % order.every_seasons == 0 {
      plain_run(edit stock, order, @season + 1)
    }
  }

  stock
}

test "in any game, standing orders bottle from the oldest and refill from the next, on their dates" (
  listing: u8,
  bottles: Few,
  interval: Few,
  moves: List<Move>,
) {
  var loft = Loft { ..new_loft(), coins: 1000 }, hours = 0, served = Set<Season>()
  _ = loft.leave_standing_order(shuffled_row(0, 4, listing), bottles, interval)
  for move in moves {
    for _ in 0..if move is :stay_away(away) { Int(away) } else { 1 } {
      expected = loft.plain_next_cellar()
      hours += 1
      loft = loft.at(hour(hours))
      expect loft.cellar == expected
    }

    loft.make(move, edit served) catch _ {}
  }
}

// The hand as NOTES.md describes him. He shares no code with hand.stet or hand_work.stet, and
// judges bottles for himself.
type PlainHand {
  told: Instructions,
  turns_left: Int,
  totals: Totals = Totals {},
  events: List<Event> = [],
}

fn PlainHand.take_turn(edit self, edit stock: Cellar, edit served: Set<Season>, season: Season) {
  @events = []
  if @turns_left == 0 { return }
  @press(edit stock, season)
  for posted in season - 23..=season {
    if @told.fill_orders and not served.has(posted) and @serve(edit stock, posted) {
      served.add(posted)
    }
  }

  @go_to_market(edit stock)
  @turns_left -= 1
  if @turns_left == 0 { @events.push(:hand_term_ended) }
}

fn PlainHand.press(edit self, edit stock: Cellar, season: Season) {
  var left = orchard.crop(season)
  for entry in copy @told.press {
    drops = min(left, 600_000 - stock.barrels[entry.into].volume())
    if drops == 0 or not entry.fruits.has(Fruit.all[season % 4]) { continue }
    left -= stock.press(entry.into, season, drops)
    @totals.pressed += drops
    @events.push(:hand_pressed(entry.into, drops))
  }
}

fn plain_age(racked: Bottle) -> Int {
  var youngest = racked.bottled
  for harvest, _ in racked.vinegar.blend.parts {
    youngest = min(youngest, racked.bottled - harvest)
  }

  youngest
}

fn plain_suits(demand: Demand, racked: Bottle) -> Bool {
  var of_fruit = 0
  for harvest, drops in racked.vinegar.blend.parts {
    if demand.share?.fruit == Fruit.all[harvest % 4] { of_fruit += drops }
  }

  sharpness = orchard.sharpness(racked.vinegar.blend, racked.bottled)
  plain_age(racked) >= 4 * (demand.min_years else 0)
    and of_fruit >= 50 * (demand.share?.min_percent else 0)
    and (demand.sharpness is not some(range) or range.low <= sharpness <= range.high)
}

// Returns whether he filled the order.
fn PlainHand.serve(edit self, edit stock: Cellar, posted: Season) -> Bool {
  order = shop.order_posted_in(posted)
  var offer = stock.rack.filter(
    racked => not @told.keep.has(racked.number) and plain_suits(order.demand, racked)
  )

  if offer.size < order.bottles { return false }
  offer.sort_by(racked => -order.pays_for(racked))
  offer.truncate(order.bottles)
  paid = offer.sum(racked => order.pays_for(racked))
  numbers = offer.map(racked => racked.number).sorted()
  _ = stock.sell(numbers)
  @totals.orders_filled += 1
  @totals.bottles_sold += numbers.size
  @totals.earned += paid - paid / 10
  @events.push(:hand_filled_order(order.customer, numbers, paid, paid / 10))
  true
}

fn PlainHand.go_to_market(edit self, edit stock: Cellar) {
  var numbers = List<BottleNumber>(), paid = 0
  while @told.rack_limit is some(limit) and stock.rack.size - numbers.size > limit {
    var first: Int? = none
    for at, racked in stock.rack {
      if @told.keep.has(racked.number) or numbers.has(racked.number) { continue }
      if first is not some(best) or plain_age(racked) <= plain_age(stock.rack[best]) { first = at }
    }

    chosen = stock.rack[first else break]
    numbers.push(chosen.number)
    paid += chosen.market_price()
  }

  if numbers.is_empty() { return }
  _ = stock.sell(numbers)
  @totals.bottles_sold += numbers.size
  @totals.earned += paid
  @events.push(:hand_sold_at_market(numbers.sorted(), paid))
}

// Each barrel gets the fruits whose bits are set in its byte, and every `keep_each`th bottle is
// kept.
data Hiring {
  seasons: Few,
  listing: u8,
  fruits: [u8; 4],
  fill_orders: Bool,
  rack_limit: RackLimit?,
  keep_each: Few,
}

fn Hiring.instructions(self, rack: [Bottle]) -> Instructions {
  Instructions {
    seasons: 3 * @seasons - 2,
    press: shuffled_row(0, 4, @listing).filter_map(into => {
      fruits = Fruit.all.filter(fruit => ((@fruits[into] >> Int(fruit)) & 1) == 1)
      if fruits.is_empty() { none } else { Pressing { into, fruits } }
    }),
    fill_orders: @fill_orders,
    rack_limit: @rack_limit,
    keep: rack.map(racked => racked.number).filter(number => number % @keep_each == 0),
  }
}

type Step = play(Move) | hire(Hiring) | dismiss | empty_barrels

fn is_hands_event(event: Event) -> Bool {
  event is :hand_pressed(_, _)
    | :hand_filled_order(_, _, _, _)
    | :hand_sold_at_market(_, _)
    | :hand_term_ended
}

// Bottles and sells all that it can, so that the last drops soon evaporate.
fn Loft.empty_barrels(edit self) {
  for index in 0..@cellar.barrels.size {
    _ = @sell_at_market(@cellar.rack.map(racked => racked.number))
    count = @cellar.barrels[index].volume() / 5000
    if count > 0 { @fill_bottles(index, count) }
  }
}

test "in any game, the hand does just what he's told, and the drops and the coins add up" (
  stocked: [Few; 3],
  bottles: Few,
  interval: Few,
  first: Hiring,
  steps: List<Step>,
) {
  var loft = new_loft(), hours = 0, served = Set<Season>(), plain: PlainHand? = none
  for index, count in stocked { loft.fill_bottles(index, count) }
  _ = loft.leave_standing_order([0, 1, 3], bottles, interval)
  for step in [Step.hire(first)] + steps {
    match step {
      :play(move) => loft.make(move, edit served) catch _ {}
      :hire(hiring) => {
        told = hiring.instructions(loft.cellar.rack)
        _ = loft.hire(told)
        plain = PlainHand { told, turns_left: told.seasons }
      }
      :dismiss => if plain.take() is not none { loft.dismiss_hand() }
      :empty_barrels => loft.empty_barrels()
    }

    left_alone = copy loft
    for _ in 0..if step is :play(:stay_away(away)) { Int(away) } else { 2 } {
      var expected = loft.plain_next_cellar()
      if edit plain is some(model) { model.take_turn(edit expected, edit served, loft.season + 1) }
      recorded = loft.journal.unfiled.size
      hours += 1
      loft = loft.at(hour(hours))
      expect loft.cellar == expected and loft.hand?.totals == plain?.totals
      expect loft.journal.unfiled[recorded..].map(record => record.event).filter(is_hands_event)
        == (plain?.events else [])
    }

    expect left_alone.at(hour(hours)) == loft
    traced = loft.journal.past_labels.last()?.number else 1
    shown = left_alone.shown_at(hour(hours), traced)
    expect Loft { ..shown, journal: loft.journal } == loft
    expect shown.journal.unfiled == loft.journal.unfiled
    expect shown.journal.unfiled_label(traced) == loft.journal.unfiled_label(traced)
    expect loft.everything_poured_together() == loft.cellar.pressed
    expect loft.coins_by_the_records() == loft.coins
  }
}

fn Loft.poured_this_season_by_the_records(self) -> Int {
  @journal.unfiled.sum(record => match record.event {
    :poured_back(_, numbers) if record.season == @season => numbers.size
    else => 0
  })
}

// Pouring as the ticket and NOTES.md describe it. It shares no code with `Cellar.pour_back`.
fn Loft.plain_refusal(self, into: BarrelIndex, numbers: [BottleNumber]) -> Refusal? {
  cask = @cellar.barrels.get(into) else return :no_such_barrel
  if numbers.any(number => numbers.count(other => other == number) > 1) { return :listed_twice }
  if numbers.any(number => @cellar.racked(number) is none) { return :not_on_rack }
  if cask.volume() + 5000 * numbers.size > 600_000 { return :barrel_too_full }
  if numbers.any(number => @cellar.racked(number)?.bottled != @season) { return :bottled_earlier }
  if @poured_this_season_by_the_records() + numbers.size > 400 { return :poured_enough }
  none
}

fn Loft.check_pouring(edit self, into: BarrelIndex, numbers: BottleNumbers) {
  before = copy self
  @pour_back(into, numbers) catch reason {
    expect before.plain_refusal(into, numbers) == reason and self == before
    return
  }

  expect before.plain_refusal(into, numbers) is none
  labels = before.cellar.rack.filter(racked => numbers.has(racked.number))
  parts = [before.cellar.barrels[into].vinegar] + labels.map(label => label.vinegar)
  mixed = @cellar.barrels[into].vinegar
  for harvest in 0..=@season {
    expect mixed.blend.drops_of(harvest) == parts.sum(part => part.blend.drops_of(harvest))
  }

  // Points are rounded down, so the mixture's are within one of their average by volume.
  for kind in Wood.all {
    weighted = parts.sum(part => part.flavor.points(kind) * part.blend.volume)
    expect (mixed.flavor.points(kind) - weighted / mixed.blend.volume).abs() <= 1
  }

  for index, cask in before.cellar.barrels {
    expect index == into or @cellar.barrels[index] == cask
  }

  expect @cellar.rack == before.cellar.rack.filter(racked => not numbers.has(racked.number))
  expect @journal.past_labels == before.journal.past_labels + labels
  expect @journal.unfiled
    == before.journal.unfiled
      + [Record { season: @season, event: :poured_back(into, labels.map(label => label.number)) }]
  expect Loft { ..self, cellar: before.cellar, journal: before.journal } == before
}

// A pouring lists bottles by how far back they are from the next to be filled.
type Listing = List<Few> where 1 <= it.size <= 4
type Chore = wait | play(Move) | bottle(AnyBarrel, Few) | pour(AnyBarrel, Listing)

fn Loft.all_in_barrels(self) -> Blend {
  var total = Blend.empty()
  for cask in @cellar.barrels { total.mix_in(cask.vinegar.blend) }
  total
}

test "in any game, pouring does as it's told, and no drop in a barrel has missed a season in wood" (
  stocked: [Few; 3],
  chores: List<Chore>,
) {
  var loft = new_loft(), hours = 0, served = Set<Season>()
  var always_in_wood = loft.all_in_barrels()  // What was in the barrels as this season began.
  for index, count in stocked { loft.fill_bottles(index, count) }
  for chore in chores {
    match chore {
      :wait => {
        always_in_wood = loft.all_in_barrels()
        hours += 1
        loft = loft.at(hour(hours))
      }
      :play(move) => loft.make(move, edit served) catch _ {}
      :bottle(source, count) => loft.fill_bottles(source, count) catch _ {}
      :pour(into, listing) => loft.check_pouring(
        into,
        listing.map(back => BottleNumber(max(loft.cellar.bottles_made + 2 - back, 1))),
      )
    }

    for harvest, drops in loft.all_in_barrels().parts {
      expect harvest == loft.season or drops <= always_in_wood.drops_of(harvest)
    }

    expect loft.everything_poured_together() == loft.cellar.pressed
    numbers = (loft.cellar.rack + loft.journal.past_labels).map(label => Int(label.number))
    expect numbers.sorted() == List.filled_by(loft.cellar.bottles_made, at => at + 1)
  }
}

// The player bottles from one barrel, and tries to pour all that she has filled this season into
// the same or another. Now and then a season turns first.
type Batch = Int where 1 <= it <= 110
type InheritedBarrel = Int where 0 <= it <= 3
data Round { wait: Few, source: InheritedBarrel, count: Batch, into: InheritedBarrel? }
type Rounds = List<Round> where 8 <= it.size <= 24

test "in any game, a season's pourings stop at 400 bottles, and no sooner" (rounds: Rounds) {
  var loft = new_loft(), hours = 0
  for round in rounds {
    if round.wait == 12 { hours += 1 }
    loft = loft.at(hour(hours))
    loft.fill_bottles(round.source, round.count) catch _ {}
    fresh = loft.cellar.rack.filter(racked => racked.bottled == loft.season)
    numbers = BottleNumbers.of(fresh.map(racked => racked.number)) else continue
    loft.check_pouring(round.into else round.source, numbers)

    // She sells nothing, so no more labels than that are stored for any one season.
    expect loft.journal.past_labels.count(label => label.bottled == loft.season) <= 400
  }
}
