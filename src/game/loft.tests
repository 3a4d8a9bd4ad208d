import random
import ./hand { Pressing, RackLimit }
import ./journal { Event }
import ./models/plain_books
import ./models/plain_hand { PlainHand }
import ./models/plain_pouring
import ./models/plain_season
import ./orchard { Fruit }

fn new_loft() -> Loft { Loft.inherited(Calendar(Moment.epoch(), 3600)) }

fn hour(count: Int) -> Moment { Moment.epoch() + 1h * count }

type Few = Int where 1 <= it <= 12
type AnyBarrel = Int where 0 <= it <= 5

type Move =
  | stay_away(u8)
  | fill(AnyBarrel, Few?)
  | fill_bottles(AnyBarrel, BottleCount)
  | leave_order(
    first: AnyBarrel,
    more: AnyBarrel,
    listing: u8,
    bottles: BottlesPerRun,
    interval: Few,
  )
  | cancel_order(Few)
  | serve_customers
  | sell_some(Few)
  | buy_barrel(Wood)
  | decant(source: AnyBarrel, BottleCount, into: AnyBarrel)

fn shuffled_row(first: Int, count: Size, seed: u8) -> List<BarrelIndex> {
  var row = List.filled_by(count, at => BarrelIndex(first + at)), dice = random.new(seed)
  dice.shuffle(edit row)
  row
}

fn Loft.make(edit self, move: Move, edit served: Set<Season>) {
  match move {
    :stay_away(_) => {}
    :fill(into, liters) => @press(into, liters.map(count => Drops(count * drops_per_liter)))
    :fill_bottles(source, count) => @fill_bottles(source, count)
    :leave_order(first, more, listing, bottles, interval) =>
      _ = @leave_standing_order(shuffled_row(first, more + 1, listing), bottles, interval)
    :cancel_order(number) => @cancel_standing_order(number)
    :serve_customers => for posted in shop.first_open(@season)..@season + 1 {
      offer = shop.order_posted_in(posted).best_from(@cellar.rack.map(shop.taste))
      _ = @fill_order(posted, offer) catch _ { continue }

      expect not served.has(posted)
      served.add(posted)
    }
    :sell_some(count) =>
      _ = @sell_at_market(@cellar.rack.first_items(count).map(racked => racked.number))
    :buy_barrel(made_of) => _ = @buy_barrel(made_of)
    :decant(source, count, into) => {
      // This is two moves, so the first is only kept if the second is accepted.
      var tried = copy self
      tried.fill_bottles(source, count)
      tried.pour_back(into, tried.cellar.rack.last_items(count).map(racked => racked.number))
      self = tried
    }
  }
}

test "in any game, the drops and the coins add up, and no order pays twice" (moves: List<Move>) {
  var loft = new_loft(), hours = 0, served = Set<Season>()
  for move in moves {
    hours += if move is :stay_away(away) { Int(away) } else { 1 }
    loft = loft.at(hour(hours))
    before = copy loft
    loft.make(move, edit served) catch _ { expect loft == before }

    expect plain_books.accounted_for(loft) == loft.cellar.pressed
    expect loft.cellar.rack.size + loft.journal.past_labels.size == loft.cellar.bottles_made
    expect plain_books.net_coins(loft) == loft.coins
  }
}

test "in any game, standing orders bottle from the oldest and refill from the next, on their dates" (
  listing: u8,
  bottles: Few,
  interval: Few,
  moves: List<Move>,
) {
  var loft = Loft { ..new_loft(), coins: 1000 }, hours = 0, served = Set<Season>()
  _ = loft.leave_standing_order(shuffled_row(0, 4, listing), bottles, interval)
  for move in moves {
    for _ in 0..if move is :stay_away(away) { Int(away) } else { 1 } {
      expected = plain_season.next_cellar(loft)
      hours += 1
      loft = loft.at(hour(hours))
      expect loft.cellar == expected
    }

    loft.make(move, edit served) catch _ {}
  }
}

// Each barrel gets the fruits whose bits are set in its byte, and every `keep_each`th bottle is
// kept.
data Hiring {
  seasons: Few,
  listing: u8,
  fruits: [u8; 4],
  fill_orders: Bool,
  rack_limit: RackLimit?,
  keep_each: Few,
}

fn Hiring.instructions(self, rack: [Bottle]) -> Instructions {
  Instructions {
    seasons: 3 * @seasons - 2,
    press: shuffled_row(0, 4, @listing).filter_map(into => {
      fruits = Fruit.all.filter(fruit => ((@fruits[into] >> Int(fruit)) & 1) == 1)
      if fruits.is_empty() { none } else { Pressing { into, fruits } }
    }),
    fill_orders: @fill_orders,
    rack_limit: @rack_limit,
    keep: rack.map(racked => racked.number).filter(number => number % @keep_each == 0),
  }
}

type Step = play(Move) | hire(Hiring) | dismiss | empty_barrels

fn is_hands_event(event: Event) -> Bool {
  event is :hand_pressed(_, _)
    | :hand_filled_order(_, _, _, _)
    | :hand_sold_at_market(_, _)
    | :hand_term_ended
}

// Bottles and sells all that it can, so that the last drops soon evaporate.
fn Loft.empty_barrels(edit self) {
  for index in 0..@cellar.barrels.size {
    _ = @sell_at_market(@cellar.rack.map(racked => racked.number))
    count = @cellar.barrels[index].volume() / 5000
    if count > 0 { @fill_bottles(index, count) }
  }
}

test "in any game, the hand does just what he's told, and the drops and the coins add up" (
  stocked: [Few; 3],
  bottles: Few,
  interval: Few,
  first: Hiring,
  steps: List<Step>,
) {
  var loft = new_loft(), hours = 0, served = Set<Season>(), plain: PlainHand? = none
  for index, count in stocked { loft.fill_bottles(index, count) }
  _ = loft.leave_standing_order([0, 1, 3], bottles, interval)
  for step in [Step.hire(first)] + steps {
    match step {
      :play(move) => loft.make(move, edit served) catch _ {}
      :hire(hiring) => {
        told = hiring.instructions(loft.cellar.rack)
        _ = loft.hire(told)
        plain = PlainHand { told, turns_left: told.seasons }
      }
      :dismiss => if plain.take() is not none { loft.dismiss_hand() }
      :empty_barrels => loft.empty_barrels()
    }

    left_alone = copy loft
    for _ in 0..if step is :play(:stay_away(away)) { Int(away) } else { 2 } {
      var expected = plain_season.next_cellar(loft)
      if edit plain is some(model) { model.take_turn(edit expected, edit served, loft.season + 1) }
      recorded = loft.journal.unfiled.size
      hours += 1
      loft = loft.at(hour(hours))
      expect loft.cellar == expected and loft.hand?.totals == plain?.totals
      expect loft.journal.unfiled[recorded..].map(record => record.event).filter(is_hands_event)
        == (plain?.events else [])
    }

    expect left_alone.at(hour(hours)) == loft
    traced = loft.journal.past_labels.last()?.number else 1
    shown = left_alone.shown_at(hour(hours), traced)
    expect Loft { ..shown, journal: loft.journal } == loft
    expect shown.journal.unfiled == loft.journal.unfiled
    expect shown.journal.unfiled_label(traced) == loft.journal.unfiled_label(traced)
    expect plain_books.accounted_for(loft) == loft.cellar.pressed
    expect plain_books.net_coins(loft) == loft.coins
  }
}

fn Loft.check_pouring(edit self, into: BarrelIndex, numbers: BottleNumbers) {
  before = copy self
  @pour_back(into, numbers) catch reason {
    expect plain_pouring.refusal_of(before, into, numbers) == reason and self == before
    return
  }

  expect plain_pouring.refusal_of(before, into, numbers) is none
  plain_pouring.check_result(before, self, into, numbers)
  expect Loft { ..self, cellar: before.cellar, journal: before.journal } == before
}

// A pouring lists bottles by how far back they are from the next to be filled.
type Listing = List<Few> where 1 <= it.size <= 4
type Chore = wait | play(Move) | bottle(AnyBarrel, Few) | pour(AnyBarrel, Listing)

test "in any game, pouring does as it's told, and no drop in a barrel has missed a season in wood" (
  stocked: [Few; 3],
  chores: List<Chore>,
) {
  var loft = new_loft(), hours = 0, served = Set<Season>()

  // What was in the barrels as this season began.
  var always_in_wood = plain_books.in_barrels(loft)
  for index, count in stocked { loft.fill_bottles(index, count) }
  for chore in chores {
    match chore {
      :wait => {
        always_in_wood = plain_books.in_barrels(loft)
        hours += 1
        loft = loft.at(hour(hours))
      }
      :play(move) => loft.make(move, edit served) catch _ {}
      :bottle(source, count) => loft.fill_bottles(source, count) catch _ {}
      :pour(into, listing) => loft.check_pouring(
        into,
        listing.map(back => BottleNumber(max(loft.cellar.bottles_made + 2 - back, 1))),
      )
    }

    for harvest, drops in plain_books.in_barrels(loft).parts {
      expect harvest == loft.season or drops <= always_in_wood.drops_of(harvest)
    }

    expect plain_books.accounted_for(loft) == loft.cellar.pressed
    numbers = (loft.cellar.rack + loft.journal.past_labels).map(label => Int(label.number))
    expect numbers.sorted() == List.filled_by(loft.cellar.bottles_made, at => at + 1)
  }
}

// The player bottles from one barrel, and tries to pour all that she has filled this season into
// the same or another. Now and then a season turns first.
type Batch = Int where 1 <= it <= 110
type InheritedBarrel = Int where 0 <= it <= 3
data Round { wait: Few, source: InheritedBarrel, count: Batch, into: InheritedBarrel? }
type Rounds = List<Round> where 8 <= it.size <= 24

test "in any game, a season's pourings stop at 400 bottles, and no sooner" (rounds: Rounds) {
  var loft = new_loft(), hours = 0
  for round in rounds {
    if round.wait == 12 { hours += 1 }
    loft = loft.at(hour(hours))
    loft.fill_bottles(round.source, round.count) catch _ {}
    fresh = loft.cellar.rack.filter(racked => racked.bottled == loft.season)
    numbers = BottleNumbers.of(fresh.map(racked => racked.number)) else continue
    loft.check_pouring(round.into else round.source, numbers)

    // She sells nothing, so no more labels than that are stored for any one season.
    expect loft.journal.past_labels.count(label => label.bottled == loft.season) <= 400
  }
}
