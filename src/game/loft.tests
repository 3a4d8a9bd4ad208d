// Drawn games. A game is a list of `Move`s, and `Game.make` checks each move and each season
// against the plain models in models/. So the tests at the end differ only in which moves they
// draw.
import random
import ./blend { Blend }
import ./hand { Pressing, RackLimit }
import ./journal { Event }
import ./models/plain_books
import ./models/plain_hand { PlainHand }
import ./models/plain_pouring
import ./models/plain_season
import ./orchard { Fruit }
import ./stated

// The tests of the loft's parts use these two as well.
fn new_loft() -> Loft { Loft.inherited(Calendar(Moment.epoch(), 3600)) }

fn hour(count: Int) -> Moment { Moment.epoch() + 1h * count }

// What can be drawn.

type Few = Int where 1 <= it <= 12
type InheritedBarrel = Int where 0 <= it <= 3
type AnyBarrel = Int where 0 <= it <= 5  // The last two may not have been bought.
type BatchSize = Int where 1 <= it <= 110

// Bottles, by how far back they are from the next to be filled.
type Recent = List<Few> where 1 <= it.size <= 4

type Move =
  | stay_away(seasons: u8)
  | press(AnyBarrel, liters: Few?)
  | fill_bottles(AnyBarrel, BottleCount)
  | leave_order(
    first: AnyBarrel,
    more: AnyBarrel,
    listing: u8,
    bottles: BottlesPerRun,
    interval: Few,
  )
  | cancel_order(Few)
  | serve_customers
  | sell_some(Few)
  | buy_barrel(Wood)
  | decant(source: AnyBarrel, BottleCount, into: AnyBarrel)
  | hire(Hiring)
  | dismiss
  | empty_barrels
  | wait_a_season
  | fill_a_few(AnyBarrel, Few)
  | pour_recent(AnyBarrel, Recent)
  | pour_a_batch(source: InheritedBarrel, BatchSize, into: InheritedBarrel?)

type EverydayMove = Move
  where it is :stay_away(_)
    | :press(_, _)
    | :fill_bottles(_, _)
    | :leave_order(_, _, _, _, _)
    | :cancel_order(_)
    | :serve_customers
    | :sell_some(_)
    | :buy_barrel(_)
    | :decant(_, _, _)

type HandMove = Move where it is :hire(_) | :dismiss | :empty_barrels
type PouringMove = Move where it is :wait_a_season | :fill_a_few(_, _) | :pour_recent(_, _)
type BatchMove = Move where it is :pour_a_batch(_, _, _)

// Each barrel gets the fruits whose bits are set in its byte, and every `keep_each`th bottle is
// kept.
data Hiring {
  seasons: Few,
  listing: u8,
  fruits: [u8; 4],
  fill_orders: Bool,
  rack_limit: RackLimit?,
  keep_each: Few,
}

fn Hiring.instructions(self, rack: [Bottle]) -> Instructions {
  Instructions {
    seasons: 3 * @seasons - 2,
    press: shuffled_row(0, 4, @listing).filter_map(into => {
      fruits = Fruit.all.filter(fruit => ((@fruits[into] >> Int(fruit)) & 1) == 1)
      if fruits.is_empty() { none } else { Pressing { into, fruits } }
    }),
    fill_orders: @fill_orders,
    rack_limit: @rack_limit,
    keep: numbers_of(rack).filter(number => number % @keep_each == 0),
  }
}

fn shuffled_row(first: Int, count: Size, seed: u8) -> List<BarrelIndex> {
  var row = List.filled_by(count, at => BarrelIndex(first + at)), dice = random.new(seed)
  dice.shuffle(edit row)
  row
}

fn numbers_of(bottles: [Bottle]) -> List<BottleNumber> { bottles.map(label => label.number) }

// How a game is played, and checked.

// The real loft, and what the models remember of it.
type Game {
  loft: Loft,
  first_coins: Size,
  hours: Int = 0,
  served: Set<Season> = Set(),
  hand: PlainHand? = none,
  always_in_wood: Blend,  // What was in the barrels as this season began.
}

// `stocked` is how many bottles to fill first, from each barrel in turn.
fn Game.new(coins: Size = 0, stocked: [Few] = []) -> Game {
  var loft = Loft { ..new_loft(), coins }
  always_in_wood = plain_books.in_barrels(loft)
  for index, count in stocked { loft.fill_bottles(index, count) }
  Game { loft, first_coins: coins, always_in_wood }
}

fn Game.make(edit self, move: Move) {
  match move {
    :stay_away(seasons) => @stay_away(seasons)
    :wait_a_season => @stay_away(1)
    :press(into, liters) =>
      @attempt(loft => loft.press(into, liters.map(count => Drops(count * drops_per_liter))))
    :fill_bottles(source, count) => @attempt(loft => loft.fill_bottles(source, count))
    :fill_a_few(source, count) => @attempt(loft => loft.fill_bottles(source, count))
    :leave_order(first, more, listing, bottles, interval) => @attempt(loft => {
      _ = loft.leave_standing_order(shuffled_row(first, more + 1, listing), bottles, interval)
    })
    :cancel_order(number) => @attempt(loft => loft.cancel_standing_order(number))
    :serve_customers => @serve_customers()
    :sell_some(count) => @attempt(loft => {
      _ = loft.sell_at_market(numbers_of(loft.cellar.rack.first_items(count)))
    })
    :buy_barrel(made_of) => @attempt(loft => { _ = loft.buy_barrel(made_of) })
    :decant(source, count, into) => @attempt(loft => loft.decant(source, count, into))
    :hire(hiring) => @hire(hiring.instructions(@loft.cellar.rack))
    :dismiss => if @hand.take() is not none { @loft.dismiss_hand() }
    :empty_barrels => @loft.empty_barrels()
    :pour_recent(into, recent) =>
      @pour(into, recent.map(back => BottleNumber(max(@loft.cellar.bottles_made + 2 - back, 1))))
    :pour_a_batch(source, count, into) => @pour_a_batch(source, count, into else source)
  }

  @check_books()
}

fn Game.make_then_wait(edit self, move: Move, seasons: u8) {
  @make(move)
  @make(:stay_away(seasons))
}

// The game may refuse this move, but then it has to change nothing.
fn Game.attempt(edit self, make_move: fn(edit Loft) fails Refusal) {
  before = copy @loft
  make_move(edit @loft) catch _ { expect @loft == before }
}

// Passes the seasons one by one. Passing them all at once, to save or to show, has to agree.
fn Game.stay_away(edit self, seasons: Int) {
  left_alone = copy @loft
  for _ in 0..seasons { @turn_season() }
  expect left_alone.at(hour(@hours)) == @loft

  traced = @loft.journal.past_labels.last()?.number else 1
  shown = left_alone.shown_at(hour(@hours), traced)
  expect Loft { ..shown, journal: @loft.journal } == @loft
  expect shown.journal.unfiled == @loft.journal.unfiled
  expect shown.journal.unfiled_label(traced) == @loft.journal.unfiled_label(traced)
}

fn Game.turn_season(edit self) {
  var expected = plain_season.next_cellar(@loft)
  if edit @hand is some(model) {
    model.take_turn(edit expected, edit @served, @loft.season + 1)
  }

  recorded = @loft.journal.unfiled.size
  @always_in_wood = plain_books.in_barrels(@loft)

  @hours += 1
  @loft = @loft.at(hour(@hours))
  expect @loft.cellar == expected and @loft.hand?.totals == @hand?.totals
  expect @loft.journal.unfiled[recorded..].map(record => record.event).filter(is_hands_event)
    == (@hand?.events else [])
}

fn is_hands_event(event: Event) -> Bool {
  event is :hand_pressed(_, _)
    | :hand_filled_order(_, _, _, _)
    | :hand_sold_at_market(_, _)
    | :hand_term_ended
}

// Offers the best bottles for every order on the board, even one that's been filled.
fn Game.serve_customers(edit self) {
  for posted in shop.first_open(@loft.season)..@loft.season + 1 {
    offer = shop.order_posted_in(posted).best_from(@loft.cellar.rack.map(shop.taste))
    _ = @loft.fill_order(posted, offer) catch _ { continue }

    expect not @served.has(posted)
    @served.add(posted)
  }
}

// Bottles from one barrel, and pours into another. The first is only kept if the second is
// accepted.
fn Loft.decant(edit self, source: BarrelIndex, count: BottleCount, into: BarrelIndex) {
  var tried = copy self
  tried.fill_bottles(source, count)
  tried.pour_back(into, numbers_of(tried.cellar.rack.last_items(count)))
  self = tried
}

fn Game.hire(edit self, told: Instructions) {
  _ = @loft.hire(told)
  @hand = PlainHand { told, turns_left: told.seasons }
}

// Bottles and sells all that it can, so that the last drops soon evaporate.
fn Loft.empty_barrels(edit self) {
  for index in 0..@cellar.barrels.size {
    _ = @sell_at_market(numbers_of(@cellar.rack))
    count = @cellar.barrels[index].volume() / stated.bottle_drops
    if count > 0 { @fill_bottles(index, count) }
  }
}

fn Game.pour(edit self, into: BarrelIndex, numbers: BottleNumbers) {
  before = copy @loft
  @loft.pour_back(into, numbers) catch reason {
    expect plain_pouring.refusal_of(before, into, numbers) == reason and @loft == before
    return
  }

  expect plain_pouring.refusal_of(before, into, numbers) is none
  plain_pouring.check_result(before, @loft, into, numbers)
  expect Loft { ..@loft, cellar: before.cellar, journal: before.journal } == before
}

// Fills more bottles if it can, and tries to pour all that have been filled this season.
fn Game.pour_a_batch(edit self, source: BarrelIndex, count: BottleCount, into: BarrelIndex) {
  @attempt(loft => loft.fill_bottles(source, count))
  fresh = @loft.cellar.rack.filter(racked => racked.bottled == @loft.season)
  if BottleNumbers.of(numbers_of(fresh)) is some(numbers) { @pour(into, numbers) }
}

fn Game.check_books(self) {
  expect plain_books.accounted_for(@loft) == @loft.cellar.pressed
  expect @first_coins + plain_books.net_coins(@loft) == @loft.coins

  // Each bottle that was ever filled has just one label.
  numbers = numbers_of(@loft.cellar.rack) + numbers_of(@loft.journal.past_labels)
  expect numbers.sorted() == List.filled_by(@loft.cellar.bottles_made, at => BottleNumber(at + 1))

  // No drop in a barrel has missed a season in wood.
  for harvest, drops in plain_books.in_barrels(@loft).parts {
    expect harvest == @loft.season or drops <= @always_in_wood.drops_of(harvest)
  }
}

// What each test draws. A test of one subject draws its own moves beside the everyday ones, so that
// they aren't crowded out.

test "in any game, the drops and the coins add up, and no order pays twice" (
  moves: List<EverydayMove>,
) {
  var game = Game()
  for move in moves { game.make_then_wait(move, seasons: 1) }
}

test "in any game, standing orders bottle from the oldest and refill from the next, on their dates" (
  listing: u8,
  bottles: Few,
  interval: Few,
  moves: List<EverydayMove>,
) {
  var game = Game(coins: 1000)
  _ = game.loft.leave_standing_order(shuffled_row(0, 4, listing), bottles, interval)
  for move in moves { game.make_then_wait(move, seasons: 1) }
}

test "in any game, the hand does just what he's told, and the drops and the coins add up" (
  stocked: [Few; 3],
  bottles: Few,
  interval: Few,
  first: Hiring,
  moves: List<(HandMove?, EverydayMove?)>,
) {
  var game = Game(stocked: stocked)
  _ = game.loft.leave_standing_order([0, 1, 3], bottles, interval)
  game.make_then_wait(:hire(first), seasons: 2)
  for (about_hand, everyday) in moves {
    if about_hand is some(move) { game.make_then_wait(move, seasons: 2) }
    if everyday is some(move) { game.make_then_wait(move, seasons: 2) }
  }
}

test "in any game, pouring does as it's told, and no drop in a barrel has missed a season in wood" (
  stocked: [Few; 3],
  moves: List<([PouringMove; 3], EverydayMove?)>,
) {
  var game = Game(stocked: stocked)
  for (about_pouring, everyday) in moves {
    for move in about_pouring { game.make(move) }
    if everyday is some(move) { game.make(move) }
  }
}

// Each batch comes with a roll of a die, and a season turns first if that's 12.
type Batches = List<(Few, BatchMove)> where 8 <= it.size <= 24

test "in any game, a season's pourings stop at 400 bottles, and no sooner" (batches: Batches) {
  var game = Game()
  for (roll, batch) in batches {
    if roll == 12 { game.make(:wait_a_season) }
    game.make(batch)

    // She sells nothing, so no more labels than that are stored for any one season.
    expect game.loft.journal.past_labels.count(label => label.bottled == game.loft.season)
      <= stated.bottles_poured_per_season
  }

  // A batch seldom lands right on the limit, so any that was refused is then poured one by one.
  for number in numbers_of(game.loft.cellar.rack) { game.pour(3, [number]) }
}
