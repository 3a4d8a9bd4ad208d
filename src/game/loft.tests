import random
import ./barrel { Barrel }
import ./blend { Blend }

fn new_loft() -> Loft { Loft.inherited(Calendar(Moment.epoch(), 3600)) }

fn hour(count: Int) -> Moment { Moment.epoch() + 1h * count }

test "a new player inherits three aged barrels and an empty one" {
  loft = new_loft()
  expect loft.season == calendar.arrival
  expect loft.cellar.barrels.filter_map(cask => cask.vinegar.blend.youngest()) == [6, 13, 19]
  expect loft.cellar.barrels[3].volume() == 0
}

test "a clock that's set back doesn't undo or repeat a season" {
  later = new_loft().at(hour(10))
  expect later.at(hour(3)) == later
  expect later.at(hour(3)).at(hour(12)) == new_loft().at(hour(12))
}

test "after billions of seasons away, everything has evaporated" {
  loft = Loft.inherited(Calendar(Moment.epoch(), 1)).at(hour(1_000_000))
  expect loft.season == calendar.arrival + 3_600_000_000
  expect loft.cellar.evaporated == loft.cellar.pressed
}

test "a term ends on its date in a dry loft too, and the seasons after it cost nothing" {
  var loft = Loft.inherited(Calendar(Moment.epoch(), 1)).at(hour(1))
  expect loft.cellar.is_dry()
  hired = loft.hire(Instructions { seasons: 400 })
  expect loft.stage_toward(hour(2)) is not none

  later = loft.at(hour(1_000_000))
  expect later.journal.unfiled[loft.journal.unfiled.size..]
    == [Record { season: hired.hired_in + 400, event: :hand_term_ended }]
  expect later.stage_toward(hour(2_000_000)) is none
}

test "the records account for all that evaporates, and say once when each barrel dries out" {
  loft = new_loft().at(hour(5000))
  events = loft.journal.unfiled.map(record => record.event)
  expect events.sum(event => if event is :evaporated(drops) { Int(drops) } else { 0 })
    == new_loft().cellar.barrels.sum(cask => cask.volume())
  expect events.count(event => event is :ran_dry(_)) == 3
}

test "the loft holds twelve barrels" {
  var loft = Loft { ..new_loft(), coins: 50_000 }
  for index in 4..12 { expect loft.buy_barrel(:oak) == index }
  expect loft.buy_barrel(:oak) fails :loft_full
  expect loft.coins == 9_200
}

type Few = Int where 1 <= it <= 12
type AnyBarrel = Int where 0 <= it <= 5

type Move =
  | stay_away(u8)
  | fill(AnyBarrel, Few?)
  | fill_bottles(AnyBarrel, BottleCount)
  | leave_order(
    first: AnyBarrel,
    more: AnyBarrel,
    listing: u8,
    bottles: BottlesPerRun,
    interval: Few,
  )
  | cancel_order(Few)
  | serve_customers
  | sell_some(Few)
  | buy_barrel(Wood)

fn shuffled_row(first: Int, count: Size, seed: u8) -> List<BarrelIndex> {
  var row = List.filled_by(count, at => BarrelIndex(first + at)), dice = random.new(seed)
  dice.shuffle(edit row)
  row
}

fn Loft.make(edit self, move: Move, edit served: Set<Season>) {
  match move {
    :stay_away(_) => {}
    :fill(into, liters) => @fill(into, liters.map(count => Drops(count * drops_per_liter)))
    :fill_bottles(source, count) => @fill_bottles(source, count)
    :leave_order(first, more, listing, bottles, interval) =>
      _ = @leave_standing_order(shuffled_row(first, more + 1, listing), bottles, interval)
    :cancel_order(number) => @cancel_standing_order(number)
    :serve_customers => for posted in shop.first_open(@season)..@season + 1 {
      _ = @fill_order(posted, shop.order_posted_in(posted).best_from(@cellar.rack)) catch _ {
        continue
      }

      expect not served.has(posted)
      served.add(posted)
    }
    :sell_some(count) =>
      _ = @sell_at_market(@cellar.rack.first_items(count).map(racked => racked.number))
    :buy_barrel(made_of) => _ = @buy_barrel(made_of)
  }
}

// This goes by the sold bottles' own labels, where the proof goes by the cellar's tally of them.
fn Loft.everything_poured_together(self) -> Blend {
  var total = copy @cellar.evaporated
  for cask in @cellar.barrels { total.mix_in(cask.vinegar.blend) }
  for label in @cellar.rack + @journal.sold_labels { total.mix_in(label.vinegar.blend) }
  total
}

fn Loft.coins_by_the_records(self) -> Int {
  @journal.unfiled.sum(record => match record.event {
    :sold_at_market(_, coins) | :filled_order(_, _, coins) => Int(coins)
    :bought_barrel(_, _, coins) => -coins
    else => 0
  })
}

test "in any game, the drops and the coins add up, and no order pays twice" (moves: List<Move>) {
  var loft = new_loft(), hours = 0, served = Set<Season>()
  for move in moves {
    hours += if move is :stay_away(away) { Int(away) } else { 1 }
    loft = loft.at(hour(hours))
    before = copy loft
    loft.make(move, edit served) catch _ { expect loft == before }

    expect loft.everything_poured_together() == loft.cellar.pressed
    expect loft.cellar.rack.size + loft.journal.sold_labels.size == loft.cellar.bottles_made
    expect loft.coins_by_the_records() == loft.coins
  }
}

fn plain_is_older(first: Barrel, second: Barrel) -> Bool {
  var balance = 0
  for harvest, drops in first.vinegar.blend.parts { balance -= harvest * drops * second.volume() }
  for harvest, drops in second.vinegar.blend.parts { balance += harvest * drops * first.volume() }
  balance > 0
}

// A standing order's run as NOTES.md describes it. It shares no code with solera.stet.
fn plain_run(edit stock: Cellar, order: StandingOrder, season: Season) {
  var row = List<BarrelIndex>()
  for index in order.barrels {
    cask = stock.barrels[index]
    if cask.volume() == 0 { continue }
    row.insert(row.count(ranked => not plain_is_older(cask, stock.barrels[ranked])), index)
  }

  oldest = row.first() else return
  for _ in 0..order.bottles {
    if stock.barrels[oldest].volume() < 205_000 or stock.rack.size == 200 { break }
    _ = stock.fill_bottles(oldest, 1, season)
  }

  for place in 1..row.size {
    room = 600_000 - stock.barrels[row[place - 1]].volume()
    spare = stock.barrels[row[place]].volume() - 200_000
    if min(room, spare) > 0 { stock.pour(row[place], row[place - 1], min(room, spare)) }
  }
}

fn Loft.plain_next_cellar(self) -> Cellar {
  var stock = copy @cellar
  stock.mature(@season)
  for order in @standing_orders {
    if (@season + 1 - order.left_in) % order.every_seasons == 0 {
      plain_run(edit stock, order, @season + 1)
    }
  }

  stock
}

test "in any game, standing orders bottle from the oldest and refill from the next, on their dates" (
  listing: u8,
  bottles: Few,
  interval: Few,
  moves: List<Move>,
) {
  var loft = Loft { ..new_loft(), coins: 1000 }, hours = 0, served = Set<Season>()
  _ = loft.leave_standing_order(shuffled_row(0, 4, listing), bottles, interval)
  for move in moves {
    for _ in 0..if move is :stay_away(away) { Int(away) } else { 1 } {
      expected = loft.plain_next_cellar()
      hours += 1
      loft = loft.at(hour(hours))
      expect loft.cellar == expected
    }

    loft.make(move, edit served) catch _ {}
  }
}
