import ./journal { Event }

// Makes a barrel for each harvest and its liters.
fn cellar_of(contents: [(Season, Size)]) -> Cellar {
  var stock = Cellar()
  for index, (harvest, liters) in contents {
    stock.add_barrel(:oak)
    _ = stock.press(index, harvest, liters * drops_per_liter)
  }

  stock
}

fn run_once(edit stock: Cellar, barrels: [BarrelIndex], bottles: BottlesPerRun) -> List<Event> {
  var records = Journal()
  order = StandingOrder { number: 1, barrels, bottles, every_seasons: 1, left_in: 0 }
  order.run(edit stock, edit records, 30)
  records.unfiled.map(record => record.event)
}

test "the oldest is bottled and each is refilled from the next, however they're listed" {
  var stock = cellar_of([(9, 20), (1, 20), (0, 0), (5, 20)])
  listed = each([0, 1, 2, 3], [3, 2, 1, 0], [2, 1, 3, 0]).map(index => BarrelIndex(index))
  expect run_once(edit stock, listed, 4)
    == [:bottled(1, 1, 4), :topped_up(1, 3, 200_000), :topped_up(3, 0, 200_000)]

  // Vinegar moves along by just one barrel in a run.
  expect stock.rack.all(racked => racked.vinegar.blend.youngest() == 1)
  expect stock.barrels[1].vinegar.blend.youngest() == 5
}

test "age goes by the average, and not by the oldest or the youngest part" {
  var stock = cellar_of([(0, 1), (8, 15), (1, 15)])
  _ = stock.press(0, 12, 15 * drops_per_liter)
  _ = stock.press(2, 20, drops_per_liter)
  order = StandingOrder { number: 1, barrels: [0, 1, 2], bottles: 1, every_seasons: 1, left_in: 0 }
  expect order.oldest_first(stock) == [2, 1, 0]
}

test "barrels of equal age go as they were listed" {
  var stock = cellar_of([(3, 11), (3, 9)])
  expect run_once(edit stock, [1, 0], 1) == [:ran_low(1), :topped_up(1, 0, 20_000)]
}

test "an order stops at the barrel's reserve, and says so" {
  var stock = cellar_of([(1, 11)])
  expect run_once(edit stock, [0], 6) == [:bottled(0, 1, 4), :ran_low(0)]
  expect run_once(edit stock, [0], 6) == [:ran_low(0)]
}

test "an order stops when the rack is full, and says so" {
  var stock = cellar_of([(1, 20), (2, 20), (3, 20), (4, 20)])
  for index in 1..4 { _ = stock.fill_bottles(index, 66, 5) }
  expect run_once(edit stock, [0], 6) == [:bottled(0, 199, 2), :rack_was_full]
}

test "an order on empty barrels does nothing" {
  var stock = cellar_of([(1, 0)])
  expect run_once(edit stock, [0], 6).is_empty()
}

test "a barrel is still refilled if the bottling's rounding leaves it a hair younger than its twin" {
  var stock = cellar_of([(1, 4), (1, 4)])
  for index in 0..2 {
    for harvest in [9, 10] { _ = stock.press(index, harvest, 5 * drops_per_liter) }
  }

  var bottled = copy stock
  _ = bottled.fill_bottles(0, 1, 30)
  expect is_older(bottled.barrels[1], bottled.barrels[0])
  expect run_once(edit stock, [0, 1], 1) == [:bottled(0, 1, 1), :topped_up(0, 1, 80_000)]
}
