fn new_loft() -> Loft { Loft.inherited(Calendar(Moment.epoch(), 3600)) }

fn hour(count: Int) -> Moment { Moment.epoch() + 1h * count }

test "a new player inherits three aged barrels and an empty one" {
  loft = new_loft()
  expect loft.season == calendar.arrival
  expect loft.cellar.barrels.filter_map(cask => cask.vinegar.blend.youngest()) == [6, 13, 19]
  expect loft.cellar.barrels[3].volume() == 0
}

test "a clock that's set back doesn't undo or repeat a season" {
  later = new_loft().at(hour(10))
  expect later.at(hour(3)) == later
  expect later.at(hour(3)).at(hour(12)) == new_loft().at(hour(12))
}

test "after billions of seasons away, everything has evaporated" {
  loft = Loft.inherited(Calendar(Moment.epoch(), 1)).at(hour(1_000_000))
  expect loft.season == calendar.arrival + 3_600_000_000
  expect loft.cellar.evaporated == loft.cellar.pressed
}

test "the records account for all that evaporates, and say once when each barrel dries out" {
  loft = new_loft().at(hour(5000))
  events = loft.journal.unfiled.map(record => record.event)
  expect events.sum(event => if event is :evaporated(drops) { Int(drops) } else { 0 })
    == new_loft().cellar.barrels.sum(cask => cask.volume())
  expect events.count(event => event is :ran_dry(_)) == 3
}

test "the loft holds twelve barrels" {
  var loft = Loft { ..new_loft(), coins: 50_000 }
  for index in 4..12 { expect loft.buy_barrel(:oak) == index }
  expect loft.buy_barrel(:oak) fails :loft_full
  expect loft.coins == 9_200
}
