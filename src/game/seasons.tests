test "a clock that's set back doesn't undo or repeat a season" {
  later = new_loft().at(hour(10))
  expect later.at(hour(3)) == later
  expect later.at(hour(3)).at(hour(12)) == new_loft().at(hour(12))
}

test "after billions of seasons away, everything has evaporated" {
  loft = Loft.inherited(Calendar(Moment.epoch(), 1)).at(hour(1_000_000))
  expect loft.season == calendar.arrival + 3_600_000_000
  expect loft.cellar.evaporated == loft.cellar.pressed
}

test "a term ends on its date in a dry loft too, and the seasons after it cost nothing" {
  var loft = Loft.inherited(Calendar(Moment.epoch(), 1)).at(hour(1))
  expect loft.cellar.is_dry()
  hired = loft.hire(Instructions { seasons: 400 })
  expect loft.stage_toward(hour(2)) is not none

  later = loft.at(hour(1_000_000))
  expect later.journal.unfiled[loft.journal.unfiled.size..]
    == [Record { season: hired.hired_in + 400, event: :hand_term_ended }]
  expect later.stage_toward(hour(2_000_000)) is none
}

test "the records account for all that evaporates, and say once when each barrel dries out" {
  loft = new_loft().at(hour(5000))
  events = loft.journal.unfiled.map(record => record.event)
  expect events.sum(event => if event is :evaporated(drops) { Int(drops) } else { 0 })
    == new_loft().cellar.barrels.sum(cask => cask.volume())
  expect events.count(event => event is :ran_dry(_)) == 3
}
