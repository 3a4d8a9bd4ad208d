// What may become of a loft, whatever its player does and however long they stay away.
part of loft

pub spec fn follows(before: Loft, after: Loft) -> Bool {
  is_truly_dated(before, after)
    and cellar.keeps_its_bottles(before.cellar, after.cellar)
    and reopens_no_order(before, after)
}

// While the player makes no move, nothing is pressed or paid for, and bottles are filled only as
// seasons turn.
pub spec fn follows_untouched(before: Loft, after: Loft) -> Bool {
  follows(before, after)
    and identical(after.cellar.pressed, before.cellar.pressed)
    and after.coins == before.coins
    and cellar.is_bottled_in(before.cellar, after.cellar, before.season + 1, after.season)
}

// No harvest is backdated and no bottle is postdated, either of which would pass young vinegar off
// as old.
spec fn is_truly_dated(before: Loft, after: Loft) -> Bool {
  identical(after.calendar, before.calendar)
    and after.season >= before.season
    and cellar.is_pressed_in(before.cellar, after.cellar, after.season)
    and cellar.is_bottled_in(before.cellar, after.cellar, before.season, after.season)
}

// An order that has been filled, or has lapsed, is closed for good.
spec fn reopens_no_order(before: Loft, after: Loft) -> Bool {
  every posted: Season {
    if posted <= before.season and after.is_open(posted) { before.is_open(posted) }
  }
}

// Just these bottles have left the rack, and the player has been paid what they were told.
spec fn is_sale(before: Loft, after: Loft, numbers: [BottleNumber], earned: Int) -> Bool {
  identical(after.cellar.rack, before.cellar.rack.filter(racked => not numbers.has(racked.number)))
    and after.coins == before.coins + earned
}
