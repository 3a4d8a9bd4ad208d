// What may become of a loft, whatever its player does and however long they stay away.
part of loft

// Every drop is accounted for, and there are no bottles yet.
pub spec fn Loft.is_fair_start(self) -> Bool {
  @cellar.bottles_made == 0
    and @cellar.pouring_count.bottles == 0
    and @journal.past_labels.is_empty()
    and every harvest: Harvest {
      @cellar.unaccounted(harvest) == 0
        and @cellar.sold.drops_of(harvest) == 0
        and @cellar.poured_back.drops_of(harvest) == 0
    }
}

pub spec fn follows(before: Loft, after: Loft) -> Bool {
  cellar.keeps_every_drop(before.cellar, after.cellar)
    and is_truly_dated(before, after)
    and cellar.keeps_its_bottles(before.cellar, after.cellar)
    and reopens_no_order(before, after)
    and every label in after.journal.past_labels { before.agrees_with(label) }
}

pub spec fn follows_untouched(before: Loft, after: Loft) -> Bool {
  follows(before, after) and shows_no_move(before, after) and hands_over(before, after, [])
}

// While the player makes no move, nothing is poured back, nothing is pressed or sold except by
// their hand, and bottles are filled only by standing orders as seasons turn.
pub spec fn shows_no_move(before: Loft, after: Loft) -> Bool {
  is_hands_work(before, after)
    and (has_hands_turn(before, after) or shows_no_work(before, after))
    and cellar.pours_nothing(before.cellar, after.cellar)
    and identical(after.standing_orders, before.standing_orders)
    and (after.cellar.bottles_made == before.cellar.bottles_made
      or not before.standing_orders.is_empty())
    and cellar.is_bottled_in(before.cellar, after.cellar, before.season + 1, after.season)
}

// Whether any turn of the season between these two is in the hand's term.
spec fn has_hands_turn(before: Loft, after: Loft) -> Bool {
  before.hand is some(hired)
    and max(before.season, hired.hired_in) < min(after.season, hired.hired_in + hired.told.seasons)
}

spec fn shows_no_work(before: Loft, after: Loft) -> Bool {
  identical(after.cellar.pressed, before.cellar.pressed)
    and sells_nothing(before, after)
    and adds_no_past_label(before, after)
    and after.coins == before.coins
    and identical(after.hand, before.hand)
}

// The hand keeps to his instructions, and spends none of the player's coins.
spec fn is_hands_work(before: Loft, after: Loft) -> Bool {
  hired = before.hand else return true
  after.hand is some(still)
    and identical(still.told, hired.told)
    and still.hired_in == hired.hired_in
    and after.coins >= before.coins
    and spares(before.cellar, after.cellar, hired.told.keep)
    and every harvest: Harvest {
      after.cellar.pressed.drops_of(harvest) == before.cellar.pressed.drops_of(harvest)
        or is_hands_harvest(before, after, harvest)
    }
}

// Each of these bottles that was on the rack is still there.
spec fn spares(before: Cellar, after: Cellar, keep: [BottleNumber]) -> Bool {
  every racked in before.rack {
    not keep.has(racked.number) or any kept in after.rack { identical(kept, racked) }
  }
}

// Whether this harvest came in between the two lofts, and the hand was to press it.
spec fn is_hands_harvest(before: Loft, after: Loft, harvest: Harvest) -> Bool {
  before.season < harvest <= after.season
    and before.hand is some(hired)
    and any entry in hired.told.press { is_told_to_press(hired, entry.into, harvest) }
}

// Whether this harvest is in his term, and its fruit was named for this barrel.
spec fn is_told_to_press(hired: Hand, into: Int, harvest: Harvest) -> Bool {
  hired.hired_in < harvest <= hired.hired_in + hired.told.seasons
    and is_named(hired.told, into, harvest)
}

spec fn is_named(told: Instructions, into: Int, season: Season) -> Bool {
  any entry in told.press {
    entry.into == into and entry.fruits.has(orchard.fruit_of(season))
  }
}

// No harvest is backdated and no bottle is postdated, either of which would pass young vinegar off
// as old.
spec fn is_truly_dated(before: Loft, after: Loft) -> Bool {
  identical(after.calendar, before.calendar)
    and after.season >= before.season
    and cellar.is_bottled_in(before.cellar, after.cellar, before.season, after.season)
    and every harvest: Harvest {
      after.cellar.pressed.drops_of(harvest) == before.cellar.pressed.drops_of(harvest)
        or harvest == after.season
        or is_hands_harvest(before, after, harvest)
    }
}

// Whether a label is exactly as this loft has it, or else is for a bottle that it hasn't yet
// filled.
pub spec fn Loft.agrees_with(self, label: Bottle) -> Bool {
  label.number > @cellar.bottles_made
    or any racked in @cellar.rack { identical(racked, label) }
    or any held in @journal.past_labels { identical(held, label) }
}

// An order that has been filled, or has lapsed, is closed for good.
spec fn reopens_no_order(before: Loft, after: Loft) -> Bool {
  every posted: Season {
    if posted <= before.season and after.is_open(posted) { before.is_open(posted) }
  }
}

spec fn sells_nothing(before: Loft, after: Loft) -> Bool {
  after.coins <= before.coins and identical(after.cellar.sold, before.cellar.sold)
}

spec fn adds_no_past_label(before: Loft, after: Loft) -> Bool {
  after.journal.past_labels.size <= before.journal.past_labels.size
}

// Just these bottles have left the rack, their labels are kept as they were, and the player has
// been paid what they were told.
spec fn is_sale(before: Loft, after: Loft, numbers: [BottleNumber], earned: Int) -> Bool {
  identical(after.cellar.rack, before.cellar.rack.filter(racked => not numbers.has(racked.number)))
    and identical(
      after.journal.past_labels,
      before.journal.past_labels + before.cellar.rack.filter(racked => numbers.has(racked.number)),
    )
    and after.coins == before.coins + earned
}

// The drops that are booked as sold or poured back, less those on the labels that the loft still
// holds.
pub spec fn Loft.handed_over(self, harvest: Harvest) -> Int {
  @cellar.sold.drops_of(harvest)
    + @cellar.poured_back.drops_of(harvest)
    - @journal.past_labels.sum(label => label.drops_of(harvest))
}

// All that's newly booked as sold or poured back is on these labels, or on those that the loft
// still holds.
pub spec fn hands_over(before: Loft, after: Loft, labels: [Bottle]) -> Bool {
  every harvest: Harvest {
    after.handed_over(harvest)
      == before.handed_over(harvest) + labels.sum(label => label.drops_of(harvest))
  }
}

// Whether two lofts differ in nothing but their journals.
pub spec fn is_same_game(first: Loft, second: Loft) -> Bool {
  identical(second, Loft { ..first, journal: second.journal })
}
