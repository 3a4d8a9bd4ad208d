// A player's moves in the loft, apart from selling. Each is made whole, or fails with a Refusal.
part of loft

// Presses this season's fruit into a barrel. With no amount, it presses as much as it can.
pub fn Loft.press(edit self, into: BarrelIndex, wanted: Drops?, by: Worker = :player) {
  drops = @cellar.press(into, @season, wanted)
  @journal.note(@season, match by {
    :player => :pressed(into, drops)
    :hand => :hand_pressed(into, drops)
  })
}

pub fn Loft.fill_bottles(edit self, source: BarrelIndex, count: BottleCount) {
  first = @cellar.fill_bottles(source, count, @season)
  @journal.note(@season, :bottled(source, first, count))
}

pub fn Loft.pour_back(edit self, into: BarrelIndex, numbers: BottleNumbers) {
  claim succeeds == (old @cellar).may_pour_back(into, numbers, @season)
  claim if succeeds {
    cellar.is_pouring(old @cellar, @cellar, into, numbers)
      and identical(
        @journal.past_labels,
        old @journal.past_labels + (old @cellar.rack).filter(racked => numbers.has(racked.number)),
      )
  }

  claim if fails { identical(self, old self) }

  // It's free.
  claim identical(self, Loft { ..old self, cellar: @cellar, journal: @journal })

  // No drop leaves a bottle to count as older than its label says.
  claim every racked in old @cellar.rack {
    @season - (racked.vinegar.blend.youngest() else 0) <= racked.youngest_age()
      or any kept in @cellar.rack { identical(kept, racked) }
  }

  bottles = @cellar.pour_back(into, numbers, @season)
  @journal.note(@season, :poured_back(into, numbers.sorted()))
  @journal.keep_labels(bottles)
}

const max_barrels = 12

// Each barrel costs more than the last. This is none once the loft is full.
pub fn Loft.barrel_price(self) -> Size? {
  bought = @cellar.barrels.size - inherited_barrels.size
  if @cellar.barrels.size < max_barrels { 200 * (bought + 1) * (bought + 1) } else { none }
}

pub fn Loft.buy_barrel(edit self, made_of: Wood) -> BarrelIndex {
  price = @barrel_price() else fail Refusal.loft_full
  if price > @coins { fail Refusal.not_enough_coins }
  index = @cellar.barrels.size
  @coins -= price
  @cellar.add_barrel(made_of)
  @journal.note(@season, :bought_barrel(index, made_of, price))
  index
}

// Refuses a list unless it's of different barrels, which are all in the loft.
fn Loft.check_barrels(self, barrels: [BarrelIndex]) {
  if barrels.any(index => index >= @cellar.barrels.size) { fail Refusal.no_such_barrel }
  if Set.of(barrels).size < barrels.size { fail Refusal.listed_twice }
}

pub fn Loft.leave_standing_order(
  edit self,
  barrels: [BarrelIndex],
  bottles: BottlesPerRun,
  every_seasons: Interval,
) -> StandingOrder {
  @check_barrels(barrels)
  if @standing_orders.any(other => other.barrels.any(index => barrels.has(index))) {
    fail Refusal.barrel_in_use
  }

  @last_standing_order += 1
  order = StandingOrder {
    number: @last_standing_order,
    barrels,
    bottles,
    every_seasons,
    left_in: @season,
  }

  @standing_orders.push(order)
  order
}

pub fn Loft.cancel_standing_order(edit self, number: Int) {
  at = @standing_orders.find_where(order => order.number == number) else fail Refusal.no_such_order
  _ = @standing_orders.remove(at)
}

// Hires a hand in place of any earlier one. His first turn is the next.
pub fn Loft.hire(edit self, told: Instructions) -> Hand {
  claim if succeeds {
    identical(self, Loft { ..old self, hand: Hand { told, hired_in: old @season } })
  }

  claim if fails { identical(self, old self) }

  @check_barrels(told.press.map(entry => entry.into))

  // The bottles themselves aren't needed. This refuses any that's listed twice or not on the rack.
  _ = @cellar.pick(told.keep)

  hired = Hand { told, hired_in: @season }
  @hand = hired
  hired
}

pub fn Loft.dismiss_hand(edit self) {
  if @hand is none { fail Refusal.no_hand }
  @hand = none
}
