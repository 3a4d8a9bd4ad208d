// The moves that sell bottles, at the market or to the shop's customers.
part of loft

// Returns what the bottles earned.
pub fn Loft.sell_at_market(edit self, numbers: [BottleNumber], by: Worker = :player) -> Size {
  claim succeeds == (old @cellar).has_on_rack(numbers)
  claim if succeeds { is_sale(old self, self, numbers, result) }
  claim if fails { identical(self, old self) }

  bottles = @cellar.sell(numbers)
  earned = bottles.sum(offered => offered.market_price())
  @coins += earned
  @journal.note(@season, match by {
    :player => :sold_at_market(numbers, earned)
    :hand => :hand_sold_at_market(numbers, earned)
  })

  @journal.keep_labels(bottles)
  earned
}

// Whether the shop order that's posted in this season can be filled now.
pub fn Loft.is_open(self, posted: Season) -> Bool {
  shop.first_open(@season) <= posted <= @season and not @filled_orders.has(posted)
}

// Returns what the bottles earned for the player.
pub fn Loft.fill_order(
  edit self,
  posted: Season,
  numbers: [BottleNumber],
  by: Worker = :player,
) -> Size {
  // No bottle leaves the rack for this order if any part of it is under the minimum age.
  claim if shop.order_posted_in(posted).demand.min_years is some(years) {
    every racked in old @cellar.rack {
      shop.is_all_aged(racked, years) or any kept in @cellar.rack { identical(kept, racked) }
    }
  }

  // An offer is taken exactly if the order is open, and it's the right number of suitable bottles.
  spec wanted = shop.order_posted_in(posted)
  claim succeeds
    == ((old self).is_open(posted)
      and numbers.size == wanted.bottles
      and (old @cellar).has_on_rack(numbers)
      and every racked in old @cellar.rack {
        not numbers.has(racked.number) or wanted.demand.refusal(racked) is none
      })

  // That closes this order, and no other.
  claim if succeeds {
    every other: Season {
      @is_open(other) == (other != posted and (old self).is_open(other))
    }
  }

  claim if succeeds { is_sale(old self, self, numbers, result) }
  spec listed = wanted.demand.price() * wanted.bottles
  claim if succeeds {
    result >= if by is :hand { listed - listed / 10 } else { listed }
  }

  claim if fails { identical(self, old self) }

  if posted > @season { fail Refusal.no_such_order }
  if not @is_open(posted) { fail Refusal.order_closed }
  order = shop.order_posted_in(posted)
  bottles = @cellar.pick(numbers)
  if bottles.size != order.bottles { fail Refusal.wrong_count }
  for offered in bottles {
    if order.demand.refusal(offered) is some(reason) { fail reason }
  }

  paid = bottles.sum(offered => order.pays_for(offered))
  prove paid >= listed
  fee = by.fee_on(paid)
  earned = paid - fee
  @journal.keep_labels(@cellar.sell(numbers))
  @coins += earned
  @filled_orders.retain(earlier => earlier >= shop.first_open(@season))
  @filled_orders.push(posted)
  @journal.note(@season, match by {
    :player => :filled_order(order.customer, numbers, paid)
    :hand => :hand_filled_order(order.customer, numbers, paid, fee)
  })

  earned
}
