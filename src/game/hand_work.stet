// What the hand does at the turn of a season. He makes the player's own moves, so whatever refuses
// or binds those binds him too.
part of loft

// Takes the hand's turn, if the season that has just begun is in his term.
fn Loft.let_hand_work(edit self) {
  // He doesn't touch a barrel unless this season's fruit was named for it.
  claim @cellar.barrels.size == old @cellar.barrels.size
    and every index, cask in old @cellar.barrels {
      identical(@cellar.barrels[index], cask)
        or ((old self).hand is some(hired) and is_told_to_press(hired, index, @season))
    }

  claim is_turns_work(old self, self)

  // Outside his term he does nothing at all.
  claim identical(self, old self)
    or ((old self).hand is some(hired)
      and hired.hired_in < @season <= hired.hired_in + hired.told.seasons)

  var hired = @hand else return
  if not hired.works_in(@season) { return }

  @press_as_told(hired.told, edit hired.totals)
  if hired.told.fill_orders { @fill_open_orders(hired.told.keep, edit hired.totals) }
  @sell_surplus(hired.told, edit hired.totals)

  if @season == hired.works_through() { @journal.note(@season, :hand_term_ended) }
  @hand = hired
}

fn Loft.press_as_told(edit self, told: Instructions, edit totals: Totals) {
  claim presses_as_told(old self, self, told)

  for entry in told.press {
    invariant presses_as_told(old self, self, told)

    if not entry.fruits.has(orchard.fruit_of(@season)) { continue }
    pressed_before = @cellar.pressed.volume
    @press(entry.into, none, by: :hand) catch reason {
      match reason {
        :barrel_too_full => continue
        :crop_used_up => return
        else => panic("a barrel that he was hired for is still there")
      }
    }

    totals.pressed += @cellar.pressed.volume - pressed_before
  }
}

fn Loft.fill_open_orders(edit self, keep: [BottleNumber], edit totals: Totals) {
  claim sells_as_told(old self, self, keep)

  var for_sale = @cellar.rack.filter_map(racked => {
    if keep.has(racked.number) { none } else { some(shop.taste(racked)) }
  })

  for posted in shop.first_open(@season)..@season + 1 {
    invariant sells_as_told(old self, self, keep)
    invariant every tasted in for_sale { not keep.has(tasted.number) }

    if not @is_open(posted) { continue }
    order = shop.order_posted_in(posted)
    offer = order.best_from(for_sale).sorted()
    if offer.size < order.bottles { continue }
    totals.earned += @fill_order(posted, offer, by: :hand) catch _ { panic("these suit the order") }
    totals.orders_filled += 1
    totals.bottles_sold += offer.size
    for_sale.retain(tasted => not offer.has(tasted.number))
  }
}

fn Loft.sell_surplus(edit self, told: Instructions, edit totals: Totals) {
  claim sells_as_told(old self, self, told.keep)

  surplus = told.surplus_on(@cellar.rack)
  if surplus.is_empty() { return }
  totals.earned += @sell_at_market(surplus, by: :hand) catch _ { panic("these are on the rack") }
  totals.bottles_sold += surplus.size
}
