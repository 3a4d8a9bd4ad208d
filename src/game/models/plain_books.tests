// A loft's books, added up again from its barrels, labels and records. None of those may have been
// filed.
import ../blend { Blend }
import ../bottle { BottleNumber }
import ../loft { Loft }

pub fn in_barrels(game: Loft) -> Blend {
  var total = Blend.empty()
  for cask in game.cellar.barrels { total.mix_in(cask.vinegar.blend) }
  total
}

// Every drop that's in a barrel, in a bottle or evaporated. This goes by the sold bottles' own
// labels, where the proof goes by the cellar's tally of them. A poured bottle's label doesn't
// count, since its vinegar is in a barrel again.
pub fn accounted_for(game: Loft) -> Blend {
  var total = copy game.cellar.evaporated
  for cask in game.cellar.barrels { total.mix_in(cask.vinegar.blend) }
  poured = Set.of(poured_numbers(game))
  for label in game.cellar.rack + game.journal.past_labels {
    if not poured.has(label.number) { total.mix_in(label.vinegar.blend) }
  }

  total
}

fn poured_numbers(game: Loft) -> List<BottleNumber> {
  var poured = List<BottleNumber>()
  for record in game.journal.unfiled {
    if record.event is :poured_back(_, numbers) { poured.extend(numbers) }
  }

  poured
}

// What the player has earned, less what they've spent.
pub fn net_coins(game: Loft) -> Int {
  game.journal.unfiled.sum(record => match record.event {
    :sold_at_market(_, coins) | :filled_order(_, _, coins) => Int(coins)
    :hand_sold_at_market(_, coins) => Int(coins)
    :hand_filled_order(_, _, coins, fee) => coins - fee
    :bought_barrel(_, _, coins) => -coins
    else => 0
  })
}
