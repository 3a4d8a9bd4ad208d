// Pouring as README.md and NOTES.md describe it. It shares no code with `Cellar.pour_back`.
import ../bottle { BottleNumber }
import ../cellar { BarrelIndex }
import ../journal { Record }
import ../loft { Loft }
import ../refusal { Refusal }
import ../stated
import ../wood { Wood }

// Why a pouring should be refused, or none if it should be accepted.
pub fn refusal_of(game: Loft, into: BarrelIndex, numbers: [BottleNumber]) -> Refusal? {
  cask = game.cellar.barrels.get(into) else return :no_such_barrel
  if numbers.any(number => numbers.count(other => other == number) > 1) { return :listed_twice }
  if numbers.any(number => game.cellar.racked(number) is none) { return :not_on_rack }
  if cask.volume() + stated.bottle_drops * numbers.size > stated.barrel_drops {
    return :barrel_too_full
  }

  if numbers.any(number => game.cellar.racked(number)?.bottled != game.season) {
    return :bottled_earlier
  }

  if poured_this_season(game) + numbers.size > stated.bottles_poured_per_season {
    return :poured_enough
  }

  none
}

// This goes by the records, where the game keeps a count.
fn poured_this_season(game: Loft) -> Int {
  game.journal.unfiled.sum(record => match record.event {
    :poured_back(_, numbers) if record.season == game.season => numbers.size
    else => 0
  })
}

// Checks the barrels, the rack and the journal after a pouring that was accepted.
pub fn check_result(before: Loft, after: Loft, into: BarrelIndex, numbers: [BottleNumber]) {
  labels = before.cellar.rack.filter(racked => numbers.has(racked.number))
  parts = [before.cellar.barrels[into].vinegar] + labels.map(label => label.vinegar)
  mixed = after.cellar.barrels[into].vinegar
  for harvest in 0..=after.season {
    expect mixed.blend.drops_of(harvest) == parts.sum(part => part.blend.drops_of(harvest))
  }

  // Points are rounded down, so the mixture's are within one of their average by volume.
  for kind in Wood.all {
    weighted = parts.sum(part => part.flavor.points(kind) * part.blend.volume)
    expect (mixed.flavor.points(kind) - weighted / mixed.blend.volume).abs() <= 1
  }

  for index, cask in before.cellar.barrels {
    expect index == into or after.cellar.barrels[index] == cask
  }

  expect after.cellar.rack == before.cellar.rack.filter(racked => not numbers.has(racked.number))
  expect after.journal.past_labels == before.journal.past_labels + labels
  expect after.journal.unfiled
    == before.journal.unfiled + [
      Record { season: after.season, event: :poured_back(into, labels.map(label => label.number)) },
    ]
}
