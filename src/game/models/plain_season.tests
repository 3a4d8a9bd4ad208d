// A season in the cellar, with its standing orders as NOTES.md describes them. It shares no code
// with solera.stet.
import ../barrel { Barrel }
import ../calendar { Season }
import ../cellar { BarrelIndex, Cellar }
import ../loft { Loft }
import ../solera { StandingOrder }
import ../stated

// The cellar at the next turn of the season, before the hand works.
pub fn next_cellar(game: Loft) -> Cellar {
  var stock = copy game.cellar
  stock.mature(game.season)
  for order in game.standing_orders {
    if (game.season + 1 - order.left_in) % order.every_seasons == 0 {
      run(edit stock, order, game.season + 1)
    }
  }

  stock
}

fn run(edit stock: Cellar, order: StandingOrder, season: Season) {
  var row = List<BarrelIndex>()
  for index in order.barrels {
    cask = stock.barrels[index]
    if cask.volume() == 0 { continue }
    row.insert(row.count(ranked => not is_older(cask, stock.barrels[ranked])), index)
  }

  oldest = row.first() else return
  for _ in 0..order.bottles {
    if stock.barrels[oldest].volume() < stated.reserve_drops + stated.bottle_drops { break }
    if stock.rack.size == stated.bottles_per_rack { break }
    _ = stock.fill_bottles(oldest, 1, season)
  }

  for place in 1..row.size {
    room = stated.barrel_drops - stock.barrels[row[place - 1]].volume()
    spare = stock.barrels[row[place]].volume() - stated.reserve_drops
    if min(room, spare) > 0 { stock.top_up(row[place], row[place - 1], min(room, spare)) }
  }
}

fn is_older(first: Barrel, second: Barrel) -> Bool {
  var balance = 0
  for harvest, drops in first.vinegar.blend.parts { balance -= harvest * drops * second.volume() }
  for harvest, drops in second.vinegar.blend.parts { balance += harvest * drops * first.volume() }
  balance > 0
}
