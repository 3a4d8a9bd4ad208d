// Standing orders: bottle from the oldest of some barrels, and refill each from the next.
import ./barrel { Barrel }
import ./blend { Drops, drops_per_liter }
import ./bottle { bottle_size }
import ./calendar { Season }
import ./cellar { BarrelIndex, BottleCount, Cellar }
import ./journal { Journal }

// A standing order leaves this much in a barrel, so a long absence can't drain its old vinegar.
pub const reserve: Drops = 10 * drops_per_liter

// No more than a full barrel can spare.
pub type BottlesPerRun = BottleCount where it <= (barrel.capacity - reserve) / bottle_size

pub type Interval = Int where 1 <= it <= 400

pub data StandingOrder {
  number: Int,
  barrels: List<BarrelIndex>,
  bottles: BottlesPerRun,
  every_seasons: Interval,
  left_in: Season,
}

// An order keeps no count of its own, so its runs fall in the same seasons whatever else happens.
pub fn StandingOrder.next_run(self, after: Season) -> Season {
  after + @every_seasons - (after - @left_in) % @every_seasons
}

// Compares average ages exactly.
fn is_older(first: Barrel, second: Barrel) -> Bool {
  i128(first.vinegar.blend.total(harvest => harvest)) * second.volume()
    < i128(second.vinegar.blend.total(harvest => harvest)) * first.volume()
}

// Leaves out the empty barrels, which have no age. Those of equal age stay as they were listed.
pub fn StandingOrder.oldest_first(self, stock: Cellar) -> List<BarrelIndex> {
  var row = @barrels.filter(index => stock.barrels[index].volume() > 0)
  row.sort_with((first, second) => is_older(stock.barrels[first], stock.barrels[second]))
  row
}

fn spare(cask: Barrel) -> Drops { max(cask.volume() - reserve, 0) }

// No barrel has been drawn to under 10 liters, and one that was already under has lost nothing.
spec fn is_only_partly_drawn(before: Cellar, after: Cellar) -> Bool {
  after.barrels.size == before.barrels.size and every index, cask in before.barrels {
    after.barrels[index].volume() >= min(cask.volume(), 200_000)
  }
}

pub fn StandingOrder.run(self, edit stock: Cellar, edit records: Journal, season: Season) {
  claim is_only_partly_drawn(old stock, stock)

  row = @oldest_first(stock)
  oldest = row.first() else return
  @bottle_from(oldest, edit stock, edit records, season)
  for place in 1..row.size {
    (older, younger) = (row[place - 1], row[place])
    drops = min(stock.barrels[older].room(), spare(stock.barrels[younger]))
    if drops == 0 { continue }
    stock.pour(younger, older, drops)
    records.note(season, :topped_up(older, younger, drops))
  }
}

fn StandingOrder.bottle_from(
  self,
  source: BarrelIndex,
  edit stock: Cellar,
  edit records: Journal,
  season: Season,
) {
  claim is_only_partly_drawn(old stock, stock)

  count = min(@bottles, min(spare(stock.barrels[source]) / bottle_size, stock.rack_room()))
  if count > 0 {
    first = stock.fill_bottles(source, count, season) catch _ {
      panic("there's vinegar and room for these")
    }

    records.note(season, :bottled(source, first, count))
  }

  if count < @bottles {
    records.note(season, if stock.rack_room() == 0 { :rack_was_full } else { :ran_low(source) })
  }
}
