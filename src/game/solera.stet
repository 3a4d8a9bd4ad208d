// Standing orders: bottle from the oldest of some barrels, and refill each from the next.
part proofs/ranking

import ./barrel { Barrel }
import ./blend { Drops, drops_per_liter }
import ./bottle { bottle_size }
import ./calendar { Season }
import ./cellar { BarrelIndex, BottleCount, Cellar }
import ./journal { Journal }
import ./stated

// A standing order leaves this much in a barrel, so a long absence can't drain its old vinegar.
pub const reserve: Drops = 10 * drops_per_liter

// No more than a full barrel can spare.
pub type BottlesPerRun = BottleCount where it <= (barrel.capacity - reserve) / bottle_size

pub type Interval = Int where 1 <= it <= 400

pub data StandingOrder {
  number: Int,
  barrels: List<BarrelIndex>,
  bottles: BottlesPerRun,
  every_seasons: Interval,
  left_in: Season,
}

// An order keeps no count of its own, so its runs fall in the same seasons whatever else happens.
pub fn StandingOrder.next_run(self, after: Season) -> Season {
  claim if after >= @left_in {
    after < result <= after + @every_seasons and (result - @left_in) % @every_seasons == 0
  }

  after + @every_seasons - (after - @left_in) % @every_seasons
}

// The harvest dates of all the drops in a barrel, added up.
spec fn sum_of_dates(cask: Barrel) -> Int {
  cask.vinegar.blend.parts.entry_list().sum(part => part.value * part.key)
}

// Whether the first barrel's average drop was harvested earlier than the second's.
spec fn is_older_on_average(first: Barrel, second: Barrel) -> Bool {
  sum_of_dates(first) * second.volume() < sum_of_dates(second) * first.volume()
}

fn add_up_dates(cask: Barrel) -> i128 {
  claim result == sum_of_dates(cask)
  claim 0 <= result <= barrel.capacity << 56

  var total: i128 = 0
  parts = cask.vinegar.blend.parts.entry_list()
  for at, part in parts {
    invariant total == parts[..at].sum(seen => seen.value * seen.key)
    invariant 0 <= total <= parts[..at].sum(seen => seen.value) << 56

    total += i128(part.value) * part.key
  }

  total
}

// Compares average ages exactly. A sort is only proved right if its comparison can't overflow.
fn is_older(first: Barrel, second: Barrel) -> Bool {
  claim result == is_older_on_average(first, second)
  claim never panics

  add_up_dates(first) * second.volume() < add_up_dates(second) * first.volume()
}

// Whether this is one of the order's barrels, and has vinegar in it.
spec fn StandingOrder.works_on(self, stock: Cellar, index: BarrelIndex) -> Bool {
  @barrels.has(index) and index < stock.barrels.size and stock.barrels[index].volume() > 0
}

// Whether the order works on both barrels, and the first is at least as old as the second.
spec fn StandingOrder.may_rank_ahead(
  self,
  stock: Cellar,
  first: BarrelIndex,
  second: BarrelIndex,
) -> Bool {
  @works_on(stock, first)
    and @works_on(stock, second)
    and not is_older_on_average(stock.barrels[second], stock.barrels[first])
}

spec fn StandingOrder.is_oldest(self, stock: Cellar, index: BarrelIndex) -> Bool {
  @works_on(stock, index) and every other in @barrels {
    not @works_on(stock, other) or @may_rank_ahead(stock, index, other)
  }
}

// Leaves out the empty barrels, which have no age. Those of equal age stay as they were listed.
pub fn StandingOrder.oldest_first(self, stock: Cellar) -> List<BarrelIndex> {
  claim every index: BarrelIndex { result.has(index) == @works_on(stock, index) }
  claim every later in 0..result.size {
    every earlier in 0..later { @may_rank_ahead(stock, result[earlier], result[later]) }
  }

  var row = @barrels.filter(index => stock.barrels[index].volume() > 0)
  proof ages_can_be_sorted(stock.barrels, row)
  row.sort_with((first, second) => is_older(stock.barrels[first], stock.barrels[second]))
  row
}

fn spare(cask: Barrel) -> Drops { max(cask.volume() - reserve, 0) }

// No barrel has been drawn to under 10 liters, and one that was already under has lost nothing.
spec fn is_only_partly_drawn(before: Cellar, after: Cellar) -> Bool {
  after.barrels.size == before.barrels.size and every index, cask in before.barrels {
    after.barrels[index].volume() >= min(cask.volume(), stated.reserve_drops)
  }
}

pub fn StandingOrder.run(self, edit stock: Cellar, edit records: Journal, season: Season) {
  claim is_only_partly_drawn(old stock, stock)

  // A run can't press, sell or pour a bottle back, and keeps to the cellar's rules.
  claim cellar.keeps_every_drop(old stock, stock) and cellar.keeps_its_bottles(old stock, stock)
  claim cellar.is_bottled_in(old stock, stock, season, season)
  claim identical(stock.pressed, old stock.pressed) and identical(stock.sold, old stock.sold)
  claim cellar.pours_nothing(old stock, stock)
  claim every racked in old stock.rack {
    any kept in stock.rack { identical(kept, racked) }
  }

  claim identical(records.past_labels, old records.past_labels)

  // It bottles only from the oldest of its barrels, and never tops one up from an older one. Both
  // go by their ages at the start of the run.
  claim before Cellar.fill_bottles(_, source, _, _) { @is_oldest(old stock, source) }
  claim before Cellar.top_up(_, source, into, _) { @may_rank_ahead(old stock, into, source) }
  claim never uses Barrel.draw except [Cellar.fill_bottles, Cellar.top_up]

  // It fills all the bottles that were ordered, as far as the oldest barrel and the rack allow.
  claim if @oldest_first(old stock).first() is some(source) {
    over_reserve = max((old stock).barrels[source].volume() - stated.reserve_drops, 0)
    rack_room = stated.bottles_per_rack - old stock.rack.size
    stock.rack.size - old stock.rack.size
      == min(Int(@bottles), min(over_reserve / stated.bottle_drops, rack_room))
  }

  row = @oldest_first(stock)
  oldest = row.first() else return
  @bottle_from(oldest, edit stock, edit records, season)
  for place in 1..row.size {
    (older, younger) = (row[place - 1], row[place])
    drops = min(stock.barrels[older].room(), spare(stock.barrels[younger]))
    if drops == 0 { continue }
    stock.top_up(younger, older, drops)
    records.note(season, :topped_up(older, younger, drops))
  }
}

fn StandingOrder.bottle_from(
  self,
  source: BarrelIndex,
  edit stock: Cellar,
  edit records: Journal,
  season: Season,
) {
  claim is_only_partly_drawn(old stock, stock)

  count = min(@bottles, min(spare(stock.barrels[source]) / bottle_size, stock.rack_room()))
  if count > 0 {
    first = stock.fill_bottles(source, count, season) catch _ {
      panic("there's vinegar and room for these")
    }

    records.note(season, :bottled(source, first, count))
  }

  if count < @bottles {
    records.note(season, if stock.rack_room() == 0 { :rack_was_full } else { :ran_low(source) })
  }
}
