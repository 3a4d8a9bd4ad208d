// Every place that vinegar can be, and the books that account for it. Only this module can move a
// drop, so its claims cover whatever the rest of the game does.
part proofs/bottling

import server/store
import ./barrel { Barrel, Vinegar }
import ./blend { Blend, Drops, Harvest }
import ./bottle { Bottle, BottleNumber, bottle_size }
import ./calendar { Season }
import ./orchard
import ./refusal { Refusal }
import ./stated
import ./wood { Flavor, Wood }

pub const rack_size = 200

// The most bottles that may be poured back in one season. Each leaves a label that's stored for
// good.
pub const pouring_limit = 400

pub type BottleCount = Int where 1 <= it <= rack_size
pub type BottleNumbers = List<BottleNumber> where 1 <= it.size <= rack_size

// How many bottles were poured back in the last season that had any.
pub data PouringCount { season: Season = 0, bottles: Size = 0 }

pub type Cellar {
  pub readonly barrels: List<Barrel>,
  pub readonly rack: List<Bottle>,
  pub readonly bottles_made: Size,
  pub readonly pressed: Blend,  // All that has ever come in.
  pub readonly evaporated: Blend,
  pub readonly sold: Blend,  // What's in the bottles that have been sold.

  // What the bottles that were poured back held. It's only a tally, since the barrels have it
  // again.
  pub readonly poured_back: Blend = Blend.empty(),
  pub readonly pouring_count: PouringCount = PouringCount {},
}
  claim every method { keeps_every_drop(old self, self) }

  // No two bottles share a number.
  claim every racked in @rack { racked.number <= @bottles_made }
  // allow(slow-guard): the rack has at most 200 bottles
  claim every i, racked in @rack {
    every earlier in @rack[..i] { earlier.number < racked.number }
  }

  claim every method { keeps_its_bottles(old self, self) }
  claim every method except [sell] { identical(@sold, old @sold) }
  claim every method except [pour_back] { pours_nothing(old self, self) }
  claim every method except [press] { identical(@pressed, old @pressed) }
  claim every method except [mature] { identical(@evaporated, old @evaporated) }
  claim every method except [fill_bottles, fill_bottle] { @bottles_made == old @bottles_made }

pub Cellar is store.Row
pub Cellar is Equal

// The drops of a harvest that are nowhere to be found. There are none in a new cellar, and no
// method changes that.
pub spec fn Cellar.unaccounted(self, harvest: Harvest) -> Int {
  @pressed.drops_of(harvest)
    - @barrels.sum(cask => cask.drops_of(harvest))
    - @rack.sum(racked => racked.drops_of(harvest))
    - @sold.drops_of(harvest)
    - @evaporated.drops_of(harvest)
}

pub spec fn keeps_every_drop(before: Cellar, after: Cellar) -> Bool {
  every harvest: Harvest { after.unaccounted(harvest) == before.unaccounted(harvest) }
}

// A bottle never changes, and never comes back once it has left the rack.
pub spec fn keeps_its_bottles(before: Cellar, after: Cellar) -> Bool {
  after.bottles_made >= before.bottles_made and every racked in after.rack {
    racked.number > before.bottles_made or any was in before.rack { identical(was, racked) }
  }
}

pub spec fn pours_nothing(before: Cellar, after: Cellar) -> Bool {
  identical(after.poured_back, before.poured_back)
    and identical(after.pouring_count, before.pouring_count)
}

// The season's count rises by one for each bottleful that's poured back, and not past the limit. No
// later season is charged for it.
pub spec fn counts_its_pouring(before: Cellar, after: Cellar, season: Season) -> Bool {
  added = after.bottles_poured_in(season) - before.bottles_poured_in(season)
  after.poured_back.volume - before.poured_back.volume == stated.bottle_drops * added
    and (added == 0 or after.bottles_poured_in(season) <= stated.bottles_poured_per_season)
    and every later: Season {
      later <= season or after.bottles_poured_in(later) <= before.bottles_poured_in(later)
    }
}

// Whatever has been pressed is booked to this harvest.
pub spec fn is_pressed_in(before: Cellar, after: Cellar, season: Season) -> Bool {
  every harvest: Harvest {
    harvest == season or after.pressed.drops_of(harvest) == before.pressed.drops_of(harvest)
  }
}

// Every new bottle on the rack is dated from `first` to `last`.
pub spec fn is_bottled_in(before: Cellar, after: Cellar, first: Int, last: Int) -> Bool {
  every racked in after.rack {
    racked.number <= before.bottles_made or first <= racked.bottled <= last
  }
}

// A barrel's place in `barrels`. Barrels are never removed, so it's good forever.
pub type BarrelIndex = Size

pub fn Cellar.new() -> Cellar {
  claim every harvest: Harvest { result.unaccounted(harvest) == 0 }

  Cellar {
    barrels: [],
    rack: [],
    bottles_made: 0,
    pressed: Blend.empty(),
    evaporated: Blend.empty(),
    sold: Blend.empty(),
  }
}

pub fn Cellar.add_barrel(edit self, made_of: Wood) { @barrels.push(Barrel(made_of)) }

pub fn Cellar.crop_left(self, harvest: Harvest) -> Drops {
  orchard.crop(harvest) - @pressed.drops_of(harvest)
}

// Presses fruit straight into a barrel, and returns how much. With no amount, it presses as much as
// the crop and the barrel allow.
pub fn Cellar.press(edit self, into: BarrelIndex, harvest: Harvest, wanted: Drops?) -> Drops {
  claim is_pressed_in(old self, self, harvest)

  // That barrel gets what was asked for, and no more is pressed than the season grew.
  claim if succeeds {
    result == (wanted else result)
      and @barrels[into].drops_of(harvest) == (old @barrels)[into].drops_of(harvest) + result
      and @pressed.drops_of(harvest) <= orchard.crop(harvest)
  }

  room = @barrels.get(into)?.room() else fail Refusal.no_such_barrel
  left = @crop_left(harvest)
  drops = wanted else min(room, left)
  if room == 0 or drops > room { fail Refusal.barrel_too_full }
  if left == 0 or drops > left { fail Refusal.crop_used_up }

  juice = Blend.of(harvest, drops)
  @pressed.mix_in(juice)
  @barrels[into].mix_in(Vinegar { blend: juice, flavor: Flavor.plain() })
  drops
}

// Passes one season in every barrel.
pub fn Cellar.mature(edit self, season: Season) {
  for at in 0..@barrels.size { @evaporated.mix_in(@barrels[at].mature(season)) }
}

pub fn Cellar.is_dry(self) -> Bool { @barrels.all(cask => cask.volume() == 0) }

// One barrel is down by at most `drops`, and no other is down at all.
pub spec fn has_lost_at_most(before: Cellar, after: Cellar, source: Int, drops: Int) -> Bool {
  after.barrels.size == before.barrels.size and every index, cask in before.barrels {
    after.barrels[index].volume() >= cask.volume() - if index == source { drops } else { 0 }
  }
}

pub fn Cellar.top_up(edit self, source: BarrelIndex, into: BarrelIndex, drops: Drops) {
  claim has_lost_at_most(old self, self, source, drops)

  // What the other barrel gains is a fair draw from this one.
  claim source == into or any moved: Blend {
    moved.volume == drops
      and blend.is_fair_draw(moved, (old @barrels)[source].vinegar.blend)
      and every harvest: Harvest {
        @barrels[into].drops_of(harvest)
          == (old @barrels)[into].drops_of(harvest) + moved.drops_of(harvest)
      }
  }

  drawn = @barrels[source].draw(drops)
  @barrels[into].mix_in(drawn)
}

pub fn Cellar.rack_room(self) -> Size { rack_size - @rack.size }

pub fn Cellar.racked(self, number: Size) -> read Bottle? {
  @rack.first_where(racked => racked.number == number)
}

// Returns the first new bottle's number.
pub fn Cellar.fill_bottles(
  edit self,
  source: BarrelIndex,
  count: BottleCount,
  season: Season,
) -> BottleNumber {
  claim is_bottled_in(old self, self, season, season)
  claim if succeeds {
    has_lost_at_most(old self, self, source, count * bottle_size)
  }

  // Rounding doesn't build up. Even the last bottle has each harvest to less than two drops from
  // its share of the barrel as the player saw it.
  claim if succeeds {
    @rack.size == old @rack.size + count and every at in old @rack.size..@rack.size {
      blend.is_share_of(@rack[at].vinegar.blend, (old @barrels)[source].vinegar.blend, 2)
    }
  }

  volume = @barrels.get(source)?.volume() else fail Refusal.no_such_barrel
  if count * bottle_size > volume { fail Refusal.not_enough_vinegar }
  if count > @rack_room() { fail Refusal.rack_full }
  first = @bottles_made + 1
  spec start = @barrels[source].vinegar.blend
  for done in 0..count {
    invariant has_lost_at_most(old self, self, source, done * bottle_size)

    // The barrel keeps its proportions, which is why late bottles are still fair.
    invariant has_not_drifted(start, @barrels[source].vinegar.blend)
    invariant every at in old @rack.size..@rack.size {
      blend.is_share_of(@rack[at].vinegar.blend, start, 2)
    }

    spec before = @barrels[source].vinegar.blend
    @fill_bottle(source, season)
    proof one_more_bottle(
      start,
      before,
      @rack[@rack.size - 1].vinegar.blend,
      @barrels[source].vinegar.blend,
    )
  }

  first
}

// Each bottle is a draw of its own, so its label is exact to the drop.
fn Cellar.fill_bottle(edit self, source: BarrelIndex, season: Season) {
  claim has_lost_at_most(old self, self, source, bottle_size)
  claim @rack.last() is some(filled)
    and identical(@rack, old @rack + [filled])
    and filled.bottled == season
    and blend.is_fair_draw(filled.vinegar.blend, (old @barrels)[source].vinegar.blend)
    and is_split(
      (old @barrels)[source].vinegar.blend,
      filled.vinegar.blend,
      @barrels[source].vinegar.blend,
    )

  vinegar = @barrels[source].draw(bottle_size)
  @bottles_made += 1
  @rack.push(Bottle { number: @bottles_made, barrel_index: source, bottled: season, vinegar })
}

// Whether these are the numbers of different bottles, which are all on the rack.
pub spec fn Cellar.has_on_rack(self, numbers: [BottleNumber]) -> Bool {
  numbers.all_distinct(number => number) and every number in numbers {
    any racked in @rack { racked.number == number }
  }
}

// Finds these bottles on the rack, and leaves them there.
pub fn Cellar.pick(self, numbers: [BottleNumber]) -> List<Bottle> {
  claim succeeds == @has_on_rack(numbers)
  claim if succeeds {
    result.size == numbers.size
      and identical(result, @rack.filter(racked => numbers.has(racked.number)))
  }

  if Set.of(numbers).size < numbers.size { fail Refusal.listed_twice }
  picked = @rack.filter(racked => numbers.has(racked.number))
  proof pigeonhole(picked, racked => racked.number, numbers)
  proof if @has_on_rack(numbers) {
    pigeonhole(numbers, number => number, picked.map(racked => racked.number))
  }

  if picked.size != numbers.size { fail Refusal.not_on_rack }
  picked
}

// A sale and a pouring both `pick` their bottles, book what they hold, and end with this. It's
// given just the rack, since the cellar's books don't balance until it's done.
fn take_off_rack(edit rack: List<Bottle>, numbers: [BottleNumber]) {
  claim identical(rack, (old rack).filter(racked => not numbers.has(racked.number)))
  spec leaving = (old rack).filter(racked => numbers.has(racked.number))
  claim every harvest: Harvest {
    rack.sum(racked => racked.drops_of(harvest)) + leaving.sum(label => label.drops_of(harvest))
      == (old rack).sum(racked => racked.drops_of(harvest))
  }

  rack.retain(racked => not numbers.has(racked.number))
}

// Books these bottles as sold, and returns their labels.
pub fn Cellar.sell(edit self, numbers: [BottleNumber]) -> List<Bottle> {
  claim succeeds == (old self).has_on_rack(numbers)
  claim if succeeds {
    identical(@rack, (old @rack).filter(racked => not numbers.has(racked.number)))
  }

  claim if fails { identical(self, old self) }

  // What's booked as sold is just what those bottles held.
  claim if succeeds {
    identical(result, (old @rack).filter(racked => numbers.has(racked.number)))
      and every harvest: Harvest {
        @sold.drops_of(harvest)
          == (old @sold).drops_of(harvest) + result.sum(label => label.drops_of(harvest))
      }
  }

  bottles = @pick(numbers)
  for label in bottles { @sold.mix_in(label.vinegar.blend) }
  take_off_rack(edit @rack, numbers)
  bottles
}

pub fn Cellar.bottles_poured_in(self, season: Season) -> Size {
  if @pouring_count.season == season { @pouring_count.bottles } else { 0 }
}

// Whether these are different bottles on the rack, which were filled this season and fit both the
// barrel and the season's limit.
pub spec fn Cellar.may_pour_back(
  self,
  into: BarrelIndex,
  numbers: [BottleNumber],
  season: Season,
) -> Bool {
  into < @barrels.size
    and @has_on_rack(numbers)
    and @barrels[into].volume() + stated.bottle_drops * numbers.size <= stated.barrel_drops
    and every racked in @rack { not numbers.has(racked.number) or racked.bottled == season }
    and @bottles_poured_in(season) + numbers.size <= stated.bottles_poured_per_season
}

// Just these bottles have left the rack, and just this barrel has changed, by what they held.
pub spec fn is_pouring(
  before: Cellar,
  after: Cellar,
  into: BarrelIndex,
  numbers: [BottleNumber],
) -> Bool {
  emptied = before.rack.filter(racked => numbers.has(racked.number))
  identical(after.rack, before.rack.filter(racked => not numbers.has(racked.number)))
    and into < before.barrels.size
    and after.barrels.size == before.barrels.size
    and every index, cask in before.barrels {
      index == into or identical(after.barrels[index], cask)
    }
    and every harvest: Harvest {
      after.barrels[into].drops_of(harvest)
        == before.barrels[into].drops_of(harvest) + emptied.sum(label => label.drops_of(harvest))
    }
}

// Empties these bottles into a barrel, and returns their labels.
pub fn Cellar.pour_back(
  edit self,
  into: BarrelIndex,
  numbers: BottleNumbers,
  season: Season,
) -> List<Bottle> {
  claim succeeds == (old self).may_pour_back(into, numbers, season)
  claim if succeeds { is_pouring(old self, self, into, numbers) }
  claim counts_its_pouring(old self, self, season)
  claim if fails { identical(self, old self) }

  // What's booked as poured back is just what those bottles held.
  claim if succeeds {
    identical(result, (old @rack).filter(racked => numbers.has(racked.number)))
      and every harvest: Harvest {
        @poured_back.drops_of(harvest)
          == (old @poured_back).drops_of(harvest) + result.sum(label => label.drops_of(harvest))
      }
  }

  room = @barrels.get(into)?.room() else fail Refusal.no_such_barrel
  bottles = @pick(numbers)
  if bottles.size * bottle_size > room { fail Refusal.barrel_too_full }

  // A barrel's ages go by harvest date, so any season spent in glass would pass for one in wood.
  if bottles.any(racked => racked.bottled != season) { fail Refusal.bottled_earlier }
  count = @bottles_poured_in(season) + bottles.size
  if count > pouring_limit { fail Refusal.poured_enough }

  @pouring_count = PouringCount { season, bottles: count }
  contents = bottle.contents_of(bottles)
  @barrels[into].mix_in(contents)
  @poured_back.mix_in(contents.blend)
  take_off_rack(edit @rack, numbers)
  bottles
}
