// A bottle and its label. Glass doesn't age vinegar, so it stays as it was when it was bottled.
import ./barrel { Vinegar }
import ./blend { Blend, Drops, Harvest, drops_per_liter }
import ./calendar { Season }
import ./wood { Flavor }

pub const bottle_size: Drops = drops_per_liter / 4

// Each loft numbers its bottles from 1.
pub type BottleNumber = Size where it >= 1

pub data Bottle { number: BottleNumber, barrel_index: Size, bottled: Season, vinegar: Vinegar }
  where vinegar.blend.volume == bottle_size

pub fn Bottle.drops_of(self, harvest: Harvest) -> Drops { @vinegar.blend.drops_of(harvest) }

// How many seasons its youngest part spent in wood.
pub fn Bottle.youngest_age(self) -> Int {
  @bottled - (@vinegar.blend.youngest() else panic("a bottle isn't empty"))
}

// The market takes anything, but pays nothing for what averages under a year, or bottling fresh
// juice would be the way to win.
pub fn Bottle.market_price(self) -> Size {
  age = @vinegar.blend.average(harvest => @bottled - harvest)
  if age >= calendar.seasons_per_year { 2 } else { 0 }
}

// All that these bottles hold. They're mixed in one go, so that rounding doesn't build up in the
// flavor.
pub fn contents_of(bottles: [Bottle]) -> Vinegar {
  require not bottles.is_empty()
  claim result.blend.volume == bottles.size * bottle_size
  claim every harvest: Harvest {
    result.blend.drops_of(harvest) == bottles.sum(emptied => emptied.drops_of(harvest))
  }

  var mixture = Blend.empty()
  for emptied in bottles { mixture.mix_in(emptied.vinegar.blend) }
  Vinegar { blend: mixture, flavor: Flavor.average(bottles.map(emptied => emptied.vinegar.flavor)) }
}
