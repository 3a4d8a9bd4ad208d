// Every place that vinegar can be, and the books that account for it. Only this module can move a
// drop, so its claims cover whatever the rest of the game does.
import server/store
import ./barrel { Barrel, Vinegar }
import ./blend { Blend, Drops, Harvest }
import ./calendar { Season }
import ./orchard
import ./refusal { Refusal }
import ./wood { Flavor, Wood }

pub type Cellar {
  pub readonly barrels: List<Barrel>,
  pub readonly pressed: Blend,  // All that has ever come in.
  pub readonly evaporated: Blend,
}
  claim every method {
    every harvest: Harvest { @unaccounted(harvest) == (old self).unaccounted(harvest) }
  }

pub Cellar is store.Row
pub Cellar is Equal

// The drops of a harvest that are nowhere to be found. There are none in a new cellar, and no
// method changes that.
pub spec fn Cellar.unaccounted(self, harvest: Harvest) -> Int {
  @pressed.drops_of(harvest)
    - @barrels.sum(cask => cask.drops_of(harvest))
    - @evaporated.drops_of(harvest)
}

// A barrel's place in `barrels`. Barrels are never removed, so it's good forever.
pub type BarrelIndex = Size

pub fn Cellar.new() -> Cellar {
  claim every harvest: Harvest { result.unaccounted(harvest) == 0 }

  Cellar { barrels: [], pressed: Blend.empty(), evaporated: Blend.empty() }
}

pub fn Cellar.add_barrel(edit self, made_of: Wood) { @barrels.push(Barrel(made_of)) }

pub fn Cellar.crop_left(self, harvest: Harvest) -> Drops {
  orchard.crop(harvest) - @pressed.drops_of(harvest)
}

// Presses fruit straight into a barrel, and returns how much. With no amount, it presses as much as
// the crop and the barrel allow.
pub fn Cellar.press(edit self, into: BarrelIndex, harvest: Harvest, wanted: Drops?) -> Drops {
  room = @barrels.get(into)?.room() else fail Refusal.no_such_barrel
  left = @crop_left(harvest)
  drops = wanted else min(room, left)
  if room == 0 or drops > room { fail Refusal.barrel_too_full }
  if left == 0 or drops > left { fail Refusal.crop_used_up }

  juice = Blend.of(harvest, drops)
  @pressed.mix_in(juice)
  @barrels[into].pour_in(Vinegar { blend: juice, flavor: Flavor.plain() })
  drops
}

// Passes one season in every barrel.
pub fn Cellar.mature(edit self, season: Season) {
  for at in 0..@barrels.size {
    invariant @barrels.size == (old @barrels).size
    invariant every harvest: Harvest { @unaccounted(harvest) == (old self).unaccounted(harvest) }

    @evaporated.mix_in(@barrels[at].mature(season))
  }
}

pub fn Cellar.is_dry(self) -> Bool { @barrels.all(cask => cask.volume() == 0) }
