// One barrel, and what a season does to it.
import server/store
import ./blend { Blend, Drops, Harvest, drops_per_liter }
import ./calendar { Quarter, Season }
import ./wood { Flavor, Wood }

pub const capacity: Drops = 30 * drops_per_liter

pub data Vinegar { blend: Blend, flavor: Flavor }

pub type Barrel { pub readonly wood: Wood, pub readonly vinegar: Vinegar }
  claim @vinegar.blend.volume <= capacity

pub Barrel is store.Row
pub Barrel is Equal

pub fn Barrel.new(made_of: Wood) -> Barrel {
  Barrel { wood: made_of, vinegar: Vinegar { blend: Blend.empty(), flavor: Flavor.plain() } }
}

pub fn Barrel.volume(self) -> Drops { @vinegar.blend.volume }

pub fn Barrel.room(self) -> Drops { capacity - @volume() }

pub fn Barrel.drops_of(self, harvest: Harvest) -> Drops { @vinegar.blend.drops_of(harvest) }

pub fn Barrel.mix_in(edit self, added: Vinegar) {
  require added.blend.volume <= @room()
  claim @volume() == (old self).volume() + added.blend.volume
  claim every harvest: Harvest {
    @drops_of(harvest) == (old self).drops_of(harvest) + added.blend.drops_of(harvest)
  }

  @vinegar.flavor = @vinegar.flavor.mixed(@volume(), added.flavor, added.blend.volume)
  @vinegar.blend.mix_in(added.blend)
}

pub fn Barrel.draw(edit self, drops: Drops) -> Vinegar {
  require drops <= @volume()
  claim result.blend.volume == drops and @volume() == (old self).volume() - drops
  claim every harvest: Harvest {
    @drops_of(harvest) + result.blend.drops_of(harvest) == (old self).drops_of(harvest)
  }

  claim blend.is_fair_draw(result.blend, old @vinegar.blend)

  Vinegar { blend: @vinegar.blend.draw(drops), flavor: @vinegar.flavor }
}

table heat(quarter: Quarter) -> Int {
  :spring or :autumn => 2
  :summer            => 4
  :winter            => 1
}

// This much evaporates each season however little is left, so a forgotten barrel dries out in the
// end. That bounds the work of catching up after any absence.
const least_evaporation: Drops = 100

// Passes one season, and returns what evaporated.
pub fn Barrel.mature(edit self, season: Season) -> Blend {
  claim every harvest: Harvest {
    @drops_of(harvest) + result.drops_of(harvest) == (old self).drops_of(harvest)
  }

  claim blend.is_fair_draw(result, old @vinegar.blend)

  if @volume() == 0 { return Blend.empty() }
  @vinegar.flavor.spend_season_in(@wood)
  through_wood = @volume() * @wood.porosity * heat(calendar.quarter_of(season)) / 2000
  @draw(min(least_evaporation + through_wood, @volume())).blend
}
