// The woods that barrels are made of, and the flavor that they give.
import server/store
import ./blend { Drops }

pub type Note = vanilla | tannin | honey | resin

// Each season a wood takes its note `vigor` thousandths of the way to full strength. The greater
// its `porosity`, the more evaporates. A stored Flavor goes by this order, so don't change it.
pub table Wood | note: Note | vigor: Int | porosity: Int {
  oak          | :vanilla   | 20         | 2
  chestnut     | :tannin    | 35         | 4
  acacia       | :honey     | 25         | 3
  juniper      | :resin     | 50         | 5
}

const full_strength = 100_000

type Strength = Int where 0 <= it <= full_strength

// How strongly some vinegar tastes of each wood that it's been in.
pub type Flavor { by_wood: [Strength; 4] }
pub Flavor is store.Row
pub Flavor is Equal

pub fn Flavor.plain() -> Flavor { Flavor { by_wood: [0; 4] } }

// From 0 to 100.
pub fn Flavor.points(self, wood: Wood) -> Int { @by_wood[Int(wood)] * 100 / full_strength }

pub fn Flavor.spend_season_in(edit self, wood: Wood) {
  edit strength = @by_wood[Int(wood)]
  strength += (full_strength - strength) * wood.vigor / 1000
}

// The flavor of `volume` of this, mixed with `other_volume` of the other.
pub fn Flavor.mixed(self, volume: Drops, other: Flavor, other_volume: Drops) -> Flavor {
  var mixture = self
  if other_volume == 0 { return mixture }
  for at, strength in @by_wood {
    mixture.by_wood[at] =
      (strength * volume + other.by_wood[at] * other_volume) / (volume + other_volume)
  }

  mixture
}

// The flavor of equal amounts of each of these, mixed together.
pub fn Flavor.average(flavors: [Flavor]) -> Flavor {
  require not flavors.is_empty()

  var mixture = Flavor.plain()
  for at, edit strength in mixture.by_wood {
    strength = flavors.sum(flavor => Int(flavor.by_wood[at])) / flavors.size
  }

  mixture
}
