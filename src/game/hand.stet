// The cellar hand, who keeps a loft going while its player is away.
import ./blend { Drops }
import ./bottle { Bottle, BottleNumber }
import ./calendar { Season }
import ./cellar { BarrelIndex, rack_size }
import ./orchard { Fruit }

// Who makes a move.
pub type Worker = player | hand

// What he keeps of a shop order's pay.
pub fn Worker.fee_on(self, paid: Int) -> Int {
  match self {
    :player => 0
    :hand => paid / 10
  }
}

pub type Term = Int where 1 <= it <= 400
pub type RackLimit = Int where 0 <= it <= rack_size
pub type Fruits = List<Fruit> where it.size >= 1

pub data Pressing { into: BarrelIndex, fruits: Fruits }

pub data Instructions {
  seasons: Term,
  press: List<Pressing> = [],
  fill_orders: Bool = false,
  rack_limit: RackLimit? = none,
  keep: List<BottleNumber> = [],
}

// The bottles to sell at the market, to get the rack as near to its limit as he may.
pub fn Instructions.surplus_on(self, rack: [Bottle]) -> List<BottleNumber> {
  claim every number in result { not @keep.has(number) }

  limit = @rack_limit else return []
  if rack.size <= limit { return [] }
  for_sale = rack.filter_map(racked => {
    if @keep.has(racked.number) { return none }
    some((racked.youngest_age(), -racked.number))
  })

  for_sale.sorted().first_items(rack.size - limit).map(((_, rank)) => BottleNumber(-rank)).sorted()
}

// What he's done since he was hired. `earned` is the player's share.
pub data Totals {
  pressed: Drops = 0,
  orders_filled: Size = 0,
  bottles_sold: Size = 0,
  earned: Size = 0,
}

pub data Hand { told: Instructions, hired_in: Season, totals: Totals = Totals {} }

// The season that begins with his last turn.
pub fn Hand.works_through(self) -> Season { @hired_in + @told.seasons }

pub fn Hand.works_in(self, season: Season) -> Bool { @hired_in < season <= @works_through() }

pub fn Hand.has_turn_after(self, season: Season) -> Bool { season - @hired_in < @told.seasons }
