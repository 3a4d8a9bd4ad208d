// The cellar records: what happened, and when.
import server/store
import ./blend { Drops }
import ./bottle { Bottle, BottleNumber }
import ./calendar { Season }
import ./cellar { BarrelIndex, BottleCount }
import ./shop { Customer }
import ./wood { Wood }

pub type Event =
  | pressed(into: BarrelIndex, drops: Drops)
  | evaporated(drops: Drops)
  | ran_dry(BarrelIndex)
  | bottled(source: BarrelIndex, first: BottleNumber, count: BottleCount)
  | topped_up(into: BarrelIndex, source: BarrelIndex, drops: Drops)
  | ran_low(BarrelIndex)
  | rack_was_full
  | sold_at_market(bottles: List<BottleNumber>, coins: Size)
  | filled_order(customer: Customer, bottles: List<BottleNumber>, coins: Size)
  | bought_barrel(index: BarrelIndex, wood: Wood, coins: Size)
  | hand_pressed(into: BarrelIndex, drops: Drops)
  | hand_filled_order(customer: Customer, bottles: List<BottleNumber>, coins: Size, fee: Size)
  | hand_sold_at_market(bottles: List<BottleNumber>, coins: Size)
  | hand_term_ended
  | poured_back(into: BarrelIndex, bottles: List<BottleNumber>)

pub data Record { season: Season, event: Event }

// Records are numbered from 1. The first `filed` have been moved out of the loft into a table, so
// that a loft doesn't grow with its history. So do the labels of bottles that have left the rack.
pub type Journal {
  pub readonly filed: Size,
  pub readonly unfiled: List<Record>,
  pub readonly past_labels: List<Bottle> = [],
}

// The field was named before a bottle could be poured, and saved games have it under that name.
pub Journal is store.Row { past_labels as "sold_labels" }
pub Journal is Equal

pub fn Journal.new() -> Journal { Journal { filed: 0, unfiled: [] } }

pub fn Journal.note(edit self, season: Season, take event: Event) {
  @unfiled.push(Record { season, event })
}

pub fn Journal.count(self) -> Size { @filed + @unfiled.size }

// Returns none if that record has been filed, or doesn't exist.
pub fn Journal.unfiled_record(self, number: Size) -> Record? { @unfiled.get(number - @filed - 1) }

// Hands over each unfiled record, with its number.
pub fn Journal.file(edit self, keep: fn(Size, Record)) {
  for record in @unfiled {
    @filed += 1
    keep(@filed, record)
  }

  @unfiled = []
}

pub fn Journal.keep_labels(edit self, take gone: List<Bottle>) { @past_labels.append(gone) }

// Returns none if that bottle's label has been filed, or it hasn't left the rack.
pub fn Journal.unfiled_label(self, number: Size) -> read Bottle? {
  @past_labels.first_where(label => label.number == number)
}

pub fn Journal.take_labels(edit self) -> List<Bottle> { replace(edit @past_labels, []) }
