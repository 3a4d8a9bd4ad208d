// One player's whole game. Nothing here reads a clock or a disk. This file has what a loft holds,
// and the claims that bind every method in its parts.
part inheritance, seasons, stages, moves, sales, hand_work, rules
part proofs/checking_in, proofs/hands_turn, proofs/poured_bottles

import server/store
import ./blend { Drops, Harvest, drops_per_liter }
import ./bottle { Bottle, BottleNumber }
import ./calendar { Calendar, Season }
import ./cellar { BarrelIndex, BottleCount, BottleNumbers, Cellar }
import ./hand { Hand, Instructions, Totals, Worker }
import ./journal { Journal, Record }
import ./orchard
import ./refusal { Refusal }
import ./shop
import ./solera { BottlesPerRun, Interval, StandingOrder }
import ./wood { Wood }

pub type Loft {
  pub readonly calendar: Calendar,
  pub readonly season: Season,
  pub readonly cellar: Cellar,
  pub readonly journal: Journal,
  pub readonly standing_orders: List<StandingOrder> = [],
  last_standing_order: Int = 0,
  pub readonly coins: Size = 0,
  filled_orders: List<Season> = [],  // Only the recent ones, which would otherwise be open.
  pub readonly hand: Hand? = none,
}
  claim every method { follows(old self, self) }
  claim every method except [take_labels] { hands_over(old self, self, []) }

  // A move takes no time, so what it presses or bottles has the date of the season that it's made
  // in.
  claim every method { @season == old @season }
  claim every method except [fill_bottles] { @cellar.bottles_made == old @cellar.bottles_made }

  // Only a sale earns coins, and only a sale or a pouring leaves a label behind.
  claim every method except [
    sell_at_market,
    fill_order,
    let_hand_work,
    fill_open_orders,
    sell_surplus,
  ] { sells_nothing(old self, self) }

  claim every method except [
    sell_at_market,
    fill_order,
    let_hand_work,
    fill_open_orders,
    sell_surplus,
    pour_back,
  ] { adds_no_past_label(old self, self) }

  claim every method except [pour_back] { cellar.pours_nothing(old @cellar, @cellar) }
  claim every method { cellar.counts_its_pouring(old @cellar, @cellar, @season) }

  // No move matures a barrel, and most can't touch one at all.
  claim every method except [mature] { identical(@cellar.evaporated, old @cellar.evaporated) }
  claim every method except [
    mature,
    press,
    fill_bottles,
    pour_back,
    buy_barrel,
    let_hand_work,
    press_as_told,
  ] { identical(@cellar.barrels, old @cellar.barrels) }

  claim every method except [hire, dismiss_hand, let_hand_work] { identical(@hand, old @hand) }

pub Loft is store.Row
pub Loft is Equal

// Hands over the records that have been made since this was last called.
pub fn Loft.file_records(edit self, keep: fn(Size, Record)) { @journal.file(keep) }

// The same for the labels of the bottles that have left the rack.
pub fn Loft.take_labels(edit self) -> List<Bottle> {
  claim identical(result, old @journal.past_labels) and @journal.past_labels.is_empty()
  claim hands_over(old self, self, result)

  @journal.take_labels()
}
