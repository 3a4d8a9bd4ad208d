// The cellar records, as a player reads them.
import json { Json }
import server/http { Request, Response, SignedIn }
import server/verbs { Verbs }
import /src/game/blend { Drops }
import /src/game/bottle { BottleNumber }
import /src/game/calendar { Season }
import /src/game/cellar { BarrelIndex }
import /src/game/journal { Record }
import /src/game/orchard
import ./paging { Paging }
import ./views { DateView }
import ./visit

pub fn add_routes(edit router: http.Router<Text>) { router.read("GET /records", list_records) }

data RecordView is Json { number: Size, date: DateView, text: Text }
data RecordsView is Json { records: List<RecordView>, next: Size? }

fn list_records(caller: SignedIn<Text>, request: Request, wanted: Paging) -> Response {
  visit.look_up(caller, request, (player, state, now) => {
    loft = player.saved_loft(state).shown_at(now)
    page = wanted.count_down_from(loft.journal.count())
    records = page.numbers.map(number => {
      record = loft.journal.unfiled_record(number) else player.filed_record(state, number)
      RecordView { number, date: views.date(record.season), text: describe(record) }
    })

    RecordsView { records, next: page.next }
  })
}

fn amount(drops: Drops) -> Text {
  "{views.milliliters(drops).text().without_trailing_zeros().with_commas()} ml"
}

fn pressing(into: BarrelIndex, drops: Drops, season: Season) -> Text {
  "{amount(drops)} of {orchard.fruit_of(season)} into barrel {into + 1}"
}

fn listed(bottles: [BottleNumber]) -> Text {
  noun = if bottles.size == 1 { "bottle" } else { "bottles" }
  "{noun} {bottles.map(number => "{number}").join(", ")}"
}

fn sale(bottles: [BottleNumber], buyer: Str, coins: Size) -> Text {
  "{listed(bottles)} {buyer} for {coins.with_noun("coin", "coins")}"
}

fn describe(record: Record) -> Text {
  match record.event {
    :pressed(into, drops) => "Pressed {pressing(into, drops, record.season)}."
    :evaporated(drops) => "The season took {amount(drops)} through the wood."
    :ran_dry(index) => "Barrel {index + 1} dried out."
    :bottled(source, first, 1) => "Filled bottle {first} from barrel {source + 1}."
    :bottled(source, first, count) =>
      "Filled bottles {first} to {first + count - 1} from barrel {source + 1}."
    :topped_up(into, source, drops) =>
      "Topped up barrel {into + 1} with {amount(drops)} from barrel {source + 1}."
    :ran_low(index) => "A standing order fell short, since barrel {index + 1} had no more to spare."
    :rack_was_full => "A standing order fell short, since the rack was full."
    :sold_at_market(bottles, coins) => "Sold {sale(bottles, "at the market", coins)}."
    :filled_order(customer, bottles, coins) => "Sold {sale(bottles, "to {customer.title}", coins)}."
    :bought_barrel(index, wood, coins) =>
      "Bought barrel {index + 1}, of {wood}, for {coins.with_noun("coin", "coins")}."
    :hand_pressed(into, drops) => "The cellar hand pressed {pressing(into, drops, record.season)}."
    :hand_filled_order(customer, bottles, coins, fee) =>
      "The cellar hand sold {sale(bottles, "to {customer.title}", coins)}, and kept {fee}."
    :hand_sold_at_market(bottles, coins) =>
      "The cellar hand sold {sale(bottles, "at the market", coins)}."
    :hand_term_ended => "The cellar hand's term ended."
    :poured_back(into, bottles) => "Poured {listed(bottles)} into barrel {into + 1}."
  }
}
