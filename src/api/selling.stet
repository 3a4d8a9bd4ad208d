// Selling bottles.
import json { Json }
import server/http { Request, Response, SignedIn }
import server/verbs { Verbs }
import /src/game/bottle { BottleNumber }
import /src/game/cellar { BottleNumbers }
import /src/game/orchard { Fruit }
import /src/game/shop { ShopOrder, Tasting }
import /src/game/wood { Note }
import ./views { DateView, Percent }
import ./visit

pub fn add_routes(edit router: http.Router<Text>) {
  router.read("GET /shop", list_orders)
  router.write("POST /shop/:number/fill", fill_order)
  router.write("POST /market", sell_at_market)
}

data DemandView is Json {
  min_years: Int?,
  fruit: Fruit?,
  min_fruit_percent: Int?,
  min_sharpness: Percent?,
  max_sharpness: Percent?,
}

data OrderView is Json {
  number: Int,
  customer: Text,
  bottles: Int,
  wants: DemandView,
  coins_per_bottle: Int,
  tips_for: Note,
  open_through: DateView,
  suitable_bottles: List<BottleNumber>,
}

data ShopView is Json { orders: List<OrderView> }

fn view(order: ShopOrder, rack: [Tasting]) -> OrderView {
  demand = order.demand
  OrderView {
    number: order.posted,
    customer: order.customer.title,
    bottles: order.bottles,
    wants: DemandView {
      min_years: demand.min_years,
      fruit: demand.share?.fruit,
      min_fruit_percent: demand.share?.min_percent,
      min_sharpness: demand.sharpness.map(range => Percent.units(range.low)),
      max_sharpness: demand.sharpness.map(range => Percent.units(range.high)),
    },
    coins_per_bottle: demand.price(),
    tips_for: order.customer.favorite.note,
    open_through: views.date(order.posted + shop.seasons_open - 1),
    suitable_bottles: order.best_from(rack),
  }
}

fn list_orders(caller: SignedIn<Text>, request: Request) -> Response {
  visit.look(caller, request, loft => {
    rack = loft.cellar.rack.map(shop.taste)
    var orders = List<OrderView>()
    for posted in reverse shop.first_open(loft.season)..loft.season + 1 {
      if loft.is_open(posted) { orders.push(view(shop.order_posted_in(posted), rack)) }
    }

    ShopView { orders }
  })
}

data Offer is Json { bottles: BottleNumbers }
data Receipt is Json { earned: Int, coins: Int }

fn sell_at_market(caller: SignedIn<Text>, request: Request, offer: Offer) -> Response {
  visit.play(caller, request, loft => {
    earned = loft.sell_at_market(offer.bottles)
    http.json_of(200, Receipt { earned, coins: loft.coins })
  })
}

fn fill_order(caller: SignedIn<Text>, request: Request, number: Size, offer: Offer) -> Response {
  visit.play(caller, request, loft => {
    earned = loft.fill_order(number, offer.bottles)
    http.json_of(200, Receipt { earned, coins: loft.coins })
  })
}
