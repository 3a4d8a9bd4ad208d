// Leaving and canceling standing orders.
import json { Json }
import server/http { Request, Response, SignedIn }
import server/verbs { Verbs }
import /src/game/loft { Loft }
import /src/game/solera { BottlesPerRun, Interval, StandingOrder }
import ./barrels { BarrelNumber }
import ./views { DateView }
import ./visit

pub fn add_routes(edit router: http.Router<Text>) {
  router.write("POST /standing-orders", leave)
  router.write("DELETE /standing-orders/:number", cancel)
}

pub data StandingOrderView is Json {
  number: Int,
  barrels: List<Int>,
  oldest_first: List<Int>,
  bottles: Int,
  every_seasons: Int,
  next_run: DateView,
}

pub fn view(loft: Loft, order: StandingOrder) -> StandingOrderView {
  StandingOrderView {
    number: order.number,
    barrels: order.barrels.map(index => index + 1),
    oldest_first: order.oldest_first(loft.cellar).map(index => index + 1),
    bottles: order.bottles,
    every_seasons: order.every_seasons,
    next_run: views.date(order.next_run(loft.season)),
  }
}

type BarrelNumbers = List<BarrelNumber> where it.size >= 1
data NewOrder is Json { barrels: BarrelNumbers, bottles: BottlesPerRun, every_seasons: Interval }

fn leave(caller: SignedIn<Text>, request: Request, asked: NewOrder) -> Response {
  visit.play(caller, request, loft => {
    indexes = asked.barrels.map(number => Size(number - 1))
    order = loft.leave_standing_order(indexes, asked.bottles, asked.every_seasons)
    http.json_of(201, view(loft, order))
  })
}

fn cancel(caller: SignedIn<Text>, request: Request, number: Int) -> Response {
  visit.play(caller, request, loft => {
    loft.cancel_standing_order(number)
    http.empty(204)
  })
}
