// The loft at a glance.
import json { Json }
import server/http { Request, Response, SignedIn }
import server/verbs { Verbs }
import ./barrels { BarrelView }
import ./hiring { HandView }
import ./standing_orders { StandingOrderView }
import ./views { DateView, HarvestView, Milliliters }
import ./visit

pub fn add_routes(edit router: http.Router<Text>) { router.read("GET /loft", show_loft) }

data LoftView is Json {
  date: DateView,
  next_season_at: Moment,
  harvest: HarvestView,
  crop_left_ml: Milliliters,
  coins: Int,
  barrel_price: Size?,
  bottles_on_rack: Int,
  standing_orders: List<StandingOrderView>,
  hand: HandView?,
  barrels: List<BarrelView>,
}

fn show_loft(caller: SignedIn<Text>, request: Request) -> Response {
  visit.look(caller, request, loft => LoftView {
    date: views.date(loft.season),
    next_season_at: loft.calendar.end_of(loft.season),
    harvest: views.harvest(loft.season),
    crop_left_ml: views.milliliters(loft.cellar.crop_left(loft.season)),
    coins: loft.coins,
    barrel_price: loft.barrel_price(),
    bottles_on_rack: loft.cellar.rack.size,
    standing_orders: loft.standing_orders.map(order => standing_orders.view(loft, order)),
    hand: loft.hand.map(hired => hiring.view(hired, loft.season)),
    barrels: List.filled_by(loft.cellar.barrels.size, index => barrels.view(loft, index)),
  })
}
