// Hiring and dismissing the cellar hand.
import json { Json }
import server/http { Request, Response, SignedIn }
import server/verbs { Verbs }
import /src/game/bottle { BottleNumber }
import /src/game/calendar { Season }
import /src/game/hand { Fruits, Hand, Instructions, Pressing, RackLimit, Term }
import ./barrels { BarrelNumber }
import ./views { DateView, Milliliters }
import ./visit

pub fn add_routes(edit router: http.Router<Text>) {
  router.write("POST /hand", hire)
  router.write("DELETE /hand", dismiss)
}

pub data PressingView is Json { barrel: BarrelNumber, fruits: Fruits }

pub data HandView is Json {
  seasons: Int,
  press: List<PressingView>,
  fill_orders: Bool,
  rack_limit: RackLimit?,
  keep: List<BottleNumber>,
  works_through: DateView,
  working: Bool,
  pressed_ml: Milliliters,
  orders_filled: Int,
  bottles_sold: Int,
  earned: Int,
}

pub fn view(hired: Hand, season: Season) -> HandView {
  Hand { told, totals, .. } = hired
  HandView {
    seasons: told.seasons,
    press: told.press.map(entry => PressingView { barrel: entry.into + 1, fruits: entry.fruits }),
    fill_orders: told.fill_orders,
    rack_limit: told.rack_limit,
    keep: told.keep,
    works_through: views.date(hired.works_through()),
    working: hired.has_turn_after(season),
    pressed_ml: views.milliliters(totals.pressed),
    orders_filled: totals.orders_filled,
    bottles_sold: totals.bottles_sold,
    earned: totals.earned,
  }
}

data NewHand is Json {
  seasons: Term,
  press: List<PressingView> = [],
  fill_orders: Bool = false,
  rack_limit: RackLimit?,
  keep: List<BottleNumber> = [],
}

fn hire(caller: SignedIn<Text>, request: Request, asked: NewHand) -> Response {
  visit.play(caller, request, loft => {
    hired = loft.hire(Instructions {
      seasons: asked.seasons,
      press: asked.press.map(entry => Pressing { into: entry.barrel - 1, fruits: entry.fruits }),
      fill_orders: asked.fill_orders,
      rack_limit: asked.rack_limit,
      keep: asked.keep,
    })

    http.json_of(201, view(hired, loft.season))
  })
}

fn dismiss(caller: SignedIn<Text>, request: Request) -> Response {
  visit.play(caller, request, loft => {
    loft.dismiss_hand()
    http.empty(204)
  })
}
