// The books: where each harvest has gone.
import json { Json }
import server/http { Request, Response, SignedIn }
import server/verbs { Verbs }
import /src/game/blend { Harvest }
import /src/game/cellar { Cellar }
import ./paging { Paging }
import ./views { HarvestView, Milliliters }
import ./visit

pub fn add_routes(edit router: http.Router<Text>) { router.read("GET /harvests", list_harvests) }

data AccountView is Json {
  harvest: HarvestView,
  pressed_ml: Milliliters,
  in_barrels_ml: Milliliters,
  in_racked_bottles_ml: Milliliters,
  in_sold_bottles_ml: Milliliters,
  evaporated_ml: Milliliters,
}

data AccountsView is Json { harvests: List<AccountView>, next: Size? }

fn account(books: Cellar, harvest: Harvest) -> AccountView {
  AccountView {
    harvest: views.harvest(harvest),
    pressed_ml: views.milliliters(books.pressed.drops_of(harvest)),
    in_barrels_ml: views.milliliters(books.barrels.sum(cask => cask.drops_of(harvest))),
    in_racked_bottles_ml: views.milliliters(books.rack.sum(racked => racked.drops_of(harvest))),
    in_sold_bottles_ml: views.milliliters(books.sold.drops_of(harvest)),
    evaporated_ml: views.milliliters(books.evaporated.drops_of(harvest)),
  }
}

fn list_harvests(caller: SignedIn<Text>, request: Request, wanted: Paging) -> Response {
  visit.look(caller, request, loft => {
    page = wanted.pick(loft.cellar.pressed.parts.keys())
    AccountsView {
      harvests: page.numbers.map(harvest => account(loft.cellar, harvest)),
      next: page.next,
    }
  })
}
