// The books: where each harvest has gone.
import json { Json }
import server/http { Request, SignedIn }
import server/verbs { Verbs }
import /src/game/blend { Harvest }
import /src/game/cellar { Cellar }
import ./views { HarvestView, Milliliters }
import ./visit

pub fn add_routes(edit router: http.Router<Text>) { router.read("GET /harvests", list_harvests) }

// Lists go from newest to oldest. `before` is the previous page's `next`.
type PageSize = Int where 1 <= it <= 200
data Paging is http.Query { before: Size?, limit: PageSize = 50 }

data AccountView is Json {
  harvest: HarvestView,
  pressed_ml: Milliliters,
  in_barrels_ml: Milliliters,
  evaporated_ml: Milliliters,
}

data AccountsView is Json { harvests: List<AccountView>, next: Int? }

fn account(books: Cellar, harvest: Harvest) -> AccountView {
  AccountView {
    harvest: views.harvest(harvest),
    pressed_ml: views.milliliters(books.pressed.drops_of(harvest)),
    in_barrels_ml: views.milliliters(books.barrels.sum(cask => cask.drops_of(harvest))),
    evaporated_ml: views.milliliters(books.evaporated.drops_of(harvest)),
  }
}

fn list_harvests(caller: SignedIn<Text>, request: Request, paging: Paging) -> AccountsView {
  visit.look(caller, request, loft => {
    before = paging.before else (loft.season + 1)
    earlier = loft.cellar.pressed.parts.keys().filter(harvest => harvest < before).sorted()
    page = earlier.last_items(paging.limit)
    AccountsView {
      harvests: page.reversed().map(harvest => account(loft.cellar, harvest)),
      next: if earlier.size > page.size { page[0] } else { none },
    }
  })
}
