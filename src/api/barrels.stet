// What a player does with their barrels.
import json { Json }
import server/http { Request, Response, SignedIn }
import server/verbs { Verbs }
import /src/game/blend { Drops, drops_per_liter }
import /src/game/cellar { BarrelIndex }
import /src/game/loft { Loft }
import /src/game/wood { Wood }
import ./views { Milliliters, VinegarView }
import ./visit

pub fn add_routes(edit router: http.Router<Text>) {
  router.write("POST /barrels", buy)
  router.write("POST /barrels/:number/fill", press)
}

// Players count their barrels from 1.
pub type BarrelNumber = Size where it >= 1

pub data BarrelView is Json { number: Int, wood: Wood, ml: Milliliters, vinegar: VinegarView? }

pub fn view(loft: Loft, index: BarrelIndex) -> BarrelView {
  cask = loft.cellar.barrels[index]
  BarrelView {
    number: index + 1,
    wood: cask.wood,
    ml: views.milliliters(cask.volume()),
    vinegar: if cask.volume() > 0 { views.vinegar(cask.vinegar, loft.season) } else { none },
  }
}

data Purchase is Json { wood: Wood }

fn buy(caller: SignedIn<Text>, request: Request, asked: Purchase) -> Response {
  visit.play(caller, request, loft => {
    index = loft.buy_barrel(asked.wood)
    http.json_of(201, view(loft, index))
  })
}

type Liters = Int where 1 <= it <= 30
data NewPressing is Json { liters: Liters? }

fn press(
  caller: SignedIn<Text>,
  request: Request,
  number: BarrelNumber,
  asked: NewPressing,
) -> Response {
  visit.play(caller, request, loft => {
    loft.press(number - 1, asked.liters.map(liters => Drops(liters * drops_per_liter)))
    http.json_of(200, view(loft, number - 1))
  })
}
