// Selling bottles.
import json { Json }
import server/http { Request, Response, SignedIn }
import server/verbs { Verbs }
import /src/game/bottle { BottleNumber }
import /src/game/cellar { rack_size }
import ./visit

pub fn add_routes(edit router: http.Router<Text>) { router.write("POST /market", sell_at_market) }

type BottleNumbers = List<BottleNumber> where 1 <= it.size <= rack_size
data Offer is Json { bottles: BottleNumbers }
data Receipt is Json { earned: Int, coins: Int }

fn sell_at_market(caller: SignedIn<Text>, request: Request, offer: Offer) -> Response {
  visit.play(caller, request, loft => {
    earned = loft.sell_at_market(offer.bottles)
    http.json_of(200, Receipt { earned, coins: loft.coins })
  })
}
