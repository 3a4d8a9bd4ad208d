// A player's own bottling, pouring back, and reading labels.
import error
import json { Json }
import server/http { Request, Response, SignedIn }
import server/verbs { Verbs }
import /src/game/bottle { Bottle, BottleNumber }
import /src/game/cellar { BottleCount, BottleNumbers }
import ./barrels { BarrelNumber }
import ./paging { Paging }
import ./views { DateView, VinegarView }
import ./visit

pub fn add_routes(edit router: http.Router<Text>) {
  router.write("POST /barrels/:number/bottle", fill_bottles)
  router.write("POST /barrels/:number/pour", pour_back)
  router.read("GET /bottles", list_rack)
  router.read("GET /bottles/:number", show_label)
}

data LabelView is Json { number: Int, barrel: Int, bottled: DateView, vinegar: VinegarView }

fn label(filled: Bottle) -> LabelView {
  LabelView {
    number: filled.number,
    barrel: filled.barrel_index + 1,
    bottled: views.date(filled.bottled),
    vinegar: views.vinegar(filled.vinegar, filled.bottled),
  }
}

data LabelsView is Json { bottles: List<LabelView>, next: Size? = none }
data Bottling is Json { bottles: BottleCount }

fn fill_bottles(
  caller: SignedIn<Text>,
  request: Request,
  number: BarrelNumber,
  asked: Bottling,
) -> Response {
  visit.play(caller, request, loft => {
    loft.fill_bottles(number - 1, asked.bottles)
    http.json_of(201, LabelsView { bottles: loft.cellar.rack.last_items(asked.bottles).map(label) })
  })
}

data Pouring is Json { bottles: BottleNumbers }

fn pour_back(
  caller: SignedIn<Text>,
  request: Request,
  number: BarrelNumber,
  asked: Pouring,
) -> Response {
  visit.play(caller, request, loft => {
    loft.pour_back(number - 1, asked.bottles)
    http.json_of(200, barrels.view(loft, number - 1))
  })
}

fn list_rack(caller: SignedIn<Text>, request: Request, wanted: Paging) -> Response {
  visit.look(caller, request, loft => {
    page = wanted.pick(loft.cellar.rack.map(racked => Size(racked.number)))
    labels = page.numbers.filter_map(number => label(try loft.cellar.racked(number)))
    LabelsView { bottles: labels, next: page.next }
  })
}

// A label can still be read after its bottle has left the rack.
fn show_label(caller: SignedIn<Text>, request: Request, number: BottleNumber) -> Response {
  visit.look_up(caller, request, (player, state, now) => {
    if player.past_label(state, number) is some(gone) { return label(gone) }
    loft = player.saved_loft(state).shown_at(now, traced: number)

    // The cellar hand may have sold it since the loft was last saved.
    if loft.journal.unfiled_label(number) is some(unfiled) { return label(unfiled) }
    error.found(loft.cellar.racked(number).map(label))
  })
}
