// What the scenes share: one helper for each request that a player makes, and for each thing that
// they read back.
import json
import server/scenarios { BodyType, Reply, TestClient, anonymous, as_user }

pub fn password_of(name: Str) -> Text { "{name} password" }

// `path` is /join or /login.
pub fn send_password(path: Str, name: Str, password: Str, body_type: BodyType = :form) -> Reply {
  body = if body_type is :form {
    "name={name}&password={password.replace(" ", "+")}"
  } else {
    json.object().put("name", name).put("password", password).finish()
  }

  anonymous().with_timeout(2m).post(path, body, body_type)
}

pub fn sign_up(name: Str) -> TestClient {
  as_user(name).with_login(send_password("/join", name, password_of(name)))
}

pub fn log_in(name: Str) -> TestClient {
  as_user(name).with_login(send_password("/login", name, password_of(name)))
}

pub fn leave(player: TestClient, password: Str) -> Reply {
  player.call("DELETE", "/me", json.object().put("password", password).finish())
}

// The same player, sending this Idempotency-Key.
pub fn with_key(player: TestClient, key: Str) -> TestClient {
  player.with_header("idempotency-key", key)
}

// With no amount, this presses all that fits.
pub fn press(player: TestClient, barrel: Int, liters: Int? = none) -> Reply {
  player.post("/barrels/{barrel}/fill", json.object().put("liters", liters).finish())
}

pub fn try_bottling(player: TestClient, barrel: Int, count: Int) -> Reply {
  player.post("/barrels/{barrel}/bottle", json.object().put("bottles", count).finish())
}

// The same, for a bottling that has to be accepted.
pub fn bottle_from(player: TestClient, barrel: Int, count: Int) {
  expect try_bottling(player, barrel, count).status() == 201
}

pub fn numbers_from(first: Int, last: Int) -> List<Int> {
  List.filled_by(last - first + 1, at => first + at)
}

fn listing(bottles: List<Int>) -> Text { json.object().put("bottles", bottles).finish() }

pub fn pour(player: TestClient, barrel: Int, bottles: List<Int>) -> Reply {
  player.post("/barrels/{barrel}/pour", listing(bottles))
}

// Bottles 100 from barrel 1 and pours them back, three times over.
pub fn pour_three_hundred(player: TestClient) {
  for first in [1, 101, 201] {
    bottle_from(player, 1, 100)
    expect pour(player, 1, numbers_from(first, first + 99)).status() == 200
  }
}

pub fn sell_at_market(player: TestClient, bottles: List<Int>) -> Reply {
  player.post("/market", listing(bottles))
}

pub fn fill_order(player: TestClient, order: Int, bottles: List<Int>) -> Reply {
  player.post("/shop/{order}/fill", listing(bottles))
}

pub fn leave_standing_order(
  player: TestClient,
  barrels: List<Int>,
  bottles: Int = 1,
  every_seasons: Int = 1,
) -> Reply {
  order = json.object().put("barrels", barrels).put("bottles", bottles)
  player.post("/standing-orders", order.put("every_seasons", every_seasons).finish())
}

// The hiring has to be accepted.
pub fn hire(player: TestClient, instructions: Str) {
  expect player.post("/hand", instructions).status() == 201
}

// Three sets of instructions for `hire`.
pub const cherry_and_quince = `{"seasons":2,"press":[{"barrel":4,"fruits":["cherry","quince"]}]}`

pub const fully_instructed = `{"seasons":9,"press":[{"barrel":4,"fruits":["cherry","apple"]}],`
  + `"fill_orders":true,"rack_limit":5,"keep":[2]}`

pub fn all_round_hand(seasons: Int) -> Text {
  `{"press":[{"barrel":4,"fruits":["strawberry","cherry","apple","quince"]}],`
    + `"fill_orders":true,"rack_limit":150,"seasons":`
    + "{seasons}}"
}

// Makes a move and takes it back, which needs barrel 4 to have no standing order.
pub fn save_loft(player: TestClient) {
  idle = leave_standing_order(player, [4])
  expect player.delete("/standing-orders/{idle.int_at("number")}").status() == 204
}

// As in "409 too_young".
pub fn refusal_in(reply: Reply) -> Text {
  expect reply.status() >= 400
  "{reply.status()} {reply.text_at("error")}"
}

// The numbers of the bottles on the rack, rising.
pub fn rack_of(player: TestClient) -> List<Int> {
  page = player.get("/bottles?limit=200")
  List.filled_by(page.int_at("bottles.size"), at => page.int_at("bottles.{at}.number")).reversed()
}

// The latest records, oldest first, as in "summer 7: Barrel 1 dried out."
pub fn latest_records(player: TestClient, count: Int) -> List<Text> {
  page = player.get("/records?limit={count}")
  List
    .filled_by(page.int_at("records.size"), at => {
      (season, year) =
        (page.text_at("records.{at}.date.season"), page.int_at("records.{at}.date.year"))
      "{season} {year}: {page.text_at("records.{at}.text")}"
    })
    .reversed()
}

pub fn record_count(player: TestClient) -> Int { player.get("/records").int_at("records.0.number") }

pub fn records_of_hand(player: TestClient) -> List<Text> {
  latest_records(player, 200).filter(record => record.contains("cellar hand"))
}

// All that a player can read of their game, less any of the loft's fields that are in `except`. It
// has the label of the bottle that's `traced`.
pub fn whole_game(player: TestClient, except: [Str] = [], traced: Int = 1) -> List<Text> {
  shown = json.parse(page_at(player, "/loft"))
  var seen = List<Text>()
  for field in shown.root().entries() {
    if not except.has(field.name) { seen.push("{field.name}: {field.value.json()}") }
  }

  for path in ["/bottles?limit=200", "/harvests", "/records?limit=200", "/shop"] {
    seen.push(page_at(player, path))
  }

  // With an empty rack, there may never have been a bottle to trace.
  label = player.get("/bottles/{traced}")
  expect label.status() == 200 or shown.at("bottles_on_rack").int() == 0
  seen.push(label.body)
  seen
}

fn page_at(player: TestClient, path: Str) -> Text {
  page = player.get(path)
  expect page.status() == 200
  page.body
}
