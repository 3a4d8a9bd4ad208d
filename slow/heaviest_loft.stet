// Checks that the player with the heaviest loft can come back to the built server. Its twelve
// barrels were topped up every hour for a year, and then left for another, with or without a hand.
// Another player, who never left, pours a whole barrel of it, and then twelve come back at once.
// No server can be played for that long, so this plays the game itself, and writes the loft into
// the server's data.
import exec
import json { Json }
import settings
import tasks
import web
import server/rules
import server/saved_state
import server/saved_state_disk
import /src/access
import /src/game/calendar { Calendar }
import /src/game/hand { Instructions, Pressing, RackLimit }
import /src/game/loft { Loft }
import /src/game/orchard { Fruit }
import /src/game/solera { BottlesPerRun }
import /src/state { database }

const year = 365 * 24h

fn wait_a_season(edit game: Loft) { game = game.at(game.calendar.end_of(game.season)) }

// Sells year-old vinegar at the market until that has paid for every barrel.
fn earn_twelve_barrels(edit game: Loft) {
  while game.barrel_price() is some(price) {
    index = game.season % 4
    count = game.cellar.barrels[index].volume() / 5000
    if count > 0 {
      game.fill_bottles(index, count)
      _ = game.sell_at_market(game.cellar.rack.map(racked => racked.number))
    }

    game.press(index, none)
    if game.coins >= price { _ = game.buy_barrel(:oak) }  // Oak keeps each harvest the longest.
    wait_a_season(edit game)
  }
}

fn heaviest_loft(now: Moment) -> Loft {
  // Earning the barrels takes about 240 seasons.
  var game = Loft.inherited(Calendar(now - year * 2 - 240h, 3600))
  earn_twelve_barrels(edit game)
  for _ in 0..365 * 24 {
    wait_a_season(edit game)
    for index in 0..12 {
      game.press(index, none) catch :crop_used_up { break }
    }
  }

  for index in [0, 3] { game.fill_bottles(index, 100) }
  if game.cellar.barrels.sum(cask => cask.vinegar.blend.parts.size) < 30_000 {
    panic("the barrels should hold thousands of harvests each")
  }

  game
}

// All twelve barrels are in one standing order, which runs every season.
fn with_one_row(take game: Loft) -> Loft {
  _ = game.leave_standing_order(List.filled_by(12, index => Size(index)), 1, 1)
  game
}

fn with_an_order_each(take game: Loft, bottles: BottlesPerRun) -> Loft {
  for index in 0..12 { _ = game.leave_standing_order([index], bottles, 1) }
  game
}

// He's hired for the longest term, to press all that he can and fill the shop's orders.
fn with_hand(take game: Loft, rack_limit: RackLimit?, keep_count: Size = 0) -> Loft {
  _ = game.hire(Instructions {
    seasons: 400,
    press: List.filled_by(12, into => Pressing { into, fruits: Fruit.all }),
    fill_orders: true,
    rack_limit,
    keep: game.cellar.rack.first_items(keep_count).map(racked => racked.number),
  })

  game
}

fn store_loft(player: Str, game: Loft) {
  opened = saved_state_disk.open(database)
  operator = opened.operator()
  with saved_state.Store = take opened {
    database.change(rules.no_caller(), (state, tx) => {
      tx.act_for(operator, player)
      tx.skip_proof()  // This is sample data, in place of the loft that the player began with.
      access.writer_for(tx).save(edit state, game)
    })

    database.close()
  }
}

fn start() -> exec.Child {
  program = settings.program("PROGRAM") else panic("PROGRAM isn't set")
  options = exec.Start { output: :pipe, error: :inherit, overrides: exec.any_environment() }
  :started(server) = exec.start(program, options) else panic("the server didn't start")
  if Exec.stream(server, :output)?.next() is none { panic("the server didn't start") }
  server
}

data Login is Json { name: Text, password: Text = "a long password" }
data Session is Json { id: Text, token: Text }
data Rack is Json { bottles: List<json.RawJson> }
data Offer is Json { bottles: List<Int> }
data Refused is Json { error: Text }
data Hired is Json { seasons: Int, working: Bool, bottles_sold: Int }
data ShownHand is Json { hand: Hired, bottles_on_rack: Int }
data Shown is Json { bottles_on_rack: Int, barrels: List<json.RawJson> }

fn join(api: web.Client, name: Str) -> Session {
  _ = api.post_json<json.RawJson>("/join", json.encode(Login { name }))
  api.post_json<Session>("/login", json.encode(Login { name }))
}

// Each call fails the script if the server refuses it, as it would for taking too long.
fn come_back(api: web.Client, left: Loft) {
  shown = api.get_json<Shown>("/loft")
  if shown.barrels.size != 12 or shown.bottles_on_rack != 200 { panic("that's not the loft") }
  page = api.request("/bottles?limit=200", web.Request { max_body: 100_000_000 })
  rack = json.decode<Rack>(page.body).bottles

  offer = Offer { bottles: left.cellar.rack.map(racked => Int(racked.number)) }
  _ = api.post_json<json.RawJson>("/market", json.encode(offer))
  if api.get_json<Shown>("/loft").bottles_on_rack != 0 { panic("the sale wasn't saved") }
  if api.get_json<json.RawJson>("/bottles/{left.cellar.bottles_made}") != rack[0] {
    panic("a label has changed")
  }

  _ = api.post_json<json.RawJson>("/barrels/12/fill", `{}`)
}

fn read_history(api: web.Client, first_bottle: Int, last_bottle: Int) -> List<json.RawJson> {
  [
    api.get_json<json.RawJson>("/bottles/{first_bottle}"),
    api.get_json<json.RawJson>("/bottles/{last_bottle}"),
    api.get_json<json.RawJson>("/harvests"),
    api.get_json<json.RawJson>("/records"),
  ]
}

// `left` is the loft as it was when he was hired.
fn come_back_to_hand(api: web.Client, left: Loft) {
  began = Clock.monotonic()
  ShownHand { hand: hired, bottles_on_rack: on_rack } = api.get_json<ShownHand>("/loft")
  if hired.working or hired.bottles_sold == 0 { panic("the hand didn't work his term") }
  looked = Clock.monotonic()

  // These are the first bottle that was filled in his term, and the last.
  first = left.cellar.bottles_made + 1
  last = left.cellar.bottles_made - 200 + hired.bottles_sold + on_rack
  shown = read_history(api, first, last)
  _ = api.get_json<json.RawJson>("/shop")

  moving = Clock.monotonic()
  _ = api.post_json<json.RawJson>("/hand", `{"seasons":400}`)
  Log.line("a look took {(looked - began).ms()} ms, and a move {(Clock.monotonic() - moving).ms()}")
  if read_history(api, first, last) != shown { panic("what was saved isn't what was shown") }
}

// `stored` has a full rack, and its second barrel is full too.
fn pour_a_barrelful(api: web.Client, stored: Loft) {
  offer = Offer { bottles: stored.cellar.rack.map(racked => Int(racked.number)) }
  _ = api.post_json<json.RawJson>("/market", json.encode(offer))
  full = api.get_json<Shown>("/loft").barrels[1]
  bottling = web.Request { method: "POST", body: :json(`{"bottles":120}`), max_body: 100_000_000 }
  labels = json.decode<Rack>(api.request("/barrels/2/bottle", bottling).body).bottles

  began = Clock.monotonic()
  first = stored.cellar.bottles_made + 1
  pouring = Offer { bottles: List.filled_by(120, at => first + at) }
  refilled = api.post_json<json.RawJson>("/barrels/2/pour", json.encode(pouring))
  Log.line("pouring took {(Clock.monotonic() - began).ms()} ms")
  if refilled != full { panic("the barrel isn't as it was") }
  if api.get_json<json.RawJson>("/bottles/{first}") != labels[0] { panic("a label has changed") }
}

// The player hires a new hand, and tries again for as long as the server is busy.
fn come_back_in_crowd(api: web.Client) {
  hiring = web.Request { method: "POST", body: :json(`{"seasons":1}`) }
  for tries in 1..=20 {
    :response(reply) = api.send("/hand", hiring) else panic("a hiring got no answer")
    term = api.get_json<ShownHand>("/loft").hand.seasons
    if reply.status == 201 and term == 1 { return Log.line("a hiring got through on try {tries}") }
    if reply.status != 429 or json.decode<Refused>(reply.body).error != "busy" {
      panic("a hiring was neither made nor refused as busy")
    }

    if term != 400 { panic("a hiring that got busy was made") }
  }

  panic("a hiring never got through")
}

fn main() {
  url = settings.url("URL") else panic("URL isn't set")
  var api = web.Client { site: web.site(url), timeout: 60s }, server = start()
  players = ["ann", "bo", "cy", "di", "ed", "flo", "gus"].map(name => join(api, name))
  pourer = join(api, "hal")
  crowd = List.filled_by(12, at => join(api, "guest{at}"))
  _ = exec.stop(server, :term, 10s)

  game = heaviest_loft(Clock.now())
  lofts: List<Loft> = [
    game,
    with_one_row(game),
    with_hand(with_one_row(game), none),  // These two take the longest to play out.
    with_hand(with_one_row(game), 199),
    with_hand(with_an_order_each(game, 10), 0),                  // This leaves the most labels.
    with_hand(with_an_order_each(game, 80), 0),                  // This leaves them the fastest.
    with_hand(with_an_order_each(game, 3), 0, keep_count: 160),  // This keeps each save large.
  ]

  for at, player in players { store_loft(player.id, lofts[at]) }
  for player in crowd { store_loft(player.id, lofts[2]) }

  // This one is a little ahead of the clock, so no season turns between bottling and pouring.
  current = heaviest_loft(Clock.now() + year + 100h)
  store_loft(pourer.id, current)

  server = start()
  api.auth = web.bearer_from_secret(copy pourer.token, url)
  pour_a_barrelful(api, current)
  for at, player in players {
    api.auth = web.bearer_from_secret(copy player.token, url)
    if lofts[at].hand is none {
      come_back(api, lofts[at])
    } else {
      come_back_to_hand(api, lofts[at])
    }
  }

  _ = tasks.map(crowd, player => {
    auth = web.bearer_from_secret(copy player.token, url)
    come_back_in_crowd(web.Client { ..api, auth })
  })

  _ = exec.stop(server, :term, 10s)
}
