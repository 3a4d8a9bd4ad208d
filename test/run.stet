// Plays the built server over real sockets and files, and kills it along the way.
import exec
import json { Json }
import settings
import tasks
import unix
import web

data Login is Json { name: Text, password: Text }
data Joined is Json { token: Text }
data Rack is Json { bottles: List<json.RawJson> }
data Offer is Json { bottles: List<Int> }
data Hiring is Json { seasons: Int, fill_orders: Bool, rack_limit: Int, keep: List<Int> }
data Purse is Json { coins: Int }

const rack_size = 200

// Starts the server, and waits until it says that it's ready.
fn start(season_seconds: Setting = "1") -> exec.Child {
  program = settings.program("PROGRAM") else panic("PROGRAM isn't set")
  options = exec.Start {
    output: :pipe,
    error: :inherit,
    settings: [exec.EnvVar { name: "SEASON_SECONDS", value: season_seconds }],
    overrides: exec.any_environment(),
  }

  :started(server) = exec.start(program, options) else panic("the server didn't start")
  if Exec.stream(server, :output)?.next() is none { panic("the server didn't start") }
  server
}

// Returns the reply's status.
fn try_to_leave(api: web.Client, password: Str) -> u16? {
  body = json.object().put("password", password).finish()
  api.send("/me", web.Request { method: "DELETE", body: :json(body) }).status()
}

fn pour(api: web.Client, count: Size) -> u16? {
  body = json.encode(Offer { bottles: List.filled_by(count, at => at + 1) })
  api.send("/barrels/4/pour", web.Request { method: "POST", body: :json(body) }).status()
}

// Tries to pour a whole rack, and then pours the most that a barrel holds.
fn pour_a_barrelful(api: web.Client) {
  for number in [1, 2] {
    _ = api.post_json<Rack>("/barrels/{number}/bottle", `{"bottles":100}`)
  }

  label = api.get_json<json.RawJson>("/bottles/120")
  if pour(api, rack_size) != 409 or pour(api, 121) != 409 { panic("a barrel overflowed") }
  if pour(api, 120) != 200 { panic("a barrelful was refused") }
  if api.get_json<Rack>("/bottles?limit=200").bottles.size != 80 { panic("the rack is wrong") }
  if api.get_json<json.RawJson>("/bottles/120") != label { panic("a poured label has changed") }
}

fn main() {
  url = settings.url("URL") else panic("URL isn't set")
  var api = web.Client { site: web.site(url) }, server = start()
  login = Login { name: "ann", password: "a long password" }
  token = api.post_json<Joined>("/join", json.encode(login)).token
  api.auth = web.bearer_from_secret(copy token, url)

  // Fill the rack, with the last 80 bottles left to a standing order.
  for number in [2, 3] {
    _ = api.post_json<Rack>("/barrels/{number}/bottle", `{"bottles":60}`)
  }

  _ = api.post_json<json.RawJson>(
    "/standing-orders",
    `{"barrels":[1,2,3],"bottles":80,"every_seasons":1}`,
  )

  // It runs while the server is down.
  _ = exec.stop(server, :kill, 0s)
  _ = tasks.sleep(2500ms)
  server = start()
  rack = api.get_json<Rack>("/bottles?limit=200").bottles
  if rack.size != rack_size { panic("the standing order didn't fill the rack") }

  // A hand who's told to keep the whole rack sells none of it.
  offer = Offer { bottles: List.filled_by(rack_size, at => at + 1) }
  told = Hiring { seasons: 400, fill_orders: true, rack_limit: 0, keep: offer.bottles }
  _ = api.post_json<json.RawJson>("/hand", json.encode(told))
  _ = tasks.sleep(1100ms)
  if api.get_json<Rack>("/bottles?limit=200").bottles != rack { panic("he sold a kept bottle") }
  _ = api.request("/hand", web.Request { method: "DELETE" })

  // This is the largest sale there can be, and its labels are really on the disk.
  if api.post_json<Purse>("/market", json.encode(offer)).coins != 400 { panic("the sale is wrong") }
  _ = exec.stop(server, :kill, 0s)
  server = start(season_seconds: "3600")  // The next player has to pour before a season turns.
  if api.get_json<Purse>("/loft").coins != 400 { panic("the coins are lost") }
  if api.get_json<json.RawJson>("/bottles/200") != rack[0] { panic("a label has changed") }

  // Only here is a password really hashed.
  if try_to_leave(api, "the wrong password") != 403 { panic("a wrong password wasn't refused") }
  if try_to_leave(api, login.password) != 204 { panic("the right password was refused") }

  next_token = api.post_json<Joined>("/join", json.encode(Login { ..login, name: "bo" })).token
  api.auth = web.bearer_from_secret(copy next_token, url)
  pour_a_barrelful(api)

  // On Windows, :term is a kill.
  stopped = exec.stop(server, :term, 10s)
  if stopped is not :exited(0) and Process.system() is not :windows {
    panic("the server didn't stop cleanly")
  }
}
