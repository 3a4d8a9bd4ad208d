// The Vinegar Loft's server. game/ has the game itself, as plain values, and api/ has the routes.
// state.stet has the stored data, and access.stet is the only way to it. NOTES.md lists the rules
// that must always hold, and README.md says what checks each.

import cores
import error
import settings
import system
import server/auth
import server/config
import server/http
import server/members
import server/private_rows
import server/saved_state
import server/saved_state_disk
import ./access
import ./api/accounts
import ./api/almanac
import ./api/barrels
import ./api/books
import ./api/bottles
import ./api/hiring
import ./api/overview
import ./api/records
import ./api/selling
import ./api/standing_orders
import ./api/timing
import ./api/visit
import ./game/calendar
import ./game/cellar { Cellar }
import ./game/loft { Loft }
import ./state { database }

// A stored row can only be read for its owner. That takes this claim and those in access.stet.
claim never uses private_rows.read_as except [access.viewer_for, access.writer_for]

// No route gets at a loft without waiting for the move before it.
claim never uses access.viewer_for except [visit.look_up, visit.play]
claim never uses access.writer_for except [visit.play, accounts.join]

// The hand presses and sells only by the player's own moves, so their claims bind him too.
claim never uses Cellar.press except [Loft.press]
claim never uses Cellar.sell except [Loft.fill_order, Loft.sell_at_market]

// Only a player's own request pours a bottle back.
claim never uses Cellar.pour_back except [Loft.pour_back]
claim never uses Loft.pour_back except [bottles.pour_back]

// Only leaving removes an account, and `State.rules` keeps a game until its account is gone.
claim never uses members.remove_account except [accounts.leave]

fn add_routes(edit router: http.Router<Text>) {
  accounts.add_routes(edit router)

  // These may have a long absence to play out. api/timing.stet explains their limits.
  limits = http.Options { time_limit: timing.request_time, cpu: timing.cpu_at_a_stretch }
  router.with(limits, group => {
    overview.add_routes(edit group)
    barrels.add_routes(edit group)
    books.add_routes(edit group)
    bottles.add_routes(edit group)
    records.add_routes(edit group)
    standing_orders.add_routes(edit group)
    selling.add_routes(edit group)
    hiring.add_routes(edit group)
  })

  almanac.add_routes(edit router)
  router.health("/healthz", () => true)
}

fn sign_in(request: http.SignInRequest) -> auth.SignIn<Text> {
  members.identify_caller(request, database.members())
}

// The library's refusals for too many wrong passwords name its own settings. Only their words tell
// them from its other 429s.
fn error_response(request: http.Request, failure: error.Error) -> http.Response {
  if failure.status == 429 and failure.public_message().contains("wrong passwords") {
    plain =
      error.new(429, "Too many wrong passwords. Wait a while, and try again.", code: "too_many")
    return http.coded_errors(request, plain)
  }

  http.coded_errors(request, failure)
}

// README.md lists the settings.
fn main() {
  system.private_file_modes()  // so that this machine's other users can't read what it saves
  host = settings.host("HOST") else "127.0.0.1"
  port = settings.port("PORT") else 8080
  season_seconds = settings.int("SEASON_SECONDS", 1, calendar.max_season_seconds) else 3600
  http_config = http.Config { max_body: 65_536, calls_per_tenant: 8 }

  // Check the settings first, since opening the data may upgrade it, and that can't be undone.
  http_config.validate(host)
  with saved_state.Store = saved_state_disk.open(database),
      settings.Given = settings.give(accounts.Pace { season_seconds }) {
    cores.each(config.core_count(port), _ => {
      http.serve(
        host,
        port,
        http_config,
        sign_in,
        error_response,
        add_routes,
        store: database.upkeep(),
      )
    })
  }
}
