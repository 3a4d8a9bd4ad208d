// Signing up, logging in and leaving.
import json
import settings
import server/account
import server/http { Anyone, NoLimit, Request, Response, SignedIn }
import server/members
import server/saved_state
import server/verbs { Verbs }
import /src/access
import /src/game/calendar { Calendar, SeasonSeconds }
import /src/state { database, State }

// How long a season lasts for those who join from now on.
pub data Pace { season_seconds: SeasonSeconds }

pub fn add_routes(edit router: http.Router<Text>) {
  router.write("POST /logout", log_out)

  // These hash a password, so they get a longer time limit.
  router.with(members.slow, group => {
    group.write("POST /join", join)
    group.write("POST /login", log_in)
    group.write("DELETE /me", leave)
  })

  database.background(
    edit router,
    operator => members.clean_up_removed(operator, database, State.remove_member),
  )
}

// server/members limits these two itself.
fn join(_: Anyone<NoLimit>, request: Request) -> Response {
  login = members.login_in(request, "name")
  members.sign_up_and_log_in(
    request,
    login,
    database,
    (saved_state.Draft { state, tx }, member) => {
      dates = Calendar(tx.now, settings.Given<Pace>.get().season_seconds)
      access.writer_for(tx).start_game(edit state, dates)
      http.json(201, json.object().put("name", member.name).finish())
    },
  )
}

fn log_in(_: Anyone<NoLimit>, request: Request) -> Response {
  members.log_in_by_name(request, database)
}

fn log_out(caller: SignedIn<Text>, request: Request) -> Response {
  members.log_out(request, caller, database)
}

// Nothing brings a game back, so this takes the password however lately the player logged in.
fn leave(caller: SignedIn<Text>, request: Request) -> Response {
  password = account.password_if_sent(request)
  members.delete_account(request, caller, password, database, password_grace: 0s)
}
