// How a route gets at the caller's loft.
import error
import json { Json }
import tasks
import server/http { Request, Response, SignedIn }
import server/marks
import server/slots
import /src/access { Player }
import /src/game/loft { Loft }
import /src/game/refusal { Refusal }
import /src/state { State, database }

// Shows the loft as it stands now. Looking saves nothing.
pub fn look<T: Json + Owned>(
  caller: SignedIn<Text>,
  request: Request,
  show: pure fn(Loft) -> T,
) -> Response {
  look_up(caller, request, (player, state, now) => show(player.saved_loft(state).shown_at(now)))
}

// Like `look`, for a page that also needs the player's stored history.
pub fn look_up<T: Json + Owned>(
  caller: SignedIn<Text>,
  request: Request,
  find: pure fn(Player, State, Moment) -> T fails error.Error allowing marks.Rows,
) -> Response {
  now = in_turn(caller, () => Clock.now())

  // Only a read may run past the limit on CPU time, so the JSON is written inside it. Otherwise an
  // absence that took nearly all of that time to play out would leave none for the reply.
  database.read(request, state => http.json_of(200, find(access.viewer_for(caller), state, now)))
}

// No change begins with less than this left of its request's time. Even the heaviest takes far
// less, but if time ran out in the middle of it, the server would end the request with `unsure`.
const time_for_a_change = 5s

// Makes a move in the loft as it stands now, and saves it unless the game refuses it or there's no
// time to catch up.
pub fn play(
  caller: SignedIn<Text>,
  request: Request,
  make_move: pure fn(edit Loft) -> Response fails Refusal,
) -> Response {
  cutoff = Clock.monotonic() + tasks.deadline_left() - time_for_a_change
  in_turn(caller, () => {
    catch_up(caller, cutoff)

    // This is tried even after the cutoff, so that a repeat of a move still gets its first answer.
    database.write(request, caller, (state, tx) => {
      if Clock.monotonic() >= cutoff { fail catching_up() }
      player = access.writer_for(tx)
      var loft = player.loft(state, tx.now)
      response = make_move(edit loft) catch reason { fail http_error(reason) }
      player.save(edit state, loft)
      response
    })
  }) catch failure {
    // A change can also wait out all of the request's time, as behind a slow disk.
    if failure.cause is :slow and failure.had_no_effect() { fail catching_up() }
    fail failure
  }
}

fn catching_up() -> error.Error {
  error.new(429, "Your loft is still catching up. Try again.", code: "busy")
}

// A move holds its player's turn until it's saved, and a look reads the clock in a turn of its own.
// So a look has every move that's dated before it, and the seasons that it plays out are final.
fn in_turn<T>(caller: SignedIn<Text>, act: fn() -> T fails error.Error) -> T {
  slots.run_when_free("loft {caller.id}", () => 1, 20s, act)
    else fail error.new(429, "Your last move is still being saved.", code: "busy")
}

// Saves most of a long absence in stages, each a change of its own. Playing it out in one could
// hold up other players, and pass the time limit on a change, so that this one could never move
// again. A stage is just a check-in, so it makes no difference to the game.
fn catch_up(caller: SignedIn<Text>, cutoff: MonotonicTime) {
  while Clock.monotonic() < cutoff and is_far_behind(caller) {
    database.change(caller, (state, tx) => {
      if Clock.monotonic() >= cutoff { return }  // It has waited behind other players' changes.
      player = access.writer_for(tx)
      loft = player.saved_loft(state)
      if loft.stage_toward(tx.now) is some(stage) { player.save(edit state, loft.at(stage)) }
    })
  }
}

// This doesn't use `database.read`, which ends the whole request if too many reads are waiting.
fn is_far_behind(caller: SignedIn<Text>) -> Bool {
  access.viewer_for(caller).saved_loft(database.state()).stage_toward(Clock.now()) is not none
}

fn http_error(reason: Refusal) -> error.Error {
  error.new(reason.status, "{reason.message}", code: "{reason}")
}
