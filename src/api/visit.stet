// How a route gets at the caller's loft. timing.stet says how a request's time is spent, and why
// each check of it is needed.
import error
import json { Json }
import server/http { Request, Response, SignedIn }
import server/marks
import server/slots
import /src/access { Player }
import /src/game/loft { Loft }
import /src/game/refusal { Refusal }
import /src/state { State, database }
import ./timing { Cutoff }

// Shows the loft as it stands now. Looking saves nothing.
pub fn look<T: Json + Owned>(
  caller: SignedIn<Text>,
  request: Request,
  show: pure fn(Loft) -> T,
) -> Response {
  look_up(caller, request, (player, state, now) => show(player.saved_loft(state).shown_at(now)))
}

// Like `look`, for a page that also needs the player's stored history.
pub fn look_up<T: Json + Owned>(
  caller: SignedIn<Text>,
  request: Request,
  find: pure fn(Player, State, Moment) -> T fails error.Error allowing marks.Rows,
) -> Response {
  now = in_turn(caller, () => Clock.now())

  // Only a read may run past the limit on CPU time, so the JSON is written inside it. Otherwise an
  // absence that took nearly all of that time to play out would leave none for the reply.
  database.read(request, state => http.json_of(200, find(access.viewer_for(caller), state, now)))
}

// Makes a move in the loft as it stands now, and saves it unless the game refuses it or there's no
// time to catch up.
pub fn play(
  caller: SignedIn<Text>,
  request: Request,
  make_move: pure fn(edit Loft) -> Response fails Refusal,
) -> Response {
  cutoff = Cutoff.of_this_request()
  in_turn(caller, () => {
    catch_up(caller, cutoff)
    save_move(caller, request, cutoff, make_move)
  }) catch failure {
    fail if timing.timed_out_in_queue(failure) { timing.still_catching_up() } else { failure }
  }
}

// A move holds its player's turn until it's saved, and a look reads the clock in a turn of its own.
// So a look has every move that's dated before it, and the seasons that it plays out are final.
fn in_turn<T>(caller: SignedIn<Text>, act: fn() -> T fails error.Error) -> T {
  slots.run_when_free("loft {caller.id}", () => 1, timing.longest_wait_for_turn, act)
    else fail timing.still_saving()
}

// Saves most of a long absence in stages, each a change of its own. Playing it out in one could
// hold up other players, and pass the time limit on a change, so that this one could never move
// again. A stage is just a check-in, so it makes no difference to the game.
fn catch_up(caller: SignedIn<Text>, cutoff: Cutoff) {
  while not cutoff.has_passed() and is_far_behind(caller) {
    database.change(caller, (state, tx) => {
      if cutoff.has_passed() { return }
      player = access.writer_for(tx)
      loft = player.saved_loft(state)
      if loft.stage_toward(tx.now) is some(stage) { player.save(edit state, loft.at(stage)) }
    })
  }
}

// This doesn't use `database.read`, which ends the whole request if too many reads are waiting.
fn is_far_behind(caller: SignedIn<Text>) -> Bool {
  access.viewer_for(caller).saved_loft(database.state()).stage_toward(Clock.now()) is not none
}

// Plays out what's left of the absence, and makes the move, as one change. A repeat under an
// Idempotency-Key gets its first answer in place of that, even after the cutoff.
fn save_move(
  caller: SignedIn<Text>,
  request: Request,
  cutoff: Cutoff,
  make_move: pure fn(edit Loft) -> Response fails Refusal,
) -> Response {
  database.write(request, caller, (state, tx) => {
    if cutoff.has_passed() { fail timing.still_catching_up() }
    player = access.writer_for(tx)
    var loft = player.loft(state, tx.now)
    response = make_move(edit loft) catch reason { fail http_error(reason) }
    player.save(edit state, loft)
    response
  })
}

fn http_error(reason: Refusal) -> error.Error {
  error.new(reason.status, "{reason.message}", code: "{reason}")
}
