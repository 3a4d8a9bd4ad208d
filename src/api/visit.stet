// How a route gets at the caller's loft.
import error
import server/http { Request, Response, SignedIn }
import /src/access
import /src/game/loft { Loft }
import /src/game/refusal { Refusal }
import /src/state { database }

// Shows the loft as it stands now. Looking saves nothing.
pub fn look<T: Copy + Owned>(
  caller: SignedIn<Text>,
  request: Request,
  show: pure fn(Loft) -> T,
) -> T {
  now = Clock.now()
  database.read(request, state => show(access.viewer_for(caller).loft(state, now)))
}

// Makes a move in the loft as it stands now, and saves it unless the game refuses it.
pub fn play(
  caller: SignedIn<Text>,
  request: Request,
  make_move: pure fn(edit Loft) -> Response fails Refusal,
) -> Response {
  catch_up(caller, request)
  database.write(request, caller, (state, tx) => {
    player = access.writer_for(tx)
    var loft = player.loft(state, tx.now)
    response = make_move(edit loft) catch reason { fail http_error(reason) }
    player.save(edit state, loft)
    response
  })
}

// Saves most of a long absence in stages, each a change of its own. Playing it out in one could
// hold up other players, and pass the time limit on a change, so that this one could never move
// again. A stage is just a check-in, so it makes no difference to the game.
fn catch_up(caller: SignedIn<Text>, request: Request) {
  while is_far_behind(caller, request) {
    database.change(caller, (state, tx) => {
      player = access.writer_for(tx)
      loft = player.saved_loft(state)
      if loft.stage_toward(tx.now) is some(stage) { player.save(edit state, loft.at(stage)) }
    })
  }
}

fn is_far_behind(caller: SignedIn<Text>, request: Request) -> Bool {
  now = Clock.now()
  database.read(
    request,
    state => access.viewer_for(caller).saved_loft(state).stage_toward(now) is not none,
  )
}

fn http_error(reason: Refusal) -> error.Error {
  error.new(reason.status, "{reason.message}", code: "{reason}")
}
