// How a route gets at the caller's loft.
import error
import server/http { Request, Response, SignedIn }
import /src/access
import /src/game/loft { Loft }
import /src/game/refusal { Refusal }
import /src/state { database }

// Shows the loft as it stands now. Looking saves nothing.
pub fn look<T: Copy + Owned>(
  caller: SignedIn<Text>,
  request: Request,
  show: pure fn(Loft) -> T,
) -> T {
  now = Clock.now()
  database.read(request, state => show(access.viewer_for(caller).loft(state, now)))
}

// Brings the loft up to date, makes a move and saves it, all in one change. If the game refuses the
// move, nothing is saved.
pub fn play(
  caller: SignedIn<Text>,
  request: Request,
  make_move: pure fn(edit Loft) -> Response fails Refusal,
) -> Response {
  database.write(request, caller, (state, tx) => {
    player = access.writer_for(tx)
    var loft = player.loft(state, tx.now)
    response = make_move(edit loft) catch reason { fail http_error(reason) }
    player.save(edit state, loft)
    response
  })
}

fn http_error(reason: Refusal) -> error.Error {
  error.new(reason.status, "{reason.message}", code: "{reason}")
}
