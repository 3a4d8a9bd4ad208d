// How a route gets at the caller's loft.
import server/http { Request, SignedIn }
import /src/access
import /src/game/loft { Loft }
import /src/state { database }

// Shows the loft as it stands now. Looking saves nothing.
pub fn look<T: Copy + Owned>(
  caller: SignedIn<Text>,
  request: Request,
  show: pure fn(Loft) -> T,
) -> T {
  now = Clock.now()
  database.read(request, state => show(access.viewer_for(caller).loft(state, now)))
}
