// How a request to the game spends its 30 seconds, and why a move may get 429 `busy`.
//
// 1. It waits for its player's turn, for up to 20 seconds, while their last move is being saved. A
//    look then has the rest of the time to play out the absence, and saves nothing.
// 2. A move saves a long absence in stages, and then saves itself. Each of those is one change to
//    the store, which makes one at a time, so each may first queue behind other players' changes.
// 3. The last 5 seconds are kept for finishing a change. If time ran out in the middle of one, the
//    server could only answer `unsure`. So none begins after the cutoff, 25 seconds in, and the
//    move gets `busy`, which says that it certainly wasn't made.
//
// visit.stet keeps to the cutoff by four checks, and none can stand in for another.
//
// - Before `catch_up` queues a stage, so that catching up ends, and leaves time to answer.
// - As a stage begins, since the cutoff may have passed while it was queued. The stage is skipped
//   and not refused, so that the request still goes on to its move.
// - As the move begins in `save_move`, for the same reason. This is the one that refuses it. It
//   can't come any earlier, because a repeat under an Idempotency-Key only gets its first answer
//   from the store.
// - When a change times out, in `play`. One that's still queued at 30 seconds, as behind a slow
//   disk, never begins, so the checks inside it never run.
import error
import tasks

pub const request_time = 30s
pub const longest_wait_for_turn = 20s
const time_for_a_change = 5s  // Even the heaviest takes far less.

// The most CPU time that a request may use without letting others run. The routes have to state
// `request_time` along with it, although 30 seconds is the library's default. Otherwise the library
// also limits a request's total CPU time, which a long absence can pass, and runs only a few long
// requests on a core at once, which refuses some players when many come back together.
pub const cpu_at_a_stretch = 750ms

// The moment after which a request begins no change to the store.
pub type Cutoff { at: MonotonicTime }

pub fn Cutoff.of_this_request() -> Cutoff {
  Cutoff { at: Clock.monotonic() + tasks.deadline_left() - time_for_a_change }
}

pub fn Cutoff.has_passed(self) -> Bool { Clock.monotonic() >= @at }

pub fn timed_out_in_queue(failure: error.Error) -> Bool {
  failure.cause is :slow and failure.had_no_effect()
}

pub fn still_saving() -> error.Error {
  error.new(429, "Your last move is still being saved.", code: "busy")
}

pub fn still_catching_up() -> error.Error {
  error.new(429, "Your loft is still catching up. Try again.", code: "busy")
}
