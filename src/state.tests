// These tests break each rule in `State.rules` on purpose, since the routes never do.
import ./game/calendar { Calendar }

// Returns whether the rules let `user_id` make this edit, when Ann is the only player so far.
fn is_allowed(user_id: Str, make_edit: fn(edit State)) -> Bool {
  var before = State {}
  add_player(edit before, "ann")
  var after = copy before, tx = saved_state.fake_tx(user_id, Moment.epoch())
  make_edit(edit after)
  saved_state.run_rules(before, after, edit tx)
  tx.broken_rule is none
}

fn new_loft() -> Loft { Loft.inherited(Calendar(Moment.epoch(), 60)) }

fn add_player(edit state: State, player: Str) {
  state.lofts.put(player, Private(player, new_loft()))
}

test "a player can change only their own loft" {
  expect is_allowed("ann", state => state.lofts.remove("ann"))
  expect is_allowed("bo", state => add_player(edit state, "bo"))
  expect not is_allowed("bo", state => state.lofts.remove("ann"))
  expect not is_allowed("bo", state => state.lofts.put("ann", Private("bo", new_loft())))
  expect not is_allowed("bo", state => state.lofts.put("bo", Private("ann", new_loft())))
}

test "a removed player's game is deleted, and nobody else's is" {
  var state = State {}, tx = saved_state.fake_tx("ann", Moment.epoch())
  for player in ["ann", "bo"] { add_player(edit state, player) }
  state.remove_member(edit tx, "ann")
  expect state.lofts.all().keys() == ["bo"]
}
