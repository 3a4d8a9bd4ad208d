// These tests break each rule in `State.rules` on purpose, since the routes never do.
import server/members
import ./game/calendar { Calendar }

// Returns whether the rules let `user_id` make this edit, when Ann is the only player so far.
fn is_allowed(user_id: Str, make_edit: fn(edit State)) -> Bool {
  var before = State {}
  add_player(edit before, "ann")
  var after = copy before, tx = saved_state.fake_tx(user_id, Moment.epoch())
  make_edit(edit after)
  saved_state.run_rules(before, after, edit tx)
  tx.broken_rule is none
}

fn new_loft() -> Loft { Loft.inherited(Calendar(Moment.epoch(), 60)) }

fn add_player(edit state: State, player: Str) {
  state.lofts.put(player, Private(player, new_loft()))
  add_record(edit state, player, 1, 500)
  add_past_label(edit state, player, 0)
}

fn add_past_label(edit state: State, player: Str, source: Size) {
  var loft = new_loft()
  loft.fill_bottles(source, 1) catch _ { panic("an inherited barrel fills a bottle") }
  state.past_labels.put((player, 1), Private(player, loft.cellar.rack[0]))
}

fn add_record(edit state: State, player: Str, number: Int, drops: Size) {
  state.records.put((player, number), Private(player, Record {
    season: 0,
    event: :evaporated(drops),
  }))
}

test "history can only be added to, and only by its player" {
  expect is_allowed("ann", state => add_record(edit state, "ann", 2, 7))
  expect not is_allowed("bo", state => add_record(edit state, "ann", 2, 7))
  expect not is_allowed("ann", state => add_record(edit state, "ann", 1, 7))
  expect not is_allowed("ann", state => state.records.remove(("ann", 1)))
  expect not is_allowed("ann", state => add_past_label(edit state, "ann", 1))
  expect not is_allowed("ann", state => add_past_label(edit state, "bo", 0))
}

test "a player can change only their own loft" {
  expect is_allowed("ann", state => state.lofts.remove("ann"))
  expect is_allowed("bo", state => add_player(edit state, "bo"))
  expect not is_allowed("bo", state => state.lofts.remove("ann"))
  expect not is_allowed("bo", state => state.lofts.put("ann", Private("bo", new_loft())))
  expect not is_allowed("bo", state => state.lofts.put("bo", Private("ann", new_loft())))
}

test "a loft can't be deleted while its player has an account" {
  var joining = saved_state.fake_tx("", Moment.epoch())
  ann = members.add_account(edit joining, "ann", members.no_password(), database).id
  var before = State {}, tx = saved_state.fake_tx(ann, Moment.epoch())
  add_player(edit before, ann)
  tx.members = take joining.members
  saved_state.run_rules(before, State {}, edit tx)
  expect tx.broken_rule?.text() == "a loft stays for as long as its player has an account"
}

test "a removed player's game is deleted, and nobody else's is" {
  var state = State {}, tx = saved_state.fake_tx("ann", Moment.epoch())
  for player in ["ann", "bo"] { add_player(edit state, player) }
  for number in 2..2500 { add_record(edit state, "ann", number, 7) }
  while state.remove_member(edit tx, "ann") {}
  expect state.records.all().keys() == [("bo", 1)]
  expect state.past_labels.all().keys() == [("bo", 1)]
  expect state.lofts.all().keys() == ["bo"]
}
