// The stored data, and the rules that every change to it has to pass.
import server/private_rows { Private }
import server/saved_state { Tx }
import server/store
import ./game/loft { Loft }

pub type State {
  // By player. A loft is stored as its player's last move left it.
  pub lofts: store.Table<Text, Private<Loft>> = store.Table(),
}

pub State is store.Tables

pub const database = saved_state.Database<State>.new()

// Deletes a removed player's game. The library calls it as that player.
pub fn State.remove_member(edit self, edit tx: Tx, _member_id: Str) {
  State { lofts: _ } = self  // A new table won't compile until it's listed here.
  @lofts.remove(tx.user_id)
}

pub State is saved_state.Stored {
  keeps_members = true

  fn rules(before: State, after: State, edit tx: Tx) {
    State { lofts } = after  // A new table won't compile until it's listed here.

    own_loft = lofts.all_changes(before.lofts, (player, _, _) => player == tx.user_id)
      and lofts.all_new_values(before.lofts, row => row.owner, id => id == tx.user_id)
    tx.guard_rule("a player can change only their own loft", own_loft)
  }
}
