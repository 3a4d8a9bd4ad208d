// The stored data, and the rules that every change to it has to pass.
import server/private_rows { Private }
import server/saved_state { Tx }
import server/store
import ./game/journal { Record }
import ./game/loft { Loft }

pub type State {
  // By player. A loft is stored as its player's last move left it.
  pub lofts: store.Table<Text, Private<Loft>> = store.Table(),
  // By player and number. These are kept for good, so they're on disk.
  pub records: store.Table<(Text, Int), Private<Record>, store.OnDisk> = store.Table(),
}

pub State is store.Tables

pub const database = saved_state.Database<State>.new()

// Deletes some of a removed player's game, and returns whether there may be more. The library calls
// it as that player.
pub fn State.remove_member(edit self, edit tx: Tx, _member_id: Str) -> Bool {
  State { lofts: _, records: _ } = self  // A new table won't compile until it's listed here.
  @lofts.remove(tx.user_id)
  records = @records.remove_range(:under(tx.user_id), limit: 1000)
  not records.is_empty()
}

pub State is saved_state.Stored {
  keeps_members = true

  fn rules(before: State, after: State, edit tx: Tx) {
    State { lofts, records } = after  // A new table won't compile until it's listed here.

    own_loft = lofts.all_changes(before.lofts, (player, _, _) => player == tx.user_id)
      and lofts.all_new_values(before.lofts, row => row.owner, id => id == tx.user_id)
    tx.guard_rule("a player can change only their own loft", own_loft)

    own_records = records.all_changes(before.records, ((player, _), _, _) => player == tx.user_id)
      and records.all_new_values(before.records, row => row.owner, id => id == tx.user_id)
    tx.guard_rule("a player can change only their own history", own_records)

    history_is_kept = records.all_old_rows(before.records, row => not lofts.has(row.owner))
    tx.guard_rule("history stays as it's written, until its player leaves", history_is_kept)
  }
}
