// The stored data, and the rules that every change to it has to pass.
part saved_lofts

import server/private_rows { Private }
import server/saved_state { Tx }
import server/store
import ./game/blend { Harvest }
import ./game/bottle { Bottle }
import ./game/cellar
import ./game/journal { Record }
import ./game/loft { Loft }

// Rows by player and number. They're kept for good, so they're on disk.
pub type History<T: store.Row + Copy + Owned> = store.Table<(Text, Int), Private<T>, store.OnDisk>

pub type State {
  // By player. The seasons since a loft was saved are played out whenever it's read.
  pub lofts: store.Table<Text, Private<Loft>> = store.Table(),
  pub records: History<Record> = store.Table(),
  pub past_labels: History<Bottle> = store.Table(),  // Of the bottles that were sold or poured.
}

// The table was named before a bottle could be poured, and saved games have it under that name.
pub State is store.Tables { past_labels as "sold_bottles" }

pub const database = saved_state.Database<State>.new()

// Deletes some of a removed player's game, and returns whether there may be more. The library calls
// it as that player.
pub fn State.remove_member(edit self, edit tx: Tx, _member_id: Str) -> Bool {
  // A new table won't compile until it's listed here.
  State { lofts: _, records: _, past_labels: _ } = self
  @lofts.remove(tx.user_id)
  records = @records.remove_range(:under(tx.user_id), limit: 1000)
  labels = @past_labels.remove_range(:under(tx.user_id), limit: 1000)
  records.size + labels.size > 0
}

pub State is saved_state.Stored {
  keeps_members = true

  fn rules(before: State, after: State, edit tx: Tx) {
    // A new table won't compile until it's listed here.
    State { lofts, records, past_labels } = after

    own_loft = lofts.all_changes(before.lofts, (player, _, _) => player == tx.user_id)
      and lofts.all_new_values(before.lofts, row => row.owner, id => id == tx.user_id)
    kept_own_loft = tx.keeps_rule("a player can change only their own loft", own_loft)
    proved require kept_own_loft

    own_history = is_changed_by_owner(before.records, records, tx)
      and is_changed_by_owner(before.past_labels, past_labels, tx)
    kept_own_history = tx.keeps_rule("a player can change only their own history", own_history)
    proved require kept_own_history

    history_stays = is_only_added_to(before.records, records, lofts)
      and is_only_added_to(before.past_labels, past_labels, lofts)
    kept_history_stays =
      tx.keeps_rule("history stays as it's written, until its player leaves", history_stays)
    proved require kept_history_stays

    // This is only guarded, since a proof can't see whom the library calls `remove_member` for.
    loft_stays = lofts.all_changes(
      before.lofts,
      (player, _, row) => row is not none or tx.members.get(player) is none,
    )
    tx.guard_rule("a loft stays for as long as its player has an account", loft_stays)

    // These would be slow to test on every save, so they're only proved. Only tests skip them.
    if not tx.skips_proof {
      proved require is_fairly_played(before, after, tx.user_id, tx.now)
      proved require keeps_to_pouring_limit(before, after, tx.user_id)
      proved require labels_match_books(before, after, tx.user_id)
      proved require stores_labels_unchanged(before, after, tx.user_id)
    }
  }
}

fn is_changed_by_owner<T: store.Row + Copy + Owned + Equal>(
  before: History<T>,
  after: History<T>,
  tx: Tx,
) -> Bool {
  after.all_changes(before, ((player, _), _, _) => player == tx.user_id)
    and after.all_new_values(before, row => row.owner, id => id == tx.user_id)
}

// No row is edited or removed while its player has a loft.
fn is_only_added_to<T: store.Row + Copy + Owned + Equal>(
  before: History<T>,
  after: History<T>,
  lofts: store.Table<Text, Private<Loft>>,
) -> Bool {
  after.all_changes(before, ((player, _), old_row, _) => old_row is none or not lofts.has(player))
}
