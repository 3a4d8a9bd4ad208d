// The only way to a player's stored rows. Each player has their own game, and shares nothing.
import error
import server/http
import server/private_rows { Private, Reader }
import server/saved_state { Tx }
import server/store
import ./game/blend { Harvest }
import ./game/bottle { Bottle }
import ./game/calendar { Calendar }
import ./game/journal { Record }
import ./game/loft { Loft, is_same_game }
import ./state { History, State, has_new_labels_from, newly_labeled }

// Who is asking. The field is private, so that handlers can't read a row themselves.
pub check Player { reader: Reader }

pub fn viewer_for(caller: http.SignedIn<Text>) -> Player {
  claim result.reader.owner == caller.id

  Player { reader: private_rows.read_as(caller.id) }
}

// Who a change is for, which a handler can't set.
pub fn writer_for(tx: Tx) -> Player {
  claim result.reader.owner == tx.user_id

  Player { reader: private_rows.read_as(tx.user_id) }
}

// The player's loft as it was last saved.
pub fn Player.saved_loft(self, state: State) -> Loft {
  stored = error.found(state.lofts.get(@reader.owner))
  error.found(stored.read(@reader))
}

// The player's loft, with every season up to `now` played out.
pub fn Player.loft(self, state: State, now: Moment) -> Loft { @saved_loft(state).at(now) }

// Each row is as it was, or else is new and belongs to this player.
spec fn has_only_new_rows<T: store.Row + Copy + Owned>(
  before: History<T>,
  after: History<T>,
  player: Str,
) -> Bool {
  every key: (Text, Int) {
    identical(after.row(key), before.row(key))
      or (before.row(key) is none
        and key.0 == player
        and after.row(key) is some(added)
        and added.owner == player)
  }
}

pub fn Player.save(self, edit state: State, take loft: Loft) {
  claim has_only_new_rows(old state.records, state.records, @reader.owner)
  claim has_only_new_rows(old state.past_labels, state.past_labels, @reader.owner)
  claim has_new_labels_from(loft, old state.past_labels, state.past_labels)
  claim state.loft_of(@reader.owner) is some(saved)
    and is_same_game(loft, saved)
    and saved.journal.past_labels.is_empty()
  claim every harvest: Harvest {
    newly_labeled(old state.past_labels, state.past_labels, harvest)
      == loft.journal.past_labels.sum(label => label.drops_of(harvest))
  }

  owner = @reader.owner
  loft.file_records(
    (number, record) => state.records.insert((owner, number), Private(owner, record))
  )

  labels = loft.take_labels()
  for at, gone in labels {
    invariant every harvest: Harvest {
      newly_labeled(old state.past_labels, state.past_labels, harvest)
        == labels[..at].sum(label => label.drops_of(harvest))
    }

    state.past_labels.insert((owner, gone.number), Private(owner, gone))
  }

  state.lofts.put(owner, Private(owner, loft))
}

pub fn Player.start_game(self, edit state: State, dates: Calendar) {
  if state.lofts.has(@reader.owner) { panic("a new player has no loft yet") }
  @save(edit state, Loft.inherited(dates))
}

pub fn Player.filed_record(self, state: State, number: Size) -> Record {
  stored = state.records.get((@reader.owner, number)) else panic("a filed record is in the table")
  stored.read(@reader) else panic("a record is filed under its owner")
}

pub fn Player.past_label(self, state: State, number: Size) -> Bottle? {
  stored = try state.past_labels.get((@reader.owner, number))
  stored.read(@reader)
}
