// What's proved of the loft that any route or job saves. A change can touch only its own player's
// rows, so these rules need to cover no others.
part of state

pub spec fn contents_of<T: Copy>(row: Private<T>) -> T? {
  row.read(private_rows.read_as(row.owner))
}

pub spec fn State.loft_of(self, player: Str) -> Loft? { contents_of(try @lofts.row(player)) }

// A game starts with every drop accounted for, and goes on by the rules in game/rules.stet. It's
// never ahead of the clock, and takes no move while it's behind. Nothing evaporates unless a season
// has turned.
spec fn is_fairly_played(before: State, after: State, player: Str, now: Moment) -> Bool {
  saved = after.loft_of(player) else return true
  today = saved.calendar.season_at(now)
  earlier = before.loft_of(player) else return saved.is_fair_start() and saved.season == today
  loft.follows(earlier, saved)
    and saved.season <= max(earlier.season, today)
    and (saved.season >= today or loft.shows_no_move(earlier, saved))
    and (saved.season > earlier.season
      or identical(saved.cellar.evaporated, earlier.cellar.evaporated))
}

// All that's poured back counts toward the limit of the season that it's saved in.
spec fn keeps_to_pouring_limit(before: State, after: State, player: Str) -> Bool {
  saved = after.loft_of(player) else return true
  earlier = before.loft_of(player) else return saved.cellar.pouring_count.bottles == 0
  cellar.counts_its_pouring(earlier.cellar, saved.cellar, saved.season)
}

// How many more drops of a harvest the stored labels add up to.
pub spec fn newly_labeled(
  before: History<Bottle>,
  after: History<Bottle>,
  harvest: Harvest,
) -> Int? {
  after.sum_change(before, row => contents_of(row)?.drops_of(harvest) else 0)
}

// For each harvest, the stored labels grow by just what's booked as sold or poured back. The loft
// holds none back.
spec fn labels_match_books(before: State, after: State, player: Str) -> Bool {
  saved = after.loft_of(player) else return true
  earlier = before.loft_of(player)
  saved.journal.past_labels.size <= (earlier?.journal.past_labels.size else 0)
    and every harvest: Harvest {
      newly_labeled(before.past_labels, after.past_labels, harvest)
        == saved.handed_over(harvest) - (earlier?.handed_over(harvest) else 0)
    }
}

// A sold or poured bottle's label is stored under its number, just as it read on the rack.
spec fn stores_labels_unchanged(before: State, after: State, player: Str) -> Bool {
  earlier = before.loft_of(player) else return true
  has_new_labels_from(earlier, before.past_labels, after.past_labels)
}

pub spec fn has_new_labels_from(
  source: Loft,
  before: History<Bottle>,
  after: History<Bottle>,
) -> Bool {
  every key: (Text, Int) {
    if before.row(key) is none and after.row(key) is some(added) {
      contents_of(added) is some(label) and label.number == key.1 and source.agrees_with(label)
    }
  }
}
