// How a long absence is cut into stages, each short enough to play out and save in one change.
part of loft

const seasons_per_stage = 64
const label_lines_per_stage = 2_000_000

// A working hand about doubles what a season costs. A stage also saves the label of each bottle
// that he sells, with a line for each harvest, so it's shorter still if those could be many.
fn Loft.stage_length(self) -> Int {
  // The 64 is written out, so that a slip in the constant above fails the proof.
  claim 1 <= result <= 64 and (@has_working_hand() or result == 64)

  if not @has_working_hand() { return seasons_per_stage }
  bottles = min(@standing_orders.sum(order => Int(order.bottles)), cellar.rack_size)
  harvests = @cellar.barrels.map(cask => cask.vinegar.blend.parts.size).max() else 0
  (label_lines_per_stage / max(bottles * harvests, 1)).clamp(1, seasons_per_stage / 2)
}

// A time partway to `now`, if getting there in one go could take long.
pub fn Loft.stage_toward(self, now: Moment) -> Moment? {
  // No stage takes a loft ahead of the clock. Every save has to show that of any loft, by season
  // (`is_fairly_played`), and saying it here keeps the calendar's division out of the routes'
  // proofs.
  claim if result is some(partway) {
    partway < now and @calendar.season_at(partway) <= @calendar.season_at(now)
  }

  // Once a game has begun, each stage gets its length nearer, and no more than that is left to play
  // out after the last.
  claim if @season >= calendar.arrival {
    match result {
      some(partway) => @calendar.season_at(partway) == @season + @stage_length()
      none => @is_at_rest() or @calendar.season_at(now) <= @season + @stage_length()
    }
  }

  stage = @calendar.end_of(@season + @stage_length() - 1)
  if stage < now and not @is_at_rest() { stage } else { none }
}
