// What the hand does at the turn of a season. He makes the player's own moves, so whatever refuses
// or binds those binds him too.
part of loft

// Takes the hand's turn, if the season that has just begun is in his term.
fn Loft.let_hand_work(edit self) {
  var hired = @hand else return
  if not hired.works_in(@season) { return }

  pressed_before = @cellar.pressed.volume
  @press_as_told(hired.told)
  hired.totals.pressed += @cellar.pressed.volume - pressed_before

  if @season == hired.works_through() { @journal.note(@season, :hand_term_ended) }
  @hand = hired
}

fn Loft.press_as_told(edit self, told: Instructions) {
  for entry in told.press {
    if not entry.fruits.has(orchard.fruit_of(@season)) { continue }
    @fill(entry.into, none, by: :hand) catch reason {
      match reason {
        :barrel_too_full => continue
        :crop_used_up => return
        else => panic("a barrel that he was hired for is still there")
      }
    }
  }
}
