// What may become of a loft, whatever its player does and however long they stay away.
part of loft

pub spec fn follows(before: Loft, after: Loft) -> Bool {
  is_truly_dated(before, after) and cellar.keeps_its_bottles(before.cellar, after.cellar)
}

// While the player makes no move, nothing is pressed, and bottles are filled only as seasons turn.
pub spec fn follows_untouched(before: Loft, after: Loft) -> Bool {
  follows(before, after)
    and identical(after.cellar.pressed, before.cellar.pressed)
    and cellar.is_bottled_in(before.cellar, after.cellar, before.season + 1, after.season)
}

// No harvest is backdated and no bottle is postdated, either of which would pass young vinegar off
// as old.
spec fn is_truly_dated(before: Loft, after: Loft) -> Bool {
  identical(after.calendar, before.calendar)
    and after.season >= before.season
    and cellar.is_pressed_in(before.cellar, after.cellar, after.season)
    and cellar.is_bottled_in(before.cellar, after.cellar, before.season, after.season)
}
