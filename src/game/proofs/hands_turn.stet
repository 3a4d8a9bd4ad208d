// What each part of the hand's turn keeps to, from which `is_hands_work` follows for any absence.
part of loft

spec fn presses_as_told(before: Loft, after: Loft, told: Instructions) -> Bool {
  identical(after.cellar.rack, before.cellar.rack)
    and after.coins == before.coins
    and (identical(after.cellar.pressed, before.cellar.pressed)
      or any entry in told.press { entry.fruits.has(orchard.fruit_of(before.season)) })
    and after.cellar.barrels.size == before.cellar.barrels.size
    and every index, cask in before.cellar.barrels {
      identical(after.cellar.barrels[index], cask) or is_named(told, index, before.season)
    }
}

spec fn sells_as_told(before: Loft, after: Loft, keep: [BottleNumber]) -> Bool {
  spares(before.cellar, after.cellar, keep)
    and after.coins >= before.coins
    and identical(after.cellar.pressed, before.cellar.pressed)
}

spec fn is_turns_work(before: Loft, after: Loft) -> Bool {
  hired = before.hand else return true
  spares(before.cellar, after.cellar, hired.told.keep)
    and after.coins >= before.coins
    and (identical(after.cellar.pressed, before.cellar.pressed)
      or any entry in hired.told.press { is_told_to_press(hired, entry.into, before.season) })
}
