test "a new player inherits three aged barrels and an empty one" {
  loft = new_loft()
  expect loft.season == calendar.arrival
  expect loft.cellar.barrels.filter_map(cask => cask.vinegar.blend.youngest()) == [6, 13, 19]
  expect loft.cellar.barrels[3].volume() == 0
}
