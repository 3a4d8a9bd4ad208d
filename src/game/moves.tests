test "the loft holds twelve barrels" {
  var loft = Loft { ..new_loft(), coins: 50_000 }
  for index in 4..12 { expect loft.buy_barrel(:oak) == index }
  expect loft.buy_barrel(:oak) fails :loft_full
  expect loft.coins == 9_200
}
