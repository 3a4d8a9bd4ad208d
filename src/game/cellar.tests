fn two_barrels() -> Cellar {
  var cellar = Cellar()
  for _ in 0..2 { cellar.add_barrel(:oak) }
  cellar
}

test "pressing stops at the barrel's brim, and at the end of the crop" {
  harvest = List.filled_by(100, n => n).find_where(n => orchard.crop(n) == 800_000)
    else panic("some crop is 40 liters")
  var cellar = two_barrels()
  expect cellar.press(2, harvest, none) fails :no_such_barrel
  expect cellar.press(0, harvest, 600_001) fails :barrel_too_full
  expect cellar.press(0, harvest, none) == 600_000
  expect cellar.press(0, harvest, none) fails :barrel_too_full
  expect cellar.press(1, harvest, 200_001) fails :crop_used_up
  expect cellar.press(1, harvest, none) == 200_000
  expect cellar.press(1, harvest, none) fails :crop_used_up
  expect cellar.pressed == Blend.of(harvest, 800_000)
}

test "evaporation is booked to the harvests that it came from" {
  var cellar = two_barrels()
  _ = cellar.press(0, 1, 300_000)
  _ = cellar.press(0, 2, 100_000)
  cellar.mature(2)
  expect cellar.evaporated.drops_of(1) == 675 and cellar.evaporated.drops_of(2) == 225
  expect cellar.barrels[0].volume() == 399_100
}

test "bottling stops at the bottom of the barrel, and at the end of the rack" {
  var cellar = two_barrels()
  for harvest in 0..4 { _ = cellar.press(harvest / 2, harvest, 300_000) }
  expect cellar.fill_bottles(2, 1, 4) fails :no_such_barrel
  expect cellar.fill_bottles(0, 121, 4) fails :not_enough_vinegar
  expect cellar.fill_bottles(0, 120, 4) == 1
  expect cellar.barrels[0].volume() == 0
  expect cellar.rack.all(racked => racked.drops_of(0) == 2500 and racked.drops_of(1) == 2500)
  expect cellar.fill_bottles(1, 81, 4) fails :rack_full
  expect cellar.fill_bottles(1, 80, 4) == 121
  expect cellar.rack.map(racked => Int(racked.number)) == List.filled_by(200, at => at + 1)
}

test "a few young drops go into the first bottles of a batch, one each" {
  var cellar = two_barrels()
  _ = cellar.press(0, 1, 300_000)
  _ = cellar.press(0, 9, 3)
  _ = cellar.fill_bottles(0, 5, 9)
  expect cellar.rack.map(racked => racked.drops_of(9)) == [1, 1, 1, 0, 0]
  expect cellar.barrels[0].drops_of(9) == 0
}
