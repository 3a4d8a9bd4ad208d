fn two_barrels() -> Cellar {
  var cellar = Cellar()
  for _ in 0..2 { cellar.add_barrel(:oak) }
  cellar
}

test "pressing stops at the barrel's brim, and at the end of the crop" {
  harvest = List.filled_by(100, n => n).find_where(n => orchard.crop(n) == 800_000)
    else panic("some crop is 40 liters")
  var cellar = two_barrels()
  expect cellar.press(2, harvest, none) fails :no_such_barrel
  expect cellar.press(0, harvest, 600_001) fails :barrel_too_full
  expect cellar.press(0, harvest, none) == 600_000
  expect cellar.press(0, harvest, none) fails :barrel_too_full
  expect cellar.press(1, harvest, 200_001) fails :crop_used_up
  expect cellar.press(1, harvest, none) == 200_000
  expect cellar.press(1, harvest, none) fails :crop_used_up
  expect cellar.pressed == Blend.of(harvest, 800_000)
}

test "evaporation is booked to the harvests that it came from" {
  var cellar = two_barrels()
  _ = cellar.press(0, 1, 300_000)
  _ = cellar.press(0, 2, 100_000)
  cellar.mature(2)
  expect cellar.evaporated.drops_of(1) == 675 and cellar.evaporated.drops_of(2) == 225
  expect cellar.barrels[0].volume() == 399_100
}

test "bottling stops at the bottom of the barrel, and at the end of the rack" {
  var cellar = two_barrels()
  for harvest in 0..4 { _ = cellar.press(harvest / 2, harvest, 300_000) }
  expect cellar.fill_bottles(2, 1, 4) fails :no_such_barrel
  expect cellar.fill_bottles(0, 121, 4) fails :not_enough_vinegar
  expect cellar.fill_bottles(0, 120, 4) == 1
  expect cellar.barrels[0].volume() == 0
  expect cellar.rack.all(racked => racked.drops_of(0) == 2500 and racked.drops_of(1) == 2500)
  expect cellar.fill_bottles(1, 81, 4) fails :rack_full
  expect cellar.fill_bottles(1, 80, 4) == 121
  expect cellar.rack.map(racked => Int(racked.number)) == List.filled_by(200, at => at + 1)
}

test "a few young drops go into the first bottles of a batch, one each" {
  var cellar = two_barrels()
  _ = cellar.press(0, 1, 300_000)
  _ = cellar.press(0, 9, 3)
  _ = cellar.fill_bottles(0, 5, 9)
  expect cellar.rack.map(racked => racked.drops_of(9)) == [1, 1, 1, 0, 0]
  expect cellar.barrels[0].drops_of(9) == 0
}

test "a sale takes just the bottles that are listed, or none if one of them can't be picked" {
  var cellar = two_barrels()
  _ = cellar.press(0, 1, 20_000)
  _ = cellar.fill_bottles(0, 3, 4)
  before = copy cellar
  expect cellar.sell([1, 1]) fails :listed_twice
  expect cellar.sell([1, 4]) fails :not_on_rack
  expect cellar == before

  expect cellar.sell([3, 1]) == [before.rack[0], before.rack[2]]
  expect cellar.rack == [before.rack[1]] and cellar.sold == Blend.of(1, 10_000)
}

test "pouring stops at the barrel's brim, and takes only this season's bottles" {
  var cellar = two_barrels()
  _ = cellar.press(0, 1, 20_000)
  _ = cellar.press(1, 2, 295_001)
  _ = cellar.press(1, 3, 299_999)
  _ = cellar.fill_bottles(0, 1, 3)
  _ = cellar.fill_bottles(0, 2, 4)
  before = copy cellar

  // Each of these is wrong in all the later ways too.
  expect cellar.pour_back(2, [1, 2, 2, 9], 4) fails :no_such_barrel
  expect cellar.pour_back(1, [1, 2, 2, 9], 4) fails :listed_twice
  expect cellar.pour_back(1, [1, 2, 9], 4) fails :not_on_rack
  expect cellar.pour_back(1, [1, 2], 4) fails :barrel_too_full
  expect cellar.pour_back(0, [1, 2], 4) fails :bottled_earlier
  expect cellar == before

  expect cellar.pour_back(1, [3], 4) == [before.rack[2]]
  expect cellar.barrels[1].room() == 0 and cellar.barrels[1].drops_of(1) == 5000
  expect cellar.rack == before.rack[..2] and cellar.barrels[0] == before.barrels[0]
}

test "a bottle that's one drop too much for a barrel is refused" {
  var cellar = two_barrels()
  _ = cellar.press(0, 1, 5000)
  _ = cellar.press(1, 2, 295_001)
  _ = cellar.press(1, 3, 300_000)
  _ = cellar.fill_bottles(0, 1, 3)
  expect cellar.pour_back(1, [1], 3) fails :barrel_too_full
}

test "poured bottles mix their flavor in just as a top-up does" (count: u8, seasons: u8) {
  var cellar = Cellar()
  for index, made_of in [Wood.juniper, Wood.oak] {
    cellar.add_barrel(made_of)
    _ = cellar.press(index, index, 300_000)
  }

  for season in 0..Int(seasons) % 40 { cellar.mature(season) }
  var topped_up = copy cellar
  bottles = Int(count) % 40 + 1
  topped_up.top_up(0, 1, bottles * bottle_size)
  _ = cellar.fill_bottles(0, bottles, 40)
  _ = cellar.pour_back(1, cellar.rack.map(racked => racked.number), 40)
  expect cellar.barrels == topped_up.barrels
}
