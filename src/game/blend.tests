fn blend_of(parts: [(Harvest, Drops)]) -> Blend {
  var blend = Blend.empty()
  for (harvest, drops) in parts { blend.mix_in(Blend.of(harvest, drops)) }
  blend
}

test "a draw takes each harvest in proportion" {
  var blend = blend_of([(2, 3000), (9, 1000), (6, 2000)])
  expect blend.draw(600) == blend_of([(2, 300), (6, 200), (9, 100)])
  expect blend == blend_of([(2, 2700), (6, 1800), (9, 900)])
}

test "one young drop in a barrel isn't rounded out of a bottle" {
  var blend = blend_of([(2, 300_000), (40, 1), (6, 299_999)])
  expect blend.draw(5000).youngest() == 40
  expect blend.youngest() == 6
}

test "nothing can be drawn, and so can everything" {
  var blend = blend_of([(2, 7), (3, 1)])
  expect blend.draw(0) == Blend.empty()
  expect blend.draw(8) == blend_of([(2, 7), (3, 1)])
  expect blend.draw(0) == Blend.empty() and blend.youngest() is none
}

test "pouring a draw back restores the blend" (parts: List<(u8, u16)>, wanted: u16) {
  before = blend_of(parts.map(((harvest, drops)) => (Harvest(harvest), Drops(drops))))
  var blend = copy before
  drawn = blend.draw(min(Int(wanted), blend.volume))
  blend.mix_in(drawn)
  expect blend == before
}

expect blend_of([(2, 300), (10, 100)]).average(harvest => 12 - harvest) == 8
