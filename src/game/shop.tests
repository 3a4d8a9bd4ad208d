import ./blend { Blend, Drops, Harvest }

fn bottle_of(parts: [(Harvest, Drops)], bottled: Season) -> Bottle {
  var mixture = Blend.empty()
  for (harvest, drops) in parts { mixture.mix_in(Blend.of(harvest, drops)) }
  Bottle {
    number: 1,
    barrel_index: 0,
    bottled,
    vinegar: Vinegar { blend: mixture, flavor: Flavor.plain() },
  }
}

test "one drop that's a season too young is enough for a refusal" {
  five_years = Demand { min_years: 5 }
  expect five_years.refusal(bottle_of([(0, 4999), (80, 1)], 100)) is none
  expect five_years.refusal(bottle_of([(0, 4999), (81, 1)], 100)) == :too_young
  expect five_years.refusal(bottle_of([(81, 1), (0, 4999)], 100)) == :too_young
}

test "a fruit's share counts all of its years, to the drop" {
  mostly_apple = Demand { share: FruitShare { fruit: :apple, min_percent: 60 } }
  expect mostly_apple.refusal(bottle_of([(2, 1000), (6, 2000), (7, 2000)], 8)) is none
  expect mostly_apple.refusal(bottle_of([(2, 999), (6, 2000), (7, 2001)], 8)) == :too_little_fruit
}

test "a range of sharpness includes both of its ends" {
  at_600 = bottle_of([(2, 5000)], 14)
  answers = [549, 550, 600, 601].map(
    low => Demand { sharpness: SharpnessRange { low, high: low + 50 } }.refusal(at_600)
  )
  expect answers == [:too_sharp, none, none, :too_mild]
}

test "a customer tips only for their favorite wood" {
  var offered = bottle_of([(2, 5000)], 40)
  for _ in 0..14 { offered.vinegar.flavor.spend_season_in(:juniper) }
  order = ShopOrder { posted: 0, customer: :baker, bottles: 1, demand: Demand { min_years: 5 } }
  expect order.pays_for(offered) == 50
  expect ShopOrder { ..order, customer: :gamekeeper }.pays_for(offered) == 75
}

test "every order can be met by some vinegar of up to ten years" (posted: Season) {
  demand = order_posted_in(posted).demand
  candidates = List.filled_by(4 * 41, n => bottle_of([(n % 4, 5000)], n % 4 + n / 4))
  expect candidates.any(offered => demand.refusal(offered) is none)
}
