fn filled(made_of: Wood, liters: Size) -> Barrel {
  var cask = Barrel(made_of)
  cask.mix_in(Vinegar { blend: Blend.of(0, liters * drops_per_liter), flavor: Flavor.plain() })
  cask
}

fn Barrel.points(self) -> List<Int> { Wood.all.map(kind => @vinegar.flavor.points(kind)) }

fn loss(made_of: Wood, season: Season) -> Drops {
  var cask = filled(made_of, 30)
  cask.mature(season).volume
}

test "more evaporates in summer, and through a porous wood" {
  expect [0, 1, 2, 3].map(season => loss(:oak, season)) == [1300, 2500, 1300, 700]
  expect loss(:chestnut, 1) == 4900
}

test "each wood adds its own note, which follows the vinegar and is diluted with it" {
  var first = filled(:juniper, 30), second = filled(:oak, 10)
  for season in 0..14 { _ = first.mature(season) }
  expect first.points() == [0, 0, 0, 51]
  second.mix_in(first.draw(10 * drops_per_liter))
  _ = second.mature(14)
  expect second.points() == [2, 0, 0, 25]
  expect first.points() == [0, 0, 0, 51]
}

test "a forgotten barrel is dry within 300 years, and then starts afresh" {
  var cask = filled(each(Wood.all), 30)
  for season in 0..1200 { _ = cask.mature(season) }
  expect cask.volume() == 0
  cask.mix_in(filled(:oak, 1).vinegar)
  expect cask.points() == [0, 0, 0, 0]
}
