test "vinegar is halfway to its peak after three years" {
  apple = Blend.of(2, 1000)
  expect [2, 14, 38].map(season => sharpness(apple, season)) == [450, 600, 675]
}

test "a blend's sharpness and fruit go by volume" {
  var mixed = Blend.of(2, 3000)    // Apple, at 6.00 by season 14.
  mixed.mix_in(Blend.of(8, 1000))  // Strawberry, at 4.16.
  expect sharpness(mixed, 14) == 554
  expect drops_by_fruit(mixed) == [1000, 0, 3000, 0]
}

test "crops vary from 20 to 45 liters" {
  liters = List.filled_by(500, harvest => crop(harvest) / 20_000)
  expect liters.min() == 20 and liters.max() == 45
}
