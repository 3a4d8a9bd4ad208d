// That a bottle which has been poured can never be sold, or poured again.
part of loft

// However a loft goes on after a pouring, no list with a poured bottle in it is on the rack, as
// it has to be to be sold or poured.
pub proof fn poured_bottle_is_gone_for_good(
  before: Cellar,
  poured: Cellar,
  later: Cellar,
  into: BarrelIndex,
  numbers: [BottleNumber],
  offer: [BottleNumber],
) {
  require before.has_on_rack(numbers), cellar.is_pouring(before, poured, into, numbers)
  require cellar.keeps_its_bottles(before, poured), cellar.keeps_its_bottles(poured, later)
  claim if any number in offer { numbers.has(number) } { not later.has_on_rack(offer) }
}
