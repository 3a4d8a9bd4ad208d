// Why barrels can be sorted by comparing their average ages without dividing.
part of solera

proof fn ages_can_be_sorted(casks: [Barrel], row: [BarrelIndex]) {
  require every index in row { index < casks.size and casks[index].volume() > 0 }
  claim is_strict_weak_order(
    row,
    (first, second) => is_older_on_average(casks[first], casks[second]),
  )

  prove every a in row {
    every b in row {
      every c in row {
        not is_older_on_average(casks[a], casks[c])
          or is_older_on_average(casks[a], casks[b])
          or is_older_on_average(casks[b], casks[c])
      }
    }
  } by {
    age_falls_on_one_side(casks[a], casks[b], casks[c])
  }
}

proof fn age_falls_on_one_side(older: Barrel, other: Barrel, younger: Barrel) {
  require older.volume() > 0, other.volume() > 0, younger.volume() > 0
  claim if is_older_on_average(older, younger) {
    is_older_on_average(older, other) or is_older_on_average(other, younger)
  }
}
