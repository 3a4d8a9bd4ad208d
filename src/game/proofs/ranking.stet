// Why barrels can be sorted by comparing their average ages without dividing.
part of solera

proof fn ages_can_be_sorted(casks: [Barrel], row: [BarrelIndex]) {
  require every index in row { index < casks.size and casks[index].volume() > 0 }
  claim is_strict_weak_order(
    row,
    (first, second) => is_older_on_average(casks[first], casks[second]),
  )
}
