// Why rounding doesn't build up over a batch of bottles. Each harvest's exact share of a bottle
// starts between two whole numbers of drops, and the barrel as a whole never strays a full drop
// outside those.
part of cellar

spec fn is_split(whole: Blend, drawn: Blend, left: Blend) -> Bool {
  left.volume == whole.volume - drawn.volume and every harvest: Harvest {
    left.drops_of(harvest) == whole.drops_of(harvest) - drawn.drops_of(harvest)
  }
}

// Whether `held` drops in `volume` is from `least` to `most` for each bottle, give or take less
// than a drop in all.
spec fn is_on_course(held: Int, volume: Int, least: Int, most: Int) -> Bool {
  least * volume - bottle_size < held * bottle_size < most * volume + bottle_size
}

spec fn share_rounded_down(whole: Blend, harvest: Harvest) -> Int {
  whole.drops_of(harvest) * bottle_size / max(whole.volume, 1)
}

spec fn share_rounded_up(whole: Blend, harvest: Harvest) -> Int {
  (whole.drops_of(harvest) * bottle_size + whole.volume - 1) / max(whole.volume, 1)
}

spec fn has_not_drifted(start: Blend, now: Blend) -> Bool {
  every harvest: Harvest {
    is_on_course(
      now.drops_of(harvest),
      now.volume,
      share_rounded_down(start, harvest),
      share_rounded_up(start, harvest),
    )
  }
}

proof fn one_more_bottle(start: Blend, before: Blend, drawn: Blend, left: Blend) {
  require start.volume > 0, drawn.volume == bottle_size
  require has_not_drifted(start, before)
  require is_split(before, drawn, left), blend.is_share_of(drawn, before, 1)
  claim has_not_drifted(start, left)
  claim blend.is_share_of(drawn, start, 2)

  prove every harvest: Harvest {
    is_on_course(
      left.drops_of(harvest),
      left.volume,
      share_rounded_down(start, harvest),
      share_rounded_up(start, harvest),
    )
      and (drawn.drops_of(harvest) * start.volume - start.drops_of(harvest) * bottle_size).abs()
        < 2 * start.volume
  } by {
    stays_on_course(
      before.drops_of(harvest),
      before.volume,
      drawn.drops_of(harvest),
      share_rounded_down(start, harvest),
      share_rounded_up(start, harvest),
    )
  }
}

proof fn stays_on_course(held: Int, volume: Int, drawn: Int, least: Int, most: Int) {
  require volume >= bottle_size, is_on_course(held, volume, least, most)
  require (drawn * volume - held * bottle_size).abs() < volume
  claim least - 1 <= drawn <= most + 1
  claim is_on_course(held - drawn, volume - bottle_size, least, most)
}
