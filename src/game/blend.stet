// A quantity of vinegar, counted drop by drop for each harvest in it.
import server/store
import ./calendar { Season }

// Whole drops, of 0.05 ml each, are the only measure, so nothing is lost to rounding.
pub type Drops = Size

pub const drops_per_liter = 20_000

// Each season has one harvest, so a harvest is known by its season.
pub type Harvest = Season

pub type Blend { pub readonly parts: Map<Harvest, Drops> = Map(), pub readonly volume: Drops = 0 }
  claim @volume == @parts.values().sum()
  claim every _, drops in @parts { drops > 0 }

pub Blend is store.Row
pub Blend is Equal

pub fn Blend.empty() -> Blend { Blend {} }

pub fn Blend.of(harvest: Harvest, drops: Drops) -> Blend {
  claim result.volume == drops
  claim every other: Harvest {
    result.drops_of(other) == if other == harvest { drops } else { 0 }
  }

  var blend = Blend {}
  blend.add(harvest, drops)
  blend
}

pub fn Blend.drops_of(self, harvest: Harvest) -> Drops { @parts.get(harvest) else 0 }

// The latest harvest of which there's so much as a drop.
pub fn Blend.youngest(self) -> Harvest? {
  claim (result is none) == @parts.is_empty()
  claim if result is some(latest) {
    @parts.has(latest) and every harvest, _ in @parts { harvest <= latest }
  }

  if @parts.is_empty() { return none }
  var latest: Harvest = 0
  for harvest, _ in @parts {
    invariant @parts.has(latest) or (latest == 0 and every other, _ in @parts { _rest.has(other) })

    latest = max(latest, harvest)
  }

  latest
}

// Adds up what `per_drop` gives for each drop's harvest.
pub fn Blend.total(self, per_drop: fn(Harvest) -> Int) -> Int {
  var sum = 0
  for harvest, drops in @parts { sum += drops * per_drop(harvest) }
  sum
}

// The average of `per_drop` by volume, rounded down.
pub fn Blend.average(self, per_drop: fn(Harvest) -> Int) -> Int {
  require @volume > 0

  @total(per_drop) / @volume
}

fn Blend.add(edit self, harvest: Harvest, drops: Drops) {
  claim @volume == old @volume + drops
  claim every other: Harvest {
    @drops_of(other) == (old self).drops_of(other) + if other == harvest { drops } else { 0 }
  }

  if drops == 0 { return }
  @parts.get_or_insert(harvest, 0) += drops
  @volume += drops
}

pub fn Blend.mix_in(edit self, other: Blend) {
  claim @volume == old @volume + other.volume
  claim every harvest: Harvest {
    @drops_of(harvest) == (old self).drops_of(harvest) + other.drops_of(harvest)
  }

  for harvest, drops in other.parts {
    invariant @volume + _rest.entry_list().sum(part => part.value) == old @volume + other.volume

    @add(harvest, drops)
  }
}

// Whether `part` has each harvest to less than `slack` drops from its exact share of `whole`.
pub spec fn is_share_of(part: Blend, whole: Blend, slack: Int) -> Bool {
  whole.volume == 0 or every harvest: Harvest {
    (part.drops_of(harvest) * whole.volume - whole.drops_of(harvest) * part.volume).abs()
      < slack * whole.volume
  }
}

// Each harvest is less than a drop from its exact share. Rounding never hides the youngest, which
// would let a bottle pass for older than the barrel that it came from.
pub spec fn is_fair_draw(part: Blend, whole: Blend) -> Bool {
  is_share_of(part, whole, 1)
    and (part.volume == 0 or whole.youngest() is not some(latest) or part.drops_of(latest) > 0)
}

// Takes out `drops`, with each harvest in proportion.
pub fn Blend.draw(edit self, drops: Drops) -> Blend {
  require drops <= @volume
  claim result.volume == drops and @volume == old @volume - drops

  // No drop of any harvest is made or lost.
  claim every harvest: Harvest {
    @drops_of(harvest) + result.drops_of(harvest) == (old self).drops_of(harvest)
  }

  claim is_fair_draw(result, old self)

  youngest = @youngest() else return Blend {}

  // The youngest goes first, with the largest carry there can be, so its share is rounded up.
  var split = Split { carry: @volume - 1 }
  split.share_out(youngest, @drops_of(youngest), drops, @volume)
  for harvest, held in @parts {
    invariant 0 <= split.carry < @volume
    invariant split.volume() + _rest.entry_list().sum(part => part.value)
      == @volume + if _rest.has(youngest) { @drops_of(youngest) } else { 0 }
    invariant split.drawn.volume * @volume + split.carry == drops * split.volume() + @volume - 1
    invariant drops == 0 or split.drawn.drops_of(youngest) > 0
    invariant every other: Harvest {
      split.kept.drops_of(other) + split.drawn.drops_of(other)
        == if _rest.has(other) and other != youngest { 0 } else { @drops_of(other) }
    }

    invariant every other, had in @parts {
      (_rest.has(other) and other != youngest)
        or (split.drawn.drops_of(other) * @volume - had * drops).abs() < @volume
    }

    if harvest != youngest { split.share_out(harvest, held, drops, @volume) }
  }

  self = take split.kept
  take split.drawn
}

// A draw that's under way. Each share's remainder is carried into the next, so the shares add up
// exactly.
type Split { drawn: Blend = Blend {}, kept: Blend = Blend {}, carry: Int }

spec fn Split.volume(self) -> Int { @drawn.volume + @kept.volume }

fn Split.share_out(edit self, harvest: Harvest, held: Drops, wanted: Drops, whole: Drops) {
  due = held * wanted + @carry
  @carry = due % whole
  @drawn.add(harvest, due / whole)
  @kept.add(harvest, held - due / whole)
}
