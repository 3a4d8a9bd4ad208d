// The loft that every game starts with.
part of loft

const inherited_barrels: List<Wood> = [:oak, :chestnut, :acacia, :oak]

// What the preserver pressed in her six years: the season, the barrel and the liters.
const inherited_pressings: List<(Season, BarrelIndex, Size)> = [
  (2, 0, 20),
  (6, 0, 10),
  (10, 1, 18),
  (13, 1, 12),
  (18, 2, 18),
  (19, 2, 12),
]

// The loft that a new player takes over, which has something to bottle on their first visit.
pub fn Loft.inherited(dates: Calendar) -> Loft {
  claim result.is_fair_start()
  claim result.season == calendar.arrival and identical(result.calendar, dates)

  var loft = Loft { calendar: dates, season: 0, cellar: Cellar(), journal: Journal() }
  for made_of in inherited_barrels { loft.cellar.add_barrel(made_of) }
  for (season, into, liters) in inherited_pressings {
    invariant loft.is_fair_start() and loft.standing_orders.is_empty() and loft.hand is none
    invariant loft.season <= calendar.arrival and identical(loft.calendar, dates)

    loft = loft.in_season(season)
    loft.press(into, liters * drops_per_liter) catch _ { panic("her pressings fit") }
  }

  Loft { ..loft.in_season(calendar.arrival), journal: Journal() }
}
