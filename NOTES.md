# Notes

## Open questions about the spec
- **Is fruit that nobody picks part of a harvest?** I took it not to be. A harvest is what the
  player presses, and it goes straight into a barrel, so there's no fourth place for it to be.
- **Does vinegar age in the bottle?** I took it not to. Age runs from the harvest to the bottling,
  or waiting would be enough to meet any minimum age.
- **Which barrel is "the oldest", when each holds a mixture?** I took the one with the greatest
  average age, by volume. The game ranks a standing order's barrels each time that it runs.
- **Does the preserver need powers in the game?** I took "runs this game" to mean that she runs the
  server. She sets the length of a season, and the game makes up the shop's orders.

## Rules that must always hold
1. Every drop of each harvest is in a barrel, in a bottle or evaporated.
2. An order for a minimum age is refused if any part of the blend is younger, even one drop.
3. Checking in more often never changes how my barrels mature.
4. What's drawn from a barrel is a fair share of every year in it, and a bottle's label never
   changes afterward.
5. A standing order only partly draws a barrel, and only tops one up from a younger one.
6. No bottle is sold twice, and no shop order pays twice.
7. Nobody else can see or change my loft.
