# Notes

## Rules that must always hold
1. Every drop of each harvest is in a barrel, in a bottle or evaporated.
2. An order for a minimum age is refused if any part of the blend is younger, even one drop.
3. Checking in more often never changes how my barrels mature, or what my hand does.
4. What's drawn from a barrel is a fair share of every year in it, and a bottle's label never
   changes afterward.
5. A standing order only partly draws a barrel, and never tops one up from an older one.
6. A bottle that's been sold or poured is never sold or poured again, and no shop order pays twice.
7. Nobody else can see or change my loft.
8. My game is deleted only when I ask to leave and give my own password.
9. A refused attempt to leave, a refused pouring and a move that gets `busy` change nothing in my
   game. My barrels mature just as if I hadn't tried.
10. My hand is bound by every rule that binds me. He never sells a bottle that I told him to keep,
    presses only the fruits and barrels that I named, and does nothing outside his term.
11. Pouring changes no other barrel, no other bottle and none of my coins.
12. A bottle from an earlier season can't be poured, so time in glass never passes for age.
13. I never pour more than 400 bottles in one season, and that limit never refuses a pouring that
    stays within it.

## Other rules
These are the ones that neither SPEC.md nor README.md gives.

### Seasons and barrels
- A game's seasons turn from the moment of joining, even while the server is down. Ages count whole
  seasons, however late in one the fruit was pressed.
- If the clock is set back, a loft goes back no further than it was last saved. Looking saves
  nothing. A move saves it, and so does a refused one after more than 64 seasons, or fewer while a
  hand is working.
- Each season has one fruit, and a crop of 20 to 45 liters that can be pressed only in that season.
  Fruit that nobody presses is no part of a harvest.
- Every player gets the same crops and shop orders on the same game dates.
- A drop is 0.05 ml. Volumes are shown exactly, and averages, percentages and flavors are rounded
  down.
- A loft holds 12 barrels. The nth barrel that's bought costs 200 × n² coins.
- Each season a barrel loses 5 ml, and 0.1% to 1% more by its wood and the heat. One that's never
  refilled is dry within 300 years. A season that begins with them all dry records no evaporation.
- At the turn of a season, barrels mature first, and then standing orders run in the order that they
  were left. Then the hand presses, fills shop orders and goes to market, in that order.

### Standing orders
- A standing order first runs `every_seasons` after it's left. That's 1 to 400, for 1 to 80 bottles.
- A barrel can be in one standing order.
- A run ranks its barrels once, at the start, by their average age by volume, and rule 5 goes by
  that. It skips the empty ones, and takes those of equal age as they were listed. If its own
  rounding then tips two barrels of nearly equal age, the top-up goes ahead.
- A run that's short of vinegar or rack space bottles what it can, says so in the records, and still
  tops up. One whose barrels are all empty records nothing.

### Bottling, pouring and selling
- My own bottling is all or nothing, and may empty a barrel.
- I may also pour bottles that a standing order filled, and those that my hand is to keep.
- Neither a refused pouring nor a repeat under an `Idempotency-Key` counts toward the season's
  limit. The count survives a restart, and a game that was saved without one opens with none counted.
- The books count what's poured as in barrels again, and flavors mix by volume, as in one top-up.
  A pouring makes one record, with the bottle numbers rising. Those numbers are never used again.
- The shop posts one order each season, for 2 to 6 bottles, which is open for 24 seasons. It's
  filled all at once, and each bottle has to meet it. Sharpness is judged as the label shows it.
- A customer tips 1% for each point of their favorite flavor. The market pays 2 coins for a bottle,
  or nothing if it averages under a year.

### The hand
- A new hand's totals start from nothing. Neither hiring nor dismissing one makes a record.
- A hiring is refused for a barrel that I don't have, a bottle that isn't on my rack, or either one
  listed twice. A fruit may be listed twice.
- He's shown until he's dismissed or replaced, with his instructions as I gave them, even after I've
  sold or poured a bottle that he was to keep.
- He works even if every barrel is dry. He records each pressing and sale, with bottle numbers
  rising, and then the end of his term.
- He presses only the new season's fruit, and what he leaves of the crop is mine to press.
- He tries every open shop order, the earliest first, including the new season's. He picks as
  `suitable_bottles` does, from those that I don't keep, and skips an order that he can't fill whole.
  His tenth includes the tips, and is rounded down.
- The bottles that I keep count toward `rack_limit`, and if they're over it he sells all the others.
  The lowest `youngest_years` goes first, and of equals the highest number. I get the whole price.

### Accounts and requests
- Leaving with a wrong, empty or missing password gets 403 `bad_password`. After ten wrong guesses
  in quick succession it gets 429 `too_many` for a while, even with the right password. That says
  "Too many wrong passwords. Wait a while, and try again.", as does a login that's refused for them.
- An `Idempotency-Key` lasts a day, and a repeat of a move whose reply was over 1 MiB gets 409
  `already_done`.
- A player may have eight requests open at once, and the next gets 429. Their looks and moves wait
  for any move of theirs that's being saved, and get 429 `busy` after 20 seconds of that.
- Any move that the server can't begin within 25 seconds gets 429 `busy` too, whether it was playing
  out its own absence or waiting behind others'. A repeat under an `Idempotency-Key` still gets its
  first answer, unless it has waited out those 20 seconds or the request's whole 30.
