# Reviews

## 2027-01-08, of 1dd9ce2
**I found no bug.**

### What I tried
All of this ran on the built server, except the clock, which I moved in a scene.

- **Drawn games.** Six players made about 3,300 moves over 420 seasons, with absences and 27 stops
  or kills. Barrels, labels, harvests, coins, the shop's picks and each refusal matched a separate
  model to the drop, with standing orders, hands and pouring all in play.
- **Odd input.** Misspelled, repeated and null fields, numbers from -1 to past 2^64, lists at and
  over their limits, the ends of each paged list, and odd names.
- **Strangers, repeats and races.** Another player's bottles and idempotency key, a key reused for
  another move, six callers pouring or selling one bottle, and joining under a deleted name.
- **The heaviest lofts.** Coming back after a hand had sold 47,595 bottles, five pages at once, a
  kill and a `DELETE /me` in the middle of catching up, and deleting such a game. The slowest reply
  took 9 s, and a light player's took under half a second meanwhile.
- **The data.** A second server on the same folder, and a journal cut short. Both refuse to start,
  and say why.

### For the owner to decide
These all follow NOTES.md or README.md, but could hurt a player.

1. **Most spare bottles can't be poured.** Bottle two in the last minute of a season, and pour them
   two minutes later: 409 `bottled_earlier`. So does any bottle that a standing order filled before
   the current season. The ticket allows any bottle on the rack. This is NOTES.md's open question.
2. **One player can fill the disk that everyone shares.** A new player bottled 100 and poured them
   back, over and over. In 20 seconds that stored 198,100 labels, and the data grew by 80 MB. In the
   heaviest loft, one round of 120 adds about 3 MB. It's free, and the labels stay until that player
   leaves. The rule that a player's share has no further limit dates from before pouring, when the
   crop bounded the labels.
3. **A wrong clock does lasting harm,** as README.md warns and the owner has already accepted. With
   the clock a year ahead, even a refused pouring left the loft dry in year 311 once the clock was
   put right. With it set back an hour, bottle 1 changed from barrel 2's to barrel 1's.

The other named gap that I tried does no harm: a repeat of a bottling whose reply was over 1 MiB got
409 `already_done`, and bottled nothing more.

### What's called proved
In a scratch copy I made three slips at once, and `stet prove` still passed. The committed program
has none of them, but README.md shouldn't suggest that proofs rule them out.

- The hand adds 5 coins from nowhere on each trip to market.
- The hand fills shop orders although `fill_orders` is false.
- The label of a sold or poured bottle is stored under another number.

## 2027-01-08, of 8bf3459
A second review of the same code, which looks where the one above didn't. **I found no bug.**

### What I tried
This ran on the built server, except the full disk and the expiries, which were scenes. I loaded the
large lofts with a scratch copy of the script in slow/.

- **Saved games.** I played on builds of 01c4c5c, c25ac80 and 7d1f947, killed each, and opened its
  data with today's. Every page matched the old build's for eight more seasons, an old idempotency
  key still repeated, and pouring worked. The old builds then refuse that data, and say why.
- **The records.** Four players, one following README.md's first visit, played 180 seasons. Their
  3,002 records alone add up to their coins, their racks and the total in their barrels.
- **The turn of a season, on four cores.** Six players looked, bottled, poured and hung up in the
  middle of moves, around each of 100 turns. No label or record changed once it had been shown.
- **Signing in.** Idempotency keys on joining, logging in, logging out and leaving, odd keys, bodies
  and passwords, and both sides of a key's day and a token's 30. A stranger's 40 wrong guesses didn't
  hold up the owner at another address.
- **The disk.** A full disk refuses moves with 507 and loses nothing. With each data file removed,
  cut short or corrupted in turn, the server refused to start, answered 500 `damaged` for the labels
  that were hit, or gave the right answers. With the folder moved while in use, moves get 503. A
  linked folder works, and a bad `SEASON_SECONDS` is refused.
- **Other large lofts.** Ten years of hourly top-ups, one-second seasons in the heaviest loft, and a
  large move just short of a saved stage. The slowest reply took 7.5 s.

### For the owner to decide
1. **Many large lofts that come back at once all time out.** A hundred players each had twelve
   barrels that were topped up hourly for a month, and a hand who'd worked for a week. They all moved
   at the same moment, and after 30 s every one got 500 or 504 `unsure`. A light player waited up to
   11.5 s meanwhile. Eight of the heaviest lofts are enough for the 500s. Those eight retried under
   the same keys, and each move was made just once. README.md doesn't mention this answer, and
   NOTES.md puts no limit on a player's share of the server.
2. **A token can end before its 30 days.** The server library keeps 20 sessions for each player, so
   after 20 more logins an unused token got 401. A script that logs in on every run would sign its
   player out elsewhere. Logging in again works, and nothing is lost. NOTES.md gives only the 30 days.

The three points in the review above are still open.
