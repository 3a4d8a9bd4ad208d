# Reviews

## 2027-01-08, of 1dd9ce2
**I found no bug.**

### What I tried
All of this ran on the built server, except the clock, which I moved in a scene.

- **Drawn games.** Six players made about 3,300 moves over 420 seasons, with absences and 27 stops
  or kills. Barrels, labels, harvests, coins, the shop's picks and each refusal matched a separate
  model to the drop, with standing orders, hands and pouring all in play.
- **Odd input.** Misspelled, repeated and null fields, numbers from -1 to past 2^64, lists at and
  over their limits, the ends of each paged list, and odd names.
- **Strangers, repeats and races.** Another player's bottles and idempotency key, a key reused for
  another move, six callers pouring or selling one bottle, and joining under a deleted name.
- **The heaviest lofts.** Coming back after a hand had sold 47,595 bottles, five pages at once, a
  kill and a `DELETE /me` in the middle of catching up, and deleting such a game. The slowest reply
  took 9 s, and a light player's took under half a second meanwhile.
- **The data.** A second server on the same folder, and a journal cut short. Both refuse to start,
  and say why.

### For the owner to decide
These all follow NOTES.md or README.md, but could hurt a player.

1. **Most spare bottles can't be poured.** Bottle two in the last minute of a season, and pour them
   two minutes later: 409 `bottled_earlier`. So does any bottle that a standing order filled before
   the current season. The ticket allows any bottle on the rack. This is NOTES.md's open question.
2. **One player can fill the disk that everyone shares.** A new player bottled 100 and poured them
   back, over and over. In 20 seconds that stored 198,100 labels, and the data grew by 80 MB. In the
   heaviest loft, one round of 120 adds about 3 MB. It's free, and the labels stay until that player
   leaves. The rule that a player's share has no further limit dates from before pouring, when the
   crop bounded the labels.
3. **A wrong clock does lasting harm,** as README.md warns and the owner has already accepted. With
   the clock a year ahead, even a refused pouring left the loft dry in year 311 once the clock was
   put right. With it set back an hour, bottle 1 changed from barrel 2's to barrel 1's.

The other named gap that I tried does no harm: a repeat of a bottling whose reply was over 1 MiB got
409 `already_done`, and bottled nothing more.

### What's called proved
In a scratch copy I made three slips at once, and `stet prove` still passed. The committed program
has none of them, but README.md shouldn't suggest that proofs rule them out.

- The hand adds 5 coins from nowhere on each trip to market.
- The hand fills shop orders although `fill_orders` is false.
- The label of a sold or poured bottle is stored under another number.
