# The Vinegar Loft

The Vinegar Loft is an idle blending game, served as a JSON API. It's run by a preserver, a woman
who makes fruit vinegars at a farmhouse, for customers who are curious about how they're made. In
the game she hands her loft over to you and leaves some advice, but she has no powers in it.

You press each season's fruit into barrels, and leave standing orders to bottle from the oldest
barrel and refill it from the next. So every bottle holds a mixture of years, which its label
traces. While you're away, seasons pass, vinegar evaporates and each wood adds its flavor. You come
back to the cellar records, and to shop orders for a certain sharpness, fruit or minimum age. The
coins that you earn buy more barrels.

## Running it

Build the server and start it, from the top of the project:

    stet build
    tmp/main

It takes these settings from the environment.

| Setting | Default | What it sets |
|-|-|-|
| `HOST`, `PORT` | 127.0.0.1, 8080 | Where it listens |
| `HOSTS` | | The host names that it answers to, once it's deployed |
| `DATA` | data | The folder for its data |
| `SEASON_SECONDS` | 3600 | The length of a season, for players who join from then on |

**Keep the machine's clock right,** and check it before you start the server, because the game trusts
it. A clock that's set ahead can age lofts for good, even if you put it right afterward. One that's
set back can change bottles and records that a player has only looked at.

The server is meant for one farmhouse's customers, so it gives a player no quota of disk or of CPU
time. It keeps their records and labels until they delete their account.

## A first visit

Leave the server running, and open another terminal. These lines join the game, keep the token that
comes back, and define a `loft` command that sends it. To come back later, use `/login` in place of
`/join`.

    TOKEN=$(curl -s 127.0.0.1:8080/join --json '{"name": "ann", "password": "a long password"}' |
      sed 's/.*"token":"\([^"]*\)".*/\1/')
    loft() { curl -s -w '\n' -H "Authorization: Bearer $TOKEN" "127.0.0.1:8080$@"; }

It's the spring of year 7, and you've inherited three aged barrels and an empty one. A barrel holds
30 liters and a bottle 250 ml, and your rack has room for 200 bottles. The cheesemaker, whose order
is number 21, wants two bottles like barrel 1:

    loft /loft
    loft /barrels/1/bottle --json '{"bottles": 2}'
    loft /shop
    loft /shop/21/fill --json '{"bottles": [1, 2]}'

Now press this season's fruit, leave a standing order, and hire a cellar hand to press and sell for
you. A season is an hour, so his 168 seasons are a week. Read the records now, and again tomorrow:

    loft /barrels/4/fill --json '{}'
    loft /standing-orders --json '{"barrels": [1, 2, 3, 4], "bottles": 8, "every_seasons": 4}'
    loft /hand --json '{"seasons": 168, "fill_orders": true, "rack_limit": 150,
      "press": [{"barrel": 4, "fruits": ["strawberry", "cherry", "apple", "quince"]}]}'
    loft /records

Young vinegar moves one barrel along each time that a standing order runs. So a long row of barrels
that's seldom drawn makes old bottles, and a short, busy one makes many young ones.

**One fresh pressing makes a whole barrel too young for an age order,** since those go by the
youngest drop. So give the hand only your youngest barrel to press into.

To check in is to visit your loft, whether you only look or make a move. It never changes how your
barrels mature, so come as often or as seldom as you like.

## Routes

| Route | Body | What it does |
|-|-|-|
| `GET /` | | Shows anyone the preserver's advice, fruits and woods |
| `POST /join`, `POST /login` | `name`, `password` | Returns a `token` |
| `POST /logout` | | Ends that token |
| `DELETE /me` | `password` | Deletes your account and your game for good. It always takes your password |
| `GET /loft` | | Shows the date, the crop, and your coins, barrels, standing orders and hand |
| `POST /barrels` | `wood` | Buys a barrel of `oak`, `chestnut`, `acacia` or `juniper` |
| `POST /barrels/:number/fill` | `liters`, or `{}` for all that fits | Presses this season's fruit |
| `POST /barrels/:number/bottle` | `bottles`, a count | Fills bottles from the barrel |
| `POST /barrels/:number/pour` | `bottles`, a list of numbers | Pours this season's bottles into the barrel |
| `POST /standing-orders` | `barrels`, `bottles`, `every_seasons` | Leaves a standing order |
| `DELETE /standing-orders/:number` | | Cancels one |
| `GET /bottles` | | Lists the bottles on your rack |
| `GET /bottles/:number` | | Shows every harvest in a bottle, even after it's sold or poured |
| `GET /shop` | | Lists the open orders, each with your best bottles for it |
| `POST /shop/:number/fill` | `bottles`, a list of numbers | Fills an order |
| `POST /market` | `bottles`, a list of numbers | Sells any bottles cheaply |
| `POST /hand` | `seasons`, and more below | Hires a cellar hand |
| `DELETE /hand` | | Dismisses him |
| `GET /records` | | Lists the cellar records |
| `GET /harvests` | | Shows where every drop of each harvest is |
| `GET /healthz` | | Tells anyone whether the server is up |

Bottles, records and harvests are listed newest first, in pages. Pass a `limit` from 1 to 200, and
pass a page's `next` as `before` to get the one after it.

A refusal has a code and a sentence, as in `{"error": "too_young", "message": "…"}`. Any move gets
401 without a good token, 404 `not_found` if a barrel's `:number` isn't a number from 1 up, and 429
if too many of your requests are waiting.

## Tokens

**A token lasts up to 30 days, and you have at most 20.** Joining and each login give you a new one.
If you already have 20, the least recently used one ends to make room, and gets 401 from then on.
One that you've never used counts from when you got it. Nothing in your game is lost, so just log in
again.

## Pouring

Pouring takes back spare bottles, or mixes two barrels. It's free, any barrel with room can take the
bottles, and the answer shows that barrel.

**Pour a bottle in the season that it was filled.** Vinegar doesn't age in glass, so an older bottle
would come out of the barrel looking older than it is.

**You may pour at most 400 bottles in one season,** counting all of your barrels together. The count
starts again when the season turns.

A pouring is all or nothing, and the first of these that applies refuses it.

| Refusal | Why |
|-|-|
| 400 `bad_request` | `bottles` isn't a list of 1 to 200 bottle numbers |
| 404 `no_such_barrel` | You don't have that barrel |
| 400 `listed_twice` | A number is listed twice |
| 409 `not_on_rack` | A bottle isn't on your rack, as when it's been sold or poured |
| 409 `barrel_too_full` | The barrel would go over 30 liters |
| 409 `bottled_earlier` | A bottle was filled in an earlier season |
| 409 `poured_enough` | It would take you past 400 bottles this season |

## The cellar hand

The hand works at each turn of the season, after your standing orders. Hiring him is free, and he
replaces any earlier hand. Of his instructions, only `seasons` is required.

| Instruction | What it means |
|-|-|
| `seasons` | His term is this many turns, from 1 to 400, starting with the next |
| `press` | This lists each `barrel` and its `fruits`. He presses all that fits, in the order listed, until the crop is gone |
| `fill_orders` | If this is true, he fills the shop's orders from your rack, and keeps a tenth of their pay |
| `rack_limit` | This is from 0 to 200. He sells the youngest bottles over that many at the market |
| `keep` | He never sells the bottles on your rack that have these numbers. List them again if you rehire |

`GET /loft` shows him with those instructions, the date that he `works_through`, and whether he's
still `working`. It also has his totals since you hired him: `pressed_ml`, `orders_filled`,
`bottles_sold` and your share as `earned`.

## Trying a move again

Send an `Idempotency-Key` header, with a new value for each move, to make it safe to retry.

A move first plays out the seasons that you were away. If many players come back at once, that can
take longer than a request has.

| Answer | What happened | What to do |
|-|-|-|
| 429 `busy` | Your loft is still catching up, or your last move is still being saved. This request's move certainly wasn't made | Send it again. The seasons that were played out stay saved, so trying again gets through |
| 500, 503 or 504 `unsure` | The server can't tell whether the move was made, as when its disk fails or it's stopped in the middle of saving | Send it again under the same `Idempotency-Key`, and it's made just once. If you sent no key, check your loft and records first |

Keep the same key through every try, since a `busy` says nothing of an earlier try that was `unsure`
or had no answer. A refusal's `x-partly-done` header only means that some seasons were saved.

## What's proved

`stet prove` proves everything in this section, for every call that returns. The proofs assume that
the store and sign-in work as their authors say, and that the machine's clock is right.

### Of every change that the server saves

These rules are in src/state.stet and src/saved_lofts.stet.

- Every drop of each harvest is in a barrel, on the rack, sold or evaporated, from the start of a
  game onward.
- A bottle on the rack never changes, and never comes back once it has left.
- The stored labels grow by exactly what's sold or poured back, harvest by harvest. A label that's
  stored under a saved bottle's number reads as it did on the rack.
- No loft is moved ahead of the clock, and no bottle is dated later than its loft's season. Fruit is
  dated that season, or an earlier one in which the hand was told to press.
- A long absence is saved in stages. One that stops short of the present doesn't change the standing
  orders, pour a bottle, or hire or dismiss a hand. Nor does it press fruit, sell bottles or change
  the coins, unless the hand had a turn in it.
- A shop order that has been filled or has lapsed stays closed.
- Nothing evaporates unless a season has turned.
- A season's count of poured bottles starts at none, rises by just what's poured back in that
  season, and never goes past 400.
- Players change only their own games. A stored record or label stays as it was written for as long
  as its player has a loft.

They all allow a player's whole game to be deleted, as it is when they leave. They don't cover data
that another program saved, such as the sample lofts that the script in slow/ loads with
`skip_proof`. The server can't call that.

### Of privacy and leaving

These claims are in src/main.stet and src/access.stet.

- A stored loft, record or label can only be read for its owner.
- Only `DELETE /me` removes an account.

### Of the game's own functions

These claims are in src/game/, apart from a few in src/main.stet on which code may press, sell or
pour. They're about the game as plain values, and not about the requests and replies around it.

**Seasons and barrels**
- Bringing a loft up to date partway through an absence leaves its barrels, bottles, coins, hand and
  records exactly as they'd have been.
- No move evaporates a drop. The only moves that change the barrels are pressing, bottling, pouring
  and buying one.
- A pressing that's accepted puts the amount that was asked for into its barrel, and never takes a
  harvest past its crop.
- Each bottle, top-up and season's evaporation takes every harvest to within a drop of its share of
  the barrel at that moment, and always some of the youngest. Every bottle of a batch is within two
  drops of its share of the barrel as it was before the batch.
- A bottle is dated the season that it's filled in.

**Standing orders**
- A standing order bottles only from the oldest of its barrels, and never tops one up from an older
  one, going by their average ages at the start of the run.
- It leaves each barrel at least 10 liters, or all that it had if that was less. It fills all the
  bottles that were ordered, as far as that and the rack allow.

**Selling**
- No bottle leaves the rack for a shop order if any part of it is under the minimum age, and a
  bottle is only called too young if some part is.
- An open order takes an offer exactly if it's the right number of different bottles from the rack,
  each of the age, fruit and sharpness that's asked for. It takes just those bottles, and just that
  order closes. It pays at least the listed price, less a tenth if the hand fills it.
- The market takes any bottles that are on the rack. None of the player's own moves earns coins but
  a sale.

**Pouring**
- A pouring is accepted exactly if the barrel is there and has the room, the bottles are all
  different, on the rack and filled this season, and they keep the season's count within 400. So
  pouring never makes vinegar older.
- The barrel gains just what the poured bottles held, harvest by harvest. They leave the rack, and
  can never be sold or poured again. No other barrel or bottle changes, nor do the coins.
- A refused pouring changes nothing.

**The hand**
- However long a player is away, each bottle on the rack that the hand was told to keep stays there,
  unchanged. He presses a fruit only into a barrel that it was named for, and does nothing outside
  his term.
- He never bottles, and neither he nor a standing order ever pours a bottle back. He presses and
  sells by the player's own moves, so the rules above for a pressing or a sale bind him too.
- He never lowers the player's coins.
- A refused hiring changes nothing.

## What's checked as the server runs

The server refuses any save that would delete a loft while its player still has an account. That
rule isn't proved. Each save is also checked against the two proved rules that players change only
their own games, and that stored records and labels stay as they were written.

## What's only tested

Nothing in this section is proved. `stet test --thorough --scripts` tests it, with examples, with
drawn games that are compared with plain models, and with the real server under simulated faults.

- **Requests and replies.** Tests check that a request reaches the game with the barrel, bottles and
  amount that the player asked for, that the reply shows what happened, and that the game doesn't
  panic. They also cover the JSON, the wording of refusals and what the records say.
- **Saving.** Tests check that saving and loading a loft changes nothing, that the seasons which a
  page shows are the ones that get saved later, and that every sold or poured bottle can be found
  under its own number.
- **Crashes, retries and races.** Tests simulate these. They also check that a move which gets
  `busy` hasn't been made, and that trying again gets through.
- **Accounts.** Tests cover tokens. They check that leaving takes the player's own password, that a
  refused attempt changes nothing, and that no count or refusal gives away what another player has
  done.
- **Barrels.** Tests cover when a pressing is accepted, how much "all that fits" is, how much
  evaporates, how flavor grows and mixes, and which reason a refused pouring gives.
- **Standing orders.** Tests cover when one runs, how it breaks a tie, and that it refills each
  barrel from the next.
- **The shop.** Tests cover which fruit a harvest is, how sharp a blend is, when an order lapses,
  and the prices and tips.
- **The hand.** Tests check that he adds no more coins than his sales earned, sells only when he's
  told to, does all that he's told, and picks the right bottles and orders. They also cover his
  exact fee and totals.

`slow/heaviest_loft.sh` tests the server at its largest. It checks that a player can come back to
twelve barrels that were topped up every hour for a year and then left, with or without a hand on
his longest term, and that a whole barrel of such a loft can be poured. It also brings twelve such
players back at once, who may get `busy` but all have to get through. `stet test` doesn't run it, so
run it after changing what a season does or how a loft is saved.
