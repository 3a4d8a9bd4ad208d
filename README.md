# The Vinegar Loft

An idle blending game, served as a JSON API. You press each season's fruit into barrels, and leave
standing orders to bottle from the oldest and refill it from the next. While you're away, seasons
pass, vinegar evaporates and each wood adds its flavor. You come back to the cellar records, and to
shop orders for a certain sharpness, fruit or minimum age.

## Running it

    stet build
    tmp/main

| Setting | Default | |
|-|-|-|
| `HOST`, `PORT` | 127.0.0.1, 8080 | Where it listens |
| `HOSTS` | | The host names that it answers to, once it's deployed |
| `DATA` | data | The folder for its data |
| `SEASON_SECONDS` | 3600 | The length of a season, for players who join from then on |

## A first visit

Join, and use the token that comes back:

    curl 127.0.0.1:8080/join --json '{"name": "ann", "password": "a long password"}'
    loft() { curl -H "Authorization: Bearer $TOKEN" "127.0.0.1:8080$@"; }

You inherit three aged barrels and an empty one. The cheesemaker wants two bottles like barrel 1:

    loft /loft
    loft /barrels/1/bottle --json '{"bottles": 2}'
    loft /shop
    loft /shop/21/fill --json '{"bottles": [1, 2]}'

Press this season's fruit, leave a standing order, and come back tomorrow:

    loft /barrels/4/fill --json '{}'
    loft /standing-orders --json '{"barrels": [1, 2, 3, 4], "bottles": 8, "every_seasons": 4}'
    loft /records

Young vinegar moves one barrel along at each run. So a long row that's seldom drawn makes old
bottles, and a short, busy one makes many young ones.

## Routes

| Route | Body | |
|-|-|-|
| `GET /` | | The preserver's advice, fruits and woods. Anyone may read it |
| `POST /join`, `POST /login` | `name`, `password` | Returns a `token` |
| `POST /logout` | | Ends that token |
| `DELETE /me` | `password` | Deletes your account and your game |
| `GET /loft` | | The date, the crop, and your coins, barrels and standing orders |
| `POST /barrels` | `wood` | Buys a barrel of `oak`, `chestnut`, `acacia` or `juniper` |
| `POST /barrels/:number/fill` | `liters`, or `{}` for all that fits | Presses this season's fruit |
| `POST /barrels/:number/bottle` | `bottles`, a count | Bottles by hand |
| `POST /standing-orders` | `barrels`, `bottles`, `every_seasons` | Leaves a standing order |
| `DELETE /standing-orders/:number` | | Cancels one |
| `GET /bottles` | | The bottles on your rack |
| `GET /bottles/:number` | | Every harvest in a bottle, even after it's sold |
| `GET /shop` | | The open orders, each with your best bottles for it |
| `POST /shop/:number/fill` | `bottles`, a list of numbers | Fills an order |
| `POST /market` | `bottles`, a list of numbers | Sells any bottles cheaply |
| `GET /records` | | The cellar records |
| `GET /harvests` | | Where every drop of each harvest is |
| `GET /healthz` | | Whether the server is up |

Bottles, records and harvests are listed newest first. Pass `limit`, up to 200, and a page's `next`
as `before`. A refusal has a code and a sentence, as in `{"error": "too_young", "message": "…"}`.
Send an `Idempotency-Key` header to make a move safe to retry.

## What's proved

These hold for every call that returns. That the game never panics is only tested.

- Every drop pressed from each harvest is in a barrel, on the rack, booked as sold or evaporated.
  That the sold bottles' stored labels add up to what's booked is only tested.
- No bottle leaves the rack for an order if any part of it is under the minimum age, and a bottle
  is only called too young if some part is. That harvests and bottles get the right dates is only
  tested.
- Bringing a loft up to date partway through an absence leaves its barrels, bottles and records
  exactly as they'd have been. That saving and loading it changes nothing is only tested.
- A draw from a blend takes each harvest to within a drop of its share, and always some of the
  youngest.
- A bottle on the rack never changes, and never comes back once it's been sold.
- A standing order never draws a barrel to under 10 liters.
- Only an open order pays, and paying closes it. That it stays closed as seasons pass is only tested.
- A stored loft, record or label can only be read for its owner, given that sign-in is right.

**Checked on every save:** players change only their own rows, and stored records and labels are
never rewritten.

**Only tested:** the order in which a standing order takes its barrels, and when it runs;
evaporation, flavor, sharpness and fruit shares; prices; the JSON; and crashes, retries and races.
