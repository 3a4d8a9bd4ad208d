// These tests run the real server on a simulated network, disk and clock.
import tasks
import server/scenarios {
  Reply, TestClient, anonymous, day, kill, move_clock, power_loss, set_disk_fault, start, wait,
}
import ./scenes/helpers {
  all_round_hand, bottle_from, cherry_and_quince, fill_order, hire, latest_records, leave,
  leave_standing_order, log_in, numbers_from, password_of, pour, press, rack_of, record_count,
  records_of_hand, refusal_in, sell_at_market, sign_up, try_bottling, whole_game, with_key,
}

pub fn with_server(settings: [Str] = [], scene: fn()) {
  scenarios.run(main, settings: settings, scene)
}

test "anyone can read about the fruits and the woods" with scenarios {
  with_server(() => {
    page = anonymous().get("/")
    expect page.text_at("fruits.2.fruit") == "apple"
      and page.text_at("fruits.2.ripe_in") == "autumn"
    expect page.text_at("woods.0.adds") == "vanilla"
    expect page.contains("POST /hand") and page.contains("too young for an age order")
    expect page.contains("POST /barrels/:number/pour") and page.contains("before the season turns")
    expect page.contains("at most 400 bottles in one season")
  })
}

test "when requests race for one order or one bottle, only one is paid" with scenarios {
  with_server(() => {
    ann = sign_up("ann")
    bottle_from(ann, 1, 4)
    offers = [
      ("/shop/21/fill", `{"bottles":[1,2]}`),
      ("/shop/21/fill", `{"bottles":[3,4]}`),
      ("/market", `{"bottles":[2,3]}`),
    ]
    replies =
      simulate(only: [], () => tasks.map_index(3, at => ann.post(offers[at].0, offers[at].1)))
    paid = replies.filter(reply => reply.status() != 409)
    expect paid.size == 1
    expect ann.get("/loft").int_at("coins") == paid[0].int_at("earned")
    expect ann.get("/loft").int_at("bottles_on_rack") == 2
  })
}

test "whatever fails, an acknowledged bottle is kept and a retry doesn't draw twice"
    with scenarios {
  with_server(() => {
    ann = sign_up("ann")
    move_clock(70h)  // This is long enough that a stage is saved before the move.
    replies = simulate(
      () => tasks.map_index(3, attempt => try_bottling(with_key(ann, "key-{attempt}"), 1, 1))
    )
    for reply in replies {
      if reply.end is not :status(201) { continue }
      expect ann.get("/bottles/{reply.int_at("bottles.0.number")}").body
        == reply.json_at("bottles.0")
    }

    retries = tasks.map_index(3, attempt => try_bottling(with_key(ann, "key-{attempt}"), 1, 1))
    expect retries.all(reply => reply.status() == 201)
    expect ann.get("/loft").int_at("bottles_on_rack") == 3
  })
}

test "leaving at the same moment as another player still takes one's own password" with scenarios {
  with_server(() => {
    (ann, bob) = (sign_up("ann"), sign_up("bob"))
    bottle_from(ann, 1, 2)
    (hers, his, bottled) = simulate(
      only: [],
      () => tasks.all(
        () => leave(ann, password_of("bob")),
        () => leave(bob, password_of("bob")),
        () => try_bottling(with_key(ann, "key-1"), 1, 1),
      ),
    )

    expect refusal_in(hers) == "403 bad_password"
    expect his.status() == 204 and bottled.status() == 201
    expect ann.get("/loft").int_at("bottles_on_rack") == 3
  })
}

test "a bottle that's seen while a move is being saved keeps its label" with scenarios {
  with_server(() => {
    ann = sign_up("ann")
    _ = leave_standing_order(ann, [1])
    move_clock(1h - 2s)
    set_disk_fault(:slow(5s))
    (_, seen) = tasks.all(
      () => try_bottling(ann, 3, 1),
      () => {
        wait(3s)
        ann.get("/bottles/1")
      },
    )

    expect seen.status() == 200
    expect ann.get("/bottles/1").body == seen.body
  })
}

// Every page that the server has, with `number` in any path that needs one.
fn pages(number: Int) -> List<Text> {
  scenarios.served_routes()
    .filter(((method, _)) => method == "GET")
    .flat_map(((_, pattern)) => scenarios.fill_in_path(pattern, ["{number}"]))
}

test "no page shows a new season that a move from the last one then rewrites" with scenarios {
  // After the longer absence, a stage has to be saved before the move is made.
  (away, to_spare) = each((1h, 2s), (70h, 7s))
  (method, path, body) = each(
    ("POST", "/barrels", `{"wood":"juniper"}`),
    ("POST", "/barrels/4/fill", `{}`),
    ("POST", "/barrels/2/bottle", `{"bottles":1}`),
    ("POST", "/market", `{"bottles":[101]}`),
    ("POST", "/standing-orders", `{"barrels":[2],"bottles":1,"every_seasons":1}`),
    ("DELETE", "/standing-orders/1", ""),
    ("POST", "/hand", `{"seasons":1,"fill_orders":true,"rack_limit":0}`),
  )

  with_server(() => {
    ann = sign_up("ann")
    bottle_from(ann, 3, 101)
    _ = sell_at_market(ann, numbers_from(1, 100))
    _ = leave_standing_order(ann, [1])

    // The move is made before the season turns, and isn't on the disk until after.
    move_clock(away - to_spare)
    paths = pages(ann.get("/bottles").int_at("bottles.0.number") + 1)
    set_disk_fault(:slow(5s))
    (moved, seen) = tasks.all(
      () => ann.call(method, path, body),
      () => {
        wait(to_spare + 1s)
        tasks.map(paths, page => ann.get(page).body)
      },
    )

    expect moved.status() < 300
    for at, page in paths { expect (page, seen[at]) == (page, ann.get(page).body) }
  })
}

test "a move that's stuck holds up only its own player, who's told so" with scenarios {
  with_server(() => {
    (ann, bo) = (sign_up("ann").with_timeout(1m), sign_up("bo"))
    set_disk_fault(:slow(25s))
    (stuck, later) = tasks.all(
      () => try_bottling(with_key(ann, "key-1"), 1, 1),
      () => {
        wait(1s)
        tasks.all(
          () => ann.get("/loft"),
          () => try_bottling(with_key(ann, "key-2"), 1, 1),
          () => bo.get("/loft"),
        )
      },
    )

    expect refusal_in(later.0) == "429 busy" and refusal_in(later.1) == "429 busy"
    expect later.2.status() == 200
    expect stuck.status() == 201 and ann.get("/loft").int_at("bottles_on_rack") == 1
  })
}

test "whatever fails, a hand's sales are made once, however his player's next moves race"
    with scenarios {
  with_server(() => {
    ann = sign_up("ann")
    bottle_from(ann, 1, 20)
    hire(ann, `{"seasons":100,"fill_orders":true,"rack_limit":2,"keep":[20]}`)

    // This is long enough that a stage is saved before a move, and well clear of a season's turn.
    move_clock(70h + 30m)
    (shown, label) = (whole_game(ann, except: ["hand"]), ann.get("/bottles/11").body)
    (offered, _, _) = simulate(
      () => tasks.all(
        () => sell_at_market(ann, [11]),
        () => ann.delete("/hand"),
        () => ann.post("/hand", `{"seasons":1}`),
      )
    )

    expect offered.end is not :status(200)
    expect whole_game(ann, except: ["hand"]) == shown
    expect ann.get("/bottles/11").body == label and rack_of(ann).has(20)
  })
}

test "pouring bottles back where they came from leaves just their labels and a record"
    with scenarios {
  with_server(() => {
    ann = sign_up("ann")
    (joined, books) = (ann.get("/loft"), ann.get("/harvests").body)
    bottle_from(ann, 1, 3)
    label = ann.get("/bottles/2").body
    poured = pour(ann, 1, [3, 1, 2])
    expect poured.status() == 200 and poured.json_at("ml") == "28571.40"
    expect poured.body == joined.json_at("barrels.0")
    expect ann.get("/loft").body == joined.body and ann.get("/harvests").body == books
    expect latest_records(ann, 3) == [
      "spring 7: Filled bottles 1 to 3 from barrel 1.",
      "spring 7: Poured bottles 1, 2, 3 into barrel 1.",
    ]

    expect ann.get("/bottles/2").body == label
    bottle_from(ann, 1, 1)
    expect rack_of(ann) == [4]
  })
}

test "bottles from two barrels blend in an empty one" with scenarios {
  with_server(() => {
    ann = sign_up("ann")
    for barrel in [1, 2] { bottle_from(ann, barrel, 2) }
    mixed = pour(ann, 4, [1, 2, 3, 4])
    expect mixed.json_at("ml") == "1000.00"
    expect List.filled_by(mixed.int_at("vinegar.blend.size"), at => {
      part = "vinegar.blend.{at}"
      (year, fruit) = (mixed.int_at("{part}.harvest.year"), mixed.text_at("{part}.harvest.fruit"))
      "{mixed.json_at("{part}.ml")} {fruit} {year}"
    }) == ["332.20 apple 1", "167.80 apple 2", "298.70 apple 3", "201.30 cherry 4"]

    expect mixed.json_at("vinegar.sharpness") == "6.11"
    expect mixed.json_at("vinegar.flavor") == `{"vanilla":17,"tannin":18,"honey":0,"resin":0}`
  })
}

test "a blend that's made by pouring can fill an order" with scenarios {
  with_server(() => {
    ann = sign_up("ann")
    _ = press(ann, 4, liters: 1)
    bottle_from(ann, 1, 4)
    mixed = pour(ann, 4, [1, 2, 3, 4])
    expect mixed.json_at("ml") == "2000.00" and mixed.json_at("vinegar.sharpness") == "4.94"
    bottle_from(ann, 4, 5)
    expect rack_of(ann) == [5, 6, 7, 8, 9]
    expect fill_order(ann, 2, [5, 6, 7, 8, 9]).int_at("earned") == 150
  })
}

test "pouring may fill a barrel to the brim, and no further" with scenarios {
  with_server(() => {
    ann = sign_up("ann")
    bottle_from(ann, 1, 3)
    before = whole_game(ann)
    expect refusal_in(pour(ann, 3, [1, 2, 3])) == "409 barrel_too_full"
    expect whole_game(ann) == before
    expect pour(ann, 3, [1, 2]).json_at("ml") == "29969.65"

    _ = press(ann, 4)
    bottle_from(ann, 4, 1)
    expect pour(ann, 4, [4]).json_at("ml") == "30000.00"
  })
}

test "a pouring that's refused says why, and changes nothing" with scenarios {
  with_server(() => {
    ann = sign_up("ann")
    bottle_from(ann, 1, 2)
    before = whole_game(ann)
    expect refusal_in(pour(ann, 4, [])) == "400 bad_request"
    expect refusal_in(pour(ann, 5, [])) == "400 bad_request"
    expect refusal_in(pour(ann, 4, [0])) == "400 bad_request"
    expect refusal_in(pour(ann, 4, numbers_from(1, 201))) == "400 bad_request"
    expect refusal_in(pour(ann, 5, [1])) == "404 no_such_barrel"
    expect refusal_in(pour(ann, 4, [1, 1])) == "400 listed_twice"
    expect refusal_in(pour(ann, 4, [1, 3])) == "409 not_on_rack"
    expect refusal_in(pour(sign_up("bo"), 4, [1])) == "409 not_on_rack"
    expect whole_game(ann) == before and rack_of(ann) == [1, 2]
  })
}

test "a poured bottle is gone for good, and a retry doesn't pour it again" with scenarios {
  with_server(() => {
    ann = sign_up("ann")
    bottle_from(ann, 1, 2)
    retrying = with_key(ann, "pouring")
    first = pour(retrying, 4, [1])
    kill()
    start([])
    again = pour(retrying, 4, [1])
    expect again.status() == 200 and again.body == first.body
    expect ann.get("/loft").json_at("barrels.3.ml") == "250.00"
    expect latest_records(ann, 200).filter(record => record.contains("Poured"))
      == ["spring 7: Poured bottle 1 into barrel 4."]

    expect refusal_in(pour(ann, 4, [1])) == "409 not_on_rack"
    expect refusal_in(sell_at_market(ann, [1])) == "409 not_on_rack"
    expect refusal_in(fill_order(ann, 21, [1, 2])) == "409 not_on_rack"
  })
}

test "a player may pour a bottle that their hand was to keep" with scenarios {
  with_server(() => {
    ann = sign_up("ann")
    bottle_from(ann, 1, 3)
    hire(ann, `{"seasons":1,"rack_limit":0,"keep":[1]}`)
    expect pour(ann, 4, [1]).status() == 200
    move_clock(1h)
    shown = ann.get("/loft")
    expect shown.json_at("barrels.3.ml") == "244.50" and shown.json_at("hand.keep") == "[1]"
    expect records_of_hand(ann)[0]
      == "summer 7: The cellar hand sold bottles 2, 3 at the market for 4 coins."
    expect shown.int_at("coins") == 4 and rack_of(ann) == []
  })
}

// Order 19 wants five bottles of at least five years, and these had four and a half in wood. Back
// in a barrel two seasons later, they'd pass for five.
test "time on the rack can't be passed off as age, by pouring and bottling again" with scenarios {
  with_server(() => {
    ann = sign_up("ann")
    bottle_from(ann, 1, 5)
    _ = leave_standing_order(ann, [2])
    move_clock(2h)
    before = whole_game(ann)
    expect refusal_in(pour(ann, 4, [1, 2, 3, 4, 5])) == "409 bottled_earlier"

    // The standing order filled bottle 6 last season, and bottle 7 as this one began.
    expect refusal_in(pour(ann, 4, [6, 7])) == "409 bottled_earlier"
    expect whole_game(ann) == before
    label = ann.get("/bottles/7")
    expect pour(ann, 4, [7]).json_at("vinegar") == label.json_at("vinegar")
    expect ann.get("/bottles/7").body == label.body
  })
}

test "when requests race to pour or sell one bottle, only one gets it" with scenarios {
  with_server(() => {
    ann = sign_up("ann")
    bottle_from(ann, 1, 2)
    paths = ["/barrels/4/pour", "/barrels/3/pour", "/market", "/shop/21/fill"]
    replies =
      simulate(only: [], () => tasks.map(paths, path => ann.post(path, `{"bottles":[1,2]}`)))
    expect replies.count(reply => reply.status() == 200) == 1
    expect replies.count(reply => reply.contains("not_on_rack")) == 3

    shown = ann.get("/loft")
    expect rack_of(ann) == [] and record_count(ann) == 2
    expect shown.json_at("barrels.3.ml")
      == if replies[0].status() == 200 { "500.00" } else { "0.00" }
    expect (shown.json_at("barrels.2.ml") == "29969.65") == (replies[1].status() == 200)
    expect (shown.int_at("coins") > 0) == replies[2..].any(reply => reply.status() == 200)
  })
}

test "whatever fails, each bottle is either on the rack or in the barrel, and keeps its label"
    with scenarios {
  // A season is long enough here that no fault of the clock turns one.
  with_server(["SEASON_SECONDS=31622400"], () => {
    ann = sign_up("ann")
    bottle_from(ann, 1, 3)
    labels = [1, 2, 3].map(number => ann.get("/bottles/{number}").body)
    replies =
      simulate(() => tasks.map_index(3, at => pour(with_key(ann, "pour-{at}"), 4, [at + 1])))
    left = rack_of(ann)
    for at, reply in replies { expect reply.end is not :status(200) or not left.has(at + 1) }
    expect ann.get("/loft").json_at("barrels.3.ml") == "{250 * (3 - left.size)}.00"

    expect tasks
      .map_index(3, at => pour(with_key(ann, "pour-{at}"), 4, [at + 1]))
      .all(reply => reply.status() == 200)
    expect ann.get("/loft").json_at("barrels.3.ml") == "750.00" and record_count(ann) == 4
    expect [1, 2, 3].map(number => ann.get("/bottles/{number}").body) == labels
  })
}

// Bottles 100 from barrel 1 and pours them back, three times over.
fn pour_three_hundred(player: TestClient) {
  for first in [1, 101, 201] {
    bottle_from(player, 1, 100)
    expect pour(player, 1, numbers_from(first, first + 99)).status() == 200
  }
}

test "a player pours at most 400 bottles in a season, whatever is refused, repeated or restarted"
    with scenarios {
  with_server(() => {
    ann = sign_up("ann")
    pour_three_hundred(ann)
    bottle_from(ann, 1, 101)
    before = whole_game(ann)
    refused = pour(ann, 1, numbers_from(301, 401))
    expect refusal_in(refused) == "409 poured_enough" and refused.text_at("message").contains("400")
    expect whole_game(ann) == before and ann.get("/loft").json_at("barrels.0.ml") == "3321.40"

    retrying = with_key(ann, "the-last-hundred")
    last = pour(retrying, 1, numbers_from(301, 400))
    expect last.status() == 200 and last.json_at("ml") == "28321.40"
    kill()
    start([])
    again = pour(retrying, 1, numbers_from(301, 400))
    expect again.status() == 200 and again.body == last.body
    expect refusal_in(pour(ann, 4, [401])) == "409 poured_enough"

    bo = sign_up("bo")
    bottle_from(bo, 1, 1)
    expect pour(bo, 1, [1]).status() == 200

    // Every other reason comes first, and the bottles can still be sold.
    bottle_from(ann, 1, 2)
    expect refusal_in(pour(ann, 4, [1])) == "409 not_on_rack"
    expect refusal_in(pour(ann, 3, [401, 402, 403])) == "409 barrel_too_full"
    expect sell_at_market(ann, [401]).int_at("earned") == 2

    move_clock(1h)
    expect refusal_in(pour(ann, 4, [402])) == "409 bottled_earlier"
    bottle_from(ann, 1, 1)
    expect pour(ann, 4, [404]).json_at("ml") == "250.00"
  })
}

test "when pourings race for the last of a season's limit, just those that fit get through"
    with scenarios {
  with_server(["SEASON_SECONDS=31622400"], () => {
    ann = sign_up("ann")
    pour_three_hundred(ann)
    for barrel in [1, 2, 3] { bottle_from(ann, barrel, 50) }
    replies = simulate(
      only: [],
      () => tasks.map_index(3, at => pour(ann, at + 1, numbers_from(301 + 50 * at, 350 + 50 * at))),
    )

    expect replies.count(reply => reply.status() == 200) == 2
    expect replies.count(reply => reply.contains("poured_enough")) == 1
    expect ann.get("/loft").int_at("bottles_on_rack") == 50
  })
}

// A scene's work takes no time, so a slow disk stands in for a crowd of heavy lofts. This absence
// is saved in nine stages, which take longer than a request may. The slow script has the real
// crowd.
test "a move whose absence there's no time to play out gets busy, and trying again gets through"
    with scenarios {
  with_server(() => {
    ann = sign_up("ann").with_timeout(2m)
    hire(ann, cherry_and_quince)
    move_clock(600h + 10m)
    shown = whole_game(ann)
    set_disk_fault(:slow(4s))
    refused = ann.post("/hand", `{"seasons":1}`)
    expect refusal_in(refused) == "429 busy"
    expect refused.text_at("message") == "Your loft is still catching up. Try again."
    expect whole_game(ann) == shown

    // The stages that were saved aren't played again, even after a power cut.
    power_loss()
    set_disk_fault(:ok)
    start([])
    set_disk_fault(:slow(4s))
    hire(ann, `{"seasons":1}`)
    expect ann.get("/loft").int_at("hand.seasons") == 1
  })
}

// Each sync takes up to 40 s, which is more than a whole request has.
type SyncTime = Int where 1 <= it <= 40
type CrowdSize = Int where 1 <= it <= 3

table Errand | method: Str | path: Str           | body: Str {
  rehiring   | "POST"      | "/hand"             | `{"seasons":1}`
  dismissing | "DELETE"    | "/hand"             | ""
  bottling   | "POST"      | "/barrels/1/bottle" | `{"bottles":1}`
  refused    | "POST"      | "/market"           | `{"bottles":[999]}`
}

fn Errand.run(self, player: TestClient) -> Reply { player.call(@method, @path, @body) }

test "however slow the server, a move is made once or gets busy, and busy changes nothing" (
  crowd_size: CrowdSize,
  away: u8,
  sync_time: SyncTime,
  errand: Errand,
) with scenarios {
  set_time_limit(120s)

  // A season is a day, so that none turns while they wait.
  with_server(["SEASON_SECONDS=86400"], () => {
    names = List.filled_by(crowd_size + 1, at => "player{at}")
    for name in names {
      player = sign_up(name)
      _ = leave_standing_order(player, [1, 4], bottles: 1, every_seasons: 4)
      hire(player, all_round_hand(400))
    }

    move_clock(day * Int(away) + 1h)
    players = names.map(name => log_in(name).with_timeout(10m))

    // The first player has the server to herself, and shows what should become of the others, but
    // for the moment that their seasons turn.
    except: List<Str> = ["next_season_at"]
    untried = whole_game(players[0], except)
    expected = errand.run(players[0])
    moved = whole_game(players[0], except)

    set_disk_fault(:slow(1s * sync_time))
    replies = tasks.map(players[1..], player => errand.run(player))
    set_disk_fault(:ok)
    for at, player in players[1..] {
      var reply = replies[at]
      if reply.status() == 429 {
        expect refusal_in(reply) == "429 busy" and whole_game(player, except) == untried
        reply = errand.run(player)
      }

      expect (reply.status(), reply.body) == (expected.status(), expected.body)
      expect whole_game(player, except) == moved
    }
  })
}

test "a repeat of a move that was made gets its answer, even with no time to catch up"
    with scenarios {
  with_server(["SEASON_SECONDS=60"], () => {
    ann = sign_up("ann").with_timeout(2m)
    first = try_bottling(with_key(ann, "key-1"), 1, 1)
    move_clock(10h)
    set_disk_fault(:slow(4s))
    again = try_bottling(with_key(ann, "key-1"), 1, 1)
    expect again.status() == 201 and again.body == first.body
    expect rack_of(ann) == [1]
  })
}
