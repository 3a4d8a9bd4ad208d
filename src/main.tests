// These tests run the real server on a simulated network, disk and clock.
import tasks
import server/scenarios {
  Reply, TestClient, anonymous, day, move_clock, power_loss, set_disk_fault, start, wait,
}
import ./scenes/helpers {
  all_round_hand, bottle_from, cherry_and_quince, hire, leave, leave_standing_order, log_in,
  numbers_from, password_of, pour, pour_three_hundred, rack_of, record_count, refusal_in,
  sell_at_market, sign_up, try_bottling, whole_game, with_key,
}

pub fn with_server(settings: [Str] = [], scene: fn()) {
  scenarios.run(main, settings: settings, scene)
}

test "anyone can read about the fruits and the woods" with scenarios {
  with_server(() => {
    page = anonymous().get("/")
    expect page.text_at("fruits.2.fruit") == "apple"
      and page.text_at("fruits.2.ripe_in") == "autumn"
    expect page.text_at("woods.0.adds") == "vanilla"
    expect page.contains("POST /hand") and page.contains("too young for an age order")
    expect page.contains("POST /barrels/:number/pour") and page.contains("before the season turns")
    expect page.contains("at most 400 bottles in one season")
  })
}

test "when requests race for one order or one bottle, only one is paid" with scenarios {
  with_server(() => {
    ann = sign_up("ann")
    bottle_from(ann, 1, 4)
    offers = [
      ("/shop/21/fill", `{"bottles":[1,2]}`),
      ("/shop/21/fill", `{"bottles":[3,4]}`),
      ("/market", `{"bottles":[2,3]}`),
    ]
    replies =
      simulate(only: [], () => tasks.map_index(3, at => ann.post(offers[at].0, offers[at].1)))
    paid = replies.filter(reply => reply.status() != 409)
    expect paid.size == 1
    expect ann.get("/loft").int_at("coins") == paid[0].int_at("earned")
    expect ann.get("/loft").int_at("bottles_on_rack") == 2
  })
}

test "whatever fails, an acknowledged bottle is kept and a retry doesn't draw twice"
    with scenarios {
  with_server(() => {
    ann = sign_up("ann")
    move_clock(70h)  // This is long enough that a stage is saved before the move.
    replies = simulate(
      () => tasks.map_index(3, attempt => try_bottling(with_key(ann, "key-{attempt}"), 1, 1))
    )
    for reply in replies {
      if reply.end is not :status(201) { continue }
      expect ann.get("/bottles/{reply.int_at("bottles.0.number")}").body
        == reply.json_at("bottles.0")
    }

    retries = tasks.map_index(3, attempt => try_bottling(with_key(ann, "key-{attempt}"), 1, 1))
    expect retries.all(reply => reply.status() == 201)
    expect ann.get("/loft").int_at("bottles_on_rack") == 3
  })
}

test "leaving at the same moment as another player still takes one's own password" with scenarios {
  with_server(() => {
    (ann, bob) = (sign_up("ann"), sign_up("bob"))
    bottle_from(ann, 1, 2)
    (hers, his, bottled) = simulate(
      only: [],
      () => tasks.all(
        () => leave(ann, password_of("bob")),
        () => leave(bob, password_of("bob")),
        () => try_bottling(with_key(ann, "key-1"), 1, 1),
      ),
    )

    expect refusal_in(hers) == "403 bad_password"
    expect his.status() == 204 and bottled.status() == 201
    expect ann.get("/loft").int_at("bottles_on_rack") == 3
  })
}

test "a bottle that's seen while a move is being saved keeps its label" with scenarios {
  with_server(() => {
    ann = sign_up("ann")
    _ = leave_standing_order(ann, [1])
    move_clock(1h - 2s)
    set_disk_fault(:slow(5s))
    (_, seen) = tasks.all(
      () => try_bottling(ann, 3, 1),
      () => {
        wait(3s)
        ann.get("/bottles/1")
      },
    )

    expect seen.status() == 200
    expect ann.get("/bottles/1").body == seen.body
  })
}

// Every page that the server has, with `number` in any path that needs one.
fn pages(number: Int) -> List<Text> {
  scenarios.served_routes()
    .filter(((method, _)) => method == "GET")
    .flat_map(((_, pattern)) => scenarios.fill_in_path(pattern, ["{number}"]))
}

test "no page shows a new season that a move from the last one then rewrites" with scenarios {
  // After the longer absence, a stage has to be saved before the move is made.
  (away, to_spare) = each((1h, 2s), (70h, 7s))
  (method, path, body) = each(
    ("POST", "/barrels", `{"wood":"juniper"}`),
    ("POST", "/barrels/4/fill", `{}`),
    ("POST", "/barrels/2/bottle", `{"bottles":1}`),
    ("POST", "/market", `{"bottles":[101]}`),
    ("POST", "/standing-orders", `{"barrels":[2],"bottles":1,"every_seasons":1}`),
    ("DELETE", "/standing-orders/1", ""),
    ("POST", "/hand", `{"seasons":1,"fill_orders":true,"rack_limit":0}`),
  )

  with_server(() => {
    ann = sign_up("ann")
    bottle_from(ann, 3, 101)
    _ = sell_at_market(ann, numbers_from(1, 100))
    _ = leave_standing_order(ann, [1])

    // The move is made before the season turns, and isn't on the disk until after.
    move_clock(away - to_spare)
    paths = pages(ann.get("/bottles").int_at("bottles.0.number") + 1)
    set_disk_fault(:slow(5s))
    (moved, seen) = tasks.all(
      () => ann.call(method, path, body),
      () => {
        wait(to_spare + 1s)
        tasks.map(paths, page => ann.get(page).body)
      },
    )

    expect moved.status() < 300
    for at, page in paths { expect (page, seen[at]) == (page, ann.get(page).body) }
  })
}

test "a move that's stuck holds up only its own player, who's told so" with scenarios {
  with_server(() => {
    (ann, bo) = (sign_up("ann").with_timeout(1m), sign_up("bo"))
    set_disk_fault(:slow(25s))
    (stuck, later) = tasks.all(
      () => try_bottling(with_key(ann, "key-1"), 1, 1),
      () => {
        wait(1s)
        tasks.all(
          () => ann.get("/loft"),
          () => try_bottling(with_key(ann, "key-2"), 1, 1),
          () => bo.get("/loft"),
        )
      },
    )

    expect refusal_in(later.0) == "429 busy" and refusal_in(later.1) == "429 busy"
    expect later.2.status() == 200
    expect stuck.status() == 201 and ann.get("/loft").int_at("bottles_on_rack") == 1
  })
}

test "whatever fails, a hand's sales are made once, however his player's next moves race"
    with scenarios {
  with_server(() => {
    ann = sign_up("ann")
    bottle_from(ann, 1, 20)
    hire(ann, `{"seasons":100,"fill_orders":true,"rack_limit":2,"keep":[20]}`)

    // This is long enough that a stage is saved before a move, and well clear of a season's turn.
    move_clock(70h + 30m)
    (shown, label) = (whole_game(ann, except: ["hand"]), ann.get("/bottles/11").body)
    (offered, _, _) = simulate(
      () => tasks.all(
        () => sell_at_market(ann, [11]),
        () => ann.delete("/hand"),
        () => ann.post("/hand", `{"seasons":1}`),
      )
    )

    expect offered.end is not :status(200)
    expect whole_game(ann, except: ["hand"]) == shown
    expect ann.get("/bottles/11").body == label and rack_of(ann).has(20)
  })
}

test "when requests race to pour or sell one bottle, only one gets it" with scenarios {
  with_server(() => {
    ann = sign_up("ann")
    bottle_from(ann, 1, 2)
    paths = ["/barrels/4/pour", "/barrels/3/pour", "/market", "/shop/21/fill"]
    replies =
      simulate(only: [], () => tasks.map(paths, path => ann.post(path, `{"bottles":[1,2]}`)))
    expect replies.count(reply => reply.status() == 200) == 1
    expect replies.count(reply => reply.contains("not_on_rack")) == 3

    shown = ann.get("/loft")
    expect rack_of(ann) == [] and record_count(ann) == 2
    expect shown.json_at("barrels.3.ml")
      == if replies[0].status() == 200 { "500.00" } else { "0.00" }
    expect (shown.json_at("barrels.2.ml") == "29969.65") == (replies[1].status() == 200)
    expect (shown.int_at("coins") > 0) == replies[2..].any(reply => reply.status() == 200)
  })
}

test "whatever fails, each bottle is either on the rack or in the barrel, and keeps its label"
    with scenarios {
  // A season is long enough here that no fault of the clock turns one.
  with_server(["SEASON_SECONDS=31622400"], () => {
    ann = sign_up("ann")
    bottle_from(ann, 1, 3)
    labels = [1, 2, 3].map(number => ann.get("/bottles/{number}").body)
    replies =
      simulate(() => tasks.map_index(3, at => pour(with_key(ann, "pour-{at}"), 4, [at + 1])))
    left = rack_of(ann)
    for at, reply in replies { expect reply.end is not :status(200) or not left.has(at + 1) }
    expect ann.get("/loft").json_at("barrels.3.ml") == "{250 * (3 - left.size)}.00"

    expect tasks
      .map_index(3, at => pour(with_key(ann, "pour-{at}"), 4, [at + 1]))
      .all(reply => reply.status() == 200)
    expect ann.get("/loft").json_at("barrels.3.ml") == "750.00" and record_count(ann) == 4
    expect [1, 2, 3].map(number => ann.get("/bottles/{number}").body) == labels
  })
}

test "when pourings race for the last of a season's limit, just those that fit get through"
    with scenarios {
  with_server(["SEASON_SECONDS=31622400"], () => {
    ann = sign_up("ann")
    pour_three_hundred(ann)
    for barrel in [1, 2, 3] { bottle_from(ann, barrel, 50) }
    replies = simulate(
      only: [],
      () => tasks.map_index(3, at => pour(ann, at + 1, numbers_from(301 + 50 * at, 350 + 50 * at))),
    )

    expect replies.count(reply => reply.status() == 200) == 2
    expect replies.count(reply => reply.contains("poured_enough")) == 1
    expect ann.get("/loft").int_at("bottles_on_rack") == 50
  })
}

// A scene's work takes no time, so a slow disk stands in for a crowd of heavy lofts. This absence
// is saved in nine stages, which take longer than a request may. The slow script has the real
// crowd.
test "a move whose absence there's no time to play out gets busy, and trying again gets through"
    with scenarios {
  with_server(() => {
    ann = sign_up("ann").with_timeout(2m)
    hire(ann, cherry_and_quince)
    move_clock(600h + 10m)
    shown = whole_game(ann)
    set_disk_fault(:slow(4s))
    refused = ann.post("/hand", `{"seasons":1}`)
    expect refusal_in(refused) == "429 busy"
    expect refused.text_at("message") == "Your loft is still catching up. Try again."
    expect whole_game(ann) == shown

    // The stages that were saved aren't played again, even after a power cut.
    power_loss()
    set_disk_fault(:ok)
    start([])
    set_disk_fault(:slow(4s))
    hire(ann, `{"seasons":1}`)
    expect ann.get("/loft").int_at("hand.seasons") == 1
  })
}

// Each sync takes up to 40 s, which is more than a whole request has.
type SyncTime = Int where 1 <= it <= 40
type CrowdSize = Int where 1 <= it <= 3

table Errand | method: Str | path: Str           | body: Str {
  rehiring   | "POST"      | "/hand"             | `{"seasons":1}`
  dismissing | "DELETE"    | "/hand"             | ""
  bottling   | "POST"      | "/barrels/1/bottle" | `{"bottles":1}`
  refused    | "POST"      | "/market"           | `{"bottles":[999]}`
}

fn Errand.run(self, player: TestClient) -> Reply { player.call(@method, @path, @body) }

test "however slow the server, a move is made once or gets busy, and busy changes nothing" (
  crowd_size: CrowdSize,
  away: u8,
  sync_time: SyncTime,
  errand: Errand,
) with scenarios {
  set_time_limit(120s)

  // A season is a day, so that none turns while they wait.
  with_server(["SEASON_SECONDS=86400"], () => {
    names = List.filled_by(crowd_size + 1, at => "player{at}")
    for name in names {
      player = sign_up(name)
      _ = leave_standing_order(player, [1, 4], bottles: 1, every_seasons: 4)
      hire(player, all_round_hand(400))
    }

    move_clock(day * Int(away) + 1h)
    players = names.map(name => log_in(name).with_timeout(10m))

    // The first player has the server to herself, and shows what should become of the others, but
    // for the moment that their seasons turn.
    except: List<Str> = ["next_season_at"]
    untried = whole_game(players[0], except)
    expected = errand.run(players[0])
    moved = whole_game(players[0], except)

    set_disk_fault(:slow(1s * sync_time))
    replies = tasks.map(players[1..], player => errand.run(player))
    set_disk_fault(:ok)
    for at, player in players[1..] {
      var reply = replies[at]
      if reply.status() == 429 {
        expect refusal_in(reply) == "429 busy" and whole_game(player, except) == untried
        reply = errand.run(player)
      }

      expect (reply.status(), reply.body) == (expected.status(), expected.body)
      expect whole_game(player, except) == moved
    }
  })
}

test "a repeat of a move that was made gets its answer, even with no time to catch up"
    with scenarios {
  with_server(["SEASON_SECONDS=60"], () => {
    ann = sign_up("ann").with_timeout(2m)
    first = try_bottling(with_key(ann, "key-1"), 1, 1)
    move_clock(10h)
    set_disk_fault(:slow(4s))
    again = try_bottling(with_key(ann, "key-1"), 1, 1)
    expect again.status() == 201 and again.body == first.body
    expect rack_of(ann) == [1]
  })
}
