// Requests that overlap: moves with each other, and looks with a move that's being saved.
import tasks
import server/scenarios { move_clock, set_disk_fault, wait }
import /src/main { with_server }
import ./helpers {
  bottle_from, leave, leave_standing_order, numbers_from, password_of, pour, pour_three_hundred,
  rack_of, record_count, refusal_in, sell_at_market, sign_up, try_bottling, with_key,
}

test "when requests race for one order or one bottle, only one is paid" with scenarios {
  with_server(() => {
    ann = sign_up("ann")
    bottle_from(ann, 1, 4)
    offers = [
      ("/shop/21/fill", `{"bottles":[1,2]}`),
      ("/shop/21/fill", `{"bottles":[3,4]}`),
      ("/market", `{"bottles":[2,3]}`),
    ]
    replies =
      simulate(only: [], () => tasks.map_index(3, at => ann.post(offers[at].0, offers[at].1)))
    paid = replies.filter(reply => reply.status() != 409)
    expect paid.size == 1
    expect ann.get("/loft").int_at("coins") == paid[0].int_at("earned")
    expect ann.get("/loft").int_at("bottles_on_rack") == 2
  })
}

test "when requests race to pour or sell one bottle, only one gets it" with scenarios {
  with_server(() => {
    ann = sign_up("ann")
    bottle_from(ann, 1, 2)
    paths = ["/barrels/4/pour", "/barrels/3/pour", "/market", "/shop/21/fill"]
    replies =
      simulate(only: [], () => tasks.map(paths, path => ann.post(path, `{"bottles":[1,2]}`)))
    expect replies.count(reply => reply.status() == 200) == 1
    expect replies.count(reply => reply.contains("not_on_rack")) == 3

    shown = ann.get("/loft")
    expect rack_of(ann) == [] and record_count(ann) == 2
    expect shown.json_at("barrels.3.ml")
      == if replies[0].status() == 200 { "500.00" } else { "0.00" }
    expect (shown.json_at("barrels.2.ml") == "29969.65") == (replies[1].status() == 200)
    expect (shown.int_at("coins") > 0) == replies[2..].any(reply => reply.status() == 200)
  })
}

test "when pourings race for the last of a season's limit, just those that fit get through"
    with scenarios {
  with_server(["SEASON_SECONDS=31622400"], () => {
    ann = sign_up("ann")
    pour_three_hundred(ann)
    for barrel in [1, 2, 3] { bottle_from(ann, barrel, 50) }
    replies = simulate(
      only: [],
      () => tasks.map_index(3, at => pour(ann, at + 1, numbers_from(301 + 50 * at, 350 + 50 * at))),
    )

    expect replies.count(reply => reply.status() == 200) == 2
    expect replies.count(reply => reply.contains("poured_enough")) == 1
    expect ann.get("/loft").int_at("bottles_on_rack") == 50
  })
}

test "leaving at the same moment as another player still takes one's own password" with scenarios {
  with_server(() => {
    (ann, bob) = (sign_up("ann"), sign_up("bob"))
    bottle_from(ann, 1, 2)
    (hers, his, bottled) = simulate(
      only: [],
      () => tasks.all(
        () => leave(ann, password_of("bob")),
        () => leave(bob, password_of("bob")),
        () => try_bottling(with_key(ann, "key-1"), 1, 1),
      ),
    )

    expect refusal_in(hers) == "403 bad_password"
    expect his.status() == 204 and bottled.status() == 201
    expect ann.get("/loft").int_at("bottles_on_rack") == 3
  })
}

test "a bottle that's seen while a move is being saved keeps its label" with scenarios {
  with_server(() => {
    ann = sign_up("ann")
    _ = leave_standing_order(ann, [1])
    move_clock(1h - 2s)
    set_disk_fault(:slow(5s))
    (_, seen) = tasks.all(
      () => try_bottling(ann, 3, 1),
      () => {
        wait(3s)
        ann.get("/bottles/1")
      },
    )

    expect seen.status() == 200
    expect ann.get("/bottles/1").body == seen.body
  })
}

// Every page that the server has, with `number` in any path that needs one.
fn pages(number: Int) -> List<Text> {
  scenarios.served_routes()
    .filter(((method, _)) => method == "GET")
    .flat_map(((_, pattern)) => scenarios.fill_in_path(pattern, ["{number}"]))
}

test "no page shows a new season that a move from the last one then rewrites" with scenarios {
  // After the longer absence, a stage has to be saved before the move is made.
  (away, to_spare) = each((1h, 2s), (70h, 7s))
  (method, path, body) = each(
    ("POST", "/barrels", `{"wood":"juniper"}`),
    ("POST", "/barrels/4/fill", `{}`),
    ("POST", "/barrels/2/bottle", `{"bottles":1}`),
    ("POST", "/market", `{"bottles":[101]}`),
    ("POST", "/standing-orders", `{"barrels":[2],"bottles":1,"every_seasons":1}`),
    ("DELETE", "/standing-orders/1", ""),
    ("POST", "/hand", `{"seasons":1,"fill_orders":true,"rack_limit":0}`),
  )

  with_server(() => {
    ann = sign_up("ann")
    bottle_from(ann, 3, 101)
    _ = sell_at_market(ann, numbers_from(1, 100))
    _ = leave_standing_order(ann, [1])

    // The move is made before the season turns, and isn't on the disk until after.
    move_clock(away - to_spare)
    paths = pages(ann.get("/bottles").int_at("bottles.0.number") + 1)
    set_disk_fault(:slow(5s))
    (moved, seen) = tasks.all(
      () => ann.call(method, path, body),
      () => {
        wait(to_spare + 1s)
        tasks.map(paths, page => ann.get(page).body)
      },
    )

    expect moved.status() < 300
    for at, page in paths { expect (page, seen[at]) == (page, ann.get(page).body) }
  })
}
