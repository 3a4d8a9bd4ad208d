// Searches of every route, for one that leaks a player's game or breaks a stored rule.
import server/access_test { Customer }
import server/request_search
import server/scenarios { TestClient, anonymous, as_user }
import server/two_worlds
import /src/main { with_server }
import ./helpers {
  bottle_from, fill_order, fully_instructed, hire, leave, leave_standing_order, log_in,
  numbers_from, password_of, pour, sell_at_market, send_password, sign_up,
}

// Bottles 19 to 28 suit shop orders 7, 21 and 23.
fn stock_rack(owner: TestClient, name: Str) {
  // Every loft starts the same and numbers its own barrels and bottles. So each customer bottles in
  // a different order, or their own bottles couldn't be told from a leak.
  for turn in 0..3 {
    source = (name.size + turn) % 3 + 1
    bottle_from(owner, source, 6)
  }

  expect leave_standing_order(owner, [3, 1, 4, 2], bottles: 6, every_seasons: 4).status() == 201
  bottle_from(owner, 1, 10)
}

// The next three tests find each route by themselves. If one of them can't make a request work,
// send that route one here.
fn set_up_customer(name: Str) -> Customer {
  (owner, spare) = (sign_up(name), log_in(name))
  stock_rack(owner, name)
  expect fill_order(owner, 7, [19, 20, 21, 22, 23]).status() == 200
  expect fill_order(owner, 23, [24, 25, 26, 27]).status() == 200
  expect sell_at_market(owner, [28]).status() == 200
  expect pour(owner, 4, [18]).status() == 200
  expect owner.post("/barrels", `{"wood":"juniper"}`).status() == 201
  hire(owner, `{"seasons":1}`)
  expect owner.delete("/hand").status() == 204
  hire(owner, fully_instructed)

  // This player shares the owner's password, so that the request can be replayed as the owner.
  (twin, password) = ("{name}-twin", password_of(name))
  joined = send_password("/join", twin, password, :json)
  expect leave(as_user(twin).with_login(joined), password).status() == 204
  Customer { people: [owner], leavers: [(spare, spare.new_request("POST", "/logout", ""))] }
}

// This fails if one customer can see or change another's data.
test "each route keeps customers apart" with scenarios {
  set_time_limit(5m)
  access_test.run(with_server, set_up_customer)
}

// An order pays once and each barrel costs more, so the set-up's requests can't work for the same
// player again. This adds one who has the bottles and the coins, for the search to replay them as.
fn set_up_with_neighbor(name: Str) -> Customer {
  var customer = set_up_customer(name)
  neighbor = sign_up("{name}-neighbor")
  stock_rack(neighbor, name)
  bottle_from(neighbor, 3, 100)
  expect sell_at_market(neighbor, numbers_from(29, 128)).int_at("coins") == 200
  customer.people.push(neighbor)
  customer
}

// This sends thousands of generated requests, and fails if one breaks a rule in state.stet, causes
// a panic or gets a 500.
test "no sequence of requests breaks a rule" (seed: request_search.Seed) with scenarios {
  request_search.run(with_server, seed, set_up_with_neighbor)
}

// The set-up has to make a move. If Ann's is the server's only one, the two worlds use up simulated
// random numbers differently, and a later login gets a different token in each.
test "nobody else can tell what Ann does in her loft" with scenarios {
  set_time_limit(120s)
  (path, body) = each(
    ("/barrels/4/fill", `{"liters":3}`),
    ("/barrels/2/bottle", `{"bottles":2}`),
    ("/shop/21/fill", `{"bottles":[1,2]}`),
    ("/market", `{"bottles":[3]}`),
    ("/barrels/4/pour", `{"bottles":[3]}`),
    ("/standing-orders", `{"barrels":[5],"bottles":1,"every_seasons":1}`),
    ("/hand", `{"seasons":3,"rack_limit":0}`),
  )

  two_worlds.run(with_server, worlds => {
    (ann, bo) = (set_up_customer("ann").people[0], set_up_customer("bo").people[0])
    _ = worlds.secretly(owner: ann, outsiders: [bo, anonymous()], () => ann.post(path, body))
  })
}
