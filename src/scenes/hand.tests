// Hiring a cellar hand, and the work that he does.
import server/scenarios { TestClient, kill, move_clock, power_loss, start }
import /src/main { with_server }
import ./helpers {
  all_round_hand, bottle_from, cherry_and_quince, fill_order, fully_instructed, hire,
  latest_records, leave_standing_order, press, rack_of, record_count, records_of_hand, refusal_in,
  save_loft, sell_at_market, sign_up,
}

fn totals_of_hand(player: TestClient) -> List<Text> {
  shown = player.get("/loft")
  ["pressed_ml", "orders_filled", "bottles_sold", "earned"].map(
    name => shown.json_at("hand.{name}")
  )
}

test "a hand is shown with his instructions, until he's replaced" with scenarios {
  with_server(() => {
    ann = sign_up("ann")
    bottle_from(ann, 1, 2)
    records = ann.get("/records").body
    hired = ann.post("/hand", fully_instructed)
    expect hired.status() == 201
    expect hired.body
      == `{"seasons":9,"press":[{"barrel":4,"fruits":["cherry","apple"]}],"fill_orders":true,`
        + `"rack_limit":5,"keep":[2],"works_through":{"year":9,"season":"summer"},"working":true,`
        + `"pressed_ml":0.00,"orders_filled":0,"bottles_sold":0,"earned":0}`
    power_loss()
    start([])
    expect ann.get("/loft").json_at("hand") == hired.body

    hire(ann, `{"seasons":400}`)
    expect ann.get("/loft").json_at("hand")
      == `{"seasons":400,"press":[],"fill_orders":false,"keep":[],`
        + `"works_through":{"year":107,"season":"spring"},"working":true,`
        + `"pressed_ml":0.00,"orders_filled":0,"bottles_sold":0,"earned":0}`
    expect ann.get("/records").body == records and ann.get("/loft").int_at("coins") == 0
  })
}

test "a refused hiring leaves the earlier hand, and only his own player can dismiss him"
    with scenarios {
  with_server(() => {
    ann = sign_up("ann")
    expect refusal_in(ann.delete("/hand")) == "404 no_hand"
    expect not ann.get("/loft").contains("hand")

    hired = ann.post("/hand", cherry_and_quince).body
    for (body, refusal) in [
      (`{}`, "400 bad_request"),
      (`{"seasons":0}`, "400 bad_request"),
      (`{"seasons":401}`, "400 bad_request"),
      (`{"seasons":1,"rack_limit":-1}`, "400 bad_request"),
      (`{"seasons":1,"rack_limit":201}`, "400 bad_request"),
      (`{"seasons":1,"press":[{"barrel":4,"fruits":[]}]}`, "400 bad_request"),
      (`{"seasons":1,"press":[{"barrel":4,"fruits":["plum"]}]}`, "400 bad_request"),
      (`{"seasons":1,"press":[{"barrel":5,"fruits":["apple"]}]}`, "404 no_such_barrel"),
      (
        `{"seasons":1,"press":[{"barrel":4,"fruits":["apple"]},{"barrel":4,"fruits":["cherry"]}]}`,
        "400 listed_twice",
      ),
      (`{"seasons":1,"keep":[1]}`, "409 not_on_rack"),
    ] {
      expect (body, refusal_in(ann.post("/hand", body))) == (body, refusal)
    }

    bottle_from(ann, 1, 1)
    expect refusal_in(ann.post("/hand", `{"seasons":1,"keep":[1,1]}`)) == "400 listed_twice"
    expect refusal_in(sign_up("bo").delete("/hand")) == "404 no_hand"
    expect ann.get("/loft").json_at("hand") == hired

    expect ann.delete("/hand").status() == 204
    move_clock(1h)
    expect ann.get("/loft").json_at("barrels.3.ml") == "0.00"
    expect not ann.get("/loft").contains("hand") and not ann.get("/records").contains("hand")
  })
}

test "a hand presses the fruits that were named, during his term" with scenarios {
  with_server(() => {
    ann = sign_up("ann")
    hired = ann.post("/hand", cherry_and_quince)
    expect hired.status() == 201 and hired.json_at("working") == "true"
    expect hired.json_at("works_through") == `{"year":7,"season":"autumn"}`
    expect ann.get("/loft").json_at("barrels.3.ml") == "0.00"

    for working in ["true", "false", "false", "false"] {
      move_clock(1h)
      expect ann.get("/loft").json_at("hand.working") == working
    }

    shown = ann.get("/loft")
    expect shown.json_at("barrels.3.ml") == "29775.45"
    expect shown.json_at("barrels.3.vinegar.fruit_percent") == `{"cherry":100.00}`
    expect shown.json_at("hand.pressed_ml") == "30000.00"
    expect ann.get("/harvests").json_at("harvests.0.pressed_ml") == "30000.00"
    expect record_count(ann) == 6
    expect latest_records(ann, 6).count(record => record.contains("through the wood")) == 4
    expect records_of_hand(ann) == [
      "summer 7: The cellar hand pressed 30,000 ml of cherry into barrel 4.",
      "autumn 7: The cellar hand's term ended.",
    ]

    expect ann.delete("/hand").status() == 204
  })
}

test "a fruit that's listed twice is shown twice, and pressed once" with scenarios {
  with_server(() => {
    ann = sign_up("ann")
    hire(ann, `{"seasons":1,"press":[{"barrel":4,"fruits":["cherry","cherry"]}]}`)
    move_clock(1h)
    shown = ann.get("/loft")
    expect shown.json_at("hand.press") == `[{"barrel":4,"fruits":["cherry","cherry"]}]`
    expect shown.json_at("hand.pressed_ml") == "30000.00"
    expect latest_records(ann, 200).count(record => record.contains("pressed")) == 1
  })
}

test "a hand fills the barrels in the order listed, until the crop is gone" with scenarios {
  with_server(() => {
    ann = sign_up("ann")
    bottle_from(ann, 1, 114)
    hire(
      ann,
      `{"seasons":1,"press":[{"barrel":4,"fruits":["cherry"]},{"barrel":1,"fruits":["cherry"]}]}`,
    )
    move_clock(1h)
    expect records_of_hand(ann) == [
      "summer 7: The cellar hand pressed 30,000 ml of cherry into barrel 4.",
      "summer 7: The cellar hand pressed 13,000 ml of cherry into barrel 1.",
      "summer 7: The cellar hand's term ended.",
    ]

    shown = ann.get("/loft")
    expect shown.json_at("barrels.0.ml") == "13066.30" and shown.json_at("crop_left_ml") == "0.00"
    expect refusal_in(press(ann, 2)) == "409 crop_used_up"
  })
}

test "a hand presses even if every barrel is dry" with scenarios {
  with_server(() => {
    ann = sign_up("ann")
    for (barrel, count) in [(1, 114), (2, 113), (3, 117)] {
      bottle_from(ann, barrel, count)
      expect sell_at_market(ann, rack_of(ann)).status() == 200
    }

    move_clock(42h)
    dry = ann.get("/loft")
    expect dry.json_at("date") == `{"year":17,"season":"autumn"}`
    expect [0, 1, 2, 3].all(at => dry.json_at("barrels.{at}.ml") == "0.00")

    move_clock(18h)
    earlier = record_count(ann)
    hire(ann, `{"seasons":400,"press":[{"barrel":1,"fruits":["quince"]}]}`)
    move_clock(4h)
    expect ann.get("/loft").json_at("barrels.0.ml") == "29965.00"
    expect record_count(ann) == earlier + 2
    expect latest_records(ann, 2) == [
      "winter 22: The cellar hand pressed 30,000 ml of quince into barrel 1.",
      "winter 22: The season took 35 ml through the wood.",
    ]
  })
}

test "a hand fills the shop's orders, earliest first, and keeps a tenth" with scenarios {
  with_server(() => {
    ann = sign_up("ann")
    bottle_from(ann, 1, 20)
    label = ann.get("/bottles/11").body
    hire(ann, `{"seasons":1,"fill_orders":true}`)
    move_clock(1h)
    expect records_of_hand(ann) == [
      "summer 7: The cellar hand sold bottles 1, 2, 3, 4, 5 to the innkeeper for 200 coins, and kept 20.",
      "summer 7: The cellar hand sold bottles 6, 7, 8, 9, 10 to the gamekeeper for 130 coins, and kept 13.",
      "summer 7: The cellar hand sold bottles 11, 12 to the cheesemaker for 60 coins, and kept 6.",
      "summer 7: The cellar hand sold bottles 13, 14, 15, 16 to the butcher for 136 coins, and kept 13.",
      "summer 7: The cellar hand's term ended.",
    ]

    expect ann.get("/loft").int_at("coins") == 474 and rack_of(ann) == [17, 18, 19, 20]
    expect totals_of_hand(ann) == ["0.00", "4", "16", "474"]
    expect refusal_in(fill_order(ann, 21, [17, 18])) == "409 order_closed"

    // His sales can be traced both before and after a move saves them.
    expect ann.get("/bottles/11").body == label
    books = ann.get("/harvests")
    expect books.json_at("harvests.5.in_sold_bottles_ml") != "0.00"
    save_loft(ann)
    expect ann.get("/bottles/11").body == label and ann.get("/harvests").body == books.body
  })
}

test "a hand fills an order from the bottles that aren't kept" with scenarios {
  with_server(() => {
    ann = sign_up("ann")
    bottle_from(ann, 1, 3)
    hire(ann, `{"seasons":1,"fill_orders":true,"keep":[1]}`)
    move_clock(1h)
    expect records_of_hand(ann)[0]
      == "summer 7: The cellar hand sold bottles 2, 3 to the cheesemaker for 60 coins, and kept 6."
    expect ann.get("/loft").int_at("coins") == 54 and rack_of(ann) == [1]
  })
}

test "a hand skips an order that needs a kept bottle, which its player may still sell"
    with scenarios {
  with_server(() => {
    ann = sign_up("ann")
    bottle_from(ann, 1, 3)
    hire(ann, `{"seasons":1,"fill_orders":true,"keep":[1,2]}`)
    move_clock(1h)
    expect ann.get("/loft").int_at("coins") == 0 and rack_of(ann) == [1, 2, 3]
    expect fill_order(ann, 21, [1, 2]).int_at("earned") == 60
    expect ann.get("/loft").json_at("hand.keep") == "[1,2]"
    expect totals_of_hand(ann) == ["0.00", "0", "0", "0"]
  })
}

test "a hand takes the youngest bottles to market, until the rack is down to its limit"
    with scenarios {
  with_server(() => {
    ann = sign_up("ann")
    _ = press(ann, 4)
    for (barrel, count) in [(4, 2), (3, 3), (1, 2)] { bottle_from(ann, barrel, count) }
    hire(ann, `{"seasons":1,"rack_limit":4,"keep":[2]}`)
    move_clock(1h)
    expect records_of_hand(ann)[0]
      == "summer 7: The cellar hand sold bottles 1, 4, 5 at the market for 4 coins."
    expect ann.get("/loft").int_at("coins") == 4 and rack_of(ann) == [2, 3, 6, 7]

    // With more kept than the limit, he sells all that he may, and then makes no empty trips.
    hire(ann, `{"seasons":2,"rack_limit":0,"keep":[7,2,3]}`)
    move_clock(2h)
    expect records_of_hand(ann)[2..] == [
      "autumn 7: The cellar hand sold bottle 6 at the market for 2 coins.",
      "winter 7: The cellar hand's term ended.",
    ]

    expect rack_of(ann) == [2, 3, 7] and totals_of_hand(ann) == ["0.00", "0", "1", "2"]
  })
}

type Habit = stays_away | looks_in | hires_again

test "a hand keeps the first game going for a week, however often his player checks in"
    with scenarios {
  set_time_limit(120s)
  habit = each(Habit.all)
  with_server(() => {
    ann = sign_up("ann")
    bottle_from(ann, 1, 2)
    _ = fill_order(ann, 21, [1, 2])
    _ = press(ann, 4)
    _ = leave_standing_order(ann, [1, 2, 3, 4], bottles: 8, every_seasons: 4)
    hire(ann, all_round_hand(168))
    for left in reverse 0..168 {
      move_clock(1h)
      if habit is :looks_in { expect ann.get("/loft").status() == 200 }
      if habit is :hires_again and left > 0 { hire(ann, all_round_hand(left)) }
      if habit is not :stays_away and left == 84 {
        kill()
        start([])
      }
    }

    shown = ann.get("/loft")
    expect [0, 1, 2, 3].all(at => shown.json_at("barrels.{at}.ml") == "30000.00")
    expect shown.int_at("coins") == 6853 and shown.int_at("bottles_on_rack") == 139
    expect record_count(ann) == 556
    totals = totals_of_hand(ann)
    expect habit is :hires_again or totals == ["153564.45", "48", "197", "6793"]

    move_clock(8h)
    later = ann.get("/loft")
    expect later.int_at("coins") == 6853 and totals_of_hand(ann) == totals
    expect later.int_at("bottles_on_rack") == 155 and later.json_at("barrels.3.ml") == "22917.05"
  })
}
