// Leaving and canceling standing orders, and what their runs do.
import server/scenarios { day, move_clock }
import /src/main { with_server }
import ./helpers {
  bottle_from, latest_records, leave_standing_order, refusal_in, sign_up, try_bottling,
}

test "a standing order runs on its dates while the player is away, until it's canceled"
    with scenarios {
  with_server(() => {
    ann = sign_up("ann")
    order = leave_standing_order(ann, [3, 1, 4, 2], bottles: 6, every_seasons: 4)
    expect order.json_at("oldest_first") == "[1,2,3]"
    expect order.json_at("next_run") == `{"year":8,"season":"spring"}`
    for (away, bottles) in [(3h, 0), (1h, 6), (9h, 18)] {
      move_clock(away)
      expect ann.get("/loft").int_at("bottles_on_rack") == bottles
    }

    expect ann.delete("/standing-orders/1").status() == 204
    expect refusal_in(ann.delete("/standing-orders/1")) == "404 no_such_order"
    move_clock(day)
    expect ann.get("/loft").int_at("bottles_on_rack") == 18
    expect [1, 7, 13].map(number => ann.get("/bottles/{number}").int_at("vinegar.blend.size"))
      == [2, 4, 6]
  })
}

test "a standing order needs barrels of its own" with scenarios {
  with_server(() => {
    ann = sign_up("ann")
    expect refusal_in(leave_standing_order(ann, [])) == "400 bad_request"
    expect refusal_in(leave_standing_order(ann, [1, 1])) == "400 listed_twice"
    expect refusal_in(leave_standing_order(ann, [5])) == "404 no_such_barrel"
    expect leave_standing_order(ann, [1, 2]).status() == 201
    expect refusal_in(leave_standing_order(ann, [3, 2])) == "409 barrel_in_use"
    expect leave_standing_order(ann, [3]).status() == 201
  })
}

test "a standing order that finds the rack full says so, and still tops up" with scenarios {
  with_server(() => {
    ann = sign_up("ann")
    expect refusal_in(try_bottling(ann, 1, 115)) == "409 not_enough_vinegar"
    bottle_from(ann, 1, 114)
    expect refusal_in(try_bottling(ann, 2, 87)) == "409 rack_full"
    bottle_from(ann, 2, 86)

    expect leave_standing_order(ann, [2, 3]).status() == 201
    expect refusal_in(leave_standing_order(ann, [3])) == "409 barrel_in_use"
    expect refusal_in(ann.delete("/standing-orders/2")) == "404 no_such_order"
    move_clock(1h)
    expect latest_records(ann, 3) == [
      "spring 7: The season took 130.65 ml through the wood.",
      "summer 7: A standing order fell short, since the rack was full.",
      "summer 7: Topped up barrel 2 with 19,376.25 ml from barrel 3.",
    ]
  })
}

test "a standing order bottles what its barrel can spare, says so, and still tops up"
    with scenarios {
  with_server(() => {
    ann = sign_up("ann")
    bottle_from(ann, 1, 70)
    expect leave_standing_order(ann, [1, 2], bottles: 5).status() == 201
    move_clock(1h)
    expect latest_records(ann, 3) == [
      "summer 7: Filled bottles 71 to 74 from barrel 1.",
      "summer 7: A standing order fell short, since barrel 1 had no more to spare.",
      "summer 7: Topped up barrel 1 with 18,176.25 ml from barrel 2.",
    ]
  })
}
