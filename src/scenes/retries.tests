// Crashes, lost replies and failing disks, and repeating a move under an Idempotency-Key.
import tasks
import server/scenarios { move_clock }
import /src/main { with_server }
import ./helpers {
  bottle_from, hire, pour, rack_of, record_count, refusal_in, sell_at_market, sign_up, try_bottling,
  whole_game, with_key,
}

test "a key can't be used again for a different move" with scenarios {
  with_server(() => {
    ann = with_key(sign_up("ann"), "bottling")
    bottle_from(ann, 1, 1)
    expect refusal_in(try_bottling(ann, 1, 2)) == "409 key_reused"
    expect rack_of(ann) == [1]
  })
}

test "whatever fails, an acknowledged bottle is kept and a retry doesn't draw twice"
    with scenarios {
  with_server(() => {
    ann = sign_up("ann")
    move_clock(70h)  // This is long enough that a stage is saved before the move.
    replies = simulate(
      () => tasks.map_index(3, attempt => try_bottling(with_key(ann, "key-{attempt}"), 1, 1))
    )
    for reply in replies {
      if reply.end is not :status(201) { continue }
      expect ann.get("/bottles/{reply.int_at("bottles.0.number")}").body
        == reply.json_at("bottles.0")
    }

    retries = tasks.map_index(3, attempt => try_bottling(with_key(ann, "key-{attempt}"), 1, 1))
    expect retries.all(reply => reply.status() == 201)
    expect ann.get("/loft").int_at("bottles_on_rack") == 3
  })
}

test "whatever fails, each bottle is either on the rack or in the barrel, and keeps its label"
    with scenarios {
  // A season is long enough here that no fault of the clock turns one.
  with_server(["SEASON_SECONDS=31622400"], () => {
    ann = sign_up("ann")
    bottle_from(ann, 1, 3)
    labels = [1, 2, 3].map(number => ann.get("/bottles/{number}").body)
    replies =
      simulate(() => tasks.map_index(3, at => pour(with_key(ann, "pour-{at}"), 4, [at + 1])))
    left = rack_of(ann)
    for at, reply in replies { expect reply.end is not :status(200) or not left.has(at + 1) }
    expect ann.get("/loft").json_at("barrels.3.ml") == "{250 * (3 - left.size)}.00"

    retries = tasks.map_index(3, at => pour(with_key(ann, "pour-{at}"), 4, [at + 1]))
    expect retries.all(reply => reply.status() == 200)
    expect ann.get("/loft").json_at("barrels.3.ml") == "750.00" and record_count(ann) == 4
    expect [1, 2, 3].map(number => ann.get("/bottles/{number}").body) == labels
  })
}

test "whatever fails, a hand's sales are made once, however his player's next moves race"
    with scenarios {
  with_server(() => {
    ann = sign_up("ann")
    bottle_from(ann, 1, 20)
    hire(ann, `{"seasons":100,"fill_orders":true,"rack_limit":2,"keep":[20]}`)

    // This is long enough that a stage is saved before a move, and well clear of a season's turn.
    move_clock(70h + 30m)
    shown = whole_game(ann, except: ["hand"], traced: 11)
    (offered, _, _) = simulate(
      () => tasks.all(
        () => sell_at_market(ann, [11]),
        () => ann.delete("/hand"),
        () => ann.post("/hand", `{"seasons":1}`),
      )
    )

    expect offered.end is not :status(200)
    expect whole_game(ann, except: ["hand"], traced: 11) == shown and rack_of(ann).has(20)
  })
}
