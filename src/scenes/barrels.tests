// Pressing, bottling and buying a barrel.
import server/scenarios { day, move_clock }
import /src/main { with_server }
import ./helpers {
  bottle_from, numbers_from, press, refusal_in, sell_at_market, sign_up, try_bottling, whole_game,
}

test "a barrel is filled from the season's harvest, and matures" with scenarios {
  with_server(() => {
    ann = sign_up("ann")
    expect press(ann, 4, liters: 10).json_at("vinegar.blend")
      == `[{"harvest":{"year":7,"fruit":"strawberry"},"age_years":0.00,"ml":10000.00}]`

    move_clock(1h)
    mixed = press(ann, 4, liters: 5)
    expect mixed.json_at("ml") == "14975.00"
    expect mixed.json_at("vinegar.fruit_percent") == `{"strawberry":66.61,"cherry":33.38}`
    expect mixed.int_at("vinegar.flavor.vanilla") == 1
    expect press(ann, 4).json_at("ml") == "30000.00"
    expect ann.get("/harvests").json_at("harvests.1.evaporated_ml") == "25.00"
  })
}

test "a pressing that's refused says why, and changes nothing" with scenarios {
  with_server(() => {
    ann = sign_up("ann")
    before = whole_game(ann)
    expect refusal_in(press(ann, 1, liters: 10)) == "409 barrel_too_full"
    expect refusal_in(press(ann, 5)) == "404 no_such_barrel"
    expect refusal_in(press(ann, 0)) == "404 not_found"
    expect refusal_in(press(ann, 4, liters: 0)) == "400 bad_request"
    expect whole_game(ann) == before
  })
}

test "a bottle carries its barrel's mixture of years, and doesn't change" with scenarios {
  with_server(() => {
    ann = sign_up("ann")
    made = try_bottling(ann, 1, 3)
    expect [0, 1].map(at => made.int_at("bottles.0.vinegar.blend.{at}.harvest.year")) == [1, 2]
    expect made.json_at("bottles.0.vinegar.youngest_years") == "4.50"

    move_clock(day)
    expect ann.get("/bottles/1").body == made.json_at("bottles.0")
    expect refusal_in(ann.get("/bottles/4")) == "404 not_found"
    expect ann.get("/bottles?limit=2").int_at("next") == 2
    expect ann.get("/bottles?before=2").json_at("bottles") == "[{made.json_at("bottles.0")}]"
  })
}

test "coins buy a barrel of any wood" with scenarios {
  with_server(() => {
    ann = sign_up("ann")
    expect refusal_in(ann.post("/barrels", `{"wood":"juniper"}`)) == "409 not_enough_coins"
    bottle_from(ann, 1, 100)
    _ = sell_at_market(ann, numbers_from(1, 100))
    expect ann.post("/barrels", `{"wood":"juniper"}`).body
      == `{"number":5,"wood":"juniper","ml":0.00}`
    expect ann.get("/loft").int_at("coins") == 0 and ann.get("/loft").int_at("barrel_price") == 800
  })
}
