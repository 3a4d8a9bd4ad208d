// Pouring bottles back into a barrel, and the season's limit on that.
import server/scenarios { kill, move_clock, start }
import /src/main { with_server }
import ./helpers {
  bottle_from, fill_order, hire, latest_records, leave_standing_order, numbers_from, pour,
  pour_three_hundred, press, rack_of, records_of_hand, refusal_in, sell_at_market, sign_up,
  whole_game, with_key,
}

test "pouring bottles back where they came from leaves just their labels and a record"
    with scenarios {
  with_server(() => {
    ann = sign_up("ann")
    (joined, books) = (ann.get("/loft"), ann.get("/harvests").body)
    bottle_from(ann, 1, 3)
    label = ann.get("/bottles/2").body
    poured = pour(ann, 1, [3, 1, 2])
    expect poured.status() == 200 and poured.json_at("ml") == "28571.40"
    expect poured.body == joined.json_at("barrels.0")
    expect ann.get("/loft").body == joined.body and ann.get("/harvests").body == books
    expect latest_records(ann, 3) == [
      "spring 7: Filled bottles 1 to 3 from barrel 1.",
      "spring 7: Poured bottles 1, 2, 3 into barrel 1.",
    ]

    expect ann.get("/bottles/2").body == label
    bottle_from(ann, 1, 1)
    expect rack_of(ann) == [4]
  })
}

test "bottles from two barrels blend in an empty one" with scenarios {
  with_server(() => {
    ann = sign_up("ann")
    for barrel in [1, 2] { bottle_from(ann, barrel, 2) }
    mixed = pour(ann, 4, [1, 2, 3, 4])
    expect mixed.json_at("ml") == "1000.00"
    expect List.filled_by(mixed.int_at("vinegar.blend.size"), at => {
      part = "vinegar.blend.{at}"
      (year, fruit) = (mixed.int_at("{part}.harvest.year"), mixed.text_at("{part}.harvest.fruit"))
      "{mixed.json_at("{part}.ml")} {fruit} {year}"
    }) == ["332.20 apple 1", "167.80 apple 2", "298.70 apple 3", "201.30 cherry 4"]

    expect mixed.json_at("vinegar.sharpness") == "6.11"
    expect mixed.json_at("vinegar.flavor") == `{"vanilla":17,"tannin":18,"honey":0,"resin":0}`
  })
}

test "a blend that's made by pouring can fill an order" with scenarios {
  with_server(() => {
    ann = sign_up("ann")
    _ = press(ann, 4, liters: 1)
    bottle_from(ann, 1, 4)
    mixed = pour(ann, 4, [1, 2, 3, 4])
    expect mixed.json_at("ml") == "2000.00" and mixed.json_at("vinegar.sharpness") == "4.94"
    bottle_from(ann, 4, 5)
    expect rack_of(ann) == [5, 6, 7, 8, 9]
    expect fill_order(ann, 2, [5, 6, 7, 8, 9]).int_at("earned") == 150
  })
}

test "pouring may fill a barrel to the brim, and no further" with scenarios {
  with_server(() => {
    ann = sign_up("ann")
    bottle_from(ann, 1, 3)
    before = whole_game(ann)
    expect refusal_in(pour(ann, 3, [1, 2, 3])) == "409 barrel_too_full"
    expect whole_game(ann) == before
    expect pour(ann, 3, [1, 2]).json_at("ml") == "29969.65"

    _ = press(ann, 4)
    bottle_from(ann, 4, 1)
    expect pour(ann, 4, [4]).json_at("ml") == "30000.00"
  })
}

test "a pouring that's refused says why, and changes nothing" with scenarios {
  with_server(() => {
    ann = sign_up("ann")
    bottle_from(ann, 1, 2)
    before = whole_game(ann)
    expect refusal_in(pour(ann, 4, [])) == "400 bad_request"
    expect refusal_in(pour(ann, 5, [])) == "400 bad_request"
    expect refusal_in(pour(ann, 4, [0])) == "400 bad_request"
    expect refusal_in(pour(ann, 4, numbers_from(1, 201))) == "400 bad_request"
    expect refusal_in(pour(ann, 5, [1])) == "404 no_such_barrel"
    expect refusal_in(pour(ann, 4, [1, 1])) == "400 listed_twice"
    expect refusal_in(pour(ann, 4, [1, 3])) == "409 not_on_rack"
    expect refusal_in(pour(sign_up("bo"), 4, [1])) == "409 not_on_rack"
    expect whole_game(ann) == before and rack_of(ann) == [1, 2]
  })
}

test "a poured bottle is gone for good, and a retry doesn't pour it again" with scenarios {
  with_server(() => {
    ann = sign_up("ann")
    bottle_from(ann, 1, 2)
    retrying = with_key(ann, "pouring")
    first = pour(retrying, 4, [1])
    kill()
    start([])
    again = pour(retrying, 4, [1])
    expect again.status() == 200 and again.body == first.body
    expect ann.get("/loft").json_at("barrels.3.ml") == "250.00"
    expect latest_records(ann, 200).filter(record => record.contains("Poured"))
      == ["spring 7: Poured bottle 1 into barrel 4."]

    expect refusal_in(pour(ann, 4, [1])) == "409 not_on_rack"
    expect refusal_in(sell_at_market(ann, [1])) == "409 not_on_rack"
    expect refusal_in(fill_order(ann, 21, [1, 2])) == "409 not_on_rack"
  })
}

test "a player may pour a bottle that their hand was to keep" with scenarios {
  with_server(() => {
    ann = sign_up("ann")
    bottle_from(ann, 1, 3)
    hire(ann, `{"seasons":1,"rack_limit":0,"keep":[1]}`)
    expect pour(ann, 4, [1]).status() == 200
    move_clock(1h)
    shown = ann.get("/loft")
    expect shown.json_at("barrels.3.ml") == "244.50" and shown.json_at("hand.keep") == "[1]"
    expect records_of_hand(ann)[0]
      == "summer 7: The cellar hand sold bottles 2, 3 at the market for 4 coins."
    expect shown.int_at("coins") == 4 and rack_of(ann) == []
  })
}

// Order 19 wants five bottles of at least five years, and these had four and a half in wood. Back
// in a barrel two seasons later, they'd pass for five.
test "time on the rack can't be passed off as age, by pouring and bottling again" with scenarios {
  with_server(() => {
    ann = sign_up("ann")
    bottle_from(ann, 1, 5)
    _ = leave_standing_order(ann, [2])
    move_clock(2h)
    before = whole_game(ann)
    expect refusal_in(pour(ann, 4, [1, 2, 3, 4, 5])) == "409 bottled_earlier"

    // The standing order filled bottle 6 last season, and bottle 7 as this one began.
    expect refusal_in(pour(ann, 4, [6, 7])) == "409 bottled_earlier"
    expect whole_game(ann) == before
    label = ann.get("/bottles/7")
    expect pour(ann, 4, [7]).json_at("vinegar") == label.json_at("vinegar")
    expect ann.get("/bottles/7").body == label.body
  })
}

test "a player pours at most 400 bottles in a season, whatever is refused, repeated or restarted"
    with scenarios {
  with_server(() => {
    ann = sign_up("ann")
    pour_three_hundred(ann)
    bottle_from(ann, 1, 101)
    before = whole_game(ann)
    refused = pour(ann, 1, numbers_from(301, 401))
    expect refusal_in(refused) == "409 poured_enough" and refused.text_at("message").contains("400")
    expect whole_game(ann) == before and ann.get("/loft").json_at("barrels.0.ml") == "3321.40"

    retrying = with_key(ann, "the-last-hundred")
    last = pour(retrying, 1, numbers_from(301, 400))
    expect last.status() == 200 and last.json_at("ml") == "28321.40"
    kill()
    start([])
    again = pour(retrying, 1, numbers_from(301, 400))
    expect again.status() == 200 and again.body == last.body
    expect refusal_in(pour(ann, 4, [401])) == "409 poured_enough"

    bo = sign_up("bo")
    bottle_from(bo, 1, 1)
    expect pour(bo, 1, [1]).status() == 200

    // Every other reason comes first, and the bottles can still be sold.
    bottle_from(ann, 1, 2)
    expect refusal_in(pour(ann, 4, [1])) == "409 not_on_rack"
    expect refusal_in(pour(ann, 3, [401, 402, 403])) == "409 barrel_too_full"
    expect sell_at_market(ann, [401]).int_at("earned") == 2

    move_clock(1h)
    expect refusal_in(pour(ann, 4, [402])) == "409 bottled_earlier"
    bottle_from(ann, 1, 1)
    expect pour(ann, 4, [404]).json_at("ml") == "250.00"
  })
}
