// The market and the shop's orders.
import server/scenarios { move_clock }
import /src/main { with_server }
import ./helpers {
  bottle_from, fill_order, press, refusal_in, sell_at_market, sign_up, try_bottling,
}

test "a bottle is sold once, and can still be traced" with scenarios {
  with_server(() => {
    ann = sign_up("ann")
    label = try_bottling(ann, 1, 2).json_at("bottles.0")
    _ = press(ann, 4, liters: 1)
    bottle_from(ann, 4, 2)
    expect refusal_in(sell_at_market(ann, [1, 1])) == "400 listed_twice"
    expect sell_at_market(ann, [3, 1]).body == `{"earned":2,"coins":2}`
    expect refusal_in(sell_at_market(ann, [2, 1])) == "409 not_on_rack"

    expect ann.get("/loft").int_at("bottles_on_rack") == 2
    expect ann.get("/bottles/1").body == label
    expect ann.get("/records").text_at("records.0.text")
      == "Sold bottles 3, 1 at the market for 2 coins."
    books = ann.get("/harvests")
    expect ["barrels", "racked_bottles", "sold_bottles"].map(
      place => books.json_at("harvests.0.in_{place}_ml")
    ) == ["500.00", "250.00", "250.00"]
  })
}

// Order 19 wants five bottles of at least five years. Barrel 1 averages over five, but its younger
// harvest is four and a half.
test "an order for a minimum age goes by the youngest part, and by time in wood" with scenarios {
  with_server(() => {
    ann = sign_up("ann")
    early = try_bottling(ann, 1, 5)
    expect early.json_at("bottles.0.vinegar.average_years") == "5.16"
    expect refusal_in(fill_order(ann, 19, [1, 2, 3, 4, 5])) == "409 too_young"

    move_clock(2h)
    bottle_from(ann, 1, 5)
    expect refusal_in(fill_order(ann, 19, [6, 7, 1, 9, 10])) == "409 too_young"
    expect ann.get("/loft").int_at("bottles_on_rack") == 10
    expect ann.get("/shop").json_at("orders.7.suitable_bottles") == "[6,7,8,9,10]"
    expect fill_order(ann, 19, [6, 7, 8, 9, 10]).int_at("earned") == 250
    expect ann.get("/bottles/6").status() == 200
  })
}

test "an order refuses vinegar that's too sharp, too mild or of the wrong fruit" with scenarios {
  with_server(() => {
    ann = sign_up("ann")
    bottle_from(ann, 1, 6)
    expect press(ann, 4).status() == 200
    bottle_from(ann, 4, 6)
    expect refusal_in(fill_order(ann, 2, [1, 2, 3, 4, 5])) == "409 too_sharp"
    expect refusal_in(fill_order(ann, 21, [7, 8])) == "409 too_mild"
    expect refusal_in(fill_order(ann, 16, [1, 2])) == "409 too_little_fruit"
    expect fill_order(ann, 16, [7, 8]).int_at("earned") == 44
  })
}

// Order 21 wants two bottles as sharp as barrel 1's, and order 7 wants five.
test "an order can be filled in full, once, and only while it's open" with scenarios {
  with_server(() => {
    ann = sign_up("ann")
    bottle_from(ann, 1, 9)
    expect refusal_in(fill_order(ann, 25, [1, 2, 3])) == "404 no_such_order"
    expect refusal_in(fill_order(ann, 21, [1])) == "409 wrong_count"
    expect refusal_in(fill_order(ann, 21, [1, 1])) == "400 listed_twice"
    expect fill_order(ann, 21, [1, 2]).status() == 200

    move_clock(6h)
    expect refusal_in(fill_order(ann, 21, [3, 4])) == "409 order_closed"
    board = ann.get("/shop")
    expect board.int_at("orders.size") == 23 and board.int_at("orders.22.number") == 7
    expect board.json_at("orders.22.open_through") == ann.get("/loft").json_at("date")

    move_clock(1h)
    expect refusal_in(fill_order(ann, 7, [3, 4, 5, 6, 7])) == "409 order_closed"
  })
}
