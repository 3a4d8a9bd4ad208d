// The cellar records, the books, and how long lists come in pages.
import server/scenarios { kill, move_clock, start }
import /src/main { with_server }
import ./helpers {
  bottle_from, fill_order, latest_records, numbers_from, press, refusal_in, sell_at_market, sign_up,
}

test "records read the same before and after a move saves them" with scenarios {
  with_server(() => {
    ann = sign_up("ann")
    _ = press(ann, 4, liters: 10)
    move_clock(3h)
    unsaved = ann.get("/records")
    expect unsaved.int_at("records.size") == 4
    expect unsaved.text_at("records.3.text") == "Pressed 10,000 ml of strawberry into barrel 4."

    bottle_from(ann, 1, 2)
    kill()
    start([])
    latest = ann.get("/records?limit=1")
    expect latest.text_at("records.0.text") == "Filled bottles 1 to 2 from barrel 1."
    expect ann.get("/records?before={latest.int_at("next")}").body == unsaved.body
    expect ann.get("/records?before=0").body == `{"records":[]}`
  })
}

test "the records tell of a single bottle, a customer's order and a new barrel" with scenarios {
  with_server(() => {
    ann = sign_up("ann")
    for count in [1, 71] { bottle_from(ann, 1, count) }
    expect fill_order(ann, 21, [2, 1]).status() == 200
    expect sell_at_market(ann, numbers_from(3, 72)).int_at("earned") == 140
    expect ann.post("/barrels", `{"wood":"acacia"}`).status() == 201

    records = latest_records(ann, 200)
    expect records[0] == "spring 7: Filled bottle 1 from barrel 1."
    expect records[2] == "spring 7: Sold bottles 2, 1 to the cheesemaker for 60 coins."
    expect records[4] == "spring 7: Bought barrel 5, of acacia, for 200 coins."
  })
}

test "the harvests come in pages, newest first" with scenarios {
  with_server(() => {
    ann = sign_up("ann")
    first = ann.get("/harvests?limit=3")
    expect first.json_at("harvests.0.harvest") == `{"year":5,"fruit":"quince"}`
    second = ann.get("/harvests?limit=3&before={first.int_at("next")}")
    expect [0, 1, 2].map(at => second.int_at("harvests.{at}.harvest.year")) == [3, 2, 1]
    expect not second.body.contains("next")
  })
}

test "a page has from 1 to 200 items" with scenarios {
  with_server(() => {
    ann = sign_up("ann")
    for path in ["/bottles", "/records", "/harvests"] {
      for limit in [1, 200] { expect ann.get("{path}?limit={limit}").status() == 200 }
      for limit in [0, 201] {
        expect refusal_in(ann.get("{path}?limit={limit}")) == "400 bad_request"
      }
    }
  })
}
