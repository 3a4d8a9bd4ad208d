// The cellar records, the books, and how long lists come in pages.
import server/scenarios { kill, move_clock, start }
import /src/main { with_server }
import ./helpers { bottle_from, press, sign_up }

test "records read the same before and after a move saves them" with scenarios {
  with_server(() => {
    ann = sign_up("ann")
    _ = press(ann, 4, liters: 10)
    move_clock(3h)
    unsaved = ann.get("/records")
    expect unsaved.int_at("records.size") == 4
    expect unsaved.text_at("records.3.text") == "Pressed 10,000 ml of strawberry into barrel 4."

    bottle_from(ann, 1, 2)
    kill()
    start([])
    latest = ann.get("/records?limit=1")
    expect latest.text_at("records.0.text") == "Filled bottles 1 to 2 from barrel 1."
    expect ann.get("/records?before={latest.int_at("next")}").body == unsaved.body
    expect ann.get("/records?before=0").body == `{"records":[]}`
  })
}

test "the harvests come in pages, newest first" with scenarios {
  with_server(() => {
    ann = sign_up("ann")
    first = ann.get("/harvests?limit=3")
    expect first.json_at("harvests.0.harvest") == `{"year":5,"fruit":"quince"}`
    second = ann.get("/harvests?limit=3&before={first.int_at("next")}")
    expect [0, 1, 2].map(at => second.int_at("harvests.{at}.harvest.year")) == [3, 2, 1]
    expect not second.body.contains("next")
  })
}
