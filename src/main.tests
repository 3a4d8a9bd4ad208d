// A scene runs the real server on a simulated network, disk and clock. This file starts it, and has
// the scenes of its public pages. The rest are in scenes/, by subject.
import server/scenarios { anonymous }

pub fn with_server(settings: [Str] = [], scene: fn()) {
  scenarios.run(main, settings: settings, scene)
}

test "anyone can read about the fruits and the woods" with scenarios {
  with_server(() => {
    page = anonymous().get("/")
    expect page.text_at("fruits.2.fruit") == "apple"
      and page.text_at("fruits.2.ripe_in") == "autumn"
    expect page.text_at("woods.0.adds") == "vanilla"
    expect page.contains("POST /hand") and page.contains("too young for an age order")
    expect page.contains("POST /barrels/:number/pour") and page.contains("before the season turns")
    expect page.contains("at most 400 bottles in one season")
  })
}

test "anyone can ask whether the server is up" with scenarios {
  with_server(() => { expect anonymous().get("/healthz").status() == 200 })
}
