// How seasons pass, and that checking in makes no difference to them.
import json
import tasks
import server/scenarios { TestClient, anonymous, day, kill, move_clock, power_loss, start }
import /src/api/hiring { PressingView }
import /src/main { with_server }
import ./helpers {
  fill_order, hire, leave_standing_order, log_in, pour, press, rack_of, refusal_in, save_loft,
  sell_at_market, sign_up, try_bottling, whole_game,
}

test "seasons pass from the moment of joining, even while the server is down" with scenarios {
  with_server(() => {
    ann = sign_up("ann")
    expect ann.get("/loft").json_at("date") == `{"year":7,"season":"spring"}`
    kill()
    move_clock(5h)
    start([])
    expect ann.get("/loft").json_at("date") == `{"year":8,"season":"summer"}`
    expect refusal_in(anonymous().get("/loft")) == "401 bad_key"
  })
}

test "a new length of season applies only to new players" with scenarios {
  with_server(() => {
    ann = sign_up("ann")
    kill()
    start(["SEASON_SECONDS=900"])
    bo = sign_up("bo")
    move_clock(1h)
    expect ann.get("/loft").json_at("date") == `{"year":7,"season":"summer"}`
    expect bo.get("/loft").json_at("date") == `{"year":8,"season":"spring"}`
  })
}

test "a long absence that's saved in stages comes out as it was shown" with scenarios {
  away = each(200h, day * 20_000)
  with_server(() => {
    _ = leave_standing_order(sign_up("ann"), [3, 1, 4, 2], bottles: 6, every_seasons: 4)
    move_clock(away)
    ann = log_in("ann")
    shown = whole_game(ann, except: ["standing_orders"])
    early_records = ann.get("/records?before=150").body
    statuses = tasks.map_index(2, _ => ann.delete("/standing-orders/1").status())
    expect statuses.has(204) and statuses.has(404)
    expect whole_game(ann, except: ["standing_orders"]) == shown
    expect ann.get("/records?before=150").body == early_records
  })
}

test "a player who checks in all the time ends up like one who stays away" with scenarios {
  with_server(() => {
    (ann, bo) = (sign_up("ann"), sign_up("bo"))
    for player in [ann, bo] {
      _ = leave_standing_order(player, [1, 2, 3], bottles: 3, every_seasons: 2)
    }

    for _ in 0..25 {
      move_clock(25m)
      expect ann.get("/loft").status() == 200
      save_loft(ann)
    }

    kill()
    start([])
    move_clock(3h)
    expect ann.get("/loft").int_at("bottles_on_rack") == 18
    expect whole_game(ann, except: ["next_season_at"]) == whole_game(bo, except: ["next_season_at"])
  })
}

type Few = Int where 1 <= it <= 6
type InheritedBarrel = Int where 1 <= it <= 4

// Barrel 4 is kept out of these, so that it's free for `save_loft`.
table Row   | barrels: List<Int> {
  mixed_up  | [3, 1, 2]
  older_two | [1, 2]
  youngest  | [3]
}

type Move =
  | leave_order(Row, bottles: Few, interval: Few)
  | press(InheritedBarrel, Few?)
  | fill_bottles(InheritedBarrel, Few)
  | serve_customers
  | sell_newest
  | cancel_order
  | hire(seasons: Few, InheritedBarrel, fill_orders: Bool, rack_limit: Few?)
  | dismiss
  | pour_newest(InheritedBarrel, Few)
  | decant(source: InheritedBarrel, Few, into: InheritedBarrel)

// The player is gone for some multiple of 20 minutes, and then may check in.
data Absence { length: u8, loses_power: Bool }
type Absences = List<Absence> where 1 <= it.size <= 3
data Turn { move: Move, absences: Absences }
type Game = List<Turn> where 2 <= it.size <= 8

// Returns the replies, leaving out the number of a standing order, since `save_loft` uses those up.
fn make_move(player: TestClient, move: Move) -> List<Text> {
  match move {
    :leave_order(row, count, interval) => [
      "{leave_standing_order(player, row.barrels, count, interval).status()}",
    ]
    :press(number, liters) => [press(player, number, liters.map(count => Int(count))).body]
    :fill_bottles(number, count) => [try_bottling(player, number, count).body]
    :serve_customers => {
      board = player.get("/shop")
      List.filled_by(board.int_at("orders.size"), at => {
        offer = json.decode<List<Int>>(board.json_at("orders.{at}.suitable_bottles"))
        fill_order(player, board.int_at("orders.{at}.number"), offer).body
      })
    }
    :sell_newest => {
      rack = player.get("/bottles?limit=1")
      if rack.int_at("bottles.size") == 0 { return [] }
      [sell_at_market(player, [rack.int_at("bottles.0.number")]).body]
    }
    :cancel_order => {
      shown = player.get("/loft")
      if shown.int_at("standing_orders.size") == 0 { return [] }
      ["{player.delete("/standing-orders/{shown.int_at("standing_orders.0.number")}").status()}"]
    }
    :hire(seasons, number, fill_orders, rack_limit) => {
      told = json.object()
        .put("seasons", seasons * seasons * seasons)
        .put("press", [PressingView { barrel: number, fruits: [:cherry, :quince] }])
        .put("fill_orders", fill_orders)
        .put("rack_limit", rack_limit)
        .put("keep", rack_of(player).first_items(1))
      hired = player.post("/hand", told.finish())
      expect hired.status() == 201
      [hired.body]
    }
    :dismiss => [player.delete("/hand").body]
    :pour_newest(number, count) => [pour(player, number, rack_of(player).last_items(count)).body]
    :decant(source, count, into) =>
      make_move(player, :fill_bottles(source, count)) + make_move(player, :pour_newest(into, count))
  }
}

// Plays a game on a new server, and returns what the player was told.
fn play_game(opening: Move, game: Game, checks_in: Bool) -> List<Text> {
  var told = List<Text>()
  with_server(() => {
    ann = sign_up("ann")
    move_clock(10m)  // This keeps each move well clear of the turn of a season.
    told.append(make_move(ann, opening))
    for turn in game {
      told.append(make_move(ann, turn.move))
      for absence in turn.absences {
        move_clock(20m * Int(absence.length))
        if not checks_in { continue }
        save_loft(ann)
        if absence.loses_power {
          power_loss()
          start([])
        }
      }
    }

    told.append(whole_game(ann, except: ["next_season_at", "standing_orders"]))
  })

  told
}

test "in any game, checking in between moves changes nothing, even across power cuts" (
  count: Few,
  interval: Few,
  game: Game,
) with scenarios {
  opening = Move.leave_order(:mixed_up, count, interval)
  expect play_game(opening, game, checks_in: true) == play_game(opening, game, checks_in: false)
}
