// A server that's too slow for a request's time, and when it answers 429 `busy`.
import tasks
import server/scenarios {
  Reply, TestClient, day, move_clock, power_loss, set_disk_fault, start, wait,
}
import /src/main { with_server }
import ./helpers {
  all_round_hand, cherry_and_quince, hire, leave_standing_order, log_in, rack_of, refusal_in,
  sign_up, try_bottling, whole_game, with_key,
}

test "a move that's stuck holds up only its own player, who's told so" with scenarios {
  with_server(() => {
    (ann, bo) = (sign_up("ann").with_timeout(1m), sign_up("bo"))
    set_disk_fault(:slow(25s))
    (stuck, later) = tasks.all(
      () => try_bottling(with_key(ann, "key-1"), 1, 1),
      () => {
        wait(1s)
        tasks.all(
          () => ann.get("/loft"),
          () => try_bottling(with_key(ann, "key-2"), 1, 1),
          () => bo.get("/loft"),
        )
      },
    )

    expect refusal_in(later.0) == "429 busy" and refusal_in(later.1) == "429 busy"
    expect later.2.status() == 200
    expect stuck.status() == 201 and ann.get("/loft").int_at("bottles_on_rack") == 1
  })
}

// A scene's work takes no time, so a slow disk stands in for a crowd of heavy lofts. This absence
// is saved in nine stages, which take longer than a request may. The slow script has the real
// crowd.
test "a move whose absence there's no time to play out gets busy, and trying again gets through"
    with scenarios {
  with_server(() => {
    ann = sign_up("ann").with_timeout(2m)
    hire(ann, cherry_and_quince)
    move_clock(600h + 10m)
    shown = whole_game(ann)
    set_disk_fault(:slow(4s))
    refused = ann.post("/hand", `{"seasons":1}`)
    expect refusal_in(refused) == "429 busy"
    expect refused.text_at("message") == "Your loft is still catching up. Try again."
    expect whole_game(ann) == shown

    // The stages that were saved aren't played again, even after a power cut.
    power_loss()
    set_disk_fault(:ok)
    start([])
    set_disk_fault(:slow(4s))
    hire(ann, `{"seasons":1}`)
    expect ann.get("/loft").int_at("hand.seasons") == 1
  })
}

test "a repeat of a move that was made gets its answer, even with no time to catch up"
    with scenarios {
  with_server(["SEASON_SECONDS=60"], () => {
    ann = sign_up("ann").with_timeout(2m)
    first = try_bottling(with_key(ann, "key-1"), 1, 1)
    move_clock(10h)
    set_disk_fault(:slow(4s))
    again = try_bottling(with_key(ann, "key-1"), 1, 1)
    expect again.status() == 201 and again.body == first.body
    expect rack_of(ann) == [1]
  })
}

// Each sync takes up to 40 s, which is more than a whole request has.
type SyncTime = Int where 1 <= it <= 40
type CrowdSize = Int where 1 <= it <= 3

table Errand | method: Str | path: Str           | body: Str {
  rehiring   | "POST"      | "/hand"             | `{"seasons":1}`
  dismissing | "DELETE"    | "/hand"             | ""
  bottling   | "POST"      | "/barrels/1/bottle" | `{"bottles":1}`
  refused    | "POST"      | "/market"           | `{"bottles":[999]}`
}

fn Errand.run(self, player: TestClient) -> Reply { player.call(@method, @path, @body) }

test "however slow the server, a move is made once or gets busy, and busy changes nothing" (
  crowd_size: CrowdSize,
  away: u8,
  sync_time: SyncTime,
  errand: Errand,
) with scenarios {
  set_time_limit(120s)

  // A season is a day, so that none turns while they wait.
  with_server(["SEASON_SECONDS=86400"], () => {
    names = List.filled_by(crowd_size + 1, at => "player{at}")
    for name in names {
      player = sign_up(name)
      _ = leave_standing_order(player, [1, 4], bottles: 1, every_seasons: 4)
      hire(player, all_round_hand(400))
    }

    move_clock(day * Int(away) + 1h)
    players = names.map(name => log_in(name).with_timeout(10m))

    // The first player has the server to herself, and shows what should become of the others, but
    // for the moment that their seasons turn.
    except: List<Str> = ["next_season_at"]
    untried = whole_game(players[0], except)
    expected = errand.run(players[0])
    moved = whole_game(players[0], except)

    set_disk_fault(:slow(1s * sync_time))
    replies = tasks.map(players[1..], player => errand.run(player))
    set_disk_fault(:ok)
    for at, player in players[1..] {
      var reply = replies[at]
      if reply.status() == 429 {
        expect refusal_in(reply) == "429 busy" and whole_game(player, except) == untried
        reply = errand.run(player)
      }

      expect (reply.status(), reply.body) == (expected.status(), expected.body)
      expect whole_game(player, except) == moved
    }
  })
}
