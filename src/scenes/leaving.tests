// Deleting an account, which takes its own password. sign_in.tests has the limit on guesses.
import server/scenarios {
  TestClient, count_files_containing, day, kill, move_clock, power_loss, start, wait,
}
import /src/main { with_server }
import ./helpers {
  bottle_from, leave, log_in, password_of, refusal_in, sell_at_market, send_password, sign_up,
  whole_game,
}

fn ann_with_two_bottles() -> TestClient {
  ann = sign_up("ann")
  bottle_from(ann, 1, 2)
  ann
}

test "leaving takes an old session's password, and erases the player's rows" with scenarios {
  with_server(() => {
    ann = sign_up("ann")
    id = send_password("/login", "ann", password_of("ann")).text_at("id")
    bottle_from(ann, 1, 1)
    _ = sell_at_market(ann, [1])
    wait(day)
    expect refusal_in(ann.delete("/me")) == "403 bad_password"
    expect count_files_containing(id) > 0  // Each of her rows has her id in it.

    expect leave(ann, password_of("ann")).status() == 204
    wait(day * 2)
    expect count_files_containing(id) == 0
  })
}

test "leaving with a wrong password is refused just after joining" with scenarios {
  with_server(() => {
    ann = ann_with_two_bottles()
    before = whole_game(ann)
    expect refusal_in(leave(ann, "the wrong password")) == "403 bad_password"
    expect whole_game(ann) == before

    kill()
    start([])
    expect whole_game(ann) == before
  })
}

test "leaving with a missing or empty password is refused" with scenarios {
  with_server(() => {
    ann = ann_with_two_bottles()
    before = whole_game(ann)
    for body in ["", `{}`, `{"password":""}`] {
      expect refusal_in(ann.call("DELETE", "/me", body)) == "403 bad_password"
      expect whole_game(ann) == before
    }
  })
}

test "leaving with a wrong password is refused just after logging in" with scenarios {
  with_server(() => {
    ann = ann_with_two_bottles()
    wait(day)
    returning = log_in("ann")
    before = whole_game(ann)
    expect refusal_in(leave(returning, "the wrong password")) == "403 bad_password"
    expect whole_game(ann) == before and whole_game(returning) == before
  })
}

test "leaving with another player's password is refused" with scenarios {
  with_server(() => {
    (ann, bob) = (ann_with_two_bottles(), sign_up("bob"))
    (hers, his) = (whole_game(ann), whole_game(bob))
    expect refusal_in(leave(ann, password_of("bob"))) == "403 bad_password"
    expect whole_game(ann) == hers and whole_game(bob) == his
  })
}

test "leaving with the right password works after a wrong one" with scenarios {
  with_server(() => {
    ann = ann_with_two_bottles()
    expect refusal_in(leave(ann, "the wrong password")) == "403 bad_password"
    expect leave(ann, password_of("ann")).status() == 204
    expect refusal_in(ann.get("/loft")) == "401 bad_key"
    expect refusal_in(send_password("/login", "ann", password_of("ann"), :json))
      == "401 bad_password"
  })
}

// What someone who has Ann's token might send in place of her password.
table Guess   | body: Str {
  no_body     | ""
  left_out    | `{}`
  null        | `{"password":null}`
  empty       | `{"password":""}`
  her_name    | `{"password":"ann"}`
  bobs        | `{"password":"bob password"}`
  bobs_login  | `{"name":"bob","password":"bob password"}`
  cut_short   | `{"password":"ann passwor"}`
  padded      | `{"password":"ann password "}`
  capitalized | `{"password":"Ann password"}`
}

type Interlude = clock_ahead(u8) | clock_back(u8) | new_login | restart
data Attempt { after: Interlude?, guess: Guess }
type Attempts = List<Attempt> where it.size <= 9  // This leaves Ann one of her ten tries.

test "whenever it's tried, only a player's own password deletes their game" (attempts: Attempts)
    with scenarios {
  with_server(() => {
    var ann = ann_with_two_bottles()
    _ = sign_up("bob")
    for attempt in attempts {
      // Steps of five minutes keep a season from turning during an attempt.
      match attempt.after {
        some(:clock_ahead(steps)) => move_clock(5m * Int(steps))
        some(:clock_back(steps)) => move_clock(5m * -Int(steps))
        some(:new_login) => ann = log_in("ann")
        some(:restart) => {
          power_loss()
          start([])
        }
        none => {}
      }

      before = whole_game(ann)
      expect refusal_in(ann.call("DELETE", "/me", attempt.guess.body)) == "403 bad_password"
      expect whole_game(ann) == before
    }

    expect leave(ann, password_of("ann")).status() == 204
    expect refusal_in(ann.get("/loft")) == "401 bad_key"
  })
}
