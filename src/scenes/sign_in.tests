// Joining, logging in, tokens, and guessing at passwords.
import tasks
import server/scenarios { BodyType, TestClient, as_user, day, move_clock, wait }
import /src/main { with_server }
import ./helpers {
  bottle_from, leave, log_in, password_of, refusal_in, send_password, sign_up, whole_game,
}

fn is_signed_in(player: TestClient) -> Bool {
  status = player.get("/loft").status()
  expect status is 200 | 401
  status == 200
}

// Joins, and logs in 19 times.
fn twenty_tokens(name: Str) -> List<TestClient> {
  [sign_up(name)] + List.filled_by(19, _ => log_in(name))
}

test "joining and logging in take a form or JSON" with scenarios {
  (joining, logging_in) = (each(BodyType.form, :json), each(BodyType.form, :json))
  with_server(() => {
    joined = send_password("/join", "ann", password_of("ann"), joining)
    logged_in = send_password("/login", "ann", password_of("ann"), logging_in)
    expect [joined, logged_in].all(reply => is_signed_in(as_user("ann").with_login(reply)))
  })
}

test "logging out ends just that token, and the name stays taken" with scenarios {
  with_server(() => {
    (first, second) = (sign_up("ann"), log_in("ann"))
    expect first.post("/logout", "").status() == 204
    expect refusal_in(first.get("/loft")) == "401 bad_key" and is_signed_in(second)
    expect refusal_in(send_password("/join", "ann", password_of("ann"))) == "409 taken"
  })
}

test "a player has 20 tokens, and one more ends the one that's gone longest unused" with scenarios {
  with_server(() => {
    expect twenty_tokens("ann").all(is_signed_in)

    his = twenty_tokens("bo") + [log_in("bo")]
    expect not is_signed_in(his[0]) and his[1..].all(is_signed_in)

    var hers = twenty_tokens("cy")
    expect is_signed_in(hers[0])
    hers.push(log_in("cy"))
    expect is_signed_in(hers[0]) and not is_signed_in(hers[1]) and hers[2..].all(is_signed_in)
  })
}

test "a token ends after 30 days, even if it's in use" with scenarios {
  with_server(() => {
    ann = sign_up("ann")
    move_clock(day * 30 - 1m)
    expect is_signed_in(ann)
    move_clock(2m)
    expect not is_signed_in(ann)
  })
}

const too_many_guesses = "Too many wrong passwords. Wait a while, and try again."

test "leaving allows only ten wrong guesses in a row, even just after joining" with scenarios {
  with_server(() => {
    ann = sign_up("ann")
    bottle_from(ann, 1, 2)
    before = whole_game(ann)
    for guess in 1..=10 {
      expect refusal_in(leave(ann, "wrong guess {guess}")) == "403 bad_password"
    }

    for password in ["wrong guess 11", password_of("ann")] {
      refused = leave(ann, password)
      expect refusal_in(refused) == "429 too_many" and refused.header("retry-after") != "0"
      expect refused.text_at("message") == too_many_guesses
    }

    expect whole_game(ann) == before
  })
}

test "logging in tells a guesser to wait in the same words as leaving does" with scenarios {
  with_server(() => {
    _ = sign_up("ann")
    replies = tasks.map_index(60, _ => send_password("/login", "ann", "wrong guess"))
    refused = replies.filter(reply => reply.status() != 401)
    expect not refused.is_empty()
    for reply in refused {
      expect (refusal_in(reply), reply.text_at("message")) == ("429 too_many", too_many_guesses)
    }
  })
}

// Whether this has no name from a program in it, such as `Limits.per_name` or `max_body`.
fn is_plain_english(message: Str) -> Bool {
  message.words().all(word => not word.has('_') and not word.trim_suffix(".").has('.'))
}

table Door | method: Str | path: Str {
  joining  | "POST"      | "/join"
  logging  | "POST"      | "/login"
  leaving  | "DELETE"    | "/me"
}

// Someone sends a wrong password several times at once, and then may pause.
type BurstSize = Int where 1 <= it <= 16
data Burst { door: Door, size: BurstSize, pause: u8? }
type Bursts = List<Burst> where 1 <= it.size <= 4

test "however passwords are guessed, each refusal is in plain English" (bursts: Bursts)
    with scenarios {
  with_server(() => {
    ann = sign_up("ann").with_timeout(2m)
    for Burst { door, size, pause } in bursts {
      guess = `{"name":"ann","password":"a wrong guess"}`
      for reply in tasks.map_index(size, _ => ann.call(door.method, door.path, guess)) {
        message = reply.text_at("message")
        expect (message, is_plain_english(message)) == (message, true)
        if reply.status() != 429 { continue }

        // Too many requests at once isn't the same as too many wrong passwords.
        expect refusal_in(reply) == "429 too_many"
        expect message == too_many_guesses
          or (door is :leaving and size > 8 and message.contains("too many calls open"))
      }

      wait(1s * Int(pause else 0))
    }
  })
}
