// What the scenes share: one helper for each request that a player makes, and for each thing that
// they read back.
import json
import server/scenarios { BodyType, Reply, TestClient, anonymous, as_user }

pub fn password_of(name: Str) -> Text { "{name} password" }

// `path` is /join or /login.
pub fn send_password(path: Str, name: Str, password: Str, body_type: BodyType = :form) -> Reply {
  body = if body_type is :form {
    "name={name}&password={password.replace(" ", "+")}"
  } else {
    json.object().put("name", name).put("password", password).finish()
  }

  anonymous().with_timeout(2m).post(path, body, body_type)
}

pub fn sign_up(name: Str) -> TestClient {
  as_user(name).with_login(send_password("/join", name, password_of(name)))
}

pub fn log_in(name: Str) -> TestClient {
  as_user(name).with_login(send_password("/login", name, password_of(name)))
}
