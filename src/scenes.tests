// Helpers for the tests that run the real server on a simulated network, disk and clock.
import json
import server/scenarios { Reply, TestClient, anonymous, as_user }
import ./main

pub fn with_server(scene: fn()) {
  settings: List<Text> = ["CENTER_NAME=center", "CENTER_PASSWORD=center password"]
  scenarios.run(main.main, settings: settings, scene)
}

pub fn log_in(name: Str) -> TestClient {
  login = json.object().put("name", name).put("password", "{name} password").finish()
  as_user(name).with_login(anonymous().post("/login", login))
}

pub fn send_invite(center: TestClient, name: Str) -> Reply {
  center.post("/carriers", json.object().put("name", name).finish())
}

pub fn accept(invitation: Reply, password: Str) -> Reply {
  form = json.object().put("code", invitation.text_at("code")).put("password", password)
  anonymous().post("/join", form.finish())
}

pub fn new_carrier(center: TestClient, name: Str) -> TestClient {
  expect accept(send_invite(center, name), "{name} password").status() == 204
  log_in(name)
}

pub fn protect(center: TestClient, customer: Str, a: Str, b: Str) -> Reply {
  center.post("/pairs", json.object().put("customer", customer).put("a", a).put("b", b).finish())
}

pub fn open_week(center: TestClient, starts_at: Str, closes_at: Str) -> Reply {
  week = json.object().put("starts_at", starts_at).put("closes_at", closes_at)
  center.post("/weeks", week.finish())
}
