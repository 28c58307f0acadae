// Helpers for the tests that run the real server on a simulated network, disk and clock.
import json
import server/scenarios { Reply, TestClient, anonymous, as_user, becomes_true }
import ./main

pub fn with_server(scene: fn()) {
  settings: List<Text> = ["CENTER_NAME=center", "CENTER_PASSWORD=center password"]
  scenarios.run(main.main, settings: settings, scene)
}

pub fn log_in(name: Str) -> TestClient {
  login = json.object().put("name", name).put("password", "{name} password").finish()
  as_user(name).with_login(anonymous().post("/login", login))
}

pub fn send_invite(center: TestClient, name: Str) -> Reply {
  center.post("/carriers", json.object().put("name", name).finish())
}

pub fn accept(invitation: Reply, password: Str) -> Reply {
  form = json.object().put("code", invitation.text_at("code")).put("password", password)
  anonymous().post("/join", form.finish())
}

pub fn new_carrier(center: TestClient, name: Str) -> TestClient {
  expect accept(send_invite(center, name), "{name} password").status() == 204
  log_in(name)
}

pub fn protect(center: TestClient, customer: Str, a: Str, b: Str) -> Reply {
  center.post("/pairs", json.object().put("customer", customer).put("a", a).put("b", b).finish())
}

// Adds a fixed pair from leeds to york.
pub fn protect_fixed(center: TestClient, customer: Str) -> Reply {
  pair = json.object().put("customer", customer).put("a", "leeds").put("b", "york")
  center.post("/pairs", pair.put("route", "fixed").finish())
}

pub fn open_week(center: TestClient, starts_at: Str, closes_at: Str) -> Reply {
  week = json.object().put("starts_at", starts_at).put("closes_at", closes_at)
  center.post("/weeks", week.finish())
}

pub fn move_closing(client: TestClient, closes_at: Moment, week: Str = "2027-03-08") -> Reply {
  client.put("/weeks/{week}/closing", json.object().put("closes_at", closes_at).finish())
}

pub fn now() -> Moment { Moment.from_ms(scenarios.checkpoint().at) }

pub const plan_path = "/weeks/2027-03-08/plan"
pub const decisions_path = "/weeks/2027-03-08/decisions"

// Protects a bank's two sites, and opens the week of March 8, which closes in under a day.
pub fn set_up_center() -> TestClient {
  center = log_in("center")
  expect center.post("/sites", `{"sites":["leeds","york"]}`).status() == 204
  expect protect(center, "bank", "leeds", "york").status() == 201
  expect open_week(center, "2027-03-08T12:00:00Z", "2027-03-02T08:00:00Z").status() == 201
  center
}

// The same, but the bank's pair is fixed, and hull is listed too.
pub fn set_up_fixed_bank() -> TestClient {
  center = log_in("center")
  expect center.post("/sites", `{"sites":["leeds","hull","york"]}`).status() == 204
  expect protect_fixed(center, "bank").status() == 201
  expect open_week(center, "2027-03-08T12:00:00Z", "2027-03-02T08:00:00Z").status() == 201
  center
}

pub fn until_decided(center: TestClient) {
  expect becomes_true(5m, () => center.get("/weeks/2027-03-08").text_at("stage") == "decided")
}
