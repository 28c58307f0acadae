// Helpers for the tests that run the real server on a simulated network, disk and clock.
import json
import time
import server/scenarios {
  Reply, TestClient, anonymous, as_user, becomes_true, day, move_clock, set_disk_fault, wait,
}
import ./main
import ./state { Route }
import ./sample_plans { bank_line, in_march, job }

pub fn with_server(scene: fn()) {
  settings: List<Text> = ["CENTER_NAME=center", "CENTER_PASSWORD=center password"]
  scenarios.run(main.main, settings: settings, scene)
}

pub fn log_in(name: Str) -> TestClient {
  login = json.object().put("name", name).put("password", "{name} password").finish()
  as_user(name).with_login(anonymous().post("/login", login))
}

pub fn send_invite(center: TestClient, name: Str) -> Reply {
  center.post("/carriers", json.object().put("name", name).finish())
}

pub fn accept(invitation: Reply, password: Str) -> Reply {
  form = json.object().put("code", invitation.text_at("code")).put("password", password)
  anonymous().post("/join", form.finish())
}

pub fn new_carrier(center: TestClient, name: Str) -> TestClient {
  expect accept(send_invite(center, name), "{name} password").status() == 204
  log_in(name)
}

pub fn list_sites(center: TestClient, sites: [Text]) {
  expect center.post("/sites", json.object().put("sites", sites).finish()).status() == 204
}

pub fn protect(center: TestClient, customer: Str, a: Str, b: Str) -> Reply {
  center.post("/pairs", json.object().put("customer", customer).put("a", a).put("b", b).finish())
}

// Adds a fixed pair from leeds to york.
pub fn protect_fixed(center: TestClient, customer: Str) -> Reply {
  pair = json.object().put("customer", customer).put("a", "leeds").put("b", "york")
  center.post("/pairs", pair.put("route", "fixed").finish())
}

// Unless told otherwise, it opens the week of March 8, to close in under a day.
pub fn open_week(
  center: TestClient,
  starts_at: Str = "2027-03-08T12:00:00Z",
  closes_at: Str = "2027-03-02T08:00:00Z",
) -> Reply {
  week = json.object().put("starts_at", starts_at).put("closes_at", closes_at)
  center.post("/weeks", week.finish())
}

pub fn move_closing(client: TestClient, closes_at: Moment, week: Str = "2027-03-08") -> Reply {
  client.put("/weeks/{week}/closing", json.object().put("closes_at", closes_at).finish())
}

pub fn now() -> Moment { Moment.from_ms(scenarios.checkpoint().at) }

// A scene starts on Monday 2027-03-01, just after 09:00. Most are about the week of March 8.
pub const week_path = "/weeks/2027-03-08"
pub const plan_path = "/weeks/2027-03-08/plan"
pub const decisions_path = "/weeks/2027-03-08/decisions"
pub const receipts_path = "/weeks/2027-03-08/receipts"
pub const schedule_path = "/weeks/2027-03-08/schedule"
pub const clashes_path = "/weeks/2027-03-08/clashes"

// Lists leeds and york. This and the next two return the center.
pub fn set_up_sites() -> TestClient {
  center = log_in("center")
  list_sites(center, ["leeds", "york"])
  center
}

// Also protects the bank's pair, from leeds to york.
pub fn set_up_bank(route: Route) -> TestClient {
  center = set_up_sites()
  added = match route {
    :any => protect(center, "bank", "leeds", "york")
    :fixed => protect_fixed(center, "bank")
  }

  expect added.status() == 201
  center
}

// Also opens the week.
pub fn set_up_week(route: Route = :any) -> TestClient {
  center = set_up_bank(route)
  expect open_week(center).status() == 201
  center
}

pub fn until_decided(center: TestClient) {
  expect becomes_true(5m, () => center.get(week_path).text_at("stage") == "decided")
}

// Admits a carrier, which seals this plan.
pub fn seal(center: TestClient, name: Str, plan: Str) -> TestClient {
  carrier = new_carrier(center, name)
  expect carrier.put(plan_path, plan).status() == 204
  carrier
}

pub fn close_week(center: TestClient) {
  move_clock(day)
  until_decided(center)
}

// What became of the carrier's first job: its status, and then its start or its reason.
pub fn outcome(carrier: TestClient, week: Str = "2027-03-08") -> Text {
  decisions = carrier.get("/weeks/{week}/decisions")
  status = decisions.text_at("decisions.0.status")
  detail = if status == "held" { "reason" } else { "starts_at" }
  "{status} {decisions.text_at("decisions.0.{detail}")}"
}

// What `outcome` gives for a job that asks for 01:00 on March 9, and may move to 03:30.
pub const as_asked = "approved 2027-03-09T01:00:00.000Z"
pub const moved_later = "moved 2027-03-09T03:30:00.000Z"

// The bank's pair is fixed, and North has sealed work on one of its lines. Returns the center,
// North, and the time at which the week was opened.
pub fn set_up_north(closes_in: Duration) -> (TestClient, TestClient, Moment) {
  center = set_up_bank(:fixed)
  north = new_carrier(center, "north")
  opened_at = now()
  expect open_week(center, closes_at: "{opened_at + closes_in}").status() == 201
  expect north.put(plan_path, bank_line([job("splice", "09T01:00")])).status() == 204
  (center, north, opened_at)
}

pub fn wait_until(moment: Moment) { wait(moment - now()) }

pub fn stage_at(moment: Moment, client: TestClient) -> Text {
  wait_until(moment)
  client.get(week_path).text_at("stage")
}

pub fn closing_time(client: TestClient) -> Moment {
  time.parse(client.get(week_path).text_at("closes_at")) else panic("a bad time")
}

// Expects the week to stay open until then, and North's job to be decided within a second.
pub fn expect_closes_at(closes_at: Moment, north: TestClient) {
  expect closing_time(north) == closes_at
  if now() < closes_at - 100ms { expect stage_at(closes_at - 100ms, north) == "open" }
  expect stage_at(max(now(), closes_at) + 1s, north) == "decided"
  expect north.get(decisions_path).text_at("decisions.0.job") == "splice"
}

// How long it is until the week closes, if it was opened with the usual closing time.
pub fn time_to_closing() -> Duration { in_march("02T08:00") - now() }

// Passes the deadline with a full disk, so that the step that closes the week waits to try again.
pub fn delay_closing(center: TestClient) {
  set_disk_fault(:full)
  move_clock(day)
  wait(5m)
  set_disk_fault(:ok)
  expect center.get(week_path).text_at("stage") == "open"
}

// A fixed pair from leeds to york, as the schedule shows it.
pub fn fixed_pair(customer: Str, carriers: [Text]) -> Text {
  pair = json.object().put("customer", customer).put("a", "leeds").put("b", "york")
  pair.put("route", "fixed").put("carriers", carriers).finish()
}

// Expects that clash to be a fixed pair's, from 01:00 to 03:30, between these carriers' jobs.
pub fn expect_clash(listed: Reply, index: Int, customer: Str, carriers: [Text]) {
  clash = "clashes.{index}"
  expect listed.text_at("{clash}.from") == "2027-03-09T01:00:00.000Z"
  expect listed.text_at("{clash}.to") == "2027-03-09T03:30:00.000Z"
  expect listed.json_at("{clash}.pair")
    == `{"customer":"` + customer + `","a":"leeds","b":"york","route":"fixed"}`
  found = List.filled_by(
    listed.int_at("{clash}.jobs.size"),
    i => listed.text_at("{clash}.jobs.{i}.carrier"),
  )
  expect found.sorted() == carriers
}
