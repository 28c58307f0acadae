// These tests find each route by themselves, including any that's added later. If one of them can't
// make a request work, send that route one in `set_up_carrier`.
import json
import server/access_test { Customer }
import server/request_search
import server/scenarios { TestClient, anonymous, day, move_clock, wait }
import server/two_worlds
import ./plan { Job }
import ./sample_plans { direct_plan, hub_plan, job }
import ./scenes {
  as_asked, close_week, decisions_path, list_sites, log_in, move_closing, new_carrier, now,
  open_week, outcome, plan_path, protect_fixed, set_up_week, until_decided, week_path, with_server,
}

with scenarios

fn with_center(scene: fn()) {
  with_server(() => {
    center = set_up_week()
    expect open_week(center, "2027-06-07T12:00:00Z", "2027-06-04T12:00:00Z").status() == 201
    scene()
  })
}

// The carrier gets a decided week of its own, and a plan in June's open week.
fn set_up_carrier(name: Str) -> Customer {
  center = log_in("center")
  passwords =
    json.object().put("old_password", "{name} password").put("password", "{name} password")
  expect new_carrier(center, name).put("/password", passwords.finish()).status() == 200
  carrier = log_in(name)
  joined_at = now()
  starts_at = joined_at.round_down(24h) + day * 7 * (2 + center.get("/weeks").int_at("weeks.size"))
  id = open_week(center, "{starts_at}", "{joined_at + 2s}").text_at("id")
  work = Job { ..job("{name}-job", "09T01:00"), links: ["line", "{name}-spur"], starts_at }
  expect carrier.put("/weeks/{id}/plan", hub_plan(name, [work])).status() == 204
  expect carrier.put("/weeks/2027-06-07/plan", hub_plan(name, [])).status() == 204
  expect carrier.delete("/weeks/2027-06-07/plan").status() == 204
  expect carrier.put("/weeks/2027-06-07/plan", hub_plan(name, [], ["{name}-customer"])).status()
    == 204
  expect move_closing(center, joined_at + day * 90, "2027-06-07").status() == 200
  wait(4s)
  expect carrier.get("/weeks/{id}/decisions").status() == 200
  expect center.get("/weeks/{id}/clashes?from=0.0").status() == 200

  spare = log_in(name)
  Customer {
    people: [carrier],
    staff: [center],
    staff_only: [
      "/carriers/*",
      "/pairs/*",
      "POST /sites",
      "POST /weeks",
      "PUT /weeks/:week/closing",
      "DELETE /weeks/:week",
      "/weeks/:week/receipts",
      "/weeks/:week/schedule",
      "/weeks/:week/clashes",
    ],
    leavers: [(spare, spare.new_request("POST", "/logout", ""))],
  }
}

test "each route keeps carriers apart" {
  set_time_limit(5m)

  // The sites and the calendar are the same for every carrier.
  shared: List<access_test.Exception> = [
    :shared_reply("GET /sites"),
    :shared_reply("GET /weeks"),
    :shared("GET /weeks/:week"),
    :shared_input("POST /join", "code"),  // An unused invitation works for whoever is given it.
  ]
  access_test.run(with_center, set_up_carrier, shared)
}

test "no sequence of requests breaks a rule" (seed: request_search.Seed) {
  request_search.run(with_center, seed, set_up_carrier, requests: 400)
}

test "before closing, a carrier can't tell whether a rival has sealed a plan" {
  // A carrier that has no plan gets other refusals than one that has.
  bo_seals = each(false, true)
  two_worlds.run(with_server, worlds => {
    center = set_up_week()
    (ann, bo) = (new_carrier(center, "ann"), new_carrier(center, "bo"))
    _ = worlds.secretly(
      owner: ann,
      outsiders: [bo, anonymous()],
      () => ann.put(plan_path, hub_plan("ann", [job("splice", "09T01:00")])),
    )

    expect bo.get(plan_path).status() == 404 and bo.delete(plan_path).status() == 404
    if bo_seals {
      _ = bo.put(plan_path, hub_plan("bo", [job("swap", "09T01:00")]))
    }
  })
}

test "listing a site doesn't tell the center whether a junction has its name" {
  two_worlds.run(with_server, worlds => {
    center = set_up_week()
    ann = new_carrier(center, "ann")
    plan = hub_plan("ann", [])
    _ = worlds.secretly_either(
      owner: ann,
      outsiders: [center],
      () => ann.put(plan_path, plan),
      () => ann.put(plan_path, plan.replace("hub", "yard")),
    )

    expect center.post("/sites", `{"sites":["hub"]}`).status() == 204
  })
}

// Ann seals one of two plans, and Bo mustn't be able to tell which, even once the week is decided.
// Bo's last job has to get the `status` that's given.
fn expect_same_for_bo(either: Str, other: Str, bo_jobs: List<Job>, status: Str) {
  two_worlds.run(with_server, worlds => {
    center = set_up_week()
    (ann, bo) = (new_carrier(center, "ann"), new_carrier(center, "bo"))
    _ = worlds.secretly_either(
      owner: ann,
      outsiders: [bo, anonymous()],
      () => ann.put(plan_path, either),
      () => ann.put(plan_path, other),
    )

    _ = bo.put(plan_path, hub_plan("bo", bo_jobs))
    close_week(center)
    expect bo.delete(plan_path).status() == 409
    last = "decisions.{bo_jobs.size - 1}"
    decisions = bo.get(decisions_path)
    expect decisions.text_at("{last}.status") == status
    if status == "held" { expect decisions.text_at("{last}.reason") == "clash" }
  })
}

// The job that clashes is Bo's second, so it gives way whoever wins the lot.
test "a held or moved carrier can't tell which links, job or hours it clashed with" {
  is_moved = each(false, true)
  swap = job("swap", "09T01:00", if is_moved { ["09T01:30", "10T01:00"] } else { [] })
  expect_same_for_bo(
    hub_plan("north", [job("splice", "09T00:00")]),
    hub_plan("south", [job("repair", "09T02:00"), job("test", "12T02:00")]),
    [job("paint", "14T01:00"), swap],
    if is_moved { "moved" } else { "held" },
  )
}

test "a carrier that's told `route_unknown` can't tell what a rival sealed" {
  two_worlds.run(with_server, worlds => {
    center = set_up_week()
    list_sites(center, ["hull", "derby"])
    (ann, bo) = (new_carrier(center, "ann"), new_carrier(center, "bo"))
    _ = worlds.secretly_either(
      owner: ann,
      outsiders: [bo, anonymous()],
      () => ann.put(plan_path, direct_plan("leeds", "hull", [job("splice", "09T00:00")])),
      () => ann.put(plan_path, direct_plan("derby", "york", [])),
    )

    _ = bo.put(plan_path, direct_plan("hull", "derby", [job("swap", "09T01:00")]))
    close_week(center)
    expect bo.delete(plan_path).status() == 409
    expect outcome(bo) == "held route_unknown"
  })
}

// Bo's links name the bank and the shop, and Ann's are their backup.
fn expect_approved_for_bo(center: TestClient, bo: TestClient) {
  expect bo.put(plan_path, hub_plan("bo", [], ["shop", "shop"])).status() == 400
  plan = hub_plan("bo", [job("swap", "09T01:00")], ["bank", "shop"])
  expect bo.put(plan_path, plan).status() == 204
  close_week(center)
  expect bo.delete(plan_path).status() == 409
  expect bo.delete(week_path).status() == 403
  expect move_closing(bo, now() + day).status() == 403
  expect outcome(bo) == as_asked
}

test "a carrier can't tell whether a customer that it names is protected" {
  two_worlds.run(with_server, worlds => {
    center = set_up_week(:fixed)
    (ann, bo) = (new_carrier(center, "ann"), new_carrier(center, "bo"))
    _ = ann.put(plan_path, hub_plan("ann", [], ["bank", "shop", "mill"]))
    _ = worlds.secretly_either(
      owner: center,
      outsiders: [bo, anonymous()],
      () => protect_fixed(center, "shop"),
      () => protect_fixed(center, "mill"),
    )

    expect_approved_for_bo(center, bo)
  })
}

test "a carrier can't tell whom a rival carries" {
  two_worlds.run(with_server, worlds => {
    center = set_up_week(:fixed)
    (ann, bo) = (new_carrier(center, "ann"), new_carrier(center, "bo"))
    _ = worlds.secretly_either(
      owner: ann,
      outsiders: [bo, anonymous()],
      () => ann.put(plan_path, hub_plan("ann", [], ["bank", "shop"])),
      () => ann.put(plan_path, hub_plan("ann", [], ["mill", "bank"])),
    )

    expect_approved_for_bo(center, bo)
  })
}

// The job that clashes is Ann's second, so it's moved or held whoever wins the lot.
test "an approved carrier can't tell whether a rival gave way to it" {
  repair = job("repair", "09T02:00", if each(false, true) { ["10T01:00"] } else { [] })
  expect_same_for_bo(
    hub_plan("north", []),
    hub_plan("south", [job("test", "12T02:00"), repair]),
    [job("swap", "09T01:00")],
    "approved",
  )
}

test "nothing from a plan is logged" {
  with_server(() => {
    center = set_up_week()
    ann = new_carrier(center, "ann")
    since = scenarios.checkpoint()
    plan = hub_plan("secret", [job("secret-job", "09T01:00")], ["secret-bank", "secret-shop"])
    expect ann.put(plan_path, plan.replace("shop", "bank")).status() == 400
    expect ann.put(plan_path, plan.replace("shop", "Shop")).status() == 400
    expect ann.put(plan_path, plan.replace("york", "secret-site")).status() == 400
    expect ann.put(plan_path, plan.replace("york", "secret site")).status() == 400
    expect ann.put(plan_path, plan).status() == 204
    wait(day)
    until_decided(center)
    expect since.was_logged("/plan") and since.places_reached("secret").is_empty()
  })
}
