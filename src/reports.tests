import json
import server/scenarios { Reply, TestClient, day, move_clock, wait }
import ./names { Name }
import ./plan { Job, Link, Plan }
import ./sample_plans { direct_plan, hub_plan, in_march, job, plain_job, three_lines }
import ./scenes {
  as_asked, clashes_path, close_week, expect_clash, fixed_pair, list_sites, moved_later,
  new_carrier, outcome, plan_path, protect, protect_fixed, receipts_path, schedule_path, seal,
  send_invite, set_up_week, with_server,
}

with scenarios

test "an open week has no clashes or schedule to show" {
  with_server(() => {
    center = set_up_week(:fixed)
    for (path, code) in [(clashes_path, "not_closed"), (schedule_path, "not_decided")] {
      refusal = center.get(path)
      expect refusal.status() == 409 and refusal.text_at("error") == code
    }
  })
}

test "the center sees the clashes and the schedule after closing, but no links" {
  with_server(() => {
    center = set_up_week()
    ann = seal(center, "ann", hub_plan("ann", [job("splice", "09T01:00")]))
    bo = seal(center, "bo", hub_plan("bo", [job("swap", "09T03:15", ["10T01:00"])]))
    expect center.get(clashes_path).status() == 409 and center.get(schedule_path).status() == 409

    close_week(center)
    listed = center.get(clashes_path)
    expect listed.int_at("clashes.size") == 1
    expect listed.text_at("clashes.0.from") == "2027-03-09T03:15:00.000Z"
    expect listed.text_at("clashes.0.to") == "2027-03-09T03:30:00.000Z"
    expect listed.json_at("clashes.0.pair")
      == `{"customer":"bank","a":"leeds","b":"york","route":"any"}`
    expect listed.contains(`{"carrier":"ann","job":"splice"}`)
    expect listed.contains(`{"carrier":"bo","job":"swap"}`)

    schedule = center.get(schedule_path)
    expect schedule.contains(`{"carrier":"ann","decisions":[{"job":"splice","status":"approved"`)
    expect schedule.contains(`{"carrier":"bo","decisions":[{"job":"swap","status":"moved"`)
    for secret in ["line", "spur", "hub"] {
      expect not listed.body.contains(secret) and not schedule.body.contains(secret)
    }

    expect ann.get(clashes_path).status() == 403 and ann.get(schedule_path).status() == 403
  })
}

test "a pair with no sealed path is reported, and later changes don't alter the report" {
  with_server(() => {
    center = set_up_week()
    list_sites(center, ["hull"])
    id = protect(center, "clinic", "york", "hull").text_at("id")
    _ = seal(center, "ann", hub_plan("ann", []))
    close_week(center)
    report = center.get(schedule_path)
    expect report.json_at("protected")
      == `[{"customer":"bank","a":"leeds","b":"york","route":"any"}]`
    expect report.json_at("unprotected")
      == `[{"customer":"clinic","a":"york","b":"hull","route":"any"}]`

    expect center.delete("/pairs/{id}").status() == 204
    carrier = center.get("/carriers").text_at("carriers.0.id")
    expect center.delete("/carriers/{carrier}").status() == 204
    expect center.get(schedule_path).body == report.body
  })
}

test "a carrier that misspelt a customer is missing from its pair's carriers" {
  with_server(() => {
    center = set_up_week(:fixed)
    carriers = three_lines("09", "bnak").map(((name, plan)) => seal(center, name, plan))
    close_week(center)
    expect outcome(carriers[0]) == "held only_path" and outcome(carriers[1]) == as_asked
    schedule = center.get(schedule_path)
    expect schedule.json_at("protected") == "[{fixed_pair("bank", ["north"])}]"
    expect not schedule.body.contains("bnak")
  })
}

test "a job on a shared link clashes for each customer, whose carriers are listed once each" {
  with_server(() => {
    center = set_up_week(:fixed)
    _ = protect_fixed(center, "shop")
    (splice, swap) = (job("splice", "09T01:00", ["09T03:30"]), job("swap", "09T01:00"))
    north = seal(center, "north", direct_plan("leeds", "york", [splice], ["shop", "bank"]))
    south =
      seal(center, "south", hub_plan("south", [Job { ..swap, links: ["south-spur"] }], ["bank"]))
    east = seal(center, "east", direct_plan("leeds", "york", [swap], ["shop"]))
    close_week(center)
    expect outcome(north) == moved_later
      and outcome(south) == as_asked
      and outcome(east) == as_asked

    listed = center.get(clashes_path)
    expect listed.int_at("clashes.size") == 2
    expect_clash(listed, 0, "bank", ["north", "south"])
    expect_clash(listed, 1, "shop", ["east", "north"])
    expect center.get(schedule_path).json_at("protected")
      == "[{fixed_pair("bank", ["north", "south"])},{fixed_pair("shop", ["east", "north"])}]"
  })
}

test "a fixed pair that no link names is unprotected, and has no carriers" {
  with_server(() => {
    center = set_up_week(:fixed)
    plan = direct_plan("leeds", "york", [job("splice", "09T01:00")])
    carriers = ["north", "south"].map(name => seal(center, name, plan))
    close_week(center)
    expect carriers.map(carrier => outcome(carrier)).sorted() == [as_asked, "held route_unknown"]
    expect center.get(schedule_path).json_at("unprotected") == "[{fixed_pair("bank", [])}]"
  })
}

// Each clash on every page, as its hours, its customer and its jobs.
fn all_clashes(center: TestClient) -> List<Text> {
  var all = List<Text>(), page = center.get(clashes_path)
  loop {
    for i in 0..page.int_at("clashes.size") {
      (from, to) = (page.text_at("clashes.{i}.from"), page.text_at("clashes.{i}.to"))
      jobs = List.filled_by(
        page.int_at("clashes.{i}.jobs.size"),
        j => page.text_at("clashes.{i}.jobs.{j}.job"),
      )
      all.push(
        "{from[11..16]}-{to[11..16]} {page.text_at("clashes.{i}.pair.customer")} {jobs.sorted().join(",")}"
      )
    }

    if not page.body.contains(`"next"`) { return all }
    page = center.get("{clashes_path}?from={page.text_at("next")}")
  }
}

test "a long job's clash is listed once for each pair, whatever unrelated work comes and goes" {
  others = List<Name>.filled_by(each(0, 59), i => "customer-{i}")
  with_server(() => {
    center = set_up_week(:fixed)
    for name in others { _ = protect_fixed(center, name) }
    customers: List<Name> = ["bank"] + others
    midnight = in_march("09T00:00")
    _ = seal(
      center,
      "north",
      direct_plan("leeds", "york", [plain_job("long", midnight, 480)], customers),
    )
    short_jobs = List.filled_by(100, i => plain_job("short-{i}", midnight + 2m + 4m * i, 2))
    _ = seal(center, "south", direct_plan("leeds", "york", short_jobs, ["shop"]))
    close_week(center)
    expect all_clashes(center) == customers.map(name => "00:00-08:00 {name} long")
  })
}

test "clashes that follow each other are listed apart if they name different jobs" {
  with_server(() => {
    center = set_up_week(:fixed)
    one = in_march("09T01:00")
    _ = seal(center, "north", direct_plan("leeds", "york", [plain_job("long", one, 120)], ["bank"]))
    hours: List<Job> = [plain_job("first", one, 60), plain_job("second", one + 1h, 60)]
    _ = seal(center, "south", direct_plan("leeds", "york", hours, ["bank"]))
    close_week(center)
    expect all_clashes(center) == ["01:00-02:00 bank first,long", "02:00-03:00 bank long,second"]
  })
}

test "a clash names the cut that's nearest to its pair's first site" {
  with_server(() => {
    center = set_up_week(:fixed)
    reversed = `{"customer":"bank","a":"york","b":"leeds","route":"fixed"}`
    expect center.post("/pairs", reversed).status() == 201
    links: List<Link> = [
      Link { id: "first", a: "leeds", b: "hub", customers: ["bank"] },
      Link { id: "second", a: "hub", b: "york", customers: ["bank"] },
    ]
    jobs: List<Job> = [
      Job { ..plain_job("west", in_march("09T02:00"), 60), links: ["first"] },
      Job { ..plain_job("east", in_march("09T01:00"), 180), links: ["second"] },
    ]

    _ = seal(center, "north", json.encode(Plan { junctions: ["hub"], links, jobs }))
    close_week(center)
    expect all_clashes(center) == [
      "01:00-02:00 bank east",
      "01:00-04:00 bank east",
      "02:00-03:00 bank west",
      "03:00-04:00 bank east",
    ]

    listed = center.get(clashes_path)
    expect [0, 1, 2, 3].map(i => listed.text_at("clashes.{i}.pair.a"))
      == ["leeds", "york", "leeds", "leeds"]
  })
}

test "the clashes come in pages" {
  with_server(() => {
    center = set_up_week()
    for i in 1..30 { _ = protect(center, "shop-{i}", "leeds", "york") }
    plan = hub_plan("ann", [job("first", "09T01:00"), job("second", "10T01:00")])
    _ = seal(center, "ann", plan)
    wait(day)

    first = center.get(clashes_path)
    expect first.int_at("clashes.size") == 50
    expect first.text_at("clashes.49.pair.customer") == "shop-19"
    second = center.get("{clashes_path}?from={first.text_at("next")}")
    expect second.int_at("clashes.size") == 10 and not second.body.contains("next")
    expect second.text_at("clashes.0.pair.customer") == "shop-20"
    for cursor in ["1", "-1.0", "0.-1", "10081.0", "a.b"] {
      expect center.get("{clashes_path}?from={cursor}").status() == 400
    }

    expect center.get("{clashes_path}?from=10080.0").int_at("clashes.size") == 0
  })
}

test "a carrier that's invited again after closing isn't reported as missing" {
  with_server(() => {
    center = set_up_week()
    _ = seal(center, "ann", hub_plan("ann", []))
    close_week(center)
    _ = center.delete("/carriers/{center.get("/carriers").text_at("carriers.0.id")}")
    _ = new_carrier(center, "ann")
    expect center.get(receipts_path).body == `{"sealed":["ann"],"missing":[]}`
  })
}

type Fate = stays | removed | invited_again

fn befall(center: TestClient, name: Str, fate: Fate) {
  if fate is :stays { return }
  listed = center.get("/carriers")
  for i in 0..listed.int_at("carriers.size") {
    if listed.text_at("carriers.{i}.name") != name { continue }
    expect center.delete("/carriers/{listed.text_at("carriers.{i}.id")}").status() == 204
  }

  if fate is :invited_again { expect send_invite(center, name).status() == 201 }
}

test "the receipts name just the plans that count, whatever becomes of a carrier" {
  (seals, before_closing, after_closing) = (each(false, true), each(Fate.all), each(Fate.all))
  with_server(() => {
    center = set_up_week()
    ann = new_carrier(center, "ann")
    if seals {
      expect ann.put(plan_path, hub_plan("ann", [])).status() == 204
    }

    befall(center, "ann", before_closing)
    close_week(center)
    befall(center, "ann", after_closing)

    counts = center.get(schedule_path).contains(`"carrier":"ann"`)
    is_listed = center.get("/carriers").contains(`"name":"ann"`)
    receipts = center.get(receipts_path)
    expect counts == (seals and before_closing is :stays)
    expect receipts.json_at("sealed") == if counts { `["ann"]` } else { "[]" }
    expect receipts.json_at("missing") == if is_listed and not counts { `["ann"]` } else { "[]" }
  })
}
