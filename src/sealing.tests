import json
import tasks
import server/scenarios { day, wait }
import ./names { Name }
import ./plan { Link, Plan }
import ./sample_plans { hub_plan, in_march, job }
import ./scenes { new_carrier, plan_path, receipts_path, set_up_week, with_server }

with scenarios

test "a carrier can replace and withdraw its plan, which only it can read" {
  with_server(() => {
    center = set_up_week()
    (ann, bo) = (new_carrier(center, "ann"), new_carrier(center, "bo"))
    expect ann.put(plan_path, hub_plan("ann", [job("first", "09T01:00")])).status() == 204
    expect ann.put(plan_path, hub_plan("ann", [job("second", "09T01:00")])).status() == 204
    expect ann.put(plan_path, hub_plan("ann", [job("third", "19T01:00")])).text_at("field")
      == "jobs[0].starts_at"
    expect ann.get(plan_path).text_at("jobs.0.id") == "second"
    expect bo.get(plan_path).status() == 404 and center.get(plan_path).status() == 404
    expect center.put(plan_path, hub_plan("center", [])).status() == 403
    expect center.get(receipts_path).body == `{"sealed":["ann"],"missing":["bo"]}`

    expect bo.delete(plan_path).status() == 404
    expect ann.delete(plan_path).status() == 204
    expect ann.get(plan_path).status() == 404
  })
}

fn plan_naming(customers: Str) -> Text {
  `{"links":[{"id":"line","a":"leeds","b":"york","customers":` + customers + `}],"jobs":[]}`
}

test "a link may name any customers once each, and they read back in the order sent" {
  with_server(() => {
    ann = new_carrier(set_up_week(), "ann")
    _ = ann.put(plan_path, `{"links":[{"id":"line","a":"leeds","b":"york"}],"jobs":[]}`)
    expect ann.get(plan_path).json_at("links.0.customers") == "[]"
    expect ann.put(plan_path, plan_naming(`["shop","bank"]`)).status() == 204
    for (customers, field) in [
      (`["bank","bank"]`, "links[0].customers[1]"),
      (`["Bank"]`, "links[0].customers[0]"),
    ] {
      refusal = ann.put(plan_path, plan_naming(customers))
      expect refusal.status() == 400 and refusal.text_at("field") == field
    }

    expect ann.get(plan_path).json_at("links.0.customers") == `["shop","bank"]`
  })
}

test "a plan's links may name 10,000 customers in all" {
  with_server(() => {
    ann = new_carrier(set_up_week(), "ann")
    customers: List<Name> = ["shop", "bank", "mill", "clinic", "farm"]
    links = List.filled_by(2_000, i => Link { id: "line-{i}", a: "leeds", b: "york", customers })
    full = Plan { links, jobs: [] }
    expect ann.put(plan_path, json.encode(full)).status() == 204

    var overfull = copy full
    overfull.links[7].customers.push("school")
    refusal = ann.put(plan_path, json.encode(overfull))
    expect refusal.status() == 400 and refusal.text_at("field") == "links"
    expect json.decode<Plan>(ann.get(plan_path).body) == full
  })
}

test "a plan can't change after closing" {
  with_server(() => {
    ann = new_carrier(set_up_week(), "ann")
    _ = ann.put(plan_path, hub_plan("ann", [job("splice", "09T01:00")]))
    wait(day)
    expect ann.put(plan_path, hub_plan("ann", [])).text_at("error") == "closed"
    expect ann.delete(plan_path).status() == 409
    expect ann.get(plan_path).text_at("jobs.0.id") == "splice"
  })
}

test "a removed carrier's plan is withdrawn, even if it's sealed at that moment" {
  with_server(() => {
    center = set_up_week()
    ann = new_carrier(center, "ann")
    id = center.get("/carriers").text_at("carriers.0.id")
    (sealing, removal) = simulate(
      only: [],
      () => tasks.all(
        () => ann.put(plan_path, hub_plan("ann", [])).status(),
        () => center.delete("/carriers/{id}").status(),
      ),
    )

    expect (sealing == 204 or sealing == 401) and removal == 204
    expect scenarios.stored_rows("plans").is_empty()
  })
}

test "a plan's body may have 2 MiB" {
  with_server(() => {
    ann = new_carrier(set_up_week(), "ann")
    first = hub_plan("ann", [job("first", "09T01:00")])
    expect ann.put(plan_path, first.pad_end(2_097_152)).status() == 204

    refusal = ann.put(plan_path, hub_plan("ann", [job("second", "09T01:00")]).pad_end(2_097_153))
    expect refusal.status() == 413 and refusal.text_at("error") == "too_large"
    expect ann.get(plan_path).body == first
  })
}

table PlanList | limit: Int | field: Str {
  junctions    | 2_000      | "junctions"
  links        | 2_000      | "links"
  jobs         | 100        | "jobs"
  job_links    | 50         | "jobs[0].links"
  alternatives | 7          | "jobs[0].alternatives"
}

// These are a Job and a Plan without their limits.
data LongJob {
  id: Text,
  links: List<Text> = ["link-0"],
  starts_at: Moment,
  minutes: Int = 60,
  overrun_minutes: Int = 0,
  alternatives: List<Moment> = [],
}

data LongPlan is json.Json { junctions: List<Text> = [], links: List<Link>, jobs: List<LongJob> }

// A plan that's valid but for the size of that list.
fn plan_with(list: PlanList, size: Size) -> Text {
  starts_at = in_march("09T01:00")
  links = List.filled_by(size, i => Link { id: "link-{i}", a: "leeds", b: "york" })
  jobs = List.filled_by(size, i => LongJob { id: "job-{i}", starts_at })
  var plan = LongPlan { links: links[..1], jobs: jobs[..1] }
  match list {
    :junctions => plan.junctions = List.filled_by(size, i => "junction-{i}")
    :links => plan.links = links
    :jobs => plan.jobs = jobs
    :job_links => (plan.links, plan.jobs[0].links) = (links, links.map(link => "{link.id}"))
    :alternatives => plan.jobs[0].alternatives = List.filled_by(size, i => starts_at + 1h * (i + 1))
  }

  json.encode(plan)
}

test "each of a plan's lists may reach its limit, and go no further" {
  list = each(PlanList.all)
  with_server(() => {
    ann = new_carrier(set_up_week(), "ann")
    expect ann.put(plan_path, plan_with(list, list.limit)).status() == 204
    refusal = ann.put(plan_path, plan_with(list, list.limit + 1))
    expect refusal.status() == 400 and refusal.text_at("field") == list.field
  })
}

test "a plan's faults are found in its customers, its junctions, its links and then its jobs" {
  with_server(() => {
    ann = new_carrier(set_up_week(), "ann")
    link = Link { id: "spur", a: "leeds", b: "nowhere", customers: ["bank", "bank"] }
    var plan = Plan { junctions: ["york"], links: [link], jobs: [job("splice", "09T01:00")] }
    expect ann.put(plan_path, json.encode(plan)).text_at("field") == "links[0].customers[1]"
    plan.links[0].customers = ["bank"]
    expect ann.put(plan_path, json.encode(plan)).text_at("field") == "junctions[0]"
    plan.junctions = []
    expect ann.put(plan_path, json.encode(plan)).text_at("field") == "links[0].b"
    plan.links[0].b = "york"
    expect ann.put(plan_path, json.encode(plan)).text_at("field") == "jobs[0].links[0]"
    plan.links[0].id = "line"
    expect ann.put(plan_path, json.encode(plan)).status() == 204
  })
}

test "the center can't seal a plan" {
  with_server(() => {
    refusal = set_up_week().put(plan_path, hub_plan("center", []))
    expect refusal.status() == 403 and refusal.text_at("error") == "not_a_carrier"
  })
}
