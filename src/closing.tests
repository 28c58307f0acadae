import json
import random
import time
import server/scenarios { Reply, TestClient, day, kill, move_clock, set_disk_fault, start, wait }
import ./plan { Job, Link, Plan }
import ./state { Pair }
import ./sample_plans { direct_plan, hub_plan, in_march, job, plain_job }
import ./scenes {
  as_asked, clashes_path, close_week, decisions_path, delay_closing, list_sites, move_closing,
  new_carrier, now, open_week, outcome, plan_path, protect, schedule_path, seal, send_invite,
  set_up_week, time_to_closing, until_decided, week_path, with_server,
}

with scenarios

test "a job is moved so that a rival's can go ahead, and each hears only of its own" {
  with_server(() => {
    center = set_up_week()
    ann = seal(center, "ann", hub_plan("ann", [job("splice", "09T01:00")]))
    bo = seal(center, "bo", hub_plan("bo", [job("swap", "09T03:15", ["09T03:29", "09T03:30"])]))
    expect ann.get(decisions_path).text_at("error") == "not_decided"

    wait(day)
    until_decided(center)
    expect ann.get(decisions_path).json_at("decisions")
      == `[{"job":"splice","status":"approved","starts_at":"2027-03-09T01:00:00.000Z"}]`
    expect bo.get(decisions_path).json_at("decisions")
      == `[{"job":"swap","status":"moved","starts_at":"2027-03-09T03:30:00.000Z"}]`
    expect new_carrier(center, "cy").get(decisions_path).status() == 404
  })
}

test "a week closes even if the server was down at the time, and stays closed" {
  with_server(() => {
    center = set_up_week()
    ann = new_carrier(center, "ann")
    kill()
    wait(day)
    start([])
    until_decided(center)
    move_clock(-day)
    expect ann.put(plan_path, hub_plan("ann", [])).status() == 409
  })
}

// The week of March 8 starts and closes at this time.
fn noon() -> Moment { in_march("08T12:00") }

// North and South each have one of the bank's lines. Returns the center, North and South.
fn close_at_noon(norths: List<Job>, souths: List<Job>) -> (TestClient, TestClient, TestClient) {
  center = set_up_week(:fixed)
  expect move_closing(center, noon()).status() == 200
  move_clock(noon() - now() - 1m)
  north = seal(center, "north", direct_plan("leeds", "york", norths, ["bank"]))
  south = seal(center, "south", direct_plan("leeds", "york", souths, ["bank"]))
  (center, north, south)
}

fn stay_down_until(moment: Moment) {
  kill()
  wait(moment - now())
  start([])
}

test "a job isn't given a time that passed while the server was down" {
  with_server(() => {
    (center, north, south) = close_at_noon(
      [plain_job("a", noon(), 30, [noon() + day]), plain_job("b", noon(), 30)],
      [plain_job("c", noon() + 10m, 30)],
    )

    stay_down_until(noon() + 65s)
    until_decided(center)
    for _ in 0..2 {
      norths = north.get(decisions_path)
      expect norths.json_at("decisions.0")
        == `{"job":"a","status":"moved","starts_at":"2027-03-09T12:00:00.000Z"}`
      expect norths.text_at("decisions.1.status") == "held"
      expect norths.text_at("decisions.1.reason") == "too_late"
      expect south.get(decisions_path).json_at("decisions")
        == `[{"job":"c","status":"approved","starts_at":"2027-03-08T12:10:00.000Z"}]`

      // The clashes go by the requested times.
      listed = center.get(clashes_path)
      expect listed.int_at("clashes.size") == 1 and listed.int_at("clashes.0.jobs.size") == 3
      expect listed.text_at("clashes.0.from") == "2027-03-08T12:10:00.000Z"
      stay_down_until(now() + 1h)
    }
  })
}

test "a week that closes on time at its start can have work in its first minute" {
  with_server(() => {
    (center, north, _) =
      close_at_noon([plain_job("a", noon(), 30, [noon() + day]), plain_job("b", noon(), 30)], [])
    until_decided(center)
    for i, id in ["a", "b"] {
      expect north.get(decisions_path).json_at("decisions.{i}")
        == `{"job":"` + id + `","status":"approved","starts_at":"2027-03-08T12:00:00.000Z"}`
    }
  })
}

// Up to three jobs of a minute, which each offer some of the week's first six minutes.
fn random_jobs(edit rng: random.Rng) -> List<Job> {
  var times = List.filled_by(6, minute => noon() + 1m * minute)
  List.filled_by(rng.between(1, 3), i => {
    rng.shuffle(edit times)
    plain_job("job-{i}", times[0], 1, times[1..rng.between(1, 3)])
  })
}

// The start that each of a carrier's jobs was given.
fn starts_in(decisions: Reply) -> List<Moment?> {
  List.filled_by(decisions.int_at("decisions.size"), i => {
    if decisions.text_at("decisions.{i}.status") == "held" { return none }
    time.parse(decisions.text_at("decisions.{i}.starts_at"))
  })
}

test "however late the check, each job gets its best time that's safe and isn't over" (seed: Int) {
  with_server(() => {
    var rng = random.new(seed)
    plans = [random_jobs(edit rng), random_jobs(edit rng)]
    (center, north, south) = close_at_noon(plans[0], plans[1])
    this_minute = noon() + 1m * rng.below(7)
    stay_down_until(this_minute + 1s * rng.below(55))
    until_decided(center)

    replies = [north.get(decisions_path), south.get(decisions_path)]
    for own, jobs in plans {
      (reply, rivals) = (replies[own], starts_in(replies[1 - own]))
      for i, work in jobs {
        left = work.offered_times().filter(offered => offered >= this_minute)
        best = left.filter(offered => not rivals.has(offered)).first()
        expect starts_in(reply)[i] == best
        if best is none {
          expect reply.text_at("decisions.{i}.reason")
            == if left.is_empty() { "too_late" } else { "clash" }
        } else {
          expect reply.text_at("decisions.{i}.status")
            == if best == work.starts_at { "approved" } else { "moved" }
        }
      }
    }
  })
}

test "a pair that's listed at the deadline is protected, even if the week is closed late" {
  with_server(() => {
    center = set_up_week()
    _ = seal(center, "ann", hub_plan("ann", [job("splice", "09T01:00")]))
    pair = center.get("/pairs").text_at("pairs.0.id")
    delay_closing(center)
    expect center.delete("/pairs/{pair}").text_at("error") == "closing"
    expect protect(center, "shop", "leeds", "york").text_at("error") == "closing"

    until_decided(center)
    schedule = center.get(schedule_path)
    expect schedule.text_at("carriers.0.decisions.0.status") == "held"
    expect center.delete("/pairs/{pair}").status() == 204
  })
}

test "a junction counts as a site only if its name was listed by the deadline, however late the closing" {
  is_in_time = each(false, true)
  with_server(() => {
    center = set_up_week()
    links: List<Link> = [Link { id: "line", a: "leeds", b: "hull" }]
    plan = Plan { junctions: ["hull"], links, jobs: [job("splice", "09T01:00")] }
    ann = seal(center, "ann", json.encode(plan))
    if is_in_time { list_sites(center, ["hull"]) }

    delay_closing(center)
    list_sites(center, ["hull"])
    expect center.get(week_path).text_at("stage") == "open"

    until_decided(center)
    expect outcome(ann) == if is_in_time { "held route_unknown" } else { as_asked }
  })
}

test "a carrier can't back itself up, even if closing is late and the clock is set back" {
  with_server(() => {
    center = set_up_week()
    _ = seal(center, "ann", hub_plan("ann", []))
    id = center.get("/carriers").text_at("carriers.0.id")
    delay_closing(center)
    expect center.delete("/carriers/{id}").status() == 204

    // The week takes plans again, and still has the one from Ann's old account.
    move_clock(-day)
    expect send_invite(center, "ann").status() == 409

    close_week(center)
    expect new_carrier(center, "ann").put(plan_path, hub_plan("ann", [])).status() == 409
  })
}

test "a plan that's sealed at the last moment is either refused or decided" {
  with_server(() => {
    center = set_up_week()
    carriers = ["ann", "bo", "cy"].map(name => new_carrier(center, name))
    move_clock(time_to_closing() - 2s)
    wait(time_to_closing() - 10ms)
    statuses = simulate(only: [], () => tasks.map_index(3, i => {
      wait(8ms * i)
      carriers[i].put(plan_path, hub_plan("own", [job("splice", "09T01:00")])).status()
    }))

    until_decided(center)
    for i, carrier in carriers {
      expect (statuses[i], carrier.get(decisions_path).status()) is (204, 200) | (409, 404)
    }
  })
}

type LastAct = seal | replace | withdraw

// One request races the closing, so the runs are short and many more orders are tried.
test "a last-moment change is decided if it's accepted, and leaves no trace if it's refused" {
  (act, lead) = (each(LastAct.all), each(-1ms, 0ms, 1ms, 2ms, 3ms, 5ms, 8ms, 500ms))
  with_server(() => {
    center = set_up_week()
    ann = new_carrier(center, "ann")
    earlier = if act is :seal { none } else { some("early") }
    if earlier is some(id) {
      _ = ann.put(plan_path, hub_plan("ann", [job(id, "09T01:00")]))
    }

    move_clock(time_to_closing() - 2s)
    wait(time_to_closing() - lead)
    late_plan = hub_plan("ann", [job("late", "09T01:00")])
    reply = simulate(only: [], () => {
      if act is :withdraw { ann.delete(plan_path) } else { ann.put(plan_path, late_plan) }
    })

    if lead <= 0ms { expect reply.status() == 409 }
    if lead == 500ms { expect reply.status() == 204 }
    expected = match reply.status() {
      204 => if act is :withdraw { none } else { some("late") }
      409 => earlier
      else => panic("a change is accepted, or refused as late")
    }

    until_decided(center)
    (plan, decisions) = (ann.get(plan_path), ann.get(decisions_path))
    if expected is some(id) {
      expect plan.text_at("jobs.0.id") == id and decisions.text_at("decisions.0.job") == id
    } else {
      expect plan.status() == 404 and decisions.status() == 404
    }
  })
}

test "whatever fails at closing, exactly one of two clashing jobs is approved, for good" {
  with_server(() => {
    center = set_up_week()
    plan = hub_plan("own", [job("splice", "09T01:00")])
    carriers = ["ann", "bo"].map(name => seal(center, name, plan))

    early = simulate(() => {
      move_clock(day)
      wait(3s)
      carriers.map(carrier => carrier.get(decisions_path))
    })

    until_decided(center)
    final = carriers.map(carrier => carrier.get(decisions_path))
    expect final.count(reply => reply.text_at("decisions.0.status") == "approved") == 1
    expect final.count(reply => reply.contains(`"reason":"clash"`)) == 1
    for i, reply in early {
      if reply.end is :status(200) { expect reply.body == final[i].body }
    }
  })
}

test "the lot doesn't always favor the same carrier" {
  with_server(() => {
    center = set_up_week()
    carriers = ["ann", "bo"].map(name => new_carrier(center, name))
    weeks = List.filled_by(16, i => time.date(Moment.from_seconds(1_810_000_000) + day * 7 * i))
    for id in weeks {
      _ = open_week(center, "{id}T00:00:00Z", "2027-03-02T07:00:00Z")
      plan = hub_plan("own", [Job { ..job("splice", "09T01:00"), starts_at: id.start_of_day() }])
      for carrier in carriers { expect carrier.put("/weeks/{id}/plan", plan).status() == 204 }
    }

    wait(day)
    wins = weeks.count(
      id => carriers[0].get("/weeks/{id}/decisions").text_at("decisions.0.status") == "approved"
    )
    expect 0 < wins < 16
  })
}

test "a verdict is only taken for the plans, pairs and sites that were fixed at closing" {
  id = WeekId { year: 1970, month: 1, day: 1 }
  week = Week { starts_at: Moment.epoch(), closes_at: Moment.epoch(), stage: :checking }
  pairs: List<Pair> = [Pair { customer: "bank", a: "leeds", b: "york" }]
  plan = Plan { links: [], jobs: [] }
  var state = State {}
  state.weeks.put(id, week)
  state.closings.put(id, Closing { turns: ["ann"], pairs, sites: ["leeds", "york"] })
  state.plans.put((id, "ann"), Private("ann", Sealed { carrier: "ann", plan }))

  unsealed = access.unseal(state, id)
  expect is_stored(state, id, unsealed)
  expect not is_stored(state, id, Unsealed { ..unsealed, pairs: [] })
  expect not is_stored(state, id, Unsealed { ..unsealed, sites: [] })
  expect not is_stored(state, id, Unsealed { ..unsealed, entries: [] })

  var with_backup = copy unsealed
  with_backup.entries[0].plan.links = [Link { id: "line", a: "leeds", b: "york" }]
  expect not is_stored(state, id, with_backup)
}

test "a verdict on a week that has since been canceled changes nothing" {
  id = WeekId { year: 1970, month: 1, day: 1 }
  week = Week { starts_at: Moment.epoch() + 1h, closes_at: Moment.epoch(), stage: :checking }
  verdict = Verdict {
    unsealed: Unsealed { week, pairs: [], sites: [], entries: [] },
    checked_at: Moment.epoch(),
    decisions: [],
  }

  var state = State {}, tx = saved_state.fake_tx("", Moment.epoch(), 0)
  reopened: Week? =
    each(none, Week { ..week, stage: :open }, Week { ..week, closes_at: week.starts_at })
  if reopened is some(row) { state.weeks.put(id, row) }
  publish(edit state, edit tx, "{id}", verdict)
  expect state.weeks.get(id) == reopened
}
