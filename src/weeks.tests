import tasks
import server/scenarios { TestClient, anonymous, day, kill, move_clock, power_loss, start, wait }
import ./sample_plans { bank_line, hub_plan, in_march, job }
import ./scenes {
  closing_time, decisions_path, delay_closing, expect_closes_at, log_in, move_closing, new_carrier,
  now, open_week, outcome, plan_path, protect, receipts_path, schedule_path, seal, set_up_north,
  set_up_week, stage_at, until_decided, wait_until, week_path, with_server,
}

with scenarios

test "the center opens weeks that don't overlap" {
  with_server(() => {
    center = log_in("center")
    closing = "2027-03-02T12:00:00Z"
    expect open_week(center, "2027-03-08T12:00:00Z", closing).text_at("id") == "2027-03-08"
    expect open_week(center, "2027-03-08T12:00:00Z", closing).status() == 409
    expect open_week(center, "2027-03-15T11:59:00Z", closing).status() == 409
    expect open_week(center, "2027-03-03T12:00:00Z", closing).status() == 409
    expect open_week(center, "2027-03-15T12:00:00Z", closing).status() == 201

    ann = new_carrier(center, "ann")
    expect ann.get("/weeks").text_at("weeks.0.id") == "2027-03-15"
    expect ann.get(week_path).text_at("ends_at") == "2027-03-15T12:00:00.000Z"
    expect ann.get("/weeks/2027-03-09").status() == 404
    expect open_week(ann, "2027-04-05T12:00:00Z", closing).status() == 403
  })
}

test "a week's times have to make sense" {
  with_server(() => {
    center = log_in("center")
    for (starts_at, closes_at) in [
      ("2027-03-08T12:00:00Z", "2027-03-01T08:00:00Z"),
      ("2027-03-08T12:00:00Z", "2027-03-08T12:00:01Z"),
      ("2027-03-08T12:00:30Z", "2027-03-05T12:00:00Z"),
      ("9999-12-31T12:00:00Z", "2027-03-05T12:00:00Z"),
    ] {
      expect open_week(center, starts_at, closes_at).status() == 400
    }
  })
}

test "a week that starts a day after another is refused for its overlap" {
  with_server(() => {
    refusal = open_week(set_up_week(), "2027-03-09T12:00:00Z", "2027-03-02T08:00:00Z")
    expect refusal.status() == 409 and refusal.text_at("error") == "overlap"
  })
}

test "the weeks come in pages of 50, with the latest first" {
  with_server(() => {
    center = log_in("center")
    ids = List.filled_by(51, i => {
      open_week(center, "{in_march("08T12:00") + day * 7 * i}", "2027-03-02T08:00:00Z")
        .text_at("id")
    })

    first = center.get("/weeks")
    expect first.int_at("weeks.size") == 50
    expect List.filled_by(50, i => first.text_at("weeks.{i}.id")) == ids[1..].reversed()
    second = center.get("/weeks?from={first.text_at("next")}")
    expect second.int_at("weeks.size") == 1 and second.text_at("weeks.0.id") == "2027-03-08"
    expect not second.body.contains("next")
  })
}

test "the center moves a closing time, and everyone sees it" {
  with_server(() => {
    center = set_up_week()
    ann = new_carrier(center, "ann")
    before = center.get(week_path).body

    // These are later, earlier, the same again, and the week's start.
    for when in ["05T17:00", "01T17:00", "01T17:00", "08T12:00"] {
      moved = move_closing(center, in_march(when))
      expect moved.status() == 200 and moved.text_at("closes_at") == "2027-03-{when}:00.000Z"
      expect moved.body == before.replace("02T08:00", when)
      expect ann.get(week_path).body == moved.body
      expect ann.get("/weeks").json_at("weeks.0") == moved.body
    }
  })
}

test "a new closing time has to be in the future, and no later than the week's start" {
  with_server(() => {
    center = set_up_week()
    before = center.get(week_path).body
    for body in [
      `{"closes_at":"` + "{now() - 1m}" + `"}`,
      `{"closes_at":"2027-03-08T12:00:01Z"}`,
      `{"closes_at":"2027-03-08T12:00:00.001Z"}`,
      `{"closes_at":"2027-02-30T12:00:00Z"}`,
      `{"closes_at":"2027-03-05"}`,
      `{"closes_at":"soon"}`,
      `{"closes_at":1804266000}`,
      `{"closes_at":null}`,
      "\{}",
      `"soon"`,
      "",
    ] {
      refusal = center.put("/weeks/2027-03-08/closing", body)
      expect refusal.status() == 400 and refusal.text_at("field") == "closes_at"
      expect center.get(week_path).body == before
    }
  })
}

test "the body of a move may have 64 KiB" {
  with_server(() => {
    center = set_up_week()
    body = `{"closes_at":"2027-03-05T17:00:00Z"}`
    moved = center.put("/weeks/2027-03-08/closing", body.pad_end(65_536))
    expect moved.status() == 200

    refusal = center.put("/weeks/2027-03-08/closing", body.replace("05T", "06T").pad_end(65_537))
    expect refusal.status() == 413 and refusal.text_at("error") == "too_large"
    expect center.get(week_path).body == moved.body
  })
}

test "only the center moves a closing time, and only of a week that exists" {
  with_server(() => {
    center = set_up_week()
    before = center.get("/weeks").body
    closes_at = in_march("05T17:00")
    expect move_closing(new_carrier(center, "north"), closes_at).status() == 403
    expect move_closing(anonymous(), closes_at).status() == 401
    expect move_closing(center, closes_at, "2027-03-09").status() == 404
    expect center.get("/weeks").body == before
  })
}

test "a closed week's time can't be moved, even if the clock is set back" {
  with_server(() => {
    center = set_up_week()
    wait(day)
    until_decided(center)
    before = center.get(week_path).body
    move_clock(each(0s, -day))
    refusal = move_closing(center, in_march("05T17:00"))
    expect refusal.status() == 409 and refusal.text_at("error") == "closed"
    expect move_closing(center, in_march("09T17:00")).status() == 400
    expect center.get(week_path).body == before
  })
}

fn expect_moved(center: TestClient, closes_at: Moment) {
  moved = move_closing(center, closes_at)
  expect moved.status() == 200 and time.parse(moved.text_at("closes_at")) == closes_at
}

test "a deadline that has passed can't be moved, even if the week is closed late" {
  with_server(() => {
    center = set_up_week()
    _ = open_week(center, "2027-03-15T12:00:00Z", "2027-03-12T12:00:00Z")
    delay_closing(center)
    expect move_closing(center, in_march("05T17:00")).text_at("error") == "closed"
    expect move_closing(center, in_march("05T17:00"), "2027-03-15").status() == 200
    until_decided(center)
    expect center.get(week_path).text_at("closes_at") == "2027-03-02T08:00:00.000Z"
  })
}

test "a week that has a removed carrier's plan can't be put off, even if the clock is set back" {
  with_server(() => {
    center = set_up_week()
    _ = open_week(center, "2027-03-15T12:00:00Z", "2027-03-12T12:00:00Z")
    _ = seal(center, "ann", hub_plan("ann", []))
    id = center.get("/carriers").text_at("carriers.0.id")
    delay_closing(center)
    expect center.delete("/carriers/{id}").status() == 204

    // By the later time, Ann would have been removed before the deadline, and her plan would count.
    move_clock(-day)
    refusal = move_closing(center, in_march("05T17:00"))
    expect refusal.status() == 409 and refusal.text_at("error") == "closing"
    expect center.get(week_path).text_at("closes_at") == "2027-03-02T08:00:00.000Z"
    expect move_closing(center, in_march("13T12:00"), "2027-03-15").status() == 200

    expect move_closing(center, in_march("02T08:00")).status() == 200
    expect move_closing(center, now() + 5s).status() == 200
    until_decided(center)
    expect center.get(receipts_path).json_at("sealed") == `["ann"]`
  })
}

test "a late carrier's plan counts once the closing time has been put off" {
  with_server(() => {
    (center, north, opened_at) = set_up_north(10s)
    south = new_carrier(center, "south")
    expect_moved(center, opened_at + 30s)

    wait_until(opened_at + 15s)
    early = north.get(decisions_path)
    expect early.status() == 409 and early.text_at("error") == "not_decided"
    expect south.put(plan_path, bank_line([])).status() == 204

    expect stage_at(opened_at + 30s - 100ms, north) == "open"
    expect stage_at(opened_at + 31s, north) == "decided"
    expect south.delete(plan_path).status() == 409
    expect north.get(decisions_path).json_at("decisions")
      == `[{"job":"splice","status":"approved","starts_at":"2027-03-09T01:00:00.000Z"}]`
    expect center.get(schedule_path).json_at("protected.0.carriers") == `["north","south"]`
  })
}

test "a week closes early if its closing time is brought forward" {
  with_server(() => {
    (center, north, opened_at) = set_up_north(day)
    expect_moved(center, opened_at + 5s)
    expect stage_at(opened_at + 5s - 100ms, north) == "open"
    expect stage_at(opened_at + 6s, north) == "decided"
    expect outcome(north) == "held only_path"
  })
}

test "a week closes by the last of several times, and keeps its plans, even after a restart" {
  with_server(() => {
    (center, north, opened_at) = set_up_north(10s)
    for closes_in in [day, 30s, 30s] { expect_moved(center, opened_at + closes_in) }
    if each(false, true) { power_loss() } else { kill() }
    start([])

    expect stage_at(opened_at + 15s, north) == "open"
    expect closing_time(north) == opened_at + 30s
    expect north.get(plan_path).body == bank_line([job("splice", "09T01:00")])
    expect stage_at(opened_at + 30s - 100ms, north) == "open"
    expect stage_at(opened_at + 31s, north) == "decided"
  })
}

test "the protected pairs, and what removing a carrier does, go by the new closing time" {
  with_server(() => {
    (center, _, opened_at) = set_up_north(10s)
    (south, east) = (new_carrier(center, "south"), new_carrier(center, "east"))
    expect east.put(plan_path, bank_line([])).status() == 204
    expect_moved(center, opened_at + 30s)

    wait_until(opened_at + 15s)
    expect south.put(plan_path, bank_line([])).status() == 204
    expect protect(center, "shop", "leeds", "york").status() == 201
    east_id = center.get("/carriers").text_at("carriers.2.id")
    expect center.delete("/carriers/{east_id}").status() == 204

    expect stage_at(opened_at + 31s, center) == "decided"
    schedule = center.get(schedule_path)
    expect [0, 1].map(i => schedule.text_at("protected.{i}.customer")) == ["bank", "shop"]
    expect schedule.int_at("carriers.size") == 2
    expect [0, 1].map(i => schedule.text_at("carriers.{i}.carrier")).sorted() == ["north", "south"]
  })
}

test "moving one week's closing time leaves the next week's alone" {
  with_server(() => {
    (center, _, opened_at) = set_up_north(10s)
    expect open_week(center, "2027-03-15T12:00:00Z", "{opened_at + 15s}").status() == 201
    expect_moved(center, opened_at + 30s)

    expect stage_at(opened_at + 20s, center) == "open"
    next = center.get("/weeks/2027-03-15")
    expect next.text_at("stage") == "decided"
    expect time.parse(next.text_at("closes_at")) == opened_at + 15s
  })
}

test "a last-moment move puts the closing off if it's accepted, and not if it's refused" {
  lead = each(-1ms, 0ms, 1ms, 2ms, 3ms, 5ms, 8ms, 500ms)
  with_server(() => {
    (center, north, opened_at) = set_up_north(2s)
    wait_until(opened_at + 2s - lead)
    reply = simulate(only: [], () => move_closing(center, opened_at + 10s))

    if lead <= 0ms { expect reply.status() == 409 }
    if lead == 500ms { expect reply.status() == 200 }
    closes_in = match reply.status() {
      200 => 10s
      409 => 2s
      else => panic("a move is accepted, or refused as late")
    }

    expect_closes_at(opened_at + closes_in, north)
  })
}

test "two moves and a plan that come at once leave one of the times, and lose no plan" {
  with_server(() => {
    (center, north, opened_at) = set_up_north(10s)
    south = new_carrier(center, "south")
    times = [opened_at + 5s, opened_at + 15s]
    statuses = simulate(only: [], () => tasks.map_index(3, i => {
      if i == 2 { return south.put(plan_path, bank_line([])).status() }
      move_closing(center, times[i]).status()
    }))

    expect statuses == [200, 200, 204] and times.has(closing_time(north))
    expect_closes_at(closing_time(north), north)
    expect center.get(schedule_path).json_at("protected.0.carriers") == `["north","south"]`
  })
}

test "whatever fails during a move, an accepted time is kept, and the week closes by it" {
  closes_in = each(2h, 4h)
  with_server(() => {
    (center, north, opened_at) = set_up_north(3h)
    (earlier, wanted) = (opened_at + 3h, opened_at + closes_in)
    reply = simulate(() => move_closing(center, wanted))

    shown = closing_time(north)
    match reply.end {
      :status(200) => expect shown == wanted
      :status(507) => expect shown == earlier
      else => expect shown == wanted or shown == earlier  // The center wasn't told which.
    }

    expect_closes_at(shown, north)
  })
}
