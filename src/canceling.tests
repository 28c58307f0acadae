// Canceling a week, at each of its stages. closing.tests has what a check does if its week has
// gone.
import tasks
import server/scenarios { day, kill, move_clock, start, wait }
import ./sample_plans { bank_line, hub_plan, job }
import ./scenes {
  delay_closing, expect_closes_at, log_in, new_carrier, now, open_week, outcome, plan_path, seal,
  set_up_bank, set_up_north, set_up_week, stage_at, time_to_closing, week_path, with_server,
}

with scenarios

test "a week with no plans can be canceled before it closes, and after" {
  with_server(() => {
    center = log_in("center")
    _ = open_week(center)
    expect center.delete(week_path).status() == 204
    expect open_week(center, "2027-03-08T18:00:00Z", "2027-03-02T08:00:00Z").status() == 201
    wait(day)
    expect center.delete(week_path).status() == 204
    expect center.delete(week_path).status() == 404
  })
}

test "a week that closed with no plans can be canceled, and opened afresh" {
  with_server(() => {
    center = set_up_bank(:fixed)
    north = new_carrier(center, "north")
    _ = open_week(center, closes_at: "{now() + 1s}")
    expect stage_at(now() + 2s, center) == "decided"
    expect north.delete(week_path).status() == 403
    expect center.delete(week_path).status() == 204
    expect center.get(week_path).status() == 404

    closes_at = now() + 20s
    expect open_week(center, closes_at: "{closes_at}").status() == 201
    expect north.put(plan_path, bank_line([job("splice", "09T01:00")])).status() == 204
    kill()
    start([])
    expect_closes_at(closes_at, north)
    expect outcome(north) == "held only_path"
    refusal = center.delete(week_path)
    expect refusal.status() == 409 and refusal.text_at("error") == "closed"
  })
}

test "a decided week whose one plan is empty can't be canceled, even once its carrier has gone" {
  with_server(() => {
    (center, north, opened_at) = set_up_north(10s)
    expect north.put(plan_path, `{"links":[],"jobs":[]}`).status() == 204
    early = center.delete(week_path)
    expect early.status() == 409 and early.text_at("error") == "has_plans"
    expect stage_at(opened_at + 11s, center) == "decided"
    if each(false, true) {
      expect center.delete("/carriers/{center.get("/carriers").text_at("carriers.0.id")}").status()
        == 204
    }

    refusal = center.delete(week_path)
    expect refusal.status() == 409 and refusal.text_at("error") == "closed"
  })
}

test "an overdue week can be canceled unless it has a plan" {
  has_plan = each(false, true)
  with_server(() => {
    center = set_up_week()
    if has_plan { _ = seal(center, "ann", hub_plan("ann", [])) }

    delay_closing(center)
    reply = center.delete(week_path)
    if has_plan { expect reply.text_at("error") == "closed" } else { expect reply.status() == 204 }
  })
}

test "a week that's canceled as it closes leaves nothing that upsets the one opened in its place" {
  lag = each(0ms, 2ms, 5ms, 10ms)
  with_server(() => {
    center = set_up_week()
    ann = new_carrier(center, "ann")
    move_clock(time_to_closing() - 2s)
    wait(time_to_closing() + lag)
    since = scenarios.checkpoint()
    simulate(only: [], () => {
      expect center.delete(week_path).status() == 204
      expect open_week(center, closes_at: "{now() + 5s}").status() == 201
    })

    expect ann.put(plan_path, hub_plan("ann", [job("splice", "09T01:00")])).status() == 204
    wait(3s)
    expect center.get(week_path).text_at("stage") == "open"
    wait(3s)
    expect outcome(ann) == "held only_path"
    expect not since.was_logged("checks")
  })
}

test "a plan that races the canceling of its week is refused or kept" {
  with_server(() => {
    center = set_up_week()
    ann = new_carrier(center, "ann")
    (sealing, canceling) = simulate(
      only: [],
      () => tasks.all(
        () => ann.put(plan_path, hub_plan("ann", [])).status(),
        () => center.delete(week_path).status(),
      ),
    )

    expect (sealing, canceling, ann.get(plan_path).status()) is (204, 409, 200) | (404, 204, 404)
  })
}
