import tasks
import server/scenarios { day, wait }
import ./scenes { job, line_plan, new_carrier, plan_path, set_up_center, with_server }

with scenarios

test "a carrier can replace and withdraw its plan, which only it can read" {
  with_server(() => {
    center = set_up_center()
    (ann, bo) = (new_carrier(center, "ann"), new_carrier(center, "bo"))
    expect ann.put(plan_path, line_plan("ann", [job("first", "09T01:00")])).status() == 204
    expect ann.put(plan_path, line_plan("ann", [job("second", "09T01:00")])).status() == 204
    expect ann.put(plan_path, line_plan("ann", [job("third", "19T01:00")])).text_at("field")
      == "jobs[0].starts_at"
    expect ann.get(plan_path).text_at("jobs.0.id") == "second"
    expect bo.get(plan_path).status() == 404 and center.get(plan_path).status() == 404
    expect center.put(plan_path, line_plan("center", [])).status() == 403
    expect center.get("/weeks/2027-03-08/receipts").body == `{"sealed":["ann"],"missing":["bo"]}`
    expect center.delete("/weeks/2027-03-08").status() == 409

    expect bo.delete(plan_path).status() == 404
    expect ann.delete(plan_path).status() == 204
    expect ann.get(plan_path).status() == 404
  })
}

test "a plan can't change after closing" {
  with_server(() => {
    ann = new_carrier(set_up_center(), "ann")
    _ = ann.put(plan_path, line_plan("ann", [job("splice", "09T01:00")]))
    wait(day)
    expect ann.put(plan_path, line_plan("ann", [])).text_at("error") == "closed"
    expect ann.delete(plan_path).status() == 409
    expect ann.get(plan_path).text_at("jobs.0.id") == "splice"
  })
}

test "a week isn't canceled under a plan that's being sealed" {
  with_server(() => {
    center = set_up_center()
    ann = new_carrier(center, "ann")
    statuses = simulate(
      only: [],
      () => tasks.all(
        () => ann.put(plan_path, line_plan("ann", [])).status(),
        () => center.delete("/weeks/2027-03-08").status(),
      ),
    )

    expect statuses == (204, 409) or statuses == (404, 204)
  })
}

test "a removed carrier's plan is withdrawn, even if it's sealed at that moment" {
  with_server(() => {
    center = set_up_center()
    ann = new_carrier(center, "ann")
    id = center.get("/carriers").text_at("carriers.0.id")
    (sealed, removed) = simulate(
      only: [],
      () => tasks.all(
        () => ann.put(plan_path, line_plan("ann", [])).status(),
        () => center.delete("/carriers/{id}").status(),
      ),
    )

    expect (sealed == 204 or sealed == 401) and removed == 204
    expect scenarios.stored_rows("plans").is_empty()
  })
}
