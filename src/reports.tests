import server/scenarios { TestClient, day, move_clock, wait }
import ./scenes {
  job, line_plan, new_carrier, plan_path, protect, set_up_center, until_decided, with_server,
}

with scenarios

const schedule_path = "/weeks/2027-03-08/schedule"
const receipts_path = "/weeks/2027-03-08/receipts"
const clashes_path = "/weeks/2027-03-08/clashes"

test "the center sees the clashes and the schedule after closing, but no links" {
  with_server(() => {
    center = set_up_center()
    (ann, bo) = (new_carrier(center, "ann"), new_carrier(center, "bo"))
    _ = ann.put(plan_path, line_plan("ann", [job("splice", "09T01:00")]))
    _ = bo.put(plan_path, line_plan("bo", [job("swap", "09T03:15", ["10T01:00"])]))
    expect center.get(clashes_path).status() == 409 and center.get(schedule_path).status() == 409

    wait(day)
    until_decided(center)
    listed = center.get(clashes_path)
    expect listed.int_at("clashes.size") == 1
    expect listed.text_at("clashes.0.from") == "2027-03-09T03:15:00.000Z"
    expect listed.text_at("clashes.0.to") == "2027-03-09T03:30:00.000Z"
    expect listed.json_at("clashes.0.pair")
      == `{"customer":"bank","a":"leeds","b":"york","route":"any"}`
    expect listed.contains(`{"carrier":"ann","job":"splice"}`)
    expect listed.contains(`{"carrier":"bo","job":"swap"}`)

    schedule = center.get(schedule_path)
    expect schedule.contains(`{"carrier":"ann","decisions":[{"job":"splice","status":"approved"`)
    expect schedule.contains(`{"carrier":"bo","decisions":[{"job":"swap","status":"moved"`)
    for secret in ["line", "spur", "hub"] {
      expect not listed.body.contains(secret) and not schedule.body.contains(secret)
    }

    expect ann.get(clashes_path).status() == 403 and ann.get(schedule_path).status() == 403
  })
}

test "a pair with no sealed path is reported, and later changes don't alter the report" {
  with_server(() => {
    center = set_up_center()
    _ = center.post("/sites", `{"sites":["hull"]}`)
    id = protect(center, "clinic", "york", "hull").text_at("id")
    _ = new_carrier(center, "ann").put(plan_path, line_plan("ann", []))
    wait(day)
    until_decided(center)
    report = center.get(schedule_path)
    expect report.json_at("protected")
      == `[{"customer":"bank","a":"leeds","b":"york","route":"any"}]`
    expect report.json_at("unprotected")
      == `[{"customer":"clinic","a":"york","b":"hull","route":"any"}]`

    expect center.delete("/pairs/{id}").status() == 204
    carrier = center.get("/carriers").text_at("carriers.0.id")
    expect center.delete("/carriers/{carrier}").status() == 204
    expect center.get(schedule_path).body == report.body
  })
}

test "the clashes come in pages" {
  with_server(() => {
    center = set_up_center()
    for i in 1..30 { _ = protect(center, "shop-{i}", "leeds", "york") }
    plan = line_plan("ann", [job("first", "09T01:00"), job("second", "10T01:00")])
    _ = new_carrier(center, "ann").put(plan_path, plan)
    wait(day)

    first = center.get(clashes_path)
    expect first.int_at("clashes.size") == 50
    expect first.text_at("clashes.49.pair.customer") == "shop-19"
    second = center.get("{clashes_path}?from={first.text_at("next")}")
    expect second.int_at("clashes.size") == 10 and not second.body.contains("next")
    expect second.text_at("clashes.0.pair.customer") == "shop-20"
    for cursor in ["1", "-1.0", "0.-1", "10081.0", "a.b"] {
      expect center.get("{clashes_path}?from={cursor}").status() == 400
    }

    expect center.get("{clashes_path}?from=10080.0").int_at("clashes.size") == 0
  })
}

test "a carrier that's invited again after closing isn't reported as missing" {
  with_server(() => {
    center = set_up_center()
    _ = new_carrier(center, "ann").put(plan_path, line_plan("ann", []))
    wait(day)
    until_decided(center)
    _ = center.delete("/carriers/{center.get("/carriers").text_at("carriers.0.id")}")
    _ = new_carrier(center, "ann")
    expect center.get(receipts_path).body == `{"sealed":["ann"],"missing":[]}`
  })
}

type Fate = stays | removed | invited_again

fn befall(center: TestClient, name: Str, fate: Fate) {
  if fate is :stays { return }
  listed = center.get("/carriers")
  for i in 0..listed.int_at("carriers.size") {
    if listed.text_at("carriers.{i}.name") != name { continue }
    expect center.delete("/carriers/{listed.text_at("carriers.{i}.id")}").status() == 204
  }

  if fate is :invited_again { expect scenes.send_invite(center, name).status() == 201 }
}

test "the receipts name just the plans that count, whatever becomes of a carrier" {
  (seals, before_closing, after_closing) = (each(false, true), each(Fate.all), each(Fate.all))
  with_server(() => {
    center = set_up_center()
    ann = new_carrier(center, "ann")
    if seals {
      expect ann.put(plan_path, line_plan("ann", [])).status() == 204
    }

    befall(center, "ann", before_closing)
    move_clock(day)
    until_decided(center)
    befall(center, "ann", after_closing)

    counts = center.get(schedule_path).contains(`"carrier":"ann"`)
    is_listed = center.get("/carriers").contains(`"name":"ann"`)
    receipts = center.get(receipts_path)
    expect counts == (seals and before_closing is :stays)
    expect receipts.json_at("sealed") == if counts { `["ann"]` } else { "[]" }
    expect receipts.json_at("missing") == if is_listed and not counts { `["ann"]` } else { "[]" }
  })
}
