import server/scenarios { anonymous, day, move_clock, wait }
import ./scenes {
  in_march, log_in, move_closing, new_carrier, now, open_week, set_up_center, until_decided,
  with_server,
}

with scenarios

// A scene starts on Monday 2027-03-01, just after 09:00.
test "the center opens weeks that don't overlap" {
  with_server(() => {
    center = log_in("center")
    closing = "2027-03-02T12:00:00Z"
    expect open_week(center, "2027-03-08T12:00:00Z", closing).text_at("id") == "2027-03-08"
    expect open_week(center, "2027-03-08T12:00:00Z", closing).status() == 409
    expect open_week(center, "2027-03-15T11:59:00Z", closing).status() == 409
    expect open_week(center, "2027-03-03T12:00:00Z", closing).status() == 409
    expect open_week(center, "2027-03-15T12:00:00Z", closing).status() == 201

    ann = new_carrier(center, "ann")
    expect ann.get("/weeks").text_at("weeks.0.id") == "2027-03-15"
    expect ann.get("/weeks/2027-03-08").text_at("ends_at") == "2027-03-15T12:00:00.000Z"
    expect ann.get("/weeks/2027-03-09").status() == 404
    expect open_week(ann, "2027-04-05T12:00:00Z", closing).status() == 403
  })
}

test "a week's times have to make sense" {
  with_server(() => {
    center = log_in("center")
    for (starts_at, closes_at) in [
      ("2027-03-08T12:00:00Z", "2027-03-01T08:00:00Z"),
      ("2027-03-08T12:00:00Z", "2027-03-08T12:00:01Z"),
      ("2027-03-08T12:00:30Z", "2027-03-05T12:00:00Z"),
      ("9999-12-31T12:00:00Z", "2027-03-05T12:00:00Z"),
    ] {
      expect open_week(center, starts_at, closes_at).status() == 400
    }
  })
}

test "a week can be canceled until it closes" {
  with_server(() => {
    center = log_in("center")
    _ = open_week(center, "2027-03-08T12:00:00Z", "2027-03-02T08:00:00Z")
    expect center.delete("/weeks/2027-03-08").status() == 204
    expect open_week(center, "2027-03-08T18:00:00Z", "2027-03-02T08:00:00Z").status() == 201
    wait(day)
    expect center.delete("/weeks/2027-03-08").status() == 409
  })
}

test "the center moves a closing time, and everyone sees it" {
  with_server(() => {
    center = set_up_center()
    ann = new_carrier(center, "ann")
    before = center.get("/weeks/2027-03-08").body

    // These are later, earlier, the same again, and the week's start.
    for when in ["05T17:00", "01T17:00", "01T17:00", "08T12:00"] {
      moved = move_closing(center, in_march(when))
      expect moved.status() == 200 and moved.text_at("closes_at") == "2027-03-{when}:00.000Z"
      expect moved.body == before.replace("02T08:00", when)
      expect ann.get("/weeks/2027-03-08").body == moved.body
      expect ann.get("/weeks").json_at("weeks.0") == moved.body
    }
  })
}

test "a new closing time has to be in the future, and no later than the week's start" {
  with_server(() => {
    center = set_up_center()
    before = center.get("/weeks/2027-03-08").body
    for body in [
      `{"closes_at":"` + "{now() - 1m}" + `"}`,
      `{"closes_at":"2027-03-08T12:00:01Z"}`,
      `{"closes_at":"2027-03-08T12:00:00.001Z"}`,
      `{"closes_at":"2027-02-30T12:00:00Z"}`,
      `{"closes_at":"2027-03-05"}`,
      `{"closes_at":"soon"}`,
      `{"closes_at":1804266000}`,
      `{"closes_at":null}`,
      "\{}",
      `"soon"`,
      "",
    ] {
      refusal = center.put("/weeks/2027-03-08/closing", body)
      expect refusal.status() == 400 and refusal.text_at("field") == "closes_at"
      expect center.get("/weeks/2027-03-08").body == before
    }
  })
}

test "only the center moves a closing time, and only of a week that exists" {
  with_server(() => {
    center = set_up_center()
    before = center.get("/weeks").body
    closes_at = in_march("05T17:00")
    expect move_closing(new_carrier(center, "north"), closes_at).status() == 403
    expect move_closing(anonymous(), closes_at).status() == 401
    expect move_closing(center, closes_at, "2027-03-09").status() == 404
    expect center.get("/weeks").body == before
  })
}

test "a closed week's time can't be moved, even if the clock is set back" {
  with_server(() => {
    center = set_up_center()
    wait(day)
    until_decided(center)
    before = center.get("/weeks/2027-03-08").body
    move_clock(each(0s, -day))
    refusal = move_closing(center, in_march("05T17:00"))
    expect refusal.status() == 409 and refusal.text_at("error") == "closed"
    expect move_closing(center, in_march("09T17:00")).status() == 400
    expect center.get("/weeks/2027-03-08").body == before
  })
}
