import server/scenarios { day, wait }
import ./scenes { log_in, new_carrier, open_week, with_server }

with scenarios

// A scene starts on Monday 2027-03-01, just after 09:00.
test "the center opens weeks that don't overlap" {
  with_server(() => {
    center = log_in("center")
    closing = "2027-03-02T12:00:00Z"
    expect open_week(center, "2027-03-08T12:00:00Z", closing).text_at("id") == "2027-03-08"
    expect open_week(center, "2027-03-08T12:00:00Z", closing).status() == 409
    expect open_week(center, "2027-03-15T11:59:00Z", closing).status() == 409
    expect open_week(center, "2027-03-03T12:00:00Z", closing).status() == 409
    expect open_week(center, "2027-03-15T12:00:00Z", closing).status() == 201

    ann = new_carrier(center, "ann")
    expect ann.get("/weeks").text_at("weeks.0.id") == "2027-03-15"
    expect ann.get("/weeks/2027-03-08").text_at("ends_at") == "2027-03-15T12:00:00.000Z"
    expect ann.get("/weeks/2027-03-09").status() == 404
    expect open_week(ann, "2027-04-05T12:00:00Z", closing).status() == 403
  })
}

test "a week's times have to make sense" {
  with_server(() => {
    center = log_in("center")
    for (starts_at, closes_at) in [
      ("2027-03-08T12:00:00Z", "2027-03-01T08:00:00Z"),
      ("2027-03-08T12:00:00Z", "2027-03-08T12:00:01Z"),
      ("2027-03-08T12:00:30Z", "2027-03-05T12:00:00Z"),
      ("9999-12-31T12:00:00Z", "2027-03-05T12:00:00Z"),
    ] {
      expect open_week(center, starts_at, closes_at).status() == 400
    }
  })
}

test "a week can be canceled until it closes" {
  with_server(() => {
    center = log_in("center")
    _ = open_week(center, "2027-03-08T12:00:00Z", "2027-03-02T08:00:00Z")
    expect center.delete("/weeks/2027-03-08").status() == 204
    expect open_week(center, "2027-03-08T18:00:00Z", "2027-03-02T08:00:00Z").status() == 201
    wait(day)
    expect center.delete("/weeks/2027-03-08").status() == 409
  })
}
