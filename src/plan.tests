const sample = """
  \{
    "junctions": ["hub"],
    "links": [\{"id": "l1", "a": "york", "b": "hub"}, \{"id": "l2", "a": "hub", "b": "hull"}],
    "jobs": [
      \{"id": "j1", "links": ["l1"], "starts_at": "1970-01-01T00:00:00Z", "minutes": 60,
        "overrun_minutes": 30, "alternatives": ["1970-01-07T22:30:00Z"]},
      \{"id": "j2", "links": ["l2"], "starts_at": "1970-01-02T00:00:00Z", "minutes": 1,
        "overrun_minutes": 0}
    ]
  }
  """

// Returns the field that's refused once the sample has been edited, or "" if it's accepted.
fn refused_field(was: Str, now: Str) -> Text {
  plan = json.decode<Plan>(sample.replace(was, now)) catch e { return e.path }
  week = Week { starts_at: Moment.epoch(), closes_at: Moment.epoch() }
  plan.validate(week, name => name == "york" or name == "hull") catch e { return error.field_of(e) }
  ""
}

test refused_field {
  "hub", "depot"                                    => ""
  `["hub"]`, `["hub", "york"]`                      => "junctions[1]"
  `["hub"]`, `["hub", "hub"]`                       => "junctions[1]"
  `["hub"]`, "[]"                                   => "links[0].b"
  "york", "yrok"                                    => "links[0].a"
  "hull", "hub"                                     => "links[1].b"
  "l2", "l1"                                        => "links[1].id"
  `"hull"`, `"hull", "customers": ["bank", "shop"]` => ""
  `"b":`, `"customers": ["bank"], "b":`             => ""
  `"hull"`, `"hull", "customers": ["bank", "shop", "bank"]` => "links[1].customers[2]"
  `"hull"`, `"hull", "customers": ["bank", ""]`     => "links[1].customers[1]"
  "j2", "j1"                                        => "jobs[1].id"
  `["l2"]`, `["l2", "l3"]`                          => "jobs[1].links[1]"
  `["l2"]`, "[]"                                    => "jobs[1].links"
  `"minutes": 1,`, `"minutes": 0,`                  => "jobs[1].minutes"
  `"overrun_minutes": 30,`, ""                      => "jobs[0].overrun_minutes"
  `"overrun_minutes": 30`, `"overrun_minutes": -1`  => "jobs[0].overrun_minutes"
  `"overrun_minutes": 30`, `"overrun_minutes": 31`  => "jobs[0].alternatives[0]"
  "1970-01-01T00:00:00Z", "1970-01-01T00:00:00+00:01" => "jobs[0].starts_at"
  "1970-01-01T00:00:00Z", "1970-01-01T00:00:01Z"    => "jobs[0].starts_at"
  "1970-01-01T00:00:00Z", "9999-01-01T00:00:00Z"    => "jobs[0].starts_at"
  "1970-01-07T22:30:00Z", "1970-01-01T01:00:00+01:00" => "jobs[0].alternatives[0]"
}
