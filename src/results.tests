// The decisions that carriers are given by the server. pool.tests has more, without the server.
import json
import server/scenarios { day, kill, start, wait }
import ./names { Name }
import ./plan { Job, Link, Plan }
import ./sample_plans { direct_plan, hub_plan, in_march, job, plain_job, three_lines }
import ./scenes {
  as_asked, clashes_path, close_week, decisions_path, expect_clash, fixed_pair, list_sites,
  moved_later, new_carrier, open_week, outcome, plan_path, protect, receipts_path, schedule_path,
  seal, set_up_sites, set_up_week, with_server,
}

with scenarios

test "work on the only sealed path is held, with its reason" {
  with_server(() => {
    center = set_up_week()
    ann = seal(center, "ann", hub_plan("ann", [job("splice", "09T01:00", ["10T01:00"])]))
    close_week(center)
    expect ann.get(decisions_path).json_at("decisions.0")
      == json.object()
        .put("job", "splice")
        .put("status", "held")
        .put("reason", "only_path")
        .put("message", "This work would cut a protected customer off by itself, at any time.")
        .finish()
  })
}

test "a carrier's own jobs can clash, and then its second is held" {
  with_server(() => {
    center = set_up_week(:fixed)
    ids: List<Name> = ["main", "backup"]
    links = ids.map(id => Link { id, a: "leeds", b: "york", customers: ["bank"] })
    jobs = ids.map(id => Job { ..plain_job(id, in_march("09T01:00"), 120), links: [id] })
    north = seal(center, "north", json.encode(Plan { links, jobs }))
    close_week(center)
    expect outcome(north) == as_asked
    expect north.get(decisions_path).json_at("decisions.1")
      == json.object()
        .put("job", "backup")
        .put("status", "held")
        .put("reason", "clash")
        .put(
          "message",
          "At each time offered, this and other approved work would cut a protected customer off.",
        )
        .finish()
  })
}

test "a main and a backup line aren't worked on together if the last stretch wasn't sealed" {
  with_server(() => {
    center = set_up_week()
    list_sites(center, ["hull", "derby"])
    _ = new_carrier(center, "east")  // It has the link from hull to york, and seals nothing.
    north = seal(center, "north", direct_plan("leeds", "hull", [job("splice", "09T01:00")]))
    south =
      seal(center, "south", direct_plan("leeds", "hull", [job("swap", "09T01:00", ["09T03:30"])]))

    close_week(center)
    expect north.get(decisions_path).json_at("decisions")
      == `[{"job":"splice","status":"approved","starts_at":"2027-03-09T01:00:00.000Z"}]`
    expect south.get(decisions_path).json_at("decisions")
      == `[{"job":"swap","status":"moved","starts_at":"2027-03-09T03:30:00.000Z"}]`
    expect center.get(schedule_path).json_at("unprotected")
      == `[{"customer":"bank","a":"leeds","b":"york","route":"any"}]`
    expect center.get(clashes_path).json_at("clashes") == "[]"
  })
}

test "work on a partly sealed route is held with a reason that names nothing" {
  with_server(() => {
    center = set_up_week()
    list_sites(center, ["hull"])
    north =
      seal(center, "north", direct_plan("leeds", "hull", [job("splice", "09T01:00", ["09T23:00"])]))
    close_week(center)
    kill()
    start([])
    expect north.get(decisions_path).json_at("decisions.0")
      == json.object()
        .put("job", "splice")
        .put("status", "held")
        .put("reason", "route_unknown")
        .put(
          "message",
          "A protected customer's route wasn't fully sealed this week, so this work can't be shown to be safe.",
        )
        .finish()
  })
}

test "another customer's line is a backup only in a week when the pair isn't fixed" {
  with_server(() => {
    center = set_up_week(:fixed)
    carriers = three_lines("09").map(((name, plan)) => seal(center, name, plan))
    close_week(center)
    expect outcome(carriers[0]) == as_asked and outcome(carriers[1]) == moved_later
    (schedule, listed) = (center.get(schedule_path), center.get(clashes_path))
    expect listed.int_at("clashes.size") == 1
    expect_clash(listed, 0, "bank", ["north", "south"])
    expect schedule.json_at("protected") == "[{fixed_pair("bank", ["north", "south"])}]"
    for report in [schedule, listed, center.get(receipts_path)] {
      expect not report.body.contains("shop") and not report.body.contains("line")
    }

    expect center.delete("/pairs/{center.get("/pairs").text_at("pairs.0.id")}").status() == 204
    expect protect(center, "bank", "leeds", "york").status() == 201
    _ = open_week(center, "2027-03-15T12:00:00Z", "2027-03-03T08:00:00Z")
    for i, (_, plan) in three_lines("16") {
      expect carriers[i].put("/weeks/2027-03-15/plan", plan).status() == 204
    }

    wait(day)
    for carrier in carriers[..2] {
      expect outcome(carrier, "2027-03-15") == "approved 2027-03-16T01:00:00.000Z"
    }

    expect center.get("/weeks/2027-03-15/clashes").json_at("clashes") == "[]"
    expect center.get("/weeks/2027-03-15/schedule").json_at("protected")
      == `[{"customer":"bank","a":"leeds","b":"york","route":"any"}]`
    expect center.get(schedule_path).body == schedule.body
    expect center.get(clashes_path).body == listed.body
  })
}

test "a fixed pair whose last stretch isn't sealed is unprotected, though other links join its sites" {
  east_seals = each(false, true)
  with_server(() => {
    center = set_up_week(:fixed)
    list_sites(center, ["hull"])
    plan = direct_plan("leeds", "hull", [job("splice", "09T01:00")], ["bank"])
    carriers = ["north", "south"].map(name => seal(center, name, plan))
    links: List<Link> = [
      Link { id: "near", a: "leeds", b: "hull" },
      Link { id: "far", a: "hull", b: "york" },
    ]
    _ = seal(center, "west", json.encode(Plan { links, jobs: [] }))
    east = new_carrier(center, "east")
    if east_seals {
      _ = east.put(plan_path, direct_plan("hull", "york", [], ["bank"]))
    }

    close_week(center)

    outcomes = carriers.map(carrier => outcome(carrier)).sorted()
    (schedule, listed) = (center.get(schedule_path), center.get(clashes_path))
    if east_seals {
      expect outcomes == [as_asked, "held clash"]
      expect schedule.json_at("protected") == "[{fixed_pair("bank", ["east", "north", "south"])}]"
    } else {
      expect outcomes == [as_asked, "held route_unknown"]
      expect schedule.json_at("unprotected") == "[{fixed_pair("bank", ["north", "south"])}]"
      expect listed.json_at("clashes") == "[]"
    }
  })
}

fn links_to_hull(junctions: [Name], take links: List<Link>) -> Text {
  json.encode(Plan { junctions, links, jobs: [job("splice", "09T01:00")] })
}

test "work on a pair's only line is held, though its end was sealed as a junction" {
  seals_again = each(false, true)
  with_server(() => {
    center = set_up_sites()
    _ = open_week(center)
    line = Link { id: "line", a: "leeds", b: "hull" }
    north = seal(center, "north", links_to_hull(["hull"], [line]))
    list_sites(center, ["hull"])
    expect protect(center, "bank", "leeds", "hull").status() == 201
    if seals_again {
      expect north.put(plan_path, links_to_hull([], [line])).status() == 204
    }

    close_week(center)
    expect outcome(north) == if seals_again { "held only_path" } else { "held route_unknown" }
    expect center.get(schedule_path).json_at(if seals_again { "protected" } else { "unprotected" })
      == `[{"customer":"bank","a":"leeds","b":"hull","route":"any"}]`
  })
}

test "work on a fixed route is held if a rival carries it on from a site with a junction's name" {
  east_seals = each(false, true)
  with_server(() => {
    center = set_up_week(:fixed)
    line = Link { id: "line", a: "leeds", b: "hull", customers: ["bank"] }
    spare = Link { id: "spare", a: "leeds", b: "hull" }
    north = seal(center, "north", links_to_hull(["hull"], [line, spare]))
    list_sites(center, ["hull"])
    _ = seal(center, "south", direct_plan("hull", "york", [], ["bank"]))
    if east_seals {
      _ = seal(center, "east", direct_plan("leeds", "york", [], ["bank"]))
    }

    close_week(center)
    expect outcome(north) == if east_seals { as_asked } else { "held route_unknown" }
    expect center.get(schedule_path).int_at("protected.size") == if east_seals { 1 } else { 0 }
  })
}
